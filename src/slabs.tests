fn members(sets: Sets, a: Int, b: Int) -> List<Int> {
  var found = List<Int>()
  sets.each_common(a, b, 2, i => found.push(i))
  found
}

test "the operations on slabs agree with those of a Set" (firsts: List<u16>, seconds: List<u16>) {
  (xs, ys) = (Set.of(firsts.map(n => Int(n) % 1024)), Set.of(seconds.map(n => Int(n) % 1024)))
  var sets = Sets {}
  (a, b, c) = (sets.grow(2), sets.grow(2), sets.grow(2))
  for x in xs { sets.add(a, x) }
  for y in ys { sets.add(b, y) }

  common = xs.intersection(ys).keys().sorted()
  expect members(sets, a, b) == common and sets.count_common(a, b, 2) == common.size
  expect sets.first_common(a, b, 2) == common.min()
  expect sets.meets(a, sets, b, 2) == (common.size > 0)

  sets.assign(c, a, 2)
  sets.add_all(c, b, 2)
  expect members(sets, c, c) == xs.union(ys).keys().sorted()
  sets.keep_only(c, a, 2)
  sets.remove_all(c, copy sets, b, 2)
  expect members(sets, c, c) == xs.difference(ys).keys().sorted()
  for x in xs { sets.remove(a, x) }
  expect members(sets, a, a).is_empty() and ys.all(y => sets.has(b, y))
}

fn distinct_ints(numbers: [u8], start: Int) -> List<Int> {
  Set.of(numbers.map(n => start + Int(n))).keys().sorted()
}

test "a shifted mask meets and flips just its own bits" (offsets: List<u8>, origin: u8) {
  mask = Mask.of(distinct_ints(offsets, -100))
  expected = distinct_ints(offsets, Int(origin))
  var set = Bits.new(640)
  set.toggle(mask, Int(origin) + 100)
  expect set.members() == expected
  set.toggle(mask, Int(origin) + 100)
  for i in 0..512 {
    set.add(i)
    expect set.has(i) and set.meets(mask, Int(origin) + 100) == expected.has(i)
    set.remove(i)
  }
}

test "a stencil has its offsets, even negative ones" (offsets: List<u8>) {
  var set = Bits.new(256), found = List<Int>()
  for offset in offsets { set.add(offset) }
  for word in set.stencil(-100).words { each_bit(word.index, word.bits, i => found.push(i)) }

  expect found == distinct_ints(offsets, -100)
}

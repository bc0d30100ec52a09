// Returns the limit of each pass, if each finds nothing after so much work.
fn limits(works: [Int]) -> List<Int> {
  var ladder = Ladder.from(5), found = List<Int>()
  for work in works {
    found.push(ladder.next_limit())
    ladder.raise(ladder.next_limit() + 1)
    ladder.note_work(work)
  }

  found
}

test "the steps get longer only while the work grows slowly" {
  expect limits([100_000, 400_000, 1_600_000, 6_400_000]) == [5, 6, 7, 8]
  expect limits([100_000, 120_000, 150_000, 2_000_000, 9_000_000]) == [5, 6, 8, 12, 14]
  expect limits([100, 100, 100, 100]) == [5, 6, 7, 8]
}

// Returns the limit of each pass, if each finds nothing after so many tests.
fn limits(test_counts: [Int]) -> List<Int> {
  var ladder = Ladder.from(5), found = List<Int>()
  for tests in test_counts {
    found.push(ladder.next_limit())
    ladder.raise(ladder.next_limit() + 1)
    ladder.note_tests(tests)
  }

  found
}

test "the ladder's steps get longer only while its passes grow slowly" {
  expect limits([100_000, 400_000, 1_600_000, 6_400_000]) == [5, 6, 7, 8]
  expect limits([100_000, 120_000, 150_000, 2_000_000, 9_000_000]) == [5, 6, 8, 12, 14]
  expect limits([100, 100, 100, 100]) == [5, 6, 7, 8]
}

// Chooses the limit on pieces for each pass of a search.
//
// One more piece usually multiplies the tests, so the passes before the last cost little. Where it
// doesn't, as with shapes that only jam densely, the steps get longer.
pub type Ladder {
  pub readonly fewest_possible: Int = 1,  // the passes so far have ruled out any fewer
  step: Int = 1,
  last_tests: Int = 0,
}

pub fn Ladder.from(fewest_possible: Int) -> Ladder { Ladder { fewest_possible } }

pub fn Ladder.next_limit(self) -> Int { @fewest_possible + @step - 1 }

// Have the passes been growing slowly?
pub fn Ladder.is_gentle(self) -> Bool { @step > 1 }

// Records that no jam has fewer pieces than this.
pub fn Ladder.raise(edit self, fewest_possible: Int) {
  @fewest_possible = max(@fewest_possible, fewest_possible)
}

// Passes that are shorter than this many tests say little about how they grow.
const telling_tests = 20_000

// Records how many tests a pass took to find nothing.
pub fn Ladder.note_tests(edit self, tests: Int) {
  if tests < 2 * @last_tests and tests > telling_tests {
    @step *= 2
  } else if tests > 8 * @last_tests {
    @step = max(@step / 2, 1)
  }

  @last_tests = tests
}

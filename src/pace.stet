// How a round of the search is kept short.
//
// The clock is only read between rounds, so that an answer doesn't depend on the machine's speed.
// A round is measured in shift-and-intersect tests instead, and each worker may make about
// `round_size` of them. So any loop that grows with the tray, the stock or the jam has to be paid
// for in one of these ways:
// - An explorer or a regrower has a `Stint`. Its tests can be slow in a huge puzzle, so that limits
//   the words of memory that it visits too.
// - A diver's tray is small, so it only counts its tests, up to `diver_tests`.
// - A job that makes no tests has a price in tests, and is paid for from an `Allowance`.
// - Two more jobs have fixed limits, which are at the end of this file.

// This is usually about a millisecond's work.
pub const default_round_size = 30_000

// What a worker has done since it began. The words say more about time than the tests do.
pub data Effort { tests: Int, words: Int }

// What a step that visits no stencil counts as.
pub const words_per_small_step = 16

// Each test may come with a walk over the longest stencil.
pub inline fn Effort.of(tests: Int, longest_stencil: Size, other_words: Int) -> Effort {
  Effort { tests, words: tests * (words_per_small_step + longest_stencil) + other_words }
}

// A stint ends early if its tests average more words than this. They seldom do, unless the tray,
// the stock or the shapes are huge.
const max_words_per_test = 300

// One worker's part of a round, as the effort at which it ends.
pub data Stint { end: Effort }

pub fn Stint.new(start: Effort, round_size: Int) -> Stint {
  Stint {
    end: Effort {
      tests: start.tests + round_size,
      words: start.words + max_words_per_test * round_size,
    },
  }
}

// Is it too late to begin another step?
pub inline fn Stint.is_over(self, effort: Effort) -> Bool {
  effort.tests >= @end.tests or @must_pause(effort)
}

// Does even a step that has begun have to stop, and go on in the next round?
pub inline fn Stint.must_pause(self, effort: Effort) -> Bool { effort.words >= @end.words }

// A regrower's step may have nothing to test, so each counts as one test more than it makes.
pub inline fn Stint.count_step(edit self) { @end.tests -= 1 }

// The divers' rounds start short, so that a small search is shared out soon and stops soon after a
// find. They then grow with the tests that have been made.
const first_diver_round = 500
const tests_per_growth = 200

// Returns how many tests a diver may make in a round, if its tests are `speed` times as quick as a
// regrower's and the divers have made so many already.
pub fn diver_tests(round_size: Int, speed: Int, tests_so_far: Int) -> Int {
  speed * min(round_size, first_diver_round + tests_so_far / speed / tests_per_growth)
}

// The tests that a worker has in hand. It can save them up for a job that takes several rounds'
// time and can't stop partway.
pub type Allowance { pub readonly tests: Int }

pub fn Allowance.new(tests: Int) -> Allowance { Allowance { tests } }

pub fn Allowance.add(edit self, tests: Int) { @tests += tests }

// Pays for tests that have been made, which may leave a debt for the next round.
pub fn Allowance.spend(edit self, tests: Int) { @tests -= tests }

// Pays for a job in advance, or returns false if it can't afford that yet.
pub fn Allowance.buy(edit self, price: Int) -> Bool {
  if @tests < price { return false }
  @spend(price)
  true
}

// The price of seeing whether some number of pieces could stretch across the tray. Explorers may
// have to skip millions that can't.
pub const quota_price = 1

// The price of setting up one of the survey's bands, which looks at every spot twice.
pub fn band_price(spot_count: Size) -> Int { 2 * spot_count }

// A jam's extensions may be far apart, so listing them stops after about this many tests.
pub const max_extension_tests = 65_536

// Splitting an explorer copies it, so a round stops doing that after about this many words.
pub const max_copied_words = 1 << 23

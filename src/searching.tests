// Starts and finishes searches, for other modules' tests.
import ./goal { Goal }
import ./model { Jam }
import ./pace { default_round_size }
import ./samples { Puzzle }
import ./search { Search, Tactics }

// This is more jams, or more pieces, than any test has.
pub const no_limit = 1_000_000

// There are no regrowers by default, since they could find a jam that the others had missed.
pub fn start(
  puzzle: Puzzle,
  goal: Goal,
  may_dive: Bool = true,
  regrower_count: Size = 0,
) -> Search {
  Search.new(puzzle.tray, puzzle.stock, goal, Tactics { may_dive, regrower_count })
}

// Runs a search until it's complete, or has made so many tests. With short rounds, even a small
// search is split among many workers.
pub fn finish(
  take search: Search,
  round_size: Int = default_round_size,
  test_limit: Int = Int.max_value(),
) -> Search {
  while not search.is_complete() and search.test_count() < test_limit {
    search.run_round(round_size)
  }

  search
}

// Returns the jams that a whole search finds.
pub fn solve(
  puzzle: Puzzle,
  goal: Goal,
  round_size: Int,
  may_dive: Bool = true,
  regrower_count: Size = 0,
) -> List<Jam> {
  finish(start(puzzle, goal, may_dive, regrower_count), round_size).jams()
}

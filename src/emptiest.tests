// Tests that no jam is emptier than the search says, on puzzles with invented shapes and trays.
import random
import ./answer { Findings }
import ./goal { Capacity, Goal }
import ./model { Jam, score }
import ./plain_search
import ./report
import ./samples { Puzzle }
import ./searching { finish, no_limit, start }

// The shapes grow with the tray, so that a jam has few enough pieces for a slow search to find it.
table Scale | width: Size | height: Size | shape_size: Size {
  small     | 6           | 6            | 3
  medium    | 8           | 7            | 5
  large     | 11          | 11           | 8
  huge      | 18          | 17           | 16
  wide      | 13          | 4            | 4
  tall      | 5           | 16           | 7
  long      | 36          | 3            | 9
}

fn Scale.invent(self, edit rng: random.Rng) -> Puzzle {
  Puzzle.invent(edit rng, @width - rng.below(2), @height, @shape_size)
}

// Returns none if the search takes more than so many tests.
fn all_ties(puzzle: Puzzle, test_limit: Int) -> List<Jam>? {
  search = finish(start(puzzle, Goal.find(no_limit)), 500, test_limit)
  if search.is_complete() { search.jams() } else { none }
}

fn first_score(jams: [Jam]) -> (Int, Int)? { jams.first().map(jam => score(jam)) }

// Expects a search to list as many of these ties as it has room for. Time may run out after any
// round, so what it would say then has to be true too.
fn check_search(
  puzzle: Puzzle,
  ties: [Jam],
  capacity: Capacity,
  may_dive: Bool,
  regrower_count: Size = 0,
) {
  var search = start(puzzle, Goal.find(capacity), may_dive, regrower_count)
  loop {
    Findings { jams, standing } = answer.confirm(search)
    conclusion = report.conclusion(standing, puzzle.stock)
    model.expect_true(conclusion, first_score(jams), first_score(ties))
    if search.is_complete() { break }
    search.run_round(100)
  }

  model.expect_some_of(ties, search.jams(), capacity)
}

// A puzzle that would take too long is replaced by another, so each run compares one.
fn check_against_plain_search(scale: Scale, edit rng: random.Rng, is_engraved: Bool = false) {
  loop {
    var puzzle = scale.invent(edit rng)
    if is_engraved { puzzle = puzzle.engraved(edit rng) }
    ties = all_ties(puzzle, 100_000) else continue
    expected =
      plain_search.emptiest(puzzle, ties.first()?.size else no_limit, 5_000_000) else continue
    model.expect_each_once(puzzle, ties, expected)
    check_search(puzzle, ties, no_limit, may_dive: false)
    for capacity in [1, 2] { check_search(puzzle, ties, capacity, may_dive: true) }
    check_search(puzzle, ties, 1, may_dive: false)
    check_search(puzzle, ties, 1 + rng.below(2), may_dive: rng.chance(0.5), regrower_count: 2)
    return
  }
}

test "divers and explorers find the same emptiest jams as the plain search" (seed: u32) {
  set_time_limit(300s)
  var rng = random.new(seed)
  for scale in Scale.all { check_against_plain_search(scale, edit rng) }
}

test "divers and explorers match the plain search's emptiest jams in engraved trays" (seed: u32) {
  set_time_limit(300s)
  var rng = random.new(seed)
  for scale in Scale.all {
    check_against_plain_search(scale, edit rng, is_engraved: true)
  }
}

// With dominoes the limit on pieces rises in long steps, and so it may pass the answer.
test "the least that a jam would take is never more than the search ends up finding" {
  set_time_limit(120s)
  (width, height) = each((8, 8), (10, 6), (14, 4), (20, 3))
  puzzle = Puzzle.rectangle(width, height, "I2")
  ties = all_ties(puzzle, Int.max_value()) else panic("there's no limit on its tests")
  check_search(puzzle, ties, 1, may_dive: true)
}

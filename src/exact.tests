// Tests the search for jams of an exact number of pieces, against the plain search.
import random
import ./goal { Goal, PieceCount }
import ./model { Jam, score }
import ./plain_search
import ./samples { Puzzle }
import ./searching { no_limit, solve, start }

fn check_searches(puzzle: Puzzle, piece_count: PieceCount, every_jam: [Jam]) {
  expected = model.emptiest_of(every_jam)
  for may_dive in [true, false] {
    ties = solve(puzzle, Goal.find(no_limit, piece_count), 100, may_dive)
    model.expect_each_once(puzzle, ties, expected)
    for (capacity, regrower_count) in [(1, 0), (2, 0), (2, 1)] {
      found = solve(puzzle, Goal.find(capacity, piece_count), 100, may_dive, regrower_count)
      model.expect_some_of(ties, found, capacity)
    }
  }
}

// Raises the number of pieces until that's too much work for the plain search.
fn check_each_count(puzzle: Puzzle, work: Int) {
  for piece_count in 1..=12 {
    check_searches(
      puzzle,
      :exactly(piece_count),
      plain_search.every_jam_of(puzzle, piece_count, work) else return,
    )
  }
}

test "it finds the emptiest jams of each number of pieces" (seed: u32) {
  set_time_limit(300s)
  check_each_count(Puzzle.sample(seed, 5, 4), 200_000)
}

test "it does with invented shapes and trays" (seed: u32) {
  set_time_limit(300s)
  var rng = random.new(seed)
  (width, height, shape_size) = [(5, 5, 4), (7, 6, 6), (10, 9, 10), (12, 3, 5)][rng.below(4)]
  check_each_count(Puzzle.invent(edit rng, width, height, shape_size), 300_000)
}

test "it does in engraved trays" (seed: u32) {
  set_time_limit(300s)
  var rng = random.new(seed)
  check_each_count(Puzzle.sample(seed, 5, 4).engraved(edit rng), 200_000)

  (width, height, shape_size) = [(5, 5, 4), (7, 6, 6), (10, 9, 10), (12, 3, 5)][rng.below(4)]
  puzzle = Puzzle.invent(edit rng, width, height, shape_size)
  check_each_count(puzzle.engraved(edit rng), 300_000)
}

test "it finds jams whose parts don't touch, and jams that have pieces to spare" {
  set_time_limit(120s)
  (drawing, shapes) = each(
    ("..#......#..\n.#........#.\n............\n.#........#.\n..#......#..", "L3"),
    ("..#####..\n#########\n..#...#..", "I2 I3:1"),
    ("...\n...\n...", "X5:1 O1"),
    ("......\n......\n......", "xxxx/x..x:1 O1:2 I2"),
  )
  check_each_count(Puzzle.drawn(drawing, shapes), 1_000_000)
}

test "a jam with many extensions has each of them tried" {
  // Only the half turn and the mirrors keep this tray, and the pairs of its 150 niches.
  puzzle = Puzzle.drawn(".#".repeat(75) + "\n#\n" + ".#".repeat(75), "O1")
  ties = solve(puzzle, Goal.find(no_limit, :exactly(2)), 100, may_dive: false)
  expect ties.size == (150 * 149 / 2 + 75 + 75 + 75) / 4
}

test "it stops as soon as it knows that the stock has nothing better" {
  puzzle = Puzzle.rectangle(6, 6, "I2:3 L3:9 xxxxxxx")
  too_many = Goal.find(1, :exactly(each(13, Int.max_value())))
  expect start(puzzle, too_many).is_complete()

  found = solve(puzzle, Goal.find(1, :exactly(12)), 100, may_dive: each(true, false))
  expect found.map(jam => score(jam)) == [(12, 33)]
}

// These are too much work for the plain search, and long enough for the memo and the bands to act.
test "divers find the same jams as explorers, with a few more pieces than it takes" {
  set_time_limit(300s)
  (width, height, shapes) = each(
    (6, 6, "I2"),
    (7, 5, "I2 L3:1"),
    (7, 7, "T4"),
    (7, 7, "U5"),
    (8, 8, "F5:2 X5:1 W5:1 I3:1 L4:1"),
    (10, 10, "T4"),
  )
  puzzle = Puzzle.rectangle(width, height, shapes)
  fewest = solve(puzzle, Goal.find(1), 100)[0].size
  goal = Goal.find(no_limit, :exactly(fewest + each(0..=2)))
  expect solve(puzzle, goal, 100, may_dive: true) == solve(puzzle, goal, 100, may_dive: false)
}

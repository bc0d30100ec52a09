// Compares the ties and the counts for each number of pieces with those of the plain search, which
// keeps every jam.
import random
import ./answer
import ./goal { Goal, PieceCount }
import ./model { Jam, score }
import ./plain_search
import ./report
import ./samples { Puzzle }
import ./search { Search }
import ./searching { no_limit, solve, start }
import ./shape { Turning }

fn check_ties(puzzle: Puzzle, piece_count: PieceCount, every_jam: [Jam]) {
  expected = model.emptiest_of(every_jam)
  for may_dive in [true, false] {
    ties = solve(puzzle, Goal.find(no_limit, piece_count), 100, may_dive)
    model.expect_each_once(puzzle, ties, expected)
    for (capacity, regrower_count) in [(1, 0), (2, 0), (2, 1)] {
      found = solve(puzzle, Goal.find(capacity, piece_count), 100, may_dive, regrower_count)
      model.expect_some_of(ties, found, capacity)
    }
  }
}

type Solutions = Map<List<Int>, Int>

fn solutions_so_far(puzzle: Puzzle, search: Search) -> Solutions {
  Map.of(search.counts(), count => (model.set_of(puzzle, count.example), count.solutions))
}

fn last_line(puzzle: Puzzle, search: Search) -> Text {
  report.counts([], answer.confirm(search).standing, puzzle.stock).trim_end()
}

// Time may run out after any round, so no count may ever be too high. Until it has found a jam of
// the fewest pieces, it may list sets that have more, but then its last line has to say so.
fn check_counts(puzzle: Puzzle, piece_count: PieceCount, jams: [Jam]) {
  expected = model.solutions(puzzle, jams)
  for (may_dive, regrower_count) in [(true, 0), (false, 0), (true, 1), (false, 1)] {
    var search = start(puzzle, Goal.count(piece_count), may_dive, regrower_count)
    while not search.is_complete() {
      search.run_round(100 + search.test_count() / 100)
      found = solutions_so_far(puzzle, search)
      expect Set.of(found.keys().map(set => set.sum())).size <= 1
      if found.keys().first() is some(set) {
        line = last_line(puzzle, search)
        model.expect_true_of_count(line, set.sum(), jams[0].size, piece_count)
      }

      for set, solutions in found {
        if piece_count is :fewest and set.sum() > jams[0].size { continue }
        expect expected.get(set) is some(most) and 1 <= solutions <= most
      }
    }

    expect solutions_so_far(puzzle, search) == expected
  }
}

// Raises the number of pieces until that's too much work for the plain search.
fn check_each_number(puzzle: Puzzle, work: Int) {
  var is_jammed_yet = false
  for pieces in 1..=12 {
    jams = plain_search.every_jam_of(puzzle, pieces, work) else return
    check_ties(puzzle, :exactly(pieces), jams)
    check_counts(puzzle, :exactly(pieces), jams)
    if not is_jammed_yet and not jams.is_empty() { check_counts(puzzle, :fewest, jams) }
    is_jammed_yet = is_jammed_yet or not jams.is_empty()
  }
}

fn invented(edit rng: random.Rng) -> Puzzle {
  sizes = [(5, 5, 4), (7, 6, 6), (7, 7, 6), (10, 9, 10), (10, 10, 10), (12, 3, 5)]
  (width, height, shape_size) = sizes[rng.below(sizes.size)]
  Puzzle.invent(edit rng, width, height, shape_size)
}

test "ties and counts match the plain search's, for each number of pieces" (seed: u32) {
  set_time_limit(300s)
  check_each_number(Puzzle.sample(seed, 5, 4), 200_000)
}

test "ties and counts match the plain search's with invented shapes and trays" (seed: u32) {
  set_time_limit(300s)
  var rng = random.new(seed)
  check_each_number(invented(edit rng), 300_000)
}

test "ties and counts match the plain search's in engraved trays" (seed: u32) {
  set_time_limit(300s)
  var rng = random.new(seed)
  check_each_number(Puzzle.sample(seed, 5, 4).engraved(edit rng), 200_000)

  puzzle = invented(edit rng)
  check_each_number(puzzle.engraved(edit rng), 300_000)
}

test "ties and counts are right where a set has more or fewer turns than the stock" {
  set_time_limit(300s)
  (shapes, turning) = each(
    ("L4:2 .x/.x/xx:2 T4:2", Turning.rotate),
    ("L4:1 .x/.x/xx:3 O4", Turning.rotate),
    ("S4 I4 I2:2", Turning.rotate),
    ("xx:2 x/x:4 xxx x/x/x", Turning.fixed),
    ("x./xx .x/xx xx/x. xx/.x O4:1", Turning.fixed),
  )
  check_each_number(Puzzle.rectangle(4, 4, shapes, turning), 1_000_000)
}

test "ties and counts are right where the engraving keeps just some of a square tray's turns" {
  set_time_limit(300s)
  drawing = each(
    "*...\n....\n....\n....",
    ".**.\n....\n....\n....",
    ".*..\n....\n....\n..*.",
    ".*..\n...*\n*...\n..*.",
    "*..*\n....\n....\n*..*",
    "*..#\n....\n....\n#..*",
  )
  (shapes, turning) = each(("I2 L3:2", Turning.flip), ("L4:2 .x/.x/xx:2 S4 I2:4", Turning.rotate))
  check_each_number(Puzzle.drawn(drawing, shapes, turning), 1_000_000)
}

// A layout that has too little room left has the same outline as one with more pieces, which
// doesn't, and the memo meets both.
test "ties and counts are right where shapes of different sizes crowd the tray" {
  set_time_limit(300s)
  (width, height, shapes) = each((7, 2, "O1 I2"), (9, 2, "I2 L3"), (6, 3, "I2 I3"), (7, 3, "I2 L4"))
  check_each_number(Puzzle.rectangle(width, height, shapes), 5_000_000)
}

test "ties and counts include jams whose parts don't touch, or that have pieces to spare" {
  set_time_limit(300s)
  (drawing, shapes) = each(
    ("..#......#..\n.#........#.\n............\n.#........#.\n..#......#..", "L3"),
    ("..#####..\n#########\n..#...#..", "I2 I3:1"),
    ("...\n...\n...", "X5:1 O1"),
    ("......\n......\n......", "xxxx/x..x:1 O1:2 I2"),
  )
  check_each_number(Puzzle.drawn(drawing, shapes), 1_000_000)
}

// Small shapes jam densely, so the first jams that are found tend to have too many pieces.
test "a count's last line is true while it only knows of jams that have too many pieces" (
  seed: u32,
) {
  set_time_limit(300s)
  var rng = random.new(seed)
  puzzle = Puzzle.invent(edit rng, 5 + rng.below(2), 5, 3)
  best = plain_search.emptiest(puzzle, 99, 2_000_000)?.first() else return
  var search = start(puzzle, Goal.count(), may_dive: rng.chance(0.5), regrower_count: 2)
  while not search.is_complete() and search.test_count() < 200_000 {
    search.run_round(100)
    listed = search.counts().first()?.example.size else continue
    model.expect_true_of_count(last_line(puzzle, search), listed, best.size, :fewest)
  }
}

test "a jam with many extensions has each of them tried" {
  // Only the half turn and the mirrors keep this tray, and the pairs of its 150 niches.
  puzzle = Puzzle.drawn(".#".repeat(75) + "\n#\n" + ".#".repeat(75), "O1")
  ties = solve(puzzle, Goal.find(no_limit, :exactly(2)), 100, may_dive: false)
  expect ties.size == (150 * 149 / 2 + 75 + 75 + 75) / 4
}

test "a search for an exact number stops once the stock has nothing better" {
  puzzle = Puzzle.rectangle(6, 6, "I2:3 L3:9 xxxxxxx")
  too_many = Goal.find(1, :exactly(each(13, Int.max_value())))
  expect start(puzzle, too_many).is_complete()

  found = solve(puzzle, Goal.find(1, :exactly(12)), 100, may_dive: each(true, false))
  expect found.map(jam => score(jam)) == [(12, 33)]
}

// These are too much work for the plain search, and long enough for the memo and the bands to act.
test "divers find the same jams as explorers, with a few more pieces than it takes" {
  set_time_limit(300s)
  (width, height, shapes) = each(
    (6, 6, "I2"),
    (7, 5, "I2 L3:1"),
    (7, 7, "T4"),
    (7, 7, "U5"),
    (8, 8, "F5:2 X5:1 W5:1 I3:1 L4:1"),
    (10, 10, "T4"),
  )
  puzzle = Puzzle.rectangle(width, height, shapes)
  fewest = solve(puzzle, Goal.find(1), 100)[0].size
  goal = Goal.find(no_limit, :exactly(fewest + each(0..=2)))
  expect solve(puzzle, goal, 100, may_dive: true) == solve(puzzle, goal, 100, may_dive: false)
}

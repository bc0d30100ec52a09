// Compares the counts with those of the plain search, which keeps every jam.
import random
import tasks
import ./answer
import ./goal { Goal, PieceCount }
import ./model { Jam }
import ./plain_search
import ./report
import ./samples { Puzzle }
import ./search { Search }
import ./searching { finish, start }
import ./shape { Turning }

type Solutions = Map<List<Int>, Int>

fn solutions_so_far(puzzle: Puzzle, search: Search) -> Solutions {
  Map.of(search.counts(), count => (model.set_of(puzzle, count.example), count.solutions))
}

fn last_line(puzzle: Puzzle, search: Search) -> Text {
  report.counts([], answer.confirm(search).standing, puzzle.stock).trim_end()
}

// Time may run out after any round, so no count may ever be too high. Until it has found a jam of
// the fewest pieces, it may list sets that have more, but then its last line has to say so.
fn check_counts(puzzle: Puzzle, piece_count: PieceCount, jams: [Jam]) {
  expected = model.solutions(puzzle, jams)
  for (may_dive, regrower_count) in [(true, 0), (false, 0), (true, 1), (false, 1)] {
    var search = start(puzzle, Goal.count(piece_count), may_dive, regrower_count)
    while not search.is_complete() {
      search.run_round(100 + search.test_count() / 100)
      found = solutions_so_far(puzzle, search)
      expect Set.of(found.keys().map(set => set.sum())).size <= 1
      if found.keys().first() is some(set) {
        line = last_line(puzzle, search)
        model.expect_true_of_count(line, set.sum(), jams[0].size, piece_count)
      }

      for set, solutions in found {
        if piece_count is :fewest and set.sum() > jams[0].size { continue }
        expect expected.get(set) is some(most) and 1 <= solutions <= most
      }
    }

    expect solutions_so_far(puzzle, search) == expected
  }
}

// Raises the number of pieces until that's too much work for the plain search.
fn check_each_count(puzzle: Puzzle, work: Int) {
  var is_jammed_yet = false
  for piece_count in 1..=12 {
    jams = plain_search.every_jam_of(puzzle, piece_count, work) else return
    check_counts(puzzle, :exactly(piece_count), jams)
    if not is_jammed_yet and not jams.is_empty() { check_counts(puzzle, :fewest, jams) }
    is_jammed_yet = is_jammed_yet or not jams.is_empty()
  }
}

test "it counts each set's solutions, and never overstates on the way" (seed: u32) {
  set_time_limit(300s)
  check_each_count(Puzzle.sample(seed, 5, 4), 100_000)
}

test "it does with invented shapes and trays" (seed: u32) {
  set_time_limit(300s)
  var rng = random.new(seed)
  (width, height, shape_size) = [(5, 5, 4), (7, 7, 6), (10, 10, 10), (12, 3, 5)][rng.below(4)]
  check_each_count(Puzzle.invent(edit rng, width, height, shape_size), 200_000)
}

test "it does in engraved trays" (seed: u32) {
  set_time_limit(300s)
  var rng = random.new(seed)
  check_each_count(Puzzle.sample(seed, 5, 4).engraved(edit rng), 100_000)

  (width, height, shape_size) = [(5, 5, 4), (7, 7, 6), (10, 10, 10), (12, 3, 5)][rng.below(4)]
  puzzle = Puzzle.invent(edit rng, width, height, shape_size)
  check_each_count(puzzle.engraved(edit rng), 200_000)
}

test "it does where a set has more or fewer turns than the stock" {
  set_time_limit(300s)
  (shapes, turning) = each(
    ("L4:2 .x/.x/xx:2 T4:2", Turning.rotate),
    ("L4:1 .x/.x/xx:3 O4", Turning.rotate),
    ("S4 I4 I2:2", Turning.rotate),
    ("xx:2 x/x:4 xxx x/x/x", Turning.fixed),
    ("x./xx .x/xx xx/x. xx/.x O4:1", Turning.fixed),
  )
  check_each_count(Puzzle.rectangle(4, 4, shapes, turning), 1_000_000)
}

test "it does where the engraving keeps just some of a square tray's turns" {
  set_time_limit(300s)
  drawing = each(
    "*...\n....\n....\n....",
    ".**.\n....\n....\n....",
    ".*..\n....\n....\n..*.",
    ".*..\n...*\n*...\n..*.",
    "*..*\n....\n....\n*..*",
    "*..#\n....\n....\n#..*",
  )
  (shapes, turning) = each(("I2 L3:2", Turning.flip), ("L4:2 .x/.x/xx:2 S4 I2:4", Turning.rotate))
  check_each_count(Puzzle.drawn(drawing, shapes, turning), 1_000_000)
}

// A layout that has too little room left has the same outline as one with more pieces, which
// doesn't.
test "it does where shapes of different sizes crowd the tray, and the memo meets both" {
  set_time_limit(300s)
  (width, height, shapes) = each((7, 2, "O1 I2"), (9, 2, "I2 L3"), (6, 3, "I2 I3"), (7, 3, "I2 L4"))
  check_each_count(Puzzle.rectangle(width, height, shapes), 5_000_000)
}

// Small shapes jam densely, so the first jams that are found tend to have too many pieces.
test "its last line is true while it only knows of jams that have too many pieces" (seed: u32) {
  set_time_limit(300s)
  var rng = random.new(seed)
  puzzle = Puzzle.invent(edit rng, 5 + rng.below(2), 5, 3)
  best = plain_search.emptiest(puzzle, 99, 2_000_000)?.first() else return
  var search = start(puzzle, Goal.count(), may_dive: rng.chance(0.5), regrower_count: 2)
  while not search.is_complete() and search.test_count() < 200_000 {
    search.run_round(100)
    listed = search.counts().first()?.example.size else continue
    model.expect_true_of_count(last_line(puzzle, search), listed, best.size, :fewest)
  }
}

// The X has to go in the one place that has room for it, and it jams by itself. Each of the
// niches is then an extension, so they come in several batches.
test "no jam is counted twice when the work on a jam's extensions is split" {
  set_time_limit(300s)
  text = "...#" + ".#".repeat(each(70, 200)) + "\n...\n..."
  puzzle = Puzzle.drawn(text, "X5:1 O1:2")
  places = puzzle.tray.floor_size() - 5
  search = finish(start(puzzle, Goal.count(:exactly(3)), may_dive: false), round_size: 1)
  expect search.counts().map(count => count.solutions) == [places * (places - 1) / 2]
}

// Dominoes tile 26x2 in 196,418 ways. A list of them would take over 20 MB.
test "its memory doesn't grow with the number of solutions" {
  set_time_limit(300s)
  puzzle = Puzzle.rectangle(26, 2, "I2")
  tasks.isolated(limits: tasks.Limits { memory: 4 << 20 }, () => {
    search = finish(start(puzzle, Goal.count(:exactly(26)), may_dive: each(true, false)))
    expect search.counts().map(count => count.solutions) == [98_514]
  })
}

// These are the published numbers of tilings.
test "pieces that have to fill the tray are counted quickly" {
  set_time_limit(120s)
  (width, height, shapes, piece_count, expected) =
    each((20, 3, "pentominoes:1", 12, 2), (8, 5, "tetrominoes:2", 10, 783), (10, 10, "T4", 25, 0))
  puzzle = Puzzle.rectangle(width, height, shapes)
  goal = Goal.count(:exactly(piece_count))
  search = finish(start(puzzle, goal, may_dive: each(true, false)), test_limit: 50_000_000)
  expect search.is_complete() and search.counts().sum(count => count.solutions) == expected
}

test "nor does its memory of the dead ends among them" {
  set_time_limit(300s)
  puzzle = Puzzle.rectangle(10, 10, "tetrominoes")
  tasks.isolated(limits: tasks.Limits { memory: 6 << 20 }, () => {
    search = finish(start(puzzle, Goal.count(:exactly(10))), test_limit: 150_000_000)
    expect not search.is_complete()
    expect search.counts().sum(count => count.solutions) > 10_000
  })
}

// The published number of ways for the pentominoes to fill 8x8 around its middle four squares is
// 65. The engraving beside the second tray is most of its floor, and leaves it no more room.
test "pieces that have to fill all but the engraving are counted quickly" {
  set_time_limit(120s)
  (drawing, expected) = each(
    ("........\n".repeat(3) + "...**...\n".repeat(2) + "........\n".repeat(3), 65),
    ("{".".repeat(20)}\n".repeat(3) + "#\n" + "{"*".repeat(20)}\n".repeat(4), 4),
  )
  puzzle = Puzzle.drawn(drawing, "pentominoes:1")
  goal = Goal.count(:exactly(12))
  search = finish(start(puzzle, goal, may_dive: each(true, false)), test_limit: 50_000_000)
  expect search.is_complete() and search.counts().sum(count => count.solutions) == expected
}

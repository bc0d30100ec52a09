// Counts that are too large for the plain search. exact.tests compares the smaller ones with it.
import tasks
import ./goal { Goal }
import ./samples { Puzzle }
import ./searching { finish, start }

// The X has to go in the one place that has room for it, and it jams by itself. Each of the
// niches is then an extension, so they come in several batches.
test "no jam is counted twice when the work on a jam's extensions is split" {
  set_time_limit(300s)
  text = "...#" + ".#".repeat(each(70, 200)) + "\n...\n..."
  puzzle = Puzzle.drawn(text, "X5:1 O1:2")
  places = puzzle.tray.floor_size() - 5
  search = finish(start(puzzle, Goal.count(:exactly(3)), may_dive: false), round_size: 1)
  expect search.counts().map(count => count.solutions) == [places * (places - 1) / 2]
}

// Dominoes tile 26x2 in 196,418 ways. A list of them would take over 20 MB.
test "a count's memory doesn't grow with the number of solutions" {
  set_time_limit(300s)
  puzzle = Puzzle.rectangle(26, 2, "I2")
  tasks.isolated(limits: tasks.Limits { memory: 4 << 20 }, () => {
    search = finish(start(puzzle, Goal.count(:exactly(26)), may_dive: each(true, false)))
    expect search.counts().map(count => count.solutions) == [98_514]
  })
}

test "a count's memory of dead ends doesn't grow with the number of solutions" {
  set_time_limit(300s)
  puzzle = Puzzle.rectangle(10, 10, "tetrominoes")
  tasks.isolated(limits: tasks.Limits { memory: 6 << 20 }, () => {
    search = finish(start(puzzle, Goal.count(:exactly(10))), test_limit: 150_000_000)
    expect not search.is_complete()
    expect search.counts().sum(count => count.solutions) > 10_000
  })
}

// These are the published numbers of tilings.
test "pieces that have to fill the tray are counted quickly" {
  set_time_limit(120s)
  (width, height, shapes, piece_count, expected) =
    each((20, 3, "pentominoes:1", 12, 2), (8, 5, "tetrominoes:2", 10, 783), (10, 10, "T4", 25, 0))
  puzzle = Puzzle.rectangle(width, height, shapes)
  goal = Goal.count(:exactly(piece_count))
  search = finish(start(puzzle, goal, may_dive: each(true, false)), test_limit: 50_000_000)
  expect search.is_complete() and search.counts().sum(count => count.solutions) == expected
}

// The published number of ways for the pentominoes to fill 8x8 around its middle four squares is
// 65. The engraving beside the second tray is most of its floor, and leaves it no more room.
test "pieces that have to fill all but the engraving are counted quickly" {
  set_time_limit(120s)
  (drawing, expected) = each(
    ("........\n".repeat(3) + "...**...\n".repeat(2) + "........\n".repeat(3), 65),
    ("{".".repeat(20)}\n".repeat(3) + "#\n" + "{"*".repeat(20)}\n".repeat(4), 4),
  )
  puzzle = Puzzle.drawn(drawing, "pentominoes:1")
  goal = Goal.count(:exactly(12))
  search = finish(start(puzzle, goal, may_dive: each(true, false)), test_limit: 50_000_000)
  expect search.is_complete() and search.counts().sum(count => count.solutions) == expected
}

import random
import tasks
import ./model { score }
import ./position { Position }
import ./samples { Puzzle, stock_of, tray_of }
import ./searching { finish, no_limit, solve, start }
import ./shape { Turning }

const all_ties = Goal.find(no_limit)

fn fewest(width: Size, height: Size, shapes: Str) -> Int? {
  solve(Puzzle.rectangle(width, height, shapes), Goal.find(1), 20).first()?.size
}

fn check_against_every_packing(puzzle: Puzzle) {
  expected = model.by_every_packing(puzzle)
  for may_dive in [true, false] {
    found = solve(puzzle, all_ties, 20, may_dive)
    expect solve(puzzle, all_ties, 20, may_dive, regrower_count: 2) == found
    model.expect_each_once(puzzle, found, expected)
    expect solve(puzzle, Goal.find(1), 20, may_dive, regrower_count: 2).map(jam => score(jam))
      == expected.first_items(1).map(jam => score(jam))
  }
}

test "the search finds the same emptiest jams as trying every packing" (seed: u32) {
  set_time_limit(120s)
  check_against_every_packing(Puzzle.sample(seed, 4, 3))
}

test "the search matches trying every packing, with pieces that hook or enclose each other" {
  set_time_limit(120s)
  shapes = each("T4", "S4", "U5", "U5 O1:2", "xxx/x.x/xxx O1:1 I2:3", "X5 L3:3", "L4:2 O4")
  check_against_every_packing(Puzzle.rectangle(5, each(4, 5), shapes))
}

test "the search matches trying every packing in engraved trays" (seed: u32) {
  set_time_limit(120s)
  var rng = random.new(seed)
  check_against_every_packing(Puzzle.sample(seed, 4, 4).engraved(edit rng))
}

test "a jam isn't listed beside a turn that only swaps two shapes of the stock" {
  (shapes, turning) = each(
    ("L4 .x/.x/xx", Turning.rotate),
    ("L4:2 .x/.x/xx:2", Turning.rotate),
    ("L4:1 .x/.x/xx:2", Turning.rotate),
    ("xx x/x xxx x/x/x", Turning.fixed),
    ("x./xx .x/xx xx/x. xx/.x", Turning.fixed),
  )
  check_against_every_packing(Puzzle.rectangle(4, 4, shapes, turning))
}

test "a jam isn't listed beside a turn that only changes a shape that can't be used" {
  puzzle = Puzzle.rectangle(3, 3, each("I2 L4:0", "I2 L5"), :rotate)
  expect solve(puzzle, Goal.find(9), 20).size == 1
}

test "wall around the floor hides none of the tray's turns" {
  expect solve(Puzzle.drawn("###\n#..\n#..", "I2"), Goal.find(9), 20).size == 1
}

// Branches with no bound, no symmetry and no splitting, which is quick enough for larger trays than
// trying every packing is.
fn unpruned(
  search: Search,
  edit position: Position,
  ways: [Int],
  limit: Int,
  edit gallery: Gallery,
) {
  for way in ways {
    position.push(search.catalog, way)
    var next = List<Int>()
    if position.branch(search.catalog, 1000, edit next) is :jammed {
      gallery.offer(search.catalog, search.symmetry, position.pieces)
    } else if position.pieces.size < limit {
      unpruned(search, edit position, next, limit, edit gallery)
    }

    position.pop(search.catalog)
    position.forbid(way)
  }
}

test "pruning loses no jam" (seed: u32) {
  set_time_limit(120s)
  puzzle = Puzzle.sample(seed, 6, 5)
  search = finish(start(puzzle, all_ties), 200)

  var position = Position.new(search.catalog), expected = Gallery.new(all_ties)
  limit = search.gallery.best?.pieces else 1000
  unpruned(search, edit position, search.catalog.openings, limit, edit expected)
  expect search.gallery.jams == expected.jams
  expect solve(puzzle, all_ties, 200, may_dive: false) == search.jams()
}

fn check_against_explorers(puzzle: Puzzle) {
  expected = solve(puzzle, all_ties, 5000, may_dive: false)
  expect solve(puzzle, all_ties, 500) == expected
  for capacity in [1, 2] {
    model.expect_some_of(expected, solve(puzzle, Goal.find(capacity), 500), capacity)
  }
}

test "divers find the same jams as explorers" (seed: u32) {
  set_time_limit(120s)
  check_against_explorers(Puzzle.sample(seed, 6, 6))
}

test "divers find the same jams as explorers, with sets of every width" {
  set_time_limit(120s)
  shapes = each("U5", "tetrominoes:1 L3:1", "pentominoes:1")
  check_against_explorers(Puzzle.rectangle(7, 7, shapes))
}

test "divers find the same jams as explorers where three pieces lean on each other in a loop" {
  check_against_explorers(Puzzle.rectangle(each(5, 6), each(3, 4), "xxxx/x..x:1 O1:2 I2"))
}

test "the search gets small cases right that can be worked out by hand" {
  expect fewest(1, 1, "O1") == 1 and fewest(3, 2, "O1") == 6
  expect fewest(3, 3, "I2") == 4 and fewest(3, 3, "I2:3") is none
  expect fewest(3, 3, "X5 O1") == 1
  expect fewest(5, 5, "O4") is none
  expect fewest(2, 2, "T4") is none
}

test "the search stops raising the limit once every branch is a dead end" {
  search = finish(start(Puzzle.rectangle(21, 21, "O4"), Goal.find(1), may_dive: each(true, false)))
  expect search.jams().is_empty() and search.fewest_possible() < search.catalog.most_pieces
}

test "one piece in a niche is enough, however large the tray is" {
  puzzle = Puzzle.drawn("..#.....\n.#......\n........\n........", "L3")
  expect solve(puzzle, Goal.find(9), 20).map(jam => jam.size) == [1]
}

test "splitting the work more finely loses no jam" {
  (width, shapes) = each((5, "I2"), (6, "L3"), (6, "T4"), (6, "L4"))
  puzzle = Puzzle.rectangle(width, 5, shapes)
  whole = solve(puzzle, all_ties, 1_000_000_000)
  expect not whole.is_empty()
  expect solve(puzzle, all_ties, each(1, 300), may_dive: each(true, false)) == whole
}

test "a second opinion notices that a quick search has lost its jams" {
  (side, shapes) = each((3, "I2"), (5, "T4"), (6, "L3"))
  var search = finish(Search.new(Tray.rectangle(side, side), stock_of(shapes), Goal.find(1)))
  expect search.second_opinion() == search.gallery.best

  search.gallery = Gallery.new(Goal.find(1))
  expect search.second_opinion() is not none
}

// The estimate is for open floor, and many walls inside the tray may take a few times more.
fn check_memory(tray: Tray, stock: Stock) {
  estimate = rough_memory(tray.width(), tray.height(), stock).to_int() else panic("it's small")
  tasks.isolated(limits: tasks.Limits { memory: 8 * estimate }, () => {
    var search = start(Puzzle { tray, stock }, Goal.find(1))
    for _ in 0..40 {
      if not search.is_complete() { search.run_round(1000) }
    }
  })
}

test "a tray that's full of niches takes about as much memory as any other" {
  rows = List.filled_by(101, row => List.filled_by(101, column => row % 2 == 0 and column % 2 == 0))
  check_memory(tray_of(rows), stock_of("O1"))
}

test "no pattern of walls takes undue memory, however often the work is split" (seed: u32) {
  set_time_limit(120s)
  var rng = random.new(seed)
  (side, period) = (80 + rng.below(40), 2 + rng.below(4))
  tile = List.filled_by(period, _ => List.filled_by(period, _ => rng.chance(0.6)))
  rows = List.filled_by(side, row => List.filled_by(side, column => {
    tile[min(row, side - 1 - row) % period][min(column, side - 1 - column) % period]
  }))

  check_memory(tray_of(rows), stock_of(["O1", "I2", "I3", "L3", "T4", "I2:9 L3"][rng.below(6)]))
}

import random
import tasks
import ./drawing { Drawing }
import ./goal { Capacity }
import ./model { score }
import ./position { Position }
import ./samples { Puzzle, stock_of, tray_of }
import ./shape { Turning }

// The rounds are very short by default, so that even a small search is split among many workers.
// There are no regrowers by default, since they could find a jam that the explorers had missed.
fn solve(
  tray: Tray,
  stock: Stock,
  capacity: Capacity,
  round_size: Int = 20,
  regrower_count: Size = 0,
  may_dive: Bool = true,
) -> List<List<Piece>> {
  var search = Search.new(tray, stock, Goal.find(capacity), Tactics { may_dive, regrower_count })
  while not search.is_complete() { search.run_round(round_size) }
  search.jams()
}

fn fewest(width: Size, height: Size, shapes: Str) -> Int? {
  solve(Tray.rectangle(width, height), stock_of(shapes), 1).first()?.size
}

fn check_against_every_packing(puzzle: Puzzle) {
  expected = model.by_every_packing(puzzle)
  Puzzle { tray, stock } = puzzle
  for may_dive in [true, false] {
    found = solve(tray, stock, 1_000_000, may_dive: may_dive)
    expect solve(tray, stock, 1_000_000, regrower_count: 2, may_dive: may_dive) == found
    model.expect_each_once(puzzle, found, expected)
    expect solve(tray, stock, 1, regrower_count: 2, may_dive: may_dive).map(jam => score(jam))
      == expected.first_items(1).map(jam => score(jam))
  }
}

test "it finds the same emptiest jams as trying every packing" (seed: u32) {
  set_time_limit(120s)
  check_against_every_packing(Puzzle.sample(seed, 4, 3))
}

test "it does in larger trays, with pieces that hook or enclose each other" {
  set_time_limit(120s)
  shapes = each("T4", "S4", "U5", "U5 O1:2", "xxx/x.x/xxx O1:1 I2:3", "X5 L3:3", "L4:2 O4")
  check_against_every_packing(Puzzle {
    tray: Tray.rectangle(5, each(4, 5)),
    stock: stock_of(shapes),
  })
}

test "it does in engraved trays" (seed: u32) {
  set_time_limit(120s)
  var rng = random.new(seed)
  check_against_every_packing(Puzzle.sample(seed, 4, 4).engraved(edit rng))
}

test "a jam isn't listed beside a turn that only swaps two shapes of the stock" {
  (shapes, turning) = each(
    ("L4 .x/.x/xx", Turning.rotate),
    ("L4:2 .x/.x/xx:2", Turning.rotate),
    ("L4:1 .x/.x/xx:2", Turning.rotate),
    ("xx x/x xxx x/x/x", Turning.fixed),
    ("x./xx .x/xx xx/x. xx/.x", Turning.fixed),
  )
  check_against_every_packing(Puzzle {
    tray: Tray.rectangle(4, 4),
    stock: stock_of(shapes, turning),
  })
}

test "nor beside one that only changes a shape that can't be used" {
  stock = stock_of(each("I2 L4:0", "I2 L5"), :rotate)
  expect solve(Tray.rectangle(3, 3), stock, 9).size == 1
}

test "wall around the floor hides none of the tray's turns" {
  expect solve(Drawing.parse("###\n#..\n#..").layout.tray, stock_of("I2"), 9).size == 1
}

// Branches with no bound, no symmetry and no splitting, which is quick enough for larger trays than
// trying every packing is.
fn unpruned(
  search: Search,
  edit position: Position,
  ways: [Int],
  limit: Int,
  edit gallery: Gallery,
) {
  for way in ways {
    position.push(search.catalog, way)
    var next = List<Int>()
    if position.branch(search.catalog, 1000, edit next) is :jammed {
      gallery.offer(search.catalog, search.symmetry, position.pieces)
    } else if position.pieces.size < limit {
      unpruned(search, edit position, next, limit, edit gallery)
    }

    position.pop(search.catalog)
    position.forbid(way)
  }
}

test "pruning loses no jam" (seed: u32) {
  set_time_limit(120s)
  puzzle = Puzzle.sample(seed, 6, 5)
  var search =
    Search.new(puzzle.tray, puzzle.stock, Goal.find(1_000_000), Tactics { regrower_count: 0 })
  while not search.is_complete() { search.run_round(200) }

  var position = Position.new(search.catalog), expected = Gallery.new(Goal.find(1_000_000))
  limit = search.gallery.best?.pieces else 1000
  unpruned(search, edit position, search.catalog.openings, limit, edit expected)
  expect search.gallery.jams == expected.jams
  expect solve(puzzle.tray, puzzle.stock, 1_000_000, 200, may_dive: false) == search.jams()
}

fn check_against_explorers(puzzle: Puzzle) {
  Puzzle { tray, stock } = puzzle
  expected = solve(tray, stock, 1_000_000, 5000, may_dive: false)
  expect solve(tray, stock, 1_000_000, 500) == expected
  for capacity in [1, 2] {
    found = solve(tray, stock, capacity, 500)
    expect found.size == min(capacity, expected.size) and found.all(jam => expected.has(jam))
  }
}

test "divers find the same jams as explorers" (seed: u32) {
  set_time_limit(120s)
  check_against_explorers(Puzzle.sample(seed, 6, 6))
}

test "they do with sets of every width" {
  set_time_limit(120s)
  shapes = each("U5", "tetrominoes:1 L3:1", "pentominoes:1")
  check_against_explorers(Puzzle { tray: Tray.rectangle(7, 7), stock: stock_of(shapes) })
}

test "they do where three pieces lean on each other in a loop, which a diver has to be told of" {
  stock = stock_of("xxxx/x..x:1 O1:2 I2")
  check_against_explorers(Puzzle { tray: Tray.rectangle(each(5, 6), each(3, 4)), stock })
}

test "small cases that can be worked out by hand" {
  expect fewest(1, 1, "O1") == 1 and fewest(3, 2, "O1") == 6
  expect fewest(3, 3, "I2") == 4 and fewest(3, 3, "I2:3") is none
  expect fewest(3, 3, "X5 O1") == 1
  expect fewest(5, 5, "O4") is none
  expect fewest(2, 2, "T4") is none
}

test "it stops raising the limit once every branch is a dead end" {
  tactics = Tactics { may_dive: each(true, false), regrower_count: 0 }
  var search = Search.new(Tray.rectangle(21, 21), stock_of("O4"), Goal.find(1), tactics)
  while not search.is_complete() { search.run_round() }
  expect search.jams().is_empty() and search.fewest_possible() < search.catalog.most_pieces
}

test "one piece in a niche is enough, however large the tray is" {
  tray = Drawing.parse("..#.....\n.#......\n........\n........").layout.tray
  expect solve(tray, stock_of("L3"), 9).map(jam => jam.size) == [1]
}

test "splitting the work more finely loses no jam" {
  (width, shapes) = each((5, "I2"), (6, "L3"), (6, "T4"), (6, "L4"))
  tray = Tray.rectangle(width, 5)
  whole = solve(tray, stock_of(shapes), 1_000_000, round_size: 1_000_000_000)
  expect not whole.is_empty()
  expect solve(
    tray,
    stock_of(shapes),
    1_000_000,
    round_size: each(1, 300),
    may_dive: each(true, false),
  ) == whole
}

test "a second opinion notices that a quick search has lost its jams" {
  (side, shapes) = each((3, "I2"), (5, "T4"), (6, "L3"))
  var search = Search.new(Tray.rectangle(side, side), stock_of(shapes), Goal.find(1))
  while not search.is_complete() { search.run_round() }
  expect search.second_opinion() == search.gallery.best

  search.gallery = Gallery.new(Goal.find(1))
  expect search.second_opinion() is not none
}

// The estimate is for open floor, and many walls inside the tray may take a few times more.
fn check_memory(tray: Tray, stock: Stock) {
  estimate = rough_memory(tray.width(), tray.height(), stock).to_int() else panic("it's small")
  tasks.isolated(limits: tasks.Limits { memory: 8 * estimate }, () => {
    var search = Search.new(tray, stock, Goal.find(1), Tactics { regrower_count: 0 })
    for _ in 0..40 {
      if not search.is_complete() { search.run_round(1000) }
    }
  })
}

test "a tray that's full of niches takes about as much memory as any other" {
  rows = List.filled_by(101, row => List.filled_by(101, column => row % 2 == 0 and column % 2 == 0))
  check_memory(tray_of(rows), stock_of("O1"))
}

test "so does one with any pattern of walls, however often the work is split" (seed: u32) {
  set_time_limit(120s)
  var rng = random.new(seed)
  (side, period) = (80 + rng.below(40), 2 + rng.below(4))
  tile = List.filled_by(period, _ => List.filled_by(period, _ => rng.chance(0.6)))
  rows = List.filled_by(side, row => List.filled_by(side, column => {
    tile[min(row, side - 1 - row) % period][min(column, side - 1 - column) % period]
  }))

  check_memory(tray_of(rows), stock_of(["O1", "I2", "I3", "L3", "T4", "I2:9 L3"][rng.below(6)]))
}

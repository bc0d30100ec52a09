import random
import ./drawing { Drawing }
import ./layout { Layout }
import ./samples { Puzzle, stock_of }

// Returns the outlook for a drawing, and the number of ways to go on.
fn outlook_of(text: Str, shapes: Str, spare: Int) -> (Outlook, Int) {
  layout = Drawing.parse(text).layout
  catalog = Catalog.new(layout.tray, stock_of(shapes))
  var position = Position.new(catalog), ways = List<Placement>()
  for piece in layout.pieces {
    position.push(catalog, catalog.placement_of(piece) else panic("no such shape"))
  }

  outlook = position.branch(catalog, spare, edit ways)
  (outlook, ways.size)
}

test "a position branches on the need with the fewest ways" {
  expect outlook_of("AA.\n...\n...", "I2", 9) == (:open, 1)
  expect outlook_of("AA.\n...\n...", "I2", 0) == (:too_far, 0)
  expect outlook_of("AA.", "I2", 9) == (:dead_end, 0)
  expect outlook_of("AAB\nD.B\nDCC", "I2", 0) == (:jammed, 0)
}

test "needs that no one piece can meet take a piece each" {
  // A needs a piece on each of its four sides.
  text = ".....\n.....\n..A..\n.....\n....."
  expect outlook_of(text, "O1", 3) == (:too_far, 0)
  expect outlook_of(text, "O1", 5) == (:open, 1)

  // With only four, nothing would be left to hold those.
  expect outlook_of(text, "O1", 4) == (:too_far, 0)
  expect outlook_of("A.\n.#", "O1", 2) == (:tight, 1)
}

test "a group that's hooked together has to be stopped too" {
  expect outlook_of("AAA..\nABAB.\n.BBB.", "U5", 9) == (:dead_end, 0)
  expect outlook_of("AAA..\nABAB.\n.BBB.", "U5 O1", 9) == (:open, 3)
}

test "a position allows just the pieces that fit and are in stock, however it got there" (
  seed: u32,
) {
  puzzle = Puzzle.sample(seed, 5, 4)
  catalog = Catalog.new(puzzle.tray, puzzle.stock)
  all = catalog.placements.members()
  var position = Position.new(catalog), rng = random.new(seed)
  for _ in 0..12 {
    allowed = all.filter(placement => position.allows(placement))
    expect allowed == all.filter(placement => {
      pieces = (position.pieces + [placement]).map(it => catalog.piece(it))
      Layout.of(puzzle.tray, pieces) is not none and puzzle.stock.shortage(pieces) is none
    })

    if rng.chance(0.7) and rng.choice(allowed) is some(next) {
      position.push(catalog, next)
    } else if not position.pieces.is_empty() {
      if rng.choice(allowed) is some(other) { position.forbid(other) }
      position.pop(catalog)
    }
  }
}

import random
import ./layout { Piece }
import ./samples { Puzzle, drawn_tray, exact_stock, random_jam, sparse_jam, stock_of, tray_of }

fn fewest(tray: Tray, shapes: Str) -> Int? {
  catalog = Catalog.new(tray, stock_of(shapes))
  span = Span.new(catalog)
  for count in 1..=catalog.most_pieces {
    if span.quota(count) is not none { return count }
  }

  none
}

test "a rectangle has to be crossed from corner to corner" {
  expect fewest(Tray.rectangle(12, 12), "pentominoes:1") == 6
  expect fewest(Tray.rectangle(12, 12), "tetrominoes") == 8
  expect fewest(Tray.rectangle(100, 100), "T4") == 66
  expect fewest(Tray.rectangle(17, 17), "tetrominoes:2") is none
}

test "walls inside the tray lower the wall-to-wall bound" {
  expect fewest(drawn_tray("..#.....\n.#......\n........\n........"), "L3") == 1
}

test "a quota rules out no part of a real jam" (seed: u32) {
  puzzle = Puzzle.sample(seed, 7, 5)
  catalog = Catalog.new(puzzle.tray, puzzle.stock)
  span = Span.new(catalog)
  var rng = random.new(seed)
  for _ in 0..20 {
    jam = random_jam(catalog, edit rng) else continue
    quota = span.quota(jam.size) else panic("a jam's size was ruled out")
    var crossings = Crossings.new(puzzle.tray)
    for i, piece in jam {
      expect quota.allows(crossings.reach_with(catalog.extent(piece)), jam.size - i - 1)
      crossings.push(catalog.extent(piece))
    }
  }
}

fn box_of(piece: Piece) -> Extent { Extent.around(piece.squares.map(square => square.extent())) }

// Names the lines that a piece crosses. The upright ones are negative.
fn lines_of(piece: Piece) -> List<Int> {
  Extent { top, left, bottom, right } = box_of(piece)
  List.filled_by(bottom - top - 1, i => top + i + 1)
    + List.filled_by(right - left - 1, i => -left - i - 1)
}

// Adds the pieces in turn, and expects the leeway to admit each of those that are still to come. If
// the limit allows extra pieces, the budget for squares is one that only those would have to meet.
fn check_leeway(span: Span, tray: Tray, jam: [Piece], extra: Int) {
  quota = span.quota(jam.size + extra) else panic("a jam's size was ruled out")
  var crossings = Crossings.new(tray), crossed = Set<Int>()
  for i, piece in jam {
    rest = jam[i + 1..]
    spare = rest.size + extra
    squares = if extra == 0 { rest.sum(it => it.squares.size) } else { spare }
    leeway = quota.leeway(crossings.reach_with(box_of(piece)), spare, squares)
      else panic("part of a jam was ruled out")
    crossings.push(box_of(piece))
    crossed.extend(lines_of(piece))
    for lines in rest.map(it => lines_of(it)) {
      expect lines.count(line => crossed.has(line)) <= leeway.most_old_lines(lines.size)
    }
  }
}

fn check_jam(puzzle: Puzzle, take jam: List<Piece>, edit rng: random.Rng) {
  for stock in [puzzle.stock, exact_stock(jam)] {
    span = Span.new(Catalog.new(puzzle.tray, stock))
    for extra in [0, 0, 0, 1, 2] {
      rng.shuffle(edit jam)
      check_leeway(span, puzzle.tray, jam, extra)
    }
  }
}

test "a quota rules out no part of a sparse jam in a large tray, in any order" (seed: u32) {
  set_time_limit(120s)
  var rng = random.new(seed)
  for side in [8, 12, 20, 40] {
    puzzle = Puzzle.invent(edit rng, side, side - rng.below(side - 2), 3 + rng.below(10))
    if sparse_jam(puzzle, seed, 50_000) is some(jam) { check_jam(puzzle, jam, edit rng) }
  }
}

test "a quota allows one piece in a niche, among many places to rest against a wall" (seed: u32) {
  var rng = random.new(seed)
  (width, height) = (4 + rng.below(37), 4 + rng.below(37))
  var tray = tray_of(List.filled_by(height, _ => List.filled_by(width, _ => not rng.chance(0.02))))

  (row, column) = (1 + rng.below(height - 2), 1 + rng.below(width - 2))
  tray.rows[row][column] = :bare
  for direction in Direction.all {
    tray.rows[row + direction.down_by][column + direction.right_by] = :wall
  }

  expect fewest(tray, "O1") == 1
}

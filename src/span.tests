import random
import ./drawing { Drawing }
import ./samples { Puzzle, random_jam, stock_of }

fn fewest(tray: Tray, shapes: Str) -> Int? {
  catalog = Catalog.new(tray, stock_of(shapes))
  span = Span.new(catalog)
  for count in 1..=catalog.most_pieces {
    if span.quota(count) is not none { return count }
  }

  none
}

test "a rectangle has to be crossed from corner to corner" {
  expect fewest(Tray.rectangle(12, 12), "pentominoes:1") == 6
  expect fewest(Tray.rectangle(12, 12), "tetrominoes") == 8
  expect fewest(Tray.rectangle(100, 100), "T4") == 66
  expect fewest(Tray.rectangle(17, 17), "tetrominoes:2") is none
}

test "walls inside the tray make it easier" {
  expect fewest(Drawing.parse("..#.....\n.#......\n........\n........").layout.tray, "L3") == 1
}

test "no part of a real jam is ruled out" (seed: u32) {
  puzzle = Puzzle.sample(seed, 7, 5)
  catalog = Catalog.new(puzzle.tray, puzzle.stock)
  span = Span.new(catalog)
  var rng = random.new(seed)
  for _ in 0..20 {
    jam = random_jam(catalog, edit rng) else continue
    quota = span.quota(jam.size) else panic("a jam's size was ruled out")
    var crossings = Crossings.new(puzzle.tray)
    for i, piece in jam {
      expect quota.allows(crossings.reach_with(catalog.extent(piece)), jam.size - i - 1)
      crossings.push(catalog.extent(piece))
    }
  }
}

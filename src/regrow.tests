import random
import ./answer
import ./grid { Tray }
import ./samples { Puzzle, stock_of }

// Returns the number of pieces in the best jam that it finds. Each one on the way has to be sound.
fn regrown(puzzle: Puzzle, seed: Int, rounds: Int, piece_count: Int? = none) -> Int? {
  catalog = Catalog.new(puzzle.tray, puzzle.stock)
  symmetry = Symmetry.of(catalog, puzzle.stock)
  var regrower = Regrower.new(catalog, seed), gallery = Gallery.new(3, piece_count)
  for _ in 0..rounds {
    before = gallery.best
    _ = regrower.run(catalog, symmetry, edit gallery, 1000)
    if before is some(earlier) { expect gallery.best is some(best) and best <= earlier }
    for jam in gallery.jams {
      _ = answer.certify(puzzle.tray, puzzle.stock, jam.map(piece => catalog.piece(piece)))
    }
  }

  gallery.best?.pieces
}

test "whatever it grows is jammed and in stock" (seed: u32) {
  _ = regrown(Puzzle.sample(seed, 8, 7), seed, 20)
}

test "it leaves any engraving showing" (seed: u32) {
  var rng = random.new(seed)
  _ = regrown(Puzzle.sample(seed, 8, 7).engraved(edit rng), seed, 20)
}

test "it finds the diagonal chain that's best for L trominoes" {
  expect regrown(Puzzle { tray: Tray.rectangle(12, 12), stock: stock_of("L3") }, 1, 200) == 11
}

test "it stops when no piece fits" {
  expect regrown(Puzzle { tray: Tray.rectangle(2, 2), stock: stock_of("I3") }, 1, 2) is none
}

test "it works its way to an exact number of pieces, from above or below" {
  (puzzle, piece_count) =
    (Puzzle { tray: Tray.rectangle(12, 12), stock: stock_of("L3") }, each(11, 16, 25, 40))
  expect regrown(puzzle, 1, 400, piece_count) == piece_count
}

test "with an exact number, it offers no jam that has any other" (seed: u32, extra: u8) {
  piece_count = 1 + extra % 12
  expect (regrown(Puzzle.sample(seed, 8, 7), seed, 20, piece_count) else piece_count) == piece_count
}

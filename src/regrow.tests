import ./answer
import ./grid { Tray }
import ./samples { Puzzle, stock_of }

// Returns the number of pieces in the best jam that it finds. Each one on the way has to be sound.
fn regrown(puzzle: Puzzle, seed: Int, rounds: Int) -> Int? {
  catalog = Catalog.new(puzzle.tray, puzzle.stock)
  symmetry = Symmetry.of(catalog, puzzle.stock)
  var regrower = Regrower.new(catalog, seed), gallery = Gallery.new(3)
  for _ in 0..rounds {
    before = gallery.best
    _ = regrower.run(catalog, symmetry, edit gallery, 1000)
    if before is some(earlier) { expect gallery.best is some(best) and best <= earlier }
    for jam in gallery.jams {
      _ = answer.certify(puzzle.tray, puzzle.stock, jam.map(piece => catalog.piece(piece)))
    }
  }

  gallery.best?.pieces
}

test "whatever it grows is jammed and in stock" (seed: u32) {
  _ = regrown(Puzzle.sample(seed, 8, 7), seed, 20)
}

test "it finds the diagonal chain that's best for L trominoes" {
  expect regrown(Puzzle { tray: Tray.rectangle(12, 12), stock: stock_of("L3") }, 1, 200) == 11
}

test "it stops when no piece fits" {
  expect regrown(Puzzle { tray: Tray.rectangle(2, 2), stock: stock_of("I3") }, 1, 2) is none
}

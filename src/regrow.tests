import random
import ./answer
import ./goal { Goal, PieceCount }
import ./grid { Tray }
import ./samples { Puzzle, stock_of }

// Returns the number of pieces in the best jam that it finds. Each one on the way has to be sound.
fn regrown(drawn: Puzzle, seed: Int, rounds: Int, piece_count: PieceCount = :fewest) -> Int? {
  puzzle = drawn.trimmed()
  catalog = Catalog.new(puzzle.tray, puzzle.stock)
  symmetry = Symmetry.of(catalog, puzzle.stock)
  var regrower = Regrower.new(catalog, seed), gallery = Gallery.new(Goal.find(3, piece_count))
  for _ in 0..rounds {
    before = gallery.best
    _ = regrower.run(catalog, symmetry, edit gallery, 1000)
    if before is some(earlier) { expect gallery.best is some(best) and best <= earlier }
    for jam in gallery.jams {
      _ = answer.certify(puzzle.tray, puzzle.stock, jam.map(piece => catalog.piece(piece)))
    }
  }

  gallery.best?.pieces
}

test "whatever a regrower grows is jammed and in stock" (seed: u32) {
  _ = regrown(Puzzle.sample(seed, 8, 7), seed, 20)
}

test "a regrower leaves any engraving showing" (seed: u32) {
  var rng = random.new(seed)
  _ = regrown(Puzzle.sample(seed, 8, 7).engraved(edit rng), seed, 20)
}

test "a regrower finds the diagonal chain that's best for L trominoes" {
  expect regrown(Puzzle.rectangle(12, 12, "L3"), 1, 200) == 11
}

test "a regrower stops when no piece fits" {
  expect regrown(Puzzle.rectangle(2, 2, "I3"), 1, 2) is none
}

test "a regrower works its way to an exact number of pieces, from above or below" {
  (puzzle, piece_count) = (Puzzle.rectangle(12, 12, "L3"), each(11, 16, 25, 40))
  expect regrown(puzzle, 1, 400, :exactly(piece_count)) == piece_count
}

test "with an exact number, a regrower offers no jam that has any other" (seed: u32, extra: u8) {
  piece_count = 1 + extra % 12
  expect (regrown(Puzzle.sample(seed, 8, 7), seed, 20, :exactly(piece_count)) else piece_count)
    == piece_count
}

test "a regrower tears out and regrows a jam in rounds that are too short to lay one out" {
  set_time_limit(120s)
  stock = stock_of("L3")
  catalog = Catalog.new(Tray.rectangle(12, 12), stock)
  symmetry = Symmetry.of(catalog, stock)
  var regrower = Regrower.new(catalog, 1)
  var gallery = Gallery.new(Goal.find(1))
  var was_cut_short = false
  while gallery.best?.pieces != 11 or not was_cut_short {
    _ = regrower.run(catalog, symmetry, edit gallery, 1)
    start = regrower.start else continue
    if not start.is_cleared { continue }
    expect regrower.position.pieces == start.pieces[..regrower.position.pieces.size]
    was_cut_short = was_cut_short or not regrower.position.pieces.is_empty()
  }

  _ = answer.certify(catalog.tray, stock, gallery.jams.key_at(0).map(it => catalog.piece(it)))
}

import ./grid { Square, Tray }
import ./pace { Effort }
import ./samples { Puzzle, stock_of }

const taste = Taste { width: 3, need_weight: 8, separate_weight: 8, span_weight: 1, noise: 16 }

// A beam's step only looks at the words of its stint.
fn stint_of(words: Int, catalog: Catalog, position: Position) -> Stint {
  start = position.effort(catalog)
  Stint { end: Effort { ..start, words: start.words + words } }
}

// Returns how a beam ends, if each step may visit so many words.
fn grown(
  puzzle: Puzzle,
  seed: Int,
  piece_count: PieceCount,
  words: Int,
) -> (Progress, List<Placement>) {
  catalog = Catalog.new(puzzle.tray, puzzle.stock)
  var position = Position.new(catalog), rng = random.new(seed)
  var beam = Beam.new(0, taste, piece_count, Score { pieces: 2, squares: Int.max_value() })
  loop {
    progress = beam.step(catalog, edit position, edit rng, stint_of(words, catalog, position))
    if progress is not :growing { return (progress, position.pieces) }
  }
}

test "a beam ends the same way, wherever its steps are cut short" (seed: u32, target: u8) {
  puzzle = Puzzle.sample(seed, 8, 7)
  piece_count: PieceCount = if target % 16 == 0 { :fewest } else { :exactly(target % 16) }
  expect grown(puzzle, seed, piece_count, 1 + seed % 200)
    == grown(puzzle, seed, piece_count, 1 << 60)
}

// In the empty tray, the extensions are the openings, which are all along the top.
test "a beam's scan wraps around to find extensions that are several batches away" {
  set_time_limit(120s)
  catalog = Catalog.new(Tray.rectangle(400, 400), stock_of("X5"))
  var position = Position.new(catalog), beam = Beam.new(0, taste, :exactly(2), none)
  beam.stage = :scanning(Scan { from: catalog.placement_at(Square { row: 20, column: 0 }, 0) })
  while beam.stage is :scanning(scan) { beam.stage = beam.scan_batch(catalog, edit position, scan) }

  expect beam.ways.first() == catalog.openings.first()
}

test "thinning out the shoots early changes none of those that are kept" (seed: u32) {
  var rng = random.new(seed), early = Beam.new(0, taste, :fewest, none), late = copy early
  for piece in 0..40 {
    shoot = Shoot { parent: 0, piece, hash: u64(rng.below(6)), cost: rng.below(5) }
    early.shoots.push(shoot)
    late.shoots.push(shoot)
    if rng.chance(0.2) { early.keep_cheapest() }
  }

  early.keep_cheapest()
  late.keep_cheapest()
  expect early.shoots == late.shoots
}

import random
import ./model
import ./samples { Puzzle }

fn touches(piece: Piece, other: Piece, down_by: Int, right_by: Int) -> Bool {
  piece.squares.any(a => {
    other.squares.any(b => b.row == a.row + down_by and b.column == a.column + right_by)
  })
}

fn check_catalog(puzzle: Puzzle) {
  catalog = Catalog.new(puzzle.tray, puzzle.stock)
  all = catalog.placements.members()
  pieces = all.map(placement => catalog.piece(placement))
  poses = puzzle.stock.kinds.filter(kind => kind.limit != 0).flat_map(kind => kind.poses)
  expected = model.placings(puzzle.tray, poses)
  expect pieces.size == expected.size and expected.all(piece => pieces.has(piece))

  for i in 0..all.size by all.size / 7 + 1 {
    (placement, piece) = (all[i], pieces[i])
    expect catalog.placement_of(piece) == placement

    var overlapping = List<Placement>()
    for word in catalog.neighbors_of(placement).overlapping.words {
      index = catalog.base(placement) + word.index
      bits.each_bit(index, word.bits & catalog.placements.words[index], it => overlapping.push(it))
    }

    expect overlapping == all.filter(other => touches(piece, catalog.piece(other), 0, 0))
    for direction in Direction.all {
      (down_by, right_by) = (direction.down_by, direction.right_by)
      var blockers = List<Placement>()
      catalog.each_blocker(
        placement,
        direction,
        index => catalog.placements.words[index],
        it => blockers.push(it),
      )
      expect blockers == all.filter(other => {
        not overlapping.has(other) and touches(piece, catalog.piece(other), down_by, right_by)
      })

      expect catalog.is_blocked(placement, direction, catalog.walls)
        == piece.squares.any(it => not puzzle.tray.is_floor(it.row + down_by, it.column + right_by))
    }
  }
}

test "the catalog's masks agree with comparing squares" (seed: u32) {
  check_catalog(Puzzle.sample(seed, 6, 5))
}

test "the catalog's masks are right with more columns, or more poses, than a word has bits" {
  check_catalog(Puzzle.rectangle(70, 3, "L3 {"x".repeat(66)}"))
  check_catalog(Puzzle.rectangle(5, 5, "pentominoes tetrominoes"))
  check_catalog(Puzzle.rectangle(1, 1, each("O1", "T4")))
}

test "an engraved square has no piece on it, and blocks none" (seed: u32) {
  var rng = random.new(seed)
  check_catalog(Puzzle.sample(seed, 6, 5).engraved(edit rng))
}

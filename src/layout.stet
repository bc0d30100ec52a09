// Pieces that lie in a tray.
import ./grid { Direction, Square, Tray }

pub data Piece { squares: List<Square> }

pub spec fn Piece.covers(self, row: Int, column: Int) -> Bool {
  any square in @squares { square.row == row and square.column == column }
}

// It covers a square that shares an edge with one of these.
pub spec fn Piece.touches(self, squares: [Square]) -> Bool {
  any square in squares {
    any direction in Direction.all {
      @covers(square.row + direction.down_by, square.column + direction.right_by)
    }
  }
}

// Every piece is on bare floor, and no two share a square.
pub spec fn fit(tray: Tray, pieces: [Piece]) -> Bool {
  every i, piece in pieces {
    every square in piece.squares {
      tray.is_bare(square.row, square.column)
        and every j, other in pieces { j == i or not other.covers(square.row, square.column) }
    }
  }
}

// No piece hides an engraved square. This shares no code with the test that `Layout.of` makes.
pub spec fn shows_engraving(tray: Tray, pieces: [Piece]) -> Bool {
  every row, line in tray.rows {
    every column, surface in line {
      surface is not :engraved or every piece in pieces { not piece.covers(row, column) }
    }
  }
}

// The position in a list of pieces of the one that covers each row and column.
type Owners = Map<(Int, Int), Size>

spec fn are_covered(owners: Owners, pieces: [Piece]) -> Bool {
  every place, owner in owners {
    owner < pieces.size and pieces[owner].covers(place.0, place.1)
  }
}

spec fn are_listed(owners: Owners, owner: Int, squares: [Square]) -> Bool {
  every square in squares { owners.get((square.row, square.column)) == owner }
}

pub type Layout { pub readonly tray: Tray, pub readonly pieces: List<Piece>, owners: Owners }
  claim fit(@tray, @pieces)
  claim shows_engraving(@tray, @pieces)
  claim are_covered(@owners, @pieces)
  claim every i, piece in @pieces { are_listed(@owners, i, piece.squares) }

// Returns none if the pieces overlap a wall, an engraved square or each other.
pub fn Layout.of(tray: Tray, pieces: [Piece]) -> Layout? {
  claim (result is not none) == fit(tray, pieces)
  claim if result is some(layout) { layout.tray == tray and layout.pieces == pieces }

  var owners = Owners()
  for i, piece in pieces {
    invariant are_covered(owners, pieces)

    for done, square in piece.squares {
      invariant every j in 0..i { are_listed(owners, j, pieces[j].squares) }
      invariant are_listed(owners, i, piece.squares[..done])
      invariant every place, _ in owners { tray.is_bare(place.0, place.1) }

      if not tray.is_bare(square.row, square.column) { return none }
      if owners.get((square.row, square.column)) is some(owner) and owner != i { return none }
      owners[(square.row, square.column)] = i
    }
  }

  Layout { tray, pieces, owners }
}

// Returns the position of the piece that covers a square.
pub fn Layout.owner(self, row: Int, column: Int) -> Size? {
  claim if result is some(i) { i < @pieces.size and @pieces[i].covers(row, column) }
  claim every i, piece in @pieces {
    if piece.covers(row, column) { result == i }
  }

  @owners.get((row, column))
}

pub fn Layout.covered_count(self) -> Size { @owners.size }

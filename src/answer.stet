// The gate between the search and the user. The search is fast and only tested, so each of its jams
// has to pass the proved checks here.
import ./goal { PieceCount, Score }
import ./grid { Tray }
import ./layout { Layout, Piece, shows_engraving }
import ./referee
import ./search { Count }
import ./stock { Stock }

// Panics if the search was wrong.
pub fn certify(tray: Tray, stock: Stock, pieces: [Piece]) -> Layout {
  claim result.tray == tray and result.pieces == pieces
  claim referee.is_jammed(result) and stock.supplies(result.pieces)
  claim shows_engraving(tray, pieces)

  layout = Layout.of(tray, pieces) else panic("the search covered a piece, a wall or an engraving")
  if stock.shortage(pieces) is not none { panic("the search used a piece that isn't in stock") }
  if referee.judge(layout) is not :jammed { panic("the search left a group that can slide") }
  layout
}

// What the search says of the jams that it hasn't drawn.
pub data Standing {
  piece_count: PieceCount = :fewest,  // the rest is only about the jams that this allows
  best: Score?,                       // of the jams that are drawn
  fewest_possible: Int,               // no jam has fewer pieces
  fewest_squares: Int = 0,            // nor covers fewer squares
  is_complete: Bool,                  // no jam is emptier than the best, or there's none at all
}

// A jam with this score would show that the standing is false.
pub fn Standing.is_refuted_by(self, jam: Score) -> Bool {
  jam.pieces < @fewest_possible
    or jam.squares < @fewest_squares
    or (@is_complete and not (@best is some(best) and best <= jam))
}

// Panics if the drawn jams don't tie or have the wrong number of pieces, or if they or a rival show
// that the search was wrong.
pub fn confirm(
  jams: [List<Piece>],
  rival: Score?,
  fewest_possible: Int,
  fewest_squares: Int,
  is_complete: Bool,
  piece_count: PieceCount,
) -> Standing {
  claim result.piece_count == piece_count
  claim if piece_count is :exactly(count) {
    every jam in jams { jam.size == count }
  }

  claim result.fewest_possible == fewest_possible and result.is_complete == is_complete
  claim result.fewest_squares == fewest_squares
  claim (result.best is none) == jams.is_empty()
  claim every jam in jams {
    result.best == score_of(jam) and not result.is_refuted_by(score_of(jam))
  }

  claim if rival is some(score) { not result.is_refuted_by(score) }

  standing = Standing {
    piece_count,
    best: jams.first().map(jam => score_of(jam)),
    fewest_possible,
    fewest_squares,
    is_complete,
  }

  for jam in jams {
    score = score_of(jam)
    if not piece_count.allows(jam.size) { panic("the search used the wrong number of pieces") }

    if standing.best != score { panic("the search's jams don't tie") }
    if standing.is_refuted_by(score) { panic("the search ruled out its own jam") }
  }

  if rival is some(score) and standing.is_refuted_by(score) { panic("the search missed a jam") }
  standing
}

// How many pieces of each of the stock's kinds a set has, and how many solutions.
pub data Listing { pieces_by_kind: List<Int>, solutions: Int }

// These pieces jam the tray, are from the stock, and are just the set that's listed.
pub spec fn Listing.is_jammed_by(self, pieces: [Piece], tray: Tray, stock: Stock) -> Bool {
  (any layout: Layout {
    layout.tray == tray and layout.pieces == pieces and referee.is_jammed(layout)
  })
    and stock.supplies(pieces)
    and @pieces_by_kind.size == stock.kinds.size
    and every i, kind in stock.kinds {
      @pieces_by_kind[i] == pieces.count(piece => kind.has_shape_of(piece))
    }
}

// Reads a set from its example. Panics unless that's a jam with as many pieces as the best.
pub fn certify_set(tray: Tray, stock: Stock, standing: Standing, count: Count) -> Listing {
  claim result.is_jammed_by(count.example, tray, stock) and result.solutions == count.solutions
  claim standing.best is some(best) and best.pieces == count.example.size

  if standing.best?.pieces != count.example.size { panic("the search's sets differ in size") }
  pieces = certify(tray, stock, count.example).pieces
  Listing { pieces_by_kind: stock.count_by_kind(pieces), solutions: count.solutions }
}

fn score_of(jam: [Piece]) -> Score {
  Score { pieces: jam.size, squares: jam.sum(piece => piece.squares.size) }
}

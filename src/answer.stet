// The gate between the search and the user. The search is fast and only tested, so each of its jams
// has to pass the proved checks here.
import ./goal { Score }
import ./grid { Tray }
import ./layout { Layout, Piece, shows_engraving }
import ./referee
import ./search { Count, Search }
import ./standing { Standing }
import ./stock { Stock }

// Panics if the search was wrong.
pub fn certify(tray: Tray, stock: Stock, pieces: [Piece]) -> Layout {
  claim result.tray == tray and result.pieces == pieces
  claim referee.is_jammed(result) and stock.supplies(result.pieces)
  claim shows_engraving(tray, pieces)

  layout = Layout.of(tray, pieces) else panic("the search covered a piece, a wall or an engraving")
  if stock.shortage(pieces) is not none { panic("the search used a piece that isn't in stock") }
  if referee.judge(layout) is not :jammed { panic("the search left a group that can slide") }
  layout
}

// The emptiest jams that a search has found, and what it says of the rest.
pub data Findings { jams: List<List<Piece>>, standing: Standing }

// Panics if the search's jams don't tie or have the wrong number of pieces, or if they or a second
// opinion show that its standing is false.
pub fn confirm(search: Search) -> Findings {
  claim last Search.standing returned standing and standing == result.standing
  claim result.standing.piece_count == search.goal.piece_count
  claim if search.goal.piece_count is :exactly(count) {
    (every jam in result.jams { jam.size == count })
      and if result.standing.best is some(best) { best.pieces == count }
  }

  claim (result.standing.best is none) == result.jams.is_empty()
  claim every jam in result.jams {
    result.standing.best == score_of(jam) and not result.standing.is_refuted_by(score_of(jam))
  }

  claim last Search.second_opinion returned rival
    and if rival is some(score) { not result.standing.is_refuted_by(score) }

  (jams, standing) = (search.jams(), search.standing())
  if jams.is_empty() and standing.best is not none { panic("the search lost its best jam") }
  for jam in jams {
    score = score_of(jam)
    if not standing.piece_count.allows(jam.size) {
      panic("the search used the wrong number of pieces")
    }

    if standing.best != score { panic("the search's jams don't tie") }
    if standing.is_refuted_by(score) { panic("the search ruled out its own jam") }
  }

  if search.second_opinion() is some(rival) and standing.is_refuted_by(rival) {
    panic("the search missed a jam")
  }

  Findings { jams, standing }
}

// How many pieces of each of the stock's kinds a set has, and how many solutions.
pub data Listing { pieces_by_kind: List<Int>, solutions: Int }

// These pieces jam the tray, are from the stock, and are just the set that's listed.
pub spec fn Listing.is_jammed_by(self, pieces: [Piece], tray: Tray, stock: Stock) -> Bool {
  (any layout: Layout {
    layout.tray == tray and layout.pieces == pieces and referee.is_jammed(layout)
  })
    and stock.supplies(pieces)
    and @pieces_by_kind.size == stock.kinds.size
    and every i, kind in stock.kinds {
      @pieces_by_kind[i] == pieces.count(piece => kind.has_shape_of(piece))
    }
}

// Reads a set from its example. Panics unless that's a jam with as many pieces as the best.
pub fn certify_set(tray: Tray, stock: Stock, standing: Standing, count: Count) -> Listing {
  claim result.is_jammed_by(count.example, tray, stock) and result.solutions == count.solutions
  claim standing.best is some(best) and best.pieces == count.example.size

  if standing.best?.pieces != count.example.size { panic("the search's sets differ in size") }
  pieces = certify(tray, stock, count.example).pieces
  Listing { pieces_by_kind: stock.count_by_kind(pieces), solutions: count.solutions }
}

fn score_of(jam: [Piece]) -> Score {
  Score { pieces: jam.size, squares: jam.sum(piece => piece.squares.size) }
}

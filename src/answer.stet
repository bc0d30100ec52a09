// The gate between the search and the user. The search is fast and only tested, so each of its jams
// has to pass the proved checks here.
import ./grid { Tray }
import ./layout { Layout, Piece }
import ./referee
import ./stock { Stock }

// Panics if the search was wrong.
pub fn certify(tray: Tray, stock: Stock, pieces: [Piece]) -> Layout {
  claim result.tray == tray and result.pieces == pieces
  claim referee.is_jammed(result) and stock.supplies(result.pieces)

  layout = Layout.of(tray, pieces) else panic("the search overlapped a piece or a wall")
  if stock.shortage(pieces) is not none { panic("the search used a piece that isn't in stock") }
  if referee.judge(layout) is not :jammed { panic("the search left a group that can slide") }
  layout
}

fn piece_sizes(text: Str) -> List<Int> {
  Drawing.parse(text).layout.pieces.map(piece => piece.squares.size)
}

test "a piece is a joined group of one letter" {
  expect piece_sizes("AAB\nA.B") == [3, 2]
  expect piece_sizes("AA.A") == [2, 1]
  expect piece_sizes("A.\n.A") == [1, 1]
  expect Drawing.parse("b7\néb").labels == ['b', '7', 'é', 'b']
}

test "a space, a # and the end of a short line are all wall" {
  tray = Drawing.parse(" .#\r\nA\r\n").layout.tray
  expect tray.floor() == [Square { row: 0, column: 1 }, Square { row: 1, column: 0 }]
}

test "a * is engraved floor, and no piece" {
  expect Drawing.parse("*A.#").layout.tray.rows == [[:engraved, :bare, :bare, :wall]]
  expect piece_sizes("A**A") == [1, 1] and piece_sizes("**").is_empty()
}

test "a byte order mark isn't a square" { expect piece_sizes("\u{feff}AA") == [2] }

test "a bad drawing is refused" {
  expect Drawing.parse("") fails :no_floor
  expect Drawing.parse("##\n") fails :no_floor
  expect Drawing.parse("..\n.\t") fails :unknown_symbol(Square { row: 1, column: 1 })
}

table Symbol | text: Str {
  floor      | "."
  engraved   | "*"
  wall       | "#"
  a          | "A"
  b          | "B"
}

test "a drawing is written as it was read" (rows: List<List<Symbol>>) {
  text = ".\n" + rows.map(row => row.map(symbol => symbol.text).join("") + "\n").join("")
  expect Drawing.parse(text).plain() == text
}

test "labeled pieces are read back as the same pieces, however many touch" {
  // The last piece runs under 60 others.
  layout = Drawing.parse("{"AB".repeat(30)}\n{"C".repeat(60)}").layout
  drawing = Drawing.of(layout)
  expect drawing.plain().starts_with("ABCDEF")
  expect Drawing.parse(drawing.plain()).layout.pieces == layout.pieces
}

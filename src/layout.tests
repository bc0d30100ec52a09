fn piece(places: [(Size, Size)]) -> Piece {
  Piece { squares: places.map(((row, column)) => Square { row, column }) }
}

test "pieces can't overlap each other or a wall" {
  tray = Tray { rows: [[:bare, :bare, :bare], [:bare, :wall]] }
  expect Layout.of(tray, [piece([(0, 0), (1, 0)]), piece([(0, 1), (0, 2)])]) is not none
  expect Layout.of(tray, [piece([(0, 0), (0, 1)]), piece([(0, 1), (0, 2)])]) is none
  expect Layout.of(tray, [piece([(1, 1)])]) is none
  expect Layout.of(tray, [piece([(1, 2)])]) is none
}

test "pieces can't cover an engraved square" {
  tray = Tray { rows: [[:bare, :bare, :engraved]] }
  expect Layout.of(tray, [piece([(0, 0), (0, 1)])]) is not none
  expect Layout.of(tray, [piece([(0, 1), (0, 2)])]) is none
}

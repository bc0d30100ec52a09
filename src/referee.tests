import ./drawing { Drawing }

fn verdict(text: Str) -> Verdict { judge(Drawing.parse(text).layout) }

test "a pinwheel is jammed, though it has a hole" { expect verdict("AAB\nD.B\nDCC") == :jammed }

test "a piece can be held by walls inside the tray" {
  expect verdict(".#.\n#A#\n.#.") == :jammed
  expect verdict(".#.\n#A.\n.#.") == :loose(:right, [true])
}

test "a piece that leans on a loose one slides with it" {
  expect verdict("AB.") == :loose(:right, [true, true])
  expect verdict("AB\nC.") == :loose(:down, [false, true, false])
}

test "pieces that hook each other slide together, though each is stuck alone" {
  expect verdict("AAA..\nABAB.\n.BBB.") == :loose(:right, [true, true])
}

test "an engraved square holds nothing in place" { expect verdict("A*") == :loose(:right, [true]) }

test "an empty tray isn't jammed" { expect verdict("..") == :no_pieces }

table Symbol | text: Str {
  floor      | "."
  wall       | "#"
  a          | "A"
  b          | "B"
  c          | "C"
}

// Moves the pieces whose bits are set, and sees whether they still fit.
fn still_fits(layout: Layout, members: Int, direction: Direction) -> Bool {
  var pieces = copy layout.pieces
  for i, edit piece in pieces {
    if (members >> i) & 1 == 0 { continue }
    for edit square in piece.squares {
      square.row = Size.of(square.row + direction.down_by) else return false
      square.column = Size.of(square.column + direction.right_by) else return false
    }
  }

  Layout.of(layout.tray, pieces) is not none
}

// This checks that `can_slide` means what it should.
test "the verdict agrees with moving every set of pieces" (rows: [[Symbol; 3]; 3]) {
  text = rows.map(row => row.map(symbol => symbol.text).join("")).join("\n") + "\n#A"
  layout = Drawing.parse(text).layout
  match judge(layout) {
    :jammed => for members in 1..(1 << layout.pieces.size) {
      expect not Direction.all.any(direction => still_fits(layout, members, direction))
    }
    :loose(direction, group) => {
      var members = 0
      for i, is_member in group { members |= Int(is_member) << i }
      expect members != 0 and still_fits(layout, members, direction)
    }
    :no_pieces => expect false
  }
}

import ./drawing { Drawing }
import ./model { still_fits }

fn verdict(text: Str) -> Verdict { judge(Drawing.parse(text).layout) }

test "a pinwheel is jammed, though it has a hole" { expect verdict("AAB\nD.B\nDCC") == :jammed }

test "a piece can be held by walls inside the tray" {
  expect verdict(".#.\n#A#\n.#.") == :jammed
  expect verdict(".#.\n#A.\n.#.") == :loose(:right, [true])
}

test "a piece that leans on a loose one slides with it" {
  expect verdict("AB.") == :loose(:right, [true, true])
  expect verdict("AB\nC.") == :loose(:down, [false, true, false])
}

test "pieces that hook each other slide together, though each is stuck alone" {
  expect verdict("AAA..\nABAB.\n.BBB.") == :loose(:right, [true, true])
}

test "an engraved square holds nothing in place" { expect verdict("A*") == :loose(:right, [true]) }

test "an empty tray isn't jammed" { expect verdict("..") == :no_pieces }

table Symbol | text: Str {
  floor      | "."
  wall       | "#"
  a          | "A"
  b          | "B"
  c          | "C"
}

// This checks that `can_slide` means what it should.
test "the verdict agrees with moving every set of pieces" (rows: [[Symbol; 3]; 3]) {
  text = rows.map(row => row.map(symbol => symbol.text).join("")).join("\n") + "\n#A"
  layout = Drawing.parse(text).layout
  match judge(layout) {
    :jammed => for bits in 1..(1 << layout.pieces.size) {
      members = List.filled_by(layout.pieces.size, i => (bits >> i) & 1 == 1)
      expect not Direction.all.any(direction => still_fits(layout, members, direction))
    }
    :loose(direction, group) => expect still_fits(layout, group, direction)
    :no_pieces => expect false
  }
}

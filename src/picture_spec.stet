// What the picture of a layout has to be, in terms of the squares that each piece covers.
part of picture

pub spec fn picture_of(layout: Layout, marks: [Char]) -> List<u8> {
  lines_of(layout, marks, layout.tray.rows.size + 1).join("\n").trim_end_chars(blank) + "\n".bytes
}

// Each of the first rows has a line of text for its top edge, and one through its middle.
spec fn lines_of(layout: Layout, marks: [Char], count: Int) -> List<List<u8>> {
  if count <= 0 { return [] }
  (row, width) = (count - 1, columns_in(layout, count - 1))
  lines_of(layout, marks, row) + [
    edges_of(layout, row, width).trim_end_chars(blank),
    middles_of(layout, marks, row, width).trim_end_chars(blank),
  ]
}

// A row's text goes on until both it and the row above have ended.
spec fn columns_in(layout: Layout, row: Int) -> Int {
  claim every column: Int {
    if column >= result {
      not has_line_above(layout, row, column)
        and not has_line_left(layout, row, column)
        and not has_line_left(layout, row - 1, column)
        and region(layout, row, column) == -2
    }
  }

  1 + max(layout.tray.rows.get(row - 1)?.size else 0, layout.tray.rows.get(row)?.size else 0)
}

spec fn edges_of(layout: Layout, row: Int, count: Int) -> List<u8> {
  range_list(0, count).flat_map(column => edge_at(layout, row, column))
}

spec fn middles_of(layout: Layout, marks: [Char], row: Int, count: Int) -> List<u8> {
  range_list(0, count).flat_map(column => middle_at(layout, marks, row, column))
}

// Numbers what's in a square: a piece by its position, empty floor as -1 and wall as -2.
spec fn region(layout: Layout, row: Int, column: Int) -> Int {
  if layout.pieces.find_where(piece => piece.covers(row, column)) is some(i) { return i }
  if 0 <= row < layout.tray.rows.size
      and 0 <= column < layout.tray.rows[row].size
      and layout.tray.rows[row][column] is not :wall {
    -1
  } else {
    -2
  }
}

spec fn has_line_above(layout: Layout, row: Int, column: Int) -> Bool {
  region(layout, row, column) != region(layout, row - 1, column)
}

spec fn has_line_left(layout: Layout, row: Int, column: Int) -> Bool {
  region(layout, row, column) != region(layout, row, column - 1)
}

spec fn edge_at(layout: Layout, row: Int, column: Int) -> List<u8> {
  corner = junction(
    has_line_left(layout, row - 1, column),
    has_line_left(layout, row, column),
    has_line_above(layout, row, column - 1),
    has_line_above(layout, row, column),
  )
  "{corner}".bytes + if has_line_above(layout, row, column) { "───".bytes } else { "   ".bytes }
}

// A line never ends at a corner, so the last row is for corners that have none.
table junction(up: Bool, down: Bool, left: Bool, right: Bool) -> Char {
  true  | true  | true  | true  => '┼'
  true  | true  | true  | false => '┤'
  true  | true  | false | true  => '├'
  true  | false | true  | true  => '┴'
  false | true  | true  | true  => '┬'
  true  | true  | false | false => '│'
  false | false | true  | true  => '─'
  true  | false | true  | false => '┘'
  true  | false | false | true  => '└'
  false | true  | true  | false => '┐'
  false | true  | false | true  => '┌'
  _     | _     | _     | _     => ' '
}

spec fn middle_at(layout: Layout, marks: [Char], row: Int, column: Int) -> List<u8> {
  here = region(layout, row, column)
  mark = if layout.tray.rows.get(row)?.get(column) == :engraved {
    '*'
  } else {
    marks.get(here) else (if here == -1 { '·' } else { ' ' })
  }

  (if has_line_left(layout, row, column) { "│".bytes } else { " ".bytes }) + " {mark} ".bytes
}

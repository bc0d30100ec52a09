// Draws a layout for people to look at, with a line around each piece.
import ./layout { Layout }

part picture_spec

// An engraved square is empty like any other, so it has no lines of its own.
type Content = wall | empty | piece(Size)

fn content_at(layout: Layout, row: Int, column: Int) -> Content {
  claim region(layout, row, column) == match result {
    :piece(i) => i
    :empty => -1
    :wall => -2
  }

  if layout.owner(row, column) is some(i) { return :piece(i) }
  if layout.tray.is_floor(row, column) { :empty } else { :wall }
}

const blank = ascii_set(" \n")

// The lines that meet at a corner, where 1 is up, 2 is down, 4 is left and 8 is right.
const corners: List<Char> = " ╵╷│╴┘┐┤╶└┌├─┴┬┼".char_list()

// Each square of piece i shows marks[i].
pub fn draw(layout: Layout, marks: [Char]) -> Text {
  require marks.size == layout.pieces.size
  claim result.bytes == picture_of(layout, marks)

  var lines = List<Text>()
  for row in 0..layout.tray.height() + 1 {
    invariant lines.map(line => line.bytes) == lines_of(layout, marks, row)

    width = max(layout.tray.row_width(row - 1), layout.tray.row_width(row))
    var edges = "", middles = ""
    for column in 0..width + 1 {
      invariant edges.bytes == edges_of(layout, row, column)
      invariant middles.bytes == middles_of(layout, marks, row, column)

      here = content_at(layout, row, column)
      above = content_at(layout, row - 1, column)
      left = content_at(layout, row, column - 1)
      diagonal = content_at(layout, row - 1, column - 1)
      corner = Int(diagonal != above)
        + 2 * Int(left != here)
        + 4 * Int(diagonal != left)
        + 8 * Int(above != here)
      edges.push_char(corners[corner])
      edges.add(if above != here { "───" } else { "   " })
      middles.add(if left != here { "│" } else { " " })
      middles.add(match here {
        :piece(i) => " {marks[i]} "
        :empty if layout.tray.is_bare(row, column) => " · "
        :empty => " * "
        :wall => "   "
      })
    }

    lines.push(edges.trim_end_chars(blank))
    lines.push(middles.trim_end_chars(blank))
  }

  lines.join("\n").trim_end_chars(blank) + "\n"
}

// Trays and layouts as text, with one character for each square. A period is empty floor, a # or a
// space is wall, and joined squares with the same letter or digit are one piece.
import unicode
import ./grid { Direction, Square, Tray }
import ./layout { Layout, Piece }

// labels[i] is the character that piece i is drawn with. Pieces that don't touch may share one.
pub data Drawing { layout: Layout, labels: List<Char> } where labels.size == layout.pieces.size

pub type DrawingError = no_floor | unknown_symbol(Square)

pub DrawingError is Shown {
  fn text(self) -> Text {
    match self {
      :no_floor => "the drawing has no floor"
      :unknown_symbol(square) =>
        "{describe_square(square)} should be a period, a #, a space, a letter or a digit"
    }
  }
}

// People count rows and columns from 1.
pub fn describe_square(square: Square) -> Text {
  "row {square.row + 1}, column {square.column + 1}"
}

// Lists the pieces in the reading order of their first squares.
pub fn Drawing.parse(text: Str) -> Drawing {
  var rows = List<List<Bool>>(), by_label = Map<Char, List<Square>>()
  for row, line in text.trim_prefix("\u{feff}").lines() {
    symbols = line.char_list()
    rows.push(symbols.map(symbol => symbol is not '#' | ' '))
    for column, symbol in symbols {
      if symbol is '#' | ' ' | '.' { continue }
      if not is_label(symbol) { fail DrawingError.unknown_symbol(Square { row, column }) }
      by_label.get_or_insert(symbol, []).push(Square { row, column })
    }
  }

  if not rows.any(row => row.has(true)) { fail DrawingError.no_floor }

  var labeled = List<(Char, Piece)>()
  for label, squares in by_label {
    for group in grid.joined_groups(squares) { labeled.push((label, Piece { squares: group })) }
  }

  labeled.sort_by(((_, piece)) => (piece.squares[0].row, piece.squares[0].column))
  Drawing {
    layout: Layout.of(Tray { rows }, labeled.map(((_, piece)) => piece))
      else panic("a drawing has only one symbol in each square"),
    labels: labeled.map(((label, _)) => label),
  }
}

fn is_label(symbol: Char) -> Bool { symbol.is_digit() or unicode.is_letter(symbol) }

const alphabet: List<Char> = "ABCDEFGHIJKLMNOPQRSTUVWXYZabcdefghijklmnopqrstuvwxyz".char_list()

// Labels the pieces in turn. Letters are used again when they run out, but never on pieces that
// touch.
pub fn Drawing.of(take layout: Layout) -> Drawing {
  claim identical(result.layout, old layout)

  var labels = List<Char>()
  for i, piece in layout.pieces {
    var taken = Set<Char>()
    for square in piece.squares {
      for direction in Direction.all {
        neighbor = layout.owner(square.row + direction.down_by, square.column + direction.right_by)
        if neighbor is some(j) and j < i { taken.add(labels[j]) }
      }
    }

    labels.push(free_label(i, taken))
  }

  Drawing { layout, labels }
}

fn free_label(position: Size, taken: Set<Char>) -> Char {
  for skipped in 0..alphabet.size {
    label = alphabet[(position + skipped) % alphabet.size]
    if not taken.has(label) { return label }
  }

  // Only a very long piece touches the whole alphabet, and then other alphabets are used.
  var code: u32 = 0xc0
  loop {
    if Char.of(code) is some(label) and is_label(label) and not taken.has(label) { return label }
    code += 1
  }
}

// Returns the text that `parse` reads.
pub fn Drawing.plain(self) -> Text {
  var text = ""
  for row, line in @layout.tray.rows {
    for column, is_floor in line {
      if @layout.owner(row, column) is some(i) {
        text.push_char(@labels[i])
      } else {
        text.push(if is_floor { '.' } else { '#' })
      }
    }

    text.push('\n')
  }

  text
}

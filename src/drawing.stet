// Trays and layouts as text, with one character for each square. A period is empty floor, a * is
// engraved floor, a # or a space is wall, and joined squares with the same letter or digit are one
// piece.
import unicode
import ./grid { Direction, Square, Surface, Tray }
import ./layout { Layout, Piece }

// labels[i] is the character that piece i is drawn with. Pieces that don't touch may share one.
pub data Drawing { layout: Layout, labels: List<Char> } where labels.size == layout.pieces.size

pub type DrawingError = no_floor | unknown_symbol(Square)

pub DrawingError is Shown {
  fn text(self) -> Text {
    match self {
      :no_floor => "the drawing has no floor"
      :unknown_symbol(square) =>
        "{describe_square(square)} should be a period, a *, a #, a space, a letter or a digit"
    }
  }
}

// People count rows and columns from 1.
pub fn describe_square(square: Square) -> Text {
  "row {square.row + 1}, column {square.column + 1}"
}

spec fn symbol_at(symbols: [List<Char>], square: Square) -> Char? {
  symbols.get(square.row)?.get(square.column)
}

spec fn surface_shown_by(symbol: Char) -> Surface {
  if symbol is '#' | ' ' { :wall } else if symbol == '*' { :engraved } else { :bare }
}

// The piece is joined, and has each square beside it that's drawn with its label, and no other.
spec fn is_piece_of(piece: Piece, label: Char, symbols: [List<Char>]) -> Bool {
  label is not '#' | ' ' | '.' | '*'
    and grid.are_joined(piece.squares)
    and every square in piece.squares {
      symbol_at(symbols, square) == label and every other: Square {
        if other.is_beside(square) and symbol_at(symbols, other) == label {
          piece.squares.has(other)
        }
      }
    }
}

// It has just the floor, the engraving and the pieces that these rows of symbols show.
pub spec fn Drawing.is_read_from(self, symbols: [List<Char>]) -> Bool {
  @layout.tray.rows == symbols.map(line => line.map(symbol => surface_shown_by(symbol)))
    and (every i, piece in @layout.pieces { is_piece_of(piece, @labels[i], symbols) })
    and every square: Square {
      if symbol_at(symbols, square) is some(symbol) and symbol is not '#' | ' ' | '.' | '*' {
        any piece in @layout.pieces { piece.squares.has(square) }
      }
    }
}

spec fn is_known(symbol: Char) -> Bool {
  symbol is '#' | ' ' | '.' | '*' | '0'..='9' or unicode.is_letter(symbol)
}

pub spec fn are_known(symbols: [List<Char>]) -> Bool {
  every line in symbols {
    every symbol in line { is_known(symbol) }
  }
}

pub spec fn shows_floor(symbols: [List<Char>]) -> Bool {
  any line in symbols {
    any symbol in line { symbol is not '#' | ' ' }
  }
}

pub fn symbols_in(text: Str) -> List<List<Char>> { text.lines().map(line => line.char_list()) }

// Lists the pieces in the reading order of their first squares.
pub fn Drawing.parse(text: Str) -> Drawing {
  claim if succeeds { result.is_read_from(symbols_in(text)) }
  claim succeeds == (are_known(symbols_in(text)) and shows_floor(symbols_in(text)))

  symbols = symbols_in(text)
  var labeled = labeled_pieces(symbols)
  rows = symbols.map(line => line.map(symbol => surface_of(symbol)))
  if not rows.any(row => row.any(surface => surface is not :wall)) { fail DrawingError.no_floor }

  labeled.sort_by(((_, piece)) => (piece.squares[0].row, piece.squares[0].column))
  Drawing {
    layout: Layout.of(Tray { rows }, labeled.map(((_, piece)) => piece))
      else panic("a drawing has only one symbol in each square"),
    labels: labeled.map(((label, _)) => label),
  }
}

table surface_of(symbol: Char) -> Surface {
  '#' or ' ' => :wall
  '*'        => :engraved
  else       => :bare
}

fn labeled_pieces(symbols: [List<Char>]) -> List<(Char, Piece)> {
  claim succeeds == are_known(symbols)
  claim if succeeds {
    every it in result { is_piece_of(it.1, it.0, symbols) }
  }

  claim if succeeds {
    every square: Square {
      if symbol_at(symbols, square) is some(symbol) and symbol is not '#' | ' ' | '.' | '*' {
        any it in result { it.1.squares.has(square) }
      }
    }
  }

  by_label = squares_by_label(symbols)
  var labeled = List<(Char, Piece)>()
  for label, squares in by_label {
    invariant every it in labeled { is_piece_of(it.1, it.0, symbols) }
    invariant every other, listed in by_label {
      _rest.has(other) or every square in listed {
        any it in labeled { it.1.squares.has(square) }
      }
    }

    labeled.append(grid.joined_groups(squares).map(group => (label, Piece { squares: group })))
  }

  labeled
}

// It has the square of each label that comes before some row and column, and nothing else.
spec fn lists_labels(
  by_label: Map<Char, List<Square>>,
  symbols: [List<Char>],
  row: Int,
  column: Int,
) -> Bool {
  (every label, squares in by_label {
    label is not '#' | ' ' | '.' | '*'
      and every square in squares { symbol_at(symbols, square) == label }
  })
    and every square: Square {
      if (square.row < row or (square.row == row and square.column < column))
          and symbol_at(symbols, square) is some(symbol)
          and symbol is not '#' | ' ' | '.' | '*' {
        by_label.get(symbol) is some(squares) and squares.has(square)
      }
    }
}

fn squares_by_label(symbols: [List<Char>]) -> Map<Char, List<Square>> {
  claim succeeds == are_known(symbols)
  claim if succeeds { lists_labels(result, symbols, symbols.size, 0) }

  var by_label = Map<Char, List<Square>>()
  for row, line in symbols {
    invariant lists_labels(by_label, symbols, row, 0)

    for column, symbol in line {
      invariant lists_labels(by_label, symbols, row, column)

      if symbol is '#' | ' ' | '.' | '*' { continue }
      if not is_label(symbol) { fail DrawingError.unknown_symbol(Square { row, column }) }
      by_label.get_or_insert(symbol, []).push(Square { row, column })
    }
  }

  by_label
}

fn is_label(symbol: Char) -> Bool { symbol.is_digit() or unicode.is_letter(symbol) }

const alphabet: List<Char> = "ABCDEFGHIJKLMNOPQRSTUVWXYZabcdefghijklmnopqrstuvwxyz".char_list()

// Labels the pieces in turn. Letters are used again when they run out, but never on pieces that
// touch.
pub fn Drawing.of(take layout: Layout) -> Drawing {
  claim identical(result.layout, old layout)
  claim tell_apart(result.layout.pieces, result.labels)

  var labels = List<Char>()
  for i in 0..layout.pieces.size { labels.push(free_label(i, labels_beside(layout, labels))) }

  Drawing { layout, labels }
}

// None of the labels could be mistaken for floor, for wall, or for that of a piece that it touches.
pub spec fn tell_apart(pieces: [Piece], labels: [Char]) -> Bool {
  labels.size <= pieces.size and every i, label in labels {
    label is not '.' | '*' | '#' | ' ' and every j in 0..i {
      labels[j] != label or not pieces[j].touches(pieces[i].squares)
    }
  }
}

// Returns the labels of the pieces that touch the first one that has no label yet.
fn labels_beside(layout: Layout, labels: [Char]) -> Set<Char> {
  require labels.size < layout.pieces.size
  claim every j, label in labels {
    if layout.pieces[j].touches(layout.pieces[labels.size].squares) { result.has(label) }
  }

  var taken = Set<Char>()
  squares = layout.pieces[labels.size].squares
  for done, square in squares {
    invariant every j, label in labels {
      if layout.pieces[j].touches(squares[..done]) { taken.has(label) }
    }

    for k, direction in Direction.all {
      invariant every j, label in labels {
        every tried in Direction.all[..k] {
          if layout.pieces[j].covers(square.row + tried.down_by, square.column + tried.right_by) {
            taken.has(label)
          }
        }
      }

      neighbor = layout.owner(square.row + direction.down_by, square.column + direction.right_by)
      if neighbor is some(j) and j < labels.size { taken.add(labels[j]) }
    }
  }

  taken
}

fn free_label(position: Size, taken: Set<Char>) -> Char {
  claim not taken.has(result) and result is not '.' | '*' | '#' | ' '

  for skipped in 0..alphabet.size {
    label = alphabet[(position + skipped) % alphabet.size]
    if not taken.has(label) { return label }
  }

  // Only a very long piece touches the whole alphabet, and then other alphabets are used.
  var code: u32 = 0xc0
  loop {
    if Char.of(code) is some(label) and is_label(label) and not taken.has(label) { return label }
    code += 1
  }
}

// What a square is drawn as.
pub spec fn Drawing.symbol(self, row: Int, column: Int) -> Char {
  if @layout.tray.rows.get(row)?.get(column) == :engraved { return '*' }
  if @layout.pieces.find_where(piece => piece.covers(row, column)) is some(i) { return @labels[i] }
  if @layout.tray.rows.get(row)?.get(column) == :bare { '.' } else { '#' }
}

spec fn Drawing.symbols(self, row: Int, count: Int) -> List<u8> {
  range_list(0, count).flat_map(column => "{@symbol(row, column)}".bytes)
}

// The first rows, with one symbol for each square.
pub spec fn Drawing.plain_rows(self, count: Int) -> List<u8> {
  range_list(0, count)
    .flat_map(row => @symbols(row, @layout.tray.rows.get(row)?.size else 0) + ['\n'])
}

// Returns the text that `parse` reads.
pub fn Drawing.plain(self) -> Text {
  claim result.bytes == @plain_rows(@layout.tray.rows.size)

  var text = ""
  for row, line in @layout.tray.rows {
    invariant text.bytes == @plain_rows(row)

    for column, surface in line {
      invariant text.bytes == @plain_rows(row) + @symbols(row, column)

      if @layout.owner(row, column) is some(i) {
        text.push_char(@labels[i])
      } else {
        text.push(match surface {
          :wall => '#'
          :bare => '.'
          :engraved => '*'
        })
      }
    }

    text.push('\n')
  }

  text
}

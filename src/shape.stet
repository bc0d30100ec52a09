// Shapes made of joined squares, and the ways to turn them.
import ./grid { Square }

// A shape as it faces one way. Its squares are in reading order and touch row 0 and column 0, so
// two pieces face the same way just when their poses are equal.
pub type Pose { pub readonly squares: List<Square> }

pub Pose is Equal

pub fn Pose.of(squares: [Square]) -> Pose {
  Square { row: top, column: left } = grid.corner(squares)
  moved = squares.map(square => Square { row: square.row - top, column: square.column - left })
  Pose { squares: moved.sorted_by(square => (square.row, square.column)) }
}

pub fn Pose.height(self) -> Size { @squares.map(square => square.row + 1).max() else 0 }

pub fn Pose.width(self) -> Size { @squares.map(square => square.column + 1).max() else 0 }

// The eight symmetries of a square. Each reverses the rows or the columns first, if it does.
pub table Turn   | reverses_rows: Bool | reverses_columns: Bool | transposes: Bool {
  unturned       | false               | false                  | false
  clockwise      | true                | false                  | true
  half           | true                | true                   | false
  anticlockwise  | false               | true                   | true
  upside_down    | true                | false                  | false
  mirrored       | false               | true                   | false
  diagonal       | false               | false                  | true
  other_diagonal | true                | true                   | true
}

// Returns where a square goes when a box of this size that holds it is turned.
pub fn Turn.apply(self, square: Square, width: Size, height: Size) -> Square {
  row = if @reverses_rows { height - 1 - square.row } else { square.row }
  column = if @reverses_columns { width - 1 - square.column } else { square.column }
  if @transposes { Square { row: column, column: row } } else { Square { row, column } }
}

pub fn Pose.turned(self, turn: Turn) -> Pose {
  (width, height) = (@width(), @height())
  Pose.of(@squares.map(square => turn.apply(square, width, height)))
}

// What may be done to a piece before it's put in the tray.
pub type Turning = flip | rotate | fixed

pub fn Turning.turns(self) -> List<Turn> {
  match self {
    :flip => copy Turn.all[..]
    :rotate => [:unturned, :clockwise, :half, :anticlockwise]
    :fixed => [:unturned]
  }
}

// Lists the different ways that a shape may face.
pub fn Pose.all_turned(self, turning: Turning) -> List<Pose> {
  var poses = List<Pose>()
  for turn in turning.turns() { poses.push_unique(@turned(turn)) }
  poses
}

table Named | family: Str   | rows: Str {
  o1        | "monominoes"  | "x"
  i2        | "dominoes"    | "xx"
  i3        | "trominoes"   | "xxx"
  l3        | "trominoes"   | "x./xx"
  i4        | "tetrominoes" | "xxxx"
  l4        | "tetrominoes" | "x./x./xx"
  o4        | "tetrominoes" | "xx/xx"
  s4        | "tetrominoes" | ".xx/xx."
  t4        | "tetrominoes" | "xxx/.x."
  f5        | "pentominoes" | ".xx/xx./.x."
  i5        | "pentominoes" | "xxxxx"
  l5        | "pentominoes" | "x./x./x./xx"
  n5        | "pentominoes" | ".x/.x/xx/x."
  p5        | "pentominoes" | "xx/xx/x."
  t5        | "pentominoes" | "xxx/.x./.x."
  u5        | "pentominoes" | "x.x/xxx"
  v5        | "pentominoes" | "x../x../xxx"
  w5        | "pentominoes" | "x../xx./.xx"
  x5        | "pentominoes" | ".x./xxx/.x."
  y5        | "pentominoes" | ".x/xx/.x/.x"
  z5        | "pentominoes" | "xx./.x./.xx"
}

pub table ShapeError | message: Str {
  unknown            | "expected a name such as T4 or pentominoes, or rows such as xxx/.x."
  not_joined         | "a shape needs squares that are all joined edge to edge"
  bad_count          | "expected a count of 0 or more after the colon"
}

// Reads a shape's name, a family's name, or a shape's rows with slashes between them.
pub fn parse_shapes(text: Str) -> List<Pose> {
  word = text.lower_ascii()
  named = Named.all.filter(shape => shape.name == word or shape.family == word)
  if named.is_empty() { [parse_rows(word)] } else { named.map(shape => parse_rows(shape.rows)) }
}

fn parse_rows(text: Str) -> Pose {
  var squares = List<Square>()
  for row, line in text.split('/').list() {
    for column, symbol in line.bytes {
      if symbol is not 'x' | '.' { fail ShapeError.unknown }
      if symbol == 'x' { squares.push(Square { row, column }) }
    }
  }

  if grid.joined_groups(squares).size != 1 { fail ShapeError.not_joined }
  Pose.of(squares)
}

// Shapes made of joined squares, and the ways to turn them.
import ./grid { Square }

// A shape as it faces one way. Its squares are in reading order and touch row 0 and column 0, so
// two pieces face the same way just when their poses are equal.
pub type Pose { pub readonly squares: List<Square> }
  claim is_in_reading_order(@squares) and is_at_origin(@squares)

pub Pose is Equal

spec fn is_in_reading_order(squares: [Square]) -> Bool {
  every i in 0..squares.size {
    every j in i..squares.size {
      (squares[i].row, squares[i].column) <= (squares[j].row, squares[j].column)
    }
  }
}

spec fn is_at_origin(squares: [Square]) -> Bool {
  squares.size == 0
    or ((any square in squares { square.row == 0 })
      and any square in squares { square.column == 0 })
}

// Moving the squares up and to the left by so much gives just those of the pose, in some order.
pub spec fn Pose.lies_at(self, squares: [Square], top: Size, left: Size) -> Bool {
  (every square in squares { square.row >= top and square.column >= left })
    and is_permutation(@squares, squares.map(square => moved_back(square, top, left)))
}

pub spec fn Pose.is_shape_of(self, squares: [Square]) -> Bool {
  any corner: Square { @lies_at(squares, corner.row, corner.column) }
}

fn moved_back(square: Square, top: Size, left: Size) -> Square {
  claim if square.row >= top { result.row == square.row - top }
  claim if square.column >= left { result.column == square.column - left }

  Square { row: max(square.row - top, 0), column: max(square.column - left, 0) }
}

pub fn Pose.of(squares: [Square]) -> Pose {
  claim result.is_shape_of(squares)
  claim every pose: Pose {
    if pose.is_shape_of(squares) { pose == result }
  }

  Square { row: top, column: left } = grid.corner(squares)
  moved = squares.map(square => moved_back(square, top, left))
  pose = Pose { squares: moved.sorted_by(square => (square.row, square.column)) }
  prove every other: Pose {
    every at: Square {
      if other.lies_at(squares, at.row, at.column) { other == pose }
    }
  } by {
    has_one_pose(squares, other, at, pose, Square { row: top, column: left })
  }

  pose
}

// A pose touches row 0 and column 0, so there's only one place where it can lie.
proof fn touches_corner(squares: [Square], pose: Pose, at: Square) {
  require pose.lies_at(squares, at.row, at.column), squares.size > 0
  claim any square in squares { square.row == at.row }
  claim any square in squares { square.column == at.column }
}

proof fn has_one_pose(squares: [Square], a: Pose, a_at: Square, b: Pose, b_at: Square) {
  require a.lies_at(squares, a_at.row, a_at.column), b.lies_at(squares, b_at.row, b_at.column)
  claim a == b

  if squares.size > 0 {
    touches_corner(squares, a, a_at)
    touches_corner(squares, b, b_at)
  }

  permutation_sorted(a.squares, b.squares, (x, y) => (x.row, x.column) < (y.row, y.column))
}

pub fn Pose.height(self) -> Size { @squares.map(square => square.row + 1).max() else 0 }

pub fn Pose.width(self) -> Size { @squares.map(square => square.column + 1).max() else 0 }

// The eight symmetries of a square. Each reverses the rows or the columns first, if it does.
pub table Turn   | reverses_rows: Bool | reverses_columns: Bool | transposes: Bool {
  unturned       | false               | false                  | false
  clockwise      | true                | false                  | true
  half           | true                | true                   | false
  anticlockwise  | false               | true                   | true
  upside_down    | true                | false                  | false
  mirrored       | false               | true                   | false
  diagonal       | false               | false                  | true
  other_diagonal | true                | true                   | true
}

// Returns where a square goes when a box of this size that holds it is turned.
pub fn Turn.apply(self, square: Square, width: Size, height: Size) -> Square {
  row = if @reverses_rows { height - 1 - square.row } else { square.row }
  column = if @reverses_columns { width - 1 - square.column } else { square.column }
  if @transposes { Square { row: column, column: row } } else { Square { row, column } }
}

pub fn Pose.turned(self, turn: Turn) -> Pose {
  claim result.is_shape_of(@squares.map(square => turn.apply(square, @width(), @height())))

  (width, height) = (@width(), @height())
  Pose.of(@squares.map(square => turn.apply(square, width, height)))
}

// What may be done to a piece before it's put in the tray.
pub type Turning = flip | rotate | fixed

pub fn Turning.turns(self) -> List<Turn> {
  match self {
    :flip => copy Turn.all[..]
    :rotate => [:unturned, :clockwise, :half, :anticlockwise]
    :fixed => [:unturned]
  }
}

// Says where a step of so far down and right points after a turn, without a box to turn it in.
spec fn Turn.of_step(self, down: Int, right: Int) -> (Int, Int) {
  match self {
    :unturned => (down, right)
    :clockwise => (right, -down)
    :half => (-down, -right)
    :anticlockwise => (-right, down)
    :upside_down => (-down, right)
    :mirrored => (down, -right)
    :diagonal => (right, down)
    :other_diagonal => (-right, -down)
  }
}

// Each turn moves a piece rigidly, in the way that its name says.
pub proof fn turns_are_rigid(turn: Turn, a: Square, b: Square, width: Size, height: Size) {
  require max(a.row, b.row) < height and max(a.column, b.column) < width

  spec from = turn.apply(a, width, height)
  spec to = turn.apply(b, width, height)
  claim (to.row - from.row, to.column - from.column)
    == turn.of_step(b.row - a.row, b.column - a.column)
}

// Lists the different ways that a shape may face.
pub fn Pose.all_turned(self, turning: Turning) -> List<Pose> {
  claim every pose in result {
    any turn in turning.turns() { pose == @turned(turn) }
  }

  claim every turn in turning.turns() { result.has(@turned(turn)) }

  var poses = List<Pose>()
  for turn in turning.turns() { poses.push_unique(@turned(turn)) }
  poses
}

table Named | family: Str   | rows: Str {
  o1        | "monominoes"  | "x"
  i2        | "dominoes"    | "xx"
  i3        | "trominoes"   | "xxx"
  l3        | "trominoes"   | "x./xx"
  i4        | "tetrominoes" | "xxxx"
  l4        | "tetrominoes" | "x./x./xx"
  o4        | "tetrominoes" | "xx/xx"
  s4        | "tetrominoes" | ".xx/xx."
  t4        | "tetrominoes" | "xxx/.x."
  f5        | "pentominoes" | ".xx/xx./.x."
  i5        | "pentominoes" | "xxxxx"
  l5        | "pentominoes" | "x./x./x./xx"
  n5        | "pentominoes" | ".x/.x/xx/x."
  p5        | "pentominoes" | "xx/xx/x."
  t5        | "pentominoes" | "xxx/.x./.x."
  u5        | "pentominoes" | "x.x/xxx"
  v5        | "pentominoes" | "x../x../xxx"
  w5        | "pentominoes" | "x../xx./.xx"
  x5        | "pentominoes" | ".x./xxx/.x."
  y5        | "pentominoes" | ".x/xx/.x/.x"
  z5        | "pentominoes" | "xx./.x./.xx"
}

pub table ShapeError | message: Str {
  unknown            | "expected a name such as T4 or pentominoes, or rows such as xxx/.x."
  not_joined         | "a shape needs squares that are all joined edge to edge"
  bad_count          | "expected a count of 0 or more after the colon"
}

// A shape, and what the user could write to get just that one.
pub data Shape { spelling: Text, pose: Pose }

// Reads a shape's name, a family's name, or a shape's rows with slashes between them.
pub fn parse_shapes(text: Str) -> List<Shape> {
  word = text.lower_ascii()
  named = Named.all.filter(shape => shape.name == word or shape.family == word)
  if named.is_empty() { return [Shape { spelling: text, pose: parse_rows(word) }] }
  named.map(shape => Shape {
    spelling: if shape.family == word { shape.name.upper_ascii() } else { copy text },
    pose: parse_rows(shape.rows),
  })
}

fn parse_rows(text: Str) -> Pose {
  var squares = List<Square>()
  for row, line in text.split('/').list() {
    for column, symbol in line.bytes {
      if symbol is not 'x' | '.' { fail ShapeError.unknown }
      if symbol == 'x' { squares.push(Square { row, column }) }
    }
  }

  if grid.joined_groups(squares).size != 1 { fail ShapeError.not_joined }
  Pose.of(squares)
}

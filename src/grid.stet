// Squares, directions and trays.

// Rows count down from the top, and columns across from the left. Both start at 0.
pub data Square { row: Size, column: Size }

// How a square's row and column change when it slides one step.
pub table Direction | down_by: Step | right_by: Step {
  up                | -1            | 0
  down              | 1             | 0
  left              | 0             | -1
  right             | 0             | 1
}

pub type Step = Int where -1 <= it <= 1

pub table Direction.opposite(self) -> Direction {
  :up    => :down
  :down  => :up
  :left  => :right
  :right => :left
}

// The box around some squares. Its bottom and right are just outside it.
pub data Extent { top: Int, left: Int, bottom: Int, right: Int }

// The extent of no squares, which changes nothing that it's joined to.
pub fn Extent.nowhere() -> Extent {
  Extent { top: Int.max_value(), left: Int.max_value(), bottom: 0, right: 0 }
}

pub inline fn Extent.join(self, other: Extent) -> Extent {
  Extent {
    top: min(@top, other.top),
    left: min(@left, other.left),
    bottom: max(@bottom, other.bottom),
    right: max(@right, other.right),
  }
}

pub fn Square.extent(self) -> Extent {
  Extent { top: @row, left: @column, bottom: @row + 1, right: @column + 1 }
}

pub fn Extent.around(boxes: [Extent]) -> Extent {
  var extent = Extent.nowhere()
  for box in boxes { extent = extent.join(box) }
  extent
}

// Counts the lines between its rows, and those between its columns.
pub inline fn Extent.inner_lines(self) -> Int { @bottom - @top + @right - @left - 2 }

// A square is true if it's floor. The others are wall, and so is everything outside the rows, which
// needn't all be the same length.
pub data Tray { rows: List<List<Bool>> }

pub fn Tray.rectangle(width: Size, height: Size) -> Tray {
  Tray { rows: List.filled(height, List.filled(width, true)) }
}

pub fn Tray.is_floor(self, row: Int, column: Int) -> Bool {
  0 <= row < @rows.size and 0 <= column < @rows[row].size and @rows[row][column]
}

pub fn Tray.height(self) -> Size { @rows.size }

pub fn Tray.width(self) -> Size {
  claim every row in @rows { row.size <= result }

  @rows.map(row => row.size).max() else 0
}

// Visits the floor's squares in reading order.
pub inline fn Tray.each_floor(self, visit: fn(Square)) {
  for row, line in @rows {
    for column, is_floor in line {
      if is_floor { visit(Square { row, column }) }
    }
  }
}

pub fn Tray.floor(self) -> List<Square> {
  var squares = List<Square>()
  @each_floor(square => squares.push(square))
  squares
}

pub fn Tray.floor_size(self) -> Int { @rows.sum(row => row.count(is_floor => is_floor)) }

// Returns the top left corner of the box around some squares.
pub fn corner(squares: [Square]) -> Square {
  Square {
    row: squares.map(square => square.row).min() else 0,
    column: squares.map(square => square.column).min() else 0,
  }
}

// Splits squares into groups that are joined edge to edge. Each group starts with the one of its
// squares that was listed first.
pub fn joined_groups(squares: [Square]) -> List<List<Square>> {
  var unseen = Set<(Int, Int)>(), groups = List<List<Square>>()
  for square in squares { unseen.add((square.row, square.column)) }

  for first in squares {
    if not unseen.swap_remove((first.row, first.column)) { continue }
    var group: List<Square> = [first], done = 0
    while group.get(done) is some(square) {
      for direction in Direction.all {
        (row, column) = (square.row + direction.down_by, square.column + direction.right_by)
        if unseen.swap_remove((row, column)) { group.push(Square { row, column }) }
      }

      done += 1
    }

    groups.push(group)
  }

  groups
}

// Squares, directions and trays.

// Rows count down from the top, and columns across from the left. Both start at 0.
pub data Square { row: Size, column: Size }

// How a square's row and column change when it slides one step.
pub table Direction | down_by: Step | right_by: Step {
  up                | -1            | 0
  down              | 1             | 0
  left              | 0             | -1
  right             | 0             | 1
}

pub type Step = Int where -1 <= it <= 1

pub table Direction.opposite(self) -> Direction {
  :up    => :down
  :down  => :up
  :left  => :right
  :right => :left
}

// The box around some squares. Its bottom and right are just outside it.
pub data Extent { top: Int, left: Int, bottom: Int, right: Int }

// The extent of no squares, which changes nothing that it's joined to.
pub fn Extent.nowhere() -> Extent {
  Extent { top: Int.max_value(), left: Int.max_value(), bottom: 0, right: 0 }
}

pub inline fn Extent.join(self, other: Extent) -> Extent {
  Extent {
    top: min(@top, other.top),
    left: min(@left, other.left),
    bottom: max(@bottom, other.bottom),
    right: max(@right, other.right),
  }
}

pub fn Square.extent(self) -> Extent {
  Extent { top: @row, left: @column, bottom: @row + 1, right: @column + 1 }
}

pub fn Extent.around(boxes: [Extent]) -> Extent {
  var extent = Extent.nowhere()
  for box in boxes { extent = extent.join(box) }
  extent
}

pub inline fn Extent.width(self) -> Int { @right - @left }

pub inline fn Extent.height(self) -> Int { @bottom - @top }

// Counts the lines between its rows, and those between its columns.
pub inline fn Extent.inner_lines(self) -> Int { @height() + @width() - 2 }

// What a square of a tray is made of. All that isn't wall is floor, which a piece can slide onto.
// But a piece may only be placed where the floor is bare.
pub type Surface = wall | bare | engraved

// Everything outside the rows is wall, and they needn't all be the same length.
pub data Tray { rows: List<List<Surface>> }

pub fn Tray.rectangle(width: Size, height: Size) -> Tray {
  Tray { rows: List.filled(height, List.filled(width, Surface.bare)) }
}

pub fn Tray.surface(self, row: Int, column: Int) -> Surface {
  if 0 <= row < @rows.size and 0 <= column < @rows[row].size { @rows[row][column] } else { :wall }
}

pub fn Tray.is_floor(self, row: Int, column: Int) -> Bool { @surface(row, column) is not :wall }

pub fn Tray.is_bare(self, row: Int, column: Int) -> Bool { @surface(row, column) is :bare }

pub fn Tray.height(self) -> Size { @rows.size }

pub fn Tray.width(self) -> Size {
  claim every row in @rows { row.size <= result }

  @rows.map(row => row.size).max() else 0
}

pub fn Tray.row_width(self, row: Int) -> Size { @rows.get(row)?.size else 0 }

// Visits the floor's squares in reading order.
pub inline fn Tray.each_floor(self, visit: fn(Square)) {
  for row, line in @rows {
    for column, surface in line {
      if surface is not :wall { visit(Square { row, column }) }
    }
  }
}

// Visits the engraved squares in reading order. Most rows have none, which is quick to see.
pub inline fn Tray.each_engraved(self, visit: fn(Square)) {
  for row, line in @rows {
    if not line.has(:engraved) { continue }
    for column, surface in line {
      if surface is :engraved { visit(Square { row, column }) }
    }
  }
}

pub fn Tray.floor(self) -> List<Square> {
  var squares = List<Square>()
  @each_floor(square => squares.push(square))
  squares
}

pub fn Tray.floor_size(self) -> Int { @rows.sum(row => row.count(surface => surface is not :wall)) }

pub fn Tray.bare_size(self) -> Int { @rows.sum(row => row.count(surface => surface is :bare)) }

// Returns the smallest box around the floor, or `Extent.nowhere()` if there's none.
pub fn Tray.floor_extent(self) -> Extent {
  claim result.top >= 0 and result.left >= 0
  claim every row, line in @rows {
    every column, surface in line {
      surface is :wall
        or (result.top <= row < result.bottom and result.left <= column < result.right)
    }
  }

  var extent = Extent.nowhere()
  for row, line in @rows {
    first = line.find_where(surface => surface is not :wall) else continue
    last = line.find_last_where(surface => surface is not :wall) else panic("there's a first")
    extent = extent.join(Extent { top: row, left: first, bottom: row + 1, right: last + 1 })
  }

  extent
}

// It has just the other tray's squares, moved up and to the left as far as the box's corner.
spec fn Tray.is_moved_from(self, other: Tray, box: Extent) -> Bool {
  every row: Size {
    every column: Size {
      other.surface(row, column)
        == if row < box.top or column < box.left {
          :wall
        } else {
          @surface(row - box.top, column - box.left)
        }
    }
  }
}

// Leaves out the wall around the floor's box, whose corner becomes row 0, column 0.
pub fn Tray.trimmed(self) -> Tray {
  claim result.is_moved_from(self, @floor_extent())

  Extent { top, left, bottom, right } = @floor_extent()
  if top >= bottom { return Tray { rows: [] } }
  Tray {
    rows: @rows[top..bottom].map(line => copy line[min(left, line.size)..min(right, line.size)]),
  }
}

// Returns the top left corner of the box around some squares.
pub fn corner(squares: [Square]) -> Square {
  Square {
    row: squares.map(square => square.row).min() else 0,
    column: squares.map(square => square.column).min() else 0,
  }
}

pub spec fn Square.is_beside(self, other: Square) -> Bool {
  (@row - other.row).abs() + (@column - other.column).abs() == 1
}

// There's at least one square, and each of the rest is new and is beside an earlier one.
pub spec fn are_joined(squares: [Square]) -> Bool {
  squares.size > 0 and every i in 1..squares.size {
    (every j in 0..i { squares[i] != squares[j] })
      and any j in 0..i { squares[i].is_beside(squares[j]) }
  }
}

// The group is joined, is made of these squares, and has each of them that's beside one of its own.
pub spec fn is_group_of(group: [Square], squares: [Square]) -> Bool {
  are_joined(group) and every square in group {
    squares.has(square) and every other in squares {
      if other.is_beside(square) { group.has(other) }
    }
  }
}

// Splits squares into groups that are joined edge to edge. Each group starts with the one of its
// squares that was listed first.
pub fn joined_groups(squares: [Square]) -> List<List<Square>> {
  claim every group in result { is_group_of(group, squares) }
  claim every square in squares {
    any group in result { group.has(square) }
  }

  var unseen = Set.of(squares), groups = List<List<Square>>()
  for done, first in squares {
    invariant every group in groups { is_group_of(group, squares) }
    invariant every square in squares {
      unseen.has(square) or any group in groups { group.has(square) }
    }

    invariant every square in squares[..done] { not unseen.has(square) }
    invariant every square in unseen {
      squares.has(square) and every other in squares {
        if other.is_beside(square) { unseen.has(other) }
      }
    }

    if unseen.has(first) { groups.push(take_group(edit unseen, first)) }
  }

  groups
}

// Moves a square out of a set, along with all that are joined to it.
fn take_group(edit unseen: Set<Square>, first: Square) -> List<Square> {
  claim are_joined(result) and result[0] == first
  claim every square: Square {
    unseen.has(square) == ((old unseen).has(square) and not result.has(square))
  }

  claim every square in result { square == first or (old unseen).has(square) }
  claim every square in result {
    every other in unseen { not other.is_beside(square) }
  }

  _ = unseen.swap_remove(first)
  var group: List<Square> = [first], done = 0
  while group.get(done) is some(square) {
    invariant every it in group { it == first or (old unseen).has(it) }

    for k, direction in Direction.all {
      invariant done < group.size
        and group[done] == square
        and are_joined(group)
        and group[0] == first
      invariant every it: Square {
        unseen.has(it) == ((old unseen).has(it) and not group.has(it))
      }

      invariant every i in 0..done {
        every other in unseen { not other.is_beside(group[i]) }
      }

      invariant every tried in Direction.all[..k] {
        every other in unseen {
          other.row != square.row + tried.down_by or other.column != square.column + tried.right_by
        }
      }

      if square.next(direction) is some(next) and unseen.swap_remove(next) { group.push(next) }
    }

    done += 1
  }

  group
}

fn Square.next(self, direction: Direction) -> Square? {
  Square {
    row: try Size.of(@row + direction.down_by),
    column: try Size.of(@column + direction.right_by),
  }
}

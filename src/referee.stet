// Decides whether a layout is jammed. It works a square at a time and shares no code with the
// search, whose answers it judges.
import ./grid { Direction, Square }
import ./layout { Layout }

// A group has a Bool for each piece, which is true if the piece belongs to it.
pub type Group = List<Bool>

pub type Verdict = jammed | no_pieces | loose(Direction, Group)

// The rule of the puzzle. A group can slide if it has a piece, and each of its squares would land
// on floor that no piece outside the group covers.
pub spec fn can_slide(layout: Layout, group: [Bool], direction: Direction) -> Bool {
  group.size == layout.pieces.size
    and (any i in 0..group.size { group[i] })
    and every i, piece in layout.pieces {
      if group[i] {
        every square in piece.squares {
          is_clear(
            layout,
            group,
            square.row + direction.down_by,
            square.column + direction.right_by,
          )
        }
      }
    }
}

pub spec fn is_clear(layout: Layout, group: [Bool], row: Int, column: Int) -> Bool {
  0 <= row < layout.tray.rows.size
    and 0 <= column < layout.tray.rows[row].size
    and layout.tray.rows[row][column] is not :wall
    and group.size == layout.pieces.size
    and every i, piece in layout.pieces { group[i] or not piece.covers(row, column) }
}

pub spec fn is_jammed(layout: Layout) -> Bool {
  layout.pieces.size > 0 and every direction: Direction {
    every group: Group { not can_slide(layout, group, direction) }
  }
}

pub fn judge(layout: Layout) -> Verdict {
  claim if result is :jammed { is_jammed(layout) }
  claim if result is :loose(direction, group) { can_slide(layout, group, direction) }
  claim (result is :no_pieces) == layout.pieces.is_empty()

  if layout.pieces.is_empty() { return :no_pieces }
  for direction in Direction.all {
    group = tilt(layout, direction)
    if group.has(true) { return :loose(direction, group) }
  }

  :jammed
}

// No piece that's marked as stuck belongs to a group that can slide.
spec fn is_sound(layout: Layout, is_loose: [Bool], direction: Direction) -> Bool {
  every group: Group {
    if can_slide(layout, group, direction) {
      every i, is_marked_loose in is_loose { is_marked_loose or not group[i] }
    }
  }
}

// Returns all the pieces that would slide if the tray were tilted. A piece is stuck if it rests
// against a wall or a stuck piece, so this works back from the walls.
fn tilt(layout: Layout, direction: Direction) -> Group {
  claim result.size == layout.pieces.size
  claim if result.has(true) { can_slide(layout, result, direction) }
  claim is_sound(layout, result, direction)

  var is_loose = layout.pieces.map(piece => is_off_wall(layout, piece.squares, direction))
  var pending = List<Size>()
  for i in 0..is_loose.size {
    invariant every j in pending { j < is_loose.size and not is_loose[j] }
    invariant every j in 0..i { is_loose[j] or pending.has(j) }

    if not is_loose[i] { pending.push(i) }
  }

  while pending.pop() is some(stuck) {
    invariant is_loose.size == layout.pieces.size
    invariant is_sound(layout, is_loose, direction)
    invariant every j in pending { j < is_loose.size and not is_loose[j] }
    invariant every j, piece in layout.pieces {
      if is_loose[j] { is_off_wall(layout, piece.squares, direction) }
    }

    invariant every j, piece in layout.pieces {
      is_loose[j] or pending.has(j) or holds_up_nothing(layout, is_loose, piece.squares, direction)
    }

    for done, square in layout.pieces[stuck].squares {
      invariant is_loose.size == layout.pieces.size and not is_loose[stuck]
      invariant is_sound(layout, is_loose, direction)
      invariant every j in pending { j < is_loose.size and not is_loose[j] }
      invariant every j, piece in layout.pieces {
        if is_loose[j] { is_off_wall(layout, piece.squares, direction) }
      }

      invariant every j, piece in layout.pieces {
        is_loose[j]
          or j == stuck
          or pending.has(j)
          or holds_up_nothing(layout, is_loose, piece.squares, direction)
      }

      invariant holds_up_nothing(layout, is_loose, layout.pieces[stuck].squares[..done], direction)

      behind = layout.owner(square.row - direction.down_by, square.column - direction.right_by)
      if behind is some(i) and is_loose[i] {
        is_loose[i] = false
        pending.push(i)
      }
    }
  }

  is_loose
}

fn is_off_wall(layout: Layout, squares: [Square], direction: Direction) -> Bool {
  squares.all(square => {
    layout.tray.is_floor(square.row + direction.down_by, square.column + direction.right_by)
  })
}

// No piece that's still marked as loose rests against any of these squares.
spec fn holds_up_nothing(
  layout: Layout,
  is_loose: [Bool],
  squares: [Square],
  direction: Direction,
) -> Bool {
  is_loose.size == layout.pieces.size and every square in squares {
    every i, piece in layout.pieces {
      not is_loose[i]
        or not piece.covers(square.row - direction.down_by, square.column - direction.right_by)
    }
  }
}

// The turns that change neither the tray nor the stock. They map each jam to one that's just as
// good, so only one of those needs to be found or shown.
import ./catalog { Catalog, Placement }
import ./grid { Square, Tray }
import ./layout { Piece }
import ./shape { Pose, Turn }
import ./stock { Stock }

// The corner, width and height are those of the box around the floor.
pub type Symmetry { turns: List<Turn>, corner: Square, width: Size, height: Size }

pub fn Symmetry.of(tray: Tray, stock: Stock) -> Symmetry {
  squares = tray.floor()
  floor = Pose.of(squares)
  turns = Turn.all.filter(turn => {
    floor.turned(turn) == floor
      and stock.kinds.all(kind => kind.poses.all(pose => kind.poses.has(pose.turned(turn))))
  })

  Symmetry { turns, corner: grid.corner(squares), width: floor.width(), height: floor.height() }
}

// Returns where each turn puts a piece, including the turn that leaves it alone.
pub fn Symmetry.images(self, catalog: Catalog, placement: Placement) -> List<Placement> {
  @turns.map(turn => @turned(catalog, placement, turn))
}

// Returns the same list for any two layouts that are turns of each other.
pub fn Symmetry.canonical(self, catalog: Catalog, pieces: [Placement]) -> List<Placement> {
  images = @turns.map(turn => pieces.map(piece => @turned(catalog, piece, turn)).sorted())
  images.min() else panic("leaving a tray alone is always a symmetry")
}

fn Symmetry.turned(self, catalog: Catalog, placement: Placement, turn: Turn) -> Placement {
  squares = catalog.piece(placement).squares.map(square => {
    inside = Square { row: square.row - @corner.row, column: square.column - @corner.column }
    moved = turn.apply(inside, @width, @height)
    Square { row: moved.row + @corner.row, column: moved.column + @corner.column }
  })

  catalog.placement_of(Piece { squares }) else panic("a symmetry turns each pose into another")
}

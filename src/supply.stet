// The stock as a search sees it, which is only as much as could go in the tray.
import ./stock { Stock }

// The pieces of one of the stock's kinds.
pub data Supply {
  kind: Int,
  count: Int,       // no more than the tray has room for, and 0 if the shape fits nowhere
  is_scarce: Bool,  // the tray has room for more, so it can run out
  size: Int,        // the squares in each piece
  lines: Int,       // the grid lines that each piece crosses
}

pub type Supplies { pub readonly by_kind: List<Supply>, smallest_first: List<Supply> }

pub fn Supplies.empty() -> Supplies { Supplies { by_kind: [], smallest_first: [] } }

// The tray has so many squares of bare floor, and these kinds fit somewhere on it.
pub fn Supplies.new(stock: Stock, bare_size: Int, fitting: Set<Size>) -> Supplies {
  by_kind = List.filled_by(stock.kinds.size, kind => {
    (pose, limit) = (stock.kinds[kind].poses[0], stock.kinds[kind].limit)
    room = bare_size / pose.squares.size
    Supply {
      kind,
      count: if fitting.has(kind) { min(limit else room, room) } else { 0 },
      is_scarce: (limit else room) < room,
      size: pose.squares.size,
      lines: pose.width() + pose.height() - 2,
    }
  })

  Supplies { by_kind, smallest_first: by_kind.sorted_by(supply => supply.size) }
}

pub fn Supplies.total(self) -> Int { @by_kind.sum(supply => supply.count) }

// Returns the fewest squares that so many pieces could cover, or none if there aren't that many.
pub fn Supplies.least_squares(self, pieces: Int) -> Int? {
  @least_squares_left(pieces, supply => supply.count)
}

// The same, partway through a search. `left` says how many of a kind can still be placed.
pub inline fn Supplies.least_squares_left(self, pieces: Int, left: fn(Supply) -> Int) -> Int? {
  var squares = 0, unchosen = pieces
  for supply in @smallest_first {
    if unchosen == 0 { break }
    count = min(left(supply), unchosen)
    squares += count * supply.size
    unchosen -= count
  }

  if unchosen == 0 { squares } else { none }
}

// Whether the floor that's left has room for the pieces that still have to go in.
//
// A search for an exact number of pieces that nearly fill the tray would otherwise waste its time
// on layouts that have walled off too many squares.
import ./catalog { Catalog }
import ./goal { PieceCount }

// Measuring the room looks at every square, which in a larger tray makes each piece too slow.
const max_bare_size = 2048

// Is it worth measuring the room, in a search for so many pieces?
pub fn is_crowded(catalog: Catalog, piece_count: PieceCount) -> Bool {
  :exactly(pieces) = piece_count else return false
  squares = catalog.supplies.least_squares(pieces) else return false
  catalog.tray.bare_size() <= min(2 * squares, max_bare_size)
}

pub type Room =
  | too_little
  | just_enough(Int)  // so each square has to be covered, and this one has the fewest ways to be
  | some_to_spare

// `ways_to_cover` says how many placements that are still allowed would cover a square.
pub inline fn measure(needed: Int, first: Int, end: Int, ways_to_cover: fn(Int) -> Int) -> Room {
  var usable = 0, tightest = first, fewest = Int.max_value()
  for square in first..end {
    ways = ways_to_cover(square)
    if ways == 0 { continue }
    usable += 1
    if usable > needed { return :some_to_spare }
    if ways < fewest { (tightest, fewest) = (square, ways) }
  }

  if usable < needed { :too_little } else { :just_enough(tightest) }
}

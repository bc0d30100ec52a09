// Dominoes only jam densely, so the plain search can't finish their puzzles. This counts the fewest
// by sweeping across the tray a square at a time, and shares no code with the real search.
//
// It relies on one fact. Rectangles can't hook each other, so if a group of dominoes can slide,
// then one at its front can slide alone.
import random
import ./goal { Goal }
import ./grid { Tray }
import ./samples { Puzzle, stock_of }
import ./searching { start }

// The last square that was swept in a column.
type Square =
  | hole
  | filled
  | needs_below      // the square below it has to be filled
  | left_half        // the square below it or the one below its right half has to be
  | top(Bool, Bool)  // an upright domino's, and whether that's held on the left and on the right

// All that the rest of the sweep depends on. There's a column of wall on each side.
data Front { squares: List<Square>, needs_next: Bool = false, has_piece: Bool = false }

// The fewest dominoes that lead to each front.
type Counts = Map<Front, Int>

fn Front.with_square(self, column: Int, square: Square, needs_next: Bool = false) -> Front {
  var squares = copy @squares
  squares[column] = square
  if square != :hole and squares[column - 1] is :top(left, _) {
    squares[column - 1] = :top(left, true)
  }

  Front { squares, needs_next, has_piece: @has_piece or square is :needs_below | :left_half }
}

// Visits each way to go on, with how many squares it sweeps and how many dominoes it adds.
fn Front.each_step(self, tray: Tray, row: Int, column: Int, visit: fn(Front, Int, Int)) {
  (above, is_held_left) = (@squares[column], @squares[column - 1] != :hole)
  if not tray.is_floor(row, column - 1) {
    if above is not :top(_, _) { visit(@with_square(column, :filled), 1, 0) }
    return
  }

  if above is :top(left, right) {
    if left or is_held_left { visit(@with_square(column, :needs_below, not right), 1, 0) }
    return
  }

  if above != :needs_below and not @needs_next {
    var next = @with_square(column, :hole)
    if above == :left_half { next.squares[column + 1] = :needs_below }
    visit(next, 1, 0)
  }

  if above != :hole { visit(@with_square(column, :top(is_held_left, false)), 1, 1) }

  beside = @squares[column + 1]
  if tray.is_floor(row, column)
      and beside is not :top(_, _)
      and is_held_left
      and (above != :hole or beside != :hole) {
    visit(@with_square(column, :left_half).with_square(column + 1, :filled, true), 2, 1)
  }
}

// Sweeps a row of wall below the tray too, and the wall at the end of each row.
fn fewest_by_sweep(tray: Tray) -> Int? {
  stride = tray.width() + 1
  var ahead = List.filled(3, Counts())
  ahead[0][Front { squares: List.filled(stride + 1, Square.filled) }] = 0
  for at in 0..stride * (tray.height() + 1) {
    counts = replace(edit ahead[at % 3], Counts())
    for front, count in counts {
      front.each_step(tray, at / stride, at % stride + 1, (next, swept, added) => {
        edit least = ahead[(at + swept) % 3].get_or_insert(next, count + added)
        least = min(least, count + added)
      })
    }
  }

  ahead.flat_map(counts => counts.values()).filter(count => count > 0).min()
}

// What a search says of the fewest pieces has to be true after every round.
fn check_against_sweep(tray: Tray) {
  fewest = fewest_by_sweep(tray)
  var search = start(Puzzle { tray, stock: stock_of("I2") }, Goal.find(1))
  while not search.is_complete() {
    expect search.standing().fewest_possible <= (fewest else Int.max_value())
    search.run_round(2000)
  }

  expect search.jams().first()?.size == fewest
}

test "the search jams a rectangle with as few dominoes as a sweep does" {
  set_time_limit(120s)
  (width, height) = each((1, 1), (3, 3), (8, 8), (9, 9), (10, 10), (6, 20), (4, 32))
  check_against_sweep(Tray.rectangle(width, height))
}

test "the search jams a tray of any outline with as few dominoes as a sweep does" (seed: u32) {
  set_time_limit(120s)
  var rng = random.new(seed)
  (width, height) = (3 + rng.below(5), 5 + rng.below(6))
  check_against_sweep(Puzzle.invent(edit rng, width, height, 2).tray)
}

// The search takes too long for a test here, so test/search.sh expects the same number of it.
test "a sweep jams a 12x12 tray with 62 dominoes" {
  set_time_limit(120s)
  expect fewest_by_sweep(Tray.rectangle(12, 12)) == 62
}

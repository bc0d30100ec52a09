// A plain search, for trays that are too large to try every packing in. It has no bounds, memo,
// symmetry or bitmasks, and shares no code with the real one.
//
// It relies on two facts. Some piece of a jam rests against a wall above it. And if a group can
// slide in part of a jam, another of the jam's pieces covers a square that it would slide onto.
import random
import ./layout { Piece }
import ./model { Jam }
import ./samples { Puzzle }

// Squares are numbered in reading order, with a border of wall all around.
data Choice { piece: Piece, squares: List<Int>, kind: Size }

data Choices { all: List<Choice>, by_square: List<List<Size>>, steps: List<Int> }

// What a square may hold, other than the position of a piece in `placed`.
const wall = -2
const empty = -1

data Board {
  squares: List<Int>,
  placed: List<Size> = [],
  is_tried: List<Bool>,  // for each choice, whether all the jams that have it are listed already
  remaining: List<Int>,  // of each kind
  most_pieces: Int,
  is_exact: Bool,  // it lists every jam of just that many pieces, and not the emptiest
  work_left: Int,
  best: List<Jam> = [],
}

// Returns the emptiest jams with no more than so many pieces, or none if that takes too much work.
pub fn emptiest(puzzle: Puzzle, most_pieces: Int, work: Int = Int.max_value()) -> List<Jam>? {
  list_jams(puzzle, most_pieces, false, work)
}

// Returns all the jams of exactly so many pieces, or none if that takes too much work.
pub fn every_jam_of(puzzle: Puzzle, piece_count: Int, work: Int = Int.max_value()) -> List<Jam>? {
  list_jams(puzzle, piece_count, true, work)
}

fn list_jams(puzzle: Puzzle, most_pieces: Int, is_exact: Bool, work: Int) -> List<Jam>? {
  Puzzle { tray, stock } = puzzle
  stride = tray.width() + 2
  squares = List.filled_by(stride * (tray.height() + 2), i => {
    if tray.is_floor(i / stride - 1, i % stride - 1) { empty } else { wall }
  })

  var all = List<Choice>(), by_square = squares.map(_ => List<Size>()), openings = List<Size>()
  for kind in 0..stock.kinds.size {
    for piece in model.placings(tray, stock.kinds[kind].poses) {
      covered = piece.squares.map(it => (it.row + 1) * stride + it.column + 1)
      for square in covered { by_square[square].push(all.size) }
      if covered.any(square => squares[square - stride] == wall) { openings.push(all.size) }
      all.push(Choice { piece, squares: covered, kind })
    }
  }

  var board = Board {
    squares,
    is_tried: all.map(_ => false),
    remaining: stock.kinds.map(kind => kind.limit else Int.max_value()),
    most_pieces,
    is_exact,
    work_left: work,
  }

  steps = [-stride, stride, -1, 1]
  board.try_each(Choices { all, by_square, steps }, openings)
  if board.work_left < 0 { none } else { board.best }
}

fn Board.try_each(edit self, choices: Choices, ways: [Size]) {
  var tried = List<Size>()
  for way in ways {
    choice = choices.all[way]
    if @work_left < 0 or not @allows(choices, way) { continue }

    for square in choice.squares { @squares[square] = @placed.size }
    @placed.push(way)
    @remaining[choice.kind] -= 1
    @explore(choices)
    @remaining[choice.kind] += 1
    @placed.truncate(@placed.size - 1)
    for square in choice.squares { @squares[square] = empty }

    @is_tried[way] = true
    tried.push(way)
  }

  for way in tried { @is_tried[way] = false }
}

fn Board.allows(edit self, choices: Choices, way: Size) -> Bool {
  @work_left -= 1
  choice = choices.all[way]
  not @is_tried[way]
    and @remaining[choice.kind] > 0
    and choice.squares.all(square => @squares[square] == empty)
}

// Branches on the free group that has the fewest ways to be stopped.
fn Board.explore(edit self, choices: Choices) {
  var fewest: List<Size>? = none
  for first in reverse 0..@placed.size {
    for step in choices.steps {
      front = @front_of_group(choices, first, step) else continue
      if @placed.size >= @most_pieces { return }

      var ways = List<Size>()
      for square in front {
        for way in choices.by_square[square] {
          if @allows(choices, way) { ways.push(way) }
        }
      }

      if ways.is_empty() { return }
      if ways.size < (fewest?.size else Int.max_value()) { fewest = ways }
    }
  }

  if fewest is some(ways) {
    @try_each(choices, ways)
  } else if @is_exact and @placed.size < @most_pieces {
    @try_each(choices, List.filled_by(choices.all.size, way => way))
  } else if @is_exact {
    @work_left -= 20 * @placed.size
    @best.push(@placed.map(way => choices.all[way].piece))
  } else {
    model.keep_if_emptiest(edit @best, @placed.map(way => choices.all[way].piece))
    @most_pieces = min(@most_pieces, @placed.size)
  }
}

// Pushes a piece, with all those that it pushes in turn. Returns the empty squares that they'd
// slide onto, or none if one of them would hit a wall.
fn Board.front_of_group(edit self, choices: Choices, first: Int, step: Int) -> List<Int>? {
  var group: List<Int> = [first], front = List<Int>(), done = 0
  while group.get(done) is some(member) {
    @work_left -= 3
    for square in choices.all[@placed[member]].squares {
      ahead = @squares[square + step]
      if ahead == wall { return none }
      if ahead == empty { front.push(square + step) } else { group.push_unique(ahead) }
    }

    done += 1
  }

  front
}

test "the plain search finds the same emptiest jams as trying every packing" (seed: u32) {
  set_time_limit(120s)
  puzzle = Puzzle.sample(seed, 4, 3)
  found = emptiest(puzzle, 99) else panic("there's no limit on its work")
  expect found.map(jam => model.outline(puzzle.tray, jam)).sorted()
    == model.by_every_packing(puzzle).map(jam => model.outline(puzzle.tray, jam)).sorted()
}

test "the plain search matches trying every packing, for any exact number of pieces" (seed: u32) {
  set_time_limit(120s)
  (puzzle, piece_count) = (Puzzle.sample(seed, 4, 3), each(1..=5))
  found = every_jam_of(puzzle, piece_count) else panic("there's no limit on its work")
  expected = model.every_jam_of(puzzle, piece_count)
  expect found.map(jam => model.outline(puzzle.tray, jam)).sorted()
    == expected.map(jam => model.outline(puzzle.tray, jam)).sorted()
}

test "the plain search matches trying every packing in engraved trays" (seed: u32) {
  set_time_limit(120s)
  var rng = random.new(seed)
  (puzzle, piece_count) = (Puzzle.sample(seed, 4, 3).engraved(edit rng), each(1..=5))
  found = every_jam_of(puzzle, piece_count) else panic("there's no limit on its work")
  expected = model.every_jam_of(puzzle, piece_count)
  expect found.map(jam => model.outline(puzzle.tray, jam)).sorted()
    == expected.map(jam => model.outline(puzzle.tray, jam)).sorted()
}

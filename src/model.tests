// Slow, obvious answers for the search's tests to compare with. They share no code with the search.
import ./goal { PieceCount }
import ./grid { Direction, Square, Tray }
import ./layout { Layout, Piece }
import ./referee
import ./samples { Puzzle }
import ./shape { Pose, Turn }
import ./stock { Kind }

pub type Jam = List<Piece>

// Less is emptier.
pub fn score(jam: [Piece]) -> (Int, Int) { (jam.size, jam.sum(piece => piece.squares.size)) }

// Adds a jam to those that tie for the emptiest, unless it's fuller than they are.
pub fn keep_if_emptiest(edit best: List<Jam>, jam: [Piece]) {
  if best.first() is some(first) and score(jam) < score(first) { best.clear() }
  if best.first_items(1).all(first => score(first) == score(jam)) { best.push(jam) }
}

fn engraving(tray: Tray) -> List<Square> {
  tray.floor().filter(it => tray.rows[it.row][it.column] == :engraved)
}

// Lists the ways to put one of these poses on the floor, and leave the engraving showing.
pub fn placings(tray: Tray, poses: [Pose]) -> List<Piece> {
  engraved = Set.of(engraving(tray))
  var pieces = List<Piece>()
  for pose in poses {
    for top in 0..tray.height() {
      for left in 0..tray.width() {
        squares = pose.squares.map(it => Square { row: top + it.row, column: left + it.column })
        if squares.all(it => tray.is_floor(it.row, it.column) and not engraved.has(it)) {
          pieces.push(Piece { squares })
        }
      }
    }
  }

  pieces
}

// Returns all the emptiest jams, by asking the referee about every packing.
pub fn by_every_packing(puzzle: Puzzle) -> List<Jam> { packings(puzzle, none) }

// Returns all the jams of exactly so many pieces, in the same way.
pub fn every_jam_of(puzzle: Puzzle, piece_count: Int) -> List<Jam> { packings(puzzle, piece_count) }

pub fn emptiest_of(jams: [Jam]) -> List<Jam> {
  var best = List<Jam>()
  for jam in jams { keep_if_emptiest(edit best, jam) }
  best
}

fn packings(puzzle: Puzzle, piece_count: Int?) -> List<Jam> {
  var pieces = List<Piece>(), best = List<Jam>()
  choices = puzzle.stock.kinds.flat_map(kind => placings(puzzle.tray, kind.poses))
  pack(puzzle, piece_count, choices, edit pieces, edit best)
  best
}

fn pack(
  puzzle: Puzzle,
  piece_count: Int?,
  choices: [Piece],
  edit pieces: List<Piece>,
  edit best: List<Jam>,
) {
  layout = Layout.of(puzzle.tray, pieces) else panic("each choice is on empty floor")
  if puzzle.stock.shortage(pieces) is not none { return }
  if referee.judge(layout) == :jammed {
    if piece_count is none { keep_if_emptiest(edit best, pieces) }
    if piece_count == pieces.size { best.push(pieces) }
  }

  for i, piece in choices {
    if (piece_count else best.first()?.size) is some(most) and pieces.size >= most { return }
    if piece.squares.any(it => layout.owner(it.row, it.column) is not none) { continue }
    pieces.push(piece)
    pack(puzzle, piece_count, choices[i + 1..], edit pieces, edit best)
    pieces.truncate(pieces.size - 1)
  }
}

// Moves a group one step for real, and says whether it has a piece and the layout still fits.
pub fn still_fits(layout: Layout, members: [Bool], direction: Direction) -> Bool {
  var pieces = copy layout.pieces
  for i, edit piece in pieces {
    if not members[i] { continue }
    for edit square in piece.squares {
      square.row = Size.of(square.row + direction.down_by) else return false
      square.column = Size.of(square.column + direction.right_by) else return false
    }
  }

  members.has(true) and Layout.of(layout.tray, pieces) is not none
}

// The rows and columns of each of some pieces, in an order that doesn't depend on how they're
// listed.
pub type Outline = List<List<(Int, Int)>>

// Turns the tray with the pieces in it, and moves its floor to the top left corner.
pub fn outline(tray: Tray, pieces: [Piece], turn: Turn = :unturned) -> Outline {
  (width, height) = (tray.width(), tray.height())
  corner = grid.corner(tray.floor().map(it => turn.apply(it, width, height)))
  turned = pieces.map(piece => piece.squares.map(it => turn.apply(it, width, height)))
  turned
    .map(squares => squares.map(it => (it.row - corner.row, it.column - corner.column)).sorted())
    .sorted()
}

// Lists the turns that leave both the tray and the stock as they were.
pub fn symmetries(tray: Tray, kinds: [Kind]) -> List<Turn> {
  unturned = turned_puzzle(tray, kinds, :unturned)
  Turn.all.filter(turn => turned_puzzle(tray, kinds, turn) == unturned)
}

// Returns the floor and its engraving, and every way to put in one piece, with how many there are
// of its shape.
fn turned_puzzle(tray: Tray, kinds: [Kind], turn: Turn) -> (Outline, Set<(Outline, Int?)>) {
  var supplies = Set<(Outline, Int?)>()
  for kind in kinds {
    pieces = placings(tray, kind.poses)
    if kind.limit != 0 and not pieces.is_empty() {
      supplies.add((outline(tray, pieces, turn), kind.limit))
    }
  }

  (
    outline(tray, [Piece { squares: tray.floor() }, Piece { squares: engraving(tray) }], turn),
    supplies,
  )
}

// Expects each of the emptiest jams to be a turn of exactly one of those that were found.
pub fn expect_each_once(puzzle: Puzzle, found: [Jam], emptiest: [Jam]) {
  turns = symmetries(puzzle.tray, puzzle.stock.kinds)
  covered = found.flat_map(jam => Set.of(turns.map(it => outline(puzzle.tray, jam, it))).keys())
  expect covered.sorted() == emptiest.map(jam => outline(puzzle.tray, jam)).sorted()
}

// Expects as many of these ties to have been found as there was room for.
pub fn expect_some_of(ties: [Jam], found: [Jam], capacity: Int) {
  expect found.size == min(capacity, ties.size) and found.all(jam => ties.has(jam))
}

// Returns how many pieces a jam has of each of the stock's kinds.
pub fn set_of(puzzle: Puzzle, jam: [Piece]) -> List<Int> {
  puzzle.stock.kinds.map(kind => jam.count(piece => kind.matches(piece)))
}

// Sorts jams by their sets, and counts those of each that aren't turns of each other.
pub fn solutions(puzzle: Puzzle, jams: [Jam]) -> Map<List<Int>, Int> {
  var found = Map<List<Int>, Int>()
  for set, members in jams.group_by(jam => set_of(puzzle, jam)) {
    kinds = List.filled_by(set.size, i => Kind { ..puzzle.stock.kinds[i], limit: set[i] })
    turns = symmetries(puzzle.tray, kinds)
    found[set] =
      Set.of(members.filter_map(jam => turns.map(it => outline(puzzle.tray, jam, it)).min())).size
  }

  found
}

// Reads the last line that `find` prints as a user would, and expects it to be true. The scores are
// those of the jam that's drawn above it and of the emptiest that there is.
pub fn expect_true(conclusion: Str, drawn: (Int, Int)?, emptiest: (Int, Int)?) {
  if conclusion is "No jam is emptier."
      | "No jam has fewer pieces, or as few that cover fewer squares." {
    expect drawn is not none and drawn == emptiest
  } else if conclusion == "These pieces can't jam this tray." {
    expect emptiest is none
  } else if conclusion.starts_with("No jam has fewer pieces,") {
    expect drawn is not none and drawn?.0 == emptiest?.0
  } else {
    (_, some(count)) = conclusion.cut_text("at least ") else panic("an unknown conclusion")
    least = count.cut(' ').0.to_int() else panic("a bad count")
    expect least <= (emptiest?.0 else Int.max_value())
    expect conclusion.contains("before a jam was found") == (drawn is none)
  }
}

// The same for the last line of a count, which lists sets of so many pieces. Those in the finished
// list have `finished` pieces.
pub fn expect_true_of_count(conclusion: Str, listed: Int, finished: Int, piece_count: PieceCount) {
  warning = "Time ran out, so there may be more sets and solutions"
  doubt = "{warning}, or a jam of fewer pieces. It would take at least "
  if conclusion.strip_prefix(doubt) is some(rest) {
    least = rest.cut(' ').0.to_int() else panic("a bad count")
    expect piece_count is :fewest and least <= finished and least < listed
  } else {
    expect listed == finished
    expect conclusion == "{warning}."
      or conclusion == "That's every jam of {listed.with_noun("piece")}."
  }
}

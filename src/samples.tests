// Trays and stocks for other modules' tests.
import random
import ./catalog { Catalog, Placement }
import ./drawing { Drawing }
import ./gallery { Gallery }
import ./goal { Goal }
import ./grid { Direction, Square, Surface, Tray }
import ./layout { Piece }
import ./position { Position }
import ./regrow { Regrower }
import ./shape { Pose, Turn, Turning }
import ./stock { Stock }
import ./symmetry { Symmetry }

pub fn stock_of(shapes: Str, turning: Turning = :flip) -> Stock {
  var stock = Stock.new(turning)
  for word in shapes.words() { stock.add(word) }
  stock
}

// A square is true if it's floor.
pub fn tray_of(rows: [List<Bool>]) -> Tray {
  Tray { rows: rows.map(row => row.map(is_floor => if is_floor { Surface.bare } else { :wall })) }
}

pub fn drawn_tray(text: Str) -> Tray { Drawing.parse(text).layout.tray }

const sample_shapes: List<Text> = [
  "O1", "I2", "I3", "L3", "L4", "O4", "S4", "T4", "U5", "X5", "P5", "xxx/x.x/xxx",
]

pub data Puzzle { tray: Tray, stock: Stock }

pub fn Puzzle.rectangle(
  width: Size,
  height: Size,
  shapes: Str,
  turning: Turning = :flip,
) -> Puzzle {
  Puzzle { tray: Tray.rectangle(width, height), stock: stock_of(shapes, turning) }
}

pub fn Puzzle.drawn(text: Str, shapes: Str, turning: Turning = :flip) -> Puzzle {
  Puzzle { tray: drawn_tray(text), stock: stock_of(shapes, turning) }
}

// Makes up a puzzle with one to three shapes. Half of the trays have some walls inside.
pub fn Puzzle.sample(seed: u32, max_width: Size, max_height: Size) -> Puzzle {
  var rng = random.new(seed)
  (width, height) = (max_width - rng.below(3), max_height - rng.below(2))
  wall_chance = if rng.chance(0.5) { 0.0 } else { 0.15 }
  rows = List.filled_by(height, _ => List.filled_by(width, _ => not rng.chance(wall_chance)))
  var stock = Stock.new(if rng.chance(0.6) { :flip } else { Turning.all[rng.below(3)] })
  for _ in 0..=rng.below(3) {
    name = sample_shapes[rng.below(sample_shapes.size)]
    stock.add(if rng.chance(0.5) { "{name}" } else { "{name}:{rng.below(5)}" })
  }

  Puzzle { tray: tray_of(rows), stock }
}

// Makes up a puzzle whose shapes are grown at random, to between half of `shape_size` and all of
// it.
pub fn Puzzle.invent(edit rng: random.Rng, width: Size, height: Size, shape_size: Size) -> Puzzle {
  var stock = Stock.new(if rng.chance(0.6) { :flip } else { Turning.all[rng.below(3)] })
  for _ in 0..=rng.below(3) {
    pose = random_pose(edit rng, shape_size - rng.below(shape_size / 2 + 1))
    count = if rng.chance(0.6) { "" } else { ":{1 + rng.below(4)}" }
    stock.add(rows_of(pose) + count)
    if rng.chance(0.2) {
      stock.add(rows_of(pose.turned(Turn.all[rng.below(8)])) + count)
    }
  }

  Puzzle { tray: random_tray(edit rng, width, height), stock }
}

// Most squares are added to the last one, which makes long arms and hooks.
fn random_pose(edit rng: random.Rng, size: Size) -> Pose {
  var squares: List<Square> = [Square { row: size, column: size }]
  while squares.size < size {
    from = squares[if rng.chance(0.8) { squares.size - 1 } else { rng.below(squares.size) }]
    direction = Direction.all[rng.below(4)]
    squares.push_unique(Square {
      row: from.row + direction.down_by,
      column: from.column + direction.right_by,
    })
  }

  Pose.of(squares)
}

// Writes a shape as the user would.
pub fn rows_of(pose: Pose) -> Text {
  List
    .filled_by(pose.height(), row => {
      List
        .filled_by(pose.width(), column => {
          if pose.squares.has(Square { row, column }) { "x" } else { "." }
        })
        .join("")
    })
    .join("/")
}

type Outline = rectangle | cut_corners | diamond | pillars | mirrored_pillars | ragged

// Some of the trays have a margin of wall above them and to their left.
fn random_tray(edit rng: random.Rng, width: Size, height: Size) -> Tray {
  outline = if rng.chance(0.3) { :rectangle } else { Outline.all[rng.below(Outline.all.size)] }
  cut = 1 + rng.below(max(min(width, height) / 3, 1))
  pillars = List.filled_by(1 + rng.below(3), _ => (rng.below(height), rng.below(width)))
  var rows = List.filled_by(height, row => List.filled_by(width, column => {
    (down, across) = (min(row, height - 1 - row), min(column, width - 1 - column))
    match outline {
      :rectangle | :ragged => true
      :cut_corners => max(down, across) >= cut
      :diamond => down + across >= cut
      :pillars => not pillars.has((row, column))
      :mirrored_pillars => not pillars.any(it => (it.0 / 2, it.1 / 2) == (down, across))
    }
  }))

  if outline == :ragged {
    for edit row in rows { row.truncate(width - rng.below(cut + 1)) }
  }

  if not rng.chance(0.2) { return tray_of(rows) }
  margin = Margin {
    above: List.filled(rng.below(3), 0),
    left: rng.below(3),
    right: rows.map(_ => 0),
    below: [],
  }

  tray_of(margin.around(rows, false))
}

// Engraves a few squares of the floor, or now and then many. Each comes with its images under one
// turn, so the tray may keep all of its symmetries, some or none.
pub fn Puzzle.engraved(self, edit rng: random.Rng) -> Puzzle {
  var tray = copy @tray
  (floor, turn) = (@tray.floor(), Turn.all[rng.below(8)])
  for _ in 0..=rng.below(if rng.chance(0.8) { 2 } else { 1 + floor.size / 2 }) {
    var square = rng.choice(floor) else break
    while tray.is_bare(square.row, square.column) {
      tray.rows[square.row][square.column] = :engraved
      square = turn.apply(square, tray.width(), tray.height())
    }
  }

  Puzzle { ..self, tray }
}

// A search trims its tray, so a test of its turns or its bands has to do the same.
pub fn Puzzle.trimmed(self) -> Puzzle { Puzzle { ..self, tray: @tray.trimmed() } }

// Wall around a tray's rows. The lists say how many squares of it each row has.
pub data Margin { above: List<Size>, left: Size, right: List<Size>, below: List<Size> }

// Each side has up to so many squares, or none.
pub fn Margin.random(edit rng: random.Rng, height: Size, most: Size) -> Margin {
  sides = List.filled_by(4, _ => if rng.chance(0.5) { rng.below(most) } else { 0 })
  Margin {
    above: List.filled_by(sides[0], _ => rng.below(most)),
    left: sides[1],
    right: List.filled_by(height, _ => rng.below(sides[2] + 1)),
    below: List.filled_by(sides[3], _ => rng.below(most)),
  }
}

pub fn Margin.around<T: Copy>(self, rows: [List<T>], wall: T) -> List<List<T>> {
  middle = List.filled_by(rows.size, i => {
    List.filled(@left, wall) + rows[i] + List.filled(@right[i], wall)
  })

  @above.map(size => List.filled(size, wall)) + middle + @below.map(size => List.filled(size, wall))
}

// Grows a jam whose pieces are all joined together, by meeting needs in a random way.
pub fn random_jam(catalog: Catalog, edit rng: random.Rng) -> List<Placement>? {
  var position = Position.new(catalog), ways = copy catalog.openings
  loop {
    position.push(catalog, try rng.choice(ways))
    ways.clear()
    if position.branch(catalog, 1000, edit ways) is :jammed { return position.pieces }
  }
}

// Returns a sparse jam whose pieces are all joined together. Regrowers know nothing of the bounds,
// the bands or the memo, so this is a witness against all of them.
pub fn sparse_jam(puzzle: Puzzle, seed: Int, tests: Int) -> List<Piece>? {
  catalog = Catalog.new(puzzle.tray, puzzle.stock)
  var regrower = Regrower.new(catalog, seed), gallery = Gallery.new(Goal.find(1))
  _ = regrower.run(catalog, Symmetry.of(catalog, puzzle.stock), edit gallery, tests)
  pieces = (try gallery.jams.keys().first()).map(placement => catalog.piece(placement))
  joined = Set.of(grid.joined_groups(pieces.flat_map(piece => piece.squares))[0])
  pieces.filter(piece => joined.has(piece.squares[0]))
}

// Returns a stock of just these pieces, which leaves the bounds as little slack as they can have.
pub fn exact_stock(pieces: [Piece]) -> Stock {
  stock_of(pieces.map(piece => "{rows_of(Pose.of(piece.squares))}:1").join(" "), :fixed)
}

// Every way to put one piece in the tray, with the masks that the search needs for it.
//
// The tray is one long row of bits. Each of its rows is followed by a bit of wall, so a slide in
// any direction is a shift. A placement is a pose and an origin, which is the bit for the top left
// corner of the box around the pose. Its number is `origin << pose_bits | pose`, so moving a piece
// just shifts the set of placements that overlap it or block it. That lets a few stencils for each
// pose serve a tray of any size.
import parallel
import ./bits { Bits, Mask, Stencil }
import ./grid { Direction, Extent, Square, Tray }
import ./layout { Piece }
import ./shape { Pose }
import ./stock { Stock }
import ./supply { Supplies }

pub type Placement = Int

pub data Pattern {
  pose: Pose,
  kind: Size,
  width: Size,
  height: Size,
  body: Mask,
  fronts: List<Mask>,  // for each direction, the squares that the piece would slide onto
}

// The placements that overlap a piece, and for each direction, those that would block it.
pub data Neighbors { overlapping: Stencil, blocking: List<Stencil> }

type ShiftCount = Int where 0 <= it < 63

pub type Catalog {
  pub readonly tray: Tray,
  pub readonly width: Size,  // of the tray
  pub readonly height: Size,
  stride: Size,
  margin: Size,  // rows of wall above and below the tray, which keep every stencil in range
  pose_bits: ShiftCount,
  widest: Size,  // of the poses
  pub readonly walls: Bits,
  pub readonly patterns: List<Pattern>,
  neighbors: List<Neighbors>,  // indexed by a placement's low bits
  coverers: List<Stencil>,  // the placements that cover a bit, for each origin that shares a word
  pub readonly placements: Bits,
  pub readonly kind_stencils: List<Stencil>,  // the placements of each kind, in one period
  pub readonly supplies: Supplies = Supplies.empty(),
  pub readonly openings: List<Placement> = [],      // every jam has one of these
  pub readonly opening_direction: Direction = :up,  // in which they rest against a wall
  pub readonly most_pieces: Int = 0,                // of all kinds together
  pub readonly longest_stencil: Size = 0,           // in words
  pub readonly smallest_size: Size,                 // the fewest squares in a piece
}

pub fn Catalog.new(tray: Tray, stock: Stock) -> Catalog {
  (width, height) = (tray.width(), tray.height())
  stride = width + 1
  var patterns = List<Pattern>()
  for kind, shapes in stock.kinds {
    if shapes.limit == 0 { continue }
    for pose in shapes.poses {
      if pose.width() > width or pose.height() > height { continue }
      fronts = Direction.all.map(direction => Mask.of(front_offsets(pose, direction, stride)))
      patterns.push(Pattern {
        pose,
        kind,
        body: Mask.of(offsets(pose, stride)),
        fronts,
        width: pose.width(),
        height: pose.height(),
      })
    }
  }

  margin = (patterns.map(pattern => pattern.pose.height()).max() else 0) + 1
  bit_count = (height + 2 * margin) * stride + 128
  pose_bits = u64(max(patterns.size - 1, 0)).bit_width()
  var catalog = Catalog {
    tray,
    width,
    height,
    stride,
    margin,
    pose_bits,
    walls: Bits { words: List.filled(bit_count.ceil_div(64), u64.max_value()) },
    widest: patterns.map(pattern => pattern.width).max() else 0,
    smallest_size: patterns.map(pattern => pattern.pose.squares.size).min() else 0,
    neighbors: list_neighbors(patterns.map(pattern => pattern.pose), stride, pose_bits),
    coverers: list_coverers(patterns.map(pattern => offsets(pattern.pose, stride)), pose_bits),
    patterns,
    placements: Bits.new(bit_count << pose_bits),
    kind_stencils: stock.kinds.map(_ => Stencil { words: [] }),
  }

  catalog.longest_stencil = catalog.neighbors.map(it => it.overlapping.words.size).max() else 0
  tray.each_floor(square => catalog.walls.remove(catalog.bit_of(square)))
  catalog.list_placements()
  catalog.list_kind_stencils()
  catalog.count_supplies(stock)
  catalog.choose_openings()
  catalog
}

// A pose that would wrap around to the next row has to cross the wall between them, so it's left
// out like any other that meets a wall. So is one that meets an engraved square, though that isn't
// among the walls, since it stops nothing from sliding.
fn Catalog.list_placements(edit self) {
  var off_limits = copy @walls
  @tray.each_engraved(square => off_limits.add(@bit_of(square)))

  (first, end) = @tray_bits()
  for origin in first..end {
    for pose, pattern in @patterns {
      if not off_limits.meets(pattern.body, origin) {
        @placements.add((origin << @pose_bits) | pose)
      }
    }
  }
}

fn Catalog.list_kind_stencils(edit self) {
  for placement in 0..@period() {
    if @patterns.get(@pattern_index(placement)) is some(pattern) {
      @kind_stencils[pattern.kind].push(placement)
    }
  }
}

// Works out how many pieces could go in, once the placements are listed.
fn Catalog.count_supplies(edit self, stock: Stock) {
  // Laying all the periods over each other shows which patterns have a placement anywhere.
  var folded = Bits.new(@period())
  for index, word in @placements.words { folded.words[index & (folded.words.size - 1)] |= word }
  fitting = Set.of(folded.members().map(placement => @pattern(placement).kind))

  bare_size = @tray.bare_size()
  @supplies = Supplies.new(stock, bare_size, fitting)
  @most_pieces = min(@supplies.total(), bare_size / max(@smallest_size, 1))
}

// In a jam, some piece rests against a wall, or they could all slide together. That goes for each
// direction, so this chooses the one with the fewest such placements.
fn Catalog.choose_openings(edit self) {
  var choices = Direction.all.map(_ => List<Placement>())
  for index, word in @placements.words {
    bits.each_bit(index, word, placement => {
      for direction in Direction.all {
        if @is_blocked(placement, direction, @walls) { choices[Int(direction)].push(placement) }
      }
    })
  }

  fewest = choices.find_min_by(choice => choice.size) else panic("there are four directions")
  @opening_direction = Direction.all[fewest]
  @openings = choices[fewest]
}

pub fn offsets(pose: Pose, stride: Size) -> List<Int> {
  pose.squares.map(square => square.row * stride + square.column)
}

pub fn front_offsets(pose: Pose, direction: Direction, stride: Size) -> List<Int> {
  body = Set.of(offsets(pose, stride))
  step = direction.down_by * stride + direction.right_by
  body.keys().map(offset => offset + step).filter(offset => not body.has(offset))
}

// Stencils move by whole words. If several origins share a word, each needs stencils of its own.
fn list_neighbors(poses: [Pose], stride: Size, pose_bits: ShiftCount) -> List<Neighbors> {
  bodies = poses.map(pose => offsets(pose, stride))

  // A piece's neighbors have origins within this many bits of its own.
  reach = (bodies.flat_map(body => body).max() else 0) + stride
  coverers = coverer_mask(bodies, pose_bits)
  parallel.filled_by(max(1 << pose_bits, 64), placement => {
    i = placement & ((1 << pose_bits) - 1)
    if i >= poses.size {
      return Neighbors { overlapping: Stencil { words: [] }, blocking: [] }
    }

    shift = placement - i - (reach << pose_bits)
    overlapping = covering(bodies[i], coverers, pose_bits, reach)
    blocking = Direction.all.map(direction => {
      var set = covering(front_offsets(poses[i], direction, stride), coverers, pose_bits, reach)
      for k, edit word in set.words { word &= ~overlapping.words[k] }
      set.stencil(shift)
    })

    Neighbors { overlapping: overlapping.stencil(shift), blocking }
  })
}

fn list_coverers(bodies: [List<Int>], pose_bits: ShiftCount) -> List<Stencil> {
  reach = bodies.flat_map(body => body).max() else 0
  set = covering([0], coverer_mask(bodies, pose_bits), pose_bits, reach)
  List.filled_by(max(64 >> pose_bits, 1), origin => set.stencil((origin - reach) << pose_bits))
}

// Returns the placements that cover bit 0.
fn coverer_mask(bodies: [List<Int>], pose_bits: ShiftCount) -> Mask {
  var placements = List<Placement>()
  for pose, body in bodies {
    for offset in body { placements.push(pose - (offset << pose_bits)) }
  }

  Mask.of(placements)
}

// Returns the placements that cover any of the target bits, where the targets' origin is `reach`.
fn covering(targets: [Int], coverers: Mask, pose_bits: ShiftCount, reach: Int) -> Bits {
  var found = Bits.new(((2 * reach + 1) << pose_bits) + 64)
  for target in targets { found.add_all(coverers, (reach + target) << pose_bits) }
  found
}

fn Catalog.bit_of(self, square: Square) -> Int { (square.row + @margin) * @stride + square.column }

pub inline fn Catalog.origin(self, placement: Placement) -> Int { placement >> @pose_bits }

pub inline fn Catalog.pattern_index(self, placement: Placement) -> Int {
  placement & ((1 << @pose_bits) - 1)
}

pub inline fn Catalog.pattern(self, placement: Placement) -> read Pattern {
  @patterns[@pattern_index(placement)]
}

// The placements' patterns repeat after this many, which is a power of two and fills whole words.
pub fn Catalog.period(self) -> Size { @neighbors.size }

// Returns the kind of each piece, in order of kind.
pub fn Catalog.kinds_of(self, pieces: [Placement]) -> List<Size> {
  pieces.map(piece => @pattern(piece).kind).sorted()
}

pub inline fn Catalog.neighbors_of(self, placement: Placement) -> read Neighbors {
  @neighbors[placement & (@neighbors.size - 1)]
}

// Returns the first and last origins, some rows below a piece's own, of pieces that might touch it.
pub inline fn Catalog.origins_near(self, placement: Placement, rows_down: Int) -> (Int, Int) {
  below = @origin(placement) + rows_down * @stride
  (below - @widest, below + @pattern(placement).width)
}

// Returns the word that the indexes in a placement's stencils count from.
pub inline fn Catalog.base(self, placement: Placement) -> Int {
  (placement & ~(@neighbors.size - 1)) >> 6
}

// Would the piece hit anything on the board if it slid one step?
pub inline fn Catalog.is_blocked(
  self,
  placement: Placement,
  direction: Direction,
  board: Bits,
) -> Bool {
  board.meets(@pattern(placement).fronts[Int(direction)], @origin(placement))
}

// Puts the piece on the board, or takes it off.
pub inline fn Catalog.toggle(self, placement: Placement, edit board: Bits) {
  board.toggle(@pattern(placement).body, @origin(placement))
}

// Visits the members of a set that would block the piece without overlapping it. `among` returns
// the set's word at an index.
pub inline fn Catalog.each_blocker(
  self,
  placement: Placement,
  direction: Direction,
  among: fn(Int) -> u64,
  visit: fn(Placement),
) {
  base = @base(placement)
  for word in @neighbors_of(placement).blocking[Int(direction)].words {
    bits.each_bit(base + word.index, word.bits & among(base + word.index), visit)
  }
}

// Returns the first bit of the tray's rows, and the one after its last.
pub fn Catalog.tray_bits(self) -> (Int, Int) { (@margin * @stride, (@margin + @height) * @stride) }

// Visits the words of the set of placements that cover a bit of the floor.
pub inline fn Catalog.each_covering_word(self, bit: Int, visit: fn(Int, u64)) {
  base = @base(bit << @pose_bits)
  for word in @coverers[bit & (@coverers.size - 1)].words { visit(base + word.index, word.bits) }
}

// Returns the top left corner of the box around a piece.
pub fn Catalog.corner(self, placement: Placement) -> Square {
  origin = @origin(placement)
  Square { row: origin / @stride - @margin, column: origin % @stride }
}

pub inline fn Catalog.extent(self, placement: Placement) -> Extent {
  (Square { row, column }, pattern) = (@corner(placement), @pattern(placement))
  Extent { top: row, left: column, bottom: row + pattern.height, right: column + pattern.width }
}

pub fn Catalog.piece(self, placement: Placement) -> Piece {
  Square { row: top, column: left } = @corner(placement)
  squares = @pattern(placement).pose.squares
  Piece {
    squares: squares.map(square => Square { row: top + square.row, column: left + square.column }),
  }
}

// Returns the placement that covers exactly these squares of the floor, if there is one.
pub fn Catalog.placement_of(self, piece: Piece) -> Placement? {
  pose = Pose.of(piece.squares)
  index = try @patterns.find_where(pattern => pattern.pose == pose)
  @placement_at(grid.corner(piece.squares), index)
}

pub fn Catalog.placement_at(self, corner: Square, pattern_index: Int) -> Placement {
  (@bit_of(corner) << @pose_bits) | pattern_index
}

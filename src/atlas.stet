// The placements of a small tray, numbered without gaps so that any set of them fits in a few
// vectors. A placement with such a number is a *spot*. The numbers rise with the distance from the
// wall that the catalog's openings rest against.
import ./bits
import ./catalog { Catalog, Placement, front_offsets, offsets }
import ./grid { Direction, Extent }
import ./slabs { Sets, Slab, slab_bits }
import ./span { Leeway }
import ./supply { Supplies }

// Beyond these sizes, the catalog's stencils are quicker than whole sets.
pub const max_side = 32
pub const max_slabs = 48

// Up to this many slabs, it's worth keeping each spot's neighbors ready as sets.
pub const max_tabled_width = 2

// A mask of rows and columns has the rows in its low half. A line has the bit of the row or the
// column after it.
pub data Spot {
  lines: u64,   // that the piece crosses
  covers: u64,  // the rows and columns that it's in
  placement: u32,
  corner: u16,  // a position in `strips`
  pattern: u16,
  kind: u16,
  size: u16,
  walls: u8,  // a bit for each direction in which it rests against one
}

pub inline fn Spot.rests(self, direction: Int) -> Bool { (@walls >> direction) & 1 == 1 }

// A pattern's squares are in five lists: those in front of it in each direction, and its body.
const body = 4

// The part of the set of spots that cover one square that isn't all zeros.
data Strip { start: Size, first_slab: Size, size: Size }

// The set of the spots that cross so many lines each.
data LineGroup { line_count: Int, set: Int }

pub type Atlas {
  pub readonly width: Size,  // of a set, in slabs
  pub readonly spots: List<Spot>,
  pub readonly smallest_size: Size,
  pub readonly largest_size: Size,
  pub readonly supplies: Supplies,
  pub readonly sets: Sets = Sets {},
  strips: List<Strip> = [],  // for each square, with a border of wall all around
  offsets: List<List<Int>>,  // in `strips`, from a corner, for each pattern's five lists
  line_groups: List<LineGroup> = [],
  crossers: List<[Slab; 64]> = [],  // each slab of the spots that cross each line
  neighbor_table: Sets = Sets {},   // five sets for each spot, if the sets are narrow enough
}

// The sets begin with every spot, those against a wall in each direction, and those of each kind.
pub const every_spot = 0

pub inline fn against_wall(direction: Int, width: Int) -> Int { (1 + direction) * width }

pub inline fn of_kind(kind: Int, width: Int) -> Int { (5 + kind) * width }

// Returns the first five of those sets.
pub fn Atlas.empty_tray(self) -> [Slab] { @sets.slabs[..of_kind(0, @width)] }

// Returns none if the tray is too large, or has too many placements.
pub fn Atlas.of(catalog: Catalog) -> Atlas? {
  (columns, rows) = (catalog.width, catalog.height)
  count = catalog.placements.words.sum(word => word.count_ones())
  if max(columns, rows) > max_side or count > max_slabs * slab_bits { return none }
  if max(catalog.patterns.size, catalog.supplies.by_kind.size) > u16.max_value() { return none }

  stride = columns + 1
  var spots = catalog.placements.members().map(placement => spot_of(catalog, placement, stride))
  if catalog.opening_direction != :up {
    spots.sort_by_int(spot => gap_to_edge(spot.covers, Int(catalog.opening_direction)))
  }

  var atlas = Atlas {
    width: max(count.ceil_div(slab_bits), 1),
    spots,
    smallest_size: catalog.smallest_size,
    largest_size: catalog.patterns.map(pattern => pattern.pose.squares.size).max() else 0,
    supplies: catalog.supplies,
    offsets: catalog.patterns.flat_map(pattern => {
      fronts = Direction.all.map(it => front_offsets(pattern.pose, it, stride))
      fronts + [offsets(pattern.pose, stride)]
    }),
  }

  _ = atlas.sets.grow(of_kind(catalog.supplies.by_kind.size, atlas.width))
  for i, spot in copy atlas.spots {
    atlas.sets.add(every_spot, i)
    atlas.sets.add(of_kind(spot.kind, atlas.width), i)
    for direction in 0..4 {
      if spot.rests(direction) { atlas.sets.add(against_wall(direction, atlas.width), i) }
    }
  }

  atlas.list_crossers()
  atlas.list_strips((rows + 2) * stride + 1)
  if atlas.width <= max_tabled_width { atlas.list_neighbors() }
  atlas
}

fn spot_of(catalog: Catalog, placement: Placement, stride: Int) -> Spot {
  (box, pattern) = (catalog.extent(placement), catalog.pattern(placement))
  var walls: u8 = 0
  for direction in Direction.all {
    if catalog.is_blocked(placement, direction, catalog.walls) { walls |= u8(1) << Int(direction) }
  }

  Spot {
    lines: run(box.top + 1, box.bottom) | (run(box.left + 1, box.right) << 32),
    covers: run(box.top, box.bottom) | (run(box.left, box.right) << 32),
    placement: u32(placement),
    corner: u16((box.top + 1) * stride + box.left + 1),
    pattern: u16(catalog.pattern_index(placement)),
    kind: u16(pattern.kind),
    size: u16(pattern.pose.squares.size),
    walls,
  }
}

fn run(start: Int, end: Int) -> u64 { (u64(1) << end) - (u64(1) << start) }

// Returns the box around the rows and columns of a mask.
pub inline fn extent_of(covers: u64) -> Extent {
  (rows, columns) = (u32.wrap(covers), u32(covers >> 32))
  Extent {
    top: rows.trailing_zeros(),
    left: columns.trailing_zeros(),
    bottom: rows.bit_width(),
    right: columns.bit_width(),
  }
}

// Counts the rows or columns beyond a mask's, as far as the edge of the largest tray.
pub inline fn gap_to_edge(covers: u64, direction: Int) -> Int {
  half = u32.wrap(if direction < 2 { covers } else { covers >> 32 })
  if direction & 1 == 0 { half.trailing_zeros() } else { half.leading_zeros() }
}

fn Atlas.list_crossers(edit self) {
  @crossers = List.filled(@width, [[u64(0); 8]; 64])
  for i, spot in @spots {
    bits.each_bit(0, spot.lines, line => {
      @crossers[i / slab_bits][line][(i >> 6) & 7] |= u64(1) << (i & 63)
    })

    line_count = spot.lines.count_ones()
    set = @line_groups.first_where(it => it.line_count == line_count)?.set else {
      @line_groups.push(LineGroup { line_count, set: @sets.grow(@width) })
      @line_groups[@line_groups.size - 1].set
    }

    @sets.add(set, i)
  }
}

// Removes the spots that cross too many of the lines in a mask, or too few of the others. It only
// counts as far as four of the mask's lines, so it may leave in a long piece that crosses more.
pub inline fn Atlas.remove_wasteful(
  self,
  edit sets: Sets,
  set: Int,
  crossed: u64,
  leeway: Leeway,
  width: Int,
) {
  for i in 0..width {
    var kept = sets.slabs[set + i]
    if slabs.is_empty(kept) { continue }

    // These are the spots that cross at least one of the lines, at least two, and so on.
    var one = [u64(0); 8], two = [u64(0); 8], three = [u64(0); 8], four = [u64(0); 8]
    var left = crossed
    while left != 0 {
      crossers = @crossers[i][left.trailing_zeros() & 63]
      left &= left - 1
      four = slabs.either(four, slabs.both(three, crossers))
      three = slabs.either(three, slabs.both(two, crossers))
      two = slabs.either(two, slabs.both(one, crossers))
      one = slabs.either(one, crossers)
    }

    for group in @line_groups {
      spots = @sets.slabs[group.set + i]
      match leeway.most_old_lines(group.line_count) {
        0 => kept = slabs.without(kept, slabs.both(spots, one))
        1 => kept = slabs.without(kept, slabs.both(spots, two))
        2 => kept = slabs.without(kept, slabs.both(spots, three))
        3 => kept = slabs.without(kept, slabs.both(spots, four))
        most => if most < 0 { kept = slabs.without(kept, spots) }
      }
    }

    sets.slabs[set + i] = kept
  }
}

fn Atlas.list_strips(edit self, square_count: Size) {
  var firsts = List.filled(square_count, @width), ends = List.filled(square_count, 0)
  for i, spot in @spots {
    for offset in @offsets[5 * Int(spot.pattern) + body] {
      square = spot.corner + offset
      firsts[square] = min(firsts[square], i / slab_bits)
      ends[square] = i / slab_bits + 1
    }
  }

  @sets.slabs.reserve(List.filled_by(square_count, i => max(ends[i] - firsts[i], 0)).sum())
  for square, end in ends {
    first_slab = min(firsts[square], end)
    @strips.push(Strip { start: @sets.grow(end - first_slab), first_slab, size: end - first_slab })
  }

  for i, spot in @spots {
    for offset in @offsets[5 * Int(spot.pattern) + body] {
      strip = @strips[spot.corner + offset]
      @sets.add(strip.start - strip.first_slab, i)
    }
  }
}

fn Atlas.list_neighbors(edit self) {
  var table = Sets {}
  _ = table.grow(5 * @spots.size * @width)
  for spot in 0..@spots.size {
    overlapping = (5 * spot + body) * @width
    @gather(spot, body, edit table, overlapping)
    for direction in 0..4 {
      set = (5 * spot + direction) * @width
      @gather(spot, direction, edit table, set)
      for i in 0..@width {
        table.slabs[set + i] = slabs.without(table.slabs[set + i], table.slabs[overlapping + i])
      }
    }
  }

  @neighbor_table = table
}

// Visits the slabs of the spots that cover each square in one of a spot's five lists.
inline fn Atlas.each_slab(self, spot: Int, list: Int, visit: fn(Int, Slab)) {
  Spot { corner, pattern, .. } = @spots[spot]
  for offset in @offsets[5 * Int(pattern) + list] {
    strip = @strips[corner + offset]
    for i, slab in @sets.slabs[strip.start..strip.start + strip.size] {
      visit(strip.first_slab + i, slab)
    }
  }
}

inline fn Atlas.gather(self, spot: Int, list: Int, edit sets: Sets, set: Int) {
  @each_slab(spot, list, (i, slab) => sets.slabs[set + i] = slabs.either(sets.slabs[set + i], slab))
}

// Squares are numbered from 0, and some of them are wall.
pub inline fn Atlas.square_count(self) -> Size { @strips.size }

// Counts the members of a set that cover a square.
pub inline fn Atlas.count_covering(self, square: Int, sets: Sets, set: Int) -> Int {
  strip = @strips[square]
  var count = 0
  for i in 0..strip.size {
    common = slabs.both(@sets.slabs[strip.start + i], sets.slabs[set + strip.first_slab + i])
    if not slabs.is_empty(common) { count += slabs.size_of(common) }
  }

  count
}

// Makes a set of the spots that cover a square.
pub fn Atlas.list_covering(self, square: Int, edit sets: Sets, set: Int) {
  strip = @strips[square]
  sets.clear(set, @width)
  for i in 0..strip.size {
    sets.slabs[set + strip.first_slab + i] = @sets.slabs[strip.start + i]
  }
}

// Makes a set of the spots that would block this one. It may have some that overlap it too.
pub inline fn Atlas.list_blockers(
  self,
  spot: Int,
  direction: Int,
  edit sets: Sets,
  set: Int,
  width: Int,
) {
  if width <= max_tabled_width {
    row = (5 * spot + direction) * width
    for i in 0..width { sets.slabs[set + i] = @neighbor_table.slabs[row + i] }
  } else {
    sets.clear(set, width)
    @gather(spot, direction, edit sets, set)
  }
}

// Makes a set of the members of another that don't overlap a spot.
pub inline fn Atlas.list_clear_of(
  self,
  spot: Int,
  edit sets: Sets,
  set: Int,
  among: Int,
  width: Int,
) {
  if width <= max_tabled_width {
    row = (5 * spot + body) * width
    for i in 0..width {
      sets.slabs[set + i] = slabs.without(sets.slabs[among + i], @neighbor_table.slabs[row + i])
    }
  } else {
    sets.assign(set, among, width)
    @each_slab(
      spot,
      body,
      (i, slab) => sets.slabs[set + i] = slabs.without(sets.slabs[set + i], slab),
    )
  }
}

// Of the spots in one word of a set, returns those that no member of `among` could block in each
// direction, without overlapping them.
pub inline fn Atlas.unblocked(
  self,
  index: Int,
  word: u64,
  sets: Sets,
  among: Int,
  width: Int,
) -> [u64; 4] {
  require width <= max_tabled_width

  var up: u64 = 0, down: u64 = 0, left: u64 = 0, right: u64 = 0, rest = word
  while rest != 0 {
    bit = rest & (0 -% rest)
    row = 5 * (64 * index + rest.trailing_zeros()) * width
    rest ^= bit
    up |= if sets.meets(among, @neighbor_table, row, width) { 0 } else { bit }
    down |= if sets.meets(among, @neighbor_table, row + width, width) { 0 } else { bit }
    left |= if sets.meets(among, @neighbor_table, row + 2 * width, width) { 0 } else { bit }
    right |= if sets.meets(among, @neighbor_table, row + 3 * width, width) { 0 } else { bit }
  }

  [up, down, left, right]
}

// Tries every way to jam a tray of any size with some number of pieces, depth first. It goes on
// adding pieces to any jam that has fewer.
import ./catalog { Catalog, Placement }
import ./gallery { Gallery }
import ./goal { PieceCount, Score }
import ./pace { Stint }
import ./position { Position }
import ./span { Crossings, Quota }
import ./symmetry { Symmetry }

// The ways on from one position are ways[start..], and those in next..end are still to be tried.
data Frame {
  start: Size,
  next: Size,
  end: Size,
  own: Size = 0,  // the ways before this are another explorer's, and only have to be ruled out
  more: Placement? = none,  // where the next batch starts, if the ways are extensions
  is_joined: Bool = true,  // each way would touch the other pieces, as the quota assumes
}

// It keeps its own stack, so that it can stop at any point and go on later. There's a frame for the
// empty tray, and one for each piece in the position.
pub type Explorer {
  piece_limit: Int,
  is_crowded: Bool,  // it's after exactly that many pieces, and they'd cover much of the tray
  quota: Quota,
  position: Position,
  crossings: Crossings,
  ways: List<Placement>,
  frames: List<Frame>,
  pub readonly reached_limit: Bool = false,  // if not, more pieces wouldn't help
}

// It only offers the gallery jams that have as many pieces as the limit.
pub fn Explorer.new(
  catalog: Catalog,
  piece_limit: Int,
  is_crowded: Bool,
  take quota: Quota,
) -> Explorer {
  Explorer {
    piece_limit,
    is_crowded,
    quota,
    position: Position.new(catalog),
    crossings: Crossings.new(catalog.tray),
    frames: [Frame { start: 0, next: 0, end: catalog.openings.size }],
    ways: catalog.openings,
  }
}

pub fn Explorer.is_done(self) -> Bool { @frames.is_empty() }

// Works for one round, or until it's done. Returns how many shift-and-intersect tests it made.
pub fn Explorer.run(
  edit self,
  catalog: Catalog,
  symmetry: Symmetry,
  edit gallery: Gallery,
  round_size: Int,
) -> Int {
  before = @position.effort(catalog)
  stint = Stint.new(before, round_size)
  while not @is_done() and not stint.is_over(@position.effort(catalog)) {
    @step(catalog, symmetry, edit gallery)
  }

  @position.test_count() - before.tests
}

// Tries the last frame's next way. Unless that opens a new frame, it's ruled out.
inline fn Explorer.step(edit self, catalog: Catalog, symmetry: Symmetry, edit gallery: Gallery) {
  edit frame = @frames[@frames.size - 1]
  if frame.next == frame.end {
    @refill_or_close_frame(catalog, symmetry)
    return
  }

  (way, is_own, is_joined) = (@ways[frame.next], frame.next >= frame.own, frame.is_joined)
  frame.next += 1
  if not @position.allows(way) { return }
  if not (is_own and @push_within_quota(catalog, way, is_joined)) {
    @rule_out(catalog, symmetry, way)
  } else if not @open_frame(catalog, symmetry, edit gallery, is_joined) {
    @retreat(catalog, symmetry)
  }
}

// The last frame's ways have all been tried, though it may have another batch of extensions.
inline fn Explorer.refill_or_close_frame(edit self, catalog: Catalog, symmetry: Symmetry) {
  edit frame = @frames[@frames.size - 1]
  @ways.truncate(frame.start)
  if frame.more is some(from) {
    frame.more = @position.list_extensions(catalog, from, edit @ways)
    (frame.next, frame.own, frame.end) = (frame.start, frame.start, @ways.size)
    return
  }

  @frames.truncate(@frames.size - 1)
  if not @frames.is_empty() { @retreat(catalog, symmetry) }
}

// Returns how many more pieces the limit allows.
inline fn Explorer.spare(self) -> Int { @piece_limit - @position.pieces.size }

// Adds a piece, or returns false if the rest could no longer stretch across the tray.
inline fn Explorer.push_within_quota(
  edit self,
  catalog: Catalog,
  way: Placement,
  is_joined: Bool,
) -> Bool {
  box = catalog.extent(way)
  if is_joined and not @quota.allows(@crossings.reach_with(box), @spare() - 1) {
    @reached_limit = true
    return false
  }

  @position.push(catalog, way)
  @crossings.push(box)
  true
}

// Lists the ways on from the piece that was just added. Returns false if that needs no frame,
// because the position leads nowhere or is a whole jam, which goes to the gallery.
inline fn Explorer.open_frame(
  edit self,
  catalog: Catalog,
  symmetry: Symmetry,
  edit gallery: Gallery,
  is_joined: Bool,
) -> Bool {
  squares = @least_covered(catalog, gallery.goal.piece_count) else return false
  if not gallery.wants(Score { pieces: @piece_limit, squares }) { return false }

  (start, spare) = (@ways.size, @spare())
  outlook = @position.branch(catalog, spare, edit @ways)
  if outlook is :tight | :too_far { @reached_limit = true }
  if outlook is :dead_end | :too_far { return false }
  if outlook is :jammed and spare == 0 {
    gallery.reach(catalog, symmetry, @position.pieces)
    return false
  }

  if @is_crowded and @narrow_to_room(catalog, start, squares) {
    @frames.push(Frame { start, next: start, end: @ways.size, is_joined: false })
  } else if outlook is :jammed {
    @frames.push(Frame { start, next: start, end: start, more: 0, is_joined: false })
  } else {
    @frames.push(Frame { start, next: start, end: @ways.size, is_joined })
  }

  true
}

// Returns the fewest squares that the position could cover once it has all of its pieces, or none
// if the stock can't make up an exact number.
inline fn Explorer.least_covered(self, catalog: Catalog, piece_count: PieceCount) -> Int? {
  match piece_count {
    :fewest => @position.covered + @spare() * catalog.smallest_size
    :exactly(_) => @position.least_covered(catalog, @spare())
  }
}

// If the tray has no room to spare for so many squares in all, this replaces ways[start..] with
// the ways to cover its tightest square, or with none. Returns whether it did.
inline fn Explorer.narrow_to_room(edit self, catalog: Catalog, start: Size, squares: Int) -> Bool {
  space = @position.room_for(catalog, squares - @position.covered)
  if space is :some_to_spare { return false }

  @ways.truncate(start)
  if space is :just_enough(bit) { @position.list_covering(catalog, bit, edit @ways) }
  true
}

// Returns roughly how many words it takes to copy it.
pub fn Explorer.bulk(self) -> Int { @position.bulk() + @ways.size }

// Hands over half of the untried ways that are nearest the empty tray, since those are likely to be
// the most work. Returns none if that would leave it nothing to do.
pub fn Explorer.split(edit self, catalog: Catalog) -> Explorer? {
  depth = try @frames.find_where(frame => frame.next < frame.end)
  Frame { start, next, own, end, .. } = @frames[depth]
  untried = max(next, own)
  if depth == @frames.size - 1 and end - untried == 1 { return none }

  middle = (untried + end) / 2
  var other = copy self
  @frames[depth].end = middle
  @frames[depth].more = none

  while other.position.pieces.size > depth { _ = other.pop(catalog) }
  other.frames.truncate(depth + 1)
  for edit frame in other.frames[..depth] { frame.more = none }
  other.ways.truncate(@frames.get(depth + 1)?.start else @ways.size)

  // The way that's being tried hasn't been ruled out yet.
  other.frames[depth].next = max(next - 1, start)
  other.frames[depth].own = middle
  other
}

// Takes back the last piece, once every jam that has it has been tried.
fn Explorer.retreat(edit self, catalog: Catalog, symmetry: Symmetry) {
  way = @pop(catalog)
  @rule_out(catalog, symmetry, way)
}

fn Explorer.pop(edit self, catalog: Catalog) -> Placement {
  way = @position.pieces[@position.pieces.size - 1]
  @position.pop(catalog)
  @crossings.pop(catalog.extent(way))
  way
}

// Later branches leave out the ways before them, so no layout is reached twice. In the empty tray,
// every turn of a way can go too.
inline fn Explorer.rule_out(edit self, catalog: Catalog, symmetry: Symmetry, way: Placement) {
  if @position.pieces.is_empty() {
    for image in symmetry.images(catalog, way) { @position.forbid(image) }
  } else {
    @position.forbid(way)
  }
}

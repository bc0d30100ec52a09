// Grows a position into a jam by a beam search. It branches as the exhaustive search does, but at
// each number of pieces it keeps only the few layouts that seem to have the least left to do.
import random
import ./catalog { Catalog, Placement }
import ./goal { PieceCount, Score }
import ./grid { Extent }
import ./pace { Stint }
import ./position { Position }

// How many layouts to keep, and how to choose them. A layout's cost rises with its needs and with
// the separate ones among them, and falls as its new pieces stretch across the tray.
pub data Taste { width: Size, need_weight: Int, separate_weight: Int, span_weight: Int, noise: Int }

pub type Progress = growing | jammed | stuck

// The layouts form a tree, whose root is the position that the search started from.
data Node { parent: Size, piece: Placement }

const root = 0

// A layout in the beam. Its hash ignores the order of its pieces.
data Sprout { node: Size, hash: u64, extent: Extent }

// A sprout with one more piece.
data Shoot { parent: Size, piece: Placement, hash: u64, cost: Int }

// A jam with too few pieces goes on by its extensions. The scan for those starts at a random
// placement, and wraps around once.
data Scan { from: Placement, has_wrapped: Bool = false }

// How far a step has got with its sprout.
type Stage =
  | moving                  // the position to the sprout's layout
  | scanning(Scan)          // for its ways, if it's a jam with too few pieces
  | trying(next_way: Size)  // each of its ways, as a shoot

// A large tray has millions of openings, so the shoots are thinned out whenever there are this many
// to spare.
const spare_shoots = 65_536

pub type Beam {
  taste: Taste,
  piece_count: PieceCount,  // to come near
  worst: Score?,            // a jam whose `PieceCount.rank` is worse than this is ignored
  start_size: Size,
  nodes: List<Node> = [Node { parent: root, piece: 0 }],
  path: List<Size> = [root],  // the nodes that lead to the position as it is now
  depth: Size = 0,            // of the sprouts
  sprouts: List<Sprout> = [Sprout { node: root, hash: 0, extent: Extent.nowhere() }],
  expanded: Size = 0,  // how many of them have had their shoots listed
  shoots: List<Shoot> = [],
  ways: List<Placement> = [],
  stage: Stage = :moving,
}

// It starts from a position that has so many pieces.
pub fn Beam.new(start_size: Size, taste: Taste, piece_count: PieceCount, worst: Score?) -> Beam {
  Beam { taste, piece_count, worst, start_size }
}

// Lists the shoots of one sprout. If it has to pause first, the next step
// goes on from there. Only the beam may change the position between steps. Once the result is
// jammed, the position holds the jam.
pub fn Beam.step(
  edit self,
  catalog: Catalog,
  edit position: Position,
  edit rng: random.Rng,
  stint: Stint,
) -> Progress {
  loop {
    match @stage {
      :moving => {
        if not @move_to(catalog, edit position, @sprouts[@expanded].node, stint) { return :growing }
        @stage = @list_ways(catalog, edit position, edit rng) else return :jammed
      }
      :scanning(scan) => {
        if stint.must_pause(position.effort(catalog)) { return :growing }
        @stage = @scan_batch(catalog, edit position, scan)
      }
      :trying(next_way) => return @try_ways(catalog, edit position, edit rng, next_way, stint)
    }
  }
}

// Lists the ways on from the sprout, which the position holds. Returns the next stage, or none if
// the sprout is already a jam that the beam accepts.
fn Beam.list_ways(
  edit self,
  catalog: Catalog,
  edit position: Position,
  edit rng: random.Rng,
) -> Stage? {
  @ways.clear()
  if position.pieces.is_empty() {
    @ways.extend(catalog.openings)
  } else if position.branch(catalog, @spare(catalog, position), edit @ways) is :jammed {
    if @accepts(position) { return none }
    if @piece_count.wants_more_than(position.pieces.size) {
      return :scanning(Scan { from: rng.below(64 * catalog.placements.words.size) })
    }
  }

  :trying(0)
}

// Lists one batch of the position's extensions, and returns the next stage. The first batch that
// has any is enough.
fn Beam.scan_batch(edit self, catalog: Catalog, edit position: Position, scan: Scan) -> Stage {
  more = position.list_extensions(catalog, scan.from, edit @ways)
  if not @ways.is_empty() { return :trying(0) }
  if more is some(from) { return :scanning(Scan { ..scan, from }) }
  if scan.has_wrapped { :trying(0) } else { :scanning(Scan { from: 0, has_wrapped: true }) }
}

// Adds each of the sprout's ways in turn, and keeps those that could grow into a jam as shoots.
fn Beam.try_ways(
  edit self,
  catalog: Catalog,
  edit position: Position,
  edit rng: random.Rng,
  first_way: Size,
  stint: Stint,
) -> Progress {
  (spare, way_count) = (@spare(catalog, position), @ways.size)
  for i in first_way..way_count {
    if stint.must_pause(position.effort(catalog)) {
      @stage = :trying(i)
      return :growing
    }

    piece = @ways[i]
    position.push(catalog, piece)
    is_growing = match position.branch(catalog, spare - 1, edit @ways) {
      :jammed if @accepts(position) => return :jammed
      :jammed => @piece_count.wants_more_than(position.pieces.size)
      :open | :tight => true
      :dead_end | :too_far => false
    }

    if is_growing {
      @add_shoot(catalog, position, piece, rng.below(@taste.noise))
    }

    @ways.truncate(way_count)
    position.pop(catalog)
  }

  @finish_sprout(catalog)
}

// The position holds the sprout and this piece.
inline fn Beam.add_shoot(
  edit self,
  catalog: Catalog,
  position: Position,
  piece: Placement,
  noise: Int,
) {
  Sprout { hash, extent, .. } = @sprouts[@expanded]
  cost = @cost(position, extent.join(catalog.extent(piece))) + noise
  @shoots.push(Shoot { parent: @expanded, piece, hash: hash +% scramble(piece), cost })
  if @shoots.size >= @taste.width + spare_shoots { @keep_cheapest() }
}

fn Beam.finish_sprout(edit self, catalog: Catalog) -> Progress {
  @stage = :moving
  @expanded += 1
  if @expanded == @sprouts.size { @advance(catalog) }
  if @sprouts.is_empty() { :stuck } else { :growing }
}

fn Beam.spare(self, catalog: Catalog, position: Position) -> Int {
  @piece_limit(catalog) - position.pieces.size
}

// Returns the most pieces that a jam could have and be accepted.
fn Beam.piece_limit(self, catalog: Catalog) -> Int {
  worst = @worst else return catalog.most_pieces
  match @piece_count {
    :fewest => min(worst.pieces, catalog.most_pieces)
    :exactly(count) => count + min(worst.pieces, catalog.most_pieces - count)
  }
}

fn Beam.accepts(self, position: Position) -> Bool {
  worst = @worst else return true
  @piece_count.rank(Score { pieces: position.pieces.size, squares: position.covered }) <= worst
}

fn Beam.cost(self, position: Position, extent: Extent) -> Int {
  @taste.need_weight * position.need_count()
    + @taste.separate_weight * position.separate_count()
    - @taste.span_weight * extent.inner_lines()
}

// Neighbors in the beam tend to share most of their pieces, which stay where they are. Returns
// whether it got there before it had to pause.
fn Beam.move_to(
  edit self,
  catalog: Catalog,
  edit position: Position,
  target: Size,
  stint: Stint,
) -> Bool {
  var missing = List<Size>(), node = target
  while @path.get(@depth - missing.size) != node {
    missing.push(node)
    node = @nodes[node].parent
  }

  shared = @depth - missing.size
  @path.truncate(shared + 1)
  if not position.pop_to(catalog, @start_size + shared, stint) { return false }
  for next in reverse missing {
    if stint.must_pause(position.effort(catalog)) { return false }
    @path.push(next)
    position.push(catalog, @nodes[next].piece)
  }

  true
}

// Leaves as many different shoots as the beam is wide.
fn Beam.keep_cheapest(edit self) {
  @shoots.sort_by_int(shoot => shoot.cost)
  var chosen = List<Shoot>(), seen = Set<u64>()
  for shoot in @shoots {
    if chosen.size == @taste.width { break }
    if seen.add(shoot.hash) { chosen.push(shoot) }
  }

  @shoots.clear()
  @shoots.extend(chosen)
}

// Replaces the sprouts with the cheapest of their shoots.
fn Beam.advance(edit self, catalog: Catalog) {
  @keep_cheapest()
  @shoots.sort_by_int(shoot => shoot.parent)
  parents = replace(edit @sprouts, [])
  for shoot in @shoots {
    parent = parents[shoot.parent]
    extent = parent.extent.join(catalog.extent(shoot.piece))
    @sprouts.push(Sprout { node: @nodes.size, hash: shoot.hash, extent })
    @nodes.push(Node { parent: parent.node, piece: shoot.piece })
  }

  @depth += 1
  @expanded = 0
  @shoots.clear()
}

// The factor is 2^64 over the golden ratio.
fn scramble(piece: Placement) -> u64 {
  factor = u64(0x9e37_79b9_7f4a_7c15)
  mixed = u64(piece) *% factor
  (mixed *% factor) ^ mixed.mul_high(factor)
}

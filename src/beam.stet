// Grows a position into a jam by a beam search. It branches as the exhaustive search does, but at
// each number of pieces it keeps only the few layouts that seem to have the least left to do.
import random
import ./catalog { Catalog, Placement }
import ./gallery { Score }
import ./grid { Extent }
import ./position { Position }

// How many layouts to keep, and how to choose them. A layout's cost rises with its needs and with
// the separate ones among them, and falls as its new pieces stretch across the tray.
pub data Taste { width: Size, need_weight: Int, separate_weight: Int, span_weight: Int, noise: Int }

pub type Progress = growing | jammed | stuck

// The layouts form a tree, whose root is the position that the search started from.
data Node { parent: Size, piece: Placement }

const root = 0

// A layout in the beam. Its hash ignores the order of its pieces.
data Sprout { node: Size, hash: u64, extent: Extent }

// A sprout with one more piece.
data Shoot { parent: Size, piece: Placement, hash: u64, cost: Int }

pub type Beam {
  taste: Taste,
  target: Int,    // the number of pieces to come near, which is 0 for as few as possible
  worst: Score?,  // a jam that's worse than this, counted toward the target, is ignored
  start_size: Size,
  nodes: List<Node> = [Node { parent: root, piece: 0 }],
  path: List<Size> = [root],  // the nodes that lead to the position as it is now
  depth: Size = 0,            // of the sprouts
  sprouts: List<Sprout> = [Sprout { node: root, hash: 0, extent: Extent.nowhere() }],
  expanded: Size = 0,  // how many of them have had their shoots listed
  shoots: List<Shoot> = [],
  ways: List<Placement> = [],
}

pub fn Beam.new(position: Position, taste: Taste, target: Int, worst: Score?) -> Beam {
  Beam { taste, target, worst, start_size: position.pieces.size }
}

// Lists the shoots of one sprout. Only the beam may change the position between steps. Once the
// result is jammed, the position holds the jam.
pub fn Beam.step(
  edit self,
  catalog: Catalog,
  edit position: Position,
  edit rng: random.Rng,
) -> Progress {
  sprout = @sprouts[@expanded]
  @move_to(catalog, edit position, sprout.node)
  piece_limit =
    @target + min(@worst?.pieces else catalog.most_pieces, catalog.most_pieces - @target)
  spare = piece_limit - position.pieces.size
  @ways.clear()
  if position.pieces.is_empty() {
    @ways.extend(catalog.openings)
  } else if position.branch(catalog, spare, edit @ways) is :jammed {
    if @accepts(position) { return :jammed }
    @list_extensions(catalog, edit position, edit rng)
  }

  way_count = @ways.size
  for i in 0..way_count {
    piece = @ways[i]
    position.push(catalog, piece)
    is_growing = match position.branch(catalog, spare - 1, edit @ways) {
      :jammed if @accepts(position) => return :jammed
      :jammed => position.pieces.size < @target
      :open | :tight => true
      :dead_end | :too_far => false
    }

    if is_growing {
      @shoots.push(Shoot {
        parent: @expanded,
        piece,
        hash: sprout.hash +% scramble(piece),
        cost: @cost(position, sprout.extent.join(catalog.extent(piece))) + rng.below(@taste.noise),
      })
    }

    @ways.truncate(way_count)
    position.pop(catalog)
  }

  @expanded += 1
  if @expanded == @sprouts.size { @advance(catalog) }
  if @sprouts.is_empty() { :stuck } else { :growing }
}

// Lists some ways to go on from a jam that has too few pieces, from a random place in the tray.
fn Beam.list_extensions(
  edit self,
  catalog: Catalog,
  edit position: Position,
  edit rng: random.Rng,
) {
  if position.pieces.size >= @target { return }
  _ = position.list_extensions(catalog, rng.below(64 * catalog.placements.words.size), edit @ways)
  if @ways.is_empty() { _ = position.list_extensions(catalog, 0, edit @ways) }
}

fn Beam.accepts(self, position: Position) -> Bool {
  worst = @worst else return true
  Score { pieces: position.pieces.size, squares: position.covered }.toward(@target) <= worst
}

fn Beam.cost(self, position: Position, extent: Extent) -> Int {
  @taste.need_weight * position.need_count()
    + @taste.separate_weight * position.separate_count()
    - @taste.span_weight * extent.inner_lines()
}

// Neighbors in the beam tend to share most of their pieces, which stay where they are.
fn Beam.move_to(edit self, catalog: Catalog, edit position: Position, target: Size) {
  var missing = List<Size>(), node = target
  while @path.get(@depth - missing.size) != node {
    missing.push(node)
    node = @nodes[node].parent
  }

  shared = @depth - missing.size
  @path.truncate(shared + 1)
  while position.pieces.size > @start_size + shared { position.pop(catalog) }
  for next in reverse missing {
    @path.push(next)
    position.push(catalog, @nodes[next].piece)
  }
}

// Replaces the sprouts with the cheapest of their shoots.
fn Beam.advance(edit self, catalog: Catalog) {
  @shoots.sort_by_int(shoot => shoot.cost)
  var chosen = List<Shoot>(), seen = Set<u64>()
  for shoot in @shoots {
    if chosen.size == @taste.width { break }
    if seen.add(shoot.hash) { chosen.push(shoot) }
  }

  chosen.sort_by_int(shoot => shoot.parent)
  parents = replace(edit @sprouts, [])
  for shoot in chosen {
    parent = parents[shoot.parent]
    extent = parent.extent.join(catalog.extent(shoot.piece))
    @sprouts.push(Sprout { node: @nodes.size, hash: shoot.hash, extent })
    @nodes.push(Node { parent: parent.node, piece: shoot.piece })
  }

  @depth += 1
  @expanded = 0
  @shoots.clear()
}

// The factor is 2^64 over the golden ratio.
fn scramble(piece: Placement) -> u64 {
  factor = u64(0x9e37_79b9_7f4a_7c15)
  mixed = u64(piece) *% factor
  (mixed *% factor) ^ mixed.mul_high(factor)
}

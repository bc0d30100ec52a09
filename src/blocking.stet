// The graph of which piece blocks which in each direction, and the groups that it leaves free.
import ./bits { Bits }
import ./catalog { Catalog, Placement }
import ./grid { Direction }

// Pieces that can slide together.
pub data FreeGroup { direction: Direction, members: List<Placement> }

// An edge is in a linked list of those that leave one piece.
data Edge { to: Int, next: Int }

const no_edge = -1

// This keeps its lists between calls, so that building a graph doesn't allocate.
pub type Graph {
  pieces: List<Placement> = [],
  first_edges: List<[Int; 4]> = [],  // for each piece and direction, the pieces that block it
  edges: List<Edge> = [],
  board: Bits,  // empty between calls
  is_marked: List<Bool> = [],
  marked: List<Int> = [],
  pub readonly test_count: Int = 0,
}

pub fn Graph.new(catalog: Catalog) -> Graph {
  Graph { board: Bits.new(64 * catalog.walls.words.size) }
}

// Returns a group that can slide and has no smaller one inside it, or none if nothing can slide.
pub fn Graph.free_group(edit self, catalog: Catalog, pieces: [Placement]) -> FreeGroup? {
  @build(catalog, pieces)
  for direction in Direction.all {
    // A piece is held if a chain of blocks leads from it to a wall.
    @clear_marks()
    for i, piece in @pieces {
      if catalog.is_blocked(piece, direction, catalog.walls) {
        @is_marked[i] = true
        @marked.push(i)
      }
    }

    @test_count += @pieces.size
    @spread_marks(direction.opposite(), 0)
    if @marked.size < @pieces.size { return @smallest_group(direction) }
  }

  none
}

fn Graph.build(edit self, catalog: Catalog, pieces: [Placement]) {
  @pieces.clear()
  @pieces.extend(pieces)
  @pieces.sort()
  @edges.clear()
  @first_edges.clear()
  @first_edges.grow_to(pieces.size, [no_edge; 4])

  // Each piece is tested against the later ones that are near enough to touch it.
  for i in 0..@pieces.size {
    piece = @pieces[i]
    catalog.toggle(piece, edit @board)
    var j = i + 1
    for rows_down in 0..=catalog.pattern(piece).height {
      (first, last) = catalog.origins_near(piece, rows_down)
      j += @pieces[j..].partition_point(other => catalog.origin(other) < first)
      while j < @pieces.size and catalog.origin(@pieces[j]) <= last {
        @link(catalog, j, i)
        j += 1
      }
    }

    catalog.toggle(piece, edit @board)
  }
}

// Adds the edges between a piece and the one that's on the board.
fn Graph.link(edit self, catalog: Catalog, piece: Int, on_board: Int) {
  @test_count += 4
  for direction in Direction.all {
    if not catalog.is_blocked(@pieces[piece], direction, @board) { continue }
    @add_edge(piece, direction, on_board)
    @add_edge(on_board, direction.opposite(), piece)
  }
}

fn Graph.add_edge(edit self, from: Int, direction: Direction, to: Int) {
  @edges.push(Edge { to, next: @first_edges[from][Int(direction)] })
  @first_edges[from][Int(direction)] = @edges.size - 1
}

// The marked pieces are the held ones. Any other piece can slide with all those that it pushes, so
// in the smallest group, the members all push each other and nothing else. Such groups are found in
// two passes, since following each piece's pushes would take too long in a chain of thousands.
fn Graph.smallest_group(edit self, direction: Direction) -> FreeGroup {
  // These have the first piece of each such group, and none pushes an earlier one.
  is_held = copy @is_marked
  var starts = List<Int>()
  for piece in 0..@pieces.size {
    if @mark_from(piece, direction.opposite()) > 0 { starts.push(piece) }
  }

  // Those that push a later one aren't in such a group.
  @is_marked = is_held
  starts.reverse()
  starts.retain(piece => @mark_from(piece, direction.opposite()) > 0)

  @clear_marks()
  var members = List<Placement>()
  for start in reverse starts {
    size = @mark_from(start, direction)
    if members.is_empty() or size < members.size {
      members = @marked.last_items(size).map(i => @pieces[i])
    }
  }

  FreeGroup { direction, members }
}

// Unless a piece is marked, marks it and all that it would push. Returns how many are new.
fn Graph.mark_from(edit self, piece: Int, direction: Direction) -> Size {
  if @is_marked[piece] { return 0 }
  before = @marked.size
  @is_marked[piece] = true
  @marked.push(piece)
  @spread_marks(direction, before)
  @marked.size - before
}

fn Graph.clear_marks(edit self) {
  @marked.clear()
  @is_marked.clear()
  @is_marked.grow_to(@pieces.size, false)
}

// Marks every piece that the marked ones would push, from a position in their list on.
fn Graph.spread_marks(edit self, direction: Direction, first: Size) {
  var done = first
  while done < @marked.size {
    var at = @first_edges[@marked[done]][Int(direction)]
    while at != no_edge {
      edge = @edges[at]
      if not @is_marked[edge.to] {
        @is_marked[edge.to] = true
        @marked.push(edge.to)
      }

      at = edge.next
    }

    done += 1
  }
}

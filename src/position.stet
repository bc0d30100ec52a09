// A partly filled tray, which a search adds pieces to and takes them back from.
//
// A piece that nothing blocks in some direction has a *need*. Any jammed tray that grows from this
// one has a new piece in its way, so the search can branch on the *ways* to meet one need. When no
// single piece has a need, the blocking graph says whether a larger group does.
import ./bits { Bits, Stencil, Word }
import ./blocking { Graph }
import ./catalog { Catalog, Placement }
import ./grid { Direction }

data Need { piece: Placement, direction: Direction }

// Where the lists ended before a piece was added.
data Checkpoint { needs_start: Size, trail_size: Size }

pub type Outlook =
  | jammed
  | open      // there are ways to go on
  | dead_end  // some group can never be stopped
  | too_far   // it would take more pieces than were allowed

pub type Position {
  pub readonly pieces: List<Placement> = [],
  pub readonly covered: Int = 0,  // squares
  board: Bits,                    // the walls and the pieces
  allowed: Bits,                  // the placements that may still be added
  remaining: List<Int>,           // of each kind
  trail: List<Word> = [],         // earlier values of the words of `allowed`
  needs: List<Need> = [],         // each earlier position's, and then this one's
  needs_start: Size = 0,
  checkpoints: List<Checkpoint> = [],
  graph: Graph,
  front_tests: Int = 0,
}

pub fn Position.new(catalog: Catalog) -> Position {
  Position {
    board: catalog.walls,
    allowed: catalog.placements,
    remaining: catalog.supplies.map(supply => supply.count),
    graph: Graph.new(catalog),
  }
}

// Returns how many shift-and-intersect tests have been made.
pub fn Position.test_count(self) -> Int { @front_tests + @graph.test_count }

pub fn Position.allows(self, placement: Placement) -> Bool { @allowed.has(placement) }

// Adds a piece, which has to be allowed.
pub fn Position.push(edit self, catalog: Catalog, piece: Placement) {
  require @allowed.has(piece)

  pattern = catalog.pattern(piece)
  @checkpoints.push(Checkpoint { needs_start: @needs_start, trail_size: @trail.size })
  @pieces.push(piece)
  @covered += pattern.pose.squares.size
  catalog.toggle(piece, edit @board)

  inherited_end = @needs.size
  for i in @needs_start..inherited_end {
    need = @needs[i]
    if not catalog.is_blocked(need.piece, need.direction, @board) { @needs.push(need) }
  }

  for direction in Direction.all {
    if not catalog.is_blocked(piece, direction, @board) { @needs.push(Need { piece, direction }) }
  }

  @front_tests += inherited_end - @needs_start + 4
  @needs_start = inherited_end

  @forbid_all(catalog.neighbors_of(piece).overlapping, catalog.base(piece))
  @remaining[pattern.kind] -= 1
  if @remaining[pattern.kind] == 0 { @forbid_all(catalog.supplies[pattern.kind].placements, 0) }
}

// Takes back the last piece, and allows all that has been forbidden since it was added.
pub fn Position.pop(edit self, catalog: Catalog) {
  piece = @pieces.pop() else panic("there's no piece to take back")
  checkpoint = @checkpoints.pop() else panic("each piece has a checkpoint")
  pattern = catalog.pattern(piece)
  @covered -= pattern.pose.squares.size
  @remaining[pattern.kind] += 1
  catalog.toggle(piece, edit @board)
  @needs.truncate(@needs_start)
  @needs_start = checkpoint.needs_start
  for word in reverse @trail[checkpoint.trail_size..] { @allowed.words[word.index] = word.bits }
  @trail.truncate(checkpoint.trail_size)
}

// Rules out a placement for as long as the last piece stays.
pub fn Position.forbid(edit self, placement: Placement) {
  @trail.push(Word { index: placement >> 6, bits: @allowed.words[placement >> 6] })
  @allowed.remove(placement)
}

inline fn Position.forbid_all(edit self, stencil: Stencil, base: Int) {
  for word in stencil.words {
    index = base + word.index
    before = @allowed.words[index]
    @trail.push(Word { index, bits: before })
    @allowed.words[index] = before & ~word.bits
  }
}

// Looks for a way to jam the tray with at most `spare` more pieces. If the outlook is open, this
// appends to `ways`, and every such jam has one of the placements that it appends.
pub fn Position.branch(
  edit self,
  catalog: Catalog,
  spare: Int,
  edit ways: List<Placement>,
) -> Outlook {
  require not @pieces.is_empty()

  if @needs_start == @needs.size { return @branch_on_group(catalog, spare, edit ways) }
  if spare == 0 { return :too_far }

  var tightest = @needs[@needs_start], fewest = Int.max_value()
  for need in @needs[@needs_start..] {
    count = @count_ways(catalog, need)
    if count == 0 { return :dead_end }
    if count < fewest { (tightest, fewest) = (need, count) }
  }

  catalog.each_blocker(tightest.piece, tightest.direction, @allowed, way => ways.push(way))
  :open
}

inline fn Position.count_ways(self, catalog: Catalog, need: Need) -> Int {
  base = catalog.base(need.piece)
  var count = 0
  for word in catalog.neighbors_of(need.piece).blocking[Int(need.direction)].words {
    count += (word.bits & @allowed.words[base + word.index]).count_ones()
  }

  count
}

// A new piece stops a group if it blocks any member.
fn Position.branch_on_group(
  edit self,
  catalog: Catalog,
  spare: Int,
  edit ways: List<Placement>,
) -> Outlook {
  group = @graph.free_group(catalog, @pieces) else return :jammed
  if spare == 0 { return :too_far }

  var found = List<Placement>()
  for member in group.members {
    catalog.each_blocker(member, group.direction, @allowed, way => found.push(way))
  }

  found.sort()
  found.dedup()
  ways.extend(found)
  if found.is_empty() { :dead_end } else { :open }
}

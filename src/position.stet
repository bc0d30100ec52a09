// A partly filled tray, which a search adds pieces to and takes them back from.
//
// A piece that nothing blocks in some direction has a *need*. Any jammed tray that grows from this
// one has a new piece in its way, so the search can branch on the *ways* to meet one need. When no
// single piece has a need, the blocking graph says whether a larger group does.
import ./bits { Bits, Stencil, Word }
import ./blocking { Graph }
import ./catalog { Catalog, Placement }
import ./grid { Direction }
import ./pace { Effort, Stint }
import ./room { Room }

data Need { piece: Placement, direction: Direction }

// A need, and the number of ways to meet it.
data Ranked { need: Need, count: Int }

// A need that a piece has met, and where it was in the list.
data Met { need: Need, index: Size }

// Where the lists ended before a piece's own items were added.
data Checkpoint { needs_size: Size, met_size: Size, trail_size: Size }

pub type Outlook =
  | jammed
  | open      // there are ways to go on
  | tight     // there are, but placements that would take too many pieces are now forbidden
  | dead_end  // some group can never be stopped
  | too_far   // it would take more pieces than were allowed

// A large tray has too many extensions to list them all at every depth.
const extension_batch = 64

pub type Position {
  pub readonly pieces: List<Placement> = [],
  pub readonly covered: Int = 0,  // squares
  board: Bits,                    // the walls and the pieces
  allowed: Bits,                  // the placements that may still be added, if they're in stock
  sold_out: Bits,                 // those that aren't, for one of the catalog's periods
  sold_out_kinds: Int = 0,        // while it's 0, the hot loops needn't read `sold_out`
  remaining: List<Int>,           // of each kind
  trail: List<Word> = [],         // earlier values of the words of `allowed`
  needs: List<Need> = [],
  met: List<Met> = [],
  checkpoints: List<Checkpoint> = [],
  graph: Graph,
  front_tests: Int = 0,
  other_words: Int = 0,                     // that it has visited without making a test
  pub readonly culprit: Placement? = none,  // what couldn't be stopped at the last dead end

  // These are scratch space for `branch`, which leaves `claimed` empty.
  ranked: List<Ranked> = [],
  separate: List<Need> = [],
  claimed: Bits,
}

pub fn Position.new(catalog: Catalog) -> Position {
  Position {
    board: catalog.walls,
    allowed: catalog.placements,
    sold_out: Bits.new(catalog.period()),
    remaining: catalog.supplies.by_kind.map(supply => supply.count),
    graph: Graph.new(catalog),
    claimed: Bits.new(64 * catalog.placements.words.size),
  }
}

// Returns how many shift-and-intersect tests have been made.
pub fn Position.test_count(self) -> Int { @front_tests + @graph.test_count }

pub inline fn Position.effort(self, catalog: Catalog) -> Effort {
  Effort.of(@test_count(), catalog.longest_stencil, @other_words)
}

// Returns roughly how many words it takes to copy it.
pub fn Position.bulk(self) -> Int { 2 * (@allowed.words.size + @trail.size) + 16 * @pieces.size }

pub fn Position.need_count(self) -> Int { @needs.size }

// Returns how many more pieces the last `branch` found that a jam would take, at the least.
pub fn Position.separate_count(self) -> Int {
  if @need_count() == 0 { 1 } else { @separate.size }
}

pub inline fn Position.allows(self, placement: Placement) -> Bool {
  (@open_word(placement >> 6) >> (placement & 63)) & 1 == 1
}

// Returns a word of the placements that are both allowed and in stock.
inline fn Position.open_word(self, index: Int) -> u64 {
  if @sold_out_kinds == 0 { return @allowed.words[index] }
  @allowed.words[index] & ~@sold_out.words[index & (@sold_out.words.size - 1)]
}

// Returns the fewest squares that would be covered with so many more pieces from the stock.
pub fn Position.least_covered(self, catalog: Catalog, extra: Int) -> Int? {
  @covered + try catalog.supplies.least_squares_left(extra, supply => @remaining[supply.kind])
}

// Says whether the allowed placements could cover so many more squares.
pub simd fn Position.room_for(edit self, catalog: Catalog, squares: Int) -> Room {
  (first, end) = catalog.tray_bits()
  @front_tests += (end - first) / 4
  room.measure(squares, first, end, bit => {
    if @board.has(bit) { return 0 }
    var count = 0
    catalog.each_covering_word(
      bit,
      (index, mask) => count += (mask & @open_word(index)).count_ones(),
    )
    count
  })
}

// Appends the allowed placements that cover a bit of the floor.
pub fn Position.list_covering(self, catalog: Catalog, bit: Int, edit ways: List<Placement>) {
  catalog.each_covering_word(bit, (index, mask) => {
    bits.each_bit(index, mask & @open_word(index), way => ways.push(way))
  })
}

// Adds a piece, which has to be allowed.
pub simd fn Position.push(edit self, catalog: Catalog, piece: Placement) {
  require @allows(piece)

  pattern = catalog.pattern(piece)
  @pieces.push(piece)
  @covered += pattern.pose.squares.size
  catalog.toggle(piece, edit @board)

  @front_tests += @needs.size + 4
  met_size = @met.size
  var kept = 0
  for index in 0..@needs.size {
    need = @needs[index]
    if catalog.is_blocked(need.piece, need.direction, @board) {
      @met.push(Met { need, index })
    } else {
      @needs[kept] = need
      kept += 1
    }
  }

  @needs.truncate(kept)
  @checkpoints.push(Checkpoint { needs_size: kept, met_size, trail_size: @trail.size })
  for direction in Direction.all {
    if not catalog.is_blocked(piece, direction, @board) { @needs.push(Need { piece, direction }) }
  }

  @forbid_all(catalog.neighbors_of(piece).overlapping, catalog.base(piece))
  @remaining[pattern.kind] -= 1
  if @remaining[pattern.kind] == 0 { @toggle_sold_out(catalog, pattern.kind, 1) }
}

fn Position.toggle_sold_out(edit self, catalog: Catalog, kind: Size, change: Int) {
  @sold_out_kinds += change
  for word in catalog.kind_stencils[kind].words { @sold_out.words[word.index] ^= word.bits }
}

// Takes back the last piece, and allows all that has been forbidden since it was added.
pub simd fn Position.pop(edit self, catalog: Catalog) {
  piece = @pieces.pop() else panic("there's no piece to take back")
  checkpoint = @checkpoints.pop() else panic("each piece has a checkpoint")
  pattern = catalog.pattern(piece)
  @covered -= pattern.pose.squares.size
  if @remaining[pattern.kind] == 0 { @toggle_sold_out(catalog, pattern.kind, -1) }
  @remaining[pattern.kind] += 1
  catalog.toggle(piece, edit @board)
  @other_words += @needs.size + @trail.size - checkpoint.trail_size
  @needs.truncate(checkpoint.needs_size)
  for met in @met[checkpoint.met_size..] { @needs.insert(met.index, met.need) }
  @met.truncate(checkpoint.met_size)
  for word in reverse @trail[checkpoint.trail_size..] { @allowed.words[word.index] = word.bits }
  @trail.truncate(checkpoint.trail_size)
}

// Takes back pieces until so many are left, and returns whether it did before it had to pause.
pub fn Position.pop_to(edit self, catalog: Catalog, size: Size, stint: Stint) -> Bool {
  while @pieces.size > size {
    if stint.must_pause(@effort(catalog)) { return false }
    @pop(catalog)
  }

  true
}

// Rules out a placement for as long as the last piece stays, or for good if there's none.
pub fn Position.forbid(edit self, placement: Placement) {
  if not @pieces.is_empty() {
    @trail.push(Word { index: placement >> 6, bits: @allowed.words[placement >> 6] })
  }

  @allowed.remove(placement)
  @other_words += pace.words_per_small_step
}

inline fn Position.forbid_all(edit self, stencil: Stencil, base: Int) {
  for word in stencil.words {
    index = base + word.index
    before = @allowed.words[index]
    @trail.push(Word { index, bits: before })
    @allowed.words[index] = before & ~word.bits
  }
}

// Looks for a way to jam the tray with at most `spare` more pieces. If the outlook is open or
// tight, this appends to `ways`, and every such jam has one of the placements that it appends.
pub simd fn Position.branch(
  edit self,
  catalog: Catalog,
  spare: Int,
  edit ways: List<Placement>,
) -> Outlook {
  require not @pieces.is_empty()

  if @needs.is_empty() { return @branch_on_group(catalog, spare, edit ways) }
  if spare == 0 { return :too_far }

  if not @rank_needs(catalog) { return :dead_end }

  separate = @claim_separate_needs(catalog, spare)
  if separate == spare { return @branch_with_none_to_spare(catalog, edit ways) }
  @clear_claims(catalog)
  if separate > spare { return :too_far }

  @list_ways(catalog, @ranked[0].need, edit ways)
  :open
}

inline fn Position.list_ways(self, catalog: Catalog, need: Need, edit ways: List<Placement>) {
  catalog.each_blocker(need.piece, need.direction, i => @open_word(i), way => ways.push(way))
}

// An *extension* of a jam is a piece that would rest against it or a wall, in the opening
// direction. Any larger jam that contains it has one, or else all the new pieces could slide
// together. This appends a batch of them, which may be empty, from a placement on, and returns
// where the next batch starts.
pub fn Position.list_extensions(
  edit self,
  catalog: Catalog,
  from: Placement,
  edit ways: List<Placement>,
) -> Placement? {
  (start, test_limit) = (ways.size, @front_tests + pace.max_extension_tests)
  for index in from >> 6..@allowed.words.size {
    if ways.size - start >= extension_batch or @front_tests >= test_limit { return 64 * index }
    @other_words += 1
    @front_tests += @open_word(index).count_ones()
    bits.each_bit(index, @open_word(index), way => {
      if catalog.is_blocked(way, catalog.opening_direction, @board) { ways.push(way) }
    })
  }

  none
}

// There are just enough pieces for the separate needs, so each of those gets exactly one, and no
// piece goes anywhere else. Most of a search's positions are like this, and most of their ways
// would have a need that none of the other pieces could meet. Those are dropped without being
// added.
inline fn Position.branch_with_none_to_spare(
  edit self,
  catalog: Catalog,
  edit ways: List<Placement>,
) -> Outlook {
  start = ways.size
  tightest = @separate[0]
  each_word(catalog, tightest, (index, mask) => @claimed.words[index] &= ~mask)
  @list_ways(catalog, tightest, edit ways)
  var end = start
  for i in start..ways.size {
    ways[end] = ways[i]
    end += Int(@could_be_held(catalog, ways[i]))
  }

  ways.truncate(end)

  if ways.size > start {
    for way in ways[start..] { @claimed.add(way) }
    @forbid_unclaimed()
  }

  @clear_claims(catalog)
  if ways.size > start { :tight } else { :too_far }
}

// Is the piece blocked in each direction already, or could a claimed placement block it?
inline fn Position.could_be_held(edit self, catalog: Catalog, piece: Placement) -> Bool {
  for direction in Direction.all {
    @front_tests += 1
    if catalog.is_blocked(piece, direction, @board) { continue }
    if @separate.size == 1 { return false }

    var found: u64 = 0
    each_word(
      catalog,
      Need { piece, direction },
      (index, mask) => found |= mask & @claimed.words[index],
    )
    if found == 0 { return false }
  }

  true
}

// Sorts the needs into `ranked`, with the fewest ways first. Returns false if one has none.
inline fn Position.rank_needs(edit self, catalog: Catalog) -> Bool {
  @ranked.clear()
  for need in @needs {
    var count = 0
    each_word(catalog, need, (index, mask) => count += (mask & @open_word(index)).count_ones())
    if count == 0 {
      @culprit = need.piece
      return false
    }

    var at = @ranked.size
    @ranked.push(Ranked { need, count })
    while at > 0 and @ranked[at - 1].count > count {
      @ranked[at] = @ranked[at - 1]
      at -= 1
    }

    @ranked[at] = Ranked { need, count }
  }

  true
}

// Needs that share no way take a piece each. This picks such needs greedily, marks their ways in
// `claimed`, and returns how many it picked. It stops once that's over the limit.
inline fn Position.claim_separate_needs(edit self, catalog: Catalog, limit: Int) -> Int {
  @separate.clear()
  for i in 0..@ranked.size {
    need = @ranked[i].need
    var shared: u64 = 0
    each_word(catalog, need, (index, mask) => shared |= mask & @claimed.words[index])
    if shared != 0 { continue }
    if @separate.size == limit { return limit + 1 }

    each_word(catalog, need, (index, mask) => @claimed.words[index] |= mask & @open_word(index))
    @separate.push(need)
  }

  @separate.size
}

inline fn Position.clear_claims(edit self, catalog: Catalog) {
  for need in @separate {
    each_word(catalog, need, (index, _) => @claimed.words[index] = 0)
  }
}

fn Position.forbid_unclaimed(edit self) {
  @other_words += @allowed.words.size
  for index, edit word in @allowed.words {
    if word == @claimed.words[index] { continue }
    @trail.push(Word { index, bits: word })
    word = @claimed.words[index]
  }
}

// Visits the words of the set of placements that would meet a need.
inline fn each_word(catalog: Catalog, need: Need, visit: fn(Int, u64)) {
  base = catalog.base(need.piece)
  for word in catalog.neighbors_of(need.piece).blocking[Int(need.direction)].words {
    visit(base + word.index, word.bits)
  }
}

// A new piece stops a group if it blocks any member.
fn Position.branch_on_group(
  edit self,
  catalog: Catalog,
  spare: Int,
  edit ways: List<Placement>,
) -> Outlook {
  group = @graph.free_group(catalog, @pieces) else return :jammed
  if spare == 0 { return :too_far }

  var found = List<Placement>()
  for member in group.members {
    @list_ways(catalog, Need { piece: member, direction: group.direction }, edit found)
  }

  if found.is_empty() {
    @culprit = group.members[0]
    return :dead_end
  }

  found.sort()
  found.dedup()
  ways.extend(found)
  :open
}

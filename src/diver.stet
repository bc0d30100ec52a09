// Tries every way to jam a small tray within some cost, depth first.
//
// It branches as an Explorer does, on the ways to stop a group that's still free, but it keeps the
// blocking graph as sets of spots and brings it up to date with each piece. For each direction, a
// *need* is a group that only block each other. It has its *ways*, which are the spots that would
// block it, and its *dependents*, which it would block. A spot that a wall or any other piece would
// block is *safe*, since meeting the needs will stop that piece too. The one exception is a long
// loop of pieces that lean on each other, so a layout with no needs is only *settled*, and the
// caller has to look for such a loop in the whole graph.
import arrays
import cpu/simd512
import ./atlas { Atlas, Spot, against_wall, gap_to_edge, max_slabs, max_tabled_width, of_kind }
import ./gallery { Score }
import ./memo { Digest, Fingerprint, Memo }
import ./slabs { Sets, Slab }
import ./span { Leeway, Lines, Quota, Reach }

// A score as one number. A piece costs more than all the squares of a small tray.
pub type Cost = Int

const piece_shift = 16

pub fn cost_of(score: Score) -> Cost { (score.pieces << piece_shift) + score.squares }

// The most that this many pieces can cost.
pub fn cost_limit(pieces: Int) -> Cost { ((pieces + 1) << piece_shift) - 1 }

// Returns how many more pieces a budget allows.
inline fn spare_in(atlas: Atlas, budget: Cost) -> Int {
  pieces = budget >> piece_shift
  pieces - Int(pieces * atlas.smallest_size > budget - (pieces << piece_shift))
}

// Returns one number for all the budgets that allow any choice of their spare pieces.
inline fn rounded(atlas: Atlas, budget: Cost) -> Cost {
  spare = spare_in(atlas, budget)
  if budget >= spare * ((1 << piece_shift) + atlas.largest_size) {
    cost_limit(spare)
  } else {
    budget
  }
}

// A set of spots along a wall, which holds at least `count` of any jam's pieces. It has those that
// rest against the wall, and those whose `gap_to_edge` is less than `gap`.
pub data Band { set: Int, gap: Int, count: Int }

// What a dive has to find, apart from its cost.
pub data Rules {
  quota: Quota?,                               // none if it's too generous to be worth following
  opening_images: List<List<Int>> = [],        // by spot, the turns of each opening
  bands: List<List<Band>> = [[], [], [], []],  // for each direction, from the thinnest
  band_sets: Sets = Sets {},
}

// Each depth has these sets: what's allowed, then for each direction what's safe, and the ways and
// dependents of the last piece's need, if it has one.
const safe_sets = 1
const ways_sets = 5
const dependents_sets = 9
const sets_per_depth = 13

// Four sets of scratch space come before those.
const claimed = 0
const first_depth = 4

inline fn allowed_at(depth: Int, width: Int) -> Int {
  (first_depth + depth * sets_per_depth) * width
}

data Need {
  ways: Int,  // a set, of which only the allowed spots count
  direction: Int,
  count: Int,
}

inline fn Need.dependents(self, width: Int) -> Int { @ways + (dependents_sets - ways_sets) * width }

// Sums over the pieces of a layout. The masks are those of a Spot.
data Tally {
  cost: Cost = 0,
  lines: u64 = 0,
  covers: u64 = 0,
  spent: Lines = Lines {},
  walls: u8 = 0,
  scarce: u64 = 0,  // a salt for each piece of a kind that can run out
}

inline fn lines_in(mask: u64) -> Lines {
  Lines { upright: (mask >> 32).count_ones(), level: u32.wrap(mask).count_ones() }
}

inline fn Tally.plus(self, atlas: Atlas, spot: Spot) -> Tally {
  lines = lines_in(spot.lines)
  Tally {
    cost: @cost + (1 << piece_shift) + Int(spot.size),
    lines: @lines | spot.lines,
    covers: @covers | spot.covers,
    spent: Lines { upright: @spent.upright + lines.upright, level: @spent.level + lines.level },
    walls: @walls | spot.walls,
    scarce: @scarce +% if atlas.scarce_counts[spot.kind] is none { 0 } else { salt_of(spot.kind) },
  }
}

inline fn Tally.reach(self) -> Reach {
  Reach { extent: atlas.extent_of(@covers), crossed: lines_in(@lines), spent: @spent }
}

// A layout. Its needs are needs[needs_start..needs_end], the ways on from it are ways[start..], and
// those in next..end are still to be tried.
data Frame {
  spot: Int,  // of its last piece
  tally: Tally,
  needs_start: Int,
  needs_end: Int,
  start: Int,
  next: Int,
  end: Int,
  key: Fingerprint? = none,  // if the memo is to be told when all of its ways have failed
  earlier_cutoffs: Int = 0,
  cheapest: Cost = Int.max_value(),  // of the settled layouts that have been reached from it
}

// What the memo is told about a dead end.
const any_budget = u32.max_value()

type Outcome = pruned | opened | settled

// It keeps its own stack, so that it can stop at any point and go on later. There's a frame for the
// empty tray, and one for each piece.
pub type Diver {
  pub bound: Cost = 0,  // the most that a jam may cost
  pub readonly test_count: Int = 0,
  pub readonly cutoff_count: Int = 0,  // how often the bound has kept it from trying something
  pub recent: Memo = Memo.new(),       // what it has learned, until that's moved to the shared memo
  frames: List<Frame> = [],
  needs: List<Need> = [],
  ways: List<Int> = [],
  sets: Sets = Sets {},
  separate: List<Int> = [],  // scratch space, for the ways of needs that share none
}

pub fn Diver.new() -> Diver { Diver {} }

pub fn Diver.is_done(self) -> Bool { @frames.is_empty() }

pub fn Diver.stop(edit self) { @frames.clear() }

// Begins with no pieces, and tries the spots against one wall. `empty` has the set of those that
// are allowed, and then those that are safe in each direction. If the other walls count, a layout
// has to reach them too.
pub fn Diver.start(edit self, atlas: Atlas, empty: [Slab], wall: Int, other_walls_count: Bool) {
  width = atlas.width
  @needs.clear()
  @ways.clear()
  @frames.clear()
  @make_room(0, width)
  root = allowed_at(0, width)
  @sets.slabs[root..root + 5 * width].copy_from(empty)
  @sets.each_common(root, root, width, way => {
    if atlas.spots[way].rests(wall) { @ways.push(way) }
  })

  @frames.push(Frame {
    spot: -1,
    tally: Tally { walls: if other_walls_count { 0 } else { 15 } },
    needs_start: 0,
    needs_end: 0,
    start: 0,
    next: 0,
    end: @ways.size,
  })
}

inline fn Diver.make_room(edit self, depth: Int, width: Int) {
  end = allowed_at(depth + 1, width)
  if @sets.slabs.size < end { _ = @sets.grow(end - @sets.slabs.size) }
}

// Returns the spots of the layout that it has stopped at.
pub fn Diver.spots(self) -> List<Int> { @frames[1..].map(frame => frame.spot) }

pub fn Diver.cost(self) -> Cost { @frames[@frames.size - 1].tally.cost }

// Goes on until it's done, or its count of tests reaches the limit, or it has a settled layout.
// Returns whether it has. That layout is left as a dead end, unless the caller finds a free group.
pub fn Diver.run(edit self, atlas: Atlas, rules: Rules, memo: Memo, test_limit: Int) -> Bool {
  match atlas.width {
    1 => @run_narrow(atlas, rules, memo, test_limit)
    2 => @run_double(atlas, rules, memo, test_limit)
    else => @run_wide(atlas, rules, memo, test_limit)
  }
}

simd fn Diver.run_narrow(
  edit self,
  atlas: Atlas,
  rules: Rules,
  memo: Memo,
  test_limit: Int,
) -> Bool {
  simd512.enable()
  @dive(atlas, rules, memo, test_limit, 1)
}

simd fn Diver.run_double(
  edit self,
  atlas: Atlas,
  rules: Rules,
  memo: Memo,
  test_limit: Int,
) -> Bool {
  simd512.enable()
  @dive(atlas, rules, memo, test_limit, 2)
}

simd fn Diver.run_wide(edit self, atlas: Atlas, rules: Rules, memo: Memo, test_limit: Int) -> Bool {
  require atlas.width > max_tabled_width

  simd512.enable()
  @dive(atlas, rules, memo, test_limit, atlas.width)
}

inline fn Diver.dive(
  edit self,
  atlas: Atlas,
  rules: Rules,
  memo: Memo,
  test_limit: Int,
  width: Int,
) -> Bool {
  while not @frames.is_empty() and @test_count < test_limit {
    depth = @frames.size - 1
    edit frame = @frames[depth]
    if frame.next == frame.end {
      @close_frame(atlas)
      continue
    }

    way = @ways[frame.next]
    frame.next += 1
    if not @sets.has(allowed_at(depth, width), way) { continue }

    outcome = @try_way(atlas, rules, memo, depth, way, width)
    @rule_out(rules, depth, way, width)
    if outcome is :settled { return true }
  }

  false
}

inline fn Diver.close_frame(edit self, atlas: Atlas) {
  frame = @frames.pop() else panic("there's no frame to close")
  @ways.truncate(frame.start)
  if edit @frames.last() is some(parent) { parent.cheapest = min(parent.cheapest, frame.cheapest) }

  key = frame.key else return
  budget = min(@bound, frame.cheapest - 1) - frame.tally.cost
  if @cutoff_count == frame.earlier_cutoffs and frame.cheapest == Int.max_value() {
    @recent.record(key, any_budget)
  } else if budget > 0 {
    @recent.record(key, u32(rounded(atlas, budget)))
  }
}

inline fn Diver.cut_off(edit self) -> Outcome {
  @cutoff_count += 1
  :pruned
}

// Later branches leave out the ways before them, so no layout is reached twice. In the empty tray,
// every turn of a way can go too.
inline fn Diver.rule_out(edit self, rules: Rules, depth: Int, way: Int, width: Int) {
  @sets.remove(allowed_at(depth, width), way)
  if depth == 0 and rules.opening_images.get(way) is some(images) {
    for image in images { @sets.remove(allowed_at(0, width), image) }
  }
}

// Adds a piece to the layout at a depth. Unless that's pruned, it gets a frame.
inline fn Diver.try_way(
  edit self,
  atlas: Atlas,
  rules: Rules,
  memo: Memo,
  depth: Int,
  way: Int,
  width: Int,
) -> Outcome {
  @test_count += 1
  tally = @frames[depth].tally.plus(atlas, atlas.spots[way])
  budget = @bound - tally.cost
  spare = spare_in(atlas, budget)
  if spare < 0 { return @cut_off() }

  var leeway = Leeway {}
  if rules.quota is some(quota) {
    leeway =
      quota.leeway(tally.reach(), spare, budget - (spare << piece_shift)) else return @cut_off()
  }

  @make_room(depth + 1, width)
  allowed = allowed_at(depth + 1, width)
  start = @frames[depth].needs_end
  unheld = @carry_needs(atlas, depth, way, width) else return :pruned
  is_settled = @needs.size == start
  if not is_settled {
    if spare == 0 { return @cut_off() }
    if leeway.is_tight() {
      @cutoff_count += 1
      @test_count += tally.lines.count_ones()
      atlas.remove_wasteful(edit @sets, allowed, tally.lines, leeway, width)
      if not @recount(start, allowed, width) { return :pruned }
    }

    if not @narrow_to_spare(rules, tally, spare, start, allowed, width) { return :pruned }
  }

  @carry_safe_sets(atlas, depth, way, unheld, width)
  first_way = @ways.size
  var key: Fingerprint? = none
  if not is_settled {
    if width <= max_tabled_width and @drop_loose_ways(atlas, start, allowed, width) {
      if not @recount(start, allowed, width) { return :pruned }
      if not @narrow_to_spare(rules, tally, spare, start, allowed, width) { return :pruned }
    }

    if spare > 1 {
      found = @fingerprint(rules, tally, start, allowed, width)
      failed = max(@recent.failed_budget(found), memo.failed_budget(found))
      if failed == any_budget { return :pruned }
      if failed >= rounded(atlas, budget) { return @cut_off() }
      key = found
    }

    @list_ways(atlas, @choose_need(atlas, start, allowed, width), allowed, tally.lines, width)
  }

  @frames.push(Frame {
    spot: way,
    tally,
    needs_start: start,
    needs_end: @needs.size,
    start: first_way,
    next: first_way,
    end: @ways.size,
    key,
    earlier_cutoffs: @cutoff_count,
    cheapest: if is_settled { tally.cost } else { Int.max_value() },
  })

  if is_settled { :settled } else { :opened }
}

// Works out what's allowed and needed after a piece is added. Returns a bit for each direction in
// which that piece has a need, or none if some need has no ways left.
inline fn Diver.carry_needs(edit self, atlas: Atlas, depth: Int, way: Int, width: Int) -> Int? {
  Frame { needs_start, needs_end, .. } = @frames[depth]
  (before, allowed) = (allowed_at(depth, width), allowed_at(depth + 1, width))
  atlas.list_clear_of(way, edit @sets, allowed, before, width)
  kind = atlas.spots[way].kind
  if atlas.scarce_counts[kind] is some(count) {
    if @frames[1..].count(frame => atlas.spots[frame.spot].kind == kind) + 1 == count {
      @sets.remove_all(allowed, atlas.sets, of_kind(kind, width), width)
    }
  }

  var held = 0, hooked = 0
  for direction in 0..4 {
    held |= Int(@sets.has(before + (safe_sets + direction) * width, way)) << direction
  }

  @test_count += 4 + 2 * (needs_end - needs_start)
  @needs.truncate(needs_end)
  for i in needs_start..needs_end {
    need = @needs[i]
    leans = Int(@sets.has(need.dependents(width), way)) << (need.direction & 3)
    if @sets.has(need.ways, way) {
      hooked |= leans
      continue
    }

    held |= leans
    count = @sets.count_common(need.ways, allowed, width)
    if count == 0 { return none }
    @needs.push(Need { ..need, count })
  }

  unheld = ~held & 15
  var left = unheld
  while left != 0 {
    direction = u64(left).trailing_zeros() & 3
    left &= left - 1
    ways = allowed + (ways_sets + direction) * width
    atlas.list_blockers(way, direction, edit @sets, ways, width)

    // The piece joins each group that it both stops and leans on.
    if (hooked >> direction) & 1 == 1 {
      for need in @needs[needs_start..needs_end] {
        if need.direction == direction and @sets.has(need.dependents(width), way) {
          @sets.add_all(ways, need.ways, width)
        }
      }
    }

    count = @sets.count_common(ways, allowed, width)
    if count == 0 { return none }
    @needs.push(Need { ways, direction, count })
  }

  unheld
}

// Finishes the job of `carry_needs`, with the sets that most layouts are pruned without.
inline fn Diver.carry_safe_sets(
  edit self,
  atlas: Atlas,
  depth: Int,
  way: Int,
  unheld: Int,
  width: Int,
) {
  (before, allowed) = (allowed_at(depth, width), allowed_at(depth + 1, width))
  for direction in 0..4 {
    safe = allowed + (safe_sets + direction) * width
    dependents = allowed + (dependents_sets + direction) * width
    atlas.list_blockers(way, direction ^ 1, edit @sets, dependents, width)
    @sets.assign(safe, before + (safe_sets + direction) * width, width)
    if (unheld >> direction) & 1 == 0 { @sets.add_all(safe, dependents, width) }
  }

  Frame { needs_start, needs_end, .. } = @frames[depth]
  for need in @needs[needs_start..needs_end] {
    if not @sets.has(need.ways, way) { continue }
    is_joined = (unheld >> (need.direction & 3)) & 1 == 1 and @sets.has(need.dependents(width), way)
    target = if is_joined { dependents_sets } else { safe_sets }
    @sets.add_all(allowed + (target + need.direction) * width, need.dependents(width), width)
  }
}

// Returns false if a need has no ways.
inline fn Diver.recount(edit self, start: Int, allowed: Int, width: Int) -> Bool {
  @test_count += @needs.size - start
  for edit need in @needs[start..] {
    need.count = @sets.count_common(need.ways, allowed, width)
    if need.count == 0 { return false }
  }

  true
}

// Forbids the ways that nothing could block in some direction. Returns whether there were any.
inline fn Diver.drop_loose_ways(
  edit self,
  atlas: Atlas,
  start: Int,
  allowed: Int,
  width: Int,
) -> Bool {
  // The scratch sets get the ways that aren't held yet in each direction.
  for i in 0..width {
    var ways = [u64(0); 8]
    for direction in 0..4 {
      @sets.slabs[direction * width + i] =
        @sets.slabs[allowed + (safe_sets + direction) * width + i]
    }

    for need in @needs[start..] {
      ways = slabs.either(ways, @sets.slabs[need.ways + i])
      held = need.direction * width + i
      @sets.slabs[held] = slabs.either(@sets.slabs[held], @sets.slabs[need.dependents(width) + i])
    }

    for direction in 0..4 {
      @sets.slabs[direction * width + i] = slabs.without(ways, @sets.slabs[direction * width + i])
    }
  }

  var dropped: u64 = 0
  for i in 0..width {
    var suspects = @sets.slabs[i]
    for direction in 1..4 {
      suspects = slabs.either(suspects, @sets.slabs[direction * width + i])
    }

    suspects = slabs.both(suspects, @sets.slabs[allowed + i])
    var used = slabs.used_words(suspects)
    while used != 0 {
      k = used.trailing_zeros() & 7
      used &= used - 1
      @test_count += 2 * suspects[k].count_ones()
      unblocked = atlas.unblocked(8 * i + k, suspects[k], @sets, allowed, width)
      var loose: u64 = 0
      for direction in 0..4 {
        loose |= unblocked[direction] & @sets.slabs[direction * width + i][k]
      }

      @sets.slabs[allowed + i][k] &= ~loose
      dropped |= loose
    }
  }

  dropped != 0
}

// Needs that share no way take a piece each, and so does a wall that none of their ways would
// reach. Returns false if that's more than the spare pieces. If it's all of them, this forbids
// every other spot.
inline fn Diver.narrow_to_spare(
  edit self,
  rules: Rules,
  tally: Tally,
  spare: Int,
  start: Int,
  allowed: Int,
  width: Int,
) -> Bool {
  @test_count += 2 * (@needs.size - start)
  sort_by_count(edit @needs[start..])
  @separate.clear()
  @sets.clear(claimed, width)
  for need in @needs[start..] {
    if @sets.meets(claimed, @sets, need.ways, width) { continue }
    @sets.add_common(claimed, need.ways, allowed, width)
    @separate.push(need.ways)
  }

  var count = @separate.size
  @cutoff_count += Int(count > spare)
  if count > spare { return false }

  var unreached = ~tally.walls & 15, is_narrowed = false
  while unreached != 0 {
    direction = unreached.trailing_zeros()
    unreached &= unreached - 1
    wall = allowed_at(0, width) + against_wall(direction, width)
    if not @sets.meets(allowed, @sets, wall, width) { return false }
    if not @sets.meets(claimed, @sets, wall, width) {
      @sets.add_common(claimed, wall, allowed, width)
      count += 1
    }

    gap = gap_to_edge(tally.covers, direction)
    for band in reverse rules.bands[direction] {
      if band.count + @separate.size < spare { break }
      if band.gap > gap { continue }
      total = band.count + @claim_beside(rules.band_sets, band.set, allowed, width)
      @cutoff_count += Int(total >= spare)
      if total > spare { return false }
      if total == spare {
        @sets.keep_only(allowed, claimed + width, width)
        is_narrowed = true
      }
    }
  }

  @cutoff_count += Int(count >= spare)
  if count > spare { return false }
  if count == spare { @sets.keep_only(allowed, claimed, width) }
  (count < spare and not is_narrowed) or @recount(start, allowed, width)
}

// Counts the separate needs that have no way in a band. The second scratch set gets the band's
// allowed spots and those needs' ways.
inline fn Diver.claim_beside(
  edit self,
  band_sets: Sets,
  band: Int,
  allowed: Int,
  width: Int,
) -> Int {
  @test_count += @separate.size
  taken = claimed + width
  for i in 0..width {
    @sets.slabs[taken + i] = slabs.both(band_sets.slabs[band + i], @sets.slabs[allowed + i])
  }

  var count = 0
  for ways in @separate {
    if @sets.meets(taken, @sets, ways, width) { continue }
    @sets.add_common(taken, ways, allowed, width)
    count += 1
  }

  count
}

// There are only a few, and they're mostly in order already.
inline fn sort_by_count(edit needs: [Need]) {
  for i in 1..needs.size {
    need = needs[i]
    var at = i
    while at > 0 and needs[at - 1].count > need.count {
      needs[at] = needs[at - 1]
      at -= 1
    }

    needs[at] = need
  }
}

// There's a salt for each word of the allowed and safe sets, and of a need's two.
const salts: List<Slab> = random_slabs(7 * max_slabs)

fn random_slabs(count: Size) -> List<Slab> {
  List.filled_by(count, i => arrays.map([0, 1, 2, 3, 4, 5, 6, 7], k => salt_of(-1 - 8 * i - k)))
}

// This is SplitMix64.
inline fn salt_of(number: Int) -> u64 {
  var mixed = (u64.wrap(number) +% 0x1234_5678) *% 0x9e37_79b9_7f4a_7c15
  mixed = (mixed ^ (mixed >> 30)) *% 0xbf58_476d_1ce4_e5b9
  mixed = (mixed ^ (mixed >> 27)) *% 0x94d0_49bb_1331_11eb
  mixed ^ (mixed >> 31)
}

inline fn digest_slab(edit digest: Digest, slab: Slab, salt: Slab) {
  for k in 0..4 {
    digest.add(slab[2 * k] +% salt[2 * k], slab[2 * k + 1] +% salt[2 * k + 1])
  }
}

// Sums up all that the search from a layout depends on. That's its effect on the spots that are
// still allowed, so layouts that differ only behind their outline have the same fingerprint.
inline fn Diver.fingerprint(
  self,
  rules: Rules,
  tally: Tally,
  start: Int,
  allowed: Int,
  width: Int,
) -> Fingerprint {
  var whole = Digest {}
  var gaps = 0
  for direction in 0..4 {
    is_reached = (tally.walls >> direction) & 1 == 1
    gaps = 64 * gaps + if is_reached { 0 } else { 1 + gap_to_edge(tally.covers, direction) }
  }

  whole.add(u64(gaps) +% salt_of(-1 << 20), tally.scarce +% salt_of(-2 << 20))
  if rules.quota is not none {
    spent = (((tally.cost >> piece_shift) << 40) + (tally.spent.upright << 20)) + tally.spent.level
    whole.add(tally.lines +% salt_of(-3 << 20), tally.covers +% salt_of(-4 << 20))
    whole.add(u64(spent) +% salt_of(-5 << 20), salt_of(-6 << 20))
  }

  for i in 0..width {
    open = @sets.slabs[allowed + i]
    if width > max_tabled_width and slabs.is_empty(open) { continue }
    digest_slab(edit whole, open, salts[7 * i])
    for direction in 0..4 {
      safe = @sets.slabs[allowed + (safe_sets + direction) * width + i]
      digest_slab(edit whole, slabs.both(safe, open), salts[7 * i + 1 + direction])
    }
  }

  for need in @needs[start..] {
    var part = Digest { low: u64(need.direction) }
    for i in 0..width {
      open = @sets.slabs[allowed + i]
      safe = @sets.slabs[allowed + (safe_sets + need.direction) * width + i]
      leaning = slabs.without(@sets.slabs[need.dependents(width) + i], safe)
      ways = @sets.slabs[need.ways + i]
      if width > 1 and slabs.is_empty(slabs.both(slabs.either(ways, leaning), open)) { continue }
      digest_slab(edit part, slabs.both(ways, open), salts[7 * i + 5])
      digest_slab(edit part, slabs.both(leaning, open), salts[7 * i + 6])
    }

    whole.absorb(part)
  }

  whole.fingerprint()
}

// Twice as many ways are worth it for a need that's nearer the first wall by this part of the tray.
// Sweeping across the tray leaves a short edge of needs, which fails sooner.
const sweep_parts = 12

// Returns the ways of the need to branch on.
inline fn Diver.choose_need(self, atlas: Atlas, start: Int, allowed: Int, width: Int) -> Int {
  var chosen = 0, least = Int.max_value()
  for need in @needs[start..] {
    first = @sets.first_common(need.ways, allowed, width) else panic("each need has a way")
    score = first * sweep_parts * 16 + sixteenths_of_log2(need.count) * atlas.spots.size
    if score < least { (chosen, least) = (need.ways, score) }
  }

  chosen
}

// This is exact at powers of two, and a straight line between them.
inline fn sixteenths_of_log2(number: Int) -> Int {
  whole = u64(number).bit_width() - 1
  16 * (whole - 1) + ((number << 4) >> whole)
}

// Lists the allowed spots of a set. Those that cross the most new lines are the likeliest to lead
// to a jam, so they come first.
inline fn Diver.list_ways(
  edit self,
  atlas: Atlas,
  set: Int,
  allowed: Int,
  crossed: u64,
  width: Int,
) {
  start = @ways.size
  @sets.each_common(set, allowed, width, way => {
    gain = (atlas.spots[way].lines & ~crossed).count_ones()
    var at = @ways.size
    @ways.push(way)
    while at > start and (atlas.spots[@ways[at - 1]].lines & ~crossed).count_ones() < gain {
      @ways[at] = @ways[at - 1]
      at -= 1
    }

    @ways[at] = way
  })
}

// Goes on from a settled layout, with the ways to stop a group of it that can slide after all.
pub fn Diver.branch_on(edit self, atlas: Atlas, members: [Int], direction: Int) {
  (depth, width) = (@frames.size - 1, atlas.width)
  blockers = claimed + width
  @sets.clear(claimed, width)
  for member in members {
    atlas.list_blockers(member, direction, edit @sets, blockers, width)
    @sets.add_all(claimed, blockers, width)
  }

  @list_ways(atlas, claimed, allowed_at(depth, width), @frames[depth].tally.lines, width)
  @frames[depth].end = @ways.size
}

// Hands an idle diver half of the untried ways that are nearest the empty tray, since those are
// likely to be the most work. Returns false if that would leave this one nothing to do.
pub fn Diver.share_with(edit self, edit other: Diver, atlas: Atlas, rules: Rules) -> Bool {
  depth = @frames.find_where(frame => frame.next < frame.end) else return false
  Frame { needs_end, next, end, .. } = @frames[depth]
  if depth == @frames.size - 1 and end - next == 1 { return false }

  // From now on, neither of them sees all the ways from these layouts.
  for edit frame in @frames[..depth + 1] { frame.key = none }
  other.frames = @frames[..depth + 1]
  other.needs = @needs[..needs_end]
  other.ways = @ways[..end]
  other.sets.slabs.clear()
  other.sets.slabs.extend(@sets.slabs[..allowed_at(depth + 1, atlas.width)])

  middle = (next + end) / 2
  @frames[depth].end = middle
  other.frames[depth].next = middle
  for way in @ways[next..middle] { other.rule_out(rules, depth, way, atlas.width) }
  true
}

// Tries every way to jam a small tray within some cost, depth first.
//
// It branches as an Explorer does, on the ways to stop a group that's still free, but it keeps the
// blocking graph as sets of spots and brings it up to date with each piece. For each direction, a
// *need* is a group that only block each other. It has its *ways*, which are the spots that would
// block it, and its *dependents*, which it would block. A spot that a wall or any other piece would
// block is *safe*, since meeting the needs will stop that piece too. The one exception is a long
// loop of pieces that lean on each other, so a layout with no needs is only *settled*, and the
// caller has to look for such a loop in the whole graph.
import cpu/simd512
import ./atlas { Atlas, Spot, against_wall, gap_to_edge, max_slabs, max_tabled_width, of_kind }
import ./cost { Cost, piece_shift, rounded, spare_in }
import ./goal { PieceCount }
import ./memo { Digest, Fingerprint, Memo }
import ./room { Room }
import ./slabs { Sets, Slab }
import ./span { Leeway, Lines, Quota, Reach }

part diver_exact, diver_fingerprint, diver_needs, diver_pruning

// A set of spots along a wall, which holds at least `count` of any jam's pieces. It has those that
// rest against the wall, and those whose `gap_to_edge` is less than `gap`.
pub data Band { set: Int, gap: Int, count: Int }

// What a dive has to find, apart from its cost.
pub data Rules {
  quota: Quota?,                               // none if it's too generous to be worth following
  opening_images: List<List<Int>> = [],        // by spot, the turns of each opening
  bands: List<List<Band>> = [[], [], [], []],  // for each direction, from the thinnest
  band_sets: Sets = Sets {},
  piece_count: PieceCount = :fewest,
  is_crowded: Bool = false,  // it's after an exact number, and they'd cover much of the tray
}

// Each depth has these sets: what's allowed, then for each direction what's safe, and the ways and
// dependents of the last piece's need, if it has one.
const safe_sets = 1
const ways_sets = 5
const dependents_sets = 9
const sets_per_depth = 13

// Four sets of scratch space come before those.
const claimed = 0
const first_depth = 4

inline fn allowed_at(depth: Int, width: Int) -> Int {
  (first_depth + depth * sets_per_depth) * width
}

data Need {
  ways: Int,  // a set, of which only the allowed spots count
  direction: Int,
  count: Int,
}

inline fn Need.dependents(self, width: Int) -> Int { @ways + (dependents_sets - ways_sets) * width }

// Sums over the pieces of a layout. The masks are those of a Spot.
data Tally {
  cost: Cost = 0,
  lines: u64 = 0,
  covers: u64 = 0,
  spent: Lines = Lines {},
  walls: u8 = 0,
  scarce: u64 = 0,         // a salt for each piece of a kind that can run out
  is_joined: Bool = true,  // each piece was added to stop the others, as a quota assumes
}

inline fn lines_in(mask: u64) -> Lines {
  Lines { upright: (mask >> 32).count_ones(), level: u32.wrap(mask).count_ones() }
}

inline fn Tally.plus(self, atlas: Atlas, spot: Spot) -> Tally {
  lines = lines_in(spot.lines)
  Tally {
    cost: @cost + (1 << piece_shift) + Int(spot.size),
    lines: @lines | spot.lines,
    covers: @covers | spot.covers,
    spent: Lines { upright: @spent.upright + lines.upright, level: @spent.level + lines.level },
    walls: @walls | spot.walls,
    scarce: @scarce
      +% if atlas.supplies.by_kind[spot.kind].is_scarce { salt_of(spot.kind) } else { 0 },
    is_joined: @is_joined,
  }
}

inline fn Tally.reach(self) -> Reach {
  Reach { extent: atlas.extent_of(@covers), crossed: lines_in(@lines), spent: @spent }
}

// A layout. Its needs are needs[needs_start..needs_end], the ways on from it are ways[start..], and
// those in next..end are still to be tried.
data Frame {
  spot: Int,  // of its last piece
  tally: Tally,
  needs_start: Int,
  needs_end: Int,
  start: Int,
  next: Int,
  end: Int,
  key: Fingerprint? = none,          // if the memo is to be told when all of its ways have failed
  earlier_cutoffs: Int = 0,          // the count when it was opened
  cheapest: Cost = Int.max_value(),  // of the settled layouts that have been reached from it
}

// What the memo is told about a dead end.
const any_budget = u32.max_value()

type Outcome = pruned | opened | settled

// It keeps its own stack, so that it can stop at any point and go on later. There's a frame for the
// empty tray, and one for each piece.
pub type Diver {
  pub bound: Cost = 0,  // the most that a jam may cost
  pub readonly test_count: Int = 0,
  pub readonly cutoff_count: Int = 0,  // how often the bound has kept it from trying something
  pub recent: Memo = Memo.new(),       // what it has learned, until that's moved to the shared memo
  frames: List<Frame> = [],
  needs: List<Need> = [],
  ways: List<Int> = [],
  sets: Sets = Sets {},
  separate: List<Int> = [],  // scratch space, for the ways of needs that share none
  used: List<Int> = [],      // scratch space, for the number of pieces of each kind
}

pub fn Diver.new() -> Diver { Diver {} }

pub fn Diver.is_done(self) -> Bool { @frames.is_empty() }

pub fn Diver.stop(edit self) { @frames.clear() }

// Begins with no pieces, and tries the spots against one wall. `empty` has the set of those that
// are allowed, and then those that are safe in each direction. If the other walls count, a layout
// has to reach them too.
pub fn Diver.start(edit self, atlas: Atlas, empty: [Slab], wall: Int, other_walls_count: Bool) {
  width = atlas.width
  @needs.clear()
  @ways.clear()
  @frames.clear()
  @make_room(0, width)
  root = allowed_at(0, width)
  @sets.slabs[root..root + 5 * width].copy_from(empty)
  @sets.each_common(root, root, width, way => {
    if atlas.spots[way].rests(wall) { @ways.push(way) }
  })

  @frames.push(Frame {
    spot: -1,
    tally: Tally { walls: if other_walls_count { 0 } else { 15 } },
    needs_start: 0,
    needs_end: 0,
    start: 0,
    next: 0,
    end: @ways.size,
  })
}

inline fn Diver.make_room(edit self, depth: Int, width: Int) {
  end = allowed_at(depth + 1, width)
  if @sets.slabs.size < end { _ = @sets.grow(end - @sets.slabs.size) }
}

// Returns the spots of the layout that it has stopped at.
pub fn Diver.spots(self) -> List<Int> { @frames[1..].map(frame => frame.spot) }

pub fn Diver.cost(self) -> Cost { @frames[@frames.size - 1].tally.cost }

// Goes on until it's done, or its count of tests reaches the limit, or it has a settled layout.
// Returns whether it has. That layout is left as a dead end, unless the caller finds a free group.
pub fn Diver.run(edit self, atlas: Atlas, rules: Rules, memo: Memo, test_limit: Int) -> Bool {
  match atlas.width {
    1 => @run_narrow(atlas, rules, memo, test_limit)
    2 => @run_double(atlas, rules, memo, test_limit)
    else => @run_wide(atlas, rules, memo, test_limit)
  }
}

// The usual widths have copies of the search, in which a set is one or two vectors.
simd fn Diver.run_narrow(
  edit self,
  atlas: Atlas,
  rules: Rules,
  memo: Memo,
  test_limit: Int,
) -> Bool {
  simd512.enable()
  @dive(atlas, rules, memo, test_limit, 1)
}

simd fn Diver.run_double(
  edit self,
  atlas: Atlas,
  rules: Rules,
  memo: Memo,
  test_limit: Int,
) -> Bool {
  simd512.enable()
  @dive(atlas, rules, memo, test_limit, 2)
}

simd fn Diver.run_wide(edit self, atlas: Atlas, rules: Rules, memo: Memo, test_limit: Int) -> Bool {
  require atlas.width > max_tabled_width

  simd512.enable()
  @dive(atlas, rules, memo, test_limit, atlas.width)
}

inline fn Diver.dive(
  edit self,
  atlas: Atlas,
  rules: Rules,
  memo: Memo,
  test_limit: Int,
  width: Int,
) -> Bool {
  while not @frames.is_empty() and @test_count < test_limit {
    depth = @frames.size - 1
    edit frame = @frames[depth]
    if frame.next == frame.end {
      @close_frame(atlas)
      continue
    }

    way = @ways[frame.next]
    frame.next += 1
    if not @sets.has(allowed_at(depth, width), way) { continue }

    outcome = @try_way(atlas, rules, memo, depth, way, width)
    @rule_out(rules, depth, way, width)
    if outcome is :settled { return true }
  }

  false
}

// Tells the memo the largest budget that's now known to be too small. A settled layout counts as a
// jam for that, since another layout with the same fingerprint might have no loop.
inline fn Diver.close_frame(edit self, atlas: Atlas) {
  frame = @frames.pop() else panic("there's no frame to close")
  @ways.truncate(frame.start)
  if edit @frames.last() is some(parent) { parent.cheapest = min(parent.cheapest, frame.cheapest) }

  key = frame.key else return
  budget = min(@bound, frame.cheapest - 1) - frame.tally.cost
  if @cutoff_count == frame.earlier_cutoffs and frame.cheapest == Int.max_value() {
    @recent.record(key, any_budget)
  } else if budget > 0 {
    @recent.record(key, u32(rounded(atlas, budget)))
  }
}

// Later branches leave out the ways before them, so no layout is reached twice. In the empty tray,
// every turn of a way can go too.
inline fn Diver.rule_out(edit self, rules: Rules, depth: Int, way: Int, width: Int) {
  @sets.remove(allowed_at(depth, width), way)
  if depth == 0 and rules.opening_images.get(way) is some(images) {
    for image in images { @sets.remove(allowed_at(0, width), image) }
  }
}

// A layout that's being tried, and doesn't have a frame yet. Its needs are needs[start..].
data Trial {
  spot: Int,  // of its last piece
  tally: Tally,
  budget: Cost,  // what's left of the bound
  spare: Int,    // the pieces that that allows
  start: Int,
  allowed: Int,  // the first of its sets
}

// Adds a piece to the layout at a depth. Unless that's pruned, it gets a frame. The cheapest
// reasons to prune it come first.
inline fn Diver.try_way(
  edit self,
  atlas: Atlas,
  rules: Rules,
  memo: Memo,
  depth: Int,
  way: Int,
  width: Int,
) -> Outcome {
  @test_count += 1
  trial = @new_trial(atlas, depth, way, width)
  leeway = trial.leeway(rules) else {
    @cutoff_count += 1
    return :pruned
  }

  @make_room(depth + 1, width)
  unheld = @carry_needs(atlas, depth, way, width) else return :pruned
  is_settled = @needs.size == trial.start
  if not (is_settled or @narrow_to_budget(atlas, rules, trial, leeway, width)) { return :pruned }

  @carry_safe_sets(atlas, depth, way, unheld, width)
  if not (is_settled or @narrow_to_holdable(atlas, rules, trial, width)) { return :pruned }

  var key: Fingerprint? = none
  if not is_settled and trial.spare > 1 {
    found = @fingerprint(rules, trial.tally, trial.start, trial.allowed, width)
    if @is_known_to_fail(atlas, memo, found, trial.budget) { return :pruned }
    key = found
  }

  if rules.piece_count is :exactly(count) {
    if @open_if_cramped(atlas, rules, trial, key, count, width) is some(outcome) { return outcome }
  }

  @open(atlas, trial, key, is_settled, width)
}

inline fn Diver.new_trial(self, atlas: Atlas, depth: Int, way: Int, width: Int) -> Trial {
  tally = @frames[depth].tally.plus(atlas, atlas.spots[way])
  budget = @bound - tally.cost
  Trial {
    spot: way,
    tally,
    budget,
    spare: spare_in(atlas, budget),
    start: @frames[depth].needs_end,
    allowed: allowed_at(depth + 1, width),
  }
}

// Returns none if it's over the bound, or if its spare pieces couldn't stretch across the tray.
inline fn Trial.leeway(self, rules: Rules) -> Leeway? {
  if @spare < 0 { return none }
  if rules.quota is some(quota) and @tally.is_joined {
    quota.leeway(@tally.reach(), @spare, @budget - (@spare << piece_shift))
  } else {
    Leeway {}
  }
}

// Asks both memos whether a layout with this fingerprint has failed with as large a budget.
inline fn Diver.is_known_to_fail(
  edit self,
  atlas: Atlas,
  memo: Memo,
  key: Fingerprint,
  budget: Cost,
) -> Bool {
  failed = max(@recent.failed_budget(key), memo.failed_budget(key))
  if failed == any_budget { return true }
  if failed < rounded(atlas, budget) { return false }
  @cutoff_count += 1
  true
}

// Gives a layout a frame, with the ways to meet one of its needs if it has any.
inline fn Diver.open(
  edit self,
  atlas: Atlas,
  trial: Trial,
  key: Fingerprint?,
  is_settled: Bool,
  width: Int,
) -> Outcome {
  first_way = @ways.size
  if not is_settled {
    need = @choose_need(atlas, trial.start, trial.allowed, width)
    @list_ways(atlas, need, trial.allowed, trial.tally.lines, width)
  }

  @push_frame(trial, first_way, key, is_settled)
  if is_settled { :settled } else { :opened }
}

// The frame's ways are ways[first_way..].
inline fn Diver.push_frame(
  edit self,
  trial: Trial,
  first_way: Int,
  key: Fingerprint?,
  is_settled: Bool,
) {
  @frames.push(Frame {
    spot: trial.spot,
    tally: trial.tally,
    needs_start: trial.start,
    needs_end: @needs.size,
    start: first_way,
    next: first_way,
    end: @ways.size,
    key,
    earlier_cutoffs: @cutoff_count,
    cheapest: if is_settled { trial.tally.cost } else { Int.max_value() },
  })
}

// Twice as many ways are worth it for a need that's nearer the first wall by this part of the tray.
// Sweeping across the tray leaves a short edge of needs, which fails sooner.
const sweep_parts = 12

// Returns the ways of the need to branch on.
inline fn Diver.choose_need(self, atlas: Atlas, start: Int, allowed: Int, width: Int) -> Int {
  var chosen = 0, least = Int.max_value()
  for need in @needs[start..] {
    first = @sets.first_common(need.ways, allowed, width) else panic("each need has a way")
    score = first * sweep_parts * 16 + sixteenths_of_log2(need.count) * atlas.spots.size
    if score < least { (chosen, least) = (need.ways, score) }
  }

  chosen
}

// This is exact at powers of two, and a straight line between them.
inline fn sixteenths_of_log2(number: Int) -> Int {
  whole = u64(number).bit_width() - 1
  16 * (whole - 1) + ((number << 4) >> whole)
}

// Lists the allowed spots of a set. Those that cross the most new lines are the likeliest to lead
// to a jam, so they come first.
inline fn Diver.list_ways(
  edit self,
  atlas: Atlas,
  set: Int,
  allowed: Int,
  crossed: u64,
  width: Int,
) {
  start = @ways.size
  @sets.each_common(set, allowed, width, way => {
    gain = (atlas.spots[way].lines & ~crossed).count_ones()
    var at = @ways.size
    @ways.push(way)
    while at > start and (atlas.spots[@ways[at - 1]].lines & ~crossed).count_ones() < gain {
      @ways[at] = @ways[at - 1]
      at -= 1
    }

    @ways[at] = way
  })
}

// Goes on from a settled layout, with the ways to stop a group of it that can slide after all.
pub fn Diver.branch_on(edit self, atlas: Atlas, members: [Int], direction: Int) {
  (depth, width) = (@frames.size - 1, atlas.width)
  blockers = claimed + width
  @sets.clear(claimed, width)
  for member in members {
    atlas.list_blockers(member, direction, edit @sets, blockers, width)
    @sets.add_all(claimed, blockers, width)
  }

  @list_ways(atlas, claimed, allowed_at(depth, width), @frames[depth].tally.lines, width)
  @frames[depth].end = @ways.size
}

// Hands an idle diver half of the untried ways that are nearest the empty tray, since those are
// likely to be the most work. Returns false if that would leave this one nothing to do.
pub fn Diver.share_with(edit self, edit other: Diver, atlas: Atlas, rules: Rules) -> Bool {
  depth = @frames.find_where(frame => frame.next < frame.end) else return false
  Frame { needs_end, next, end, .. } = @frames[depth]
  if depth == @frames.size - 1 and end - next == 1 { return false }

  // From now on, neither of them sees all the ways from these layouts.
  for edit frame in @frames[..depth + 1] { frame.key = none }
  other.frames = @frames[..depth + 1]
  other.needs = @needs[..needs_end]
  other.ways = @ways[..end]
  other.sets.slabs.clear()
  other.sets.slabs.extend(@sets.slabs[..allowed_at(depth + 1, atlas.width)])

  middle = (next + end) / 2
  @frames[depth].end = middle
  other.frames[depth].next = middle
  for way in @ways[next..middle] { other.rule_out(rules, depth, way, atlas.width) }
  true
}

// A search only shows its emptiest jams, so a wrong shortcut seldom changes its answer. These tests
// compare all the jams within each limit instead, which are far more.
import random
import ./blocking { Graph }
import ./catalog { Catalog }
import ./cost { cost_limit }
import ./grid { Tray }
import ./samples { Puzzle, stock_of }
import ./span { Span }
import ./survey { Survey }
import ./symmetry { Symmetry }

data Pool { catalog: Catalog, atlas: Atlas }

// Lists the spots of each jam that it comes to within a limit on pieces, or returns none if that
// takes more than so many tests.
fn Diver.all_jams(
  edit self,
  pool: Pool,
  rules: Rules,
  piece_limit: Int,
  may_remember: Bool,
  tests: Int,
) -> Set<List<Int>>? {
  Pool { catalog, atlas } = pool
  (nothing, test_limit) = (Memo.new(), @test_count + tests)
  var jams = Set<List<Int>>(), graph = Graph.new(catalog)
  @bound = cost_limit(piece_limit)
  @start(atlas, atlas.empty_tray(), Int(catalog.opening_direction), other_walls_count: true)
  while not @is_done() {
    if @test_count >= test_limit { return none }
    if not may_remember { @frames[@frames.size - 1].key = none }
    if not @run(atlas, rules, nothing, @test_count + 1) { continue }

    spots = @spots()
    if graph.free_group(catalog, spots.map(it => Int(atlas.spots[it].placement))) is some(group) {
      members = spots.filter(spot => group.members.has(atlas.spots[spot].placement))
      @branch_on(atlas, members, Int(group.direction))
    } else {
      jams.add(spots.sorted())
    }
  }

  jams
}

fn with_bands(puzzle: Puzzle, pool: Pool) -> Rules {
  var survey = Survey.new(pool.catalog, Symmetry.of(pool.catalog, puzzle.stock))
  var rules = Rules { quota: none }
  for _ in 0..10 {
    survey.run(pool.catalog, pool.atlas, 5000)
    survey.report(pool.catalog, pool.atlas, edit rules)
  }

  rules
}

// Raises the limit until that's too much work. As in a real search, the memo lasts from each pass
// to the next.
fn check_shortcuts(drawn: Puzzle, tests: Int) {
  puzzle = drawn.trimmed()
  catalog = Catalog.new(puzzle.tray, puzzle.stock)
  pool = Pool { catalog, atlas: Atlas.of(catalog) else panic("the tray is small") }
  (span, banded) = (Span.new(catalog), with_bands(puzzle, pool))
  var bare = Diver.new(), diver = Diver.new()
  for limit in 1..=catalog.most_pieces {
    before = bare.cutoff_count
    expected = bare.all_jams(pool, Rules { quota: none }, limit, false, tests) else return
    for rules in [Rules { ..banded, quota: span.quota(limit) }, banded] {
      found = diver.all_jams(pool, rules, limit, true, 10 * tests) else panic("it took too long")

      // A jam may be left out if part of it is a jam already.
      left_out = expected.difference(found)
      expect left_out.all(whole => found.any(jam => jam.all(spot => whole.has(spot))))
    }

    if bare.cutoff_count == before { return }
  }
}

test "the bound, the bands and the memo lose no jam within any limit" (seed: u32) {
  set_time_limit(300s)
  var rng = random.new(seed)
  (width, height) = (5 + rng.below(10), 3 + rng.below(7))
  check_shortcuts(Puzzle.invent(edit rng, width, height, 3 + rng.below(5)), 500_000)
}

test "the bound, the bands and the memo lose no jam in an engraved tray" (seed: u32) {
  set_time_limit(300s)
  var rng = random.new(seed)
  (width, height) = (5 + rng.below(10), 3 + rng.below(7))
  puzzle = Puzzle.invent(edit rng, width, height, 3 + rng.below(5))
  check_shortcuts(puzzle.engraved(edit rng), 500_000)
}

// Everything that the search from a layout depends on. The last five are only read by a quota.
type Change =
  | allowed
  | safe
  | way
  | dependent
  | direction
  | need
  | scarce
  | wall
  | gap
  | lines
  | covers
  | spent
  | pieces
  | joined

fn Sets.toggle(edit self, set: Int, i: Int) {
  if @has(set, i) { @remove(set, i) } else { @add(set, i) }
}

// The tests above seldom meet two layouts that differ in just one of these ways.
test "any one change to a layout changes its fingerprint" (seed: u32) {
  var rng = random.new(seed), diver = Diver.new()
  width = [1, 2, 3, 7, max_slabs][rng.below(5)]
  diver.make_room(0, width)
  for edit slab in diver.sets.slabs { slab[rng.below(8)] = u64(rng.below(1 << 60)) }

  (allowed, spot, direction) = (allowed_at(0, width), rng.below(512 * width), rng.below(4))
  safe = allowed + (safe_sets + direction) * width
  need = Need { ways: allowed + (ways_sets + direction) * width, direction, count: 1 }
  diver.needs = [need]
  diver.sets.add(allowed, spot)
  diver.sets.remove(safe, spot)

  // The layout is in rows and columns 4 to 7, and hasn't reached any wall.
  tally = Tally { lines: 0xe0_0000_00e0, covers: 0xf0_0000_00f0 }
  quota = Span.new(Catalog.new(Tray.rectangle(1, 1), stock_of("O1"))).quota(1)
  for change in Change.all {
    var other = copy diver, changed = copy tally
    match change {
      :allowed => other.sets.remove(allowed, spot)
      :safe => other.sets.add(safe, spot)
      :way => other.sets.toggle(need.ways, spot)
      :dependent => other.sets.toggle(need.dependents(width), spot)
      :direction => other.needs[0].direction ^= 1
      :need => other.needs.push(need)
      :scarce => changed.scarce = salt_of(0)
      :wall => changed.walls = u8(1) << direction
      :gap => changed.covers |= u64(1) << [3, 8, 35, 40][direction]
      :lines => changed.lines ^= u64(1) << [5, 6, 37, 38][direction]
      :covers => changed.covers ^= u64(1) << [5, 6, 37, 38][direction]
      :spent => if direction < 2 { changed.spent.level += 1 } else { changed.spent.upright += 1 }
      :pieces => changed.cost += 1 << piece_shift
      :joined => changed.is_joined = false
    }

    rules = Rules { quota: if Int(change) >= Int(Change.lines) { quota } else { none } }
    expect other.fingerprint(rules, changed, 0, allowed, width)
      != diver.fingerprint(rules, tally, 0, allowed, width)
  }
}

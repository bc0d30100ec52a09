// Finds how many pieces a jam needs near each wall, by searching just a band along it.
//
// A band has the spots that rest against a wall in some direction, and those that come within some
// depth of that edge of the tray. A piece there is taken to be held wherever one outside the band
// might block it, so the band's part of any jam is a layout that the search would find, or has one
// in it. A thin band takes very little work, and each count holds for every pass of the real
// search.
import ./atlas { Atlas, gap_to_edge, max_side }
import ./catalog { Catalog }
import ./cost { cost_limit }
import ./diver { Band, Diver, Rules }
import ./grid { Direction }
import ./ladder { Ladder }
import ./memo { Memo }
import ./pace { Allowance }
import ./slabs { Sets }
import ./symmetry { Symmetry }

// A band of this depth has at least so many of a jam's pieces.
data Finding { depth: Int, count: Int }

// The search of ever deeper bands along one wall.
data Side {
  wall: Direction,
  alike: List<Direction>,  // the walls that the findings are needed for
  depth: Int = 1,
  empty_band: Sets = Sets {},  // what's allowed and safe there, once it has been worked out
  ladder: Ladder = Ladder.from(1),
  piece_limit: Int = 0,
  fewest_found: Int? = none,
  tests_before_pass: Int = 0,
  allowance: Allowance = Allowance.new(0),
  round_count: Int = 0,
  diver: Diver = Diver.new(),
  news: List<Finding> = [],
}

pub type Survey { sides: List<Side> }

// The real search begins against one wall, so it needs no bands there.
pub fn Survey.new(catalog: Catalog, symmetry: Symmetry) -> Survey {
  first = catalog.opening_direction
  var sides = List<Side>()
  for wall in [first, first.opposite(), :up, :down, :left, :right] {
    if sides.any(side => symmetry.can_turn(side.wall, wall)) { continue }
    alike = Direction.all.filter(other => other != first and symmetry.can_turn(wall, other))
    sides.push(Side { wall, alike })
  }

  Survey { sides: sides.filter(side => not side.alike.is_empty()) }
}

// Makes about this many tests, along each wall in turn.
pub fn Survey.run(edit self, catalog: Catalog, atlas: Atlas, tests: Int) {
  edit side = @sides.min_by(side => side.round_count) else return
  side.round_count += 1
  side.allowance.add(tests)
  (rules, memo) = (Rules { quota: none }, Memo.new())
  while side.allowance.tests > 0 and not side.is_finished(catalog) {
    if side.empty_band.slabs.is_empty() {
      if not side.allowance.buy(pace.band_price(atlas.spots.size)) { return }
      side.empty_band = empty_band(atlas, side.wall, gap_beyond(catalog, side.wall, side.depth))
    }

    if side.diver.is_done() { side.start_pass(atlas) }
    side.dive(atlas, rules, memo)
    if side.diver.is_done() { side.finish_pass() }
  }
}

// Adds the bands that it has found since the last call to the real search's rules.
pub fn Survey.report(edit self, catalog: Catalog, atlas: Atlas, edit rules: Rules) {
  for edit side in @sides {
    for finding in side.news {
      for wall in side.alike {
        gap = gap_beyond(catalog, wall, finding.depth)
        edit bands = rules.bands[Int(wall)]
        if edit bands.last() is some(band) and band.gap == gap {
          band.count = finding.count
        } else {
          set = add_band(edit rules.band_sets, atlas, wall, gap)
          bands.push(Band { set, gap, count: finding.count })
        }
      }
    }

    side.news.clear()
  }

  @sides.retain(side => not side.is_finished(catalog))
}

// A band as deep as the tray would be the real search.
fn Side.is_finished(self, catalog: Catalog) -> Bool {
  tray_depth = if @wall.down_by == 0 { catalog.width } else { catalog.height }
  @depth >= tray_depth - 1 or @ladder.fewest_possible > catalog.most_pieces
}

// Returns the `gap_to_edge` of a spot that's just too far from the edge to be in a band.
fn gap_beyond(catalog: Catalog, wall: Direction, depth: Int) -> Int {
  match wall {
    :up | :left => depth
    :down => max_side - catalog.height + depth
    :right => max_side - catalog.width + depth
  }
}

fn add_band(edit sets: Sets, atlas: Atlas, wall: Direction, gap: Int) -> Int {
  set = sets.grow(atlas.width)
  for i, spot in atlas.spots {
    if spot.rests(Int(wall)) or gap_to_edge(spot.covers, Int(wall)) < gap { sets.add(set, i) }
  }

  set
}

// Returns the set of the band's spots, and those that are safe in each direction.
simd fn empty_band(atlas: Atlas, wall: Direction, gap: Int) -> Sets {
  width = atlas.width
  var sets = Sets {}
  band = add_band(edit sets, atlas, wall, gap)
  sets.slabs.extend(atlas.empty_tray()[width..])
  (blockers, clear, whole) = (sets.grow(width), sets.grow(width), sets.slabs.size)
  sets.slabs.extend(atlas.empty_tray()[..width])

  // Only a spot in the rows and columns next to the band's can touch one of them.
  var covers: u64 = 0
  sets.each_common(band, band, width, i => covers |= atlas.spots[i].covers)
  near = covers | (covers <<% 1) | (covers >> 1)
  for i, spot in atlas.spots {
    shared = spot.covers & near
    if sets.has(band, i) or u32.wrap(shared) == 0 or shared >> 32 == 0 { continue }
    atlas.list_clear_of(i, edit sets, clear, whole, width)
    for direction in 0..4 {
      atlas.list_blockers(i, direction ^ 1, edit sets, blockers, width)
      sets.add_common((1 + direction) * width, blockers, clear, width)
    }
  }

  sets.slabs.truncate(blockers)
  sets
}

fn Side.start_pass(edit self, atlas: Atlas) {
  @piece_limit = @ladder.next_limit()
  @tests_before_pass = @diver.test_count
  @diver.bound = cost_limit(@piece_limit)
  @diver.start(atlas, @empty_band.slabs, Int(@wall), other_walls_count: false)
}

// Goes on until the allowance is spent, or the diver is done or has found a layout.
fn Side.dive(edit self, atlas: Atlas, rules: Rules, memo: Memo) {
  before = @diver.test_count
  is_settled = @diver.run(atlas, rules, memo, before + @allowance.tests)
  @allowance.spend(@diver.test_count - before)
  if not is_settled { return }

  count = @diver.spots().size
  @fewest_found = count
  @diver.bound = cost_limit(count - 1)
  if count == @ladder.fewest_possible { @diver.stop() }
}

// A deeper band takes no fewer pieces.
fn Side.finish_pass(edit self) {
  count = @fewest_found else (@piece_limit + 1)
  if count > @ladder.fewest_possible { @news.push(Finding { depth: @depth, count }) }
  if @fewest_found.take() is none {
    @ladder.raise(count)
    @ladder.note_tests(@diver.test_count - @tests_before_pass)
  } else {
    @ladder = Ladder.from(count)
    @depth += 1
    @empty_band.slabs.clear()
    @diver.recent = Memo.new()
  }
}

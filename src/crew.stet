// The exhaustive search of a small tray. A crew of divers makes passes with ever higher limits on
// the number of pieces, until one finds a jam. For an exact number, they make just one.
import parallel
import ./atlas { Atlas, max_tabled_width }
import ./blocking { Graph }
import ./catalog { Catalog, Placement }
import ./census { Census, share_of }
import ./cost { Cost, cost_limit, cost_of }
import ./diver { Diver, Rules }
import ./gallery { Gallery }
import ./goal { PieceCount, Score }
import ./ladder { Ladder }
import ./memo { Memo }
import ./pace
import ./room
import ./span { Span }
import ./survey { Survey }
import ./symmetry { Symmetry }

const worker_count = 12

// There are dead ends around every jam, so a count's memos would grow with its solutions. They stop
// once it has reached this many jams.
const many_jams = 1000

// A diver, with the jams that it has found in this round, or else a census of them.
data Worker {
  diver: Diver = Diver.new(),
  graph: Graph,
  jams: List<List<Placement>> = [],
  census: Census = Census.new(),
  counted: Int = 0,  // jams, in all rounds
}

pub type Crew {
  atlas: Atlas,
  span: Span,
  survey: Survey,
  rules: Rules,
  workers: List<Worker>,
  memo: Memo = Memo.new(),
  ladder: Ladder,
  tests_before_pass: Int = 0,
  cutoffs_before_pass: Int = 0,
  pub readonly piece_limit: Int = 0,  // of the current pass
  pub readonly is_complete: Bool = false,
}

pub fn Crew.new(
  catalog: Catalog,
  symmetry: Symmetry,
  take atlas: Atlas,
  piece_count: PieceCount,
) -> Crew {
  wall = Int(catalog.opening_direction)
  var against_walls = Map<Placement, Int>(), opening_images = List<List<Int>>()
  for i, spot in atlas.spots {
    if spot.walls != 0 { against_walls[spot.placement] = i }
  }

  for i, spot in atlas.spots {
    if not spot.rests(wall) { continue }
    opening_images.grow_to(i, [])
    opening_images.push(symmetry.images(catalog, spot.placement).map(image => {
      against_walls.get(image) else panic("a turn keeps a piece against a wall")
    }))
  }

  Crew {
    atlas,
    span: Span.new(catalog),
    survey: Survey.new(catalog, symmetry),
    rules: Rules {
      quota: none,
      opening_images,
      piece_count,
      is_crowded: room.is_crowded(catalog, piece_count),
    },
    ladder: Ladder.from(piece_count.least()),
    workers: List.filled(worker_count, Worker { graph: Graph.new(catalog) }),
  }
}

// No jam that's wanted has fewer pieces than this.
pub fn Crew.fewest_possible(self) -> Int { @ladder.fewest_possible }

pub fn Crew.test_count(self) -> Int { @workers.sum(worker => worker.diver.test_count) }

// Returns how many tests a diver makes in the time that a regrower makes one, roughly.
fn Crew.speed(self) -> Int {
  if @atlas.width <= max_tabled_width { 4 } else { 2 }
}

// Returns how many tests a regrower would have made in the time that the divers have had.
pub fn Crew.scaled_test_count(self) -> Int { @test_count() / @speed() }

pub fn Crew.run_round(
  edit self,
  catalog: Catalog,
  symmetry: Symmetry,
  edit gallery: Gallery,
  round_size: Int,
) {
  if @is_idle() { @start_pass(catalog, gallery) }
  if @is_complete { return }

  tests = pace.diver_tests(round_size, @speed(), @test_count())
  bound = @bound(gallery)
  has_many_jams = @workers.sum(worker => worker.counted) >= many_jams
  if has_many_jams { @memo.stop_growing() }
  if @workers.count(worker => not worker.diver.is_done()) == 1 {
    for edit worker in @workers {
      worker.run(catalog, symmetry, @atlas, @rules, @memo, gallery, bound, tests)
    }
  } else {
    // Shapes that jam densely gain the most from deep bands.
    survey_tests = if @ladder.is_gentle() { 4 * tests } else { tests }
    _ = parallel.both_complete(
      () => @workers.parallel_each((_, edit worker) => {
        worker.run(catalog, symmetry, @atlas, @rules, @memo, gallery, bound, tests)
      }),
      () => if not has_many_jams { @survey.run(catalog, @atlas, survey_tests) },
    )
  }

  @survey.report(catalog, @atlas, edit @rules)
  for edit worker in @workers {
    for jam in worker.jams { gallery.offer(catalog, symmetry, jam) }
    worker.jams.clear()
    for _, entry in replace(edit worker.census, Census.new()).entries {
      gallery.offer(catalog, symmetry, entry.example, entry.shares)
    }

    @memo.drain(edit worker.diver.recent)
  }

  if @is_idle() {
    @ladder.raise(min(@piece_limit + 1, gallery.best?.pieces else Int.max_value()))
    @ladder.note_tests(@test_count() - @tests_before_pass)
  }

  // A higher limit is no use if this pass has found a jam, or was never held back by its own.
  fewest = @fewest_possible()
  least = Score { pieces: fewest, squares: fewest * catalog.smallest_size }
  is_last_pass = fewest <= @piece_limit or @cutoff_count() == @cutoffs_before_pass
  @is_complete = not gallery.wants(least) or (@is_idle() and is_last_pass)
  if not @is_complete { @share_work() }
}

fn Crew.cutoff_count(self) -> Int { @workers.sum(worker => worker.diver.cutoff_count) }

fn Crew.is_idle(self) -> Bool { @workers.all(worker => worker.diver.is_done()) }

// Returns the most that a jam may cost, to be wanted in this pass.
fn Crew.bound(self, gallery: Gallery) -> Cost {
  best = gallery.best else return cost_limit(@piece_limit)
  if gallery.goal.is_counting() { return cost_limit(min(@piece_limit, best.pieces)) }
  min(cost_limit(@piece_limit), cost_of(best) - Int(not gallery.wants(best)))
}

fn Worker.run(
  edit self,
  catalog: Catalog,
  symmetry: Symmetry,
  atlas: Atlas,
  rules: Rules,
  memo: Memo,
  gallery: Gallery,
  bound: Cost,
  tests: Int,
) {
  test_limit = @diver.test_count + tests
  @diver.bound = bound
  while @diver.run(atlas, rules, memo, test_limit) {
    spots = @diver.spots()
    pieces = spots.map(spot => Int(atlas.spots[spot].placement))
    if @graph.free_group(catalog, pieces) is some(group) {
      members = spots.filter(spot => group.members.has(atlas.spots[spot].placement))
      @diver.branch_on(atlas, members, Int(group.direction))
    } else if rules.piece_count.wants_more_than(pieces.size) {
      @diver.extend(atlas)
    } else if gallery.goal.is_counting() {
      @diver.bound = cost_limit(pieces.size)
      @counted += 1
      @census.add(catalog, pieces, share_of(catalog, symmetry, pieces))
    } else {
      @diver.bound = @diver.cost() - Int(gallery.goal.capacity() == 1)
      @jams.push(pieces)
    }
  }
}

// Skips any numbers of pieces that are too few to stretch across the tray.
fn Crew.start_pass(edit self, catalog: Catalog, gallery: Gallery) {
  most = gallery.best?.pieces else @rules.piece_count.most(catalog.most_pieces)
  while @fewest_possible() <= most {
    @piece_limit = min(@ladder.next_limit(), most)
    if @span.quota(@piece_limit) is some(quota) {
      @rules.quota = if quota.is_generous() { none } else { quota }
      @tests_before_pass = @test_count()
      @cutoffs_before_pass = @cutoff_count()
      @workers[0].diver.start(
        @atlas,
        @atlas.empty_tray(),
        Int(catalog.opening_direction),
        other_walls_count: true,
      )
      return
    }

    @ladder.raise(@piece_limit + 1)
  }

  @is_complete = true
}

// The busy workers take turns to give some work to an idle one.
fn Crew.share_work(edit self) {
  var giver = 0
  for taker in 0..worker_count {
    if not @workers[taker].diver.is_done() { continue }
    for _ in 0..worker_count {
      giver = (giver + 1) % worker_count
      if giver == taker { continue }
      is_shared = @workers.edit_two(giver, taker, (busy, idle) => {
        busy.diver.share_with(edit idle.diver, @atlas, @rules)
      })

      if is_shared { break }
    }
  }
}

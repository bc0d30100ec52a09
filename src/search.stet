// The whole search, which runs in short rounds so that its caller can stop it at any time.
// Explorers try every layout of one piece, then of two and so on, which settles how few will do.
// Regrowers meanwhile look for the best jam that they can, in case the explorers don't get that
// far.
//
// In a round, each of a fixed number of workers does a fixed amount of work, on any core. They only
// share what they've found between rounds, so the results don't depend on the number of cores.
import ./catalog { Catalog }
import ./exhaustive { Explorer }
import ./gallery { Capacity, Gallery }
import ./grid { Tray }
import ./layout { Piece }
import ./regrow { Regrower }
import ./span { Span }
import ./stock { Stock }
import ./symmetry { Symmetry }

const explorer_count = 12

// How many shift-and-intersect tests each worker makes in a round. This is about a millisecond's
// work.
const default_round_size = 30_000

type Worker = regrower(Regrower) | explorer(Explorer)

// A worker's part of a round.
data Job { worker: Worker, gallery: Gallery, test_count: Int = 0 }

pub type Search {
  catalog: Catalog,
  symmetry: Symmetry,
  span: Span,
  gallery: Gallery,
  explorers: List<Explorer> = [],
  regrowers: List<Regrower>,
  reached_limit: Bool = false,             // by any explorer, at this number of pieces
  pub readonly fewest_possible: Int = 1,   // no jam has fewer pieces
  pub readonly is_complete: Bool = false,  // no jam is emptier than those that were found
  pub readonly test_count: Int = 0,
}

// It keeps up to `capacity` jams that tie for the emptiest.
pub fn Search.new(
  tray: Tray,
  stock: Stock,
  capacity: Capacity,
  regrower_count: Size = 8,
) -> Search {
  catalog = Catalog.new(tray, stock)
  Search {
    span: Span.new(catalog),
    regrowers: List.filled_by(regrower_count, seed => Regrower.new(catalog, seed)),
    symmetry: Symmetry.of(catalog, stock),
    catalog,
    gallery: Gallery.new(capacity),
  }
}

// Returns the pieces of each of the emptiest jams so far.
pub fn Search.jams(self) -> List<List<Piece>> {
  @gallery.jams.keys().sorted().map(jam => jam.map(placement => @catalog.piece(placement)))
}

pub fn Search.run_round(edit self, round_size: Int = default_round_size) {
  require not @is_complete and round_size > 0

  if @explorers.is_empty() { @start_level() }
  if @is_complete { return }

  var jobs = List<Job>()
  for regrower in replace(edit @regrowers, []) {
    jobs.push(Job { worker: :regrower(regrower), gallery: @gallery })
  }

  for explorer in replace(edit @explorers, []) {
    jobs.push(Job { worker: :explorer(explorer), gallery: @gallery })
  }

  jobs.parallel_each((_, edit job) => {
    job.test_count = match edit job.worker {
      :regrower(regrower) => regrower.run(@catalog, @symmetry, edit job.gallery, round_size)
      :explorer(explorer) => explorer.run(@catalog, @symmetry, edit job.gallery, round_size)
    }
  })

  for job in take jobs {
    @gallery.merge(job.gallery)
    @test_count += job.test_count
    match take job.worker {
      :regrower(regrower) => @regrowers.push(regrower)
      :explorer(explorer) => {
        @reached_limit = @reached_limit or explorer.reached_limit
        if not explorer.is_done() { @explorers.push(explorer) }
      }
    }
  }

  if @explorers.is_empty() { @finish_level() } else { @share_work() }
}

// The oldest explorers tend to have the most left to do, so they're split first.
fn Search.share_work(edit self) {
  var i = 0
  while i < @explorers.size < explorer_count {
    if @explorers[i].split(@catalog, @symmetry) is some(other) { @explorers.push(other) }
    i += 1
  }
}

fn Search.finish_level(edit self) {
  has_jam = @gallery.best is some(best) and best.pieces == @fewest_possible
  has_more_pieces = @fewest_possible < @catalog.most_pieces
  if has_jam or not has_more_pieces or not @reached_limit {
    @is_complete = true
  } else {
    @fewest_possible += 1
    @reached_limit = false
  }
}

// Skips any numbers of pieces that are too few to stretch across the tray.
fn Search.start_level(edit self) {
  while @fewest_possible <= @catalog.most_pieces {
    if @span.quota(@fewest_possible) is some(quota) {
      @explorers.push(Explorer.new(@catalog, @fewest_possible, quota))
      return
    }

    @fewest_possible += 1
  }

  @is_complete = true
}

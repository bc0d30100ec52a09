// The emptiest jammed trays that have been found.
import ./catalog { Catalog, Placement }
import ./symmetry { Symmetry }

// Less is better, and pieces count before squares.
pub data Score { pieces: Int, squares: Int }

pub Score is Ordered

pub type Capacity = Int where it >= 1

// Its jams all tie for the best score, and none is a turn of another.
// It may hold very many, so it's unique: no round of a search can copy it.
pub unique type Gallery {
  pub readonly capacity: Capacity,
  pub readonly piece_count: Int?,  // if there is one, it only takes jams of exactly so many pieces
  pub readonly best: Score? = none,
  pub readonly jams: Set<List<Placement>> = Set(),
  is_full: Bool = false,  // it wants no more ties
}

pub fn Gallery.new(capacity: Capacity, piece_count: Int? = none) -> Gallery {
  Gallery { capacity, piece_count }
}

// Would it keep a new jam with this score?
pub fn Gallery.wants(self, score: Score) -> Bool {
  if @piece_count is some(count) and score.pieces != count { return false }
  best = @best else return true
  score < best or (score == best and not @is_full)
}

pub fn Gallery.offer(edit self, catalog: Catalog, symmetry: Symmetry, pieces: [Placement]) {
  score = Score {
    pieces: pieces.size,
    squares: pieces.sum(piece => catalog.pattern(piece).pose.squares.size),
  }

  if @wants(score) { @keep(score, symmetry.canonical(catalog, pieces)) }
}

pub fn Gallery.merge(edit self, other: Gallery) {
  score = other.best else return
  for jam in other.jams {
    if @wants(score) { @keep(score, jam) }
  }
}

// Returns a gallery to fill apart from this one and merge back. It wants the same scores, but has
// only the first of the jams.
pub fn Gallery.annex(self) -> Gallery {
  var jams = Set<List<Placement>>()
  if not @jams.is_empty() { jams.add(@jams.key_at(0)) }
  Gallery { capacity: @capacity, piece_count: @piece_count, best: @best, jams, is_full: @is_full }
}

// A worker's part of a round.
data Job<W> { worker: W, gallery: Gallery, test_count: Int = 0 }

// Has each worker fill an annex, on any core, and merges those. `run` returns how many tests it
// made, and this returns their sum.
pub fn Gallery.fill_in_parallel<W: Owned>(
  edit self,
  edit workers: List<W>,
  run: pure fn(edit W, edit Gallery) -> Int,
) -> Int {
  var jobs = List<Job<W>>(), test_count = 0
  for worker in take replace(edit workers, []) { jobs.push(Job { worker, gallery: @annex() }) }
  jobs.parallel_each((_, edit job) => job.test_count = run(edit job.worker, edit job.gallery))
  for job in take jobs {
    @merge(job.gallery)
    test_count += job.test_count
    workers.push(take job.worker)
  }

  test_count
}

fn Gallery.keep(edit self, score: Score, take jam: List<Placement>) {
  if @best != score { @jams.clear() }
  @best = score
  @jams.add(jam)
  @is_full = @jams.size == @capacity
}

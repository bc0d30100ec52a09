// The emptiest jammed trays that have been found, and when counting, a census of all those that
// have as few pieces.
import ./catalog { Catalog, Placement }
import ./census { Census, Share, share_of }
import ./goal { Goal, Score }
import ./symmetry { Symmetry }

// Its jams all tie for the best score, and none is a turn of another.
// It may hold very many, so it's unique: no round of a search can copy it.
pub unique type Gallery {
  pub readonly goal: Goal,
  pub readonly best: Score? = none,
  pub readonly jams: Set<List<Placement>> = Set(),
  pub readonly census: Census?,
  is_full: Bool = false,  // it wants no more ties
}

pub fn Gallery.new(goal: Goal) -> Gallery {
  Gallery { goal, census: if goal.is_counting() { Census.new() } else { none } }
}

// Would it keep or count a new jam with this score?
pub fn Gallery.wants(self, score: Score) -> Bool {
  if not @goal.piece_count.allows(score.pieces) { return false }
  @would_keep(score) or (@goal.is_counting() and @best?.pieces == score.pieces)
}

fn Gallery.would_keep(self, score: Score) -> Bool {
  best = @best else return true
  score < best or (score == best and not @is_full)
}

pub fn Gallery.offer(
  edit self,
  catalog: Catalog,
  symmetry: Symmetry,
  pieces: [Placement],
  share: Share = 0,
) {
  score = Score {
    pieces: pieces.size,
    squares: pieces.sum(piece => catalog.pattern(piece).pose.squares.size),
  }

  if not @wants(score) { return }
  if edit @census is some(census) { census.add(catalog, pieces, share) }
  if @would_keep(score) { @keep(score, symmetry.canonical(catalog, pieces)) }
}

// Offers a jam that an exhaustive search has reached, with its opening first.
pub fn Gallery.reach(edit self, catalog: Catalog, symmetry: Symmetry, pieces: [Placement]) {
  share = if @goal.is_counting() { share_of(catalog, symmetry, pieces) } else { 0 }
  @offer(catalog, symmetry, pieces, share)
}

pub fn Gallery.merge(edit self, other: Gallery) {
  score = other.best else return
  for jam in other.jams {
    if @would_keep(score) { @keep(score, jam) }
  }

  if edit @census is some(census) and other.census is some(more) { census.merge(more) }
}

// Returns a gallery to fill apart from this one and merge back. It wants the same scores, but has
// only the first of the jams, and has counted none.
pub fn Gallery.annex(self) -> Gallery {
  var jams = Set<List<Placement>>()
  if not @jams.is_empty() { jams.add(@jams.key_at(0)) }
  Gallery {
    goal: @goal,
    best: @best,
    jams,
    census: @census.map(_ => Census.new()),
    is_full: @is_full,
  }
}

// A worker's part of a round.
data Job<W> { worker: W, gallery: Gallery, test_count: Int = 0 }

// Has each worker fill an annex, on any core, and merges those. `run` returns how many tests it
// made, and this returns their sum.
pub fn Gallery.fill_in_parallel<W: Owned>(
  edit self,
  edit workers: List<W>,
  run: pure fn(edit W, edit Gallery) -> Int,
) -> Int {
  var jobs = List<Job<W>>(), test_count = 0
  for worker in take replace(edit workers, []) { jobs.push(Job { worker, gallery: @annex() }) }
  jobs.parallel_each((_, edit job) => job.test_count = run(edit job.worker, edit job.gallery))
  for job in take jobs {
    @merge(job.gallery)
    test_count += job.test_count
    workers.push(take job.worker)
  }

  test_count
}

fn Gallery.keep(edit self, score: Score, take jam: List<Placement>) {
  if @best != score { @jams.clear() }
  @best = score
  @jams.add(jam)
  @is_full = @jams.size == @goal.capacity()
}

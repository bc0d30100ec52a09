// Looks for good jams in trays that are too large to search in full.
//
// Each attempt tears some neighboring pieces out of the current layout, or starts from an empty
// tray, and grows it back by a beam search. If the gallery wants an exact number of pieces, a jam
// is better the nearer it comes to that, from either side.
import random
import ./beam { Beam, Taste }
import ./catalog { Catalog, Placement }
import ./gallery { Gallery }
import ./goal { Score }
import ./pace { Stint }
import ./position { Position }
import ./symmetry { Symmetry }

// The layout that an attempt starts from. A large one takes several rounds to lay out.
data Start {
  pieces: List<Placement> = [],
  forbidden: Placement? = none,
  is_cleared: Bool = false,  // the last attempt's pieces have all been taken back
}

pub type Regrower {
  rng: random.Rng,
  position: Position,
  current: List<Placement> = [],  // a jam, or until there is one, where the last attempt got stuck
  score: Score? = none,           // the current layout's `PieceCount.rank`, if it's a jam
  culprit: Placement? = none,     // where it got stuck, if it isn't
  attempt: Beam? = none,
  start: Start? = none,    // of the attempt, until the position holds it
  is_fresh: Bool = false,  // the attempt started from an empty tray
  fresh_count: Int = 0,
  fresh_tests: Int = 0,  // that have gone into such attempts
}

pub fn Regrower.new(catalog: Catalog, seed: Int) -> Regrower {
  Regrower { rng: random.new(seed), position: Position.new(catalog) }
}

// Works for one round, and returns how many shift-and-intersect tests it made.
pub fn Regrower.run(
  edit self,
  catalog: Catalog,
  symmetry: Symmetry,
  edit gallery: Gallery,
  round_size: Int,
) -> Int {
  start = @position.effort(catalog)
  var stint = Stint.new(start, round_size)
  while not stint.is_over(@position.effort(catalog)) {
    step_start = @position.test_count()
    if @start is none { @step(catalog, symmetry, edit gallery, stint) }
    @lay_out_start(catalog, stint)
    if @is_fresh { @fresh_tests += @position.test_count() - step_start }
    stint.count_step()
  }

  @position.test_count() - start.tests
}

fn Regrower.step(
  edit self,
  catalog: Catalog,
  symmetry: Symmetry,
  edit gallery: Gallery,
  stint: Stint,
) {
  if edit @attempt is some(beam) {
    match beam.step(catalog, edit @position, edit @rng, stint) {
      :growing => return
      :jammed => {
        @current = @position.pieces
        @score =
          gallery.goal.piece_count.rank(Score { pieces: @current.size, squares: @position.covered })
        @culprit = none
        gallery.offer(catalog, symmetry, @current)
      }
      :stuck => {
        is_setback = @is_fresh and @position.pieces.size < @current.size
        if @score is none and not is_setback {
          @current = @position.pieces
          @culprit = @position.culprit
        }
      }
    }
  }

  @start_attempt(catalog, gallery)
}

// No one taste suits every stock, so each attempt has its own. Half of the tests go into fresh
// starts, with ever wider beams.
fn Regrower.start_attempt(edit self, catalog: Catalog, gallery: Gallery) {
  piece_count = gallery.goal.piece_count
  shared = gallery.best.map(score => piece_count.rank(score))
  if shared is some(best) and not (@score is some(own) and own <= best) {
    @current = gallery.jams.key_at(0)
    @score = best
    @culprit = none
  }

  @is_fresh = @current.size < 2 or 2 * @fresh_tests < @position.test_count()
  if @is_fresh { @fresh_count += 1 }
  start = if @is_fresh { Start {} } else { @tear_out(catalog) }

  need_weight = @rng.between(4, 16)
  taste = Taste {
    width: if @is_fresh { 1 + @rng.below(8 * @fresh_count) } else { 2 << @rng.below(5) },
    need_weight,
    separate_weight: 16 - need_weight,
    span_weight: if @rng.chance(0.4) {
      0
    } else {
      1 << @rng.below(if @is_fresh { 5 } else { 3 })
    },
    noise: 4 << @rng.below(4),
  }

  // A beam stops at the first jam that's good enough, so it has to be pushed to add pieces.
  var worst = @score
  if @score is some(score) and piece_count.wants_more_than(@current.size) and @rng.chance(0.5) {
    worst = Score { pieces: score.pieces - 1, squares: Int.max_value() }
  }

  @attempt = Beam.new(start.pieces.size, taste, piece_count, worst)
  @start = start
}

// Brings the position as near to the attempt's start as the stint allows.
fn Regrower.lay_out_start(edit self, catalog: Catalog, stint: Stint) {
  edit start = @start else return
  start.is_cleared = start.is_cleared or @position.pop_to(catalog, 0, stint)
  if not start.is_cleared { return }

  for piece in start.pieces[@position.pieces.size..] {
    if stint.must_pause(@position.effort(catalog)) { return }
    @position.push(catalog, piece)
  }

  if start.forbidden is some(piece) { @position.forbid(piece) }
  @start = none
}

// Returns the current layout, without the pieces in an oval around one of them. If the layout got
// stuck, that's the one that couldn't be stopped.
fn Regrower.tear_out(edit self, catalog: Catalog) -> Start {
  center = @culprit else @current[@rng.below(@current.size)]
  torn_count = 1 + @rng.below(min(@current.size - 1, 2 << @rng.below(6)))
  (row_weight, column_weight) = (1 << @rng.below(4), 1 << @rng.below(4))
  middle = catalog.corner(center)
  by_distance = @current.filter(piece => piece != center).sorted_by(piece => {
    corner = catalog.corner(piece)
    row_weight * (corner.row - middle.row).pow(2)
      + column_weight * (corner.column - middle.column).pow(2)
  })

  // With the center allowed, the same layout would usually grow back.
  Start { pieces: by_distance[torn_count - 1..].sorted(), forbidden: center }
}

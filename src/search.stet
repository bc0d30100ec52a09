// The whole search, which runs in short rounds so that its caller can stop it at any time.
// An exhaustive search settles how few pieces will do. In the other rounds, regrowers look for the
// best jam that they can, in case it doesn't get that far.
//
// In a round, each of a fixed number of workers does a fixed amount of work, on any core. They only
// share what they've found between rounds, so the results don't depend on the number of cores.
// pace.stet says how much that is.
import ./atlas { Atlas }
import ./catalog { Catalog, Placement }
import ./crew { Crew }
import ./gallery { Gallery }
import ./goal { Goal, PieceCount, Score }
import ./grid { Extent, Square, Tray }
import ./layout { Piece }
import ./pace { default_round_size }
import ./regrow { Regrower }
import ./standing { Standing }
import ./stock { Stock }
import ./symmetry { Symmetry }
import ./team { Team }

// Divers have this many rounds' tests before any regrowers start, which is enough for most small
// trays.
const head_start = 10

// While a known jam has nearly as few pieces as the divers have got to, the regrowers' share grows
// slowly. It's half of the usual one after this many rounds' tests, which takes a few seconds.
const patient_rounds = 1000

// This many tests are usually enough to beat a wrong answer in a small tray.
const second_opinion_tests = 5000

// Divers are far quicker than explorers, but only in a tray that has an atlas.
type Exhaustive = divers(Crew) | explorers(Team)

pub type Search {
  pub readonly goal: Goal,
  floor: Extent,  // in the tray as it was given. The rest of the search only sees this part.
  catalog: Catalog,
  symmetry: Symmetry,
  gallery: Gallery,
  // the best that the stock allows, if it has the exact number of pieces that's wanted
  least: Score?,
  exhaustive: Exhaustive,
  regrower_count: Size,
  regrowers: List<Regrower> = [],  // until they're first needed
  regrown_tests: Int = 0,
  regrown_rounds: Int = 0,
}

// How a search goes about its goal. Only tests change these, to try each sort of worker alone.
pub data Tactics {
  may_dive: Bool = true,     // if not, explorers search even a tray that's small enough for divers
  regrower_count: Size = 8,  // with none, every jam comes from the exhaustive search
}

pub fn Search.new(tray: Tray, stock: Stock, goal: Goal, tactics: Tactics = Tactics {}) -> Search {
  claim result.goal == goal

  catalog = Catalog.new(tray.trimmed(), stock)
  symmetry = Symmetry.of(catalog, stock, goal.is_counting())
  exhaustive: Exhaustive = if tactics.may_dive and Atlas.of(catalog) is some(atlas) {
    :divers(Crew.new(catalog, symmetry, atlas, goal.piece_count))
  } else {
    :explorers(Team.new(catalog, goal.piece_count))
  }

  least = least_score(catalog, goal.piece_count)
  Search {
    goal,
    floor: tray.floor_extent(),
    catalog,
    symmetry,
    gallery: Gallery.new(goal),
    least,
    exhaustive,
    regrower_count: tactics.regrower_count,
  }
}

// Returns none if the stock doesn't have so many pieces, or the bare floor has no room for them.
fn least_score(catalog: Catalog, piece_count: PieceCount) -> Score? {
  :exactly(pieces) = piece_count else return none
  squares = try catalog.supplies.least_squares(pieces)
  if squares <= catalog.tray.bare_size() { Score { pieces, squares } } else { none }
}

// Returns about how many bytes it takes to search a large floor. Each worker has a few bits for
// each square and pose, and there's more for each row and column. The figures were measured.
pub fn rough_memory(width: Size, height: Size, stock: Stock) -> F64 {
  poses = stock.kinds.sum(kind => if kind.limit == 0 { 0 } else { kind.poses.size })
  F64(width) * F64(height) * F64(16 + 12 * poses) + 128.0 * F64(width + height)
}

// Returns the pieces of each of the emptiest jams so far.
pub fn Search.jams(self) -> List<List<Piece>> {
  @gallery.jams.keys().sorted().map(jam => jam.map(placement => @piece(placement)))
}

fn Search.piece(self, placement: Placement) -> Piece {
  squares = @catalog.piece(placement).squares
  Piece {
    squares: squares.map(it => Square {
      row: @floor.top + it.row,
      column: @floor.left + it.column,
    }),
  }
}

// A set of pieces, shown by one jam that has them, and how many solutions it's known to have.
pub data Count { example: List<Piece>, solutions: Int }

// Returns a count for each set of pieces that it has found so far.
pub fn Search.counts(self) -> List<Count> {
  census = @gallery.census else panic("the search isn't counting")
  is_complete = @is_complete()
  census.entries.map((_, entry) => Count {
    example: entry.example.map(placement => @piece(placement)),
    solutions: entry.solutions(@catalog, @symmetry, is_complete),
  })
}

pub fn Search.standing(self) -> Standing {
  claim result.piece_count == @goal.piece_count and result.is_complete == @is_complete()
  claim result.fewest_possible == @fewest_possible() and result.fewest_squares == @fewest_squares()

  Standing {
    piece_count: @goal.piece_count,
    best: @gallery.best,
    fewest_possible: @fewest_possible(),
    fewest_squares: @fewest_squares(),
    is_complete: @is_complete(),
  }
}

fn Search.fewest_possible(self) -> Int {
  match @exhaustive {
    :divers(crew) => crew.fewest_possible()
    :explorers(team) => team.fewest_possible
  }
}

// The stock only sets a bound on the squares for an exact number of pieces.
fn Search.fewest_squares(self) -> Int { @least?.squares else 0 }

// Is it certain that no jam is emptier than those that were found, or when counting, that none
// has been left out?
pub fn Search.is_complete(self) -> Bool {
  if @goal.piece_count is :exactly(_) and not (@least is some(least) and @gallery.wants(least)) {
    return true
  }

  match @exhaustive {
    :divers(crew) => crew.is_complete
    :explorers(team) => team.is_complete
  }
}

// Returns the best score of any jam that it knows of or can quickly grow, to check its own claims
// against. Regrowers use none of the exhaustive search's bounds, bands or memo, so one of them gets
// a short turn if the divers finished before any had run.
pub fn Search.second_opinion(self) -> Score? {
  if @exhaustive is not :divers(_) or not @is_complete() or @regrown_rounds > 0 {
    return @gallery.best
  }

  var gallery = @gallery.annex(), regrower = Regrower.new(@catalog, seed: 0)
  _ = regrower.run(@catalog, @symmetry, edit gallery, second_opinion_tests)
  gallery.best
}

pub fn Search.test_count(self) -> Int {
  @regrown_tests + match @exhaustive {
    :divers(crew) => crew.test_count()
    :explorers(team) => team.test_count
  }
}

pub fn Search.run_round(edit self, round_size: Int = default_round_size) {
  require not @is_complete() and round_size > 0

  if @regrower_count > 0 and @regrown_rounds < @rounds_to_regrow(round_size) {
    @regrow(round_size)
    return
  }

  match edit @exhaustive {
    :divers(crew) => crew.run_round(@catalog, @symmetry, edit @gallery, round_size)
    :explorers(team) => team.run_round(@catalog, @symmetry, edit @gallery, round_size)
  }
}

// Returns how many rounds the regrowers should have had by now. They get as many as the exhaustive
// search, except while that's likely to finish soon. They can't count jams, so once a count has
// one with the right number of pieces, they get no more.
fn Search.rounds_to_regrow(self, round_size: Int) -> Int {
  if @goal.is_counting() and @gallery.best?.pieces == @fewest_possible() { return 0 }

  match @exhaustive {
    :explorers(team) => team.round_count
    :divers(crew) => {
      rounds = crew.scaled_test_count() / (round_size * @regrower_count)
      is_near = @gallery.best is some(best) and best.pieces - crew.piece_limit < 5
      if is_near { rounds * rounds / (rounds + patient_rounds) } else { rounds - head_start }
    }
  }
}

fn Search.regrow(edit self, round_size: Int) {
  if @regrowers.is_empty() {
    @regrowers = List.filled_by(@regrower_count, seed => Regrower.new(@catalog, seed))
  }

  @regrown_rounds += 1
  @regrown_tests += @gallery.fill_in_parallel(edit @regrowers, (edit regrower, edit own) => {
    regrower.run(@catalog, @symmetry, edit own, round_size)
  })
}

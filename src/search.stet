// The whole search, which runs in short rounds so that its caller can stop it at any time. It tries
// every layout of one piece, then of two and so on, until it meets a jam.
import ./catalog { Catalog }
import ./exhaustive { Explorer }
import ./gallery { Capacity, Gallery }
import ./grid { Tray }
import ./layout { Piece }
import ./stock { Stock }
import ./symmetry { Symmetry }

// About a millisecond's work.
const tests_per_round = 50_000

pub type Search {
  catalog: Catalog,
  symmetry: Symmetry,
  gallery: Gallery,
  explorer: Explorer,
  pub readonly fewest_possible: Int = 1,   // no jam has fewer pieces
  pub readonly is_complete: Bool = false,  // no jam is emptier than those that were found
  pub readonly test_count: Int = 0,
}

// It keeps up to `capacity` jams that tie for the emptiest.
pub fn Search.new(tray: Tray, stock: Stock, capacity: Capacity) -> Search {
  catalog = Catalog.new(tray, stock)
  Search {
    explorer: Explorer.new(catalog, 1),
    catalog,
    symmetry: Symmetry.of(tray, stock),
    gallery: Gallery.new(capacity),
  }
}

// Returns the pieces of each of the emptiest jams so far.
pub fn Search.jams(self) -> List<List<Piece>> {
  @gallery.jams.keys().sorted().map(jam => jam.map(placement => @catalog.piece(placement)))
}

pub fn Search.run_round(edit self) {
  require not @is_complete

  before = @explorer.test_count()
  @explorer.run(@catalog, @symmetry, edit @gallery, tests_per_round)
  @test_count += @explorer.test_count() - before
  if @explorer.is_done() { @finish_level() }
}

fn Search.finish_level(edit self) {
  has_jam = @gallery.best is some(best) and best.pieces == @fewest_possible
  has_more_pieces = @fewest_possible < @catalog.supplies.sum(supply => supply.count)
  if has_jam or not has_more_pieces or not @explorer.reached_limit {
    @is_complete = true
  } else {
    @fewest_possible += 1
    @explorer = Explorer.new(@catalog, @fewest_possible)
  }
}

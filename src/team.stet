// The exhaustive search of a tray of any size. A team of explorers tries every way to jam it with
// one piece, then with two and so on. For an exact number, they try just that.
import ./catalog { Catalog }
import ./explorer { Explorer }
import ./gallery { Gallery }
import ./goal { PieceCount }
import ./pace { Allowance }
import ./room
import ./span { Span }
import ./symmetry { Symmetry }

const explorer_count = 12

pub type Team {
  span: Span,
  explorers: List<Explorer> = [],
  reached_limit: Bool = false,        // by any explorer, at this number of pieces
  pub readonly fewest_possible: Int,  // no jam that's wanted has fewer pieces
  pub readonly is_complete: Bool = false,
  pub readonly test_count: Int = 0,
  pub readonly round_count: Int = 0,
}

pub fn Team.new(catalog: Catalog, piece_count: PieceCount) -> Team {
  Team { span: Span.new(catalog), fewest_possible: piece_count.least() }
}

pub fn Team.run_round(
  edit self,
  catalog: Catalog,
  symmetry: Symmetry,
  edit gallery: Gallery,
  round_size: Int,
) {
  if @explorers.is_empty() { @start_level(catalog, gallery.goal.piece_count, round_size) }
  if @explorers.is_empty() { return }

  @round_count += 1
  @test_count += gallery.fill_in_parallel(edit @explorers, (edit explorer, edit own) => {
    explorer.run(catalog, symmetry, edit own, round_size)
  })

  @reached_limit = @reached_limit or @explorers.any(explorer => explorer.reached_limit)
  @explorers.retain(explorer => not explorer.is_done())
  if @explorers.is_empty() { @finish_level(gallery) } else { @share_work(catalog) }
}

// Skips any numbers of pieces that are too few to stretch across the tray. That may take more
// than one round.
fn Team.start_level(edit self, catalog: Catalog, piece_count: PieceCount, round_size: Int) {
  var allowance = Allowance.new(round_size)
  while @fewest_possible <= piece_count.most(catalog.most_pieces) {
    if not allowance.buy(pace.quota_price) { return }
    if @span.quota(@fewest_possible) is some(quota) {
      is_crowded = room.is_crowded(catalog, piece_count)
      @explorers.push(Explorer.new(catalog, @fewest_possible, is_crowded, quota))
      return
    }

    @fewest_possible += 1
  }

  @is_complete = true
}

// The oldest explorers tend to have the most left to do, so they're split first.
fn Team.share_work(edit self, catalog: Catalog) {
  var i = 0, copied = 0
  while i < @explorers.size < explorer_count and copied < pace.max_copied_words {
    if @explorers[i].split(catalog) is some(other) {
      copied += @explorers[i].bulk()
      @explorers.push(other)
    }

    i += 1
  }
}

fn Team.finish_level(edit self, gallery: Gallery) {
  if gallery.best?.pieces == @fewest_possible or not @reached_limit {
    @is_complete = true
  } else {
    @fewest_possible += 1
    @reached_limit = false
  }
}

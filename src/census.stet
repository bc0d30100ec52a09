// Counts each set of pieces' solutions, without keeping them.
//
// A solution is a jam together with its turns, and a search may reach several of those. So each jam
// that it reaches gets a *share*, such that the shares of one solution add up to exactly one. That
// needs no memory of earlier jams, and a search that stops early can only have too few.
import ./catalog { Catalog, Placement }
import ./symmetry { Symmetry }

// This is divisible by any number of turns, so a share is a whole number.
const scale = 840

// A solution's shares add up to `scale` for each turn that keeps its tray and set. A jam that's
// merely known of has a share of 0, since an exhaustive search may reach it too.
pub type Share = Int

// Returns the share of a jam that an exhaustive search has reached, whose first piece is its
// opening.
//
// The search rules out every turn of an opening once it has tried it. So of the jam's turns, it
// reaches just those that have this opening, and they stand for the rest. A jam that's its own turn
// stands for more of its solution, which has fewer different jams.
pub fn share_of(catalog: Catalog, symmetry: Symmetry, jam: [Placement]) -> Share {
  openings = symmetry.images(catalog, jam[0])
  reached = openings.count(opening => jam.has(opening))
  scale / reached * openings.size * symmetry.count_keeping_jam(catalog, jam)
}

// One jam that has some set of pieces, and the shares of all those that do.
pub data Entry { example: List<Placement>, shares: Share }

// Returns how many solutions the set has, or at least has if the search isn't complete.
pub fn Entry.solutions(self, catalog: Catalog, symmetry: Symmetry, is_complete: Bool) -> Int {
  whole = scale * symmetry.count_keeping_set(catalog, @example)
  solutions = max(@shares.ceil_div(whole), 1)
  if is_complete and solutions * whole != @shares {
    panic("the search missed a jam, or repeated one")
  }

  solutions
}

// It only keeps the sets that have the fewest pieces. Their keys are from `Catalog.kinds_of`.
pub type Census {
  pub readonly entries: Map<List<Size>, Entry> = Map(),
  piece_count: Int = Int.max_value(),
}

pub fn Census.new() -> Census { Census {} }

pub fn Census.add(edit self, catalog: Catalog, jam: [Placement], share: Share) {
  @add_to(catalog.kinds_of(jam), jam, share)
}

pub fn Census.merge(edit self, other: Census) {
  for kinds, entry in other.entries { @add_to(kinds, entry.example, entry.shares) }
}

fn Census.add_to(edit self, kinds: [Size], jam: [Placement], share: Share) {
  if jam.size > @piece_count { return }
  if jam.size < @piece_count { @entries.clear() }
  @piece_count = jam.size
  @entries.get_or_insert_by(kinds, () => Entry { example: jam, shares: 0 }).shares += share
}

// Scores as single numbers, which add up as pieces are placed in a small tray.
import ./atlas { Atlas }
import ./goal { Score }

// A piece costs more than all the squares of a small tray.
pub type Cost = Int

pub const piece_shift = 16

pub fn cost_of(score: Score) -> Cost { (score.pieces << piece_shift) + score.squares }

// The most that this many pieces can cost.
pub fn cost_limit(pieces: Int) -> Cost { ((pieces + 1) << piece_shift) - 1 }

// Returns how many more pieces a budget allows.
pub inline fn spare_in(atlas: Atlas, budget: Cost) -> Int {
  pieces = budget >> piece_shift
  pieces - Int(pieces * atlas.smallest_size > budget - (pieces << piece_shift))
}

// Returns one number for all the budgets that allow any choice of their spare pieces.
pub inline fn rounded(atlas: Atlas, budget: Cost) -> Cost {
  spare = spare_in(atlas, budget)
  if budget >= spare * ((1 << piece_shift) + atlas.largest_size) {
    cost_limit(spare)
  } else {
    budget
  }
}

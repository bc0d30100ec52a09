// What a search has settled so far, which is all that its last line may say.
import ./goal { PieceCount, Score }

pub data Standing {
  piece_count: PieceCount = :fewest,  // the rest is only about the jams that this allows
  best: Score?,                       // of the jams that have been found
  fewest_possible: Int,               // no jam has fewer pieces
  fewest_squares: Int = 0,            // nor covers fewer squares
  is_complete: Bool,                  // no jam is emptier than the best, or there's none at all
}

// A jam with this score would show that the standing is false.
pub fn Standing.is_refuted_by(self, jam: Score) -> Bool {
  jam.pieces < @fewest_possible
    or jam.squares < @fewest_squares
    or (@is_complete and not (@best is some(best) and best <= jam))
}

import ./goal { PieceCount, Score }
import ./samples { stock_of }

fn conclusion_of(pieces: Int?, fewest_possible: Int, is_complete: Bool) -> Text {
  best = pieces.map(count => Score { pieces: count, squares: count })
  conclusion(Standing { best, fewest_possible, is_complete }, stock_of("T4"))
}

test conclusion_of {
  4, 4, true     => "No jam is emptier."
  4, 4, false    => "No jam has fewer pieces, but time ran out before all those with as few were tried."
  9, 4, false    => "Time ran out, so there may be an emptier jam. It would take at least 4 pieces."
  none, 4, true  => "These pieces can't jam this tray."
  none, 4, false => "Time ran out before a jam was found. One would take at least 4 pieces."
}

// The stock's smallest pieces have two squares each.
fn exact_conclusion_of(pieces: Int, squares: Int?, is_complete: Bool) -> Text {
  standing = Standing {
    piece_count: :exactly(pieces),
    best: squares.map(count => Score { pieces, squares: count }),
    fewest_possible: pieces,
    fewest_squares: 2 * pieces,
    is_complete,
  }

  conclusion(standing, stock_of("I2 L3"))
}

test exact_conclusion_of {
  5, 11, true       => "No jam of 5 pieces is emptier."
  5, 10, true       => "No jam of 5 pieces is emptier."
  1, none, true     => "There's no jam of 1 piece."
  5, 11, false      => "Time ran out, so there may be an emptier jam of 5 pieces."
  1, 2, false       => "No jam of 1 piece is emptier, but time ran out before all the ties were tried."
  1200, 2400, false => "No jam of 1,200 pieces is emptier, but time ran out before all the ties were tried."
  1200, none, false => "Time ran out before a jam of 1,200 pieces was found."
}

fn cut_short_count(piece_count: PieceCount, listed: Int, fewest_possible: Int) -> Text {
  best = Score { pieces: listed, squares: listed }
  counts([], Standing { piece_count, best, fewest_possible, is_complete: false }, stock_of("O1"))
}

test cut_short_count {
  :fewest, 22, 22      => "Time ran out, so there may be more sets and solutions.\n"
  :exactly(25), 25, 25 => "Time ran out, so there may be more sets and solutions.\n"
  :fewest, 25, 22      => "Time ran out, so there may be more sets and solutions, or a jam of fewer pieces. It would take at least 22 pieces.\n"
  :fewest, 2, 1        => "Time ran out, so there may be more sets and solutions, or a jam of fewer pieces. It would take at least 1 piece.\n"
  :fewest, 1300, 1200  => "Time ran out, so there may be more sets and solutions, or a jam of fewer pieces. It would take at least 1,200 pieces.\n"
}

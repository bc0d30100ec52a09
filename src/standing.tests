fn score(pieces: Int, squares: Int) -> Score { Score { pieces, squares } }

test "a finished search is refuted by any emptier jam" {
  standing = Standing { best: score(4, 12), fewest_possible: 4, is_complete: true }
  expect standing.is_refuted_by(each(score(3, 15), score(4, 11)))
  expect not standing.is_refuted_by(each(score(4, 12), score(4, 13), score(5, 5)))
}

test "a finished search that found nothing is refuted by any jam at all" {
  expect Standing { best: none, fewest_possible: 3, is_complete: true }.is_refuted_by(score(9, 9))
}

test "a search that was cut off is refuted by fewer pieces than it says a jam takes" {
  standing = Standing {
    best: each(none, some(score(6, 12))),
    fewest_possible: 4,
    is_complete: false,
  }

  expect standing.is_refuted_by(score(3, 15)) and not standing.is_refuted_by(score(4, 4))
}

test "a search that was cut off is refuted by fewer squares than it says a jam covers" {
  standing = Standing {
    best: score(4, 9),
    fewest_possible: 4,
    fewest_squares: 9,
    is_complete: false,
  }

  expect standing.is_refuted_by(score(4, 8)) and not standing.is_refuted_by(score(4, 9))
}

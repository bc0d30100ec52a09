import ./samples { stock_of }

// The tray has twelve bare squares, and no place for the I5.
fn sample() -> Supplies {
  Supplies.new(stock_of("T4 I5:1 I2:2 L3:9"), 12, Set.of([0, 2, 3]))
}

test "a supply has no more pieces than fit, and is scarce if more would" {
  expect sample().by_kind.map(supply => supply.count) == [3, 0, 2, 4]
  expect sample().by_kind.filter(it => it.count > 0 and it.is_scarce).map(it => it.kind) == [2]
}

test "the smallest pieces in stock cover the fewest squares" {
  expect sample().least_squares(3) == 2 + 2 + 3
  expect sample().least_squares(sample().total() + 1) is none
}

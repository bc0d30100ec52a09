import ./drawing { Drawing }
import ./samples { stock_of }

fn limits(stock: Stock) -> List<Int?> { stock.kinds.map(kind => kind.limit) }

test "a shape that's given twice, however it faces, is one kind" {
  expect limits(stock_of("xx:2 x/x:3 trominoes:1 L3")) == [5, 1, none]
  expect limits(stock_of("xx:2 x/x:3", :fixed)) == [2, 3]
  expect limits(stock_of("x:9223372036854775807 x:1")) == [none]
}

test "a bad count is refused" {
  expect stock_of(each("x:", "x:-1", "x:1:2", "x:99999999999999999999")) fails :bad_count
}

test "a shortage names a piece" {
  pieces = Drawing.parse("AAB\nCBB\nC..").layout.pieces
  expect stock_of("I2:2 L3:1").shortage(pieces) is none
  expect stock_of("I2:1 L3").shortage(pieces) == :too_many(2)
  expect stock_of("I2 L3:0").shortage(pieces) == :too_many(1)
  expect stock_of("I2 I3").shortage(pieces) == :unknown_shape(1)
}

test "a shape keeps its first spelling, and a family's members have their own names" {
  expect stock_of("x/X:0 dominoes l3 trominoes Monominoes").kinds.map(kind => kind.spelling)
    == ["x/X", "l3", "I3", "O1"]
}

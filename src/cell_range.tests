// The range of a cell that has the first word at 1 lane, the second at 2, and so on.
fn range_of(format: Format, words: [Int]) -> CellRange {
  var range = CellRange.new(0, format, Reading { bits: words[0], lanes: 1 })
  for at, bits in words { range.include(Reading { bits, lanes: at + 1 }) }
  range
}

fn floats(values: [F64]) -> CellRange { range_of(:floats, values.map(word.from_float)) }

const infinity = F64.infinity()

test "floats are in order, with -0 below 0, and then NaNs by their unsigned bits" {
  numbers = [-infinity, -2.0, -1.0, -5e-324, -0.0, 0.0, 5e-324, 1.0, infinity]
  nans = [0x7ff0_0000_0000_0001, 0x7ff8_0000_0000_0000, Int.max_value(), -(1 << 51), -1]
  words = numbers.map(word.from_float) + nans
  for i, a in words {
    for j, b in words { expect is_below(a, b, :floats) == (i < j) }
  }
}

test "the lowest and highest values are from the first runs that have them" {
  range = range_of(:ints, [0, 7, -3, 7, -3, 2])
  expect range.lowest == Reading { bits: -3, lanes: 3 }
  expect range.highest == Reading { bits: 7, lanes: 2 }
}

test "a cell differs if its bits do" {
  expect floats([0.0, -0.0]).differs() and range_of(:floats, [-1, -2]).differs()
  expect not floats([F64.nan(), F64.nan()]).differs() and not floats([1.0]).differs()
}

test "the spread of integers is exact" {
  widest = range_of(:ints, [Int.max_value(), Int.min_value()])
  expect widest.spread() == :ints(u64.max_value())
  expect widest.is_wider_than(range_of(:ints, [Int.max_value(), Int.min_value() + 1]))
  expect not widest.is_wider_than(widest)
}

test "no limits allow an infinity, a NaN or a spread that overflows" {
  range = floats([1e308, each(infinity, -infinity, F64.nan(), -1e308)])
  expect range.spread() == :floats(infinity) and not range.is_within(1e308, 1e308)
}

test "limits add up, go by the larger magnitude, and allow a spread that just meets them" {
  range = floats(each([2.0, 8.0], [-2.0, -8.0]))
  expect range.is_within(2.0, 0.5) and range.is_within(6.0, 0.0) and range.is_within(0.0, 0.75)
  expect not range.is_within(1.999, 0.5) and not range.is_within(2.0, 0.499)
}

test "limits whose sum overflows allow any finite spread" {
  expect floats([0.0, 1e308]).is_within(1e308, 1e308)
}

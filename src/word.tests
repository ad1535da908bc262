const lowest = Int.min_value()
const highest = Int.max_value()

fn on_ints(op: BinaryOp, a: Int, b: Int) -> Int { op.apply(a, b) }

test on_ints {
  :add, highest, 1       => lowest
  :subtract, lowest, 1   => highest
  :multiply, highest, 2  => -2
  :divide, -7, 2         => -3
  :divide, lowest, -1    => lowest
  :remainder, -7, 2      => -1
  :remainder, lowest, -1 => 0
  :min, -1, 1            => -1
  :max, -1, 1            => 1
  :and_bits, 12, 10      => 8
  :or_bits, 12, 10       => 14
  :xor_bits, 12, 10      => 6
  :shift_left, 3, 65     => 6
  :shift_left, 3, -1     => lowest
  :shift_right, -8, 66   => -2
}

fn on_floats(op: BinaryOp, a: F64, b: F64) -> F64 {
  to_float(op.apply(from_float(a), from_float(b)))
}

expect on_floats(:add_float, 1.5, 2.0) == 3.5
expect on_floats(:subtract_float, 1.5, 2.0) == -0.5
expect on_floats(:multiply_float, 1.5, 2.0) == 3.0
expect on_floats(:divide_float, 1.5, 2.0) == 0.75
expect on_floats(:divide_float, 1.0, 0.0) == F64.infinity()
expect on_floats(:min_float, -1.5, -2.0) == -2.0
expect on_floats(:max_float, -1.5, -2.0) == -1.5

fn on_float(op: UnaryOp, a: F64) -> F64 { to_float(op.apply(from_float(a))) }

expect on_float(:move, -2.5) == -2.5
expect on_float(:negate_float, 2.5) == -2.5
expect on_float(:abs_float, -2.5) == 2.5
expect on_float(:sqrt_float, 6.25) == 2.5
expect on_float(:floor_float, -2.5) == -3.0

test "an integer can't be divided by zero" {
  expect on_ints(each(BinaryOp.divide, :remainder), 1, 0) fails :division_by_zero
}

test "a float's min and max don't depend on the order of zeros or NaNs" {
  op = each(BinaryOp.min_float, :max_float)
  expect on_floats(op, 0.0, -0.0).bits() == on_floats(op, -0.0, 0.0).bits()
  expect on_floats(op, F64.nan(), 1.0).is_nan() and on_floats(op, 1.0, F64.nan()).is_nan()
}

test "a float's min and max put -0 below 0" {
  expect from_float(on_floats(:min_float, 0.0, -0.0)) == from_float(-0.0)
  expect from_float(on_floats(:max_float, 0.0, -0.0)) == from_float(0.0)
}

test "every NaN that arithmetic makes is the same word" {
  expect UnaryOp.sqrt_float.apply(from_float(-1.0)) == from_float(F64.nan())
  expect BinaryOp.add_float.apply(-1, 0) == from_float(F64.nan())
}

test "converting rounds toward zero, and faults on a float that no integer is near" {
  expect UnaryOp.float_from_int.apply(-3) == from_float(-3.0)
  expect UnaryOp.int_from_float.apply(from_float(-2.9)) == -2
  expect UnaryOp.int_from_float.apply(from_float(F64(lowest))) == lowest

  too_far = each(F64.nan(), F64.infinity(), -F64(lowest), -1e19)
  expect UnaryOp.int_from_float.apply(from_float(too_far)) fails :float_out_of_range
}

// Whether a condition holds of -3, -2 and -1 against -2. As words, these floats sort backward.
fn truth_table(condition: Condition) -> List<Bool> {
  words =
    [-3, -2, -1].map(n => if condition.name.ends_with("_float") { from_float(F64(n)) } else { n })
  words.map(word => condition.holds(word, words[1]))
}

expect truth_table(each(Condition.equal, :equal_float)) == [false, true, false]
expect truth_table(each(Condition.not_equal, :not_equal_float)) == [true, false, true]
expect truth_table(each(Condition.less, :less_float)) == [true, false, false]
expect truth_table(each(Condition.at_most, :at_most_float)) == [true, true, false]
expect truth_table(each(Condition.greater, :greater_float)) == [false, false, true]
expect truth_table(each(Condition.at_least, :at_least_float)) == [false, true, true]

test "a NaN is unequal to itself, and has no order" {
  nan = from_float(F64.nan())
  of_floats = Condition.all.filter(condition => condition.name.ends_with("_float"))
  expect of_floats.filter(condition => condition.holds(nan, nan)) == [:not_equal_float]
}

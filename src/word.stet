// Arithmetic on one 64-bit word, which the scalar unit and every lane share.
//
// A word has no type of its own. It's held as an Int, and an operation whose name ends in `_float`
// reads its bits as an IEEE 754 double.
//
// A saved binary names an operation or a condition by its position, so add new ones only at the
// end.

pub type BinaryOp =
  | add
  | subtract
  | multiply
  | divide
  | remainder
  | min
  | max
  | and_bits
  | or_bits
  | xor_bits
  | shift_left
  | shift_right
  | add_float
  | subtract_float
  | multiply_float
  | divide_float
  | min_float
  | max_float

pub type UnaryOp =
  | move
  | negate_float
  | abs_float
  | sqrt_float
  | floor_float
  | float_from_int
  | int_from_float

pub type Condition =
  | equal
  | not_equal
  | less
  | at_most
  | greater
  | at_least
  | equal_float
  | not_equal_float
  | less_float
  | at_most_float
  | greater_float
  | at_least_float

// Why an instruction can't be carried out. The first two cases hold an address.
pub type Fault = unmapped(Int) | read_only(Int) | division_by_zero | float_out_of_range

// Every NaN becomes the same word, so no result depends on the computer that runs the emulator.
pub inline fn from_float(number: F64) -> Int { Int.wrap(number.bits()) }

pub inline fn to_float(word: Int) -> F64 { F64.from_bits(u64.wrap(word)) }

// Integers wrap, and a shift uses the low six bits of its count, as on most real processors.
pub inline fn BinaryOp.apply(self, a: Int, b: Int) -> Int fails Fault {
  match self {
    :add => a +% b
    :subtract => a -% b
    :multiply => a *% b
    :divide | :remainder if b == 0 => fail :division_by_zero
    :divide => if b == -1 { 0 -% a } else { a / b }
    :remainder => if b == -1 { 0 } else { a % b }
    :min => min(a, b)
    :max => max(a, b)
    :and_bits => a & b
    :or_bits => a | b
    :xor_bits => a ^ b
    :shift_left => a <<% (b & 63)
    :shift_right => a >> (b & 63)
    :add_float => from_float(to_float(a) + to_float(b))
    :subtract_float => from_float(to_float(a) - to_float(b))
    :multiply_float => from_float(to_float(a) * to_float(b))
    :divide_float => from_float(to_float(a) / to_float(b))
    :min_float => from_float(min(to_float(a), to_float(b)))
    :max_float => from_float(max(to_float(a), to_float(b)))
  }
}

pub inline fn UnaryOp.apply(self, a: Int) -> Int fails Fault {
  match self {
    :move => a
    :negate_float => from_float(-to_float(a))
    :abs_float => from_float(to_float(a).abs())
    :sqrt_float => from_float(to_float(a).sqrt())
    :floor_float => from_float(to_float(a).floor())
    :float_from_int => from_float(F64(a))
    :int_from_float => to_float(a).trunc().to_int() else fail :float_out_of_range
  }
}

pub inline fn Condition.holds(self, a: Int, b: Int) -> Bool {
  match self {
    :equal => a == b
    :not_equal => a != b
    :less => a < b
    :at_most => a <= b
    :greater => a > b
    :at_least => a >= b
    :equal_float => to_float(a) == to_float(b)
    :not_equal_float => to_float(a) != to_float(b)
    :less_float => to_float(a) < to_float(b)
    :at_most_float => to_float(a) <= to_float(b)
    :greater_float => to_float(a) > to_float(b)
    :at_least_float => to_float(a) >= to_float(b)
  }
}

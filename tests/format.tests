// Version 1 of the binary format, written out by hand. A round trip can't see a change that's made
// to both the writer and the reader, but a binary that was saved before it would change its
// meaning. So add to these lists, and never change what's in them.

import anywidth {
  BinaryOp, Condition, Instruction, MaskOp, Program, UnaryOp, decode, encode, m, v, x,
}
import codec
import ./helpers/sample_program { sample }

test "the format stays as it is, so that saved binaries keep working" {
  expected = [
    "414e595731 0400000000000000",
    "00 01 feffffffffffffff",
    "0c 08 1f 02 020304 05",
    "0c 02 11 01 02 03 05",
    "06 0b 01 02 0100000000000000",
  ]

  expect codec.hex(encode(sample())) == expected.join("").replace(" ", "")
}

// Expects a program of one instruction to be saved as these bytes, and to be read from them.
fn expect_saved_as(instruction: Instruction, hex: Str) {
  header = "414e595731 0100000000000000"
  bytes = codec.from_hex("{header}{hex}".replace(" ", "")) else panic("the sample is in hex")
  program = Program.from_instructions([instruction]) else panic("no branch goes past the end")
  expect encode(program) == bytes
  expect decode(bytes).instructions == [instruction]
}

// No two operands are alike, so that their order shows.
const layouts: List<(Instruction, Text)> = [
  (:set(x(21), 0x0102_0304_0506_0708), "00 15 0807060504030201"),
  (:scalar(:max, x(21), x(22), x(23)), "01 06 15 16 17"),
  (:scalar_constant(:max, x(21), x(22), -2), "02 06 15 16 feffffffffffffff"),
  (:scalar_unary(:abs_float, x(21), x(22)), "03 02 15 16"),
  (:load_scalar(x(21), x(22), -2), "04 15 16 feffffffffffffff"),
  (:store_scalar(x(21), x(22), -2), "05 15 16 feffffffffffffff"),
  (:branch(:less, x(21), x(22), 1), "06 02 15 16 0100000000000000"),
  (:fit(x(21), x(22)), "07 15 16"),
  (:mask_first(m(21), x(22)), "08 15 16"),
  (:mask_all(m(21)), "09 15"),
  (:combine_masks(:either, m(21), m(22), m(23)), "0a 01 15 16 17"),
  (:count_active(x(21), m(22)), "0b 15 16"),
  (:masked(:broadcast(v(21), x(22)), m(31)), "0c 00 15 16 1f"),
  (:masked(:sequence(v(21), x(22)), m(31)), "0c 01 15 16 1f"),
  (:masked(:binary(:max, v(21), v(22), v(23)), m(31)), "0c 02 06 15 16 17 1f"),
  (:masked(:unary(:abs_float, v(21), v(22)), m(31)), "0c 03 02 15 16 1f"),
  (:masked(:reduce(:max, x(21), v(22)), m(31)), "0c 04 06 15 16 1f"),
  (:masked(:keep_where(:less, v(21), v(22)), m(31)), "0c 05 02 15 16 1f"),
  (:masked(:keep_while(:less, v(21), v(22)), m(31)), "0c 06 02 15 16 1f"),
  (:masked(:load(v(21), :consecutive(x(22), x(23))), m(31)), "0c 07 15 001617 1f"),
  (:masked(:load_tentative(v(21), x(22), :strided(x(23), x(24))), m(31)), "0c 08 15 16 011718 1f"),
  (:masked(:store(v(21), :indexed(x(22), v(23))), m(31)), "0c 09 15 021617 1f"),
  (:masked(:accumulate(:max, v(21), :indexed(x(22), v(23))), m(31)), "0c 0a 06 15 021617 1f"),
]

test "each instruction keeps its opcode and the order of its operands" {
  for (instruction, hex) in layouts { expect_saved_as(instruction, hex) }
}

test "each binary operation keeps its code" {
  by_code: List<BinaryOp> = [
    :add,
    :subtract,
    :multiply,
    :divide,
    :remainder,
    :min,
    :max,
    :and_bits,
    :or_bits,
    :xor_bits,
    :shift_left,
    :shift_right,
    :add_float,
    :subtract_float,
    :multiply_float,
    :divide_float,
    :min_float,
    :max_float,
  ]

  expect by_code.size == BinaryOp.all.size
  for code, op in by_code {
    expect_saved_as(:scalar(op, x(21), x(22), x(23)), "01 {code.hex(2)} 15 16 17")
  }
}

test "each unary operation keeps its code" {
  by_code: List<UnaryOp> = [
    :move,
    :negate_float,
    :abs_float,
    :sqrt_float,
    :floor_float,
    :float_from_int,
    :int_from_float,
  ]

  expect by_code.size == UnaryOp.all.size
  for code, op in by_code {
    expect_saved_as(:scalar_unary(op, x(21), x(22)), "03 {code.hex(2)} 15 16")
  }
}

test "each condition keeps its code" {
  by_code: List<Condition> = [
    :equal,
    :not_equal,
    :less,
    :at_most,
    :greater,
    :at_least,
    :equal_float,
    :not_equal_float,
    :less_float,
    :at_most_float,
    :greater_float,
    :at_least_float,
  ]

  expect by_code.size == Condition.all.size
  for code, condition in by_code {
    expect_saved_as(:branch(condition, x(21), x(22), 0), "06 {code.hex(2)} 15 16 0000000000000000")
  }
}

test "each operation on masks keeps its code" {
  by_code: List<MaskOp> = [:both, :either, :only_first]

  expect by_code.size == MaskOp.all.size
  for code, op in by_code {
    expect_saved_as(:combine_masks(op, m(21), m(22), m(23)), "0a {code.hex(2)} 15 16 17")
  }
}

// Makes random programs. They use few registers and small numbers, so that operands often overlap,
// and addresses often fall near the ends of an array.

import anywidth {
  Address, BinaryOp, Condition, Instruction, LaneOp, MaskOp, Program, Scalar, UnaryOp, m, v, x,
}
import random { Rng }

// x0, x1 and x2 are meant to hold the addresses of arrays, and no instruction writes to them.
pub const base_count = 3
pub const registers_used = 6

pub fn any_word(edit rng: Rng) -> Int {
  match rng.below(16) {
    0 => pick(edit rng, [Int.min_value(), Int.max_value(), 1 << 40, -(1 << 40), -1, -2])
    1 => anywidth.word_from_float(pick(edit rng, [-0.0, 1e300, F64.nan(), F64.infinity()]))
    2 | 3 => anywidth.word_from_float(rng.float() * 20.0 - 10.0)
    4 => rng.below(80)
    else => rng.below(8)
  }
}

pub fn any_program(edit rng: Rng, size: Int) -> Program {
  // It starts by filling the vectors from the first array, so that their lanes differ.
  var instructions = List<Instruction>()
  for number in 0..3 {
    instructions.push(:set(x(base_count), number))
    instructions.push(:mask_all(m(u8(number))))
    load: LaneOp = :load(v(u8(number)), :consecutive(x(0), x(base_count)))
    instructions.push(:masked(load, m(u8(number))))
  }

  end = instructions.size + size
  while instructions.size < end { instructions.push(any_instruction(edit rng, end)) }
  Program.from_instructions(instructions) else panic("no branch goes past the end")
}

fn any_instruction(edit rng: Rng, end: Int) -> Instruction {
  (to, a, b) = (any_scalar(edit rng), any_scalar(edit rng), any_scalar(edit rng))
  mask = m(any_number(edit rng))
  match rng.below(34) {
    0..=2 => :set(to, any_word(edit rng))
    3 => :scalar(pick(edit rng, BinaryOp.all), to, a, b)
    4 => :scalar_constant(pick(edit rng, BinaryOp.all), to, a, any_word(edit rng))
    5 => :scalar_unary(pick(edit rng, UnaryOp.all), to, a)
    6 => :load_scalar(to, x(any_number(edit rng)), any_word(edit rng))
    7 => :store_scalar(a, x(any_number(edit rng)), any_word(edit rng))
    8 => :branch(pick(edit rng, Condition.all), a, b, rng.below(end + 1))
    9 => :fit(to, a)
    10 => :mask_first(mask, a)
    11 | 12 => :mask_all(mask)
    13 => {
      (first, second) = (m(any_number(edit rng)), m(any_number(edit rng)))
      :combine_masks(pick(edit rng, MaskOp.all), mask, first, second)
    }
    14 => :count_active(to, mask)
    else => :masked(any_lane_op(edit rng), mask)
  }
}

fn any_lane_op(edit rng: Rng) -> LaneOp {
  (to, a, b) = (v(any_number(edit rng)), v(any_number(edit rng)), v(any_number(edit rng)))
  scalar = any_scalar(edit rng)
  base = x(any_number(edit rng))
  address =
    pick(edit rng, [Address.consecutive(base, scalar), :strided(base, scalar), :indexed(base, b)])
  match rng.below(21) {
    0 => :broadcast(to, scalar)
    1 => :sequence(to, scalar)
    2..=4 => :binary(pick(edit rng, BinaryOp.all), to, a, b)
    5 => :unary(pick(edit rng, UnaryOp.all), to, a)
    6 => :reduce(pick(edit rng, BinaryOp.all), scalar, a)
    7..=9 => :keep_where(pick(edit rng, Condition.all), a, b)
    10 => :keep_while(pick(edit rng, Condition.all), a, b)
    11 | 12 => :load(to, address)
    13..=15 => :load_tentative(to, any_scalar(edit rng), address)
    16 | 17 => :store(a, address)
    else => :accumulate(pick(edit rng, BinaryOp.all), a, address)
  }
}

fn any_scalar(edit rng: Rng) -> Scalar { x(base_count + any_number(edit rng)) }

fn any_number(edit rng: Rng) -> u8 { u8(rng.below(3)) }

pub fn pick<T: Copy>(edit rng: Rng, choices: [T]) -> T { choices[rng.below(choices.size)] }

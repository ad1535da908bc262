// Each call is given operands that all differ, so none can stand in for another.

import anywidth {
  Address, BinaryOp, Builder, Condition, Instruction, LaneOp, MaskOp, Strip, UnaryOp, m, v, x,
}

const mask = m(9)

// Returns what a call adds to a program, which has to keep the instruction that it already had.
fn added_by(call: fn(edit Builder)) -> List<Instruction> {
  var code = Builder.new()
  code.set(x(31), 99)
  call(edit code)

  instructions = code.finish().instructions
  expect instructions[0] == :set(x(31), 99)
  copy instructions[1..]
}

fn expect_adds(expected: Instruction, call: fn(edit Builder)) {
  expect added_by(call) == [expected]
}

fn expect_adds_masked(expected: LaneOp, call: fn(edit Builder)) {
  expect_adds(:masked(expected, mask), call)
}

test "each scalar call adds its instruction" {
  (to, a, b) = (x(1), x(2), x(3))
  expect_adds(:set(to, -7), (edit code) => code.set(to, -7))
  expect_adds(:set(to, 0x3ff8_0000_0000_0000), (edit code) => code.set_float(to, 1.5))
  for op in BinaryOp.all {
    expect_adds(:scalar(op, to, a, b), (edit code) => code.scalar(op, to, a, b))
    expect_adds(:scalar_constant(op, to, a, -7), (edit code) => code.scalar_constant(op, to, a, -7))
  }

  for op in UnaryOp.all {
    expect_adds(:scalar_unary(op, to, a), (edit code) => code.scalar_unary(op, to, a))
  }
}

test "a scalar load or store has the offset that it's given, or else 0" {
  (value, base) = (x(1), x(2))
  expect_adds(:load_scalar(value, base, -7), (edit code) => code.load_scalar(value, base, -7))
  expect_adds(:load_scalar(value, base, 0), (edit code) => code.load_scalar(value, base))
  expect_adds(:store_scalar(value, base, -7), (edit code) => code.store_scalar(value, base, -7))
  expect_adds(:store_scalar(value, base, 0), (edit code) => code.store_scalar(value, base))
}

test "each call about masks adds its instruction" {
  (to, a, b) = (m(1), m(2), m(3))
  expect_adds(:fit(x(4), x(5)), (edit code) => code.fit(x(4), x(5)))
  expect_adds(:mask_first(to, x(4)), (edit code) => code.mask_first(to, x(4)))
  expect_adds(:mask_all(to), (edit code) => code.mask_all(to))
  expect_adds(:combine_masks(:both, to, a, a), (edit code) => code.copy_mask(to, a))
  expect_adds(:count_active(x(4), a), (edit code) => code.count_active(x(4), a))
  for op in MaskOp.all {
    expect_adds(:combine_masks(op, to, a, b), (edit code) => code.combine_masks(op, to, a, b))
  }
}

test "each call that computes on vectors adds its instruction" {
  (to, a, b, scalar) = (v(1), v(2), v(3), x(4))
  expect_adds_masked(:broadcast(to, scalar), (edit code) => code.broadcast(to, scalar, mask))
  expect_adds_masked(:sequence(to, scalar), (edit code) => code.sequence(to, scalar, mask))
  for op in BinaryOp.all {
    expect_adds_masked(:binary(op, to, a, b), (edit code) => code.vector(op, to, a, b, mask))
    expect_adds_masked(:reduce(op, scalar, a), (edit code) => code.reduce(op, scalar, a, mask))
  }

  for op in UnaryOp.all {
    expect_adds_masked(:unary(op, to, a), (edit code) => code.vector_unary(op, to, a, mask))
  }
}

test "each comparison of vectors adds its instruction" {
  (holds, a, b) = (each(Condition.all), v(1), v(2))
  expect_adds_masked(:keep_where(holds, a, b), (edit code) => code.keep_where(holds, a, b, mask))
  expect_adds_masked(:keep_while(holds, a, b), (edit code) => code.keep_while(holds, a, b, mask))
}

test "each vector load, store or accumulate adds its instruction" {
  (values, count) = (v(1), x(2))
  cells = each(Address.consecutive(x(3), x(4)), :strided(x(3), x(4)), :indexed(x(3), v(4)))
  expect_adds_masked(:load(values, cells), (edit code) => code.load(values, cells, mask))
  expect_adds_masked(:store(values, cells), (edit code) => code.store(values, cells, mask))
  expect_adds_masked(:load_tentative(values, count, cells), (edit code) => {
    code.load_tentative(values, count, cells, mask)
  })

  for op in BinaryOp.all {
    expect_adds_masked(:accumulate(op, values, cells), (edit code) => {
      code.accumulate(op, values, cells, mask)
    })
  }
}

test "a branch keeps its condition, and a jump compares a scalar with itself" {
  condition = each(Condition.all)
  instructions = added_by((edit code) => {
    end = code.label()
    code.branch(condition, x(1), x(2), end)
    code.jump(end)
    expect not code.is_placed(end)
    code.place(end)
    expect code.is_placed(end)
  })

  expect instructions == [:branch(condition, x(1), x(2), 3), :branch(:equal, x(0), x(0), 3)]
}

test "a strip loop tests its count before the first pass, and writes only the strip's registers" {
  (index, size, count) = (x(1), x(2), x(3))
  instructions = added_by((edit code) => {
    code.for_each_strip(Strip { index, size, mask }, count, (edit body) => body.set(x(4), 7))
  })

  expect instructions == [
    :set(index, 0),
    :branch(:equal, x(0), x(0), 8),
    :scalar(:subtract, size, count, index),
    :fit(size, size),
    :mask_first(mask, size),
    :set(x(4), 7),
    :scalar(:add, index, index, size),
    :branch(:less, index, count, 3),
  ]
}

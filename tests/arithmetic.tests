import anywidth { Builder, Job, Memory, Trap, m, v, x }
import ./helpers/running { run }

const lanes = 5

// Starts a program for five lanes. m0 has every lane, v0 is -2 to 2, v1 is all 60 and v2 is all 0.
fn with_operands() -> Builder {
  var code = Builder.new()
  code.mask_all(m(0))
  code.set(x(0), -2)
  code.sequence(v(0), x(0), m(0))
  code.set(x(0), 60)
  code.broadcast(v(1), x(0), m(0))
  code
}

fn with_no_input(code: Builder) -> Job { Job { program: code.finish(), memory: Memory.new() } }

test "a masked-off lane doesn't divide by zero, and keeps its value" {
  var code = with_operands()
  code.keep_where(:not_equal, v(0), v(2), m(0))
  code.vector(:divide, v(1), v(1), v(0), m(0))
  (ending, machine) = run(with_no_input(code), lanes)
  expect ending == :halted and machine.vector(v(1)) == [-30, -60, 60, 60, 30]
}

test "an active lane that divides by zero traps, and no lane is written" {
  var code = with_operands()
  code.vector(:divide, v(1), v(1), v(0), m(0))
  (ending, machine) = run(with_no_input(code), lanes)
  expect ending == :trapped(Trap { at: 5, fault: :division_by_zero })
  expect machine.vector(v(1)) == [60, 60, 60, 60, 60]
}

test "keep_while stops at the first active lane that fails" {
  var code = with_operands()
  code.keep_while(:not_equal, v(0), v(2), m(0))
  code.vector_unary(:move, v(1), v(0), m(0))
  (_, machine) = run(with_no_input(code), lanes)
  expect machine.vector(v(1)) == [-2, -1, 60, 60, 60]
}

test "keep_while doesn't stop at a masked-off lane" {
  var code = with_operands()
  code.keep_where(:not_equal, v(0), v(2), m(0))
  code.keep_while(:not_equal, v(0), v(2), m(0))
  (_, machine) = run(with_no_input(code), lanes)
  expect machine.mask(m(0)) == [true, true, false, true, true]
}

test "a reduction starts from its total, and leaves out masked-off lanes" {
  var code = with_operands()
  code.keep_where(:greater, v(0), v(2), m(0))
  code.reduce(:subtract, x(0), v(0), m(0))
  (_, machine) = run(with_no_input(code), lanes)
  expect machine.scalar(x(0)) == 60 - 1 - 2
}

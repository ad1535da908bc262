// Strip loops that accumulate `values` into `out`. transfers.tests has single instructions.

import anywidth {
  Access, Address, BinaryOp, Builder, Job, Memory, Program, Scalar, Strip, Survey, decode, encode,
  m, report, v, x, word_from_float,
}
import random
import ./helpers/generator

const values_at = x(0)
const to_at = x(1)
const out_at = x(2)
const count = x(3)
const zero = x(4)
const strip = Strip { index: x(5), size: x(6), mask: m(0) }

fn strip_loop(op: BinaryOp, cells: Address = :indexed(out_at, v(1))) -> Program {
  var code = Builder.new()
  code.for_each_strip(strip, count, (edit body) => {
    body.load(v(0), strip.of(values_at), strip.mask)
    body.load(v(1), strip.of(to_at), strip.mask)
    body.accumulate(op, v(0), cells, strip.mask)
  })

  code.finish()
}

fn accumulating(
  program: Program,
  values: [Int],
  to: [Int],
  out: [Int],
  access: Access = :writable,
) -> Job {
  var memory = Memory.new()
  arguments: List<(Scalar, Int)> = [
    (values_at, memory.add_ints("values", values, :read_only)),
    (to_at, memory.add_ints("to", to, :read_only)),
    (out_at, memory.add_ints("out", out, access)),
    (count, values.size),
  ]

  Job { program, memory, arguments }
}

fn survey_of(job: Job) -> Survey { Survey.run(job, [1, 2, 4, 8], max_steps: 100_000) }

// Expects a survey to agree, and returns what it left in `out`.
fn agreed(program: Program, values: [Int], to: [Int], out: [Int]) -> List<Int>? {
  survey = survey_of(accumulating(program, values, to, out))
  expect survey.verdict() == :agrees
  survey.runs[0].memory.ints("out")
}

fn bits(numbers: [F64]) -> List<Int> { numbers.map(word_from_float) }

test "lanes that share a cell all count, and are tallied as a store's are" {
  job = accumulating(
    strip_loop(:add_float),
    bits([1.5, 2.0, 4.0, 8.0, 16.0]),
    [0, 0, 2, 0, 2],
    bits([100.0, 7.0, 0.0]),
  )
  survey = survey_of(job)
  expect survey.runs[0].memory.floats("out") == [111.5, 7.0, 20.0]
  expect report(survey) == """
    lanes  steps  lanes used  ending
        1     43      100.0%  halted
        2     27       83.3%  halted
        4     19       62.5%  halted
        8     11       62.5%  halted
    The results are the same at each of these lengths.
    """
  expect decode(encode(job.program)).instructions == job.program.instructions
}

test "floats are added to their cell one by one, from the lowest lane" {
  values = bits([1e16, 0.5, -1e16, 0.25])
  expect agreed(strip_loop(:add_float), values, [0; 4], bits([1.0])) == bits([0.25])
}

test "a cell's maximum stays NaN once a lane has made it so" {
  (values, out) = (bits([280.0, 301.5, 290.0, F64.nan(), 5.0]), bits([-F64.infinity(); 2]))
  expect agreed(strip_loop(:max_float), values, [0, 0, 0, 1, 1], out) == bits([301.5, F64.nan()])
}

test "the cell is the operation's left side, and integers wrap" {
  expect agreed(strip_loop(:subtract), [5, 3, -2], [0, 0, 1], [100, 7]) == [92, 9]
  expect agreed(strip_loop(:divide), [5, 3, -2], [0, 0, 1], [100, 7]) == [6, -3]
  expect agreed(strip_loop(:add), [1, 1], [0, 0], [Int.max_value()]) == [Int.min_value() + 1]
}

test "the cells can be consecutive or strided" {
  (consecutive, first_only) =
    (strip_loop(:add, strip.of(out_at)), strip_loop(:add, :strided(out_at, zero)))
  expect agreed(consecutive, [1, 2, 3], [2; 3], [10, 20, 30]) == [11, 22, 33]
  expect agreed(first_only, [1, 2, 3], [2; 3], [10, 20, 30]) == [16, 20, 30]
}

// Expects one element to trap in the same way at every length, and returns the report's words.
fn trap_of(op: BinaryOp, value: Int, to: Int, access: Access) -> Text? {
  job = accumulating(strip_loop(op), [value], [to], [10, 20, 30], access)
  survey = survey_of(job)
  expect survey.verdict() == :always_traps and survey.runs.all(run => run.memory == job.memory)
  report(survey).lines()[1].cut_text("trapped at ").1
}

test trap_of {
  :add, 1, 3, :writable       => "instruction 7: out[3] is unmapped"
  :divide, 0, 0, :writable    => "instruction 7: division by zero"
  :divide, 0, 0, :read_only   => "instruction 7: out[0] is read-only"
  :divide, 0, 3, :writable    => "instruction 7: out[3] is unmapped"
  :remainder, 0, 0, :writable => "instruction 7: division by zero"
}

test "a regridding keeps all of its mass" {
  (fine, to) = (bits([1.0; 1000]), List.filled_by(1000, cell => cell / 4))
  expect agreed(strip_loop(:add_float), fine, to, bits([0.0; 250])) == bits([4.0; 250])
}

// README.md warns about this.
test "two accumulates into one cell in a loop's body can depend on the length" {
  var code = Builder.new()
  code.for_each_strip(strip, count, (edit body) => {
    body.load(v(0), strip.of(values_at), strip.mask)
    body.accumulate(:add, v(0), :strided(out_at, zero), strip.mask)
    body.accumulate(:multiply, v(0), :strided(out_at, zero), strip.mask)
  })

  survey = Survey.run(accumulating(code.finish(), [2, 3], [], [1]), [1, 2])
  expect survey.verdict() == :length_dependent
  expect report(survey).lines()[4..]
    == ["  1 against 2 lanes: out[0] is 27 against 36 (1 cell differs)"]
}

// Adds 2.5 from one lane into `coarse` at an index. `next` is the array after it.
fn adding_far_away(index: Int) -> Survey {
  var code = Builder.new(), memory = Memory.new()
  code.set(count, 1)
  code.mask_first(m(0), count)
  code.set_float(x(7), 2.5)
  code.broadcast(v(0), x(7), m(0))
  code.set(x(7), index)
  code.broadcast(v(1), x(7), m(0))
  code.accumulate(:add_float, v(0), :indexed(out_at, v(1)), m(0))

  coarse = memory.add_floats("coarse", [0.0])
  _ = memory.add_floats("next", [0.0])
  Survey.run(Job { program: code.finish(), memory, arguments: [(out_at, coarse)] }, [1, 4])
}

test "an index of 2^40 reaches the next array" {
  survey = adding_far_away(1 << 40)
  expect survey.verdict() == :agrees
  for run in survey.runs {
    expect run.memory.floats("coarse") == [0.0] and run.memory.floats("next") == [2.5]
  }
}

test "an index just under 2^40 traps" {
  survey = adding_far_away((1 << 40) - 1)
  expect survey.verdict() == :always_traps
  expect report(survey).count("trapped at instruction 6: next[-1] is unmapped\n") == 2
  for run in survey.runs {
    expect run.memory.floats("coarse") == [0.0] and run.memory.floats("next") == [0.0]
  }
}

// The work of `strip_loop`, with no vector instruction.
fn scalar_loop(op: BinaryOp) -> Program {
  (element, value, address, cell) = (x(5), x(6), x(7), x(8))

  var code = Builder.new()
  (top, done) = (code.label(), code.label())
  code.place(top)
  code.branch(:at_least, element, count, done)
  for (register, array) in [(value, values_at), (address, to_at)] {
    code.scalar(:add, register, array, element)
    code.load_scalar(register, register)
  }

  code.scalar(:add, address, out_at, address)
  code.load_scalar(cell, address)
  code.scalar(op, cell, cell, value)
  code.store_scalar(cell, address)
  code.scalar_constant(:add, element, element, 1)
  code.jump(top)
  code.place(done)
  code.finish()
}

test "every operation leaves a scalar loop's bits, at every length" (seed: u32) {
  var rng = random.new(seed)
  for op in BinaryOp.all {
    out = List.filled_by(1 + rng.below(12), _ => generator.any_word(edit rng))
    values = List.filled_by(rng.below(40), _ => generator.any_word(edit rng))
    to = values.map(_ => rng.below(out.size))

    expected = Survey.run(accumulating(scalar_loop(op), values, to, out), [1]).runs[0]
    for run in Survey.run(accumulating(strip_loop(op), values, to, out), [
      1, 2, 3, 8, 13, 64,
    ]).runs {
      if expected.ending is :trapped(trap) {
        expect run.ending is :trapped(found) and found.fault == trap.fault
      } else {
        expect run.ending == :halted and run.memory == expected.memory
      }
    }
  }
}

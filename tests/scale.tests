// These are large enough that work which grows with the square of a size runs past a test's limit.

import anywidth {
  Address, Assessment, Builder, Format, Job, Lanes, Machine, Memory, Scalar, Strip, Survey,
  Tolerance, decode, encode, m, report, report_assessment, v, x,
}
import ./helpers/array_jobs { marking }

const many = 100_000

test "a job can have an array for each of many weather stations" {
  lines = report(Survey.run(marking(List.filled(many, [true])), [1, 2])).lines()
  expect lines.size == 4 + many
  expect lines.last() == "  1 against 2 lanes: array{many - 1}[0] is 1 against 2 (1 cell differs)"
}

test "every call keeps up with many arrays, cells, instructions, labels or lengths" {
  (arrays, cells, loops, lengths) =
    each((many, 1, 1, 2), (1, many, 1, 2), (1, 1, many / 4, 2), (1, 1, 1, many / 4))
  var memory = Memory.new(), arguments = List<(Scalar, Int)>()
  for number in 0..arrays {
    arguments.push((x(0), memory.add_floats("station {number}", List.filled(cells, F64(number)))))
  }

  var code = Builder.new()
  strip = Strip { index: x(1), size: x(2), mask: m(0) }
  code.set(x(3), cells)
  for _ in 0..loops {
    code.for_each_strip(strip, x(3), (edit body) => body.load(v(0), strip.of(x(0)), strip.mask))
  }

  job = Job { program: decode(encode(code.finish())), memory, arguments }
  survey = Survey.run(job, List.filled_by(lengths, at => Lanes(1 + at % 4)))
  expect survey.verdict() == :agrees and report(survey).lines().size == lengths + 2
  for number in 0..arrays {
    expect survey.runs[1].memory.floats("station {number}") == List.filled(cells, F64(number))
  }
}

test "a report keeps up with many runs that differ in every scalar" {
  var code = Builder.new()
  registers = List.filled_by(32, number => x(u8(number)))
  for register in registers { code.fit(register, x(0)) }
  job = Job {
    program: code.finish(),
    memory: Memory.new(),
    arguments: [(x(0), 8)],
    result_scalars: registers.map(register => (register, Format.ints)),
  }

  half = many / 10
  lines = report(Survey.run(job, List.filled(half, Lanes(1)) + List.filled(half, Lanes(2)))).lines()
  expect lines.size == 2 + 2 * half + 32 * half
  expect lines.last() == "  1 against 2 lanes: x31 is 1 against 2"
}

test "an assessment keeps up with many arrays and tolerances, cells or runs" {
  (arrays, cells, runs) = each((many, 1, 2), (1, many, 2), (1, 1, many / 2))
  job = marking(List.filled(arrays, List.filled(cells, true)))
  survey = Survey.run(job, List.filled(runs / 2, Lanes(1)) + List.filled(runs / 2, Lanes(2)))
  tolerances = job.memory.arrays.map(array => Tolerance.ignore(:array(array.name)))
  assessment = Assessment.of(survey, tolerances)
  expect assessment.outcome == :passed
  expect assessment.findings.all(finding => finding.cells_differing == cells)
  expect report_assessment(assessment).lines().size == 2 + runs + arrays
}

const million = 1_000_000

// Adds 1 from every lane into a million zeros at x0, some number of times. x1 holds 0.
fn adding_ones(cells: Address, lanes: Lanes, times: Int) -> List<Int>? {
  var code = Builder.new()
  code.set(x(2), 1)
  code.mask_all(m(0))
  code.broadcast(v(0), x(2), m(0))
  for _ in 0..times { code.accumulate(:add, v(0), cells, m(0)) }

  var memory = Memory.new()
  out = memory.add_ints("out", List.filled(million, 0))
  var machine = Machine.new(Job { program: code.finish(), memory, arguments: [(x(0), out)] }, lanes)
  expect machine.run() == :halted
  machine.memory().ints("out")
}

test "an accumulate keeps up with many lanes, whether or not they share a cell" {
  expect adding_ones(:consecutive(x(0), x(1)), million, times: 1) == List.filled(million, 1)
  expect adding_ones(:strided(x(0), x(1)), million, times: 1)
    == [million] + List.filled(million - 1, 0)
}

test "an accumulate takes no longer for a large array" {
  expect adding_ones(:strided(x(0), x(1)), 2, times: many)
    == [2 * many] + List.filled(million - 1, 0)
}

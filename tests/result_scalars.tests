import anywidth { Builder, Job, Memory, Scalar, Strip, Survey, float_from_word, m, v, x }
import ./survey { job_of }

const strip = Strip { index: x(3), size: x(4), mask: m(0) }

// Adds up four floats into x2, with a partial sum in each lane or else in order. It lists nothing.
fn summing(by_lanes: Bool) -> Job {
  var code = Builder.new(), memory = Memory.new()
  code.for_each_strip(strip, x(1), (edit body) => {
    body.load(v(0), strip.of(x(0)), strip.mask)
    if by_lanes {
      body.vector(:add_float, v(1), v(1), v(0), strip.mask)
    } else {
      body.reduce(:add_float, x(2), v(0), strip.mask)
    }
  })

  if by_lanes {
    code.mask_all(m(1))
    code.reduce(:add_float, x(2), v(1), m(1))
  }

  flux = memory.add_floats("flux", [1e16, 0.5, -1e16, 0.25])
  Job { program: code.finish(), memory, arguments: [(x(0), flux), (x(1), 4)] }
}

// Puts `fit` of x0 in x1, which it lists, and goes on with `add_code`.
fn fitting(wanted: Int, add_code: fn(edit Builder)) -> Job {
  job = job_of(0, (edit code) => {
    code.fit(x(1), x(0))
    add_code(edit code)
  })

  Job { ..job, arguments: [(x(0), wanted)], result_scalars: [(x(1), :ints)] }
}

// At one lane, this takes more than 200 steps.
fn fitting_then_looping(wanted: Int) -> Job {
  fitting(wanted, (edit code) => {
    code.set(x(2), 100)
    code.for_each_strip(strip, x(2), (edit _body) => {})
  })
}

fn ints_in(survey: Survey, register: Scalar) -> List<Int?> {
  survey.runs.map(run => run.scalars.get(register))
}

fn floats_in(survey: Survey, register: Scalar) -> List<F64?> {
  ints_in(survey, register).map(bits => bits.map(float_from_word))
}

test "each run that halted has the listed scalars, and no others" {
  job = Job { ..summing(by_lanes: true), result_scalars: [(x(2), :floats), (x(3), :ints)] }
  survey = Survey.run(job, [1, 2, 4])
  expect floats_in(survey, x(2)) == [0.25, 0.75, 0.25]
  expect ints_in(survey, x(3)) == [4, 4, 4]
  expect ints_in(survey, x(4)) == [none, none, none]
}

test "a run that trapped has no scalars to differ in" {
  job = fitting(8, (edit code) => code.scalar_constant(:divide, x(2), x(1), 0))
  survey = Survey.run(job, [1, 2])
  expect ints_in(survey, x(1)) == [none, none]
  expect survey.verdict() == :always_traps and survey.differences() == []
}

test "a run that's out of steps has no scalars to differ in" {
  survey = Survey.run(fitting_then_looping(2), [1, 4, 8], max_steps: 200)
  expect survey.runs.map(run => run.ending) == [:out_of_steps, :halted, :halted]
  expect ints_in(survey, x(1)) == [none, 2, 2]
  expect survey.verdict() == :inconclusive and survey.differences() == []
}

import anywidth { Builder, Difference, Job, Memory, Scalar, Survey, float_from_word, report, x }
import ./helpers/scalar_jobs { fitting, fitting_then_looping, summing }

fn ints_in(survey: Survey, register: Scalar) -> List<Int?> {
  survey.runs.map(run => run.scalars.get(register))
}

fn floats_in(survey: Survey, register: Scalar) -> List<F64?> {
  ints_in(survey, register).map(bits => bits.map(float_from_word))
}

// The lines of a report that follow its table and its verdict.
fn reported_differences(survey: Survey) -> List<Text> {
  report(survey).lines()[survey.runs.size + 2..].map(line => Text(line))
}

test "each run that halted has the listed scalars, and no others" {
  job = Job { ..summing(by_lanes: true), result_scalars: [(x(2), :floats), (x(3), :ints)] }
  survey = Survey.run(job, [1, 2, 4])
  expect floats_in(survey, x(2)) == [0.25, 0.75, 0.25]
  expect ints_in(survey, x(3)) == [4, 4, 4]
  expect ints_in(survey, x(4)) == [none, none, none]
}

test "a run that trapped has no scalars to differ in" {
  job = fitting(8, (edit code) => code.scalar_constant(:divide, x(2), x(1), 0))
  survey = Survey.run(job, [1, 2])
  expect ints_in(survey, x(1)) == [none, none]
  expect survey.verdict() == :always_traps and survey.differences() == []
}

test "a run that's out of steps has no scalars to differ in" {
  survey = Survey.run(fitting_then_looping(2), [1, 4, 8], max_steps: 200)
  expect survey.runs.map(run => run.ending) == [:out_of_steps, :halted, :halted]
  expect ints_in(survey, x(1)) == [none, 2, 2]
  expect survey.verdict() == :inconclusive and survey.differences() == []
}

test "a sum that depends on the length is flagged if its scalar is listed" {
  job = Job { ..summing(by_lanes: true), result_scalars: [(x(2), :floats)] }
  survey = Survey.run(job, [1, 2, 4])
  expect survey.verdict() == :length_dependent
  expect survey.differences() == [Difference { lanes: 1, other_lanes: 2, place: :scalar(x(2)) }]
  expect reported_differences(survey) == ["  1 against 2 lanes: x2 is 0.25 against 0.75"]
}

test "scalars that aren't listed aren't compared" {
  var job = summing(by_lanes: true)
  if each(false, true) { job.result_scalars.push((x(3), :ints)) }
  survey = Survey.run(job, [1, 2, 4])
  expect survey.verdict() == :agrees
  expect report(survey) == """
    lanes  steps  lanes used  ending
        1     33      100.0%  halted
        2     19      100.0%  halted
        4     12      100.0%  halted
    The results are the same at each of these lengths.
    """
}

test "a listed sum that's added in order agrees" {
  job = Job { ..summing(by_lanes: false), result_scalars: [(x(2), :floats)] }
  survey = Survey.run(job, [1, 2, 4])
  expect survey.verdict() == :agrees and floats_in(survey, x(2)) == [0.25, 0.25, 0.25]
}

test "scalars follow the arrays, by run and then as each was first listed" {
  var code = Builder.new(), memory = Memory.new()
  code.fit(x(1), x(0))
  code.fit(x(5), x(0))
  code.store_scalar(x(1), x(2))
  out = memory.add_ints("out", [0])
  job = Job {
    program: code.finish(),
    memory,
    arguments: [(x(0), 8), (x(2), out)],
    result_scalars: [(x(5), :ints), (x(1), :ints), (x(5), :floats)],
  }

  expect reported_differences(Survey.run(job, [1, 2, 4])) == [
    "  1 against 2 lanes: out[0] is 1 against 2 (1 cell differs)",
    "  1 against 4 lanes: out[0] is 1 against 4 (1 cell differs)",
    "  1 against 2 lanes: x5 is 1 against 2",
    "  1 against 2 lanes: x1 is 1 against 2",
    "  1 against 4 lanes: x5 is 1 against 4",
    "  1 against 4 lanes: x1 is 1 against 4",
  ]
}

test "scalars are compared with the first run that halted" {
  survey = Survey.run(fitting_then_looping(8), [1, 4, 8], max_steps: 200)
  expect survey.verdict() == :length_dependent and ints_in(survey, x(1)) == [none, 4, 8]
  expect reported_differences(survey) == ["  4 against 8 lanes: x1 is 4 against 8"]
}

test "a scalar's NaN agrees with the same NaN, and its -0 differs from 0" {
  var job = fitting(8, (edit code) => {
    code.scalar_constant(:subtract, x(1), x(1), 2)
    code.scalar_unary(:float_from_int, x(1), x(1))
    code.set_float(x(2), 0.0)
    code.scalar(:multiply_float, x(31), x(1), x(2))
    code.scalar(:divide_float, x(30), x(2), x(2))
  })

  job.result_scalars = [(x(30), :floats), (x(31), :floats)]
  survey = Survey.run(job, [1, 2])
  expect floats_in(survey, x(30)).all(value => value is some(number) and number.is_nan())
  expect reported_differences(survey) == ["  1 against 2 lanes: x31 is -0 against 0"]
}

test "NaNs with different bits differ, and a report shows the bits" {
  var job = fitting(8, (edit code) => code.scalar_constant(:multiply, x(1), x(1), -1))
  job.result_scalars = [(x(1), :floats)]
  expect reported_differences(Survey.run(job, [2, 1]))
    == ["  2 against 1 lane: x1 is NaN 0xfffffffffffffffe against NaN 0xffffffffffffffff"]
}

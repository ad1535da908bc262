import anywidth {
  Assessment, BadTolerance, Builder, Job, Lanes, Memory, Outcome, Survey, Tolerance, report,
  report_assessment, x,
}
import ./helpers/array_jobs { marking }
import ./helpers/scalar_jobs { fitting_then_dividing, fitting_then_looping, summing }
import ./helpers/scripted_jobs {
  Script, assess, float_array, scripted, statistics, with_work_array,
}

// Checks the outcome, and all of the report that follows its table.
fn expect_report(assessment: Assessment, outcome: Outcome, findings: [Str]) {
  heading = match outcome {
    :passed => "The results are within tolerance at each of these lengths."
    :failed => "FAILED: a run trapped, or a result is outside its tolerance."
    :inconclusive => "INCONCLUSIVE: it takes two lengths or more, and every run has to finish."
  }

  expect assessment.outcome == outcome
  expect report_assessment(assessment)
    == assessment.table_of_runs + heading + findings.map(line => "\n  {line}").join("")
}

test "a sum that depends on the length can be within its tolerance" {
  job = Job { ..summing(by_lanes: true), result_scalars: [(x(2), :floats)] }
  survey = Survey.run(job, [1, 2, 4])
  tolerance = Tolerance.limit(:scalar(x(2)), absolute: 0.125, relative: 0.5)
  expect report_assessment(Assessment.of(survey, [tolerance])) == """
    lanes  steps  lanes used  ending
        1     33      100.0%  halted
        2     19      100.0%  halted
        4     12      100.0%  halted
    The results are within tolerance at each of these lengths.
      within: x2 is 0.25 at 1 lane and 0.75 at 2 lanes, 0.5 apart
    """
  expect survey.verdict() == :length_dependent

  outside = "OUTSIDE: x2 is 0.25 at 1 lane and 0.75 at 2 lanes, 0.5 apart"
  tighter = Tolerance.limit(:scalar(x(2)), absolute: 0.25)
  expect_report(Assessment.of(survey, [tighter]), :failed, [outside])
  expect_report(Assessment.of(survey, []), :failed, [outside])
}

test "the runs are compared all together, in any order" {
  job = scripted([float_array("t", [(1, [10.0]), (2, [11.0]), (4, [9.0])])])
  tolerances = [Tolerance.limit(:array("t"), absolute: 1.5)]
  expect assess(job, [1, 2], tolerances).outcome == :passed
  expect assess(job, [1, 4], tolerances).outcome == :passed

  orders: List<List<Lanes>> = [[1, 2, 4], [1, 4, 2], [2, 1, 4], [2, 4, 1], [4, 1, 2], [4, 2, 1]]
  outside = "OUTSIDE: t[0] is 9 at 4 lanes and 11 at 2 lanes, 2 apart (1 cell differs, 1 outside)"
  for lengths in orders {
    expect_report(assess(job, lengths, tolerances), :failed, [outside])
  }
}

test "the worst cell is one that's outside, if any is" {
  relative = assess(statistics(), [1, 2], [Tolerance.limit(:array("stats"), relative: 0.01)])
  expect_report(relative, :failed, [
    "OUTSIDE: stats[1] is 1 at 1 lane and 2 at 2 lanes, 1 apart (3 cells differ, 2 outside)",
  ])

  absolute = assess(statistics(), [1, 2], [Tolerance.limit(:array("stats"), absolute: 8.0)])
  expect_report(absolute, :passed, [
    "within: stats[0] is 1000 at 1 lane and 1008 at 2 lanes, 8 apart (3 cells differ)",
  ])
}

test "limits of 0 allow zeros of either sign, and the same NaN or infinity doesn't differ" {
  (nan, infinity) = (F64.nan(), F64.infinity())
  job = scripted([float_array("t", [(1, [0.0, nan, infinity]), (2, [-0.0, nan, infinity])])])
  expect_report(assess(job, [1, 2], [Tolerance.limit(:array("t"))]), :passed, [
    "within: t[0] is -0 at 2 lanes and 0 at 1 lane, 0 apart (1 cell differs)",
  ])

  expect_report(assess(job, [1, 2], []), :failed, [
    "OUTSIDE: t[0] is -0 at 2 lanes and 0 at 1 lane, 0 apart (1 cell differs, 1 outside)",
  ])
}

test "a NaN or a spread that overflows is outside any limits" {
  (nan, infinity) = (F64.nan(), F64.infinity())
  t = float_array("t", [
    (1, [0.0, nan, infinity, nan, -1e308]),
    (2, [-0.0, nan, infinity, 5.0, 1e308]),
  ])
  tolerance = Tolerance.limit(:array("t"), absolute: 1e308, relative: 1.0)
  values = "5 at 2 lanes and NaN 0x7ff8000000000000 at 1 lane"
  outside = "OUTSIDE: t[3] is {values}, Infinity apart (3 cells differ, 2 outside)"
  expect_report(assess(scripted([t]), [1, 2], [tolerance]), :failed, [outside])
}

test "ignored results are shown, arrays first, and the spread of integers doesn't wrap" {
  values = "-9223372036854775808 at 1 lane and 9223372036854775807 at 2 lanes"
  work = "ignored: work[1] is {values}, 18446744073709551615 apart (2 cells differ)"
  both = [Tolerance.ignore(:scalar(x(1))), Tolerance.ignore(:array("work"))]
  expect_report(assess(with_work_array(), [1, 2], both), :passed, [
    work,
    "ignored: x1 is 1 at 1 lane and 2 at 2 lanes, 1 apart",
  ])

  expect_report(assess(with_work_array(), [1, 2], both[1..]), :failed, [
    work,
    "OUTSIDE: x1 is 1 at 1 lane and 2 at 2 lanes, 1 apart",
  ])
}

test "a run that's out of steps isn't compared, and doesn't hide a failure" {
  (job, ignoring) = (fitting_then_looping(8), [Tolerance.ignore(:scalar(x(1)))])
  survey = Survey.run(job, [1, 4, 8], max_steps: 200)
  expect survey.runs.map(run => run.ending) == [:out_of_steps, :halted, :halted]

  values = "x1 is 4 at 4 lanes and 8 at 8 lanes, 4 apart"
  expect_report(Assessment.of(survey, ignoring), :inconclusive, ["ignored: {values}"])
  expect_report(Assessment.of(survey, []), :failed, ["OUTSIDE: {values}"])
  expect_report(assess(job, [4, 4], []), :inconclusive, [])
}

test "a run that trapped isn't compared, and fails the assessment" {
  (job, ignoring) = (fitting_then_dividing(), [Tolerance.ignore(:scalar(x(1)))])
  finding = "ignored: x1 is 2 at 2 lanes and 4 at 4 lanes, 2 apart"
  expect_report(assess(job, [2, 4], ignoring), :passed, [finding])
  expect_report(assess(job, [1, 2, 4], ignoring), :failed, [finding])
  expect_report(assess(job, [1], ignoring), :failed, [])
}

test "lengths and counts have commas, as in a survey's report, and values don't" {
  survey = Survey.run(marking([List.filled(1200, true)]), [1, 2000])
  values = "1 at 1 lane and 2000 at 2,000 lanes, 1999 apart"
  outside = "OUTSIDE: array0[0] is {values} (1,200 cells differ, 1,200 outside)"
  expect_report(Assessment.of(survey, []), :failed, [outside])
}

test "an array's name can't add lines to an assessment's report" {
  job = scripted([float_array("a\n\u{1b}", [(1, [1.0]), (2, [2.0])])])
  expect_report(assess(job, [1, 2], [Tolerance.ignore(:array("a\n\u{1b}"))]), :passed, [
    "ignored: a\u{fffd}\u{fffd}[0] is 1 at 1 lane and 2 at 2 lanes, 1 apart (1 cell differs)",
  ])
}

test "a report has a line for each finding, whether it's ignored, outside or within" {
  sums: List<(Lanes, List<F64>)> = [(1, [0.25]), (2, [0.75])]
  job = scripted([
    float_array("work", [(1, [3.0, 0.0]), (2, [3.0, 4.0])]),
    float_array("stats", [(1, [1000.0, 1.0, 5.0, 7.0]), (2, [1008.0, 2.0, 5.0, 6.0])]),
    Script { ..float_array("", sums), subject: :scalar(x(2)) },
  ])

  tolerances = [
    Tolerance.ignore(:array("work")),
    Tolerance.limit(:array("stats"), relative: 0.01),
    Tolerance.limit(:scalar(x(2)), absolute: 0.125, relative: 0.5),
  ]

  expect report_assessment(assess(job, [1, 2], tolerances)) == """
    lanes  steps  lanes used  ending
        1     29           -  halted
        2     29           -  halted
    FAILED: a run trapped, or a result is outside its tolerance.
      ignored: work[1] is 0 at 1 lane and 4 at 2 lanes, 4 apart (1 cell differs)
      OUTSIDE: stats[1] is 1 at 1 lane and 2 at 2 lanes, 1 apart (3 cells differ, 2 outside)
      within: x2 is 0.25 at 1 lane and 0.75 at 2 lanes, 0.5 apart
    """
}

test "an assessment trusts how a result is marked, even an integer that's marked as a float" {
  var code = Builder.new()
  code.set(x(0), 1000)
  code.fit(x(1), x(0))
  code.scalar(:divide, x(2), x(0), x(1))
  code.store_scalar(x(2), x(3))

  var job = Job { program: code.finish(), memory: Memory.new(), result_scalars: [(x(2), :floats)] }
  job.arguments.push((x(3), job.memory.add_floats("count", [0.0])))
  tolerances = [
    Tolerance.limit(:scalar(x(2)), absolute: 1e-12),
    Tolerance.limit(:array("count"), absolute: 1e-12),
  ]

  values = "1.235e-321 at 4 lanes and 4.94e-321 at 1 lane, 3.705e-321 apart"
  expect_report(assess(job, [1, 4], tolerances), :passed, [
    "within: count[0] is {values} (1 cell differs)",
    "within: x2 is {values}",
  ])

  job.result_scalars = [(x(2), :ints)]
  expect assess(job, [1, 4], tolerances) fails BadTolerance {
    at: 0,
    reason: :limits_on_integers,
    ..,
  }
}

test "a survey at no lengths is inconclusive, and its job's floats can still have limits" {
  var job = Job { program: Builder.new().finish(), memory: Memory.new() }
  _ = job.memory.add_ints("grid", [1, 2, 3], :read_only)
  _ = job.memory.add_floats("out", [0.5])
  survey = Survey.run(job, [])
  expect report(survey) == """
    lanes  steps  lanes used  ending
    INCONCLUSIVE: it takes two lengths or more, and every run has to finish.
    """

  assessment = Assessment.of(survey, [Tolerance.limit(:array("out"), absolute: 1.0)])
  expect assessment.outcome == :inconclusive and assessment.findings == []
  expect report_assessment(assessment) == report(survey)
  expect assessment.table_of_runs == "lanes  steps  lanes used  ending\n"
}

test "an array's name can't add lines to the table of runs, in either report" {
  var code = Builder.new(), memory = Memory.new()
  code.load_scalar(x(1), x(0), 1)
  rain = memory.add_ints("rain\nfall", [0])
  survey = Survey.run(Job { program: code.finish(), memory, arguments: [(x(0), rain)] }, [1, 2])
  rows = """
    lanes  steps  lanes used  ending
        1      0           -  trapped at instruction 0: rain\u{fffd}fall[1] is unmapped
        2      0           -  trapped at instruction 0: rain\u{fffd}fall[1] is unmapped
    """
  expect report(survey) == "{rows}\nThe program TRAPS in the same way at each of these lengths."

  assessment = Assessment.of(survey, [])
  expect assessment.table_of_runs == "{rows}\n"
  expect_report(assessment, :failed, [])
}

// README.md warns about this.
test "by rounding, another length can turn a failure into a pass with a relative limit under 1" {
  values: List<(Lanes, List<F64>)> = [
    (1, [9.212405648949533]),
    (2, [-37.83036462582294]),
    (3, [-37.830364625822945]),
  ]
  job = scripted([Script { ..float_array("", values), subject: :scalar(x(2)) }])
  tolerances = [Tolerance.limit(:scalar(x(2)), absolute: 12.995442111531826, relative: 0.9)]
  highest = "9.212405648949533 at 1 lane"
  expect_report(assess(job, [1, 2], tolerances), :failed, [
    "OUTSIDE: x2 is -37.83036462582294 at 2 lanes and {highest}, 47.04277027477247 apart",
  ])

  expect_report(assess(job, [1, 2, 3], tolerances), :passed, [
    "within: x2 is -37.830364625822945 at 3 lanes and {highest}, 47.04277027477248 apart",
  ])
}

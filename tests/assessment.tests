import anywidth { BadTolerance, Lanes, Reading, Subject, Tolerance, word_from_float, x }
import ./helpers/scalar_jobs { fitting_then_dividing, fitting_then_looping }
import ./helpers/scripted_jobs {
  Script, assess, float_array, scripted, statistics, with_work_array,
}

test "a caller can read a finding's counts and its worst cell" {
  assessment = assess(statistics(), [2, 1], [Tolerance.limit(:array("stats"), relative: 0.01)])
  expect assessment.outcome == :failed and assessment.findings.size == 1

  finding = assessment.findings[0]
  expect finding.subject == :array("stats") and finding.standing == :outside
  expect finding.cells_differing == 3 and finding.cells_outside == 2
  expect finding.worst.index == 1 and finding.worst.spread() == :floats(1.0)
  expect finding.worst.lowest == Reading { bits: word_from_float(1.0), lanes: 1 }
  expect finding.worst.highest == Reading { bits: word_from_float(2.0), lanes: 2 }
}

test "an ignored result has a finding, with no cells outside" {
  tolerances = [Tolerance.ignore(:scalar(x(1))), Tolerance.ignore(:array("work"))]
  assessment = assess(with_work_array(), [1, 2], tolerances)
  expect assessment.outcome == :passed
  expect assessment.findings.map(found => found.subject) == [:array("work"), :scalar(x(1))]
  expect assessment.findings.all(found => found.standing is :ignored and found.cells_outside == 0)
}

test "an array and a scalar with the same name have their own tolerances" {
  job = scripted([
    Script { subject: :scalar(x(1)), format: :ints, words: [(1, [1]), (2, [2])] },
    float_array("x1", [(1, [1.0]), (2, [2.0])]),
  ])

  findings = assess(job, [1, 2], [Tolerance.ignore(:array("x1"))]).findings
  expect findings.map(found => found.standing) == [:ignored, :outside]
}

test "no tolerance excuses a trap or a run that didn't finish" {
  ignoring = [Tolerance.ignore(:scalar(x(1)))]
  expect assess(fitting_then_dividing(), [1, 2, 4], ignoring).outcome == :failed
  expect assess(fitting_then_looping(8), [1, 4, 8], ignoring).outcome == :inconclusive
}

test "it takes two different lengths to pass" {
  assessment = assess(statistics(), List.filled(each(0..3), Lanes(2)), [])
  expect assessment.outcome == :inconclusive and assessment.findings == []
}

test "an assessment is refused for a bad tolerance, even if there are no runs" {
  lengths = List.filled_by(each(0, 2), at => Lanes(at + 1))
  (work, out, typo) = (Subject.array("work"), Subject.array("out"), Subject.array("wrok"))
  job = with_work_array()
  for subject in [typo, :scalar(x(2))] {
    expect assess(job, lengths, [Tolerance.ignore(subject)]) fails BadTolerance {
      at: 0,
      reason: :no_such_result,
      ..,
    }
  }

  again = [Tolerance.ignore(out), Tolerance.limit(out, absolute: 1.0), Tolerance.ignore(typo)]
  expect assess(job, lengths, again) fails BadTolerance { at: 1, reason: :named_again, .. }

  for subject in [work, :scalar(x(1))] {
    expect assess(job, lengths, [Tolerance.limit(subject)]) fails BadTolerance {
      at: 0,
      reason: :limits_on_integers,
      ..,
    }
  }

  for (absolute, relative) in [(-1.0, 0.0), (0.0, F64.nan()), (F64.infinity(), 0.0)] {
    expect assess(job, lengths, [Tolerance.limit(out, absolute, relative)]) fails BadTolerance {
      at: 0,
      reason: :bad_limit,
      ..,
    }
  }
}

// README.md warns about this.
test "a relative limit goes by the largest magnitude in any run" {
  job = scripted([float_array("t", [(1, [-1.0]), (2, [1.0]), (4, [10.0])])])
  tolerances = [Tolerance.limit(:array("t"), relative: 1.5)]
  expect assess(job, [1, 2], tolerances).outcome == :failed
  expect assess(job, [1, 2, 4], tolerances).outcome == :passed
}

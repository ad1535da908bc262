import anywidth {
  Assessment, BadTolerance, Builder, Format, Job, Lanes, Memory, Reading, Subject, Survey,
  Tolerance, word_from_float, x,
}
import ./result_scalars { fitting, fitting_then_looping }

// A result, and the words that it's to end with at each of some lengths.
pub data Script { subject: Subject, format: Format, words: List<(Lanes, List<Int>)> }

pub fn float_array(name: Str, values: [(Lanes, List<F64>)]) -> Script {
  words = values.map(((lanes, numbers)) => (lanes, numbers.map(word_from_float)))
  Script { subject: :array(name), format: :floats, words }
}

// Makes a job that branches on `fit`, and stores the words that are given for its length. It keeps
// that length in x31 for `add_code`, which goes last.
pub fn scripted_then(scripts: [Script], add_code: fn(edit Builder)) -> Job {
  (length, base, scratch) = (x(31), x(30), x(29))
  var code = Builder.new(), job = Job { program: Builder.new().finish(), memory: Memory.new() }
  code.set(length, Int.max_value())
  code.fit(length, length)
  for script in scripts {
    size = script.words[0].1.size
    match (script.subject, script.format) {
      (:array(name), :ints) => code.set(base, job.memory.add_ints(name, List.filled(size, 0)))
      (:array(name), :floats) => code.set(base, job.memory.add_floats(name, List.filled(size, 0.0)))
      (:scalar(register), format) => job.result_scalars.push((register, format))
    }

    for (lanes, words) in script.words {
      skip = code.label()
      code.set(scratch, lanes)
      code.branch(:not_equal, length, scratch, skip)
      for index, bits in words {
        if script.subject is :scalar(register) {
          code.set(register, bits)
        } else {
          code.set(scratch, bits)
          code.store_scalar(scratch, base, index)
        }
      }

      code.place(skip)
    }
  }

  add_code(edit code)
  Job { ..job, program: code.finish() }
}

pub fn scripted(scripts: [Script]) -> Job {
  scripted_then(scripts, (edit _code) => {})
}

pub fn assess(job: Job, lengths: [Lanes], tolerances: [Tolerance]) -> Assessment {
  Assessment.of(Survey.run(job, lengths, max_steps: 200), tolerances)
}

pub fn statistics() -> Job {
  scripted([float_array("stats", [(1, [1000.0, 1.0, 5.0, 7.0]), (2, [1008.0, 2.0, 5.0, 6.0])])])
}

// Its answer in `out` is the same at 1 and 2 lanes, but `work` and x1 aren't.
pub fn with_work_array() -> Job {
  work: List<(Lanes, List<Int>)> = [(1, [1, Int.min_value()]), (2, [2, Int.max_value()])]
  scripted([
    Script { subject: :array("work"), format: :ints, words: work },
    float_array("out", [(1, [2.5]), (2, [2.5])]),
    Script { subject: :scalar(x(1)), format: :ints, words: [(1, [1]), (2, [2])] },
  ])
}

// Lists its length in x1, and traps at one lane.
pub fn fitting_then_dividing() -> Job {
  fitting(8, (edit code) => {
    code.scalar_constant(:subtract, x(2), x(1), 1)
    code.scalar(:divide, x(2), x(1), x(2))
  })
}

test "a caller can read a finding's counts and its worst cell" {
  assessment = assess(statistics(), [2, 1], [Tolerance.limit(:array("stats"), relative: 0.01)])
  expect assessment.outcome == :failed and assessment.findings.size == 1

  finding = assessment.findings[0]
  expect finding.subject == :array("stats") and finding.standing == :outside
  expect finding.cells_differing == 3 and finding.cells_outside == 2
  expect finding.worst.index == 1 and finding.worst.spread() == :floats(1.0)
  expect finding.worst.lowest == Reading { bits: word_from_float(1.0), lanes: 1 }
  expect finding.worst.highest == Reading { bits: word_from_float(2.0), lanes: 2 }
}

test "an ignored result has a finding, with no cells outside" {
  tolerances = [Tolerance.ignore(:scalar(x(1))), Tolerance.ignore(:array("work"))]
  assessment = assess(with_work_array(), [1, 2], tolerances)
  expect assessment.outcome == :passed
  expect assessment.findings.map(found => found.subject) == [:array("work"), :scalar(x(1))]
  expect assessment.findings.all(found => found.standing is :ignored and found.cells_outside == 0)
}

test "an array and a scalar with the same name have their own tolerances" {
  job = scripted([
    Script { subject: :scalar(x(1)), format: :ints, words: [(1, [1]), (2, [2])] },
    float_array("x1", [(1, [1.0]), (2, [2.0])]),
  ])

  findings = assess(job, [1, 2], [Tolerance.ignore(:array("x1"))]).findings
  expect findings.map(found => found.standing) == [:ignored, :outside]
}

test "no tolerance excuses a trap or a run that didn't finish" {
  ignoring = [Tolerance.ignore(:scalar(x(1)))]
  expect assess(fitting_then_dividing(), [1, 2, 4], ignoring).outcome == :failed
  expect assess(fitting_then_looping(8), [1, 4, 8], ignoring).outcome == :inconclusive
}

test "it takes two different lengths to pass" {
  assessment = assess(statistics(), List.filled(each(0..3), Lanes(2)), [])
  expect assessment.outcome == :inconclusive and assessment.findings == []
}

test "an assessment is refused for a bad tolerance, even if there are no runs" {
  lengths = List.filled_by(each(0, 2), at => Lanes(at + 1))
  (work, out, typo) = (Subject.array("work"), Subject.array("out"), Subject.array("wrok"))
  job = with_work_array()
  for subject in [typo, :scalar(x(2))] {
    expect assess(job, lengths, [Tolerance.ignore(subject)]) fails BadTolerance {
      at: 0,
      reason: :no_such_result,
      ..,
    }
  }

  again = [Tolerance.ignore(out), Tolerance.limit(out, absolute: 1.0), Tolerance.ignore(typo)]
  expect assess(job, lengths, again) fails BadTolerance { at: 1, reason: :named_again, .. }

  for subject in [work, :scalar(x(1))] {
    expect assess(job, lengths, [Tolerance.limit(subject)]) fails BadTolerance {
      at: 0,
      reason: :limits_on_integers,
      ..,
    }
  }

  for (absolute, relative) in [(-1.0, 0.0), (0.0, F64.nan()), (F64.infinity(), 0.0)] {
    expect assess(job, lengths, [Tolerance.limit(out, absolute, relative)]) fails BadTolerance {
      at: 0,
      reason: :bad_limit,
      ..,
    }
  }
}

// README.md warns about this.
test "a relative limit goes by the largest magnitude in any run" {
  job = scripted([float_array("t", [(1, [-1.0]), (2, [1.0]), (4, [10.0])])])
  tolerances = [Tolerance.limit(:array("t"), relative: 1.5)]
  expect assess(job, [1, 2], tolerances).outcome == :failed
  expect assess(job, [1, 2, 4], tolerances).outcome == :passed
}

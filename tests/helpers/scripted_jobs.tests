// Jobs that end with whatever words a test chooses for each length, for the tests of assessments.

import anywidth {
  Assessment, Builder, Format, Job, Lanes, Memory, Subject, Survey, Tolerance, word_from_float, x,
}

// A result, and the words that it's to end with at each of some lengths.
pub data Script { subject: Subject, format: Format, words: List<(Lanes, List<Int>)> }

pub fn float_array(name: Str, values: [(Lanes, List<F64>)]) -> Script {
  words = values.map(((lanes, numbers)) => (lanes, numbers.map(word_from_float)))
  Script { subject: :array(name), format: :floats, words }
}

// Makes a job that branches on `fit`, and stores the words that are given for its length. It keeps
// that length in x31 for `add_code`, which goes last.
pub fn scripted_then(scripts: [Script], add_code: fn(edit Builder)) -> Job {
  (length, base, scratch) = (x(31), x(30), x(29))
  var code = Builder.new(), job = Job { program: Builder.new().finish(), memory: Memory.new() }
  code.set(length, Int.max_value())
  code.fit(length, length)
  for script in scripts {
    size = script.words[0].1.size
    match (script.subject, script.format) {
      (:array(name), :ints) => code.set(base, job.memory.add_ints(name, List.filled(size, 0)))
      (:array(name), :floats) => code.set(base, job.memory.add_floats(name, List.filled(size, 0.0)))
      (:scalar(register), format) => job.result_scalars.push((register, format))
    }

    for (lanes, words) in script.words {
      skip = code.label()
      code.set(scratch, lanes)
      code.branch(:not_equal, length, scratch, skip)
      for index, bits in words {
        if script.subject is :scalar(register) {
          code.set(register, bits)
        } else {
          code.set(scratch, bits)
          code.store_scalar(scratch, base, index)
        }
      }

      code.place(skip)
    }
  }

  add_code(edit code)
  Job { ..job, program: code.finish() }
}

pub fn scripted(scripts: [Script]) -> Job {
  scripted_then(scripts, (edit _code) => {})
}

pub fn statistics() -> Job {
  scripted([float_array("stats", [(1, [1000.0, 1.0, 5.0, 7.0]), (2, [1008.0, 2.0, 5.0, 6.0])])])
}

// Its answer in `out` is the same at 1 and 2 lanes, but `work` and x1 aren't.
pub fn with_work_array() -> Job {
  work: List<(Lanes, List<Int>)> = [(1, [1, Int.min_value()]), (2, [2, Int.max_value()])]
  scripted([
    Script { subject: :array("work"), format: :ints, words: work },
    float_array("out", [(1, [2.5]), (2, [2.5])]),
    Script { subject: :scalar(x(1)), format: :ints, words: [(1, [1]), (2, [2])] },
  ])
}

// Surveys a job, with enough steps for a script, and assesses it.
pub fn assess(job: Job, lengths: [Lanes], tolerances: [Tolerance]) -> Assessment {
  Assessment.of(Survey.run(job, lengths, max_steps: 200), tolerances)
}

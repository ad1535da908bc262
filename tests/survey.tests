import anywidth { Difference, Job, Lanes, Place, Survey, m, x }
import ./helpers/array_jobs { count, job_with_out, marking, numbering, out, unmasked_fill }

test "a portable program agrees, though its registers and step counts differ" {
  survey = Survey.run(numbering(10), [1, 3, 4, 64])
  expect survey.verdict() == :agrees and survey.differences() == []
  expect survey.runs.map(run => run.lanes) == [1, 3, 4, 64]
  expect survey.runs[1].memory.floats("out") == List.filled_by(10, at => F64(at))
}

test "a program that stores its lane numbers is flagged, with the cells that differ" {
  survey = Survey.run(numbering(10, x(9)), [10, 4, 16])
  expect survey.verdict() == :length_dependent
  expect survey.differences()
    == [Difference { lanes: 10, other_lanes: 4, place: :cells("out", 4, 6) }]
}

test "a program that could differ isn't flagged unless it does" {
  expect Survey.run(numbering(10, x(9)), [10, 16]).verdict() == :agrees
  expect Survey.run(unmasked_fill(0.0), [1, 2]).verdict() == :agrees
}

test "a NaN agrees with a NaN, and a negative zero differs from a zero" {
  nan = job_with_out(0, (edit code) => {
    code.scalar(:divide_float, x(4), count, count)
    code.store_scalar(x(4), out)
  })

  expect Survey.run(nan, [1, 2]).verdict() == :agrees
  expect Survey.run(unmasked_fill(-0.0), [1, 2]).verdict() == :length_dependent
}

test "a trap at the first length doesn't hide a difference between the others" {
  expect Survey.run(unmasked_fill(1.0), [11, 2, 3]).differences() == [
    Difference { lanes: 11, other_lanes: 2, place: :ending },
    Difference { lanes: 11, other_lanes: 3, place: :ending },
    Difference { lanes: 2, other_lanes: 3, place: :cells("out", 2, 1) },
  ]
}

test "runs that hit the same trap don't differ, however much they had stored" {
  survey = Survey.run(numbering(11), [1, 4, 16])
  expect survey.runs[0].memory.ints("out") != survey.runs[1].memory.ints("out")
  expect survey.verdict() == :always_traps and survey.differences() == []
}

test "a run that's out of steps is no evidence either way" {
  unfinished = Survey.run(numbering(10), [1, 5, 10], max_steps: 30)
  expect unfinished.runs.map(run => run.ending) == [:out_of_steps, :halted, :halted]
  expect unfinished.verdict() == :inconclusive and unfinished.differences() == []

  expect Survey.run(numbering(10, x(9)), [1, 5, 10], max_steps: 30).verdict() == :length_dependent
  expect Survey.run(numbering(10), [1, 5], max_steps: 0).verdict() == :inconclusive
}

test "it takes two different lengths to agree" {
  lengths = List.filled(each(0..3), Lanes(4))
  expect Survey.run(numbering(10), lengths).verdict() == :inconclusive
}

test "differences are listed exactly when a program is flagged" {
  for job in [numbering(10), numbering(11), numbering(10, x(9)), unmasked_fill(1.0)] {
    choices: List<Lanes> = [1, 5, 10, 11, 12]
    for n in 0..125 {
      survey = Survey.run(job, [choices[n / 25], choices[n / 5 % 5], choices[n % 5]], 30)
      expect survey.differences().is_empty() == (survey.verdict() != :length_dependent)
    }
  }
}

// Stores the machine's length in the first three cells, having found it out in three ways.
fn measuring() -> Job {
  job_with_out(Int.max_value(), (edit code) => {
    code.fit(x(4), count)
    code.mask_all(m(0))
    code.count_active(x(5), m(0))
    code.mask_first(m(1), count)
    code.count_active(x(6), m(1))
    for at, length in [x(4), x(5), x(6)] { code.store_scalar(length, out, at) }
  })
}

test "each run's program sees the length that was asked for, in the order that it was asked" {
  lengths: List<Lanes> = [129, 1, 128, 7, 7, 257, 4097, 65_537]
  runs = Survey.run(measuring(), lengths).runs
  expect runs.map(run => run.lanes) == lengths and runs.map(run => run.usage.lanes) == lengths
  for run in runs {
    expect (try run.memory.ints("out"))[..3] == [Int(run.lanes); 3]
  }
}

test "a run doesn't see what an earlier one stored" {
  counting = job_with_out(0, (edit code) => {
    code.load_scalar(x(4), out)
    code.scalar_constant(:add, x(4), x(4), 1)
    code.store_scalar(x(4), out)
  })

  for run in Survey.run(counting, [1, 2, 2]).runs { expect (try run.memory.ints("out"))[0] == 1 }
}

test "each run has exactly max_steps to spend" {
  expect Survey.run(measuring(), [1, 2], max_steps: 8).runs.all(run => run.ending is :halted)
  expect Survey.run(measuring(), [1, 2], max_steps: 7).runs.all(run => run.ending is :out_of_steps)
}

test "two traps differ if their instructions, their kinds or their addresses do" {
  by_instruction = job_with_out(0, (edit code) => {
    code.set(x(4), 2)
    code.fit(x(4), x(4))
    code.scalar_constant(:subtract, x(4), x(4), 1)
    code.scalar(:divide, x(5), x(4), x(4))
    code.scalar_constant(:divide, x(5), x(4), 0)
  })

  by_address = job_with_out(2, (edit code) => {
    code.fit(x(4), count)
    code.load_scalar(x(5), x(4))
  })

  var by_kind = job_with_out(2, (edit code) => {
    code.fit(x(4), count)
    code.scalar(:add, x(4), x(4), x(5))
    code.store_scalar(x(4), x(4))
  })

  by_kind.arguments.push((x(5), by_kind.memory.add_ints("locked", [0, 0], :read_only)))

  for job in [by_instruction, by_address, by_kind] {
    survey = Survey.run(job, [1, 2])
    expect survey.runs.all(run => run.ending is :trapped(_))
    expect survey.verdict() == :length_dependent
    expect survey.differences() == [Difference { lanes: 1, other_lanes: 2, place: :ending }]
  }
}

test "every array that differs is listed, with its first cell and count" (arrays: [List<Bool>; 3]) {
  var expected = List<Difference>()
  for other_lanes in [2, 9] {
    for number, marks in arrays {
      first = marks.find(true) else continue
      place = Place.cells("array{number}", first, marks.count(is_marked => is_marked))
      expected.push(Difference { lanes: 5, other_lanes, place })
    }
  }

  expect Survey.run(marking(arrays), [5, 2, 5, 9]).differences() == expected
}

test "a caller can compare two surveys" {
  expect Survey.run(numbering(10), [1, 2]) == Survey.run(numbering(10), [1, 2])
  expect Survey.run(numbering(10), [1, 2]) != Survey.run(numbering(10), [1, 3])
}

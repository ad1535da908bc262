import anywidth { Survey, m, report, v, x }
import ./helpers/array_jobs { job_with_out, marking, numbering, unmasked_fill }

test "a report shows each run's usage and ending, and then what differs" {
  expect report(Survey.run(unmasked_fill(1.5), [2, 4, 16])) == """
    lanes  steps  lanes used  ending
        2      4      100.0%  halted
        4      4      100.0%  halted
       16      3      100.0%  trapped at instruction 3: out[10] is unmapped
    The results DEPEND ON THE LENGTH.
      2 against 16 lanes: the runs end differently
      2 against 4 lanes: out[2] is 0 against 1.5 (2 cells differ)
    """
}

test "a report names the limit that stopped a run" {
  expect report(Survey.run(numbering(10), [1, 16], max_steps: 20)) == """
    lanes  steps  lanes used  ending
        1     20      100.0%  stopped at max_steps
       16     11       62.5%  halted
    INCONCLUSIVE: it takes two lengths or more, and every run has to finish.
    """
}

test "floats that differ never print alike" {
  expect report(Survey.run(unmasked_fill(-0.0), [1, 2])).ends_with("0 against -0 (1 cell differs)")
  expect report(Survey.run(unmasked_fill(F64.nan()), [1, 2])).contains("NaN 0x7ff8000000000000")
}

test "a scalar program has no lane usage to show" {
  job = job_with_out(0, (edit code) => code.load_scalar(x(4), x(9), 5))
  expect report(Survey.run(job, [1, 2])) == """
    lanes  steps  lanes used  ending
        1      0           -  trapped at instruction 0: address 5 is unmapped
        2      0           -  trapped at instruction 0: address 5 is unmapped
    The program TRAPS in the same way at each of these lengths.
    """
}

test "a report says when the runs agree" {
  expect report(Survey.run(numbering(10), [5, 16])) == """
    lanes  steps  lanes used  ending
        5     19      100.0%  halted
       16     11       62.5%  halted
    The results are the same at each of these lengths.
    """
}

test "a report rounds lane usage to one decimal" {
  job = job_with_out(9_999, (edit code) => {
    code.mask_first(m(0), x(1))
    code.broadcast(v(0), x(1), m(0))
  })

  survey = Survey.run(job, [10_000])
  expect survey.runs[0].usage.share_used() == 0.9999
  expect report(survey).lines()[1] == "10000      2      100.0%  halted"
}

test "a report shows each differing cell as it is in the two runs that it names" {
  job = marking([[false], [false, true, true]])
  expect report(Survey.run(job, [5, 1, 9])).lines()[4..] == [
    "The results DEPEND ON THE LENGTH.",
    "  5 against 1 lane: array1[1] is 5 against 1 (2 cells differ)",
    "  5 against 9 lanes: array1[1] is 5 against 9 (2 cells differ)",
  ]
}

test "a report names each kind of fault" {
  dividing = job_with_out(0, (edit code) => code.scalar(:remainder, x(4), x(4), x(4)))
  converting = job_with_out(0, (edit code) => {
    code.set_float(x(4), 1e19)
    code.scalar_unary(:int_from_float, x(4), x(4))
  })

  var storing = job_with_out(0, (edit code) => code.store_scalar(x(4), x(5), 1))
  storing.arguments.push((x(5), storing.memory.add_ints("locked", [0, 0], :read_only)))

  expect report(Survey.run(dividing, [1])).contains("instruction 0: division by zero\n")
  expect report(Survey.run(converting, [1])).contains("1: a float doesn't fit in an integer\n")
  expect report(Survey.run(storing, [1])).contains("instruction 0: locked[1] is read-only\n")
}

test "an array's name can't add lines to a report, or send codes to a terminal" {
  var job = job_with_out(9, (edit code) => {
    code.fit(x(4), x(1))
    code.store_scalar(x(4), x(5))
  })

  job.arguments.push((x(5), job.memory.add_ints("rain\r\n\u{1b}[2J", [0])))
  expect report(Survey.run(job, [1, 2])).lines()[4..]
    == ["  1 against 2 lanes: rain\u{fffd}\u{fffd}\u{fffd}[2J[0] is 1 against 2 (1 cell differs)"]
}

test "both lengths in a difference have commas, and values, indexes and the table's lengths don't" {
  var fitting = job_with_out(100_000, (edit code) => code.fit(x(2), x(1)))
  fitting.result_scalars = [(x(2), :ints)]
  expect report(Survey.run(fitting, [1000, 2000])) == """
    lanes  steps  lanes used  ending
     1000      1           -  halted
     2000      1           -  halted
    The results DEPEND ON THE LENGTH.
      1,000 against 2,000 lanes: x2 is 1000 against 2000
    """

  late_cell = marking([List.filled(1200, false) + [true]])
  expect report(Survey.run(late_cell, [1000, 2000])).lines()[4..]
    == ["  1,000 against 2,000 lanes: array0[1200] is 1000 against 2000 (1 cell differs)"]
  expect report(Survey.run(unmasked_fill(1.5), [1000, 1])).lines()[4..]
    == ["  1,000 against 1 lane: the runs end differently"]
}

import anywidth { Survey, report, x }
import ./survey { job_of, numbering, unmasked_fill }

test "a report shows each run's usage and ending, and then what differs" {
  expect report(Survey.run(unmasked_fill(1.5), [2, 4, 16])) == """
    lanes  steps  lanes used  ending
        2      4      100.0%  halted
        4      4      100.0%  halted
       16      3      100.0%  trapped at instruction 3: out[10] is unmapped
    The results DEPEND ON THE LENGTH.
      2 against 16 lanes: the runs end differently
      2 against 4 lanes: out[2] is 0 against 1.5 (2 cells differ)
    """
}

test "a report names the limit that stopped a run" {
  expect report(Survey.run(numbering(10), [1, 16], max_steps: 20)) == """
    lanes  steps  lanes used  ending
        1     20      100.0%  stopped at max_steps
       16     11       62.5%  halted
    INCONCLUSIVE: it takes two lengths or more, and every run has to finish.
    """
}

test "floats that differ never print alike" {
  expect report(Survey.run(unmasked_fill(-0.0), [1, 2])).ends_with("0 against -0 (1 cell differs)")
  expect report(Survey.run(unmasked_fill(F64.nan()), [1, 2])).contains("NaN 0x7ff8000000000000")
}

test "a scalar program has no lane usage to show" {
  job = job_of(0, (edit code) => code.load_scalar(x(4), x(9), 5))
  expect report(Survey.run(job, [1, 2])) == """
    lanes  steps  lanes used  ending
        1      0           -  trapped at instruction 0: address 5 is unmapped
        2      0           -  trapped at instruction 0: address 5 is unmapped
    The program TRAPS in the same way at each of these lengths.
    """
}

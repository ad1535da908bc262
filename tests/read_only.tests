import anywidth { Builder, Job, Memory, Survey, report, x }

// Stores the machine's length, up to 8, in `grid` or in `out`.
fn storing_length(is_into_grid: Bool) -> Job {
  var code = Builder.new(), memory = Memory.new()
  code.set(x(2), 8)
  code.fit(x(2), x(2))
  code.store_scalar(x(2), x(0))
  (grid, out) = (memory.add_ints("grid", [1, 2, 3], :read_only), memory.add_ints("out", [0]))
  Job { program: code.finish(), memory, arguments: [(x(0), if is_into_grid { grid } else { out })] }
}

test "each run has its own writable arrays, and the job's read-only ones" {
  job = storing_length(is_into_grid: false)
  runs = Survey.run(job, [1, 2, 4]).runs
  expect runs.map(run => run.lanes) == [1, 2, 4]
  for run in runs {
    expect run.memory.ints("out") == [Int(run.lanes)] and run.memory.ints("grid") == [1, 2, 3]
  }

  expect job.memory.ints("out") == [0]
}

test "no run can store to a read-only array" {
  job = storing_length(is_into_grid: true)
  survey = Survey.run(job, [1, 2, 4])
  expect survey.verdict() == :always_traps
  expect report(survey).count("trapped at instruction 2: grid[0] is read-only\n") == 3
  expect survey.runs.all(run => run.memory == job.memory) and job.memory.ints("grid") == [1, 2, 3]
}

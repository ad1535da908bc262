import anywidth {
  Assessment, Builder, Format, Job, Lanes, Machine, Memory, Survey, report, report_assessment, x,
}
import random
import tasks
import ./helpers/generator

// Stores the machine's length, up to 8, in `grid` or in `out`.
fn storing_length(is_into_grid: Bool) -> Job {
  var code = Builder.new(), memory = Memory.new()
  code.set(x(2), 8)
  code.fit(x(2), x(2))
  code.store_scalar(x(2), x(0))
  (grid, out) = (memory.add_ints("grid", [1, 2, 3], :read_only), memory.add_ints("out", [0]))
  Job { program: code.finish(), memory, arguments: [(x(0), if is_into_grid { grid } else { out })] }
}

test "each run has its own writable arrays, and the job's read-only ones" {
  job = storing_length(is_into_grid: false)
  runs = Survey.run(job, [1, 2, 4]).runs
  expect runs.map(run => run.lanes) == [1, 2, 4]
  for run in runs {
    expect run.memory.ints("out") == [Int(run.lanes)] and run.memory.ints("grid") == [1, 2, 3]
  }

  expect job.memory.ints("out") == [0]
}

test "no run can store to a read-only array" {
  job = storing_length(is_into_grid: true)
  survey = Survey.run(job, [1, 2, 4])
  expect survey.verdict() == :always_traps
  expect report(survey).count("trapped at instruction 2: grid[0] is read-only\n") == 3
  expect survey.runs.all(run => run.memory == job.memory) and job.memory.ints("grid") == [1, 2, 3]
}

const large = 100_000
const bytes_in_a_cell = 8

// Keeps everything that a caller can make of a job alive at once.
fn use_in_every_way(job: Job, lengths: [Lanes]) {
  var machines = lengths.map(lanes => Machine.new(copy job, lanes))
  for edit machine in machines { _ = machine.run(50) }

  surveys = List.filled(2, Survey.run(job, lengths, max_steps: 50))
  assessment = Assessment.of(surveys[0], [])
  expect report(surveys[1]).starts_with(assessment.table_of_runs)
  expect report_assessment(assessment).starts_with(assessment.table_of_runs)
  for at, run in surveys[1].runs { expect run.memory == machines[at].memory() }
}

test "all of a random job's runs take less memory than one copy of a read-only array" (seed: u32) {
  var rng = random.new(seed)
  var job = Job { program: generator.any_program(edit rng, 12), memory: Memory.new() }
  writable = rng.below(generator.base_count)
  for number in 0..generator.base_count {
    name = "array {number}"
    base = if number == writable {
      job.memory.add_ints(name, List.filled(20, 1))
    } else if generator.pick(edit rng, Format.all) is :ints {
      job.memory.add_ints(name, List.filled(large, 1), :read_only)
    } else {
      job.memory.add_floats(name, List.filled(large, 1.0), :read_only)
    }

    job.arguments.push((x(u8(number)), base))
  }

  lengths = List.filled_by(2 + rng.below(4), _ => Lanes(1 + rng.below(8)))
  limits = tasks.Limits { memory: large * bytes_in_a_cell }
  tasks.isolated(limits, () => use_in_every_way(job, lengths))
}

// A caller whose own claims rely on the package's, for each part of it. A release only proves the
// package's claims that its program depends on, so this one has it prove as many as it can.

import anywidth {
  Assessment, BadBinary, Builder, Job, Lanes, Machine, Memory, Program, Survey, Tolerance, decode,
  encode, x,
}

fn saved_and_read(program: Program) -> Program fails BadBinary {
  claim succeeds and result == program

  decode(encode(program))
}

fn is_binary(bytes: [u8]) -> Bool {
  claim never panics

  _ = decode(bytes) catch _ { return false }
  true
}

fn memory_with(cells: [Int]) -> Memory? {
  claim if result is some(memory) { memory.ints("grid") == cells }

  var memory = Memory.new()
  _ = memory.add_ints("grid", cells, :read_only) catch _ { return none }
  memory
}

fn steps_taken(take job: Job, lanes: Lanes) -> Int {
  claim result <= 100

  var machine = Machine.new(job, lanes)
  _ = machine.run(100)
  machine.usage.steps
}

fn surveyed(job: Job, lengths: [Lanes]) -> Survey {
  claim result.runs.size == lengths.size
  claim every at, run in result.runs { run.lanes == lengths[at] }

  Survey.run(job, lengths, max_steps: 100)
}

fn has_differences(survey: Survey) -> Bool {
  claim result == (survey.verdict() is :length_dependent)

  not survey.differences().is_empty()
}

fn passes(survey: Survey, tolerances: [Tolerance]) -> Bool {
  claim if result {
    every run in survey.runs { run.ending is :halted }
  }

  claim if tolerances.is_empty() { result == (survey.verdict() is :agrees) }

  assessment = Assessment.of(survey, tolerances) catch _ { return false }
  assessment.outcome is :passed
}

fn main() {
  var code = Builder.new()
  code.fit(x(0), x(0))
  job = Job {
    program: saved_and_read(code.finish()),
    memory: memory_with([1, 2, 3]) else panic("a new memory has no array with that name"),
    arguments: [(x(0), 8)],
    result_scalars: [(x(0), :ints)],
  }

  survey = surveyed(job, [1, 2])
  Console.print("is a binary: {is_binary(encode(job.program))}")
  Console.print("steps: {steps_taken(job, 4)}")
  Console.print("differs: {has_differences(survey)}")
  Console.print("passes: {passes(survey, [])}")
}

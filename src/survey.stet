// Runs one job at several lengths, and keeps each run's results. verdict.stet and difference.stet
// compare them.

part verdict, difference, survey_spec, difference_spec, survey_proofs

import ./isa { Lanes, Scalar, Vector, register_count }
import ./machine { Ending, Job, Machine, no_step_limit }
import ./memory { Format, Memory }
import ./usage { Usage }

// A run's results are its ending and, if it halted, its memory and `scalars`. How much it had
// stored before a trap, and what it left in other registers, vary with the length even in a
// portable program.
pub data Run {
  lanes: Lanes,
  ending: Ending,
  memory: Memory,
  usage: Usage,

  // The word in each scalar that the job lists, in the job's order. It's empty unless it halted.
  scalars: Map<Scalar, Int> = Map(),
}

// `formats` and `array_formats` say whether each of the job's listed scalars and arrays holds
// integers or floats. They're in the job's order, and are filled in even if there are no runs.
pub type Survey {
  pub readonly runs: List<Run>,
  pub readonly formats: Map<Scalar, Format>,
  internal readonly array_formats: Map<Text, Format>,
}
  claim every run in @runs {
    every name: Text { run.memory.named(name)?.format == @array_formats.get(name) }
  }
  claim every a in @runs {
    every b in @runs { a.memory.has_layout_of(b.memory) }
  }
  claim every run in @runs {
    every register: Scalar {
      run.scalars.has(register) == (run.ending is :halted and @formats.has(register))
    }
  }

pub Survey is Equal

// Runs a job once at each length, each time from the same start and with `max_steps` to spend.
pub fn Survey.run(job: Job, lengths: [Lanes], max_steps: Int = no_step_limit) -> Survey {
  require max_steps >= 0

  claim result.runs.size == lengths.size
  claim every at, run in result.runs {
    run.lanes == lengths[at] and run == run_alone(job, lengths[at], max_steps)
  }

  claim every register: Scalar {
    result.formats.get(register)
      == job.result_scalars.first_where(listed => listed.0 == register).map(listed => listed.1)
  }

  claim every name: Text {
    result.array_formats.get(name) == job.memory.named(name)?.format
  }

  var formats = Map<Scalar, Format>()
  for (register, format) in job.result_scalars {
    if not formats.has(register) { formats[register] = format }
  }

  // Without this the proof of Survey's claims only just passes, and each caller has to find it too.
  prove every register: Scalar { formats.has(register) == lists(job, register) }

  runs = lengths.map(lanes => run_once(job, lanes, max_steps))
  prove every at, run in runs { run == run_alone(job, lengths[at], max_steps) }
  prove every run in runs {
    every name: Text {
      run.memory.named(name)?.format == job.memory.named(name)?.format
    }
  } by {
    have_same_formats(run.memory, job.memory)
  }

  Survey { runs, formats, array_formats: formats_in(job.memory) }
}

fn formats_in(memory: Memory) -> Map<Text, Format> {
  claim every name: Text { result.get(name) == memory.named(name)?.format }

  var formats = Map<Text, Format>()
  formats.reserve(memory.arrays.size)
  for array in memory.arrays { formats[array.name] = array.format }
  formats
}

fn run_once(job: Job, lanes: Lanes, max_steps: Int) -> Run {
  require max_steps >= 0

  claim result == run_alone(job, lanes, max_steps)
  claim result.lanes == lanes
  claim result.memory.has_layout_of(job.memory)

  // A scalar that isn't listed, or whose run didn't halt, can't flag a job, since it isn't kept.
  claim every register: Scalar {
    result.scalars.has(register) == (result.ending is :halted and lists(job, register))
  }

  var model = Machine.new(job, lanes)
  ending = model.run(max_steps)
  var scalars = Map<Scalar, Int>()
  if ending is :halted {
    for (register, _) in job.result_scalars { scalars[register] = model.scalar(register) }
  }

  prove every register: Scalar {
    if scalars.has(register) { scalars.get(register) == model.scalar(register) }
  }

  Run { lanes, ending, scalars, usage: model.usage, memory: model.into_memory() }
}

// Runs one program at several lengths, and finds the results that depend on the length.

part difference_spec

import printf
import ./isa { Lanes, Scalar, Vector, register_count }
import ./machine { Ending, Job, Machine, no_step_limit }
import ./memory { Format, Memory }
import ./usage { Usage }

// A run's results are its ending and, if it halted, its memory and `scalars`. How much it had
// stored before a trap, and what it left in other registers, vary with the length even in a
// portable program.
pub data Run {
  lanes: Lanes,
  ending: Ending,
  memory: Memory,
  usage: Usage,

  // The word in each scalar that the job lists, in the job's order. It's empty unless it halted.
  scalars: Map<Scalar, Int> = Map(),
}

// `formats` says whether each scalar that the job lists is an integer or a float.
pub type Survey {
  pub readonly runs: List<Run>,
  pub readonly formats: Map<Scalar, Format>,

  // The format of each of the job's arrays. It's only filled in if there's no run's memory to ask.
  arrays_if_no_runs: Map<Text, Format>,
}
  claim every a in @runs {
    every b in @runs { a.memory.has_layout_of(b.memory) }
  }
  claim every run in @runs {
    every register: Scalar {
      run.scalars.has(register) == (run.ending is :halted and @formats.has(register))
    }
  }

pub Survey is Equal

// Names one of a job's results: an array, or a scalar that it lists.
pub type Subject = array(Text) | scalar(Scalar)

pub Subject is Shown {
  fn text(self) -> Text {
    match self {
      :array(name) => printf.replace_control_chars(name)
      :scalar(register) => "x{register.number}"
    }
  }
}

pub type Verdict =
  | agrees            // Every run halted, with the same bits in every cell and listed scalar.
  | length_dependent  // Two runs finished, with different results.
  | always_traps      // Every run ended in the same trap.
  | inconclusive      // None differ, but a run was out of steps, or there weren't two lengths.

// How the run at `other_lanes` differs from the one at `lanes`.
pub data Difference { lanes: Lanes, other_lanes: Lanes, place: Place }

// For an array, `first` is the index of the first cell that differs, and `count` is how many do.
pub type Place = ending | cells(array: Text, first: Size, count: Size) | scalar(Scalar)

// Runs a job once at each length, each time from the same start and with `max_steps` to spend.
pub fn Survey.run(job: Job, lengths: [Lanes], max_steps: Int = no_step_limit) -> Survey {
  require max_steps >= 0

  claim result.runs.size == lengths.size
  claim every at, run in result.runs {
    run.lanes == lengths[at] and run == run_alone(job, lengths[at], max_steps)
  }

  claim every register: Scalar {
    result.formats.get(register)
      == job.result_scalars.first_where(listed => listed.0 == register).map(listed => listed.1)
  }

  claim every name: Text {
    result.format_of(:array(name)) == job.memory.named(name)?.format
  }

  var formats = Map<Scalar, Format>()
  for (register, format) in job.result_scalars {
    if not formats.has(register) { formats[register] = format }
  }

  // Without this the proof of Survey's claims only just passes, and each caller has to find it too.
  prove every register: Scalar { formats.has(register) == lists(job, register) }

  runs = lengths.map(lanes => run_once(job, lanes, max_steps))
  prove every at, run in runs { run == run_alone(job, lengths[at], max_steps) }
  prove every run in runs {
    every name: Text {
      run.memory.named(name)?.format == job.memory.named(name)?.format
    }
  } by {
    have_same_formats(run.memory, job.memory)
  }

  arrays_if_no_runs = if runs.is_empty() { array_formats(job.memory) } else { Map() }
  Survey { runs, formats, arrays_if_no_runs }
}

fn array_formats(memory: Memory) -> Map<Text, Format> {
  claim every name: Text { result.get(name) == memory.named(name)?.format }

  Map.of(memory.arrays, array => (array.name, array.format))
}

proof fn have_same_formats(a: Memory, b: Memory) {
  require a.has_layout_of(b)

  claim every name: Text { a.named(name)?.format == b.named(name)?.format }
}

// Says whether a result holds integers or floats, or returns none if the job has no such result.
internal fn Survey.format_of(self, subject: Subject) -> Format? {
  match subject {
    :scalar(register) => @formats.get(register)
    :array(name) if @runs.is_empty() => @arrays_if_no_runs.get(name)
    :array(name) => @runs[0].memory.named(name)?.format
  }
}

fn run_once(job: Job, lanes: Lanes, max_steps: Int) -> Run {
  require max_steps >= 0

  claim result == run_alone(job, lanes, max_steps)
  claim result.lanes == lanes
  claim result.memory.has_layout_of(job.memory)

  // A scalar that isn't listed, or whose run didn't halt, can't flag a job, since it isn't kept.
  claim every register: Scalar {
    result.scalars.has(register) == (result.ending is :halted and lists(job, register))
  }

  var model = Machine.new(job, lanes)
  ending = model.run(max_steps)
  var scalars = Map<Scalar, Int>()
  if ending is :halted {
    for (register, _) in job.result_scalars { scalars[register] = model.scalar(register) }
  }

  prove every register: Scalar {
    if scalars.has(register) { scalars.get(register) == model.scalar(register) }
  }

  Run { lanes, ending, scalars, usage: model.usage, memory: model.into_memory() }
}

// What a caller gets from a Machine, with no survey. Its `lanes` are measured, and not copied from
// the argument. Only claims call this, to check `run_once`, so keep the two apart.
fn run_alone(job: Job, lanes: Lanes, max_steps: Int) -> Run {
  require max_steps >= 0

  claim result.lanes == lanes and result.usage.lanes == lanes

  var alone = Machine.new(job, lanes)
  ending = alone.run(max_steps)
  length = alone.vector(Vector { number: 0 }).size
  scalars = if ending is :halted { listed_in(job, alone) } else { Map() }
  Run { lanes: length, ending, memory: alone.memory(), usage: alone.usage, scalars }
}

// For `run_alone`: goes through all of a machine's scalars, and keeps those that the job lists.
fn listed_in(job: Job, alone: Machine) -> Map<Scalar, Int> {
  claim every register: Scalar {
    if lists(job, register) {
      result.get(register) == alone.scalar(register)
    } else {
      not result.has(register)
    }
  }

  var scalars = Map<Scalar, Int>()
  for number in 0..register_count {
    invariant every each: Scalar {
      if each.number < number and lists(job, each) {
        scalars.get(each) == alone.scalar(each)
      } else {
        not scalars.has(each)
      }
    }

    register = Scalar { number: u8(number) }
    if job.result_scalars.any(listed => listed.0 == register) {
      scalars[register] = alone.scalar(register)
    }
  }

  scalars
}

spec fn lists(job: Job, register: Scalar) -> Bool {
  any listed in job.result_scalars { listed.0 == register }
}

// A short machine needs more steps for the same work, so running out of them proves nothing.
fn Run.is_finished(self) -> Bool { @ending is not :out_of_steps }

fn Run.has_same_results(self, other: Run) -> Bool {
  @ending == other.ending
    and (@ending is not :halted or (@memory == other.memory and @scalars == other.scalars))
}

spec fn really_differ(a: Run, b: Run) -> Bool {
  match (a.ending, b.ending) {
    (:out_of_steps, _) | (_, :out_of_steps) => false
    (:halted, :halted) => a.memory != b.memory or any register: Scalar { differ_in(a, b, register) }
    (:trapped(one), :trapped(other)) => one != other
    else => true
  }
}

pub fn Survey.verdict(self) -> Verdict {
  claim (result is :length_dependent) == any a in @runs {
    any b in @runs { really_differ(a, b) }
  }

  // Nobody is told to trust a program that trapped, didn't finish, or ran at only one length.
  claim (result is :agrees)
    == ((any a in @runs {
      any b in @runs { a.lanes != b.lanes }
    })
      and (every run in @runs {
        run.ending is :halted and run.memory == @runs[0].memory and run.scalars == @runs[0].scalars
      }))

  claim (result is :always_traps)
    == ((any a in @runs {
      any b in @runs { a.lanes != b.lanes }
    }) and (every run in @runs { run.ending is :trapped(_) and run.ending == @runs[0].ending }))

  reference = @runs.first_where(run => run.is_finished()) else return :inconclusive
  if @runs.any(run => run.is_finished() and not run.has_same_results(reference)) {
    return :length_dependent
  }

  if @runs.any(run => not run.is_finished()) { return :inconclusive }
  if @runs.all(run => run.lanes == reference.lanes) { return :inconclusive }
  if reference.ending is :halted { :agrees } else { :always_traps }
}

// A job is flagged exactly when it differs at two of the lengths that were asked for, if each is
// run by itself on a machine of that length.
pub proof fn is_flagged_by_real_runs(job: Job, lengths: [Lanes], max_steps: Int) {
  require max_steps >= 0

  claim if Survey.run(job, lengths, max_steps) returns survey
      and every lanes in lengths { run_alone(job, lanes, max_steps) returns _ } {
    (survey.verdict() is :length_dependent) == any a in lengths {
      any b in lengths {
        a != b and really_differ(run_alone(job, a, max_steps), run_alone(job, b, max_steps))
      }
    }
  }

  if Survey.run(job, lengths, max_steps) returns survey
      and every lanes in lengths { run_alone(job, lanes, max_steps) returns _ } {
    prove every at, run in survey.runs { run == run_alone(job, lengths[at], max_steps) }
    prove every at, run in survey.runs {
      every register: Scalar {
        run.scalars.get(register) == run_alone(job, lengths[at], max_steps).scalars.get(register)
      }
    }

    prove every i, a in survey.runs {
      every j, b in survey.runs {
        really_differ(a, b) == really_differ(
          run_alone(job, lengths[i], max_steps),
          run_alone(job, lengths[j], max_steps),
        )
      }
    }
  }
}

// Lists the evidence for a verdict of `:length_dependent`, and is empty for any other. Endings are
// compared with the first run that finished, and arrays and scalars with the first that halted.
pub fn Survey.differences(self) -> List<Difference> {
  claim every difference in result { @bears_out(difference) }
  claim @has_every_ending(result) and @has_every_array(result) and @has_every_scalar(result)
  claim result.is_empty() == (@verdict() is not :length_dependent)

  @ending_differences() + @cell_differences() + @scalar_differences()
}

fn Survey.ending_differences(self) -> List<Difference> {
  claim every difference in result { @bears_out(difference) }
  claim @has_every_ending(result)

  reference = @runs.first_where(run => run.is_finished()) else return []
  var found = List<Difference>()
  for run in @runs {
    if run.is_finished() and run.ending != reference.ending {
      found.push(Difference { lanes: reference.lanes, other_lanes: run.lanes, place: :ending })
    }
  }

  found
}

fn Survey.cell_differences(self) -> List<Difference> {
  claim every difference in result { @bears_out(difference) }
  claim @has_every_array(result)

  reference = @runs.first_where(run => run.ending is :halted) else return []
  var found = List<Difference>()
  for run in @runs {
    if run.ending is not :halted { continue }
    for at, array in reference.memory.arrays {
      if compare_cells(array.name, array.cells(), run.memory.arrays[at].cells()) is some(place) {
        found.push(Difference { lanes: reference.lanes, other_lanes: run.lanes, place })
      }
    }
  }

  found
}

fn compare_cells(name: Str, cells: [Int], others: [Int]) -> Place? {
  require cells.size == others.size

  claim (result is none) == (cells == others)
  claim if result is some(place) { describes(place, name, cells, others) }

  first = cells.common_prefix(others).size
  if first == cells.size { return none }

  var count: Size = 0
  for at in first..cells.size { count += Int(cells[at] != others[at]) }
  :cells(name, first, count)
}

fn Survey.scalar_differences(self) -> List<Difference> {
  claim every difference in result { @bears_out(difference) }
  claim @has_every_scalar(result)

  reference = @runs.first_where(run => run.ending is :halted) else return []
  var found = List<Difference>()
  for at, run in @runs {
    invariant every earlier in @runs[..at] {
      every each: Scalar { is_scalar_same_or_listed(found, reference, earlier, each) }
    }

    for register, value in run.scalars {
      invariant every each: Scalar {
        _rest.has(each) or is_scalar_same_or_listed(found, reference, run, each)
      }

      if reference.scalars.get(register) != value {
        prove differ_in(reference, run, register)
        place = Place.scalar(register)
        found.push(Difference { lanes: reference.lanes, other_lanes: run.lanes, place })
      }
    }
  }

  found
}

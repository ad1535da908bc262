// What a run is, and what it means for two to differ, for a survey's claims. Only claims call
// these. They check `run_once` and `Run.has_same_results`, so keep them apart from those.

part of survey

// What a caller gets from a Machine, with no survey. Its `lanes` are measured, and not copied from
// the argument.
fn run_alone(job: Job, lanes: Lanes, max_steps: Int) -> Run {
  require max_steps >= 0

  claim result.lanes == lanes and result.usage.lanes == lanes

  var alone = Machine.new(job, lanes)
  ending = alone.run(max_steps)
  length = alone.vector(Vector { number: 0 }).size
  scalars = if ending is :halted { listed_in(job, alone) } else { Map() }
  Run { lanes: length, ending, memory: alone.memory(), usage: alone.usage, scalars }
}

// For `run_alone`: goes through all of a machine's scalars, and keeps those that the job lists.
fn listed_in(job: Job, alone: Machine) -> Map<Scalar, Int> {
  claim every register: Scalar {
    if lists(job, register) {
      result.get(register) == alone.scalar(register)
    } else {
      not result.has(register)
    }
  }

  var scalars = Map<Scalar, Int>()
  for number in 0..register_count {
    invariant every each: Scalar {
      if each.number < number and lists(job, each) {
        scalars.get(each) == alone.scalar(each)
      } else {
        not scalars.has(each)
      }
    }

    register = Scalar { number: u8(number) }
    if job.result_scalars.any(listed => listed.0 == register) {
      scalars[register] = alone.scalar(register)
    }
  }

  scalars
}

spec fn lists(job: Job, register: Scalar) -> Bool {
  any listed in job.result_scalars { listed.0 == register }
}

spec fn really_differ(a: Run, b: Run) -> Bool {
  match (a.ending, b.ending) {
    (:out_of_steps, _) | (_, :out_of_steps) => false
    (:halted, :halted) => a.memory != b.memory or any register: Scalar { differ_in(a, b, register) }
    (:trapped(one), :trapped(other)) => one != other
    else => true
  }
}

// True if two runs both have a value for a scalar, and its bits aren't the same.
spec fn differ_in(a: Run, b: Run, register: Scalar) -> Bool {
  a.scalars.get(register) is some(one) and b.scalars.get(register) is some(other) and one != other
}

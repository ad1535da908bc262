// Runs a job on one machine, for the tests that look at its registers or its usage afterward.

import anywidth { Ending, Job, Lanes, Machine }

pub fn run(take job: Job, lanes: Lanes) -> (Ending, Machine) {
  var machine = Machine.new(job, lanes)
  ending = machine.run()
  (ending, machine)
}

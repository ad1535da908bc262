// Saves README.md's regridding as a binary, reads it back, and runs, surveys and assesses it.

import anywidth {
  Assessment, Builder, Job, Machine, Memory, Strip, Survey, Tolerance, decode, encode, m, v, x,
}

fn main() {
  (fine, targets, coarse, count) = (x(0), x(1), x(2), x(3))
  strip = Strip { index: x(4), size: x(5), mask: m(0) }

  // coarse[targets[n]] += fine[n]
  var code = Builder.new()
  code.for_each_strip(strip, count, (edit body) => {
    body.load(v(0), strip.of(fine), strip.mask)
    body.load(v(1), strip.of(targets), strip.mask)
    body.accumulate(:add_float, v(0), :indexed(coarse, v(1)), strip.mask)
  })

  var job = Job { program: decode(encode(code.finish())), memory: Memory.new() }
  job.arguments = [
    (fine, job.memory.add_floats("fine", List.filled(1000, 1.0))),
    (targets, job.memory.add_ints("targets", List.filled_by(1000, cell => cell / 4))),
    (coarse, job.memory.add_floats("coarse", List.filled(250, 0.0))),
    (count, 1000),
  ]

  var machine = Machine.new(copy job, 8)
  if machine.run() is :halted and machine.memory().floats("coarse") is some(masses) {
    Console.print("mass on one machine: {masses.sum()}")
  }

  survey = Survey.run(job, [1, 4], max_steps: 1_000_000)
  Console.print(anywidth.report(survey))
  assessment = Assessment.of(survey, [Tolerance.limit(:array("coarse"), relative: 0.01)])
  Console.print(anywidth.report_assessment(assessment))
}

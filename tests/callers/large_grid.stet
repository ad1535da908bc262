// Surveys a sum over a read-only grid of 100 MB at 64 lengths, and exits with 1 if that takes the
// whole process 500 MB or more.

import anywidth { Builder, Job, Lanes, Memory, Strip, Survey, m, v, word_from_float, x }
import unix { Process }

const cells = 12_500_000

fn main() -> u8 {
  (grid, count, total) = (x(0), x(1), x(2))
  strip = Strip { index: x(3), size: x(4), mask: m(0) }
  var code = Builder.new()
  code.for_each_strip(strip, count, (edit body) => {
    body.load(v(0), strip.of(grid), strip.mask)
    body.reduce(:add_float, total, v(0), strip.mask)
  })

  var job = Job { program: code.finish(), memory: Memory.new(), result_scalars: [(total, :floats)] }
  address = job.memory.add_floats("grid", List.filled(cells, 1.0), :read_only)
  job.arguments = [(grid, address), (count, cells)]

  survey = Survey.run(job, List.filled_by(64, at => Lanes(101 + at)))
  is_right = survey.verdict() is :agrees
    and survey.runs.all(run => run.scalars.get(total) == word_from_float(F64(cells)))

  :ok(_, _, peak) = Process.resource_usage() else panic("a process can measure itself")
  Console.print("right: {is_right}, peak memory: {peak / 1_000_000} MB")
  if is_right and peak < 500_000_000 { 0 } else { 1 }
}

// Sums 100,000 rows of 10 cells on a million lanes, with a mask copied or combined for each row. It
// exits with 1 if a sum is wrong, or takes a second or more of CPU time.

import anywidth { Builder, Job, Machine, MaskOp, Memory, Strip, float_from_word, m, v, x }
import unix { Process }

const rows = 100_000
const width = 10
const total = x(2)

// The sum is under m1, which is m0 combined with the empty m2, or else a copy of m0.
fn summing_rows(op: MaskOp?) -> Job {
  (row, end, count) = (x(0), x(1), x(3))
  strip = Strip { index: x(4), size: x(5), mask: m(0) }
  var code = Builder.new()
  next_row = code.label()
  code.place(next_row)
  code.for_each_strip(strip, count, (edit body) => {
    body.load(v(0), strip.of(row), m(0))
    match op {
      some(combining) => body.combine_masks(combining, m(1), m(0), m(2))
      none => body.copy_mask(m(1), m(0))
    }

    body.reduce(:add_float, total, v(0), m(1))
  })

  code.scalar_constant(:add, row, row, width)
  code.branch(:less, row, end, next_row)

  var memory = Memory.new()
  first = memory.add_floats("grid", List.filled(rows * width, 1.0))
  arguments = [(row, first), (end, first + rows * width), (count, width)]
  Job { program: code.finish(), memory, arguments }
}

// Other scripts run beside this one, so the clock would measure them too.
fn cpu_micros() -> Int {
  :ok(user, system, _) = Process.resource_usage() else panic("a process can measure itself")
  user + system
}

fn main() -> u8 {
  ways: List<MaskOp?> = [none, :either, :only_first]
  for op in ways {
    job = summing_rows(op)
    start = cpu_micros()
    var machine = Machine.new(job, 1_000_000)
    ending = machine.run()
    ms = (cpu_micros() - start) / 1000

    sum = float_from_word(machine.scalar(total))
    Console.print("{op?.name else "copy"}: {sum} in {ms} ms")
    if ending is not :halted or sum != 1_000_000.0 or ms >= 1000 { return 1 }
  }

  0
}

import anywidth { Builder, Job, Memory, Strip, Tally, m, v, x }
import ./helpers/running { run }

const strip = Strip { index: x(2), size: x(3), mask: m(0) }

// Gives a program an array of ten ones at x0, and `count` in x1.
fn with_ones(code: Builder, count: Int) -> Job {
  var memory = Memory.new()
  cells = memory.add_ints("cells", [1; 10])
  Job { program: code.finish(), memory, arguments: [(x(0), cells), (x(1), count)] }
}

fn doubling() -> Builder {
  var code = Builder.new()
  code.for_each_strip(strip, x(1), (edit body) => {
    body.load(v(0), strip.of(x(0)), strip.mask)
    body.vector(:add, v(0), v(0), v(0), strip.mask)
    body.store(v(0), strip.of(x(0)), strip.mask)
  })

  code
}

test "strips cover each element once, at any length" {
  (count, lanes) = (each(-1, 0, 1, 7, 8, 10), each(1, 3, 4, 8, 100))
  (_, machine) = run(with_ones(doubling(), count), lanes)
  expect machine.memory().ints("cells") == List.filled_by(10, at => if at < count { 2 } else { 1 })

  elements = max(count, 0)
  expected = Tally { issued: 3 * elements.ceil_div(lanes), used_lanes: 3 * elements }
  expect machine.usage.total() == expected
}

test "leftover lanes count as unused" {
  expect run(with_ones(doubling(), 10), 5).1.usage.share_used() == 1.0
  expect run(with_ones(doubling(), 10), 8).1.usage.share_used() == 0.625
  expect run(with_ones(doubling(), 0), 8).1.usage.share_used() is none
}

test "a tentative load uses the lanes that it loaded, and a trap uses none" {
  var code = Builder.new()
  code.mask_all(m(0))
  code.load_tentative(v(0), x(1), strip.of(x(0)), m(0))
  code.mask_all(m(0))
  code.load(v(0), strip.of(x(0)), m(0))

  usage = run(with_ones(code, 0), 16).1.usage
  expect usage.steps == 3
  expect usage.by_instruction == [Tally {}, Tally { issued: 1, used_lanes: 10 }, Tally {}, Tally {}]
}

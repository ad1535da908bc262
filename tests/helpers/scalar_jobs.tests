// Small jobs that leave their results in scalars, for the tests of surveys, assessments and
// reports.

import anywidth { Builder, Job, Memory, Strip, m, v, x }

const strip = Strip { index: x(3), size: x(4), mask: m(0) }

// Adds up four floats into x2, with a partial sum in each lane or else in order. It lists nothing.
pub fn summing(by_lanes: Bool) -> Job {
  var code = Builder.new(), memory = Memory.new()
  code.for_each_strip(strip, x(1), (edit body) => {
    body.load(v(0), strip.of(x(0)), strip.mask)
    if by_lanes {
      body.vector(:add_float, v(1), v(1), v(0), strip.mask)
    } else {
      body.reduce(:add_float, x(2), v(0), strip.mask)
    }
  })

  if by_lanes {
    code.mask_all(m(1))
    code.reduce(:add_float, x(2), v(1), m(1))
  }

  flux = memory.add_floats("flux", [1e16, 0.5, -1e16, 0.25])
  Job { program: code.finish(), memory, arguments: [(x(0), flux), (x(1), 4)] }
}

// Puts `fit` of x0 in x1, which it lists, and goes on with `add_code`. Its arrays never differ.
pub fn fitting(wanted: Int, add_code: fn(edit Builder)) -> Job {
  var code = Builder.new(), memory = Memory.new()
  code.fit(x(1), x(0))
  add_code(edit code)
  _ = memory.add_ints("untouched", [1, 2, 3])
  _ = memory.add_floats("zeros", [0.0; 10])
  Job {
    program: code.finish(),
    memory,
    arguments: [(x(0), wanted)],
    result_scalars: [(x(1), :ints)],
  }
}

// At one lane, this takes more than 200 steps.
pub fn fitting_then_looping(wanted: Int) -> Job {
  fitting(wanted, (edit code) => {
    code.set(x(2), 100)
    code.for_each_strip(strip, x(2), (edit _body) => {})
  })
}

// Lists its length in x1, and traps at one lane.
pub fn fitting_then_dividing() -> Job {
  fitting(8, (edit code) => {
    code.scalar_constant(:subtract, x(2), x(1), 1)
    code.scalar(:divide, x(2), x(1), x(2))
  })
}

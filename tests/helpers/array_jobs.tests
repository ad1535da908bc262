// Small jobs that leave their results in arrays, for the tests of surveys, assessments and reports.

import anywidth { Builder, Job, Memory, Scalar, Strip, m, v, x }

pub const out = x(0)
pub const count = x(1)
const strip = Strip { index: x(2), size: x(3), mask: m(0) }

// Makes a job with ten floats at `out`, and a number of elements in `count`.
pub fn job_with_out(elements: Int, add_code: fn(edit Builder)) -> Job {
  var code = Builder.new(), memory = Memory.new()
  add_code(edit code)
  _ = memory.add_ints("untouched", [1, 2, 3])
  address = memory.add_floats("out", [0.0; 10])
  Job { program: code.finish(), memory, arguments: [(out, address), (count, elements)] }
}

// Numbers the cells. That's portable if `start` is the strip's index, but not if it's always 0.
pub fn numbering(elements: Int, start: Scalar = strip.index) -> Job {
  job_with_out(elements, (edit code) => code.for_each_strip(strip, count, (edit body) => {
    body.sequence(v(0), start, strip.mask)
    body.vector_unary(:float_from_int, v(0), v(0), strip.mask)
    body.store(v(0), strip.of(out), strip.mask)
  }))
}

// Fills one whole vector, however long that is.
pub fn unmasked_fill(value: F64) -> Job {
  job_with_out(0, (edit code) => {
    code.mask_all(m(0))
    code.set_float(x(4), value)
    code.broadcast(v(0), x(4), m(0))
    code.store(v(0), strip.of(out), m(0))
  })
}

// Makes an array of integers for each list of marks, and stores the length in the marked cells.
pub fn marking(arrays: [List<Bool>]) -> Job {
  var code = Builder.new(), memory = Memory.new()
  code.set(count, Int.max_value())
  code.fit(count, count)
  for number, marks in arrays {
    code.set(out, memory.add_ints("array{number}", List.filled(marks.size, 0)))
    for at, is_marked in marks {
      if is_marked { code.store_scalar(count, out, at) }
    }
  }

  Job { program: code.finish(), memory }
}

// A short program for the tests of binaries. format.tests has its bytes, and binary.tests damages
// them at known offsets.

import anywidth { Builder, Program, m, v, x }

pub fn sample() -> Program {
  var code = Builder.new()
  top = code.label()
  code.set(x(1), -2)
  code.place(top)
  code.load_tentative(v(31), x(2), :indexed(x(3), v(4)), m(5))
  code.vector(:max_float, v(1), v(2), v(3), m(5))
  code.branch(:at_least_float, x(1), x(2), top)
  code.finish()
}

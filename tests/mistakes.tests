// A caller's mistakes panic. Each is tried beside the nearest call that's right, which mustn't.

import anywidth { Builder, Job, Machine, Memory, Scalar, Strip, Survey, m, v, x }
import sim
import tasks

fn panics(call: concurrent fn()) -> Bool {
  sim.allow_panics(1)
  tasks.isolated(call) catch stop { return stop.reason is :panic }
  false
}

fn place_label(times: Int) {
  var code = Builder.new()
  label = code.label()
  for _ in 0..times { code.place(label) }
}

test "placing a label twice panics" {
  expect not panics(() => place_label(1))
  expect panics(() => place_label(2))
}

fn add_strip_loop(index: Scalar, size: Scalar, count: Scalar) {
  var code = Builder.new()
  code.for_each_strip(Strip { index, size, mask: m(0) }, count, (edit _body) => {})
}

test "a strip loop panics unless its index, size and count are three different scalars" {
  (index, size, count) = (each(x(0), x(1), x(2)), each(x(0), x(1), x(2)), each(x(0), x(1), x(2)))
  is_shared = index == size or index == count or size == count
  expect panics(() => add_strip_loop(index, size, count)) == is_shared
}

// Adds a strip loop over x2 elements, whose body takes each strip's size off a scalar.
fn count_down(remaining: Scalar) {
  var code = Builder.new()
  code.for_each_strip(Strip { index: x(0), size: x(1), mask: m(0) }, x(2), (edit body) => {
    body.scalar(:subtract, remaining, remaining, x(1))
  })
}

test "a strip loop panics if its body counts down the loop's own count" {
  expect not panics(() => count_down(x(3)))
  expect panics(() => count_down(x(2)))
}

fn nest(inner: Strip) {
  var code = Builder.new()
  code.for_each_strip(Strip { index: x(0), size: x(1), mask: m(0) }, x(2), (edit outer) => {
    outer.for_each_strip(inner, x(2), (edit _body) => {})
  })
}

test "a strip loop panics if one inside it has the same index or size" {
  (index, size) = (each(x(0), x(3)), each(x(1), x(4)))
  expect panics(() => nest(Strip { index, size, mask: m(0) })) == (index == x(0) or size == x(1))
}

test "a register above 31 panics" {
  number = u8(each(0, 31, 32, 255))
  expect panics(() => { _ = x(number) }) == (number > 31)
  expect panics(() => { _ = v(number) }) == (number > 31)
  expect panics(() => { _ = m(number) }) == (number > 31)
}

fn empty_job() -> Job {
  Job { program: Builder.new().finish(), memory: Memory.new() }
}

fn run_machine(job: Job, lanes: Int, max_steps: Int) {
  var machine = Machine.new(job, lanes)
  _ = machine.run(max_steps)
}

test "no lanes, or a negative max_steps, panics" {
  (job, lanes, max_steps) = (empty_job(), each(-1, 0, 1), each(-1, 0))
  is_mistake = lanes < 1 or max_steps < 0
  expect panics(() => run_machine(job, lanes, max_steps)) == is_mistake
  expect panics(() => { _ = Survey.run(job, [lanes], max_steps) }) == is_mistake
  expect panics(() => { _ = Survey.run(job, [], max_steps) }) == (max_steps < 0)
}

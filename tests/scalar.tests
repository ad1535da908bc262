import anywidth { Builder, Job, Machine, Memory, Survey, Trap, x }

// Adds up the numbers from 1 to x0, into x1, in three steps for each.
fn triangle_job(n: Int) -> Job {
  var code = Builder.new()
  top = code.label()
  code.place(top)
  code.scalar(:add, x(1), x(1), x(0))
  code.scalar_constant(:subtract, x(0), x(0), 1)
  code.branch(:greater, x(0), x(2), top)
  Job { program: code.finish(), memory: Memory.new(), arguments: [(x(0), n)] }
}

fn triangle(n: Int) -> Machine { Machine.new(triangle_job(n), 1) }

test "a loop runs to its end" {
  var machine = triangle(100)
  expect machine.run() == :halted
  expect machine.scalar(x(1)) == 5050
}

test "a run that's out of steps can go on, and halts on its last step" {
  var machine = triangle(4)
  expect machine.run(0) == :out_of_steps
  expect machine.run(11) == :out_of_steps
  expect machine.run(1) == :halted
  expect machine.scalar(x(1)) == 10
}

test "an empty program halts at once" {
  var machine = Machine.new(Job { program: Builder.new().finish(), memory: Memory.new() }, 1)
  expect machine.run(0) == :halted
}

test "another Builder's label is taken for this one's with the same number" {
  var first = Builder.new(), second = Builder.new()
  (foreign, own) = (first.label(), second.label())
  second.jump(foreign)
  second.set(x(2), 7)
  second.place(own)

  var machine = Machine.new(Job { program: second.finish(), memory: Memory.new() }, 1)
  expect machine.run() == :halted
  expect machine.usage.steps == 1 and machine.scalar(x(2)) == 0
}

test "a trap names its instruction, and keeps the work that came before it" {
  var memory = Memory.new(), code = Builder.new()
  cells = memory.add_floats("cells", [0.0, 9.0])
  code.load_scalar(x(1), x(0), 1)
  code.scalar_unary(:sqrt_float, x(1), x(1))
  code.store_scalar(x(1), x(0))
  code.load_scalar(x(1), x(0), 2)

  var machine = Machine.new(Job { program: code.finish(), memory, arguments: [(x(0), cells)] }, 1)
  for _ in 0..2 {
    expect machine.run() == :trapped(Trap { at: 3, fault: :unmapped(cells + 2) })
  }

  expect machine.memory().floats("cells") == [3.0, 9.0]
  expect anywidth.float_from_word(machine.scalar(x(1))) == 3.0
}

test "there's no limit on steps unless the caller gives one" {
  var machine = Machine.new(triangle_job(1_000_000), 1)
  expect machine.run() == :halted and machine.usage.steps == 3_000_000

  survey = Survey.run(triangle_job(1_000_000), [1])
  expect anywidth.report(survey).lines()[1] == "    1  3,000,000           -  halted"
}

expect anywidth.word_from_float(-1.5) == Int.wrap(u64(0xbff8_0000_0000_0000))

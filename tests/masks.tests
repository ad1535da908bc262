import anywidth { Builder, Job, Machine, Memory, m, v, x }

test "a program asks how many elements fit, and masks off the leftovers" {
  (wanted, fitting) = each((Int.min_value(), 0), (0, 0), (3, 3), (4, 4), (Int.max_value(), 4))
  var code = Builder.new()
  code.set(x(0), wanted)
  code.fit(x(1), x(0))
  code.mask_first(m(0), x(0))
  code.mask_all(m(1))
  code.combine_masks(:only_first, m(1), m(1), m(0))
  code.count_active(x(2), m(1))

  var machine = Machine.new(Job { program: code.finish(), memory: Memory.new() }, 4)
  expect machine.run() == :halted
  expect machine.scalar(x(1)) == fitting and machine.scalar(x(2)) == 4 - fitting
  expect machine.mask(m(0)) == List.filled_by(4, lane => lane < fitting)
}

test "a caller sees each of the 32 registers of each kind" {
  var code = Builder.new()
  for number in u8(0)..32 {
    code.set(x(number), number + 1)
    code.mask_first(m(number), x(number))
    code.broadcast(v(number), x(number), m(number))
  }

  var machine = Machine.new(Job { program: code.finish(), memory: Memory.new() }, 33)
  expect machine.run() == :halted
  for number in u8(0)..32 {
    is_active = List.filled_by(33, lane => lane <= number)
    expect machine.scalar(x(number)) == number + 1 and machine.mask(m(number)) == is_active
    expect machine.vector(v(number))
      == is_active.map(active => if active { Int(number) + 1 } else { 0 })
  }
}

test "a mask that's overwritten keeps none of its lanes, even if it's also an operand" {
  var code = Builder.new()
  code.mask_first(m(0), x(0))
  code.mask_first(m(2), x(1))
  code.mask_all(m(1))
  code.mask_all(m(3))
  code.copy_mask(m(1), m(0))
  code.combine_masks(:either, m(3), m(0), m(2))
  code.combine_masks(:only_first, m(2), m(2), m(0))

  job = Job { program: code.finish(), memory: Memory.new(), arguments: [(x(0), 2), (x(1), 5)] }
  var machine = Machine.new(job, 8)
  expect machine.run() == :halted
  expect machine.mask(m(1)) == List.filled_by(8, lane => lane <= 1)
  expect machine.mask(m(3)) == List.filled_by(8, lane => lane <= 4)
  expect machine.mask(m(2)) == List.filled_by(8, lane => 2 <= lane <= 4)
}

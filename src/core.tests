import random
import /tests/helpers/generator

// If any instruction or fault took time for the idle lanes, this would run past a test's limit.
test "no instruction takes time for the lanes beyond the last active one" {
  var rng = random.new(1), state = Core.new(1_000_000, Memory.new())
  for number in 0..generator.base_count {
    state.scalars[number] = state.memory.add_ints("array {number}", List.filled(8, 1))
  }

  // Only these two can make a late lane active, so they're given a small count instead.
  few = Scalar { number: generator.registers_used }
  instructions = generator.any_program(edit rng, 10_000).instructions.map(instruction => {
    if instruction is :mask_all(to) | :mask_first(to, _) {
      :mask_first(to, few)
    } else {
      instruction
    }
  })

  var tally = Tally {}
  for round in 0..100 {
    state.scalars[few.number] = round % 12
    for instruction in instructions { _ = state.fault_from(instruction, edit tally) }
  }

  expect tally.issued > 100_000 and tally.used_lanes > tally.issued
}

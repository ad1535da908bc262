import anywidth { Access, Ending, Job, Machine, Memory, Run, Survey, Tally, Trap, Usage, m, v, x }
import random { Rng }
import ./generator { registers_used }
import ./model { Cell, Model }

// Returns a random job, and a model in the state that the job starts in.
fn any_start(edit rng: Rng, lanes: Int) -> (Job, Model) {
  var job = Job { program: generator.any_program(edit rng, 40), memory: Memory.new() }
  var plain = Model {
    lanes,
    cells: Map(),
    scalars: List.filled(registers_used, 0),
    vectors: List.filled(registers_used, List.filled(lanes, 0)),
    masks: List.filled(registers_used, List<Int>()),
  }

  shapes: List<(Int, Access)> = [
    (lanes + 8, :writable),
    (rng.below(2 * lanes + 8), :writable),
    (lanes, :read_only),
  ]
  for number, (size, access) in shapes {
    values = List.filled_by(size, _ => generator.any_word(edit rng))
    base = job.memory.add_ints("array {number}", values, access)
    job.arguments.push((x(u8(number)), base))
    plain.scalars[number] = base
    for at, value in values {
      plain.cells[base + at] = Cell { value, is_writable: access is :writable }
    }
  }

  (job, plain)
}

fn expect_same_state(machine: Machine, plain: Model) {
  for number in 0..registers_used {
    expect machine.scalar(x(u8(number))) == plain.scalars[number]
    expect machine.vector(v(u8(number))) == plain.vectors[number]

    is_active = List.filled_by(plain.lanes, lane => plain.masks[number].has(lane))
    expect machine.mask(m(u8(number))) == is_active
  }

  expect plain.cells.all((address, cell) => machine.memory().get(address) == cell.value)
  expect machine.usage.total().used_lanes == plain.used_lanes
}

fn expect_same_steps(job: Job, take plain: Model) {
  instructions = job.program.instructions
  var machine = Machine.new(job, plain.lanes)
  var usage = Usage {
    lanes: plain.lanes,
    steps: 0,
    by_instruction: List.filled(instructions.size, Tally {}),
  }

  for _ in 0..80 {
    (at, used_before) = (plain.next, plain.used_lanes)
    var expected: Ending = :out_of_steps
    plain = plain.after(instructions[plain.next]) catch fault {
      expected = :trapped(Trap { at: plain.next, fault })
      plain
    }

    if expected is not :trapped(_) {
      usage.steps += 1
      usage.by_instruction[at].issued += Int(instructions[at] is :masked(_, _))
      usage.by_instruction[at].used_lanes += plain.used_lanes - used_before
    }

    if plain.next == instructions.size { expected = :halted }
    expect machine.run(1) == expected
    expect machine.usage == usage
    expect_same_state(machine, plain)
    if expected is not :out_of_steps { return }
  }
}

test "the machine agrees with a plain model after each step of a random program" (seed: u32) {
  var rng = random.new(seed)
  for lanes in [1, 2, 3, 4, 5, 7, 8, 9, 17, 67] {
    for _ in 0..3 {
      (job, plain) = any_start(edit rng, lanes)
      expect_same_steps(job, plain)
    }
  }
}

test "one long run of a random program ends as its single steps do" (seed: u32) {
  var rng = random.new(seed)
  (lanes, max_steps) = (1 + rng.below(300), 1 + rng.below(80))
  (job, _) = any_start(edit rng, lanes)

  var machine = Machine.new(job, lanes), ending: Ending = :out_of_steps
  for _ in 0..max_steps { ending = machine.run(1) }

  expect Survey.run(job, [lanes], max_steps).runs
    == [Run { lanes, ending, memory: machine.memory(), usage: machine.usage }]
}

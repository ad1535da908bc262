import anywidth {
  Access, Difference, Ending, Format, Job, Lanes, Machine, Memory, Run, Scalar, Survey, Tally, Trap,
  Usage, m, v, x,
}
import random { Rng }
import ./helpers/generator { registers_used }
import ./helpers/model { Cell, Model }

// Returns a random job, and a model in the state that the job starts in.
fn any_start(edit rng: Rng, lanes: Int) -> (Job, Model) {
  var job = Job { program: generator.any_program(edit rng, 40), memory: Memory.new() }
  var plain = Model {
    lanes,
    cells: Map(),
    scalars: List.filled(registers_used, 0),
    vectors: List.filled(registers_used, List.filled(lanes, 0)),
    masks: List.filled(registers_used, List<Int>()),
  }

  shapes: List<(Int, Access)> = [
    (lanes + 8, :writable),
    (rng.below(2 * lanes + 8), :writable),
    (lanes, :read_only),
  ]
  for number, (size, access) in shapes {
    values = List.filled_by(size, _ => generator.any_word(edit rng))
    base = job.memory.add_ints("array {number}", values, access)
    job.arguments.push((x(u8(number)), base))
    plain.scalars[number] = base
    for at, value in values {
      plain.cells[base + at] = Cell { value, is_writable: access is :writable }
    }
  }

  (job, plain)
}

fn expect_same_state(machine: Machine, plain: Model) {
  for number in 0..registers_used {
    expect machine.scalar(x(u8(number))) == plain.scalars[number]
    expect machine.vector(v(u8(number))) == plain.vectors[number]

    is_active = List.filled_by(plain.lanes, lane => plain.masks[number].has(lane))
    expect machine.mask(m(u8(number))) == is_active
  }

  expect plain.cells.all((address, cell) => machine.memory().get(address) == cell.value)
  expect machine.usage.total().used_lanes == plain.used_lanes
}

fn expect_same_steps(job: Job, take plain: Model) {
  instructions = job.program.instructions
  var machine = Machine.new(job, plain.lanes)
  var usage = Usage {
    lanes: plain.lanes,
    steps: 0,
    by_instruction: List.filled(instructions.size, Tally {}),
  }

  for _ in 0..80 {
    (at, used_before) = (plain.next, plain.used_lanes)
    var expected: Ending = :out_of_steps
    plain = plain.after(instructions[plain.next]) catch fault {
      expected = :trapped(Trap { at: plain.next, fault })
      plain
    }

    if expected is not :trapped(_) {
      usage.steps += 1
      usage.by_instruction[at].issued += Int(instructions[at] is :masked(_, _))
      usage.by_instruction[at].used_lanes += plain.used_lanes - used_before
    }

    if plain.next == instructions.size { expected = :halted }
    expect machine.run(1) == expected
    expect machine.usage == usage
    expect_same_state(machine, plain)
    if expected is not :out_of_steps { return }
  }
}

test "the machine agrees with a plain model after each step of a random program" (seed: u32) {
  var rng = random.new(seed)
  for lanes in [1, 2, 3, 4, 5, 7, 8, 9, 17, 67] {
    for _ in 0..3 {
      (job, plain) = any_start(edit rng, lanes)
      expect_same_steps(job, plain)
    }
  }
}

test "one long run of a random program ends as its single steps do" (seed: u32) {
  var rng = random.new(seed)
  (lanes, max_steps) = (1 + rng.below(300), 1 + rng.below(80))
  (job, _) = any_start(edit rng, lanes)

  var machine = Machine.new(job, lanes), ending: Ending = :out_of_steps
  for _ in 0..max_steps { ending = machine.run(1) }

  expect Survey.run(job, [lanes], max_steps).runs
    == [Run { lanes, ending, memory: machine.memory(), usage: machine.usage }]
}

// All the scalars that a model of this length halts with, or none if it doesn't halt in time.
fn halts_with(job: Job, start: Model, lanes: Int, max_steps: Int) -> List<Int>? {
  var plain = Model { ..start, lanes, vectors: List.filled(registers_used, List.filled(lanes, 0)) }
  for _ in 0..max_steps {
    instruction = job.program.instructions.get(plain.next) else break
    plain = plain.after(instruction) catch _ { return none }
  }

  if plain.next == job.program.instructions.size { plain.scalars } else { none }
}

fn expect_same_scalars(job: Job, start: Model, lengths: [Lanes]) {
  var listed = List<Scalar>()
  for (register, _) in job.result_scalars { listed.push_unique(register) }

  survey = Survey.run(job, lengths, max_steps: 30)
  unlisted = Survey.run(Job { ..job, result_scalars: [] }, lengths, max_steps: 30)
  var expected = unlisted.differences(), halted = List<(Lanes, List<Int>)>()
  for at, lanes in lengths {
    found = survey.runs[at].scalars
    words = halts_with(job, start, lanes, max_steps: 30) else {
      expect found.is_empty()
      continue
    }

    expect found.keys() == listed and found.values() == listed.map(each => words[each.number])
    halted.push((lanes, words))
    (first_lanes, first_words) = halted[0]
    for register in listed.filter(each => words[each.number] != first_words[each.number]) {
      expected.push(Difference { lanes: first_lanes, other_lanes: lanes, place: :scalar(register) })
    }
  }

  expect survey.differences() == expected
  expect survey.verdict()
    == if expected.is_empty() { unlisted.verdict() } else { :length_dependent }
}

test "a random job's listed scalars, and their differences, are a plain model's" (seed: u32) {
  var rng = random.new(seed)
  for _ in 0..20 {
    (long_job, start) = any_start(edit rng, 1)
    result_scalars = List.filled_by(rng.below(10), _ => {
      (x(u8(rng.below(registers_used))), generator.pick(edit rng, Format.all))
    })

    // A short program is likelier to halt.
    job = Job { ..long_job, program: generator.any_program(edit rng, 8), result_scalars }
    expect_same_scalars(job, start, List.filled_by(rng.below(6), _ => Lanes(1 + rng.below(8))))
  }
}

import sim
import tasks
import ./isa { register_count }
import ./machine { Job, Machine }
import ./memory { Memory }

const a = Scalar { number: 1 }
const b = Scalar { number: 2 }

test "a branch goes to where its label was placed, before it or after" {
  var code = Builder.new()
  (end, top, _) = (code.label(), code.label(), code.label())
  code.set(a, 7)
  code.place(top)
  code.branch(:less, a, b, end)
  code.branch(:greater, a, b, top)
  code.place(end)

  expected: List<Instruction> = [:set(a, 7), :branch(:less, a, b, 3), :branch(:greater, a, b, 1)]
  expect code.finish().instructions == expected
}

test "a branch to a label that was never placed is refused" {
  var code = Builder.new()
  (placed, lost) = (code.label(), code.label())
  code.place(placed)
  code.jump(lost)
  expect code.finish() fails UnplacedLabel { number: 1 }
  expect UnplacedLabel { number: 1 }.text() == "a branch goes to label 1, which was never placed"
}

test "a branch can go to the end of a program, but no further" {
  expect Program.from_instructions([:branch(:less, a, b, 1)]) is not none
  expect Program.from_instructions([:branch(:less, a, b, 2)]) is none
}

data NoSuchField {}

test "a caller's own failure passes through a strip loop" {
  var code = Builder.new()
  strip = Strip { index: a, size: b, mask: Mask { number: 0 } }
  expect code.for_each_strip(
    strip,
    Scalar { number: 3 },
    (edit _body) => fail NoSuchField {},
  ) fails NoSuchField {}
}

const elements = 7

fn scalar_at(number: Int) -> Scalar { Scalar { number: u8(number % register_count) } }

// Makes a strip loop whose body ends with `extra`. The program's first vector instruction starts
// each pass.
fn loop_with(extra: Instruction, strip: Strip, count: Scalar) -> Program {
  var code = Builder.new()
  code.set(count, elements)
  code.for_each_strip(strip, count, (edit body) => {
    body.sequence(Vector { number: 0 }, strip.index, strip.mask)
    body.instructions.push(extra)
  })

  code.finish()
}

// Lists the elements that such a loop visits at three lanes, or returns none if its body traps.
// Every scalar starts out pointing to two cells, so a load can succeed, or stop partway.
fn visits(program: Program, strip: Strip) -> List<Int>? {
  var cells = Memory.new()
  address = cells.add_ints("cells", [5, 6])
  arguments = List.filled_by(register_count, number => (scalar_at(number), address))
  var model = Machine.new(Job { program, memory: cells, arguments }, 3), visited = List<Int>()

  start =
    program.instructions.find_where(each => each is :masked(_, _)) else panic("there's a body")
  for _ in 0..100 {
    passes = model.usage.by_instruction[start].issued
    if model.run(1) is :trapped(_) { return none }
    if model.usage.by_instruction[start].issued == passes { continue }
    for lane, is_active in model.mask(strip.mask) {
      if is_active { visited.push(model.vector(Vector { number: 0 })[lane]) }
    }
  }

  expect model.run(0) == :halted
  visited
}

test "a strip loop visits each element once, or else refuses its body" (extra: Instruction) {
  if extra is :branch(_, _, _, _) { return }  // A branch needs a label, and may leave on purpose.

  var refusals = 0
  for number in 0..register_count {
    strip = Strip {
      index: scalar_at(number),
      size: scalar_at(number + 1),
      mask: Mask { number: 0 },
    }

    count = scalar_at(number + 2)
    sim.allow_panics(3)
    program = tasks.isolated(() => loop_with(extra, strip, count)) catch _ {
      refusals += 1
      continue
    }

    if visits(program, strip) is some(visited) {
      expect visited == List.filled_by(elements, at => Int(at))
    }
  }

  // An instruction writes to one scalar at most, which takes each of the loop's three roles once.
  expect refusals == 0 or refusals == 3
}

// Shortening a strip would repeat what the body had already done in the lanes that weren't loaded.
test "a tentative load can't count into a strip's size" {
  mask = Mask { number: 0 }
  strip = Strip { index: a, size: b, mask }
  load: Instruction =
    :masked(:load_tentative(Vector { number: 1 }, b, strip.of(scalar_at(4))), mask)
  sim.allow_panics(1)
  expect tasks.isolated(() => loop_with(load, strip, scalar_at(3))) fails tasks.StopReport {
    reason: :panic,
    ..,
  }
}

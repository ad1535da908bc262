const a = Scalar { number: 1 }
const b = Scalar { number: 2 }

test "a branch goes to where its label was placed, before it or after" {
  var code = Builder.new()
  (end, top, _) = (code.label(), code.label(), code.label())
  code.set(a, 7)
  code.place(top)
  code.branch(:less, a, b, end)
  code.branch(:greater, a, b, top)
  code.place(end)

  expected: List<Instruction> = [:set(a, 7), :branch(:less, a, b, 3), :branch(:greater, a, b, 1)]
  expect code.finish().instructions == expected
}

test "a branch to a label that was never placed is refused" {
  var code = Builder.new()
  (placed, lost) = (code.label(), code.label())
  code.place(placed)
  code.jump(lost)
  expect code.finish() fails UnplacedLabel { number: 1 }
}

test "a branch can go to the end of a program, but no further" {
  expect Program.from_instructions([:branch(:less, a, b, 1)]) is not none
  expect Program.from_instructions([:branch(:less, a, b, 2)]) is none
}

data NoSuchField {}

test "a caller's own failure passes through a strip loop" {
  var code = Builder.new()
  strip = Strip { index: a, size: b, mask: Mask { number: 0 } }
  expect code.for_each_strip(
    strip,
    Scalar { number: 3 },
    (edit _body) => fail NoSuchField {},
  ) fails NoSuchField {}
}

// Builds a program by calls. Each call adds an instruction, and names its destination first.
// A vector instruction names its mask last, and leaves the masked-off lanes as they were.

import ./isa { Address, Instruction, Mask, Program, Scalar, Vector }
import ./lane_set { MaskOp }
import ./word { BinaryOp, Condition, UnaryOp }

// A place that a branch can go to. Use it only with the Builder that made it.
pub type Label { number: Size }

// Until `finish`, a branch's target is the number of its label.
pub type Builder { instructions: List<Instruction>, label_positions: List<Size?> }

// Labels are numbered from 0, in the order that they were made.
pub data UnplacedLabel { number: Size }

pub UnplacedLabel is Shown {
  fn text(self) -> Text { "a branch goes to label {@number}, which was never placed" }
}

pub fn Builder.new() -> Builder { Builder { instructions: [], label_positions: [] } }

pub fn Builder.finish(self) -> Program fails UnplacedLabel {
  linked = @instructions.map(instruction => @link(instruction))
  Program.from_instructions(linked) else panic("a label is placed inside its program")
}

fn Builder.link(self, instruction: Instruction) -> Instruction {
  :branch(condition, a, b, number) = instruction else return instruction
  :branch(condition, a, b, @label_positions[number] else fail UnplacedLabel { number })
}

// Makes a label, which branches can use before or after it's placed.
pub fn Builder.label(edit self) -> Label {
  @label_positions.push(none)
  Label { number: @label_positions.size - 1 }
}

// Puts a label before the next instruction. A label can be placed only once.
pub fn Builder.place(edit self, label: Label) {
  require not @is_placed(label)

  @label_positions[label.number] = @instructions.size
}

pub fn Builder.is_placed(self, label: Label) -> Bool { @label_positions[label.number] is not none }

// Goes to a label if the condition holds of `a` and `b`.
pub fn Builder.branch(edit self, condition: Condition, a: Scalar, b: Scalar, to: Label) {
  @instructions.push(:branch(condition, a, b, to.number))
}

// Goes to a label, by a branch that's always taken.
pub fn Builder.jump(edit self, to: Label) {
  @branch(:equal, Scalar { number: 0 }, Scalar { number: 0 }, to)
}

// The three registers that `for_each_strip` keeps up to date: where the strip starts, how many
// elements it has, and a mask with that many lanes.
pub data Strip { index: Scalar, size: Scalar, mask: Mask } where index != size

// The strip's cells in the array that starts at `base`.
pub fn Strip.of(self, base: Scalar) -> Address { :consecutive(base, @index) }

// Adds a loop over `count` elements, which takes as many as fit on each pass. `add_body` adds the
// instructions for one pass. Those may change the strip's mask. It panics if one writes to the
// strip's scalars or `count`, since the loop could then skip elements, repeat them or never end.
// To go on from where a tentative load stopped, write the loop with `label` and `branch`.
pub fn Builder.for_each_strip<E>(
  edit self,
  strip: Strip,
  count: Scalar,
  add_body: fn(edit Builder) fails E,
) fails E {
  require count != strip.index, count != strip.size

  (top, check) = (@label(), @label())
  @set(strip.index, 0)
  @jump(check)

  @place(top)
  @scalar(:subtract, strip.size, count, strip.index)
  @fit(strip.size, strip.size)
  @mask_first(strip.mask, strip.size)
  body_start = @instructions.size
  add_body(edit self)
  for instruction in @instructions[body_start..] {
    written = instruction.scalar_written() else continue
    if [strip.index, strip.size, count].has(written) {
      panic("a strip loop's body writes to its index, its size or its count")
    }
  }

  @scalar(:add, strip.index, strip.index, strip.size)

  @place(check)
  @branch(:less, strip.index, count, top)
}

pub fn Builder.set(edit self, to: Scalar, value: Int) { @instructions.push(:set(to, value)) }

pub fn Builder.set_float(edit self, to: Scalar, value: F64) { @set(to, word.from_float(value)) }

// to = a op b
pub fn Builder.scalar(edit self, op: BinaryOp, to: Scalar, a: Scalar, b: Scalar) {
  @instructions.push(:scalar(op, to, a, b))
}

// to = a op b, where b is part of the instruction.
pub fn Builder.scalar_constant(edit self, op: BinaryOp, to: Scalar, a: Scalar, b: Int) {
  @instructions.push(:scalar_constant(op, to, a, b))
}

// to = op a
pub fn Builder.scalar_unary(edit self, op: UnaryOp, to: Scalar, a: Scalar) {
  @instructions.push(:scalar_unary(op, to, a))
}

// Loads the word at base + offset.
pub fn Builder.load_scalar(edit self, to: Scalar, base: Scalar, offset: Int = 0) {
  @instructions.push(:load_scalar(to, base, offset))
}

// Stores a word at base + offset.
pub fn Builder.store_scalar(edit self, from: Scalar, base: Scalar, offset: Int = 0) {
  @instructions.push(:store_scalar(from, base, offset))
}

// Asks how many of `wanted` elements fit in a vector. The answer is 0 if `wanted` is negative.
pub fn Builder.fit(edit self, to: Scalar, wanted: Scalar) { @instructions.push(:fit(to, wanted)) }

// Makes a lane active if its number is less than `count`, and masks it off otherwise.
pub fn Builder.mask_first(edit self, to: Mask, count: Scalar) {
  @instructions.push(:mask_first(to, count))
}

pub fn Builder.mask_all(edit self, to: Mask) { @instructions.push(:mask_all(to)) }

// to = a op b
pub fn Builder.combine_masks(edit self, op: MaskOp, to: Mask, a: Mask, b: Mask) {
  @instructions.push(:combine_masks(op, to, a, b))
}

pub fn Builder.copy_mask(edit self, to: Mask, from: Mask) { @combine_masks(:both, to, from, from) }

pub fn Builder.count_active(edit self, to: Scalar, mask: Mask) {
  @instructions.push(:count_active(to, mask))
}

// Copies a scalar to each active lane.
pub fn Builder.broadcast(edit self, to: Vector, from: Scalar, mask: Mask) {
  @instructions.push(:masked(:broadcast(to, from), mask))
}

// Sets each active lane to `start` plus the lane's number.
pub fn Builder.sequence(edit self, to: Vector, start: Scalar, mask: Mask) {
  @instructions.push(:masked(:sequence(to, start), mask))
}

// to = a op b, in each active lane.
pub fn Builder.vector(edit self, op: BinaryOp, to: Vector, a: Vector, b: Vector, mask: Mask) {
  @instructions.push(:masked(:binary(op, to, a, b), mask))
}

// to = op a, in each active lane.
pub fn Builder.vector_unary(edit self, op: UnaryOp, to: Vector, a: Vector, mask: Mask) {
  @instructions.push(:masked(:unary(op, to, a), mask))
}

// total = total op lane, for each active lane in order. So a loop that reduces each strip gives a
// scalar loop's answer at every length, even for floats.
pub fn Builder.reduce(edit self, op: BinaryOp, total: Scalar, from: Vector, mask: Mask) {
  @instructions.push(:masked(:reduce(op, total, from), mask))
}

// Masks off each active lane where the condition doesn't hold of `a` and `b`.
pub fn Builder.keep_where(edit self, condition: Condition, a: Vector, b: Vector, mask: Mask) {
  @instructions.push(:masked(:keep_where(condition, a, b), mask))
}

// Masks off the first active lane where the condition doesn't hold, and every lane after it.
pub fn Builder.keep_while(edit self, condition: Condition, a: Vector, b: Vector, mask: Mask) {
  @instructions.push(:masked(:keep_while(condition, a, b), mask))
}

// Loads each active lane. It traps if any of them faults.
pub fn Builder.load(edit self, to: Vector, from: Address, mask: Mask) {
  @instructions.push(:masked(:load(to, from), mask))
}

// Loads the active lanes in order, and stops at the first that faults. It traps only if that's the
// first active lane. Otherwise `count` gets the number of lanes loaded, and the rest are masked
// off.
pub fn Builder.load_tentative(edit self, to: Vector, count: Scalar, from: Address, mask: Mask) {
  @instructions.push(:masked(:load_tentative(to, count, from), mask))
}

// Stores each active lane, in order, so the last one wins if they share an address. If any of them
// faults, it traps and stores nothing.
pub fn Builder.store(edit self, from: Vector, to: Address, mask: Mask) {
  @instructions.push(:masked(:store(from, to), mask))
}

// cell = cell op lane, for each active lane in order. So lanes that share a cell all count, as in a
// scalar loop. A lane faults where a store's would, or else where its operation does. If any of
// them faults, it traps and changes nothing.
pub fn Builder.accumulate(edit self, op: BinaryOp, from: Vector, to: Address, mask: Mask) {
  @instructions.push(:masked(:accumulate(op, from, to), mask))
}

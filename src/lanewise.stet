// The loops that compute on vectors. Each touches only the lanes that are active.

import ./lane_set { LaneSet }
import ./word { BinaryOp, Condition, Fault, UnaryOp }

// Sets each active lane of `out` to its value.
inline fn fill<E>(edit out: [Int], mask: LaneSet, value: fn(Size) -> Int fails E) fails E {
  for lane in 0..mask.end {
    if mask.is_active[lane] { out[lane] = value(lane) }
  }
}

pub fn broadcast(edit out: [Int], value: Int, mask: LaneSet) { fill(edit out, mask, _ => value) }

pub fn sequence(edit out: [Int], start: Int, mask: LaneSet) {
  fill(edit out, mask, lane => start +% lane)
}

pub fn binary(op: BinaryOp, edit out: [Int], a: [Int], b: [Int], mask: LaneSet) fails Fault {
  fill(edit out, mask, lane => op.apply(a[lane], b[lane]))
}

pub fn unary(op: UnaryOp, edit out: [Int], a: [Int], mask: LaneSet) fails Fault {
  fill(edit out, mask, lane => op.apply(a[lane]))
}

// Moves the active lanes of `spare` into a register. What's left in `spare` has no meaning.
pub fn commit(edit register: List<Int>, edit spare: List<Int>, mask: LaneSet) {
  if mask.count == register.size {
    swap(edit register, edit spare)
  } else {
    fill(edit register, mask, lane => spare[lane])
  }
}

// Lanes are combined strictly in order. A tree would be faster, but would round a sum of floats
// differently at each length.
pub fn reduce(op: BinaryOp, start: Int, values: [Int], mask: LaneSet) -> Int fails Fault {
  var total = start
  for lane in 0..mask.end {
    if mask.is_active[lane] { total = op.apply(total, values[lane]) }
  }

  total
}

pub fn keep_where(condition: Condition, a: [Int], b: [Int], edit mask: LaneSet) {
  mask.retain(lane => condition.holds(a[lane], b[lane]))
}

pub fn keep_while(condition: Condition, a: [Int], b: [Int], edit mask: LaneSet) {
  if mask.find(lane => not condition.holds(a[lane], b[lane])) is some(stop) { mask.cut_at(stop) }
}

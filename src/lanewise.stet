// The loops that compute on vectors. Each touches only the lanes that are active.
//
// Some functions here match on an operation only to pass it on by name. That gives each common
// operation a loop of its own, with no choice left inside it, which can often be vectorized.

import ./lane_set { LaneSet }
import ./word { BinaryOp, Condition, Fault, UnaryOp }

// Sets each active lane of `out` to its value.
inline fn fill<E>(edit out: [Int], mask: LaneSet, value: fn(Size) -> Int fails E) fails E {
  require mask.end <= out.size

  if mask.is_dense() {
    for lane in 0..mask.end { out[lane] = value(lane) }
  } else {
    for lane, is_active in mask.is_active[..mask.end] {
      if is_active { out[lane] = value(lane) }
    }
  }
}

pub fn broadcast(edit out: [Int], value: Int, mask: LaneSet) { fill(edit out, mask, _ => value) }

pub fn sequence(edit out: [Int], start: Int, mask: LaneSet) {
  fill(edit out, mask, lane => start +% lane)
}

pub simd fn binary(op: BinaryOp, edit out: [Int], a: [Int], b: [Int], mask: LaneSet) fails Fault {
  require mask.end <= out.size, mask.end <= a.size, mask.end <= b.size

  match op {
    :add => fill(edit out, mask, lane => BinaryOp.add.apply(a[lane], b[lane]))
    :subtract => fill(edit out, mask, lane => BinaryOp.subtract.apply(a[lane], b[lane]))
    :multiply => fill(edit out, mask, lane => BinaryOp.multiply.apply(a[lane], b[lane]))
    :add_float => fill(edit out, mask, lane => BinaryOp.add_float.apply(a[lane], b[lane]))
    :subtract_float => fill(edit out, mask, lane => BinaryOp.subtract_float.apply(a[lane], b[lane]))
    :multiply_float => fill(edit out, mask, lane => BinaryOp.multiply_float.apply(a[lane], b[lane]))
    :divide_float => fill(edit out, mask, lane => BinaryOp.divide_float.apply(a[lane], b[lane]))
    else => fill(edit out, mask, lane => op.apply(a[lane], b[lane]))
  }
}

pub fn unary(op: UnaryOp, edit out: [Int], a: [Int], mask: LaneSet) fails Fault {
  fill(edit out, mask, lane => op.apply(a[lane]))
}

// Moves the active lanes of `spare` into a register. What's left in `spare` has no meaning.
pub fn commit(edit register: List<Int>, edit spare: List<Int>, mask: LaneSet) {
  if mask.count == register.size {
    swap(edit register, edit spare)
  } else {
    fill(edit register, mask, lane => spare[lane])
  }
}

// Lanes are combined strictly in order. A tree would be faster, but would round a sum of floats
// differently at each length.
pub fn reduce(op: BinaryOp, start: Int, values: [Int], mask: LaneSet) -> Int fails Fault {
  match op {
    :add => fold(:add, start, values, mask)
    :add_float => fold(:add_float, start, values, mask)
    else => fold(op, start, values, mask)
  }
}

inline fn fold(op: BinaryOp, start: Int, values: [Int], mask: LaneSet) -> Int fails Fault {
  var total = start
  for lane in 0..mask.end {
    if mask.is_active[lane] { total = op.apply(total, values[lane]) }
  }

  total
}

pub fn keep_where(condition: Condition, a: [Int], b: [Int], edit mask: LaneSet) {
  mask.retain(lane => condition.holds(a[lane], b[lane]))
}

pub fn keep_while(condition: Condition, a: [Int], b: [Int], edit mask: LaneSet) {
  stop = match condition {
    :not_equal => first_failure(:not_equal, a, b, mask)
    :not_equal_float => first_failure(:not_equal_float, a, b, mask)
    else => first_failure(condition, a, b, mask)
  }

  if stop is some(lane) { mask.cut_at(lane) }
}

inline fn first_failure(condition: Condition, a: [Int], b: [Int], mask: LaneSet) -> Size? {
  mask.find(lane => not condition.holds(a[lane], b[lane]))
}

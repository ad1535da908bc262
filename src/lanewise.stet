// The loops that compute on vectors. Each touches only the lanes that are active.
//
// Some functions here match on an operation only to pass it on by name. That gives each common
// operation a loop of its own, with no choice left inside it, which can often be vectorized.

import ./lane_set { LaneSet }
import ./word { BinaryOp, Condition, Fault, UnaryOp }

// Sets each active lane of `out` to its value.
inline fn fill<E>(edit out: [Int], mask: LaneSet, value: fn(Size) -> Int fails E) fails E {
  require mask.end <= out.size

  if mask.is_dense() {
    for lane in 0..mask.end { out[lane] = value(lane) }
  } else {
    for lane, is_active in mask.is_active[..mask.end] {
      if is_active { out[lane] = value(lane) }
    }
  }
}

pub fn broadcast(edit out: [Int], value: Int, mask: LaneSet) {
  proved require out.size == mask.is_active.size

  claim every lane, active in mask.is_active {
    out[lane] == if active { value } else { (old out)[lane] }
  }

  fill(edit out, mask, _ => value)
}

pub fn sequence(edit out: [Int], start: Int, mask: LaneSet) {
  proved require out.size == mask.is_active.size

  claim every lane, active in mask.is_active {
    out[lane] == if active { start +% lane } else { (old out)[lane] }
  }

  fill(edit out, mask, lane => start +% lane)
}

pub simd fn binary(op: BinaryOp, edit out: [Int], a: [Int], b: [Int], mask: LaneSet) fails Fault {
  require mask.end <= out.size, mask.end <= a.size, mask.end <= b.size

  claim if fails fault { fault is :division_by_zero }
  claim fails
    == (op is :divide | :remainder
      and any lane in 0..mask.end { mask.is_active[lane] and b[lane] == 0 })
  claim if succeeds {
    every lane in 0..mask.end {
      if mask.is_active[lane] { out[lane] == op.apply(a[lane], b[lane]) }
    }
  }

  match op {
    :add => fill(edit out, mask, lane => BinaryOp.add.apply(a[lane], b[lane]))
    :subtract => fill(edit out, mask, lane => BinaryOp.subtract.apply(a[lane], b[lane]))
    :multiply => fill(edit out, mask, lane => BinaryOp.multiply.apply(a[lane], b[lane]))
    :add_float => fill(edit out, mask, lane => BinaryOp.add_float.apply(a[lane], b[lane]))
    :subtract_float => fill(edit out, mask, lane => BinaryOp.subtract_float.apply(a[lane], b[lane]))
    :multiply_float => fill(edit out, mask, lane => BinaryOp.multiply_float.apply(a[lane], b[lane]))
    :divide_float => fill(edit out, mask, lane => BinaryOp.divide_float.apply(a[lane], b[lane]))
    else => fill(edit out, mask, lane => op.apply(a[lane], b[lane]))
  }
}

pub fn unary(op: UnaryOp, edit out: [Int], a: [Int], mask: LaneSet) fails Fault {
  proved require mask.end <= out.size, mask.end <= a.size

  claim if fails fault { fault is :float_out_of_range }
  claim fails
    == (op is :int_from_float and any lane in 0..mask.end {
      mask.is_active[lane] and word.to_float(a[lane]).trunc().to_int() is none
    })

  claim if succeeds {
    every lane in 0..mask.end {
      if mask.is_active[lane] { out[lane] == op.apply(a[lane]) }
    }
  }

  fill(edit out, mask, lane => op.apply(a[lane]))
}

// Moves the active lanes of `spare` into a register. What's left in `spare` has no meaning.
pub fn commit(edit register: List<Int>, edit spare: List<Int>, mask: LaneSet) {
  proved require register.size == mask.is_active.size, spare.size == register.size

  claim register.size == old register.size and spare.size == old spare.size
  claim every lane, active in mask.is_active {
    register[lane] == if active { (old spare)[lane] } else { (old register)[lane] }
  }

  if mask.count == register.size {
    swap(edit register, edit spare)
  } else {
    fill(edit register, mask, lane => spare[lane])
  }
}

// Lanes are combined strictly in order. A tree would be faster, but would round a sum of floats
// differently at each length.
pub fn reduce(op: BinaryOp, start: Int, values: [Int], mask: LaneSet) -> Int fails Fault {
  proved require values.size == mask.is_active.size

  claim if fails fault { fault is :division_by_zero }
  claim fails
    == (op is :divide | :remainder
      and any lane in 0..mask.end { mask.is_active[lane] and values[lane] == 0 })
  claim if succeeds {
    total_before(values.size, op, start, values, mask.is_active) == result
  }

  match op {
    :add => fold(:add, start, values, mask)
    :add_float => fold(:add_float, start, values, mask)
    else => fold(op, start, values, mask)
  }
}

inline fn fold(op: BinaryOp, start: Int, values: [Int], mask: LaneSet) -> Int fails Fault {
  proved require values.size == mask.is_active.size

  claim if succeeds {
    total_before(values.size, op, start, values, mask.is_active) == result
  }

  var total = start
  for lane in 0..mask.end {
    invariant total_before(lane, op, start, values, mask.is_active) == total

    if mask.is_active[lane] { total = op.apply(total, values[lane]) }
  }

  total
}

// The total of the active lanes that come before `lane`, or none if one of them faults.
pub spec fn total_before(
  lane: Int,
  op: BinaryOp,
  start: Int,
  values: [Int],
  is_active: [Bool],
) -> Int? {
  require lane <= values.size, lane <= is_active.size, Int.min_value() <= start <= Int.max_value()

  claim if result is some(total) { Int.min_value() <= total <= Int.max_value() }

  if lane <= 0 { return start }
  total = try total_before(lane - 1, op, start, values, is_active)
  if not is_active[lane - 1] { return total }

  // A proof's numbers have no limit, but `apply` takes a word. This package's own proofs pass
  // without this test, and a caller's release doesn't.
  value = values[lane - 1]
  if not (Int.min_value() <= value <= Int.max_value()) { return none }
  op.apply(total, value) catch _ { return none }
}

pub proof fn idle_tail_adds_nothing(
  end: Int,
  op: BinaryOp,
  start: Int,
  values: [Int],
  is_active: [Bool],
) {
  require 0 <= end <= values.size, values.size == is_active.size
  require Int.min_value() <= start <= Int.max_value()
  require every lane in end..is_active.size { not is_active[lane] }

  claim every lane in end..=values.size {
    total_before(lane, op, start, values, is_active)
      == total_before(end, op, start, values, is_active)
  }
}

pub fn keep_where(condition: Condition, a: [Int], b: [Int], edit mask: LaneSet) {
  proved require a.size == mask.is_active.size, b.size == a.size

  claim mask.is_active.size == a.size
  claim every lane, active in mask.is_active {
    active == ((old mask.is_active)[lane] and condition.holds(a[lane], b[lane]))
  }

  mask.retain(lane => condition.holds(a[lane], b[lane]))
}

pub fn keep_while(condition: Condition, a: [Int], b: [Int], edit mask: LaneSet) {
  proved require a.size == mask.is_active.size, b.size == a.size

  spec was_active = old mask.is_active

  claim mask.is_active.size == a.size
  claim every lane, active in mask.is_active {
    active
      == (was_active[lane] and every each in 0..=lane {
        if was_active[each] { condition.holds(a[each], b[each]) }
      })
  }

  stop = match condition {
    :not_equal => first_failure(:not_equal, a, b, mask)
    :not_equal_float => first_failure(:not_equal_float, a, b, mask)
    else => first_failure(condition, a, b, mask)
  }

  if stop is some(lane) { mask.cut_at(lane) }
}

inline fn first_failure(condition: Condition, a: [Int], b: [Int], mask: LaneSet) -> Size? {
  mask.find(lane => not condition.holds(a[lane], b[lane]))
}

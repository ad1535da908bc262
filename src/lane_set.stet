// What a mask register holds: the lanes that are active. The others are "masked off".

// `count` is the number of active lanes, and none is at `end` or beyond. Keeping them lets an
// instruction skip the idle tail of a long register, and spot the usual mask without reading it.
pub type LaneSet {
  pub readonly is_active: List<Bool>,
  pub readonly count: Size,
  pub readonly end: Size,
}
  claim @end <= @is_active.size
  claim every lane in @end..@is_active.size { not @is_active[lane] }
  claim @count == @is_active.count(active => active)

// A saved binary names a case by its position, so add new ones only at the end.
pub type MaskOp = both | either | only_first

pub spec fn MaskOp.holds(self, a: Bool, b: Bool) -> Bool {
  match self {
    :both => a and b
    :either => a or b
    :only_first => a and not b
  }
}

pub fn LaneSet.empty(lanes: Size) -> LaneSet {
  claim result.is_active.size == lanes

  LaneSet { is_active: List.filled(lanes, false), count: 0, end: 0 }
}

// True if every lane before `end` is active.
pub fn LaneSet.is_dense(self) -> Bool {
  claim if result {
    every lane in 0..@end { @is_active[lane] }
  }

  prove @count == @is_active[..@end].count(active => active)

  @count == @end
}

pub fn LaneSet.first(self) -> Int? { @is_active.find(true) }

// Returns the first active lane that passes a test.
pub inline fn LaneSet.find(self, passes: fn(Size) -> Bool) -> Size? {
  for lane in 0..@end {
    if @is_active[lane] and passes(lane) { return lane }
  }

  none
}

// Makes exactly the first `count` lanes active.
pub fn LaneSet.set_first(edit self, count: Size) {
  require count <= @is_active.size

  claim @is_active.size == old @is_active.size
  claim every lane, active in @is_active { active == (lane < count) }

  if @is_dense() and @count == count { return }
  @is_active[..count].fill(true)
  @is_active[count..max(count, @end)].fill(false)
  (@count, @end) = (count, count)
}

// Masks off a lane and all that come after it.
pub fn LaneSet.cut_at(edit self, lane: Size) {
  require lane <= @end

  claim @is_active.size == old @is_active.size
  claim every each, active in @is_active { active == (each < lane and (old @is_active)[each]) }

  @is_active[lane..@end].fill(false)
  (@count, @end) = measure(@is_active[..lane])
}

// Masks off each active lane that fails a test.
pub inline fn LaneSet.retain(edit self, passes: fn(Size) -> Bool) {
  for lane in 0..@end { @is_active[lane] = @is_active[lane] and passes(lane) }
  (@count, @end) = measure(@is_active[..@end])
}

pub simd fn LaneSet.set_combined(edit self, op: MaskOp, first: LaneSet, second: LaneSet) {
  require first.is_active.size == @is_active.size, second.is_active.size == @is_active.size

  claim every lane, active in @is_active {
    active == op.holds(first.is_active[lane], second.is_active[lane])
  }

  // No operation makes a lane active that's masked off in both operands.
  end = max(first.end, second.end)
  (a, b) = (first.is_active[..end], second.is_active[..end])
  match op {
    :both => for lane in 0..end { @is_active[lane] = a[lane] & b[lane] }
    :either => for lane in 0..end { @is_active[lane] = a[lane] | b[lane] }
    :only_first => for lane in 0..end { @is_active[lane] = a[lane] & (not b[lane]) }
  }

  @is_active[end..max(end, @end)].fill(false)
  (@count, @end) = measure(@is_active[..end])
}

// Returns the number of active lanes, and the position after the last of them.
simd fn measure(is_active: [Bool]) -> (Size, Size) {
  claim result.0 == is_active.count(active => active)
  claim result.1 <= is_active.size
    and every lane in result.1..is_active.size { not is_active[lane] }

  last = is_active.find_last(true) else return (0, 0)
  (is_active.count(active => active), last + 1)
}

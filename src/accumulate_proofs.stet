// Proves that accumulating matches a scalar loop, and that lanes sharing a cell each count once.

part of core

pub data Element { address: Int, value: Int }

// What a cell holds after a scalar loop over the first `end` elements, or none if one faults in it.
// It knows nothing of lanes.
spec fn after_scalar_loop(
  first: Memory,
  address: Int,
  op: BinaryOp,
  elements: [Element],
  end: Int,
) -> Int? {
  require end <= elements.size, Int.min_value() <= address <= Int.max_value()

  claim if result is some(cell) { Int.min_value() <= cell <= Int.max_value() }

  if end <= 0 { return first.get(address) }
  cell = try after_scalar_loop(first, address, op, elements, end - 1)
  if elements[end - 1].address != address { return cell }
  op.apply(cell, elements[end - 1].value) catch _ { return none }
}

spec fn Core.active_before(self, lane: Int, mask: Mask) -> Int {
  require 0 <= lane <= @lanes

  @masks[mask.number].is_active[..lane].count(active => active)
}

// True if the active lanes hold the elements that come after the first `done`, in order.
spec fn Core.holds_next(
  self,
  elements: [Element],
  done: Size,
  from: Vector,
  to: Address,
  mask: Mask,
) -> Bool {
  done + @active_before(@lanes, mask) <= elements.size and every lane in 0..@lanes {
    if @masks[mask.number].is_active[lane] {
      elements.get(done + @active_before(lane, mask)) is some(element)
        and element.address == @address(to, lane)
        and element.value == @vectors[from.number][lane]
    }
  }
}

// If memory is as a scalar loop leaves it after some elements, then accumulating the next few keeps
// it so. The length and the mask are free, so it doesn't matter how the elements are cut into
// strips.
pub fn keeps_up_with_a_scalar_loop(
  take state: Core,
  op: BinaryOp,
  from: Vector,
  to: Address,
  mask: Mask,
  first: Memory,
  elements: [Element],
  done: Size,
) -> ProofOnly<Bool> fails Fault {
  proved require state.holds_next(elements, done, from, to, mask)
  proved require every address: Int {
    state.memory.get(address) == after_scalar_loop(first, address, op, elements, done)
  }

  claim if succeeds { result }

  spec before = state
  spec end = done + before.masks[mask.number].count
  state.execute_lanes(:accumulate(op, from, to), mask)
  prove every address: Int {
    state.memory.get(address) == after_scalar_loop(first, address, op, elements, end)
  } by {
    lanes_follow_elements(before, before.lanes, address, op, from, to, mask, first, elements, done)
  }

  proof_only(
    every address: Int {
      state.memory.get(address) == after_scalar_loop(first, address, op, elements, end)
    }
  )
}

proof fn lanes_follow_elements(
  state: Core,
  lane: Int,
  address: Int,
  op: BinaryOp,
  from: Vector,
  to: Address,
  mask: Mask,
  first: Memory,
  elements: [Element],
  done: Size,
) {
  require 0 <= lane <= state.lanes, Int.min_value() <= address <= Int.max_value()
  require state.holds_next(elements, done, from, to, mask)

  claim after_scalar_loop(first, address, op, elements, done + state.active_before(lane, mask))
    == if after_scalar_loop(first, address, op, elements, done) is some(start) {
      lanewise.total_before(
        lane,
        op,
        start,
        state.vectors[from.number],
        state.lanes_at(address, to, mask),
      )
    } else {
      none
    }

  if lane > 0 {
    lanes_follow_elements(state, lane - 1, address, op, from, to, mask, first, elements, done)
  }
}

// Adding 1 from every active lane raises a cell by the number of them that point to it.
pub fn counts_each_lane_once(
  take state: Core,
  ones: Vector,
  to: Address,
  mask: Mask,
  address: Int,
) -> ProofOnly<Bool> fails Fault {
  proved require every lane, active in state.masks[mask.number].is_active {
    if active { state.vectors[ones.number][lane] == 1 }
  }

  claim if succeeds { result }

  spec sharing = state.lanes_at(address, to, mask)
  start = state.memory.get(address) else return proof_only(true)
  proof ones_add_up(state.lanes, start, state.vectors[ones.number], sharing)
  state.execute_lanes(:accumulate(:add, ones, to), mask)
  proof_only(state.memory.get(address) == start +% sharing.count(shares => shares))
}

proof fn ones_add_up(end: Int, start: Int, ones: [Int], is_active: [Bool]) {
  require 0 <= end <= ones.size, ones.size == is_active.size
  require every lane, active in is_active {
    if active { ones[lane] == 1 }
  }

  require Int.min_value() <= start <= Int.max_value(), end <= Int.max_value()

  claim lanewise.total_before(end, :add, start, ones, is_active)
    == start +% is_active[..end].count(active => active)

  if end > 0 { ones_add_up(end - 1, start, ones, is_active) }
}

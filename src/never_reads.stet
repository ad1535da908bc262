// Proves that a masked-off lane never reads, by running one instruction on two cores. They may
// differ in what their masked-off lanes hold, and in every cell that no active lane points to: its
// value, whether it's mapped and whether it's writable. None of that shows in the outcome.

part of core

pub fn never_reads_masked_off_lanes(
  take one: Core,
  take other: Core,
  operation: LaneOp,
  mask: Mask,
) -> ProofOnly<Bool> fails nothing {
  proved require agree_where_active(one, other, one, operation, mask)

  claim result

  spec start = one
  spec other_start = other
  var tally = Tally {}, other_tally = Tally {}
  fault = one.fault_from(:masked(operation, mask), edit tally)
  other_fault = other.fault_from(:masked(operation, mask), edit other_tally)

  proof faults_agree(start, other_start, operation, mask)
  prove (fault is none) == (other_fault is none)
  proof if fault is none {
    results_agree(one, other, start, other_start, operation, mask)
  }

  proof_only(
    fault == other_fault
      and tally == other_tally
      and agree_where_active(one, other, start, operation, mask)
  )
}

// True if two cores have the same scalars and mask, and agree in each lane that's active in `start`
// and in the cell that it points to there.
spec fn agree_where_active(
  one: Core,
  other: Core,
  start: Core,
  operation: LaneOp,
  mask: Mask,
) -> Bool {
  one.lanes == start.lanes
    and other.lanes == start.lanes
    and one.scalars == other.scalars
    and one.masks[mask.number].is_active == other.masks[mask.number].is_active
    and every lane in 0..start.lanes {
      if start.masks[mask.number].is_active[lane] {
        (every number in 0..register_count {
          one.vectors[number][lane] == other.vectors[number][lane]
        })
          and if operation is :load(_, cells)
              | :load_tentative(_, _, cells)
              | :store(_, cells)
              | :accumulate(_, _, cells) {
                address = start.address(cells, lane)
                one.memory.get(address) == other.memory.get(address)
                  and one.memory.store_fault(address) == other.memory.store_fault(address)
              }
      }
    }
}

proof fn faults_agree(one: Core, other: Core, operation: LaneOp, mask: Mask) {
  require agree_where_active(one, other, one, operation, mask)

  claim every lane, active in one.masks[mask.number].is_active {
    if active {
      one.would_fault(operation, lane) == other.would_fault(operation, lane)
    }
  }

  claim every a: Fault {
    every b: Fault {
      if one.faults_first_with(a, operation, mask) and other.faults_first_with(b, operation, mask) {
        a == b
      }
    }
  }
}

spec fn Core.results_from(self, before: Core, operation: LaneOp, mask: Mask) -> Bool {
  @has_masks_from(before, operation, mask)
    and @has_vectors_from(before, operation, mask)
    and @has_scalars_from(before, operation, mask)
    and @has_stores_from(before, operation, mask)
    and @has_totals_from(before, operation, mask)
    and every address: Int {
      @memory.store_fault(address) == before.memory.store_fault(address)
        and (operation is :store(_, _) | :accumulate(_, _, _)
          or @memory.get(address) == before.memory.get(address))
    }
}

proof fn results_agree(
  one: Core,
  other: Core,
  start: Core,
  other_start: Core,
  operation: LaneOp,
  mask: Mask,
) {
  require agree_where_active(start, other_start, start, operation, mask)
  require one.results_from(start, operation, mask), other.results_from(other_start, operation, mask)

  claim agree_where_active(one, other, start, operation, mask)

  faults_agree(start, other_start, operation, mask)
  if operation is :reduce(op, total, from) {
    totals_agree(
      start.lanes,
      op,
      start.scalars[total.number],
      start.vectors[from.number],
      other_start.vectors[from.number],
      start.masks[mask.number].is_active,
    )
  }

  if operation is :store(from, to) { stores_agree(one, other, start, other_start, from, to, mask) }
  if operation is :accumulate(op, from, to) {
    accumulates_agree(one, other, start, other_start, op, from, to, mask)
  }

  prove one.masks[mask.number].is_active == other.masks[mask.number].is_active
}

proof fn stores_agree(
  one: Core,
  other: Core,
  start: Core,
  other_start: Core,
  from: Vector,
  to: Address,
  mask: Mask,
) {
  store = LaneOp.store(from, to)

  require agree_where_active(start, other_start, start, store, mask)
  require one.has_stores_from(start, store, mask), other.has_stores_from(other_start, store, mask)

  claim every lane in 0..start.lanes {
    if start.masks[mask.number].is_active[lane] {
      one.memory.get(start.address(to, lane)) == other.memory.get(start.address(to, lane))
    }
  } by {
    last = start.last_lane_at(start.address(to, lane), to, mask, start.lanes)
    prove last >= 0  // This lane points there, if no later one does.
    prove every each in 0..start.lanes {
      if start.masks[mask.number].is_active[each] {
        start.address(to, each) == other_start.address(to, each)
      }
    }

    prove one.memory.get(start.address(to, last)) == start.vectors[from.number][last]

    // The same lane wins in the other core.
    prove other.memory.get(other_start.address(to, last)) == other_start.vectors[from.number][last]
  }
}

proof fn accumulates_agree(
  one: Core,
  other: Core,
  start: Core,
  other_start: Core,
  op: BinaryOp,
  from: Vector,
  to: Address,
  mask: Mask,
) {
  accumulate = LaneOp.accumulate(op, from, to)

  require agree_where_active(start, other_start, start, accumulate, mask)
  require one.results_from(start, accumulate, mask),
    other.results_from(other_start, accumulate, mask)

  claim every lane in 0..start.lanes {
    if start.masks[mask.number].is_active[lane] {
      one.memory.get(start.address(to, lane)) == other.memory.get(start.address(to, lane))
    }
  } by {
    address = start.address(to, lane)
    sharing = start.lanes_at(address, to, mask)
    prove sharing == other_start.lanes_at(address, to, mask)
    if start.memory.get(address) is some(cell) {
      totals_agree(
        start.lanes,
        op,
        cell,
        start.vectors[from.number],
        other_start.vectors[from.number],
        sharing,
      )
    }
  }
}

// The last active lane before `end` that points to an address, or else -1.
spec fn Core.last_lane_at(self, address: Int, cells: Address, mask: Mask, end: Int) -> Int {
  require 0 <= end <= @lanes

  spec is_active = @masks[mask.number].is_active

  claim -1 <= result < end
  claim if result >= 0 { is_active[result] and @address(cells, result) == address }
  claim every lane in result + 1..end { not (is_active[lane] and @address(cells, lane) == address) }

  if end == 0 { return -1 }
  if @masks[mask.number].is_active[end - 1] and @address(cells, end - 1) == address {
    return end - 1
  }

  @last_lane_at(address, cells, mask, end - 1)
}

proof fn totals_agree(
  end: Int,
  op: BinaryOp,
  start: Int,
  values: [Int],
  others: [Int],
  is_active: [Bool],
) {
  require end <= is_active.size, values.size == is_active.size, others.size == is_active.size
  require Int.min_value() <= start <= Int.max_value()
  require every lane, active in is_active {
    if active { values[lane] == others[lane] }
  }

  claim lanewise.total_before(end, op, start, values, is_active)
    == lanewise.total_before(end, op, start, others, is_active)
}

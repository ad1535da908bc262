// The processor's vector loads, stores and accumulates. They're a part of memory, so that they can
// copy an array's cells as a block.

part of memory

import ./lane_set { LaneSet }
import ./lanewise
import ./word { BinaryOp }

// The address of each lane of a vector instruction.
pub type Addresses = strided(first: Int, stride: Int) | indexed(base: Int, indexes: [Int])

pub inline fn Addresses.at(self, lane: Size) -> Int {
  match self {
    :strided(first, stride) => first +% stride *% lane
    :indexed(base, indexes) => base +% indexes[lane]
  }
}

// True if one array has `size` cells from an address on, so that they can be copied as a block.
fn Memory.has_block(self, first: Int, size: Size) -> Bool {
  claim if result {
    every n in 0..size {
      array_index(first +% n) == array_index(first)
        and cell_index(first +% n) == cell_index(first) + n
    }
  }

  @arrays.get(array_index(first)) is some(array) and cell_index(first) + size <= array.cells().size
}

// Loads the active lanes in order until one faults, and returns that lane.
internal fn Memory.load_until_fault(
  self,
  from: Addresses,
  mask: LaneSet,
  edit out: [Int],
) -> Size? {
  proved require from.covers(mask.is_active.size), out.size == mask.is_active.size

  spec stop = result else mask.is_active.size

  claim if result is some(lane) {
    lane < mask.end and mask.is_active[lane] and @get(from.at(lane)) is none
  }

  claim every lane in 0..stop {
    if mask.is_active[lane] { @get(from.at(lane)) == out[lane] }
  }

  if from is :strided(first, 1) and mask.is_dense() and @has_block(first, mask.end) {
    start = cell_index(first)
    out[..mask.end].copy_from(@arrays[array_index(first)].cells()[start..start + mask.end])
    return none
  }

  for lane in 0..mask.end {
    if mask.is_active[lane] { out[lane] = @get(from.at(lane)) else return lane }
  }

  none
}

// Stores every active lane, or none if one of them faults.
internal fn Memory.store_lanes(edit self, to: Addresses, mask: LaneSet, values: [Int]) fails Fault {
  proved require to.covers(mask.is_active.size), values.size == mask.is_active.size

  claim fails == any lane, active in mask.is_active {
    active and (old self).store_fault(to.at(lane)) is not none
  }

  claim if fails { identical(self, old self) }
  claim @has_layout_of(old self)
  claim every address: Int { @store_fault(address) == (old self).store_fault(address) }
  claim every address: Int {
    @get(address) == (old self).get(address) or any lane, active in mask.is_active {
      active and to.at(lane) == address and @get(address) == values[lane]
    }
  }

  // The fault is that of the first active lane that has one.
  claim if fails fault {
    any lane, active in mask.is_active {
      active and (old self).store_fault(to.at(lane)) == fault and every earlier in 0..lane {
        if mask.is_active[earlier] { (old self).store_fault(to.at(earlier)) is none }
      }
    }
  }

  // Every active lane is stored, unless a later one has the same address.
  claim if succeeds {
    every lane in 0..mask.end {
      if mask.is_active[lane] and every later in lane + 1..mask.end {
        not (mask.is_active[later] and to.at(later) == to.at(lane))
      } {
        @get(to.at(lane)) == values[lane]
      }
    }
  }

  if to is :strided(first, 1)
      and mask.is_dense()
      and @has_block(first, mask.end)
      and edit @arrays[array_index(first)].storage is :writable(cells) {
    start = cell_index(first)
    cells[start..start + mask.end].copy_from(values[..mask.end])
    return
  }

  for lane in 0..mask.end {
    if mask.is_active[lane] and @store_fault(to.at(lane)) is some(fault) { fail fault }
  }

  for lane in 0..mask.end {
    if mask.is_active[lane] { @store(to.at(lane), values[lane]) }
  }
}

// Combines every active lane with its cell, in order, or none if one of them faults.
internal fn Memory.accumulate_lanes(
  edit self,
  op: BinaryOp,
  to: Addresses,
  mask: LaneSet,
  values: [Int],
) fails Fault {
  proved require to.covers(mask.is_active.size), values.size == mask.is_active.size

  spec before = old self

  claim fails == any lane, active in mask.is_active {
    active and before.accumulate_fault(op, to.at(lane), values[lane]) is not none
  }

  claim if fails { identical(self, before) }
  claim @has_layout_of(before)
  claim every address: Int { @store_fault(address) == before.store_fault(address) }
  claim every address: Int {
    @get(address) == before.get(address)
      or any lane, active in mask.is_active { active and to.at(lane) == address }
  }

  // The fault is that of the first active lane that has one.
  claim if fails fault {
    any lane, active in mask.is_active {
      active
        and before.accumulate_fault(op, to.at(lane), values[lane]) == fault
        and every earlier in 0..lane {
          if mask.is_active[earlier] {
            before.accumulate_fault(op, to.at(earlier), values[earlier]) is none
          }
        }
    }
  }

  // Each cell is reduced with just the active lanes that point to it.
  claim if succeeds { @has_accumulated(before, values.size, op, to, mask, values) }

  // No fault depends on what a cell holds, so they can all be found before anything is written.
  for lane in 0..mask.end {
    if not mask.is_active[lane] { continue }
    if @store_fault(to.at(lane)) is some(fault) { fail fault }
    _ = op.apply(0, values[lane])
  }

  for lane in 0..mask.end {
    invariant @has_accumulated(before, lane, op, to, mask, values)

    if not mask.is_active[lane] { continue }
    cell = @get(to.at(lane)) else panic("every active lane's cell is mapped")
    @store(to.at(lane), op.apply(cell, values[lane]))
  }

  prove every address: Int {
    if before.get(address) is some(start) {
      @get(address) == lanewise.total_before(
        values.size,
        op,
        start,
        values,
        to.lanes_at(address, mask.is_active),
      )
    }
  } by {
    lanewise.idle_tail_adds_nothing(
      mask.end,
      op,
      before.get(address) else 0,
      values,
      to.lanes_at(address, mask.is_active),
    )
  }
}

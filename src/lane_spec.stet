// What a vector instruction does, for the claims of `Core.execute_lanes`. Each `has_…_from` is true
// if that part of a core is what the instruction makes of `before`.

part of core

// True if a lane would fault, were it active.
spec fn Core.would_fault(self, operation: LaneOp, lane: Size) -> Bool {
  match operation {
    :binary(op, _, _, divisor) | :reduce(op, _, divisor) =>
      op is :divide | :remainder and @vectors[divisor.number][lane] == 0
    :unary(op, _, a) =>
      op is :int_from_float and word.to_float(@vectors[a.number][lane]).trunc().to_int() is none
    :load(_, from) | :load_tentative(_, _, from) => @memory.get(@address(from, lane)) is none
    :store(_, to) => @memory.store_fault(@address(to, lane)) is not none
    :accumulate(op, from, to) => @memory.store_fault(@address(to, lane)) is not none
      or (op is :divide | :remainder and @vectors[from.number][lane] == 0)
    :broadcast(_, _) | :sequence(_, _) | :keep_where(_, _, _) | :keep_while(_, _, _) => false
  }
}

spec fn Core.address(self, address: Address, lane: Size) -> Int {
  match address {
    :consecutive(base, index) => @scalars[base.number] +% @scalars[index.number] +% lane
    :strided(base, stride) => @scalars[base.number] +% @scalars[stride.number] *% lane
    :indexed(base, indexes) => @scalars[base.number] +% @vectors[indexes.number][lane]
  }
}

// True if this is the fault of the first active lane that has one.
spec fn Core.faults_first_with(self, fault: Fault, operation: LaneOp, mask: Mask) -> Bool {
  is_active = @masks[mask.number].is_active
  match operation {
    :binary(_, _, _, _) | :reduce(_, _, _) => fault is :division_by_zero
    :unary(_, _, _) => fault is :float_out_of_range
    :load(_, cells)
      | :load_tentative(_, _, cells)
      | :store(_, cells)
      | :accumulate(_, _, cells) => any lane in 0..@lanes {
        // Only an accumulate's lane can fault at a good address, and only by dividing.
        is_active[lane]
          and @would_fault(operation, lane)
          and (@memory.store_fault(@address(cells, lane)) else :division_by_zero) == fault
          and every earlier in 0..lane {
            not (is_active[earlier] and @would_fault(operation, earlier))
          }
      }
    :broadcast(_, _) | :sequence(_, _) | :keep_where(_, _, _) | :keep_while(_, _, _) => false
  }
}

spec fn Core.has_masks_from(self, before: Core, operation: LaneOp, mask: Mask) -> Bool {
  @lanes == before.lanes
    and (every number in 0..register_count {
      number == mask.number or @masks[number] == before.masks[number]
    })
    and every lane in 0..@lanes {
      @masks[mask.number].is_active[lane] == before.stays_active(operation, mask, lane)
    }
}

spec fn Core.stays_active(self, operation: LaneOp, mask: Mask, lane: Size) -> Bool {
  is_active = @masks[mask.number].is_active
  is_active[lane] and match operation {
    :keep_where(condition, a, b) =>
      condition.holds(@vectors[a.number][lane], @vectors[b.number][lane])
    :keep_while(condition, a, b) => every each in 0..=lane {
      if is_active[each] {
        condition.holds(@vectors[a.number][each], @vectors[b.number][each])
      }
    }
    :load_tentative(_, _, _) => every each in 0..=lane {
      not (is_active[each] and @would_fault(operation, each))
    }
    else => true
  }
}

spec fn Core.has_vectors_from(self, before: Core, operation: LaneOp, mask: Mask) -> Bool {
  @lanes == before.lanes and every number in 0..register_count {
    every lane in 0..@lanes {
      if writes_to(operation, number) and @masks[mask.number].is_active[lane] {
        before.value_in(operation, lane) == @vectors[number][lane]
      } else {
        @vectors[number][lane] == before.vectors[number][lane]
      }
    }
  }
}

spec fn writes_to(operation: LaneOp, number: Int) -> Bool {
  match operation {
    :broadcast(to, _)
      | :sequence(to, _)
      | :binary(_, to, _, _)
      | :unary(_, to, _)
      | :load(to, _)
      | :load_tentative(to, _, _) => to.number == number
    else => false
  }
}

// The word that an active lane gets, unless it faults or the operation writes no vector.
spec fn Core.value_in(self, operation: LaneOp, lane: Size) -> Int? {
  match operation {
    :broadcast(_, from) => @scalars[from.number]
    :sequence(_, start) => @scalars[start.number] +% lane
    :binary(op, _, a, b) => op.apply(@vectors[a.number][lane], @vectors[b.number][lane]) catch _ {
      return none
    }
    :unary(op, _, a) => op.apply(@vectors[a.number][lane]) catch _ { return none }
    :load(_, from) | :load_tentative(_, _, from) => @memory.get(@address(from, lane))
    else => none
  }
}

spec fn Core.has_scalars_from(self, before: Core, operation: LaneOp, mask: Mask) -> Bool {
  was_active = before.masks[mask.number].is_active
  every number in 0..register_count {
    start = before.scalars[number]
    match operation {
      :reduce(op, total, from) if total.number == number => lanewise.total_before(
        before.lanes,
        op,
        start,
        before.vectors[from.number],
        was_active,
      ) == @scalars[number]
      :load_tentative(_, count, _) if count.number == number =>
        @scalars[number] == @masks[mask.number].count
      else => @scalars[number] == start
    }
  }
}

// Every active lane of a store is in memory, unless a later one has the same address.
spec fn Core.has_stores_from(self, before: Core, operation: LaneOp, mask: Mask) -> Bool {
  :store(from, to) = operation else return true
  was_active = before.masks[mask.number].is_active
  every lane in 0..before.lanes {
    address = before.address(to, lane)
    if was_active[lane] and every later in lane + 1..before.lanes {
      not (was_active[later] and before.address(to, later) == address)
    } {
      @memory.get(address) == before.vectors[from.number][lane]
    }
  }
}

// An accumulate reduces each cell with just the active lanes that point to it, once each and in
// order.
spec fn Core.has_totals_from(self, before: Core, operation: LaneOp, mask: Mask) -> Bool {
  :accumulate(op, from, to) = operation else return true
  every address: Int {
    if before.memory.get(address) is some(start) {
      sharing = before.lanes_at(address, to, mask)
      @memory.get(address)
        == lanewise.total_before(before.lanes, op, start, before.vectors[from.number], sharing)
    }
  }
}

// Says of each lane whether it's active and points to an address.
spec fn Core.lanes_at(self, address: Int, cells: Address, mask: Mask) -> List<Bool> {
  range_list(0, @lanes)
    .map(lane => @masks[mask.number].is_active[lane] and @address(cells, lane) == address)
}

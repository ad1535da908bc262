// The registers and memory of a running machine, and what each instruction does to them.

import ./isa { Address, Instruction, LaneOp, Lanes, Mask, Scalar, register_count }
import ./lane_set { LaneSet }
import ./lanewise
import ./memory { Addresses, Memory }
import ./usage { Tally }
import ./word { Fault }

pub type Core {
  pub readonly lanes: Lanes,
  pub scalars: [Int; register_count],
  pub readonly vectors: List<List<Int>>,
  pub readonly masks: List<LaneSet>,
  pub memory: Memory,

  // A result is made here and then moved to its register, which may also be one of the operands.
  // A fault partway through then leaves the register untouched.
  spare_vector: List<Int>,
  spare_mask: LaneSet,
}
  claim @vectors.size == register_count and @masks.size == register_count
  claim @spare_vector.size == @lanes and every vector in @vectors { vector.size == @lanes }
  claim @spare_mask.is_active.size == @lanes
    and every mask in @masks { mask.is_active.size == @lanes }

pub fn Core.new(lanes: Lanes, take start: Memory) -> Core {
  Core {
    lanes,
    scalars: [0; register_count],
    vectors: List.filled(register_count, List.filled(lanes, 0)),
    masks: List.filled(register_count, LaneSet.empty(lanes)),
    memory: start,
    spare_vector: List.filled(lanes, 0),
    spare_mask: LaneSet.empty(lanes),
  }
}

// Carries out an instruction, and returns its target if it's a branch that's taken.
pub inline fn Core.execute(edit self, instruction: Instruction, edit tally: Tally) -> Size?
    fails Fault {
  match instruction {
    :set(to, value) => @scalars[to.number] = value
    :scalar(op, to, a, b) => @scalars[to.number] = op.apply(@scalars[a.number], @scalars[b.number])
    :scalar_constant(op, to, a, b) => @scalars[to.number] = op.apply(@scalars[a.number], b)
    :scalar_unary(op, to, a) => @scalars[to.number] = op.apply(@scalars[a.number])
    :load_scalar(to, base, offset) => {
      address = @scalars[base.number] +% offset
      @scalars[to.number] = @memory.get(address) else fail :unmapped(address)
    }
    :store_scalar(from, base, offset) => {
      @memory.store(@scalars[base.number] +% offset, @scalars[from.number])
    }
    :branch(condition, a, b, target) => {
      if condition.holds(@scalars[a.number], @scalars[b.number]) { return target }
    }
    :fit(to, wanted) => @scalars[to.number] = @fit(wanted)
    :mask_first(to, count) => @masks[to.number].set_first(@fit(count))
    :mask_all(to) => @masks[to.number].set_first(@lanes)
    :combine_masks(op, to, a, b) => {
      @spare_mask.set_combined(op, @masks[a.number].is_active, @masks[b.number].is_active)
      swap(edit @spare_mask, edit @masks[to.number])
    }
    :count_active(to, mask) => @scalars[to.number] = @masks[mask.number].count
    :masked(operation, mask) => {
      offered = @masks[mask.number].count
      @execute_lanes(operation, mask)

      // A comparison does work in the lanes that it masks off, but a tentative load doesn't.
      used = if operation is :load_tentative(_, _, _) { @masks[mask.number].count } else { offered }
      tally.issued += 1
      tally.used_lanes += used
    }
  }

  none
}

fn Core.fit(self, wanted: Scalar) -> Size { @scalars[wanted.number].clamp(0, @lanes) }

fn Core.execute_lanes(edit self, operation: LaneOp, mask: Mask) fails Fault {
  edit active = @masks[mask.number]
  match operation {
    :broadcast(to, from) =>
      lanewise.broadcast(edit @vectors[to.number], @scalars[from.number], active)
    :sequence(to, start) =>
      lanewise.sequence(edit @vectors[to.number], @scalars[start.number], active)
    :binary(op, to, a, b) => {
      lanewise.binary(op, edit @spare_vector, @vectors[a.number], @vectors[b.number], active)
      lanewise.commit(edit @vectors[to.number], edit @spare_vector, active)
    }
    :unary(op, to, a) => {
      lanewise.unary(op, edit @spare_vector, @vectors[a.number], active)
      lanewise.commit(edit @vectors[to.number], edit @spare_vector, active)
    }
    :reduce(op, total, from) => {
      start = @scalars[total.number]
      @scalars[total.number] = lanewise.reduce(op, start, @vectors[from.number], active)
    }
    :keep_where(condition, a, b) => {
      lanewise.keep_where(condition, @vectors[a.number], @vectors[b.number], edit active)
    }
    :keep_while(condition, a, b) => {
      lanewise.keep_while(condition, @vectors[a.number], @vectors[b.number], edit active)
    }
    :load(to, from) => {
      addresses = resolve(from, @scalars, @vectors)
      if @memory.load_until_fault(addresses, active, edit @spare_vector) is some(lane) {
        fail :unmapped(addresses.at(lane))
      }

      lanewise.commit(edit @vectors[to.number], edit @spare_vector, active)
    }
    :load_tentative(to, count, from) => {
      addresses = resolve(from, @scalars, @vectors)
      if @memory.load_until_fault(addresses, active, edit @spare_vector) is some(lane) {
        if active.first() == lane { fail :unmapped(addresses.at(lane)) }
        active.cut_at(lane)
      }

      lanewise.commit(edit @vectors[to.number], edit @spare_vector, active)
      @scalars[count.number] = active.count
    }
    :store(from, to) => {
      @memory.store_lanes(resolve(to, @scalars, @vectors), active, @vectors[from.number])
    }
  }
}

fn resolve(address: Address, scalars: [Int; register_count], vectors: [List<Int>]) -> Addresses {
  match address {
    :consecutive(base, index) => :strided(scalars[base.number] +% scalars[index.number], 1)
    :strided(base, stride) => :strided(scalars[base.number], scalars[stride.number])
    :indexed(base, indexes) => :indexed(scalars[base.number], vectors[indexes.number])
  }
}

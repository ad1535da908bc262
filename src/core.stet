// The registers and memory of a running machine, and what each instruction does to them.

part accumulate_proofs, core_proofs, lane_spec, never_reads, scalar_spec

import ./isa { Address, Instruction, LaneOp, Lanes, Mask, Scalar, Vector, register_count }
import ./lane_set { LaneSet }
import ./lanewise
import ./memory { Addresses, Memory }
import ./usage { Tally }
import ./word { BinaryOp, Fault }

pub type Core {
  pub readonly lanes: Lanes,
  pub scalars: [Int; register_count],
  pub readonly vectors: List<List<Int>>,
  pub readonly masks: List<LaneSet>,
  pub memory: Memory,

  // A result is made here and then moved to its register, which may also be one of the operands.
  // A fault partway through then leaves the register untouched.
  spare_vector: List<Int>,
  spare_mask: LaneSet,
}
  claim @vectors.size == register_count and @masks.size == register_count
  claim @spare_vector.size == @lanes and every vector in @vectors { vector.size == @lanes }
  claim @spare_mask.is_active.size == @lanes
    and every mask in @masks { mask.is_active.size == @lanes }

pub fn Core.new(lanes: Lanes, take start: Memory) -> Core {
  Core {
    lanes,
    scalars: [0; register_count],
    vectors: List.filled(register_count, List.filled(lanes, 0)),
    masks: List.filled(register_count, LaneSet.empty(lanes)),
    memory: start,
    spare_vector: List.filled(lanes, 0),
    spare_mask: LaneSet.empty(lanes),
  }
}

// Carries out an instruction, and returns its target if it's a branch that's taken.
pub inline fn Core.execute(edit self, instruction: Instruction, edit tally: Tally) -> Size?
    fails Fault {
  // The other claims are about calls that return, and would let a masked-off lane crash the
  // emulator.
  claim never panics except [Tally.count]

  claim if fails { @looks_like(old self) }
  claim @memory.has_layout_of(old @memory)

  // A scalar instruction uses the registers that it names.
  claim if succeeds {
    before = old @scalars
    match instruction {
      :set(to, value) => @scalars[to.number] == value
      :scalar(op, to, a, b) => @scalars[to.number] == op.apply(before[a.number], before[b.number])
      :scalar_constant(op, to, a, b) => @scalars[to.number] == op.apply(before[a.number], b)
      :scalar_unary(op, to, a) => @scalars[to.number] == op.apply(before[a.number])
      :load_scalar(to, base, offset) =>
        @memory.get(before[base.number] +% offset) == @scalars[to.number]
      :store_scalar(from, base, offset) =>
        @memory.get(before[base.number] +% offset) == before[from.number]
      :branch(condition, a, b, target) => if condition.holds(before[a.number], before[b.number]) {
        result == target
      } else {
        result is none
      }
      else => true
    }
  }

  // A program that asks what fits, or makes a mask, gets the machine's whole length.
  claim if instruction is :fit(to, wanted) {
    succeeds and @scalars[to.number] == max(0, min((old @scalars)[wanted.number], @lanes))
  }

  claim if instruction is :mask_first(to, count) {
    succeeds and every lane, active in @masks[to.number].is_active {
      active == (lane < @scalars[count.number])
    }
  }

  claim if instruction is :mask_all(to) {
    succeeds and every active in @masks[to.number].is_active { active }
  }

  claim if instruction is :combine_masks(op, to, a, b) {
    succeeds and every lane, active in @masks[to.number].is_active {
      active
        == op.holds((old @masks)[a.number].is_active[lane], (old @masks)[b.number].is_active[lane])
    }
  }

  claim if instruction is :count_active(to, mask) {
    succeeds and @scalars[to.number] == (old @masks)[mask.number].is_active.count(active => active)
  }

  // Builder relies on this to protect a strip loop's scalars.
  claim every register: Scalar {
    instruction.scalar_written() == register
      or @scalars[register.number] == (old @scalars)[register.number]
  }

  // Only a masked instruction writes to a vector, and only a branch has a target.
  claim instruction is :masked(_, _) or @vectors == old @vectors
  claim if succeeds { instruction is :branch(_, _, _, _) or result is none }

  // Any other instruction traps just when it should, and leaves alone what it doesn't name.
  claim if instruction is not :masked(_, _) {
    if fails fault {
      (old self).scalar_fault(instruction) == fault
    } else {
      (old self).scalar_fault(instruction) is none
    }
  }

  claim instruction is :masked(_, _) or @keeps_other_masks(old self, instruction)
  claim instruction is :masked(_, _) or @keeps_other_cells(old self, instruction)

  // Usage counts the lanes that were active at the start, or those that a tentative load loaded.
  claim if succeeds and instruction is :masked(operation, mask) {
    masks = if operation is :load_tentative(_, _, _) { @masks } else { old @masks }
    tally.issued == old tally.issued + 1
      and tally.used_lanes
        == old tally.used_lanes + masks[mask.number].is_active.count(active => active)
  } else {
    tally == old tally
  }

  match instruction {
    :set(to, value) => @scalars[to.number] = value
    :scalar(op, to, a, b) => @scalars[to.number] = op.apply(@scalars[a.number], @scalars[b.number])
    :scalar_constant(op, to, a, b) => @scalars[to.number] = op.apply(@scalars[a.number], b)
    :scalar_unary(op, to, a) => @scalars[to.number] = op.apply(@scalars[a.number])
    :load_scalar(to, base, offset) => {
      address = @scalars[base.number] +% offset
      @scalars[to.number] = @memory.get(address) else fail :unmapped(address)
    }
    :store_scalar(from, base, offset) => {
      @memory.store(@scalars[base.number] +% offset, @scalars[from.number])
    }
    :branch(condition, a, b, target) => {
      if condition.holds(@scalars[a.number], @scalars[b.number]) { return target }
    }
    :fit(to, wanted) => @scalars[to.number] = @fit(wanted)
    :mask_first(to, count) => @masks[to.number].set_first(@fit(count))
    :mask_all(to) => @masks[to.number].set_first(@lanes)
    :combine_masks(op, to, a, b) => {
      @spare_mask.set_combined(op, @masks[a.number], @masks[b.number])
      swap(edit @spare_mask, edit @masks[to.number])
    }
    :count_active(to, mask) => @scalars[to.number] = @masks[mask.number].count
    :masked(operation, mask) => {
      offered = @masks[mask.number].count
      @execute_lanes(operation, mask)

      // A comparison does work in the lanes that it masks off, but a tentative load doesn't.
      used = if operation is :load_tentative(_, _, _) { @masks[mask.number].count } else { offered }
      tally.count(used)
    }
  }

  none
}

fn Core.fit(self, wanted: Scalar) -> Size { @scalars[wanted.number].clamp(0, @lanes) }

fn Core.execute_lanes(edit self, operation: LaneOp, mask: Mask) fails Fault {
  spec before = old self
  spec was_active = before.masks[mask.number].is_active

  claim if fails { @looks_like(before) }

  // Only an active lane can cause a trap, and in a tentative load, only the first.
  claim fails == any lane in 0..before.lanes {
    was_active[lane]
      and before.would_fault(operation, lane)
      and (operation is not :load_tentative(_, _, _)
        or every earlier in 0..lane { not was_active[earlier] })
  }

  // A masked-off lane stays masked off, and keeps its value in every register.
  claim every lane in 0..before.lanes {
    if not was_active[lane] {
      not @masks[mask.number].is_active[lane]
        and every number, vector in @vectors { vector[lane] == before.vectors[number][lane] }
    }
  }

  // A cell changes only if an active lane stores to it, or accumulates into it.
  claim every address: Int {
    if @memory.get(address) != before.memory.get(address) {
      operation is :store(from, to) | :accumulate(_, from, to) and any lane in 0..before.lanes {
        was_active[lane]
          and before.address(to, lane) == address
          and if operation is :store(_, _) {
            @memory.get(address) == before.vectors[from.number][lane]
          }
      }
    }
  }

  // What's mapped, and what's writable, stay as they were.
  claim @memory.has_layout_of(before.memory)
  claim every address: Int {
    @memory.store_fault(address) == before.memory.store_fault(address)
  }

  // A tentative load loads the active lanes before the first fault and no others, and reports them
  // in its mask and its count.
  claim if succeeds and operation is :load_tentative(to, count, from) {
    @scalars[count.number] == @masks[mask.number].is_active.count(loaded => loaded)
      and every lane in 0..before.lanes {
        @masks[mask.number].is_active[lane]
            == (was_active[lane] and every each in 0..=lane {
              not (was_active[each] and before.would_fault(operation, each))
            })
          and if @masks[mask.number].is_active[lane] {
            before.memory.get(before.address(from, lane)) == @vectors[to.number][lane]
          } else {
            @vectors[to.number][lane] == before.vectors[to.number][lane]
          }
      }
  }

  // These fix the rest of the outcome, which leaves a masked-off lane nothing to affect.
  claim if fails fault { before.faults_first_with(fault, operation, mask) }
  claim if succeeds { @has_masks_from(before, operation, mask) }
  claim if succeeds { @has_vectors_from(before, operation, mask) }
  claim if succeeds { @has_scalars_from(before, operation, mask) }
  claim if succeeds { @has_stores_from(before, operation, mask) }
  claim if succeeds { @has_totals_from(before, operation, mask) }

  edit active = @masks[mask.number]
  match operation {
    :broadcast(to, from) =>
      lanewise.broadcast(edit @vectors[to.number], @scalars[from.number], active)
    :sequence(to, start) =>
      lanewise.sequence(edit @vectors[to.number], @scalars[start.number], active)
    :binary(op, to, a, b) => {
      lanewise.binary(op, edit @spare_vector, @vectors[a.number], @vectors[b.number], active)
      lanewise.commit(edit @vectors[to.number], edit @spare_vector, active)
    }
    :unary(op, to, a) => {
      lanewise.unary(op, edit @spare_vector, @vectors[a.number], active)
      lanewise.commit(edit @vectors[to.number], edit @spare_vector, active)
    }
    :reduce(op, total, from) => {
      start = @scalars[total.number]
      @scalars[total.number] = lanewise.reduce(op, start, @vectors[from.number], active)
    }
    :keep_where(condition, a, b) => {
      lanewise.keep_where(condition, @vectors[a.number], @vectors[b.number], edit active)
    }
    :keep_while(condition, a, b) => {
      lanewise.keep_while(condition, @vectors[a.number], @vectors[b.number], edit active)
    }
    :load(to, from) => {
      addresses = resolve(from, @scalars, @vectors)
      if @memory.load_until_fault(addresses, active, edit @spare_vector) is some(lane) {
        fail :unmapped(addresses.at(lane))
      }

      lanewise.commit(edit @vectors[to.number], edit @spare_vector, active)
    }
    :load_tentative(to, count, from) => {
      addresses = resolve(from, @scalars, @vectors)
      if @memory.load_until_fault(addresses, active, edit @spare_vector) is some(lane) {
        if active.first() == lane { fail :unmapped(addresses.at(lane)) }
        active.cut_at(lane)
      }

      lanewise.commit(edit @vectors[to.number], edit @spare_vector, active)
      @scalars[count.number] = active.count
    }
    :store(from, to) => {
      @memory.store_lanes(resolve(to, @scalars, @vectors), active, @vectors[from.number])
    }
    :accumulate(op, from, to) => {
      @memory.accumulate_lanes(op, resolve(to, @scalars, @vectors), active, @vectors[from.number])
    }
  }
}

fn resolve(address: Address, scalars: [Int; register_count], vectors: [List<Int>]) -> Addresses {
  match address {
    :consecutive(base, index) => :strided(scalars[base.number] +% scalars[index.number], 1)
    :strided(base, stride) => :strided(scalars[base.number], scalars[stride.number])
    :indexed(base, indexes) => :indexed(scalars[base.number], vectors[indexes.number])
  }
}

// True if a program couldn't tell the two apart.
spec fn Core.looks_like(self, other: Core) -> Bool {
  @scalars == other.scalars
    and @vectors == other.vectors
    and @masks == other.masks
    and @memory == other.memory
}

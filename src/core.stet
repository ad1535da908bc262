// The registers and memory of a running machine, and what each instruction does to them.

import ./isa { Instruction, register_count }
import ./memory { Memory }
import ./word { Fault }

pub type Core { pub scalars: [Int; register_count], pub memory: Memory }

pub fn Core.new(take start: Memory) -> Core { Core { scalars: [0; register_count], memory: start } }

// Carries out an instruction, and returns its target if it's a branch that's taken.
pub fn Core.execute(edit self, instruction: Instruction) -> Size? fails Fault {
  match instruction {
    :set(to, value) => @scalars[to.number] = value
    :scalar(op, to, a, b) => @scalars[to.number] = op.apply(@scalars[a.number], @scalars[b.number])
    :scalar_constant(op, to, a, b) => @scalars[to.number] = op.apply(@scalars[a.number], b)
    :scalar_unary(op, to, a) => @scalars[to.number] = op.apply(@scalars[a.number])
    :load_scalar(to, base, offset) => {
      address = @scalars[base.number] +% offset
      @scalars[to.number] = @memory.get(address) else fail :unmapped(address)
    }
    :store_scalar(from, base, offset) => {
      @memory.store(@scalars[base.number] +% offset, @scalars[from.number])
    }
    :branch(condition, a, b, target) => {
      if condition.holds(@scalars[a.number], @scalars[b.number]) { return target }
    }
  }

  none
}

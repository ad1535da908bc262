// What an instruction with no mask may do, for the claims of `Core.execute`.

part of core

spec fn Core.scalar_fault(self, instruction: Instruction) -> Fault? {
  match instruction {
    :scalar(:divide | :remainder, _, _, b) if @scalars[b.number] == 0 => :division_by_zero
    :scalar_constant(:divide | :remainder, _, _, 0) => :division_by_zero
    :scalar_unary(:int_from_float, _, a)
      if word.to_float(@scalars[a.number]).trunc().to_int() is none => :float_out_of_range
    :load_scalar(_, base, offset) if @memory.get(@scalars[base.number] +% offset) is none =>
      :unmapped(@scalars[base.number] +% offset)
    :store_scalar(_, base, offset) => @memory.store_fault(@scalars[base.number] +% offset)
    else => none
  }
}

spec fn Core.keeps_other_masks(self, before: Core, instruction: Instruction) -> Bool {
  every number in 0..register_count {
    (instruction is :mask_first(to, _) | :mask_all(to) | :combine_masks(_, to, _, _)
        and to.number == number)
      or @masks[number] == before.masks[number]
  }
}

spec fn Core.keeps_other_cells(self, before: Core, instruction: Instruction) -> Bool {
  every address: Int {
    (instruction is :store_scalar(_, base, offset)
        and address == before.scalars[base.number] +% offset)
      or @memory.get(address) == before.memory.get(address)
  }
}

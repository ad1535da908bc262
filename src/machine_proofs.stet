// The proof that ties a machine's steps to its core's instructions.

part of machine

// Proves that one step carries out the next instruction, passes on its fault and follows its
// branch.
pub fn steps_by_executing(take stepped: Machine) -> ProofOnly<Bool> {
  proved require stepped.next < stepped.program.instructions.size

  claim result

  at = stepped.next
  var direct = copy stepped.core, tally = copy stepped.usage.by_instruction[at]
  ending = stepped.run(1)
  target = direct.execute(stepped.program.instructions[at], edit tally) catch fault {
    return proof_only(ending == :trapped(Trap { at, fault }) and stepped.core == direct)
  }

  proof_only(
    ending is not :trapped(_)
      and stepped.core == direct
      and stepped.next == (target else (at + 1))
      and stepped.usage.by_instruction[at] == tally
  )
}

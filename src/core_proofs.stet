// The proof that ties `execute` to `execute_lanes`, and a helper that a core's proofs and tests
// share.

part of core

// Proves that `execute` does to a vector instruction just what `execute_lanes` does, so that the
// claims of the one hold of the other.
pub fn executes_by_lanes(
  take whole: Core,
  operation: LaneOp,
  mask: Mask,
  edit tally: Tally,
) -> ProofOnly<Bool> fails nothing {
  claim result

  var by_lanes = copy whole, lanes_fault: Fault? = none
  by_lanes.execute_lanes(operation, mask) catch fault { lanes_fault = fault }
  whole_fault = whole.fault_from(:masked(operation, mask), edit tally)
  proof_only(whole_fault == lanes_fault and whole.looks_like(by_lanes))
}

// Carries out an instruction, and returns its fault as a value.
fn Core.fault_from(edit self, instruction: Instruction, edit tally: Tally) -> Fault? {
  _ = @execute(instruction, edit tally) catch fault { return fault }
  none
}

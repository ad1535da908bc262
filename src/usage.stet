// How well a run kept its lanes busy.

import ./isa { Lanes }

// How many vector instructions were carried out, and how many lanes they used between them.
pub data Tally { issued: Int = 0, used_lanes: Int = 0 }

// Counts one vector instruction.
internal inline fn Tally.count(edit self, used_lanes: Size) {
  @issued += 1
  @used_lanes += used_lanes
}

// `steps` counts every instruction. `by_instruction` has a tally for each position in the program,
// which stays at zero for an instruction that doesn't run under a mask.
pub data Usage { lanes: Lanes, steps: Int, by_instruction: List<Tally> }

pub fn Usage.total(self) -> Tally {
  Tally {
    issued: @by_instruction.sum(tally => tally.issued),
    used_lanes: @by_instruction.sum(tally => tally.used_lanes),
  }
}

// Returns the share of lanes that were used, from 0 to 1, or none if no vector instruction ran.
pub fn Usage.share_used(self) -> F64? {
  total = @total()
  if total.issued == 0 { return none }
  F64(total.used_lanes) / (F64(total.issued) * F64(@lanes))
}

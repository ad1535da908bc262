// What a vector load, store or accumulate does, for the claims in transfers.stet.

part of memory

pub spec fn Addresses.covers(self, lanes: Int) -> Bool {
  if self is :indexed(_, indexes) { indexes.size == lanes } else { true }
}

// Says of each lane whether it's active and points to an address.
pub spec fn Addresses.lanes_at(self, address: Int, is_active: [Bool]) -> List<Bool> {
  require @covers(is_active.size), is_active.size <= 1 << 48

  range_list(0, is_active.size).map(lane => is_active[lane] and @at(lane) == address)
}

spec fn Memory.accumulate_fault(self, op: BinaryOp, address: Int, value: Int) -> Fault? {
  require Int.min_value() <= address <= Int.max_value()

  if @store_fault(address) is some(fault) { return fault }
  if op is :divide | :remainder and value == 0 { :division_by_zero } else { none }
}

// True if this is `before` once the lanes that come before `end` have been accumulated.
spec fn Memory.has_accumulated(
  self,
  before: Memory,
  end: Int,
  op: BinaryOp,
  to: Addresses,
  mask: LaneSet,
  values: [Int],
) -> Bool {
  require to.covers(mask.is_active.size), end <= values.size, values.size == mask.is_active.size

  every address: Int {
    if before.get(address) is some(start) {
      @get(address)
        == lanewise.total_before(end, op, start, values, to.lanes_at(address, mask.is_active))
    }
  }
}

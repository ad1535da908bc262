// The machine's memory: named arrays of words, with unmapped addresses between them.
//
// An address counts words. Its high bits choose an array and its low bits a cell, so a lookup takes
// constant time, and a program that runs off the end of one array faults before it reaches another.

import ./lane_set { LaneSet }
import ./lanewise
import ./word { BinaryOp, Fault }

const cell_bits = 40
const array_spacing = 1 << cell_bits

pub type Access = writable | read_only

// How a report shows an array's words, or a scalar's, and how an assessment measures them. Nothing
// checks it, and the processor ignores it.
pub type Format = ints | floats

pub type Array { pub readonly name: Text, pub readonly format: Format, storage: Storage }

pub Array is Equal

// Every copy of a memory shares its read-only cells, and owns its writable ones. Those aren't
// Frozen too, since in some builds each edit of a Frozen copies all of it.
type Storage = writable(List<Int>) | read_only(Frozen<List<Int>>)

fn Array.new(name: Str, format: Format, access: Access, take cells: List<Int>) -> Array {
  storage: Storage = match access {
    :writable => :writable(cells)
    :read_only => :read_only(Frozen.of(cells))
  }

  Array { name, format, storage }
}

pub inline fn Array.access(self) -> Access {
  if @storage is :writable(_) { :writable } else { :read_only }
}

pub inline fn Array.cells(self) -> [Int] {
  match @storage {
    :writable(cells) => cells
    :read_only(shared) => shared.value
  }
}

pub type Memory { pub readonly arrays: List<Array>, positions: Map<Text, Size> = Map() }
  claim every array in @arrays { array.cells().size < array_spacing }
  claim @arrays.size * array_spacing <= Int.max_value()
  claim every at, array in @arrays { @positions.get(array.name) == at }
  claim every name, at in @positions { at < @arrays.size and @arrays[at].name == name }

pub Memory is Equal

pub data NameTaken { name: Text }

pub NameTaken is Shown {
  fn text(self) -> Text { "there's already an array named {@name}" }
}

pub fn Memory.new() -> Memory {
  claim every address: Int {
    result.get(address) is none and result.store_fault(address) == :unmapped(address)
  }

  Memory { arrays: [] }
}

// Adds an array, and returns the address of its first cell.
pub fn Memory.add_ints(edit self, name: Str, values: [Int], access: Access = :writable) -> Int
    fails NameTaken {
  claim fails == (old self).has_name(name)
  claim if succeeds { @maps_also(old self, result, values, access) } else { self == old self }
  claim if succeeds { @names_also(old self, name, result) }

  @add(Array.new(name, :ints, access, copy values))
}

// Adds an array, and returns the address of its first cell.
pub fn Memory.add_floats(edit self, name: Str, values: [F64], access: Access = :writable) -> Int
    fails NameTaken {
  claim fails == (old self).has_name(name)
  claim if succeeds { @names_also(old self, name, result) }
  claim if succeeds {
    @maps_also(old self, result, values.map(word.from_float), access)
  } else {
    self == old self
  }

  @add(Array.new(name, :floats, access, values.map(word.from_float)))
}

fn Memory.add(edit self, take array: Array) -> Int {
  require array.cells().size < array_spacing  // That's 8 TiB.

  claim fails == (old self).has_name(array.name)
  claim if succeeds { @names_also(old self, array.name, result) }
  claim if succeeds {
    @maps_also(old self, result, array.cells(), array.access())
  } else {
    self == old self
  }

  if @named(array.name) is not none { fail NameTaken { name: array.name } }
  @positions[array.name] = @arrays.size
  @arrays.push(array)
  @arrays.size * array_spacing
}

// True if this is `before` with just these cells added, from the address `first` on. The claims
// about lanes call `get` and `store_fault`, so this says what those two mean.
spec fn Memory.maps_also(self, before: Memory, first: Int, cells: [Int], access: Access) -> Bool {
  every address: Int {
    if first <= address < first + cells.size {
      before.get(address) is none
        and @get(address) == cells[address - first]
        and if access is :writable {
          @store_fault(address) is none
        } else {
          @store_fault(address) == :read_only(address)
        }
    } else {
      @get(address) == before.get(address) and @store_fault(address) == before.store_fault(address)
    }
  }
}

spec fn Memory.has_name(self, name: Str) -> Bool {
  any array in @arrays { array.name == name }
}

spec fn Memory.address_of(self, name: Str) -> Int? {
  at = try @positions.get(name)
  (at + 1) * array_spacing
}

// True if a name now stands for the address `first`, and every other for what it did before.
spec fn Memory.names_also(self, before: Memory, name: Str, first: Int) -> Bool {
  @address_of(name) == first and every other: Text {
    other == name or @address_of(other) == before.address_of(other)
  }
}

// True if these are all the words that a program can load from the array with this name.
spec fn Memory.holds(self, name: Str, words: [Int]) -> Bool {
  @address_of(name) is some(first)
    and @get(first + words.size) is none
    and every at, value in words { @get(first + at) == value }
}

// True if two memories can differ only in the values of their cells.
internal spec fn Memory.has_layout_of(self, other: Memory) -> Bool {
  @positions == other.positions
    and @arrays.size == other.arrays.size
    and every at, array in @arrays {
      twin = other.arrays[at]
      array.name == twin.name
        and array.format == twin.format
        and array.access() == twin.access()
        and array.cells().size == twin.cells().size
    }
}

pub fn Memory.named(self, name: Str) -> read Array? {
  claim result == @arrays.first_where(array => array.name == name)

  @arrays[try @positions.get(name)]
}

// These two return an array's cells, or none if no array has the name.
pub fn Memory.ints(self, name: Str) -> List<Int>? {
  claim if result is some(words) { @holds(name, words) } else { not @has_name(name) }

  (try @named(name)).cells()
}

pub fn Memory.floats(self, name: Str) -> List<F64>? {
  claim identical(result, @ints(name).map(words => words.map(word.to_float)))

  (try @named(name)).cells().map(word.to_float)
}

// No array starts at 0, so a base register that was never set leads to a fault.
fn array_index(address: Int) -> Int { (address >> cell_bits) - 1 }

fn cell_index(address: Int) -> Size { address & (array_spacing - 1) }

// Names an address by the nearest array, as in "rain[-1]", even if it's outside that array.
pub fn Memory.describe(self, address: Int) -> Text {
  nearest = array_index(address) + Int(cell_index(address) >= array_spacing / 2)
  array = @arrays.get(nearest) else return "address {address}"
  "{array.name}[{address - (nearest + 1) * array_spacing}]"
}

// Returns the word at an address, or none if the address is unmapped.
pub inline fn Memory.get(self, address: Int) -> Int? {
  (try @arrays.get(array_index(address))).cells().get(cell_index(address))
}

// Returns the fault that a store to an address would cause, if any.
internal inline fn Memory.store_fault(self, address: Int) -> Fault? {
  if @get(address) is none { return :unmapped(address) }
  if @arrays[array_index(address)].access() is :read_only { :read_only(address) } else { none }
}

internal fn Memory.store(edit self, address: Int, value: Int) fails Fault {
  claim fails == ((old self).store_fault(address) is not none)
  claim if fails fault { (old self).store_fault(address) == fault }
  claim if fails { identical(self, old self) } else { @get(address) == value }
  claim every other: Int { other == address or @get(other) == (old self).get(other) }
  claim every other: Int { @store_fault(other) == (old self).store_fault(other) }
  claim @has_layout_of(old self)

  if @get(address) is none { fail :unmapped(address) }
  match edit @arrays[array_index(address)].storage {
    :writable(cells) => cells[cell_index(address)] = value
    :read_only(_) => fail :read_only(address)
  }
}

// The address of each lane of a vector instruction.
pub type Addresses = strided(first: Int, stride: Int) | indexed(base: Int, indexes: [Int])

pub inline fn Addresses.at(self, lane: Size) -> Int {
  match self {
    :strided(first, stride) => first +% stride *% lane
    :indexed(base, indexes) => base +% indexes[lane]
  }
}

pub spec fn Addresses.covers(self, lanes: Int) -> Bool {
  if self is :indexed(_, indexes) { indexes.size == lanes } else { true }
}

// Says of each lane whether it's active and points to an address.
pub spec fn Addresses.lanes_at(self, address: Int, is_active: [Bool]) -> List<Bool> {
  require @covers(is_active.size), is_active.size <= 1 << 48

  range_list(0, is_active.size).map(lane => is_active[lane] and @at(lane) == address)
}

// True if one array has `size` cells from an address on, so that they can be copied as a block.
fn Memory.has_run(self, first: Int, size: Size) -> Bool {
  claim if result {
    every n in 0..size {
      array_index(first +% n) == array_index(first)
        and cell_index(first +% n) == cell_index(first) + n
    }
  }

  @arrays.get(array_index(first)) is some(array) and cell_index(first) + size <= array.cells().size
}

// Loads the active lanes in order until one faults, and returns that lane.
internal fn Memory.load_until_fault(
  self,
  from: Addresses,
  mask: LaneSet,
  edit out: [Int],
) -> Size? {
  proved require from.covers(mask.is_active.size), out.size == mask.is_active.size

  spec stop = result else mask.is_active.size

  claim if result is some(lane) {
    lane < mask.end and mask.is_active[lane] and @get(from.at(lane)) is none
  }

  claim every lane in 0..stop {
    if mask.is_active[lane] { @get(from.at(lane)) == out[lane] }
  }

  if from is :strided(first, 1) and mask.is_dense() and @has_run(first, mask.end) {
    start = cell_index(first)
    out[..mask.end].copy_from(@arrays[array_index(first)].cells()[start..start + mask.end])
    return none
  }

  for lane in 0..mask.end {
    if mask.is_active[lane] { out[lane] = @get(from.at(lane)) else return lane }
  }

  none
}

// Stores every active lane, or none if one of them faults.
internal fn Memory.store_lanes(edit self, to: Addresses, mask: LaneSet, values: [Int]) fails Fault {
  proved require to.covers(mask.is_active.size), values.size == mask.is_active.size

  claim fails == any lane, active in mask.is_active {
    active and (old self).store_fault(to.at(lane)) is not none
  }

  claim if fails { identical(self, old self) }
  claim @has_layout_of(old self)
  claim every address: Int { @store_fault(address) == (old self).store_fault(address) }
  claim every address: Int {
    @get(address) == (old self).get(address) or any lane, active in mask.is_active {
      active and to.at(lane) == address and @get(address) == values[lane]
    }
  }

  // The fault is that of the first active lane that has one.
  claim if fails fault {
    any lane, active in mask.is_active {
      active and (old self).store_fault(to.at(lane)) == fault and every earlier in 0..lane {
        if mask.is_active[earlier] { (old self).store_fault(to.at(earlier)) is none }
      }
    }
  }

  // Every active lane is stored, unless a later one has the same address.
  claim if succeeds {
    every lane in 0..mask.end {
      if mask.is_active[lane] and every later in lane + 1..mask.end {
        not (mask.is_active[later] and to.at(later) == to.at(lane))
      } {
        @get(to.at(lane)) == values[lane]
      }
    }
  }

  if to is :strided(first, 1)
      and mask.is_dense()
      and @has_run(first, mask.end)
      and edit @arrays[array_index(first)].storage is :writable(cells) {
    start = cell_index(first)
    cells[start..start + mask.end].copy_from(values[..mask.end])
    return
  }

  for lane in 0..mask.end {
    if mask.is_active[lane] and @store_fault(to.at(lane)) is some(fault) { fail fault }
  }

  for lane in 0..mask.end {
    if mask.is_active[lane] { @store(to.at(lane), values[lane]) }
  }
}

// Combines every active lane with its cell, in order, or none if one of them faults.
internal fn Memory.accumulate_lanes(
  edit self,
  op: BinaryOp,
  to: Addresses,
  mask: LaneSet,
  values: [Int],
) fails Fault {
  proved require to.covers(mask.is_active.size), values.size == mask.is_active.size

  spec before = old self

  claim fails == any lane, active in mask.is_active {
    active and before.accumulate_fault(op, to.at(lane), values[lane]) is not none
  }

  claim if fails { identical(self, before) }
  claim @has_layout_of(before)
  claim every address: Int { @store_fault(address) == before.store_fault(address) }
  claim every address: Int {
    @get(address) == before.get(address)
      or any lane, active in mask.is_active { active and to.at(lane) == address }
  }

  // The fault is that of the first active lane that has one.
  claim if fails fault {
    any lane, active in mask.is_active {
      active
        and before.accumulate_fault(op, to.at(lane), values[lane]) == fault
        and every earlier in 0..lane {
          if mask.is_active[earlier] {
            before.accumulate_fault(op, to.at(earlier), values[earlier]) is none
          }
        }
    }
  }

  // Each cell is reduced with just the active lanes that point to it.
  claim if succeeds { @has_totals_from(before, values.size, op, to, mask, values) }

  // No fault depends on what a cell holds, so they can all be found before anything is written.
  for lane in 0..mask.end {
    if not mask.is_active[lane] { continue }
    if @store_fault(to.at(lane)) is some(fault) { fail fault }
    _ = op.apply(0, values[lane])
  }

  for lane in 0..mask.end {
    invariant @has_totals_from(before, lane, op, to, mask, values)

    if not mask.is_active[lane] { continue }
    cell = @get(to.at(lane)) else panic("every active lane's cell is mapped")
    @store(to.at(lane), op.apply(cell, values[lane]))
  }

  prove every address: Int {
    if before.get(address) is some(start) {
      @get(address) == lanewise.total_before(
        values.size,
        op,
        start,
        values,
        to.lanes_at(address, mask.is_active),
      )
    }
  } by {
    lanewise.idle_tail_adds_nothing(
      mask.end,
      op,
      before.get(address) else 0,
      values,
      to.lanes_at(address, mask.is_active),
    )
  }
}

spec fn Memory.accumulate_fault(self, op: BinaryOp, address: Int, value: Int) -> Fault? {
  require Int.min_value() <= address <= Int.max_value()

  if @store_fault(address) is some(fault) { return fault }
  if op is :divide | :remainder and value == 0 { :division_by_zero } else { none }
}

// True if this is `before` once the lanes that come before `end` have been accumulated.
spec fn Memory.has_totals_from(
  self,
  before: Memory,
  end: Int,
  op: BinaryOp,
  to: Addresses,
  mask: LaneSet,
  values: [Int],
) -> Bool {
  require to.covers(mask.is_active.size), end <= values.size, values.size == mask.is_active.size

  every address: Int {
    if before.get(address) is some(start) {
      @get(address)
        == lanewise.total_before(end, op, start, values, to.lanes_at(address, mask.is_active))
    }
  }
}

// The machine's memory: named arrays of words, with unmapped addresses between them.
//
// An address counts words. Its high bits choose an array and its low bits a cell, so a lookup takes
// constant time, and a program that runs off the end of one array faults before it reaches another.

part memory_spec, transfers, transfer_spec

import fnv
import ./word { Fault }

const cell_bits = 40
const array_spacing = 1 << cell_bits

pub type Access = writable | read_only

// How a report shows an array's words, or a scalar's, and how an assessment measures them. Nothing
// checks it, and the processor ignores it.
pub type Format = ints | floats

pub type Array { pub readonly name: Text, pub readonly format: Format, storage: Storage }

pub Array is Equal

// Every copy of a memory shares its read-only cells, and owns its writable ones. Those aren't
// Frozen too, since in some builds each edit of a Frozen copies all of it.
type Storage = writable(List<Int>) | read_only(Frozen<List<Int>>)

fn Array.new(name: Str, format: Format, access: Access, take cells: List<Int>) -> Array {
  storage: Storage = match access {
    :writable => :writable(cells)
    :read_only => :read_only(Frozen.of(cells))
  }

  Array { name, format, storage }
}

pub inline fn Array.access(self) -> Access {
  if @storage is :writable(_) { :writable } else { :read_only }
}

pub inline fn Array.cells(self) -> [Int] {
  match @storage {
    :writable(cells) => cells
    :read_only(shared) => shared.value
  }
}

// `positions` has the first array whose name has each hash. It's by hash so that a memory, which
// every run copies, holds each name only once.
pub type Memory { pub readonly arrays: List<Array>, positions: Map<u64, Size> = Map() }
  claim every array in @arrays { array.cells().size < array_spacing }
  claim @arrays.size * array_spacing <= Int.max_value()
  claim every at, array in @arrays {
    every earlier in 0..at { @arrays[earlier].name != array.name }
  }
  claim every at, array in @arrays {
    @positions.get(hash(array.name)) is some(first) and first <= at
  }
  claim every key, at in @positions { at < @arrays.size and hash(@arrays[at].name) == key }

pub Memory is Equal

pub data NameTaken { name: Text }

pub NameTaken is Shown {
  fn text(self) -> Text { "there's already an array named {@name}" }
}

pub fn Memory.new() -> Memory {
  claim every address: Int {
    result.get(address) is none and result.store_fault(address) == :unmapped(address)
  }

  Memory { arrays: [] }
}

// Adds an array, and returns the address of its first cell.
pub fn Memory.add_ints(edit self, name: Str, values: [Int], access: Access = :writable) -> Int
    fails NameTaken {
  claim fails == (old self).has_name(name)
  claim if succeeds { @maps_also(old self, result, values, access) } else { self == old self }
  claim if succeeds { @names_also(old self, name, result) }

  @add(Array.new(name, :ints, access, copy values))
}

// Adds an array, and returns the address of its first cell.
pub fn Memory.add_floats(edit self, name: Str, values: [F64], access: Access = :writable) -> Int
    fails NameTaken {
  claim fails == (old self).has_name(name)
  claim if succeeds { @names_also(old self, name, result) }
  claim if succeeds {
    @maps_also(old self, result, values.map(word.from_float), access)
  } else {
    self == old self
  }

  @add(Array.new(name, :floats, access, values.map(word.from_float)))
}

fn Memory.add(edit self, take array: Array) -> Int {
  require array.cells().size < array_spacing  // That's 8 TiB.

  claim fails == (old self).has_name(array.name)
  claim if succeeds { @names_also(old self, array.name, result) }
  claim if succeeds {
    @maps_also(old self, result, array.cells(), array.access())
  } else {
    self == old self
  }

  first = @positions.get_or_insert(hash(array.name), @arrays.size)
  if @arrays[first..].any(other => other.name == array.name) { fail NameTaken { name: array.name } }
  @arrays.push(array)
  @arrays.size * array_spacing
}

pub fn Memory.named(self, name: Str) -> read Array? {
  claim result == @arrays.first_where(array => array.name == name)

  first = try @positions.get(hash(name))
  @arrays[first..].first_where(array => array.name == name)
}

fn hash(name: Str) -> u64 { fnv.hash_64(name) }

// These two return an array's cells, or none if no array has the name.
pub fn Memory.ints(self, name: Str) -> List<Int>? {
  claim if result is some(words) { @holds(name, words) } else { not @has_name(name) }

  (try @named(name)).cells()
}

pub fn Memory.floats(self, name: Str) -> List<F64>? {
  claim identical(result, @ints(name).map(words => words.map(word.to_float)))

  (try @named(name)).cells().map(word.to_float)
}

// No array starts at 0, so a base register that was never set leads to a fault.
fn array_index(address: Int) -> Int { (address >> cell_bits) - 1 }

fn cell_index(address: Int) -> Size { address & (array_spacing - 1) }

// Names an address by the nearest array, as in "rain[-1]", even if it's outside that array.
pub fn Memory.describe(self, address: Int) -> Text {
  nearest = array_index(address) + Int(cell_index(address) >= array_spacing / 2)
  array = @arrays.get(nearest) else return "address {address}"
  "{array.name}[{address - (nearest + 1) * array_spacing}]"
}

// Returns the word at an address, or none if the address is unmapped.
pub inline fn Memory.get(self, address: Int) -> Int? {
  (try @arrays.get(array_index(address))).cells().get(cell_index(address))
}

// Returns the fault that a store to an address would cause, if any.
internal inline fn Memory.store_fault(self, address: Int) -> Fault? {
  if @get(address) is none { return :unmapped(address) }
  if @arrays[array_index(address)].access() is :read_only { :read_only(address) } else { none }
}

internal fn Memory.store(edit self, address: Int, value: Int) fails Fault {
  claim fails == ((old self).store_fault(address) is not none)
  claim if fails fault { (old self).store_fault(address) == fault }
  claim if fails { identical(self, old self) } else { @get(address) == value }
  claim every other: Int { other == address or @get(other) == (old self).get(other) }
  claim every other: Int { @store_fault(other) == (old self).store_fault(other) }
  claim @has_layout_of(old self)

  if @get(address) is none { fail :unmapped(address) }
  match edit @arrays[array_index(address)].storage {
    :writable(cells) => cells[cell_index(address)] = value
    :read_only(_) => fail :read_only(address)
  }
}

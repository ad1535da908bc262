// What adding an array does, and what a store leaves alone, for the claims in memory.stet.

part of memory

// True if this is `before` with just these cells added, from the address `first` on. The claims
// about lanes call `get` and `store_fault`, so this says what those two mean.
spec fn Memory.maps_also(self, before: Memory, first: Int, cells: [Int], access: Access) -> Bool {
  every address: Int {
    if first <= address < first + cells.size {
      before.get(address) is none
        and @get(address) == cells[address - first]
        and if access is :writable {
          @store_fault(address) is none
        } else {
          @store_fault(address) == :read_only(address)
        }
    } else {
      @get(address) == before.get(address) and @store_fault(address) == before.store_fault(address)
    }
  }
}

spec fn Memory.has_name(self, name: Str) -> Bool {
  any array in @arrays { array.name == name }
}

spec fn Memory.address_of(self, name: Str) -> Int? {
  at = try @arrays.find_where(array => array.name == name)
  (at + 1) * array_spacing
}

// True if a name now stands for the address `first`, and every other for what it did before.
spec fn Memory.names_also(self, before: Memory, name: Str, first: Int) -> Bool {
  @address_of(name) == first and every other: Text {
    other == name or @address_of(other) == before.address_of(other)
  }
}

// True if these are all the words that a program can load from the array with this name.
spec fn Memory.holds(self, name: Str, words: [Int]) -> Bool {
  @address_of(name) is some(first)
    and @get(first + words.size) is none
    and every at, value in words { @get(first + at) == value }
}

// True if two memories can differ only in the values of their cells.
internal spec fn Memory.has_layout_of(self, other: Memory) -> Bool {
  @positions == other.positions
    and @arrays.size == other.arrays.size
    and every at, array in @arrays {
      twin = other.arrays[at]
      array.name == twin.name
        and array.format == twin.format
        and array.access() == twin.access()
        and array.cells().size == twin.cells().size
    }
}

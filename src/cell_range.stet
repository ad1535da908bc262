// The lowest and highest values that one cell has in several runs, and how far apart they are.

import ./isa { Lanes }
import ./memory { Format }
import ./word { to_float }

// A cell's word, and the length of a run that has it.
pub data Reading { bits: Int, lanes: Lanes }

// `format` says whether the two words are integers or floats.
pub type CellRange {
  pub readonly index: Size,
  pub readonly format: Format,
  pub readonly lowest: Reading,
  pub readonly highest: Reading,
}

// A cell's highest value minus its lowest. Two Ints can be further apart than an Int can hold.
pub type Spread = ints(u64) | floats(F64)

internal fn CellRange.new(index: Size, format: Format, first: Reading) -> CellRange {
  CellRange { index, format, lowest: first, highest: first }
}

// Takes in another run's value. Of several runs with the same bits, the first is kept.
internal fn CellRange.include(edit self, reading: Reading) {
  claim @index == old @index and @format == old @format
  claim @lowest == reading or @lowest == old @lowest
  claim @highest == reading or @highest == old @highest
  claim every bits: Int {
    if bits == reading.bits or (old self).covers(bits) { @covers(bits) }
  }

  if is_below(reading.bits, @lowest.bits, @format) { @lowest = reading }
  if is_below(@highest.bits, reading.bits, @format) { @highest = reading }
}

internal spec fn CellRange.covers(self, bits: Int) -> Bool {
  not is_below(bits, @lowest.bits, @format) and not is_below(@highest.bits, bits, @format)
}

// Of any two words that differ, one is below the other. Among floats, -0 is below 0, and NaNs are
// above infinity, in the order of their unsigned bits.
fn is_below(a: Int, b: Int, format: Format) -> Bool {
  if format is :ints { return a < b }

  (one, other) = (to_float(a), to_float(b))
  if other.is_nan() { return not one.is_nan() or u64.wrap(a) < u64.wrap(b) }
  one < other or (one == other and a < b)
}

internal fn CellRange.differs(self) -> Bool { @lowest.bits != @highest.bits }

// It's exact for integers. For floats it's infinite if either value is infinite or NaN.
pub fn CellRange.spread(self) -> Spread {
  if @format is :ints { return :ints(u64(i128(@highest.bits) - @lowest.bits)) }

  (low, high) = (to_float(@lowest.bits), to_float(@highest.bits))
  :floats(if low.is_finite() and high.is_finite() { high - low } else { F64.infinity() })
}

internal fn CellRange.is_wider_than(self, other: CellRange) -> Bool {
  match (@spread(), other.spread()) {
    (:ints(a), :ints(b)) => a > b
    (:floats(a), :floats(b)) => a > b
    else => panic("a result's cells have one format")
  }
}

// Only floats can be within limits.
internal fn CellRange.is_within(self, absolute: F64, relative: F64) -> Bool {
  :floats(spread) = @spread() else return false
  magnitude = max(to_float(@lowest.bits).abs(), to_float(@highest.bits).abs())
  spread.is_finite() and spread <= absolute + relative * magnitude
}

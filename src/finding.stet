// Compares one result in all the runs that halted, and finds its worst cell.

import ./assessment_spec { all_match, are_too_far_apart, tolerates }
import ./cell_range { CellRange, Reading }
import ./isa { Lanes }
import ./memory { Format }
import ./subject { Subject }
import ./tolerance { Allowance }

// What's found of a result that has a differing cell. `worst` is the cell with the largest spread
// among those outside or, if none is, among those that differ. A tie goes to the lowest index.
pub data Finding {
  subject: Subject,
  standing: Standing,
  cells_differing: Size,
  cells_outside: Size,
  worst: CellRange,
}

// A result is outside if any of its cells is.
pub type Standing = ignored | within | outside

// A result as one run left it.
internal data Sample { lanes: Lanes, cells: Cells }

// A scalar counts as one cell.
internal type Cells = array([Int]) | scalar(Int)

internal fn Sample.size(self) -> Size {
  match @cells {
    :array(words) => words.size
    :scalar(_) => 1
  }
}

internal fn Sample.reading(self, index: Size) -> Reading {
  match @cells {
    :array(words) => Reading { bits: words[index], lanes: @lanes }
    :scalar(bits) => Reading { bits, lanes: @lanes }
  }
}

// For claims, a cell that doesn't exist reads as 0.
internal spec fn Sample.reading_or_zero(self, index: Int) -> Reading {
  match @cells {
    :array(words) => Reading { bits: words.get(index) else 0, lanes: @lanes }
    :scalar(bits) => Reading { bits: if index == 0 { bits } else { 0 }, lanes: @lanes }
  }
}

internal spec fn cell_at(samples: [Sample], index: Int) -> [Reading] {
  samples.map(sample => sample.reading_or_zero(index))
}

// Returns none if no cell differs. A result with no `allowance` has to match bit for bit.
internal fn Finding.of(
  subject: Subject,
  format: Format,
  allowance: Allowance?,
  samples: [Sample],
) -> Finding? {
  proved require every sample in samples { sample.size() == samples[0].size() }
  proved require format is :floats or allowance is not some(:limits(_, _))

  claim if result?.standing != :outside {
    every at: Int { tolerates(allowance, cell_at(samples, at)) }
  }

  claim if result is some(found) {
    found.subject == subject
      and is_found_in(found.worst, samples)
      and (found.standing is :outside)
        == are_too_far_apart(found.worst.lowest, found.worst.highest, allowance)
  } else {
    every at: Int { all_match(cell_at(samples, at)) }
  }

  var cells_differing: Size = 0, cells_outside: Size = 0
  var worst_differing: CellRange? = none, worst_outside: CellRange? = none
  for index in 0..(try samples.first()).size() {
    invariant (cells_outside > 0) == (worst_outside is not none)
    invariant if worst_outside is some(cell) {
      is_found_in(cell, samples) and are_too_far_apart(cell.lowest, cell.highest, allowance)
    } else {
      every at in 0..index { tolerates(allowance, cell_at(samples, at)) }
    }

    invariant if worst_differing is some(cell) {
      is_found_in(cell, samples)
        and (cells_outside > 0 or not are_too_far_apart(cell.lowest, cell.highest, allowance))
    } else {
      every at in 0..index { all_match(cell_at(samples, at)) }
    }

    range = range_of(samples, format, index)
    proof ends_decide(allowance, range, cell_at(samples, index))
    if not range.differs() { continue }

    cells_differing += 1
    worst_differing = wider(worst_differing, range)
    if not allows(allowance, range) {
      cells_outside += 1
      worst_outside = wider(worst_outside, range)
    }
  }

  worst = try (worst_outside else worst_differing)
  standing: Standing = if cells_outside > 0 {
    :outside
  } else if allowance is some(:ignored) {
    :ignored
  } else {
    :within
  }

  Finding { subject, standing, cells_differing, cells_outside, worst }
}

// True if a range's ends differ, and each is what some run left in its cell.
internal spec fn is_found_in(range: CellRange, samples: [Sample]) -> Bool {
  cell = cell_at(samples, range.index)
  cell.has(range.lowest) and cell.has(range.highest) and range.lowest.bits != range.highest.bits
}

// A cell's lowest and highest values are enough to judge all of its values.
proof fn ends_decide(allowance: Allowance?, range: CellRange, cell: [Reading]) {
  require cell.has(range.lowest), cell.has(range.highest)
  require every reading in cell { range.covers(reading.bits) }
  require range.format is :floats or allowance is not some(:limits(_, _))

  claim range.differs() or all_match(cell)
  claim if not range.differs() or allows(allowance, range) { tolerates(allowance, cell) }
  claim are_too_far_apart(range.lowest, range.highest, allowance)
    == (range.differs() and not allows(allowance, range))
}

fn range_of(samples: [Sample], format: Format, index: Size) -> CellRange {
  proved require every sample in samples { index < sample.size() }

  claim result.index == index and result.format == format
  claim cell_at(samples, index).has(result.lowest) and cell_at(samples, index).has(result.highest)
  claim every reading in cell_at(samples, index) { result.covers(reading.bits) }

  var range = CellRange.new(index, format, samples[0].reading(index))
  for sample in samples { range.include(sample.reading(index)) }
  range
}

// A tie goes to the earlier cell.
fn wider(earlier: CellRange?, later: CellRange) -> CellRange {
  if earlier is some(range) and not later.is_wider_than(range) { range } else { later }
}

// True if a cell that differs isn't outside.
fn allows(allowance: Allowance?, range: CellRange) -> Bool {
  match allowance {
    none => false
    some(:ignored) => true
    some(:limits(absolute, relative)) => range.is_within(absolute, relative)
  }
}

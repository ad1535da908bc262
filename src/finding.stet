// Compares one result in all the runs that halted, and finds its worst cell.

import ./cell_range { CellRange, Reading }
import ./isa { Lanes }
import ./memory { Format }
import ./survey { Subject }
import ./tolerance { Allowance }

// What's found of a result that has a differing cell. `worst` is the cell with the largest spread
// among those outside or, if none is, among those that differ. A tie goes to the lowest index.
pub data Finding {
  subject: Subject,
  standing: Standing,
  cells_differing: Size,
  cells_outside: Size,
  worst: CellRange,
}

// A result is outside if any of its cells is.
pub type Standing = ignored | within | outside

// A result as one run left it.
internal data Sample { lanes: Lanes, cells: Cells }

// A scalar counts as one cell.
internal type Cells = array([Int]) | scalar(Int)

internal fn Sample.size(self) -> Size {
  match @cells {
    :array(words) => words.size
    :scalar(_) => 1
  }
}

internal fn Sample.reading(self, index: Size) -> Reading {
  match @cells {
    :array(words) => Reading { bits: words[index], lanes: @lanes }
    :scalar(bits) => Reading { bits, lanes: @lanes }
  }
}

// Returns none if no cell differs. A result with no `allowance` has to match bit for bit.
internal fn Finding.of(
  subject: Subject,
  format: Format,
  allowance: Allowance?,
  samples: [Sample],
) -> Finding? {
  var cells_differing: Size = 0, cells_outside: Size = 0
  var worst_differing: CellRange? = none, worst_outside: CellRange? = none
  for index in 0..(try samples.first()).size() {
    range = range_of(samples, format, index)
    if not range.differs() { continue }

    cells_differing += 1
    worst_differing = wider(worst_differing, range)
    if not allows(allowance, range) {
      cells_outside += 1
      worst_outside = wider(worst_outside, range)
    }
  }

  worst = try (worst_outside else worst_differing)
  standing: Standing = if cells_outside > 0 {
    :outside
  } else if allowance is some(:ignored) {
    :ignored
  } else {
    :within
  }

  Finding { subject, standing, cells_differing, cells_outside, worst }
}

fn range_of(samples: [Sample], format: Format, index: Size) -> CellRange {
  var range = CellRange.new(index, format, samples[0].reading(index))
  for sample in samples { range.include(sample.reading(index)) }
  range
}

// A tie goes to the earlier cell.
fn wider(earlier: CellRange?, later: CellRange) -> CellRange {
  if earlier is some(range) and not later.is_wider_than(range) { range } else { later }
}

// True if a cell that differs isn't outside.
fn allows(allowance: Allowance?, range: CellRange) -> Bool {
  match allowance {
    none => false
    some(:ignored) => true
    some(:limits(absolute, relative)) => range.is_within(absolute, relative)
  }
}

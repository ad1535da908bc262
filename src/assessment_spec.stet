// What it means for runs to be close enough, for the claims of `Assessment.of`. It has its own
// comparisons, to check those in cell_range.stet and finding.stet, so keep them apart.

import ./cell_range { Reading }
import ./subject { Subject }
import ./survey { Run, Survey }
import ./tolerance { Allowance }
import ./word { to_float }

// True if every cell of a result has the same bits in all the runs that halted.
internal spec fn is_uniform(survey: Survey, subject: Subject) -> Bool {
  every index: Int { all_match(readings(survey.runs, subject, index)) }
}

internal spec fn is_close_enough(survey: Survey, subject: Subject, allowance: Allowance?) -> Bool {
  every index: Int { tolerates(allowance, readings(survey.runs, subject, index)) }
}

// One cell of a result, as each run that halted left it.
internal spec fn readings(runs: [Run], subject: Subject, index: Int) -> [Reading] {
  runs.filter(run => run.ending is :halted).map(run => reading_in(run, subject, index))
}

// A cell that the job doesn't have reads as 0 in every run, so it never differs.
internal spec fn reading_in(run: Run, subject: Subject, index: Int) -> Reading {
  bits = match subject {
    :array(name) => run.memory.named(name)?.cells().get(index) else 0
    :scalar(register) => if index == 0 { run.scalars.get(register) else 0 } else { 0 }
  }

  Reading { bits, lanes: run.lanes }
}

internal spec fn all_match(cell: [Reading]) -> Bool {
  every reading in cell { reading.bits == cell[0].bits }
}

// True if a cell doesn't differ, is ignored, or has all its values between two that are close.
internal spec fn tolerates(allowance: Allowance?, cell: [Reading]) -> Bool {
  all_match(cell) or match allowance {
    none => false
    some(:ignored) => true
    some(:limits(absolute, relative)) => any low in cell {
      any high in cell {
        are_close(low, high, absolute, relative) and enclose(low, high, cell)
      }
    }
  }
}

internal spec fn enclose(low: Reading, high: Reading, cell: [Reading]) -> Bool {
  every reading in cell {
    to_float(low.bits) <= to_float(reading.bits) <= to_float(high.bits)
  }
}

internal spec fn are_too_far_apart(a: Reading, b: Reading, allowance: Allowance?) -> Bool {
  a.bits != b.bits and match allowance {
    none => true
    some(:ignored) => false
    some(:limits(absolute, relative)) => not are_close(a, b, absolute, relative)
  }
}

internal spec fn are_close(a: Reading, b: Reading, absolute: F64, relative: F64) -> Bool {
  (one, other) = (to_float(a.bits), to_float(b.bits))
  distance = if one <= other { other - one } else { one - other }
  one.is_finite()
    and other.is_finite()
    and distance.is_finite()
    and distance <= absolute + relative * max(one.abs(), other.abs())
}

// True if every run halted, and there were two different lengths.
internal spec fn halted_at_two_lengths(runs: [Run]) -> Bool {
  (every run in runs { run.ending is :halted }) and any a in runs {
    any b in runs { a.lanes != b.lanes }
  }
}

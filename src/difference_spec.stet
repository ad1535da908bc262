// What belongs in a survey's list of differences, for the claims of `Survey.differences`.

part of survey

// True if a difference names two runs that really differ, in the way that it says.
spec fn Survey.bears_out(self, difference: Difference) -> Bool {
  any a in @runs {
    any b in @runs {
      a.lanes == difference.lanes
        and b.lanes == difference.other_lanes
        and really_differ(a, b)
        and (difference.place is :ending) == (a.ending != b.ending)
        and match difference.place {
          :ending => true
          :cells(_, _, _) => any at, array in a.memory.arrays {
            describes(difference.place, array.name, array.cells(), b.memory.arrays[at].cells())
          }
          :scalar(register) => differ_in(a, b, register)
        }
    }
  }
}

// True if a place has an array's name, the first of its cells that differs, and how many do.
spec fn describes(place: Place, name: Str, cells: [Int], others: [Int]) -> Bool {
  place is :cells(array, first, count)
    and array == name
    and first < cells.size
    and cells.size == others.size
    and cells[..first] == others[..first]
    and cells[first] != others[first]
    and count == range_list(0, cells.size).count(at => cells[at] != others[at])
}

// True if a list has each run that ended otherwise than the first that finished.
spec fn Survey.has_every_ending(self, found: [Difference]) -> Bool {
  first = @runs.first_where(run => run.ending is not :out_of_steps) else return true
  every run in @runs {
    if really_differ(first, run) and run.ending != first.ending {
      found.has(Difference { lanes: first.lanes, other_lanes: run.lanes, place: :ending })
    }
  }
}

// True if a list has each array in which a run that halted differs from the first that did.
spec fn Survey.has_every_array(self, found: [Difference]) -> Bool {
  first = @runs.first_where(run => run.ending is :halted) else return true
  every run in @runs {
    if run.ending is :halted {
      every at in 0..first.memory.arrays.size { is_same_or_listed(found, first, run, at) }
    }
  }
}

spec fn is_same_or_listed(found: [Difference], a: Run, b: Run, at: Int) -> Bool {
  (array, others) = (a.memory.arrays[at], b.memory.arrays[at].cells())
  array.cells() == others or any each in found {
    each.lanes == a.lanes
      and each.other_lanes == b.lanes
      and describes(each.place, array.name, array.cells(), others)
  }
}

// True if a list has each scalar in which a run that halted differs from the first that did.
spec fn Survey.has_every_scalar(self, found: [Difference]) -> Bool {
  first = @runs.first_where(run => run.ending is :halted) else return true
  every run in @runs {
    every register: Scalar { is_scalar_same_or_listed(found, first, run, register) }
  }
}

spec fn is_scalar_same_or_listed(found: [Difference], a: Run, b: Run, register: Scalar) -> Bool {
  not differ_in(a, b, register)
    or found.has(Difference { lanes: a.lanes, other_lanes: b.lanes, place: :scalar(register) })
}

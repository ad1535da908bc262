// Lists where a survey's runs differ.

part of survey

// How the run at `other_lanes` differs from the one at `lanes`.
pub data Difference { lanes: Lanes, other_lanes: Lanes, place: Place }

// For an array, `first` is the index of the first cell that differs, and `count` is how many do.
pub type Place = ending | cells(array: Text, first: Size, count: Size) | scalar(Scalar)

// Lists the evidence for a verdict of `:length_dependent`, and is empty for any other. Endings are
// compared with the first run that finished, and arrays and scalars with the first that halted.
pub fn Survey.differences(self) -> List<Difference> {
  claim every difference in result { @bears_out(difference) }
  claim @has_every_ending(result) and @has_every_array(result) and @has_every_scalar(result)
  claim result.is_empty() == (@verdict() is not :length_dependent)

  found = @ending_differences() + @cell_differences() + @scalar_differences()
  proof if found.is_empty() { none_differ(self, found) }
  found
}

fn Survey.ending_differences(self) -> List<Difference> {
  claim every difference in result { @bears_out(difference) }
  claim @has_every_ending(result)

  reference = @runs.first_where(run => run.is_finished()) else return []
  var found = List<Difference>()
  for run in @runs {
    if run.is_finished() and run.ending != reference.ending {
      found.push(Difference { lanes: reference.lanes, other_lanes: run.lanes, place: :ending })
    }
  }

  found
}

fn Survey.cell_differences(self) -> List<Difference> {
  claim every difference in result { @bears_out(difference) }
  claim @has_every_array(result)

  reference = @runs.first_where(run => run.ending is :halted) else return []
  var found = List<Difference>()
  for run in @runs {
    if run.ending is not :halted { continue }
    for at, array in reference.memory.arrays {
      if compare_cells(array.name, array.cells(), run.memory.arrays[at].cells()) is some(place) {
        found.push(Difference { lanes: reference.lanes, other_lanes: run.lanes, place })
      }
    }
  }

  found
}

fn compare_cells(name: Str, cells: [Int], others: [Int]) -> Place? {
  require cells.size == others.size

  claim (result is none) == (cells == others)
  claim if result is some(place) { describes(place, name, cells, others) }

  first = cells.common_prefix(others).size
  if first == cells.size { return none }

  var count: Size = 0
  for at in first..cells.size { count += Int(cells[at] != others[at]) }
  :cells(name, first, count)
}

fn Survey.scalar_differences(self) -> List<Difference> {
  claim every difference in result { @bears_out(difference) }
  claim @has_every_scalar(result)

  reference = @runs.first_where(run => run.ending is :halted) else return []
  var found = List<Difference>()
  for at, run in @runs {
    // The runs before this one have all their differences listed.
    invariant every earlier in @runs[..at] {
      every each: Scalar { is_scalar_same_or_listed(found, reference, earlier, each) }
    }

    for register, value in run.scalars {
      invariant every earlier in @runs[..at] {
        every each: Scalar { is_scalar_same_or_listed(found, reference, earlier, each) }
      }

      invariant every each: Scalar {
        _rest.has(each) or is_scalar_same_or_listed(found, reference, run, each)
      }

      if reference.scalars.get(register) != value {
        prove differ_in(reference, run, register)
        place = Place.scalar(register)
        found.push(Difference { lanes: reference.lanes, other_lanes: run.lanes, place })
      }
    }
  }

  found
}

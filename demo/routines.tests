import anywidth { Survey }

// Runs a job at many lengths, expects them to agree, and returns one of its arrays.
fn portable_result(job: Job, name: Str) -> List<F64>? {
  survey = Survey.run(job, [1, 2, 3, 8, 13, 200], max_steps: 1_000_000)
  expect survey.verdict() == :agrees
  survey.runs[0].memory.floats(name)
}

// Tenths aren't exact, so the order of a sum shows in its last bits.
fn tenths(size: Int) -> List<F64> { List.filled_by(size, at => F64(at * at % 97 + 1) / 10.0) }

test "smoothing gives a plain loop's answer" {
  (width, height) = (each(1, 2, 3, 10, 19), each(0, 2, 3, 6))
  grid = tenths(width * height)
  expected = List.filled_by(grid.size, at => {
    if not (0 < at % width < width - 1 and 0 < at / width < height - 1) { return 0.0 }
    (grid[at - width] + grid[at + width] + grid[at - 1] + grid[at + 1]) / 4.0
  })

  expect portable_result(smooth(grid, width), "smoothed") == expected
}

test "each station gets its cell, or `missing` if it's off the grid" (cells: List<i8>) {
  grid = tenths(128)
  stations = cells.map(cell => Int(cell))
  expected = stations.map(cell => grid.get(cell) else missing)
  expect portable_result(sample_stations(grid, stations), "readings") == expected
}

test "a series is added in order, up to its marker" (size: u8, after: u8) {
  var total = 0.0
  for value in tenths(size) { total += value }

  series = tenths(size) + [missing] + tenths(after)
  expect portable_result(total_until_missing(series), "total") == [total]
}

test "a series with no marker traps at every length" {
  job = total_until_missing(tenths(each(0, 1, 8, 9)))
  expect Survey.run(job, [1, 4, 8, 16], max_steps: 1000).verdict() == :always_traps
}

test "partial sums are flagged only on numbers that they round differently" {
  expect Survey.run(total_by_lanes([1e16, 1.0, -1e16, 1.0]), [1, 2]).verdict() == :length_dependent
  expect portable_result(total_by_lanes([1.0, 2.0, 3.0, 4.0]), "total") == [10.0]
}

test "a machine with 65,537 lanes agrees with a short one" {
  job = total_until_missing(tenths(150_000) + [missing])
  expect Survey.run(job, [8, 65_537]).verdict() == :agrees
}

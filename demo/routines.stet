// Grid routines for the processor. Each function builds a program and pairs it with its input.
// No program has a size built into it, so its binary is the same for every input and every length.

import anywidth { Builder, Job, Memory, Scalar, Strip, Vector, m, v, x }

// Marks a cell that has no reading, or the end of a series.
pub const missing = -999.0

// The registers that all of these routines use in the same way.
const input = x(0)
const output = x(1)
const count = x(2)
const scratch = x(3)
const strip = Strip { index: x(4), size: x(5), mask: m(0) }

fn make_job(
  code: Builder,
  values: [F64],
  elements: Int,
  result_name: Str,
  result_size: Size,
) -> Job {
  var memory = Memory.new()
  arguments: List<(Scalar, Int)> = [
    (input, memory.add_floats("input", values, :read_only)),
    (output, memory.add_floats(result_name, List.filled(result_size, 0.0))),
    (count, elements),
  ]

  Job { program: code.finish(), memory, arguments }
}

// Sets each inner cell of "smoothed" to the mean of that cell's four neighbors in the grid.
pub fn smooth(grid: [F64], width: Int) -> Job {
  require width >= 1, grid.size % width == 0

  (row_size, row, last_row, row_start) = (x(6), x(7), x(8), x(9))
  (sum, neighbor, quarter) = (v(0), v(1), v(2))
  (north, south, west, east, target) = (x(10), x(11), x(12), x(13), x(14))

  var code = Builder.new()
  (next_row, done) = (code.label(), code.label())
  fill(edit code, quarter, 0.25)

  // `row` is the index of a row's first inner cell.
  code.set(row, 1)
  code.place(next_row)
  code.scalar(:add, row, row, row_size)
  code.branch(:at_least, row, last_row, done)
  code.scalar(:add, row_start, input, row)
  code.scalar(:subtract, north, row_start, row_size)
  code.scalar(:add, south, row_start, row_size)
  code.scalar_constant(:subtract, west, row_start, 1)
  code.scalar_constant(:add, east, row_start, 1)
  code.scalar(:add, target, output, row)
  code.for_each_strip(strip, count, (edit body) => {
    body.load(sum, strip.of(north), strip.mask)
    for side in [south, west, east] {
      body.load(neighbor, strip.of(side), strip.mask)
      body.vector(:add_float, sum, sum, neighbor, strip.mask)
    }

    body.vector(:multiply_float, sum, sum, quarter, strip.mask)
    body.store(sum, strip.of(target), strip.mask)
  })

  code.jump(next_row)
  code.place(done)

  var job = make_job(code, grid, width - 2, "smoothed", grid.size)
  job.arguments.extend([(row_size, width), (last_row, grid.size - width)])
  job
}

// Gathers the cell under each station into "readings". A station that's off the grid has a negative
// index, so its lane is masked off, and it gets `missing`.
pub fn sample_stations(grid: [F64], stations: [Int]) -> Job {
  (station_cells, indexes, zeros, readings, on_grid) = (x(6), v(0), v(1), v(2), m(1))

  var code = Builder.new()
  code.set_float(scratch, missing)
  code.for_each_strip(strip, count, (edit body) => {
    body.load(indexes, strip.of(station_cells), strip.mask)
    body.copy_mask(on_grid, strip.mask)
    body.keep_where(:at_least, indexes, zeros, on_grid)
    body.broadcast(readings, scratch, strip.mask)
    body.load(readings, :indexed(input, indexes), on_grid)
    body.store(readings, strip.of(output), strip.mask)
  })

  var job = make_job(code, grid, stations.size, "readings", stations.size)
  job.arguments.push((station_cells, job.memory.add_ints("stations", stations, :read_only)))
  job
}

// Adds up a series into "total", as far as its first `missing`. The program isn't told where that
// is, so it has to load tentatively: a whole vector may reach past the end of the array.
pub fn total_until_missing(series: [F64]) -> Job {
  (total, loaded, values, markers) = (x(6), x(7), v(0), v(1))

  var code = Builder.new()
  top = code.label()
  fill(edit code, markers, missing)

  code.place(top)
  code.mask_all(strip.mask)
  code.load_tentative(values, loaded, strip.of(input), strip.mask)
  code.keep_while(:not_equal_float, values, markers, strip.mask)
  code.reduce(:add_float, total, values, strip.mask)
  code.count_active(strip.size, strip.mask)
  code.scalar(:add, strip.index, strip.index, strip.size)
  code.branch(:equal, strip.size, loaded, top)

  code.store_scalar(total, output)
  make_job(code, series, 0, "total", 1)
}

// Adds up a grid into "total" with a partial sum in each lane. It's a common trick, and it rounds
// differently at each length.
pub fn total_by_lanes(grid: [F64]) -> Job {
  (total, values, sums) = (x(6), v(0), v(1))

  var code = Builder.new()
  code.for_each_strip(strip, count, (edit body) => {
    body.load(values, strip.of(input), strip.mask)
    body.vector(:add_float, sums, sums, values, strip.mask)
  })

  code.mask_all(strip.mask)
  code.reduce(:add_float, total, sums, strip.mask)
  code.store_scalar(total, output)
  make_job(code, grid, grid.size, "total", 1)
}

// Adds the instructions that put a number in every lane.
fn fill(edit code: Builder, to: Vector, value: F64) {
  code.set_float(scratch, value)
  code.mask_all(strip.mask)
  code.broadcast(to, scratch, strip.mask)
}

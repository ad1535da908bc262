// Times the emulator on the demo's routines, over a quarter-degree grid of the whole planet.

import anywidth { Job, Machine }
import unicode
import ./routines

const width = 1440
const height = 720

fn main() {
  grid = List.filled_by(width * height, cell => 250.0 + F64(cell % 613) / 10.0)
  stations = List.filled_by(grid.size, at => if at * at % 13 < 2 { -1 } else { at * 7 % grid.size })
  jobs = [
    ("smooth", routines.smooth(grid, width)),
    ("sample_stations", routines.sample_stations(grid, stations)),
    ("total_until_missing", routines.total_until_missing(grid + [routines.missing])),
    ("total_by_lanes", routines.total_by_lanes(grid)),
  ]

  lengths = [1, 4, 16, 64, 1024]
  var rows: List<List<Text>> = [["milliseconds, by lanes"] + lengths.map(lanes => "{lanes}")]
  for (name, job) in jobs {
    times = lengths.map(lanes => (best_time(job, lanes).float_seconds() * 1000.0).to_fixed(1))
    rows.push([Text(name)] + times)
  }

  Console.print(unicode.format_table(rows, [:left, :right, :right, :right, :right, :right]))
}

fn best_time(job: Job, lanes: Int) -> Duration {
  var best = time_once(job, lanes)
  for _ in 0..6 { best = min(best, time_once(job, lanes)) }
  best
}

fn time_once(job: Job, lanes: Int) -> Duration {
  var machine = Machine.new(job, lanes)
  start = Clock.monotonic()
  if machine.run() is not :halted { panic("the benchmark's routines halt") }
  Clock.monotonic() - start
}

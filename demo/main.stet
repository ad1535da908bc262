// Tries four climate routines on five models of the processor, and prints a report on each.

import anywidth { Job, Survey }
import ./routines

const width = 72
const height = 36

fn main() {
  // The temperature of each 5-degree cell, in kelvin.
  grid = List.filled_by(width * height, cell => {
    latitude = F64(cell / width) * 5.0 - 87.5
    300.1 - latitude * latitude / 170.0 + F64(cell % 7) / 3.0
  })

  stations =
    List.filled_by(50, number => if number % 5 == 0 { -1 } else { number * 977 % grid.size })
  rainfall = List.filled_by(100, day => F64(day % 9) / 10.0)

  show("Smoothing a grid", routines.smooth(grid, width))
  show("Gathering the cells under weather stations", routines.sample_stations(grid, stations))
  show(
    "Adding up rainfall until an end marker",
    routines.total_until_missing(rainfall + [routines.missing]),
  )
  show("The same, but the marker was lost", routines.total_until_missing(rainfall))
  show("Adding up a grid with a partial sum in each lane", routines.total_by_lanes(grid))
}

fn show(title: Str, job: Job) {
  binary = anywidth.encode(job.program)
  shipped = Job { ..job, program: anywidth.decode(binary) }
  survey = Survey.run(shipped, [1, 4, 7, 16, 64], max_steps: 1_000_000)
  Console.print("{title} (one binary of {binary.size} bytes)\n{anywidth.report(survey)}\n")
}

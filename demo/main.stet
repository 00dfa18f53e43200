// Maps the lead in a plot's soil from ten samples, and shows where it's likely to be over the
// limit.

import random
import randomfield { Ellipsoid, Field, Grid, Measurement, Point, Search, Structure, Variogram }

// Each sample is meters east, meters north, and lead in mg/kg.
const samples = [
  (10.0, 8.0, 180.0),
  (14.0, 52.0, 40.0),
  (36.0, 20.0, 520.0),
  (48.0, 56.0, 65.0),
  (60.0, 32.0, 710.0),
  (70.0, 4.0, 90.0),
  (84.0, 40.0, 430.0),
  (96.0, 60.0, 150.0),
  (112.0, 12.0, 30.0),
  (120.0, 48.0, 260.0),
]

// The most that we'd expect to find on this plot. A more generous bound would invent risk.
const highest_plausible = 900.0

const limit = 400.0
const surface_count = 200

// A character is about twice as tall as it's wide.
const grid = Grid { columns: 64, rows: 16, x_step: 2.0, y_step: 4.0 }
const shades = " .:-=+*#%@"

fn main() {
  measurements = samples.map(((x, y, value)) => Measurement { at: Point { x, y }, value })

  // The lead came from a track that runs east-northeast, so it's alike for longer in that
  // direction.
  range = Ellipsoid.ellipse(80.0, 30.0, 65.0)
  variogram = Variogram {
    structures: [Structure { shape: :spherical, sill: 0.98, range }],
    nugget: 0.02,
  }

  field = Field.new(
    measurements,
    grid.points(),
    :like_measurements(0.0, highest_plausible),
    variogram,
    Search { within: range },
  )

  var rng = random.new(2027)
  ensemble = field.draw(surface_count, edit rng, surfaces_per_path: 10)
  for surface in ensemble.surfaces[..2] {
    print_map("One way that the lead may lie, in mg/kg", surface, highest_plausible)
  }

  counts = ensemble.exceedance_counts(limit).map(count => F64(count))
  print_map("How many surfaces are over {limit} mg/kg", counts, F64(surface_count))
}

// Prints a value for each of the grid's nodes, with north at the top.
fn print_map(title: Str, values: [F64], darkest: F64) {
  Console.print("{title} (blank is 0, and @ is {darkest}):")
  for row in reverse 0..grid.rows {
    var line = ""
    for column in 0..grid.columns {
      darkness = values[grid.index(column, row)] / darkest
      shade = (darkness * F64(shades.size)).to_int_clamped(0, shades.size - 1)
      line.add(shades[shade..shade + 1])
    }

    Console.print("|{line}|")
  }

  Console.print("")
}

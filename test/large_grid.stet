// Draws on a large grid with real threads, which ordinary tests don't get.

import random
import randomfield { Ellipsoid, Field, Grid, Measurement, Search }
import /tests/helpers { one_structure }

const grid = Grid { columns: 100, rows: 100, layers: 10 }
const measured_every = 997

fn main() {
  targets = grid.points()
  var rng = random.new(1)
  readings =
    List.filled_by(100, i => Measurement { at: targets[i * measured_every], value: rng.normal() })
  range = Ellipsoid { major: 12.0, minor: 6.0, vertical: 3.0, azimuth: 30.0, dip: 10.0 }
  variogram = one_structure(:spherical, 1.0, range)
  field = Field.new(readings, targets, :normal(0.0), variogram, Search { within: range })

  var together = random.new(2), alone = random.new(2)
  surfaces = field.draw(4, edit together).surfaces
  if surfaces[..1] != field.draw(1, edit alone).surfaces { panic("threads changed a surface") }

  for surface in surfaces {
    for i, reading in readings {
      if surface[i * measured_every] != reading.value { panic("a surface missed a measurement") }
    }

    variance = surface.sum(value => value * value) / F64(surface.size)
    if not variance.is_near(1.0, 0.1) { panic("a surface doesn't have the model's variance") }
  }
}

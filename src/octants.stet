// Divides the space around a target into eight octants, along x, y and z.

import ./geometry { Point }
import ./kd_tree { Bounds }

pub const octant_count = 8

// It has a bit for each axis, which is set on the negative side.
pub type Octant = Int where 0 <= it < octant_count

// Both 0.0 and -0.0 count as positive.
pub fn octant_of(offset: Point) -> Octant {
  Int(offset.x < 0.0) + 2 * Int(offset.y < 0.0) + 4 * Int(offset.z < 0.0)
}

pub proof fn octants_go_by_signs(a: Point, b: Point) {
  claim (octant_of(a) == octant_of(b))
    == ((a.x < 0.0, a.y < 0.0, a.z < 0.0) == (b.x < 0.0, b.y < 0.0, b.z < 0.0))
}

// True if the box overlaps an octant around the center that has room for a neighbor as far away as
// the box is. `cutoffs` has, for each octant, the squared distance beyond which it has none.
pub fn has_room_in(extent: Bounds, center: Point, squared_gap: F64, cutoffs: [F64]) -> Bool {
  // Each of these has a bit for each axis. The box is wholly on an axis's negative side if its high
  // corner is, and at least partly there if its low corner is.
  always_negative = octant_of(extent.high.minus(center))
  ever_negative = octant_of(extent.low.minus(center))
  for octant, cutoff in cutoffs {
    // An octant overlaps the box if it has every bit of `always_negative`, so that the `|` adds
    // nothing, and no bit outside `ever_negative`, so that the `&` takes nothing away.
    overlaps = octant == ((octant | always_negative) & ever_negative)
    if overlaps and squared_gap <= cutoff { return true }
  }

  false
}

// Locations, and the distances between them.

import ./numbers

// x points east, y north and z up. Leave z out for a map, and y too for a line.
pub data Point { x: F64, y: F64 = 0.0, z: F64 = 0.0 }

internal fn Point.is_usable(self) -> Bool {
  numbers.is_usable(@x) and numbers.is_usable(@y) and numbers.is_usable(@z)
}

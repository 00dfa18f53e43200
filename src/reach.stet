// What it means for an offset to be within an ellipsoid. Only claims use this. It's written from
// the radii and angles, and shares nothing with the search but each angle's sine and cosine.

import ./geometry { Ellipsoid, Point, Turn }

// The prover can only follow rounding through numbers of a moderate size.
pub spec fn are_moderate(ellipsoid: Ellipsoid, offset: Point) -> Bool {
  is_moderate_radius(ellipsoid.major)
    and is_moderate_radius(ellipsoid.minor)
    and is_moderate_radius(ellipsoid.vertical)
    and has_coordinates_within(offset, 1e15)
}

pub spec fn has_coordinates_within(point: Point, limit: F64) -> Bool {
  point.x.abs() <= limit and point.y.abs() <= limit and point.z.abs() <= limit
}

pub spec fn is_moderate_radius(radius: F64) -> Bool { 1e-9 <= radius <= 1e12 }

// This much is allowed for rounding, as a share of a length or of a squared length.
pub const leeway = 1e-14

pub spec fn is_within(ellipsoid: Ellipsoid, offset: Point) -> Bool {
  opaque

  if ellipsoid.major == ellipsoid.minor == ellipsoid.vertical {
    radius = ellipsoid.major
    return is_in_unit_sphere(offset.x / radius, offset.y / radius, offset.z / radius)
  }

  parts =
    along_axes(offset, Turn.by(ellipsoid.azimuth), Turn.by(ellipsoid.dip), Turn.by(ellipsoid.roll))
  is_within_radii(ellipsoid, parts, span_of(offset))
}

pub spec fn span_of(offset: Point) -> F64 { offset.x.abs() + offset.y.abs() + offset.z.abs() }

pub spec fn is_within_radii(ellipsoid: Ellipsoid, parts: (F64, F64, F64), span: F64) -> Bool {
  (major, minor, vertical) = parts
  is_in_unit_sphere(
    share_of_radius(minor, span, ellipsoid.minor),
    share_of_radius(major, span, ellipsoid.major),
    share_of_radius(vertical, span, ellipsoid.vertical),
  )
}

pub spec fn is_in_unit_sphere(x: F64, y: F64, z: F64) -> Bool {
  x * x + y * y + z * z <= 1.0 + leeway
}

// Turning an offset rounds it by a share of its whole span, however short this part of it is.
pub spec fn share_of_radius(part: F64, span: F64, radius: F64) -> F64 {
  max(part.abs() - leeway * span, 0.0) / radius
}

// Returns how far the offset goes along the major, minor and vertical axes.
pub spec fn along_axes(offset: Point, azimuth: Turn, dip: Turn, roll: Turn) -> (F64, F64, F64) {
  (right, ahead) = turned(offset.x, offset.y, azimuth)
  (major, up) = turned(ahead, offset.z, dip)
  (minor, vertical) = turned(right, up, roll)
  (major, minor, vertical)
}

spec fn turned(a: F64, b: F64, turn: Turn) -> (F64, F64) {
  (a * turn.cos - b * turn.sin, a * turn.sin + b * turn.cos)
}

// These examples show that the leeway is small, and that the axes point where Ellipsoid says.
pub proof fn a_value_just_outside_isnt_within() {
  spec flat = Ellipsoid { major: 10.0, minor: 5.0, vertical: 2.0, azimuth: 90.0 }
  spec upright = Ellipsoid { ..flat, dip: 90.0, roll: 90.0 }
  claim has_edge_at(Ellipsoid.sphere(7.0), Point { x: 2.0, y: 3.0, z: 6.0 })
  claim has_edge_at(flat, Point { x: 6.0, y: -4.0 })
  claim has_edge_at(flat, Point { x: 0.0, z: 2.0 })
  claim has_edge_at(upright, Point { x: 3.0, z: -8.0 })
  claim has_edge_at(upright, Point { x: 0.0, y: 2.0 })
}

spec fn has_edge_at(ellipsoid: Ellipsoid, offset: Point) -> Bool {
  are_moderate(ellipsoid, offset)
    and is_within(ellipsoid, offset)
    and not is_within(ellipsoid, offset.times(1.0 + 1e-13))
}

// Returns 1 for a point on the ellipsoid's surface.
fn reach(ellipsoid: Ellipsoid, x: F64, y: F64, z: F64) -> F64 {
  placed = Frame.new(ellipsoid).place(Point { x, y, z })
  placed.dot(placed).sqrt() / ellipsoid.major
}

const flat = Ellipsoid { major: 10.0, minor: 4.0, vertical: 2.0 }
const cos_30 = 0.8660254037844386

test "a sphere leaves coordinates exactly as they were" {
  point = Point { x: 512_345.67, y: 5_432_109.87, z: -0.1 }
  expect Frame.new(Ellipsoid.sphere(49.0)).place(point) == point
}

test "the azimuth is clockwise from north" {
  turned = Ellipsoid { ..flat, azimuth: each(30.0, 210.0, -330.0) }
  expect reach(turned, 5.0, 10.0 * cos_30, 0.0).is_near(1.0, 1e-12)
  expect reach(turned, 4.0 * cos_30, -2.0, 0.0).is_near(1.0, 1e-12)
  expect reach(turned, 0.0, 0.0, 2.0).is_near(1.0, 1e-12)
}

test "a right angle is exact" {
  frame = Frame.new(Ellipsoid.ellipse(10.0, 5.0, 90.0))
  expect frame.place(Point { x: 1.0, y: 1e6 }) == Point { x: -2e6, y: 1.0 }
}

test "the dip tilts the major axis down" {
  dipping = Ellipsoid { ..flat, azimuth: 90.0, dip: 30.0 }
  expect reach(dipping, 10.0 * cos_30, 0.0, -5.0).is_near(1.0, 1e-12)
  expect reach(dipping, 1.0, 0.0, 2.0 * cos_30).is_near(1.0, 1e-12)
}

test "the roll tilts the right-hand side down" {
  rolled = Ellipsoid { ..flat, roll: 30.0 }
  expect reach(rolled, 4.0 * cos_30, 0.0, -2.0).is_near(1.0, 1e-12)
  expect reach(rolled, 0.0, 10.0, 0.0).is_near(1.0, 1e-12)
}

test "turning a sphere changes no distance" (azimuth: i16, dip: i16, roll: i16) {
  ball = Ellipsoid {
    ..Ellipsoid.sphere(7.0),
    azimuth: F64(azimuth),
    dip: F64(dip),
    roll: F64(roll),
  }

  expect reach(ball, 2.0, 3.0, 6.0).is_near(1.0, 1e-12)
}

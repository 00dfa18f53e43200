// Locations, and the distances between them.

import ./numbers

// x points east, y north and z up. Leave z out for a map, and y too for a line.
pub data Point { x: F64, y: F64 = 0.0, z: F64 = 0.0 }

internal fn Point.is_usable(self) -> Bool {
  numbers.is_usable(@x) and numbers.is_usable(@y) and numbers.is_usable(@z)
}

internal fn Point.minus(self, other: Point) -> Point {
  Point { x: @x - other.x, y: @y - other.y, z: @z - other.z }
}

internal fn Point.plus(self, other: Point) -> Point {
  Point { x: @x + other.x, y: @y + other.y, z: @z + other.z }
}

fn Point.abs(self) -> Point { Point { x: @x.abs(), y: @y.abs(), z: @z.abs() } }

fn Point.times(self, factor: F64) -> Point {
  Point { x: @x * factor, y: @y * factor, z: @z * factor }
}

fn Point.dot(self, other: Point) -> F64 { @x * other.x + @y * other.y + @z * other.z }

internal fn Point.squared_length(self) -> F64 { @dot(self) }

pub fn squared_distance(a: Point, b: Point) -> F64 { a.minus(b).squared_length() }

// How far something reaches in each direction. It has three radii, and three angles in degrees.
pub data Ellipsoid {
  major: F64,
  minor: F64,
  vertical: F64,
  azimuth: F64 = 0.0,  // The major axis points this far clockwise from north, so 90 is along x.
  dip: F64 = 0.0,      // It then tilts this far below the horizontal.
  roll: F64 = 0.0,     // Looking along it, the other two axes then turn this far clockwise.
}

// Reaches equally far in every direction. On a map, it's a circle.
pub fn Ellipsoid.sphere(radius: F64) -> Ellipsoid {
  Ellipsoid { major: radius, minor: radius, vertical: radius }
}

// Reaches `major` along the azimuth, and `minor` across it.
pub fn Ellipsoid.ellipse(major: F64, minor: F64, azimuth: F64) -> Ellipsoid {
  Ellipsoid { major, minor, vertical: minor, azimuth }
}

internal fn Ellipsoid.is_usable(self) -> Bool {
  [@major, @minor, @vertical].all(numbers.is_length)
    and [@azimuth, @dip, @roll].all(numbers.is_usable)
}

// Turns and stretches space so that an ellipsoid becomes a sphere.
pub type Frame { major: Point, minor: Point, vertical: Point }

// The sphere has the major radius and not 1, so that a plain one leaves coordinates as they were.
pub fn Frame.new(ellipsoid: Ellipsoid) -> Frame { Frame.with_radius(ellipsoid, ellipsoid.major) }

pub fn Frame.with_radius(ellipsoid: Ellipsoid, radius: F64) -> Frame {
  (sin_azimuth, cos_azimuth) = sin_and_cos(ellipsoid.azimuth)
  ahead = Point { x: sin_azimuth, y: cos_azimuth }
  right = Point { x: cos_azimuth, y: -sin_azimuth }
  (major, up) = tilt(ahead, Point { x: 0.0, z: 1.0 }, ellipsoid.dip)
  (minor, vertical) = tilt(right, up, ellipsoid.roll)

  Frame {
    major: major.times(radius / ellipsoid.major),
    minor: minor.times(radius / ellipsoid.minor),
    vertical: vertical.times(radius / ellipsoid.vertical),
  }
}

pub fn Frame.place(self, point: Point) -> Point {
  Point { x: @minor.dot(point), y: @major.dot(point), z: @vertical.dot(point) }
}

// Placing two points and subtracting rounds differently from placing their offset. Along each axis,
// the difference is less than half the sum of the two points' margins.
pub fn Frame.rounding_margin(self, point: Point) -> Point {
  magnitudes = Frame { major: @major.abs(), minor: @minor.abs(), vertical: @vertical.abs() }
  magnitudes.place(point.abs()).times(8.0 * F64.epsilon())
}

// Turns two perpendicular axes together, so that the first moves away from `up`.
fn tilt(axis: Point, up: Point, degrees: F64) -> (Point, Point) {
  (sin, cos) = sin_and_cos(degrees)
  (axis.times(cos).minus(up.times(sin)), up.times(cos).minus(axis.times(-sin)))
}

// Right angles are exact, so that rounding doesn't move a grid's nodes across a search's edge.
fn sin_and_cos(degrees: F64) -> (F64, F64) {
  turn = degrees.floor_mod(360.0)
  (sin, cos) = (turn.to_radians().sin(), turn.to_radians().cos())
  if turn.floor_mod(90.0) == 0.0 { (sin.round(), cos.round()) } else { (sin, cos) }
}

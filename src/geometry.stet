// Locations, and the distances between them.

import ./numbers

// x points east, y north and z up. Leave z out for a map, and y too for a line.
pub data Point { x: F64, y: F64 = 0.0, z: F64 = 0.0 }

internal fn Point.is_usable(self) -> Bool {
  numbers.is_usable(@x) and numbers.is_usable(@y) and numbers.is_usable(@z)
}

internal fn Point.minus(self, other: Point) -> Point {
  Point { x: @x - other.x, y: @y - other.y, z: @z - other.z }
}

internal fn Point.plus(self, other: Point) -> Point {
  Point { x: @x + other.x, y: @y + other.y, z: @z + other.z }
}

fn Point.abs(self) -> Point { Point { x: @x.abs(), y: @y.abs(), z: @z.abs() } }

internal fn Point.times(self, factor: F64) -> Point {
  Point { x: @x * factor, y: @y * factor, z: @z * factor }
}

internal fn Point.dot(self, other: Point) -> F64 { @x * other.x + @y * other.y + @z * other.z }

internal fn Point.squared_length(self) -> F64 { @dot(self) }

pub fn squared_distance(a: Point, b: Point) -> F64 { a.minus(b).squared_length() }

// How far something reaches in each direction. It has three radii, and three angles in degrees.
pub data Ellipsoid {
  major: F64,
  minor: F64,
  vertical: F64,
  azimuth: F64 = 0.0,  // The major axis points this far clockwise from north, so 90 is along x.
  dip: F64 = 0.0,      // It then tilts this far below the horizontal.
  roll: F64 = 0.0,     // Looking along it, the other two axes then turn this far clockwise.
}

// Reaches equally far in every direction. On a map, it's a circle.
pub fn Ellipsoid.sphere(radius: F64) -> Ellipsoid {
  Ellipsoid { major: radius, minor: radius, vertical: radius }
}

// Reaches `major` along the azimuth, and `minor` across it.
pub fn Ellipsoid.ellipse(major: F64, minor: F64, azimuth: F64) -> Ellipsoid {
  Ellipsoid { major, minor, vertical: minor, azimuth }
}

internal fn Ellipsoid.is_usable(self) -> Bool {
  [@major, @minor, @vertical].all(numbers.is_length)
    and [@azimuth, @dip, @roll].all(numbers.is_usable)
}

// Turns and stretches space so that an ellipsoid becomes a sphere.
pub type Frame {
  internal readonly major: Point,
  internal readonly minor: Point,
  internal readonly vertical: Point,
}

// The sphere has the major radius and not 1, so that a plain one leaves coordinates as they were.
pub fn Frame.new(ellipsoid: Ellipsoid) -> Frame { Frame.with_radius(ellipsoid, ellipsoid.major) }

pub fn Frame.with_radius(ellipsoid: Ellipsoid, radius: F64) -> Frame {
  Frame.turned(Turn.by(ellipsoid.azimuth), Turn.by(ellipsoid.dip), Turn.by(ellipsoid.roll))
    .stretched(ellipsoid, radius)
}

internal fn Frame.turned(azimuth: Turn, dip: Turn, roll: Turn) -> Frame {
  ahead = Point { x: azimuth.sin, y: azimuth.cos }
  right = Point { x: azimuth.cos, y: -azimuth.sin }
  (major, up) = tilt(ahead, Point { x: 0.0, z: 1.0 }, dip)
  (minor, vertical) = tilt(right, up, roll)
  Frame { major, minor, vertical }
}

internal fn Frame.stretched(self, ellipsoid: Ellipsoid, radius: F64) -> Frame {
  Frame {
    major: @major.times(radius / ellipsoid.major),
    minor: @minor.times(radius / ellipsoid.minor),
    vertical: @vertical.times(radius / ellipsoid.vertical),
  }
}

pub fn Frame.place(self, point: Point) -> Point {
  Point { x: @minor.dot(point), y: @major.dot(point), z: @vertical.dot(point) }
}

// Placing two points and subtracting rounds differently from placing their offset. Along each axis,
// the difference is less than half the sum of the two points' margins.
pub fn Frame.rounding_margin(self, point: Point) -> Point {
  magnitudes = Frame { major: @major.abs(), minor: @minor.abs(), vertical: @vertical.abs() }
  magnitudes.place(point.abs()).times(8.0 * F64.epsilon())
}

// Turns two perpendicular axes together, so that the first moves away from `up`.
fn tilt(axis: Point, up: Point, turn: Turn) -> (Point, Point) {
  Turn { sin, cos } = turn
  (axis.times(cos).minus(up.times(sin)), up.times(cos).minus(axis.times(-sin)))
}

// The prover can't follow a sine, so this range is checked when a search or a model is set up.
internal data Turn { sin: F64, cos: F64 } where -1.0 <= sin <= 1.0 and -1.0 <= cos <= 1.0

// Right angles are exact, so that rounding doesn't move a grid's nodes across a search's edge.
internal fn Turn.by(degrees: F64) -> Turn {
  angle = degrees.floor_mod(360.0)
  (sin, cos) = (angle.to_radians().sin(), angle.to_radians().cos())
  is_right_angle = angle.floor_mod(90.0) == 0.0
  if is_right_angle { Turn { sin: sin.round(), cos: cos.round() } } else { Turn { sin, cos } }
}

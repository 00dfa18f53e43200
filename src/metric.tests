import random

fn reaches(ellipsoid: Ellipsoid, offset: Point) -> Bool {
  metric = Metric.new(ellipsoid)
  metric.squared_distance(offset) <= metric.edge
}

test "radii with no common multiple that a float holds still reach as far as they say" {
  (major, minor, vertical) = each(
    (2.5, 0.7, 0.1),
    (1_000_003.0, 999_983.0, 999_979.0),
    (1e15, 999_999_999_999_999.0, 7.0),
    (1e50, 3.0, 1e-50),
  )
  ellipsoid = Ellipsoid { major, minor, vertical }
  scale = each(1.0 - 1e-14, 1.0 + 1e-14)
  offset = Point {
    x: 2.0 / 7.0 * minor * scale,
    y: 3.0 / 7.0 * major * scale,
    z: 6.0 / 7.0 * vertical * scale,
  }

  expect reaches(ellipsoid, offset) == (scale < 1.0)
}

test "at other angles, rounding only settles what's within 1e-14 of the longest radius" (
  seed: u32,
) {
  var rng = random.new(seed)
  (major, minor) = (F64(rng.between(100, 1000)), F64(rng.between(1, 100)))
  azimuth = rng.between(-360, 360)
  ellipse = Ellipsoid.ellipse(major, minor, F64(azimuth))
  (sin, cos) = (F64(azimuth).to_radians().sin(), F64(azimuth).to_radians().cos())
  past = each(-1e-14, 1e-14) * major
  expect reaches(ellipse, Point { x: (major + past) * sin, y: (major + past) * cos })
    == (past < 0.0)
  expect reaches(ellipse, Point { x: (minor + past) * cos, y: -(minor + past) * sin })
    == (past < 0.0)
}

test "the quick estimate is never above the distance" (seed: u32) {
  var rng = random.new(seed)
  metric = Metric.new(Ellipsoid { major: 199_999.0, minor: 70_001.0, vertical: 30_011.0 })
  for _ in 0..100 {
    parts = List.filled_by(3, _ => F64(rng.between(-30_000, 30_000)))
    offset = Point { x: parts[0], y: parts[1], z: parts[2] }
    expect metric.lower_bound(offset) <= metric.squared_distance(offset).rounded
  }
}

test "the edge is exactly as far as the end of a radius, however long that is" (seed: u32) {
  var rng = random.new(seed)
  for bits in 1..=54 {
    radius = F64(rng.between(1, 1 << bits))
    metric = Metric.new(Ellipsoid.sphere(radius))
    expect metric.edge == metric.squared_distance(Point { x: radius })
  }
}

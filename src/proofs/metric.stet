// Follows the rounding in a Metric, to show that its edge is the ellipsoid's. Each lemma takes one
// step, since the prover only gets through short formulas. Their errors have to add up to less than
// `leeway`, and the large bounds only say that nothing overflows.

part of metric

// `radius` is that of the sphere which the frame makes of the ellipsoid.
proof fn edge_is_the_ellipsoids(
  ellipsoid: Ellipsoid,
  shape: Ellipsoid,
  radius: F64,
  offset: Point,
) {
  spec is_sphere = ellipsoid.major == ellipsoid.minor == ellipsoid.vertical

  require identical(shape, if is_sphere { Ellipsoid.sphere(ellipsoid.major) } else { ellipsoid })
  require are_moderate(ellipsoid, offset), 1e-9 <= radius <= 1e16
  require is_kept(Frame.with_radius(shape, radius).place(offset), radius)

  claim is_within(ellipsoid, offset)

  if is_sphere {
    holds_for_a_sphere(ellipsoid.major, radius, offset)
  } else {
    (azimuth, dip, roll) = (Turn.by(shape.azimuth), Turn.by(shape.dip), Turn.by(shape.roll))
    holds_when_turned(ellipsoid, radius, offset, azimuth, dip, roll)
  }
}

// This is `Metric.may_reach`, for an offset that has been placed in the frame.
spec fn is_kept(place: Point, radius: F64) -> Bool {
  not (place.squared_length() * (1.0 - 4.0 * F64.epsilon()) > radius * radius)
}

proof fn holds_for_a_sphere(own: F64, radius: F64, offset: Point) {
  require are_moderate(Ellipsoid.sphere(own), offset), 1e-9 <= radius <= 1e16

  spec place = Frame.with_radius(Ellipsoid.sphere(own), radius).place(offset)

  require is_kept(place, radius)

  claim is_in_unit_sphere(offset.x / own, offset.y / own, offset.z / own)

  scales_to_unit_sphere(place, radius)
  unit = divided(place, radius)
  prove is_no_larger(offset.x / own, unit.x)
  prove is_no_larger(offset.y / own, unit.y)
  prove is_no_larger(offset.z / own, unit.z)
  no_larger_stays_inside(divided(offset, own), unit)
}

proof fn holds_when_turned(
  ellipsoid: Ellipsoid,
  radius: F64,
  offset: Point,
  azimuth: Turn,
  dip: Turn,
  roll: Turn,
) {
  require are_moderate(ellipsoid, offset), 1e-9 <= radius <= 1e16

  spec axes = Frame.turned(azimuth, dip, roll)
  spec place = axes.stretched(ellipsoid, radius).place(offset)

  require is_kept(place, radius)

  claim is_within_radii(ellipsoid, along_axes(offset, azimuth, dip, roll), span_of(offset))

  (major, minor, vertical) = along_axes(offset, azimuth, dip, roll)
  span = span_of(offset)
  axes_are_turned(offset, azimuth, dip, roll)
  stretching_cancels(axes.minor, offset, minor, radius, ellipsoid.minor)
  stretching_cancels(axes.major, offset, major, radius, ellipsoid.major)
  stretching_cancels(axes.vertical, offset, vertical, radius, ellipsoid.vertical)
  scales_to_unit_sphere(place, radius)
  unit = divided(place, radius)

  // The frame's x is along the minor axis,
  share_is_no_larger(unit.x, minor, span, ellipsoid.minor)

  // its y along the major one,
  share_is_no_larger(unit.y, major, span, ellipsoid.major)

  // and its z along the vertical one.
  share_is_no_larger(unit.z, vertical, span, ellipsoid.vertical)
  shares = Point {
    x: share_of_radius(minor, span, ellipsoid.minor),
    y: share_of_radius(major, span, ellipsoid.major),
    z: share_of_radius(vertical, span, ellipsoid.vertical),
  }

  no_larger_stays_inside(shares, unit)
}

// True if the axis picks out this part of the offset.
spec fn picks_out(axis: Point, offset: Point, part: F64) -> Bool {
  has_coordinates_within(axis, 2.1)
    and part.abs() <= 1e20
    and (axis.dot(offset) - part).abs() <= 4e-15 * span_of(offset) + 1e-35
}

proof fn axes_are_turned(offset: Point, azimuth: Turn, dip: Turn, roll: Turn) {
  require has_coordinates_within(offset, 1e15)

  spec axes = Frame.turned(azimuth, dip, roll)
  spec parts = along_axes(offset, azimuth, dip, roll)
  claim picks_out(axes.major, offset, parts.0)
  claim picks_out(axes.minor, offset, parts.1)
  claim picks_out(axes.vertical, offset, parts.2)
}

spec fn is_close(a: F64, b: F64, span: F64) -> Bool { (a - b).abs() <= 9e-15 * span + 1e-30 }

// Stretching an axis from its own radius to the frame's, and back, leaves the part about the same.
proof fn stretching_cancels(axis: Point, offset: Point, part: F64, radius: F64, own: F64) {
  require has_coordinates_within(offset, 1e15), picks_out(axis, offset, part)
  require 1e-9 <= radius <= 1e16, is_moderate_radius(own)

  spec stretched = axis.times(radius / own).dot(offset)
  claim stretched.abs() <= 1e45
  claim is_close(stretched / radius * own, part, span_of(offset))

  (restored, span) = (stretched / radius * own, span_of(offset))
  prove (restored - axis.dot(offset)).abs() <= 4e-15 * span + 1e-31
  errors_add_up(restored, axis.dot(offset), part, span)
}

proof fn errors_add_up(a: F64, b: F64, c: F64, span: F64) {
  require a.abs() <= 1e20, b.abs() <= 1e20, c.abs() <= 1e20, 0.0 <= span <= 1e20
  require (a - b).abs() <= 4e-15 * span + 1e-31, (b - c).abs() <= 4e-15 * span + 1e-35
  claim is_close(a, c, span) by {
    cases a - b >= 0.0
    cases b - c >= 0.0
  }
}

spec fn divided(point: Point, divisor: F64) -> Point {
  Point { x: point.x / divisor, y: point.y / divisor, z: point.z / divisor }
}

proof fn scales_to_unit_sphere(place: Point, radius: F64) {
  require has_coordinates_within(place, 1e45), 1e-9 <= radius <= 1e16, is_kept(place, radius)
  claim divided(place, radius).squared_length() <= 1.0 + 3e-15
  claim has_coordinates_within(divided(place, radius), 2.0)

  prove has_coordinates_within(place, 2e16)
  prove divided(place, radius).squared_length() <= 1.0 + 3e-15
}

spec fn is_no_larger(a: F64, b: F64) -> Bool { a.abs() <= b.abs() * (1.0 + 2.7e-15) + 1e-19 }

// Once the leeway is taken off, the claim's share of a radius is no larger than the search's.
proof fn share_is_no_larger(share: F64, part: F64, span: F64, radius: F64) {
  require share.abs() <= 2.0, part.abs() <= 1e20, 0.0 <= span <= 1e20, is_moderate_radius(radius)
  require is_close(share * radius, part, span)
  claim is_no_larger(share_of_radius(part, span, radius), share)

  length = (share * radius).abs()
  leeway_covers_the_gap(share * radius, part, span)
  prove length / radius <= share.abs() * (1.0 + 7e-16) + 1e-29
}

proof fn leeway_covers_the_gap(length: F64, part: F64, span: F64) {
  require length.abs() <= 1e16, part.abs() <= 1e20, 0.0 <= span <= 1e20
  require is_close(length, part, span)
  claim part.abs() - leeway * span <= length.abs() * (1.0 + 7e-16) + 1e-29
}

proof fn no_larger_stays_inside(a: Point, b: Point) {
  require has_coordinates_within(b, 2.0), b.squared_length() <= 1.0 + 3e-15
  require is_no_larger(a.x, b.x), is_no_larger(a.y, b.y), is_no_larger(a.z, b.z)
  claim is_in_unit_sphere(a.x, a.y, a.z)
}

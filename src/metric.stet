// How near a value is to a target, relative to a search's ellipsoid. It's worked out from their
// offset alone, so that rounding can't depend on where the survey lies.

part proofs/metric

import ./geometry { Ellipsoid, Frame, Point, Turn }
import ./numbers { max_exact }
import ./reach {
  along_axes, are_moderate, has_coordinates_within, is_in_unit_sphere, is_moderate_radius,
  is_within, is_within_radii, leeway, share_of_radius, span_of,
}

// If an offset is whole in the frame, these add up to its exact squared length, which can be too
// long for one float. Otherwise the remainder is 0.
pub data SquaredDistance { rounded: F64, remainder: F64 = 0.0 }

pub SquaredDistance is Ordered

// An offset is within the ellipsoid, or on its edge, if its distance is at most `edge`.
pub type Metric { pub readonly frame: Frame, pub readonly edge: SquaredDistance }

pub fn Metric.new(ellipsoid: Ellipsoid) -> Metric {
  claim result.keeps_within(ellipsoid)

  // Turning a sphere would only add rounding.
  is_sphere = ellipsoid.major == ellipsoid.minor == ellipsoid.vertical
  shape = if is_sphere { Ellipsoid.sphere(ellipsoid.major) } else { ellipsoid }

  // Each axis is then stretched by a whole number, so with right angles a whole offset stays whole.
  radius = common_multiple([shape.major, shape.minor, shape.vertical]) else shape.major

  // The square is rounded as a float, which gives the same number, and which a proof can follow.
  remainder = squared_length(Point { x: radius }).remainder
  edge = SquaredDistance { rounded: radius * radius, remainder }
  frame = Frame.with_radius(shape, radius)
  prove every offset: Point {
    if are_moderate(ellipsoid, offset) and is_kept(frame.place(offset), radius) {
      is_within(ellipsoid, offset)
    }
  } by {
    edge_is_the_ellipsoids(ellipsoid, shape, radius, offset)
  }

  Metric { frame, edge }
}

// True if nothing that's outside the ellipsoid can be in reach.
pub spec fn Metric.keeps_within(self, ellipsoid: Ellipsoid) -> Bool {
  every offset: Point {
    if are_moderate(ellipsoid, offset) and @may_reach(offset) { is_within(ellipsoid, offset) }
  }
}

// True unless even the quick estimate puts the offset past the edge.
pub spec fn Metric.may_reach(self, offset: Point) -> Bool {
  not (@lower_bound(offset) > @edge.rounded)
}

// A quick estimate that's never above the `rounded` part of `squared_distance`.
pub inline fn Metric.lower_bound(self, offset: Point) -> F64 {
  @frame.place(offset).squared_length() * (1.0 - 4.0 * F64.epsilon())
}

pub inline fn Metric.squared_distance(self, offset: Point) -> SquaredDistance {
  squared_length(@frame.place(offset))
}

inline fn squared_length(place: Point) -> SquaredDistance {
  rounded = place.squared_length()
  if rounded < max_exact { return SquaredDistance { rounded } }
  exact_squared_length(place) else SquaredDistance { rounded }
}

fn exact_squared_length(place: Point) -> SquaredDistance? {
  (x, y, z) = (try as_whole(place.x), try as_whole(place.y), try as_whole(place.z))
  exact = i128(x) * x + i128(y) * y + i128(z) * z
  rounded = F64(exact)
  SquaredDistance { rounded, remainder: F64(exact - i128(rounded)) }
}

// Returns the least common multiple, if the radii are whole and a float is sure to hold it.
fn common_multiple(radii: [F64]) -> F64? {
  claim if result is some(multiple) and radii.all(radius => radius > 0.0) {
    1.0 <= multiple <= 1e16
  }

  var multiple = 1
  for radius in radii {
    whole = try as_whole(radius)
    multiple = try multiple.checked_mul(whole / multiple.gcd(whole))
  }

  if multiple <= max_exact { F64(multiple) } else { none }
}

fn as_whole(number: F64) -> Int? {
  whole = try number.to_int(-max_exact, max_exact)
  if F64(whole) == number { whole } else { none }
}

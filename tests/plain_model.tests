// Compares whole surfaces with a slow, plain simulation, which calls none of the package's code.

import random
import randomfield {
  Ellipsoid, Field, Measurement, Point, RandomNumbers, Search, Structure, Variogram,
}
import ./helpers { any_numbers }

fn turned(a: F64, b: F64, degrees: F64) -> (F64, F64) {
  (sin, cos) = (degrees.to_radians().sin(), degrees.to_radians().cos())
  (a * cos - b * sin, a * sin + b * cos)
}

// Returns 1 if one point is on the edge of the ellipsoid around the other.
fn reach(ellipsoid: Ellipsoid, a: Point, b: Point) -> F64 {
  (right, ahead) = turned(a.x - b.x, a.y - b.y, ellipsoid.azimuth)
  (major, up) = turned(ahead, a.z - b.z, ellipsoid.dip)
  (minor, vertical) = turned(right, up, ellipsoid.roll)
  (major / ellipsoid.major).hypot(minor / ellipsoid.minor).hypot(vertical / ellipsoid.vertical)
}

const mean = 5.0
const sill = 2.0
const nugget = 0.5

// The structure is exponential.
data Survey {
  readings: List<Measurement>,
  targets: List<Point>,
  range: Ellipsoid,
  search: Search,
  max_per_octant: Int? = none,
}

// Conditions the target's distribution on one neighbor after another.
fn Survey.value_at(self, target: Point, neighbors: [Measurement], normal: F64) -> F64 {
  points = neighbors.map(neighbor => neighbor.at) + [target]
  var means = List.filled(points.size, mean)
  var covariances = points.map(a => points.map(b => {
    if a == b { sill + nugget } else { sill * (-3.0 * reach(@range, a, b)).exp() }
  }))

  for given, neighbor in neighbors {
    row = copy covariances[given]
    surprise = neighbor.value - means[given]
    for i in 0..points.size {
      means[i] += row[i] / row[given] * surprise
      for j in 0..points.size { covariances[i][j] -= row[i] * row[j] / row[given] }
    }
  }

  means[neighbors.size] + covariances[neighbors.size][neighbors.size].sqrt() * normal
}

fn Survey.nearest_in_each_octant(self, target: Point, near: [Measurement]) -> List<Measurement> {
  most = @max_per_octant else return near
  signs = near.map(each => (each.at.x >= target.x, each.at.y >= target.y, each.at.z >= target.z))
  var kept = List<Measurement>()
  for i, each in near {
    if signs[..i].count(nearer => nearer == signs[i]) < most { kept.push(each) }
  }

  kept
}

fn Survey.plain_surface(self, numbers: RandomNumbers) -> List<F64> {
  var known = copy @readings, surface = List.filled(@targets.size, F64.nan())
  for target in numbers.order {
    at = @targets[target]
    if known.first_where(each => each.at == at) is some(earlier) {
      surface[target] = earlier.value
      continue
    }

    near = known
      .filter(each => reach(@search.within, each.at, at) <= 1.0)
      .sorted_by(each => reach(@search.within, each.at, at))
    kept = @nearest_in_each_octant(at, near)
    value = @value_at(at, kept.first_items(@search.max_neighbors), numbers.normals[target])
    surface[target] = value
    known.push(Measurement { at, value })
  }

  surface
}

fn any_ellipsoid(edit rng: random.Rng) -> Ellipsoid {
  radii = List.filled_by(3, _ => 1.0 + 7.0 * rng.float())
  angles = List.filled_by(3, _ => [0.0, 90.0, 720.0 * rng.float() - 360.0][min(rng.below(5), 2)])

  // Equal radii and whole ones each have code of their own.
  (major, minor, vertical) = match rng.below(5) {
    0 => (radii[0], radii[0], radii[0])
    1 => (radii[0], radii[0], radii[2])
    2 => (radii[0].round(), radii[1].round(), radii[2].round())
    else => (radii[0], radii[1], radii[2])
  }

  Ellipsoid { major, minor, vertical, azimuth: angles[0], dip: angles[1], roll: angles[2] }
}

// The points are scattered, so rounding never has an edge or a tie to settle. Some targets repeat,
// and some were measured.
fn any_survey(edit rng: random.Rng) -> Survey {
  points = List.filled_by(60, _ => Point {
    x: 12.0 * rng.float(),
    y: 12.0 * rng.float(),
    z: 5.0 * rng.float(),
  })

  Survey {
    readings: points[..rng.below(8)].map(at => Measurement { at, value: 10.0 * rng.float() }),
    targets: List.filled_by(rng.below(90), _ => points[rng.below(points.size)]),
    range: any_ellipsoid(edit rng),
    search: Search { within: any_ellipsoid(edit rng), max_neighbors: rng.between(1, 10) },
  }
}

test "with a limited search at any angle, the surfaces are the plain simulation's" (seed: u32) {
  var rng = random.new(seed)
  var survey = any_survey(edit rng)
  supplied = List.filled_by(2, _ => any_numbers(survey.targets.size, edit rng))

  structure = Structure { shape: :exponential, sill, range: survey.range }
  variogram = Variogram { structures: [structure], nugget }
  var field = Field.new(survey.readings, survey.targets, :normal(mean), variogram, survey.search)
  if each(false, true) {
    most = rng.between(1, 3)
    survey.max_per_octant = most
    field = field.with_max_per_octant(most)
  }

  surfaces = field.draw_from(supplied).surfaces
  for index, numbers in supplied {
    for target, expected in survey.plain_surface(numbers) {
      expect surfaces[index][target].is_near(expected, 1e-6)
    }
  }
}

import random

// Returns the neighbors of site 0, when all of the other sites are known.
fn neighbors_of_first(points: [Point], search: Search) -> List<Size> {
  finder = Finder.new(points, search)
  var found = List<Neighbor>()
  finder.find(0, finder.schedule(List.filled_by(points.size, site => Int(site == 0))), edit found)
  found.map(neighbor => neighbor.site)
}

fn at(x: F64, y: F64) -> Point { Point { x, y } }

test "a site on the edge is a neighbor, and one just past it isn't" {
  points = [at(100.0, 7.0), at(105.000001, 7.0), at(103.0, 11.0), at(99.0, 7.0)]
  expect neighbors_of_first(points, Search { within: Ellipsoid.sphere(5.0) }) == [3, 2]
}

// This is past the edge by 1e-18 of the radius, which is too rare for a generated test to find.
test "a whole-number offset that's barely past the edge isn't a neighbor" {
  points = [at(0.0, 0.0), at(53_356.0, 231.0), at(53_356.0, 230.0)]
  search = Search { within: Ellipsoid.ellipse(53_358.0, 26_680.0, 90.0) }
  expect neighbors_of_first(points, search) == [2]
}

test "a search reaches farther along its major axis" {
  points = [at(0.0, 0.0), at(0.0, 1.5), at(6.0, 0.0), at(0.0, 3.0), at(11.0, 0.0)]
  expect neighbors_of_first(points, Search { within: Ellipsoid.ellipse(10.0, 2.0, 90.0) }) == [2, 1]
}

test "a tie goes to the lower site" {
  points = [at(0.0, 0.0), at(0.0, 1.0), at(1.0, 0.0), at(-1.0, 0.0), at(0.0, -0.5)]
  search = Search { within: Ellipsoid.sphere(1e50), max_neighbors: 3 }
  expect neighbors_of_first(points, search) == [4, 1, 2]
}

test "a search that could find nothing is refused" {
  expect Finder.new([], Search {
    within: Ellipsoid.sphere(each(0.0, -1.0, F64.nan())),
  }) fails :bad_search

  expect Finder.new([], Search {
    within: Ellipsoid.sphere(1.0),
    max_neighbors: 0,
  }) fails :bad_search
}

test "a limit for an octant that's under 1 is refused" {
  finder = Finder.new([], Search { within: Ellipsoid.sphere(1.0) })
  expect finder.with_max_per_octant(each(0, -1, Int.min_value())) fails :bad_max_per_octant
  expect finder.with_max_per_octant(each(1, Int.max_value())) succeeds
}

// The plain version looks at every known site, and only at its offset from the center.
fn plain_neighbors(
  points: [Point],
  search: Search,
  center: Size,
  known: [Size],
  max_per_octant: Int?,
) -> List<Size> {
  metric = Metric.new(search.within)
  var near = List<(SquaredDistance, Size)>()
  for site in known {
    distance = metric.squared_distance(points[site].minus(points[center]))
    if distance <= metric.edge { near.push((distance, site)) }
  }

  near.sort_by(pair => pair)
  var kept = List<Size>(), seen = Map<(Bool, Bool, Bool), Int>()
  for (_, site) in near {
    (point, origin) = (points[site], points[center])
    edit count =
      seen.get_or_insert((point.x >= origin.x, point.y >= origin.y, point.z >= origin.z), 0)
    count += 1
    if count <= (max_per_octant else count) { kept.push(site) }
  }

  kept.first_items(search.max_neighbors)
}

test "the tree finds what looking at every site finds" (seed: u32, is_grid: Bool, is_round: Bool) {
  var rng = random.new(seed)
  east = [0.0, 500_000.0, -4e15][rng.below(3)]
  points = List.filled_by(rng.below(100), _ => {
    if is_grid {
      Point { x: east + F64(rng.below(10)), y: F64(rng.below(10)) }
    } else {
      Point { x: east + 10.0 * rng.float(), y: 3.0 * rng.normal(), z: rng.normal() }
    }
  })

  radius = F64(rng.between(1, 12))
  tilted = Ellipsoid {
    major: radius,
    minor: 3.0,
    vertical: 1.0,
    azimuth: 360.0 * rng.float(),
    dip: 20.0,
  }

  search = Search {
    within: if is_round { Ellipsoid.sphere(radius) } else { tilted },
    max_neighbors: rng.between(1, 20),
  }

  var order = List<Size>.filled_by(points.size, site => site)
  rng.shuffle(edit order)
  var finder = Finder.new(points, search)
  max_per_octant: Int? = if each(false, true) { rng.between(1, 5) } else { none }
  if max_per_octant is some(most) { finder = finder.with_max_per_octant(most) }

  var turns = List.filled(points.size, 0)
  for step, site in order { turns[site] = step }
  schedule = finder.schedule(turns)

  var found = List<Neighbor>()
  for step, site in order {
    finder.find(site, schedule, edit found)
    expect found.map(neighbor => neighbor.site)
      == plain_neighbors(points, search, site, order[..step], max_per_octant)
  }
}

// Returns the radii along x, y and z. Each odd quarter turn swaps two of the ellipsoid's axes.
fn radii_along_axes(radii: [Int], quarters: [Int]) -> [Int; 3] {
  var major = radii[0], minor = radii[1], vertical = radii[2]
  if quarters[2] % 2 != 0 { swap(edit minor, edit vertical) }
  if quarters[1] % 2 != 0 { swap(edit major, edit vertical) }
  if quarters[0] % 2 != 0 { [major, minor, vertical] } else { [minor, major, vertical] }
}

// This version has no floats. It multiplies out (x / a)^2 + (y / b)^2 + (z / c)^2 <= 1.
fn exact_neighbors(offsets: [[Int; 3]], radii: [Int; 3], max_neighbors: Int) -> List<Size> {
  product = i128(radii[0]) * radii[1] * radii[2]
  var near = List<(i128, Size)>()
  for site, offset in offsets {
    var distance = i128(0)
    for axis, radius in radii {
      part = product / radius * offset[axis]
      distance += part * part
    }

    if site > 0 and distance <= product * product { near.push((distance, site)) }
  }

  near.sort_by(pair => pair)
  near.first_items(max_neighbors).map(pair => pair.1)
}

test "with whole numbers, the search finds what exact arithmetic finds" (seed: u32) {
  var rng = random.new(seed)
  (is_sphere, max_radius) = (each(false, true), each(50, 3000, 200_000))

  // Each radius is a whole number of steps, which puts many sites on the edge, and makes many ties.
  steps = [3, 5, 7, 9][rng.below(4)]
  var radii = List.filled_by(3, _ => steps * rng.between(1, max_radius / steps))
  if is_sphere { radii.fill(radii[0]) }
  quarters = List.filled_by(3, _ => rng.between(-4, 8))
  angles = quarters.map(count => if is_sphere { 360.0 * rng.float() } else { 90.0 * F64(count) })
  along = radii_along_axes(radii, quarters)

  var offsets: List<[Int; 3]> = [[0, 0, 0]]
  for _ in 0..300 {
    var offset = [0; 3]
    for axis, radius in along { offset[axis] = radius / steps * rng.between(-steps, steps) }
    if rng.below(4) == 0 { offset[rng.below(3)] += 1 }
    offsets.push(offset)
  }

  within = Ellipsoid {
    major: F64(radii[0]),
    minor: F64(radii[1]),
    vertical: F64(radii[2]),
    azimuth: angles[0],
    dip: angles[1],
    roll: angles[2],
  }

  center = Point { x: F64(rng.below(1_000_000)), y: 5_400_000.0, z: -0.5 }
  points = offsets.map(([x, y, z]) => center.plus(Point { x: F64(x), y: F64(y), z: F64(z) }))
  for max_neighbors in [rng.between(1, 24), points.size] {
    expect neighbors_of_first(points, Search { within, max_neighbors })
      == exact_neighbors(offsets, along, max_neighbors)
  }
}

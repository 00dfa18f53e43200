import random
import ./geometry { Ellipsoid }

test "each site is in one leaf, and inside every box above it" {
  var rng = random.new(1)
  points = List.filled_by(each(0, 1, 16, 17, 33, 500), _ => Point {
    x: rng.float(),
    y: F64(rng.below(3)),
    z: rng.normal(),
  })

  frame = Frame.new(Ellipsoid.ellipse(3.0, 1.0, each(0.0, 30.0)))
  tree = KdTree.new(points, frame)
  expect tree.entries.size == points.size

  for site, point in points {
    var index = tree.leaf_of_site[site]
    leaf = tree.nodes[index]
    expect leaf.is_leaf()
    expect tree.entries[leaf.start..leaf.end].count(entry => entry.site == site) == 1

    own = Bounds.around(point, frame)
    while index >= root {
      box = tree.nodes[index].bounds
      expect lowest(box.low, own.low) == box.low and highest(box.high, own.high) == box.high
      index /= 2
    }
  }
}

test "a node's extent is the smallest box around its points, whatever the frame" (seed: u32) {
  var rng = random.new(seed)
  points = List.filled_by(rng.below(80), _ => any_point(edit rng))
  tree = KdTree.new(points, Frame.new(Ellipsoid.ellipse(3.0, 1.0, 30.0)))
  for index, extent in tree.extents() {
    entries = tree.entries[tree.nodes[index].start..tree.nodes[index].end]
    for axis in Axis.all {
      coordinates = entries.map(entry => along(axis, entry.point))
      expect along(axis, extent.low) == (coordinates.min() else F64.infinity())
      expect along(axis, extent.high) == (coordinates.max() else -F64.infinity())
    }
  }
}

test "the gap between two points' boxes is no longer than their offset" (seed: u32) {
  var rng = random.new(seed)
  frame = Frame.new(Ellipsoid {
    major: 10.0.powi(rng.between(-50, 50)),
    minor: 3.0,
    vertical: 0.7,
    azimuth: 360.0 * rng.float(),
    dip: F64(15 * rng.below(6)),
  })

  for _ in 0..100 {
    a = any_point(edit rng)
    b = a.plus(any_point(edit rng))
    gap = Bounds.around(a, frame).squared_gap(Bounds.around(b, frame))
    expect gap <= frame.place(b.minus(a)).squared_length()
  }
}

fn any_point(edit rng: random.Rng) -> Point {
  parts = List.filled_by(3, _ => rng.normal() * 10.0.powi(rng.between(-3, 16)))
  Point { x: parts[0], y: parts[1], z: parts[2] }
}

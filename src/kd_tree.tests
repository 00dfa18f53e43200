import random

test "each site is in one leaf, and inside every box above it" {
  var rng = random.new(1)
  places = List.filled_by(each(0, 1, 16, 17, 33, 500), _ => Point {
    x: rng.float(),
    y: F64(rng.below(3)),
    z: rng.normal(),
  })

  tree = KdTree.new(places)
  expect tree.entries.size == places.size

  for site, place in places {
    var index = tree.leaf_of_site[site]
    leaf = tree.nodes[index]
    expect leaf.is_leaf()
    expect tree.entries[leaf.start..leaf.end].count(entry => entry.site == site) == 1
    while index >= root {
      expect tree.nodes[index].squared_gap(place) == 0.0
      index /= 2
    }
  }
}

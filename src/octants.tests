test "each choice of signs has its own octant, and either zero is positive" {
  (x, y, z) = (each(0, 1), each(0, 1), each(0, 1))
  sides = [each(0.0, -0.0, 7.0), each(-5e-324, -7.0)]
  expect octant_of(Point { x: sides[x], y: sides[y], z: sides[z] }) == x + 2 * y + 4 * z
}

test "a box has room just if one of its corners is in an octant that has" {
  spans = [(1.0, 4.0), (4.0, 5.0), (5.0, 5.0), (5.0, 9.0)]
  (x, y, z) = (spans[each(0..4)], spans[each(0..4)], spans[each(0..4)])
  extent = Bounds { low: Point { x: x.0, y: y.0, z: z.0 }, high: Point { x: x.1, y: y.1, z: z.1 } }
  corners = [x.0, x.1].flat_map(a => [y.0, y.1].flat_map(b => [z.0, z.1].map(c => Point {
    x: a,
    y: b,
    z: c,
  })))

  center = Point { x: 5.0, y: 5.0, z: 5.0 }
  for roomy in 0..octant_count {
    var cutoffs = [1.0; octant_count]
    cutoffs[roomy] = 2.0
    expect has_room_in(extent, center, 2.0, cutoffs)
      == corners.any(corner => octant_of(corner.minus(center)) == roomy)
  }
}

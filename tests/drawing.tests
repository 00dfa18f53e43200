// The basics of drawing: what comes back, what a seed repeats, and what is refused.

import random
import randomfield { Field, Measurement, Point, RandomNumbers, Search, Shape, Variogram }
import ./helpers { line, reading, simple, surface_from, within }

fn small_field(targets: [Point]) -> Field {
  Field.new([reading(2.0, 0.1)], targets, :normal(7.0), simple(:spherical, 3.0, 6.0), within(9.0))
}

test "every surface equals the measurements exactly, even with a nugget" {
  variogram = Variogram { ..simple(each(Shape.all), 3.0, 6.0), nugget: each(0.0, 0.7) }
  readings = [reading(2.0, 0.1), reading(4.5, 3.0), reading(7.0, 1e-20)]
  var rng = random.new(1)
  surfaces = Field.new(readings, line(9), :normal(7.0), variogram, within(9.0))
    .draw(5, edit rng, each(1, 2)).surfaces
  expect surfaces.size == 5
  for surface in surfaces {
    expect surface.size == 9 and surface.all(value => value.is_finite())
    expect surface[2] == 0.1 and surface[7] == 1e-20
  }
}

test "a target that's listed twice is drawn once" {
  field = small_field([Point { x: 50.0 }, Point { x: 50.0 }])
  expect surface_from(field, [1, 0], [5.0, 0.0]) == [7.0, 7.0]
}

test "a target with no neighbors is drawn from the whole distribution" {
  variogram = simple(:exponential, 4.0, 100.0)
  field = Field.new([reading(3.0, 99.0)], line(3), :normal(7.0), variogram, within(0.9))
  expect surface_from(field, [2, 0, 1], [1.0, -0.5, 0.0]) == [9.0, 6.0, 7.0]
}

test "a measurement outside the search limits has no effect" {
  search = each(within(2.5), Search { ..within(50.0), max_neighbors: 2 })
  variogram = simple(:spherical, 1.0, 20.0)
  near: List<Measurement> = [reading(1.0, 4.0), reading(2.0, 5.0)]
  without = Field.new(near, line(1), :normal(0.0), variogram, search)
  beyond = Field.new(near + [reading(-3.0, 99.0)], line(1), :normal(0.0), variogram, search)
  reached = Field.new(near + [reading(-3.0, 99.0)], line(1), :normal(0.0), variogram, within(3.0))
  expect surface_from(beyond, [0], [0.3]) == surface_from(without, [0], [0.3])
  expect surface_from(reached, [0], [0.3]) != surface_from(without, [0], [0.3])
}

test "a seed repeats its surfaces, and a later draw gives new ones" {
  field = small_field(line(8))
  var rng = random.new(5), same = random.new(5)
  first = field.draw(3, edit rng).surfaces
  expect field.draw(4, edit same).surfaces[..3] == first
  expect first[0] != first[1]
  expect not field.draw(3, edit rng).surfaces.any(surface => first.has(surface))
}

test "surfaces that share a path still differ, and there are as many as were asked for" {
  var rng = random.new(5)
  count = each(0..8)
  surfaces = small_field(line(8)).draw(count, edit rng, surfaces_per_path: each(3, 100)).surfaces
  expect surfaces.size == count
  expect Set.of(surfaces.map(surface => surface[5].bits())).size == count
}

test "there may be no targets, or no surfaces" {
  var rng = random.new(1)
  expect small_field([]).draw(2, edit rng).surfaces == [[], []]
  expect small_field(line(3)).draw(0, edit rng).surfaces.is_empty()
}

test "random numbers that would skip a target are refused" {
  good = RandomNumbers { order: [0, 1], normals: [0.0, 0.0] }
  expect small_field(line(2))
    .draw_from([good, RandomNumbers { ..good, order: [1, 1] }]) fails :bad_random_numbers(1)
}

test "a field refuses each kind of bad input" {
  variogram = simple(:spherical, 1.0, 5.0)
  conflicting = [reading(9.0, 1.0), reading(9.0, 2.0)]
  expect Field.new(
    conflicting,
    line(2),
    :normal(0.0),
    variogram,
    within(1.0),
  ) fails :conflicting_measurements(0, 1)
  expect Field.new([], [], :normal(F64.nan()), variogram, within(1.0)) fails :bad_mean
  expect Field.new(
    [],
    [],
    :normal(0.0),
    simple(:spherical, 0.0, 5.0),
    within(1.0),
  ) fails :no_variance
  expect Field.new([], [], :normal(0.0), variogram, within(0.0)) fails :bad_search
}

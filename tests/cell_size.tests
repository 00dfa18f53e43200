// Small surveys with a cell size, whose figures are known.

import random
import randomfield { Field, Measurement, NonDetect, Point, RandomNumbers }
import ./helpers { below, reading, share_over, spherical_field, values_by_target }

const far_off = 10_000.0

fn lone_target(readings: [Measurement], non_detects: [NonDetect] = [], x: F64 = far_off) -> Field {
  spherical_field(readings, non_detects, [Point { x }], :like_measurements(0.0, 100.0))
}

const usual_normals = [-0.5, 0.5, 1.0]

// Returns the target's value for each of these normal numbers.
fn drawn(field: Field, normals: [F64] = usual_normals) -> List<F64> {
  supplied = normals.map(normal => RandomNumbers { order: [0], normals: [normal] })
  field.draw_from(supplied, [1, 2, 3]).surfaces.map(surface => surface[0])
}

fn rounded(field: Field, normals: [F64] = usual_normals) -> List<F64> {
  drawn(field, normals).map(value => value.round_to(4))
}

// The last three share a cell of 50.
fn crowded() -> List<Measurement> {
  [
    reading(0.0, 2.0),
    reading(110.0, 6.0),
    reading(210.0, 20.0),
    reading(211.0, 30.0),
    reading(212.0, 40.0),
  ]
}

const with_cells: List<F64> = [3.7025, 18.0621, 30.721]
const without_cells: List<F64> = [6.5976, 29.5731, 37.0672]

test "readings that share a cell count for less, but are still neighbors and still honored" {
  expect rounded(lone_target(crowded()).with_cell_size(50.0)) == with_cells
  expect rounded(lone_target(crowded(), x: 214.0).with_cell_size(50.0))
    == [26.9424, 39.4815, 68.7048]
  expect drawn(lone_target(crowded(), x: 211.0).with_cell_size(50.0)) == [30.0, 30.0, 30.0]
}

test "README.md's example of a cell size prints 649 and 441" {
  var rng = random.new(1)
  field = spherical_field(crowded(), [], [Point { x: 50.0 }], :like_measurements(0.0, 80.0))
  expect field.draw(1000, edit rng).exceedance_counts(10.0) == [649]
  expect field.with_cell_size(100.0).draw(1000, edit rng).exceedance_counts(10.0) == [441]
}

test "cells change nothing if each reading is alone, or if they're all together" {
  field = lone_target(crowded())
  expect rounded(field) == without_cells
  expect drawn(field.with_cell_size(each(1e-50, 0.25, 1e6, 1e50))) == drawn(field)
}

test "a second cell size replaces the first" {
  expect rounded(lone_target(crowded()).with_cell_size(50.0).with_cell_size(0.25)) == without_cells
}

test "cells are cubes" {
  (apart, expected) = each((1.0, with_cells), (110.0, without_cells))
  var readings = crowded()
  readings[3].at = Point { x: 210.0, y: apart }
  readings[4].at = Point { x: 210.0, z: apart }
  expect rounded(lone_target(readings).with_cell_size(50.0)) == expected
}

fn censored(x: F64) -> Field {
  readings = [reading(0.0, 3.0), reading(110.0, 8.0), reading(210.0, 20.0)]
  lone_target(readings, [below(211.0, 1.0), below(310.0, 5.0)], x).with_cell_size(50.0)
}

test "non-detects share cells too, and add their shares below their limits" {
  expect rounded(censored(10_000.0), [-1.0, 0.0, 1.0]) == [0.5553, 3.8333, 13.8461]
}

test "a hidden value follows the cells' histogram below its limit" {
  values = values_by_target(censored(310.0), 20_000)[0]
  expect share_over(values, 1.0).is_near(0.524, 0.015)
  expect share_over(values, 3.0).is_near(0.286, 0.015)
  expect share_over(values, 5.0) == 0.0
}

test "equal measurements pool their shares, whichever was listed first" {
  var readings = crowded()
  readings[2].value = 6.0
  if each(false, true) { readings.reverse() }
  expect rounded(lone_target(readings).with_cell_size(50.0)) == [4.0429, 9.5706, 30.721]
}

test "each location counts once in its cell" {
  field = lone_target(crowded() + [reading(211.0, 30.0)], [below(110.0, 50.0)])
  expect rounded(field.with_cell_size(50.0)) == with_cells
}

test "a cell size is refused if it's out of range, or comes with the normal distribution" {
  bad = each(0.0, -50.0, 1e51, F64.nan(), F64.infinity(), 1e-50.nextafter(0.0))
  expect lone_target(crowded()).with_cell_size(bad) fails :bad_cell_size

  normal = spherical_field(crowded(), [], [Point { x: far_off }], :normal(0.0))
  expect normal.with_cell_size(each(50.0, bad)) fails :cell_size_without_histogram
}

import random

test "a node's index finds its point" {
  origin = Point { x: 10.0, y: 20.0, z: 30.0 }
  grid = Grid { columns: 4, rows: 3, layers: 2, origin, x_step: 2.0, y_step: -5.0, z_step: 0.5 }
  (column, row, layer) = (each(0..4), each(0..3), each(0..2))
  expected = Point { x: F64(10 + 2 * column), y: F64(20 - 5 * row), z: 30.0 + F64(layer) / 2.0 }
  expect grid.points().size == 24
  expect grid.points()[grid.index(column, row, layer)] == expected
}

test "nodes are at the coordinates that a person would write" {
  grid = Grid {
    columns: 4,
    rows: 4,
    origin: Point { x: 0.0, y: 5_432_109.1 },
    x_step: 0.1,
    y_step: 0.1,
  }

  expect grid.points().last() == Point { x: 0.3, y: 5_432_109.4 }
}

test "a step with many digits still gives evenly spaced nodes" {
  grid = Grid { columns: 3000, rows: 1, origin: Point { x: each(0.0, 5000.0) }, x_step: 1.0 / 3.0 }
  for column, point in grid.points() {
    expect point.x.is_near(grid.origin.x + F64(column) / 3.0, 1e-11)
  }
}

test "an impossible grid is refused" {
  side = each(0, -2, 1 << 40)
  expect Grid { columns: side, rows: side }.points() fails :bad_grid_size

  square = Grid { columns: 2, rows: 2 }
  expect Grid { ..square, y_step: 0.0 }.points() fails :bad_grid_placement
  expect Grid { ..square, origin: Point { x: F64.nan() } }.points() fails :bad_grid_placement
}

test "a grid that starts at 0 has decimal nodes, however short or long its step is" {
  (x_step, last) = each((1e-19, 7e-19), (1e23, 7e23))
  expect Grid { columns: 8, rows: 1, x_step }.points()[7].x == last
}

fn written(digits: Int, exponent: Int) -> F64 {
  "{digits}e{exponent}".to_float() else panic("it's a number")
}

test "at every scale, a decimal grid's nodes are the numbers that a person would write" (
  seed: u32,
) {
  var rng = random.new(seed)
  exponent = rng.between(-50, 38)
  start = each(0, rng.between(-999_999, 999_999) * Int(10).pow(rng.below(7)))
  stride = each(1, -1) * rng.between(1, 999_999) * Int(10).pow(rng.below(7))
  origin = Point { x: written(start, exponent) }
  grid = Grid { columns: 50, rows: 1, origin, x_step: written(stride, exponent) }
  for column, point in grid.points() {
    expect point.x == written(start + column * stride, exponent)
  }
}

test "a grid in thirds has nodes at whole numbers" {
  points = Grid { columns: 31, rows: 1, x_step: 1.0 / 3.0 }.points()
  expect points[3].x == 1.0 and points[30].x == 10.0
}

// Dividing one whole number by another rounds only once, so it gives the nearest float.
test "a grid in fractions has its nodes at the nearest floats" (seed: u32) {
  var rng = random.new(seed)

  // The origin may be whole, a decimal, or a fraction such as the middle of a cell.
  parts = each(rng.between(1, 360), 3600)
  origin_parts = each(1, 100, parts, 2 * parts)
  start = rng.between(-9_999_999, 9_999_999) / Int(10).pow(rng.below(8))
  stride = rng.between(1, 1000) * [1, -1][rng.below(2)]

  origin = Point { x: F64(start) / F64(origin_parts) }
  grid = Grid { columns: 50, rows: 1, origin, x_step: F64(stride) / F64(parts) }
  for column, point in grid.points() {
    expect point.x
      == F64(start * parts + column * stride * origin_parts) / F64(origin_parts * parts)
  }
}

test "any grid starts at its origin, and is within rounding of plain floats" (seed: u32) {
  var rng = random.new(seed)
  (origin, step) = (any_number(edit rng), any_number(edit rng))
  points = Grid { columns: 50, rows: 1, origin: Point { x: origin }, x_step: step }.points()
  expect points[0].x == origin
  for column, point in points {
    offset = F64(column) * step
    expect (point.x - (origin + offset)).abs() <= 5e-16 * (origin.abs() + offset.abs())
  }
}

fn any_number(edit rng: random.Rng) -> F64 {
  size = match rng.below(4) {
    0 => F64(rng.between(1, 1 << rng.below(40))) / F64(rng.between(1, 1 << rng.below(40)))
    1 => written(rng.between(1, 999), rng.between(-50, 47))
    2 => 10.0.pow(20.0 * rng.float() - 10.0)
    else => 10.0.pow(98.0 * rng.float() - 49.0)
  }

  [size, -size][rng.below(2)]
}

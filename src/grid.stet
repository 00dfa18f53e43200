// Regular grids of targets.

import ./geometry { Point }
import ./numbers
import ./refusal { Refusal }

// `origin` is the first node. Columns run along x, rows along y and layers along z.
pub data Grid {
  columns: Int,
  rows: Int,
  layers: Int = 1,
  origin: Point = Point { x: 0.0 },
  x_step: F64 = 1.0,
  y_step: F64 = 1.0,
  z_step: F64 = 1.0,
}

// Returns the nodes, with x changing fastest and z slowest.
pub fn Grid.points(self) -> List<Point> fails Refusal {
  if @node_count() is none { fail :bad_grid_size }

  // A step may be negative, as in a raster whose first row is its northernmost.
  has_usable_steps = [@x_step, @y_step, @z_step].all(step => numbers.is_length(step.abs()))
  if not (has_usable_steps and @origin.is_usable()) { fail :bad_grid_placement }

  xs = coordinates(@origin.x, @x_step, @columns)
  ys = coordinates(@origin.y, @y_step, @rows)
  var points = List<Point>()
  for z in coordinates(@origin.z, @z_step, @layers) {
    for y in ys {
      for x in xs { points.push(Point { x, y, z }) }
    }
  }

  points
}

// Returns a node's position in `points`, and so in each surface.
pub fn Grid.index(self, column: Int, row: Int, layer: Int = 0) -> Int {
  require 0 <= column < @columns, 0 <= row < @rows, 0 <= layer < @layers

  (layer * @rows + row) * @columns + column
}

// This is none if a side is empty, or if no list could be that long.
fn Grid.node_count(self) -> Size? {
  if @columns < 1 or @rows < 1 or @layers < 1 { return none }
  per_layer = try @columns.checked_mul(@rows)
  Size.of(try per_layer.checked_mul(@layers))
}

fn coordinates(origin: F64, step: F64, count: Size) -> List<F64> {
  List.filled_by(count, steps => in_decimal(origin, step, steps) else (origin + F64(steps) * step))
}

// Works out `origin + steps * step` as on paper, or returns none if that takes too many digits. In
// floats, 3 * 0.1 isn't 0.3, so that node would miss a measurement that was taken at 0.3.
fn in_decimal(origin: F64, step: F64, steps: Int) -> F64? {
  (origin_digits, origin_exponent) = try origin.decimal_digits()
  (step_digits, step_exponent) = try step.decimal_digits()

  // A zero has no last digit for the step's to line up with.
  exponent = if origin_digits == 0 { step_exponent } else { min(origin_exponent, step_exponent) }
  start = try with_zeros(origin_digits, origin_exponent - exponent)
  stride = try with_zeros(step_digits, step_exponent - exponent)
  F64.from_decimal(try start.checked_add(try stride.checked_mul(steps)), exponent)
}

fn with_zeros(digits: Int, count: Int) -> Int? {
  if digits == 0 { return 0 }
  digits.checked_mul(try Int(10).checked_pow(count))
}

// Regular grids of targets.

import ./geometry { Point }
import ./numbers
import ./refusal { Refusal }

// `origin` is the first node. Columns run along x, rows along y and layers along z.
pub data Grid {
  columns: Int,
  rows: Int,
  layers: Int = 1,
  origin: Point = Point { x: 0.0 },
  x_step: F64 = 1.0,
  y_step: F64 = 1.0,
  z_step: F64 = 1.0,
}

// Returns the nodes, with x changing fastest and z slowest.
pub fn Grid.points(self) -> List<Point> fails Refusal {
  if @node_count() is none { fail :bad_grid_size }

  // A step may be negative, as in a raster whose first row is its northernmost.
  has_usable_steps = [@x_step, @y_step, @z_step].all(step => numbers.is_length(step.abs()))
  if not (has_usable_steps and @origin.is_usable()) { fail :bad_grid_placement }

  xs = coordinates(@origin.x, @x_step, @columns)
  ys = coordinates(@origin.y, @y_step, @rows)
  var points = List<Point>()
  for z in coordinates(@origin.z, @z_step, @layers) {
    for y in ys {
      for x in xs { points.push(Point { x, y, z }) }
    }
  }

  points
}

// Returns a node's position in `points`, and so in each surface.
pub fn Grid.index(self, column: Int, row: Int, layer: Int = 0) -> Int {
  require 0 <= column < @columns, 0 <= row < @rows, 0 <= layer < @layers

  (layer * @rows + row) * @columns + column
}

// This is none if a side is empty, or if no list could be that long.
fn Grid.node_count(self) -> Size? {
  if @columns < 1 or @rows < 1 or @layers < 1 { return none }
  per_layer = try @columns.checked_mul(@rows)
  Size.of(try per_layer.checked_mul(@layers))
}

fn coordinates(origin: F64, step: F64, count: Size) -> List<F64> {
  (written_origin, written_step) = (as_written(origin), as_written(step))
  List.filled_by(count, steps => {
    on_paper(written_origin, written_step, steps) else (origin + F64(steps) * step)
  })
}

// The number that a float was rounded from, which is `digits * 10^exponent / divisor`.
data Written { digits: Int, exponent: Int = 0, divisor: Int = 1 }

// A decimal is short if its digits are no more than this, and a fraction is if the product of its
// two parts is. Less than one float in 100,000 is a short fraction's by chance.
const max_short = 1e11

fn as_written(number: F64) -> Written {
  (digits, exponent) = number.decimal_digits() else panic("an origin or a step is finite")
  decimal = Written { digits, exponent }
  if F64(digits.abs()) <= max_short { decimal } else { as_short_fraction(number) else decimal }
}

// Tries each convergent of the number's continued fraction in turn.
fn as_short_fraction(number: F64) -> Written? {
  var rest = number.abs()
  var top = rest.floor(), bottom = 1.0, last_top = 1.0, last_bottom = 0.0
  while top * bottom <= max_short {
    if top / bottom == number.abs() {
      return Written { digits: whole(top.copysign(number)), divisor: whole(bottom) }
    }

    rest = 1.0 / (rest - rest.floor())
    (top, last_top) = (rest.floor() * top + last_top, top)
    (bottom, last_bottom) = (rest.floor() * bottom + last_bottom, bottom)
  }

  none
}

fn whole(part: F64) -> Int {
  part.to_int() else panic("a short fraction's parts fit in an Int")
}

// Works out `origin + steps * step` exactly, or returns none if that takes too many digits. In
// floats, 3 * 0.1 isn't 0.3, so that node would miss a measurement that was taken at 0.3.
fn on_paper(origin: Written, step: Written, steps: Int) -> F64? {
  // A zero has no last digit for the step's to line up with.
  exponent = if origin.digits == 0 { step.exponent } else { min(origin.exponent, step.exponent) }
  start = try (try with_zeros(origin.digits, origin.exponent - exponent)).checked_mul(step.divisor)
  stride = try (try with_zeros(step.digits, step.exponent - exponent)).checked_mul(origin.divisor)
  Written {
    digits: try start.checked_add(try stride.checked_mul(steps)),
    exponent,
    divisor: try origin.divisor.checked_mul(step.divisor),
  }.nearest_float()
}

// A division rounds only once, so long as floats hold both of its parts exactly.
fn Written.nearest_float(self) -> F64? {
  if @divisor == 1 { return F64.from_decimal(@digits, @exponent) }

  bottom = try with_zeros(@divisor, -@exponent)
  is_exact = -numbers.max_exact <= @digits <= numbers.max_exact and bottom <= numbers.max_exact
  if is_exact { F64(@digits) / F64(bottom) } else { none }
}

fn with_zeros(digits: Int, count: Int) -> Int? {
  if digits == 0 { return 0 }
  digits.checked_mul(try Int(10).checked_pow(count))
}

// Small surveys with non-detects, whose figures are known.

import randomfield { Field, NonDetect, Point, RandomNumbers }
import ./helpers {
  below, deviation_of, mean_of, on_x_axis, reading, share_over, spherical_field, values_by_target,
}

const count = 20_000

fn has_mean(values: [F64], mean: F64) -> Bool { mean_of(values).is_near(mean, 0.03) }

fn has_share_over(values: [F64], threshold: F64, share: F64) -> Bool {
  share_over(values, threshold).is_near(share, 0.015)
}

test "a non-detect lowers the values around it, and the lower of two limits stands" {
  non_detects: List<NonDetect> = each([below(0.0, 0.0)], [below(0.0, 5.0), below(0.0, 0.0)])
  at = values_by_target(spherical_field([], non_detects, on_x_axis([0.0, 2.0, 50.0])), count)
  expect has_mean(at[0], -0.798) and has_mean(at[1], -0.562) and has_mean(at[2], 0.0)
  expect deviation_of(at[0]).is_near(0.603, 0.03)
  expect share_over(at[0], 0.0) == 0.0
  expect has_share_over(at[1], 0.0, 0.251) and has_share_over(at[2], 0.0, 0.5)
}

test "a non-detect counts even if no target lies there" {
  at = values_by_target(spherical_field([], [below(0.0, 0.0)], on_x_axis([2.0])), count)
  expect has_mean(at[0], -0.562) and has_share_over(at[0], 0.0, 0.251)
}

fn two_limits(shift: F64, is_reversed: Bool) -> Field {
  var non_detects = [below(shift, 1.0), below(shift + 1.0, -0.5)]
  if is_reversed { non_detects.reverse() }
  spherical_field([reading(shift + 4.0, 1.5)], non_detects, on_x_axis([
    shift,
    shift + 1.0,
    shift + 2.0,
  ]))
}

test "hidden values follow all of the readings together, whichever was listed first" {
  at = values_by_target(two_limits(0.0, each(false, true)), count, each(1, 25))
  expect has_mean(at[0], -0.858) and has_mean(at[1], -0.847) and has_mean(at[2], -0.069)
  expect deviation_of(at[0]).is_near(0.589, 0.03)

  // This is the correlation between one surface and the next.
  (mean, deviation) = (mean_of(at[0]), deviation_of(at[0]))
  products = List.filled_by(count - 1, i => (at[0][i] - mean) * (at[0][i + 1] - mean))
  expect (mean_of(products) / deviation.powi(2)).abs() < 0.03
}

test "moving the survey leaves its surfaces the same" {
  expect values_by_target(two_limits(500_000.0, false), count, 25)
    == values_by_target(two_limits(0.0, false), count, 25)
}

fn skewed(further: [NonDetect], x: F64) -> Field {
  readings = [reading(0.0, 3.0), reading(100.0, 8.0), reading(200.0, 20.0)]
  non_detects = [below(300.0, 1.0), below(400.0, 5.0)] + further
  spherical_field(readings, non_detects, on_x_axis([x]), :like_measurements(0.0, 100.0))
}

test "far from the readings, values follow the histogram" {
  supplied = [-1.0, 0.0, 1.0].map(normal => RandomNumbers { order: [0], normals: [normal] })

  // A non-detect that doesn't stand has no share.
  further: List<NonDetect> = each([], [below(400.0, 100.0), below(0.0, 3.0), below(300.0, 1.0)])
  surfaces = skewed(further, 1000.0).draw_from(supplied, [1, 2, 3]).surfaces
  expect surfaces.map(surface => surface[0].round_to(4)) == [0.4455, 3.6897, 16.4807]
}

test "a hidden value follows the histogram below its limit" {
  values = values_by_target(skewed([], 400.0), count)[0]
  expect has_share_over(values, 1.0, 0.386) and has_share_over(values, 3.0, 0.211)
  expect share_over(values, 5.0) == 0.0
}

// Has 79 non-detects with a limit of 5, `hot_count` measurements over that, and one more at -50.
fn mostly_non_detects(hot_count: Size, one_more: F64, target: Point) -> Field {
  hot = List.filled_by(hot_count, i => reading(50.0 * F64(i), 10.0 + 4.0 * F64(i)))
  spherical_field(
    hot + [reading(-50.0, one_more)],
    List.filled_by(79, i => NonDetect { at: Point { x: 50.0 * F64(i), y: 50.0 }, limit: 5.0 }),
    [target],
    :like_measurements(0.0, 100.0),
  )
}

// With no non-detect in reach, a lone target's value rises with its normal number alone. Finding
// where it passes the threshold is quicker and more exact than settling thousands of surfaces.
fn odds_over(field: Field, threshold: F64) -> F64 {
  var low = -5.0, high = 5.0
  for _ in 0..20 {
    middle = (low + high) / 2.0
    ensemble = field.draw_from([RandomNumbers { order: [0], normals: [middle] }], [1])
    if ensemble.surfaces[0][0] > threshold { high = middle } else { low = middle }
  }

  (high / 2.0.sqrt()).erfc() / 2.0
}

const far_off = Point { x: 0.0, y: 1000.0 }

test "a measurement just below a limit gives about the odds that one at the limit does" {
  (value, over_ten) = each((4.99, 0.375), (5.0, 0.381))
  expect odds_over(mostly_non_detects(20, value, far_off), 5.0).round_to(3) == 0.205
  expect odds_over(mostly_non_detects(20, value, far_off), 7.0).round_to(3) == 0.201
  expect odds_over(mostly_non_detects(20, value, Point { x: -49.0 }), 10.0).round_to(3) == over_ten
}

test "if every reading is below a limit, values are seldom over it" {
  expect 0.004 <= odds_over(mostly_non_detects(0, 4.99, far_off), 5.0) <= 0.009
}

test "a limit can be minute beside the measurements" {
  field = spherical_field(
    [reading(0.0, 1e49)],
    [below(100.0, 1e-300)],
    on_x_axis([10_000.0]),
    :like_measurements(0.0, 1e50),
  )
  supplied = [-1.0, 0.0, 1.0].map(normal => RandomNumbers { order: [0], normals: [normal] })
  expect 0.0 <= field.draw_from(supplied, [1, 2, 3]).surfaces[0][0] <= 1e-300
}

test "a histogram needs a measurement, and bounds that hold every limit" {
  outside = below(each(500.0, 400.0, 0.0), 101.0)
  expect skewed([outside], 0.0) fails :limit_out_of_bounds(2)
  expect skewed([below(500.0, 0.0)], 0.0) fails :limit_out_of_bounds(2)

  non_detects = [below(0.0, 5.0)]
  expect spherical_field([], non_detects, [], :like_measurements(0.0, 9.0)) fails :no_measurements
}

test "a measurement above a limit is refused, and one at the limit stands" {
  (limits, targets) = ([below(0.0, 5.0)], on_x_axis([0.0]))
  expect spherical_field([reading(0.0, 6.0)], limits, targets) fails :measurement_above_limit(0, 0)
  expect spherical_field([], [below(0.0, F64.nan())], targets) fails :bad_non_detect(0)

  field = spherical_field([reading(0.0, 5.0)], limits, targets)
  expect values_by_target(field, count)[0].all(value => value == 5.0)
}

test "a limit far out in the tail is honored" {
  at = values_by_target(spherical_field([], [below(0.0, -40.0)], on_x_axis([0.0, 2.0])), count)
  expect at[0].all(value => -41.0 <= value <= -40.0)
  expect has_mean(at[1], -28.18)
}

test "a caller's own numbers need a seed for each surface, which alone settles its hidden values" {
  field = two_limits(0.0, false)
  first = RandomNumbers { order: [0, 1, 2], normals: [0.0, 0.0, 0.0] }
  second = RandomNumbers { order: [2, 1, 0], normals: [9.0, 9.0, 1.0] }
  expect field.draw_from([first]) fails :bad_random_numbers(0)
  expect field.draw_from([first, second], [7]) fails :bad_random_numbers(1)

  surfaces = field.draw_from([first, second, first], [7, 7, 8]).surfaces
  expect surfaces[0][..2] == surfaces[1][..2] and surfaces[0][0] != surfaces[2][0]
  expect field.draw_from([first], [8]).surfaces[0] == surfaces[2]
}

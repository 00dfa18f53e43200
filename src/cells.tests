import random
import ./grid { Grid }

fn on_a_line(xs: [F64], cell_size: F64) -> List<F64> {
  starting_shares(xs.map(x => Point { x }), cell_size)
}

// These are the shares of three locations, of which the last two are in one cell.
const last_two_together: List<F64> = [1.5, 0.75, 0.75]
const all_alike: List<F64> = [1.0, 1.0, 1.0]

test "each cell has the same share, and splits it among its locations" {
  expect on_a_line([0.0, 210.0, 211.0], 50.0) == last_two_together
  expect on_a_line([0.0, 210.0, 211.0], each(0.25, 1e6)) == all_alike
}

test "cells start a quarter of one before the lowest reading, and a face is the higher cell's" {
  expect on_a_line([-3.0, 0.0, 4.0.nextafter(0.0)], 4.0) == last_two_together
  expect on_a_line([-3.0, -0.0, 4.0], 4.0) == all_alike
  expect on_a_line([-3.0, -5e-324, 0.0], 4.0) == [0.75, 0.75, 1.5]
}

test "a far-off reading or an extreme size doesn't merge cells, or split one" {
  expect on_a_line([-1e50, 0.0, 110.0], 50.0) == all_alike
  expect on_a_line([-1e50, 0.0, 1.0], 64.0) == last_two_together
  expect on_a_line([-1e50, 1e50, 1e50.nextafter(0.0)], 1e-50) == all_alike
  expect on_a_line([-1e50, 0.0, 5e-324], each(1e-50, 1e50)) == last_two_together
}

test "a grid of samples has equal shares in cells of one or two spacings, even in decimals" {
  (start, step) = (each(0.0, -0.7, 500_000.3), each(0.1, 0.3, 1.0 / 3.0, 25.0))
  grid = Grid { columns: 8, rows: 8, origin: Point { x: start }, x_step: step, y_step: step }
  expect starting_shares(grid.points(), step * each(1.0, 2.0)).all(share => share == 1.0)
}

test "the shares are what counting in whole numbers gives, wherever the survey lies" (seed: u32) {
  var rng = random.new(seed)
  (size, shift) = (rng.between(1, 9), rng.between(-1_000_000, 1_000_000))
  spots = List.filled_by(rng.between(1, 40), _ => List.filled_by(3, _ => rng.between(-6, 6)))
  cells = spots.map(spot => List.filled_by(3, axis => {
    lowest = spots.map(other => other[axis]).min() else panic("there's a spot")
    (4 * (spot[axis] - lowest) + size) / (4 * size)
  }))

  points =
    spots.map(spot => Point { x: F64(spot[0] + shift), y: F64(spot[1] - shift), z: F64(spot[2]) })

  for i, share in starting_shares(points, F64(size)) {
    expected = 1.0 / F64(Set.of(cells).size) / F64(cells.count(cell => cell == cells[i]))
    expect (share / F64(spots.size)).is_near(expected, 1e-15)
  }
}

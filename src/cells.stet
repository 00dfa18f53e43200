// Divides space into cubes, so that readings that crowd into one can count for less.

import big { Integer }
import ./geometry { Point }
import ./numbers

// Returns the share that each location starts with, in units of the average share. Each cell that
// has a location gets the same, and splits it equally.
pub fn starting_shares(locations: [Point], cell_size: F64) -> List<F64> {
  require numbers.is_length(cell_size)
  claim result.size == locations.size

  columns = cells_along(locations.map(at => at.x), cell_size)
  rows = cells_along(locations.map(at => at.y), cell_size)
  layers = cells_along(locations.map(at => at.z), cell_size)
  var members = Map<(Integer, Integer, Integer), List<Size>>()
  for i in 0..locations.size {
    members.get_or_insert((columns[i], rows[i], layers[i]), []).push(i)
  }

  var shares = List.filled(locations.size, 0.0)
  for _, cell in members {
    for i in cell {
      shares[i] = F64(locations.size) / (F64(members.size) * F64(cell.size))
    }
  }

  shares
}

// Returns the number of each coordinate's cell. Cells are laid from the lowest coordinate, so that
// they move with a survey. They start a quarter of a cell before it, so that a grid of samples
// doesn't lie on the faces of cells that are one or two spacings wide.
fn cells_along(coordinates: [F64], cell_size: F64) -> List<Integer> {
  lowest = coordinates.min() else return []
  (start, width) = (exactly(lowest).sub(exactly(cell_size / 4.0)), exactly(cell_size))
  coordinates.map(coordinate => {
    division = exactly(coordinate).sub(start).div_rem_floor(width) else panic("a cell has a size")
    division.quotient
  })
}

// Returns the number times 2^1126, which is whole for every float. In floats, the offsets from one
// far-off reading would be rounded, and could put readings that are cells apart into one.
fn exactly(number: F64) -> Integer {
  (fraction, exponent) = number.frexp()
  digits = Integer.from_float(fraction.ldexp(53)) else panic("coordinates and sizes are finite")
  digits.shl(exponent + 1073)
}

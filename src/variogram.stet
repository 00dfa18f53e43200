// The model of how similarity fades with distance and direction.

import ./geometry { Ellipsoid }
import ./numbers
import ./refusal { Refusal }

// How the correlation falls. From the roughest surfaces to the smoothest, they are:
pub type Shape =
  | exponential  // It's down to 5% at the range.
  | spherical    // It reaches 0 at the range.
  | gaussian     // It's down to 5% at the range.

// `reach` is a distance divided by the range.
internal inline fn Shape.correlation(self, reach: F64) -> F64 {
  match self {
    :exponential => (-3.0 * reach).exp()
    :spherical => if reach < 1.0 { 1.0 - reach * (1.5 - 0.5 * reach * reach) } else { 0.0 }
    :gaussian => (-3.0 * reach * reach).exp()
  }
}

// One scale of variation. `sill` is the variance that it adds.
pub data Structure { shape: Shape, sill: F64, range: Ellipsoid }

// `nugget` is the variance that even the closest two locations don't share.
pub data Variogram { structures: List<Structure>, nugget: F64 = 0.0 }

// Returns the variance of a value that has no neighbors.
pub fn Variogram.variance(self) -> F64 {
  var total = @nugget
  for structure in @structures { total += structure.sill }
  total
}

internal spec fn Variogram.is_valid(self) -> Bool {
  is_variance(@nugget)
    and every structure in @structures {
      is_variance(structure.sill) and structure.range.is_usable()
    }
    and @variance() != 0.0
}

internal fn Variogram.validate(self) fails Refusal {
  claim succeeds == @is_valid()

  if not is_variance(@nugget) { fail :bad_nugget }
  for index, structure in @structures {
    if not (is_variance(structure.sill) and structure.range.is_usable()) {
      fail :bad_structure(index)
    }
  }

  if @variance() == 0.0 { fail :no_variance }
}

fn is_variance(number: F64) -> Bool { number >= 0.0 and numbers.is_usable(number) }

// Simple kriging: fits the normal distribution of a score to its neighbors' scores. A score is a
// value on the scale where the whole field has mean 0 and variance 1.

import ./geometry { Frame, Point, squared_distance }
import ./variogram { Shape, Variogram }

// This share of a structure's sill is treated as nugget. The smaller one is far above the rounding
// errors, so the equations can be solved even if two locations nearly coincide. A gaussian shape
// needs more, or clustered targets give it spikes of dozens of standard deviations.
table min_nugget_share(shape: Shape) -> F64 {
  :exponential or :spherical => 1e-9
  :gaussian                  => 1e-4
}

// A structure, with its sill as a share of the whole variance.
type Term { shape: Shape, share: F64, frame: Frame, range: F64 }

// After `fit`, the mean is the sum of each weight times its neighbor's score, and `spread` is the
// standard deviation. The other lists are scratch space, which is kept from one fit to the next.
pub type Kriging {
  pub readonly weights: List<F64> = [],
  pub readonly spread: F64 = 1.0,
  terms: List<Term>,
  placed: List<Point> = [],
  matrix: List<F64> = [],
}

pub fn Kriging.new(variogram: Variogram) -> Kriging {
  variance = variogram.variance()
  Kriging {
    terms: variogram.structures.map(structure => Term {
      shape: structure.shape,
      share: structure.sill / variance * (1.0 - min_nugget_share(structure.shape)),
      frame: Frame.new(structure.range),
      range: structure.range.major,
    }),
  }
}

// `offsets` says where each neighbor is, relative to the target.
pub fn Kriging.fit(edit self, offsets: [Point]) {
  // With the target last, the Cholesky factor's last column has both the spread and the right-hand
  // side of the weights' equations.
  size = offsets.size + 1
  @correlate(offsets)
  factor(edit @matrix, size)
  @spread = @matrix[size * size - 1]

  @weights.clear()
  @weights.grow_to(offsets.size, 0.0)
  for i in reverse 0..offsets.size {
    row = @matrix.chunk(i, size)
    var rest = row[offsets.size]
    for j in i + 1..offsets.size { rest -= row[j] * @weights[j] }
    @weights[i] = rest / row[i]
  }
}

// Fills the upper triangle with the correlations among the neighbors and the target.
fn Kriging.correlate(edit self, offsets: [Point]) {
  size = offsets.size + 1
  @matrix.clear()
  @matrix.grow_to(size * size, 0.0)
  for term in @terms {
    @placed.clear()
    for offset in offsets { @placed.push(term.frame.place(offset)) }
    @placed.push(Point { x: 0.0 })

    for i in 0..size {
      for j in i + 1..size {
        reach = squared_distance(@placed[i], @placed[j]).sqrt() / term.range
        @matrix[i * size + j] += term.share * term.shape.correlation(reach)
      }
    }
  }

  // No two sites are at the same location, so this is the only place where the nugget counts.
  for i in 0..size { @matrix[i * size + i] = 1.0 }
}

// Replaces the upper triangle with its Cholesky factor.
fn factor(edit matrix: [F64], size: Size) {
  for i in 0..size {
    for j in i..size {
      var rest = matrix[i * size + j]
      for above in 0..i { rest -= matrix[above * size + i] * matrix[above * size + j] }
      matrix[i * size + j] = if j == i { rest.sqrt() } else { rest / matrix[i * size + i] }
    }
  }
}

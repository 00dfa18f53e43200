// Simple kriging: fits the normal distribution of a score to its neighbors' scores. A score is a
// value on the scale where the whole field has mean 0 and variance 1.

import ./geometry { Frame, Point, squared_distance }
import ./variogram { Shape, Variogram }

// This share of a structure's sill is treated as nugget. The smaller one is far above the rounding
// errors, so the equations can be solved even if two locations nearly coincide. A gaussian shape
// needs more, or clustered targets give it spikes of dozens of standard deviations.
table min_nugget_share(shape: Shape) -> F64 {
  :exponential or :spherical => 1e-9
  :gaussian                  => 1e-4
}

// A structure, with its sill as a share of the whole variance.
type Term { shape: Shape, share: F64, frame: Frame, inverse_range: F64 }

// A row of the matrix is worked on in blocks, each of which fills two vector registers.
const lanes = 8

type Block = [F64; lanes]
type PointBlock { x: Block = [0.0; lanes], y: Block = [0.0; lanes], z: Block = [0.0; lanes] }

// After `fit`, the mean is the sum of each weight times its neighbor's score, and `spread` is the
// standard deviation. The other lists are scratch space, which is kept from one fit to the next.
pub type Kriging {
  pub readonly weights: List<F64> = [],
  pub readonly spread: F64 = 1.0,
  terms: List<Term>,
  placed: List<PointBlock> = [],
  matrix: List<F64> = [],
}

pub fn Kriging.new(variogram: Variogram) -> Kriging {
  variance = variogram.variance()
  Kriging {
    terms: variogram.structures.map(structure => Term {
      shape: structure.shape,
      share: structure.sill / variance * (1.0 - min_nugget_share(structure.shape)),
      frame: Frame.new(structure.range),
      inverse_range: 1.0 / structure.range.major,
    }),
  }
}

// `offsets` says where each neighbor is, relative to the target.
pub fn Kriging.fit(edit self, offsets: [Point]) {
  // With the target last, the Cholesky factor's last column has both the spread and the right-hand
  // side of the weights' equations.
  size = offsets.size + 1
  width = size.round_up(lanes)
  @matrix.clear()
  @matrix.grow_to(size * width, 0.0)
  for term in @terms {
    place(offsets, term.frame, edit @placed)
    add_correlations(term, @placed, size, edit @matrix)
  }

  // No two sites are at the same location, so this is the only place where the nugget counts.
  for i in 0..size { @matrix[i * width + i] = 1.0 }

  factor(size, width, edit @matrix)
  @spread = @matrix[offsets.size * width + offsets.size]
  @weights.clear()
  @weights.grow_to(offsets.size, 0.0)
  back_substitute(@matrix, width, edit @weights)
}

// The lanes after the last offset stay at the origin, which is where the target is.
fn place(offsets: [Point], frame: Frame, edit blocks: List<PointBlock>) {
  blocks.clear()
  blocks.grow_to(offsets.size / lanes + 1, PointBlock {})
  for i, offset in offsets {
    point = frame.place(offset)
    edit block = blocks[i / lanes]
    block.x[i % lanes] = point.x
    block.y[i % lanes] = point.y
    block.z[i % lanes] = point.z
  }
}

inline fn PointBlock.point(self, lane: Int) -> Point {
  Point { x: @x[lane], y: @y[lane], z: @z[lane] }
}

// Adds a term to the upper triangle. A block may spill past it, into cells that no result uses.
simd fn add_correlations(term: Term, placed: [PointBlock], size: Size, edit matrix: [F64]) {
  for i in 0..size {
    from = placed[i / lanes].point(i % lanes)
    for block in i / lanes..placed.size {
      others = placed[block]
      var reach: Block = [0.0; lanes]
      for k in 0..lanes {
        reach[k] = squared_distance(from, others.point(k)).sqrt() * term.inverse_range
      }

      // With the match outside, each shape gets a loop of its own that can be vectorized.
      correlations = match term.shape {
        :exponential => correlations_at(:exponential, reach)
        :spherical => correlations_at(:spherical, reach)
        :gaussian => correlations_at(:gaussian, reach)
      }

      edit cells = matrix.chunk(i * placed.size + block, lanes)
      for k in 0..lanes { cells[k] += term.share * correlations[k] }
    }
  }
}

inline fn correlations_at(shape: Shape, reach: Block) -> Block {
  var correlations: Block = [0.0; lanes]
  for k in 0..lanes { correlations[k] = shape.correlation(reach[k]) }
  correlations
}

// Replaces the upper triangle with its Cholesky factor.
simd fn factor(size: Size, width: Size, edit matrix: [F64]) {
  for i in 0..size {
    var inverse_pivot = 0.0
    for start in i - i % lanes..width by lanes {
      var rest: Block = [0.0; lanes]
      rest.copy_from(matrix[i * width + start..][..lanes])
      for above in 0..i {
        row = matrix.chunk(above, width)
        (multiple, cells) = (row[i], row[start..][..lanes])
        for k in 0..lanes { rest[k] -= multiple * cells[k] }
      }

      edit cells = matrix[i * width + start..][..lanes]
      cells.copy_from(rest)
      if start <= i { inverse_pivot = 1.0 / cells[i - start].sqrt() }
      for k in 0..lanes { cells[k] = rest[k] * inverse_pivot }
    }
  }
}

fn back_substitute(factored: [F64], width: Size, edit weights: [F64]) {
  for i in reverse 0..weights.size {
    row = factored.chunk(i, width)
    var rest = row[weights.size]
    for j in reverse i + 1..weights.size { rest -= row[j] * weights[j] }
    weights[i] = rest / row[i]
  }
}

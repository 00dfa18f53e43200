// Draws plausible surfaces that pass through known measurements, by sequential Gaussian simulation.
// Start with `Field.new` or `Field.with_non_detects`, and then call `draw`. If samples are
// crowded, call `with_cell_size` and `with_max_per_octant` in between.

pub module

import ./src/distribution
import ./src/ensemble
import ./src/field
import ./src/geometry
import ./src/grid
import ./src/neighbors
import ./src/path
import ./src/refusal
import ./src/sites
import ./src/variogram

// Where things are, and what was measured.
pub type Point = geometry.Point
pub type Grid = grid.Grid
pub type Measurement = sites.Measurement
pub type NonDetect = sites.NonDetect

// The model.
pub type Distribution = distribution.Distribution
pub type Variogram = variogram.Variogram
pub type Structure = variogram.Structure
pub type Shape = variogram.Shape
pub type Ellipsoid = geometry.Ellipsoid
pub type Search = neighbors.Search

// Drawing surfaces.
pub type Field = field.Field
pub type RandomNumbers = path.RandomNumbers
pub type Ensemble = ensemble.Ensemble
pub type Refusal = refusal.Refusal
pub type NonDetectRefusal = refusal.NonDetectRefusal
pub type CellSizeRefusal = refusal.CellSizeRefusal
pub type OctantRefusal = refusal.OctantRefusal

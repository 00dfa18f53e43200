// Draws plausible surfaces that pass through known measurements, by sequential Gaussian simulation.

pub module

import ./src/geometry
import ./src/neighbors
import ./src/refusal
import ./src/sites
import ./src/variogram

pub type Point = geometry.Point
pub type Measurement = sites.Measurement
pub type Ellipsoid = geometry.Ellipsoid
pub type Shape = variogram.Shape
pub type Structure = variogram.Structure
pub type Variogram = variogram.Variogram
pub type Search = neighbors.Search
pub type Refusal = refusal.Refusal

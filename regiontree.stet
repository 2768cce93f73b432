// Quadtrees and octrees that hold a value for every cell of a huge grid. Uniform blocks always
// collapse, so equal contents make equal trees.

pub module

import ./geometry

pub const max_depth = geometry.max_depth

pub type Depth = geometry.Depth
pub type Point<n> = geometry.Point<n>
pub type Region<n> = geometry.Region<n>
pub type Cube<n> = geometry.Cube<n>

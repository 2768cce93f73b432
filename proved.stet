// A generic function is proved for the types, sizes and functions that it's called with, so this
// file calls each of them. The package's users can't import it.

import ./regiontree { Depth, Grid, Point, Region }

fn same_number(a: Int, b: Int) -> Bool { a == b }

fn use_grid<n>(depth: Depth, region: Region<n>, value: Int) -> Bool {
  var grid = Grid<Int, n>.new(depth, 0)
  grid.fill(region, value, same_number)
  grid.set(region.high, value, same_number)
  grid.get(region.low) is none
}

pub fn use_quadtree(depth: Depth, region: Region<2>, value: Int) -> Bool {
  use_grid(depth, region, value)
}

pub fn use_octree(depth: Depth, region: Region<3>, value: Int) -> Bool {
  use_grid(depth, region, value)
}

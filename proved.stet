// A generic function is proved for the types, sizes and functions that it's called with, so this
// file calls each of them. The package's users can't import it.

import ./regiontree { Depth, Grid, Point, Ray, Region }

fn same_number(a: Int, b: Int) -> Bool { a == b }

fn use_grid<n>(depth: Depth, region: Region<n>, value: Int) -> Bool {
  var grid = Grid<Int, n>.new(depth, 0)
  grid.fill(region, value, same_number)
  grid.set(region.high, value, same_number)
  halved = grid.map(number => number / 2, same_number)

  // With a symmetric function, the proof would miss a swap of the two grids.
  difference = grid.combine(halved, (a, b) => a -% b, same_number)
  grid.get(region.low) is none and grid.equals(difference, same_number)
}

pub fn use_quadtree(depth: Depth, region: Region<2>, value: Int) -> Bool {
  use_grid(depth, region, value)
}

pub fn use_octree(depth: Depth, region: Region<3>, value: Int) -> Bool {
  use_grid(depth, region, value)
}

pub fn cast_in_quadtree(grid: Grid<Int, 2>, ray: Ray<2>) -> Point<2>? {
  grid.cast(ray).first()?.first_cell()
}

pub fn cast_in_octree(grid: Grid<Int, 3>, ray: Ray<3>) -> Point<3>? {
  grid.cast(ray).first()?.first_cell()
}

// Each edit claims to keep a grid collapsed, and this is where that starts.
pub proof fn new_grids_are_collapsed(depth: Depth, value: Int) {
  claim Grid<Int, 2>.new(depth, value).is_collapsed(same_number)
  claim Grid<Int, 3>.new(depth, value).is_collapsed(same_number)
}

pub proof fn equal_quadtrees_are_identical(a: Grid<Int, 2>, b: Grid<Int, 2>) {
  require a.is_collapsed(same_number), b.is_collapsed(same_number), a.depth == b.depth
  require every point: Point<2> {
    if a.bounds().has(point) { a.cell(point) == b.cell(point) }
  }

  claim identical(a, b)

  regiontree.equal_grids_are_identical(a, b, same_number)
}

pub proof fn equal_octrees_are_identical(a: Grid<Int, 3>, b: Grid<Int, 3>) {
  require a.is_collapsed(same_number), b.is_collapsed(same_number), a.depth == b.depth
  require every point: Point<3> {
    if a.bounds().has(point) { a.cell(point) == b.cell(point) }
  }

  claim identical(a, b)

  regiontree.equal_grids_are_identical(a, b, same_number)
}

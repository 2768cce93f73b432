// Builds a grid and a plain array from the same generated boxes.

import ./plain { Array }
import ./regiontree { Grid, Region }

pub type SmallDepth = Int where 0 <= it <= 3

// With only three values, neighbors are often equal.
pub type Value = Int where 0 <= it <= 2

// A box between two corners, in either order, which is scaled to fit the grid.
pub data Stroke<n> { a: [u8; n], b: [u8; n], value: Value }

pub fn Stroke.region(self, side: Int) -> Region<n> {
  var region = Region<n> { low: [0; n], high: [0; n] }
  for axis in 0..n {
    (a, b) = (Int(@a[axis]) % side, Int(@b[axis]) % side)
    region.low[axis] = min(a, b)
    region.high[axis] = max(a, b) + 1
  }

  region
}

pub fn same(a: Int, b: Int) -> Bool { a == b }

pub fn painted<n>(depth: Int, strokes: [Stroke<n>]) -> (Grid<Int, n>, Array<n>) {
  var grid = Grid<Int, n>.new(depth, 0), array = Array<n>.new(1 << depth)
  for stroke in strokes {
    region = stroke.region(array.side)
    grid.fill(region, stroke.value, same)
    array.fill(region.low, region.high, stroke.value)
  }

  (grid, array)
}

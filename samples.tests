// Builds a grid and a plain array from the same generated boxes.

import random
import ./plain { Array }
import ./regiontree { Grid, Point, Region }

pub type SmallDepth = Int where 0 <= it <= 3

// With only three values, neighbors are often equal.
pub type Value = Int where 0 <= it <= 2

// A box between two corners, in either order, which is scaled to fit the grid.
pub data Stroke<n> { a: [u8; n], b: [u8; n], value: Value }

pub fn Stroke.region(self, side: Int) -> Region<n> {
  var region = Region<n> { low: [0; n], high: [0; n] }
  for axis in 0..n {
    (a, b) = (Int(@a[axis]) % side, Int(@b[axis]) % side)
    region.low[axis] = min(a, b)
    region.high[axis] = max(a, b) + 1
  }

  region
}

pub fn same(a: Int, b: Int) -> Bool { a == b }

pub fn painted<n>(depth: Int, strokes: [Stroke<n>]) -> (Grid<Int, n>, Array<n>) {
  var grid = Grid<Int, n>.new(depth, 0), array = Array<n>.new(1 << depth)
  for stroke in strokes {
    region = stroke.region(array.side)
    grid.fill(region, stroke.value, same)
    array.fill(region.low, region.high, stroke.value)
  }

  (grid, array)
}

// A cell of a grid. Half of its coordinates are at or beside a multiple of some power of two.
pub fn some_point<n>(edit rng: random.Rng, depth: Int) -> Point<n> {
  var point = [0; n]
  for edit coordinate in point {
    coordinate = rng.below(1 << depth)
    if rng.chance(0.5) {
      round = coordinate.round_down(1 << rng.below(depth + 1))
      coordinate = (round + rng.between(-1, 1)).floor_mod(1 << depth)
    }
  }

  point
}

// A box in a grid of any size, whose boundary takes few nodes. Its sides are up to 12 steps long,
// and a step is one cell or some larger power of two.
pub fn some_box<n>(edit rng: random.Rng, depth: Int) -> Region<n> {
  step = if rng.chance(0.5) { 1 } else { 1 << rng.below(depth + 1) }
  longest = 1 + rng.below(12)
  var region = Region { low: some_point<n>(edit rng, depth), high: [0; n] }
  for axis in 0..n {
    region.low[axis] = region.low[axis].round_down(step)
    region.high[axis] = min(region.low[axis] + step * (1 + rng.below(longest)), 1 << depth)
  }

  region
}

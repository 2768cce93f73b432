// Builds a grid and a plain array from the same generated boxes.

import random
import ./geometry { Cube }
import ./model_tree { Node }
import ./model_array { Array }
import ./regiontree { Grid, Point, Region }

pub type SmallDepth = Int where 0 <= it <= 3

// With only three values, neighbors are often equal.
pub type Value = Int where 0 <= it <= 2

// A box between two corners, in either order, which is scaled to fit the grid.
pub data Stroke<n> { a: [u8; n], b: [u8; n], value: Value }

pub fn Stroke.region(self, side: Int) -> Region<n> {
  var region = Region<n> { low: [0; n], high: [0; n] }
  for axis in 0..n {
    (a, b) = (Int(@a[axis]) % side, Int(@b[axis]) % side)
    region.low[axis] = min(a, b)
    region.high[axis] = max(a, b) + 1
  }

  region
}

pub fn same(a: Int, b: Int) -> Bool { a == b }

pub fn painted<n>(depth: Int, strokes: [Stroke<n>]) -> (Grid<Int, n>, Array<n>) {
  var grid = Grid<Int, n>.new(depth, 0), array = Array<n>.new(1 << depth)
  for stroke in strokes {
    region = stroke.region(array.side)
    grid.fill(region, stroke.value, same)
    array.fill(region.low, region.high, stroke.value)
  }

  (grid, array)
}

// A cell of a grid. Half of its coordinates are at or beside a multiple of some power of two.
pub fn some_point<n>(edit rng: random.Rng, depth: Int) -> Point<n> {
  var point = [0; n]
  for edit coordinate in point {
    coordinate = rng.below(1 << depth)
    if rng.chance(0.5) {
      round = coordinate.round_down(1 << rng.below(depth + 1))
      coordinate = (round + rng.between(-1, 1)).floor_mod(1 << depth)
    }
  }

  point
}

// A box in a grid of any size, whose boundary takes few nodes. Its sides are up to 12 steps long,
// and a step is one cell or some larger power of two.
pub fn some_box<n>(edit rng: random.Rng, depth: Int) -> Region<n> {
  step = if rng.chance(0.5) { 1 } else { 1 << rng.below(depth + 1) }
  longest = 1 + rng.below(12)
  var region = Region { low: some_point<n>(edit rng, depth), high: [0; n] }
  for axis in 0..n {
    region.low[axis] = region.low[axis].round_down(step)
    region.high[axis] = min(region.low[axis] + step * (1 + rng.below(longest)), 1 << depth)
  }

  region
}

// Makes the same edits to a grid and a plain tree, and also returns a corner of each edit. Many of
// the edits are single cells near an earlier one.
pub fn scattered<n>(
  edit rng: random.Rng,
  depth: Int,
) -> (Grid<Int, n>, Node<Int, n>, List<Point<n>>) {
  var grid = Grid<Int, n>.new(depth, 0), tree = Node<Int, n>.leaf(0), corners = List<Point<n>>()
  kinds = 2 + rng.below(12)
  for _ in 0..rng.below(30) {
    var region = some_box<n>(edit rng, depth)
    value = rng.below(kinds)
    if rng.chance(0.6) and rng.choice(corners) is some(corner) {
      for axis in 0..n {
        region.low[axis] = (corner[axis] ^ rng.below(4)) % grid.side()
        region.high[axis] = region.low[axis] + 1
      }

      grid.set(region.low, value, same)
    } else {
      grid.fill(region, value, same)
    }

    tree.fill(Cube<n>.root(depth), region, value, same)
    corners.push(region.low)
  }

  (grid, tree, corners)
}

pub fn message_of<E: Shown>(work: fn() fails E) -> Text {
  work() catch e { return "{e}" }
  "it succeeded"
}

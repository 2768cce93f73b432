// What many tests share: a caller's functions, and grids that come with a model of their cells.

import random
import ./geometry { Cube }
import ./model_tree { Node }
import ./model_array { Array }
import ./regiontree { Grid, Point, Quadtree, Region }

pub fn same<T: Equal>(a: T, b: T) -> Bool { a == b }

// These two tests are loose: each calls some different values the same.
pub fn same_last_digit(a: Int, b: Int) -> Bool { a % 10 == b % 10 }
pub fn same_name(a: Text, b: Text) -> Bool { a.equals_no_case_ascii(b) }

// Counts a call of the function that's returning `answer`.
pub fn counted<T>(edit calls: Int, take answer: T) -> T {
  calls += 1
  answer
}

// The failure of a caller's function.
pub data Refused { value: Int }

pub fn refuse_if(is_refused: Bool, value: Int) -> Int {
  if is_refused { fail Refused { value } }
  value
}

pub fn message_of<E: Shown>(work: fn() fails E) -> Text {
  work() catch e { return "{e}" }
  "it succeeded"
}

// A quadtree of depth 2 that's full of 7, but for some cells.
pub fn sevens_but(cells: [(Point<2>, Int)]) -> Quadtree<Int> {
  var grid = Quadtree<Int>.new(2, 7)
  for (point, value) in cells { grid.set(point, value, same) }
  grid
}

pub type SmallDepth = Int where 0 <= it <= 3

// With only three values, neighbors are often equal.
pub type Value = Int where 0 <= it <= 2

// A box between two corners, in either order, which is scaled to fit the grid.
pub data Stroke<n> { a: [u8; n], b: [u8; n], value: Value }

pub fn Stroke.region(self, side: Int) -> Region<n> {
  var region = Region<n> { low: [0; n], high: [0; n] }
  for axis in 0..n {
    (a, b) = (Int(@a[axis]) % side, Int(@b[axis]) % side)
    region.low[axis] = min(a, b)
    region.high[axis] = max(a, b) + 1
  }

  region
}

// Makes the same fills in a grid and a plain array.
pub fn fill_both<n>(edit grid: Grid<Int, n>, edit array: Array<n>, fills: [(Region<n>, Int)]) {
  for (region, value) in fills {
    grid.fill(region, value, same)
    array.fill(region.low, region.high, value)
  }
}

pub fn from_strokes<n>(depth: Int, strokes: [Stroke<n>]) -> (Grid<Int, n>, Array<n>) {
  var grid = Grid<Int, n>.new(depth, 0), array = Array<n>.new(1 << depth)
  fills = strokes.map(stroke => (stroke.region(1 << depth), Int(stroke.value)))
  fill_both(edit grid, edit array, fills)
  (grid, array)
}

// A cell of a grid. Half of its coordinates are at or beside a multiple of some power of two.
pub fn some_point<n>(edit rng: random.Rng, depth: Int) -> Point<n> {
  var point = [0; n]
  for edit coordinate in point {
    coordinate = rng.below(1 << depth)
    if rng.chance(0.5) {
      round = coordinate.round_down(1 << rng.below(depth + 1))
      coordinate = (round + rng.between(-1, 1)).floor_mod(1 << depth)
    }
  }

  point
}

// A box in a grid of any size, whose boundary takes few nodes. Its sides are up to 12 steps long,
// and a step is one cell or some larger power of two.
pub fn some_box<n>(edit rng: random.Rng, depth: Int) -> Region<n> {
  step = if rng.chance(0.5) { 1 } else { 1 << rng.below(depth + 1) }
  longest = 1 + rng.below(12)
  var region = Region { low: some_point<n>(edit rng, depth), high: [0; n] }
  for axis in 0..n {
    region.low[axis] = region.low[axis].round_down(step)
    region.high[axis] = min(region.low[axis] + step * (1 + rng.below(longest)), 1 << depth)
  }

  region
}

// Fewer than `limit` boxes, each with a value that's less than `kinds`.
pub fn some_fills<n>(
  edit rng: random.Rng,
  depth: Int,
  limit: Int,
  kinds: Int,
) -> List<(Region<n>, Int)> {
  List.filled_by(rng.below(limit), _ => (some_box<n>(edit rng, depth), rng.below(kinds)))
}

// Makes the same edits to a grid and a plain tree, and also returns a corner of each edit. Many of
// the edits are single cells near an earlier one.
pub fn scattered<n>(
  edit rng: random.Rng,
  depth: Int,
) -> (Grid<Int, n>, Node<Int, n>, List<Point<n>>) {
  var grid = Grid<Int, n>.new(depth, 0), tree = Node<Int, n>.leaf(0), corners = List<Point<n>>()
  kinds = 2 + rng.below(12)
  for _ in 0..rng.below(30) {
    var region = some_box<n>(edit rng, depth)
    value = rng.below(kinds)
    if rng.chance(0.6) and rng.choice(corners) is some(corner) {
      for axis in 0..n {
        region.low[axis] = (corner[axis] ^ rng.below(4)) % grid.side()
        region.high[axis] = region.low[axis] + 1
      }

      grid.set(region.low, value, same)
    } else {
      grid.fill(region, value, same)
    }

    tree.fill(Cube<n>.root(depth), region, value, same)
    corners.push(region.low)
  }

  (grid, tree, corners)
}

// A box that often has one of the corners, so that there's something in it.
pub fn box_near<n>(edit rng: random.Rng, grid: Grid<Int, n>, corners: [Point<n>]) -> Region<n> {
  if rng.chance(0.1) { return grid.bounds() }
  if rng.chance(0.3) { return some_box<n>(edit rng, grid.depth) }
  corner = rng.choice(corners) else [0; n]
  step = if rng.chance(0.5) { 1 } else { 1 << rng.below(grid.depth + 1) }
  var region = Region<n> { low: corner, high: corner }
  for axis in 0..n {
    region.low[axis] = corner[axis].round_down(step) - step * rng.below(6)
    region.high[axis] = corner[axis].round_down(step) + step * (1 + rng.below(6))
  }

  region.intersection(grid.bounds())
}

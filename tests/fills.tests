// Filling boxes: the cells that result, the boxes that are refused, and the cost.

import random
import ../model_tree { Node }
import ../regiontree { Cube, Grid, Octree, OutOfBounds, Quadtree, Region, max_depth }
import ../samples { SmallDepth, Stroke, counted, from_strokes, same, some_point }
import ./checks { cube_of, expect_has_blocks, expect_matches }

test "filling a quadtree agrees with an array" (depth: SmallDepth, strokes: List<Stroke<2>>) {
  (grid, array) = from_strokes(depth + 1, strokes)
  expect_matches(grid, array)
}

test "filling an octree agrees with an array" (depth: SmallDepth, strokes: List<Stroke<3>>) {
  (grid, array) = from_strokes(depth, strokes)
  expect_matches(grid, array)
}

// Fills lines along any axis, through the cells near one corner of a node, and often all of them.
fn expect_lines_match<n>(seed: Int, depth: Int) {
  var rng = random.new(seed), grid = Grid<Int, n>.new(depth, 0), tree = Node<Int, n>.leaf(0)
  corner = Cube.around(some_point<n>(edit rng, depth), rng.below(depth + 1)).corner
  (kinds, width) = (1 + rng.below(10), min(grid.side(), 1 << rng.below(4)))
  for _ in 0..rng.below(80) {
    var line = Region<n> { low: corner, high: corner }
    for axis in 0..n {
      line.low[axis] ^= rng.below(width)
      line.high[axis] = line.low[axis] + 1
    }

    (axis, value) = (rng.below(n), rng.below(kinds))
    line.low[axis] = max(line.low[axis] - rng.below(70), 0)
    line.high[axis] = min(line.high[axis] + rng.below(70), grid.side())
    grid.fill(line, value, same)
    tree.fill(cube_of(grid), line, value, same)
  }

  expect_has_blocks(grid, tree, grid.bounds())
}

test "filling columns and rows agrees with a plain tree" (seed: Int, size: u8) {
  expect_lines_match<2>(seed, Int(size) % 14)
  expect_lines_match<3>(seed, Int(size) % 10)
}

test "a box that reaches outside is refused, unless it's clipped" {
  var grid = Quadtree<Int>.new(2, 7)
  region = Region { low: [Int.min_value(), 2], high: [Int.max_value(), 9] }
  expect grid.fill(region, 1, same) fails OutOfBounds { side: 4 }
  expect grid == Quadtree<Int>.new(2, 7)

  grid.fill(region.intersection(grid.bounds()), 1, same)
  expect grid.get([0, 1]) == 7 and grid.get([3, 3]) == 1
}

test "an empty box changes nothing, wherever it is" {
  var grid = Quadtree<Int>.new(2, 7)
  grid.fill(Region { low: each([1, 1], [99, 1]), high: each([1, 3], [0, 0], [-5, 99]) }, 1, same)
  expect grid == Quadtree<Int>.new(2, 7)
}

test "a fill's work is in proportion to the box's boundary" {
  var grid = Quadtree<Int>.new(max_depth, 0), comparisons = 0
  width = each(100, 1000, 10_000)
  grid.fill(
    Region { low: [1, 1], high: [1 + width, 1 + width] },
    1,
    (a, b) => counted(edit comparisons, a == b),
  )

  perimeter = 4 * width
  expect grid.node_count() <= 5 * perimeter
  expect comparisons <= 5 * perimeter
}

// Fills a box of `size` units at odd coordinates, where a unit is 2^scale cells wide. No count can
// see work that calls nothing, but at the larger scale there are too many cells to get through.
fn expect_fill_is_cheap<n>(size: [Int; n], scale: Int) {
  var grid = Grid<Int, n>.new(max_depth, 0), comparisons = 0
  var region = Region<n> { low: [1 << scale; n], high: [0; n] }, volume = 1, inside = 1
  for axis in 0..n {
    region.high[axis] = (1 + size[axis]) << scale
    volume *= size[axis]
    inside *= max(size[axis] - 2, 0)
  }

  grid.fill(region, 1, (a, b) => counted(edit comparisons, a == b))

  // A node on the boundary has 2^n children, and so does each one on the way down to the box.
  limit = (volume - inside + max_depth) << n
  expect grid.node_count() <= limit and comparisons <= limit
}

test "boxes, walls, columns and rows cost in proportion to their boundaries" {
  (length, scale) = (each(10, 100), each(0, 24, 25))
  for size in [[length, length], [length * 100, 1], [1, length * 100]] {
    expect_fill_is_cheap<2>(size, scale)
  }

  for axis in 0..3 {
    var wall = [length; 3], line = [1; 3]
    (wall[axis], line[axis]) = (1, length * 100)
    for size in [[length; 3], wall, line] { expect_fill_is_cheap<3>(size, scale) }
  }
}

test "a huge box costs nothing where its cells already have the value" {
  var grid = Octree<Int>.new(max_depth, 0)
  grid.fill(Region { low: [1; 3], high: [grid.side() - 1; 3] }, 0, same)
  expect grid.node_count() == 1
}

test "a line costs nothing where its cells already have the value" {
  var grid = Octree<Int>.new(max_depth, 0)
  grid.set([1, 1, 1], 1, same)
  grid.fill(Region { low: [1, 1, 0], high: [2, 2, grid.side()] }, 0, same)
  expect grid.node_count() == 1
}

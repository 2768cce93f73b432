// Reading and setting single cells.

import random
import ../model_array { cube_points }
import ../model_tree { Node }
import ../regiontree { Cube, Grid, Octree, OutOfBounds, Quadtree, max_depth }
import ../samples { message_of, same, sevens_but, some_point }
import ./checks { cube_of, expect_has_blocks }

test "a cell outside the grid can't be read or set" {
  var grid = Quadtree<Int>.new(2, 7)
  outside = each(-1, 4, Int.min_value(), Int.max_value())
  point = each([outside, 0], [0, outside])
  expect grid.get(point) is none
  expect grid.set(point, 1, same) fails OutOfBounds { side: 4 }
  expect grid == Quadtree<Int>.new(2, 7)
}

test "a refused edit says which coordinates the grid has" {
  var grid = sevens_but([([1, 0], 9)])
  expect message_of(() => grid.set([4, 0], 1, same))
    == "a cell is outside the grid, whose coordinates are 0 to 3"
}

test "one cell of the largest octree takes one path, which collapses when it's put back" {
  var grid = Octree<Int>.new(max_depth, 0)
  last = grid.side() - 1
  grid.set([last, 0, last], 1, same)
  expect grid.get([last, 0, last]) == 1 and grid.get([last, 1, last]) == 0
  expect grid.node_count() == 1 + 8 * 40

  grid.set([last, 0, last], 0, same)
  expect grid.node_count() == 1
}

// Sets the cells of a small window over and over, so that pages and bricks come and go.
fn expect_sets_match<n>(seed: Int, depth: Int) {
  var rng = random.new(seed), grid = Grid<Int, n>.new(depth, 0), tree = Node<Int, n>.leaf(0)
  side = min(grid.side(), 1 << (6 / n))
  window = Cube.around(some_point<n>(edit rng, depth), side.trailing_zeros())
  for kinds in [1 + rng.below(3), 1 + rng.below(12), 1] {
    var points = cube_points(window.corner, side)
    if rng.chance(0.5) { rng.shuffle(edit points) }
    lowest = rng.below(2)
    for point in points {
      value = lowest + rng.below(kinds)
      grid.set(point, value, same)
      tree.fill(cube_of(grid), Cube.around(point, 0).region(), value, same)
    }

    expect_has_blocks(grid, tree, grid.bounds())
  }
}

test "setting cell after cell agrees with a plain tree, at every height" (seed: Int, size: u8) {
  expect_sets_match<1>(seed, Int(size) % 37)
  expect_sets_match<2>(seed, Int(size) % 19)
  expect_sets_match<3>(seed, Int(size) % 13)
}

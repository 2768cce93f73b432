// Compares a grid with a model that has had the same edits.

import ../model_array { Array }
import ../model_tree { Node }
import ../regiontree { Cube, Grid, Region }
import ../samples { same }

pub fn cube_of<n>(grid: Grid<Int, n>) -> Cube<n> { Cube<n>.root(grid.depth) }

// The grid has the array's cells, in the smallest tree that can hold them, and that's the tree that
// comes from setting them one at a time over another background.
pub fn expect_matches<n>(grid: Grid<Int, n>, array: Array<n>) {
  var rebuilt = Grid<Int, n>.new(grid.depth, -1)
  for point in array.points() {
    expect grid.get(point) == array.get(point)
    rebuilt.set(point, array.get(point), same)
  }

  expect grid.node_count() == array.node_count()
  expect grid == rebuilt and grid.equals(rebuilt, same)
}

// The grid has the tree's blocks, and is the grid that comes from filling them in backward.
pub fn expect_has_blocks<n>(grid: Grid<Int, n>, tree: Node<Int, n>, window: Region<n>) {
  var blocks = List<(Cube<n>, Int)>(), seen = List<(Cube<n>, Int)>()
  tree.each_leaf(cube_of(grid), grid.bounds(), (cube, value) => blocks.push((cube, value)))
  grid.each_block(window, (cube, value) => seen.push((cube, value)))
  expect seen == blocks.filter(((cube, _)) => cube.region().overlaps(window))
  expect grid.node_count() == tree.count()
  for (cube, value) in blocks { expect grid.get(cube.corner) == value }

  var rebuilt = Grid<Int, n>.new(grid.depth, 0)
  for (cube, value) in reverse blocks {
    if value != 0 { rebuilt.fill(cube.region(), value, same) }
  }

  expect grid == rebuilt and grid.equals(rebuilt, same)
}

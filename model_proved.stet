// What's proved of the tests' model, the plain tree. None of it is about the code that grids run.
// Like proved.stet, this calls each generic function so that its claims are proved.

import ./geometry { Cube, Depth, Region }
import ./model_crossings { Crossings }
import ./model_tree { Node }
import ./ray { Ray }

fn same_number(a: Int, b: Int) -> Bool { a == b }

fn use_tree<n>(depth: Depth, region: Region<n>, value: Int, ray: Ray<n>) -> Bool {
  cube = Cube<n>.root(depth)
  var tree = Node<Int, n>.leaf(0)
  if region.overlaps(cube.region()) { tree.fill(cube, region, value, same_number) }
  halved = tree.map(cube, number => number / 2, same_number)
  difference = tree.combine(halved, cube, (a, b) => a -% b, same_number)
  var crossings = Crossings<Int, n>.new(tree, cube, ray), leaves = 0
  tree.each_leaf(cube, region, (_, _) => leaves += 1)
  tree.get(cube, region.low) == value
    and leaves <= tree.count()
    and tree.equals(difference, same_number)
    and crossings.next()?.first_cell() == region.low
}

pub fn use_plain_quadtree(depth: Depth, region: Region<2>, value: Int, ray: Ray<2>) -> Bool {
  use_tree(depth, region, value, ray)
}

pub fn use_plain_octree(depth: Depth, region: Region<3>, value: Int, ray: Ray<3>) -> Bool {
  use_tree(depth, region, value, ray)
}

pub proof fn equal_plain_quadtrees_are_identical(a: Node<Int, 2>, b: Node<Int, 2>, cube: Cube<2>) {
  require a.fits(cube.depth), b.fits(cube.depth)
  require a.is_collapsed(same_number), b.is_collapsed(same_number)

  claim a.has_same_cells(b, cube, same_number) == identical(a, b)

  model_tree.same_cells_make_same_tree(a, b, cube, same_number)
  if a.is_same_tree(b, same_number) {
    model_tree.same_tree_has_same_cells(a, b, cube, same_number)
    model_tree.same_tree_is_identical(a, b, same_number)
  }
}

pub proof fn equal_plain_octrees_are_identical(a: Node<Int, 3>, b: Node<Int, 3>, cube: Cube<3>) {
  require a.fits(cube.depth), b.fits(cube.depth)
  require a.is_collapsed(same_number), b.is_collapsed(same_number)

  claim a.has_same_cells(b, cube, same_number) == identical(a, b)

  model_tree.same_cells_make_same_tree(a, b, cube, same_number)
  if a.is_same_tree(b, same_number) { model_tree.same_tree_is_identical(a, b, same_number) }
}

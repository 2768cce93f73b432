// The step of the plain tree's fill from a cube's children to the cube.

part of model_tree

proof fn filling_children_fills_parent<T: Owned, n>(
  before: Node<T, n>,
  after: Node<T, n>,
  cube: Cube<n>,
  region: Region<n>,
  value: T,
  same: fn(T, T) -> Bool,
) {
  require cube.depth > 0, before.fits(cube.depth), after.fits(cube.depth)
  require every i in 0..1 << n {
    is_filled(before.child(i), after.child(i), cube.child(i), region, value, same)
  }

  claim is_filled(before, after, cube, region, value, same)

  prove every point: Point<n> {
    if is_equivalence(same) and cube.has(point) {
      same(
        after.cell(cube, point),
        if region.has(point) { value } else { before.cell(cube, point) },
      )
    }
  } by {
    index = cube.child_index(point)
    prove cube.child(index).has(point)
  }
}

proof fn between_is_by_axis<n>(index: Int, first: Int, last: Int) {
  require 0 <= index < 1 << n, 0 <= first < 1 << n, 0 <= last < 1 << n

  claim is_child_between(index, first, last) == every axis in 0..n {
    if is_upper(index, axis) { is_upper(last, axis) } else { not is_upper(first, axis) }
  }
}

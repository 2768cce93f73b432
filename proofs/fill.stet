// The step of a fill from a cube's children to the cube.

part of node

proof fn filling_children_fills_parent<T: Owned, n>(
  before: Node<T, n>,
  after: Node<T, n>,
  cube: Cube<n>,
  region: Region<n>,
  value: T,
  same: fn(T, T) -> Bool,
) {
  require cube.depth > 0, before.fits(cube.depth), after.fits(cube.depth)
  require every i in 0..1 << n {
    is_filled(before.child(i), after.child(i), cube.child(i), region, value, same)
  }

  claim is_filled(before, after, cube, region, value, same)

  prove every point: Point<n> {
    if is_equivalence(same) and cube.has(point) {
      same(
        after.cell(cube, point),
        if region.has(point) { value } else { before.cell(cube, point) },
      )
    }
  } by {
    index = cube.child_index(point)
    prove cube.child(index).has(point)
  }
}

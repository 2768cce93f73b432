// Why a grid's cells leave only one choice of collapsed plain tree.

part of model_tree

internal proof fn same_tree_has_same_cells<T: Owned, n>(
  a: Node<T, n>,
  b: Node<T, n>,
  cube: Cube<n>,
  same: fn(T, T) -> Bool,
) {
  require a.fits(cube.depth), b.fits(cube.depth)

  claim if a.is_same_tree(b, same) { a.has_same_cells(b, cube, same) }

  if a is :split(ours) and b is :split(theirs) and a.is_same_tree(b, same) {
    prove every i in 0..1 << n { ours[i].has_same_cells(theirs[i], cube.child(i), same) } by {
      same_tree_has_same_cells(ours[i], theirs[i], cube.child(i), same)
    }
  }
}

// A leaf is treated as a split whose children are all that leaf. If a real split has the same
// cells, its children are then all leaves of one value, so it wasn't collapsed.
internal proof fn same_cells_make_same_tree<T: Owned, n>(
  a: Node<T, n>,
  b: Node<T, n>,
  cube: Cube<n>,
  same: fn(T, T) -> Bool,
) {
  require a.fits(cube.depth), b.fits(cube.depth)
  require is_equivalence(same), a.is_collapsed(same), b.is_collapsed(same)
  decreases cube.depth

  claim if a.has_same_cells(b, cube, same) { a.is_same_tree(b, same) }

  prove cube.has(cube.corner)

  if a.has_same_cells(b, cube, same) and cube.depth > 0 {
    prove every i in 0..1 << n { a.child(i).is_same_tree(b.child(i), same) } by {
      child_has_its_cells(a, cube, i)
      child_has_its_cells(b, cube, i)
      prove a.child(i).has_same_cells(b.child(i), cube.child(i), same)
      same_cells_make_same_tree(a.child(i), b.child(i), cube.child(i), same)
    }
  }
}

proof fn child_has_its_cells<T: Owned, n>(parent: Node<T, n>, cube: Cube<n>, index: Int) {
  require parent.fits(cube.depth), cube.depth > 0, 0 <= index < 1 << n

  claim every point: Point<n> {
    if cube.child(index).has(point) {
      cube.has(point)
        and identical(parent.child(index).cell(cube.child(index), point), parent.cell(cube, point))
    }
  }
}

internal proof fn same_tree_is_identical<T: Owned, n>(
  a: Node<T, n>,
  b: Node<T, n>,
  same: fn(T, T) -> Bool,
) {
  require is_exact(same), a.is_same_tree(b, same)

  claim identical(a, b)

  if a is :split(ours) and b is :split(theirs) {
    prove every i in 0..1 << n { identical(ours[i], theirs[i]) } by {
      same_tree_is_identical(ours[i], theirs[i], same)
    }
  }
}

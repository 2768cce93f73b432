// Why an outline has a grid's cells.

part of outline

proof fn longer_lists_keep_parts_tidy<n>(part: Part<n>, count: Int, more: Int, can_keep: Bool) {
  require part.is_tidy(count, can_keep), count <= more

  claim part.is_tidy(more, can_keep)

  if part is :split(children) {
    prove every child in children { child.is_tidy(more, can_keep) } by {
      longer_lists_keep_parts_tidy(child, count, more, can_keep)
    }
  }
}

// A node is all one value if the block at its corner is at least as large.
proof fn blocks_cover_cubes<T: Owned, n>(tree: Root<T, n>, depth: Depth, cube: Cube<n>) {
  require tree.fits(depth), is_within(cube.region(), depth), is_aligned(cube)

  claim if tree.block_depth(depth, cube.corner) >= cube.depth {
    every point: Point<n> {
      if cube.has(point) { identical(tree.cell(point), tree.cell(cube.corner)) }
    }
  }

  block_depth = tree.block_depth(depth, cube.corner)
  root.blocks_share_out_cells(tree, depth, cube.corner)
  slots.cubes_are_around_cells(cube.corner, block_depth)
  slots.cubes_are_around_cells(cube.corner, cube.depth)
  prove every point: Point<n> {
    if cube.has(point) and block_depth >= cube.depth {
      slots.lie_together(point, cube.corner, block_depth)
    }
  } by {
    slots.cubes_are_in_larger_cubes(point, cube.corner, cube.depth, block_depth)
  }
}

// The cube is a node's, so its corner is a multiple of its side.
spec fn is_aligned<n>(cube: Cube<n>) -> Bool { Cube.around(cube.corner, cube.depth) == cube }

proof fn children_are_aligned<n>(cube: Cube<n>, index: Int) {
  require is_aligned(cube), cube.depth > 0, 0 <= index < 1 << n

  claim is_aligned(cube.child(index))

  prove every axis in 0..n {
    cube.child(index).corner[axis] & ((1 << 40) - (1 << (cube.depth - 1)))
      == cube.child(index).corner[axis]
  } by {
    halves_are_aligned(cube.corner[axis], cube.depth)
  }
}

proof fn halves_are_aligned(corner: Int, depth: Depth) {
  require depth > 0, 0 <= corner < 1 << 40, corner & ((1 << 40) - (1 << depth)) == corner

  spec mask = (1 << 40) - (1 << (depth - 1))
  spec middle = corner + (1 << depth) / 2

  claim corner & mask == corner and middle & mask == middle by bits
}

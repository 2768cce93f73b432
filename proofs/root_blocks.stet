// Why a grid's blocks share out its cells.

part of root

internal proof fn grids_are_cubes<n>(a: Point<n>, b: Point<n>, depth: Depth) {
  require is_in_grid(a, depth)

  claim is_in_grid(b, depth) == slots.lie_together(b, a, depth)
  claim every axis in 0..n { a[axis] < 1 << geometry.max_depth }

  top_pages_hold_grid<n>(depth)
  prove every axis in 0..n {
    a[axis] >> depth == 0 and (0 <= b[axis] < 1 << depth) == (b[axis] >> depth == 0)
  } by {
    cases depth
  }

  unfold slots.lie_together(b, a, depth)
}

// Each cell of a block is in the grid, has the block's value, and has that block as its own.
internal proof fn blocks_share_out_cells<T: Owned, n>(
  tree: Root<T, n>,
  depth: Depth,
  cell: Point<n>,
) {
  require tree.fits(depth), is_in_grid(cell, depth)

  spec block = tree.block_at(depth, cell)

  claim block.has(cell) and block.depth == tree.block_depth(depth, cell)
  claim every point: Point<n> {
    if block.has(point) {
      is_in_grid(point, depth)
        and identical(tree.cell(point), tree.cell(cell))
        and tree.block_at(depth, point) == block
    }
  } by {
    block_has_its_cell(tree, depth, cell, point)
  }

  grids_are_cubes(cell, cell, depth)
  slots.cubes_are_around_cells(cell, tree.block_depth(depth, cell))
}

proof fn block_has_its_cell<T: Owned, n>(
  tree: Root<T, n>,
  depth: Depth,
  cell: Point<n>,
  point: Point<n>,
) {
  spec block_depth = tree.block_depth(depth, cell)

  require tree.fits(depth), is_in_grid(cell, depth), slots.lie_together(point, cell, block_depth)

  claim is_in_grid(point, depth) and identical(tree.cell(point), tree.cell(cell))
  claim tree.block_at(depth, point) == tree.block_at(depth, cell)

  slots.cubes_are_in_larger_cubes(point, cell, block_depth, depth)
  grids_are_cubes(cell, point, depth)
  grids_are_cubes(point, cell, depth)
  if tree is :paged(top_depth, top) {
    slots.cubes_are_in_larger_cubes(point, cell, block_depth, top.block_depth(top_depth, cell))
    page.blocks_have_one_value(top, top_depth, cell, point)
  }

  prove tree.block_depth(depth, point) == block_depth
  slots.cubes_are_around_cells(cell, block_depth)
  slots.cubes_are_around_cells(point, block_depth)
  unfold slots.lie_together(point, cell, block_depth)
  prove every axis in 0..n {
    Cube.around(point, block_depth).corner[axis] == Cube.around(cell, block_depth).corner[axis]
  } by {
    slots.neighbors_share_corners(point[axis], cell[axis], block_depth)
  }
}

internal proof fn blocks_are_largest<T: Owned, n>(
  tree: Root<T, n>,
  depth: Depth,
  cell: Point<n>,
  same: fn(T, T) -> Bool,
) {
  spec block_depth = tree.block_depth(depth, cell)

  require is_equivalence(same)
  require tree.fits(depth),
    tree.is_collapsed(depth, same),
    is_in_grid(cell, depth),
    block_depth < depth

  claim not every point: Point<n> {
    if Cube.around(cell, block_depth + 1).has(point) { same(tree.cell(point), tree.cell(cell)) }
  }

  grids_are_cubes(cell, cell, depth)
  slots.cubes_are_around_cells(cell, block_depth + 1)
  if tree is :paged(top_depth, top)
      and top.has_only_around(top_depth, cell, block_depth + 1, tree.cell(cell), same) {
    page.blocks_are_largest(top, top_depth, cell, tree.cell(cell), same)
  }
}

internal proof fn collapsed_trees_are_divided<T: Owned, n>(
  tree: Root<T, n>,
  depth: Depth,
  same: fn(T, T) -> Bool,
) {
  require is_equivalence(same)
  require tree.fits(depth), tree.is_collapsed(depth, same)

  claim tree.is_divided(depth)

  if tree is :paged(top_depth, top) {
    page.sound_pages_are_divided(top, top_depth, same)
    prove every cell: Point<n> {
      if is_in_grid(cell, depth) { top.block_depth(top_depth, cell) <= depth }
    } by {
      blocks_are_within_grids(top, depth, cell, same)
    }
  }
}

proof fn blocks_are_within_grids<T: Owned, n>(
  top: Page<T, n>,
  depth: Depth,
  cell: Point<n>,
  same: fn(T, T) -> Bool,
) {
  spec top_depth = top_slot_depth<n>(depth)

  require is_equivalence(same)
  require top_fits(top, depth), is_canonical_top(top, depth, same), is_in_grid(cell, depth)

  claim top.block_depth(top_depth, cell) <= depth or top.is_uniform()

  if top.block_depth(top_depth, cell) > depth {
    prove every point: Point<n> {
      if is_in_grid(point, depth) {
        identical(top.cell(top_depth, point), top.cell(top_depth, cell))
      }
    } by {
      grids_are_cubes(cell, point, depth)
      slots.cubes_are_in_larger_cubes(point, cell, depth, top.block_depth(top_depth, cell))
      page.blocks_have_one_value(top, top_depth, cell, point)
    }

    paged_grids_have_two_values(top, depth, top.cell(top_depth, cell), same)
  }
}

proof fn watches_begin<T: Owned, n>(tree: Root<T, n>, depth: Depth, watch: Watch<T, n>) {
  require tree.fits(depth), is_within(watch.region, depth)
  require watch.block == tree.block_at(depth, watch.cell),
    identical(watch.value, tree.cell(watch.cell))

  claim is_within(watch.region, top_slot_depth<n>(depth) + page_levels<n>())
  claim if tree is :paged(top_depth, top) {
    (not tree.is_divided(depth) or watch.is_on(top, [0; n], top_depth, watch.region))
      and watch.is_in_page([0; n], top_depth) == watch.region.has(watch.cell)
  } else {
    not watch.region.has(watch.cell) or watch.block == Cube<n>.root(depth)
  }

  top_pages_hold_grid<n>(depth)
  if tree is :paged(top_depth, top) {
    slots.origin_is_first<n>(top_depth)
    slots.nodes_begin_at_corners([0; n], top_depth + page_levels<n>(), watch.cell)
    unfold watch.is_on(top, [0; n], top_depth, watch.region)
  } else if watch.region.has(watch.cell) {
    grids_are_cubes([0; n], watch.cell, depth)
    slots.neighbors_share_cubes(watch.cell, [0; n], depth)
  }
}

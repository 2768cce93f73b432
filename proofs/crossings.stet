// What holds between finding a block and leaving it.

part of crossings

// The path has found the block around its cell, and the stepper would leave that at `exit`.
spec fn Crossings.is_leaving(self, cube: Cube<n>, exit: Int) -> Bool {
  not @is_done
    and cube.depth == @path.root.block_depth(@path.depth, @path.cell)
    and cube == Cube.around(@path.cell, cube.depth)
    and @path.has_found(cube.depth)
    and @stepper.is_exit(@path.cell, cube.depth, exit)
}

// The walk has gone on to the time when the ray leaves a cube.
spec fn Crossings.has_left(self, before: Crossings<T, n>, cube: Cube<n>) -> Bool {
  @follows(before.ray, before.path.root, before.path.depth) and @ray.leaves(cube, before.now, @now)
}

// An axis on which the next cell has left the largest node is one on which it has left the block.
proof fn highest_moves_cross_faces<n>(cell: Point<n>, next: Point<n>, depth: Depth, left: Depth) {
  require depth <= left, not lie_together(next, cell, left), is_in_grid(cell, geometry.max_depth)

  spec corner = Cube.around(cell, depth).corner

  claim any axis in 0..n { (next[axis] ^ corner[axis]) >> left != 0 }
  claim every axis in 0..n {
    (next[axis] ^ corner[axis]) >> left == 0 or next[axis] >> depth != cell[axis] >> depth
  }

  unfold lie_together(next, cell, left)
  prove every axis in 0..n {
    has_moved = next[axis] >> left != cell[axis] >> left
    ((next[axis] ^ corner[axis]) >> left != 0) == has_moved
      and (not has_moved or next[axis] >> depth != cell[axis] >> depth)
  } by {
    prove corner[axis] == cell[axis] & ((1 << geometry.max_depth) - (1 << depth))
    corners_keep_high_bits(cell[axis], next[axis], depth, left)
  }
}

proof fn corners_keep_high_bits(coordinate: Int, next: Int, depth: Depth, left: Depth) {
  require depth <= left,
    0 <= coordinate < 1 << geometry.max_depth,
    Int.min_value() <= next <= Int.max_value()

  spec corner = coordinate & ((1 << geometry.max_depth) - (1 << depth))

  claim ((next ^ corner) >> left != 0) == (next >> left != coordinate >> left) by bits
  claim next >> left == coordinate >> left or next >> depth != coordinate >> depth by bits
}

proof fn cells_after_exits_are_outside<n>(
  ray: Ray<n>,
  grid_depth: Depth,
  cell: Point<n>,
  next: Point<n>,
  depth: Depth,
  exit: Fraction,
) {
  require is_in_grid(cell, grid_depth),
    is_in_cell(ray, grid_depth, next, exit),
    not ray.is_crossing(Cube.around(cell, depth), exit)

  claim not lie_together(next, cell, depth)

  unfold is_in_cell(ray, grid_depth, next, exit)
  root.grids_are_cubes(cell, cell, grid_depth)
  slots.cubes_are_around_cells(cell, depth)
  rays.cells_decide_cubes(ray, next, Cube.around(cell, depth), exit)
}

// The ray is in another cell once it has left a block, and it never turns back along any axis.
proof fn walks_get_shorter<T: Owned, n>(
  before: Crossings<T, n>,
  after: Crossings<T, n>,
  cube: Cube<n>,
) {
  require n <= 3, not before.is_done, after.has_left(before, cube)

  claim after.most_left() < before.most_left()

  (ray, cell, next) = (before.ray, before.path.cell, after.path.cell)
  if not after.is_done {
    unfold is_in_cell(ray, before.path.depth, cell, before.now)
    unfold is_in_cell(ray, before.path.depth, next, after.now)
    rays.exits_are_later(ray, cube, before.now, after.now)
    rays.cells_decide_cubes(ray, cell, cube, before.now)
    rays.cells_decide_cubes(ray, next, cube, after.now)
    rays.rays_never_turn_back(ray, cell, before.now, next, after.now)
  }

  unfold before.most_left()
  unfold after.most_left()
}

// Why a walk meets each block that its ray crosses, and meets it just once.

part of ray

// The ray has a cube behind it at `now` if `count` is 1, and hasn't come to it if that's 0.
internal spec fn Ray.has_met(self, cube: Cube<n>, now: Fraction, count: Int) -> Bool {
  opaque

  claim if result { 0 <= count <= 1 }

  if count == 0 {
    @is_yet_to_cross(cube, now)
  } else {
    count == 1 and @crosses(cube) and @has_passed(cube, now)
  }
}

// The first cell of two cubes that overlap.
spec fn meeting_of<n>(a: Cube<n>, b: Cube<n>) -> Point<n> {
  claim every axis in 0..n { result[axis] == max(a.corner[axis], b.corner[axis]) }

  var cell = a.corner
  for axis in 0..n { cell[axis] = max(a.corner[axis], b.corner[axis]) }
  cell
}

proof fn rays_are_in_one_place<n>(ray: Ray<n>, a: Cube<n>, b: Cube<n>, time: Fraction) {
  claim if ray.is_in(a, time) and ray.is_in(b, time) {
    a.has(meeting_of(a, b)) and b.has(meeting_of(a, b))
  } by {
    prove every axis in 0..n {
      a.corner[axis] < b.corner[axis] + (1 << b.depth)
        and b.corner[axis] < a.corner[axis] + (1 << a.depth)
    }
  }
}

proof fn rays_in_blocks_are_in_grids<n>(ray: Ray<n>, grid: Cube<n>, block: Cube<n>) {
  require grid.region().covers(block.region())

  claim every time: Fraction {
    if ray.is_in(block, time) { ray.is_in(grid, time) }
  } by {
    prove every axis in 0..n {
      (low, high) = (block.corner[axis], block.corner[axis] + (1 << block.depth))
      (ray.is_above(axis, grid.corner[axis], time) or not ray.is_above(axis, low, time))
        and (ray.is_above(axis, high, time)
          or not ray.is_above(axis, grid.corner[axis] + (1 << grid.depth), time))
    } by {
      (low, high) = (block.corner[axis], block.corner[axis] + (1 << block.depth))
      prove block.region().has(block.corner) and block.region().has(block.region().last_cell())
      planes_are_in_order(ray, axis, grid.corner[axis], low, time)
      planes_are_in_order(ray, axis, high, grid.corner[axis] + (1 << grid.depth), time)
    }
  }
}

internal proof fn walks_begin<n>(ray: Ray<n>, grid: Cube<n>, block: Cube<n>, now: Fraction) {
  require grid.region().covers(block.region()), ray.is_yet_to_cross(grid, now)

  claim ray.has_met(block, now, 0)

  rays_in_blocks_are_in_grids(ray, grid, block)
}

// `cube` is the block that's being watched, or has none of its cells.
internal proof fn walks_go_on<n>(
  ray: Ray<n>,
  block: Cube<n>,
  cube: Cube<n>,
  enter: Fraction,
  exit: Fraction,
  count: Int,
) {
  require ray.has_met(block, enter, count), ray.leaves(cube, enter, exit)
  require cube == block or every point: Point<n> { not (cube.has(point) and block.has(point)) }

  claim ray.has_met(block, exit, count + Int(cube == block))

  exits_are_later(ray, cube, enter, exit)
  fraction.order_is_transitive(enter, exit)
  if cube != block {
    prove every time: Fraction { not (ray.is_in(cube, time) and ray.is_in(block, time)) } by {
      rays_are_in_one_place(ray, cube, block, time)
    }
  }

  unfold ray.leaves(cube, enter, exit)
  unfold ray.crosses(block)
  unfold ray.has_met(block, enter, count)
  unfold ray.has_met(block, exit, count + Int(cube == block))
  unfold ray.is_yet_to_cross(block, enter)
  unfold ray.is_yet_to_cross(block, exit)
  unfold ray.has_passed(block, enter)
  unfold ray.has_passed(block, exit)
}

internal proof fn walks_end<n>(
  ray: Ray<n>,
  grid: Cube<n>,
  block: Cube<n>,
  now: Fraction,
  count: Int,
) {
  require grid.region().covers(block.region())
  require ray.has_met(block, now, count), ray.has_passed(grid, now)

  claim count == Int(ray.crosses(block))

  rays_in_blocks_are_in_grids(ray, grid, block)
}

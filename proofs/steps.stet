// Why a stepper leaves each block at the right time, for the right cell.

part of stepper

// The mirrored plane where a block ends.
spec fn Axis.far_plane(self, coordinate: Int, depth: Depth) -> Int {
  ((coordinate ^ @flip) | ((1 << depth) - 1)) + 1
}

proof fn masks_find_far_faces(
  coordinate: Int,
  other: Int,
  depth: Depth,
  grid_depth: Depth,
  is_mirrored: Bool,
) {
  require depth <= grid_depth, 0 <= coordinate < 1 << grid_depth, 0 <= other < 1 << grid_depth

  spec flip = if is_mirrored { (1 << grid_depth) - 1 } else { 0 }
  spec corner = coordinate & ((1 << geometry.max_depth) - (1 << depth))
  spec last = (coordinate ^ flip) | ((1 << depth) - 1)

  claim last + 1
    == if is_mirrored { (1 << grid_depth) - corner } else { corner + (1 << depth) } by bits
  claim coordinate ^ flip <= last by bits
  claim if coordinate ^ flip <= other ^ flip {
    (other >> depth == coordinate >> depth) == (other ^ flip <= last)
  } by bits
}

proof fn axes_leave_at_far_faces<n>(
  axis: Axis,
  ray: Ray<n>,
  index: Int,
  grid_depth: Depth,
  cell: Point<n>,
  depth: Depth,
  time: Fraction,
) {
  require 0 <= index < n,
    axis.is_aimed(ray, index, grid_depth),
    is_in_grid(cell, grid_depth),
    depth <= grid_depth

  spec exit = axis.exit_from(cell[index], depth)

  claim if ray.direction[index] == 0 {
    exit == no_end
  } else {
    ray.has_left(Cube.around(cell, depth), index, time) == (tick_of(ray, time) >= exit)
  }

  if ray.direction[index] != 0 {
    corner = Cube.around(cell, depth).corner[index]
    prove corner == cell[index] & ((1 << geometry.max_depth) - (1 << depth))
    masks_find_far_faces(cell[index], cell[index], depth, grid_depth, ray.direction[index] < 0)
    prove exit == axis.tick_at(axis.far_plane(cell[index], depth))
    planes_are_at_ticks(axis, ray, index, grid_depth, corner, time)
    planes_are_at_ticks(axis, ray, index, grid_depth, corner + (1 << depth), time)
  }
}

// The ray is running, and is in a cell of the grid.
internal spec fn is_in_cell<n>(
  ray: Ray<n>,
  grid_depth: Depth,
  cell: Point<n>,
  now: Fraction,
) -> Bool {
  opaque

  claim if result { is_in_grid(cell, grid_depth) }

  is_in_grid(cell, grid_depth) and ray.is_running(now) and ray.is_at(cell, now)
}

internal proof fn cells_are_in_their_cubes<n>(
  ray: Ray<n>,
  grid_depth: Depth,
  cell: Point<n>,
  depth: Depth,
  now: Fraction,
) {
  require is_in_cell(ray, grid_depth, cell, now)

  claim ray.is_crossing(Cube<n>.root(grid_depth), now)
    and ray.is_crossing(Cube.around(cell, depth), now)

  unfold is_in_cell(ray, grid_depth, cell, now)
  root.grids_are_cubes(cell, cell, grid_depth)
  slots.cubes_are_around_cells(cell, depth)
  rays.cells_decide_cubes(ray, cell, Cube.around(cell, depth), now)
  rays.cells_decide_cubes(ray, cell, Cube<n>.root(grid_depth), now)
}

// A stepper is about to leave the block of some depth around the ray's cell, at the tick `exit`.
internal spec fn Stepper.is_leaving(
  self,
  ray: Ray<n>,
  grid_depth: Depth,
  cell: Point<n>,
  depth: Depth,
  now: Fraction,
  exit: Int,
) -> Bool {
  @is_aimed(ray, grid_depth)
    and is_in_cell(ray, grid_depth, cell, now)
    and depth <= grid_depth
    and @is_exit(cell, depth, exit)
}

// While it's in the grid, the ray is in a block until the stepper's exit.
proof fn steppers_find_exits<n>(
  stepper: Stepper<n>,
  ray: Ray<n>,
  grid_depth: Depth,
  cell: Point<n>,
  depth: Depth,
  now: Fraction,
  exit: Int,
  time: Fraction,
) {
  require stepper.is_leaving(ray, grid_depth, cell, depth, now, exit),
    not time.is_less_than(now),
    tick_of(ray, time) < no_end

  claim ray.is_in(Cube.around(cell, depth), time) == (tick_of(ray, time) < exit)

  cube = Cube.around(cell, depth)
  cells_are_in_their_cubes(ray, grid_depth, cell, depth, now)
  rays.rays_stay_until_far_faces(ray, cube, now, time)
  prove every index in 0..n { stepper.axes[index].is_aimed(ray, index, grid_depth) } by {
    unfold stepper.is_aimed(ray, grid_depth)
  }

  prove every index in 0..n {
    ray.has_left(cube, index, time)
      == (tick_of(ray, time) >= stepper.axes[index].exit_from(cell[index], depth))
  } by {
    axes_leave_at_far_faces(stepper.axes[index], ray, index, grid_depth, cell, depth, time)
  }
}

proof fn later_times_have_later_ticks<n>(ray: Ray<n>, earlier: Fraction, later: Fraction) {
  require not later.is_less_than(earlier)

  claim tick_of(ray, earlier) <= tick_of(ray, later)

  tick = tick_of(ray, earlier)
  ((a, b), (c, d)) = (earlier.parts(), later.parts())
  ticks_round_down(ray, earlier, tick)
  ticks_round_down(ray, later, tick)
  mul_monotonic(tick * b, a * tick_rate(ray), d)
  mul_monotonic(a * d, c * b, tick_rate(ray))
  scaling_keeps_order(c * tick_rate(ray), tick * d, b)
}

// A block whose exit isn't before the stepper's end is the ray's last in the grid.
internal proof fn last_blocks_end_rays<n>(
  stepper: Stepper<n>,
  ray: Ray<n>,
  grid_depth: Depth,
  cell: Point<n>,
  depth: Depth,
  now: Fraction,
  exit: Int,
  later: Fraction,
) {
  require stepper.is_leaving(ray, grid_depth, cell, depth, now, exit), exit >= stepper.end
  require ray.leaves(Cube.around(cell, depth), now, later)

  claim ray.has_passed(Cube<n>.root(grid_depth), later)

  unfold ray.leaves(Cube.around(cell, depth), now, later)
  prove every time: Fraction {
    time.is_less_than(later) or not ray.is_crossing(Cube<n>.root(grid_depth), time)
  } by {
    steppers_span_grid(stepper, ray, grid_depth, time)
    fraction.order_is_transitive(now, later)
    steppers_find_exits(stepper, ray, grid_depth, cell, depth, now, exit, time)
  }

  unfold ray.has_passed(Cube<n>.root(grid_depth), later)
}

internal proof fn exits_are_ahead<n>(
  stepper: Stepper<n>,
  ray: Ray<n>,
  grid_depth: Depth,
  cell: Point<n>,
  depth: Depth,
  now: Fraction,
  exit: Int,
) {
  require stepper.is_leaving(ray, grid_depth, cell, depth, now, exit)

  claim stepper.start <= tick_of(ray, now) < exit and tick_of(ray, now) < stepper.end
  claim exit >= stepper.end or stepper.can_locate(exit)

  cells_are_in_their_cubes(ray, grid_depth, cell, depth, now)
  steppers_span_grid(stepper, ray, grid_depth, now)
  steppers_find_exits(stepper, ray, grid_depth, cell, depth, now, exit, now)
  if exit < stepper.end { steppers_can_locate(stepper, ray, grid_depth, exit) }
}

// Along one axis, the next cell is outside the block just if that axis is one that leaves it.
proof fn axes_step_over_faces<n>(
  axis: Axis,
  ray: Ray<n>,
  index: Int,
  grid_depth: Depth,
  cell: Point<n>,
  next: Point<n>,
  depth: Depth,
  now: Fraction,
  exit: Int,
) {
  require 0 <= index < n,
    axis.is_aimed(ray, index, grid_depth),
    depth <= grid_depth,
    0 <= cell[index] < 1 << grid_depth
  require ray.is_above(index, cell[index], now), not ray.is_above(index, cell[index] + 1, now)
  require tick_of(ray, now) < exit <= axis.exit_from(cell[index], depth),
    exit < no_end,
    axis.is_at(next[index], exit)
  require if ray.direction[index] == 0 {
    ray.origin[index] >= 0
  } else {
    -axis.offset <= exit < axis.tick_at(1 << grid_depth)
  }

  spec has_moved = next[index] >> depth != cell[index] >> depth

  claim 0 <= next[index] < 1 << grid_depth
    and has_moved == (exit == axis.exit_from(cell[index], depth))
  claim if has_moved {
    ray.direction[index] != 0 and axis.tick_at(next[index] ^ axis.flip) == exit
  }

  if ray.direction[index] == 0 {
    still_rays_stay_level(ray, index, cell[index], now)
    still_rays_stay_level(ray, index, cell[index] + 1, now)
    prove next[index] == cell[index]
  } else {
    (was, mirrored, far) =
      (cell[index] ^ axis.flip, next[index] ^ axis.flip, axis.far_plane(cell[index], depth))
    later_planes_have_later_ticks(axis, 0, mirrored + 1)
    later_planes_have_later_ticks(axis, mirrored, 1 << grid_depth)
    flipping_mirrors(next[index], grid_depth)
    flipping_mirrors(cell[index], grid_depth)
    prove 0 <= next[index] < 1 << grid_depth
    planes_are_at_ticks(axis, ray, index, grid_depth, cell[index], now)
    planes_are_at_ticks(axis, ray, index, grid_depth, cell[index] + 1, now)
    prove was
      == if ray.direction[index] > 0 { cell[index] } else { (1 << grid_depth) - 1 - cell[index] }
    prove axis.tick_at(was) < exit and axis.exit_from(cell[index], depth) == axis.tick_at(far)
    later_planes_have_later_ticks(axis, was, mirrored + 1)
    later_planes_have_later_ticks(axis, far, mirrored)
    later_planes_have_later_ticks(axis, far, mirrored + 1)
    prove was <= mirrored <= far and (mirrored == far) == (exit == axis.tick_at(far))
    masks_find_far_faces(cell[index], next[index], depth, grid_depth, ray.direction[index] < 0)
  }
}

proof fn steppers_step_along_axis<n>(
  stepper: Stepper<n>,
  ray: Ray<n>,
  grid_depth: Depth,
  cell: Point<n>,
  next: Point<n>,
  depth: Depth,
  now: Fraction,
  exit: Int,
  index: Int,
) {
  require stepper.is_leaving(ray, grid_depth, cell, depth, now, exit),
    exit < stepper.end,
    stepper.is_at(next, exit),
    0 <= index < n

  spec axis = stepper.axes[index]
  spec has_moved = next[index] >> depth != cell[index] >> depth

  claim 0 <= next[index] < 1 << grid_depth
    and has_moved == (exit == axis.exit_from(cell[index], depth))
  claim if has_moved {
    ray.direction[index] != 0 and axis.tick_at(next[index] ^ axis.flip) == exit
  }

  exits_are_ahead(stepper, ray, grid_depth, cell, depth, now, exit)
  steppers_keep_axes_in_grid(stepper, ray, grid_depth, exit, index)
  unfold is_in_cell(ray, grid_depth, cell, now)
  axes_step_over_faces(axis, ray, index, grid_depth, cell, next, depth, now, exit)
}

// The cell at a block's exit is in the grid, and outside the block.
internal proof fn steppers_leave_blocks<n>(
  stepper: Stepper<n>,
  ray: Ray<n>,
  grid_depth: Depth,
  cell: Point<n>,
  next: Point<n>,
  depth: Depth,
  now: Fraction,
  exit: Int,
) {
  require stepper.is_leaving(ray, grid_depth, cell, depth, now, exit),
    exit < stepper.end,
    stepper.is_at(next, exit)

  claim is_in_grid(next, grid_depth) and not lie_together(next, cell, depth)

  prove every index in 0..n {
    0 <= next[index] < 1 << grid_depth
      and (next[index] >> depth != cell[index] >> depth)
        == (exit == stepper.axes[index].exit_from(cell[index], depth))
  } by {
    steppers_step_along_axis(stepper, ray, grid_depth, cell, next, depth, now, exit, index)
  }

  unfold lie_together(next, cell, depth)
}

proof fn faces_are_at_their_ticks<n>(
  axis: Axis,
  ray: Ray<n>,
  index: Int,
  grid_depth: Depth,
  plane: Int,
  time: Fraction,
) {
  require 0 <= index < n, axis.is_aimed(ray, index, grid_depth), ray.direction[index] != 0
  require time.parts() == (plane * ray.scale - axis.origin, axis.speed)

  claim is_tick(ray, time, axis.tick_at(plane))

  prove tick_rate(ray) == axis.speed * unit_ticks(ray, index)
  prove axis.tick_at(plane) == time.parts().0 * unit_ticks(ray, index)

  unfold is_tick(ray, time, axis.tick_at(plane))
}

// The time of any axis that leaves a block is when the ray leaves it for the next cell.
internal proof fn steppers_time_exits<n>(
  stepper: Stepper<n>,
  ray: Ray<n>,
  grid_depth: Depth,
  cell: Point<n>,
  next: Point<n>,
  depth: Depth,
  now: Fraction,
  exit: Int,
  index: Int,
  later: Fraction,
) {
  require stepper.is_leaving(ray, grid_depth, cell, depth, now, exit),
    exit < stepper.end,
    stepper.is_at(next, exit)
  require 0 <= index < n,
    next[index] >> depth != cell[index] >> depth,
    stepper.is_time_at(index, next[index], later)

  claim is_in_cell(ray, grid_depth, next, later)
    and ray.leaves(Cube.around(cell, depth), now, later)

  exits_are_ahead(stepper, ray, grid_depth, cell, depth, now, exit)
  steppers_leave_blocks(stepper, ray, grid_depth, cell, next, depth, now, exit)
  steppers_step_along_axis(stepper, ray, grid_depth, cell, next, depth, now, exit, index)
  steppers_keep_axes_in_grid(stepper, ray, grid_depth, exit, index)
  faces_are_at_their_ticks(
    stepper.axes[index],
    ray,
    index,
    grid_depth,
    next[index] ^ stepper.axes[index].flip,
    later,
  )
  prove is_tick(ray, later, exit)
  ticks_keep_order(ray, later, exit, now)
  steppers_span_grid(stepper, ray, grid_depth, later)
  steppers_find_cells(stepper, ray, grid_depth, next, later)
  prove is_in_cell(ray, grid_depth, next, later) by {
    unfold is_in_cell(ray, grid_depth, next, later)
  }

  exit_ticks_end_blocks(stepper, ray, grid_depth, cell, depth, now, exit, later)
}

proof fn exit_ticks_end_blocks<n>(
  stepper: Stepper<n>,
  ray: Ray<n>,
  grid_depth: Depth,
  cell: Point<n>,
  depth: Depth,
  now: Fraction,
  exit: Int,
  later: Fraction,
) {
  require stepper.is_leaving(ray, grid_depth, cell, depth, now, exit),
    exit < stepper.end,
    is_tick(ray, later, exit)

  spec cube = Cube.around(cell, depth)

  claim ray.leaves(cube, now, later)

  exits_are_ahead(stepper, ray, grid_depth, cell, depth, now, exit)
  ticks_keep_order(ray, later, exit, now)
  prove every time: Fraction {
    time.is_less_than(now) or ray.is_crossing(cube, time) == time.is_less_than(later)
  } by {
    ticks_keep_order(ray, later, exit, time)
    if time.is_less_than(later) {
      later_times_have_later_ticks(ray, now, time)
      steppers_span_grid(stepper, ray, grid_depth, time)
      steppers_find_exits(stepper, ray, grid_depth, cell, depth, now, exit, time)
    } else {
      steppers_find_exits(stepper, ray, grid_depth, cell, depth, now, exit, later)
      cells_are_in_their_cubes(ray, grid_depth, cell, depth, now)
      rays.rays_never_come_back(ray, cube, now, later, time)
    }
  }

  unfold ray.leaves(cube, now, later)
}

// The ray comes into the grid at the stepper's start, if it does at all.
internal proof fn steppers_start_in_grid<n>(stepper: Stepper<n>, ray: Ray<n>, depth: Depth) {
  require stepper.is_aimed(ray, depth)

  spec grid = Cube<n>.root(depth)

  claim 0 <= stepper.start and ray.is_yet_to_cross(grid, Fraction(0))
  claim if stepper.start >= stepper.end {
    ray.has_passed(grid, Fraction(0))
  } else {
    stepper.can_locate(stepper.start)
  }

  claim tick_of(ray, Fraction(0)) == 0 by { unfold tick_of(ray, Fraction(0)) }
  claim if stepper.start < stepper.end {
    ray.is_crossing(grid, stepper.start_time(ray))
      and tick_of(ray, stepper.start_time(ray)) == stepper.start
  }

  prove 0 <= stepper.start and has_few_ticks(ray, depth) by { unfold stepper.is_aimed(ray, depth) }
  ticks_are_few(ray, depth)
  prove unit_ticks(ray, 0) <= tick_rate(ray) < no_end
  unfold ray.is_yet_to_cross(grid, Fraction(0))
  if stepper.start >= stepper.end {
    prove every time: Fraction { not ray.is_crossing(grid, time) } by {
      steppers_span_grid(stepper, ray, depth, time)
    }

    unfold ray.has_passed(grid, Fraction(0))
  } else {
    start = stepper.start_time(ray)
    steppers_can_locate(stepper, ray, depth, stepper.start)
    unfold is_tick(ray, start, stepper.start)
    ticks_keep_order(ray, start, stepper.start, start)
    steppers_span_grid(stepper, ray, depth, start)
  }
}

internal spec fn Stepper.start_time(self, ray: Ray<n>) -> Fraction {
  Fraction(@start, min(tick_rate(ray), no_end))
}

// The stepper's first cell is the ray's, at the first time that it's in the grid.
internal proof fn steppers_find_first_cell<n>(
  stepper: Stepper<n>,
  ray: Ray<n>,
  depth: Depth,
  cell: Point<n>,
  now: Fraction,
) {
  spec grid = Cube<n>.root(depth)

  require stepper.is_aimed(ray, depth),
    stepper.start < stepper.end,
    stepper.is_at(cell, stepper.start)
  require if stepper.start > 0 {
    ray.is_crossing(grid, now) and ray.is_yet_to_cross(grid, now)
  } else {
    identical(now, Fraction(0))
  }

  claim is_in_cell(ray, depth, cell, now)

  steppers_start_in_grid(stepper, ray, depth)
  steppers_span_grid(stepper, ray, depth, now)
  if stepper.start > 0 {
    unfold ray.is_yet_to_cross(grid, now)
    later_times_have_later_ticks(ray, now, stepper.start_time(ray))
  }

  prove tick_of(ray, now) == stepper.start
  steppers_find_cells(stepper, ray, depth, cell, now)
  rays.cells_decide_cubes(ray, cell, grid, now)
  unfold is_in_cell(ray, depth, cell, now)
}

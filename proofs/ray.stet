// Why a ray that's in a cube stays there until it first meets a far face, and never comes back.

part of ray

// The ray's line has passed the face of a cube that it's heading for along an axis.
internal spec fn Ray.has_left(self, cube: Cube<n>, axis: Int, time: Fraction) -> Bool {
  require 0 <= axis < n

  if @direction[axis] > 0 {
    @is_above(axis, cube.corner[axis] + (1 << cube.depth), time)
  } else {
    @direction[axis] < 0 and not @is_above(axis, cube.corner[axis], time)
  }
}

// `exit` is when the ray stops, or first passes a far face along an axis before `end`.
internal spec fn Ray.is_first_exit(self, cube: Cube<n>, end: Int, exit: Fraction) -> Bool {
  require 0 <= end <= n

  every time: Fraction {
    time.is_less_than(exit)
      == (time.is_less_than(@end) and every axis in 0..end { not @has_left(cube, axis, time) })
  }
}

proof fn earlier_faces_are_first<n>(
  ray: Ray<n>,
  cube: Cube<n>,
  axis: Int,
  exit: Fraction,
  face: Fraction,
) {
  require 0 <= axis < n, ray.is_first_exit(cube, axis, exit)
  require every time: Fraction { ray.has_left(cube, axis, time) != time.is_less_than(face) }

  claim exit.is_less_than(face) or ray.is_first_exit(cube, axis + 1, face)
  claim face.is_less_than(exit) or ray.is_first_exit(cube, axis + 1, exit)

  if not exit.is_less_than(face) { fraction.order_is_transitive(face, exit) }
  if not face.is_less_than(exit) { fraction.order_is_transitive(exit, face) }
}

proof fn planes_are_passed_once<n>(
  ray: Ray<n>,
  axis: Int,
  plane: Int,
  earlier: Fraction,
  later: Fraction,
) {
  require 0 <= axis < n, not later.is_less_than(earlier)

  claim if ray.direction[axis] >= 0 and ray.is_above(axis, plane, earlier) {
    ray.is_above(axis, plane, later)
  }

  claim if ray.direction[axis] <= 0 and ray.is_above(axis, plane, later) {
    ray.is_above(axis, plane, earlier)
  }

  ((a, b), (c, d)) = (earlier.parts(), later.parts())
  (gap, speed) = (ray.origin[axis] - plane * ray.scale, ray.direction[axis])
  (before, after) = (gap * b + speed * a, gap * d + speed * c)
  prove ray.is_above(axis, plane, earlier) == (before > 0 or (before == 0 and speed >= 0))
  prove ray.is_above(axis, plane, later) == (after > 0 or (after == 0 and speed >= 0))
  prove after * b - before * d == speed * (c * b - a * d)
  mul_nonnegative(speed.abs(), c * b - a * d)
  signs_survive_scaling(before, d)
  signs_survive_scaling(after, b)
}

proof fn signs_survive_scaling(number: Int, factor: Int) {
  require factor > 0

  claim (number > 0) == (number * factor > 0) and (number < 0) == (number * factor < 0)
}

internal proof fn rays_stay_until_far_faces<n>(
  ray: Ray<n>,
  cube: Cube<n>,
  enter: Fraction,
  time: Fraction,
) {
  require ray.is_crossing(cube, enter), not time.is_less_than(enter)

  claim ray.is_in(cube, time) == every axis in 0..n { not ray.has_left(cube, axis, time) }
  claim not time.is_less_than(Fraction(0))

  fraction.order_is_transitive(Fraction(0), enter)
  prove every axis in 0..n {
    (low, high) = (cube.corner[axis], cube.corner[axis] + (1 << cube.depth))
    (ray.is_above(axis, low, time) and not ray.is_above(axis, high, time))
      != ray.has_left(cube, axis, time)
  } by {
    planes_are_passed_once(ray, axis, cube.corner[axis], enter, time)
    planes_are_passed_once(ray, axis, cube.corner[axis] + (1 << cube.depth), enter, time)
  }
}

internal proof fn rays_never_come_back<n>(
  ray: Ray<n>,
  cube: Cube<n>,
  enter: Fraction,
  outside: Fraction,
  time: Fraction,
) {
  require ray.is_crossing(cube, enter),
    not outside.is_less_than(enter),
    not ray.is_in(cube, outside),
    not time.is_less_than(outside)

  claim not ray.is_in(cube, time)

  rays_stay_until_far_faces(ray, cube, enter, outside)
  prove every axis in 0..n {
    if ray.has_left(cube, axis, outside) { ray.has_left(cube, axis, time) }
  } by {
    planes_are_passed_once(ray, axis, cube.corner[axis], outside, time)
    planes_are_passed_once(ray, axis, cube.corner[axis] + (1 << cube.depth), outside, time)
  }
}

proof fn first_faces_are_exits<n>(ray: Ray<n>, cube: Cube<n>, enter: Fraction, exit: Fraction) {
  require ray.is_crossing(cube, enter), ray.is_first_exit(cube, n, exit)

  claim ray.leaves(cube, enter, exit)

  rays_stay_until_far_faces(ray, cube, enter, enter)
  prove every time: Fraction {
    time.is_less_than(enter) or ray.is_crossing(cube, time) == time.is_less_than(exit)
  } by {
    rays_stay_until_far_faces(ray, cube, enter, time)
  }

  unfold ray.leaves(cube, enter, exit)
}

proof fn planes_are_in_order<n>(ray: Ray<n>, axis: Int, low: Int, high: Int, time: Fraction) {
  require 0 <= axis < n

  claim if low <= high and ray.is_above(axis, high, time) { ray.is_above(axis, low, time) }

  if low <= high { mul_monotonic(low, high, ray.scale * time.parts().1) }
}

// A ray is in just the cubes that have its cell.
internal proof fn cells_decide_cubes<n>(
  ray: Ray<n>,
  cell: Point<n>,
  cube: Cube<n>,
  time: Fraction,
) {
  require ray.is_at(cell, time)

  claim ray.is_in(cube, time) == cube.has(cell)

  prove every axis in 0..n {
    (low, high) = (cube.corner[axis], cube.corner[axis] + (1 << cube.depth))
    ray.is_above(axis, low, time) == (low <= cell[axis])
      and ray.is_above(axis, high, time) == (high <= cell[axis])
  } by {
    (low, high) = (cube.corner[axis], cube.corner[axis] + (1 << cube.depth))
    planes_are_in_order(ray, axis, low, cell[axis], time)
    planes_are_in_order(ray, axis, cell[axis] + 1, low, time)
    planes_are_in_order(ray, axis, high, cell[axis], time)
    planes_are_in_order(ray, axis, cell[axis] + 1, high, time)
  }
}

internal proof fn rays_never_turn_back<n>(
  ray: Ray<n>,
  cell: Point<n>,
  earlier: Fraction,
  next: Point<n>,
  later: Fraction,
) {
  require ray.is_at(cell, earlier), ray.is_at(next, later), earlier.is_less_than(later)

  claim every axis in 0..n {
    if ray.direction[axis] < 0 { next[axis] <= cell[axis] } else { cell[axis] <= next[axis] }
  } by {
    planes_are_passed_once(ray, axis, cell[axis], earlier, later)
    planes_are_passed_once(ray, axis, cell[axis] + 1, earlier, later)
    planes_are_in_order(ray, axis, next[axis] + 1, cell[axis], later)
    planes_are_in_order(ray, axis, cell[axis] + 1, next[axis], later)
  }
}

internal proof fn exits_are_later<n>(ray: Ray<n>, cube: Cube<n>, enter: Fraction, exit: Fraction) {
  require ray.leaves(cube, enter, exit)

  claim enter.is_less_than(exit)
    and ray.is_crossing(cube, enter)
    and not ray.is_crossing(cube, exit)

  unfold ray.leaves(cube, enter, exit)
}

// A cube's span is still its span from any time within it.
internal proof fn rays_leave_from_any_time<n>(
  ray: Ray<n>,
  cube: Cube<n>,
  enter: Fraction,
  later: Fraction,
  exit: Fraction,
) {
  require ray.leaves(cube, enter, exit), not later.is_less_than(enter)

  claim ray.is_crossing(cube, later) == later.is_less_than(exit)
  claim if later.is_less_than(exit) {
    ray.leaves(cube, later, exit)
  } else {
    ray.has_passed(cube, later)
  }

  unfold ray.leaves(cube, enter, exit)
  unfold ray.leaves(cube, later, exit)
  unfold ray.has_passed(cube, later)
  fraction.order_is_transitive(enter, later)
  if not later.is_less_than(exit) { fraction.order_is_transitive(exit, later) }
}

// The ray doesn't cross a cube at `now`, or at any later time.
internal spec fn Ray.has_passed(self, cube: Cube<n>, now: Fraction) -> Bool {
  opaque

  every time: Fraction { time.is_less_than(now) or not @is_crossing(cube, time) }
}

// The ray doesn't cross a cube before `now`.
internal spec fn Ray.is_yet_to_cross(self, cube: Cube<n>, now: Fraction) -> Bool {
  opaque

  every time: Fraction { not (time.is_less_than(now) and @is_crossing(cube, time)) }
}

internal proof fn cubes_are_in_largest_grid<n>(ray: Ray<n>, cube: Cube<n>, time: Fraction) {
  require ray.is_in(cube, time)

  claim ray.is_in(Cube<n>.root(geometry.max_depth), time)

  rays_in_blocks_are_in_grids(ray, Cube<n>.root(geometry.max_depth), cube)
}

// Why a stepper's ticks say just what fractions would.

part of stepper

// The tick that a time is in.
internal spec fn tick_of<n>(ray: Ray<n>, time: Fraction) -> Int {
  opaque

  (numerator, denominator) = time.parts()
  (numerator * tick_rate(ray)).floor_div(denominator)
}

proof fn ticks_round_down<n>(ray: Ray<n>, time: Fraction, tick: Int) {
  claim (tick_of(ray, time) < tick) == (time.parts().0 * tick_rate(ray) < tick * time.parts().1)

  unfold tick_of(ray, time)
  (numerator, denominator) = time.parts()
  prove tick_of(ray, time) * denominator
    <= numerator * tick_rate(ray)
    < (tick_of(ray, time) + 1) * denominator
  scaling_keeps_order(tick_of(ray, time), tick, denominator)
  scaling_keeps_order(tick, tick_of(ray, time) + 1, denominator)
}

// A time is exactly at a tick's start.
internal spec fn is_tick<n>(ray: Ray<n>, time: Fraction, tick: Int) -> Bool {
  opaque

  time.parts().0 * tick_rate(ray) == tick * time.parts().1
}

internal proof fn ticks_keep_order<n>(ray: Ray<n>, start: Fraction, tick: Int, time: Fraction) {
  require is_tick(ray, start, tick)

  claim tick_of(ray, start) == tick
  claim time.is_less_than(start) == (tick_of(ray, time) < tick)

  unfold is_tick(ray, start, tick)
  ticks_round_down(ray, time, tick)
  ticks_round_down(ray, start, tick)
  ticks_round_down(ray, start, tick + 1)
  ((a, b), (c, d)) = (time.parts(), start.parts())
  scaling_keeps_order(a * d, c * b, tick_rate(ray))
  scaling_keeps_order(a * tick_rate(ray), tick * b, d)
  prove c * b * tick_rate(ray) == tick * b * d
}

// The ray passes each plane at the start of a tick.
proof fn planes_are_at_ticks<n>(
  axis: Axis,
  ray: Ray<n>,
  index: Int,
  depth: Depth,
  plane: Int,
  time: Fraction,
) {
  require 0 <= index < n, axis.is_aimed(ray, index, depth), ray.direction[index] != 0

  claim ray.is_above(index, plane, time)
    == if ray.direction[index] > 0 {
      tick_of(ray, time) >= axis.tick_at(plane)
    } else {
      tick_of(ray, time) < axis.tick_at((1 << depth) - plane)
    }

  (numerator, denominator) = time.parts()
  mirrored = if ray.direction[index] > 0 { plane } else { (1 << depth) - plane }
  distance = mirrored * ray.scale - axis.origin
  unit = unit_ticks(ray, index)
  prove axis.tick_at(mirrored) == distance * unit
  prove tick_rate(ray) == axis.speed * unit
  ticks_round_down(ray, time, axis.tick_at(mirrored))
  scaling_keeps_order(numerator * axis.speed, distance * denominator, unit)
  prove (tick_of(ray, time) < axis.tick_at(mirrored))
    == (numerator * axis.speed < distance * denominator)
  prove distance
    == if ray.direction[index] > 0 {
      plane * ray.scale - ray.origin[index]
    } else {
      ray.origin[index] - plane * ray.scale
    }
}

proof fn still_rays_stay_level<n>(ray: Ray<n>, index: Int, plane: Int, time: Fraction) {
  require 0 <= index < n, ray.direction[index] == 0

  claim ray.is_above(index, plane, time) == (ray.origin[index] >= plane * ray.scale)

  scaling_keeps_order(ray.origin[index], plane * ray.scale, time.parts().1)
}

proof fn rays_run_between_ticks<n>(ray: Ray<n>, depth: Depth, time: Fraction) {
  require has_few_ticks(ray, depth)

  claim if ray.is_segment() {
    ray.is_running(time) == (0 <= tick_of(ray, time) < tick_rate(ray))
  } else {
    tick_of(ray, time) >= no_end or ray.is_running(time) == (0 <= tick_of(ray, time))
  }

  (numerator, denominator) = time.parts()
  ticks_round_down(ray, time, 0)
  ticks_round_down(ray, time, tick_rate(ray))
  ticks_round_down(ray, time, no_end)
  scaling_keeps_order(numerator, 0, tick_rate(ray))
  scaling_keeps_order(numerator, denominator, tick_rate(ray))
  if numerator >= 0 { mul_monotonic(1, tick_rate(ray), numerator) }
}

// The ray is in the grid for just the ticks from `start` up to `end`.
internal proof fn steppers_span_grid<n>(
  stepper: Stepper<n>,
  ray: Ray<n>,
  depth: Depth,
  time: Fraction,
) {
  require stepper.is_aimed(ray, depth)

  claim ray.is_crossing(Cube<n>.root(depth), time)
    == (stepper.start <= tick_of(ray, time) < stepper.end)

  unfold stepper.is_aimed(ray, depth)
  tick = tick_of(ray, time)
  rays_run_between_ticks(ray, depth, time)
  ticks_are_few(ray, depth)
  prove every index in 0..n {
    axis = stepper.axes[index]
    (ray.is_above(index, 0, time) and not ray.is_above(index, 1 << depth, time))
      == if ray.direction[index] == 0 {
        0 <= ray.origin[index] < ray.scale << depth
      } else {
        -axis.offset <= tick < axis.tick_at(1 << depth)
      }
  } by {
    if ray.direction[index] == 0 {
      still_rays_stay_level(ray, index, 0, time)
      still_rays_stay_level(ray, index, 1 << depth, time)
    } else {
      planes_are_at_ticks(stepper.axes[index], ray, index, depth, 0, time)
      planes_are_at_ticks(stepper.axes[index], ray, index, depth, 1 << depth, time)
    }
  }
}

// Along each axis, a tick of the stepper's span is one when the ray is in the grid.
proof fn steppers_keep_axes_in_grid<n>(
  stepper: Stepper<n>,
  ray: Ray<n>,
  depth: Depth,
  tick: Int,
  index: Int,
) {
  require stepper.is_aimed(ray, depth), stepper.start <= tick < stepper.end, 0 <= index < n

  spec axis = stepper.axes[index]

  claim axis.is_aimed(ray, index, depth) and stepper.scale == ray.scale and axis.can_locate(tick)
  claim if ray.direction[index] == 0 {
    0 <= ray.origin[index] < ray.scale << depth
  } else {
    -axis.offset <= tick < axis.tick_at(1 << depth)
  }

  unfold stepper.is_aimed(ray, depth)
}

internal proof fn steppers_can_locate<n>(
  stepper: Stepper<n>,
  ray: Ray<n>,
  depth: Depth,
  tick: Int,
) {
  require stepper.is_aimed(ray, depth), stepper.start <= tick < stepper.end

  claim stepper.can_locate(tick)

  prove every index in 0..n { stepper.axes[index].can_locate(tick) } by {
    steppers_keep_axes_in_grid(stepper, ray, depth, tick, index)
  }
}

internal spec fn Stepper.can_locate(self, tick: Int) -> Bool {
  every index in 0..n { @axes[index].can_locate(tick) }
}

internal spec fn Stepper.is_at(self, cell: Point<n>, tick: Int) -> Bool {
  every index in 0..n { @axes[index].is_at(cell[index], tick) }
}

proof fn flipping_mirrors(coordinate: Int, depth: Depth) {
  require Int.min_value() <= coordinate <= Int.max_value()

  spec flip = (1 << depth) - 1

  claim (0 <= coordinate <= flip) == (0 <= coordinate ^ flip <= flip) by bits
  claim if 0 <= coordinate <= flip { coordinate ^ flip == flip - coordinate } by bits
}

proof fn later_planes_have_later_ticks(axis: Axis, near: Int, far: Int) {
  require axis.ticks_per_cell > 0

  claim (near < far) == (axis.tick_at(near) < axis.tick_at(far))

  scaling_keeps_order(near, far, axis.ticks_per_cell)
}

// The cell that a stepper finds for a tick is in the grid, and is the ray's for all of that tick.
internal proof fn steppers_find_cells<n>(
  stepper: Stepper<n>,
  ray: Ray<n>,
  depth: Depth,
  cell: Point<n>,
  time: Fraction,
) {
  spec tick = tick_of(ray, time)

  require stepper.is_aimed(ray, depth),
    stepper.start <= tick < stepper.end,
    stepper.is_at(cell, tick)

  claim ray.is_at(cell, time)

  prove every index in 0..n {
    ray.is_above(index, cell[index], time) and not ray.is_above(index, cell[index] + 1, time)
  } by {
    steppers_keep_axes_in_grid(stepper, ray, depth, tick, index)
    axes_find_coordinates(stepper.axes[index], ray, index, depth, cell[index], time)
  }
}

proof fn axes_find_coordinates<n>(
  axis: Axis,
  ray: Ray<n>,
  index: Int,
  depth: Depth,
  coordinate: Int,
  time: Fraction,
) {
  spec tick = tick_of(ray, time)

  require Int.min_value() <= coordinate <= Int.max_value()
  require 0 <= index < n, axis.is_aimed(ray, index, depth), axis.is_at(coordinate, tick)
  require if ray.direction[index] == 0 {
    ray.origin[index] >= 0
  } else {
    -axis.offset <= tick < axis.tick_at(1 << depth)
  }

  claim ray.is_above(index, coordinate, time) and not ray.is_above(index, coordinate + 1, time)

  if ray.direction[index] == 0 {
    still_rays_stay_level(ray, index, coordinate, time)
    still_rays_stay_level(ray, index, coordinate + 1, time)
  } else {
    mirrored = coordinate ^ axis.flip
    later_planes_have_later_ticks(axis, 0, mirrored + 1)
    later_planes_have_later_ticks(axis, mirrored, 1 << depth)
    flipping_mirrors(coordinate, depth)
    prove mirrored
      == if ray.direction[index] > 0 { coordinate } else { (1 << depth) - 1 - coordinate }
    planes_are_at_ticks(axis, ray, index, depth, coordinate, time)
    planes_are_at_ticks(axis, ray, index, depth, coordinate + 1, time)
  }
}

// Why a stepper's sums fit in an Int, for any cell of its grid.

part of stepper

internal spec fn Stepper.can_exit(self, cell: Point<n>, depth: Depth) -> Bool {
  every index in 0..n { @axes[index].can_exit(cell[index], depth) }
}

spec fn Axis.can_exit(self, coordinate: Int, depth: Depth) -> Bool {
  0 <= ((coordinate ^ @flip) | ((1 << depth) - 1)) * @ticks_per_cell <= no_end
    and -2 * no_end <= @first_exit <= 2 * no_end
}

internal spec fn Stepper.can_time(self, index: Int, coordinate: Int) -> Bool {
  0 <= index < n
    and 0 <= (coordinate ^ @axes[index].flip) * @scale <= no_end / 2
    and -3 * no_end <= @axes[index].origin <= 3 * no_end
}

proof fn blocks_end_in_grid(mirrored: Int, depth: Depth, grid_depth: Depth) {
  require 0 <= mirrored < 1 << grid_depth, depth <= grid_depth

  claim 0 <= mirrored | ((1 << depth) - 1) < 1 << grid_depth by bits
}

internal proof fn exits_fit<n>(
  stepper: Stepper<n>,
  ray: Ray<n>,
  grid_depth: Depth,
  cell: Point<n>,
  depth: Depth,
) {
  require stepper == Stepper<n>.idle() or stepper.is_aimed(ray, grid_depth)
  require is_in_grid(cell, grid_depth), depth <= grid_depth

  claim stepper.can_exit(cell, depth)

  if stepper.is_aimed(ray, grid_depth) {
    unfold stepper.is_aimed(ray, grid_depth)
    prove every index in 0..n { stepper.axes[index].can_exit(cell[index], depth) } by {
      axis_exits_fit(stepper.axes[index], ray, index, grid_depth, cell[index], depth)
    }
  }
}

proof fn axis_exits_fit<n>(
  axis: Axis,
  ray: Ray<n>,
  index: Int,
  grid_depth: Depth,
  coordinate: Int,
  depth: Depth,
) {
  require 0 <= index < n, has_few_ticks(ray, grid_depth), axis.is_aimed(ray, index, grid_depth)
  require 0 <= coordinate < 1 << grid_depth, depth <= grid_depth

  claim axis.can_exit(coordinate, depth)

  if ray.direction[index] != 0 {
    last = (coordinate ^ axis.flip) | ((1 << depth) - 1)
    axis_ticks_are_few(ray, index, grid_depth)
    flipping_mirrors(coordinate, grid_depth)
    blocks_end_in_grid(coordinate ^ axis.flip, depth, grid_depth)
    mul_nonnegative(last, axis.ticks_per_cell)
    mul_monotonic(last, 1 << grid_depth, axis.ticks_per_cell)
  }
}

internal proof fn times_fit<n>(
  stepper: Stepper<n>,
  ray: Ray<n>,
  grid_depth: Depth,
  cell: Point<n>,
  tick: Int,
  index: Int,
) {
  require stepper.is_aimed(ray, grid_depth), stepper.is_at(cell, tick)
  require is_in_grid(cell, grid_depth), 0 <= index < n

  claim stepper.can_time(index, cell[index])

  unfold stepper.is_aimed(ray, grid_depth)
  mirrored = cell[index] ^ stepper.axes[index].flip
  flipping_mirrors(cell[index], grid_depth)
  prove 1 << grid_depth <= 1 << geometry.max_depth and ray.scale << grid_depth <= 1 << 60 by {
    cases grid_depth
  }

  prove 0 <= mirrored <= 1 << geometry.max_depth
  mul_nonnegative(mirrored, ray.scale)
  mul_monotonic(mirrored, 1 << geometry.max_depth, ray.scale)
}

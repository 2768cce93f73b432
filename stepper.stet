// Moves a ray from block to block with a few operations on Ints, if its numbers are small enough.
//
// Time is counted in ticks, which are so short that the ray only meets a face on a whole one. The
// grid is mirrored so that the ray rises along every axis.

import ./fraction { Fraction }
import ./geometry { Depth, Point }
import ./ray { Ray }

const no_end = 1 << 61

type Tick = Int where -no_end <= it <= no_end
type Shift = Int where 0 <= it < 64

// At tick t, the ray's mirrored coordinate is (t + offset) / ticks_per_cell, rounded down, and an
// exclusive or with `flip` gives the real one. `origin` is mirrored too, and `first_exit` is the
// tick when the coordinate would reach 1.
//
// With the defaults, the mirrored coordinate stays at 0, and no face is ever met.
type Axis {
  ticks_per_cell: Tick = 0,
  offset: Tick = 0,
  first_exit: Int = no_end,
  reciprocal: u64 = 0,
  shift: Shift = 0,
  flip: Int = 0,
  origin: Int = 0,
  speed: Int where it > 0 = 1,
}

// The ray is in the grid from the tick `start` until the tick `end`.
internal type Stepper<n> {
  axes: [Axis; n] = [Axis {}; n],
  scale: Int = 1,
  internal readonly start: Tick = 0,
  internal readonly end: Tick = 0,
}

// A stepper for a ray that misses the grid.
internal inline fn Stepper.idle() -> Stepper<n> { Stepper<n> {} }

// Whether each of a ray's ticks in a grid fits in a Tick.
internal inline fn can_step<n>(ray: Ray<n>, depth: Depth) -> Bool {
  var farthest = 0, bits = 0
  for axis in 0..n {
    farthest |= ray.origin[axis].abs() + (ray.scale << depth)
    bits += ray.direction[axis].abs().bit_width()
  }

  bits + farthest.bit_width() <= 60
}

// Sets up an idle stepper for a ray that `can_step`.
internal inline fn Stepper.aim(edit self, ray: Ray<n>, depth: Depth) {
  (side, width) = (1 << depth, ray.scale << depth)
  var start = 0, end = no_end
  for axis in 0..n { @axes[axis].speed = max(ray.direction[axis].abs(), 1) }
  for index in 0..n {
    // There are two ticks or more in a cell, so that the reciprocal fits in 64 bits.
    var ticks_per_unit = 2
    for other in 0..n {
      ticks_per_unit *= if other == index { 1 } else { @axes[other].speed }
    }

    edit axis = @axes[index]
    if index == 0 and ray.is_segment() { end = ticks_per_unit * axis.speed }
    (origin, direction) = (ray.origin[index], ray.direction[index])
    if direction == 0 {
      axis.flip = origin / ray.scale
      if not 0 <= origin < width { end = 0 }
      continue
    }

    axis.flip = (direction >> 63) & (side - 1)
    axis.origin = origin + ((direction >> 63) & (width - 2 * origin))
    axis.offset = axis.origin * ticks_per_unit
    axis.ticks_per_cell = ray.scale * ticks_per_unit

    axis.first_exit = axis.ticks_per_cell - axis.offset

    // The reciprocal is rounded up, and has enough bits to divide any number below 2^63 exactly.
    bits = (axis.ticks_per_cell - 1).bit_width()
    axis.reciprocal =
      ((u64(1) << (bits - 1)) - 1).div_wide(u64.max_value(), u64(axis.ticks_per_cell)).0 + 1
    axis.shift = bits - 1
    start = max(start, -axis.offset)
    end = min(end, side * axis.ticks_per_cell - axis.offset)
  }

  (@scale, @start, @end) = (ray.scale, start, end)
}

// The cell that the ray is in just after a tick from `start` up to `end`.
internal inline fn Stepper.cell_after(self, tick: Int) -> Point<n> {
  var cell = [0; n]
  for index in 0..n {
    ticks = u64(tick + @axes[index].offset)
    cell[index] =
      Int.wrap(ticks.mul_high(@axes[index].reciprocal) >> @axes[index].shift) ^ @axes[index].flip
  }

  cell
}

// When the ray leaves the block of some depth around a cell.
internal inline fn Stepper.exit_from(self, cell: Point<n>, depth: Depth) -> Int {
  var exit = Int.max_value()
  for index in 0..n {
    last = (cell[index] ^ @axes[index].flip) | ((1 << depth) - 1)
    exit = min(exit, last * @axes[index].ticks_per_cell + @axes[index].first_exit)
  }

  exit
}

// When the ray passes into a coordinate on an axis.
internal inline fn Stepper.time_at(self, index: Int, coordinate: Int) -> Fraction {
  Fraction((coordinate ^ @axes[index].flip) * @scale - @axes[index].origin, @axes[index].speed)
}

// Moves a ray from block to block with a few operations on Ints, if its numbers are small enough.
//
// Time is counted in ticks, which are so short that the ray only meets a face on a whole one. The
// grid is mirrored so that the ray rises along every axis.

part proofs/ticks, proofs/stepper, proofs/steps, proofs/bounds

import ./fraction { Fraction }
import ./geometry { Cube, Depth, Point }
import ./ray as rays { Ray }
import ./root { is_in_grid }
import ./slots { lie_together }

const no_end = 1 << 61

type Tick = Int where -no_end <= it <= no_end
type Shift = Int where 0 <= it < 64

// At tick t, the ray's mirrored coordinate is (t + offset) / ticks_per_cell, rounded down, and an
// exclusive or with `flip` gives the real one. `origin` is mirrored too, and `first_exit` is the
// tick when the coordinate would reach 1.
//
// With the defaults, the mirrored coordinate stays at 0, and no face is ever met.
type Axis {
  ticks_per_cell: Tick = 0,
  offset: Tick = 0,
  first_exit: Int = no_end,
  reciprocal: u64 = 0,
  shift: Shift = 0,
  flip: Int = 0,
  origin: Int = 0,
  speed: Int where it > 0 = 1,
}

// The ray is in the grid from the tick `start` until the tick `end`.
internal type Stepper<n> {
  axes: [Axis; n] = [Axis {}; n],
  scale: Int = 1,
  internal readonly start: Tick = 0,
  internal readonly end: Tick = 0,
}

// A stepper for a ray that misses the grid.
internal inline fn Stepper.idle() -> Stepper<n> { Stepper<n> {} }

// Whether each of a ray's ticks in a grid fits in a Tick.
internal inline fn can_step<n>(ray: Ray<n>, depth: Depth) -> Bool {
  claim never panics
  claim if result { has_few_ticks(ray, depth) }

  var farthest = 0, bits = 0
  for axis in 0..n {
    farthest |= ray.origin[axis].abs() + (ray.scale << depth)
    bits += ray.direction[axis].abs().bit_width()
  }

  proof few_bits_make_few_ticks(ray, depth, farthest, bits)
  bits + farthest.bit_width() <= 60
}

// Sets up an idle stepper for a ray that `can_step`.
internal inline fn Stepper.aim(edit self, ray: Ray<n>, depth: Depth) {
  proved require self == Stepper<n>.idle(), has_few_ticks(ray, depth)

  claim never panics
  claim @is_aimed(ray, depth)

  var start = 0, end = no_end
  proof ticks_are_few(ray, depth)
  for index in 0..n {
    invariant every axis in 0..n {
      if axis < index { @axes[axis].is_aimed(ray, axis, depth) } else { @axes[axis] == Axis {} }
    }

    invariant start == @start_after(index) and end == @end_after(index, ray, depth)
    invariant 0 <= start <= no_end and -no_end <= end <= no_end

    ticks_per_unit = ticks_in_unit(ray, index, proof_only(depth))
    edit axis = @axes[index]
    axis.aim(ray, index, depth, ticks_per_unit)
    if index == 0 and ray.is_segment() { end = ticks_per_unit * axis.speed }
    if ray.direction[index] == 0 {
      if not 0 <= ray.origin[index] < ray.scale << depth { end = 0 }
    } else {
      start = max(start, -axis.offset)
      end = min(end, (1 << depth) * axis.ticks_per_cell - axis.offset)
    }
  }

  (@scale, @start, @end) = (ray.scale, start, end)
}

// There are two ticks or more in a cell, so that the reciprocal fits in 64 bits.
inline fn ticks_in_unit<n>(ray: Ray<n>, index: Int, depth: ProofOnly<Depth>) -> Int {
  proved require 0 <= index < n, has_few_ticks(ray, depth)

  claim never panics
  claim result == unit_ticks(ray, index)

  proof axis_ticks_are_few(ray, index, depth)
  proof unfold unit_ticks(ray, index)
  (first, second) = (if index == 0 { 1 } else { 0 }, if index == 2 { 1 } else { 2 })
  2 * speed_along(ray, first) * speed_along(ray, second)
}

inline fn speed_along<n>(ray: Ray<n>, index: Int) -> Int {
  if 0 <= index < n { max(ray.direction[index].abs(), 1) } else { 1 }
}

inline fn Axis.aim<n>(edit self, ray: Ray<n>, index: Int, depth: Depth, ticks_per_unit: Int) {
  proved require self == Axis {}, 0 <= index < n, ticks_per_unit == unit_ticks(ray, index)
  proved require has_few_ticks(ray, depth)

  claim never panics
  claim @is_aimed(ray, index, depth)

  proof axis_ticks_are_few(ray, index, depth)
  (side, width) = (1 << depth, ray.scale << depth)
  (origin, direction) = (ray.origin[index], ray.direction[index])
  @speed = speed_along(ray, index)
  if direction == 0 {
    @flip = origin / ray.scale
    return
  }

  @flip = (direction >> 63) & (side - 1)
  @origin = origin + ((direction >> 63) & (width - 2 * origin))
  prove @flip == (if direction < 0 { side - 1 } else { 0 })
    and @origin == mirrored_origin(ray, index, depth)
  @offset = @origin * ticks_per_unit
  @ticks_per_cell = ray.scale * ticks_per_unit
  @first_exit = @ticks_per_cell - @offset
  (@reciprocal, @shift) = reciprocal_of(@ticks_per_cell)
}

// The reciprocal is rounded up, and has enough bits to divide any number below 2^63 exactly.
inline fn reciprocal_of(divisor: Tick) -> (u64, Shift) {
  proved require divisor >= 2

  claim never panics
  claim is_reciprocal(result.0, result.1, divisor)

  shift = (divisor - 1).bit_width() - 1
  prove 0 <= shift and 1 << shift < divisor <= 2 << shift
  (quotient, remainder) = ((u64(1) << shift) - 1).div_wide(u64.max_value(), u64(divisor))
  proof rounding_up_gives_reciprocal(quotient, remainder, shift, divisor)
  (quotient + 1, shift)
}

// The cell that the ray is in just after a tick from `start` up to `end`.
internal inline fn Stepper.cell_after(self, tick: Int) -> Point<n> {
  proved require @can_locate(tick)

  claim never panics
  claim @is_at(result, tick)

  var cell = [0; n]
  for index in 0..n { cell[index] = @axes[index].coordinate_after(tick) }
  cell
}

inline fn Axis.coordinate_after(self, tick: Int) -> Int {
  proved require @can_locate(tick)

  claim never panics
  claim @is_at(result, tick)

  mirrored = u64(tick + @offset).mul_high(@reciprocal) >> @shift
  proof if @ticks_per_cell > 0 {
    reciprocals_divide(tick + @offset, @reciprocal, @shift, @ticks_per_cell, mirrored)
  }

  prove (Int.wrap(mirrored) ^ @flip) ^ @flip == Int.wrap(mirrored)
  Int.wrap(mirrored) ^ @flip
}

// When the ray leaves the block of some depth around a cell.
internal inline fn Stepper.exit_from(self, cell: Point<n>, depth: Depth) -> Int {
  proved require @can_exit(cell, depth)

  claim never panics
  claim @is_exit(cell, depth, result)

  var exit = Int.max_value()
  for index in 0..n {
    last = (cell[index] ^ @axes[index].flip) | ((1 << depth) - 1)
    exit = min(exit, last * @axes[index].ticks_per_cell + @axes[index].first_exit)
  }

  exit
}

// When the ray passes into a coordinate on an axis.
internal inline fn Stepper.time_at(self, index: Int, coordinate: Int) -> Fraction {
  proved require @can_time(index, coordinate)

  claim never panics
  claim @is_time_at(index, coordinate, result)

  Fraction((coordinate ^ @axes[index].flip) * @scale - @axes[index].origin, @axes[index].speed)
}

// The claims are written in terms of these definitions.

// The stepper has a ray's numbers in a grid.
internal spec fn Stepper.is_aimed(self, ray: Ray<n>, depth: Depth) -> Bool {
  opaque

  n <= 3
    and @scale == ray.scale
    and has_few_ticks(ray, depth)
    and (every index in 0..n { @axes[index].is_aimed(ray, index, depth) })
    and @start == @start_after(n)
    and @end == @end_after(n, ray, depth)
}

// The first tick when the ray has started, and has reached the grid along the axes before `end`.
spec fn Stepper.start_after(self, end: Int) -> Int {
  require 0 <= end <= n

  var start = 0
  for index in 0..n {
    if index < end { start = max(start, -@axes[index].offset) }
  }

  start
}

// The first tick when the ray has stopped, or has left the grid along an axis before `end`.
spec fn Stepper.end_after(self, end: Int, ray: Ray<n>, depth: Depth) -> Int {
  require 0 <= end <= n

  var last = if end > 0 and ray.is_segment() { tick_rate(ray) } else { no_end }
  for index in 0..n {
    if index < end and ray.direction[index] != 0 {
      last = min(last, @axes[index].tick_at(1 << depth))
    }

    if index < end
        and ray.direction[index] == 0
        and not 0 <= ray.origin[index] < ray.scale << depth {
      last = 0
    }
  }

  last
}

spec fn Axis.is_aimed<n>(self, ray: Ray<n>, index: Int, depth: Depth) -> Bool {
  require 0 <= index < n

  if n > 3 { return false }
  direction = ray.direction[index]
  if direction == 0 {
    return self == Axis { flip: @flip } and @flip == ray.origin[index] / ray.scale
  }

  @speed == direction.abs()
    and @flip == (if direction < 0 { (1 << depth) - 1 } else { 0 })
    and @origin == mirrored_origin(ray, index, depth)
    and @offset == @origin * unit_ticks(ray, index)
    and @ticks_per_cell == ray.scale * unit_ticks(ray, index)
    and @first_exit == @tick_at(1)
    and is_reciprocal(@reciprocal, @shift, @ticks_per_cell)
    and -no_end < @tick_at(1 << depth) < no_end
}

// When the mirrored coordinate reaches a plane.
spec fn Axis.tick_at(self, plane: Int) -> Int { plane * @ticks_per_cell - @offset }

spec fn Axis.can_locate(self, tick: Int) -> Bool {
  0 <= tick + @offset <= 2 * no_end
    and if @ticks_per_cell == 0 {
      @reciprocal == 0
    } else {
      is_reciprocal(@reciprocal, @shift, @ticks_per_cell)
    }
}

// The ray has a coordinate just after a tick.
spec fn Axis.is_at(self, coordinate: Int, tick: Int) -> Bool {
  mirrored = coordinate ^ @flip
  if @ticks_per_cell == 0 {
    coordinate == @flip
  } else {
    @tick_at(mirrored) <= tick < @tick_at(mirrored + 1)
  }
}

spec fn Axis.exit_from(self, coordinate: Int, depth: Depth) -> Int {
  ((coordinate ^ @flip) | ((1 << depth) - 1)) * @ticks_per_cell + @first_exit
}

// `exit` is the first tick when some axis leaves the block of some depth around a cell.
internal spec fn Stepper.is_exit(self, cell: Point<n>, depth: Depth, exit: Int) -> Bool {
  (every index in 0..n { exit <= @axes[index].exit_from(cell[index], depth) })
    and any index in 0..n { exit == @axes[index].exit_from(cell[index], depth) }
}

internal spec fn Stepper.is_time_at(self, index: Int, coordinate: Int, time: Fraction) -> Bool {
  0 <= index < n
    and time.parts()
      == ((coordinate ^ @axes[index].flip) * @scale - @axes[index].origin, @axes[index].speed)
}

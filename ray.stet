// Exact rays, and the times that they spend in cubes.
//
// The cell [x, y] is the square from x up to x + 1 and from y up to y + 1, without its upper edges.
// A ray crosses a cube only if it stays in it for some time, so touching one at a point isn't
// enough.

part proofs/ray, proofs/sight, proofs/walks

import ./fraction { Fraction }
import ./geometry { Cube, Depth, Point }

// The largest grid is 2^60 units wide at the finest scale. Within these limits, the parts of every
// time fit in an Int.
pub const max_scale = 1 << 20
pub const max_coordinate = 1 << 60

// At time t, the ray is at (origin + t * direction) / scale. It runs from time 0 until `end`.
pub type Ray<n> {
  internal readonly origin: [Int; n],
  internal readonly direction: [Int; n],
  internal readonly scale: Int,
  internal readonly end: Fraction,
}
  claim 1 <= @scale <= max_scale
  claim every axis in 0..n {
    -(1 << 62) <= @origin[axis] <= 1 << 62 and -(1 << 62) <= @direction[axis] <= 1 << 62
  }
  claim @end.parts() == (1, 1) or (@end.parts() == endless.parts() and @direction != [0; n])

// Even the slowest ray has left the largest grid by then.
const endless = Fraction(Int.max_value())

pub type InvalidRay = no_direction | coordinate_out_of_range | scale_out_of_range

InvalidRay is Shown {
  fn text(self) -> Text {
    match self {
      :no_direction => "a ray's direction can't be zero"
      :coordinate_out_of_range => "a ray's coordinates must be from -2^60 to 2^60"
      :scale_out_of_range => "a ray's scale must be from 1 to 2^20"
    }
  }
}

// A ray that starts at `origin` and moves by `direction` in each unit of time, forever. Both are in
// units of 1/scale of a cell.
pub fn Ray.new(origin: [Int; n], direction: [Int; n], scale: Int) -> Ray<n> fails InvalidRay {
  claim succeeds
    == (1 <= scale <= max_scale
      and is_in_range(origin)
      and is_in_range(direction)
      and direction != [0; n])
  claim if succeeds {
    result.origin == origin
      and result.direction == direction
      and result.scale == scale
      and not result.is_segment()
  }

  check_scale(scale)
  check_coordinates(origin)
  check_direction(direction)
  Ray { origin, direction, scale, end: endless }
}

// A ray that's at `start` at time 0, and stops at `end` at time 1. Both are in units of 1/scale of
// a cell. If they're the same point, it spends that time in the point's cell.
pub fn Ray.segment(start: [Int; n], end: [Int; n], scale: Int) -> Ray<n> fails InvalidRay {
  claim succeeds == (1 <= scale <= max_scale and is_in_range(start) and is_in_range(end))
  claim if succeeds {
    result.origin == start and result.scale == scale and result.is_segment()
  }

  claim if succeeds {
    every axis in 0..n { result.origin[axis] + result.direction[axis] == end[axis] }
  }

  check_scale(scale)
  check_coordinates(start)
  check_coordinates(end)
  var direction = end
  for axis in 0..n { direction[axis] -= start[axis] }
  Ray { origin: start, direction, scale, end: Fraction(1) }
}

// A ray that starts at the center of a cell, and moves by `direction` cells in each unit of time.
pub fn Ray.from_cell(cell: Point<n>, direction: [Int; n]) -> Ray<n> fails InvalidRay {
  claim succeeds == (is_in_range(cell) and is_in_range(direction) and direction != [0; n])
  claim if succeeds { result.is_at_center(cell, 0) and not result.is_segment() }
  claim if succeeds {
    every axis in 0..n { result.direction[axis] == direction[axis] * result.scale }
  }

  Ray.new(cell, direction, 1).moved_to_center()
}

// The segment from the center of one cell to the center of another, as for a line of sight.
pub fn Ray.between_cells(start: Point<n>, end: Point<n>) -> Ray<n> fails InvalidRay {
  claim succeeds == (is_in_range(start) and is_in_range(end))
  claim if succeeds {
    result.is_at_center(start, 0) and result.is_at_center(end, 1) and result.is_segment()
  }

  Ray.segment(start, end, 1).moved_to_center()
}

// Whether the ray stops at time 1.
internal fn Ray.is_segment(self) -> Bool { @end.parts() == (1, 1) }

// Moves a ray whose scale is 1 by half a cell along each axis.
fn Ray.moved_to_center(self) -> Ray<n> {
  proved require every axis in 0..n {
    -max_coordinate <= @origin[axis] <= max_coordinate
      and -2 * max_coordinate <= @direction[axis] <= 2 * max_coordinate
  }

  var origin = @origin, direction = @direction
  for axis in 0..n {
    origin[axis] = 2 * @origin[axis] + 1
    direction[axis] = 2 * @direction[axis]
  }

  Ray { origin, direction, scale: 2, end: @end }
}

fn check_scale(scale: Int) fails InvalidRay {
  if not 1 <= scale <= max_scale { fail :scale_out_of_range }
}

fn check_coordinates(coordinates: [Int]) fails InvalidRay {
  if not coordinates.all(each => -max_coordinate <= each <= max_coordinate) {
    fail :coordinate_out_of_range
  }
}

fn check_direction(direction: [Int]) fails InvalidRay {
  check_coordinates(direction)
  if direction.all(speed => speed == 0) { fail :no_direction }
}

// The times from `enter` up to, but not including, `exit`.
internal data Span { enter: Fraction, exit: Fraction }

// Returns the time that the ray spends in a cube, or none if it doesn't cross it.
internal fn Ray.span_in(self, cube: Cube<n>) -> Span? {
  claim never panics
  claim if result is some(span) { span.has(span.enter) }
  claim every time: Fraction {
    (result is some(span) and span.has(time)) == (@is_running(time) and @is_in(cube, time))
  }

  var span = Span { enter: Fraction(0), exit: @end }
  for axis in 0..n {
    span = try @clip(span, axis, cube.corner[axis], cube.corner[axis] + cube.side())
  }

  if span.enter.is_less_than(span.exit) { span } else { none }
}

// Narrows a span to the time that the ray spends between two planes, which may leave it empty.
fn Ray.clip(self, span: Span, axis: Int, low: Plane, high: Plane) -> Span? {
  require 0 <= axis < n

  claim every time: Fraction {
    (result is some(narrowed) and narrowed.has(time))
      == (span.has(time) and @is_above(axis, low, time) and not @is_above(axis, high, time))
  }

  if @direction[axis] == 0 {
    return if low * @scale <= @origin[axis] < high * @scale { span } else { none }
  }

  (near, far) = if @direction[axis] > 0 { (low, high) } else { (high, low) }
  Span { enter: span.enter.max(@time_at(axis, near)), exit: span.exit.min(@time_at(axis, far)) }
}

// When the ray leaves a cube that it crosses in a grid, or stops.
//
// If it meets several faces at once, their times are equal but have different parts. The one that's
// returned is that of the face which divides the largest node, or else of the lowest axis.
internal inline fn Ray.exit_from(self, cube: Cube<n>, grid_depth: Depth) -> Fraction {
  claim every enter: Fraction {
    if @is_crossing(cube, enter) { @leaves(cube, enter, result) }
  } by {
    first_faces_are_exits(self, cube, enter, result)
  }

  var exit = @end, rank = 64
  for axis in 0..n {
    invariant @is_first_exit(cube, axis, exit)

    if @direction[axis] == 0 { continue }
    plane = cube.corner[axis] + if @direction[axis] > 0 { cube.side() } else { 0 }
    (time, plane_rank) = (@time_at(axis, plane), (plane | (1 << grid_depth)).trailing_zeros())
    proof earlier_faces_are_first(self, cube, axis, exit, time)
    if time.is_less_than(exit) or (time == exit and plane_rank > rank) {
      (exit, rank) = (time, plane_rank)
    }
  }

  exit
}

// Returns the cell that the ray is in just after a time that it spends in a grid.
internal fn Ray.cell_after(self, time: Fraction) -> Point<n> {
  proved require @is_in(Cube<n>.root(geometry.max_depth), time)

  claim every axis in 0..n {
    @is_above(axis, result[axis], time) and not @is_above(axis, result[axis] + 1, time)
  }

  var cell = [0; n]
  for axis in 0..n { cell[axis] = @coordinate_after(axis, time) }
  cell
}

fn Ray.coordinate_after(self, axis: Int, time: Fraction) -> Int {
  require 0 <= axis < n
  proved require @is_above(axis, 0, time), not @is_above(axis, 1 << geometry.max_depth, time)

  claim never panics
  claim @is_above(axis, result, time) and not @is_above(axis, result + 1, time)

  (numerator, denominator) = time.parts()
  position = i128(@origin[axis]) * denominator + i128(@direction[axis]) * numerator

  // A ray that's exactly on a face and heading down is about to be in the lower cell.
  is_falling = @direction[axis] < 0
  Int((position - Int(is_falling)).floor_div(i128(@scale) * denominator))
}

// A coordinate where cells meet.
internal type Plane = Int where 0 <= it <= 1 << geometry.max_depth

// When the ray's line meets a plane across `axis`.
internal fn Ray.time_at(self, axis: Int, plane: Plane) -> Fraction {
  require 0 <= axis < n, @direction[axis] != 0

  claim every time: Fraction {
    @is_above(axis, plane, time) == (time.is_less_than(result) == (@direction[axis] < 0))
  }

  distance = plane * @scale - @origin[axis]
  speed = @direction[axis]
  if speed > 0 { Fraction(distance, speed) } else { Fraction(-distance, -speed) }
}

// The claims are written in terms of these definitions.

internal spec fn is_in_range<n>(coordinates: [Int; n]) -> Bool {
  every axis in 0..n { -(1 << 60) <= coordinates[axis] <= 1 << 60 }
}

// At a whole time, the ray's line is half a cell past a cell's corner along each axis.
spec fn Ray.is_at_center(self, cell: Point<n>, time: Int) -> Bool {
  every axis in 0..n {
    2 * (@origin[axis] + time * @direction[axis]) == (2 * cell[axis] + 1) * @scale
  }
}

internal spec fn Span.has(self, time: Fraction) -> Bool {
  not time.is_less_than(@enter) and time.is_less_than(@exit)
}

// The ray has started, and hasn't stopped.
internal spec fn Ray.is_running(self, time: Fraction) -> Bool {
  Span { enter: Fraction(0), exit: @end }.has(time)
}

// Whether the ray's line is in a cube just after `time`.
internal spec fn Ray.is_in(self, cube: Cube<n>, time: Fraction) -> Bool {
  every axis in 0..n {
    @is_above(axis, cube.corner[axis], time)
      and not @is_above(axis, cube.corner[axis] + (1 << cube.depth), time)
  }
}

// The ray is running, and is in a cube.
internal spec fn Ray.is_crossing(self, cube: Cube<n>, time: Fraction) -> Bool {
  @is_running(time) and @is_in(cube, time)
}

// The ray spends some time in a cube.
pub spec fn Ray.crosses(self, cube: Cube<n>) -> Bool {
  opaque

  any time: Fraction { @is_crossing(cube, time) }
}

// Both rays are segments, and each starts where the other stops.
internal spec fn Ray.is_reverse_of(self, other: Ray<n>) -> Bool {
  @is_segment() and other.is_segment() and @scale == other.scale and every axis in 0..n {
    @origin[axis] == other.origin[axis] + other.direction[axis]
      and @direction[axis] == -other.direction[axis]
  }
}

// The ray crosses a cube from `enter` until `exit`, and never again.
internal spec fn Ray.leaves(self, cube: Cube<n>, enter: Fraction, exit: Fraction) -> Bool {
  opaque

  enter.is_less_than(exit) and every time: Fraction {
    time.is_less_than(enter) or @is_crossing(cube, time) == time.is_less_than(exit)
  }
}

// Whether the ray's line is in a cell just after `time`.
internal spec fn Ray.is_at(self, cell: Point<n>, time: Fraction) -> Bool {
  every axis in 0..n {
    @is_above(axis, cell[axis], time) and not @is_above(axis, cell[axis] + 1, time)
  }
}

// Whether the ray's coordinate is at least `plane` just after `time`.
internal spec fn Ray.is_above(self, axis: Int, plane: Int, time: Fraction) -> Bool {
  require 0 <= axis < n

  (numerator, denominator) = time.parts()
  position = @origin[axis] * denominator + @direction[axis] * numerator
  boundary = plane * @scale * denominator
  position > boundary or (position == boundary and @direction[axis] >= 0)
}

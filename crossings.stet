// Follows a ray through a grid's pages, one block at a time.

part proofs/crossings

import ./fraction { Fraction }
import ./geometry { Cube, Depth, Point }
import ./path { Path }
import ./ray as rays { Ray, Span }
import ./root { Root, is_in_grid }
import ./slots { lie_together }
import ./stepper { Stepper, is_in_cell }

// A block that a ray is in from the time `enter` until the time `exit`, which is later.
pub type Crossing<T: Owned, n> {
  pub readonly cube: Cube<n>,
  pub readonly value: read T,
  pub readonly enter: Fraction,
  pub readonly exit: Fraction,
  internal readonly ray: Ray<n>,
}
  claim @ray.leaves(@cube, @enter, @exit)

// The first of the block's cells that the ray crosses.
pub fn Crossing.first_cell(self) -> Point<n> {
  claim @cube.has(result) and @ray.is_at(result, @enter)

  proof rays.exits_are_later(@ray, @cube, @enter, @exit)
  proof rays.cubes_are_in_largest_grid(@ray, @cube, @enter)
  cell = @ray.cell_after(@enter)
  proof rays.cells_decide_cubes(@ray, cell, @cube, @enter)
  cell
}

// The ray enters the path's cell at the time `now`, unless it's done. A ray that's too large for a
// stepper is moved by fractions, and stops or leaves the grid at the time `end`.
pub type Crossings<T: Owned, n> {
  internal readonly ray: Ray<n>,
  path: Path<T, n>,
  stepper: Stepper<n> = Stepper<n>.idle(),
  end: Fraction? = none,
  is_done: Bool = true,
  internal readonly now: Fraction = Fraction(0),
}
  claim if @is_done {
    @ray.has_passed(@grid(), @now)
  } else {
    @path.is_sound() and is_in_cell(@ray, @path.depth, @path.cell, @now)
  }
  claim @is_done
    or if @end is some(end) {
      @stepper == Stepper<n>.idle() and @ray.leaves(@grid(), @now, end)
    } else {
      @stepper.is_aimed(@ray, @path.depth)
    }

internal inline fn Crossings.new(root: Root<T, n>, depth: Depth, ray: Ray<n>) -> Crossings<T, n> {
  from root

  proved require root.fits(depth)

  claim result.follows(ray, root, depth) and ray.is_yet_to_cross(result.grid(), result.now)

  var crossings = Crossings<T, n> { ray, path: Path<T, n>.new(root, depth) }
  if stepper.can_step(ray, depth) {
    crossings.stepper.aim(ray, depth)
    proof stepper.steppers_start_in_grid(crossings.stepper, ray, depth)
    (start, end) = (crossings.stepper.start, crossings.stepper.end)
    if start < end {
      if start > 0 and span_in_grid(ray, depth) is some(span) { crossings.now = span.enter }
      cell = crossings.stepper.cell_after(start)
      proof stepper.steppers_find_first_cell(crossings.stepper, ray, depth, cell, crossings.now)
      crossings.path.start_at(cell)
      crossings.is_done = false
    }
  } else if span_in_grid(ray, depth) is some(span) {
    crossings.path.start_at(cell_in_grid(ray, proof_only(depth), span.enter))
    (crossings.now, crossings.end, crossings.is_done) = (span.enter, span.exit, false)
  }

  crossings
}

// Returns the time that a ray spends in a grid.
inline fn span_in_grid<n>(ray: Ray<n>, depth: Depth) -> Span? {
  spec grid = Cube<n>.root(depth)

  claim if result is some(span) {
    ray.is_yet_to_cross(grid, span.enter)
      and ray.is_crossing(grid, span.enter)
      and ray.leaves(grid, span.enter, span.exit)
  } else {
    ray.is_yet_to_cross(grid, Fraction(0))
      and ray.has_passed(grid, Fraction(0))
      and every time: Fraction { not ray.is_crossing(grid, time) }
  }

  ray.span_in(Cube<n>.root(depth))
}

// Returns the cell that a ray is in just after a time that it spends in a grid.
inline fn cell_in_grid<n>(ray: Ray<n>, depth: ProofOnly<Depth>, time: Fraction) -> Point<n> {
  proved require ray.is_crossing(Cube<n>.root(depth), time)

  claim is_in_cell(ray, depth, result, time)

  proof rays.cubes_are_in_largest_grid(ray, Cube<n>.root(depth), time)
  cell = ray.cell_after(time)
  proof rays.cells_decide_cubes(ray, cell, Cube<n>.root(depth), time)
  cell
}

// Goes on from a block to the next, by the stepper.
inline fn Crossings.step(edit self, cube: Cube<n>, exit: Int) {
  proved require @is_leaving(cube, exit), exit < @stepper.end

  claim @has_left(old self, cube)

  spec was = @path.cell
  proof stepper.exits_are_ahead(@stepper, @ray, @path.depth, was, cube.depth, @now, exit)
  cell = @stepper.cell_after(exit)
  proof stepper.steppers_leave_blocks(
    @stepper, @ray, @path.depth, was, cell, cube.depth, @now, exit,
  )
  left = @path.move_to(cell)

  // Of the faces that it meets at once, this picks the one that Ray.exit_from would.
  var axis = n - 1
  for lower in reverse 0..n - 1 {
    axis = if (cell[lower] ^ cube.corner[lower]) >> left != 0 { lower } else { axis }
  }

  proof highest_moves_cross_faces(was, cell, cube.depth, left)
  prove 0 <= axis < n and cell[axis] >> cube.depth != was[axis] >> cube.depth
  proof stepper.times_fit(@stepper, @ray, @path.depth, cell, exit, axis)
  @now = @stepper.time_at(axis, @path.cell[axis])
  proof stepper.steppers_time_exits(
    @stepper,
    @ray,
    @path.depth,
    was,
    cell,
    cube.depth,
    old @now,
    exit,
    axis,
    @now,
  )
}

// Goes on from a block by fractions. A ray that has a stepper only calls this for its last block.
fn Crossings.leave(edit self, cube: Cube<n>, exit: ProofOnly<Int>) {
  proved require @is_leaving(cube, exit), exit >= @stepper.end

  claim @has_left(old self, cube)

  spec was = @path.cell
  proof stepper.cells_are_in_their_cubes(@ray, @path.depth, was, cube.depth, @now)
  @now = @ray.exit_from(cube, @path.depth)
  proof rays.exits_are_later(@ray, cube, old @now, @now)
  proof if @end is some(end) {
    rays.rays_leave_from_any_time(@ray, Cube<n>.root(@path.depth), old @now, @now, end)
  } else {
    stepper.last_blocks_end_rays(@stepper, @ray, @path.depth, was, cube.depth, old @now, exit, @now)
  }

  if @end is some(end) and @now.is_less_than(end) {
    cell = cell_in_grid(@ray, proof_only(@path.depth), @now)
    proof cells_after_exits_are_outside(@ray, @path.depth, was, cell, cube.depth, @now)
    _ = @path.move_to(cell)
  } else {
    @is_done = true
  }
}

pub Crossings<T, n> is Iterator {
  inline fn next(edit self) -> Crossing<T, n>? {
    spec tree = old @path.root
    spec grid_depth = old @path.depth

    claim @follows(old @ray, tree, grid_depth)

    // The crossings follow each other with no gap or overlap, until the ray stops or leaves.
    claim if result is some(crossing) {
      identical(crossing.ray, @ray)
        and identical(crossing.enter, old @now)
        and identical(crossing.exit, @now)
    } else {
      identical(@now, old @now) and @ray.has_passed(@grid(), @now)
    }

    // They run out.
    claim result is none or @most_left() < (old self).most_left()

    // Each is one of the grid's blocks, all of whose cells have its value.
    claim if result is some(crossing) {
      every point: Point<n> {
        if crossing.cube.has(point) {
          is_in_grid(point, grid_depth)
            and identical(tree.cell(point), crossing.value)
            and tree.block_at(grid_depth, point) == crossing.cube
        }
      }
    }

    // No grid has these sizes, but a line can't `require` that, and it's checked for them too.
    if n < 1 or n > 3 { return none }

    if @is_done { return none }
    proof root.blocks_share_out_cells(@path.root, @path.depth, @path.cell)
    (depth, value) = @path.find_block()
    (cube, enter) = (Cube.around(@path.cell, depth), @now)
    proof stepper.exits_fit(@stepper, @ray, @path.depth, @path.cell, depth)
    exit = @stepper.exit_from(@path.cell, depth)
    if exit < @stepper.end { @step(cube, exit) } else { @leave(cube, proof_only(exit)) }
    proof walks_get_shorter(old self, self, cube)
    Crossing { cube, value, enter, exit: @now, ray: @ray }
  }
}

// The claims are written in terms of these definitions.

internal spec fn Crossings.grid(self) -> Cube<n> { Cube<n>.root(@path.depth) }

// A limit on the number of crossings that are still to come, for a loop's `decreases`. It counts
// the faces between the ray's cell and the far corner of the grid.
pub spec fn Crossings.most_left(self) -> Int {
  opaque

  claim result >= 0

  if @is_done { return 0 }
  var left = 1
  for axis in 0..n {
    coordinate = @path.cell[axis]
    left += if @ray.direction[axis] < 0 { coordinate } else { (1 << @path.depth) - coordinate }
  }

  left
}

// The walk is of this ray and this tree.
internal spec fn Crossings.follows(self, ray: Ray<n>, root: Root<T, n>, depth: Depth) -> Bool {
  identical(@ray, ray) and identical(@path.root, root) and @path.depth == depth
}

// Follows a ray through a grid's pages, one block at a time.

import ./fraction { Fraction }
import ./geometry { Cube, Depth, Point, max_depth }
import ./page { Page }
import ./ray { Ray }
import ./root { Root }
import ./slots { block_levels, page_levels, page_side, slot_at }
import ./stepper { Stepper }
import ./tile { has_slot }

// A block that a ray is in from the time `enter` until the time `exit`, which is later.
pub type Crossing<T: Owned, n> {
  pub readonly cube: Cube<n>,
  pub readonly value: read T,
  pub readonly enter: Fraction,
  pub readonly exit: Fraction,
  ray: Ray<n>,
}

// The first of the block's cells that the ray crosses.
pub fn Crossing.first_cell(self) -> Point<n> { @ray.cell_after(@enter) }

// The ray enters `cell` at the time `now`, unless it's done. A ray that's too large for a stepper
// is moved by fractions, and stops or leaves the grid at the time `end`.
//
// `path` has the pages around the last cell, by their heights. The one at `height` is also around
// the next cell, so the search for that begins there. Bricks aren't in it, and `brick_side` is 1 if
// the grid is too small to have any.
pub type Crossings<T: Owned, n> {
  ray: Ray<n>,
  root: read Root<T, n>,
  depth: Depth,
  stepper: Stepper<n> = Stepper<n>.idle(),
  end: Fraction? = none,
  is_done: Bool = true,
  now: Fraction = Fraction(0),
  cell: Point<n> = [0; n],
  height: Int = 0,
  brick_side: u64 = 1,
  path: [read Page<T, n>?; max_depth / 2] = [none; max_depth / 2],
}
  claim @root.fits(@depth)

internal inline fn Crossings.new(root: Root<T, n>, depth: Depth, ray: Ray<n>) -> Crossings<T, n> {
  from root

  proved require root.fits(depth)

  var crossings = Crossings<T, n> { ray, root, depth }
  if root is :paged(top_depth, top) {
    crossings.height = top_depth / page_levels<n>()
    crossings.path[crossings.height] = top
    if top_depth > 0 { crossings.brick_side = u64(page_side<n>()) }
  }

  if stepper.can_step(ray, depth) {
    crossings.stepper.aim(ray, depth)
    (start, end) = (crossings.stepper.start, crossings.stepper.end)
    if start < end {
      crossings.is_done = false
      crossings.cell = crossings.stepper.cell_after(start)
      if start > 0 and ray.span_in(Cube<n>.root(depth)) is some(span) { crossings.now = span.enter }
    }
  } else if ray.span_in(Cube<n>.root(depth)) is some(span) {
    crossings.is_done = false
    crossings.cell = ray.cell_after(span.enter)
    (crossings.now, crossings.end) = (span.enter, span.exit)
  }

  crossings
}

// Returns the depth and the value of the block that has the next cell.
inline fn Crossings.find_block(edit self) -> (Depth, read T) {
  var page: read Page<T, n> = @path[@height] else return (@depth, @root.get(@cell))
  var height = @height
  loop {
    depth = height * page_levels<n>()
    slot = slot_at(@cell, depth)
    if not has_slot(page.split, slot) {
      return (depth + block_levels<n>(page.tile.changes(), page.split, slot), page.tile.get(slot))
    }

    if height == 1 {
      (brick, cell) = (page.bricks[page.rank(slot)], slot_at(@cell, 0))
      return (block_levels<n>(brick.changes(), 0, cell), brick.get(cell))
    }

    page = page.pages[page.rank(slot)]
    height -= 1
    @path[height] = page
  }
}

// Goes on to a cell of another block. Returns the depth of the largest node that it has left.
inline fn Crossings.move_to(edit self, cell: Point<n>) -> Int {
  var moved = u64(1)
  for axis in 0..n {
    moved |= u64.wrap(cell[axis] ^ @cell[axis])
    @cell[axis] = cell[axis]
  }

  @height = Int(u64.wrap(63 - (moved | @brick_side).leading_zeros()) / u64(page_levels<n>()))
  63 - moved.leading_zeros()
}

// Goes on from a block by fractions. A ray that has a stepper only calls this for its last block.
fn Crossings.leave(edit self, cube: Cube<n>) {
  @now = @ray.exit_from(cube, @depth)
  if @end is some(end) and @now.is_less_than(end) {
    _ = @move_to(@ray.cell_after(@now))
  } else {
    @is_done = true
  }
}

pub Crossings<T, n> is Iterator {
  inline fn next(edit self) -> Crossing<T, n>? {
    // No grid has these sizes, but a line can't `require` that, and it's checked for them too.
    if n < 1 or n > 3 { return none }

    if @is_done { return none }
    (depth, value) = @find_block()
    (cube, enter) = (Cube.around(@cell, depth), @now)
    exit = @stepper.exit_from(@cell, depth)
    if exit < @stepper.end {
      cell = @stepper.cell_after(exit)
      left = @move_to(cell)

      // Of the faces that it meets at once, this picks the one that Ray.exit_from would.
      var axis = n - 1
      for lower in reverse 0..n - 1 {
        axis = if (cell[lower] ^ cube.corner[lower]) >> left != 0 { lower } else { axis }
      }

      @now = @stepper.time_at(axis, @cell[axis])
    } else {
      @leave(cube)
    }

    Crossing { cube, value, enter, exit: @now, ray: @ray }
  }
}

// Follows a ray through a grid's pages, one block at a time.

import ./fraction { Fraction }
import ./geometry { Cube, Depth, Point, max_depth }
import ./page { Page }
import ./ray { Ray }
import ./root { Root }
import ./slots { block_levels, page_levels, slot_at }
import ./tile { has_slot }

// A block that a ray is in from the time `enter` until the time `exit`, which is later.
pub type Crossing<T: Owned, n> {
  pub readonly cube: Cube<n>,
  pub readonly value: read T,
  pub readonly enter: Fraction,
  pub readonly exit: Fraction,
  ray: Ray<n>,
}

// The first of the block's cells that the ray crosses.
pub fn Crossing.first_cell(self) -> Point<n> { @ray.cell_after(@enter) }

// The ray is about to cross `cell`, unless it's done. It stops or leaves the grid at the time
// `end`.
//
// `path` has the pages around the last cell, by their heights. The one at `height` is also around
// the next cell, so the search for that begins there.
pub type Crossings<T: Owned, n> {
  ray: Ray<n>,
  root: read Root<T, n>,
  depth: Depth,
  end: Fraction,
  is_done: Bool,
  cell: Point<n>,
  height: Int,
  path: [read Page<T, n>?; max_depth / 2],
}

internal inline fn Crossings.new(root: Root<T, n>, depth: Depth, ray: Ray<n>) -> Crossings<T, n> {
  from root

  var crossings = Crossings<T, n> {
    ray,
    root,
    depth,
    end: Fraction(0),
    is_done: true,
    cell: [0; n],
    height: 0,
    path: [none; max_depth / 2],
  }

  if root is :paged(top_depth, top) {
    crossings.height = top_depth / page_levels<n>()
    crossings.path[crossings.height] = top
  }

  if ray.span_in(Cube<n>.root(depth)) is some(span) {
    crossings.end = span.exit
    crossings.is_done = false
    crossings.cell = ray.cell_after(span.enter)
  }

  crossings
}

// Returns the depth and the value of the block that has the next cell.
inline fn Crossings.find_block(edit self) -> (Depth, read T) {
  var page: read Page<T, n> = @path[@height] else return (@depth, @root.get(@cell))
  loop {
    depth = @height * page_levels<n>()
    slot = slot_at(@cell, depth)
    if not has_slot(page.split, slot) {
      return (depth + block_levels<n>(page.tile.changes(), page.split, slot), page.tile.get(slot))
    }

    if @height == 1 {
      (brick, cell) = (page.bricks[page.rank(slot)], slot_at(@cell, 0))
      return (block_levels<n>(brick.changes(), 0, cell), brick.get(cell))
    }

    page = page.pages[page.rank(slot)]
    @height -= 1
    @path[@height] = page
  }
}

pub Crossings<T, n> is Iterator {
  inline fn next(edit self) -> Crossing<T, n>? {
    if @is_done { return none }
    (depth, value) = @find_block()
    cube = Cube.around(@cell, depth)
    exit = @ray.exit_from(cube, @depth)
    if exit.is_less_than(@end) {
      cell = @ray.cell_after(exit)
      var moved = 0
      for axis in 0..n { moved |= cell[axis] ^ @cell[axis] }
      @height = max(@height, (moved.bit_width() - 1) / page_levels<n>())
      @cell = cell
    } else {
      @is_done = true
    }

    Crossing { cube, value, enter: @ray.entry_into(cube, @depth), exit, ray: @ray }
  }
}

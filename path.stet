// Finds the blocks around one cell after another, starting each search as low in the tree as it
// can.

part proofs/path

import ./geometry { Depth, Point, max_depth }
import ./page as pages { Page }
import ./root { Root, is_in_grid }
import ./slots { block_levels, has_slot, lie_together, page_levels, page_side, slot_at }

// `pages` has the pages around the last cell, by their heights. The one at `height` is also around
// `cell`, so the search for that begins there. Bricks aren't in it, and `brick_side` is 1 if the
// grid is too small to have any.
internal type Path<T: Owned, n> {
  internal readonly root: read Root<T, n>,
  internal readonly depth: Depth,
  internal readonly cell: Point<n> = [0; n],
  height: Int = 0,
  brick_side: u64 = 1,
  pages: [read Page<T, n>?; max_depth / 2] = [none; max_depth / 2],
}

internal inline fn Path.new(root: Root<T, n>, depth: Depth) -> Path<T, n> {
  from root

  proved require root.fits(depth)

  claim identical(result.root, root) and result.depth == depth and result.is_at_top()

  var path = Path<T, n> { root, depth }
  if root is :paged(top_depth, top) {
    path.height = top_depth / page_levels<n>()
    path.pages[path.height] = top
    if top_depth > 0 { path.brick_side = u64(page_side<n>()) }
  }

  path
}

// Gives a new path its first cell.
internal inline fn Path.start_at(edit self, cell: Point<n>) {
  proved require @is_at_top(), is_in_grid(cell, @depth)

  claim @is_in(old self) and @cell == cell and @is_sound()

  @cell = cell
  proof paths_start_at_top(self)
}

// Returns the depth and the value of the block that has the cell.
internal inline fn Path.find_block(edit self) -> (Depth, read T) {
  proved require @is_sound()

  claim @is_in(old self) and @cell == old @cell and @has_found(result.0)
  claim result.0 == @root.block_depth(@depth, @cell) and identical(result.1, @root.cell(@cell))

  proof searches_begin(self)
  var page: read Page<T, n> = @pages[@height] else return (@depth, @root.get(@cell))
  var height = @height
  loop {
    invariant @is_in(old self) and @cell == old @cell and @height == old @height
    invariant @is_searching(height, page)
    decreases height

    depth = height * page_levels<n>()
    slot = slot_at(@cell, depth)
    proof searches_step_down(self, height, page)
    if not has_slot(page.split, slot) {
      levels = block_levels<n>(page.tile.breaks(), page.split, slot)
      return (min(depth + levels, @depth), page.tile.get(slot))
    }

    if height == 1 {
      (brick, cell) = (page.bricks[page.rank(slot)], slot_at(@cell, 0))
      return (block_levels<n>(brick.breaks(), 0, cell), brick.get(cell))
    }

    spec (before, parent) = (self, page)
    page = page.pages[page.rank(slot)]
    height -= 1
    @pages[height] = page
    proof searches_go_on(before, self, height, parent, page)
  }
}

// Goes on to a cell that's outside the block which was found last. Returns the depth of the largest
// node that it has left.
internal inline fn Path.move_to(edit self, cell: Point<n>) -> Int {
  spec block_depth = (old @root).block_depth(old @depth, old @cell)

  proved require @has_found(block_depth),
    is_in_grid(cell, @depth),
    not lie_together(cell, @cell, block_depth)

  claim @is_in(old self) and @cell == cell and @is_sound()
  claim block_depth <= result < @depth and not lie_together(cell, old @cell, result)

  var moved = u64(1)
  for axis in 0..n {
    moved |= u64.wrap(cell[axis] ^ @cell[axis])
    @cell[axis] = cell[axis]
  }

  @height = Int(u64.wrap(63 - (moved | @brick_side).leading_zeros()) / u64(page_levels<n>()))
  proof moving_keeps_pages(old self, self, moved)
  63 - moved.leading_zeros()
}

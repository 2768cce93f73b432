// Why the pages that a path keeps are still the ones around its cell.

part of path

// The path is in the same tree as another.
internal spec fn Path.is_in(self, other: Path<T, n>) -> Bool {
  identical(@root, other.root) and @depth == other.depth
}

// The path has the pages around its cell from some height up.
spec fn Path.knows_from(self, lowest: Int) -> Bool {
  opaque

  n <= 3 and @root.fits(@depth) and is_in_grid(@cell, @depth) and match @root {
    :whole(_) => lowest == 0 and @pages[0] is none
    :paged(top_depth, _) => @brick_side == (if top_depth > 0 { page_side<n>() } else { 1 })
      and min(top_depth, 1) <= lowest <= top_depth / page_levels<n>() < max_depth / 2
      and @knows_pages(lowest, top_depth / page_levels<n>())
  }
}

spec fn Path.knows_pages(self, lowest: Int, highest: Int) -> Bool {
  opaque

  every height: Int { height < lowest or height > highest or @knows_page(height) }
}

// The path has the page of some height that's around its cell.
spec fn Path.knows_page(self, height: Int) -> Bool {
  opaque

  n <= 3
    and 0 <= height < max_depth / 2
    and @root is :paged(top_depth, top)
    and height * page_levels<n>() <= top_depth
    and @pages[height] is not none
    and identical(@pages[height], top.below(top_depth, height * page_levels<n>(), @cell))
}

internal spec fn Path.is_sound(self) -> Bool {
  claim if result { n <= 3 and @root.fits(@depth) and is_in_grid(@cell, @depth) } by {
    unfold @knows_from(@height)
  }

  @knows_from(@height)
}

// The path has the pages down to a block of some depth.
internal spec fn Path.has_found(self, block_depth: Depth) -> Bool {
  @is_sound()
    and (@root is :whole(_) or @knows_from(max(block_depth / page_levels<n>(), min(@height, 1))))
}

internal spec fn Path.is_at_top(self) -> Bool {
  @root.fits(@depth) and match @root {
    :whole(_) => @height == 0 and @pages[0] is none
    :paged(top_depth, top) => @brick_side == (if top_depth > 0 { page_side<n>() } else { 1 })
      and @height == top_depth / page_levels<n>()
      and @height < max_depth / 2
      and identical(@pages[@height], some(top))
  }
}

proof fn pages_are_known<T: Owned, n>(path: Path<T, n>, lowest: Int, highest: Int, height: Int) {
  require path.knows_pages(lowest, highest), 0 <= lowest <= height <= highest < max_depth

  claim path.knows_page(height)

  unfold path.knows_pages(lowest, highest)
}

proof fn paths_start_at_top<T: Owned, n>(path: Path<T, n>) {
  require path.is_at_top(), is_in_grid(path.cell, path.depth)

  claim path.is_sound()

  unfold path.knows_page(path.height)
  unfold path.knows_pages(path.height, path.height)
  unfold path.knows_from(path.height)
}

// A search has come down to a page.
spec fn Path.is_searching(self, height: Int, page: Page<T, n>) -> Bool {
  @root is :paged(top_depth, _)
    and 0 <= height <= @height <= top_depth / page_levels<n>() < max_depth / 2
    and @knows_from(height)
    and identical(@pages[height], some(page))
}

proof fn searches_begin<T: Owned, n>(path: Path<T, n>) {
  require path.is_sound()

  claim 0 <= path.height < max_depth / 2
  claim if path.pages[path.height] is some(page) {
    path.is_searching(path.height, page)
  } else {
    path.root is :whole(_)
  }

  unfold path.knows_from(path.height)
  if path.root is :paged(top_depth, _) {
    pages_are_known(path, path.height, top_depth / page_levels<n>(), path.height)
  }

  unfold path.knows_page(path.height)
}

proof fn searches_step_down<T: Owned, n>(path: Path<T, n>, height: Int, page: Page<T, n>) {
  require path.is_searching(height, page)

  spec depth = height * page_levels<n>()
  spec slot = slots.slot_of(path.cell, depth)
  spec rank = pages.rank_in(page.split, slot)
  spec block_depth = path.root.block_depth(path.depth, path.cell)

  claim depth <= path.depth and page.tile.is_in_order()
  claim if height == 1 and has_slot(page.split, slot) {
    rank < page.bricks.size and page.bricks[rank].is_in_order()
  }

  claim if not has_slot(page.split, slot) {
    identical(path.root.cell(path.cell), page.tile.at(slot))
      and block_depth
        == min(depth + slots.clean_levels<n>(page.tile.breaks(), page.split, slot), path.depth)
      and path.has_found(block_depth)
  } else if height == 1 {
    rank < page.bricks.size
      and identical(path.root.cell(path.cell), page.bricks[rank].at(slots.slot_of(path.cell, 0)))
      and block_depth
        == slots.clean_levels<n>(page.bricks[rank].breaks(), 0, slots.slot_of(path.cell, 0))
      and path.has_found(block_depth)
  } else {
    height > 1 and rank < page.pages.size and identical(page.child(slot), some(page.pages[rank]))
  }

  unfold path.knows_from(height)
  unfold path.knows_page(height)
  unfold path.knows_from(path.height)
  if path.root is :paged(top_depth, top) {
    pages_are_known(path, height, top_depth / page_levels<n>(), height)
    pages.pages_below_have_the_cell(top, top_depth, depth, path.cell)
    pages.step_down(page, depth, path.cell)
    pages.step_down_to_block(page, depth, path.cell)
    prove path.is_sound()
  }
}

proof fn searches_go_on<T: Owned, n>(
  before: Path<T, n>,
  after: Path<T, n>,
  height: Int,
  parent: Page<T, n>,
  page: Page<T, n>,
) {
  require height >= 1,
    before.is_searching(height + 1, parent),
    (height + 1) * page_levels<n>() <= before.depth
  require identical(
    parent.child(slots.slot_of(before.cell, (height + 1) * page_levels<n>())),
    some(page),
  )
  require after.is_in(before),
    after.cell == before.cell,
    after.height == before.height,
    after.brick_side == before.brick_side
  require every each in 0..max_depth / 2 {
    identical(after.pages[each], if each == height { some(page) } else { before.pages[each] })
  }

  claim after.is_searching(height, page)

  unfold before.knows_from(height + 1)
  unfold before.knows_page(height + 1)
  if before.root is :paged(top_depth, _) {
    highest = top_depth / page_levels<n>()
    pages_are_known(before, height + 1, highest, height + 1)
    prove every each: Int { each < height or each > highest or after.knows_page(each) } by {
      if height < each <= highest { pages_are_known(before, height + 1, highest, each) }
      unfold before.knows_page(each)
      unfold after.knows_page(each)
    }

    prove after.knows_pages(height, highest) by { unfold after.knows_pages(height, highest) }
  }

  unfold after.knows_from(height)
}

// A bit for each place where two cells' coordinates differ, and bit 0.
spec fn moved_bits<n>(a: Point<n>, b: Point<n>) -> u64 {
  var moved = u64(1)
  for axis in 0..n { moved |= u64.wrap(a[axis] ^ b[axis]) }
  moved
}

proof fn highest_bits_part_cells<n>(a: Point<n>, b: Point<n>, depth: Int) {
  require 0 <= depth < 48, a != b

  claim lie_together(a, b, depth) == (63 - moved_bits(a, b).leading_zeros() < depth)

  prove every axis in 0..n {
    (a[axis] >> depth == b[axis] >> depth) == (u64.wrap(a[axis] ^ b[axis]) >> depth == 0)
  } by {
    differences_are_bits(a[axis], b[axis], depth)
  }

  if depth > 0 {
    highest_bits_bound_words(
      u64.wrap(a[0] ^ b[0]),
      u64.wrap(a[1 % n] ^ b[1 % n]),
      u64.wrap(a[2 % n] ^ b[2 % n]),
      depth,
    )
  }

  unfold lie_together(a, b, depth)
}

proof fn differences_are_bits(a: Int, b: Int, depth: Int) {
  require Int.min_value() <= a <= Int.max_value(),
    Int.min_value() <= b <= Int.max_value(),
    0 <= depth < 48

  claim (a >> depth == b >> depth) == (u64.wrap(a ^ b) >> depth == 0) by bits
}

proof fn highest_bits_bound_words(a: u64, b: u64, c: u64, depth: Int) {
  require 1 <= depth < 48

  claim (a >> depth == 0 and b >> depth == 0 and c >> depth == 0)
    == (63 - (1 | a | b | c).leading_zeros() < depth) by bits
}

proof fn bricks_raise_highest_bit(moved: u64, levels: Int) {
  require 0 <= levels <= 6, moved != 0

  claim (moved | (u64(1) << levels)).leading_zeros()
    == min(moved.leading_zeros(), 63 - levels) by bits
}

proof fn highest_bits_give_heights<n>(moved: u64, brick_side: u64, top_depth: Depth) {
  require 1 <= n <= 3, moved != 0, brick_side == (if top_depth > 0 { page_side<n>() } else { 1 })

  claim (63 - (moved | brick_side).leading_zeros()) / page_levels<n>()
    == max((63 - moved.leading_zeros()) / page_levels<n>(), min(top_depth, 1))

  bricks_raise_highest_bit(moved, if top_depth > 0 { page_levels<n>() } else { 0 })
}

proof fn moving_keeps_pages<T: Owned, n>(before: Path<T, n>, after: Path<T, n>, moved: u64) {
  spec block_depth = before.root.block_depth(before.depth, before.cell)
  spec left = 63 - moved.leading_zeros()

  require before.has_found(block_depth),
    is_in_grid(after.cell, before.depth),
    not lie_together(after.cell, before.cell, block_depth)
  require after.is_in(before),
    after.brick_side == before.brick_side,
    identical(after.pages, before.pages)
  require moved == moved_bits(after.cell, before.cell)
  require after.height == (63 - (moved | before.brick_side).leading_zeros()) / page_levels<n>()

  claim block_depth <= left < before.depth and not lie_together(after.cell, before.cell, left)
  claim after.is_sound()

  prove after.cell != before.cell by { unfold lie_together(after.cell, before.cell, block_depth) }
  root.grids_are_cubes(before.cell, after.cell, before.depth)
  highest_bits_part_cells(after.cell, before.cell, before.depth)
  highest_bits_part_cells(after.cell, before.cell, block_depth)
  prove block_depth <= left < before.depth
  highest_bits_part_cells(after.cell, before.cell, left)
  prove before.root is :paged(_, _)
  if before.root is :paged(top_depth, _) {
    prove before.brick_side == (if top_depth > 0 { page_side<n>() } else { 1 }) by {
      unfold before.knows_from(before.height)
    }

    highest_bits_give_heights<n>(moved, before.brick_side, top_depth)
    highest_bits_part_cells(after.cell, before.cell, left + 1)
    near_cells_keep_pages(before, after, block_depth, left)
  }
}

// The pages that are larger than the largest node which a path has left are still around its cell.
proof fn near_cells_keep_pages<T: Owned, n>(
  before: Path<T, n>,
  after: Path<T, n>,
  block_depth: Depth,
  left: Depth,
) {
  require before.has_found(block_depth), block_depth <= left < before.depth
  require is_in_grid(after.cell, before.depth), lie_together(after.cell, before.cell, left + 1)
  require after.is_in(before),
    after.brick_side == before.brick_side,
    identical(after.pages, before.pages)
  require before.root is :paged(top_depth, _)
    and after.height == max(left / page_levels<n>(), min(top_depth, 1))

  claim after.is_sound()

  if after.root is :paged(top_depth, _) {
    lowest = max(block_depth / page_levels<n>(), min(before.height, 1))
    prove before.knows_from(lowest)
    prove min(top_depth, 1) <= after.height <= top_depth / page_levels<n>() < max_depth / 2
        and lowest <= after.height
        and after.brick_side == (if top_depth > 0 { page_side<n>() } else { 1 }) by {
      unfold before.knows_from(lowest)
      unfold before.knows_from(before.height)
    }

    highest = top_depth / page_levels<n>()
    prove before.knows_pages(lowest, highest) by { unfold before.knows_from(lowest) }
    high_pages_stay(before, after, lowest, highest, left)
    prove after.root.fits(after.depth)
    unfold after.knows_from(after.height)
  }
}

proof fn high_pages_stay<T: Owned, n>(
  before: Path<T, n>,
  after: Path<T, n>,
  lowest: Int,
  highest: Int,
  left: Depth,
) {
  require n <= 3, before.knows_pages(lowest, highest), lowest <= after.height
  require left / page_levels<n>() <= after.height, lie_together(after.cell, before.cell, left + 1)
  require after.is_in(before), identical(after.pages, before.pages)

  claim after.knows_pages(after.height, highest)

  prove every height: Int {
    height < after.height or height > highest or after.knows_page(height)
  } by {
    if after.height <= height <= highest {
      pages_are_known(before, lowest, highest, height)
      unfold before.knows_page(height)
      unfold after.knows_page(height)
      if before.root is :paged(top_depth, top) {
        depth = height * page_levels<n>()
        cells_stay_together(after.cell, before.cell, left + 1, depth + page_levels<n>())
        pages.neighbors_share_pages(top, top_depth, depth, after.cell, before.cell)
      }
    }
  }

  unfold after.knows_pages(after.height, highest)
}

proof fn cells_stay_together<n>(a: Point<n>, b: Point<n>, depth: Int, larger: Int) {
  require n <= 3, 0 <= depth <= larger < 48, lie_together(a, b, depth)

  claim lie_together(a, b, larger)

  if a != b {
    highest_bits_part_cells(a, b, depth)
    highest_bits_part_cells(a, b, larger)
  } else {
    unfold lie_together(a, b, larger)
  }
}

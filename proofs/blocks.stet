// Why all of a block's cells have one value, and why no larger cube around it does.

part of page

proof fn clean_nodes_have_one_value<T: Owned, n>(
  page: Page<T, n>,
  slot: Slot,
  levels: Int,
  other: Slot,
) {
  require 0 <= levels <= page_levels<n>(),
    slots.is_clean<n>(page.tile.breaks(), page.split, slot, levels)
  require slots.share_node<n>(other, slot, levels)
  decreases other

  spec first = slot - slot % (1 << (n * levels))

  claim not has_slot(page.split, other) and identical(page.tile.at(other), page.tile.at(first))

  unfold slots.is_clean<n>(page.tile.breaks(), page.split, slot, levels)
  nodes_are_runs<n>(slot, levels, other)
  if other > first {
    tile.values_only_differ_at_breaks(page.tile)
    clean_nodes_have_one_value(page, slot, levels, other - 1)
  }
}

proof fn nodes_are_runs<n>(slot: Slot, levels: Int, other: Slot) {
  require 0 <= levels <= page_levels<n>(), slots.share_node<n>(other, slot, levels)

  spec first = slot - slot % (1 << (n * levels))

  claim 0 <= first <= other and (other == first) == (other % (1 << (n * levels)) == 0) by {
    cases levels
  }

  claim other == first or slots.share_node<n>(other - 1, slot, levels) by { cases levels }
}

internal proof fn blocks_have_one_value<T: Owned, n>(
  page: Page<T, n>,
  depth: Depth,
  cell: Point<n>,
  point: Point<n>,
) {
  require page.fits(depth), lie_together(point, cell, page.block_depth(depth, cell))
  decreases depth

  claim identical(page.cell(depth, point), page.cell(depth, cell))
  claim page.block_depth(depth, point) == page.block_depth(depth, cell)

  (slot, other) = (slot_of(cell, depth), slot_of(point, depth))
  find_child(page, depth, slot)
  if page.child(slot) is some(child) {
    blocks_have_one_value(child, depth - page_levels<n>(), cell, point)
    slots.cubes_are_in_larger_cubes(point, cell, page.block_depth(depth, cell), depth)
    slots.cells_lie_together_by_slots(point, cell, depth, 0)
  } else {
    levels = clean_levels<n>(page.tile.breaks(), page.split, slot)
    slots.cells_lie_together_by_slots(point, cell, depth, levels)
    if levels > 0 {
      clean_nodes_have_one_value(page, slot, levels, slot)
      clean_nodes_have_one_value(page, slot, levels, other)
      slots.clean_nodes_are_shared<n>(page.tile.breaks(), page.split, slot, other)
    }
  }
}

// All the cells of the cube of some depth around a cell have one value.
internal spec fn Page.has_only_around(
  self,
  depth: Depth,
  cell: Point<n>,
  around: Int,
  value: T,
  same: fn(T, T) -> Bool,
) -> Bool {
  require 0 <= around < 48

  every point: Point<n> {
    if lie_together(point, cell, around) { same(@cell(depth, point), value) }
  }
}

proof fn slots_of_one_value_are_whole<T: Owned, n>(
  page: Page<T, n>,
  depth: Depth,
  slot: Slot,
  value: T,
  same: fn(T, T) -> Bool,
) {
  require is_equivalence(same)
  require page.is_sound(depth, same)
  require every point: Point<n> {
    if slot_of(point, depth) == slot { same(page.cell(depth, point), value) }
  }

  claim not has_slot(page.split, slot) and same(page.tile.at(slot), value)

  find_child(page, depth, slot)
  tiles_have_first_cells(page, depth, first_in<n>(slot, depth), same)
  if page.child(slot) is some(child) {
    children_have_their_cells(page, depth, slot)
    prove every point: Point<n> { same(child.cell(depth - page_levels<n>(), point), value) } by {
      prove same(page.cell(depth, moved_to(point, slot, depth)), value)
    }

    unfold child.has_only(depth - page_levels<n>(), value, same)
    pages_of_one_value_are_uniform(child, depth - page_levels<n>(), value, same)
  }
}

proof fn nodes_of_one_value_are_clean<T: Owned, n>(
  page: Page<T, n>,
  depth: Depth,
  cell: Point<n>,
  levels: Int,
  value: T,
  same: fn(T, T) -> Bool,
) {
  require is_equivalence(same)
  require page.is_sound(depth, same),
    0 <= levels <= page_levels<n>(),
    page.has_only_around(depth, cell, depth + levels, value, same)

  spec slot = slot_of(cell, depth)

  claim slots.is_clean<n>(page.tile.breaks(), page.split, slot, levels)
  claim levels < page_levels<n>() or page.is_uniform()

  prove every point: Point<n> {
    if slots.share_node<n>(slot_of(point, depth), slot, levels) {
      same(page.cell(depth, point), value)
    }
  } by {
    near = slots.moved_beside(point, cell, depth + page_levels<n>())
    slots.cells_lie_alike_by_slots(near, point, depth)
    slots.cells_lie_together_by_slots(near, cell, depth, levels)
    only_offsets_matter(page, depth, near, point)
  }

  prove every other in 0..64 {
    if slots.share_node<n>(other, slot, levels) {
      not has_slot(page.split, other) and same(page.tile.at(other), value)
    }
  } by {
    slots_of_one_value_are_whole(page, depth, other, value, same)
  }

  tile.breaks_are_between_values(page.tile, same)
  prove every other in 0..64 {
    if slots.share_node<n>(other, slot, levels) {
      other % (1 << (n * levels)) == 0 or not has_slot(page.tile.breaks(), other)
    }
  } by {
    nodes_are_runs<n>(slot, levels, other)
  }

  unfold slots.is_clean<n>(page.tile.breaks(), page.split, slot, levels)
  if levels == page_levels<n>() {
    unfold page.has_only(depth, value, same)
    pages_of_one_value_are_uniform(page, depth, value, same)
  }
}

// In a canonical page that isn't uniform, the next larger cube around a block has two values.
internal proof fn blocks_are_largest<T: Owned, n>(
  page: Page<T, n>,
  depth: Depth,
  cell: Point<n>,
  value: T,
  same: fn(T, T) -> Bool,
) {
  require is_equivalence(same)
  require page.is_sound(depth, same),
    page.has_only_around(depth, cell, page.block_depth(depth, cell) + 1, value, same)
  decreases depth

  claim page.is_uniform()

  slot = slot_of(cell, depth)
  around = page.block_depth(depth, cell) + 1
  if page.child(slot) is some(child) {
    prove every point: Point<n> {
      if lie_together(point, cell, around) {
        same(child.cell(depth - page_levels<n>(), point), value)
      }
    } by {
      slots.cubes_are_in_larger_cubes(point, cell, around, depth)
      slots.cells_lie_together_by_slots(point, cell, depth, 0)
      prove same(page.cell(depth, point), value)
    }

    blocks_are_largest(child, depth - page_levels<n>(), cell, value, same)
  } else {
    nodes_of_one_value_are_clean(page, depth, cell, around - depth, value, same)
  }
}

// The page around a cell that's some way below this one, if the tree goes down that far.
internal spec fn Page.below(self, depth: Depth, lower: Int, cell: Point<n>) -> Page<T, n>? {
  require 0 <= lower <= depth
  decreases depth - lower

  if n > 3 or lower + page_levels<n>() > depth { return self }
  parent = @below(depth, lower + page_levels<n>(), cell) else return none
  parent.child(slot_of(cell, lower + page_levels<n>()))
}

internal proof fn pages_below_have_the_cell<T: Owned, n>(
  top: Page<T, n>,
  depth: Depth,
  lower: Depth,
  cell: Point<n>,
) {
  require n <= 3, top.fits(depth), lower <= depth, lower % page_levels<n>() == 0
  decreases depth - lower

  claim if top.below(depth, lower, cell) is some(page) {
    page.fits(lower)
      and identical(page.cell(lower, cell), top.cell(depth, cell))
      and page.block_depth(lower, cell) == top.block_depth(depth, cell)
  }

  if lower + page_levels<n>() <= depth {
    pages_below_have_the_cell(top, depth, lower + page_levels<n>(), cell)
  }
}

internal proof fn neighbors_share_pages<T: Owned, n>(
  top: Page<T, n>,
  depth: Depth,
  lower: Depth,
  a: Point<n>,
  b: Point<n>,
) {
  require lower <= depth, lie_together(a, b, lower + page_levels<n>())
  decreases depth - lower

  claim identical(top.below(depth, lower, a), top.below(depth, lower, b))

  if n <= 3 and lower + page_levels<n>() <= depth {
    slots.cells_lie_together_by_slots(a, b, lower + page_levels<n>(), 0)
    neighbors_share_pages(top, depth, lower + page_levels<n>(), a, b)
  }
}

// One step of a search for a cell's block.
internal proof fn step_down_to_block<T: Owned, n>(page: Page<T, n>, depth: Depth, cell: Point<n>) {
  require page.fits(depth)

  spec slot = slot_of(cell, depth)
  spec rank = rank_in(page.split, slot)

  claim if not has_slot(page.split, slot) {
    identical(page.cell(depth, cell), page.tile.at(slot))
      and page.block_depth(depth, cell)
        == depth + clean_levels<n>(page.tile.breaks(), page.split, slot)
  } else if depth == page_levels<n>() {
    rank < page.bricks.size
      and identical(page.cell(depth, cell), page.bricks[rank].at(slot_of(cell, 0)))
      and page.block_depth(depth, cell)
        == clean_levels<n>(page.bricks[rank].breaks(), 0, slot_of(cell, 0))
  } else {
    depth > page_levels<n>()
      and rank < page.pages.size
      and identical(page.child(slot), some(page.pages[rank]))
  }

  find_child(page, depth, slot)
  step_down(page, depth, cell)
}

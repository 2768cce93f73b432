// Why a page's cells leave only one choice of canonical page.

part of page

spec fn is_sound_tile<T: Owned>(tile: Tile<T>, same: fn(T, T) -> Bool) -> Bool {
  tile.is_in_order() and tile.is_canonical(same)
}

spec fn has_same_values<T: Owned>(a: Tile<T>, b: Tile<T>, same: fn(T, T) -> Bool) -> Bool {
  opaque

  every slot in 0..64 { same(a.at(slot), b.at(slot)) }
}

proof fn same_values_make_same_breaks<T: Owned>(a: Tile<T>, b: Tile<T>, same: fn(T, T) -> Bool) {
  claim if is_sound_tile(a, same) and is_sound_tile(b, same) and has_same_values(a, b, same) {
    a.breaks() == b.breaks()
  }

  if is_sound_tile(a, same) and is_sound_tile(b, same) and has_same_values(a, b, same) {
    unfold has_same_values(a, b, same)
    tile.breaks_are_between_values(a, same)
    tile.breaks_are_between_values(b, same)
    slots.same_slots_make_same_mask(a.breaks(), b.breaks())
  }
}

internal proof fn only_offsets_matter<T: Owned, n>(
  page: Page<T, n>,
  depth: Depth,
  a: Point<n>,
  b: Point<n>,
) {
  require lie_alike(a, b, depth + page_levels<n>())
  decreases depth

  claim identical(page.cell(depth, a), page.cell(depth, b))

  slots.cells_lie_alike_by_slots(a, b, depth)
  if depth >= page_levels<n>() and page.child(slot_of(a, depth)) is some(child) {
    only_offsets_matter(child, depth - page_levels<n>(), a, b)
  }
}

// A canonical page's tile has the value of each slot's first cell.
internal proof fn tiles_have_first_cells<T: Owned, n>(
  page: Page<T, n>,
  depth: Depth,
  point: Point<n>,
  same: fn(T, T) -> Bool,
) {
  require is_equivalence(same)
  require page.is_canonical(depth, same), lie_alike(point, [0; n], depth)
  decreases depth

  claim same(page.cell(depth, point), page.tile.at(slot_of(point, depth)))

  if depth >= page_levels<n>() and page.child(slot_of(point, depth)) is some(child) {
    slots.cells_lie_alike_by_slots(point, [0; n], depth - page_levels<n>())
    slots.origin_is_first<n>(depth - page_levels<n>())
    tiles_have_first_cells(child, depth - page_levels<n>(), point, same)
  }
}

// Each of a child's cells is one of its page's.
internal proof fn children_have_their_cells<T: Owned, n>(
  page: Page<T, n>,
  depth: Depth,
  slot: Slot,
) {
  require depth >= page_levels<n>()

  claim every point: Point<n> {
    identical(
      page.cell(depth, moved_to(point, slot, depth)),
      cell_of(page.child(slot), page.tile.at(slot), depth, point),
    )
  } by {
    if page.child(slot) is some(child) {
      only_offsets_matter(child, depth - page_levels<n>(), moved_to(point, slot, depth), point)
    }
  }
}

internal spec fn Page.has_only(self, depth: Depth, value: T, same: fn(T, T) -> Bool) -> Bool {
  opaque

  every point: Point<n> { same(@cell(depth, point), value) }
}

internal proof fn pages_of_one_value_are_uniform<T: Owned, n>(
  page: Page<T, n>,
  depth: Depth,
  value: T,
  same: fn(T, T) -> Bool,
) {
  require is_equivalence(same)
  require page.is_sound(depth, same), page.has_only(depth, value, same)
  decreases depth

  claim page.is_uniform()

  unfold page.has_only(depth, value, same)
  prove every slot in 0..64 { has_slot(page.split, slot) == has_slot(0, slot) } by {
    find_child(page, depth, slot)
    if page.child(slot) is some(child) {
      children_have_their_cells(page, depth, slot)
      prove every point: Point<n> { same(child.cell(depth - page_levels<n>(), point), value) } by {
        prove same(page.cell(depth, moved_to(point, slot, depth)), value)
      }

      unfold child.has_only(depth - page_levels<n>(), value, same)
      pages_of_one_value_are_uniform(child, depth - page_levels<n>(), value, same)
    }
  }

  slots.same_slots_make_same_mask(page.split, 0)
  prove every slot in 0..64 { same(page.tile.at(slot), value) } by {
    tiles_have_first_cells(page, depth, first_in<n>(slot, depth), same)
  }

  tile.tiles_of_one_value_are_uniform(page.tile, same)
}

// Two pages have the same value in a slot, and either no child there or children with the same
// cells.
spec fn have_same_slot<T: Owned, n>(
  a: Page<T, n>,
  b: Page<T, n>,
  depth: Depth,
  slot: Slot,
  same: fn(T, T) -> Bool,
) -> Bool {
  same(a.tile.at(slot), b.tile.at(slot))
    and if a.child(slot) is some(ours) {
      depth >= page_levels<n>()
        and b.child(slot) is some(theirs)
        and ours.has_same_cells(theirs, depth - page_levels<n>(), same)
    } else {
      b.child(slot) is none
    }
}

proof fn same_cells_make_same_slot<T: Owned, n>(
  a: Page<T, n>,
  b: Page<T, n>,
  depth: Depth,
  slot: Slot,
  same: fn(T, T) -> Bool,
) {
  require is_equivalence(same)
  require a.is_sound(depth, same), b.is_sound(depth, same), a.has_same_cells(b, depth, same)

  claim have_same_slot(a, b, depth, slot, same)

  unfold a.has_same_cells(b, depth, same)
  tiles_have_first_cells(a, depth, first_in<n>(slot, depth), same)
  tiles_have_first_cells(b, depth, first_in<n>(slot, depth), same)
  if depth >= page_levels<n>() {
    below = depth - page_levels<n>()
    children_have_their_cells(a, depth, slot)
    children_have_their_cells(b, depth, slot)
    prove every point: Point<n> {
      same(
        cell_of(a.child(slot), a.tile.at(slot), depth, point),
        cell_of(b.child(slot), b.tile.at(slot), depth, point),
      )
    } by {
      prove same(
        a.cell(depth, moved_to(point, slot, depth)),
        b.cell(depth, moved_to(point, slot, depth)),
      )
    }

    if a.child(slot) is some(ours) and b.child(slot) is none {
      unfold ours.has_only(below, b.tile.at(slot), same)
      pages_of_one_value_are_uniform(ours, below, b.tile.at(slot), same)
    }

    if a.child(slot) is none and b.child(slot) is some(theirs) {
      unfold theirs.has_only(below, a.tile.at(slot), same)
      pages_of_one_value_are_uniform(theirs, below, a.tile.at(slot), same)
    }

    if a.child(slot) is some(ours) and b.child(slot) is some(theirs) {
      unfold ours.has_same_cells(theirs, below, same)
    }
  }
}

proof fn cells_compare_by_slots<T: Owned, n>(
  a: Page<T, n>,
  b: Page<T, n>,
  depth: Depth,
  same: fn(T, T) -> Bool,
) {
  require is_equivalence(same)
  require a.is_sound(depth, same), b.is_sound(depth, same)

  claim a.has_same_cells(b, depth, same)
    == every slot in 0..64 { have_same_slot(a, b, depth, slot, same) }

  if a.has_same_cells(b, depth, same) {
    prove every slot in 0..64 { have_same_slot(a, b, depth, slot, same) } by {
      same_cells_make_same_slot(a, b, depth, slot, same)
    }
  }

  if every slot in 0..64 { have_same_slot(a, b, depth, slot, same) } {
    prove every point: Point<n> { same(a.cell(depth, point), b.cell(depth, point)) } by {
      slot = slot_of(point, depth)
      prove have_same_slot(a, b, depth, slot, same)
      if a.child(slot) is some(ours) and b.child(slot) is some(theirs) {
        unfold ours.has_same_cells(theirs, depth - page_levels<n>(), same)
      }
    }

    unfold a.has_same_cells(b, depth, same)
  }
}

// The split slot whose child is at some place in its list, among the slots before `end`.
spec fn slot_ranked(split: u64, rank: Int, end: Int) -> Slot {
  require 0 <= end <= 64, 0 <= rank < rank_in(split, end)
  decreases end

  claim has_slot(split, result) and rank_in(split, result) == rank

  ranks_count_up(split, end - 1)
  if rank < rank_in(split, end - 1) { slot_ranked(split, rank, end - 1) } else { end - 1 }
}

proof fn bricks_compare_by_values<T: Owned, n>(a: Tile<T>, b: Tile<T>, same: fn(T, T) -> Bool) {
  spec ours = page_of<T, n>(a)
  spec theirs = page_of<T, n>(b)

  claim ours.has_same_cells(theirs, 0, same) == has_same_values(a, b, same)

  flat_pages_are_tiles(ours, 0)
  flat_pages_are_tiles(theirs, 0)
  unfold ours.has_same_cells(theirs, 0, same)
  unfold has_same_values(a, b, same)
  prove every slot in 0..64 {
    identical(ours.cell(0, first_in<n>(slot, 0)), a.at(slot))
      and identical(theirs.cell(0, first_in<n>(slot, 0)), b.at(slot))
  }
}

// The page's tile and children are all sound.
spec fn Page.has_sound_parts(self, depth: Depth, same: fn(T, T) -> Bool) -> Bool {
  is_sound_tile(@tile, same)
    and (every at in 0..@bricks.size { is_sound_tile(@bricks[at], same) })
    and every at in 0..@pages.size {
      depth > page_levels<n>() and @pages[at].is_sound(depth - page_levels<n>(), same)
    }
}

proof fn sound_pages_have_sound_parts<T: Owned, n>(
  page: Page<T, n>,
  depth: Depth,
  same: fn(T, T) -> Bool,
) {
  require page.is_sound(depth, same)

  claim page.has_children(depth) and page.has_sound_parts(depth, same)

  prove every at in 0..page.bricks.size { is_sound_tile(page.bricks[at], same) } by {
    find_child(page, depth, slot_ranked(page.split, at, 64))
    prove page_of<T, n>(page.bricks[at]).is_canonical(0, same)
  }

  prove every at in 0..page.pages.size {
    depth > page_levels<n>() and page.pages[at].is_sound(depth - page_levels<n>(), same)
  } by {
    find_child(page, depth, slot_ranked(page.split, at, 64))
  }
}

// Two pages are split alike, and their tiles and children have the same cells.
spec fn have_same_parts<T: Owned, n>(
  a: Page<T, n>,
  b: Page<T, n>,
  depth: Depth,
  same: fn(T, T) -> Bool,
) -> Bool {
  a.split == b.split
    and a.bricks.size == b.bricks.size
    and a.pages.size == b.pages.size
    and has_same_values(a.tile, b.tile, same)
    and (every at in 0..a.bricks.size { has_same_values(a.bricks[at], b.bricks[at], same) })
    and every at in 0..a.pages.size {
      depth > page_levels<n>()
        and a.pages[at].has_same_cells(b.pages[at], depth - page_levels<n>(), same)
    }
}

proof fn same_slots_make_same_parts<T: Owned, n>(
  a: Page<T, n>,
  b: Page<T, n>,
  depth: Depth,
  same: fn(T, T) -> Bool,
) {
  require a.has_children(depth),
    b.has_children(depth),
    every slot in 0..64 { have_same_slot(a, b, depth, slot, same) }

  claim have_same_parts(a, b, depth, same)

  prove every slot in 0..64 { has_slot(a.split, slot) == has_slot(b.split, slot) } by {
    find_child(a, depth, slot)
    find_child(b, depth, slot)
  }

  slots.same_slots_make_same_mask(a.split, b.split)
  unfold has_same_values(a.tile, b.tile, same)
  prove every at in 0..a.bricks.size { has_same_values(a.bricks[at], b.bricks[at], same) } by {
    find_child(a, depth, slot_ranked(a.split, at, 64))
    find_child(b, depth, slot_ranked(a.split, at, 64))
    bricks_compare_by_values<T, n>(a.bricks[at], b.bricks[at], same)
  }

  prove every at in 0..a.pages.size {
    depth > page_levels<n>()
      and a.pages[at].has_same_cells(b.pages[at], depth - page_levels<n>(), same)
  } by {
    find_child(a, depth, slot_ranked(a.split, at, 64))
    find_child(b, depth, slot_ranked(a.split, at, 64))
  }
}

proof fn same_parts_make_same_slot<T: Owned, n>(
  a: Page<T, n>,
  b: Page<T, n>,
  depth: Depth,
  slot: Slot,
  same: fn(T, T) -> Bool,
) {
  require a.has_children(depth), b.has_children(depth), have_same_parts(a, b, depth, same)

  claim have_same_slot(a, b, depth, slot, same)

  unfold has_same_values(a.tile, b.tile, same)
  find_child(a, depth, slot)
  find_child(b, depth, slot)
  if has_slot(a.split, slot) and depth == page_levels<n>() {
    bricks_compare_by_values<T, n>(
      a.bricks[rank_in(a.split, slot)],
      b.bricks[rank_in(a.split, slot)],
      same,
    )
  }
}

proof fn cells_compare_by_children<T: Owned, n>(
  a: Page<T, n>,
  b: Page<T, n>,
  depth: Depth,
  same: fn(T, T) -> Bool,
) {
  require is_equivalence(same)
  require a.is_sound(depth, same), b.is_sound(depth, same)

  claim a.has_children(depth) and a.has_sound_parts(depth, same)
  claim b.has_children(depth) and b.has_sound_parts(depth, same)
  claim a.has_same_cells(b, depth, same) == have_same_parts(a, b, depth, same)

  sound_pages_have_sound_parts(a, depth, same)
  sound_pages_have_sound_parts(b, depth, same)
  cells_compare_by_slots(a, b, depth, same)
  if a.has_same_cells(b, depth, same) { same_slots_make_same_parts(a, b, depth, same) }
  if have_same_parts(a, b, depth, same) {
    prove every slot in 0..64 { have_same_slot(a, b, depth, slot, same) } by {
      same_parts_make_same_slot(a, b, depth, slot, same)
    }
  }
}

internal proof fn same_cells_make_identical_pages<T: Owned, n>(
  a: Page<T, n>,
  b: Page<T, n>,
  depth: Depth,
  same: fn(T, T) -> Bool,
) {
  require is_exact(same),
    a.is_sound(depth, same),
    b.is_sound(depth, same),
    a.has_same_cells(b, depth, same)
  decreases depth

  claim identical(a, b)

  cells_compare_by_children(a, b, depth, same)
  unfold has_same_values(a.tile, b.tile, same)
  tile.same_values_make_identical_tiles(a.tile, b.tile, same)
  prove every at in 0..a.bricks.size { identical(a.bricks[at], b.bricks[at]) } by {
    unfold has_same_values(a.bricks[at], b.bricks[at], same)
    tile.same_values_make_identical_tiles(a.bricks[at], b.bricks[at], same)
  }

  prove every at in 0..a.pages.size { identical(a.pages[at], b.pages[at]) } by {
    same_cells_make_identical_pages(a.pages[at], b.pages[at], depth - page_levels<n>(), same)
  }

  prove identical(a.bricks, b.bricks) and identical(a.pages, b.pages)
}

internal proof fn exact_tests_give_one_form<T: Owned, n>(
  page: Page<T, n>,
  depth: Depth,
  same: fn(T, T) -> Bool,
  other: fn(T, T) -> Bool,
) {
  require is_exact(same), is_exact(other)
  decreases depth

  claim page.is_canonical(depth, same) == page.is_canonical(depth, other)

  tile.exact_tests_give_one_form(page.tile, same, other)
  prove every slot in 0..64 {
    if depth >= page_levels<n>() and page.child(slot) is some(child) {
      below = depth - page_levels<n>()
      child.is_canonical(below, same) == child.is_canonical(below, other)
    }
  } by {
    if page.child(slot) is some(child) {
      exact_tests_give_one_form(child, depth - page_levels<n>(), same, other)
    }
  }
}

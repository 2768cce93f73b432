// Why setting a cell fills the box of that cell, even after `try_set` has given up halfway.

part of page

// The box of one cell, measured from the corner of the cube of some depth around it.
internal spec fn cell_region<n>(point: Point<n>, depth: Int) -> Region<n> {
  opaque

  require 0 <= depth < 48

  claim every axis in 0..n {
    result.low[axis] == offset_in(point[axis], depth) and result.high[axis] == result.low[axis] + 1
  }

  var region = Region<n> { low: point, high: point }
  for axis in 0..n {
    region.low[axis] = offset_in(point[axis], depth)
    region.high[axis] = offset_in(point[axis], depth) + 1
  }

  region
}

proof fn cells_reach_one_slot<n>(point: Point<n>, depth: Depth) {
  spec region = cell_region(point, depth + page_levels<n>())

  claim every slot in 0..64 {
    reaches(region, slot, depth) == (slot == slot_of(point, depth))
      and begins(region, slot, depth)
        == (slot == slot_of(point, depth) and lie_alike(point, [0; n], depth))
  } by {
    slots.faces_are_apart<n>(slot, slot_of(point, depth), depth)
    slots.places_decide_slot<n>(slot, slot_of(point, depth))
    unfold reaches(region, slot, depth)
    unfold begins(region, slot, depth)
  }

  claim is_part(cell_region(point, depth), region, slot_of(point, depth), depth) by {
    unfold is_part(cell_region(point, depth), region, slot_of(point, depth), depth)
  }

  slots.offsets_add_up(point, depth)
  slots.origin_is_first<n>(depth)
}

proof fn masks_find_first_cells<n>(point: Point<n>, depth: Depth) {
  claim lie_alike(point, [0; n], depth)
    == every axis in 0..n { point[axis] & ((1 << depth) - 1) == 0 }

  slots.origin_is_first<n>(depth)
  prove every axis in 0..n {
    offset_in(point[axis], depth) == point[axis] & ((1 << depth) - 1)
  } by {
    unfold offset_in(point[axis], depth)
  }
}

// The page is canonical, except that the brick around a cell may be uniform, and may not begin with
// its slot's value if the cell is its first.
internal spec fn Page.is_canonical_but(
  self,
  depth: Depth,
  point: Point<n>,
  same: fn(T, T) -> Bool,
) -> Bool {
  decreases depth

  slot = slot_of(point, depth)
  others_are = @tile.is_canonical(same) and every other in 0..64 {
    other == slot or is_canonical_child(@child(other), @tile.at(other), depth, same)
  }

  child = @child(slot) else return others_are
  begins_alike = same(@tile.at(slot), child.tile.at(0))
  others_are
    and if depth > page_levels<n>() {
      begins_alike
        and not child.is_uniform()
        and child.is_canonical_but(depth - page_levels<n>(), point, same)
    } else {
      child.tile.is_canonical(same) and (begins_alike or slot_of(point, 0) == 0)
    }
}

internal proof fn canonical_pages_can_be_set<T: Owned, n>(
  page: Page<T, n>,
  depth: Depth,
  point: Point<n>,
  same: fn(T, T) -> Bool,
) {
  decreases depth

  claim if page.is_canonical(depth, same) { page.is_canonical_but(depth, point, same) }

  if depth > page_levels<n>() and page.child(slot_of(point, depth)) is some(child) {
    canonical_pages_can_be_set(child, depth - page_levels<n>(), point, same)
  }
}

// What `set` needs to know of the child that it's about to go into.
proof fn opening_keeps_path<T: Owned + Copy, n>(
  before: Page<T, n>,
  depth: Depth,
  point: Point<n>,
  same: fn(T, T) -> Bool,
) {
  require before.fits(depth), depth >= page_levels<n>()

  spec slot = slot_of(point, depth)
  spec child = before.opened(slot)

  claim is_part(
    cell_region(point, depth),
    cell_region(point, depth + page_levels<n>()),
    slot,
    depth,
  )
  claim if before.is_canonical_but(depth, point, same) {
    if depth > page_levels<n>() {
      child.is_canonical_but(depth - page_levels<n>(), point, same)
        and same(before.tile.at(slot), child.tile.at(0))
        and (before.child(slot) is none or not child.is_uniform())
    } else {
      child.tile.is_canonical(same)
        and (slot_of(point, 0) == 0 or same(before.tile.at(slot), child.tile.at(0)))
    }
  }

  cells_reach_one_slot(point, depth)
  flat_pages_have_one_value<T, n>(before.tile.at(slot), depth - page_levels<n>(), same)
  canonical_pages_can_be_set(child, depth - page_levels<n>(), point, same)
}

// A cell's slot has its new child. Unless it `has_changed`, the tile is right already, and the page
// hasn't become uniform.
spec fn Page.has_set_slot(
  self,
  before: Page<T, n>,
  depth: Depth,
  point: Point<n>,
  value: T,
  has_changed: Bool,
  same: fn(T, T) -> Bool,
) -> Bool {
  slot = slot_of(point, depth)
  region = cell_region(point, depth + page_levels<n>())
  has_value = same(before.tile.at(slot), value)
  @is_changed_at(before, depth, slot)
    and is_fitting_child(@child(slot), depth)
    and if before.is_canonical_but(depth, point, same) {
      before.is_slot_filled(@child(slot), depth, slot, region, value, same)
        and (has_changed or has_value or not lie_alike(point, [0; n], depth))
        and (has_changed or @child(slot) is not none or (has_value and identical(self, before)))
    }
}

// A page's parent can't tell that a cell has been set: its first value is the same, and it hasn't
// become uniform.
internal spec fn Page.looks_as_before(
  self,
  before: Page<T, n>,
  depth: Depth,
  point: Point<n>,
  value: T,
  same: fn(T, T) -> Bool,
) -> Bool {
  has_value = same(before.tile.at(0), value)
  (has_value or not lie_alike(point, [0; n], depth + page_levels<n>()))
    and (not @is_uniform() or (has_value and before.is_uniform()))
}

proof fn setting_stops<T: Owned, n>(
  before: Page<T, n>,
  after: Page<T, n>,
  depth: Depth,
  point: Point<n>,
  value: T,
  same: fn(T, T) -> Bool,
) {
  require before.fits(depth), after.has_set_slot(before, depth, point, value, false, same)

  spec region = cell_region(point, depth + page_levels<n>())

  claim after.is_edit_of(before, depth, region)
  claim if before.is_canonical_but(depth, point, same) {
    after.is_filled(before, depth, region, value, same)
      and after.looks_as_before(before, depth, point, value, same)
  }

  cells_reach_one_slot(point, depth)
  slots.cells_lie_alike_by_slots(point, [0; n], depth)
  slots.origin_is_first<n>(depth)
  if before.is_uniform() { tile.uniform_tiles_have_one_value(before.tile) }
  prove after.is_edit_of(before, depth, region)
  if before.is_canonical_but(depth, point, same) {
    prove after.has_filled_slots(before, depth, region, value, same)
    slots_fill_page(before, after, after, depth, region, value, same)
  }
}

proof fn setting_ends<T: Owned, n>(
  before: Page<T, n>,
  filled: Page<T, n>,
  after: Page<T, n>,
  depth: Depth,
  point: Point<n>,
  value: T,
  same: fn(T, T) -> Bool,
) {
  spec slot = slot_of(point, depth)
  spec region = cell_region(point, depth + page_levels<n>())

  require before.fits(depth), after.has_children_of(filled), after.tile.is_in_order()
  require if depth == 0 {
    identical(filled, before)
  } else {
    filled.has_set_slot(before, depth, point, value, true, same)
  }

  require if not lie_alike(point, [0; n], depth) {
    identical(after.tile, before.tile)
  } else {
    not before.tile.is_canonical(same)
      or after.tile.is_painted(before.tile, only(slot), value, same)
  }

  claim after.is_edit_of(before, depth, region)
  claim if before.is_canonical_but(depth, point, same) {
    after.is_filled(before, depth, region, value, same)
  }

  claim lie_alike(point, [0; n], depth + page_levels<n>())
    == (slot == 0 and lie_alike(point, [0; n], depth))

  cells_reach_one_slot(point, depth)
  slots.cells_lie_alike_by_slots(point, [0; n], depth)
  slots.origin_is_first<n>(depth)
  if depth == 0 {
    slots_bound_a_box(region, slot, 0)
    enclosed_slot_is_filled(before, 0, slot, region, value, same)
  }

  prove filled.is_edit_of(before, depth, region)
  prove if before.is_canonical_but(depth, point, same) {
    filled.has_filled_slots(before, depth, region, value, same)
  }

  slots_fill_page(before, filled, after, depth, region, value, same)
}

// What `try_set` leaves. The page's own tile and split slots stay as they were.
internal spec fn Page.has_tried(
  self,
  before: Page<T, n>,
  depth: Depth,
  point: Point<n>,
  value: T,
  is_done: Bool,
  same: fn(T, T) -> Bool,
) -> Bool {
  opaque

  @fits(depth)
    and @split == before.split
    and identical(@tile, before.tile)
    and if before.is_canonical(depth, same) {
      @is_canonical_but(depth, point, same)
        and (not is_done or @is_canonical(depth, same))
        and every other: Point<n> {
          if lie_alike(other, point, depth + page_levels<n>()) {
            not is_done or same(@cell(depth, other), value)
          } else {
            same(@cell(depth, other), before.cell(depth, other))
          }
        }
    }
}

proof fn trying_nothing<T: Owned, n>(
  page: Page<T, n>,
  depth: Depth,
  point: Point<n>,
  value: T,
  same: fn(T, T) -> Bool,
) {
  require page.fits(depth)

  spec slot = slot_of(point, depth)
  spec rank = rank_in(page.split, slot)

  claim page.has_tried(page, depth, point, value, false, same)
  claim if not has_slot(page.split, slot) and same(page.tile.at(slot), value) {
    page.has_tried(page, depth, point, value, true, same)
  }

  claim if has_slot(page.split, slot) and depth == page_levels<n>() {
    rank < page.bricks.size and page.bricks[rank].is_in_order()
  }

  claim if has_slot(page.split, slot) and depth > page_levels<n>() {
    rank < page.pages.size and page.pages[rank].fits(depth - page_levels<n>())
  }

  find_child(page, depth, slot)
  canonical_pages_can_be_set(page, depth, point, same)
  cells_share_slots(point, depth)
  unfold page.has_tried(page, depth, point, value, false, same)
  unfold page.has_tried(page, depth, point, value, true, same)
}

proof fn cells_share_slots<n>(point: Point<n>, depth: Depth) {
  claim every other: Point<n> {
    lie_alike(other, point, depth + page_levels<n>())
      == (slot_of(other, depth) == slot_of(point, depth) and lie_alike(other, point, depth))
  } by {
    slots.cells_lie_alike_by_slots(other, point, depth)
  }
}

proof fn trying_a_child<T: Owned, n>(
  before: Page<T, n>,
  after: Page<T, n>,
  depth: Depth,
  point: Point<n>,
  value: T,
  is_done: Bool,
  same: fn(T, T) -> Bool,
) {
  spec slot = slot_of(point, depth)
  spec rank = rank_in(before.split, slot)
  spec below = depth - page_levels<n>()

  require before.fits(depth),
    depth > page_levels<n>(),
    differ_only_at(before, after, slot),
    rank < before.pages.size
  require after.pages[rank].has_tried(before.pages[rank], below, point, value, is_done, same)

  claim after.has_tried(before, depth, point, value, is_done, same)

  find_child(before, depth, slot)
  editing_a_child_moves_no_other(before, after, depth, slot)
  cells_share_slots(point, depth)
  unfold after.pages[rank].has_tried(before.pages[rank], below, point, value, is_done, same)
  unfold after.has_tried(before, depth, point, value, is_done, same)
  prove after.fits(depth)
  if before.is_canonical(depth, same) {
    prove after.is_canonical_but(depth, point, same)
    prove not is_done or after.is_canonical(depth, same)
  }
}

proof fn trying_a_brick<T: Owned, n>(
  before: Page<T, n>,
  after: Page<T, n>,
  point: Point<n>,
  value: T,
  is_done: Bool,
  same: fn(T, T) -> Bool,
) {
  spec depth = page_levels<n>()
  spec slot = slot_of(point, depth)
  spec rank = rank_in(before.split, slot)
  spec cell = slot_of(point, 0)

  require before.fits(depth),
    differ_only_at(before, after, slot),
    rank < before.bricks.size,
    after.bricks[rank].is_in_order()
  require if before.bricks[rank].is_canonical(same) {
    after.bricks[rank].is_painted(before.bricks[rank], only(cell), value, same)
  }

  require if is_done {
    not after.bricks[rank].is_uniform()
      and (cell != 0 or identical(after.bricks[rank].at(0), before.bricks[rank].at(0)))
  }

  claim after.has_tried(before, depth, point, value, is_done, same)

  find_child(before, depth, slot)
  editing_a_child_moves_no_other(before, after, depth, slot)
  (was, brick) = (page_of<T, n>(before.bricks[rank]), page_of<T, n>(after.bricks[rank]))
  flat_pages_are_tiles(was, 0)
  flat_pages_are_tiles(brick, 0)
  prove identical(before.child(slot), some(was)) and identical(after.child(slot), some(brick))
  new_child_keeps_shape(before, after, depth, slot)
  if before.is_canonical(depth, same) {
    prove is_canonical_child(some(was), before.tile.at(slot), depth, same)
    prove brick.tile.is_painted(was.tile, only(cell), value, same)
    prove every other in 0..64 {
      same(brick.tile.at(other), if other == cell { value } else { was.tile.at(other) })
    }

    prove after.is_canonical_but(depth, point, same)
    prove not is_done or after.is_canonical(depth, same) by { prove brick.is_canonical(0, same) }
    prove every other: Point<n> {
      same(
        after.cell(depth, other),
        if lie_alike(other, point, 2 * depth) { value } else { before.cell(depth, other) },
      )
    } by {
      slots.cells_lie_alike_by_slots(other, point, depth)
      slots.cells_lie_alike_by_slots(other, point, 0)
      prove lie_alike(other, point, 0)
    }
  }

  unfold after.has_tried(before, depth, point, value, is_done, same)
}

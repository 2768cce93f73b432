// The step of an edit from a page's slots to the page. Each edit counts as a fill of some box.

part of page

// The page fits, and only the slots that a box reaches may have new children.
internal spec fn Page.is_edit_of(
  self,
  before: Page<T, n>,
  depth: Depth,
  region: Region<n>,
) -> Bool {
  @fits(depth) and every slot in 0..64 {
    reaches(region, slot, depth) or identical(@child(slot), before.child(slot))
  }
}

// The page is canonical, and has `value` in a box's cells and what `before` had in the others.
internal spec fn Page.is_filled(
  self,
  before: Page<T, n>,
  depth: Depth,
  region: Region<n>,
  value: T,
  same: fn(T, T) -> Bool,
) -> Bool {
  opaque

  @is_canonical(depth, same)
    and (every slot in 0..64 {
      same(@tile.at(slot), before.filled_first(depth, slot, region, value))
    })
    and every point: Point<n> {
      same(@cell(depth, point), before.filled_cell(depth, point, region, value))
    }
}

// The page differs from `before` only by values in its tile that `same` can't tell apart.
spec fn Page.is_respelled(self, before: Page<T, n>, same: fn(T, T) -> Bool) -> Bool {
  @tile.is_in_order()
    and @has_children_of(before)
    and if before.tile.is_canonical(same) {
      @tile.is_canonical(same)
        and every slot in 0..64 { same(@tile.at(slot), before.tile.at(slot)) }
    }
}

// The page is `before` with the slots that aren't `inside` brought up to date.
internal spec fn Page.is_padding_of(
  self,
  before: Page<T, n>,
  inside: u64,
  same: fn(T, T) -> Bool,
) -> Bool {
  @tile.is_in_order()
    and @has_children_of(before)
    and if before.tile.is_canonical(same) {
      @tile.is_painted(before.tile, ~inside, before.tile.at(0), same)
    }
}

// What a cell has once a box is filled.
internal spec fn Page.filled_cell(
  self,
  depth: Depth,
  point: Point<n>,
  region: Region<n>,
  value: T,
) -> T {
  if has_offset(region, point, depth + page_levels<n>()) { value } else { @cell(depth, point) }
}

// What the tile has for a slot once a box is filled.
internal spec fn Page.filled_first(
  self,
  depth: Depth,
  slot: Slot,
  region: Region<n>,
  value: T,
) -> T {
  if begins(region, slot, depth) { value } else { @tile.at(slot) }
}

// `after` is the child that a slot should have once a box is filled.
spec fn Page.is_slot_filled(
  self,
  after: Page<T, n>?,
  depth: Depth,
  slot: Slot,
  region: Region<n>,
  value: T,
  same: fn(T, T) -> Bool,
) -> Bool {
  opaque

  first = @filled_first(depth, slot, region, value)
  is_canonical_child(after, first, depth, same) and every point: Point<n> {
    if slot_of(point, depth) == slot {
      same(cell_of(after, first, depth, point), @filled_cell(depth, point, region, value))
    }
  }
}

// What a canonical page may have in a slot whose first cell has `first`.
spec fn is_canonical_child<T: Owned, n>(
  child: Page<T, n>?,
  first: T,
  depth: Depth,
  same: fn(T, T) -> Bool,
) -> Bool {
  page = child else return true
  depth >= page_levels<n>()
    and not page.is_uniform()
    and page.is_canonical(depth - page_levels<n>(), same)
    and same(first, page.tile.at(0))
}

// A cell of such a slot.
spec fn cell_of<T: Owned, n>(child: Page<T, n>?, first: T, depth: Depth, point: Point<n>) -> T {
  if depth >= page_levels<n>() and child is some(page) {
    page.cell(depth - page_levels<n>(), point)
  } else {
    first
  }
}

// A child is dropped if it's uniform.
spec fn kept<T: Owned, n>(child: Page<T, n>) -> Page<T, n>? {
  if child.is_uniform() { none } else { child }
}

// The page is `before` with one slot's child brought up to date.
spec fn Page.has_filled_slot(
  self,
  before: Page<T, n>,
  depth: Depth,
  slot: Slot,
  region: Region<n>,
  value: T,
  same: fn(T, T) -> Bool,
) -> Bool {
  @is_changed_at(before, depth, slot)
    and is_fitting_child(@child(slot), depth)
    and if is_canonical_child(before.child(slot), before.tile.at(slot), depth, same) {
      before.is_slot_filled(@child(slot), depth, slot, region, value, same)
    }
}

spec fn is_fitting_child<T: Owned, n>(child: Page<T, n>?, depth: Depth) -> Bool {
  page = child else return true
  depth >= page_levels<n>() and page.fits(depth - page_levels<n>())
}

proof fn new_child_keeps_shape<T: Owned, n>(
  before: Page<T, n>,
  after: Page<T, n>,
  depth: Depth,
  slot: Slot,
) {
  require before.fits(depth),
    after.is_changed_at(before, depth, slot),
    is_fitting_child(after.child(slot), depth)

  claim after.fits(depth)
}

// The box's boundary cuts a slot.
spec fn cuts<n>(region: Region<n>, slot: Slot, depth: Depth) -> Bool {
  reaches(region, slot, depth) and not encloses(region, slot, depth)
}

// A fill has done all but the slots from `end` on that its box cuts. It hasn't yet painted the
// tile.
spec fn Page.is_filling(
  self,
  before: Page<T, n>,
  depth: Depth,
  region: Region<n>,
  end: Int,
  value: T,
  same: fn(T, T) -> Bool,
) -> Bool {
  opaque

  claim if result {
    @fits(depth) and @tile.is_in_order() and identical(@tile, before.tile)
  }

  @fits(depth) and identical(@tile, before.tile) and every slot in 0..64 {
    if reaches(region, slot, depth) and (slot < end or encloses(region, slot, depth)) {
      not before.is_canonical(depth, same)
        or before.is_slot_filled(@child(slot), depth, slot, region, value, same)
    } else {
      identical(@child(slot), before.child(slot))
    }
  }
}

// A fill begins by dropping the children of the slots that its box encloses.
proof fn filling_begins<T: Owned, n>(
  before: Page<T, n>,
  after: Page<T, n>,
  depth: Depth,
  region: Region<n>,
  value: T,
  same: fn(T, T) -> Bool,
) {
  require before.fits(depth), after.has_children(depth), identical(after.tile, before.tile)
  require every slot in 0..64 {
    identical(
      after.child(slot),
      if encloses(region, slot, depth) { none } else { before.child(slot) },
    )
  }

  claim every end in 0..65 {
    if every slot in 0..end { not cuts(region, slot, depth) } {
      after.is_filling(before, depth, region, end, value, same)
    }
  } by {
    unfold after.is_filling(before, depth, region, end, value, same)
  }

  prove every slot in 0..64 {
    if encloses(region, slot, depth) {
      reaches(region, slot, depth) and before.is_slot_filled(none, depth, slot, region, value, same)
    }
  } by {
    enclosed_slot_is_filled(before, depth, slot, region, value, same)
  }
}

proof fn enclosed_slot_is_filled<T: Owned, n>(
  before: Page<T, n>,
  depth: Depth,
  slot: Slot,
  region: Region<n>,
  value: T,
  same: fn(T, T) -> Bool,
) {
  require encloses(region, slot, depth)

  claim reaches(region, slot, depth)
    and before.is_slot_filled(none, depth, slot, region, value, same)

  slots_bound_a_box(region, slot, depth)
  unfold before.is_slot_filled(none, depth, slot, region, value, same)
}

proof fn filling_goes_on<T: Owned, n>(
  before: Page<T, n>,
  prior: Page<T, n>,
  after: Page<T, n>,
  depth: Depth,
  region: Region<n>,
  slot: Slot,
  value: T,
  same: fn(T, T) -> Bool,
) {
  require prior.is_filling(before, depth, region, slot, value, same), cuts(region, slot, depth)
  require after.has_filled_slot(prior, depth, slot, region, value, same)

  claim every end in slot + 1..65 {
    if every other in slot + 1..end { not cuts(region, other, depth) } {
      after.is_filling(before, depth, region, end, value, same)
    }
  } by {
    unfold after.is_filling(before, depth, region, end, value, same)
  }

  unfold prior.is_filling(before, depth, region, slot, value, same)
  prove identical(prior.child(slot), before.child(slot)) and after.fits(depth)
  if before.is_canonical(depth, same) {
    prove prior.is_slot_filled(after.child(slot), depth, slot, region, value, same)
    prove before.is_slot_filled(after.child(slot), depth, slot, region, value, same) by {
      unfold prior.is_slot_filled(after.child(slot), depth, slot, region, value, same)
      unfold before.is_slot_filled(after.child(slot), depth, slot, region, value, same)
      prove every point: Point<n> {
        if slot_of(point, depth) == slot {
          identical(prior.cell(depth, point), before.cell(depth, point))
        }
      }
    }
  }
}

// A fill ends by painting the slots whose first cells are in its box.
proof fn filling_ends<T: Owned, n>(
  before: Page<T, n>,
  filled: Page<T, n>,
  after: Page<T, n>,
  depth: Depth,
  region: Region<n>,
  begun: u64,
  value: T,
  same: fn(T, T) -> Bool,
) {
  require filled.is_filling(before, depth, region, 64, value, same)
  require every slot in 0..64 { has_slot(begun, slot) == begins(region, slot, depth) }
  require after.has_children_of(filled), after.tile.is_in_order()
  require if before.tile.is_canonical(same) {
    after.tile.is_painted(before.tile, begun, value, same)
  }

  claim after.is_edit_of(before, depth, region)
  claim if before.is_canonical(depth, same) { after.is_filled(before, depth, region, value, same) }

  unfold filled.is_filling(before, depth, region, 64, value, same)
  slots_fill_page(before, filled, after, depth, region, value, same)
}

// A slot's child starts with the slot's cells. If it needs no child, it's filled already.
proof fn opening_keeps_cells<T: Owned + Copy, n>(
  before: Page<T, n>,
  depth: Depth,
  slot: Slot,
  region: Region<n>,
  value: T,
  same: fn(T, T) -> Bool,
) {
  require before.fits(depth), depth > 0

  spec child = before.opened(slot)

  claim depth >= page_levels<n>() and child.fits(depth - page_levels<n>())
  claim every point: Point<n> {
    if slot_of(point, depth) == slot {
      identical(child.cell(depth - page_levels<n>(), point), before.cell(depth, point))
    }
  }

  claim if is_canonical_child(before.child(slot), before.tile.at(slot), depth, same) {
    child.is_canonical(depth - page_levels<n>(), same)
      and child.tile.is_canonical(same)
      and same(before.tile.at(slot), child.tile.at(0))
  }

  claim if before.child(slot) is none and same(before.tile.at(slot), value) {
    before.is_slot_filled(none, depth, slot, region, value, same)
  } by {
    unfold before.is_slot_filled(none, depth, slot, region, value, same)
  }

  flat_pages_have_one_value<T, n>(before.tile.at(slot), depth - page_levels<n>(), same)
}

internal proof fn uniform_pages_have_one_value<T: Owned, n>(page: Page<T, n>, depth: Depth) {
  require page.fits(depth)

  claim if page.is_uniform() {
    every point: Point<n> { identical(page.cell(depth, point), page.tile.at(0)) }
  }

  if page.is_uniform() {
    flat_pages_are_tiles(page, depth)
    tile.uniform_tiles_have_one_value(page.tile)
  }
}

proof fn filled_child_fills_slot<T: Owned + Copy, n>(
  before: Page<T, n>,
  child: Page<T, n>,
  depth: Depth,
  slot: Slot,
  region: Region<n>,
  inside: Region<n>,
  value: T,
  same: fn(T, T) -> Bool,
) {
  require before.fits(depth), depth >= page_levels<n>(), child.fits(depth - page_levels<n>())
  require is_part(inside, region, slot, depth)

  claim if child.is_filled(before.opened(slot), depth - page_levels<n>(), inside, value, same)
      and same(before.tile.at(slot), before.opened(slot).tile.at(0)) {
    before.is_slot_filled(kept(child), depth, slot, region, value, same)
  }

  opening_keeps_cells(before, depth, slot, region, value, same)
  parts_have_the_same_cells(inside, region, slot, depth)
  uniform_pages_have_one_value(child, depth - page_levels<n>())
  unfold child.is_filled(before.opened(slot), depth - page_levels<n>(), inside, value, same)
  unfold before.is_slot_filled(kept(child), depth, slot, region, value, same)
}

// `after` is what's kept of a brick once some of its cells are painted.
spec fn is_brick_painted<T: Owned, n>(
  before: Tile<T>,
  after: Page<T, n>?,
  cells: u64,
  value: T,
  same: fn(T, T) -> Bool,
) -> Bool {
  opaque

  if after is some(brick) {
    return brick.split == 0
      and not brick.is_uniform()
      and brick.tile.is_painted(before, cells, value, same)
  }

  first = if has_slot(cells, 0) { value } else { before.at(0) }
  every cell in 0..64 {
    same(first, if has_slot(cells, cell) { value } else { before.at(cell) })
  }
}

proof fn painted_bricks_are_kept<T: Owned, n>(
  before: Tile<T>,
  after: Tile<T>,
  cells: u64,
  value: T,
  same: fn(T, T) -> Bool,
) {
  require after.is_in_order()

  claim page_of<T, n>(after).fits(0)
  claim if after.is_painted(before, cells, value, same) {
    is_brick_painted(before, kept(page_of<T, n>(after)), cells, value, same)
  }

  flat_pages_are_tiles(page_of<T, n>(after), 0)
  if after.is_uniform() { tile.uniform_tiles_have_one_value(after) }
  unfold is_brick_painted(before, kept(page_of<T, n>(after)), cells, value, same)
}

// A brick's slots are single cells, so a box has all of one or none of it.
proof fn cells_are_whole_slots<n>(region: Region<n>) {
  claim every slot in 0..64 {
    begins(region, slot, 0) == reaches(region, slot, 0)
      and begins(region, slot, 0) == encloses(region, slot, 0)
  } by {
    slots_bound_a_box(region, slot, 0)
  }

  claim every point: Point<n> {
    has_offset(region, point, page_levels<n>()) == begins(region, slot_of(point, 0), 0)
  } by {
    slots_bound_a_box(region, slot_of(point, 0), 0)
  }
}

proof fn painted_brick_fills_slot<T: Owned + Copy, n>(
  before: Page<T, n>,
  after: Page<T, n>?,
  slot: Slot,
  region: Region<n>,
  inside: Region<n>,
  cells: u64,
  value: T,
  same: fn(T, T) -> Bool,
) {
  spec depth = page_levels<n>()
  spec brick = before.opened(slot)

  require before.fits(depth), is_part(inside, region, slot, depth)
  require every cell in 0..64 { has_slot(cells, cell) == begins(inside, cell, 0) }

  claim if is_brick_painted(brick.tile, after, cells, value, same)
      and (has_slot(cells, 0) or same(before.tile.at(slot), brick.tile.at(0))) {
    before.is_slot_filled(after, depth, slot, region, value, same)
  }

  opening_keeps_cells(before, depth, slot, region, value, same)
  parts_have_the_same_cells(inside, region, slot, depth)
  cells_are_whole_slots(inside)
  flat_pages_are_tiles(brick, 0)
  unfold is_brick_painted(brick.tile, after, cells, value, same)
  if after is some(painted) and painted.split == 0 { flat_pages_are_tiles(painted, 0) }
  unfold before.is_slot_filled(after, depth, slot, region, value, same)
}

// The page's slots are ready for its tile to be painted.
spec fn Page.has_filled_slots(
  self,
  before: Page<T, n>,
  depth: Depth,
  region: Region<n>,
  value: T,
  same: fn(T, T) -> Bool,
) -> Bool {
  before.tile.is_canonical(same) and every slot in 0..64 {
    if reaches(region, slot, depth) {
      before.is_slot_filled(@child(slot), depth, slot, region, value, same)
    } else {
      is_canonical_child(before.child(slot), before.tile.at(slot), depth, same)
    }
  }
}

// `filled` has the new children, and `after` has its tile painted too.
proof fn slots_fill_page<T: Owned, n>(
  before: Page<T, n>,
  filled: Page<T, n>,
  after: Page<T, n>,
  depth: Depth,
  region: Region<n>,
  value: T,
  same: fn(T, T) -> Bool,
) {
  require filled.is_edit_of(before, depth, region),
    after.has_children_of(filled),
    after.tile.is_in_order()
  require if before.tile.is_canonical(same)
      and filled.has_filled_slots(before, depth, region, value, same) {
    after.tile.is_canonical(same) and every slot in 0..64 {
      same(after.tile.at(slot), before.filled_first(depth, slot, region, value))
    }
  }

  claim after.is_edit_of(before, depth, region)
  claim if filled.has_filled_slots(before, depth, region, value, same) {
    after.is_filled(before, depth, region, value, same)
  }

  same_lists_give_same_children(after, filled)
  unfold after.is_filled(before, depth, region, value, same)
  if filled.has_filled_slots(before, depth, region, value, same) {
    prove every slot in 0..64 {
      is_canonical_child(after.child(slot), after.tile.at(slot), depth, same)
    } by {
      slots_bound_a_box(region, slot, depth)
      unfold before.is_slot_filled(filled.child(slot), depth, slot, region, value, same)
    }

    prove every point: Point<n> {
      same(after.cell(depth, point), before.filled_cell(depth, point, region, value))
    } by {
      slot = slot_of(point, depth)
      slots_bound_a_box(region, slot, depth)
      unfold before.is_slot_filled(filled.child(slot), depth, slot, region, value, same)
    }
  }
}

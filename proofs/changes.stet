// What a list of changes means, and why making them gives a page those values.

part of page

// The change is to one of these slots.
internal spec fn Change.has(self, slot: Slot) -> Bool {
  match self {
    :fill(slots, _, _) => has_slot(slots, slot)
    :brick(target, _) | :page(target, _) => slot == target.slot
  }
}

// The value that a change gives to a cell, if any.
spec fn Change.value_for(self, depth: Depth, point: Point<n>) -> T? {
  decreases (depth, 0)

  if not @has(slot_of(point, depth)) { return none }
  match self {
    :fill(_, region, value) if has_offset(region, point, depth + page_levels<n>()) => value
    :brick(_, brick) => brick.at(slot_of(point, 0))
    :page(_, inner) if n <= 3 and depth >= page_levels<n>() =>
      new_value(inner, depth - page_levels<n>(), point)
    else => none
  }
}

// The same, for a list of changes.
internal spec fn new_value<T: Owned, n>(
  changes: [Change<T, n>],
  depth: Depth,
  point: Point<n>,
) -> T? {
  decreases (depth, changes.size + 1)

  if changes.size == 0 { return none }
  last = changes.size - 1
  changes[last].value_for(depth, point) else new_value(changes[..last], depth, point)
}

// The change suits the children that the page has.
spec fn Page.allows(self, change: Change<T, n>, depth: Depth, same: fn(T, T) -> Bool) -> Bool {
  decreases (depth, 0)

  match change {
    :fill(slots, region, _) => is_within(region, depth + page_levels<n>()) and every slot in 0..64 {
      if has_slot(slots, slot) { reaches(region, slot, depth) and @child(slot) is none }
    }
    :brick(target, brick) => depth == page_levels<n>()
      and @child(target.slot) is some(child)
      and is_sound_tile(brick, same)
      and (target.box_has_first_cell or same(brick.at(0), child.tile.at(0)))
    :page(target, inner) => n <= 3
      and depth > page_levels<n>()
      and @child(target.slot) is some(child)
      and child.allows_all(inner, depth - page_levels<n>(), same)
      and (target.box_has_first_cell or child.keeps_first(inner, depth - page_levels<n>(), same))
  }
}

// The changes leave the page's first cell with the value that it has.
internal spec fn Page.keeps_first(
  self,
  changes: [Change<T, n>],
  depth: Depth,
  same: fn(T, T) -> Bool,
) -> Bool {
  first = new_value(changes, depth, [0; n]) else return true
  same(first, @cell(depth, [0; n]))
}

// It allows each of the changes, and no two are to the same slot.
internal spec fn Page.allows_all(
  self,
  changes: [Change<T, n>],
  depth: Depth,
  same: fn(T, T) -> Bool,
) -> Bool {
  decreases (depth, 1)

  every at in 0..changes.size {
    @allows(changes[at], depth, same) and every slot in 0..64 {
      if changes[at].has(slot) { leave_alone(changes[..at], slot) }
    }
  }
}

internal spec fn leave_alone<T: Owned, n>(changes: [Change<T, n>], slot: Slot) -> Bool {
  every change in changes { not change.has(slot) }
}

// The page is `before` with a change made.
spec fn Page.has_made(
  self,
  before: Page<T, n>,
  change: Change<T, n>,
  depth: Depth,
  same: fn(T, T) -> Bool,
) -> Bool {
  @fits(depth)
    and (every slot in 0..64 {
      change.has(slot) or identical(@child(slot), before.child(slot))
    })
    and if before.is_canonical(depth, same) {
      @is_canonical(depth, same) and every point: Point<n> {
        same(@cell(depth, point), change.value_for(depth, point) else before.cell(depth, point))
      }
    }
}

internal spec fn Page.has_made_all(
  self,
  before: Page<T, n>,
  changes: [Change<T, n>],
  depth: Depth,
  same: fn(T, T) -> Bool,
) -> Bool {
  @fits(depth)
    and (every slot in 0..64 {
      if leave_alone(changes, slot) { identical(@child(slot), before.child(slot)) }
    })
    and if before.is_canonical(depth, same) {
      @is_canonical(depth, same) and every point: Point<n> {
        same(@cell(depth, point), new_value(changes, depth, point) else before.cell(depth, point))
      }
    }
}

// Those of the slots before `end` that the box cuts have their children, and the tile has yet to be
// painted.
spec fn Page.is_filling_slots(
  self,
  before: Page<T, n>,
  depth: Depth,
  slots: u64,
  region: Region<n>,
  end: Int,
  value: T,
  same: fn(T, T) -> Bool,
) -> Bool {
  @fits(depth) and identical(@tile, before.tile) and every slot in 0..64 {
    if has_slot(slots, slot) and slot < end and cuts(region, slot, depth) {
      before.is_slot_filled(@child(slot), depth, slot, region, value, same)
    } else {
      identical(@child(slot), before.child(slot))
    }
  }
}

proof fn filled_slots_add_up<T: Owned, n>(
  before: Page<T, n>,
  prior: Page<T, n>,
  after: Page<T, n>,
  depth: Depth,
  slots: u64,
  region: Region<n>,
  slot: Slot,
  value: T,
  same: fn(T, T) -> Bool,
) {
  require prior.is_filling_slots(before, depth, slots, region, slot, value, same)
  require has_slot(slots, slot), cuts(region, slot, depth), before.child(slot) is none
  require after.has_filled_slot(prior, depth, slot, region, value, same)

  claim after.is_filling_slots(before, depth, slots, region, slot + 1, value, same)

  prove prior.child(slot) is none and after.fits(depth)
}

proof fn painting_finishes_slots<T: Owned, n>(
  before: Page<T, n>,
  filled: Page<T, n>,
  after: Page<T, n>,
  depth: Depth,
  slots: u64,
  region: Region<n>,
  painted: u64,
  value: T,
  same: fn(T, T) -> Bool,
) {
  spec change = Change<T, n>.fill(slots, region, value)

  require before.allows(change, depth, same)
  require filled.is_filling_slots(before, depth, slots, region, 64, value, same)
  require every slot in 0..64 {
    has_slot(painted, slot) == (has_slot(slots, slot) and begins(region, slot, depth))
  }

  require after.has_children_of(filled), after.tile.is_in_order()
  require if before.tile.is_canonical(same) {
    after.tile.is_painted(before.tile, painted, value, same)
  }

  claim after.has_made(before, change, depth, same)

  same_lists_give_same_children(after, filled)
  prove after.fits(depth)
  prove every slot in 0..64 {
    if has_slot(slots, slot) {
      before.is_slot_filled(after.child(slot), depth, slot, region, value, same)
    }
  } by {
    if encloses(region, slot, depth) {
      enclosed_slot_is_filled(before, depth, slot, region, value, same)
    }
  }

  if before.is_canonical(depth, same) {
    prove every slot in 0..64 {
      is_canonical_child(after.child(slot), after.tile.at(slot), depth, same)
    } by {
      unfold before.is_slot_filled(after.child(slot), depth, slot, region, value, same)
    }

    prove every point: Point<n> {
      same(after.cell(depth, point), change.value_for(depth, point) else before.cell(depth, point))
    } by {
      slot = slot_of(point, depth)
      unfold before.is_slot_filled(after.child(slot), depth, slot, region, value, same)
    }
  }
}

// The page is canonical, except that one slot's child may be uniform, and may begin with another
// value if the box has its first cell.
spec fn Page.is_unsettled(
  self,
  depth: Depth,
  slot: Slot,
  box_has_first_cell: Bool,
  same: fn(T, T) -> Bool,
) -> Bool {
  @tile.is_canonical(same)
    and depth >= page_levels<n>()
    and @child(slot) is some(child)
    and child.is_canonical(depth - page_levels<n>(), same)
    and (box_has_first_cell or same(@tile.at(slot), child.tile.at(0)))
    and every other in 0..64 {
      other == slot or is_canonical_child(@child(other), @tile.at(other), depth, same)
    }
}

spec fn Page.has_settled(
  self,
  before: Page<T, n>,
  depth: Depth,
  slot: Slot,
  box_has_first_cell: Bool,
  same: fn(T, T) -> Bool,
) -> Bool {
  @fits(depth)
    and (every other in 0..64 {
      other == slot or identical(@child(other), before.child(other))
    })
    and if before.is_unsettled(depth, slot, box_has_first_cell, same) {
      @is_canonical(depth, same)
        and every point: Point<n> { same(@cell(depth, point), before.cell(depth, point)) }
    }
}

proof fn painting_settles_slot<T: Owned, n>(
  before: Page<T, n>,
  closed: Page<T, n>,
  after: Page<T, n>,
  child: Page<T, n>,
  depth: Depth,
  slot: Slot,
  box_has_first_cell: Bool,
  same: fn(T, T) -> Bool,
) {
  require before.fits(depth), identical(before.child(slot), some(child))
  require closed.is_changed_at(before, depth, slot), identical(closed.child(slot), kept(child))
  require after.has_children_of(closed), after.tile.is_in_order()
  require if not box_has_first_cell {
    identical(after.tile, before.tile)
  } else {
    not before.tile.is_canonical(same)
      or after.tile.is_painted(before.tile, only(slot), child.tile.at(0), same)
  }

  claim after.has_settled(before, depth, slot, box_has_first_cell, same)

  same_lists_give_same_children(after, closed)
  prove after.fits(depth)
  uniform_pages_have_one_value(child, depth - page_levels<n>())
  if before.is_unsettled(depth, slot, box_has_first_cell, same) {
    prove every other in 0..64 {
      same(
        after.tile.at(other),
        if other == slot { child.tile.at(0) } else { before.tile.at(other) },
      )
    }

    prove after.is_canonical(depth, same)
  }
}

// `child` is what a change to a split slot makes of that slot's child.
spec fn Page.has_new_child(
  self,
  child: Page<T, n>,
  change: Change<T, n>,
  depth: Depth,
  slot: Slot,
  box_has_first_cell: Bool,
  same: fn(T, T) -> Bool,
) -> Bool {
  depth >= page_levels<n>()
    and (every other in 0..64 { change.has(other) == (other == slot) })
    and child.fits(depth - page_levels<n>())
    and if @is_canonical(depth, same) {
      child.is_canonical(depth - page_levels<n>(), same)
        and (box_has_first_cell or same(@tile.at(slot), child.tile.at(0)))
        and every point: Point<n> {
          if slot_of(point, depth) == slot {
            same(
              child.cell(depth - page_levels<n>(), point),
              change.value_for(depth, point) else @cell(depth, point),
            )
          }
        }
    }
}

proof fn settling_finishes_change<T: Owned, n>(
  before: Page<T, n>,
  edited: Page<T, n>,
  after: Page<T, n>,
  child: Page<T, n>,
  change: Change<T, n>,
  depth: Depth,
  target: Target,
  same: fn(T, T) -> Bool,
) {
  spec (slot, box_has_first_cell) = (target.slot, target.box_has_first_cell)

  require before.has_new_child(child, change, depth, slot, box_has_first_cell, same)
  require edited.is_changed_at(before, depth, slot), identical(edited.child(slot), some(child))
  require after.has_settled(edited, depth, slot, box_has_first_cell, same)

  claim after.has_made(before, change, depth, same)
}

proof fn kept_first_cells_are_in_tiles<T: Owned, n>(
  before: Page<T, n>,
  after: Page<T, n>,
  changes: [Change<T, n>],
  depth: Depth,
  same: fn(T, T) -> Bool,
) {
  require is_equivalence(same)
  require after.has_made_all(before, changes, depth, same)

  claim if before.is_canonical(depth, same) and before.keeps_first(changes, depth, same) {
    same(after.tile.at(0), before.tile.at(0))
  }

  if before.is_canonical(depth, same) {
    slots.origin_is_first<n>(depth)
    tiles_have_first_cells(before, depth, [0; n], same)
    tiles_have_first_cells(after, depth, [0; n], same)
  }
}

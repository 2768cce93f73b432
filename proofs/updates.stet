// Why the changes that an update finds convert just the cells of its box.

part of page

// `convert` fails for no cell of a box.
internal spec fn Page.can_convert<T: Owned, n, E>(
  self,
  depth: Depth,
  region: Region<n>,
  convert: fn(T) -> T fails E,
) -> Bool {
  opaque

  every point: Point<n> {
    if region.has(point) { convert(@cell(depth, point)) succeeds }
  }
}

// The changes are right for the cells of all but the slots in `left`, and leave those alone.
internal spec fn Page.is_planned<T: Owned, n, E>(
  self,
  changes: [Change<T, n>],
  left: u64,
  depth: Depth,
  region: Region<n>,
  convert: fn(T) -> T fails E,
  same: fn(T, T) -> Bool,
) -> Bool {
  opaque

  claim if result {
    @allows_all(changes, depth, same) and reaches_all(region, left, depth)
  }

  @allows_all(changes, depth, same)
    and (every slot in 0..64 {
      if reaches(region, slot, depth) {
        not has_slot(left, slot) or leave_alone(changes, slot)
      } else {
        not has_slot(left, slot) and leave_alone(changes, slot)
      }
    })
    and every point: Point<n> {
      if has_slot(left, slot_of(point, depth)) {
        new_value(changes, depth, point) is none
      } else {
        @is_right(new_value(changes, depth, point), depth, region, point, convert, same)
      }
    }
}

// A cell ends up as it should if it's given this value, or with none, if it keeps its own.
internal spec fn Page.is_right<T: Owned, n, E>(
  self,
  given: T?,
  depth: Depth,
  region: Region<n>,
  point: Point<n>,
  convert: fn(T) -> T fails E,
  same: fn(T, T) -> Bool,
) -> Bool {
  held = @cell(depth, point)
  is_inside = has_offset(region, point, depth + page_levels<n>())
  is_updated(given else held, held, is_inside, convert, same)
}

// The change is to just these slots, and is right for their cells. Or there's none, and they're
// right as they are.
spec fn Page.calls_for<T: Owned, n, E>(
  self,
  change: Change<T, n>?,
  slots: u64,
  depth: Depth,
  region: Region<n>,
  convert: fn(T) -> T fails E,
  same: fn(T, T) -> Bool,
) -> Bool {
  (if change is some(needed) {
    @allows(needed, depth, same)
      and every slot in 0..64 { needed.has(slot) == has_slot(slots, slot) }
  })
    and every point: Point<n> {
      if has_slot(slots, slot_of(point, depth)) {
        @is_right(value_from(change, depth, point), depth, region, point, convert, same)
      }
    }
}

spec fn value_from<T: Owned, n>(change: Change<T, n>?, depth: Depth, point: Point<n>) -> T? {
  (try change).value_for(depth, point)
}

spec fn reaches_all<n>(region: Region<n>, slots: u64, depth: Depth) -> Bool {
  every slot in 0..64 {
    if has_slot(slots, slot) { reaches(region, slot, depth) }
  }
}

proof fn plans_begin<T: Owned, n, E>(
  page: Page<T, n>,
  changes: [Change<T, n>],
  left: u64,
  depth: Depth,
  region: Region<n>,
  convert: fn(T) -> T fails E,
  same: fn(T, T) -> Bool,
) {
  require changes.size == 0, is_reach(left, region, depth)

  claim page.is_planned(changes, left, depth, region, convert, same)

  prove every point: Point<n> {
    has_slot(left, slot_of(point, depth)) or not has_offset(region, point, depth + page_levels<n>())
  } by {
    slots_bound_a_box(region, slot_of(point, depth), depth)
  }
}

proof fn plans_grow<T: Owned, n, E>(
  page: Page<T, n>,
  before: [Change<T, n>],
  after: [Change<T, n>],
  change: Change<T, n>?,
  slots: u64,
  left: u64,
  rest: u64,
  depth: Depth,
  region: Region<n>,
  convert: fn(T) -> T fails E,
  same: fn(T, T) -> Bool,
) {
  require page.is_planned(before, left, depth, region, convert, same)
  require page.calls_for(change, slots, depth, region, convert, same)
  require slots & ~left == 0, rest == left & ~slots
  require identical(after, if change is some(needed) { before + [needed] } else { before })

  claim page.is_planned(after, rest, depth, region, convert, same)

  prove every slot in 0..64 {
    has_slot(rest, slot) == (has_slot(left, slot) and not has_slot(slots, slot))
      and (has_slot(left, slot) or not has_slot(slots, slot))
  }

  prove every slot in 0..64 {
    has_slot(slots, slot) or leave_alone(after, slot) == leave_alone(before, slot)
  }

  prove every at in 0..before.size {
    identical(after[at], before[at]) and identical(after[..at], before[..at])
  }

  prove identical(after[..before.size], before)
  prove page.allows_all(after, depth, same)
}

// A cell of a box's part in a slot is a cell of the box, once it's measured from the page's corner.
proof fn parts_are_in_boxes<n>(
  inside: Region<n>,
  region: Region<n>,
  slot: Slot,
  depth: Depth,
  point: Point<n>,
) {
  require is_part(inside, region, slot, depth), is_within(inside, depth), inside.has(point)

  claim region.has(moved_to(point, slot, depth))

  prove every axis in 0..n { offset_in(point[axis], depth) == point[axis] } by {
    slots.small_numbers_are_offsets(point[axis], depth)
  }

  unfold moved_to(point, slot, depth)
  unfold is_part(inside, region, slot, depth)
}

// An unsplit slot that a box reaches has the value of one of the box's cells.
proof fn slots_can_be_converted<T: Owned, n, E>(
  page: Page<T, n>,
  depth: Depth,
  slot: Slot,
  region: Region<n>,
  convert: fn(T) -> T fails E,
) {
  require is_within(region, depth + page_levels<n>()), reaches(region, slot, depth)
  require page.child(slot) is none

  claim if page.can_convert(depth, region, convert) { convert(page.tile.at(slot)) succeeds }

  inside = part_in(region, depth, slot)
  parts_are_in_boxes(inside, region, slot, depth, inside.low)
}

proof fn children_can_be_converted<T: Owned, n, E>(
  page: Page<T, n>,
  child: Page<T, n>,
  depth: Depth,
  slot: Slot,
  region: Region<n>,
  inside: Region<n>,
  convert: fn(T) -> T fails E,
) {
  require depth >= page_levels<n>(), identical(page.child(slot), some(child))
  require is_part(inside, region, slot, depth), is_within(inside, depth)

  spec below = depth - page_levels<n>()

  claim if page.can_convert(depth, region, convert) { child.can_convert(below, inside, convert) }

  if page.can_convert(depth, region, convert) {
    unfold page.can_convert(depth, region, convert)
    prove every point: Point<n> {
      if inside.has(point) { convert(child.cell(below, point)) succeeds }
    } by {
      moved = moved_to(point, slot, depth)
      parts_are_in_boxes(inside, region, slot, depth, point)
      only_offsets_matter(child, below, moved, point)
    }
  }
}

proof fn bricks_can_be_converted<T: Owned, n, E>(
  brick: Tile<T>,
  cells: u64,
  inside: Region<n>,
  convert: fn(T) -> T fails E,
) {
  require is_within(inside, page_levels<n>()), is_reach(cells, inside, 0)

  claim if page_of<T, n>(brick).can_convert(0, inside, convert) {
    every cell in 0..64 {
      if has_slot(cells, cell) { convert(brick.at(cell)) succeeds }
    }
  } by {
    prove every cell in 0..64 {
      if has_slot(cells, cell) { convert(brick.at(cell)) succeeds }
    } by {
      slots_can_be_converted(page_of<T, n>(brick), 0, cell, inside, convert)
    }
  }
}

proof fn updated_bricks_are_called_for<T: Owned, n, E>(
  page: Page<T, n>,
  before: Tile<T>,
  after: Tile<T>,
  cells: u64,
  slot: Slot,
  region: Region<n>,
  inside: Region<n>,
  convert: fn(T) -> T fails E,
  same: fn(T, T) -> Bool,
) {
  spec depth = page_levels<n>()

  require identical(page.child(slot), some(page_of<T, n>(before)))
  require is_part(inside, region, slot, depth), is_within(inside, depth), is_reach(cells, inside, 0)
  require is_sound_tile(after, same),
    every cell in 0..64 {
      is_updated(after.at(cell), before.at(cell), has_slot(cells, cell), convert, same)
    }

  claim page.calls_for(
    :brick(Target { slot, box_has_first_cell: inside.low == [0; n] }, after),
    only(slot),
    depth,
    region,
    convert,
    same,
  )

  parts_have_the_same_cells(inside, region, slot, depth)
  cells_are_whole_slots(inside)
  only_boxes_at_the_corner_have_it(inside, 0)
  flat_pages_are_tiles(page_of<T, n>(before), 0)
  prove every other in 0..64 { has_slot(only(slot), other) == (other == slot) }
}

proof fn planned_children_are_called_for<T: Owned, n, E>(
  page: Page<T, n>,
  child: Page<T, n>,
  inner: List<Change<T, n>>,
  depth: Depth,
  slot: Slot,
  region: Region<n>,
  inside: Region<n>,
  convert: fn(T) -> T fails E,
  same: fn(T, T) -> Bool,
) {
  require depth > page_levels<n>(), identical(page.child(slot), some(child))
  require is_part(inside, region, slot, depth), is_within(inside, depth)
  require child.is_planned(inner, 0, depth - page_levels<n>(), inside, convert, same)

  claim page.calls_for(
    :page(Target { slot, box_has_first_cell: inside.low == [0; n] }, inner),
    only(slot),
    depth,
    region,
    convert,
    same,
  )

  parts_have_the_same_cells(inside, region, slot, depth)
  only_boxes_at_the_corner_have_it(inside, depth - page_levels<n>())
}

// The tile keeps a slot's value if the box doesn't have that slot's first cell.
internal proof fn updates_keep_other_firsts<T: Owned, n, E>(
  before: Page<T, n>,
  after: Page<T, n>,
  changes: [Change<T, n>],
  depth: Depth,
  region: Region<n>,
  slot: Slot,
  convert: fn(T) -> T fails E,
  same: fn(T, T) -> Bool,
) {
  require is_equivalence(same)
  require before.is_canonical(depth, same), after.has_made_all(before, changes, depth, same)
  require before.is_planned(changes, 0, depth, region, convert, same)

  claim begins(region, slot, depth) or same(after.tile.at(slot), before.tile.at(slot))

  first = first_in<n>(slot, depth)
  first_cells_begin_slots(region, slot, depth)
  tiles_have_first_cells(before, depth, first, same)
  tiles_have_first_cells(after, depth, first, same)
}

// The step from a grid's top page, which the grid may not fill, to the grid.

part of root

proof fn top_pages_hold_grid<n>(depth: Depth) {
  spec top_depth = top_slot_depth<n>(depth)

  claim top_depth % page_levels<n>() == 0 and top_depth <= depth <= top_depth + page_levels<n>()
  claim 1 << depth <= 1 << (top_depth + page_levels<n>())
      and 1 << depth <= 1 << geometry.max_depth by {
    cases depth
  }

  claim has_slot(top_slots<n>(depth), 0) by { cases depth }
}

// A slot of the top page is wholly in the grid, or wholly outside it.
proof fn top_slots_are_in_grid<n>(depth: Depth, slot: Slot) {
  spec top_depth = top_slot_depth<n>(depth)

  claim has_slot(top_slots<n>(depth), slot)
    == every axis in 0..n { face_of<n>(slot, axis, top_depth) < 1 << depth }
  claim every axis in 0..n {
    face_of<n>(slot, axis, top_depth) >= 1 << depth
      or face_of<n>(slot, axis, top_depth) + (1 << top_depth) <= 1 << depth
  }

  top_pages_hold_grid<n>(depth)
  slots.first_nodes_go_by_places<n>(depth - top_depth, slot)
  prove every axis in 0..n {
    face = face_of<n>(slot, axis, top_depth)
    if slots.place_in<n>(slot, axis) < 1 << (depth - top_depth) {
      face + (1 << top_depth) <= 1 << depth
    } else {
      face >= 1 << depth
    }
  } by {
    unfold face_of<n>(slot, axis, top_depth)
    cases depth
  }
}

// A grid's cells are their own offsets in its top page.
proof fn cells_are_in_top_slots<n>(point: Point<n>, depth: Depth) {
  require is_in_grid(point, depth)

  spec top_depth = top_slot_depth<n>(depth)

  claim every axis in 0..n {
    offset_in(point[axis], top_depth + page_levels<n>()) == point[axis]
  }

  claim has_slot(top_slots<n>(depth), slot_of(point, top_depth))

  top_pages_hold_grid<n>(depth)
  prove every axis in 0..n {
    offset_in(point[axis], top_depth + page_levels<n>()) == point[axis]
  } by {
    slots.small_numbers_are_offsets(point[axis], top_depth + page_levels<n>())
  }

  slots.offsets_add_up(point, top_depth)
  top_slots_are_in_grid<n>(depth, slot_of(point, top_depth))
}

proof fn lines_are_their_boxes<n>(line: page.Line<n>, region: Region<n>, depth: Depth) {
  require line.is_along(region), is_within(region, depth)

  spec page_depth = top_slot_depth<n>(depth) + page_levels<n>()

  claim line.region(region.low[line.axis], region.high[line.axis], page_depth) == region

  cells_are_in_top_slots(region.low, depth)
}

proof fn flat_tops_have_one_value<T: Owned + Copy, n>(
  value: T,
  depth: Depth,
  same: fn(T, T) -> Bool,
) {
  spec top = Page<T, n>.filled(value)

  claim top_fits(top, depth) and is_canonical_top(top, depth, same)
  claim every point: Point<n> { identical(top.cell(top_slot_depth<n>(depth), point), value) }

  top_pages_hold_grid<n>(depth)
  page.flat_pages_have_one_value<T, n>(value, top_slot_depth<n>(depth), same)
}

proof fn uniform_tops_are_whole<T: Owned, n>(top: Page<T, n>, depth: Depth) {
  require top_fits(top, depth)

  claim top.tile.is_in_order()
  claim if top.is_uniform() {
    every point: Point<n> {
      identical(top.cell(top_slot_depth<n>(depth), point), top.tile.at(0))
    }
  }

  page.uniform_pages_have_one_value(top, top_slot_depth<n>(depth))
}

proof fn padding_keeps_cells<T: Owned, n>(
  before: Page<T, n>,
  after: Page<T, n>,
  depth: Depth,
  same: fn(T, T) -> Bool,
) {
  require top_fits(before, depth), after.is_padding_of(before, top_slots<n>(depth), same)

  spec top_depth = top_slot_depth<n>(depth)

  claim top_fits(after, depth)
  claim if before.is_canonical(top_depth, same) { is_canonical_top(after, depth, same) }
  claim if before.is_canonical(top_depth, same) {
    every point: Point<n> {
      if is_in_grid(point, depth) {
        same(after.cell(top_depth, point), before.cell(top_depth, point))
      }
    }
  } by {
    prove every point: Point<n> {
      if is_in_grid(point, depth) { has_slot(top_slots<n>(depth), slot_of(point, top_depth)) }
    } by {
      cells_are_in_top_slots(point, depth)
    }
  }

  top_pages_hold_grid<n>(depth)
  page.same_lists_give_same_children(after, before)
}

proof fn filling_top_fills_grid<T: Owned, n>(
  before: Page<T, n>,
  filled: Page<T, n>,
  depth: Depth,
  region: Region<n>,
  value: T,
  same: fn(T, T) -> Bool,
) {
  spec top_depth = top_slot_depth<n>(depth)

  require top_fits(before, depth),
    is_within(region, depth),
    filled.is_edit_of(before, top_depth, region)

  claim top_fits(filled, depth)
  claim if is_padded(before, depth, same)
      and filled.is_filled(before, top_depth, region, value, same) {
    is_ready_to_settle(filled, depth, region, same) and every point: Point<n> {
      if is_in_grid(point, depth) {
        same(
          filled.cell(top_depth, point),
          if region.has(point) { value } else { before.cell(top_depth, point) },
        )
      }
    }
  }

  prove every slot in 0..64 {
    has_slot(top_slots<n>(depth), slot) or not reaches(region, slot, top_depth)
  } by {
    top_slots_are_in_grid<n>(depth, slot)
    page.slots_bound_a_box(region, slot, top_depth)
    unfold reaches(region, slot, top_depth)
  }

  prove every point: Point<n> {
    if is_in_grid(point, depth) {
      has_offset(region, point, top_depth + page_levels<n>()) == region.has(point)
    }
  } by {
    cells_are_in_top_slots(point, depth)
    unfold has_offset(region, point, top_depth + page_levels<n>())
  }

  unfold filled.is_filled(before, top_depth, region, value, same)
}

// What `try_set` leaves when it gives up.
spec fn Root.is_collapsed_but(self, depth: Depth, point: Point<n>, same: fn(T, T) -> Bool) -> Bool {
  :paged(top_depth, top) = self else return true
  not top.is_uniform()
    and top.is_canonical_but(top_depth, point, same)
    and is_padded(top, depth, same)
}

proof fn cells_are_their_boxes<n>(point: Point<n>, depth: Depth) {
  require is_in_grid(point, depth)

  spec page_depth = top_slot_depth<n>(depth) + page_levels<n>()
  spec region = page.cell_region(point, page_depth)

  claim is_within(region, depth)
    and region.low == point
    and Cube.around(point, 0).region() == region
  claim every other: Point<n> { region.has(other) == (other == point) }
  claim every other: Point<n> {
    if is_in_grid(other, depth) { lie_alike(other, point, page_depth) == (other == point) }
  } by {
    cells_are_in_top_slots(other, depth)
  }

  claim lie_alike(point, [0; n], page_depth) == (point == [0; n])

  top_pages_hold_grid<n>(depth)
  cells_are_in_top_slots(point, depth)
  cells_are_in_top_slots([0; n], depth)
}

proof fn trying_keeps_top<T: Owned, n>(
  before: Page<T, n>,
  after: Page<T, n>,
  depth: Depth,
  point: Point<n>,
  value: T,
  is_done: Bool,
  same: fn(T, T) -> Bool,
) {
  spec top_depth = top_slot_depth<n>(depth)
  spec start = Root<T, n>.paged(top_depth, before)
  spec end = Root<T, n>.paged(top_depth, after)

  require top_fits(before, depth),
    is_in_grid(point, depth),
    after.has_tried(before, top_depth, point, value, is_done, same)

  claim top_fits(after, depth)
  claim if start.is_collapsed(depth, same) and is_done {
    end.is_set(start, depth, point, value, same)
  }

  claim if start.is_collapsed(depth, same) {
    end.is_collapsed_but(depth, point, same) and every other: Point<n> {
      if is_in_grid(other, depth) and other != point { same(end.cell(other), start.cell(other)) }
    }
  }

  cells_are_their_boxes(point, depth)
  unfold after.has_tried(before, top_depth, point, value, is_done, same)
  prove every slot in 0..64 { (after.child(slot) is none) == (before.child(slot) is none) } by {
    page.find_child(before, top_depth, slot)
  }
}

proof fn tops_are_split_in_grid<T: Owned, n>(top: Page<T, n>, depth: Depth) {
  require top_fits(top, depth)

  claim every slot in 0..64 {
    has_slot(top_slots<n>(depth), slot) or not has_slot(top.split, slot)
  } by {
    page.find_child(top, top_slot_depth<n>(depth), slot)
  }
}

// A box's cells in the grid are its cells in the top page, and no slot outside the grid has any.
proof fn boxes_are_in_top_slots<n>(region: Region<n>, depth: Depth) {
  require is_within(region, depth)

  spec top_depth = top_slot_depth<n>(depth)

  claim is_within(region, top_depth + page_levels<n>())
  claim every slot in 0..64 {
    has_slot(top_slots<n>(depth), slot) or not reaches(region, slot, top_depth)
  } by {
    top_slots_are_in_grid<n>(depth, slot)
  }

  claim every point: Point<n> {
    if is_in_grid(point, depth) {
      has_offset(region, point, top_depth + page_levels<n>()) == region.has(point)
    }
  } by {
    if is_in_grid(point, depth) { cells_are_in_top_slots(point, depth) }
  }
}

proof fn updating_top_updates_grid<T: Owned, n, E>(
  before: Page<T, n>,
  after: Page<T, n>,
  changes: [page.Change<T, n>],
  depth: Depth,
  region: Region<n>,
  convert: fn(T) -> T fails E,
  same: fn(T, T) -> Bool,
) {
  spec top_depth = top_slot_depth<n>(depth)

  require top_fits(before, depth), is_within(region, depth)
  require before.is_planned(changes, 0, top_depth, region, convert, same)
  require after.has_made_all(before, changes, top_depth, same)

  claim top_fits(after, depth)
  claim every point: Point<n> {
    if region.has(point) { convert(before.cell(top_depth, point)) succeeds }
  }

  claim if is_canonical_top(before, depth, same) {
    is_ready_to_settle(after, depth, region, same) and every point: Point<n> {
      if is_in_grid(point, depth) {
        held = before.cell(top_depth, point)
        is_updated(after.cell(top_depth, point), held, region.has(point), convert, same)
      }
    }
  }

  boxes_are_in_top_slots(region, depth)
  if before.is_canonical(top_depth, same) and not begins(region, 0, top_depth) {
    prove every slot in 0..64 {
      if slot == 0 or not has_slot(top_slots<n>(depth), slot) {
        same(after.tile.at(slot), before.tile.at(slot))
      }
    } by {
      page.updates_keep_other_firsts(before, after, changes, top_depth, region, slot, convert, same)
    }
  }
}

// Why `each_block` visits each block in a box just once, and no other.

part of page

spec fn is_reach<n>(touched: u64, region: Region<n>, depth: Depth) -> Bool {
  every slot in 0..64 { has_slot(touched, slot) == reaches(region, slot, depth) }
}

// The first slot of the page's block that has the watched cell.
spec fn Watch.first_slot(self, page: Page<T, n>, depth: Depth) -> Slot {
  slots.first_of_block<n>(page.tile.breaks(), page.split, slot_of(@cell, depth))
}

// The blocks that begin before the slot `end` have been visited.
spec fn Watch.has_counted(
  self,
  before: Tally,
  after: Tally,
  page: Page<T, n>,
  corner: Point<n>,
  depth: Depth,
  end: Int,
) -> Bool {
  after.has_erred == before.has_erred
    and after.count
      == before.count + Int(@is_in_page(corner, depth) and @first_slot(page, depth) < end)
}

// `firsts` has the first slots of the page's blocks that are to be visited.
spec fn Watch.is_touring(
  self,
  page: Page<T, n>,
  corner: Point<n>,
  depth: Depth,
  region: Region<n>,
  touched: u64,
  firsts: u64,
) -> Bool {
  opaque

  @is_on(page, corner, depth, region)
    and is_reach(touched, region, depth)
    and slots.are_firsts<n>(firsts, page.tile.breaks(), page.split, touched)
}

proof fn tours_begin<T: Owned, n>(
  watch: Watch<T, n>,
  page: Page<T, n>,
  corner: Point<n>,
  depth: Depth,
  region: Region<n>,
  touched: u64,
  firsts: u64,
) {
  require watch.is_on(page, corner, depth, region), is_reach(touched, region, depth)
  require slots.are_firsts<n>(firsts, page.tile.breaks(), page.split, touched)

  claim watch.is_touring(page, corner, depth, region, touched, firsts)
  claim if watch.is_in_page(corner, depth) { has_slot(firsts, watch.first_slot(page, depth)) }

  unfold watch.is_on(page, corner, depth, region)
  if watch.is_in_page(corner, depth) {
    slot = slot_of(watch.cell, depth)
    slots.nodes_begin_at_corners(corner, depth + page_levels<n>(), watch.cell)
    unfold has_offset(region, watch.cell, depth + page_levels<n>())
    slots_bound_a_box(region, slot, depth)
    slots.wanted_blocks_have_firsts<n>(firsts, page.tile.breaks(), page.split, touched, slot)
  }
}

// The lowest cell that a box has from `start` on.
spec fn lowest_from<n>(box: Region<n>, start: Point<n>) -> Point<n> {
  claim every axis in 0..n { result[axis] == max(box.low[axis], start[axis]) }

  var cell = start
  for axis in 0..n { cell[axis] = max(box.low[axis], start[axis]) }
  cell
}

// If a box reaches a slot, it has a cell in the cube of any node around that slot.
proof fn reached_nodes_overlap<n>(
  box: Region<n>,
  corner: Point<n>,
  depth: Depth,
  region: Region<n>,
  slot: Slot,
  levels: Int,
  other: Slot,
) {
  require is_cut_from(region, box, corner, depth + page_levels<n>())
  require 0 <= levels <= page_levels<n>(), depth + levels <= geometry.max_depth
  require reaches(region, other, depth), slots.share_node<n>(other, slot, levels)

  spec start = slots.corner_of(corner, depth, slot)

  claim every axis in 0..n { 0 <= start[axis] < 1 << geometry.max_depth }
  claim Cube.around(start, depth + levels).region().overlaps(box)

  other_start = slots.corner_of(corner, depth, other)
  cell = lowest_from(box, other_start)
  slots.slots_have_corners(corner, depth, other)
  unfold reaches(region, other, depth)
  slots.nodes_begin_at_corners(other_start, depth, cell)
  prove box.has(cell) and lie_together(cell, other_start, depth)
  slots.cells_go_by_slots(corner, depth, other, 0, cell)
  slots.cells_go_by_slots(corner, depth, slot, levels, cell)
  unfold lie_together(cell, start, depth + levels)
  unfold lie_together(start, cell, depth + levels)
  slots.cubes_are_around_cells(cell, depth + levels)
  prove Cube.around(cell, depth + levels).has(start)
  slots.cubes_are_around_cells(start, depth + levels)
  prove Cube.around(start, depth + levels).has(cell)
}

proof fn runs_are_visited<T: Owned, n>(
  watch: Watch<T, n>,
  page: Page<T, n>,
  corner: Point<n>,
  depth: Depth,
  region: Region<n>,
  touched: u64,
  firsts: u64,
  slot: Slot,
  cube: Cube<n>,
) {
  spec start = slots.corner_of(corner, depth, slot)
  spec starts = block_starts<n>(page.tile.breaks(), page.split)

  require watch.is_touring(page, corner, depth, region, touched, firsts)
  require has_slot(firsts, slot), not has_slot(page.split, slot)
  require cube.depth == depth + slots.run_levels<n>(starts, slot)
  require cube == Cube.around(start, cube.depth)

  claim watch.allows(cube, page.tile.at(slot))
  claim watch.is_in_cube(cube)
    == (watch.is_in_page(corner, depth) and watch.first_slot(page, depth) == slot)

  unfold watch.is_touring(page, corner, depth, region, touched, firsts)
  unfold watch.is_on(page, corner, depth, region)
  (breaks, cell) = (page.tile.breaks(), watch.cell)
  levels = clean_levels<n>(breaks, page.split, slot)
  slots.firsts_begin_wanted_blocks<n>(firsts, breaks, page.split, touched, slot)
  prove every other in 0..64 {
    if slots.share_node<n>(other, slot, levels) and has_slot(touched, other) {
      cube.region().overlaps(watch.region)
        and every axis in 0..n { 0 <= start[axis] < 1 << geometry.max_depth }
    }
  } by {
    reached_nodes_overlap(watch.region, corner, depth, region, slot, levels, other)
  }

  slots.cubes_are_around_cells(start, cube.depth)
  slots.cells_go_by_slots(corner, depth, slot, levels, cell)
  slots.blocks_go_by_first_slots<n>(breaks, page.split, slot, slot_of(cell, depth))
  if watch.is_in_cube(cube) {
    slots.slots_have_corners(corner, depth, slot)
    step_down_to_block(page, depth, start)
    blocks_have_one_value(page, depth, start, cell)
    slots.neighbors_share_cubes(cell, start, cube.depth)
  }
}

proof fn children_are_toured<T: Owned, n>(
  watch: Watch<T, n>,
  page: Page<T, n>,
  corner: Point<n>,
  depth: Depth,
  region: Region<n>,
  touched: u64,
  firsts: u64,
  slot: Slot,
  inside: Region<n>,
) {
  spec start = slots.corner_of(corner, depth, slot)
  spec rank = rank_in(page.split, slot)

  require watch.is_touring(page, corner, depth, region, touched, firsts)
  require has_slot(firsts, slot), has_slot(page.split, slot)
  require is_part(inside, region, slot, depth), is_within(inside, depth)

  claim depth >= page_levels<n>()
  claim if depth == page_levels<n>() {
    rank < page.bricks.size and watch.is_on(page_of<T, n>(page.bricks[rank]), start, 0, inside)
  } else {
    rank < page.pages.size
      and watch.is_on(page.pages[rank], start, depth - page_levels<n>(), inside)
  }

  claim (watch.region.has(watch.cell) and lie_together(watch.cell, start, depth))
    == (watch.is_in_page(corner, depth) and watch.first_slot(page, depth) == slot)

  unfold watch.is_touring(page, corner, depth, region, touched, firsts)
  unfold watch.is_on(page, corner, depth, region)
  breaks = page.tile.breaks()
  slots.split_firsts_are_wanted<n>(firsts, breaks, page.split, touched, slot)
  slots.slots_have_corners(corner, depth, slot)
  slots.cells_go_by_slots(corner, depth, slot, 0, watch.cell)
  slots.blocks_go_by_first_slots<n>(breaks, page.split, slot, slot_of(watch.cell, depth))
  prove is_cut_from(inside, watch.region, start, depth) by {
    unfold is_part(inside, region, slot, depth)
  }

  find_child(page, depth, slot)
  if page.child(slot) is some(child) {
    unfold watch.is_on(child, start, depth - page_levels<n>(), inside)
  }
}

proof fn enclosed_bricks_are_reached<n>(inside: Region<n>, region: Region<n>, slot: Slot) {
  require is_part(inside, region, slot, page_levels<n>())

  claim if encloses(region, slot, page_levels<n>()) { is_reach(all_slots, inside, 0) }
}

internal proof fn sound_pages_are_divided<T: Owned, n>(
  page: Page<T, n>,
  depth: Depth,
  same: fn(T, T) -> Bool,
) {
  require is_equivalence(same)
  require page.is_sound(depth, same), not page.is_uniform()
  decreases depth

  claim page.is_divided(depth)

  if slots.is_clean<n>(page.tile.breaks(), page.split, 0, page_levels<n>()) {
    prove every point: Point<n> { identical(page.cell(depth, point), page.tile.at(0)) } by {
      clean_nodes_have_one_value(page, 0, page_levels<n>(), slot_of(point, depth))
    }

    pages_of_one_value_are_uniform(page, depth, page.tile.at(0), same)
  }

  prove every slot in 0..64 {
    if page.child(slot) is some(child) {
      depth >= page_levels<n>() and child.is_divided(depth - page_levels<n>())
    }
  } by {
    if page.child(slot) is some(child) {
      sound_pages_are_divided(child, depth - page_levels<n>(), same)
    }
  }
}

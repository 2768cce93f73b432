// Where a page keeps each slot's child, and what that says about its cells.

part of page

// How many split slots come before `end`.
internal spec fn rank_in(split: u64, end: Int) -> Int {
  opaque

  require 0 <= end <= 64

  claim 0 <= result <= end

  if end == 64 { split.count_ones() } else { (split & slots_below(end)).count_ones() }
}

proof fn ranks_count_up(split: u64, slot: Slot) {
  claim rank_in(split, slot + 1) == rank_in(split, slot) + Int(has_slot(split, slot))

  unfold rank_in(split, slot + 1)
  unfold rank_in(split, slot)
}

proof fn ranks_rise(split: u64, slot: Slot) {
  claim every earlier in 0..slot {
    rank_in(split, earlier) + Int(has_slot(split, earlier)) <= rank_in(split, slot)
  } by {
    ranks_rise_between(split, earlier, slot)
  }

  claim every later in slot + 1..65 {
    rank_in(split, slot) + Int(has_slot(split, slot)) <= rank_in(split, later)
  } by {
    ranks_rise_between(split, slot, later)
  }
}

proof fn ranks_rise_between(split: u64, slot: Slot, end: Int) {
  require slot < end <= 64
  decreases end

  claim rank_in(split, slot) + Int(has_slot(split, slot)) <= rank_in(split, end)

  ranks_count_up(split, end - 1)
  if slot < end - 1 { ranks_rise_between(split, slot, end - 1) }
}

// A split slot's child is at its rank in one of the two lists.
internal proof fn find_child<T: Owned, n>(page: Page<T, n>, depth: Depth, slot: Slot) {
  require page.has_children(depth)

  spec rank = rank_in(page.split, slot)

  claim if not has_slot(page.split, slot) {
    page.child(slot) is none
  } else if depth == page_levels<n>() {
    rank < page.bricks.size and identical(page.child(slot), some(page_of<T, n>(page.bricks[rank])))
  } else {
    depth > page_levels<n>()
      and rank < page.pages.size
      and identical(page.child(slot), some(page.pages[rank]))
  }

  ranks_rise(page.split, slot)
  unfold page.child(slot)
}

// One step of a search for a cell.
internal proof fn step_down<T: Owned, n>(page: Page<T, n>, depth: Depth, point: Point<n>) {
  require page.fits(depth)

  spec slot = slot_of(point, depth)
  spec rank = rank_in(page.split, slot)

  claim page.has_children(depth) and page.tile.is_in_order()
  claim if not has_slot(page.split, slot) {
    identical(page.cell(depth, point), page.tile.at(slot))
  } else if depth == page_levels<n>() {
    rank < page.bricks.size
      and page.bricks[rank].is_in_order()
      and identical(page.cell(depth, point), page.bricks[rank].at(slot_of(point, 0)))
  } else {
    depth > page_levels<n>()
      and rank < page.pages.size
      and page.pages[rank].fits(depth - page_levels<n>())
      and identical(page.cell(depth, point), page.pages[rank].cell(depth - page_levels<n>(), point))
  }

  find_child(page, depth, slot)
}

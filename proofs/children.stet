// Where a page keeps each slot's child, and what that says about its cells.

part of page

// How many split slots come before `end`.
internal spec fn rank_in(split: u64, end: Int) -> Int {
  opaque

  require 0 <= end <= 64

  claim 0 <= result <= end

  if end == 64 { split.count_ones() } else { (split & slots_below(end)).count_ones() }
}

proof fn ranks_count_up(split: u64, slot: Slot) {
  claim rank_in(split, slot + 1) == rank_in(split, slot) + Int(has_slot(split, slot))

  unfold rank_in(split, slot + 1)
  unfold rank_in(split, slot)
}

proof fn ranks_rise(split: u64, slot: Slot) {
  claim every earlier in 0..slot {
    rank_in(split, earlier) + Int(has_slot(split, earlier)) <= rank_in(split, slot)
  } by {
    ranks_rise_between(split, earlier, slot)
  }

  claim every later in slot + 1..65 {
    rank_in(split, slot) + Int(has_slot(split, slot)) <= rank_in(split, later)
  } by {
    ranks_rise_between(split, slot, later)
  }
}

proof fn ranks_rise_between(split: u64, slot: Slot, end: Int) {
  require slot < end <= 64
  decreases end

  claim rank_in(split, slot) + Int(has_slot(split, slot)) <= rank_in(split, end)

  ranks_count_up(split, end - 1)
  if slot < end - 1 { ranks_rise_between(split, slot, end - 1) }
}

// A split slot's child is at its rank in one of the two lists.
internal proof fn find_child<T: Owned, n>(page: Page<T, n>, depth: Depth, slot: Slot) {
  require page.has_children(depth)

  spec rank = rank_in(page.split, slot)

  claim if not has_slot(page.split, slot) {
    page.child(slot) is none
  } else if depth == page_levels<n>() {
    rank < page.bricks.size and identical(page.child(slot), some(page_of<T, n>(page.bricks[rank])))
  } else {
    depth > page_levels<n>()
      and rank < page.pages.size
      and identical(page.child(slot), some(page.pages[rank]))
  }

  claim if page.fits(depth) and has_slot(page.split, slot) {
    if depth == page_levels<n>() {
      page.bricks[rank].is_in_order()
    } else {
      page.pages[rank].fits(depth - page_levels<n>())
    }
  }

  ranks_rise(page.split, slot)
  unfold page.child(slot)
}

// One step of a search for a cell.
internal proof fn step_down<T: Owned, n>(page: Page<T, n>, depth: Depth, point: Point<n>) {
  require page.fits(depth)

  spec slot = slot_of(point, depth)
  spec rank = rank_in(page.split, slot)

  claim page.has_children(depth) and page.tile.is_in_order()
  claim if not has_slot(page.split, slot) {
    identical(page.cell(depth, point), page.tile.at(slot))
  } else if depth == page_levels<n>() {
    rank < page.bricks.size
      and page.bricks[rank].is_in_order()
      and identical(page.cell(depth, point), page.bricks[rank].at(slot_of(point, 0)))
  } else {
    depth > page_levels<n>()
      and rank < page.pages.size
      and page.pages[rank].fits(depth - page_levels<n>())
      and identical(page.cell(depth, point), page.pages[rank].cell(depth - page_levels<n>(), point))
  }

  find_child(page, depth, slot)
}

// The page has the same children as another, in the same lists.
internal spec fn Page.has_children_of(self, other: Page<T, n>) -> Bool {
  @split == other.split and identical(@pages, other.pages) and identical(@bricks, other.bricks)
}

internal proof fn same_lists_give_same_children<T: Owned, n>(a: Page<T, n>, b: Page<T, n>) {
  require a.has_children_of(b)

  claim every slot in 0..64 { identical(a.child(slot), b.child(slot)) } by {
    unfold a.child(slot)
    unfold b.child(slot)
  }
}

// Only one slot's child may differ from what it was.
spec fn Page.is_changed_at(self, before: Page<T, n>, depth: Depth, slot: Slot) -> Bool {
  @has_children(depth)
    and identical(@tile, before.tile)
    and has_slot(@split, slot) == (@child(slot) is not none)
    and every other in 0..64 {
      other == slot or identical(@child(other), before.child(other))
    }
}

// A slot's child, or the one that it would start with.
spec fn Page.opened<T: Owned + Copy, n>(self, slot: Slot) -> Page<T, n> {
  @child(slot) else page_of<T, n>(Tile<T>.filled(@tile.at(slot)))
}

// `longer` has one more item, which is at `at`.
spec fn is_inserted<C>(shorter: [C], longer: [C], at: Int) -> Bool {
  0 <= at <= shorter.size and longer.size == shorter.size + 1 and every i in 0..shorter.size {
    identical(longer[if i < at { i } else { i + 1 }], shorter[i])
  }
}

proof fn splitting_raises_later_ranks(split: u64, more: u64, slot: Slot, end: Int) {
  require 0 <= end <= 64, not has_slot(split, slot)
  require every other in 0..64 {
    has_slot(more, other) == (other == slot or has_slot(split, other))
  }

  decreases end

  claim rank_in(more, end) == rank_in(split, end) + Int(slot < end)

  if end > 0 {
    splitting_raises_later_ranks(split, more, slot, end - 1)
    ranks_count_up(split, end - 1)
    ranks_count_up(more, end - 1)
  }
}

// `more` is `fewer` with a child for one more slot.
spec fn is_one_child_apart<T: Owned, n>(
  fewer: Page<T, n>,
  more: Page<T, n>,
  depth: Depth,
  slot: Slot,
) -> Bool {
  rank = rank_in(fewer.split, slot)
  depth > 0
    and not has_slot(fewer.split, slot)
    and (every other in 0..64 {
      has_slot(more.split, other) == (other == slot or has_slot(fewer.split, other))
    })
    and if depth == page_levels<n>() {
      is_inserted(fewer.bricks, more.bricks, rank) and more.pages.size == fewer.pages.size
    } else {
      is_inserted(fewer.pages, more.pages, rank) and more.bricks.size == fewer.bricks.size
    }
}

proof fn other_children_stay<T: Owned, n>(
  fewer: Page<T, n>,
  more: Page<T, n>,
  depth: Depth,
  slot: Slot,
) {
  require is_one_child_apart(fewer, more, depth, slot),
    fewer.has_children(depth) or more.has_children(depth)

  claim fewer.has_children(depth) and more.has_children(depth)
  claim every other in 0..64 {
    other == slot or identical(more.child(other), fewer.child(other))
  } by {
    splitting_raises_later_ranks(fewer.split, more.split, slot, other)
    find_child(fewer, depth, other)
    find_child(more, depth, other)
  }

  splitting_raises_later_ranks(fewer.split, more.split, slot, 64)
  ranks_rise(fewer.split, slot)
}

proof fn adding_a_child_moves_no_other<T: Owned, n>(
  before: Page<T, n>,
  after: Page<T, n>,
  depth: Depth,
  slot: Slot,
) {
  require before.has_children(depth),
    is_one_child_apart(before, after, depth, slot),
    identical(after.tile, before.tile)

  spec rank = rank_in(before.split, slot)

  claim after.is_changed_at(before, depth, slot) and before.child(slot) is none
  claim identical(
    after.child(slot),
    some(
      if depth == page_levels<n>() { page_of<T, n>(after.bricks[rank]) } else { after.pages[rank] }
    ),
  )

  other_children_stay(before, after, depth, slot)
  splitting_raises_later_ranks(before.split, after.split, slot, slot)
  find_child(after, depth, slot)
}

proof fn removing_a_child_moves_no_other<T: Owned, n>(
  before: Page<T, n>,
  after: Page<T, n>,
  depth: Depth,
  slot: Slot,
) {
  require before.has_children(depth),
    has_slot(before.split, slot),
    identical(after.tile, before.tile)
  require after.split == before.split & ~only(slot)
  require if depth == page_levels<n>() {
    is_inserted(after.bricks, before.bricks, rank_in(before.split, slot)) and after.pages.size == 0
  } else {
    is_inserted(after.pages, before.pages, rank_in(before.split, slot)) and after.bricks.size == 0
  }

  claim after.is_changed_at(before, depth, slot) and after.child(slot) is none

  prove every other in 0..64 {
    has_slot(after.split, other) == (other != slot and has_slot(before.split, other))
  }

  splitting_raises_later_ranks(after.split, before.split, slot, slot)
  other_children_stay(after, before, depth, slot)
}

// Two pages are stored alike, apart from one split slot's child.
spec fn differ_only_at<T: Owned, n>(before: Page<T, n>, after: Page<T, n>, slot: Slot) -> Bool {
  rank = rank_in(before.split, slot)
  has_slot(before.split, slot)
    and after.split == before.split
    and identical(after.tile, before.tile)
    and after.bricks.size == before.bricks.size
    and after.pages.size == before.pages.size
    and (every i in 0..before.bricks.size {
      i == rank or identical(after.bricks[i], before.bricks[i])
    })
    and every i in 0..before.pages.size { i == rank or identical(after.pages[i], before.pages[i]) }
}

proof fn editing_a_child_moves_no_other<T: Owned, n>(
  before: Page<T, n>,
  after: Page<T, n>,
  depth: Depth,
  slot: Slot,
) {
  spec rank = rank_in(before.split, slot)

  require before.has_children(depth), differ_only_at(before, after, slot)

  claim after.is_changed_at(before, depth, slot)
  claim if depth == page_levels<n>() {
    rank < after.bricks.size
      and identical(after.child(slot), some(page_of<T, n>(after.bricks[rank])))
  } else {
    rank < after.pages.size and identical(after.child(slot), some(after.pages[rank]))
  }

  ranks_rise(before.split, slot)
  find_child(after, depth, slot)
  prove every other in 0..64 {
    other == slot or identical(after.child(other), before.child(other))
  } by {
    find_child(before, depth, other)
    find_child(after, depth, other)
  }
}

// A page with no split slots is just its tile.
internal proof fn flat_pages_are_tiles<T: Owned, n>(page: Page<T, n>, depth: Depth) {
  require page.split == 0

  claim every slot in 0..64 { page.child(slot) is none }
  claim rank_in(page.split, 64) == 0 by { unfold rank_in(page.split, 64) }
  claim every point: Point<n> {
    identical(page.cell(depth, point), page.tile.at(slot_of(point, depth)))
  }
}

internal proof fn flat_pages_have_one_value<T: Owned + Copy, n>(
  value: T,
  depth: Depth,
  same: fn(T, T) -> Bool,
) {
  require depth % page_levels<n>() == 0

  spec page = page_of<T, n>(Tile<T>.filled(value))

  claim page.fits(depth) and page.is_canonical(depth, same)
  claim every point: Point<n> { identical(page.cell(depth, point), value) }

  flat_pages_are_tiles(page, depth)
  tile.uniform_tiles_are_canonical(page.tile, same)
}

// Where each slot's cells are kept.
internal proof fn slots_have_their_cells<T: Owned, n>(page: Page<T, n>, depth: Depth) {
  require page.fits(depth)

  claim page.has_children(depth) and page.tile.is_in_order()
  claim every slot in 0..64 {
    rank = rank_in(page.split, slot)
    if not has_slot(page.split, slot) {
      page.child(slot) is none
    } else if depth == page_levels<n>() {
      rank < page.bricks.size and page.bricks[rank].is_in_order()
    } else {
      depth > page_levels<n>()
        and rank < page.pages.size
        and page.pages[rank].fits(depth - page_levels<n>())
    }
  } by {
    find_child(page, depth, slot)
  }

  claim every point: Point<n> {
    slot = slot_of(point, depth)
    rank = rank_in(page.split, slot)
    if not has_slot(page.split, slot) {
      identical(page.cell(depth, point), page.tile.at(slot))
    } else if depth == page_levels<n>() {
      rank < page.bricks.size
        and identical(page.cell(depth, point), page.bricks[rank].at(slot_of(point, 0)))
    } else {
      depth > page_levels<n>()
        and rank < page.pages.size
        and identical(
          page.cell(depth, point),
          page.pages[rank].cell(depth - page_levels<n>(), point),
        )
    }
  } by {
    step_down(page, depth, point)
  }
}

proof fn children_fit<T: Owned, n>(page: Page<T, n>, depth: Depth) {
  require page.fits(depth)

  claim page.has_children(depth) and page.tile.is_in_order()
  claim every at in 0..page.bricks.size { page.bricks[at].is_in_order() } by {
    find_child(page, depth, slot_ranked(page.split, at, 64))
  }

  claim every at in 0..page.pages.size {
    depth > page_levels<n>() and page.pages[at].fits(depth - page_levels<n>())
  } by {
    find_child(page, depth, slot_ranked(page.split, at, 64))
  }
}

// Why a draft makes a canonical page, whatever groups and children it's given.

part of page

// The value that a slot was last given by the strays before `end`.
spec fn last_stray<T: Owned>(strays: [(Slot, T)], end: Int, slot: Slot) -> T? {
  require 0 <= end <= strays.size
  decreases end

  if end == 0 { return none }
  if strays[end - 1].0 == slot { strays[end - 1].1 } else { last_stray(strays, end - 1, slot) }
}

proof fn later_strays_change_nothing<T: Owned>(
  before: [(Slot, T)],
  after: [(Slot, T)],
  end: Int,
  slot: Slot,
) {
  require 0 <= end <= before.size <= after.size,
    every i in 0..before.size { identical(after[i], before[i]) }
  decreases end

  claim identical(last_stray(after, end, slot), last_stray(before, end, slot))

  if end > 0 { later_strays_change_nothing(before, after, end - 1, slot) }
}

spec fn Draft.stray(self, slot: Slot) -> T? { last_stray(@strays, @strays.size, slot) }

// The value that the finished tile will have in a slot.
spec fn Draft.first(self, slot: Slot) -> T { @stray(slot) else @tile.at(slot) }

// A page that has the children so far. Its tile means nothing.
spec fn Draft.children<T: Owned + Copy, n>(self) -> Page<T, n> {
  Page { tile: Tile<T>.filled(@tile.at(0)), split: @split, pages: @pages, bricks: @bricks }
}

// The value of a cell in a slot that has been made.
spec fn Draft.cell<T: Owned + Copy, n>(self, point: Point<n>) -> T {
  opaque

  slot = slot_of(point, @depth)
  cell_of(@children().child(slot), @first(slot), @depth, point)
}

// A slot has its child, or if it needs none, its value.
spec fn Draft.has_made(self, slot: Slot) -> Bool {
  if has_slot(@wanted, slot) {
    not has_slot(@left, slot) and not has_slot(@ready, slot)
  } else {
    not has_slot(@tile.left, slot)
  }
}

spec fn Draft.is_draft_of(self, depth: Depth, wanted: u64) -> Bool {
  @depth == depth and @wanted == wanted
}

spec fn Draft.is_new(self, depth: Depth, wanted: u64, value: T) -> Bool {
  @is_draft_of(depth, wanted)
    and @left == wanted
    and @ready == 0
    and @split == 0
    and @pages.size == 0
    and @bricks.size == 0
    and @strays.size == 0
    and @tile.is_new(value)
}

// The wanted slots are made, then ready, then left. A slot is only ready once the tile has a value
// for it.
spec fn is_in_turn(wanted: u64, ready: u64, left: u64, unpainted: u64) -> Bool {
  opaque

  every slot in 0..64 {
    has_slot(left, slot) == (has_slot(wanted, slot) and slot >= left.trailing_zeros())
      and has_slot(ready, slot)
        == (has_slot(wanted, slot) and ready.trailing_zeros() <= slot < left.trailing_zeros())
      and (not has_slot(wanted, slot) or has_slot(left, slot) or not has_slot(unpainted, slot))
  }
}

spec fn Draft.is_sound<T: Owned + Copy, n>(self, same: fn(T, T) -> Bool) -> Bool {
  opaque

  claim if result {
    @tile.is_sound(same) and is_in_turn(@wanted, @ready, @left, @tile.left)
  }

  @tile.is_sound(same)
    and not has_slot(@tile.left, 0)
    and is_in_turn(@wanted, @ready, @left, @tile.left)
    and @children().has_children(@depth)
    and (@depth > 0 or @wanted == 0)
    and every slot in 0..64 {
      if has_slot(@wanted, slot) and @has_made(slot) {
        child = @children().child(slot)
        is_fitting_child(child, @depth) and is_canonical_child(child, @first(slot), @depth, same)
      } else {
        not has_slot(@split, slot) and @stray(slot) is none
      }
    }
}

proof fn new_drafts_are_sound<T: Owned + Copy, n>(
  draft: Draft<T, n>,
  depth: Depth,
  wanted: u64,
  value: T,
  same: fn(T, T) -> Bool,
) {
  require draft.is_new(depth, wanted, value),
    depth % page_levels<n>() == 0,
    depth > 0 or wanted == 0

  claim draft.is_sound(same)
  claim every point: Point<n> { identical(draft.cell(point), value) } by {
    unfold draft.cell(point)
  }

  tile.new_builders_have_one_value(draft.tile, value, same)
  flat_pages_are_tiles(draft.children(), depth)
  prove is_in_turn(wanted, 0, wanted, draft.tile.left) by {
    unfold is_in_turn(wanted, 0, wanted, draft.tile.left)
  }

  unfold draft.is_sound(same)
}

spec fn Draft.has_taken_ready(self, before: Draft<T, n>) -> Bool {
  ready = before.left & (before.tile.left -% 1) & ~before.tile.left
  identical(self, Draft<T, n> { ..before, left: before.left ^ ready, ready })
}

// The draft is making the children that were ready at `before`, and `ready` has those still to
// come.
spec fn Draft.is_pushing<T: Owned + Copy, n>(
  self,
  before: Draft<T, n>,
  ready: u64,
  same: fn(T, T) -> Bool,
) -> Bool {
  @is_sound(same)
    and @is_draft_of(before.depth, before.wanted)
    and @ready == ready
    and @tile.left == before.tile.left
    and (@tile.left != 0 or @left == 0)
    and (ready == 0 or has_slot(@wanted, ready.trailing_zeros()))
}

proof fn taking_keeps_turns(wanted: u64, left: u64, unpainted: u64) {
  require is_in_turn(wanted, 0, left, unpainted)

  spec ready = left & (unpainted -% 1) & ~unpainted

  claim is_in_turn(wanted, ready, left ^ ready, unpainted) and (unpainted != 0 or left ^ ready == 0)
  claim ready == 0 or has_slot(wanted, ready.trailing_zeros())
  claim every slot in 0..64 {
    has_slot(left, slot) == (has_slot(ready, slot) or has_slot(left ^ ready, slot))
  }

  unfold is_in_turn(wanted, 0, left, unpainted)
  prove every slot in 0..64 {
    has_slot(ready, slot) == (has_slot(left, slot) and slot < unpainted.trailing_zeros())
  }

  prove every slot in 0..64 {
    has_slot(left ^ ready, slot) == (has_slot(left, slot) and slot >= unpainted.trailing_zeros())
  }

  slots.masks_begin_at_lowest(ready)
  slots.masks_begin_at_lowest(left ^ ready)
  slots.masks_begin_at_lowest(left)
  slots.masks_begin_at_lowest(unpainted)
  unfold is_in_turn(wanted, ready, left ^ ready, unpainted)
}

proof fn taking_keeps_draft<T: Owned + Copy, n>(
  before: Draft<T, n>,
  after: Draft<T, n>,
  same: fn(T, T) -> Bool,
) {
  require before.is_sound(same), before.ready == 0, after.has_taken_ready(before)

  claim after.is_pushing(before, after.ready, same)
  claim every slot in 0..64 { after.has_made(slot) == before.has_made(slot) }
  claim every point: Point<n> { identical(after.cell(point), before.cell(point)) } by {
    unfold after.cell(point)
    unfold before.cell(point)
  }

  taking_keeps_turns(before.wanted, before.left, before.tile.left)
  prove identical(after.children(), before.children())
  prove every slot in 0..64 { after.has_made(slot) == before.has_made(slot) }
  unfold before.is_sound(same)
  unfold after.is_sound(same)
}

// The slots that have just been made are in the group, and have its value.
spec fn Draft.has_added<T: Owned + Copy, n>(
  self,
  before: Draft<T, n>,
  group: u64,
  value: T,
  same: fn(T, T) -> Bool,
) -> Bool {
  every point: Point<n> {
    slot = slot_of(point, @depth)
    if before.has_made(slot) {
      identical(@cell(point), before.cell(point))
    } else {
      not @has_made(slot)
        or (has_slot(group, slot) and not has_slot(@wanted, slot) and same(@cell(point), value))
    }
  }
}

proof fn adding_keeps_draft<T: Owned + Copy, n>(
  before: Draft<T, n>,
  after: Draft<T, n>,
  group: u64,
  value: T,
  same: fn(T, T) -> Bool,
) {
  require before.is_sound(same), identical(after, Draft<T, n> { ..before, tile: after.tile })
  require after.tile.is_sound(same), after.tile.left == before.tile.left & ~group
  require every slot in 0..64 {
    if not has_slot(before.tile.left, slot) {
      identical(after.tile.at(slot), before.tile.at(slot))
    } else {
      has_slot(after.tile.left, slot) or same(after.tile.at(slot), value)
    }
  }

  claim after.is_sound(same)
  claim after.has_added(before, group, value, same)

  unfold before.is_sound(same)
  prove every slot in 0..64 {
    has_slot(after.tile.left, slot)
      == (has_slot(before.tile.left, slot) and not has_slot(group, slot))
  }

  unfold is_in_turn(before.wanted, before.ready, before.left, before.tile.left)
  prove is_in_turn(after.wanted, after.ready, after.left, after.tile.left) by {
    unfold is_in_turn(after.wanted, after.ready, after.left, after.tile.left)
  }

  prove identical(after.children(), before.children())
  prove every slot in 0..64 {
    not before.has_made(slot) or identical(after.first(slot), before.first(slot))
  }

  prove after.is_sound(same) by { unfold after.is_sound(same) }
  prove every point: Point<n> {
    slot = slot_of(point, after.depth)
    if before.has_made(slot) {
      identical(after.cell(point), before.cell(point))
    } else {
      identical(after.cell(point), after.tile.at(slot))
    }
  } by {
    unfold after.cell(point)
    unfold before.cell(point)
  }
}

spec fn Draft.is_ready_for<T: Owned + Copy, n>(self, slot: Slot, same: fn(T, T) -> Bool) -> Bool {
  @is_sound(same) and slot == @ready.trailing_zeros()
}

// One more slot has been made, and the others are as they were.
spec fn Draft.has_pushed<T: Owned + Copy, n>(
  self,
  before: Draft<T, n>,
  slot: Slot,
  same: fn(T, T) -> Bool,
) -> Bool {
  @is_sound(same)
    and @is_draft_of(before.depth, before.wanted)
    and @ready == before.ready & (before.ready -% 1)
    and @tile.left == before.tile.left
    and @left == before.left
    and (@ready == 0 or has_slot(@wanted, @ready.trailing_zeros()))
    and every point: Point<n> {
      other = slot_of(point, @depth)
      other == slot
        or (@has_made(other) == before.has_made(other)
          and identical(@cell(point), before.cell(point)))
    }
}

proof fn bricks_are_pages<T: Owned, n>(brick: Tile<T>, same: fn(T, T) -> Bool) {
  require brick.is_in_order(), brick.is_canonical(same)

  claim page_of<T, n>(brick).is_sound(0, same)
  claim every point: Point<n> {
    identical(page_of<T, n>(brick).cell(0, point), brick.at(slot_of(point, 0)))
  }

  flat_pages_are_tiles(page_of<T, n>(brick), 0)
}

proof fn pushing_keeps_turns(wanted: u64, ready: u64, left: u64, unpainted: u64, slot: Slot) {
  require is_in_turn(wanted, ready, left, unpainted), slot == ready.trailing_zeros()

  spec rest = ready & (ready -% 1)

  claim is_in_turn(wanted, rest, left, unpainted)
    and (rest == 0 or has_slot(wanted, rest.trailing_zeros()))
  claim has_slot(wanted, slot) and has_slot(ready, slot) and not has_slot(left, slot)
  claim every other in 0..64 {
    has_slot(rest, other) == (other != slot and has_slot(ready, other))
  }

  claim every other in slot..64 {
    not has_slot(wanted, other) or has_slot(ready, other) or has_slot(left, other)
  }

  unfold is_in_turn(wanted, ready, left, unpainted)
  prove every other in 0..64 {
    has_slot(rest, other) == (other != slot and has_slot(ready, other))
  }

  slots.masks_begin_at_lowest(ready)
  slots.masks_begin_at_lowest(rest)
  unfold is_in_turn(wanted, rest, left, unpainted)
}

proof fn last_slots_have_last_rank(split: u64, slot: Slot, end: Int) {
  require slot <= end <= 64, every other in slot..64 { not has_slot(split, other) }
  decreases end

  claim rank_in(split, end) == rank_in(split, slot)

  if end > slot {
    last_slots_have_last_rank(split, slot, end - 1)
    ranks_count_up(split, end - 1)
  }
}

// `after` has `child` at the end of one of its lists, unless that's uniform.
spec fn is_appended<T: Owned, n>(
  before: Page<T, n>,
  after: Page<T, n>,
  depth: Depth,
  slot: Slot,
  child: Page<T, n>,
) -> Bool {
  if child.is_uniform() { return after.has_children_of(before) }
  after.split == before.split | only(slot)
    and if depth == page_levels<n>() {
      identical(child, page_of<T, n>(child.tile))
        and identical(after.bricks, before.bricks + [child.tile])
        and after.pages.size == before.pages.size
    } else {
      identical(after.pages, before.pages + [child]) and after.bricks.size == before.bricks.size
    }
}

proof fn appending_moves_no_child<T: Owned, n>(
  before: Page<T, n>,
  after: Page<T, n>,
  depth: Depth,
  slot: Slot,
  child: Page<T, n>,
) {
  require before.has_children(depth),
    depth > 0,
    every other in slot..64 { not has_slot(before.split, other) }
  require is_appended(before, after, depth, slot, child), identical(after.tile, before.tile)

  claim after.is_changed_at(before, depth, slot) and identical(after.child(slot), kept(child))
  claim every other in 0..64 {
    other == slot or has_slot(after.split, other) == has_slot(before.split, other)
  }

  if child.is_uniform() {
    same_lists_give_same_children(after, before)
  } else {
    last_slots_have_last_rank(before.split, slot, 64)
    adding_a_child_moves_no_other(before, after, depth, slot)
  }
}

proof fn pushing_keeps_draft<T: Owned + Copy, n>(
  before: Draft<T, n>,
  after: Draft<T, n>,
  slot: Slot,
  child: Page<T, n>,
  same: fn(T, T) -> Bool,
) {
  spec depth = before.depth
  spec first = child.tile.at(0)

  require before.is_ready_for(slot, same),
    depth >= page_levels<n>(),
    child.is_sound(depth - page_levels<n>(), same)
  require after.is_draft_of(depth, before.wanted), after.ready == before.ready & (before.ready -% 1)
  require after.left == before.left, identical(after.tile, before.tile)
  require identical(
    after.strays,
    if same(before.tile.at(slot), first) { before.strays } else { before.strays + [(slot, first)] },
  )
  require is_appended(before.children(), after.children(), depth, slot, child)

  claim after.has_pushed(before, slot, same)
  claim every point: Point<n> {
    if slot_of(point, depth) == slot {
      same(after.cell(point), child.cell(depth - page_levels<n>(), point))
    }
  } by {
    unfold after.cell(point)
  }

  unfold before.is_sound(same)
  pushing_keeps_turns(before.wanted, before.ready, before.left, before.tile.left, slot)
  appending_moves_no_child(before.children(), after.children(), depth, slot, child)
  uniform_pages_have_one_value(child, depth - page_levels<n>())
  prove every other in 0..64 {
    if other == slot {
      same(after.first(other), first)
    } else {
      identical(after.stray(other), before.stray(other))
    }
  } by {
    later_strays_change_nothing(before.strays, after.strays, before.strays.size, other)
  }

  prove every other in 0..64 {
    after.has_made(other) == (other == slot or before.has_made(other))
  }

  prove after.is_sound(same) by { unfold after.is_sound(same) }
  prove every point: Point<n> {
    slot_of(point, depth) == slot or identical(after.cell(point), before.cell(point))
  } by {
    unfold after.cell(point)
    unfold before.cell(point)
  }
}

proof fn drafts_make_pages<T: Owned + Copy, n>(
  draft: Draft<T, n>,
  page: Page<T, n>,
  same: fn(T, T) -> Bool,
) {
  require draft.is_sound(same), draft.left == 0, draft.ready == 0
  require page.has_children_of(draft.children()),
    page.tile.is_in_order(),
    page.tile.is_canonical(same)
  require every slot in 0..64 { same(page.tile.at(slot), draft.first(slot)) }

  claim page.is_sound(draft.depth, same) and page.is_split_within(draft.wanted)
  claim every point: Point<n> { same(page.cell(draft.depth, point), draft.cell(point)) } by {
    unfold draft.cell(point)
  }

  unfold draft.is_sound(same)
  same_lists_give_same_children(page, draft.children())
  prove every slot in 0..64 {
    is_fitting_child(page.child(slot), draft.depth)
      and is_canonical_child(page.child(slot), page.tile.at(slot), draft.depth, same)
  }
}

// The slots that have been made have their converted values.
spec fn Draft.has_mapped<T: Owned + Copy, n, S: Owned>(
  self,
  source: Page<S, n>,
  convert: fn(S) -> T,
  same: fn(T, T) -> Bool,
) -> Bool {
  every point: Point<n> {
    if @has_made(slot_of(point, @depth)) { same(@cell(point), convert(source.cell(@depth, point))) }
  }
}

spec fn Draft.has_combined<T: Owned + Copy, n, A: Owned, B: Owned>(
  self,
  a: Page<A, n>,
  b: Page<B, n>,
  merge: fn(A, B) -> T,
  same: fn(T, T) -> Bool,
) -> Bool {
  every point: Point<n> {
    if @has_made(slot_of(point, @depth)) {
      same(@cell(point), merge(a.cell(@depth, point), b.cell(@depth, point)))
    }
  }
}

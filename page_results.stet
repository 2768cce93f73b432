// Makes new pages by mapping and combining.

part of page

// A page that's being made. `left` has the slots whose children are still to be made.
//
// A tile's value for a split slot is only the `same` as the child's first, and a caller's function
// may tell the two apart. The child is then right, and `strays` has the slot and its value.
//
// For proofs, `wanted` has all the slots that may get a child, and `ready` has those that have been
// taken from `left` and have yet to get one.
type Draft<T: Owned, n> {
  tile: Builder<T>,
  left: u64,
  room: Int,
  split: u64 = 0,
  pages: List<Page<T, n>> = [],
  bricks: List<Tile<T>> = [],
  strays: List<(Slot, T)> = [],
  depth: ProofOnly<Depth>,
  wanted: ProofOnly<u64>,
  ready: ProofOnly<u64>,
}

inline fn Draft.new<T: Owned + Copy, n>(
  depth: Depth,
  first_group: (u64, T),
  slots: u64,
) -> Draft<T, n> {
  proved require has_slot(first_group.0, 0), depth % page_levels<n>() == 0, depth > 0 or slots == 0

  claim result.is_new(depth, slots, first_group.1) and result.tile.left == ~first_group.0

  var draft = Draft<T, n> {
    tile: Builder<T>.new(first_group.0, first_group.1),
    left: slots,
    room: slots.count_ones(),
    depth: proof_only(depth),
    wanted: proof_only(slots),
    ready: proof_only(0),
  }

  if depth == page_levels<n>() {
    draft.bricks.reserve_exact(draft.room)
  } else {
    draft.pages.reserve_exact(draft.room)
  }

  draft
}

// Returns the slots to make children for next, which are those before the tile's next group.
inline fn Draft.take_ready(edit self) -> u64 {
  claim result == @ready and @has_taken_ready(old self)

  ready = @left & (@tile.left -% 1) & ~@tile.left
  @left ^= ready
  @ready = proof_only(ready)
  ready
}

// Gives `value` to the slots of the tile's next group.
inline fn Draft.add_group<T: Owned + Copy, n>(
  edit self,
  group: u64,
  value: T,
  same: fn(T, T) -> Bool,
) {
  proved require @is_sound(same),
    @ready == 0,
    @tile.left != 0,
    has_slot(group, @tile.left.trailing_zeros())

  claim @is_sound(same)
    and @is_draft_of(old @depth, old @wanted)
    and @ready == 0
    and @tile.left < old @tile.left
  claim @has_added(old self, group, value, same)

  @tile.add(group, value, same)
  proof adding_keeps_draft(old self, self, group, value, same)
}

inline fn Draft.push_brick<T: Owned + Copy, n>(
  edit self,
  slot: Slot,
  take brick: Tile<T>,
  same: fn(T, T) -> Bool,
) {
  proved require @is_ready_for(slot, same),
    @depth == page_levels<n>(),
    brick.is_in_order(),
    brick.is_canonical(same)

  claim @has_pushed(old self, slot, same)
  claim every point: Point<n> {
    if slot_of(point, page_levels<n>()) == slot {
      same(@cell(point), (old brick).at(slot_of(point, 0)))
    }
  }

  spec child = page_of<T, n>(brick)
  proof bricks_are_pages<T, n>(brick, same)
  @note_first(slot, brick.first(), same)
  if not brick.is_uniform() {
    @bricks.push(brick)
    @split |= only(slot)
  }

  proof pushing_keeps_draft(old self, self, slot, child, same)
}

// Takes a slot's first value from its child, which is being made.
inline fn Draft.note_first<T: Owned + Copy, n>(
  edit self,
  slot: Slot,
  first: T,
  same: fn(T, T) -> Bool,
) {
  if not same(@tile.get(slot), first) { @strays.push((slot, first)) }
  @ready = proof_only(@ready & (@ready -% 1))
}

// A brick of two values is written straight into the list, which is twice as quick as copying it.
inline fn Draft.push_mapped<T: Owned + Copy, n, S: Owned, E>(
  edit self,
  slot: Slot,
  brick: Tile<S>,
  convert: fn(S) -> T fails E,
  same: fn(T, T) -> Bool,
) fails E {
  proved require @is_ready_for(slot, same), @depth == page_levels<n>(), brick.is_in_order()

  claim if succeeds { @has_pushed(old self, slot, same) }
  claim if succeeds {
    every point: Point<n> {
      if slot_of(point, page_levels<n>()) == slot {
        same(@cell(point), convert(brick.at(slot_of(point, 0))))
      }
    }
  }

  (a, b, seconds) = brick.as_pair() else return @push_brick(slot, brick.map(convert, same), same)
  @push_pair(slot, convert(a), convert(b), seconds, same)
}

inline fn Draft.push_pair<T: Owned + Copy, n>(
  edit self,
  slot: Slot,
  first: T,
  second: T,
  seconds: u64,
  same: fn(T, T) -> Bool,
) {
  proved require @is_ready_for(slot, same),
    @depth == page_levels<n>(),
    seconds != 0,
    not has_slot(seconds, 0)

  claim @has_pushed(old self, slot, same)
  claim every point: Point<n> {
    if slot_of(point, page_levels<n>()) == slot {
      same(@cell(point), if has_slot(seconds, slot_of(point, 0)) { second } else { first })
    }
  }

  is_uniform = same(first, second)
  spec brick = if is_uniform { Tile<T>.filled(first) } else { Tile<T>.pair(first, second, seconds) }
  proof tile.pairs_are_canonical(first, second, seconds, same)
  proof bricks_are_pages<T, n>(brick, same)
  @note_first(slot, first, same)
  if not is_uniform {
    @bricks.push(Tile<T>.pair(first, second, seconds))
    @split |= only(slot)
  }

  proof pushing_keeps_draft(old self, self, slot, page_of<T, n>(brick), same)
}

inline fn Draft.push_page<T: Owned + Copy, n>(
  edit self,
  slot: Slot,
  take child: Page<T, n>,
  same: fn(T, T) -> Bool,
) {
  spec depth = old @depth

  proved require @is_ready_for(slot, same),
    depth > page_levels<n>(),
    child.is_sound(depth - page_levels<n>(), same)

  claim @has_pushed(old self, slot, same)
  claim every point: Point<n> {
    if slot_of(point, depth) == slot {
      same(@cell(point), (old child).cell(depth - page_levels<n>(), point))
    }
  }

  @note_first(slot, child.tile.first(), same)
  if not child.is_uniform() {
    @pages.push(child)
    @split |= only(slot)
  }

  proof pushing_keeps_draft(old self, self, slot, old child, same)
}

inline fn Draft.finish<T: Owned + Copy, n>(
  take self,
  depth: Depth,
  same: fn(T, T) -> Bool,
) -> Page<T, n> {
  proved require @is_sound(same), @depth == depth, @tile.left == 0, @left == 0, @ready == 0

  claim result.is_sound(depth, same) and result.is_split_within(old @wanted)
  claim every point: Point<n> { same(result.cell(depth, point), (old self).cell(point)) }

  spec draft = self
  var tile = @tile.finish(same)
  for at, stray in @strays {
    invariant tile.is_in_order() and tile.is_canonical(same)
    invariant every slot in 0..64 {
      same(tile.at(slot), last_stray(draft.strays, at, slot) else draft.tile.at(slot))
    }

    tile.repaint(only(stray.0), stray.1, same)
  }

  if 2 * @split.count_ones() <= @room {
    @pages.shrink_to_fit()
    @bricks.shrink_to_fit()
  }

  var page = Page { tile, split: @split, pages: take @pages, bricks: take @bricks }
  page.respell(depth, same)
  proof drafts_make_pages(draft, page, same)
  page
}

// Returns a page of converted values. The tile's groups and the children take turns, so that if
// `convert` fails for several values, the failure is that of the first in Z order.
internal simd fn Page.map<T: Owned, n, U: Owned + Copy, E>(
  self,
  depth: Depth,
  convert: fn(T) -> U fails E,
  same: fn(U, U) -> Bool,
) -> Page<U, n> fails E {
  proved require @fits(depth)
  decreases depth

  claim if succeeds {
    result.is_sound(depth, same) and result.is_split_within(@split)
  }

  claim if succeeds {
    every point: Point<n> {
      same(result.cell(depth, point), convert(@cell(depth, point)))
    }
  }

  proof slots_have_their_cells(self, depth)
  (first_group, first) = @tile.group(0)
  var draft = Draft<U, n>.new(depth, (first_group, convert(first)), @split)
  proof new_drafts_are_sound(draft, depth, @split, convert(first), same)
  loop {
    invariant draft.is_sound(same) and draft.is_draft_of(depth, @split) and draft.ready == 0
    invariant draft.has_mapped(self, convert, same)
    decreases draft.tile.left

    spec before = draft
    ready = draft.take_ready()
    proof taking_keeps_draft(before, draft, same)
    if depth == page_levels<n>() {
      for slot in slots_in(ready) {
        invariant draft.is_pushing(before, _rest.rest, same)
          and draft.has_mapped(self, convert, same)
        decreases 64 - _rest.at()

        draft.push_mapped(slot, @bricks[@rank(slot)], convert, same)
      }
    } else {
      for slot in slots_in(ready) {
        invariant draft.is_pushing(before, _rest.rest, same)
          and draft.has_mapped(self, convert, same)
        decreases 64 - _rest.at()

        // allow(deep-input): each call goes down at least two of the 40 levels.
        draft.push_page(
          slot,
          @pages[@rank(slot)].map(depth - page_levels<n>(), convert, same),
          same,
        )
      }
    }

    slot = draft.tile.next_slot() else return draft.finish(depth, same)
    (group, value) = @tile.group(slot)
    draft.add_group(group, convert(value), same)
  }
}

// Walks two pages together, in the order that `map` does. Where only one of them has a child, that
// child is mapped.
internal simd fn Page.combine<T: Owned, n, U: Owned, V: Owned + Copy, E>(
  self,
  other: Page<U, n>,
  depth: Depth,
  merge: fn(T, U) -> V fails E,
  same: fn(V, V) -> Bool,
) -> Page<V, n> fails E {
  proved require @fits(depth), other.fits(depth)

  claim if succeeds {
    result.is_sound(depth, same) and result.is_split_within(@split | other.split)
  }

  claim if succeeds {
    every point: Point<n> {
      same(result.cell(depth, point), merge(@cell(depth, point), other.cell(depth, point)))
    }
  }

  proof slots_have_their_cells(self, depth)
  proof slots_have_their_cells(other, depth)
  wanted = @split | other.split
  prove every slot in 0..64 {
    has_slot(wanted, slot) == (has_slot(@split, slot) or has_slot(other.split, slot))
  }

  var draft = Draft<V, n>.new(depth, @tile.merge_groups(other.tile, 0, merge), wanted)
  proof new_drafts_are_sound(draft, depth, wanted, merge(@tile.at(0), other.tile.at(0)), same)
  loop {
    invariant draft.is_sound(same) and draft.is_draft_of(depth, wanted) and draft.ready == 0
    invariant draft.has_combined(self, other, merge, same)
    decreases draft.tile.left

    spec before = draft
    ready = draft.take_ready()
    proof taking_keeps_draft(before, draft, same)
    if depth == page_levels<n>() {
      for slot in slots_in(ready) {
        invariant draft.is_pushing(before, _rest.rest, same)
          and draft.has_combined(self, other, merge, same)
        decreases 64 - _rest.at()

        @combine_bricks(other, slot, edit draft, merge, same)
      }
    } else {
      for slot in slots_in(ready) {
        invariant draft.is_pushing(before, _rest.rest, same)
          and draft.has_combined(self, other, merge, same)
        decreases 64 - _rest.at()

        draft.push_page(slot, @combine_pages(other, depth, slot, merge, same), same)
      }
    }

    slot = draft.tile.next_slot() else return draft.finish(depth, same)
    (group, value) = @tile.merge_groups(other.tile, slot, merge)
    draft.add_group(group, value, same)
  }
}

inline fn Page.combine_bricks<T: Owned, n, U: Owned, V: Owned + Copy, E>(
  self,
  other: Page<U, n>,
  slot: Slot,
  edit draft: Draft<V, n>,
  merge: fn(T, U) -> V fails E,
  same: fn(V, V) -> Bool,
) fails E {
  spec depth = page_levels<n>()

  proved require @fits(depth),
    other.fits(depth),
    has_slot(@split, slot) or has_slot(other.split, slot)
  proved require draft.is_ready_for(slot, same), draft.depth == depth

  claim if succeeds { draft.has_pushed(old draft, slot, same) }
  claim if succeeds {
    every point: Point<n> {
      if slot_of(point, depth) == slot {
        same(draft.cell(point), merge(@cell(depth, point), other.cell(depth, point)))
      }
    }
  }

  proof slots_have_their_cells(self, depth)
  proof slots_have_their_cells(other, depth)
  if not has_slot(other.split, slot) {
    theirs = other.tile.get(slot)
    draft.push_mapped(slot, @bricks[@rank(slot)], ours => merge(ours, theirs), same)
  } else if not has_slot(@split, slot) {
    ours = @tile.get(slot)
    draft.push_mapped(slot, other.bricks[other.rank(slot)], theirs => merge(ours, theirs), same)
  } else {
    draft.push_brick(
      slot,
      @bricks[@rank(slot)].combine(other.bricks[other.rank(slot)], merge, same),
      same,
    )
  }
}

inline fn Page.combine_pages<T: Owned, n, U: Owned, V: Owned + Copy, E>(
  self,
  other: Page<U, n>,
  depth: Depth,
  slot: Slot,
  merge: fn(T, U) -> V fails E,
  same: fn(V, V) -> Bool,
) -> Page<V, n> fails E {
  proved require @fits(depth), other.fits(depth), depth > page_levels<n>()
  proved require has_slot(@split, slot) or has_slot(other.split, slot)

  claim if succeeds { result.is_sound(depth - page_levels<n>(), same) }
  claim if succeeds {
    every point: Point<n> {
      if slot_of(point, depth) == slot {
        same(
          result.cell(depth - page_levels<n>(), point),
          merge(@cell(depth, point), other.cell(depth, point)),
        )
      }
    }
  }

  proof slots_have_their_cells(self, depth)
  proof slots_have_their_cells(other, depth)
  below = depth - page_levels<n>()
  if not has_slot(other.split, slot) {
    theirs = other.tile.get(slot)
    @pages[@rank(slot)].map(below, ours => merge(ours, theirs), same)
  } else if not has_slot(@split, slot) {
    ours = @tile.get(slot)
    other.pages[other.rank(slot)].map(below, theirs => merge(ours, theirs), same)
  } else {
    // allow(deep-input): each call goes down at least two of the 40 levels.
    @pages[@rank(slot)].combine(other.pages[other.rank(slot)], below, merge, same)
  }
}

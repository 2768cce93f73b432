// Makes new pages by mapping and combining.

part of page

// A page that's being made. `left` has the slots whose children are still to be made.
//
// A tile's value for a split slot is only the `same` as the child's first, and a caller's function
// may tell the two apart. The child is then right, and `strays` has the slot and its value.
type Draft<T: Owned, n> {
  tile: Builder<T>,
  left: u64,
  room: Int,
  split: u64 = 0,
  pages: List<Page<T, n>> = [],
  bricks: List<Tile<T>> = [],
  strays: List<(Slot, T)> = [],
}

inline fn Draft.new<T: Owned + Copy, n>(
  depth: Depth,
  first_patch: (u64, T),
  slots: u64,
) -> Draft<T, n> {
  var draft = Draft<T, n> {
    tile: Builder<T>.new(first_patch.0, first_patch.1),
    left: slots,
    room: slots.count_ones(),
  }

  if depth == page_levels<n>() {
    draft.bricks.reserve_exact(draft.room)
  } else {
    draft.pages.reserve_exact(draft.room)
  }

  draft
}

// Returns the slots to make children for next, which are those before the tile's next patch.
inline fn Draft.take_ready(edit self) -> u64 {
  ready = @left & (@tile.left -% 1) & ~@tile.left
  @left ^= ready
  ready
}

inline fn Draft.push_brick<T: Owned + Copy, n>(
  edit self,
  slot: Slot,
  take brick: Tile<T>,
  same: fn(T, T) -> Bool,
) {
  if not same(@tile.get(slot), brick.first()) { @strays.push((slot, brick.first())) }
  if brick.is_uniform() { return }
  @bricks.push(brick)
  @split |= only(slot)
}

// A brick of two values is written straight into the list, which is twice as quick as copying it.
inline fn Draft.push_mapped<T: Owned + Copy, n, S: Owned, E>(
  edit self,
  slot: Slot,
  brick: Tile<S>,
  convert: fn(S) -> T fails E,
  same: fn(T, T) -> Bool,
) fails E {
  (a, b, seconds) = brick.as_pair() else return @push_brick(slot, brick.map(convert, same), same)
  (first, second) = (convert(a), convert(b))
  if not same(@tile.get(slot), first) { @strays.push((slot, first)) }
  if same(first, second) { return }
  @bricks.push(Tile<T>.pair(first, second, seconds))
  @split |= only(slot)
}

inline fn Draft.push_page<T: Owned + Copy, n>(
  edit self,
  slot: Slot,
  take child: Page<T, n>,
  same: fn(T, T) -> Bool,
) {
  if not same(@tile.get(slot), child.tile.first()) { @strays.push((slot, child.tile.first())) }
  if child.is_uniform() { return }
  @pages.push(child)
  @split |= only(slot)
}

inline fn Draft.finish<T: Owned + Copy, n>(take self, same: fn(T, T) -> Bool) -> Page<T, n> {
  var tile = @tile.finish(same)
  for (slot, value) in @strays { tile.repaint(only(slot), value, same) }
  if 2 * @split.count_ones() <= @room {
    @pages.shrink_to_fit()
    @bricks.shrink_to_fit()
  }

  Page { tile, split: @split, pages: take @pages, bricks: take @bricks }
}

// Returns a page of converted values. The tile's patches and the children take turns, so that if
// `convert` fails for several values, the failure is that of the first in Z order.
internal simd fn Page.map<T: Owned, n, U: Owned + Copy, E>(
  self,
  depth: Depth,
  convert: fn(T) -> U fails E,
  same: fn(U, U) -> Bool,
) -> Page<U, n> fails E {
  (first_patch, first) = @tile.patch(0)
  var draft = Draft<U, n>.new(depth, (first_patch, convert(first)), @split)
  loop {
    if depth == page_levels<n>() {
      for slot in slots_in(draft.take_ready()) {
        draft.push_mapped(slot, @bricks[@rank(slot)], convert, same)
      }
    } else {
      for slot in slots_in(draft.take_ready()) {
        // allow(deep-input): each call goes down at least two of the 40 levels.
        draft.push_page(
          slot,
          @pages[@rank(slot)].map(depth - page_levels<n>(), convert, same),
          same,
        )
      }
    }

    slot = draft.tile.next_slot() else return draft.finish(same)
    (patch, value) = @tile.patch(slot)
    draft.tile.add(patch, convert(value), same)
  }
}

// Walks two pages together, in the order that `map` does. Where only one of them has a child, that
// child is mapped.
internal simd fn Page.combine<T: Owned, n, U: Owned, V: Owned + Copy, E>(
  self,
  other: Page<U, n>,
  depth: Depth,
  merge: fn(T, U) -> V fails E,
  same: fn(V, V) -> Bool,
) -> Page<V, n> fails E {
  var draft =
    Draft<V, n>.new(depth, @tile.merge_patches(other.tile, 0, merge), @split | other.split)
  loop {
    if depth == page_levels<n>() {
      for slot in slots_in(draft.take_ready()) {
        @combine_bricks(other, slot, edit draft, merge, same)
      }
    } else {
      for slot in slots_in(draft.take_ready()) {
        draft.push_page(
          slot,
          @combine_pages(other, depth - page_levels<n>(), slot, merge, same),
          same,
        )
      }
    }

    slot = draft.tile.next_slot() else return draft.finish(same)
    (patch, value) = @tile.merge_patches(other.tile, slot, merge)
    draft.tile.add(patch, value, same)
  }
}

inline fn Page.combine_bricks<T: Owned, n, U: Owned, V: Owned + Copy, E>(
  self,
  other: Page<U, n>,
  slot: Slot,
  edit draft: Draft<V, n>,
  merge: fn(T, U) -> V fails E,
  same: fn(V, V) -> Bool,
) fails E {
  if not has_slot(other.split, slot) {
    theirs = other.tile.get(slot)
    draft.push_mapped(slot, @bricks[@rank(slot)], ours => merge(ours, theirs), same)
  } else if not has_slot(@split, slot) {
    ours = @tile.get(slot)
    draft.push_mapped(slot, other.bricks[other.rank(slot)], theirs => merge(ours, theirs), same)
  } else {
    draft.push_brick(
      slot,
      @bricks[@rank(slot)].combine(other.bricks[other.rank(slot)], merge, same),
      same,
    )
  }
}

inline fn Page.combine_pages<T: Owned, n, U: Owned, V: Owned + Copy, E>(
  self,
  other: Page<U, n>,
  depth: Depth,
  slot: Slot,
  merge: fn(T, U) -> V fails E,
  same: fn(V, V) -> Bool,
) -> Page<V, n> fails E {
  if not has_slot(other.split, slot) {
    theirs = other.tile.get(slot)
    @pages[@rank(slot)].map(depth, ours => merge(ours, theirs), same)
  } else if not has_slot(@split, slot) {
    ours = @tile.get(slot)
    other.pages[other.rank(slot)].map(depth, theirs => merge(ours, theirs), same)
  } else {
    // allow(deep-input): each call goes down at least two of the 40 levels.
    @pages[@rank(slot)].combine(other.pages[other.rank(slot)], depth, merge, same)
  }
}

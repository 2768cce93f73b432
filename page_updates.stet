// Updates a box from its old values, in two walks. The first only reads, and lists the changes. The
// second makes them in place, and can't fail. So a failure changes nothing, and a new value is
// never taken for an old one.

part of page

// What an update does to some slots of a page.
internal type Change<T: Owned, n> =
  | fill(u64, Region<n>, T)         // The box's cells in these unsplit slots get the value.
  | brick(Slot, Tile<T>)            // This takes the place of the slot's brick.
  | page(Slot, List<Change<T, n>>)  // The slot's child has these changes.

// Lists what an update does to a box, which is within the page and measured from its corner. It
// goes through the slots in Z order, and never looks inside a block.
internal simd fn Page.find_changes<T: Owned + Copy, n, E>(
  self,
  depth: Depth,
  region: Region<n>,
  convert: fn(T) -> T fails E,
  same: fn(T, T) -> Bool,
) -> List<Change<T, n>> fails E {
  proved require @fits(depth), is_within(region, depth + page_levels<n>())

  var changes = List<Change<T, n>>(), left = reach_of(region, depth).touched
  while left != 0 {
    slot = left.trailing_zeros()
    if has_slot(@split, slot) {
      changes.push(@change_of_child(depth, slot, region, convert, same))
      left &= left - 1
    } else {
      (patch, value) = @tile.patch(slot)
      (slots, converted) = (patch & left & ~@split, convert(value))
      if not same(value, converted) { changes.push(:fill(slots, region, converted)) }
      left &= ~slots & (left - 1)
    }
  }

  changes
}

inline fn Page.change_of_child<T: Owned + Copy, n, E>(
  self,
  depth: Depth,
  slot: Slot,
  region: Region<n>,
  convert: fn(T) -> T fails E,
  same: fn(T, T) -> Bool,
) -> Change<T, n> fails E {
  proved require @fits(depth), is_within(region, depth + page_levels<n>())
  proved require has_slot(@split, slot), reaches(region, slot, depth)

  inside = part_in(region, depth, slot)
  if depth == page_levels<n>() {
    return :brick(slot, @bricks[@rank(slot)].updated(reach_of(inside, 0).touched, convert, same))
  }

  // allow(deep-input): each call goes down at least two of the 40 levels.
  :page(slot, @pages[@rank(slot)].find_changes(depth - page_levels<n>(), inside, convert, same))
}

// Makes the changes that were found for this page.
internal simd fn Page.make_changes<T: Owned + Copy, n>(
  edit self,
  depth: Depth,
  changes: [Change<T, n>],
  same: fn(T, T) -> Bool,
) {
  proved require @fits(depth)

  for change in changes {
    match change {
      :fill(slots, region, value) => @fill_slots(depth, slots, region, value, same)
      :brick(slot, brick) => {
        @bricks[@rank(slot)] = brick
        @settle(depth, slot, same)
      }
      :page(slot, inner) => {
        // allow(deep-input): each call goes down at least two of the 40 levels.
        @pages[@rank(slot)].make_changes(depth - page_levels<n>(), inner, same)
        @settle(depth, slot, same)
      }
    }
  }
}

// Fills the part of a box that's in some slots, which it reaches and which aren't split.
fn Page.fill_slots<T: Owned + Copy, n>(
  edit self,
  depth: Depth,
  slots: u64,
  region: Region<n>,
  value: T,
  same: fn(T, T) -> Bool,
) {
  proved require @fits(depth), is_within(region, depth + page_levels<n>())

  reach = reach_of(region, depth)
  for slot in slots_in(slots & ~reach.covered) { @fill_slot(depth, slot, region, value, same) }
  @paint(depth, slots & reach.begun, value, same)
}

// Once a slot's child has changed, gives the slot that child's first value, and drops the child if
// it's uniform.
fn Page.settle<T: Owned + Copy, n>(edit self, depth: Depth, slot: Slot, same: fn(T, T) -> Bool) {
  proved require @fits(depth), has_slot(@split, slot)

  rank = @rank(slot)
  (first, is_uniform) = if depth == page_levels<n>() {
    (copy @bricks[rank].first(), @bricks[rank].is_uniform())
  } else {
    (copy @pages[rank].tile.first(), @pages[rank].is_uniform())
  }

  if is_uniform { @close(depth, slot) }
  @paint(depth, only(slot), first, same)
}

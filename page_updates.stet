// Updates a box from its old values, in two walks. The first only reads, and lists the changes. The
// second makes them in place, and can't fail. So a failure changes nothing, and a new value is
// never taken for an old one.

part of page

// What an update does to some slots of a page.
internal type Change<T: Owned, n> =
  | fill(u64, Region<n>, T)           // The box's cells in these unsplit slots get the value.
  | brick(Target, Tile<T>)            // This takes the place of the slot's brick.
  | page(Target, List<Change<T, n>>)  // The slot's child has these changes.

// A split slot whose child changes. If the box has the slot's first cell, the page's tile has to be
// given that cell's new value.
internal data Target { slot: Slot, box_has_first_cell: Bool }

// Lists what an update does to a box, which is within the page and measured from its corner. It
// goes through the slots in Z order, and never looks inside a block.
internal simd fn Page.plan_changes<T: Owned + Copy, n, E>(
  self,
  depth: Depth,
  region: Region<n>,
  convert: fn(T) -> T fails E,
  same: fn(T, T) -> Bool,
) -> List<Change<T, n>> fails E {
  proved require @fits(depth), is_within(region, depth + page_levels<n>())
  decreases (depth, 1)

  claim if @can_convert(depth, region, convert) { succeeds }
  claim if succeeds { @is_planned(result, 0, depth, region, convert, same) }

  var changes = List<Change<T, n>>(), left = reach_of(region, depth).touched
  proof plans_begin(self, changes, left, depth, region, convert, same)
  while left != 0 {
    invariant @is_planned(changes, left, depth, region, convert, same)
    decreases left

    slot = left.trailing_zeros()
    (slots, change) = if has_slot(@split, slot) {
      (only(slot), some(@change_of_child(depth, slot, region, convert, same)))
    } else {
      @change_of_group(depth, slot, left, region, convert, same)
    }

    spec (before, found, to_do) = (changes, change, left)
    if take change is some(needed) { changes.push(needed) }
    left &= ~slots & (left - 1)
    proof plans_grow(self, before, changes, found, slots, to_do, left, depth, region, convert, same)
  }

  changes
}

// Returns those of the slots in `left` that share an unsplit slot's value, and their change. If the
// value stays the same there's none, since a fill would go all along the box's boundary.
fn Page.change_of_group<T: Owned + Copy, n, E>(
  self,
  depth: Depth,
  slot: Slot,
  left: u64,
  region: Region<n>,
  convert: fn(T) -> T fails E,
  same: fn(T, T) -> Bool,
) -> (u64, Change<T, n>?) fails E {
  proved require @fits(depth), is_within(region, depth + page_levels<n>())
  proved require not has_slot(@split, slot), has_slot(left, slot), reaches_all(region, left, depth)

  claim if @can_convert(depth, region, convert) { succeeds }
  claim if succeeds {
    has_slot(result.0, slot)
      and result.0 & ~left == 0
      and @calls_for(result.1, result.0, depth, region, convert, same)
  }

  proof slots_can_be_converted(self, depth, slot, region, convert)
  (group, value) = @tile.group(slot)
  (slots, converted) = (group & left & ~@split, convert(value))
  (slots, if same(value, converted) { none } else { :fill(slots, region, converted) })
}

inline fn Page.change_of_child<T: Owned + Copy, n, E>(
  self,
  depth: Depth,
  slot: Slot,
  region: Region<n>,
  convert: fn(T) -> T fails E,
  same: fn(T, T) -> Bool,
) -> Change<T, n> fails E {
  proved require @fits(depth), is_within(region, depth + page_levels<n>())
  proved require has_slot(@split, slot), reaches(region, slot, depth)
  decreases (depth, 0)

  claim if @can_convert(depth, region, convert) { succeeds }
  claim if succeeds { @calls_for(result, only(slot), depth, region, convert, same) }

  proof find_child(self, depth, slot)
  inside = part_in(region, depth, slot)
  target = Target { slot, box_has_first_cell: inside.low == [0; n] }
  proof children_can_be_converted(self, @opened(slot), depth, slot, region, inside, convert)
  if depth == page_levels<n>() {
    (brick, cells) = (@bricks[@rank(slot)], reach_of(inside, 0).touched)
    proof bricks_can_be_converted(brick, cells, inside, convert)
    updated = brick.updated(cells, convert, same)
    proof updated_bricks_are_called_for(
      self, brick, updated, cells, slot, region, inside, convert, same,
    )
    return :brick(target, updated)
  }

  child = @pages[@rank(slot)]

  // allow(deep-input): each call goes down at least two of the 40 levels.
  inner = child.plan_changes(depth - page_levels<n>(), inside, convert, same)
  proof planned_children_are_called_for(
    self, child, inner, depth, slot, region, inside, convert, same,
  )
  :page(target, inner)
}

// Makes the changes that were found for this page.
internal simd fn Page.make_changes<T: Owned + Copy, n>(
  edit self,
  depth: Depth,
  changes: [Change<T, n>],
  same: fn(T, T) -> Bool,
) {
  proved require @fits(depth), @allows_all(changes, depth, same)
  decreases (depth, 1)

  claim @has_made_all(old self, changes, depth, same)

  for at, change in changes {
    invariant @has_made_all(old self, changes[..at], depth, same)

    // The changes so far were to other slots, so this one's slots are as they were when it was
    // found.
    prove @allows(change, depth, same)
    @make_change(depth, change, same)
  }
}

inline fn Page.make_change<T: Owned + Copy, n>(
  edit self,
  depth: Depth,
  change: Change<T, n>,
  same: fn(T, T) -> Bool,
) {
  proved require @fits(depth), @allows(change, depth, same)
  decreases (depth, 0)

  claim @has_made(old self, change, depth, same)

  // Each kind of child has its own call of `settle`, which can then reuse the child's place. With
  // one call after the match, updates took 1% more instructions.
  spec var edited = self
  match change {
    :fill(slots, region, value) => @fill_slots(depth, slots, region, value, same)
    :brick(target, brick) => {
      proof find_child(self, depth, target.slot)
      @bricks[@rank(target.slot)] = brick
      proof editing_a_child_moves_no_other(old self, self, depth, target.slot)
      proof bricks_are_pages<T, n>(brick, same)
      proof new_child_keeps_shape(old self, self, depth, target.slot)
      spec edited = self
      @settle(depth, target, same)
    }
    :page(target, inner) => {
      proof find_child(self, depth, target.slot)

      // allow(deep-input): each call goes down at least two of the 40 levels.
      @pages[@rank(target.slot)].make_changes(depth - page_levels<n>(), inner, same)
      spec at = rank_in(@split, target.slot)
      proof kept_first_cells_are_in_tiles(
        (old @pages)[at],
        @pages[at],
        inner,
        depth - page_levels<n>(),
        same,
      )
      proof editing_a_child_moves_no_other(old self, self, depth, target.slot)
      spec edited = self
      @settle(depth, target, same)
    }
  }

  proof if change is :brick(target, _) | :page(target, _) {
    child = edited.opened(target.slot)
    settling_finishes_change(old self, edited, self, child, change, depth, target, same)
  }
}

// Fills the part of a box that's in some slots, which it reaches and which aren't split.
fn Page.fill_slots<T: Owned + Copy, n>(
  edit self,
  depth: Depth,
  slots: u64,
  region: Region<n>,
  value: T,
  same: fn(T, T) -> Bool,
) {
  spec change = Change<T, n>.fill(slots, region, value)

  proved require @fits(depth), @allows(change, depth, same)

  claim @has_made(old self, change, depth, same)

  reach = reach_of(region, depth)
  (cut, begun) = (slots & ~reach.covered, slots & reach.begun)
  for slot in slots_in(cut) {
    invariant @is_filling_slots(old self, depth, slots, region, _rest.at(), value, same)
    decreases 64 - _rest.at()

    spec prior = self
    @fill_slot(depth, slot, region, value, same)
    proof filled_slots_add_up(old self, prior, self, depth, slots, region, slot, value, same)
  }

  spec filled = self
  if begun != 0 { @paint(depth, begun, value, same) }
  proof painting_finishes_slots(old self, filled, self, depth, slots, region, begun, value, same)
}

// Once a slot's child has changed, drops the child if it's uniform. If the box has the slot's first
// cell, this also gives the slot that cell's value.
fn Page.settle<T: Owned + Copy, n>(
  edit self,
  depth: Depth,
  target: Target,
  same: fn(T, T) -> Bool,
) {
  proved require @fits(depth), has_slot(@split, target.slot)

  claim @has_settled(old self, depth, target.slot, target.box_has_first_cell, same)

  Target { slot, box_has_first_cell } = target
  proof find_child(self, depth, slot)
  spec child = @opened(slot)
  (rank, is_brick) = (@rank(slot), depth == page_levels<n>())
  var first: T? = none
  if box_has_first_cell {
    first = if is_brick { @bricks[rank].first() } else { @pages[rank].tile.first() }
  }

  is_uniform = if is_brick { @bricks[rank].is_uniform() } else { @pages[rank].is_uniform() }
  if is_uniform { @close(depth, slot) }
  spec closed = self
  if first is some(value) { @paint(depth, only(slot), value, same) }
  proof painting_settles_slot(old self, closed, self, child, depth, slot, box_has_first_cell, same)
}

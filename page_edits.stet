// Sets cells and fills boxes, in place.

part of page

// Gives the value of slot 0 to the slots of a top page that aren't `inside` the grid.
internal fn Page.pad<T: Owned + Copy, n>(edit self, inside: u64, same: fn(T, T) -> Bool) {
  proved require @tile.is_in_order()

  claim @is_padding_of(old self, inside, same)

  if inside != all_slots { @tile.paint(~inside, copy @tile.first(), same) }
}

// Pads a top page again after an edit of a box. Padding copies and compares the value of slot 0,
// which may be large and far away. So this does nothing unless the box has a slot's first cell. No
// other edit paints the tile, which is then still padded.
//
// It isn't marked inline, since in a caller's loop over `set` it would take registers from the
// quick path. That made setting cell after cell about 5% slower.
internal fn Page.pad_after<T: Owned + Copy, n>(
  edit self,
  depth: Depth,
  region: Region<n>,
  inside: u64,
  same: fn(T, T) -> Bool,
) {
  proved require @tile.is_in_order(), is_within(region, depth + page_levels<n>())

  claim @is_padding_of(old self, inside, same)
    or (identical(self, old self) and not begins(region, 0, depth))

  if reach_of(region, depth).begun != 0 { @pad(inside, same) }
}

// Gives `value` to some slots of the tile, once their children have it in their first cells. This
// copies and compares the values of other slots, which may be large and far away. So an edit only
// paints a tile if its box has the first cell of one of the slots.
inline fn Page.paint<T: Owned + Copy, n>(
  edit self,
  depth: Depth,
  slots: u64,
  value: T,
  same: fn(T, T) -> Bool,
) {
  proved require @has_children(depth), @tile.is_in_order()

  claim @tile.is_in_order() and @has_children_of(old self)
  claim if (old @tile).is_canonical(same) { @tile.is_painted(old @tile, slots, value, same) }

  @tile.paint(slots, value, same)
  @respell(depth, same)
}

// Gives each group that begins at a split slot the value that the child begins with. That only
// changes anything if `same` is loose.
fn Page.respell<T: Owned + Copy, n>(edit self, depth: Depth, same: fn(T, T) -> Bool) {
  proved require @has_children(depth), @tile.is_in_order()

  claim @is_respelled(old self, same)

  for slot in slots_in(@split & @tile.group_starts()) {
    decreases 64 - _rest.at()

    proof find_child(self, depth, slot)
    rank = @rank(slot)
    if depth == page_levels<n>() {
      @tile.respell(slot, @bricks[rank].first(), same)
    } else {
      @tile.respell(slot, @pages[rank].tile.first(), same)
    }
  }
}

// Gives a slot a child, which starts with the slot's value everywhere.
fn Page.open<T: Owned + Copy, n>(edit self, depth: Depth, slot: Slot) {
  proved require @has_children(depth), @tile.is_in_order(), depth > 0, not has_slot(@split, slot)

  claim @is_changed_at(old self, depth, slot)
    and identical(@child(slot), some((old self).opened(slot)))

  if depth == page_levels<n>() {
    insert_child(edit @bricks, @rank(slot), Tile<T>.filled(@tile.get(slot)))
  } else {
    insert_child(edit @pages, @rank(slot), Page<T, n>.filled(@tile.get(slot)))
  }

  @split |= only(slot)
  proof adding_a_child_moves_no_other(old self, self, depth, slot)
}

// A list of children grows and shrinks by four at a time, since doubling would leave a third of it
// unused. It starts with room for one, which is all that most pages of a sparse grid have.
inline fn insert_child<C>(edit children: List<C>, at: Int, take child: C) {
  claim is_inserted(old children, children, at) and identical(children[at], old child)

  children.reserve_exact(if children.is_empty() { 1 } else { 4 - children.size % 4 })
  children.insert(at, child)
}

inline fn remove_child<C>(edit children: List<C>, at: Int) {
  claim is_inserted(children, old children, at)

  _ = children.remove(at)
  if children.size % 4 == 0 { children.shrink_to_fit() }
}

// Drops a slot's child.
fn Page.close(edit self, depth: Depth, slot: Slot) {
  proved require @has_children(depth), has_slot(@split, slot)

  claim @is_changed_at(old self, depth, slot) and @child(slot) is none

  if depth == page_levels<n>() {
    remove_child(edit @bricks, @rank(slot))
  } else {
    remove_child(edit @pages, @rank(slot))
  }

  @split &= ~only(slot)
  proof removing_a_child_moves_no_other(old self, self, depth, slot)
}

// Returns false if all of a slot's cells have `value` already. Otherwise it sees that the slot has
// a child to put the value in.
inline fn Page.needs_child<T: Owned + Copy, n>(
  edit self,
  depth: Depth,
  slot: Slot,
  value: T,
  same: fn(T, T) -> Bool,
) -> Bool {
  proved require @fits(depth), depth > 0

  claim @fits(depth) and @is_changed_at(old self, depth, slot)
  claim result == ((old self).child(slot) is not none or not same((old @tile).at(slot), value))
  claim if result {
    identical(@child(slot), some((old self).opened(slot)))
  } else {
    identical(self, old self)
  }

  proof find_child(self, depth, slot)
  if has_slot(@split, slot) { return true }
  if same(@tile.get(slot), value) { return false }
  @open(depth, slot)
  proof flat_pages_have_one_value<T, n>((old @tile).at(slot), depth - page_levels<n>(), same)
  true
}

inline fn Page.paint_brick<T: Owned + Copy, n>(
  edit self,
  slot: Slot,
  cells: u64,
  value: T,
  same: fn(T, T) -> Bool,
) {
  spec before = (old self).opened(slot).tile

  proved require @fits(page_levels<n>()), has_slot(@split, slot)

  claim @is_changed_at(old self, page_levels<n>(), slot)
    and is_fitting_child(@child(slot), page_levels<n>())
  claim if before.is_canonical(same) { is_brick_painted(before, @child(slot), cells, value, same) }

  proof find_child(self, page_levels<n>(), slot)
  edit brick = @bricks[@rank(slot)]
  is_painted = brick.try_paint(cells, value, same)
  if not is_painted { brick.repaint(cells, value, same) }
  proof painted_bricks_are_kept<T, n>(before, brick, cells, value, same)
  proof editing_a_child_moves_no_other(old self, self, page_levels<n>(), slot)
  if not is_painted and brick.is_uniform() { @close(page_levels<n>(), slot) }
}

// Sets a cell if that changes nothing but its brick. Otherwise it returns false, and `set` has to
// do the job. A loop can't edit its way down a tree, and a call for each page would double the
// time, so each of the usual heights has a function of its own.
internal simd fn Page.try_set<T: Owned + Copy, n>(
  edit self,
  depth: Depth,
  at: Address<n>,
  value: T,
  same: fn(T, T) -> Bool,
) -> Bool {
  proved require @fits(depth)

  claim @has_tried(old self, depth, at.cell, value, result, same)

  proof trying_nothing(self, depth, at.cell, value, same)
  if depth == 4 * page_levels<n>() { return @try_set_4(at, value, same) }
  if depth == 3 * page_levels<n>() { return @try_set_3(at, value, same) }
  if depth == 2 * page_levels<n>() { return @try_set_2(at, value, same) }
  depth == page_levels<n>() and @try_set_1(at, value, same)
}

inline fn Page.try_set_4<T: Owned + Copy, n>(
  edit self,
  at: Address<n>,
  value: T,
  same: fn(T, T) -> Bool,
) -> Bool {
  proved require @fits(4 * page_levels<n>())

  claim @has_tried(old self, 4 * page_levels<n>(), at.cell, value, result, same)

  proof trying_nothing(self, 4 * page_levels<n>(), at.cell, value, same)
  slot = at.slot(4)
  if not has_slot(@split, slot) { return same(@tile.get(slot), value) }
  is_done = @pages[@rank(slot)].try_set_3(at, value, same)
  proof trying_a_child(old self, self, 4 * page_levels<n>(), at.cell, value, is_done, same)
  is_done
}

inline fn Page.try_set_3<T: Owned + Copy, n>(
  edit self,
  at: Address<n>,
  value: T,
  same: fn(T, T) -> Bool,
) -> Bool {
  proved require @fits(3 * page_levels<n>())

  claim @has_tried(old self, 3 * page_levels<n>(), at.cell, value, result, same)

  proof trying_nothing(self, 3 * page_levels<n>(), at.cell, value, same)
  slot = at.slot(3)
  if not has_slot(@split, slot) { return same(@tile.get(slot), value) }
  is_done = @pages[@rank(slot)].try_set_2(at, value, same)
  proof trying_a_child(old self, self, 3 * page_levels<n>(), at.cell, value, is_done, same)
  is_done
}

inline fn Page.try_set_2<T: Owned + Copy, n>(
  edit self,
  at: Address<n>,
  value: T,
  same: fn(T, T) -> Bool,
) -> Bool {
  proved require @fits(2 * page_levels<n>())

  claim @has_tried(old self, 2 * page_levels<n>(), at.cell, value, result, same)

  proof trying_nothing(self, 2 * page_levels<n>(), at.cell, value, same)
  slot = at.slot(2)
  if not has_slot(@split, slot) { return same(@tile.get(slot), value) }
  is_done = @pages[@rank(slot)].try_set_1(at, value, same)
  proof trying_a_child(old self, self, 2 * page_levels<n>(), at.cell, value, is_done, same)
  is_done
}

inline fn Page.try_set_1<T: Owned + Copy, n>(
  edit self,
  at: Address<n>,
  value: T,
  same: fn(T, T) -> Bool,
) -> Bool {
  proved require @fits(page_levels<n>())

  claim @has_tried(old self, page_levels<n>(), at.cell, value, result, same)

  proof trying_nothing(self, page_levels<n>(), at.cell, value, same)
  slot = at.slot(1)
  if not has_slot(@split, slot) { return same(@tile.get(slot), value) }
  edit brick = @bricks[@rank(slot)]
  if brick.try_paint(only(at.slot(0)), value, same) {
    proof trying_a_brick(old self, self, at.cell, value, true, same)
    return true
  }

  brick.repaint(only(at.slot(0)), value, same)
  is_done = at.slot(0) != 0 and not brick.is_uniform()
  proof trying_a_brick(old self, self, at.cell, value, is_done, same)
  is_done
}

// Sets any cell. Returns whether the page's parent has to look at it again, because its first value
// may have changed or it has become uniform.
internal simd fn Page.set<T: Owned + Copy, n>(
  edit self,
  depth: Depth,
  point: Point<n>,
  value: T,
  same: fn(T, T) -> Bool,
) -> Bool {
  spec region = cell_region(point, depth + page_levels<n>())

  proved require @fits(depth)
  decreases (depth, 1)

  claim @is_edit_of(old self, depth, region)
  claim if (old self).is_canonical_but(depth, point, same) {
    @is_filled(old self, depth, region, value, same)
      and (result or @looks_as_before(old self, depth, point, value, same))
  }

  slot = slot_at(point, depth)
  var is_first = true
  if depth > 0 {
    if not @set_in_slot(depth, slot, point, value, same) {
      proof setting_stops(old self, self, depth, point, value, same)
      return false
    }

    for axis in 0..n { is_first &= point[axis] & ((1 << depth) - 1) == 0 }
  }

  spec filled = self
  proof masks_find_first_cells(point, depth)
  if is_first { @paint(depth, only(slot), value, same) }
  proof setting_ends(old self, filled, self, depth, point, value, same)
  (is_first and slot == 0) or @is_uniform()
}

// Sets a cell of a slot's child. Returns false if nothing else in the page has to change.
inline fn Page.set_in_slot<T: Owned + Copy, n>(
  edit self,
  depth: Depth,
  slot: Slot,
  point: Point<n>,
  value: T,
  same: fn(T, T) -> Bool,
) -> Bool {
  proved require @fits(depth), depth > 0, slot == slot_of(point, depth)
  decreases (depth, 0)

  claim @has_set_slot(old self, depth, point, value, result, same)

  spec region = cell_region(point, depth + page_levels<n>())
  spec inside = cell_region(point, depth)
  proof opening_keeps_cells(old self, depth, slot, region, value, same)
  proof opening_keeps_path(old self, depth, point, same)
  if not @needs_child(depth, slot, value, same) { return false }
  if depth == page_levels<n>() {
    cells = only(slot_at(point, 0))
    @paint_brick(slot, cells, value, same)
    proof cells_reach_one_slot(point, 0)
    proof painted_brick_fills_slot(old self, @child(slot), slot, region, inside, cells, value, same)
    return true
  }

  spec opened = self
  proof find_child(self, depth, slot)
  edit child = @pages[@rank(slot)]

  // allow(deep-input): each call goes down at least two of the 40 levels.
  has_changed = child.set(depth - page_levels<n>(), point, value, same)
  proof filled_child_fills_slot(old self, child, depth, slot, region, inside, value, same)
  proof editing_a_child_moves_no_other(opened, self, depth, slot)
  if has_changed and child.is_uniform() { @close(depth, slot) }
  has_changed
}

// Gives `value` to the cells of a box, which is within the page and measured from its corner. It
// only goes down into slots that the box's boundary cuts.
internal simd fn Page.fill<T: Owned + Copy, n>(
  edit self,
  depth: Depth,
  region: Region<n>,
  value: T,
  same: fn(T, T) -> Bool,
) {
  proved require @fits(depth), is_within(region, depth + page_levels<n>())
  decreases (depth, 1)

  claim @is_edit_of(old self, depth, region)
  claim if (old self).is_canonical(depth, same) { @is_filled(old self, depth, region, value, same) }

  reach = reach_of(region, depth)
  for slot in slots_in(reach.covered & @split) {
    invariant @has_children(depth) and identical(@tile, old @tile)
    invariant every other in 0..64 {
      identical(
        @child(other),
        if other < _rest.at() and has_slot(reach.covered, other) {
          none
        } else {
          (old self).child(other)
        },
      )
    }

    decreases 64 - _rest.at()

    proof find_child(old self, depth, slot)
    @close(depth, slot)
  }

  proof filling_begins(old self, self, depth, region, value, same)
  for slot in slots_in(reach.touched & ~reach.covered) {
    invariant @is_filling(old self, depth, region, _rest.at(), value, same)
    decreases 64 - _rest.at()

    spec prior = self
    @fill_slot(depth, slot, region, value, same)
    proof filling_goes_on(old self, prior, self, depth, region, slot, value, same)
  }

  spec filled = self
  if reach.begun != 0 { @paint(depth, reach.begun, value, same) }
  proof filling_ends(old self, filled, self, depth, region, reach.begun, value, same)
}

// Fills the part of a box that's in a slot which its boundary cuts.
inline fn Page.fill_slot<T: Owned + Copy, n>(
  edit self,
  depth: Depth,
  slot: Slot,
  region: Region<n>,
  value: T,
  same: fn(T, T) -> Bool,
) {
  proved require @fits(depth), is_within(region, depth + page_levels<n>())
  proved require reaches(region, slot, depth), not encloses(region, slot, depth)
  decreases (depth, 0)

  claim @has_filled_slot(old self, depth, slot, region, value, same)

  proof slots_bound_a_box(region, slot, depth)
  proof opening_keeps_cells(old self, depth, slot, region, value, same)
  if not @needs_child(depth, slot, value, same) { return }
  inside = part_in(region, depth, slot)
  if depth == page_levels<n>() {
    cells = reach_of(inside, 0).covered
    @paint_brick(slot, cells, value, same)
    proof cells_are_whole_slots(inside)
    proof painted_brick_fills_slot(old self, @child(slot), slot, region, inside, cells, value, same)
  } else {
    spec opened = self
    proof find_child(self, depth, slot)
    edit child = @pages[@rank(slot)]

    // allow(deep-input): each call goes down at least two of the 40 levels.
    child.fill(depth - page_levels<n>(), inside, value, same)
    proof filled_child_fills_slot(old self, child, depth, slot, region, inside, value, same)
    proof editing_a_child_moves_no_other(opened, self, depth, slot)
    if child.is_uniform() { @close(depth, slot) }
  }
}

// A column or a row of cells, which goes along `axis` from `start`. That's on the grid's lowest
// face. The line has the first cells of slots whose depth is at most `alignment`.
internal type Line<n> {
  internal readonly axis: Int where 0 <= it < n,
  start: Point<n>,
  brick_start: Slot,
  alignment: Int,
}
  claim 0 <= @axis < n and @start[@axis] == 0 and @brick_start == slot_of(@start, 0)
  claim every depth in 0..=40 { (@alignment >= depth) == lie_alike(@start, [0; n], depth) }

// Returns the line that a box is part of, if it's one cell wide along every other axis.
internal inline fn line_of<n>(region: Region<n>) -> Line<n>? {
  proved require is_within(region, geometry.max_depth)

  claim if result is some(line) { line.is_along(region) }

  var axis = 0, long_axes = 0
  for each_axis in 0..n {
    if region.high[each_axis] - region.low[each_axis] > 1 {
      (axis, long_axes) = (each_axis, long_axes + 1)
    }
  }

  // With one dimension a line covers whole slots, and `fill_line` would visit all of their cells.
  if n == 1 or long_axes > 1 { return none }

  var start = [0; n], bits = 0
  for each_axis in 0..n {
    start[each_axis] = if each_axis == axis { 0 } else { region.low[each_axis] }
    bits |= start[each_axis]
  }

  proof trailing_zeros_give_alignment(start, bits)
  Line { axis, start, brick_start: slot_at(start, 0), alignment: bits.trailing_zeros() }
}

// Does what `fill` does, for the cells of a line from `low` up to `high`. Those are measured from
// the page's face, and at least one of them is in the page, whose slots aren't single cells.
internal simd fn Page.fill_line<T: Owned + Copy, n>(
  edit self,
  depth: Depth,
  line: Line<n>,
  low: Int,
  high: Int,
  value: T,
  same: fn(T, T) -> Bool,
) {
  spec region = line.region(low, high, depth + page_levels<n>())

  proved require @fits(depth), depth > 0, n > 1, is_stretch(low, high, depth + page_levels<n>())
  decreases (depth, 1)

  claim @is_edit_of(old self, depth, region)
  claim if (old self).is_canonical(depth, same) { @is_filled(old self, depth, region, value, same) }

  proof lines_reach_slots(line, low, high, depth)
  (start, axis) = (slot_at(line.start, depth), line.axis)
  (first, end) = (max(low >> depth, 0), min(((high - 1) >> depth) + 1, page_side<n>()))
  touched = line_between<n>(start, axis, first, end)
  proof filling_begins(old self, self, depth, region, value, same)
  if depth == page_levels<n>() {
    proof lines_reach_slots(line, 0, 1, 0)
    whole = line_between<n>(line.brick_start, axis, 0, page_side<n>())
    for slot in slots_in(touched) {
      invariant @is_filling(old self, depth, region, _rest.at(), value, same)
      decreases 64 - _rest.at()

      spec prior = self
      @fill_line_in_brick(slot, line, low, high, whole, value, same)
      proof filling_goes_on(old self, prior, self, depth, region, slot, value, same)
    }
  } else {
    for slot in slots_in(touched) {
      invariant @is_filling(old self, depth, region, _rest.at(), value, same)
      decreases 64 - _rest.at()

      spec prior = self
      @fill_line_in_page(depth, slot, line, low, high, value, same)
      proof filling_goes_on(old self, prior, self, depth, region, slot, value, same)
    }
  }

  spec filled = self
  var begun = u64(0)
  if line.alignment >= depth {
    begun = line_between<n>(start, axis, max(-(-low >> depth), 0), end)
  }

  if begun != 0 { @paint(depth, begun, value, same) }
  proof filling_ends(old self, filled, self, depth, region, begun, value, same)
}

// `whole` has the cells that the line would have in a brick if it had no ends.
inline fn Page.fill_line_in_brick<T: Owned + Copy, n>(
  edit self,
  slot: Slot,
  line: Line<n>,
  low: Int,
  high: Int,
  whole: u64,
  value: T,
  same: fn(T, T) -> Bool,
) {
  spec region = line.region(low, high, 2 * page_levels<n>())

  proved require @fits(page_levels<n>()), is_stretch(low, high, 2 * page_levels<n>())
  proved require reaches(region, slot, page_levels<n>())
  proved require every cell in 0..64 {
    has_slot(whole, cell) == slots.is_in_line<n>(cell, line.brick_start, line.axis)
  }

  claim @has_filled_slot(old self, page_levels<n>(), slot, region, value, same)

  depth = page_levels<n>()
  proof opening_keeps_cells(old self, depth, slot, region, value, same)
  if not @needs_child(depth, slot, value, same) { return }
  spec shift = face_of<n>(slot, line.axis, depth)
  spec inside = line.region(low - shift, high - shift, depth)
  proof lines_go_on_in_slots(line, low, high, depth, slot)
  proof lines_reach_cells(line, low - shift, high - shift)
  var cells = whole
  if low > 0 or high < page_side<n>() << depth {
    face = slots.place_of<n>(slot, line.axis) << depth
    cells = line_between<n>(
      line.brick_start,
      line.axis,
      max(low - face, 0),
      min(high - face, page_side<n>()),
    )
  }

  prove every cell in 0..64 { has_slot(cells, cell) == begins(inside, cell, 0) }
  @paint_brick(slot, cells, value, same)
  proof painted_brick_fills_slot(old self, @child(slot), slot, region, inside, cells, value, same)
}

inline fn Page.fill_line_in_page<T: Owned + Copy, n>(
  edit self,
  depth: Depth,
  slot: Slot,
  line: Line<n>,
  low: Int,
  high: Int,
  value: T,
  same: fn(T, T) -> Bool,
) {
  spec region = line.region(low, high, depth + page_levels<n>())

  proved require @fits(depth), depth > page_levels<n>(), n > 1
  proved require is_stretch(low, high, depth + page_levels<n>()), reaches(region, slot, depth)
  decreases (depth, 0)

  claim @has_filled_slot(old self, depth, slot, region, value, same)

  proof opening_keeps_cells(old self, depth, slot, region, value, same)
  if not @needs_child(depth, slot, value, same) { return }
  face = slots.place_of<n>(slot, line.axis) << depth
  spec opened = self
  proof lines_go_on_in_slots(line, low, high, depth, slot)
  proof find_child(self, depth, slot)
  edit child = @pages[@rank(slot)]

  // allow(deep-input): each call goes down at least two of the 40 levels.
  child.fill_line(depth - page_levels<n>(), line, low - face, high - face, value, same)
  spec inside = line.region(low - face, high - face, depth)
  proof filled_child_fills_slot(old self, child, depth, slot, region, inside, value, same)
  proof editing_a_child_moves_no_other(opened, self, depth, slot)
  if child.is_uniform() { @close(depth, slot) }
}

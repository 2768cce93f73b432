// Sets cells and fills boxes, in place.

part of page

// A grid may not fill its top page. The slots outside it then have the value of slot 0.
internal fn Page.pad<T: Owned + Copy, n>(edit self, inside: u64, same: fn(T, T) -> Bool) {
  if inside != all_slots { @tile.paint(~inside, copy @tile.first(), same) }
}

// Gives a slot a child, which starts with the slot's value everywhere.
fn Page.open<T: Owned + Copy, n>(edit self, depth: Depth, slot: Slot) {
  if depth == page_levels<n>() {
    insert_child(edit @bricks, @rank(slot), Tile<T>.filled(@tile.get(slot)))
  } else {
    insert_child(edit @pages, @rank(slot), Page<T, n>.filled(@tile.get(slot)))
  }

  @split |= only(slot)
}

// A list of children grows and shrinks by four at a time, since doubling would leave a third of it
// unused. It starts with room for one, which is all that most pages of a sparse grid have.
inline fn insert_child<C>(edit children: List<C>, at: Int, take child: C) {
  children.reserve_exact(if children.is_empty() { 1 } else { 4 - children.size % 4 })
  children.insert(at, child)
}

inline fn remove_child<C>(edit children: List<C>, at: Int) {
  _ = children.remove(at)
  if children.size % 4 == 0 { children.shrink_to_fit() }
}

// Drops a slot's child.
fn Page.close(edit self, depth: Depth, slot: Slot) {
  if depth == page_levels<n>() {
    remove_child(edit @bricks, @rank(slot))
  } else {
    remove_child(edit @pages, @rank(slot))
  }

  @split &= ~only(slot)
}

// Returns false if all of a slot's cells have `value` already. Otherwise it sees that the slot has
// a child to put the value in.
inline fn Page.needs_child<T: Owned + Copy, n>(
  edit self,
  depth: Depth,
  slot: Slot,
  value: T,
  same: fn(T, T) -> Bool,
) -> Bool {
  if has_slot(@split, slot) { return true }
  if same(@tile.get(slot), value) { return false }
  @open(depth, slot)
  true
}

inline fn Page.paint_brick<T: Owned + Copy, n>(
  edit self,
  slot: Slot,
  cells: u64,
  value: T,
  same: fn(T, T) -> Bool,
) {
  edit brick = @bricks[@rank(slot)]
  if brick.try_paint(cells, value, same) { return }
  brick.repaint(cells, value, same)
  if brick.is_uniform() { @close(page_levels<n>(), slot) }
}

// Sets a cell if that changes nothing but its brick. Otherwise it returns false, and `set` has to
// do the job. A loop can't edit its way down a tree, and a call for each page would double the
// time, so each of the usual heights has a function of its own.
internal simd fn Page.try_set<T: Owned + Copy, n>(
  edit self,
  depth: Depth,
  at: Address<n>,
  value: T,
  same: fn(T, T) -> Bool,
) -> Bool {
  if depth == 4 * page_levels<n>() { return @try_set_4(at, value, same) }
  if depth == 3 * page_levels<n>() { return @try_set_3(at, value, same) }
  if depth == 2 * page_levels<n>() { return @try_set_2(at, value, same) }
  depth == page_levels<n>() and @try_set_1(at, value, same)
}

inline fn Page.try_set_4<T: Owned + Copy, n>(
  edit self,
  at: Address<n>,
  value: T,
  same: fn(T, T) -> Bool,
) -> Bool {
  slot = at.slot(4)
  if not has_slot(@split, slot) { return same(@tile.get(slot), value) }
  @pages[@rank(slot)].try_set_3(at, value, same)
}

inline fn Page.try_set_3<T: Owned + Copy, n>(
  edit self,
  at: Address<n>,
  value: T,
  same: fn(T, T) -> Bool,
) -> Bool {
  slot = at.slot(3)
  if not has_slot(@split, slot) { return same(@tile.get(slot), value) }
  @pages[@rank(slot)].try_set_2(at, value, same)
}

inline fn Page.try_set_2<T: Owned + Copy, n>(
  edit self,
  at: Address<n>,
  value: T,
  same: fn(T, T) -> Bool,
) -> Bool {
  slot = at.slot(2)
  if not has_slot(@split, slot) { return same(@tile.get(slot), value) }
  @pages[@rank(slot)].try_set_1(at, value, same)
}

inline fn Page.try_set_1<T: Owned + Copy, n>(
  edit self,
  at: Address<n>,
  value: T,
  same: fn(T, T) -> Bool,
) -> Bool {
  slot = at.slot(1)
  if not has_slot(@split, slot) { return same(@tile.get(slot), value) }
  edit brick = @bricks[@rank(slot)]
  if brick.try_paint(only(at.slot(0)), value, same) { return true }
  brick.repaint(only(at.slot(0)), value, same)
  at.slot(0) != 0 and not brick.is_uniform()
}

// Sets any cell. Returns whether the page's parent has to look at it again, because its first value
// may have changed or it has become uniform.
internal simd fn Page.set<T: Owned + Copy, n>(
  edit self,
  depth: Depth,
  point: Point<n>,
  value: T,
  same: fn(T, T) -> Bool,
) -> Bool {
  decreases depth

  slot = slot_at(point, depth)
  var is_first = true
  if depth > 0 {
    if not @needs_child(depth, slot, value, same) { return false }
    if depth == page_levels<n>() {
      @paint_brick(slot, only(slot_at(point, 0)), value, same)
    } else {
      edit child = @pages[@rank(slot)]

      // allow(deep-input): each call goes down at least two of the 40 levels.
      if not child.set(depth - page_levels<n>(), point, value, same) { return false }
      if child.is_uniform() { @close(depth, slot) }
    }

    for axis in 0..n { is_first &= point[axis] & ((1 << depth) - 1) == 0 }
  }

  if is_first { @tile.paint(only(slot), value, same) }
  (is_first and slot == 0) or @is_uniform()
}

// Gives `value` to the cells of a box, which is within the page and measured from its corner. It
// only goes down into slots that the box's boundary cuts.
internal simd fn Page.fill<T: Owned + Copy, n>(
  edit self,
  depth: Depth,
  region: Region<n>,
  value: T,
  same: fn(T, T) -> Bool,
) {
  decreases depth

  reach = reach_of(region, depth)
  each_slot(reach.covered & @split, slot => @close(depth, slot))
  each_slot(reach.touched & ~reach.covered, slot => {
    if not @needs_child(depth, slot, value, same) { return }
    inside = part_in(region, depth, slot)
    if depth == page_levels<n>() {
      @paint_brick(slot, reach_of(inside, 0).covered, value, same)
    } else {
      edit child = @pages[@rank(slot)]

      // allow(deep-input): each call goes down at least two of the 40 levels.
      child.fill(depth - page_levels<n>(), inside, value, same)
      if child.is_uniform() { @close(depth, slot) }
    }
  })

  if reach.begun != 0 { @tile.paint(reach.begun, value, same) }
}

// A column or a row of cells, which goes along `axis` from `start`. That's on the grid's lowest
// face. The line has the first cells of slots whose depth is at most `alignment`.
internal type Line<n> {
  internal readonly axis: Int where 0 <= it < n,
  start: Point<n>,
  brick_start: Slot,
  alignment: Int,
}

// Returns the line that a box is part of, if it's one cell wide along every other axis.
internal inline fn line_of<n>(region: Region<n>) -> Line<n>? {
  var axis = 0, long_axes = 0
  for each_axis in 0..n {
    if region.high[each_axis] - region.low[each_axis] > 1 {
      (axis, long_axes) = (each_axis, long_axes + 1)
    }
  }

  // With one dimension a line covers whole slots, and `fill_line` would visit all of their cells.
  if n == 1 or long_axes > 1 { return none }

  var start = [0; n], bits = 0
  for each_axis in 0..n {
    start[each_axis] = if each_axis == axis { 0 } else { region.low[each_axis] }
    bits |= start[each_axis]
  }

  Line { axis, start, brick_start: slot_at(start, 0), alignment: bits.trailing_zeros() }
}

// Does what `fill` does, for the cells of a line from `low` up to `high`. Those are measured from
// the page's face, and at least one of them is in the page, whose slots aren't single cells.
internal simd fn Page.fill_line<T: Owned + Copy, n>(
  edit self,
  depth: Depth,
  line: Line<n>,
  low: Int,
  high: Int,
  value: T,
  same: fn(T, T) -> Bool,
) {
  decreases depth

  (start, axis) = (slot_at(line.start, depth), line.axis)
  (first, end) = (max(low >> depth, 0), min(((high - 1) >> depth) + 1, page_side<n>()))
  touched = line_between<n>(start, axis, first, end)
  if depth == page_levels<n>() {
    whole = line_between<n>(line.brick_start, axis, 0, page_side<n>())
    is_cut = low > 0 or high < page_side<n>() << depth
    each_slot(touched, slot => {
      if not @needs_child(depth, slot, value, same) { return }
      var cells = whole
      if is_cut {
        face = slots.place_of<n>(slot, axis) << depth
        cells = line_between<n>(
          line.brick_start,
          axis,
          max(low - face, 0),
          min(high - face, page_side<n>()),
        )
      }

      @paint_brick(slot, cells, value, same)
    })
  } else {
    each_slot(touched, slot => {
      if not @needs_child(depth, slot, value, same) { return }
      face = slots.place_of<n>(slot, axis) << depth
      edit child = @pages[@rank(slot)]

      // allow(deep-input): each call goes down at least two of the 40 levels.
      child.fill_line(depth - page_levels<n>(), line, low - face, high - face, value, same)
      if child.is_uniform() { @close(depth, slot) }
    })
  }

  if line.alignment >= depth {
    begun = line_between<n>(start, axis, max(-(-low >> depth), 0), end)
    if begun != 0 { @tile.paint(begun, value, same) }
  }
}

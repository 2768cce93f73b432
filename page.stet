// The tree as it's stored: in pages of 64 slots, each of which stands for several levels of nodes.
// The same cells always make the same pages.
//
// A page doesn't store where it is. Each walk passes down `depth`, the depth of the page's slots.

import ./geometry { Cube, Depth, Point, Region }
import ./slots {
  Address, address_of, block_starts, line_between, page_levels, page_side, slot_at, slots_between,
}
import ./tile { Builder, Slot, Tile, all_slots, each_slot, has_slot, only, slots_below }

// `tile` has the value of each slot's first cell. The slots in `split` have other values too, and
// each has a child. A child whose slots are single cells needs only a tile, and is called a brick.
// So one of the two lists is empty, and the other has the children in order.
internal type Page<T: Owned, n> {
  internal readonly tile: Tile<T>,
  internal readonly split: u64,
  internal readonly pages: List<Page<T, n>>,
  internal readonly bricks: List<Tile<T>>,
}

Page is Equal

internal inline fn Page.filled<T: Owned + Copy, n>(value: T) -> Page<T, n> {
  Page { tile: Tile<T>.filled(value), split: 0, pages: [], bricks: [] }
}

internal inline fn Page.is_uniform(self) -> Bool { @split == 0 and @tile.is_uniform() }

// Where a slot's child is in its list, or would go.
internal inline fn Page.rank(self, slot: Slot) -> Int { (@split & slots_below(slot)).count_ones() }

internal inline fn Page.get(self, depth: Depth, point: Point<n>) -> read T {
  from self

  var page: read Page<T, n> = self, slot_depth = depth
  while slot_depth > 4 * page_levels<n>() {
    slot = slot_at(point, slot_depth)
    if not has_slot(page.split, slot) { return page.tile.get(slot) }
    page = page.pages[page.rank(slot)]
    slot_depth -= page_levels<n>()
  }

  // This loop is unrolled, so that each height has its own branches for the processor to predict.
  address = address_of(point)
  for height in reverse 2..=4 {
    if depth < height * page_levels<n>() { continue }
    slot = address.slot(height)
    if not has_slot(page.split, slot) { return page.tile.get(slot) }
    page = page.pages[page.rank(slot)]
  }

  if depth == 0 { return page.tile.get(address.slot(0)) }
  slot = address.slot(1)
  if not has_slot(page.split, slot) { return page.tile.get(slot) }
  page.bricks[page.rank(slot)].get(address.slot(0))
}

// A grid may not fill its top page. The slots outside it then have the value of slot 0.
internal fn Page.pad<T: Owned + Copy, n>(edit self, inside: u64, same: fn(T, T) -> Bool) {
  if inside != all_slots { @tile.paint(~inside, copy @tile.first(), same) }
}

// Gives a slot a child, which starts with the slot's value everywhere.
fn Page.open<T: Owned + Copy, n>(edit self, depth: Depth, slot: Slot) {
  if depth == page_levels<n>() {
    insert_child(edit @bricks, @rank(slot), Tile<T>.filled(@tile.get(slot)))
  } else {
    insert_child(edit @pages, @rank(slot), Page<T, n>.filled(@tile.get(slot)))
  }

  @split |= only(slot)
}

// A list of children grows and shrinks by four at a time, since doubling would leave a third of it
// unused. It starts with room for one, which is all that most pages of a sparse grid have.
inline fn insert_child<C>(edit children: List<C>, at: Int, take child: C) {
  children.reserve_exact(if children.is_empty() { 1 } else { 4 - children.size % 4 })
  children.insert(at, child)
}

inline fn remove_child<C>(edit children: List<C>, at: Int) {
  _ = children.remove(at)
  if children.size % 4 == 0 { children.shrink_to_fit() }
}

// Drops a slot's child.
fn Page.close(edit self, depth: Depth, slot: Slot) {
  if depth == page_levels<n>() {
    remove_child(edit @bricks, @rank(slot))
  } else {
    remove_child(edit @pages, @rank(slot))
  }

  @split &= ~only(slot)
}

// Returns false if all of a slot's cells have `value` already. Otherwise it sees that the slot has
// a child to put the value in.
inline fn Page.needs_child<T: Owned + Copy, n>(
  edit self,
  depth: Depth,
  slot: Slot,
  value: T,
  same: fn(T, T) -> Bool,
) -> Bool {
  if has_slot(@split, slot) { return true }
  if same(@tile.get(slot), value) { return false }
  @open(depth, slot)
  true
}

inline fn Page.paint_brick<T: Owned + Copy, n>(
  edit self,
  slot: Slot,
  cells: u64,
  value: T,
  same: fn(T, T) -> Bool,
) {
  edit brick = @bricks[@rank(slot)]
  if brick.try_paint(cells, value, same) { return }
  brick.repaint(cells, value, same)
  if brick.is_uniform() { @close(page_levels<n>(), slot) }
}

// Sets a cell if that changes nothing but its brick. Otherwise it returns false, and `set` has to
// do the job. A loop can't edit its way down a tree, and a call for each page would double the
// time, so each of the usual heights has a function of its own.
internal simd fn Page.try_set<T: Owned + Copy, n>(
  edit self,
  depth: Depth,
  at: Address,
  value: T,
  same: fn(T, T) -> Bool,
) -> Bool {
  if depth == 4 * page_levels<n>() { return @try_set_4(at, value, same) }
  if depth == 3 * page_levels<n>() { return @try_set_3(at, value, same) }
  if depth == 2 * page_levels<n>() { return @try_set_2(at, value, same) }
  depth == page_levels<n>() and @try_set_1(at, value, same)
}

inline fn Page.try_set_4<T: Owned + Copy, n>(
  edit self,
  at: Address,
  value: T,
  same: fn(T, T) -> Bool,
) -> Bool {
  slot = at.slot(4)
  if not has_slot(@split, slot) { return same(@tile.get(slot), value) }
  @pages[@rank(slot)].try_set_3(at, value, same)
}

inline fn Page.try_set_3<T: Owned + Copy, n>(
  edit self,
  at: Address,
  value: T,
  same: fn(T, T) -> Bool,
) -> Bool {
  slot = at.slot(3)
  if not has_slot(@split, slot) { return same(@tile.get(slot), value) }
  @pages[@rank(slot)].try_set_2(at, value, same)
}

inline fn Page.try_set_2<T: Owned + Copy, n>(
  edit self,
  at: Address,
  value: T,
  same: fn(T, T) -> Bool,
) -> Bool {
  slot = at.slot(2)
  if not has_slot(@split, slot) { return same(@tile.get(slot), value) }
  @pages[@rank(slot)].try_set_1(at, value, same)
}

inline fn Page.try_set_1<T: Owned + Copy, n>(
  edit self,
  at: Address,
  value: T,
  same: fn(T, T) -> Bool,
) -> Bool {
  slot = at.slot(1)
  if not has_slot(@split, slot) { return same(@tile.get(slot), value) }
  edit brick = @bricks[@rank(slot)]
  if brick.try_paint(only(at.slot(0)), value, same) { return true }
  brick.repaint(only(at.slot(0)), value, same)
  at.slot(0) != 0 and not brick.is_uniform()
}

// Sets any cell. Returns whether the page's parent has to look at it again, because its first value
// may have changed or it has become uniform.
internal simd fn Page.set<T: Owned + Copy, n>(
  edit self,
  depth: Depth,
  point: Point<n>,
  value: T,
  same: fn(T, T) -> Bool,
) -> Bool {
  slot = slot_at(point, depth)
  var is_first = true
  if depth > 0 {
    if not @needs_child(depth, slot, value, same) { return false }
    if depth == page_levels<n>() {
      @paint_brick(slot, only(slot_at(point, 0)), value, same)
    } else {
      edit child = @pages[@rank(slot)]

      // allow(deep-input): each call goes down at least two of the 40 levels.
      if not child.set(depth - page_levels<n>(), point, value, same) { return false }
      if child.is_uniform() { @close(depth, slot) }
    }

    for axis in 0..n { is_first &= point[axis] & ((1 << depth) - 1) == 0 }
  }

  if is_first { @tile.paint(only(slot), value, same) }
  (is_first and slot == 0) or @is_uniform()
}

// The part of a box that's in one slot of a page, measured from that slot's corner.
inline fn part_in<n>(region: Region<n>, depth: Depth, slot: Slot) -> Region<n> {
  var inside = region
  for axis in 0..n {
    corner = slots.place_of<n>(slot, axis) << depth
    inside.low[axis] = max(region.low[axis] - corner, 0)
    inside.high[axis] = min(region.high[axis] - corner, 1 << depth)
  }

  inside
}

// The slots that have any cell in a box, those that have their first cell in it, and those that
// have every cell in it.
data Reach { touched: u64, begun: u64, covered: u64 }

inline fn reach_of<n>(region: Region<n>, depth: Depth) -> Reach {
  var reach = Reach { touched: all_slots, begun: all_slots, covered: all_slots }
  for axis in 0..n {
    (low, high) = (region.low[axis], region.high[axis])
    (low_up, high_up) = (-(-low >> depth), -(-high >> depth))
    reach.touched &= slots_between<n>(axis, low >> depth, high_up)
    reach.begun &= slots_between<n>(axis, low_up, high_up)
    reach.covered &= slots_between<n>(axis, low_up, high >> depth)
  }

  reach
}

// Gives `value` to the cells of a box, which is within the page and measured from its corner. It
// only goes down into slots that the box's boundary cuts.
internal simd fn Page.fill<T: Owned + Copy, n>(
  edit self,
  depth: Depth,
  region: Region<n>,
  value: T,
  same: fn(T, T) -> Bool,
) {
  reach = reach_of(region, depth)
  each_slot(reach.covered & @split, slot => @close(depth, slot))
  each_slot(reach.touched & ~reach.covered, slot => {
    if not @needs_child(depth, slot, value, same) { return }
    inside = part_in(region, depth, slot)
    if depth == page_levels<n>() {
      @paint_brick(slot, reach_of(inside, 0).covered, value, same)
    } else {
      edit child = @pages[@rank(slot)]

      // allow(deep-input): each call goes down at least two of the 40 levels.
      child.fill(depth - page_levels<n>(), inside, value, same)
      if child.is_uniform() { @close(depth, slot) }
    }
  })

  if reach.begun != 0 { @tile.paint(reach.begun, value, same) }
}

// A column or a row of cells, which goes along `axis` from `start`. That's on the grid's lowest
// face. The line has the first cells of slots whose depth is at most `alignment`.
internal type Line<n> {
  internal readonly axis: Int where 0 <= it < n,
  start: Point<n>,
  brick_start: Slot,
  alignment: Int,
}

// Returns the line that a box is part of, if it's one cell wide along every other axis.
internal inline fn line_of<n>(region: Region<n>) -> Line<n>? {
  var axis = 0, long_axes = 0
  for each_axis in 0..n {
    if region.high[each_axis] - region.low[each_axis] > 1 {
      (axis, long_axes) = (each_axis, long_axes + 1)
    }
  }

  // With one dimension a line covers whole slots, and `fill_line` would visit all of their cells.
  if n == 1 or long_axes > 1 { return none }

  var start = [0; n], bits = 0
  for each_axis in 0..n {
    start[each_axis] = if each_axis == axis { 0 } else { region.low[each_axis] }
    bits |= start[each_axis]
  }

  Line { axis, start, brick_start: slot_at(start, 0), alignment: bits.trailing_zeros() }
}

// Does what `fill` does, for the cells of a line from `low` up to `high`. Those are measured from
// the page's face, and at least one of them is in the page, whose slots aren't single cells.
internal simd fn Page.fill_line<T: Owned + Copy, n>(
  edit self,
  depth: Depth,
  line: Line<n>,
  low: Int,
  high: Int,
  value: T,
  same: fn(T, T) -> Bool,
) {
  (start, axis) = (slot_at(line.start, depth), line.axis)
  (first, end) = (max(low >> depth, 0), min(((high - 1) >> depth) + 1, page_side<n>()))
  touched = line_between<n>(start, axis, first, end)
  if depth == page_levels<n>() {
    whole = line_between<n>(line.brick_start, axis, 0, page_side<n>())
    is_cut = low > 0 or high < page_side<n>() << depth
    each_slot(touched, slot => {
      if not @needs_child(depth, slot, value, same) { return }
      var cells = whole
      if is_cut {
        face = slots.place_of<n>(slot, axis) << depth
        cells = line_between<n>(
          line.brick_start,
          axis,
          max(low - face, 0),
          min(high - face, page_side<n>()),
        )
      }

      @paint_brick(slot, cells, value, same)
    })
  } else {
    each_slot(touched, slot => {
      if not @needs_child(depth, slot, value, same) { return }
      face = slots.place_of<n>(slot, axis) << depth
      edit child = @pages[@rank(slot)]

      // allow(deep-input): each call goes down at least two of the 40 levels.
      child.fill_line(depth - page_levels<n>(), line, low - face, high - face, value, same)
      if child.is_uniform() { @close(depth, slot) }
    })
  }

  if line.alignment >= depth {
    begun = line_between<n>(start, axis, max(-(-low >> depth), 0), end)
    if begun != 0 { @tile.paint(begun, value, same) }
  }
}

// A page that's being made. `left` has the slots whose children are still to be made.
//
// A tile's value for a split slot is only the `same` as the child's first, and a caller's function
// may tell the two apart. The child is then right, and `strays` has the slot and its value.
type Draft<T: Owned, n> {
  tile: Builder<T>,
  left: u64,
  room: Int,
  split: u64 = 0,
  pages: List<Page<T, n>> = [],
  bricks: List<Tile<T>> = [],
  strays: List<(Slot, T)> = [],
}

inline fn Draft.new<T: Owned + Copy, n>(
  depth: Depth,
  first_patch: (u64, T),
  slots: u64,
) -> Draft<T, n> {
  var draft = Draft<T, n> {
    tile: Builder<T>.new(first_patch.0, first_patch.1),
    left: slots,
    room: slots.count_ones(),
  }

  if depth == page_levels<n>() {
    draft.bricks.reserve_exact(draft.room)
  } else {
    draft.pages.reserve_exact(draft.room)
  }

  draft
}

// Returns the slots to make children for next, which are those before the tile's next patch.
inline fn Draft.take_ready(edit self) -> u64 {
  ready = @left & (@tile.left -% 1) & ~@tile.left
  @left ^= ready
  ready
}

inline fn Draft.push_brick<T: Owned + Copy, n>(
  edit self,
  slot: Slot,
  take brick: Tile<T>,
  same: fn(T, T) -> Bool,
) {
  if not same(@tile.get(slot), brick.first()) { @strays.push((slot, brick.first())) }
  if brick.is_uniform() { return }
  @bricks.push(brick)
  @split |= only(slot)
}

// A brick of two values is written straight into the list, which is twice as quick as copying it.
inline fn Draft.push_mapped<T: Owned + Copy, n, S: Owned, E>(
  edit self,
  slot: Slot,
  brick: Tile<S>,
  convert: fn(S) -> T fails E,
  same: fn(T, T) -> Bool,
) fails E {
  (a, b, seconds) = brick.as_pair() else return @push_brick(slot, brick.map(convert, same), same)
  (first, second) = (convert(a), convert(b))
  if not same(@tile.get(slot), first) { @strays.push((slot, first)) }
  if same(first, second) { return }
  @bricks.push(Tile<T>.pair(first, second, seconds))
  @split |= only(slot)
}

inline fn Draft.push_page<T: Owned + Copy, n>(
  edit self,
  slot: Slot,
  take child: Page<T, n>,
  same: fn(T, T) -> Bool,
) {
  if not same(@tile.get(slot), child.tile.first()) { @strays.push((slot, child.tile.first())) }
  if child.is_uniform() { return }
  @pages.push(child)
  @split |= only(slot)
}

inline fn Draft.finish<T: Owned + Copy, n>(take self, same: fn(T, T) -> Bool) -> Page<T, n> {
  var tile = @tile.finish(same)
  for (slot, value) in @strays { tile.repaint(only(slot), value, same) }
  if 2 * @split.count_ones() <= @room {
    @pages.shrink_to_fit()
    @bricks.shrink_to_fit()
  }

  Page { tile, split: @split, pages: take @pages, bricks: take @bricks }
}

// Returns a page of converted values. The tile's patches and the children take turns, so that if
// `convert` fails for several values, the failure is that of the first in Z order.
internal simd fn Page.map<T: Owned, n, U: Owned + Copy, E>(
  self,
  depth: Depth,
  convert: fn(T) -> U fails E,
  same: fn(U, U) -> Bool,
) -> Page<U, n> fails E {
  (first_patch, first) = @tile.patch(0)
  var draft = Draft<U, n>.new(depth, (first_patch, convert(first)), @split)
  loop {
    if depth == page_levels<n>() {
      each_slot(draft.take_ready(), slot => {
        draft.push_mapped(slot, @bricks[@rank(slot)], convert, same)
      })
    } else {
      each_slot(draft.take_ready(), slot => {
        // allow(deep-input): each call goes down at least two of the 40 levels.
        draft.push_page(
          slot,
          @pages[@rank(slot)].map(depth - page_levels<n>(), convert, same),
          same,
        )
      })
    }

    slot = draft.tile.next_slot() else return draft.finish(same)
    (patch, value) = @tile.patch(slot)
    draft.tile.add(patch, convert(value), same)
  }
}

// Walks two pages together, in the order that `map` does. Where only one of them has a child, that
// child is mapped.
internal simd fn Page.combine<T: Owned, n, U: Owned, V: Owned + Copy, E>(
  self,
  other: Page<U, n>,
  depth: Depth,
  merge: fn(T, U) -> V fails E,
  same: fn(V, V) -> Bool,
) -> Page<V, n> fails E {
  var draft =
    Draft<V, n>.new(depth, @tile.merge_patches(other.tile, 0, merge), @split | other.split)
  loop {
    if depth == page_levels<n>() {
      each_slot(draft.take_ready(), slot => {
        @combine_bricks(other, slot, edit draft, merge, same)
      })
    } else {
      each_slot(draft.take_ready(), slot => {
        draft.push_page(
          slot,
          @combine_pages(other, depth - page_levels<n>(), slot, merge, same),
          same,
        )
      })
    }

    slot = draft.tile.next_slot() else return draft.finish(same)
    (patch, value) = @tile.merge_patches(other.tile, slot, merge)
    draft.tile.add(patch, value, same)
  }
}

inline fn Page.combine_bricks<T: Owned, n, U: Owned, V: Owned + Copy, E>(
  self,
  other: Page<U, n>,
  slot: Slot,
  edit draft: Draft<V, n>,
  merge: fn(T, U) -> V fails E,
  same: fn(V, V) -> Bool,
) fails E {
  if not has_slot(other.split, slot) {
    theirs = other.tile.get(slot)
    draft.push_mapped(slot, @bricks[@rank(slot)], ours => merge(ours, theirs), same)
  } else if not has_slot(@split, slot) {
    ours = @tile.get(slot)
    draft.push_mapped(slot, other.bricks[other.rank(slot)], theirs => merge(ours, theirs), same)
  } else {
    draft.push_brick(
      slot,
      @bricks[@rank(slot)].combine(other.bricks[other.rank(slot)], merge, same),
      same,
    )
  }
}

inline fn Page.combine_pages<T: Owned, n, U: Owned, V: Owned + Copy, E>(
  self,
  other: Page<U, n>,
  depth: Depth,
  slot: Slot,
  merge: fn(T, U) -> V fails E,
  same: fn(V, V) -> Bool,
) -> Page<V, n> fails E {
  if not has_slot(other.split, slot) {
    theirs = other.tile.get(slot)
    @pages[@rank(slot)].map(depth, ours => merge(ours, theirs), same)
  } else if not has_slot(@split, slot) {
    ours = @tile.get(slot)
    other.pages[other.rank(slot)].map(depth, theirs => merge(ours, theirs), same)
  } else {
    // allow(deep-input): each call goes down at least two of the 40 levels.
    @pages[@rank(slot)].combine(other.pages[other.rank(slot)], depth, merge, same)
  }
}

// Whether two pages have the same blocks, with the same values.
internal fn Page.equals(self, other: Page<T, n>, same: fn(T, T) -> Bool) -> Bool {
  @split == other.split
    and has_same_blocks<T, n>(@tile, other.tile, @split, same)
    and (every at in 0..@bricks.size {
      has_same_blocks<T, n>(@bricks[at], other.bricks[at], 0, same)
    })
    and every at in 0..@pages.size { @pages[at].equals(other.pages[at], same) }
}

fn has_same_blocks<T: Owned, n>(
  a: Tile<T>,
  b: Tile<T>,
  split: u64,
  same: fn(T, T) -> Bool,
) -> Bool {
  block_starts<n>(a.changes(), split) == block_starts<n>(b.changes(), split) and a.equals(b, same)
}

// Calls `visit` for each block that has a cell in a box, which is within the page and measured from
// its corner.
internal simd fn Page.each_block<T: Owned, n, E>(
  self,
  corner: Point<n>,
  depth: Depth,
  region: Region<n>,
  visit: fn(Cube<n>, T) fails E,
) fails E {
  reach = reach_of(region, depth)
  starts = block_starts<n>(@tile.changes(), @split)
  each_slot(slots.runs_touching<n>(starts, reach.touched), slot => {
    start = slots.corner_of(corner, depth, slot)
    if not has_slot(@split, slot) {
      visit(Cube.around(start, depth + slots.run_levels<n>(starts, slot)), @tile.get(slot))
    } else if depth == page_levels<n>() {
      brick = @bricks[@rank(slot)]
      cell_starts = block_starts<n>(brick.changes(), 0)
      wanted = if has_slot(reach.covered, slot) {
        cell_starts
      } else {
        slots.runs_touching<n>(cell_starts, reach_of(part_in(region, depth, slot), 0).touched)
      }

      brick.each_value(wanted, (cell, value) => {
        visit(
          Cube.around(slots.corner_of(start, 0, cell), slots.run_levels<n>(cell_starts, cell)),
          value,
        )
      })
    } else {
      // allow(deep-input): each call goes down at least two of the 40 levels.
      @pages[@rank(slot)].each_block(
        start,
        depth - page_levels<n>(),
        part_in(region, depth, slot),
        visit,
      )
    }
  })
}

// Counts the blocks that begin in some of the page's slots.
internal fn Page.block_count(self, within: u64 = all_slots) -> Int {
  (block_starts<n>(@tile.changes(), @split) & ~@split & within).count_ones()
    + @bricks.sum(brick => block_starts<n>(brick.changes(), 0).count_ones())
    + @pages.sum(child => child.block_count())
}

// Only claims call the rest.

// Each split slot has a child of the right kind, and no cell is split.
internal fn Page.fits(self, depth: Int) -> Bool {
  children = @split.count_ones()
  @tile.is_in_order()
    and (depth > 0 or children == 0)
    and (@bricks.size, @pages.size)
      == (if depth == page_levels<n>() { (children, 0) } else { (0, children) })
    and @bricks.all(brick => brick.is_in_order())
    and @pages.all(child => child.fits(depth - page_levels<n>()))
}

// The page isn't uniform, and is in the one form that its cells allow.
internal fn Page.is_collapsed(self, same: fn(T, T) -> Bool) -> Bool {
  var begin_alike = true
  each_slot(@split, slot => {
    first = if @pages.is_empty() {
      @bricks[@rank(slot)].first()
    } else {
      @pages[@rank(slot)].tile.first()
    }

    begin_alike &= same(@tile.get(slot), first)
  })

  begin_alike
    and not @is_uniform()
    and @tile.is_canonical(same)
    and @bricks.all(brick => not brick.is_uniform() and brick.is_canonical(same))
    and @pages.all(child => child.is_collapsed(same))
}

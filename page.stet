// The tree as it's stored: in pages of 64 slots, each of which stands for several levels of nodes.
// The same cells always make the same pages.
//
// A page doesn't store where it is. Each walk passes down `depth`, the depth of the page's slots.

import ./geometry { Depth, Point, Region }
import ./slots { block_starts, page_levels, page_side, slot_at, slots_between }
import ./tile { Slot, Tile, all_slots, each_slot, has_slot, only, slots_below }

// `tile` has the value of each slot's first cell. The slots in `split` have other values too, and
// each has a child. A child whose slots are single cells needs only a tile, and is called a brick.
// So one of the two lists is empty, and the other has the children in order.
internal type Page<T: Owned, n> {
  internal readonly tile: Tile<T>,
  internal readonly split: u64,
  internal readonly pages: List<Page<T, n>>,
  internal readonly bricks: List<Tile<T>>,
}

internal inline fn Page.filled<T: Owned + Copy, n>(value: T) -> Page<T, n> {
  Page { tile: Tile<T>.filled(value), split: 0, pages: [], bricks: [] }
}

internal inline fn Page.is_uniform(self) -> Bool { @split == 0 and @tile.is_uniform() }

// Where a slot's child is in its list, or would go.
internal inline fn Page.rank(self, slot: Slot) -> Int { (@split & slots_below(slot)).count_ones() }

internal inline fn Page.get(self, depth: Depth, point: Point<n>) -> read T {
  from self

  var page: read Page<T, n> = self, slot_depth = depth
  loop {
    slot = slot_at(point, slot_depth)
    if not has_slot(page.split, slot) { return page.tile.get(slot) }
    if slot_depth == page_levels<n>() { return page.bricks[page.rank(slot)].get(slot_at(point, 0)) }
    page = page.pages[page.rank(slot)]
    slot_depth -= page_levels<n>()
  }
}

// Gives a slot a child, which starts with the slot's value everywhere.
fn Page.open<T: Owned + Copy, n>(edit self, depth: Depth, slot: Slot) {
  if depth == page_levels<n>() {
    @bricks.insert(@rank(slot), Tile<T>.filled(@tile.get(slot)))
  } else {
    @pages.insert(@rank(slot), Page<T, n>.filled(@tile.get(slot)))
  }

  @split |= only(slot)
}

// Drops a slot's child.
fn Page.close(edit self, depth: Depth, slot: Slot) {
  if depth == page_levels<n>() {
    @bricks.remove_range(@rank(slot), @rank(slot) + 1)
  } else {
    @pages.remove_range(@rank(slot), @rank(slot) + 1)
  }

  @split &= ~only(slot)
}

// The part of a box that's in one slot of a page, measured from that slot's corner.
inline fn part_in<n>(region: Region<n>, depth: Depth, slot: Slot) -> Region<n> {
  var inside = region
  for axis in 0..n {
    corner = slots.coordinate_of(slot, axis, n) << depth
    inside.low[axis] = max(region.low[axis] - corner, 0)
    inside.high[axis] = min(region.high[axis] - corner, 1 << depth)
  }

  inside
}

// The slots that have any cell in a box, those that have their first cell in it, and those that
// have every cell in it.
data Reach { touched: u64, begun: u64, covered: u64 }

inline fn reach_of<n>(region: Region<n>, depth: Depth) -> Reach {
  var reach = Reach { touched: all_slots, begun: all_slots, covered: all_slots }
  for axis in 0..n {
    (low, high) = (region.low[axis], region.high[axis])
    (low_up, high_up) = (-(-low >> depth), -(-high >> depth))
    reach.touched &= slots_between<n>(axis, low >> depth, high_up)
    reach.begun &= slots_between<n>(axis, low_up, high_up)
    reach.covered &= slots_between<n>(axis, low_up, high >> depth)
  }

  reach
}

// Gives `value` to the cells of a box, which is within the page and measured from its corner. It
// only goes down into slots that the box's boundary cuts.
internal fn Page.fill<T: Owned + Copy, n>(
  edit self,
  depth: Depth,
  region: Region<n>,
  value: T,
  same: fn(T, T) -> Bool,
) {
  reach = reach_of(region, depth)
  each_slot(reach.covered & @split, slot => @close(depth, slot))
  each_slot(reach.touched & ~reach.covered, slot => {
    if not has_slot(@split, slot) {
      if same(@tile.get(slot), value) { return }
      @open(depth, slot)
    }

    inside = part_in(region, depth, slot)
    if depth == page_levels<n>() {
      edit brick = @bricks[@rank(slot)]
      brick.paint(reach_of(inside, 0).covered, value, same)
      if brick.is_uniform() { @close(depth, slot) }
    } else {
      edit child = @pages[@rank(slot)]

      // allow(deep-input): each call goes down at least two of the 40 levels.
      child.fill(depth - page_levels<n>(), inside, value, same)
      if child.is_uniform() { @close(depth, slot) }
    }
  })

  if reach.begun != 0 { @tile.paint(reach.begun, value, same) }
}

// Counts the blocks in the page and below it.
internal fn Page.block_count(self) -> Int {
  (block_starts<n>(@tile.changes(), @split) & ~@split).count_ones()
    + @bricks.sum(brick => block_starts<n>(brick.changes(), 0).count_ones())
    + @pages.sum(child => child.block_count())
}

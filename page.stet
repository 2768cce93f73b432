// The tree as it's stored: in pages of 64 slots, each of which stands for several levels of nodes.
// The same cells always make the same pages.
//
// A page doesn't store where it is. Each walk passes down `depth`, the depth of the page's slots.

part page_edits
part page_results
part page_updates
part page_visits
part proofs/children
part proofs/boxes
part proofs/edits
part proofs/lines
part proofs/set
part proofs/changes, proofs/updates
part proofs/drafts, proofs/page_unique, proofs/blocks, proofs/visits

import ./equality { is_equivalence, is_exact }
import ./geometry { Cube, Depth, Point, Region }
import ./slots {
  Address, Slot, address_of, all_slots, block_starts, clean_levels, face_of, first_in, has_slot,
  lie_alike, lie_together, line_between, moved_to, offset_in, only, page_levels, page_side,
  place_in, slot_at, slot_of, slots_below, slots_between, slots_in,
}
import ./tile { Builder, Tile, is_updated }

// `tile` has the value of each slot's first cell. The slots in `split` have other values too, and
// each has a child. A child whose slots are single cells needs only a tile, and is called a brick.
// So one of the two lists is empty, and the other has the children in order.
//
// If `same` is loose, the slots of one of the tile's groups may begin with different values. The
// group then has the value that its first slot begins with, so it too depends only on the cells.
internal type Page<T: Owned, n> {
  internal readonly tile: Tile<T>,
  internal readonly split: u64,
  internal readonly pages: List<Page<T, n>>,
  internal readonly bricks: List<Tile<T>>,
}

Page is Equal

internal inline fn Page.filled<T: Owned + Copy, n>(value: T) -> Page<T, n> {
  claim identical(result, page_of<T, n>(Tile<T>.filled(value)))

  Page { tile: Tile<T>.filled(value), split: 0, pages: [], bricks: [] }
}

internal inline fn Page.is_uniform(self) -> Bool { @split == 0 and @tile.is_uniform() }

// Where a slot's child is in its list, or would go.
internal inline fn Page.rank(self, slot: Slot) -> Int {
  claim result == rank_in(@split, slot)

  (@split & slots_below(slot)).count_ones()
}

internal inline fn Page.get(self, depth: Depth, point: Point<n>) -> read T {
  from self

  proved require @fits(depth)

  claim identical(result, @cell(depth, point))

  var page: read Page<T, n> = self, slot_depth = depth
  while slot_depth > 4 * page_levels<n>() {
    invariant min(depth, 4 * page_levels<n>()) <= slot_depth <= depth and page.fits(slot_depth)
    invariant identical(page.cell(slot_depth, point), @cell(depth, point))
    decreases slot_depth

    proof step_down(page, slot_depth, point)
    slot = slot_at(point, slot_depth)
    if not has_slot(page.split, slot) { return page.tile.get(slot) }
    page = page.pages[page.rank(slot)]
    slot_depth -= page_levels<n>()
  }

  // This loop is unrolled, so that each height has its own branches for the processor to predict.
  address = address_of(point)
  for height in reverse 2..5 {
    spec reached = min(depth, (height - 1) * page_levels<n>())

    invariant page.fits(reached) and identical(page.cell(reached, point), @cell(depth, point))

    if depth < height * page_levels<n>() { continue }
    proof step_down(page, height * page_levels<n>(), point)
    slot = address.slot(height)
    if not has_slot(page.split, slot) { return page.tile.get(slot) }
    page = page.pages[page.rank(slot)]
  }

  proof step_down(page, min(depth, page_levels<n>()), point)
  if depth == 0 { return page.tile.get(address.slot(0)) }
  slot = address.slot(1)
  if not has_slot(page.split, slot) { return page.tile.get(slot) }
  page.bricks[page.rank(slot)].get(address.slot(0))
}

// The part of a box that's in one slot of a page, measured from that slot's corner.
inline fn part_in<n>(region: Region<n>, depth: Depth, slot: Slot) -> Region<n> {
  proved require is_within(region, depth + page_levels<n>()), reaches(region, slot, depth)

  claim is_part(result, region, slot, depth) and is_within(result, depth)

  var inside = region
  for axis in 0..n {
    corner = slots.place_of<n>(slot, axis) << depth
    prove corner == face_of<n>(slot, axis, depth)
    inside.low[axis] = max(region.low[axis] - corner, 0)
    inside.high[axis] = min(region.high[axis] - corner, 1 << depth)
  }

  inside
}

// The slots that have any cell in a box, those that have their first cell in it, and those that
// have every cell in it.
data Reach { touched: u64, begun: u64, covered: u64 }

inline fn reach_of<n>(region: Region<n>, depth: Depth) -> Reach {
  proved require is_within(region, depth + page_levels<n>())

  claim every slot in 0..64 {
    has_slot(result.touched, slot) == reaches(region, slot, depth)
  }

  claim every slot in 0..64 { has_slot(result.begun, slot) == begins(region, slot, depth) }
  claim every slot in 0..64 {
    has_slot(result.covered, slot) == encloses(region, slot, depth)
  }

  var reach = Reach { touched: all_slots, begun: all_slots, covered: all_slots }
  for axis in 0..n {
    invariant reach.is_right_before(axis, region, depth)

    (low, high) = (region.low[axis], region.high[axis])
    proof rounding_finds_places(axis, region, depth)
    (low_up, high_up) = (-(-low >> depth), -(-high >> depth))
    reach.touched &= slots_between<n>(axis, low >> depth, high_up)
    reach.begun &= slots_between<n>(axis, low_up, high_up)
    reach.covered &= slots_between<n>(axis, low_up, high >> depth)
  }

  reach
}

// Whether two pages have the same blocks, with the same values.
internal fn Page.equals(self, other: Page<T, n>, depth: Depth, same: fn(T, T) -> Bool) -> Bool {
  spec are_sound = @is_sound(depth, same) and other.is_sound(depth, same)

  proved require @fits(depth), other.fits(depth)
  decreases depth

  claim if are_sound { result == @has_same_cells(other, depth, same) }

  proof if are_sound { cells_compare_by_children(self, other, depth, same) }
  if @split != other.split or not has_same_blocks<T, n>(@tile, other.tile, @split, same) {
    return false
  }

  proof children_fit(self, depth)
  proof children_fit(other, depth)
  for at, brick in @bricks {
    invariant if are_sound {
      every done in 0..at { has_same_values(@bricks[done], other.bricks[done], same) }
    }

    if not has_same_blocks<T, n>(brick, other.bricks[at], 0, same) { return false }
  }

  for at, child in @pages {
    invariant if are_sound {
      every done in 0..at {
        @pages[done].has_same_cells(other.pages[done], depth - page_levels<n>(), same)
      }
    }

    // allow(deep-input): each call goes down at least two of the 40 levels.
    if not child.equals(other.pages[at], depth - page_levels<n>(), same) { return false }
  }

  true
}

fn has_same_blocks<T: Owned, n>(
  a: Tile<T>,
  b: Tile<T>,
  split: u64,
  same: fn(T, T) -> Bool,
) -> Bool {
  claim if is_sound_tile(a, same) and is_sound_tile(b, same) {
    result == has_same_values(a, b, same)
  }

  proof same_values_make_same_breaks(a, b, same)
  block_starts<n>(a.breaks(), split) == block_starts<n>(b.breaks(), split) and a.equals(b, same)
}

// Counts the blocks that begin in some of the page's slots.
internal fn Page.block_count(self, within: u64 = all_slots) -> Int {
  (block_starts<n>(@tile.breaks(), @split) & ~@split & within).count_ones()
    + @bricks.sum(brick => block_starts<n>(brick.breaks(), 0).count_ones())
    + @pages.sum(child => child.block_count())
}

// The claims are written in terms of these definitions.

// A split slot's child. A brick counts as a page that has no split slots.
internal spec fn Page.child(self, slot: Slot) -> Page<T, n>? {
  opaque

  claim result is none or has_slot(@split, slot)

  if not has_slot(@split, slot) { return none }
  if @bricks.get(rank_in(@split, slot)) is some(brick) { return page_of<T, n>(brick) }
  @pages.get(rank_in(@split, slot))
}

internal spec fn page_of<T: Owned, n>(brick: Tile<T>) -> Page<T, n> {
  Page { tile: brick, split: 0, pages: [], bricks: [] }
}

// The value that a page gives to a cell. Only the cell's offset in the page matters. This and a few
// other definitions test n, since `Crossings.next` has them checked for sizes that no grid has.
internal spec fn Page.cell(self, depth: Depth, point: Point<n>) -> T {
  decreases depth

  slot = slot_of(point, depth)
  if n <= 3 and depth >= page_levels<n>() and @child(slot) is some(child) {
    child.cell(depth - page_levels<n>(), point)
  } else {
    @tile.at(slot)
  }
}

// There's a child of the right kind for each split slot, and no cell is split.
internal spec fn Page.has_children(self, depth: Depth) -> Bool {
  children = rank_in(@split, 64)
  n <= 3
    and depth % page_levels<n>() == 0
    and (depth > 0 or @split == 0)
    and @bricks.size == (if depth == page_levels<n>() { children } else { 0 })
    and @pages.size == (if depth == page_levels<n>() { 0 } else { children })
}

// The shape that a page has, whichever test it was made with.
internal spec fn Page.fits(self, depth: Depth) -> Bool {
  decreases depth

  @has_children(depth) and @tile.is_in_order() and every slot in 0..64 {
    if @child(slot) is some(child) {
      depth >= page_levels<n>() and child.fits(depth - page_levels<n>())
    }
  }
}

// A page that fits is in the one form that its cells allow. No child is uniform, and each begins
// with its slot's value.
internal spec fn Page.is_canonical(self, depth: Depth, same: fn(T, T) -> Bool) -> Bool {
  decreases depth

  @tile.is_canonical(same) and every slot in 0..64 {
    if @child(slot) is some(child) {
      depth >= page_levels<n>()
        and not child.is_uniform()
        and child.is_canonical(depth - page_levels<n>(), same)
        and same(@tile.at(slot), child.tile.at(0))
    }
  }
}

internal spec fn Page.is_sound(self, depth: Depth, same: fn(T, T) -> Bool) -> Bool {
  @fits(depth) and @is_canonical(depth, same)
}

// Only some slots may have children.
internal spec fn Page.is_split_within(self, allowed: u64) -> Bool {
  every slot in 0..64 { has_slot(allowed, slot) or @child(slot) is none }
}

internal spec fn Page.has_same_cells(
  self,
  other: Page<T, n>,
  depth: Depth,
  same: fn(T, T) -> Bool,
) -> Bool {
  opaque

  every point: Point<n> { same(@cell(depth, point), other.cell(depth, point)) }
}

// The depth of the block that has a cell.
internal spec fn Page.block_depth(self, depth: Depth, point: Point<n>) -> Int {
  decreases depth

  claim 0 <= result < depth + max(page_levels<n>(), 1)

  slot = slot_of(point, depth)
  if n <= 3 and depth >= page_levels<n>() and @child(slot) is some(child) {
    child.block_depth(depth - page_levels<n>(), point)
  } else {
    depth + clean_levels<n>(@tile.breaks(), @split, slot)
  }
}

// The top of a stored tree.

part proofs/root, proofs/root_unique, proofs/root_blocks

import ./equality { is_equivalence, is_exact }
import ./geometry { Cube, Depth, Point, Region }
import ./page { Page, Tally, Watch, begins, has_offset, is_within, reaches }
import ./slots {
  Slot, address_of, face_of, has_slot, lie_alike, offset_in, page_levels, slot_of, top_slot_depth,
  top_slots,
}
import ./tile { is_updated }

// A uniform grid has no pages. Otherwise this has the depth of the top page's slots, and that page.
// The grid may not fill it, and is then padded: the slots outside it have the value of slot 0.
internal type Root<T: Owned, n> = whole(T) | paged(Depth, Page<T, n>)

fn root_of<T: Owned + Copy, n>(
  depth: Depth,
  take top: Page<T, n>,
  same: fn(T, T) -> Bool,
) -> Root<T, n> {
  spec top_depth = top_slot_depth<n>(depth)

  proved require top_fits(top, depth), top.is_canonical(top_depth, same)

  claim result.fits(depth) and result.is_collapsed(depth, same)
  claim every point: Point<n> {
    if is_in_grid(point, depth) { same(result.cell(point), (old top).cell(top_depth, point)) }
  }

  var root = Root<T, n>.paged(top_slot_depth<n>(depth), top)
  root.settle(depth, none, same)
  root
}

// Gives the tree its one form, by padding its top page, and dropping that if it's uniform. `edited`
// is the box that has just been edited, or none if the page is new.
inline fn Root.settle<T: Owned + Copy, n>(
  edit self,
  depth: Depth,
  edited: Region<n>?,
  same: fn(T, T) -> Bool,
) {
  proved require @fits(depth), if edited is some(region) { is_within(region, depth) }

  claim @fits(depth)
  claim if old self is :paged(_, top) and is_ready_to_settle(top, depth, edited, same) {
    @is_collapsed(depth, same) and @has_same_cells(old self, depth, same)
  }

  :paged(_, top) = edit self else return
  spec before = top
  if edited is some(region) {
    top.pad_after(top_slot_depth<n>(depth), region, top_slots<n>(depth), same)
  } else {
    top.pad(top_slots<n>(depth), same)
  }

  proof if top.is_padding_of(before, top_slots<n>(depth), same) {
    padding_keeps_cells(before, top, depth, same)
  }

  proof uniform_tops_are_whole(top, depth)
  if top.is_uniform() { self = :whole(copy top.tile.first()) }
}

internal inline fn Root.get(self, point: Point<n>) -> read T {
  from self

  proved require if self is :paged(depth, top) { top.fits(depth) }

  claim identical(result, @cell(point))

  match self {
    :whole(value) => value
    :paged(depth, top) => top.get(depth, point)
  }
}

// Gives `value` to the cells of a box that's in the grid, and isn't empty.
internal fn Root.fill<T: Owned + Copy, n>(
  edit self,
  depth: Depth,
  region: Region<n>,
  value: T,
  same: fn(T, T) -> Bool,
) {
  proved require @fits(depth), is_within(region, depth)

  claim @fits(depth)
  claim if (old self).is_collapsed(depth, same) { @is_filled(old self, depth, region, value, same) }

  if self is :whole(current) {
    if region.covers(Cube<n>.root(depth).region()) {
      self = :whole(value)
      return
    }

    if same(current, value) { return }
    proof flat_tops_have_one_value<T, n>(current, depth, same)
    self = :paged(top_slot_depth<n>(depth), Page<T, n>.filled(current))
  }

  :paged(_, top) = edit self else return
  spec before = top
  top_depth = top_slot_depth<n>(depth)
  proof top_pages_hold_grid<n>(depth)
  if top_depth > 0 and page.line_of(region) is some(line) {
    proof lines_are_their_boxes(line, region, depth)
    top.fill_line(top_depth, line, region.low[line.axis], region.high[line.axis], value, same)
  } else {
    top.fill(top_depth, region, value, same)
  }

  proof filling_top_fills_grid(before, top, depth, region, value, same)
  @settle(depth, region, same)
}

// Gives `value` to a cell that's in the grid.
internal inline fn Root.set<T: Owned + Copy, n>(
  edit self,
  depth: Depth,
  point: Point<n>,
  value: T,
  same: fn(T, T) -> Bool,
) {
  proved require @fits(depth), is_in_grid(point, depth)

  claim @fits(depth)
  claim if (old self).is_collapsed(depth, same) { @is_set(old self, depth, point, value, same) }

  if edit self is :paged(top_depth, top) {
    spec before = top
    is_done = top.try_set(top_depth, address_of(point), value, same)
    proof trying_keeps_top(before, top, depth, point, value, is_done, same)
    if is_done { return }
  }

  @set_slowly(depth, point, value, same)
}

fn Root.set_slowly<T: Owned + Copy, n>(
  edit self,
  depth: Depth,
  point: Point<n>,
  value: T,
  same: fn(T, T) -> Bool,
) {
  proved require @fits(depth), is_in_grid(point, depth)

  claim @fits(depth)
  claim if (old self).is_collapsed_but(depth, point, same) {
    @is_set(old self, depth, point, value, same)
  }

  region = Cube.around(point, 0).region()
  proof cells_are_their_boxes(point, depth)
  if edit self is :paged(top_depth, top) {
    spec before = top
    _ = top.set(top_depth, point, value, same)
    proof filling_top_fills_grid(before, top, depth, region, value, same)
    @settle(depth, region, same)
  } else {
    @fill(depth, region, value, same)
  }
}

// Converts the cells of a box that's in the grid, and isn't empty.
internal fn Root.update<T: Owned + Copy, n, E>(
  edit self,
  depth: Depth,
  region: Region<n>,
  convert: fn(T) -> T fails E,
  same: fn(T, T) -> Bool,
) fails E {
  proved require @fits(depth), is_within(region, depth)

  claim @fits(depth)
  claim succeeds == every point: Point<n> {
    if region.has(point) { convert((old self).cell(point)) succeeds }
  }

  claim if fails { identical(self, old self) }
  claim if succeeds and (old self).is_collapsed(depth, same) {
    @is_collapsed(depth, same) and every point: Point<n> {
      if is_in_grid(point, depth) {
        is_updated(@cell(point), (old self).cell(point), region.has(point), convert, same)
      }
    }
  }

  match edit self {
    :whole(value) => @fill(depth, region, convert(value), same)
    :paged(top_depth, top) => {
      spec before = top
      changes = top.plan_changes(top_depth, region, convert, same)
      top.make_changes(top_depth, changes, same)
      proof updating_top_updates_grid(before, top, changes, depth, region, convert, same)
      @settle(depth, region, same)
    }
  }
}

internal fn Root.map<T: Owned, n, U: Owned + Copy, E>(
  self,
  depth: Depth,
  convert: fn(T) -> U fails E,
  same: fn(U, U) -> Bool,
) -> Root<U, n> fails E {
  proved require @fits(depth)

  claim if succeeds { result.fits(depth) and result.is_collapsed(depth, same) }
  claim if succeeds {
    every point: Point<n> {
      if is_in_grid(point, depth) { same(result.cell(point), convert(@cell(point))) }
    }
  }

  match self {
    :whole(value) => :whole(convert(value))
    :paged(top_depth, top) => {
      proof tops_are_split_in_grid(top, depth)
      root_of(depth, top.map(top_depth, convert, same), same)
    }
  }
}

internal fn Root.combine<T: Owned, n, U: Owned, V: Owned + Copy, E>(
  self,
  other: Root<U, n>,
  depth: Depth,
  merge: fn(T, U) -> V fails E,
  same: fn(V, V) -> Bool,
) -> Root<V, n> fails E {
  proved require @fits(depth), other.fits(depth)

  claim if succeeds { result.fits(depth) and result.is_collapsed(depth, same) }
  claim if succeeds {
    every point: Point<n> {
      if is_in_grid(point, depth) {
        same(result.cell(point), merge(@cell(point), other.cell(point)))
      }
    }
  }

  match self {
    :whole(ours) => other.map(depth, theirs => merge(ours, theirs), same)
    :paged(top_depth, top) => match other {
      :whole(theirs) => @map(depth, ours => merge(ours, theirs), same)
      :paged(_, other_top) => {
        proof tops_are_split_in_grid(top, depth)
        proof tops_are_split_in_grid(other_top, depth)
        root_of(depth, top.combine(other_top, top_depth, merge, same), same)
      }
    }
  }
}

internal fn Root.equals(self, other: Root<T, n>, depth: Depth, same: fn(T, T) -> Bool) -> Bool {
  proved require @fits(depth), other.fits(depth)

  claim if @is_collapsed(depth, same) and other.is_collapsed(depth, same) {
    result == @has_same_cells(other, depth, same)
  } by {
    cells_compare_by_tops(self, other, depth, same)
  }

  match self {
    :whole(ours) => other is :whole(theirs) and same(ours, theirs)
    :paged(top_depth, top) =>
      other is :paged(_, other_top) and top.equals(other_top, top_depth, same)
  }
}

// Visits the blocks that have a cell in a box. The claims hold whichever `cell` is watched.
internal inline fn Root.each_block<T: Owned, n, E>(
  self,
  depth: Depth,
  region: Region<n>,
  cell: ProofOnly<Point<n>>,
  edit tally: ProofOnly<Tally>,
  visit: fn(Cube<n>, T) fails E,
) fails E {
  proved require @fits(depth)

  // Each visit has a cell of the box, and gives any such cell its block and its value.
  claim if @is_divided(depth) { tally.has_erred == old tally.has_erred }

  // Each of the grid's cells that's in the box is in just one visit.
  claim if @is_divided(depth) and succeeds and is_in_grid(cell, depth) and region.has(cell) {
    tally.count == old tally.count + 1
  }

  grid = Cube<n>.root(depth)
  inside = region.intersection(grid.region())
  if inside.is_empty() { return }
  watch: ProofOnly<Watch<T, n>> =
    proof_only(Watch { region: inside, cell, block: @block_at(depth, cell), value: @cell(cell) })
  proof watches_begin(self, depth, watch)
  match self {
    :whole(value) => page.visit_block(grid, value, watch, edit tally, visit)
    :paged(top_depth, top) => top.each_block([0; n], top_depth, inside, watch, edit tally, visit)
  }
}

internal fn Root.node_count(self, depth: Depth) -> Int {
  :paged(_, top) = self else return 1

  // Each split turns one block into 2^n.
  blocks = top.block_count(top_slots<n>(depth))
  blocks + (blocks - 1) / ((1 << n) - 1)
}

// The claims are written in terms of these definitions.

internal spec fn Root.cell(self, point: Point<n>) -> T {
  match self {
    :whole(value) => value
    :paged(depth, top) => top.cell(depth, point)
  }
}

// The shape that a tree has, whichever test it was made with.
internal spec fn Root.fits(self, depth: Depth) -> Bool {
  :paged(top_depth, top) = self else return true
  top_depth == top_slot_depth<n>(depth) and top_fits(top, depth)
}

// No slot that's outside the grid has a child.
spec fn top_fits<T: Owned, n>(top: Page<T, n>, depth: Depth) -> Bool {
  top.fits(top_slot_depth<n>(depth)) and every slot in 0..64 {
    has_slot(top_slots<n>(depth), slot) or top.child(slot) is none
  }
}

// A tree that fits is in the one form that its cells allow.
internal spec fn Root.is_collapsed(self, depth: Depth, same: fn(T, T) -> Bool) -> Bool {
  :paged(_, top) = self else return true
  not top.is_uniform() and is_canonical_top(top, depth, same)
}

// No page is just one block, and no block is larger than the grid. That's so of a collapsed tree,
// whichever test it was made with.
internal spec fn Root.is_divided(self, depth: Depth) -> Bool {
  :paged(top_depth, top) = self else return true
  top.is_divided(top_depth) and every cell: Point<n> {
    if is_in_grid(cell, depth) { top.block_depth(top_depth, cell) <= depth }
  }
}

// The same as `is_collapsed`, by the test that tells all values apart.
internal spec fn Root.is_collapsed_exactly(self, depth: Depth) -> Bool {
  opaque

  @is_collapsed(depth, are_identical<T>)
}

spec fn are_identical<T: Owned>(a: T, b: T) -> Bool { identical(a, b) }

spec fn is_canonical_top<T: Owned, n>(
  top: Page<T, n>,
  depth: Depth,
  same: fn(T, T) -> Bool,
) -> Bool {
  top.is_canonical(top_slot_depth<n>(depth), same) and is_padded(top, depth, same)
}

// The slots that are outside the grid have the value of slot 0.
spec fn is_padded<T: Owned, n>(top: Page<T, n>, depth: Depth, same: fn(T, T) -> Bool) -> Bool {
  every slot in 0..64 {
    has_slot(top_slots<n>(depth), slot) or same(top.tile.at(slot), top.tile.at(0))
  }
}

// A top page that only has to be settled. An edit leaves it padded, unless its box has the grid's
// first cell.
spec fn is_ready_to_settle<T: Owned, n>(
  top: Page<T, n>,
  depth: Depth,
  edited: Region<n>?,
  same: fn(T, T) -> Bool,
) -> Bool {
  top_depth = top_slot_depth<n>(depth)
  top.is_canonical(top_depth, same)
    and if edited is some(region) { begins(region, 0, top_depth) or is_padded(top, depth, same) }
}

internal spec fn is_in_grid<n>(point: Point<n>, depth: Depth) -> Bool {
  every axis in 0..n { 0 <= point[axis] < 1 << depth }
}

// The tree is collapsed, and has `value` in a box's cells and what `before` had in the others.
internal spec fn Root.is_filled(
  self,
  before: Root<T, n>,
  depth: Depth,
  region: Region<n>,
  value: T,
  same: fn(T, T) -> Bool,
) -> Bool {
  @is_collapsed(depth, same) and every point: Point<n> {
    if is_in_grid(point, depth) {
      same(@cell(point), if region.has(point) { value } else { before.cell(point) })
    }
  }
}

// The same, for one cell.
internal spec fn Root.is_set(
  self,
  before: Root<T, n>,
  depth: Depth,
  point: Point<n>,
  value: T,
  same: fn(T, T) -> Bool,
) -> Bool {
  @is_collapsed(depth, same) and every other: Point<n> {
    if is_in_grid(other, depth) {
      same(@cell(other), if other == point { value } else { before.cell(other) })
    }
  }
}

internal spec fn Root.has_same_cells(
  self,
  other: Root<T, n>,
  depth: Depth,
  same: fn(T, T) -> Bool,
) -> Bool {
  every point: Point<n> {
    if is_in_grid(point, depth) { same(@cell(point), other.cell(point)) }
  }
}

// The block that has a cell of the grid.
internal spec fn Root.block_at(self, depth: Depth, cell: Point<n>) -> Cube<n> {
  Cube.around(cell, @block_depth(depth, cell))
}

internal spec fn Root.block_depth(self, depth: Depth, cell: Point<n>) -> Depth {
  if self is :paged(top_depth, top) { min(top.block_depth(top_depth, cell), depth) } else { depth }
}

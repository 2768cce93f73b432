// The top of a stored tree.

import ./geometry { Cube, Depth, Point, Region }
import ./page { Page }
import ./slots { address_of, top_slot_depth, top_slots }
import ./tile { has_slot }

// A uniform grid has no pages. Otherwise this has the depth of the top page's slots, and that page.
internal type Root<T: Owned, n> = whole(T) | paged(Depth, Page<T, n>)

fn root_of<T: Owned + Copy, n>(
  depth: Depth,
  take top: Page<T, n>,
  same: fn(T, T) -> Bool,
) -> Root<T, n> {
  top.pad(top_slots<n>(depth), same)
  if top.is_uniform() { :whole(top.tile.first()) } else { :paged(top_slot_depth<n>(depth), top) }
}

internal inline fn Root.get(self, point: Point<n>) -> read T {
  from self

  proved require if self is :paged(depth, top) { top.fits(depth) }

  claim identical(result, @cell(point))

  match self {
    :whole(value) => value
    :paged(depth, top) => top.get(depth, point)
  }
}

// Gives `value` to the cells of a box that's in the grid, and isn't empty.
internal fn Root.fill<T: Owned + Copy, n>(
  edit self,
  depth: Depth,
  region: Region<n>,
  value: T,
  same: fn(T, T) -> Bool,
) {
  if self is :whole(current) {
    if region.covers(Cube<n>.root(depth).region()) {
      self = :whole(value)
      return
    }

    if same(current, value) { return }
    self = :paged(top_slot_depth<n>(depth), Page<T, n>.filled(current))
  }

  :paged(top_depth, top) = edit self else return
  if top_depth > 0 and page.line_of(region) is some(line) {
    top.fill_line(top_depth, line, region.low[line.axis], region.high[line.axis], value, same)
  } else {
    top.fill(top_depth, region, value, same)
  }

  if region.low == [0; n] { top.pad(top_slots<n>(depth), same) }
  if top.is_uniform() { self = :whole(copy top.tile.first()) }
}

// Gives `value` to a cell that's in the grid.
internal inline fn Root.set<T: Owned + Copy, n>(
  edit self,
  depth: Depth,
  point: Point<n>,
  value: T,
  same: fn(T, T) -> Bool,
) {
  if edit self is :paged(top_depth, top)
      and top.try_set(top_depth, address_of(point), value, same) {
    return
  }

  @set_slowly(depth, point, value, same)
}

fn Root.set_slowly<T: Owned + Copy, n>(
  edit self,
  depth: Depth,
  point: Point<n>,
  value: T,
  same: fn(T, T) -> Bool,
) {
  if edit self is :paged(top_depth, top) {
    if not top.set(top_depth, point, value, same) { return }
    top.pad(top_slots<n>(depth), same)
    if top.is_uniform() { self = :whole(copy top.tile.first()) }
  } else {
    @fill(depth, Cube.around(point, 0).region(), value, same)
  }
}

internal fn Root.map<T: Owned, n, U: Owned + Copy, E>(
  self,
  depth: Depth,
  convert: fn(T) -> U fails E,
  same: fn(U, U) -> Bool,
) -> Root<U, n> fails E {
  match self {
    :whole(value) => :whole(convert(value))
    :paged(top_depth, top) => root_of(depth, top.map(top_depth, convert, same), same)
  }
}

internal fn Root.combine<T: Owned, n, U: Owned, V: Owned + Copy, E>(
  self,
  other: Root<U, n>,
  depth: Depth,
  merge: fn(T, U) -> V fails E,
  same: fn(V, V) -> Bool,
) -> Root<V, n> fails E {
  match self {
    :whole(ours) => other.map(depth, theirs => merge(ours, theirs), same)
    :paged(top_depth, top) => match other {
      :whole(theirs) => @map(depth, ours => merge(ours, theirs), same)
      :paged(_, other_top) => root_of(depth, top.combine(other_top, top_depth, merge, same), same)
    }
  }
}

internal fn Root.equals(self, other: Root<T, n>, same: fn(T, T) -> Bool) -> Bool {
  match self {
    :whole(ours) => other is :whole(theirs) and same(ours, theirs)
    :paged(_, top) => other is :paged(_, other_top) and top.equals(other_top, same)
  }
}

internal fn Root.node_count(self, depth: Depth) -> Int {
  :paged(_, top) = self else return 1

  // Each split turns one block into 2^n.
  blocks = top.block_count(top_slots<n>(depth))
  blocks + (blocks - 1) / ((1 << n) - 1)
}

// The claims are written in terms of these definitions.

internal spec fn Root.cell(self, point: Point<n>) -> T {
  match self {
    :whole(value) => value
    :paged(depth, top) => top.cell(depth, point)
  }
}

// The shape that a tree has, whichever test it was made with.
internal spec fn Root.fits(self, depth: Depth) -> Bool {
  :paged(top_depth, top) = self else return true
  top_depth == top_slot_depth<n>(depth) and top.fits(top_depth) and every slot in 0..64 {
    if has_slot(top.split, slot) { has_slot(top_slots<n>(depth), slot) }
  }
}

// A tree that fits is in the one form that its cells allow.
internal spec fn Root.is_collapsed(self, depth: Depth, same: fn(T, T) -> Bool) -> Bool {
  :paged(top_depth, top) = self else return true
  not top.is_uniform() and top.is_canonical(top_depth, same) and every slot in 0..64 {
    has_slot(top_slots<n>(depth), slot) or same(top.tile.at(slot), top.tile.at(0))
  }
}

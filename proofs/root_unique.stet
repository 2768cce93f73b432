// Why a grid's cells leave only one choice of collapsed tree.

part of root

// The grid's cell that stands for any cell of its top page. The padding repeats the first.
spec fn stand_in<n>(point: Point<n>, depth: Depth) -> Point<n> {
  top_depth = top_slot_depth<n>(depth)
  if has_slot(top_slots<n>(depth), slot_of(point, top_depth)) {
    slots.moved_to(point, slot_of(point, top_depth), top_depth)
  } else {
    [0; n]
  }
}

proof fn grids_decide_their_tops<T: Owned, n>(
  top: Page<T, n>,
  depth: Depth,
  point: Point<n>,
  same: fn(T, T) -> Bool,
) {
  require is_equivalence(same)
  require top_fits(top, depth), is_canonical_top(top, depth, same)

  spec top_depth = top_slot_depth<n>(depth)

  claim is_in_grid(stand_in(point, depth), depth)
  claim same(top.cell(top_depth, point), top.cell(top_depth, stand_in(point, depth)))

  slot = slot_of(point, top_depth)
  if has_slot(top_slots<n>(depth), slot) {
    moved = slots.moved_to(point, slot, top_depth)
    slots.moved_cells_are_in_their_slot(point, slot, top_depth)
    top_slots_are_in_grid<n>(depth, slot)
    slots.cells_lie_alike_by_slots(point, moved, top_depth)
    page.only_offsets_matter(top, top_depth, point, moved)
  } else {
    slots.origin_is_first<n>(top_depth)
    page.tiles_have_first_cells(top, top_depth, [0; n], same)
  }
}

proof fn paged_grids_have_two_values<T: Owned, n>(
  top: Page<T, n>,
  depth: Depth,
  value: T,
  same: fn(T, T) -> Bool,
) {
  require is_equivalence(same)
  require top_fits(top, depth), is_canonical_top(top, depth, same)
  require every point: Point<n> {
    if is_in_grid(point, depth) { same(top.cell(top_slot_depth<n>(depth), point), value) }
  }

  claim top.is_uniform()

  top_depth = top_slot_depth<n>(depth)
  prove every point: Point<n> { same(top.cell(top_depth, point), value) } by {
    grids_decide_their_tops(top, depth, point, same)
  }

  unfold top.has_only(top_depth, value, same)
  page.pages_of_one_value_are_uniform(top, top_depth, value, same)
}

spec fn have_same_tops<T: Owned, n>(a: Root<T, n>, b: Root<T, n>, same: fn(T, T) -> Bool) -> Bool {
  match a {
    :whole(ours) => b is :whole(theirs) and same(ours, theirs)
    :paged(top_depth, ours) =>
      b is :paged(_, theirs) and ours.has_same_cells(theirs, top_depth, same)
  }
}

proof fn cells_compare_by_tops<T: Owned, n>(
  a: Root<T, n>,
  b: Root<T, n>,
  depth: Depth,
  same: fn(T, T) -> Bool,
) {
  require is_equivalence(same)
  require a.fits(depth), a.is_collapsed(depth, same), b.fits(depth), b.is_collapsed(depth, same)

  claim a.has_same_cells(b, depth, same) == have_same_tops(a, b, same)

  prove is_in_grid([0; n], depth)

  if a.has_same_cells(b, depth, same) {
    prove same(a.cell([0; n]), b.cell([0; n]))
    if a is :paged(_, top) and b is :whole(value) {
      paged_grids_have_two_values(top, depth, value, same)
    }

    if a is :whole(value) and b is :paged(_, top) {
      paged_grids_have_two_values(top, depth, value, same)
    }

    if a is :paged(top_depth, ours) and b is :paged(_, theirs) {
      prove every point: Point<n> {
        same(ours.cell(top_depth, point), theirs.cell(top_depth, point))
      } by {
        grids_decide_their_tops(ours, depth, point, same)
        grids_decide_their_tops(theirs, depth, point, same)
      }
    }
  }

  if a is :paged(top_depth, ours) and b is :paged(_, theirs) {
    unfold ours.has_same_cells(theirs, top_depth, same)
  }
}

internal proof fn same_cells_make_identical_roots<T: Owned, n>(
  a: Root<T, n>,
  b: Root<T, n>,
  depth: Depth,
  same: fn(T, T) -> Bool,
) {
  require a.fits(depth), a.is_collapsed(depth, same), b.fits(depth), b.is_collapsed(depth, same)
  require is_exact(same), a.has_same_cells(b, depth, same)

  claim identical(a, b)

  cells_compare_by_tops(a, b, depth, same)
  if a is :paged(top_depth, ours) and b is :paged(_, theirs) {
    page.same_cells_make_identical_pages(ours, theirs, top_depth, same)
  }
}

internal proof fn exact_tests_collapse_alike<T: Owned, n>(
  tree: Root<T, n>,
  depth: Depth,
  same: fn(T, T) -> Bool,
) {
  require is_exact(same)

  claim tree.is_collapsed(depth, same) == tree.is_collapsed_exactly(depth)

  unfold tree.is_collapsed_exactly(depth)
  if tree is :paged(_, top) {
    page.exact_tests_give_one_form(top, top_slot_depth<n>(depth), same, are_identical<T>)
  }
}

// Visits the blocks that have a cell in a box.
//
// A claim can't name the calls of `visit`. So each goes through `visit_block`, which keeps a tally
// that only proofs see.

part of page

// A box whose blocks are visited, and any one cell, with that cell's block and value.
internal data Watch<T: Owned, n> { region: Region<n>, cell: Point<n>, block: Cube<n>, value: T }

// If the watched cell is in the box, `count` is the number of visits to cubes that have it. A visit
// errs if it gives that cell the wrong block or value, or if its cube has no cell in the box.
internal spec data Tally { count: Int, has_erred: Bool }

internal inline fn visit_block<T: Owned, n, E>(
  cube: Cube<n>,
  value: T,
  watch: ProofOnly<Watch<T, n>>,
  edit tally: ProofOnly<Tally>,
  visit: fn(Cube<n>, T) fails E,
) fails E {
  tally = proof_only(
    Tally {
      count: tally.count + Int(watch.is_in_cube(cube)),
      has_erred: tally.has_erred or not watch.allows(cube, value),
    }
  )

  visit(cube, value)
}

// Calls `visit` for each block that has a cell in a box, which is within the page and measured from
// its corner.
internal simd fn Page.each_block<T: Owned, n, E>(
  self,
  corner: Point<n>,
  depth: Depth,
  region: Region<n>,
  watch: ProofOnly<Watch<T, n>>,
  edit tally: ProofOnly<Tally>,
  visit: fn(Cube<n>, T) fails E,
) fails E {
  spec is_on = watch.is_on(self, corner, depth, region)

  proved require @fits(depth), is_within(region, depth + page_levels<n>())
  decreases depth

  claim if is_on { tally.has_erred == old tally.has_erred }
  claim if is_on and succeeds {
    tally.count == old tally.count + Int(watch.is_in_page(corner, depth))
  }

  reach = reach_of(region, depth)
  starts = block_starts<n>(@tile.breaks(), @split)
  firsts = slots.runs_touching<n>(starts, reach.touched)
  proof if is_on {
    tours_begin(watch, self, corner, depth, region, reach.touched, firsts)
  }

  for slot in slots_in(firsts) {
    invariant if is_on {
      watch.has_counted(old tally, tally, self, corner, depth, _rest.at())
    }

    decreases 64 - _rest.at()

    start = slots.corner_of(corner, depth, slot)
    if not has_slot(@split, slot) {
      cube = cube_of_run(start, depth, slots.run_levels<n>(starts, slot))
      proof if is_on {
        runs_are_visited(watch, self, corner, depth, region, reach.touched, firsts, slot, cube)
      }

      visit_block(cube, @tile.get(slot), watch, edit tally, visit)
      continue
    }

    proof find_child(self, depth, slot)
    proof slots.split_firsts_are_wanted<n>(firsts, @tile.breaks(), @split, reach.touched, slot)
    inside = part_in(region, depth, slot)
    proof if is_on {
      children_are_toured(watch, self, corner, depth, region, reach.touched, firsts, slot, inside)
    }

    if depth == page_levels<n>() {
      touched = if has_slot(reach.covered, slot) { all_slots } else { reach_of(inside, 0).touched }
      proof if is_on { enclosed_bricks_are_reached(inside, region, slot) }
      each_block_of_brick(
        @bricks[@rank(slot)],
        start,
        proof_only(inside),
        touched,
        watch,
        edit tally,
        visit,
      )
    } else {
      // allow(deep-input): each call goes down at least two of the 40 levels.
      @pages[@rank(slot)].each_block(
        start,
        depth - page_levels<n>(),
        inside,
        watch,
        edit tally,
        visit,
      )
    }
  }
}

// A top page can be larger than the largest cube, but a block of a collapsed grid can't.
internal inline fn cube_of_run<n>(start: Point<n>, depth: Depth, levels: Int) -> Cube<n> {
  Cube.around(start, depth + levels)
}

// `touched` has the brick's cells that are in the box. Most bricks have two values, and those are
// quicker to read.
inline fn each_block_of_brick<T: Owned, n, E>(
  brick: Tile<T>,
  corner: Point<n>,
  region: ProofOnly<Region<n>>,
  touched: u64,
  watch: ProofOnly<Watch<T, n>>,
  edit tally: ProofOnly<Tally>,
  visit: fn(Cube<n>, T) fails E,
) fails E {
  spec page = page_of<T, n>(brick)
  spec is_on = watch.is_on(page, corner, 0, region) and is_reach(touched, region, 0)

  proved require brick.is_in_order()

  claim if is_on { tally.has_erred == old tally.has_erred }
  claim if is_on and succeeds {
    tally.count == old tally.count + Int(watch.is_in_page(corner, 0))
  }

  starts = block_starts<n>(brick.breaks(), 0)
  firsts = slots.runs_touching<n>(starts, touched)
  proof if is_on { tours_begin(watch, page, corner, 0, region, touched, firsts) }
  if brick.as_pair() is some((first, second, seconds)) {
    for cell in slots_in(firsts) {
      invariant if is_on {
        watch.has_counted(old tally, tally, page, corner, 0, _rest.at())
      }

      decreases 64 - _rest.at()

      cube = Cube.around(slots.corner_of(corner, 0, cell), slots.run_levels<n>(starts, cell))
      proof if is_on {
        runs_are_visited(watch, page, corner, 0, region, touched, firsts, cell, cube)
      }

      value = if has_slot(seconds, cell) { second } else { first }
      prove identical(value, brick.at(cell))
      visit_block(cube, value, watch, edit tally, visit)
    }
  } else {
    for cell in slots_in(firsts) {
      invariant if is_on {
        watch.has_counted(old tally, tally, page, corner, 0, _rest.at())
      }

      decreases 64 - _rest.at()

      cube = Cube.around(slots.corner_of(corner, 0, cell), slots.run_levels<n>(starts, cell))
      proof if is_on {
        runs_are_visited(watch, page, corner, 0, region, touched, firsts, cell, cube)
      }

      visit_block(cube, brick.get(cell), watch, edit tally, visit)
    }
  }
}

// The claims are written in terms of these definitions.

spec fn Watch.is_in_cube(self, cube: Cube<n>) -> Bool { @region.has(@cell) and cube.has(@cell) }

spec fn Watch.allows(self, cube: Cube<n>, value: T) -> Bool {
  cube.region().overlaps(@region)
    and if @is_in_cube(cube) { cube == @block and identical(value, @value) }
}

internal spec fn Watch.is_in_page(self, corner: Point<n>, depth: Depth) -> Bool {
  @region.has(@cell) and lie_together(@cell, corner, depth + page_levels<n>())
}

// The page is at `corner`, and `region` is the part of the watched box that's in it. If it has the
// watched cell, it gives that the watched block and value.
internal spec fn Watch.is_on(
  self,
  page: Page<T, n>,
  corner: Point<n>,
  depth: Depth,
  region: Region<n>,
) -> Bool {
  opaque

  page.fits(depth)
    and page.is_divided(depth)
    and is_cut_from(region, @region, corner, depth + page_levels<n>())
    and if @is_in_page(corner, depth) {
      @block.depth == page.block_depth(depth, @cell)
        and @block == Cube.around(@cell, @block.depth)
        and identical(@value, page.cell(depth, @cell))
    }
}

// No page is just one block, since its parent would have that.
internal spec fn Page.is_divided(self, depth: Depth) -> Bool {
  decreases depth

  slots.is_divided<n>(@tile.breaks(), @split) and every slot in 0..64 {
    if @child(slot) is some(child) {
      depth >= page_levels<n>() and child.is_divided(depth - page_levels<n>())
    }
  }
}

// `part` is what a box has in the node at `corner`, measured from there. It isn't empty.
internal spec fn is_cut_from<n>(
  part: Region<n>,
  box: Region<n>,
  corner: Point<n>,
  depth: Int,
) -> Bool {
  require 0 <= depth < 48

  is_within(box, geometry.max_depth)
    and is_within(part, depth)
    and slots.is_corner(corner, depth)
    and every axis in 0..n {
      part.low[axis] == max(box.low[axis] - corner[axis], 0)
        and part.high[axis] == min(box.high[axis] - corner[axis], 1 << depth)
    }
}

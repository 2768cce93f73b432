// Which of a page's slots, and which cells, are in one node of the tree.

part of slots

// Two cells are in the same cube of some depth.
internal spec fn lie_together<n>(a: Point<n>, b: Point<n>, depth: Int) -> Bool {
  opaque

  require 0 <= depth < 48

  every axis in 0..n { a[axis] >> depth == b[axis] >> depth }
}

// Two slots are in the same node of that many levels.
internal spec fn share_node<n>(a: Slot, b: Slot, levels: Int) -> Bool {
  require 0 <= levels <= page_levels<n>()

  a >> (n * levels) == b >> (n * levels)
}

// No slot of the node around `slot` is split, or differs from the one before it in that node.
internal spec fn is_clean<n>(breaks: u64, split: u64, slot: Slot, levels: Int) -> Bool {
  opaque

  require 0 <= levels <= page_levels<n>()

  every other in 0..64 {
    if share_node<n>(other, slot, levels) {
      not has_slot(split, other)
        and (other % (1 << (n * levels)) == 0 or not has_slot(breaks, other))
    }
  }
}

// The levels of the largest clean node around a slot, short of the whole page.
internal spec fn clean_levels<n>(breaks: u64, split: u64, slot: Slot) -> Int {
  opaque

  claim 0 <= result < max(page_levels<n>(), 1)
  claim result == 0 or is_clean<n>(breaks, split, slot, result)
  claim result >= page_levels<n>() - 1 or not is_clean<n>(breaks, split, slot, result + 1)

  var levels = 0
  for level in 1..page_levels<n>() {
    if is_clean<n>(breaks, split, slot, level) { levels = level }
  }

  levels
}

proof fn mask_finds_clean_node<n>(breaks: u64, split: u64, slot: Slot, level: Int) {
  require 1 <= level <= page_levels<n>()

  spec inside = (breaks & ~node_starts<n>(level)) | split
  spec first = slot & -(1 << (n * level))

  claim is_clean<n>(breaks, split, slot, level) == ((inside >> first) & first_node<n>(level) == 0)

  prove every other in 0..64 {
    has_slot(node_starts<n>(level), other) == (other % (1 << (n * level)) == 0)
  } by {
    cases level
  }

  prove every other in 0..64 {
    has_slot(inside, other)
      == (has_slot(split, other)
        or (has_slot(breaks, other) and not has_slot(node_starts<n>(level), other)))
  }

  shifts_find_nodes<n>(inside, slot, level)
  unfold is_clean<n>(breaks, split, slot, level)
}

proof fn shifts_find_nodes<n>(mask: u64, slot: Slot, level: Int) {
  require 1 <= level <= page_levels<n>()

  claim ((mask >> (slot & -(1 << (n * level)))) & first_node<n>(level) == 0)
    == every other in 0..64 {
      not (share_node<n>(other, slot, level) and has_slot(mask, other))
    } by bits
}

proof fn parts_of_clean_nodes_are_clean<n>(breaks: u64, split: u64, slot: Slot, level: Int) {
  require 1 <= level < page_levels<n>()

  claim if is_clean<n>(breaks, split, slot, level + 1) {
    is_clean<n>(breaks, split, slot, level)
  } by {
    unfold is_clean<n>(breaks, split, slot, level + 1)
    unfold is_clean<n>(breaks, split, slot, level)
    cases level
  }
}

proof fn masks_find_clean_nodes<n>(breaks: u64, split: u64, slot: Slot) {
  claim every level in 1..page_levels<n>() {
    inside = (breaks & ~node_starts<n>(level)) | split
    ((inside >> (slot & -(1 << (n * level)))) & first_node<n>(level) == 0)
      == (level <= clean_levels<n>(breaks, split, slot))
  }

  prove every level in 1..page_levels<n>() {
    is_clean<n>(breaks, split, slot, level) or not is_clean<n>(breaks, split, slot, level + 1)
  } by {
    parts_of_clean_nodes_are_clean<n>(breaks, split, slot, level)
  }

  prove every level in 1..page_levels<n>() {
    is_clean<n>(breaks, split, slot, level) == (level <= clean_levels<n>(breaks, split, slot))
  } by {
    cases level, clean_levels<n>(breaks, split, slot)
  }

  prove every level in 1..page_levels<n>() {
    inside = (breaks & ~node_starts<n>(level)) | split
    is_clean<n>(breaks, split, slot, level)
      == ((inside >> (slot & -(1 << (n * level)))) & first_node<n>(level) == 0)
  } by {
    mask_finds_clean_node<n>(breaks, split, slot, level)
  }
}

// All the slots of a clean node have that node as their largest.
internal proof fn clean_nodes_are_shared<n>(breaks: u64, split: u64, slot: Slot, other: Slot) {
  spec levels = clean_levels<n>(breaks, split, slot)

  require share_node<n>(other, slot, levels)

  claim clean_levels<n>(breaks, split, other) == levels

  prove every level in levels..page_levels<n>() {
    is_clean<n>(breaks, split, other, level) == is_clean<n>(breaks, split, slot, level)
  } by {
    prove share_node<n>(other, slot, level) by { cases level, levels }
    unfold is_clean<n>(breaks, split, other, level)
    unfold is_clean<n>(breaks, split, slot, level)
  }

  unfold clean_levels<n>(breaks, split, other)
  unfold clean_levels<n>(breaks, split, slot)
  cases levels
}

proof fn nodes_go_by_places<n>(a: Slot, b: Slot, levels: Int) {
  require 0 <= levels <= page_levels<n>()

  claim share_node<n>(a, b, levels) == every axis in 0..n {
    place_in<n>(a, axis) >> levels == place_in<n>(b, axis) >> levels
  }

  prove share_node<n>(a, b, levels)
      == every axis in 0..n { ((a ^ b) & axis_bits<n>(axis)) >> (n * levels) == 0 } by {
    cases levels
  }

  prove every axis in 0..n {
    (place_in<n>(a, axis) >> levels == place_in<n>(b, axis) >> levels)
      == (((a ^ b) & axis_bits<n>(axis)) >> (n * levels) == 0)
  } by {
    high_places_go_by_bits<n>(a, b, axis, levels)
  }
}

proof fn high_places_go_by_bits<n>(a: Slot, b: Slot, axis: Int, levels: Int) {
  require 0 <= axis < n, 0 <= levels <= page_levels<n>()

  claim (place_in<n>(a, axis) >> levels == place_in<n>(b, axis) >> levels)
    == (((a ^ b) & axis_bits<n>(axis)) >> (n * levels) == 0) by bits
}

proof fn coordinates_go_by_places<n>(
  a: Point<n>,
  b: Point<n>,
  axis: Int,
  depth: Depth,
  levels: Int,
) {
  require 0 <= axis < n, 0 <= levels <= page_levels<n>()

  claim (a[axis] >> (depth + levels) == b[axis] >> (depth + levels))
    == (a[axis] >> (depth + page_levels<n>()) == b[axis] >> (depth + page_levels<n>())
      and place_at<n>(a[axis], depth) >> levels == place_at<n>(b[axis], depth) >> levels)

  shifts_add_up<n>(a[axis], depth, levels)
  shifts_add_up<n>(b[axis], depth, levels)
  cases levels
}

proof fn shifts_add_up<n>(coordinate: Int, depth: Depth, levels: Int) {
  require Int.min_value() <= coordinate <= Int.max_value(), 0 <= levels <= page_levels<n>()

  spec place = place_at<n>(coordinate, depth)

  claim coordinate >> (depth + levels)
    == ((coordinate >> (depth + page_levels<n>())) << (page_levels<n>() - levels))
      + (place >> levels) by bits
  claim 0 <= place >> levels < 1 << (page_levels<n>() - levels) by { cases levels }
}

// Two cells are in one node of a page if they're in that page, and their slots are in that node.
internal proof fn cells_lie_together_by_slots<n>(
  a: Point<n>,
  b: Point<n>,
  depth: Depth,
  levels: Int,
) {
  require 0 <= levels <= page_levels<n>()

  claim lie_together(a, b, depth + levels)
    == (lie_together(a, b, depth + page_levels<n>())
      and share_node<n>(slot_of(a, depth), slot_of(b, depth), levels))

  slots_go_by_places(a, depth)
  slots_go_by_places(b, depth)
  nodes_go_by_places<n>(slot_of(a, depth), slot_of(b, depth), levels)
  prove every axis in 0..n {
    (a[axis] >> (depth + levels) == b[axis] >> (depth + levels))
      == (a[axis] >> (depth + page_levels<n>()) == b[axis] >> (depth + page_levels<n>())
        and place_at<n>(a[axis], depth) >> levels == place_at<n>(b[axis], depth) >> levels)
  } by {
    coordinates_go_by_places(a, b, axis, depth, levels)
  }

  unfold lie_together(a, b, depth + levels)
  unfold lie_together(a, b, depth + page_levels<n>())
}

internal proof fn cubes_are_in_larger_cubes<n>(a: Point<n>, b: Point<n>, depth: Int, larger: Int) {
  require 0 <= depth <= larger < 48, lie_together(a, b, depth)

  claim lie_together(a, b, larger)

  unfold lie_together(a, b, depth)
  prove every axis in 0..n { a[axis] >> larger == b[axis] >> larger } by {
    shifts_follow_each_other(a[axis], depth, larger)
    shifts_follow_each_other(b[axis], depth, larger)
  }

  unfold lie_together(a, b, larger)
}

proof fn shifts_follow_each_other(coordinate: Int, depth: Int, larger: Int) {
  require Int.min_value() <= coordinate <= Int.max_value(), 0 <= depth <= larger < 48

  claim coordinate >> larger == (coordinate >> depth) >> (larger - depth) by bits
}

// The cube around a cell has the cells that lie together with it.
internal proof fn cubes_are_around_cells<n>(cell: Point<n>, depth: Depth) {
  require every axis in 0..n { 0 <= cell[axis] < 1 << geometry.max_depth }

  spec cube = geometry.Cube.around(cell, depth)

  claim cube.depth == depth and cube.has(cell)
  claim every point: Point<n> { cube.has(point) == lie_together(point, cell, depth) } by {
    prove every axis in 0..n {
      (cube.corner[axis] <= point[axis] < cube.corner[axis] + (1 << depth))
        == (point[axis] >> depth == cell[axis] >> depth)
    } by {
      masks_find_corners(cell[axis], point[axis], depth)
    }

    unfold lie_together(point, cell, depth)
  }

  prove every axis in 0..n {
    cube.corner[axis] <= cell[axis] < cube.corner[axis] + (1 << depth)
  } by {
    masks_find_corners(cell[axis], cell[axis], depth)
  }
}

internal proof fn masks_find_corners(coordinate: Int, other: Int, depth: Depth) {
  require 0 <= coordinate < 1 << geometry.max_depth, Int.min_value() <= other <= Int.max_value()

  spec corner = coordinate & ((1 << geometry.max_depth) - (1 << depth))

  claim (corner <= other < corner + (1 << depth)) == (other >> depth == coordinate >> depth) by bits
  claim corner >> depth == coordinate >> depth by bits
}

internal proof fn neighbors_share_corners(a: Int, b: Int, depth: Depth) {
  require 0 <= a < 1 << geometry.max_depth,
    0 <= b < 1 << geometry.max_depth,
    a >> depth == b >> depth

  spec mask = (1 << geometry.max_depth) - (1 << depth)

  claim a & mask == b & mask by bits
}

// The cell that lies as `point` does, but in the cube of some depth around `cell`.
internal spec fn moved_beside<n>(point: Point<n>, cell: Point<n>, depth: Int) -> Point<n> {
  opaque

  require 0 <= depth < 48

  claim lie_together(result, cell, depth) and lie_alike(result, point, depth) by {
    prove every axis in 0..n {
      result[axis] >> depth == cell[axis] >> depth
        and offset_in(result[axis], depth) == offset_in(point[axis], depth)
    } by {
      splicing_keeps_both(cell[axis], point[axis], depth)
    }

    unfold lie_together(result, cell, depth)
  }

  var moved = point
  for axis in 0..n { moved[axis] = spliced(cell[axis], point[axis], depth) }
  moved
}

// The high bits of one number, and the low bits of another.
fn spliced(high: Int, low: Int, depth: Int) -> Int {
  require 0 <= depth < 48

  high ^ ((high ^ low) & ((1 << depth) - 1))
}

proof fn splicing_keeps_both(high: Int, low: Int, depth: Int) {
  require Int.min_value() <= high <= Int.max_value(),
    Int.min_value() <= low <= Int.max_value(),
    0 <= depth < 48

  claim spliced(high, low, depth) >> depth == high >> depth by bits
  claim offset_in(spliced(high, low, depth), depth) == offset_in(low, depth) by bits
}

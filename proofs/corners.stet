// Where a page's slots are in the grid, given the page's corner.

part of slots

// The cell is the first of a node of some depth.
internal spec fn is_corner<n>(cell: Point<n>, depth: Int) -> Bool {
  require 0 <= depth < 48

  every axis in 0..n {
    0 <= cell[axis] < 1 << 48 and offset_in(cell[axis], depth) == 0
  }
}

proof fn coordinates_begin_at_corners(corner: Int, depth: Int, coordinate: Int) {
  require 0 <= depth < 48, 0 <= corner < 1 << 48, offset_in(corner, depth) == 0
  require Int.min_value() <= coordinate <= Int.max_value()

  spec is_inside = corner <= coordinate < corner + (1 << depth)

  claim is_inside == (coordinate >> depth == corner >> depth) by bits
  claim not is_inside or offset_in(coordinate, depth) == coordinate - corner by bits
}

internal proof fn nodes_begin_at_corners<n>(corner: Point<n>, depth: Int, point: Point<n>) {
  require 0 <= depth < 48, is_corner(corner, depth)

  claim lie_together(point, corner, depth)
    == every axis in 0..n { corner[axis] <= point[axis] < corner[axis] + (1 << depth) }
  claim if lie_together(point, corner, depth) {
    every axis in 0..n { offset_in(point[axis], depth) == point[axis] - corner[axis] }
  }

  prove every axis in 0..n {
    is_inside = corner[axis] <= point[axis] < corner[axis] + (1 << depth)
    is_inside == (point[axis] >> depth == corner[axis] >> depth)
      and (not is_inside or offset_in(point[axis], depth) == point[axis] - corner[axis])
  } by {
    coordinates_begin_at_corners(corner[axis], depth, point[axis])
  }

  unfold lie_together(point, corner, depth)
}

proof fn places_follow_corners<n>(corner: Int, depth: Depth, place: Int) {
  require 0 <= corner < 1 << 48, offset_in(corner, depth + page_levels<n>()) == 0
  require 0 <= place < page_side<n>()

  spec start = corner | (place << depth)

  claim start == corner + (place << depth) and start < 1 << 48 by bits
  claim offset_in(start, depth) == 0 and place_at<n>(start, depth) == place by bits
}

internal proof fn slots_have_corners<n>(corner: Point<n>, depth: Depth, slot: Slot) {
  require is_corner(corner, depth + page_levels<n>())

  spec start = corner_of(corner, depth, slot)

  claim every axis in 0..n { start[axis] == corner[axis] + face_of<n>(slot, axis, depth) }
  claim is_corner(start, depth) and slot_of(start, depth) == slot
  claim lie_together(start, corner, depth + page_levels<n>())

  prove every axis in 0..n {
    start[axis] == corner[axis] + face_of<n>(slot, axis, depth)
      and start[axis] < 1 << 48
      and offset_in(start[axis], depth) == 0
      and place_at<n>(start[axis], depth) == place_in<n>(slot, axis)
  } by {
    unfold face_of<n>(slot, axis, depth)
    places_follow_corners<n>(corner[axis], depth, place_in<n>(slot, axis))
  }

  slots_go_by_places(start, depth)
  places_decide_slot<n>(slot_of(start, depth), slot)
  nodes_begin_at_corners(corner, depth + page_levels<n>(), start)
}

// A cell is in a node around a slot if it's in the page, and its own slot is in that node.
internal proof fn cells_go_by_slots<n>(
  corner: Point<n>,
  depth: Depth,
  slot: Slot,
  levels: Int,
  cell: Point<n>,
) {
  require is_corner(corner, depth + page_levels<n>()), 0 <= levels <= page_levels<n>()

  spec start = corner_of(corner, depth, slot)

  claim lie_together(cell, start, depth + levels)
    == (lie_together(cell, corner, depth + page_levels<n>())
      and share_node<n>(slot_of(cell, depth), slot, levels))

  slots_have_corners(corner, depth, slot)
  cells_lie_together_by_slots(cell, start, depth, levels)
  unfold lie_together(start, corner, depth + page_levels<n>())
  unfold lie_together(cell, corner, depth + page_levels<n>())
  unfold lie_together(cell, start, depth + page_levels<n>())
}

internal proof fn neighbors_share_cubes<n>(a: Point<n>, b: Point<n>, depth: Depth) {
  require lie_together(a, b, depth),
    every axis in 0..n {
      0 <= a[axis] < 1 << geometry.max_depth and 0 <= b[axis] < 1 << geometry.max_depth
    }

  claim geometry.Cube.around(a, depth) == geometry.Cube.around(b, depth)

  unfold lie_together(a, b, depth)
  prove every axis in 0..n {
    geometry.Cube.around(a, depth).corner[axis] == geometry.Cube.around(b, depth).corner[axis]
  } by {
    neighbors_share_corners(a[axis], b[axis], depth)
  }
}

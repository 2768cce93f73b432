// How a box lies among a page's slots. Boxes are measured from the page's corner.

part of page

// The box isn't empty, and is within a cube of some depth.
internal spec fn is_within<n>(region: Region<n>, depth: Int) -> Bool {
  require 0 <= depth < 48

  every axis in 0..n { 0 <= region.low[axis] < region.high[axis] <= 1 << depth }
}

// The box has a cell, if it's measured from the corner of the cube of some depth around that cell.
internal spec fn has_offset<n>(region: Region<n>, point: Point<n>, depth: Int) -> Bool {
  opaque

  require 0 <= depth < 48

  every axis in 0..n {
    region.low[axis] <= offset_in(point[axis], depth) < region.high[axis]
  }
}

// The box has some of a slot's cells.
internal spec fn reaches<n>(region: Region<n>, slot: Slot, depth: Depth) -> Bool {
  opaque

  every axis in 0..n { reaches_on(axis, region, slot, depth) }
}

// The box has a slot's first cell.
internal spec fn begins<n>(region: Region<n>, slot: Slot, depth: Depth) -> Bool {
  opaque

  every axis in 0..n { begins_on(axis, region, slot, depth) }
}

// The box has all of a slot's cells.
spec fn encloses<n>(region: Region<n>, slot: Slot, depth: Depth) -> Bool {
  opaque

  every axis in 0..n { encloses_on(axis, region, slot, depth) }
}

spec fn reaches_on<n>(axis: Int, region: Region<n>, slot: Slot, depth: Depth) -> Bool {
  require 0 <= axis < n

  face = face_of<n>(slot, axis, depth)
  region.low[axis] < face + (1 << depth) and face < region.high[axis]
}

spec fn begins_on<n>(axis: Int, region: Region<n>, slot: Slot, depth: Depth) -> Bool {
  require 0 <= axis < n

  region.low[axis] <= face_of<n>(slot, axis, depth) < region.high[axis]
}

spec fn encloses_on<n>(axis: Int, region: Region<n>, slot: Slot, depth: Depth) -> Bool {
  require 0 <= axis < n

  face = face_of<n>(slot, axis, depth)
  region.low[axis] <= face and face + (1 << depth) <= region.high[axis]
}

// The masks are right as far as the axes before `end` go.
spec fn Reach.is_right_before<n>(self, end: Int, region: Region<n>, depth: Depth) -> Bool {
  require 0 <= end <= n

  every slot in 0..64 {
    has_slot(@touched, slot) == (every axis in 0..end { reaches_on(axis, region, slot, depth) })
      and has_slot(@begun, slot) == (every axis in 0..end { begins_on(axis, region, slot, depth) })
      and has_slot(@covered, slot)
        == every axis in 0..end { encloses_on(axis, region, slot, depth) }
  }
}

// `inside` has just the cells that a box has in a slot, measured from that slot's corner.
spec fn is_part<n>(inside: Region<n>, region: Region<n>, slot: Slot, depth: Depth) -> Bool {
  opaque

  every axis in 0..n {
    face = face_of<n>(slot, axis, depth)
    max(inside.low[axis], 0) == max(region.low[axis] - face, 0)
      and min(inside.high[axis], 1 << depth) == min(region.high[axis] - face, 1 << depth)
  }
}

// Dividing a bound by the slots' width, and rounding it, says which faces are on each side of it.
proof fn rounding_finds_faces<n>(axis: Int, bound: Int, depth: Depth) {
  require 0 <= axis < n, -(1 << 48) <= bound <= 1 << 48

  spec down = bound >> depth
  spec up = -(-bound >> depth)

  claim down <= up and up == ((bound - 1) >> depth) + 1 by { cases depth }
  claim (bound >= 0) == (down >= 0) and (bound > 0) == (up > 0) by { cases depth }
  claim (bound <= 1 << (depth + page_levels<n>())) == (up <= page_side<n>()) by { cases depth }
  claim (bound < 1 << (depth + page_levels<n>())) == (down < page_side<n>()) by { cases depth }
  claim every slot in 0..64 {
    face = face_of<n>(slot, axis, depth)
    (place_in<n>(slot, axis) < up) == (face < bound)
      and (place_in<n>(slot, axis) < down) == (face + (1 << depth) <= bound)
  } by {
    unfold face_of<n>(slot, axis, depth)
    cases depth
  }
}

proof fn rounding_finds_places<n>(axis: Int, region: Region<n>, depth: Depth) {
  require 0 <= axis < n, is_within(region, depth + page_levels<n>())

  spec low = region.low[axis]
  spec high = region.high[axis]

  claim 0 <= low >> depth <= -(-low >> depth) <= page_side<n>()
  claim 0 <= high >> depth <= -(-high >> depth) <= page_side<n>()
  claim every slot in 0..64 {
    place = place_in<n>(slot, axis)
    reaches_on(axis, region, slot, depth) == (low >> depth <= place < -(-high >> depth))
      and begins_on(axis, region, slot, depth) == (-(-low >> depth) <= place < -(-high >> depth))
      and encloses_on(axis, region, slot, depth) == (-(-low >> depth) <= place < high >> depth)
  }

  rounding_finds_faces<n>(axis, low, depth)
  rounding_finds_faces<n>(axis, high, depth)
}

internal proof fn slots_bound_a_box<n>(region: Region<n>, slot: Slot, depth: Depth) {
  claim if encloses(region, slot, depth) { begins(region, slot, depth) }
  claim if begins(region, slot, depth) { reaches(region, slot, depth) }
  claim if depth == 0 and reaches(region, slot, depth) { encloses(region, slot, depth) }
  claim every point: Point<n> {
    if slot_of(point, depth) == slot {
      if has_offset(region, point, depth + page_levels<n>()) {
        reaches(region, slot, depth)
      } else {
        not encloses(region, slot, depth)
      }
    }
  } by {
    slots.offsets_add_up(point, depth)
    unfold has_offset(region, point, depth + page_levels<n>())
  }

  unfold encloses(region, slot, depth)
  unfold begins(region, slot, depth)
  unfold reaches(region, slot, depth)
}

proof fn parts_have_the_same_cells<n>(
  inside: Region<n>,
  region: Region<n>,
  slot: Slot,
  depth: Depth,
) {
  require depth >= page_levels<n>(), is_part(inside, region, slot, depth)

  claim begins(inside, 0, depth - page_levels<n>()) == begins(region, slot, depth)
  claim every point: Point<n> {
    if slot_of(point, depth) == slot {
      has_offset(inside, point, depth) == has_offset(region, point, depth + page_levels<n>())
    }
  } by {
    slots.offsets_add_up(point, depth)
    unfold has_offset(region, point, depth + page_levels<n>())
    unfold has_offset(inside, point, depth)
  }

  unfold is_part(inside, region, slot, depth)
  unfold begins(inside, 0, depth - page_levels<n>())
  unfold begins(region, slot, depth)
  first_slot_is_at_the_corner<n>(depth - page_levels<n>())
}

proof fn first_slot_is_at_the_corner<n>(depth: Depth) {
  claim every axis in 0..n { face_of<n>(0, axis, depth) == 0 }

  slots.origin_is_first<n>(depth)
  slots.offsets_add_up([0; n], depth)
}

proof fn first_cells_begin_slots<n>(region: Region<n>, slot: Slot, depth: Depth) {
  spec first = first_in<n>(slot, depth)

  claim has_offset(region, first, depth + page_levels<n>()) == begins(region, slot, depth)

  slots.origin_is_first<n>(depth)
  slots.offsets_add_up(first, depth)
}

proof fn only_boxes_at_the_corner_have_it<n>(region: Region<n>, depth: Depth) {
  require is_within(region, depth + page_levels<n>())

  claim has_offset(region, [0; n], depth + page_levels<n>()) == (region.low == [0; n])
  claim slot_of([0; n], depth) == 0

  slots.origin_is_first<n>(depth)
}

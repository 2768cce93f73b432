// How a cell's offset in a page is made of its slot's, and its own in that slot.

part of slots

internal proof fn offsets_add_up<n>(point: Point<n>, depth: Depth) {
  claim every axis in 0..n {
    offset_in(point[axis], depth + page_levels<n>())
      == face_of<n>(slot_of(point, depth), axis, depth) + offset_in(point[axis], depth)
  } by {
    slots_go_by_places(point, depth)
    unfold face_of<n>(slot_of(point, depth), axis, depth)
    offset_adds_up<n>(point[axis], depth)
  }
}

proof fn offset_adds_up<n>(coordinate: Int, depth: Depth) {
  claim offset_in(coordinate, depth + page_levels<n>())
    == (place_at<n>(coordinate, depth) << depth) + offset_in(coordinate, depth) by bits
}

proof fn offset_finds_place<n>(coordinate: Int, place: Int, offset: Int, depth: Depth) {
  require 0 <= place < page_side<n>(),
    0 <= offset < 1 << depth,
    coordinate == (place << depth) + offset

  claim place_at<n>(coordinate, depth) == place and offset_in(coordinate, depth) == offset by {
    unfold place_at<n>(coordinate, depth)
    unfold offset_in(coordinate, depth)
    cases depth
  }
}

proof fn offsets_find_slot<n>(moved: Point<n>, point: Point<n>, slot: Slot, depth: Depth) {
  require every axis in 0..n {
    moved[axis] == face_of<n>(slot, axis, depth) + offset_in(point[axis], depth)
  }

  claim slot_of(moved, depth) == slot and lie_alike(moved, point, depth)

  prove every axis in 0..n {
    place_at<n>(moved[axis], depth) == place_in<n>(slot, axis)
      and offset_in(moved[axis], depth) == offset_in(point[axis], depth)
  } by {
    unfold face_of<n>(slot, axis, depth)
    offset_finds_place<n>(
      moved[axis],
      place_in<n>(slot, axis),
      offset_in(point[axis], depth),
      depth,
    )
  }

  slots_go_by_places(moved, depth)
  places_decide_slot<n>(slot_of(moved, depth), slot)
}

// Two slots' faces are a slot's width apart, unless the slots have the same place.
internal proof fn faces_are_apart<n>(a: Slot, b: Slot, depth: Depth) {
  claim every axis in 0..n {
    (ours, theirs) = (face_of<n>(a, axis, depth), face_of<n>(b, axis, depth))
    if place_in<n>(a, axis) == place_in<n>(b, axis) {
      ours == theirs
    } else {
      (ours - theirs).abs() >= 1 << depth
    }
  } by {
    unfold face_of<n>(a, axis, depth)
    unfold face_of<n>(b, axis, depth)
    cases depth
  }
}

internal proof fn cells_lie_alike_by_slots<n>(a: Point<n>, b: Point<n>, depth: Depth) {
  claim lie_alike(a, b, depth + page_levels<n>())
    == (slot_of(a, depth) == slot_of(b, depth) and lie_alike(a, b, depth))

  offsets_add_up(a, depth)
  offsets_add_up(b, depth)
  faces_are_apart<n>(slot_of(a, depth), slot_of(b, depth), depth)
  places_decide_slot<n>(slot_of(a, depth), slot_of(b, depth))
}

internal proof fn origin_is_first<n>(depth: Depth) {
  claim slot_of([0; n], depth) == 0
  claim offset_in(0, depth) == 0 and offset_in(0, depth + page_levels<n>()) == 0

  slots_go_by_places([0; n], depth)
  unfold place_at<n>(0, depth)
  prove every axis in 0..n { place_in<n>(0, axis) == 0 } by bits
  places_decide_slot<n>(slot_of([0; n], depth), 0)
}

internal proof fn small_numbers_are_offsets(coordinate: Int, depth: Int) {
  require 0 <= depth < 48, 0 <= coordinate < 1 << depth

  claim offset_in(coordinate, depth) == coordinate by bits
}

internal proof fn moved_cells_are_in_their_slot<n>(point: Point<n>, slot: Slot, depth: Depth) {
  claim every axis in 0..n {
    0 <= moved_to(point, slot, depth)[axis] - face_of<n>(slot, axis, depth) < 1 << depth
  }

  unfold moved_to(point, slot, depth)
}

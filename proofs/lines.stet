// How a column or a row lies among a page's slots.

part of page

// The box is the line's cells between the box's own ends.
internal spec fn Line.is_along(self, region: Region<n>) -> Bool {
  n > 1 and every axis in 0..n {
    axis == @axis or (region.low[axis] == @start[axis] and region.high[axis] == @start[axis] + 1)
  }
}

// The line's cells from `low` up to `high`, measured from the corner of a cube of some depth.
internal spec fn Line.region(self, low: Int, high: Int, depth: Int) -> Region<n> {
  opaque

  require 0 <= depth < 48

  claim every axis in 0..n {
    if axis == @axis {
      result.low[axis] == low and result.high[axis] == high
    } else {
      result.low[axis] == offset_in(@start[axis], depth)
        and result.high[axis] == result.low[axis] + 1
    }
  }

  var region = Region<n> { low: [0; n], high: [0; n] }
  for axis in 0..n {
    region.low[axis] = if axis == @axis { low } else { offset_in(@start[axis], depth) }
    region.high[axis] = if axis == @axis { high } else { offset_in(@start[axis], depth) + 1 }
  }

  region
}

// Some of the coordinates from `low` up to `high` are in a cube, and they'd all fit in a grid.
internal spec fn is_stretch(low: Int, high: Int, depth: Int) -> Bool {
  require 0 <= depth < 48

  low < high <= low + (1 << geometry.max_depth) and high > 0 and low < 1 << depth and low < 1 << 46
}

proof fn trailing_zeros_give_alignment<n>(start: Point<n>, bits: Int) {
  require bits == start[0] | start[1 % n] | start[2 % n]

  claim every depth in 0..=40 {
    (bits.trailing_zeros() >= depth) == lie_alike(start, [0; n], depth)
  } by {
    prove (bits.trailing_zeros() >= depth) == (bits & ((1 << depth) - 1) == 0)
    prove every axis in 0..n {
      offset_in(start[axis], depth) == start[axis] & ((1 << depth) - 1)
    } by {
      unfold offset_in(start[axis], depth)
    }

    unfold offset_in(0, depth)
    masks_share_out(start, depth)
  }
}

proof fn masks_share_out<n>(point: Point<n>, depth: Depth) {
  spec mask = (1 << depth) - 1

  claim ((point[0] | point[1 % n] | point[2 % n]) & mask == 0)
    == every axis in 0..n { point[axis] & mask == 0 } by bits
}

// Across the line, it reaches the slots that have its start's place.
proof fn lines_reach_across<n>(line: Line<n>, low: Int, high: Int, depth: Depth, slot: Slot) {
  spec region = line.region(low, high, depth + page_levels<n>())
  spec start = slot_of(line.start, depth)

  claim every axis in 0..n {
    if axis != line.axis {
      is_level = place_in<n>(slot, axis) == place_in<n>(start, axis)
      offset = offset_in(line.start[axis], depth)
      reaches_on(axis, region, slot, depth) == is_level
        and begins_on(axis, region, slot, depth) == (is_level and offset == 0)
        and (depth == 0 or not encloses_on(axis, region, slot, depth))
        and (not is_level or region.low[axis] - face_of<n>(slot, axis, depth) == offset)
    }
  }

  slots.offsets_add_up(line.start, depth)
  slots.faces_are_apart<n>(slot, start, depth)
}

proof fn lines_reach_slots<n>(line: Line<n>, low: Int, high: Int, depth: Depth) {
  require is_stretch(low, high, depth + page_levels<n>())

  spec region = line.region(low, high, depth + page_levels<n>())
  spec start = slot_of(line.start, depth)
  spec end = min(((high - 1) >> depth) + 1, page_side<n>())

  claim place_in<n>(start, line.axis) == 0
  claim max(low >> depth, 0) <= max(-(-low >> depth), 0) <= end
  claim every slot in 0..64 {
    (is_in_line, place) =
      (slots.is_in_line<n>(slot, start, line.axis), place_in<n>(slot, line.axis))
    reaches(region, slot, depth) == (is_in_line and low >> depth <= place < end)
      and begins(region, slot, depth)
        == (line.alignment >= depth and is_in_line and -(-low >> depth) <= place < end)
      and (depth == 0 or n == 1 or not encloses(region, slot, depth))
  } by {
    lines_reach_across(line, low, high, depth, slot)
    prove reaches_on(line.axis, region, slot, depth)
      == (low >> depth <= place_in<n>(slot, line.axis) < end)
    prove begins_on(line.axis, region, slot, depth)
      == (-(-low >> depth) <= place_in<n>(slot, line.axis) < end)
    unfold reaches(region, slot, depth)
    unfold begins(region, slot, depth)
    unfold encloses(region, slot, depth)
    cases line.axis
  }

  slots.origin_is_first<n>(depth)
  slots.slots_go_by_places(line.start, depth)
  unfold slots.place_at<n>(0, depth)
  rounding_finds_faces<n>(line.axis, low, depth)
  rounding_finds_faces<n>(line.axis, high, depth)
  rounding_keeps_order(low, high, depth)
  prove (line.alignment >= depth) == every axis in 0..n { offset_in(line.start[axis], depth) == 0 }
}

proof fn rounding_keeps_order(low: Int, high: Int, depth: Depth) {
  require -(1 << 48) <= low <= high <= 1 << 48

  claim -(-low >> depth) <= -(-high >> depth) by { cases depth }
}

proof fn lines_reach_cells<n>(line: Line<n>, low: Int, high: Int) {
  require is_stretch(low, high, page_levels<n>())

  claim place_in<n>(line.brick_start, line.axis) == 0
  claim every cell in 0..64 {
    begins(line.region(low, high, page_levels<n>()), cell, 0)
      == (slots.is_in_line<n>(cell, line.brick_start, line.axis)
        and low <= place_in<n>(cell, line.axis) < high)
  }

  lines_reach_slots(line, low, high, 0)
  prove lie_alike(line.start, [0; n], 0) and line.alignment >= 0
}

// In a slot that it reaches, a line is the same line with its ends measured from that slot's face.
proof fn lines_go_on_in_slots<n>(line: Line<n>, low: Int, high: Int, depth: Depth, slot: Slot) {
  spec region = line.region(low, high, depth + page_levels<n>())
  spec face = face_of<n>(slot, line.axis, depth)

  require is_stretch(low, high, depth + page_levels<n>()), reaches(region, slot, depth)

  claim face == place_in<n>(slot, line.axis) << depth by {
    unfold face_of<n>(slot, line.axis, depth)
  }

  claim is_stretch(low - face, high - face, depth)
  claim is_part(line.region(low - face, high - face, depth), region, slot, depth) by {
    unfold is_part(line.region(low - face, high - face, depth), region, slot, depth)
  }

  unfold reaches(region, slot, depth)
  prove reaches_on(line.axis, region, slot, depth)
  lines_reach_across(line, low, high, depth, slot)
}

// Why the tables give the slots that the definitions do.

part of slots

spec fn places_at<n>(point: Point<n>, depth: Depth) -> [Int; n] {
  claim every axis in 0..n { result[axis] == place_at<n>(point[axis], depth) }

  var all = point
  for axis in 0..n { all[axis] = place_at<n>(point[axis], depth) }
  all
}

// The slot that has a place on each axis.
spec fn slot_with<n>(place: [Int; n]) -> Slot {
  opaque

  claim every axis in 0..n {
    place_in<n>(result, axis) == place[axis] & (page_side<n>() - 1)
  } by bits

  var slot = 0
  for bit in 0..6 { slot += ((place[bit % n] >> (bit / n)) & 1) << bit }
  slot
}

// A cell's slot is the one that has its place on every axis.
internal proof fn slots_go_by_places<n>(point: Point<n>, depth: Depth) {
  claim every axis in 0..n {
    place_in<n>(slot_of(point, depth), axis) == place_at<n>(point[axis], depth)
  }

  unfold slot_of(point, depth)
}

internal proof fn places_decide_slot<n>(a: Slot, b: Slot) {
  claim (a == b) == every axis in 0..n { place_in<n>(a, axis) == place_in<n>(b, axis) } by bits
}

proof fn z_order_finds_slot<n>(point: Point<n>, depth: Depth, position: Int) {
  require 0 <= position < 64
  require every axis in 0..n {
    (position >> (axis * page_levels<n>())) & (page_side<n>() - 1)
      == place_at<n>(point[axis], depth)
  }

  claim Int(z_orders[n - 1][position]) == slot_of(point, depth)

  z_order_table_is_right<n>(position)
  slots_go_by_places(point, depth)
  places_decide_slot<n>(Int(z_orders[n - 1][position]), slot_of(point, depth))
}

proof fn z_order_table_is_right<n>(position: Slot) {
  claim every axis in 0..n {
    place_in<n>(Int(z_orders[n - 1][position]), axis)
      == (position >> (axis * page_levels<n>())) & (page_side<n>() - 1)
  } by bits
}

proof fn place_table_is_right<n>(slot: Slot, axis: Int) {
  require 0 <= axis < n

  claim Int(slot_places[n - 1][axis][slot]) == place_in<n>(slot, axis) by bits
}

proof fn layer_table_is_right<n>(axis: Int, end: Int) {
  require 0 <= axis < n, 0 <= end <= page_side<n>()

  claim every slot in 0..64 {
    has_slot(slots_before[n - 1][axis][end], slot) == (place_in<n>(slot, axis) < end)
  } by {
    slot_is_in_its_layers<n>(axis, end, slot)
  }
}

// A caller doesn't get the saved proofs, and wouldn't find one for all the slots at once.
proof fn slot_is_in_its_layers<n>(axis: Int, end: Int, slot: Slot) {
  require 0 <= axis < n, 0 <= end <= page_side<n>()

  claim has_slot(slots_before[n - 1][axis][end], slot) == (place_in<n>(slot, axis) < end)

  prove has_slot(slots_before[n - 1][axis][end], slot)
    == (Int(slot_places[n - 1][axis][slot]) < end) by bits

  place_table_is_right<n>(slot, axis)
}

proof fn line_table_is_right<n>(start: Slot, axis: Int, end: Int) {
  require 0 <= axis < n, 0 <= end <= page_side<n>(), place_in<n>(start, axis) == 0

  claim every slot in 0..64 {
    has_slot(slot_lines[n - 1][axis][end] <<% start, slot)
      == (is_in_line<n>(slot, start, axis) and place_in<n>(slot, axis) < end)
  } by {
    prove every each in 0..64 {
      has_slot(slot_lines[n - 1][axis][end], each)
        == (is_in_line<n>(each, 0, axis) and place_in<n>(each, axis) < end)
    } by {
      first_line_is_right<n>(axis, end, each)
    }

    line_has_slot<n>(slot_lines[n - 1][axis][end], start, axis, end, slot)
  }
}

proof fn first_line_is_right<n>(axis: Int, end: Int, slot: Slot) {
  require 0 <= axis < n, 0 <= end <= page_side<n>()

  claim has_slot(slot_lines[n - 1][axis][end], slot)
    == (is_in_line<n>(slot, 0, axis) and place_in<n>(slot, axis) < end)

  prove every each in 0..n { place_in<n>(0, each) == 0 } by bits
  prove slot_lines[n - 1][axis][end]
      == slots_before[n - 1][axis][end] & slot_lines[n - 1][axis][page_side<n>()] by {
    cases axis, end
  }

  prove has_slot(slot_lines[n - 1][axis][page_side<n>()], slot)
      == every other in 0..n { other == axis or place_in<n>(slot, other) == 0 } by {
    cases axis, slot
  }

  layer_table_is_right<n>(axis, end)
}

// Shifting a line from slot 0 moves it across the other axes.
proof fn line_has_slot<n>(line: u64, start: Slot, axis: Int, end: Int, slot: Slot) {
  require 0 <= axis < n, place_in<n>(start, axis) == 0
  require every each in 0..64 {
    has_slot(line, each) == (is_in_line<n>(each, 0, axis) and place_in<n>(each, axis) < end)
  }

  claim has_slot(line <<% start, slot)
    == (is_in_line<n>(slot, start, axis) and place_in<n>(slot, axis) < end)

  prove has_slot(line <<% start, slot) == (slot >= start and has_slot(line, slot - start))

  lines_are_parallel<n>(start, axis, slot)
}

proof fn lines_are_parallel<n>(start: Slot, axis: Int, slot: Slot) {
  require 0 <= axis < n, place_in<n>(start, axis) == 0

  claim is_in_line<n>(slot, start, axis) == (slot >= start and is_in_line<n>(slot - start, 0, axis))
  claim if slot >= start and is_in_line<n>(slot, start, axis) {
    place_in<n>(slot - start, axis) == place_in<n>(slot, axis)
  }

  lines_go_by_bits<n>(slot, start, axis)
  lines_go_by_bits<n>(start, 0, axis)
  if slot >= start { lines_go_by_bits<n>(slot - start, 0, axis) }
  prove start & axis_bits<n>(axis) == 0
  prove ((slot ^ start) & ~axis_bits<n>(axis) == 0)
      == (slot >= start and (slot - start) & ~axis_bits<n>(axis) == 0) by {
    cases axis
  }

  prove if (slot ^ start) & ~axis_bits<n>(axis) == 0 {
    (slot ^ (slot - start)) & axis_bits<n>(axis) == 0
  } by {
    cases axis
  }

  if slot >= start { lines_go_by_bits<n>(slot, slot - start, axis) }
}

// The bits of a slot's number that give its place along an axis.
spec fn axis_bits<n>(axis: Int) -> Int {
  require 0 <= axis < n

  (63 / ((1 << n) - 1)) << axis
}

proof fn lines_go_by_bits<n>(a: Slot, b: Slot, axis: Int) {
  require 0 <= axis < n

  claim is_in_line<n>(a, b, axis) == ((a ^ b) & ~axis_bits<n>(axis) == 0) by { cases axis }
  claim (place_in<n>(a, axis) == place_in<n>(b, axis)) == ((a ^ b) & axis_bits<n>(axis) == 0)
  claim place_in<n>(0, axis) == 0 by bits

  prove every other in 0..n {
    (place_in<n>(a, other) == place_in<n>(b, other)) == ((a ^ b) & axis_bits<n>(other) == 0)
  } by {
    places_go_by_bits<n>(a, b, other)
  }
}

proof fn places_go_by_bits<n>(a: Slot, b: Slot, axis: Int) {
  require 0 <= axis < n

  claim (place_in<n>(a, axis) == place_in<n>(b, axis))
    == ((a ^ b) & axis_bits<n>(axis) == 0) by bits
}

proof fn shifting_keeps_differences(a: u64, b: u64, shift: Slot) {
  claim (a ^ b) <<% shift == (a <<% shift) ^ (b <<% shift)
}

proof fn spreading_moves_bits<n>() {
  claim every number in 0..1024 {
    every bit in 0..32 {
      has_slot(u64(spread_numbers[n - 1][number]), bit)
        == (bit % n == 0 and (number >> (bit / n)) & 1 == 1)
    }
  } by bits
}

proof fn interleaving_gives_slots<n>(point: Point<n>, address: u64) {
  require every bit in 0..30 {
    has_slot(address, bit) == ((point[bit % n] >> (bit / n)) & 1 == 1)
  }

  claim every height in 0..5 {
    Int((address >> (6 * height)) & 63) == slot_of(point, height * page_levels<n>())
  } by {
    depth = height * page_levels<n>()
    slot = Int((address >> (6 * height)) & 63)
    prove every bit in 0..6 {
      (slot >> bit) & 1 == Int(has_slot(address, 6 * height + bit))
    }

    prove every bit in 0..6 {
      (slot >> bit) & 1 == (point[bit % n] >> (depth + bit / n)) & 1
    } by {
      cases bit
    }

    same_bits_give_slot(point, depth, slot)
  }
}

proof fn same_bits_give_slot<n>(point: Point<n>, depth: Depth, slot: Slot) {
  require every bit in 0..6 {
    (slot >> bit) & 1 == (point[bit % n] >> (depth + bit / n)) & 1
  }

  claim slot == slot_of(point, depth)

  prove every axis in 0..n { place_in<n>(slot, axis) == place_at<n>(point[axis], depth) } by {
    prove every bit in 0..page_levels<n>() {
      (slot >> (bit * n + axis)) & 1 == (point[axis] >> (depth + bit)) & 1
    } by {
      cases axis, bit
    }

    same_bits_give_place<n>(point[axis], depth, slot, axis)
  }

  slots_go_by_places(point, depth)
  places_decide_slot<n>(slot, slot_of(point, depth))
}

proof fn same_bits_give_place<n>(coordinate: Int, depth: Depth, slot: Slot, axis: Int) {
  require 0 <= axis < n
  require every bit in 0..page_levels<n>() {
    (slot >> (bit * n + axis)) & 1 == (coordinate >> (depth + bit)) & 1
  }

  claim place_in<n>(slot, axis) == place_at<n>(coordinate, depth) by bits
}

internal proof fn first_nodes_go_by_places<n>(levels: Int, slot: Slot) {
  require 0 <= levels <= page_levels<n>()

  claim has_slot(first_node<n>(levels), slot)
    == every axis in 0..n { place_in<n>(slot, axis) < 1 << levels }

  prove has_slot(first_node<n>(levels), slot) == (slot < 1 << (n * levels)) by { cases levels }
  prove (slot < 1 << (n * levels))
    == every axis in 0..n { place_in<n>(slot, axis) < 1 << levels } by bits
}

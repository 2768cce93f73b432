// Why painting and building keep a tile in the one form that its values allow.

part of tile

// A slot's position in the palette.
spec fn position_in(planes: Planes, slot: Slot) -> Int {
  opaque

  claim 0 <= result < 8

  Int(has_slot(planes[0], slot))
    + 2 * Int(has_slot(planes[1], slot))
    + 4 * Int(has_slot(planes[2], slot))
}

// The first slot that has a position, or 64 if none does.
spec fn first_at(planes: Planes, position: Int) -> Int {
  opaque

  require 0 <= position < 8

  claim 0 <= result <= 64
  claim result == 64 or position_in(planes, result) == position
  claim every slot in 0..result { position_in(planes, slot) != position }

  range_list(0, 64).find_where(slot => position_in(planes, slot) == position) else 64
}

// No slot is past the palette's end, and each position is first used after the one before it.
spec fn is_ordered(planes: Planes) -> Bool {
  first_at(planes, 0) == 0
    and first_at(planes, palette_size) == 64
    and every position in 1..palette_size {
      first_at(planes, position) == 64
        or first_at(planes, position - 1) < first_at(planes, position)
    }
}

// `after` uses no position that `before` doesn't.
spec fn uses_no_more(before: Planes, after: Planes) -> Bool {
  every position in 0..8 {
    first_at(before, position) < 64 or first_at(after, position) == 64
  }
}

// Both use the positions up to `end`, and `after` has their first slots in order.
spec fn have_rising_firsts(before: Planes, after: Planes, end: Int) -> Bool {
  require 0 <= end <= palette_size

  every position in 0..end {
    first_at(before, position) < 64
      and first_at(after, position) < 64
      and (position == 0 or first_at(after, position - 1) < first_at(after, position))
  }
}

proof fn rising_firsts_are_ordered(before: Planes, after: Planes, end: Int) {
  require 0 <= end <= palette_size, have_rising_firsts(before, after, end)
  require end == palette_size or first_at(before, end) == 64

  claim if is_ordered(before) and uses_no_more(before, after) {
    is_ordered(after) and uses_no_more(after, before)
  }

  if is_ordered(before) and uses_no_more(before, after) {
    prove every position in end..8 { first_at(before, position) == 64 }
    prove every position in end..8 { first_at(after, position) == 64 }
    prove every position in 0..end { position == 0 or first_at(after, position) > 0 }
    prove first_at(after, position_in(after, 0)) == 0
    prove first_at(after, 0) == 0
  }
}

proof fn no_bits_is_first(planes: Planes) {
  claim every slot in 0..64 {
    has_slot(planes[0] | planes[1] | planes[2], slot) == (position_in(planes, slot) != 0)
  }
}

// A tile of one or two values uses only its first plane.
proof fn pairs_use_one_plane(planes: Planes) {
  about is_ordered(planes)

  claim if is_ordered(planes) { not has_slot(planes[0], 0) }
  claim if is_ordered(planes) and planes[0] == 0 { planes[1] == 0 }
  claim if is_ordered(planes) and planes[1] == 0 { planes[2] == 0 }
  claim if planes[1] == 0 and planes[2] == 0 {
    (every slot in 0..64 { position_in(planes, slot) == Int(has_slot(planes[0], slot)) })
      and is_ordered(planes) == not has_slot(planes[0], 0)
      and (first_at(planes, 1) == 64) == (planes[0] == 0)
      and every position in 2..8 { first_at(planes, position) == 64 }
  }

  prove every slot in 0..64 {
    position_in(planes, slot)
      == Int(has_slot(planes[0], slot))
        + 2 * Int(has_slot(planes[1], slot))
        + 4 * Int(has_slot(planes[2], slot))
  }

  prove every k in 0..3 {
    planes[k] == 0 or has_slot(planes[k], planes[k].trailing_zeros())
  }

  prove if planes[0] == 0 { first_at(planes, 1) == 64 }
  prove if planes[1] == 0 { first_at(planes, 2) == 64 }
}

proof fn lowest_slots_compare(slots: u64, earlier: u64) {
  require earlier & (earlier -% 1) == 0

  spec first = slots & ~(slots -% 1)

  claim first & (first -% 1) == 0 and first.trailing_zeros() == slots.trailing_zeros()
  claim if first > earlier {
    slots.trailing_zeros() < 64
      and (earlier == 0 or earlier.trailing_zeros() < slots.trailing_zeros())
  }
}

// The first `used` positions all begin before the slots that are left, which have no bits yet.
spec fn has_positions_so_far(planes: Planes, left: u64, used: Int) -> Bool {
  1 <= used <= palette_size
    and (every slot in 0..64 { not has_slot(left, slot) or position_in(planes, slot) == 0 })
    and every position in 0..8 {
      if position < used {
        first_at(planes, position) < left.trailing_zeros()
      } else {
        first_at(planes, position) == 64
      }
    }
}

proof fn new_builders_are_sound<T: Owned>(builder: Builder<T>, value: T, same: fn(T, T) -> Bool) {
  about builder.is_new(value), builder.is_sound(same)

  claim if builder.is_new(value) { builder.is_sound(same) }

  unfold builder.is_sound(same)
}

proof fn adding_keeps_order(
  before: Planes,
  after: Planes,
  left: u64,
  group: u64,
  used: Int,
  position: Int,
) {
  require is_ordered(before),
    has_positions_so_far(before, left, used),
    0 <= position <= used,
    position < palette_size
  require left != 0, has_slot(group, left.trailing_zeros())
  require every k in 0..3 {
    after[k] == before[k] | (left & group & spread_bit(position, k))
  }

  claim every slot in 0..64 {
    position_in(after, slot)
      == if has_slot(left, slot) and has_slot(group, slot) {
        position
      } else {
        position_in(before, slot)
      }
  }

  claim is_ordered(after) and has_positions_so_far(after, left & ~group, max(used, position + 1))

  prove every slot in 0..64 {
    position_in(after, slot)
      == if has_slot(left, slot) and has_slot(group, slot) {
        position
      } else {
        position_in(before, slot)
      }
  } by {
    adding_sets_position(before, after, left & group, position, slot)
  }

  prove has_slot(left, left.trailing_zeros())
  prove every slot in 0..left.trailing_zeros() { not has_slot(left, slot) }
  prove (left & ~group).trailing_zeros() > left.trailing_zeros()
  prove every other in 0..8 {
    first_at(after, other)
      == if other == used and other == position {
        left.trailing_zeros()
      } else {
        first_at(before, other)
      }
  }
}

proof fn adding_sets_position(
  before: Planes,
  after: Planes,
  slots: u64,
  position: Int,
  slot: Slot,
) {
  require 0 <= position < 8, not has_slot(slots, slot) or position_in(before, slot) == 0
  require every k in 0..3 { after[k] == before[k] | (slots & spread_bit(position, k)) }

  claim position_in(after, slot)
    == if has_slot(slots, slot) { position } else { position_in(before, slot) }

  unfold position_in(after, slot)
  unfold position_in(before, slot)
  prove every k in 0..3 {
    has_slot(after[k], slot)
      == (has_slot(before[k], slot) or (has_slot(slots, slot) and (position >> k) & 1 == 1))
  }
}

// There are more values than a palette holds, without looking at the slots in `left`.
spec fn is_crowded<T: Owned>(values: [T; 64], left: u64, same: fn(T, T) -> Bool) -> Bool {
  any slots: [Int; 8] { all_differ(values, left, slots, same) }
}

spec fn all_differ<T: Owned>(
  values: [T; 64],
  left: u64,
  slots: [Int; 8],
  same: fn(T, T) -> Bool,
) -> Bool {
  (every i in 0..8 { 0 <= slots[i] < 64 and not has_slot(left, slots[i]) }) and every i in 0..8 {
    every j in 0..i { not same(values[slots[j]], values[slots[i]]) }
  }
}

spec fn eight_slots(first: fn(Int) -> Int, last: Slot) -> [Int; 8] {
  [first(0), first(1), first(2), first(3), first(4), first(5), first(6), last]
}

// A slot that keeps its position keeps its value, since the palette only grows.
proof fn adding_keeps_values<T: Owned>(
  before: Builder<T>,
  after: Builder<T>,
  same: fn(T, T) -> Bool,
) {
  require before.is_sound(same), before.overflow is none, after.overflow is none
  require every position in 0..palette_size {
    position >= before.used or identical(after.palette[position], before.palette[position])
  }

  claim every slot in 0..64 {
    position_in(after.planes, slot) != position_in(before.planes, slot)
      or identical(after.at(slot), before.at(slot))
  } by {
    unfold before.is_sound(same)
    prove first_at(before.planes, position_in(before.planes, slot)) <= slot
    prove position_in(before.planes, slot) < before.used
    unfold before.at(slot)
    unfold after.at(slot)
  }
}

// A builder overflows when it's given an eighth value, and never loses one after that.
proof fn overflow_is_crowded<T: Owned>(
  before: Builder<T>,
  after: Builder<T>,
  value: T,
  same: fn(T, T) -> Bool,
) {
  require before.is_sound(same), before.left != 0, after.overflow is not none
  require after.left & ~before.left == 0, not has_slot(after.left, before.left.trailing_zeros())
  require identical(after.at(before.left.trailing_zeros()), value)
  require every slot in 0..64 {
    has_slot(before.left, slot) or identical(after.at(slot), before.at(slot))
  }

  require if before.overflow is none {
    before.used == palette_size
      and every position in 0..palette_size { not same(before.palette[position], value) }
  }

  claim after.is_sound(same)

  unfold before.is_sound(same)
  unfold after.is_sound(same)
  if after.overflow is some(spread) {
    if before.overflow is some(earlier) {
      prove every slots: [Int; 8] {
        if all_differ(earlier.values, before.left, slots, same) {
          all_differ(spread.values, after.left, slots, same)
        }
      }
    } else {
      prove every position in 0..palette_size {
        first = first_at(before.planes, position)
        first < 64
          and not has_slot(after.left, first)
          and identical(spread.values[first], before.palette[position])
      }

      firsts = eight_slots(i => first_at(before.planes, i), before.left.trailing_zeros())
      prove all_differ(spread.values, after.left, firsts, same)
    }
  }
}

spec fn Spread.breaks_at(self, slot: Slot, same: fn(T, T) -> Bool) -> Bool {
  slot > 0 and not same(@values[slot - 1], @values[slot])
}

spec fn Spread.knows_breaks(self, same: fn(T, T) -> Bool) -> Bool {
  every slot in 0..64 { has_slot(@breaks, slot) == @breaks_at(slot, same) }
}

// The last break at or before a slot, or else slot 0.
spec fn start_of_run(breaks: u64, slot: Slot) -> Slot {
  opaque

  claim result <= slot and (result == 0 or has_slot(breaks, result))
  claim every other in result + 1..slot + 1 { not has_slot(breaks, other) }

  ((breaks & (all_slots >> (63 - slot))) | 1).bit_width() - 1
}

proof fn run_has_one_start(breaks: u64, slot: Slot) {
  spec later = breaks & ~(all_slots >> (63 - slot))

  claim has_slot((later -% 1) & ~later, slot)
  claim every other in start_of_run(breaks, slot)..64 {
    if has_slot((later -% 1) & ~later, other) {
      start_of_run(breaks, other) == start_of_run(breaks, slot)
    }
  }

  prove every other in 0..64 {
    has_slot((later -% 1) & ~later, other) == (other < later.trailing_zeros())
  }

  prove every other in slot + 1..later.trailing_zeros() { not has_slot(breaks, other) }
}

proof fn runs_are_alike<T: Owned>(spread: Spread<T>, same: fn(T, T) -> Bool) {
  require is_equivalence(same)
  require spread.knows_breaks(same)

  claim every slot in 0..64 {
    same(spread.values[start_of_run(spread.breaks, slot)], spread.values[slot])
  }

  prove every slot in 0..64 {
    start_of_run(spread.breaks, slot)
      == if slot == 0 or has_slot(spread.breaks, slot) {
        slot
      } else {
        start_of_run(spread.breaks, slot - 1)
      }
  }

  prove every slot in 0..64 {
    same(spread.values[start_of_run(spread.breaks, slot)], spread.values[slot])
  }
}

// Each slot has the value that it had in `before`, or the one that its run's start had.
spec fn Spread.is_evened(self, before: Spread<T>) -> Bool {
  @breaks == before.breaks and every slot in 0..64 {
    identical(@values[slot], before.values[slot])
      or identical(@values[slot], before.values[start_of_run(@breaks, slot)])
  }
}

proof fn evening_keeps_form<T: Owned>(before: Spread<T>, after: Spread<T>, same: fn(T, T) -> Bool) {
  require is_equivalence(same)
  require before.knows_breaks(same), after.is_evened(before)

  claim after.knows_breaks(same)
  claim if is_crowded(before.values, 0, same) { is_crowded(after.values, 0, same) }
  claim every slot in 0..64 {
    same(after.values[start_of_run(after.breaks, slot)], before.values[slot])
  }

  runs_are_alike(before, same)
  same_values_keep_form(before, after, same)
}

proof fn respelling_keeps_form<T: Owned>(
  before: Spread<T>,
  after: Spread<T>,
  slot: Slot,
  value: T,
  same: fn(T, T) -> Bool,
) {
  spec start = start_of_run(before.breaks, slot)

  require is_equivalence(same)
  require before.knows_breaks(same),
    after.breaks == before.breaks,
    same(before.values[start], value)
  require every other in 0..64 {
    identical(after.values[other], before.values[other])
      or (identical(after.values[other], value) and start_of_run(before.breaks, other) == start)
  }

  claim after.knows_breaks(same)
  claim if is_crowded(before.values, 0, same) { is_crowded(after.values, 0, same) }
  claim every other in 0..64 { same(after.values[other], before.values[other]) }

  // Each slot of the run was the same as its start, and so is the same as the new value.
  runs_are_alike(before, same)
  same_values_keep_form(before, after, same)
}

proof fn same_values_keep_form<T: Owned>(
  before: Spread<T>,
  after: Spread<T>,
  same: fn(T, T) -> Bool,
) {
  require is_equivalence(same)
  require before.knows_breaks(same), after.breaks == before.breaks
  require every slot in 0..64 { same(after.values[slot], before.values[slot]) }

  claim after.knows_breaks(same)
  claim if is_crowded(before.values, 0, same) { is_crowded(after.values, 0, same) }
}

internal proof fn new_builders_have_one_value<T: Owned>(
  builder: Builder<T>,
  value: T,
  same: fn(T, T) -> Bool,
) {
  require builder.is_new(value)

  claim builder.is_sound(same) and not has_slot(builder.left, 0)
  claim every slot in 0..64 { identical(builder.at(slot), value) }
}

proof fn slots_are_in_palette<T: Owned>(tile: Tile<T>, slot: Slot) {
  claim if tile.is_in_order() and tile is :few(planes, _) {
    position_in(planes, slot) < palette_size
  }

  unfold tile.is_in_order()
}

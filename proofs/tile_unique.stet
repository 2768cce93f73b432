// What a tile's form says about its values, and why its values leave only one choice of form.

part of tile

internal proof fn uniform_tiles_have_one_value<T: Owned>(tile: Tile<T>) {
  require tile.is_in_order(), tile.is_uniform()

  claim every slot in 0..64 { identical(tile.at(slot), tile.at(0)) }
}

internal proof fn uniform_tiles_are_canonical<T: Owned>(tile: Tile<T>, same: fn(T, T) -> Bool) {
  require tile.is_in_order(), tile.is_uniform()

  claim tile.is_canonical(same)
}

internal proof fn pairs_are_canonical<T: Owned + Copy>(
  first: T,
  second: T,
  seconds: u64,
  same: fn(T, T) -> Bool,
) {
  require seconds != 0, not has_slot(seconds, 0)

  claim Tile<T>.filled(first).is_canonical(same)
  claim same(first, second) or Tile<T>.pair(first, second, seconds).is_canonical(same)
}

internal proof fn tiles_of_one_value_are_uniform<T: Owned>(tile: Tile<T>, same: fn(T, T) -> Bool) {
  require is_equivalence(same)
  require tile.is_in_order(), tile.is_canonical(same)

  claim if every slot in 0..64 { same(tile.at(slot), tile.at(0)) } { tile.is_uniform() }

  match_forms(tile, same)
  if tile is :few(planes, palette) {
    prove first_at(planes, 1) == 64 or not same(tile.at(first_at(planes, 1)), tile.at(0))
    prove if first_at(planes, 1) == 64 {
      every slot in 0..64 { position_in(planes, slot) == 0 }
    }

    no_bits_is_first(planes)
    prove planes[0] == 0 or has_slot(planes[0] | planes[1] | planes[2], planes[0].trailing_zeros())
  }
}

// Two slots have the same value just when they have the same position, or values that are the same.
proof fn match_forms<T: Owned>(tile: Tile<T>, same: fn(T, T) -> Bool) {
  require is_equivalence(same)
  require tile.is_in_order(), tile.is_canonical(same)

  claim match tile {
    :few(planes, _) => every a in 0..64 {
      every b in 0..64 {
        same(tile.at(a), tile.at(b)) == (position_in(planes, a) == position_in(planes, b))
      }
    }
    :many(spread) => every slot in 0..64 { same(tile.at(slot), spread.values[slot]) }
  }

  if tile is :many(spread) { runs_are_alike(spread, same) }
}

internal proof fn breaks_are_between_values<T: Owned>(tile: Tile<T>, same: fn(T, T) -> Bool) {
  require is_equivalence(same)
  require tile.is_in_order(), tile.is_canonical(same)

  claim every slot in 0..64 {
    has_slot(tile.breaks(), slot) == (slot > 0 and not same(tile.at(slot - 1), tile.at(slot)))
  }

  match_forms(tile, same)
  if tile is :few(planes, _) {
    prove every slot in 1..64 {
      has_slot(tile.breaks(), slot) == (position_in(planes, slot - 1) != position_in(planes, slot))
    } by {
      breaks_are_between_positions(planes, slot)
    }

    no_bits_is_first(planes)
    prove position_in(planes, 0) == 0
  }
}

internal proof fn values_only_differ_at_breaks<T: Owned>(tile: Tile<T>) {
  claim every slot in 1..64 {
    has_slot(tile.breaks(), slot) or identical(tile.at(slot - 1), tile.at(slot))
  }

  if tile is :few(planes, _) {
    prove every slot in 1..64 {
      has_slot(tile.breaks(), slot) == (position_in(planes, slot - 1) != position_in(planes, slot))
    } by {
      breaks_are_between_positions(planes, slot)
    }
  }

  if tile is :many(spread) {
    prove every slot in 1..64 {
      has_slot(spread.breaks, slot)
        or start_of_run(spread.breaks, slot) == start_of_run(spread.breaks, slot - 1)
    }
  }
}

proof fn breaks_are_between_positions(planes: Planes, slot: Slot) {
  require slot > 0

  claim has_slot(
    (planes[0] ^ (planes[0] <<% 1))
      | (planes[1] ^ (planes[1] <<% 1))
      | (planes[2] ^ (planes[2] <<% 1)),
    slot,
  ) == (position_in(planes, slot - 1) != position_in(planes, slot))

  unfold position_in(planes, slot)
  unfold position_in(planes, slot - 1)
}

// If `same` tells all values apart, canonical tiles with the same values can't differ in any way.
internal proof fn same_values_make_identical_tiles<T: Owned>(
  a: Tile<T>,
  b: Tile<T>,
  same: fn(T, T) -> Bool,
) {
  require is_equivalence(same)
  require a.is_in_order(), a.is_canonical(same), b.is_in_order(), b.is_canonical(same)
  require every slot in 0..64 { same(a.at(slot), b.at(slot)) }

  claim if is_exact(same) { identical(a, b) }

  match_forms(a, same)
  match_forms(b, same)
  palettes_are_not_crowded(a, b, same)
  palettes_are_not_crowded(b, a, same)
  if a is :few(our_planes, ours) and b is :few(their_planes, theirs) {
    same_groups_make_same_planes(our_planes, their_planes)
    prove every position in 0..palette_size {
      first = first_at(our_planes, position)
      first == 64
        or (identical(a.at(first), ours[position]) and identical(b.at(first), theirs[position]))
    }

    prove every position in 0..palette_size { same(ours[position], theirs[position]) }
  }

  if a is :many(ours) and b is :many(theirs) {
    prove every slot in 0..64 { same(ours.values[slot], theirs.values[slot]) }
    slots.same_slots_make_same_mask(ours.breaks, theirs.breaks)
  }
}

// Eight slots that all differ can't have seven positions between them.
proof fn palettes_are_not_crowded<T: Owned>(a: Tile<T>, b: Tile<T>, same: fn(T, T) -> Bool) {
  require is_equivalence(same)
  require a.is_in_order(), a.is_canonical(same), b.is_in_order(), b.is_canonical(same)
  require every slot in 0..64 { same(a.at(slot), b.at(slot)) }

  claim not (a is :few(_, _) and b is :many(_))

  if a is :few(planes, _) and b is :many(spread) {
    match_forms(a, same)
    match_forms(b, same)
    prove every slots: [Int; 8] { not all_differ(spread.values, 0, slots, same) } by {
      if all_differ(spread.values, 0, slots, same) {
        prove every i in 0..8 { same(a.at(slots[i]), spread.values[slots[i]]) }
        some_position_repeats(slots.map(slot => position_in(planes, slot)))
      }
    }
  }
}

proof fn some_position_repeats(positions: [Int]) {
  require positions.size == 8, every position in positions { 0 <= position < palette_size }

  claim not every i in 0..8 {
    every j in 0..i { positions[j] != positions[i] }
  }

  if positions.all_distinct(position => position) {
    pigeonhole_in_range(positions, position => position, 0, palette_size)
  }
}

// Positions are in the order of their first slots, so they depend only on which slots share them.
proof fn same_groups_make_same_planes(a: Planes, b: Planes) {
  require is_ordered(a), is_ordered(b)
  require every first in 0..64 {
    every second in 0..64 {
      (position_in(a, first) == position_in(a, second))
        == (position_in(b, first) == position_in(b, second))
    }
  }

  claim a == b

  prove every position in 0..8 { first_at(a, position) == first_at(b, position) } by {
    same_groups_have_same_first(a, b, position)
  }

  prove every slot in 0..64 { position_in(a, slot) == position_in(b, slot) } by {
    prove first_at(a, position_in(a, slot)) == first_at(b, position_in(a, slot))
  }

  prove every k in 0..3 { a[k] == b[k] } by {
    prove every slot in 0..64 { has_slot(a[k], slot) == has_slot(b[k], slot) } by {
      unfold position_in(a, slot)
      unfold position_in(b, slot)
    }

    slots.same_slots_make_same_mask(a[k], b[k])
  }
}

proof fn same_groups_have_same_first(a: Planes, b: Planes, last: Int) {
  require is_ordered(a), is_ordered(b), 0 <= last < 8
  require every first in 0..64 {
    every second in 0..64 {
      (position_in(a, first) == position_in(a, second))
        == (position_in(b, first) == position_in(b, second))
    }
  }

  decreases last

  claim every position in 0..last + 1 { first_at(a, position) == first_at(b, position) }

  if last > 0 {
    same_groups_have_same_first(a, b, last - 1)
    if first_at(a, last) < 64 {
      ours = position_in(b, first_at(a, last))
      prove ours >= last by { prove first_at(b, ours) < 64 }
      prove first_at(b, last) <= first_at(b, ours) <= first_at(a, last)
    }

    if first_at(b, last) < 64 {
      theirs = position_in(a, first_at(b, last))
      prove theirs >= last by { prove first_at(a, theirs) < 64 }
      prove first_at(a, last) <= first_at(a, theirs) <= first_at(b, last)
    }
  }
}

internal proof fn exact_tests_give_one_form<T: Owned>(
  tile: Tile<T>,
  same: fn(T, T) -> Bool,
  other: fn(T, T) -> Bool,
) {
  require is_exact(same), is_exact(other)

  claim tile.is_canonical(same) == tile.is_canonical(other)

  unfold tile.is_canonical(same)
  unfold tile.is_canonical(other)
  if tile is :many(spread) {
    prove every slots: [Int; 8] {
      all_differ(spread.values, 0, slots, same) == all_differ(spread.values, 0, slots, other)
    }
  }
}

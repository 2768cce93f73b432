// A row of 64 values, which is mostly kept as a few distinct values and three words of bits.
//
// The same values always make the same tile, so tiles can be compared and hashed field by field.
//
// The claims here are for a `same` that's reflexive, symmetric and transitive.

part tile_palettes, tile_spreads, tile_builder, tile_edits, tile_results
part proofs/tile, proofs/tile_unique

import ./equality { is_equivalence, is_exact }
import ./slots { Slot, all_slots, has_slot, only, slots_below, slots_in }

// A tile is `few` whenever its distinct values fit in a palette. That has them in the order of
// their first slots, and then copies of the first one.
internal type Tile<T: Owned> = few(Planes, [T; palette_size]) | many(Box<Spread<T>>)

internal inline fn Tile.filled<T: Owned + Copy>(value: T) -> Tile<T> {
  claim result.is_in_order() and result.is_uniform()
  claim every slot in 0..64 { identical(result.at(slot), value) }

  :few([0; 3], [value; palette_size])
}

// A tile that has `second` in some slots, but not slot 0, and `first` in the others.
internal inline fn Tile.pair<T: Owned + Copy>(first: T, second: T, seconds: u64) -> Tile<T> {
  proved require seconds != 0, not has_slot(seconds, 0)

  claim result.is_in_order() and not result.is_uniform()
  claim every slot in 0..64 {
    identical(result.at(slot), if has_slot(seconds, slot) { second } else { first })
  }

  :few([seconds, 0, 0], [first, second, first, first, first, first, first])
}

// Returns what `pair` would need to make the tile, if it has just two values. Most bricks do.
internal inline fn Tile.as_pair(self) -> (read T, read T, u64)? {
  claim if @is_in_order() and result is some((first, second, seconds)) {
    seconds != 0 and not has_slot(seconds, 0) and every slot in 0..64 {
      identical(@at(slot), if has_slot(seconds, slot) { second } else { first })
    }
  }

  :few(planes, palette) = self else return none
  if planes[1] == 0 and planes[0] != 0 { (palette[0], palette[1], planes[0]) } else { none }
}

internal inline fn Tile.get(self, slot: Slot) -> read T {
  claim identical(result, @at(slot))

  proof slots_are_in_palette(self, slot)
  match self {
    :few(planes, palette) => palette[position_of(planes, slot)]
    :many(spread) => spread.values[spread.run_start(slot)]
  }
}

internal inline fn Tile.first(self) -> read T {
  claim if @is_in_order() { identical(result, @at(0)) }

  match self {
    :few(_, palette) => palette[0]
    :many(spread) => spread.values[0]
  }
}

internal inline fn Tile.is_uniform(self) -> Bool { self is :few(planes, _) and planes[0] == 0 }

// The slots whose value isn't the same as the one before, and perhaps slot 0.
internal inline fn Tile.breaks(self) -> u64 {
  match self {
    :few(planes, _) => (planes[0] ^ (planes[0] <<% 1))
      | (planes[1] ^ (planes[1] <<% 1))
      | (planes[2] ^ (planes[2] <<% 1))
    :many(spread) => spread.breaks
  }
}

// The slots fall into groups, each of one value. Returns the one that has `slot`, and its value.
internal inline fn Tile.group(self, slot: Slot) -> (u64, read T) {
  claim has_slot(result.0, slot) and identical(result.1, @at(slot))
  claim every other in 0..64 {
    if has_slot(result.0, other) { identical(@at(other), @at(slot)) }
  }

  proof slots_are_in_palette(self, slot)
  match self {
    :few(planes, palette) => {
      position = position_of(planes, slot)
      (slots_at(planes, position), palette[position])
    }
    :many(spread) => (spread.run(slot), spread.values[spread.run_start(slot)])
  }
}

// The first slot of each group.
internal inline fn Tile.group_starts(self) -> u64 {
  match self {
    :few(planes, _) => {
      var starts = u64(0)
      for position in 0..palette_size {
        slots = slots_at(planes, position)
        starts |= slots & ~(slots -% 1)
      }

      starts
    }
    :many(spread) => spread.breaks | 1
  }
}

// Whether two tiles have the same value in every slot.
internal fn Tile.equals(self, other: Tile<T>, same: fn(T, T) -> Bool) -> Bool {
  claim result == every slot in 0..64 { same(@at(slot), other.at(slot)) }

  var rest = all_slots
  while rest != 0 {
    invariant every slot in 0..64 { has_slot(rest, slot) or same(@at(slot), other.at(slot)) }
    decreases rest

    (our_group, ours) = @group(rest.trailing_zeros())
    (their_group, theirs) = other.group(rest.trailing_zeros())
    if not same(ours, theirs) { return false }
    rest &= ~(our_group & their_group) & (rest - 1)
  }

  true
}

// The claims are written in terms of these definitions.

// The value that the tile has in a slot.
internal spec fn Tile.at(self, slot: Slot) -> T {
  opaque

  match self {
    :few(planes, palette) => value_in(planes, palette, slot)
    :many(spread) => spread.values[start_of_run(spread.breaks, slot)]
  }
}

spec fn value_in<T: Owned>(planes: Planes, palette: [T; palette_size], slot: Slot) -> T {
  palette[if position_in(planes, slot) < palette_size { position_in(planes, slot) } else { 0 }]
}

// What's true of a tile whichever test it was made with. Each slot has a value, the palette's
// positions are in the order of their first slots, and the spare ones have the first value.
internal spec fn Tile.is_in_order(self) -> Bool {
  opaque

  match self {
    :few(planes, palette) => is_ordered(planes) and every position in 1..palette_size {
      if first_at(planes, position) == 64 { identical(palette[position], palette[0]) }
    }
    :many(spread) => not has_slot(spread.breaks, 0)
  }
}

// A tile that's in order is in the one form that its values allow.
internal spec fn Tile.is_canonical(self, same: fn(T, T) -> Bool) -> Bool {
  opaque

  match self {
    :few(planes, palette) => every position in 1..palette_size {
      first_at(planes, position) == 64
        or every earlier in 0..position { not same(palette[earlier], palette[position]) }
    }
    :many(spread) => is_crowded(spread.values, 0, same) and spread.knows_breaks(same)
  }
}

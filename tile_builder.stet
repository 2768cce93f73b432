// Makes a new tile, in the one form that its values allow.

part of tile

// Makes a tile from groups, each of which begins at the lowest slot that has no value yet. `left`
// has those slots, and `overflow` takes over once the palette is full.
//
// A tile's `rebuilt`, `map`, `updated` and `combine` each have a loop over a builder, and those
// copies stay for the proofs. One loop that took a closure was as quick, but its invariant would
// have to call that closure, which may panic, and the prover can't use the claims of such a call.
internal type Builder<T: Owned> {
  internal readonly left: u64,
  planes: Planes,
  palette: [T; palette_size],
  used: Int,
  overflow: Box<Spread<T>>?,
}

internal inline fn Builder.new<T: Owned + Copy>(slots: u64, value: T) -> Builder<T> {
  proved require has_slot(slots, 0)

  claim result.left == ~slots and result.is_new(value)
  claim every slot in 0..64 { identical(result.at(slot), value) }

  Builder { left: ~slots, planes: [0; 3], palette: [value; palette_size], used: 1, overflow: none }
}

// The value that a slot has been given.
internal inline fn Builder.get(self, slot: Slot) -> read T {
  claim identical(result, @at(slot))

  if @overflow is some(spread) { spread.values[slot] } else { @palette[position_of(@planes, slot)] }
}

// Where the next group begins.
internal inline fn Builder.next_slot(self) -> Slot? {
  if @left == 0 { none } else { @left.trailing_zeros() }
}

// Gives `value` to those slots of the next group that have no value yet.
internal inline fn Builder.add<T: Owned + Copy>(
  edit self,
  group: u64,
  value: T,
  same: fn(T, T) -> Bool,
) {
  proved require @is_sound(same), @left != 0, has_slot(group, @left.trailing_zeros())

  claim @is_sound(same)
  claim @left == old @left & ~group and @left < old @left
  claim every slot in 0..64 {
    if not has_slot(old @left, slot) {
      identical(@at(slot), (old self).at(slot))
    } else {
      has_slot(@left, slot) or same(@at(slot), value)
    }
  }

  slots = @left & group

  // The group has the lowest slot, but clearing that by itself shows a caller's check that the
  // loops over groups end.
  @left &= ~group & (@left -% 1)
  prove @left == old @left & ~group
  if @overflow is none {
    var position = 0
    while position < @used and not same(@palette[position], value) {
      invariant 0 <= position <= @used
      invariant every earlier in 0..position { not same(@palette[earlier], value) }

      position += 1
    }

    if position < palette_size {
      if position == @used {
        @palette[position] = value
        @used += 1
      }

      for k in 0..3 { @planes[k] |= slots & spread_bit(position, k) }
      proof adding_keeps_order(old @planes, @planes, old @left, group, old @used, position)
      proof adding_keeps_values(old self, self, same)
      return
    }

    @overflow = Spread<T>.of(@planes, @palette)
  }

  if edit @overflow is some(spread) { spread.store(slots, value) }
  proof overflow_is_crowded(old self, self, value, same)
}

internal inline fn Builder.finish<T: Owned + Copy>(take self, same: fn(T, T) -> Bool) -> Tile<T> {
  proved require @is_sound(same), @left == 0

  claim result.is_in_order() and result.is_canonical(same)
  claim every slot in 0..64 { same(result.at(slot), (old self).at(slot)) }

  var spread = take @overflow else return :few(@planes, take @palette)
  spread.find_breaks(all_slots, same)
  spec uneven = spread
  spread.even_out(all_slots)
  proof evening_keeps_form(uneven, spread, same)
  :many(spread)
}

// The claims are written in terms of these definitions.

// The value that a slot has been given.
internal spec fn Builder.at(self, slot: Slot) -> T {
  opaque

  if @overflow is some(spread) { spread.values[slot] } else { value_in(@planes, @palette, slot) }
}

// The slots that have values so far would make a canonical tile.
internal spec fn Builder.is_sound(self, same: fn(T, T) -> Bool) -> Bool {
  opaque

  if @overflow is some(spread) { return is_crowded(spread.values, @left, same) }
  tile = Tile<T>.few(@planes, @palette)
  has_positions_so_far(@planes, @left, @used) and tile.is_in_order() and tile.is_canonical(same)
}

// The builder has been given just one group, so it's sound whatever the test.
internal spec fn Builder.is_new(self, value: T) -> Bool {
  @overflow is none
    and @planes == [0; 3]
    and @used == 1
    and not has_slot(@left, 0)
    and every position in 0..palette_size { identical(@palette[position], value) }
}

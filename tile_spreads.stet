// A tile that has too many values for a palette keeps one for each slot.

part of tile

// A break is a slot whose value isn't the same as the one before. A run of slots between two
// breaks has the value of its start throughout, even if `same` is loose.
data Spread<T: Owned> { breaks: u64, values: [T; 64] }

inline fn Spread.run_start(self, slot: Slot) -> Slot {
  claim result == start_of_run(@breaks, slot)

  ((@breaks & (all_slots >> (63 - slot))) | 1).bit_width() - 1
}

// The slots between the breaks on either side of `slot`.
inline fn Spread.run(self, slot: Slot) -> u64 {
  claim has_slot(result, slot)
  claim every other in 0..64 {
    if has_slot(result, other) { start_of_run(@breaks, other) == start_of_run(@breaks, slot) }
  }

  proof run_has_one_start(@breaks, slot)
  later = @breaks & ~(all_slots >> (63 - slot))
  (later -% 1) & ~later & ~slots_below(@run_start(slot))
}

// The caller has to find its breaks.
fn Spread.of<T: Owned + Copy>(planes: Planes, palette: [T; palette_size]) -> Box<Spread<T>> {
  claim result.breaks == 0
  claim every slot in 0..64 {
    identical(result.values[slot], value_in(planes, palette, slot))
  }

  var spread = Box.of(Spread { breaks: 0, values: [palette[0]; 64] })
  proof no_bits_is_first(planes)
  for slot in slots_in(planes[0] | planes[1] | planes[2]) {
    invariant spread.breaks == 0
    invariant every other in 0..64 {
      identical(
        spread.values[other],
        if other < _rest.at() { value_in(planes, palette, other) } else { palette[0] },
      )
    }

    spread.values[slot] = palette[position_of(planes, slot)]
  }

  spread
}

// The caller has to bring `breaks` up to date.
inline fn Spread.store<T: Owned + Copy>(edit self, slots: u64, value: T) {
  claim @breaks == old @breaks
  claim every slot in 0..64 {
    identical(@values[slot], if has_slot(slots, slot) { value } else { (old @values)[slot] })
  }

  for slot in slots_in(slots) {
    invariant every other in 0..64 {
      identical(
        @values[other],
        if other < _rest.at() and has_slot(slots, other) { value } else { (old @values)[other] },
      )
    }

    @values[slot] = value
  }
}

// Brings `breaks` up to date for some slots.
fn Spread.find_breaks(edit self, slots: u64, same: fn(T, T) -> Bool) {
  claim identical(@values, old @values)
  claim every slot in 0..64 {
    has_slot(@breaks, slot)
      == if has_slot(slots, slot) { @breaks_at(slot, same) } else { has_slot(old @breaks, slot) }
  }

  var found = @breaks & ~slots
  for slot in slots_in(slots & ~1) {
    invariant every other in 0..64 {
      has_slot(found, other)
        == if has_slot(slots, other) {
          other < _rest.at() and @breaks_at(other, same)
        } else {
          has_slot(@breaks, other)
        }
    }

    found |= u64(not same(@values[slot - 1], @values[slot])) << slot
  }

  @breaks = found
}

// Where some slots carry on a run, gives the rest of that run the value of its start.
fn Spread.even_out<T: Owned + Copy>(edit self, slots: u64) {
  claim @is_evened(old self)

  var rest = slots & ~(@breaks | 1)
  while rest != 0 {
    invariant @is_evened(old self)
    decreases rest

    slot = rest.trailing_zeros()
    run = @run(slot)
    @store(run & ~slots_below(slot), copy @values[@run_start(slot)])
    rest &= ~run & (rest - 1)
  }
}

fn Spread.fits_in_palette(self, same: fn(T, T) -> Bool) -> Bool {
  claim result or is_crowded(@values, 0, same)

  var firsts = [u8(0); palette_size], used = 1, rest = @breaks
  while rest != 0 {
    invariant 1 <= used <= palette_size
    invariant every i in 0..palette_size { firsts[i] < 64 }
    invariant every i in 0..used {
      every j in 0..i { not same(@values[firsts[j]], @values[firsts[i]]) }
    }

    decreases rest

    slot = rest.trailing_zeros()
    rest &= rest - 1
    if firsts[..used].any(first => same(@values[first], @values[slot])) { continue }
    if used == palette_size {
      prove all_differ(@values, 0, eight_slots(i => Int(firsts[i]), slot), same)
      return false
    }

    firsts[used] = u8(slot)
    used += 1
  }

  true
}

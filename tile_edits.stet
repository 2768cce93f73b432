// Paints a tile's slots, in place.

part of tile

// Gives `value` to some slots.
internal inline fn Tile.paint<T: Owned + Copy>(
  edit self,
  slots: u64,
  value: T,
  same: fn(T, T) -> Bool,
) {
  proved require @is_in_order()

  claim @is_in_order()
  claim if (old self).is_canonical(same) { @is_painted(old self, slots, value, same) }

  if not @try_paint(slots, value, same) { @repaint(slots, value, same) }
}

// Paints a tile that has two values before and after, if slot 0 keeps its own. Otherwise it returns
// false, and changes nothing.
internal inline fn Tile.try_paint<T: Owned + Copy>(
  edit self,
  slots: u64,
  value: T,
  same: fn(T, T) -> Bool,
) -> Bool {
  proved require @is_in_order()

  claim @is_in_order()
  claim if result { not @is_uniform() } else { identical(self, old self) }

  claim if result { identical(@at(0), (old self).at(0)) }
  claim if result and (old self).is_canonical(same) { @is_painted(old self, slots, value, same) }

  :few(planes, palette) = edit self else return false
  if planes[1] != 0 { return false }
  if same(palette[0], value) {
    if planes[0] & ~slots == 0 { return false }
    planes[0] &= ~slots
    return true
  }

  if has_slot(slots, 0) or not same(palette[1], value) { return false }
  planes[0] |= slots
  true
}

// Paints a tile that has one or two values, unless it would then have a third.
inline fn repaint_pair<T: Owned + Copy>(
  edit seconds: u64,
  edit palette: [T; palette_size],
  slots: u64,
  value: T,
  same: fn(T, T) -> Bool,
) -> Bool {
  spec before = Tile<T>.few([old seconds, 0, 0], old palette)

  proved require before.is_in_order()

  claim Tile<T>.few([seconds, 0, 0], palette).is_in_order()
  claim result or (seconds == old seconds and identical(palette, old palette))
  claim if result and before.is_canonical(same) {
    Tile<T>.few([seconds, 0, 0], palette).is_painted(before, slots, value, same)
  }

  if same(palette[0], value) {
    seconds &= ~slots
  } else if seconds & ~slots == 0 or same(palette[1], value) {
    seconds |= slots
    palette[1] = value
  } else {
    return false
  }

  if has_slot(seconds, 0) {
    seconds = ~seconds
    palette[1] = palette[0]
    palette[0] = value
    for position in 2..palette_size { palette[position] = value }
  }

  if seconds == 0 { palette[1] = palette[0] }
  true
}

// Paints any tile. It only has to be built again if the palette's order changes.
internal simd fn Tile.repaint<T: Owned + Copy>(
  edit self,
  slots: u64,
  value: T,
  same: fn(T, T) -> Bool,
) {
  proved require @is_in_order()

  claim @is_in_order()
  claim if (old self).is_canonical(same) { @is_painted(old self, slots, value, same) }

  if edit self is :few(planes, palette) {
    if planes[1] == 0 and repaint_pair(edit planes[0], edit palette, slots, value, same) { return }
    var position = 0
    while position < palette_size and not same(palette[position], value) {
      invariant 0 <= position <= palette_size
      invariant position == 0 or not same(palette[0], value)

      position += 1
    }

    var painted = planes
    if position < palette_size {
      move_to(edit painted, slots, position)
      if keeps_order(planes, painted) {
        planes = painted
        return
      }
    }
  }

  if edit self is :many(spread) {
    spread.store(slots, value)
    spread.breaks &= ~slots
    edges = slots ^ (slots <<% 1)
    spread.find_breaks(edges, same)
    spec uneven = spread
    spread.even_out(edges)
    proof if (old self).is_canonical(same) and old self is :many(before) {
      runs_are_alike(before, same)
      evening_keeps_form(uneven, spread, same)
    }

    if not spread.fits_in_palette(same) { return }
  }

  self = @rebuilt(slots, value, same)
}

// Swaps the value of a slot's group for `value`, if the two are the same.
internal inline fn Tile.respell<T: Owned + Copy>(
  edit self,
  slot: Slot,
  value: T,
  same: fn(T, T) -> Bool,
) {
  proved require @is_in_order()

  claim @is_in_order()
  claim if (old self).is_canonical(same) { @is_painted(old self, 0, value, same) }

  if not same(@get(slot), value) { return }
  proof slots_are_in_palette(self, slot)
  match edit self {
    :few(planes, palette) => {
      own = position_of(planes, slot)
      for position in 0..palette_size {
        if position == own or (own == 0 and slots_at(planes, position) == 0) {
          palette[position] = value
        }
      }
    }
    :many(spread) => {
      spec before = spread
      spread.store(spread.run(slot), value)
      proof if (old self).is_canonical(same) {
        respelling_keeps_form(before, spread, slot, value, same)
      }
    }
  }
}

// Returns a new tile that has `value` in some slots, and this tile's values in the others.
// `Builder` says why this has a loop of its own.
inline fn Tile.rebuilt<T: Owned + Copy>(
  self,
  slots: u64,
  value: T,
  same: fn(T, T) -> Bool,
) -> Tile<T> {
  claim result.is_in_order() and result.is_painted(self, slots, value, same)

  (first_group, first) = @painted_group(0, slots, value)
  var builder = Builder<T>.new(first_group, first)
  while builder.next_slot() is some(slot) {
    invariant builder.is_sound(same)
    invariant every done in 0..64 {
      has_slot(builder.left, done)
        or same(builder.at(done), if has_slot(slots, done) { value } else { @at(done) })
    }

    decreases builder.left

    (group, current) = @painted_group(slot, slots, value)
    builder.add(group, current, same)
  }

  builder.finish(same)
}

// Returns what `group` would, if some slots had `value`.
inline fn Tile.painted_group<T: Owned + Copy>(self, slot: Slot, slots: u64, value: T) -> (u64, T) {
  claim has_slot(result.0, slot)
  claim every other in 0..64 {
    if has_slot(result.0, other) {
      identical(result.1, if has_slot(slots, other) { value } else { @at(other) })
    }
  }

  if has_slot(slots, slot) { return (slots, value) }
  (group, current) = @group(slot)
  (group & ~slots, current)
}

// The claims are written in terms of these definitions.

// The tile is canonical, and has `value` in some slots and what `before` had in the others.
internal spec fn Tile.is_painted(
  self,
  before: Tile<T>,
  slots: u64,
  value: T,
  same: fn(T, T) -> Bool,
) -> Bool {
  @is_canonical(same) and every slot in 0..64 {
    same(@at(slot), if has_slot(slots, slot) { value } else { before.at(slot) })
  }
}

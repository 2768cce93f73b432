// A row of 64 values, which is mostly kept as a few distinct values and three words of bits.
//
// The same values always make the same tile, so tiles can be compared and hashed field by field.
//
// The claims here are for a `same` that's reflexive, symmetric and transitive.

part proofs/tile, proofs/tile_unique

import ./equality { is_equivalence, is_exact }
import ./slots { Slot, all_slots, has_slot, only, slots_below, slots_in }

// With three planes and a tag, that many one-byte values make 32 bytes.
const palette_size = 7

// Word k has bit k of each slot's position in the palette.
type Planes = [u64; 3]

// A tile is `few` whenever its distinct values fit in a palette. That has them in the order of
// their first slots, and then copies of the first one.
internal type Tile<T: Owned> = few(Planes, [T; palette_size]) | many(Box<Spread<T>>)

// A break is a slot whose value isn't the same as the one before. A run of slots between two
// breaks has the value of its start throughout, even if `same` is loose.
data Spread<T: Owned> { breaks: u64, values: [T; 64] }

inline fn position_of(planes: Planes, slot: Slot) -> Int {
  claim result == position_in(planes, slot)

  Int((planes[0] >> slot) & 1) + 2 * Int((planes[1] >> slot) & 1) + 4 * Int((planes[2] >> slot) & 1)
}

// Every slot if bit k of a position is set, and otherwise none.
inline fn spread_bit(position: Int, k: Int) -> u64 { u64.wrap(-((position >> k) & 1)) }

inline fn slots_at(planes: Planes, position: Int) -> u64 {
  claim if 0 <= position < 8 {
    every slot in 0..64 {
      has_slot(result, slot) == (position_in(planes, slot) == position)
    }
  }

  claim if 0 <= position < 8 { result.trailing_zeros() == first_at(planes, position) }

  ~((planes[0] ^ spread_bit(position, 0))
    | (planes[1] ^ spread_bit(position, 1))
    | (planes[2] ^ spread_bit(position, 2)))
}

// Gives some slots a position in the palette.
inline fn move_to(edit planes: Planes, slots: u64, position: Int) {
  proved require 0 <= position < 8

  claim every slot in 0..64 {
    position_in(planes, slot)
      == if has_slot(slots, slot) { position } else { position_in(old planes, slot) }
  }

  for k in 0..3 { planes[k] ^= (planes[k] ^ spread_bit(position, k)) & slots }
}

// Whether the positions that were in use still are, with their first slots in order.
inline fn keeps_order(before: Planes, after: Planes) -> Bool {
  claim if result and is_ordered(before) and uses_no_more(before, after) {
    is_ordered(after) and uses_no_more(after, before)
  }

  var earlier = u64(0)
  for position in 0..palette_size {
    invariant earlier.trailing_zeros()
      == if position == 0 { 64 } else { first_at(after, position - 1) }
    invariant earlier & (earlier -% 1) == 0
    invariant have_rising_firsts(before, after, position)

    if slots_at(before, position) == 0 {
      proof rising_firsts_are_ordered(before, after, position)
      return true
    }

    slots = slots_at(after, position)
    first = slots & ~(slots -% 1)
    proof lowest_slots_compare(slots, earlier)
    if first <= earlier { return false }
    earlier = first
  }

  proof rising_firsts_are_ordered(before, after, palette_size)
  true
}

internal inline fn Tile.filled<T: Owned + Copy>(value: T) -> Tile<T> {
  claim result.is_in_order() and result.is_uniform()
  claim every slot in 0..64 { identical(result.at(slot), value) }

  :few([0; 3], [value; palette_size])
}

// A tile that has `second` in some slots, but not slot 0, and `first` in the others.
internal inline fn Tile.pair<T: Owned + Copy>(first: T, second: T, seconds: u64) -> Tile<T> {
  proved require seconds != 0, not has_slot(seconds, 0)

  claim result.is_in_order() and not result.is_uniform()
  claim every slot in 0..64 {
    identical(result.at(slot), if has_slot(seconds, slot) { second } else { first })
  }

  :few([seconds, 0, 0], [first, second, first, first, first, first, first])
}

// Returns what `pair` would need to make the tile, if it has just two values. Most bricks do.
internal inline fn Tile.as_pair(self) -> (read T, read T, u64)? {
  claim if @is_in_order() and result is some((first, second, seconds)) {
    seconds != 0 and not has_slot(seconds, 0) and every slot in 0..64 {
      identical(@at(slot), if has_slot(seconds, slot) { second } else { first })
    }
  }

  :few(planes, palette) = self else return none
  if planes[1] == 0 and planes[0] != 0 { (palette[0], palette[1], planes[0]) } else { none }
}

internal inline fn Tile.get(self, slot: Slot) -> read T {
  claim identical(result, @at(slot))

  proof slots_are_in_palette(self, slot)
  match self {
    :few(planes, palette) => palette[position_of(planes, slot)]
    :many(spread) => spread.values[spread.run_start(slot)]
  }
}

internal inline fn Tile.first(self) -> read T {
  claim if @is_in_order() { identical(result, @at(0)) }

  match self {
    :few(_, palette) => palette[0]
    :many(spread) => spread.values[0]
  }
}

internal inline fn Tile.is_uniform(self) -> Bool { self is :few(planes, _) and planes[0] == 0 }

// The slots whose value isn't the same as the one before, and perhaps slot 0.
internal inline fn Tile.breaks(self) -> u64 {
  match self {
    :few(planes, _) => (planes[0] ^ (planes[0] <<% 1))
      | (planes[1] ^ (planes[1] <<% 1))
      | (planes[2] ^ (planes[2] <<% 1))
    :many(spread) => spread.breaks
  }
}

// The slots fall into groups, each of one value. Returns the one that has `slot`, and its value.
internal inline fn Tile.group(self, slot: Slot) -> (u64, read T) {
  claim has_slot(result.0, slot) and identical(result.1, @at(slot))
  claim every other in 0..64 {
    if has_slot(result.0, other) { identical(@at(other), @at(slot)) }
  }

  proof slots_are_in_palette(self, slot)
  match self {
    :few(planes, palette) => {
      position = position_of(planes, slot)
      (slots_at(planes, position), palette[position])
    }
    :many(spread) => (spread.run(slot), spread.values[spread.run_start(slot)])
  }
}

// The first slot of each group.
internal inline fn Tile.group_starts(self) -> u64 {
  match self {
    :few(planes, _) => {
      var starts = u64(0)
      for position in 0..palette_size {
        slots = slots_at(planes, position)
        starts |= slots & ~(slots -% 1)
      }

      starts
    }
    :many(spread) => spread.breaks | 1
  }
}

inline fn Spread.run_start(self, slot: Slot) -> Slot {
  claim result == start_of_run(@breaks, slot)

  ((@breaks & (all_slots >> (63 - slot))) | 1).bit_width() - 1
}

// The slots between the breaks on either side of `slot`.
inline fn Spread.run(self, slot: Slot) -> u64 {
  claim has_slot(result, slot)
  claim every other in 0..64 {
    if has_slot(result, other) { start_of_run(@breaks, other) == start_of_run(@breaks, slot) }
  }

  proof run_has_one_start(@breaks, slot)
  later = @breaks & ~(all_slots >> (63 - slot))
  (later -% 1) & ~later & ~slots_below(@run_start(slot))
}

// Makes a tile from groups, each of which begins at the lowest slot that has no value yet. `left`
// has those slots, and `overflow` takes over once the palette is full.
internal type Builder<T: Owned> {
  internal readonly left: u64,
  planes: Planes,
  palette: [T; palette_size],
  used: Int,
  overflow: Box<Spread<T>>?,
}

internal inline fn Builder.new<T: Owned + Copy>(slots: u64, value: T) -> Builder<T> {
  proved require has_slot(slots, 0)

  claim result.left == ~slots and result.is_new(value)
  claim every slot in 0..64 { identical(result.at(slot), value) }

  Builder { left: ~slots, planes: [0; 3], palette: [value; palette_size], used: 1, overflow: none }
}

// The value that a slot has been given.
internal inline fn Builder.get(self, slot: Slot) -> read T {
  claim identical(result, @at(slot))

  if @overflow is some(spread) { spread.values[slot] } else { @palette[position_of(@planes, slot)] }
}

// Where the next group begins.
internal inline fn Builder.next_slot(self) -> Slot? {
  if @left == 0 { none } else { @left.trailing_zeros() }
}

// Gives `value` to those slots of the next group that have no value yet.
internal inline fn Builder.add<T: Owned + Copy>(
  edit self,
  group: u64,
  value: T,
  same: fn(T, T) -> Bool,
) {
  proved require @is_sound(same), @left != 0, has_slot(group, @left.trailing_zeros())

  claim @is_sound(same)
  claim @left == old @left & ~group and @left < old @left
  claim every slot in 0..64 {
    if not has_slot(old @left, slot) {
      identical(@at(slot), (old self).at(slot))
    } else {
      has_slot(@left, slot) or same(@at(slot), value)
    }
  }

  slots = @left & group

  // The group has the lowest slot, but clearing that by itself shows a caller's check that the
  // loops over groups end.
  @left &= ~group & (@left -% 1)
  prove @left == old @left & ~group
  if @overflow is none {
    var position = 0
    while position < @used and not same(@palette[position], value) {
      invariant 0 <= position <= @used
      invariant every earlier in 0..position { not same(@palette[earlier], value) }

      position += 1
    }

    if position < palette_size {
      if position == @used {
        @palette[position] = value
        @used += 1
      }

      for k in 0..3 { @planes[k] |= slots & spread_bit(position, k) }
      proof adding_keeps_order(old @planes, @planes, old @left, group, old @used, position)
      proof adding_keeps_values(old self, self, same)
      return
    }

    @overflow = Spread<T>.of(@planes, @palette)
  }

  if edit @overflow is some(spread) { spread.store(slots, value) }
  proof overflow_is_crowded(old self, self, value, same)
}

internal inline fn Builder.finish<T: Owned + Copy>(take self, same: fn(T, T) -> Bool) -> Tile<T> {
  proved require @is_sound(same), @left == 0

  claim result.is_in_order() and result.is_canonical(same)
  claim every slot in 0..64 { same(result.at(slot), (old self).at(slot)) }

  var spread = take @overflow else return :few(@planes, take @palette)
  spread.find_breaks(all_slots, same)
  spec uneven = spread
  spread.even_out(all_slots)
  proof evening_keeps_form(uneven, spread, same)
  :many(spread)
}

// The caller has to find its breaks.
fn Spread.of<T: Owned + Copy>(planes: Planes, palette: [T; palette_size]) -> Box<Spread<T>> {
  claim result.breaks == 0
  claim every slot in 0..64 {
    identical(result.values[slot], value_in(planes, palette, slot))
  }

  var spread = Box.of(Spread { breaks: 0, values: [palette[0]; 64] })
  proof no_bits_is_first(planes)
  for slot in slots_in(planes[0] | planes[1] | planes[2]) {
    invariant spread.breaks == 0
    invariant every other in 0..64 {
      identical(
        spread.values[other],
        if other < _rest.at() { value_in(planes, palette, other) } else { palette[0] },
      )
    }

    spread.values[slot] = palette[position_of(planes, slot)]
  }

  spread
}

// The caller has to bring `breaks` up to date.
inline fn Spread.store<T: Owned + Copy>(edit self, slots: u64, value: T) {
  claim @breaks == old @breaks
  claim every slot in 0..64 {
    identical(@values[slot], if has_slot(slots, slot) { value } else { (old @values)[slot] })
  }

  for slot in slots_in(slots) {
    invariant every other in 0..64 {
      identical(
        @values[other],
        if other < _rest.at() and has_slot(slots, other) { value } else { (old @values)[other] },
      )
    }

    @values[slot] = value
  }
}

// Brings `breaks` up to date for some slots.
fn Spread.find_breaks(edit self, slots: u64, same: fn(T, T) -> Bool) {
  claim identical(@values, old @values)
  claim every slot in 0..64 {
    has_slot(@breaks, slot)
      == if has_slot(slots, slot) { @breaks_at(slot, same) } else { has_slot(old @breaks, slot) }
  }

  var found = @breaks & ~slots
  for slot in slots_in(slots & ~1) {
    invariant every other in 0..64 {
      has_slot(found, other)
        == if has_slot(slots, other) {
          other < _rest.at() and @breaks_at(other, same)
        } else {
          has_slot(@breaks, other)
        }
    }

    found |= u64(not same(@values[slot - 1], @values[slot])) << slot
  }

  @breaks = found
}

// Where some slots carry on a run, gives the rest of that run the value of its start.
fn Spread.even_out<T: Owned + Copy>(edit self, slots: u64) {
  claim @is_evened(old self)

  var rest = slots & ~(@breaks | 1)
  while rest != 0 {
    invariant @is_evened(old self)
    decreases rest

    slot = rest.trailing_zeros()
    run = @run(slot)
    @store(run & ~slots_below(slot), copy @values[@run_start(slot)])
    rest &= ~run & (rest - 1)
  }
}

fn Spread.fits_in_palette(self, same: fn(T, T) -> Bool) -> Bool {
  claim result or is_crowded(@values, 0, same)

  var firsts = [u8(0); palette_size], used = 1, rest = @breaks
  while rest != 0 {
    invariant 1 <= used <= palette_size
    invariant every i in 0..palette_size { firsts[i] < 64 }
    invariant every i in 0..used {
      every j in 0..i { not same(@values[firsts[j]], @values[firsts[i]]) }
    }

    decreases rest

    slot = rest.trailing_zeros()
    rest &= rest - 1
    if firsts[..used].any(first => same(@values[first], @values[slot])) { continue }
    if used == palette_size {
      prove all_differ(@values, 0, eight_slots(i => Int(firsts[i]), slot), same)
      return false
    }

    firsts[used] = u8(slot)
    used += 1
  }

  true
}

// Gives `value` to some slots.
internal inline fn Tile.paint<T: Owned + Copy>(
  edit self,
  slots: u64,
  value: T,
  same: fn(T, T) -> Bool,
) {
  proved require @is_in_order()

  claim @is_in_order()
  claim if (old self).is_canonical(same) { @is_painted(old self, slots, value, same) }

  if not @try_paint(slots, value, same) { @repaint(slots, value, same) }
}

// Paints a tile that has two values before and after, if slot 0 keeps its own. Otherwise it returns
// false, and changes nothing.
internal inline fn Tile.try_paint<T: Owned + Copy>(
  edit self,
  slots: u64,
  value: T,
  same: fn(T, T) -> Bool,
) -> Bool {
  proved require @is_in_order()

  claim @is_in_order()
  claim if result { not @is_uniform() } else { identical(self, old self) }

  claim if result { identical(@at(0), (old self).at(0)) }
  claim if result and (old self).is_canonical(same) { @is_painted(old self, slots, value, same) }

  :few(planes, palette) = edit self else return false
  if planes[1] != 0 { return false }
  if same(palette[0], value) {
    if planes[0] & ~slots == 0 { return false }
    planes[0] &= ~slots
    return true
  }

  if has_slot(slots, 0) or not same(palette[1], value) { return false }
  planes[0] |= slots
  true
}

// Paints a tile that has one or two values, unless it would then have a third.
inline fn repaint_pair<T: Owned + Copy>(
  edit seconds: u64,
  edit palette: [T; palette_size],
  slots: u64,
  value: T,
  same: fn(T, T) -> Bool,
) -> Bool {
  spec before = Tile<T>.few([old seconds, 0, 0], old palette)

  proved require before.is_in_order()

  claim Tile<T>.few([seconds, 0, 0], palette).is_in_order()
  claim result or (seconds == old seconds and identical(palette, old palette))
  claim if result and before.is_canonical(same) {
    Tile<T>.few([seconds, 0, 0], palette).is_painted(before, slots, value, same)
  }

  if same(palette[0], value) {
    seconds &= ~slots
  } else if seconds & ~slots == 0 or same(palette[1], value) {
    seconds |= slots
    palette[1] = value
  } else {
    return false
  }

  if has_slot(seconds, 0) {
    seconds = ~seconds
    palette[1] = palette[0]
    palette[0] = value
    for position in 2..palette_size { palette[position] = value }
  }

  if seconds == 0 { palette[1] = palette[0] }
  true
}

// Paints any tile. It only has to be built again if the palette's order changes.
internal simd fn Tile.repaint<T: Owned + Copy>(
  edit self,
  slots: u64,
  value: T,
  same: fn(T, T) -> Bool,
) {
  proved require @is_in_order()

  claim @is_in_order()
  claim if (old self).is_canonical(same) { @is_painted(old self, slots, value, same) }

  if edit self is :few(planes, palette) {
    if planes[1] == 0 and repaint_pair(edit planes[0], edit palette, slots, value, same) { return }
    var position = 0
    while position < palette_size and not same(palette[position], value) {
      invariant 0 <= position <= palette_size
      invariant position == 0 or not same(palette[0], value)

      position += 1
    }

    var painted = planes
    if position < palette_size {
      move_to(edit painted, slots, position)
      if keeps_order(planes, painted) {
        planes = painted
        return
      }
    }
  }

  if edit self is :many(spread) {
    spread.store(slots, value)
    spread.breaks &= ~slots
    edges = slots ^ (slots <<% 1)
    spread.find_breaks(edges, same)
    spec uneven = spread
    spread.even_out(edges)
    proof if (old self).is_canonical(same) and old self is :many(before) {
      runs_are_alike(before, same)
      evening_keeps_form(uneven, spread, same)
    }

    if not spread.fits_in_palette(same) { return }
  }

  self = @rebuilt(slots, value, same)
}

// Swaps the value of a slot's group for `value`, if the two are the same.
internal inline fn Tile.respell<T: Owned + Copy>(
  edit self,
  slot: Slot,
  value: T,
  same: fn(T, T) -> Bool,
) {
  proved require @is_in_order()

  claim @is_in_order()
  claim if (old self).is_canonical(same) { @is_painted(old self, 0, value, same) }

  if not same(@get(slot), value) { return }
  proof slots_are_in_palette(self, slot)
  match edit self {
    :few(planes, palette) => {
      own = position_of(planes, slot)
      for position in 0..palette_size {
        if position == own or (own == 0 and slots_at(planes, position) == 0) {
          palette[position] = value
        }
      }
    }
    :many(spread) => {
      spec before = spread
      spread.store(spread.run(slot), value)
      proof if (old self).is_canonical(same) {
        respelling_keeps_form(before, spread, slot, value, same)
      }
    }
  }
}

// Returns a new tile that has `value` in some slots, and this tile's values in the others.
inline fn Tile.rebuilt<T: Owned + Copy>(
  self,
  slots: u64,
  value: T,
  same: fn(T, T) -> Bool,
) -> Tile<T> {
  claim result.is_in_order() and result.is_painted(self, slots, value, same)

  (first_group, first) = @painted_group(0, slots, value)
  var builder = Builder<T>.new(first_group, first)
  while builder.next_slot() is some(slot) {
    invariant builder.is_sound(same)
    invariant every done in 0..64 {
      has_slot(builder.left, done)
        or same(builder.at(done), if has_slot(slots, done) { value } else { @at(done) })
    }

    decreases builder.left

    (group, current) = @painted_group(slot, slots, value)
    builder.add(group, current, same)
  }

  builder.finish(same)
}

// Returns what `group` would, if some slots had `value`.
inline fn Tile.painted_group<T: Owned + Copy>(self, slot: Slot, slots: u64, value: T) -> (u64, T) {
  claim has_slot(result.0, slot)
  claim every other in 0..64 {
    if has_slot(result.0, other) {
      identical(result.1, if has_slot(slots, other) { value } else { @at(other) })
    }
  }

  if has_slot(slots, slot) { return (slots, value) }
  (group, current) = @group(slot)
  (group & ~slots, current)
}

// Returns a tile of converted values. `convert` is called once for each group, in the order of
// their first slots.
internal inline fn Tile.map<T: Owned, U: Owned + Copy, E>(
  self,
  convert: fn(T) -> U fails E,
  same: fn(U, U) -> Bool,
) -> Tile<U> fails E {
  claim if succeeds { result.is_in_order() and result.is_canonical(same) }
  claim if succeeds {
    every slot in 0..64 { same(result.at(slot), convert(@at(slot))) }
  }

  (first_group, first) = @group(0)
  var builder = Builder<U>.new(first_group, convert(first))
  while builder.next_slot() is some(slot) {
    invariant builder.is_sound(same)
    invariant every done in 0..64 {
      has_slot(builder.left, done) or same(builder.at(done), convert(@at(done)))
    }

    decreases builder.left

    (group, value) = @group(slot)
    builder.add(group, convert(value), same)
  }

  builder.finish(same)
}

// Returns a tile whose values are converted in some slots, and as they were in the others.
// `convert` is called as in `map`, but only for the groups that have one of those slots.
internal fn Tile.updated<T: Owned + Copy, E>(
  self,
  slots: u64,
  convert: fn(T) -> T fails E,
  same: fn(T, T) -> Bool,
) -> Tile<T> fails E {
  proved require @is_in_order()

  claim succeeds == every slot in 0..64 {
    if has_slot(slots, slot) { convert(@at(slot)) succeeds }
  }

  claim if succeeds { result.is_in_order() and result.is_canonical(same) }
  claim if succeeds {
    every slot in 0..64 {
      is_updated(result.at(slot), @at(slot), has_slot(slots, slot), convert, same)
    }
  }

  (first_group, first) = @updated_group(0, slots, convert)
  var builder = Builder<T>.new(first_group, first)
  while builder.next_slot() is some(slot) {
    invariant every done in 0..64 {
      has_slot(builder.left, done)
        or is_updated(builder.at(done), @at(done), has_slot(slots, done), convert, same)
    }

    decreases builder.left

    (group, value) = @updated_group(slot, slots, convert)
    builder.add(group, value, same)
  }

  builder.finish(same)
}

// Returns what `group` would, if some slots' values were converted.
inline fn Tile.updated_group<T: Owned + Copy, E>(
  self,
  slot: Slot,
  slots: u64,
  convert: fn(T) -> T fails E,
) -> (u64, T) fails E {
  proved require @is_in_order()

  claim succeeds == (not has_slot(slots, slot) or convert(@at(slot)) succeeds)
  claim if succeeds { has_slot(result.0, slot) }
  claim if succeeds {
    identical(result.1, if has_slot(slots, slot) { convert(@at(slot)) } else { @at(slot) })
  }

  claim if succeeds {
    every other in 0..64 {
      if has_slot(result.0, other) {
        has_slot(slots, other) == has_slot(slots, slot) and identical(@at(other), @at(slot))
      }
    }
  }

  (group, value) = @group(slot)
  if has_slot(slots, slot) { (group & slots, convert(value)) } else { (group & ~slots, value) }
}

// Returns a tile of merged values. `merge` is called as `map` calls `convert`, for each overlap of
// two groups.
internal inline fn Tile.combine<T: Owned, U: Owned, V: Owned + Copy, E>(
  self,
  other: Tile<U>,
  merge: fn(T, U) -> V fails E,
  same: fn(V, V) -> Bool,
) -> Tile<V> fails E {
  claim if succeeds { result.is_in_order() and result.is_canonical(same) }
  claim if succeeds {
    every slot in 0..64 { same(result.at(slot), merge(@at(slot), other.at(slot))) }
  }

  (first_group, first) = @merge_groups(other, 0, merge)
  var builder = Builder<V>.new(first_group, first)
  while builder.next_slot() is some(slot) {
    invariant builder.is_sound(same)
    invariant every done in 0..64 {
      has_slot(builder.left, done) or same(builder.at(done), merge(@at(done), other.at(done)))
    }

    decreases builder.left

    (group, value) = @merge_groups(other, slot, merge)
    builder.add(group, value, same)
  }

  builder.finish(same)
}

// Returns the overlap of the two tiles' groups at a slot, and their merged value.
internal inline fn Tile.merge_groups<T: Owned, U: Owned, V: Owned, E>(
  self,
  other: Tile<U>,
  slot: Slot,
  merge: fn(T, U) -> V fails E,
) -> (u64, V) fails E {
  claim if succeeds { has_slot(result.0, slot) }
  claim if succeeds {
    every each in 0..64 {
      if has_slot(result.0, each) { identical(result.1, merge(@at(each), other.at(each))) }
    }
  }

  (our_group, ours) = @group(slot)
  (their_group, theirs) = other.group(slot)
  (our_group & their_group, merge(ours, theirs))
}

// Whether two tiles have the same value in every slot.
internal fn Tile.equals(self, other: Tile<T>, same: fn(T, T) -> Bool) -> Bool {
  claim result == every slot in 0..64 { same(@at(slot), other.at(slot)) }

  var rest = all_slots
  while rest != 0 {
    invariant every slot in 0..64 { has_slot(rest, slot) or same(@at(slot), other.at(slot)) }
    decreases rest

    (our_group, ours) = @group(rest.trailing_zeros())
    (their_group, theirs) = other.group(rest.trailing_zeros())
    if not same(ours, theirs) { return false }
    rest &= ~(our_group & their_group) & (rest - 1)
  }

  true
}

// The claims are written in terms of these definitions.

// The value that the tile has in a slot.
internal spec fn Tile.at(self, slot: Slot) -> T {
  opaque

  match self {
    :few(planes, palette) => value_in(planes, palette, slot)
    :many(spread) => spread.values[start_of_run(spread.breaks, slot)]
  }
}

spec fn value_in<T: Owned>(planes: Planes, palette: [T; palette_size], slot: Slot) -> T {
  palette[if position_in(planes, slot) < palette_size { position_in(planes, slot) } else { 0 }]
}

// What's true of a tile whichever test it was made with. Each slot has a value, the palette's
// positions are in the order of their first slots, and the spare ones have the first value.
internal spec fn Tile.is_in_order(self) -> Bool {
  opaque

  match self {
    :few(planes, palette) => is_ordered(planes) and every position in 1..palette_size {
      if first_at(planes, position) == 64 { identical(palette[position], palette[0]) }
    }
    :many(spread) => not has_slot(spread.breaks, 0)
  }
}

// A tile that's in order is in the one form that its values allow.
internal spec fn Tile.is_canonical(self, same: fn(T, T) -> Bool) -> Bool {
  opaque

  match self {
    :few(planes, palette) => every position in 1..palette_size {
      first_at(planes, position) == 64
        or every earlier in 0..position { not same(palette[earlier], palette[position]) }
    }
    :many(spread) => is_crowded(spread.values, 0, same) and spread.knows_breaks(same)
  }
}

// The tile is canonical, and has `value` in some slots and what `before` had in the others.
internal spec fn Tile.is_painted(
  self,
  before: Tile<T>,
  slots: u64,
  value: T,
  same: fn(T, T) -> Bool,
) -> Bool {
  @is_canonical(same) and every slot in 0..64 {
    same(@at(slot), if has_slot(slots, slot) { value } else { before.at(slot) })
  }
}

// An update has left `value` where there was `held`, which is inside its box or not.
internal spec fn is_updated<T: Owned, E>(
  value: T,
  held: T,
  is_inside: Bool,
  convert: fn(T) -> T fails E,
  same: fn(T, T) -> Bool,
) -> Bool {
  if is_inside {
    convert(held) returns converted and same(value, converted)
  } else {
    same(value, held)
  }
}

// The value that a slot has been given.
internal spec fn Builder.at(self, slot: Slot) -> T {
  opaque

  if @overflow is some(spread) { spread.values[slot] } else { value_in(@planes, @palette, slot) }
}

// The slots that have values so far would make a canonical tile.
internal spec fn Builder.is_sound(self, same: fn(T, T) -> Bool) -> Bool {
  opaque

  if @overflow is some(spread) { return is_crowded(spread.values, @left, same) }
  tile = Tile<T>.few(@planes, @palette)
  has_positions_so_far(@planes, @left, @used) and tile.is_in_order() and tile.is_canonical(same)
}

// The builder has been given just one group, so it's sound whatever the test.
internal spec fn Builder.is_new(self, value: T) -> Bool {
  @overflow is none
    and @planes == [0; 3]
    and @used == 1
    and not has_slot(@left, 0)
    and every position in 0..palette_size { identical(@palette[position], value) }
}

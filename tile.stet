// A row of 64 values, which is mostly kept as a few distinct values and three words of bits. Sets
// of its slots are masks, with a bit for each.
//
// The same values always make the same tile, so tiles can be compared and hashed field by field.

internal type Slot = Int where 0 <= it < 64

internal const all_slots = u64.max_value()

// With three planes and a tag, that many one-byte values make 32 bytes.
const palette_size = 7

// Word k has bit k of each slot's position in the palette.
type Planes = [u64; 3]

// A tile is `few` whenever its distinct values fit in a palette. That has them in the order of
// their first slots, and then copies of the first one.
internal type Tile<T: Owned> = few(Planes, [T; palette_size]) | many(Box<Spread<T>>)

// `changes` has the slots whose value isn't the same as the one before. A run of slots between two
// changes is always read at its start, so that it has one value even if `same` is loose.
data Spread<T: Owned> { changes: u64, values: [T; 64] }

internal fn only(slot: Slot) -> u64 { u64(1) << slot }
internal fn slots_below(slot: Slot) -> u64 { only(slot) - 1 }
internal fn has_slot(slots: u64, slot: Slot) -> Bool { (slots >> slot) & 1 != 0 }

// Calls `visit` with each slot of a mask, lowest first.
internal inline fn each_slot<E>(slots: u64, visit: fn(Slot) fails E) fails E {
  var rest = slots
  while rest != 0 {
    visit(rest.trailing_zeros())
    rest &= rest - 1
  }
}

inline fn position_of(planes: Planes, slot: Slot) -> Int {
  Int((planes[0] >> slot) & 1) + 2 * Int((planes[1] >> slot) & 1) + 4 * Int((planes[2] >> slot) & 1)
}

// Every slot if bit k of a position is set, and otherwise none.
inline fn spread_bit(position: Int, k: Int) -> u64 { u64.wrap(-((position >> k) & 1)) }

inline fn slots_at(planes: Planes, position: Int) -> u64 {
  ~((planes[0] ^ spread_bit(position, 0))
    | (planes[1] ^ spread_bit(position, 1))
    | (planes[2] ^ spread_bit(position, 2)))
}

// Gives some slots a position in the palette.
inline fn move_to(edit planes: Planes, slots: u64, position: Int) {
  for k in 0..3 { planes[k] ^= (planes[k] ^ spread_bit(position, k)) & slots }
}

// Whether the positions that were in use still are, with their first slots in order.
inline fn keeps_order(before: Planes, after: Planes) -> Bool {
  var earlier = u64(0)
  for position in 0..palette_size {
    if slots_at(before, position) == 0 { return true }
    slots = slots_at(after, position)
    first = slots & ~(slots -% 1)
    if first <= earlier { return false }
    earlier = first
  }

  true
}

internal inline fn Tile.filled<T: Owned + Copy>(value: T) -> Tile<T> {
  :few([0; 3], [value; palette_size])
}

// A tile that has `second` in some slots, but not slot 0, and `first` in the others.
internal inline fn Tile.pair<T: Owned + Copy>(first: T, second: T, seconds: u64) -> Tile<T> {
  :few([seconds, 0, 0], [first, second, first, first, first, first, first])
}

// Returns what `pair` would need to make the tile, if it has just two values. Most bricks do.
internal inline fn Tile.as_pair(self) -> (read T, read T, u64)? {
  :few(planes, palette) = self else return none
  if planes[1] == 0 and planes[0] != 0 { (palette[0], palette[1], planes[0]) } else { none }
}

internal inline fn Tile.get(self, slot: Slot) -> read T {
  match self {
    :few(planes, palette) => palette[position_of(planes, slot)]
    :many(spread) => spread.values[spread.run_start(slot)]
  }
}

internal inline fn Tile.first(self) -> read T {
  match self {
    :few(_, palette) => palette[0]
    :many(spread) => spread.values[0]
  }
}

internal inline fn Tile.is_uniform(self) -> Bool { self is :few(planes, _) and planes[0] == 0 }

// The slots whose value isn't the same as the one before, and perhaps slot 0.
internal inline fn Tile.changes(self) -> u64 {
  match self {
    :few(planes, _) => (planes[0] ^ (planes[0] <<% 1))
      | (planes[1] ^ (planes[1] <<% 1))
      | (planes[2] ^ (planes[2] <<% 1))
    :many(spread) => spread.changes
  }
}

// The slots fall into patches, each of one value. Returns the one that has `slot`, and its value.
internal inline fn Tile.patch(self, slot: Slot) -> (u64, read T) {
  match self {
    :few(planes, palette) => {
      position = position_of(planes, slot)
      (slots_at(planes, position), palette[position])
    }
    :many(spread) => (spread.run(slot), spread.values[spread.run_start(slot)])
  }
}

inline fn Spread.run_start(self, slot: Slot) -> Slot {
  ((@changes & (all_slots >> (63 - slot))) | 1).bit_width() - 1
}

// The slots between the changes on either side of `slot`.
inline fn Spread.run(self, slot: Slot) -> u64 {
  later = @changes & ~(all_slots >> (63 - slot))
  (later -% 1) & ~later & ~slots_below(@run_start(slot))
}

// Makes a tile from patches that don't overlap, each of which begins at the lowest slot that has no
// value yet. `left` has those slots, and `overflow` takes over once the palette is full.
internal type Builder<T: Owned> {
  internal readonly left: u64,
  planes: Planes,
  palette: [T; palette_size],
  used: Int,
  overflow: Box<Spread<T>>?,
}

internal inline fn Builder.new<T: Owned + Copy>(slots: u64, value: T) -> Builder<T> {
  Builder { left: ~slots, planes: [0; 3], palette: [value; palette_size], used: 1, overflow: none }
}

// The value that a slot has been given.
internal inline fn Builder.get(self, slot: Slot) -> read T {
  if @overflow is some(spread) { spread.values[slot] } else { @palette[position_of(@planes, slot)] }
}

// Where the next patch begins.
internal inline fn Builder.next_slot(self) -> Slot? {
  if @left == 0 { none } else { @left.trailing_zeros() }
}

internal inline fn Builder.add<T: Owned + Copy>(
  edit self,
  slots: u64,
  value: T,
  same: fn(T, T) -> Bool,
) {
  @left &= ~slots
  if @overflow is none {
    var position = 0
    while position < @used and not same(@palette[position], value) { position += 1 }
    if position < palette_size {
      if position == @used {
        @palette[position] = value
        @used += 1
      }

      for k in 0..3 { @planes[k] |= slots & spread_bit(position, k) }
      return
    }

    @overflow = Spread<T>.of(@planes, @palette)
  }

  if edit @overflow is some(spread) { each_slot(slots, slot => spread.values[slot] = value) }
}

internal inline fn Builder.finish(take self, same: fn(T, T) -> Bool) -> Tile<T> {
  var spread = take @overflow else return :few(@planes, take @palette)
  spread.find_changes(all_slots, same)
  :many(spread)
}

// Makes a tile from the patches that `patch_at` returns, given the slot where each begins.
inline fn build<T: Owned + Copy, E>(
  patch_at: fn(Slot) -> (u64, T) fails E,
  same: fn(T, T) -> Bool,
) -> Tile<T> fails E {
  (first_slots, first) = patch_at(0)
  var builder = Builder<T>.new(first_slots, first)
  while builder.next_slot() is some(slot) {
    (slots, value) = patch_at(slot)
    builder.add(slots, value, same)
  }

  builder.finish(same)
}

// The caller has to find its changes.
fn Spread.of<T: Owned + Copy>(planes: Planes, palette: [T; palette_size]) -> Box<Spread<T>> {
  var spread = Box.of(Spread { changes: 0, values: [palette[0]; 64] })
  each_slot(planes[0] | planes[1] | planes[2], slot => {
    spread.values[slot] = palette[position_of(planes, slot)]
  })

  spread
}

// Brings `changes` up to date for some slots.
fn Spread.find_changes(edit self, slots: u64, same: fn(T, T) -> Bool) {
  var found = @changes & ~slots
  each_slot(slots & ~1, slot => found |= u64(not same(@values[slot - 1], @values[slot])) << slot)
  @changes = found
}

fn Spread.fits_in_palette(self, same: fn(T, T) -> Bool) -> Bool {
  var firsts = [u8(0); palette_size], used = 1, rest = @changes
  while rest != 0 {
    slot = rest.trailing_zeros()
    rest &= rest - 1
    if firsts[..used].any(first => same(@values[first], @values[slot])) { continue }
    if used == palette_size { return false }
    firsts[used] = u8(slot)
    used += 1
  }

  true
}

// Gives `value` to some slots.
internal inline fn Tile.paint<T: Owned + Copy>(
  edit self,
  slots: u64,
  value: T,
  same: fn(T, T) -> Bool,
) {
  if not @try_paint(slots, value, same) { @repaint(slots, value, same) }
}

// Paints a tile that has two values before and after, if slot 0 keeps its own. Otherwise it returns
// false, and changes nothing.
internal inline fn Tile.try_paint<T: Owned + Copy>(
  edit self,
  slots: u64,
  value: T,
  same: fn(T, T) -> Bool,
) -> Bool {
  :few(planes, palette) = edit self else return false
  if planes[1] != 0 { return false }
  if same(palette[0], value) {
    if planes[0] & ~slots == 0 { return false }
    planes[0] &= ~slots
    return true
  }

  if has_slot(slots, 0) or not same(palette[1], value) { return false }
  planes[0] |= slots
  true
}

// Paints a tile that has one or two values, unless it would then have a third.
inline fn repaint_pair<T: Owned + Copy>(
  edit seconds: u64,
  edit palette: [T; palette_size],
  slots: u64,
  value: T,
  same: fn(T, T) -> Bool,
) -> Bool {
  if same(palette[0], value) {
    seconds &= ~slots
  } else if seconds & ~slots == 0 or same(palette[1], value) {
    seconds |= slots
    palette[1] = value
  } else {
    return false
  }

  if has_slot(seconds, 0) {
    seconds = ~seconds
    palette[1] = palette[0]
    palette[0] = value
    for position in 2..palette_size { palette[position] = value }
  }

  if seconds == 0 { palette[1] = palette[0] }
  true
}

// Paints any tile. It only has to be built again if the palette's order changes.
internal simd fn Tile.repaint<T: Owned + Copy>(
  edit self,
  slots: u64,
  value: T,
  same: fn(T, T) -> Bool,
) {
  if edit self is :few(planes, palette) {
    if planes[1] == 0 and repaint_pair(edit planes[0], edit palette, slots, value, same) { return }
    var position = 0
    while position < palette_size and not same(palette[position], value) { position += 1 }
    var painted = planes
    if position < palette_size {
      move_to(edit painted, slots, position)
      if keeps_order(planes, painted) {
        planes = painted
        return
      }
    }
  }

  if edit self is :many(spread) {
    each_slot(slots, slot => spread.values[slot] = value)
    spread.changes &= ~slots
    spread.find_changes(slots ^ (slots <<% 1), same)
    if not spread.fits_in_palette(same) { return }
  }

  self = build(slot => {
    if has_slot(slots, slot) { return (slots, value) }
    (patch, current) = @patch(slot)
    (patch & ~slots, current)
  }, same)
}

// Returns a tile of converted values. `convert` is called once for each patch, in the order of
// their first slots.
internal inline fn Tile.map<T: Owned, U: Owned + Copy, E>(
  self,
  convert: fn(T) -> U fails E,
  same: fn(U, U) -> Bool,
) -> Tile<U> fails E {
  build(slot => {
    (patch, value) = @patch(slot)
    (patch, convert(value))
  }, same)
}

// Calls `visit` with each of some slots and its value, lowest first.
internal inline fn Tile.each_value<T: Owned, E>(self, slots: u64, visit: fn(Slot, T) fails E)
    fails E {
  if self is :few(planes, palette) and planes[1] == 0 {
    seconds = planes[0]
    each_slot(slots, slot => visit(slot, palette[(seconds >> slot) & 1]))
  } else {
    each_slot(slots, slot => visit(slot, @get(slot)))
  }
}

// Returns a tile of merged values. `merge` is called as `map` calls `convert`, for each overlap of
// two patches.
internal inline fn Tile.combine<T: Owned, U: Owned, V: Owned + Copy, E>(
  self,
  other: Tile<U>,
  merge: fn(T, U) -> V fails E,
  same: fn(V, V) -> Bool,
) -> Tile<V> fails E {
  build(slot => @merge_patches(other, slot, merge), same)
}

// Returns the overlap of the two tiles' patches at a slot, and their merged value.
internal inline fn Tile.merge_patches<T: Owned, U: Owned, V: Owned, E>(
  self,
  other: Tile<U>,
  slot: Slot,
  merge: fn(T, U) -> V fails E,
) -> (u64, V) fails E {
  (our_patch, ours) = @patch(slot)
  (their_patch, theirs) = other.patch(slot)
  (our_patch & their_patch, merge(ours, theirs))
}

// Whether two tiles have the same value in every slot.
internal fn Tile.equals(self, other: Tile<T>, same: fn(T, T) -> Bool) -> Bool {
  var rest = all_slots
  while rest != 0 {
    (our_patch, ours) = @patch(rest.trailing_zeros())
    (their_patch, theirs) = other.patch(rest.trailing_zeros())
    if not same(ours, theirs) { return false }
    rest &= ~(our_patch & their_patch)
  }

  true
}

// Only claims call the rest.

// Each slot has a value, and the palette's positions are in the order of their first slots.
internal fn Tile.is_in_order(self) -> Bool {
  match self {
    :few(planes, _) => slots_at(planes, palette_size) == 0 and every position in 1..palette_size {
      slots_at(planes, position) == 0
        or slots_at(planes, position - 1).trailing_zeros()
          < slots_at(planes, position).trailing_zeros()
    }
    :many(spread) => not has_slot(spread.changes, 0)
  }
}

// A tile that's in order is in the one form that its values allow.
internal fn Tile.is_canonical(self, same: fn(T, T) -> Bool) -> Bool {
  match self {
    :few(planes, palette) => every position in 1..palette_size {
      if slots_at(planes, position) == 0 {
        same(palette[0], palette[position])
      } else {
        not palette[..position].any(earlier => same(earlier, palette[position]))
      }
    }
    :many(spread) => not spread.fits_in_palette(same) and every slot in 1..64 {
      has_slot(spread.changes, slot) != same(spread.values[slot - 1], spread.values[slot])
    }
  }
}

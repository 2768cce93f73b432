// A tile of a few values lists them in a palette. Its planes say which of those each slot has.

part of tile

// With three planes and a tag, that many one-byte values make 32 bytes.
const palette_size = 7

// Word k has bit k of each slot's position in the palette.
type Planes = [u64; 3]

inline fn position_of(planes: Planes, slot: Slot) -> Int {
  claim result == position_in(planes, slot)

  Int((planes[0] >> slot) & 1) + 2 * Int((planes[1] >> slot) & 1) + 4 * Int((planes[2] >> slot) & 1)
}

// Every slot if bit k of a position is set, and otherwise none.
inline fn spread_bit(position: Int, k: Int) -> u64 { u64.wrap(-((position >> k) & 1)) }

inline fn slots_at(planes: Planes, position: Int) -> u64 {
  claim if 0 <= position < 8 {
    every slot in 0..64 {
      has_slot(result, slot) == (position_in(planes, slot) == position)
    }
  }

  claim if 0 <= position < 8 { result.trailing_zeros() == first_at(planes, position) }

  ~((planes[0] ^ spread_bit(position, 0))
    | (planes[1] ^ spread_bit(position, 1))
    | (planes[2] ^ spread_bit(position, 2)))
}

// Gives some slots a position in the palette.
inline fn move_to(edit planes: Planes, slots: u64, position: Int) {
  proved require 0 <= position < 8

  claim every slot in 0..64 {
    position_in(planes, slot)
      == if has_slot(slots, slot) { position } else { position_in(old planes, slot) }
  }

  for k in 0..3 { planes[k] ^= (planes[k] ^ spread_bit(position, k)) & slots }
}

// Whether the positions that were in use still are, with their first slots in order.
inline fn keeps_order(before: Planes, after: Planes) -> Bool {
  claim if result and is_ordered(before) and uses_no_more(before, after) {
    is_ordered(after) and uses_no_more(after, before)
  }

  var earlier = u64(0)
  for position in 0..palette_size {
    invariant earlier.trailing_zeros()
      == if position == 0 { 64 } else { first_at(after, position - 1) }
    invariant earlier & (earlier -% 1) == 0
    invariant have_rising_firsts(before, after, position)

    if slots_at(before, position) == 0 {
      proof rising_firsts_are_ordered(before, after, position)
      return true
    }

    slots = slots_at(after, position)
    first = slots & ~(slots -% 1)
    proof lowest_slots_compare(slots, earlier)
    if first <= earlier { return false }
    earlier = first
  }

  proof rising_firsts_are_ordered(before, after, palette_size)
  true
}

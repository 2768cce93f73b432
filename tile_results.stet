// Makes new tiles by mapping, updating and combining. The three loops are alike, but each needs its
// own invariant to be proved, as the comment on `Builder` explains.

part of tile

// Returns a tile of converted values. `convert` is called once for each group, in the order of
// their first slots.
internal inline fn Tile.map<T: Owned, U: Owned + Copy, E>(
  self,
  convert: fn(T) -> U fails E,
  same: fn(U, U) -> Bool,
) -> Tile<U> fails E {
  claim if succeeds { result.is_in_order() and result.is_canonical(same) }
  claim if succeeds {
    every slot in 0..64 { same(result.at(slot), convert(@at(slot))) }
  }

  (first_group, first) = @group(0)
  var builder = Builder<U>.new(first_group, convert(first))
  while builder.next_slot() is some(slot) {
    invariant builder.is_sound(same)
    invariant every done in 0..64 {
      has_slot(builder.left, done) or same(builder.at(done), convert(@at(done)))
    }

    decreases builder.left

    (group, value) = @group(slot)
    builder.add(group, convert(value), same)
  }

  builder.finish(same)
}

// Returns a tile whose values are converted in some slots, and as they were in the others.
// `convert` is called as in `map`, but only for the groups that have one of those slots.
internal fn Tile.updated<T: Owned + Copy, E>(
  self,
  slots: u64,
  convert: fn(T) -> T fails E,
  same: fn(T, T) -> Bool,
) -> Tile<T> fails E {
  proved require @is_in_order()

  claim succeeds == every slot in 0..64 {
    if has_slot(slots, slot) { convert(@at(slot)) succeeds }
  }

  claim if succeeds { result.is_in_order() and result.is_canonical(same) }
  claim if succeeds {
    every slot in 0..64 {
      is_updated(result.at(slot), @at(slot), has_slot(slots, slot), convert, same)
    }
  }

  (first_group, first) = @updated_group(0, slots, convert)
  var builder = Builder<T>.new(first_group, first)
  while builder.next_slot() is some(slot) {
    invariant every done in 0..64 {
      has_slot(builder.left, done)
        or is_updated(builder.at(done), @at(done), has_slot(slots, done), convert, same)
    }

    decreases builder.left

    (group, value) = @updated_group(slot, slots, convert)
    builder.add(group, value, same)
  }

  builder.finish(same)
}

// Returns what `group` would, if some slots' values were converted.
inline fn Tile.updated_group<T: Owned + Copy, E>(
  self,
  slot: Slot,
  slots: u64,
  convert: fn(T) -> T fails E,
) -> (u64, T) fails E {
  proved require @is_in_order()

  claim succeeds == (not has_slot(slots, slot) or convert(@at(slot)) succeeds)
  claim if succeeds { has_slot(result.0, slot) }
  claim if succeeds {
    identical(result.1, if has_slot(slots, slot) { convert(@at(slot)) } else { @at(slot) })
  }

  claim if succeeds {
    every other in 0..64 {
      if has_slot(result.0, other) {
        has_slot(slots, other) == has_slot(slots, slot) and identical(@at(other), @at(slot))
      }
    }
  }

  (group, value) = @group(slot)
  if has_slot(slots, slot) { (group & slots, convert(value)) } else { (group & ~slots, value) }
}

// Returns a tile of merged values. `merge` is called as `map` calls `convert`, for each overlap of
// two groups.
internal inline fn Tile.combine<T: Owned, U: Owned, V: Owned + Copy, E>(
  self,
  other: Tile<U>,
  merge: fn(T, U) -> V fails E,
  same: fn(V, V) -> Bool,
) -> Tile<V> fails E {
  claim if succeeds { result.is_in_order() and result.is_canonical(same) }
  claim if succeeds {
    every slot in 0..64 { same(result.at(slot), merge(@at(slot), other.at(slot))) }
  }

  (first_group, first) = @merge_groups(other, 0, merge)
  var builder = Builder<V>.new(first_group, first)
  while builder.next_slot() is some(slot) {
    invariant builder.is_sound(same)
    invariant every done in 0..64 {
      has_slot(builder.left, done) or same(builder.at(done), merge(@at(done), other.at(done)))
    }

    decreases builder.left

    (group, value) = @merge_groups(other, slot, merge)
    builder.add(group, value, same)
  }

  builder.finish(same)
}

// Returns the overlap of the two tiles' groups at a slot, and their merged value.
internal inline fn Tile.merge_groups<T: Owned, U: Owned, V: Owned, E>(
  self,
  other: Tile<U>,
  slot: Slot,
  merge: fn(T, U) -> V fails E,
) -> (u64, V) fails E {
  claim if succeeds { has_slot(result.0, slot) }
  claim if succeeds {
    every each in 0..64 {
      if has_slot(result.0, each) { identical(result.1, merge(@at(each), other.at(each))) }
    }
  }

  (our_group, ours) = @group(slot)
  (their_group, theirs) = other.group(slot)
  (our_group & their_group, merge(ours, theirs))
}

// The claims are written in terms of these definitions.

// An update has left `value` where there was `held`, which is inside its box or not.
internal spec fn is_updated<T: Owned, E>(
  value: T,
  held: T,
  is_inside: Bool,
  convert: fn(T) -> T fails E,
  same: fn(T, T) -> Bool,
) -> Bool {
  if is_inside {
    convert(held) returns converted and same(value, converted)
  } else {
    same(value, held)
  }
}

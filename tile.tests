import random
import ./samples { same }

// The tile has the values, and is in the one form that it may have for them.
fn expect_holds(tile: Tile<Int>, values: [Int]) {
  var distinct = List<Int>()
  for slot, value in values {
    distinct.push_unique(value)
    expect tile.get(slot) == value
    expect slot == 0 or has_slot(tile.breaks(), slot) == (value != values[slot - 1])
  }

  expect tile.is_uniform() == (distinct.size == 1)
  match tile {
    :few(_, palette) => {
      distinct.grow_to(palette_size, values[0])
      expect palette[..] == distinct
    }
    :many(spread) => expect distinct.size > palette_size and not has_slot(spread.breaks, 0)
  }
}

// A single slot, a run, or a thin or a thick scattering.
fn some_slots(edit rng: random.Rng) -> u64 {
  match rng.below(8) {
    0..=2 => only(rng.below(64))
    3 => slots_below(rng.below(64)) ^ slots_below(rng.below(64))
    4 => ~slots_below(rng.below(64))
    5 => rng.next()
    else => rng.next() & rng.next() & rng.next()
  }
}

// Paints with up to `kinds` values, and checks the tile after each stroke.
fn some_tile(edit rng: random.Rng, kinds: Int) -> (Tile<Int>, List<Int>) {
  var tile = Tile<Int>.filled(0), values = List.filled(64, 0)
  for _ in 0..rng.below(60) {
    (slots, value) = (some_slots(edit rng), rng.below(kinds))
    tile.paint(slots, value, same)
    for slot in 0..64 {
      if has_slot(slots, slot) { values[slot] = value }
    }

    expect_holds(tile, values)
  }

  (tile, values)
}

test "painting, mapping, combining and comparing agree with lists" (seed: Int) {
  var rng = random.new(seed)
  kinds = each(2, 3, 7, 9, 40)
  (a, a_values) = some_tile(edit rng, kinds)
  (b, b_values) = some_tile(edit rng, 1 + rng.below(kinds))
  divisor = 1 + rng.below(12)
  expect_holds(a.map(value => value % divisor, same), a_values.map(value => value % divisor))
  expect_holds(
    a.combine(b, (ours, theirs) => (ours - theirs) / divisor, same),
    List.filled_by(64, slot => (a_values[slot] - b_values[slot]) / divisor),
  )

  expect a.equals(b, same) == (a_values == b_values) and a.equals(a, same)
}

test "a tile of 64 values goes back to a palette as they're painted over" {
  var tile = Tile<Int>.filled(0), values = List.filled(64, 0)
  is_upward = each(false, true)
  for step in 0..128 {
    slot = if is_upward { step % 64 } else { 63 - step % 64 }
    values[slot] = if step < 64 { slot } else { -1 }
    tile.paint(only(slot), values[slot], same)
    expect_holds(tile, values)
  }
}

// Saves and patches that are damaged or forged, that are for another shape of grid, or that the
// decoder can't read.

import random
import ../model_bytes { sealed }
import ../regiontree {
  Damaged, Grid, Octree, Quadtree, SizeMismatch, WrongDimensions, WrongGrid, max_depth,
}
import ../samples { counted, message_of, same, scattered }
import ./sample_bytes {
  Unreadable, a_to_b, from_byte, grid_a, grid_b, hex, load_flat, save_a, to_byte,
}

test "a save with any byte changed, cut off or added is damaged" {
  for at in 0..save_a.size {
    expect load_flat(save_a[..at]) fails Damaged {}
    for flipped in 1..256 {
      var changed = copy save_a
      changed[at] ^= u8(flipped)
      expect load_flat(changed) fails Damaged {}
    }
  }

  for added in 0..256 {
    expect load_flat(concat([save_a, [u8(added)]])) fails Damaged {}
  }
}

test "a save that splits a cell or announces 2^60 values is damaged" {
  expect load_flat(hex("52 54 53 31 02 00 01 01 07 00 02 02 02 02 d4 c3 74 7a")) fails Damaged {}
  expect load_flat(hex("52 54 53 31 02 02 80 80 80 80 80 80 80 80 10 53 b4 48 90")) fails Damaged {}
}

test "a right checksum doesn't make up for a wrong form" {
  body = each(
    "52 54 53 32 02 02 01 01 07 02",                             // Another mark
    "52 54 53 31 02 29 01 01 07 02",                             // A depth of 41
    "52 54 53 31 02 02 01 01 07 01",                             // A number that's only for patches
    "52 54 53 31 02 02 01 01 07 03",                             // A value that isn't listed
    "52 54 53 31 02 02 00 02",                                   // No values at all
    "52 54 53 31 02 02 01 01 07 02 02",                          // A node left over
    "52 54 53 31 02 02 01 01 07 82 80 80 80 80 80 80 80 80 02",  // 2^64 + 2
    "52 54 53 31 02 02 80 80 80 80 80 20 01 07 02",              // 2^40 values
    "52 54 53 31 02 02 01 80 80 80 80 80 20 07 02",              // A value of 2^40 bytes
  )

  expect load_flat(sealed(hex(body))) fails Damaged {}
  for size in 0..save_a.size - 4 { expect load_flat(sealed(save_a[..size])) fails Damaged {} }
}

test "endless splits are damage, and don't use up the stack" {
  bytes = sealed(concat([hex("52 54 53 31 02 28 01 01 07"), List.filled(1_000_000, u8(0))]))
  expect load_flat(bytes) fails Damaged {}
}

expect load_flat(a_to_b) fails Damaged {}

test "a patch that's marked RTP1 is damaged, in its own form or in that of RTP2" {
  var grid = grid_a()
  patch = each(
    hex("52 54 50 31 02 02 df 16 58 23 00 01 6d cb 6b 79"),
    sealed(concat(["RTP1", a_to_b[4..a_to_b.size - 4]])),
  )

  expect grid.apply(patch, to_byte, from_byte, same) fails Damaged {}
  expect grid == grid_a()
}

// Changes, drops or adds a few bytes, mostly with small numbers, and makes the checksum right.
fn forged(edit rng: random.Rng, bytes: [u8]) -> List<u8> {
  var body = copy bytes[..bytes.size - 4]
  for _ in 0..=rng.below(3) {
    (at, byte) = (rng.below(body.size), u8(rng.below(if rng.chance(0.8) { 5 } else { 256 })))
    match rng.below(6) {
      0 => { _ = body.remove(at) }
      1 => body.insert(at, byte)
      else => body[at] = byte
    }
  }

  sealed(body)
}

// Mapping makes the one collapsed tree that has a grid's cells.
fn is_collapsed<n>(grid: Grid<Int, n>) -> Bool { grid == grid.map(value => value, same) }

fn expect_forgeries_do_no_harm<n>(seed: Int, depth: Int) {
  var rng = random.new(seed)
  (earlier, later) = (scattered<n>(edit rng, depth).0, scattered<n>(edit rng, depth).0)
  (save, patch) = (later.save(to_byte), earlier.diff(later, to_byte))
  for _ in 0..10 {
    loaded = Grid<Int, n>.load(forged(edit rng, save), from_byte, same) catch _ { earlier }
    expect is_collapsed(loaded)

    var grid = copy earlier
    grid.apply(forged(edit rng, patch), to_byte, from_byte, same) catch _ { expect grid == earlier }
    expect is_collapsed(grid)
  }
}

test "forged bytes are refused or make a collapsed grid" (seed: Int, size: u8) {
  depth = Int(size) % each(5, max_depth + 1)
  expect_forgeries_do_no_harm<1>(seed, depth)
  expect_forgeries_do_no_harm<2>(seed, depth)
  expect_forgeries_do_no_harm<3>(seed, depth)
}

expect Octree<Int>.load(save_a, from_byte, same) fails WrongDimensions { expected: 3, found: 2 }

test "a save is refused for its dimensions even if no grid has that many" {
  (none_at_all, too_many) = (
    hex("52 54 53 31 00 02 01 01 07 02 63 dd 99 c6"),
    hex("52 54 53 31 ff 02 01 01 07 02 af 76 5d 22"),
  )

  expect load_flat(none_at_all) fails WrongDimensions { expected: 2, found: 0 }
  expect load_flat(too_many) fails WrongDimensions { expected: 2, found: 255 }
}

expect grid_a().diff(Quadtree<Int>.new(3, 7), to_byte) fails SizeMismatch { side: 4, other_side: 8 }

test "each call on two sizes says that they differ, with its own grid's side first" {
  (ours, theirs) = (each(0, 2, 3, max_depth), each(0, 2, 3, max_depth))
  if ours == theirs { return }
  var grid = Quadtree<Int>.new(ours, 7)
  other = Quadtree<Int>.new(theirs, 7)
  message = "the sizes differ: one side is {1 << ours} and the other is {1 << theirs}"
  expect message_of(() => { _ = grid.combine(other, max, same) }) == message
  expect message_of(() => { _ = grid.diff(other, to_byte) }) == message
  expect message_of(() => grid.apply(other.diff(other, to_byte), to_byte, from_byte, same))
    == message
}

test "a refused save or patch says what's wrong with it" {
  var grid = grid_b()
  expect message_of(() => { _ = load_flat([]) }) == "the bytes are damaged"
  expect message_of(() => { _ = Octree<Int>.load(save_a, from_byte, same) })
    == "the bytes are for a grid of 2 dimensions, and not 3"
  expect message_of(() => grid.apply(a_to_b, to_byte, from_byte, same))
    == "the patch is for another grid"
}

test "the decoder's failure is passed on, even for a value that no node uses" {
  expect load_flat(sealed(hex("52 54 53 31 02 02 02 01 07 02 05 06 02"))) fails Unreadable {
    value: [5, 6],
  }
}

// Applies a patch with a decoder that fails for every value.
fn apply_unreadable(edit grid: Quadtree<Int>, patch: [u8], edit decodes: Int) {
  grid.apply(patch, to_byte, bytes => fail counted(edit decodes, Unreadable { value: bytes }), same)
}

test "the decoder is only called once nothing else can be refused, and its first failure counts" {
  var a = grid_a(), b = grid_b(), larger = Quadtree<Int>.new(3, 7), decodes = 0
  overlong = sealed(concat([a_to_b[..a_to_b.size - 4], [1]]))
  expect apply_unreadable(edit b, a_to_b, edit decodes) fails WrongGrid {}
  expect apply_unreadable(edit larger, a_to_b, edit decodes) fails SizeMismatch { .. }
  expect apply_unreadable(edit a, overlong, edit decodes) fails Damaged {}
  expect decodes == 0

  expect apply_unreadable(edit a, a_to_b, edit decodes) fails Unreadable { value: [7] }
  expect decodes == 1 and a == grid_a()
}

fn refuse_five(bytes: [u8]) -> Int {
  if bytes == [5] { fail Unreadable { value: bytes } }
  from_byte(bytes)
}

test "a patch that's refused changes nothing" {
  var grid = grid_a(), larger = Quadtree<Int>.new(3, 7), solid = Octree<Int>.new(2, 7)
  expect grid.apply(a_to_b, to_byte, refuse_five, same) fails Unreadable { value: [5] }
  expect grid.apply(save_a, to_byte, from_byte, same) fails Damaged {}
  expect larger.apply(a_to_b, to_byte, from_byte, same) fails SizeMismatch {
    side: 8,
    other_side: 4,
  }

  expect solid.apply(a_to_b, to_byte, from_byte, same) fails WrongDimensions {
    expected: 3,
    found: 2,
  }

  for size in 0..a_to_b.size - 4 {
    expect grid.apply(sealed(a_to_b[..size]), to_byte, from_byte, same) fails Damaged {}
  }

  expect grid == grid_a() and grid.get([1, 0]) == 9
  expect larger == Quadtree<Int>.new(3, 7) and solid == Octree<Int>.new(2, 7)
}

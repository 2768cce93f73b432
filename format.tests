import codec
import crc
import random
import sim
import ./geometry { max_depth }
import ./model_array { Array }
import ./model_bytes { number, patch_of, save_of, sealed }
import ./regiontree { Fraction, Grid, Octree, Quadtree, Ray, Region, SizeMismatch, WrongGrid }
import ./samples {
  counted, fill_both, message_of, same, same_last_digit, scattered, sevens_but, some_box,
  some_fills,
}

fn hex(text: Str) -> List<u8> { codec.from_hex(text.replace(" ", "")) else panic("it's hex") }

fn to_byte(value: Int) -> List<u8> { [u8(value)] }

fn grid_a() -> Quadtree<Int> { sevens_but([([1, 0], 9)]) }

const save_a = hex("52 54 53 31 02 02 02 01 07 01 09 00 00 02 03 02 02 02 02 02 df 16 58 23")

expect grid_a().save(to_byte) == save_a

test "values that encode alike are saved as one" {
  expect grid_a().save(_ => []) == hex("52 54 53 31 02 02 01 00 02 b0 37 df 89")
}

fn far_corner() -> Octree<Int> {
  var grid = Octree<Int>.new(max_depth, 0)
  grid.set([grid.side() - 1; 3], 5, same)
  grid
}

test "one cell of the largest octree is saved as one path" {
  bytes = far_corner().save(to_byte)
  expect bytes.size == 336 and bytes.ends_with(hex("bf 2d 9c 20"))
}

test "an octree of one cell is updated, saved and crossed like any other" {
  var grid = Octree<Int>.new(0, 0)
  grid.update(grid.bounds(), value => value + 5, same)
  expect grid.side() == 1 and grid.node_count() == 1
  expect grid.save(to_byte) == hex("52 54 53 31 03 00 01 01 05 02 2f 9e fb 08")

  crossings = grid.cast(Ray.from_cell([-1, 0, 0], [1, 0, 0]))
  expect crossings.map(crossing => (crossing.value, crossing.enter, crossing.exit))
    == [(5, Fraction(1, 2), Fraction(3, 2))]
}

// Gives `width` values in a row the same bytes. Those of a large value need a two-byte length.
fn coarse_bytes(value: Int, width: Int) -> List<u8> { List.filled(value / width * 20, u8(1)) }

fn expect_save_matches<n>(seed: Int, depth: Int) {
  var rng = random.new(seed), grid = Grid<Int, n>.new(depth, 0), array = Array<n>.new(1 << depth)
  (kinds, width) = (2 + rng.below(12), 1 + rng.below(3))
  fill_both(edit grid, edit array, some_fills<n>(edit rng, depth, 20, kinds))
  expect grid.save(value => coarse_bytes(value, width))
    == save_of(array, value => coarse_bytes(value, width))
}

test "a grid's save is that of a plain array with its cells" (seed: Int, size: u8) {
  expect_save_matches<1>(seed, Int(size) % 9)
  expect_save_matches<2>(seed, Int(size) % 6)
  expect_save_matches<3>(seed, Int(size) % 4)
}

fn last_digit(value: Int) -> List<u8> { [u8(value % 10)] }

fn expect_saves_have_no_history<n>(seed: Int, depth: Int) {
  var rng = random.new(seed), grid = Grid<Int, n>.new(depth, 0)
  for (region, value) in some_fills<n>(edit rng, depth, 20, 30) {
    grid.fill(region, value, same_last_digit)
  }

  var blocks = List<(Region<n>, Int)>(), other = Grid<Int, n>.new(depth, 41)
  grid.each_block(grid.bounds(), (cube, value) => blocks.push((cube.region(), value)))
  rng.shuffle(edit blocks)
  for (region, value) in blocks {
    other.fill(region, value + 10 * rng.below(3), same_last_digit)
  }

  expect other.save(last_digit) == grid.save(last_digit)
}

test "other edits save to the same bytes, even if the test is loose" (seed: Int, size: u8) {
  depth = Int(size) % (max_depth + 1)
  expect_saves_have_no_history<1>(seed, depth)
  expect_saves_have_no_history<2>(seed, depth)
  expect_saves_have_no_history<3>(seed, depth)
}

data Unreadable { value: List<u8> }

fn from_byte(bytes: [u8]) -> Int {
  [byte] = bytes else fail Unreadable { value: bytes }
  Int(byte)
}

fn load_flat(bytes: [u8]) -> Quadtree<Int> { Quadtree<Int>.load(bytes, from_byte, same) }

expect load_flat(save_a) == grid_a()
expect Octree<Int>.load(far_corner().save(to_byte), from_byte, same) == far_corner()

test "values that decode alike are loaded as one" {
  grid = Quadtree<Int>.load(save_a, _ => 1, same)
  expect grid.node_count() == 1 and grid == Quadtree<Int>.new(2, 1)
}

fn expect_loads_back<n>(seed: Int, depth: Int) {
  var rng = random.new(seed)
  (grid, _, _) = scattered<n>(edit rng, depth)
  (bytes, divisor) = (grid.save(to_byte), 1 + rng.below(4))
  expect Grid<Int, n>.load(bytes, from_byte, same) == grid
  expect Grid<Int, n>.load(bytes, value => from_byte(value) / divisor, same)
    == grid.map(value => value / divisor, same)
}

test "a grid of any size loads as it was saved, or as its decoder maps it" (seed: Int, size: u8) {
  depth = Int(size) % each(8, max_depth + 1)
  expect_loads_back<1>(seed, depth)
  expect_loads_back<2>(seed, depth)
  expect_loads_back<3>(seed, depth)
}

test "cells that own memory load as they were saved" {
  var crops = Quadtree<Text>.new(4, "")
  crops.fill(Region { low: [1, 2], high: [9, 16] }, "rye", same)
  bytes = crops.save(text_bytes)
  expect Quadtree<Text>.load(bytes, crop => crop.utf8_lossy(), same) == crops
}

test "an untidy save loads, and each value that it lists is decoded once" {
  var decoded = List<Int>()
  untidy = hex("52 54 53 31 02 01 03 01 08 01 07 01 07 00 03 04 03 83 00 0f a1 2c d8")
  grid = Quadtree<Int>.load(untidy, bytes => {
    decoded.push(from_byte(bytes))
    from_byte(bytes)
  }, same)

  expect decoded == [8, 7, 7] and grid.node_count() == 1 and grid == Quadtree<Int>.new(1, 7)
}

test "a count, a length or a node may be padded to ten bytes, but no more" {
  var sizes = [1; 3]
  (at, size) = (each(0..3), each(2, 10, 11))
  sizes[at] = size
  bytes = sealed(concat([
    hex("52 54 53 31 02 05"),
    number(1, sizes[0]),
    number(1, sizes[1]),
    [7],
    number(2, sizes[2]),
  ]))

  if size <= 10 {
    expect load_flat(bytes) == Quadtree<Int>.new(5, 7)
  } else {
    expect load_flat(bytes) fails Damaged {}
  }
}

test "a save with any byte changed, cut off or added is damaged" {
  for at in 0..save_a.size {
    expect load_flat(save_a[..at]) fails Damaged {}
    for flipped in 1..256 {
      var changed = copy save_a
      changed[at] ^= u8(flipped)
      expect load_flat(changed) fails Damaged {}
    }
  }

  for added in 0..256 {
    expect load_flat(concat([save_a, [u8(added)]])) fails Damaged {}
  }
}

test "a save that splits a cell or announces 2^60 values is damaged" {
  expect load_flat(hex("52 54 53 31 02 00 01 01 07 00 02 02 02 02 d4 c3 74 7a")) fails Damaged {}
  expect load_flat(hex("52 54 53 31 02 02 80 80 80 80 80 80 80 80 10 53 b4 48 90")) fails Damaged {}
}

test "a right checksum doesn't make up for a wrong form" {
  body = each(
    "52 54 53 32 02 02 01 01 07 02",                             // Another mark
    "52 54 53 31 02 29 01 01 07 02",                             // A depth of 41
    "52 54 53 31 02 02 01 01 07 01",                             // A number that's only for patches
    "52 54 53 31 02 02 01 01 07 03",                             // A value that isn't listed
    "52 54 53 31 02 02 00 02",                                   // No values at all
    "52 54 53 31 02 02 01 01 07 02 02",                          // A node left over
    "52 54 53 31 02 02 01 01 07 82 80 80 80 80 80 80 80 80 02",  // 2^64 + 2
    "52 54 53 31 02 02 80 80 80 80 80 20 01 07 02",              // 2^40 values
    "52 54 53 31 02 02 01 80 80 80 80 80 20 07 02",              // A value of 2^40 bytes
  )

  expect load_flat(sealed(hex(body))) fails Damaged {}
  for size in 0..save_a.size - 4 { expect load_flat(sealed(save_a[..size])) fails Damaged {} }
}

test "endless splits are damage, and don't use up the stack" {
  bytes = sealed(concat([hex("52 54 53 31 02 28 01 01 07"), List.filled(1_000_000, u8(0))]))
  expect load_flat(bytes) fails Damaged {}
}

expect Octree<Int>.load(save_a, from_byte, same) fails WrongDimensions { expected: 3, found: 2 }

test "the decoder's failure is passed on, even for a value that no node uses" {
  expect load_flat(sealed(hex("52 54 53 31 02 02 02 01 07 02 05 06 02"))) fails Unreadable {
    value: [5, 6],
  }
}

fn grid_b() -> Quadtree<Int> { sevens_but([([0, 3], 5)]) }

const a_to_b = hex("52 54 50 32 02 02 7a ac 5f 68 9d 04 1a 73")
  + hex("02 01 07 01 05 00 02 01 00 01 01 03 01 01 a7 3a d3 08")

const a_to_a = hex("52 54 50 32 02 02 7a ac 5f 68 9d 04 1a 73 00 01 dc e6 16 ce")
const corner_to_zeros = hex("52 54 50 32 03 28 bd 3b bb 45 79 ec c9 4e 01 01 00 02 b1 17 c8 04")

expect grid_a().diff(grid_b(), to_byte) == a_to_b
expect grid_a().diff(grid_a(), to_byte) == a_to_a
expect far_corner().diff(Octree<Int>.new(max_depth, 0), to_byte) == corner_to_zeros
expect grid_a().diff(Quadtree<Int>.new(3, 7), to_byte) fails SizeMismatch { side: 4, other_side: 8 }
expect load_flat(a_to_b) fails Damaged {}

fn expect_patch_matches<n>(seed: Int, depth: Int) {
  var rng = random.new(seed), grid = Grid<Int, n>.new(depth, 0), array = Array<n>.new(1 << depth)
  (kinds, width) = (2 + rng.below(12), 1 + rng.below(3))
  fill_both(edit grid, edit array, some_fills<n>(edit rng, depth, 20, kinds))
  var later = copy grid, later_array = copy array
  fill_both(edit later, edit later_array, some_fills<n>(edit rng, depth, 20, kinds))
  expect grid.diff(later, value => coarse_bytes(value, width))
    == patch_of(array, later_array, value => coarse_bytes(value, width))
  expect later.diff(grid, to_byte) == patch_of(later_array, array, to_byte)
}

test "a patch is that of two plain arrays with the grids' cells" (seed: Int, size: u8) {
  expect_patch_matches<1>(seed, Int(size) % 9)
  expect_patch_matches<2>(seed, Int(size) % 6)
  expect_patch_matches<3>(seed, Int(size) % 4)
}

test "a patch applies once, and is then for another grid" {
  var grid = grid_a()
  grid.apply(a_to_a, to_byte, from_byte, same)
  expect grid == grid_a()

  grid.apply(a_to_b, to_byte, from_byte, same)
  expect grid == grid_b()
  expect grid.apply(a_to_b, to_byte, from_byte, same) fails WrongGrid {}
  expect grid == grid_b()
}

test "a patch that's marked RTP1 is damaged, in its own form or in that of RTP2" {
  var grid = grid_a()
  patch = each(
    hex("52 54 50 31 02 02 df 16 58 23 00 01 6d cb 6b 79"),
    sealed(concat(["RTP1", a_to_b[4..a_to_b.size - 4]])),
  )

  expect grid.apply(patch, to_byte, from_byte, same) fails Damaged {}
  expect grid == grid_a()
}

type Chunk = Quadtree<Int>

fn save_chunk(chunk: Chunk) -> List<u8> { chunk.save(to_byte) }

// A world that has the uniform chunk of `first` at [0, 0], and that of 0 elsewhere.
fn chunky_world(first: Int) -> Quadtree<Chunk> {
  var world = Quadtree<Chunk>.new(1, Chunk.new(2, 0))
  world.set([0, 0], Chunk.new(2, first), same)
  world
}

test "a world of saved chunks refuses a patch for a world that has another chunk" {
  var later = chunky_world(2)
  later.set([1, 1], Chunk.new(2, 3), same)
  patch = chunky_world(2).diff(later, save_chunk)
  expect patch
    == hex("52 54 50 32 02 01 b5 80 b2 97 22 9d 08 e8 01 0e")
      + hex("52 54 53 31 02 02 01 01 03 02 6c b9 3d ef 00 01 01 01 02 6b c9 34 4b")

  for first in 0..256 {
    var world = chunky_world(first)
    if first == 2 {
      world.apply(patch, save_chunk, load_flat, same)
      expect world == later
    } else {
      expect world.apply(patch, save_chunk, load_flat, same) fails WrongGrid {}
      expect world == chunky_world(first)
    }
  }
}

// Ways to wrap a byte. Each of the last four hides it from some checksum of the bytes around it.
type Wrapping = bare | dropped | buried | with_complement | with_crc32 | with_crc32c | with_crc64

fn wrapped(value: Int, wrappings: [Wrapping]) -> List<u8> {
  var bytes = to_byte(value)
  for wrapping in wrappings {
    bytes = match wrapping {
      :bare => bytes
      :dropped => []
      :buried => concat([[0; 200], bytes, [0; 200]])
      :with_complement => bytes + bytes.map(byte => ~byte)
      :with_crc32 => sealed(bytes)
      :with_crc32c => concat([bytes, crc.crc32c(0, bytes).le_bytes()])
      :with_crc64 => concat([bytes, crc.crc64(0, bytes).le_bytes()])
    }
  }

  bytes
}

fn expect_patches_know_their_grid<n>(seed: Int, depth: Int, encode: fn(Int) -> List<u8>) {
  var rng = random.new(seed)
  (earlier, _, corners) = scattered<n>(edit rng, depth)
  var edited = copy earlier
  edited.set(rng.choice(corners) else [0; n], rng.below(14), same)
  (patch, swapped) = (earlier.diff(edited, encode), rng.below(3))
  renamed = earlier.map(value => if value == swapped { 99 } else { value }, same)
  for before in [earlier, edited, renamed, scattered<n>(edit rng, depth).0] {
    var grid = copy before
    if before.save(encode) == earlier.save(encode) {
      grid.apply(patch, encode, _ => 0, same)
    } else {
      expect grid.apply(patch, encode, _ => 0, same) fails WrongGrid {}
      expect grid == before
    }
  }
}

test "just the grids with the earlier save accept a patch, whatever their values' bytes are" (
  seed: Int,
  size: u8,
  inner: Wrapping,
  outer: Wrapping,
) {
  depth = Int(size) % (max_depth + 1)
  expect_patches_know_their_grid<1>(seed, depth, value => wrapped(value, [inner, outer]))
  expect_patches_know_their_grid<2>(seed, depth, value => wrapped(value, [inner, outer]))
  expect_patches_know_their_grid<3>(seed, depth, value => wrapped(value, [inner, outer]))
}

test "a patch can collapse the largest octree" {
  var grid = far_corner()
  grid.apply(corner_to_zeros, to_byte, from_byte, same)
  expect grid.node_count() == 1 and grid == Octree<Int>.new(max_depth, 0)
}

fn refuse_five(bytes: [u8]) -> Int {
  if bytes == [5] { fail Unreadable { value: bytes } }
  from_byte(bytes)
}

test "a patch that's refused changes nothing" {
  var grid = grid_a(), larger = Quadtree<Int>.new(3, 7), solid = Octree<Int>.new(2, 7)
  expect grid.apply(a_to_b, to_byte, refuse_five, same) fails Unreadable { value: [5] }
  expect grid.apply(save_a, to_byte, from_byte, same) fails Damaged {}
  expect larger.apply(a_to_b, to_byte, from_byte, same) fails SizeMismatch {
    side: 8,
    other_side: 4,
  }

  expect solid.apply(a_to_b, to_byte, from_byte, same) fails WrongDimensions {
    expected: 3,
    found: 2,
  }

  for size in 0..a_to_b.size - 4 {
    expect grid.apply(sealed(a_to_b[..size]), to_byte, from_byte, same) fails Damaged {}
  }

  expect grid == grid_a() and grid.get([1, 0]) == 9
  expect larger == Quadtree<Int>.new(3, 7) and solid == Octree<Int>.new(2, 7)
}

test "a refused save or patch says what's wrong with it" {
  var grid = grid_b()
  expect message_of(() => { _ = load_flat([]) }) == "the bytes are damaged"
  expect message_of(() => { _ = Octree<Int>.load(save_a, from_byte, same) })
    == "the bytes are for a grid of 2 dimensions, and not 3"
  expect message_of(() => grid.apply(a_to_b, to_byte, from_byte, same))
    == "the patch is for another grid"
}

test "a save is refused for its dimensions even if no grid has that many" {
  (none_at_all, too_many) = (
    hex("52 54 53 31 00 02 01 01 07 02 63 dd 99 c6"),
    hex("52 54 53 31 ff 02 01 01 07 02 af 76 5d 22"),
  )

  expect load_flat(none_at_all) fails WrongDimensions { expected: 2, found: 0 }
  expect load_flat(too_many) fails WrongDimensions { expected: 2, found: 255 }
}

// Applies a patch with a decoder that fails for every value.
fn apply_unreadable(edit grid: Quadtree<Int>, patch: [u8], edit decodes: Int) {
  grid.apply(patch, to_byte, bytes => fail counted(edit decodes, Unreadable { value: bytes }), same)
}

test "the decoder is only called once nothing else can be refused, and its first failure counts" {
  var a = grid_a(), b = grid_b(), larger = Quadtree<Int>.new(3, 7), decodes = 0
  overlong = sealed(concat([a_to_b[..a_to_b.size - 4], [1]]))
  expect apply_unreadable(edit b, a_to_b, edit decodes) fails WrongGrid {}
  expect apply_unreadable(edit larger, a_to_b, edit decodes) fails SizeMismatch { .. }
  expect apply_unreadable(edit a, overlong, edit decodes) fails Damaged {}
  expect decodes == 0

  expect apply_unreadable(edit a, a_to_b, edit decodes) fails Unreadable { value: [7] }
  expect decodes == 1 and a == grid_a()
}

test "each call on two sizes says that they differ, with its own grid's side first" {
  (ours, theirs) = (each(0, 2, 3, max_depth), each(0, 2, 3, max_depth))
  if ours == theirs { return }
  var grid = Quadtree<Int>.new(ours, 7)
  other = Quadtree<Int>.new(theirs, 7)
  message = "the sizes differ: one side is {1 << ours} and the other is {1 << theirs}"
  expect message_of(() => { _ = grid.combine(other, max, same) }) == message
  expect message_of(() => { _ = grid.diff(other, to_byte) }) == message
  expect message_of(() => grid.apply(other.diff(other, to_byte), to_byte, from_byte, same))
    == message
}

test "an untidy patch leaves a collapsed grid, and each value that it lists is decoded once" {
  var grid = grid_a(), calls = 0
  values = hex("03 01 08 01 07 01 07")
  nodes = hex("00 00 01 84 00 03 01 00 01 01 01 01 00 03 04 01 03 81 00")
  untidy = sealed(concat([a_to_b[..14], values, nodes]))
  grid.apply(untidy, to_byte, bytes => counted(edit calls, from_byte(bytes)), same)

  expect calls == 3 and grid == Quadtree<Int>.new(2, 7)
}

test "a patch leaves alone the cells where the two grids encode alike" {
  var grid = sevens_but([([1, 0], 17)])
  grid.apply(grid.diff(grid_b(), last_digit), last_digit, from_byte, same)
  expect grid.get([1, 0]) == 17 and grid.get([0, 3]) == 5
}

fn expect_patches_apply<n>(seed: Int, depth: Int) {
  var rng = random.new(seed)
  (earlier, _, corners) = scattered<n>(edit rng, depth)
  var edited = copy earlier
  for corner in corners {
    if rng.chance(0.3) { edited.set(corner, rng.below(3), same) }
  }

  for later in [edited, scattered<n>(edit rng, depth).0] {
    var grid = copy earlier
    grid.apply(earlier.diff(later, to_byte), to_byte, from_byte, same)
    expect grid == later
  }
}

test "a patch turns the earlier grid into the later one, at any size" (seed: Int, size: u8) {
  depth = Int(size) % each(8, max_depth + 1)
  expect_patches_apply<1>(seed, depth)
  expect_patches_apply<2>(seed, depth)
  expect_patches_apply<3>(seed, depth)
}

// Changes, drops or adds a few bytes, mostly with small numbers, and makes the checksum right.
fn forged(edit rng: random.Rng, bytes: [u8]) -> List<u8> {
  var body = copy bytes[..bytes.size - 4]
  for _ in 0..=rng.below(3) {
    (at, byte) = (rng.below(body.size), u8(rng.below(if rng.chance(0.8) { 5 } else { 256 })))
    match rng.below(6) {
      0 => { _ = body.remove(at) }
      1 => body.insert(at, byte)
      else => body[at] = byte
    }
  }

  sealed(body)
}

// Mapping makes the one collapsed tree that has a grid's cells.
fn is_collapsed<n>(grid: Grid<Int, n>) -> Bool { grid == grid.map(value => value, same) }

fn expect_forgeries_do_no_harm<n>(seed: Int, depth: Int) {
  var rng = random.new(seed)
  (earlier, later) = (scattered<n>(edit rng, depth).0, scattered<n>(edit rng, depth).0)
  (save, patch) = (later.save(to_byte), earlier.diff(later, to_byte))
  for _ in 0..10 {
    loaded = Grid<Int, n>.load(forged(edit rng, save), from_byte, same) catch _ { earlier }
    expect is_collapsed(loaded)

    var grid = copy earlier
    grid.apply(forged(edit rng, patch), to_byte, from_byte, same) catch _ { expect grid == earlier }
    expect is_collapsed(grid)
  }
}

test "forged bytes are refused or make a collapsed grid" (seed: Int, size: u8) {
  depth = Int(size) % each(5, max_depth + 1)
  expect_forgeries_do_no_harm<1>(seed, depth)
  expect_forgeries_do_no_harm<2>(seed, depth)
  expect_forgeries_do_no_harm<3>(seed, depth)
}

fn text_bytes(text: Text) -> List<u8> { copy text.bytes }

// A checkerboard of 256 bricks, with a text of its own at [0, 0].
fn board_with(first: Text) -> Quadtree<Text> {
  var board = Quadtree<Text>.new(7, "")
  for point in model_array.cube_points([0, 0], 128) {
    board.set(point, "{(point[0] + point[1]) % 2}", same)
  }

  board.set([0, 0], first, same)
  board
}

test "a long value in one place isn't copied for other blocks" {
  long = "x".repeat(1_000_000)
  var grid = Quadtree<Text>.new(7, long)
  board = board_with(long)
  allocated = sim.bytes_allocated(() => {
    _ = Quadtree<Text>.load(board.save(text_bytes), bytes => bytes.utf8_lossy(), same)
    grid.apply(grid.diff(board, text_bytes), text_bytes, bytes => bytes.utf8_lossy(), same)
  })

  expect grid == board and allocated < 256 * long.size
}

// Compares two texts, and counts the call if either is the one that's watched.
fn compare_watching(watched: Text, edit calls: Int, a: Text, b: Text) -> Bool {
  calls += Int(a == watched or b == watched)
  a == b
}

test "a long value in one place doesn't slow the reading of other blocks" {
  long = "x".repeat(1000)
  board = board_with(long)
  var grid = Quadtree<Text>.new(7, long), comparisons = 0
  loaded = Quadtree<Text>.load(
    board.save(text_bytes),
    bytes => bytes.utf8_lossy(),
    (a, b) => compare_watching(long, edit comparisons, a, b),
  )

  grid.apply(
    grid.diff(board, text_bytes),
    text_bytes,
    bytes => bytes.utf8_lossy(),
    (a, b) => compare_watching(long, edit comparisons, a, b),
  )

  expect loaded == board and grid == board
  expect comparisons < 100
}

fn expect_loose_patches_apply<n>(seed: Int, depth: Int) {
  var rng = random.new(seed), grids = [Grid<Int, n>.new(depth, 0); 2]
  for _ in 0..rng.below(40) {
    (region, value) = (some_box<n>(edit rng, depth), rng.below(30))
    grids[rng.below(2)].fill(region, value, same_last_digit)
  }

  var loaded = Grid<Int, n>.load(grids[0].save(last_digit), from_byte, same_last_digit)
  expect loaded.equals(grids[0], same_last_digit)

  patch = grids[0].diff(grids[1], last_digit)
  loaded.apply(patch, last_digit, from_byte, same_last_digit)
  grids[0].apply(patch, last_digit, from_byte, same_last_digit)
  expect loaded.equals(grids[1], same_last_digit) and grids[0].equals(grids[1], same_last_digit)
}

test "a grid whose test is loose loads and is patched to the same values" (seed: Int, size: u8) {
  depth = Int(size) % each(8, max_depth + 1)
  expect_loose_patches_apply<1>(seed, depth)
  expect_loose_patches_apply<2>(seed, depth)
  expect_loose_patches_apply<3>(seed, depth)
}

// The most tests for each node. An octree of eight different cells comes nearest.
const most_tests = 16

fn block_count<n>(grid: Grid<Int, n>) -> Int {
  var blocks = 0
  grid.each_block(grid.bounds(), (_, _) => blocks += 1)
  blocks
}

// Most of its cells differ from their neighbors, so that its pages are as full as they can be.
fn noise<n>(edit rng: random.Rng, depth: Int) -> Grid<Int, n> {
  var grid = Grid<Int, n>.new(depth, 0)
  kinds = 2 + rng.below(if rng.chance(0.5) { 10 } else { 200 })
  for point in model_array.cube_points([0; n], min(grid.side(), 2 << (6 / n))) {
    grid.set(point, rng.below(kinds), same)
  }

  grid
}

fn expect_calls_follow_nodes<n>(seed: Int, depth: Int) {
  var rng = random.new(seed)
  grids = List.filled_by(2, _ => {
    if rng.chance(0.5) { noise<n>(edit rng, depth) } else { scattered<n>(edit rng, depth).0 }
  })

  (earlier, later) = (grids[0], grids[1])
  var encodes = 0, tests = 0
  save = later.save(value => counted(edit encodes, to_byte(value)))
  expect encodes == block_count(later)

  _ = Grid<Int, n>.load(save, from_byte, (a, b) => counted(edit tests, a == b))
  expect tests <= most_tests * later.node_count()

  encodes = 0
  patch = earlier.diff(later, value => counted(edit encodes, to_byte(value)))
  expect encodes == block_count(earlier) + block_count(later)

  // The patch has no more nodes than the later grid.
  var grid = copy earlier
  (encodes, tests) = (0, 0)
  grid.apply(
    patch,
    value => counted(edit encodes, to_byte(value)),
    from_byte,
    (a, b) => counted(edit tests, a == b),
  )

  expect encodes == block_count(earlier)
  expect tests <= most_tests * (earlier.node_count() + later.node_count())
}

test "saves and patches call the encoder and the test a few times for each node" (
  seed: Int,
  size: u8,
) {
  depth = Int(size) % each(5, max_depth + 1)
  expect_calls_follow_nodes<1>(seed, depth)
  expect_calls_follow_nodes<2>(seed, depth)
  expect_calls_follow_nodes<3>(seed, depth)
}

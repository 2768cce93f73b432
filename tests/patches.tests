// The bytes of a patch, what applying it does, and which grids accept it.

import crc
import random
import ../model_array { Array }
import ../model_bytes { patch_of, sealed }
import ../regiontree { Grid, Octree, Quadtree, WrongGrid, max_depth }
import ../samples { counted, fill_both, same, scattered, sevens_but, some_fills }
import ./sample_bytes {
  a_to_b, coarse_bytes, far_corner, from_byte, grid_a, grid_b, hex, last_digit, load_flat, to_byte,
}

const a_to_a = hex("52 54 50 32 02 02 7a ac 5f 68 9d 04 1a 73 00 01 dc e6 16 ce")
const corner_to_zeros = hex("52 54 50 32 03 28 bd 3b bb 45 79 ec c9 4e 01 01 00 02 b1 17 c8 04")

expect grid_a().diff(grid_b(), to_byte) == a_to_b
expect grid_a().diff(grid_a(), to_byte) == a_to_a
expect far_corner().diff(Octree<Int>.new(max_depth, 0), to_byte) == corner_to_zeros

fn expect_patch_matches<n>(seed: Int, depth: Int) {
  var rng = random.new(seed), grid = Grid<Int, n>.new(depth, 0), array = Array<n>.new(1 << depth)
  (kinds, width) = (2 + rng.below(12), 1 + rng.below(3))
  fill_both(edit grid, edit array, some_fills<n>(edit rng, depth, 20, kinds))
  var later = copy grid, later_array = copy array
  fill_both(edit later, edit later_array, some_fills<n>(edit rng, depth, 20, kinds))
  expect grid.diff(later, value => coarse_bytes(value, width))
    == patch_of(array, later_array, value => coarse_bytes(value, width))
  expect later.diff(grid, to_byte) == patch_of(later_array, array, to_byte)
}

test "a patch is that of two plain arrays with the grids' cells" (seed: Int, size: u8) {
  expect_patch_matches<1>(seed, Int(size) % 9)
  expect_patch_matches<2>(seed, Int(size) % 6)
  expect_patch_matches<3>(seed, Int(size) % 4)
}

test "a patch can collapse the largest octree" {
  var grid = far_corner()
  grid.apply(corner_to_zeros, to_byte, from_byte, same)
  expect grid.node_count() == 1 and grid == Octree<Int>.new(max_depth, 0)
}

fn expect_patches_apply<n>(seed: Int, depth: Int) {
  var rng = random.new(seed)
  (earlier, _, corners) = scattered<n>(edit rng, depth)
  var edited = copy earlier
  for corner in corners {
    if rng.chance(0.3) { edited.set(corner, rng.below(3), same) }
  }

  for later in [edited, scattered<n>(edit rng, depth).0] {
    var grid = copy earlier
    grid.apply(earlier.diff(later, to_byte), to_byte, from_byte, same)
    expect grid == later
  }
}

test "a patch turns the earlier grid into the later one, at any size" (seed: Int, size: u8) {
  depth = Int(size) % each(8, max_depth + 1)
  expect_patches_apply<1>(seed, depth)
  expect_patches_apply<2>(seed, depth)
  expect_patches_apply<3>(seed, depth)
}

test "an untidy patch leaves a collapsed grid, and each value that it lists is decoded once" {
  var grid = grid_a(), calls = 0
  values = hex("03 01 08 01 07 01 07")
  nodes = hex("00 00 01 84 00 03 01 00 01 01 01 01 00 03 04 01 03 81 00")
  untidy = sealed(concat([a_to_b[..14], values, nodes]))
  grid.apply(untidy, to_byte, bytes => counted(edit calls, from_byte(bytes)), same)

  expect calls == 3 and grid == Quadtree<Int>.new(2, 7)
}

test "a patch leaves alone the cells where the two grids encode alike" {
  var grid = sevens_but([([1, 0], 17)])
  grid.apply(grid.diff(grid_b(), last_digit), last_digit, from_byte, same)
  expect grid.get([1, 0]) == 17 and grid.get([0, 3]) == 5
}

test "a patch applies once, and is then for another grid" {
  var grid = grid_a()
  grid.apply(a_to_a, to_byte, from_byte, same)
  expect grid == grid_a()

  grid.apply(a_to_b, to_byte, from_byte, same)
  expect grid == grid_b()
  expect grid.apply(a_to_b, to_byte, from_byte, same) fails WrongGrid {}
  expect grid == grid_b()
}

type Chunk = Quadtree<Int>

fn save_chunk(chunk: Chunk) -> List<u8> { chunk.save(to_byte) }

// A world that has the uniform chunk of `first` at [0, 0], and that of 0 elsewhere.
fn chunky_world(first: Int) -> Quadtree<Chunk> {
  var world = Quadtree<Chunk>.new(1, Chunk.new(2, 0))
  world.set([0, 0], Chunk.new(2, first), same)
  world
}

test "a world of saved chunks refuses a patch for a world that has another chunk" {
  var later = chunky_world(2)
  later.set([1, 1], Chunk.new(2, 3), same)
  patch = chunky_world(2).diff(later, save_chunk)
  expect patch
    == hex("52 54 50 32 02 01 b5 80 b2 97 22 9d 08 e8 01 0e")
      + hex("52 54 53 31 02 02 01 01 03 02 6c b9 3d ef 00 01 01 01 02 6b c9 34 4b")

  for first in 0..256 {
    var world = chunky_world(first)
    if first == 2 {
      world.apply(patch, save_chunk, load_flat, same)
      expect world == later
    } else {
      expect world.apply(patch, save_chunk, load_flat, same) fails WrongGrid {}
      expect world == chunky_world(first)
    }
  }
}

// Ways to wrap a byte. Each of the last four hides it from some checksum of the bytes around it.
type Wrapping = bare | dropped | buried | with_complement | with_crc32 | with_crc32c | with_crc64

fn wrapped(value: Int, wrappings: [Wrapping]) -> List<u8> {
  var bytes = to_byte(value)
  for wrapping in wrappings {
    bytes = match wrapping {
      :bare => bytes
      :dropped => []
      :buried => concat([[0; 200], bytes, [0; 200]])
      :with_complement => bytes + bytes.map(byte => ~byte)
      :with_crc32 => sealed(bytes)
      :with_crc32c => concat([bytes, crc.crc32c(0, bytes).le_bytes()])
      :with_crc64 => concat([bytes, crc.crc64(0, bytes).le_bytes()])
    }
  }

  bytes
}

fn expect_patches_know_their_grid<n>(seed: Int, depth: Int, encode: fn(Int) -> List<u8>) {
  var rng = random.new(seed)
  (earlier, _, corners) = scattered<n>(edit rng, depth)
  var edited = copy earlier
  edited.set(rng.choice(corners) else [0; n], rng.below(14), same)
  (patch, swapped) = (earlier.diff(edited, encode), rng.below(3))
  renamed = earlier.map(value => if value == swapped { 99 } else { value }, same)
  for before in [earlier, edited, renamed, scattered<n>(edit rng, depth).0] {
    var grid = copy before
    if before.save(encode) == earlier.save(encode) {
      grid.apply(patch, encode, _ => 0, same)
    } else {
      expect grid.apply(patch, encode, _ => 0, same) fails WrongGrid {}
      expect grid == before
    }
  }
}

test "just the grids with the earlier save accept a patch, whatever their values' bytes are" (
  seed: Int,
  size: u8,
  inner: Wrapping,
  outer: Wrapping,
) {
  depth = Int(size) % (max_depth + 1)
  expect_patches_know_their_grid<1>(seed, depth, value => wrapped(value, [inner, outer]))
  expect_patches_know_their_grid<2>(seed, depth, value => wrapped(value, [inner, outer]))
  expect_patches_know_their_grid<3>(seed, depth, value => wrapped(value, [inner, outer]))
}

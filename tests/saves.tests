// The bytes that a grid saves to, and the grid that they load as.

import random
import ../model_array { Array }
import ../model_bytes { number, save_of, sealed }
import ../regiontree { Damaged, Fraction, Grid, Octree, Quadtree, Ray, Region, max_depth }
import ../samples { fill_both, same, scattered, some_fills }
import ./sample_bytes {
  coarse_bytes, far_corner, from_byte, grid_a, hex, load_flat, save_a, text_bytes, to_byte,
}

expect grid_a().save(to_byte) == save_a

test "values that encode alike are saved as one" {
  expect grid_a().save(_ => []) == hex("52 54 53 31 02 02 01 00 02 b0 37 df 89")
}

test "one cell of the largest octree is saved as one path" {
  bytes = far_corner().save(to_byte)
  expect bytes.size == 336 and bytes.ends_with(hex("bf 2d 9c 20"))
}

test "an octree of one cell is updated, saved and crossed like any other" {
  var grid = Octree<Int>.new(0, 0)
  grid.update(grid.bounds(), value => value + 5, same)
  expect grid.side() == 1 and grid.node_count() == 1
  expect grid.save(to_byte) == hex("52 54 53 31 03 00 01 01 05 02 2f 9e fb 08")

  crossings = grid.cast(Ray.from_cell([-1, 0, 0], [1, 0, 0]))
  expect crossings.map(crossing => (crossing.value, crossing.enter, crossing.exit))
    == [(5, Fraction(1, 2), Fraction(3, 2))]
}

fn expect_save_matches<n>(seed: Int, depth: Int) {
  var rng = random.new(seed), grid = Grid<Int, n>.new(depth, 0), array = Array<n>.new(1 << depth)
  (kinds, width) = (2 + rng.below(12), 1 + rng.below(3))
  fill_both(edit grid, edit array, some_fills<n>(edit rng, depth, 20, kinds))
  expect grid.save(value => coarse_bytes(value, width))
    == save_of(array, value => coarse_bytes(value, width))
}

test "a grid's save is that of a plain array with its cells" (seed: Int, size: u8) {
  expect_save_matches<1>(seed, Int(size) % 9)
  expect_save_matches<2>(seed, Int(size) % 6)
  expect_save_matches<3>(seed, Int(size) % 4)
}

expect load_flat(save_a) == grid_a()
expect Octree<Int>.load(far_corner().save(to_byte), from_byte, same) == far_corner()

test "values that decode alike are loaded as one" {
  grid = Quadtree<Int>.load(save_a, _ => 1, same)
  expect grid.node_count() == 1 and grid == Quadtree<Int>.new(2, 1)
}

fn expect_loads_back<n>(seed: Int, depth: Int) {
  var rng = random.new(seed)
  (grid, _, _) = scattered<n>(edit rng, depth)
  (bytes, divisor) = (grid.save(to_byte), 1 + rng.below(4))
  expect Grid<Int, n>.load(bytes, from_byte, same) == grid
  expect Grid<Int, n>.load(bytes, value => from_byte(value) / divisor, same)
    == grid.map(value => value / divisor, same)
}

test "a grid of any size loads as it was saved, or as its decoder maps it" (seed: Int, size: u8) {
  depth = Int(size) % each(8, max_depth + 1)
  expect_loads_back<1>(seed, depth)
  expect_loads_back<2>(seed, depth)
  expect_loads_back<3>(seed, depth)
}

test "cells that own memory load as they were saved" {
  var crops = Quadtree<Text>.new(4, "")
  crops.fill(Region { low: [1, 2], high: [9, 16] }, "rye", same)
  bytes = crops.save(text_bytes)
  expect Quadtree<Text>.load(bytes, crop => crop.utf8_lossy(), same) == crops
}

test "an untidy save loads, and each value that it lists is decoded once" {
  var decoded = List<Int>()
  untidy = hex("52 54 53 31 02 01 03 01 08 01 07 01 07 00 03 04 03 83 00 0f a1 2c d8")
  grid = Quadtree<Int>.load(untidy, bytes => {
    decoded.push(from_byte(bytes))
    from_byte(bytes)
  }, same)

  expect decoded == [8, 7, 7] and grid.node_count() == 1 and grid == Quadtree<Int>.new(1, 7)
}

test "a count, a length or a node may be padded to ten bytes, but no more" {
  var sizes = [1; 3]
  (at, size) = (each(0..3), each(2, 10, 11))
  sizes[at] = size
  bytes = sealed(concat([
    hex("52 54 53 31 02 05"),
    number(1, sizes[0]),
    number(1, sizes[1]),
    [7],
    number(2, sizes[2]),
  ]))

  if size <= 10 {
    expect load_flat(bytes) == Quadtree<Int>.new(5, 7)
  } else {
    expect load_flat(bytes) fails Damaged {}
  }
}

import codec
import random
import ./geometry { max_depth }
import ./plain { Array }
import ./plain_bytes { save_of }
import ./regiontree { Grid, Octree, Quadtree }
import ./samples { same, some_box }

fn hex(text: Str) -> List<u8> { codec.from_hex(text.replace(" ", "")) else panic("it's hex") }

fn to_byte(value: Int) -> List<u8> { [u8(value)] }

fn sevens_but(cell: [Int; 2], value: Int) -> Quadtree<Int> {
  var grid = Quadtree<Int>.new(2, 7)
  grid.set(cell, value, same)
  grid
}

fn grid_a() -> Quadtree<Int> { sevens_but([1, 0], 9) }

const save_a = hex("52 54 53 31 02 02 02 01 07 01 09 00 00 02 03 02 02 02 02 02 df 16 58 23")

expect grid_a().save(to_byte) == save_a

test "values that encode alike are saved as one" {
  expect grid_a().save(_ => []) == hex("52 54 53 31 02 02 01 00 02 b0 37 df 89")
}

fn far_corner() -> Octree<Int> {
  var grid = Octree<Int>.new(max_depth, 0)
  grid.set([grid.side() - 1; 3], 5, same)
  grid
}

test "one cell of the largest octree is saved as one path" {
  bytes = far_corner().save(to_byte)
  expect bytes.size == 336 and bytes.ends_with(hex("bf 2d 9c 20"))
}

// Fills the same boxes in a grid and an array, with values up to `kinds`.
fn scribble<n>(edit rng: random.Rng, edit grid: Grid<Int, n>, edit array: Array<n>, kinds: Int) {
  for _ in 0..rng.below(20) {
    (region, value) = (some_box<n>(edit rng, grid.depth), rng.below(kinds))
    grid.fill(region, value, same)
    array.fill(region.low, region.high, value)
  }
}

// Gives values in groups of `width` the same bytes. Those of a large value need a two-byte length.
fn in_groups(value: Int, width: Int) -> List<u8> { List.filled(value / width * 20, u8(1)) }

fn expect_save_matches<n>(seed: Int, depth: Int) {
  var rng = random.new(seed), grid = Grid<Int, n>.new(depth, 0), array = Array<n>.new(1 << depth)
  (kinds, width) = (2 + rng.below(12), 1 + rng.below(3))
  scribble(edit rng, edit grid, edit array, kinds)
  expect grid.save(value => in_groups(value, width))
    == save_of(array, value => in_groups(value, width))
}

test "a grid's save is that of a plain array with its cells" (seed: Int, size: u8) {
  expect_save_matches<1>(seed, Int(size) % 9)
  expect_save_matches<2>(seed, Int(size) % 6)
  expect_save_matches<3>(seed, Int(size) % 4)
}

fn same_last_digit(a: Int, b: Int) -> Bool { a % 10 == b % 10 }
fn last_digit(value: Int) -> List<u8> { [u8(value % 10)] }

fn expect_saves_have_no_history<n>(seed: Int, depth: Int) {
  var rng = random.new(seed), grid = Grid<Int, n>.new(depth, 0)
  for _ in 0..rng.below(20) {
    grid.fill(some_box<n>(edit rng, depth), rng.below(30), same_last_digit)
  }

  var blocks = List<(regiontree.Region<n>, Int)>(), other = Grid<Int, n>.new(depth, 41)
  grid.each_block(grid.bounds(), (cube, value) => blocks.push((cube.region(), value)))
  rng.shuffle(edit blocks)
  for (region, value) in blocks {
    other.fill(region, value + 10 * rng.below(3), same_last_digit)
  }

  expect other.save(last_digit) == grid.save(last_digit)
}

test "other edits save to the same bytes, even if the test is loose" (seed: Int, size: u8) {
  depth = Int(size) % (max_depth + 1)
  expect_saves_have_no_history<1>(seed, depth)
  expect_saves_have_no_history<2>(seed, depth)
  expect_saves_have_no_history<3>(seed, depth)
}

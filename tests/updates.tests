// Updating boxes: the cells that result, what's refused, and the cost.

import random
import ../model_array { cube_points }
import ../model_tree { Node }
import ../regiontree { Cube, Grid, Octree, OutOfBounds, Point, Quadtree, Region, max_depth }
import ../samples {
  Refused, SmallDepth, Stroke, Value, box_near, counted, from_strokes, refuse_if, same, scattered,
  sevens_but,
}
import ./checks { cube_of, expect_has_blocks, expect_matches }

// Makes a grid from its cells, with x changing fastest.
fn grid_of<n>(depth: Int, cells: [Int]) -> Grid<Int, n> {
  var grid = Grid<Int, n>.new(depth, 0)
  for at, point in cube_points([0; n], grid.side()) { grid.set(point, cells[at], same) }
  grid
}

fn from_rows(rows: [[Int; 4]; 4]) -> Quadtree<Int> { grid_of<2>(2, rows.flat_map(row => row[..])) }

test "an update turns just the zeros in its box into twos" {
  var grid = from_rows([[1, 1, 1, 1], [0, 1, 0, 0], [0, 0, 0, 0], [0, 0, 0, 0]])
  grid.update(Region { low: [0, 0], high: [3, 3] }, x => if x == 0 { 2 } else { x }, same)
  expect grid == from_rows([[1, 1, 1, 1], [2, 1, 2, 0], [2, 2, 2, 0], [0, 0, 0, 0]])
}

test "an update converts a cell once, even if its new value is its neighbor's old one" {
  var grid = grid_of<1>(3, [0, 0, 1, 1, 2, 2, 3, 3])
  grid.update(Region { low: [1], high: [7] }, x => x + 1, same)
  expect grid == grid_of<1>(3, [0, 1, 2, 2, 3, 3, 4, 3])
}

fn expect_updates_match<n>(
  depth: Int,
  strokes: [Stroke<n>],
  updates: [(Stroke<n>, [Value; 3]); 3],
) {
  var (grid, array) = from_strokes(depth, strokes)
  for (stroke, results) in updates {
    region = stroke.region(array.side)
    grid.update(region, value => Int(results[value]), same)
    array.update(region.low, region.high, value => Int(results[value]))
  }

  expect_matches(grid, array)
}

test "updating agrees with an array" (
  depth: SmallDepth,
  straight: (List<Stroke<1>>, [(Stroke<1>, [Value; 3]); 3]),
  flat: (List<Stroke<2>>, [(Stroke<2>, [Value; 3]); 3]),
  solid: (List<Stroke<3>>, [(Stroke<3>, [Value; 3]); 3]),
) {
  expect_updates_match(depth + 5, straight.0, straight.1)
  expect_updates_match(depth + 1, flat.0, flat.1)
  expect_updates_match(depth, solid.0, solid.1)
}

// The blocks that have a cell in a box, in Z order.
fn blocks_in<n>(tree: Node<Int, n>, cube: Cube<n>, region: Region<n>) -> List<(Cube<n>, Int)> {
  var blocks = List<(Cube<n>, Int)>()
  tree.each_leaf(cube, region, (block, value) => blocks.push((block, value)))
  blocks
}

// The plain tree is updated by hand: its blocks are listed, and each is clipped and filled.
fn expect_plain_updates<n>(seed: Int, depth: Int) {
  var rng = random.new(seed)
  var (grid, tree, corners) = scattered<n>(edit rng, depth)
  for _ in 0..4 {
    region = box_near(edit rng, grid, corners)
    (results, blocks) =
      (List.filled_by(14, _ => rng.below(14)), blocks_in(tree, cube_of(grid), region))
    divisor = 1 + rng.below(14)
    var calls = 0
    grid.update(region, value => {
      expect blocks.any(((_, held)) => held == value)
      counted(edit calls, results[value] / divisor)
    }, same)

    expect calls <= blocks.size
    for (block, value) in blocks {
      tree.fill(cube_of(grid), block.region().intersection(region), results[value] / divisor, same)
    }
  }

  expect_has_blocks(grid, tree, grid.bounds())
}

test "updates agree with plain trees, and convert only the blocks in the box" (
  seed: Int,
  size: u8,
) {
  depth = Int(size) % each(8, max_depth + 1)
  expect_plain_updates<1>(seed, depth)
  expect_plain_updates<2>(seed, depth)
  expect_plain_updates<3>(seed, depth)
}

const nine_and_five: List<(Point<2>, Int)> = [([1, 0], 9), ([0, 3], 5)]

fn unless_among(value: Int, protected: [Int]) -> Int { refuse_if(protected.has(value), value) }

test "an update fails for the first protected value in its box" {
  var grid = sevens_but(nine_and_five)
  expect grid.update(grid.bounds(), x => unless_among(x, [9, 5]), same) fails Refused { value: 9 }
  expect grid.update(
    Region { low: [0, 1], high: [4, 4] },
    x => unless_among(x, [9, 5]),
    same,
  ) fails Refused { value: 5 }
  grid.update(Region { low: [2, 0], high: [4, 4] }, x => unless_among(x, [9, 5]), same)
  expect grid == sevens_but(nine_and_five)
}

test "a protected value beside the box doesn't stop an update" {
  var grid = sevens_but(nine_and_five)
  grid.update(Region { low: [0, 1], high: [2, 2] }, x => unless_among(x, [9]) + 1, same)
  expect grid == from_rows([[7, 9, 7, 7], [8, 8, 7, 7], [7, 7, 7, 7], [5, 7, 7, 7]])
}

test "updating a box that reaches outside is refused, an empty one isn't, and neither converts" {
  before = each(sevens_but(nine_and_five), Quadtree<Int>.new(2, 7))
  var grid = copy before
  for outside in [
    Region { low: [0, 0], high: [5, 1] },
    Region { low: [Int.min_value(), 2], high: [Int.max_value(), 3] },
  ] {
    expect grid.update(outside, _ => panic("it was called"), same) fails OutOfBounds { side: 4 }
  }

  for empty in [Region { low: [9, 9], high: [9, 12] }, Region { low: [3, 1], high: [1, 3] }] {
    grid.update(empty, _ => panic("it was called"), same)
  }

  expect grid == before
}

fn expect_first_failure_decides<n>(seed: Int, depth: Int) {
  var rng = random.new(seed)
  (before, tree, corners) = scattered<n>(edit rng, depth)
  for _ in 0..4 {
    (region, protected) =
      (box_near(edit rng, before, corners), List.filled_by(4, _ => rng.below(14)))
    blocks = blocks_in(tree, cube_of(before), region)
    var grid = copy before, refused: Int? = none
    grid.update(region, value => unless_among(value, protected) + 1, same) catch Refused { value } {
      refused = value
    }

    expect refused == blocks.map(((_, value)) => value).first_where(value => protected.has(value))
    expect (grid == before) == (refused is not none)
  }
}

test "an update fails as its first block in Z order does, and changes nothing" (
  seed: Int,
  size: u8,
) {
  depth = Int(size) % each(8, max_depth + 1)
  expect_first_failure_decides<1>(seed, depth)
  expect_first_failure_decides<2>(seed, depth)
  expect_first_failure_decides<3>(seed, depth)
}

test "a huge box costs nothing where an update changes nothing" {
  var grid = Octree<Int>.new(max_depth, 0), expected = Octree<Int>.new(max_depth, 0)
  grid.set([3, 3, 3], 5, same)
  expected.set([3, 3, 3], 6, same)
  region = Region { low: [1; 3], high: [(1 << 40) - 1; 3] }
  grid.update(region, x => if x == 5 { 6 } else { x }, same)
  expect grid == expected
}

// Going through the whole row for each box, or copying it, would take 10^10 steps.
test "updating a small box does no work in the rest of the grid" {
  var grid = Octree<Int>.new(max_depth, 0), total = i128(0)
  grid.fill(Region { low: [0, 1, 1], high: [1_000_000, 2, 2] }, 1, same)
  for x in 0..1_000_000 by 100 {
    grid.update(Region { low: [x, 0, 1], high: [x + 1, 2, 2] }, value => value + 1, same)
  }

  grid.each_block(grid.bounds(), (cube, value) => total += cube.cell_count() * value)
  expect total == 1_020_000
}

// Visiting the blocks in a box.

import random
import ../model_array { is_in_box }
import ../regiontree { Cube, Octree, Point, Quadtree, Region, max_depth }
import ../samples { Refused, SmallDepth, Stroke, from_strokes, same, scattered, sevens_but }

fn expect_blocks_match<n>(depth: Int, strokes: [Stroke<n>], window: Stroke<n>) {
  (grid, array) = from_strokes(depth, strokes)
  region = window.region(array.side)
  var expected = Map<(Point<n>, Int), Int>()
  for point in array.points() {
    if is_in_box(point, region.low, region.high) {
      expected[array.block_around(point)] = array.get(point)
    }
  }

  grid.each_block(region, (cube, value) => {
    expect expected.swap_remove((cube.corner, cube.side())) == value
  })

  expect expected.is_empty()
}

test "each block in a box is visited once" (
  depth: SmallDepth,
  flat: (List<Stroke<2>>, Stroke<2>),
  solid: (List<Stroke<3>>, Stroke<3>),
) {
  expect_blocks_match(depth, flat.0, flat.1)
  expect_blocks_match(depth, solid.0, solid.1)
}

// The corner, the side and the value of each block that's visited.
fn visited(grid: Quadtree<Int>, low: Point<2>, high: Point<2>) -> List<(Point<2>, Int, Int)> {
  var blocks = List<(Point<2>, Int, Int)>()
  grid.each_block(Region { low, high }, (cube, value) => {
    blocks.push((cube.corner, cube.side(), value))
  })

  blocks
}

test "a visit takes any box, and gives whole blocks in Z order" {
  grid = sevens_but([([1, 0], 9)])
  expect visited(grid, [-5, -5], [2, 1]) == [([0, 0], 1, 7), ([1, 0], 1, 9)]
  expect visited(grid, [3, 3], [99, 99]) == [([2, 2], 2, 7)]
  expect visited(grid, [4, 0], [9, 9]).is_empty() and visited(grid, [3, 1], [1, 3]).is_empty()
  expect visited(grid, [Int.min_value(); 2], [Int.max_value(); 2]).map(block => block.0)
    == [[0, 0], [1, 0], [0, 1], [1, 1], [2, 0], [0, 2], [2, 2]]
}

test "the largest octree's blocks add up to all of its cells" {
  var grid = Octree<Int>.new(max_depth, 0), total = i128(0)
  grid.set([1, 2, 3], each(0, 1), same)
  grid.each_block(grid.bounds(), (cube, _) => total += cube.cell_count())
  expect total == i128(1) << 120
}

fn expect_visits_stop<n>(seed: Int, depth: Int) {
  var rng = random.new(seed), blocks = List<Cube<n>>(), seen = List<Cube<n>>()
  (grid, _, _) = scattered<n>(edit rng, depth)
  grid.each_block(grid.bounds(), (cube, _) => blocks.push(cube))
  count = 1 + rng.below(blocks.size)
  expect grid.each_block(grid.bounds(), (cube, _) => {
    seen.push(cube)
    if seen.size >= count { fail Refused { value: seen.size } }
  }) fails Refused { value: count }

  expect seen == blocks[..count]
}

test "visiting blocks stops at the first failure" (seed: Int, size: u8) {
  expect_visits_stop<2>(seed, Int(size) % 14)
  expect_visits_stop<3>(seed, Int(size) % 10)
}

// Going through the whole row for each box would take 10^11 steps.
test "visiting a small box does no work in the rest of the grid" {
  var grid = Octree<Int>.new(max_depth, 0), cells = i128(0)
  grid.fill(Region { low: [0, 1, 1], high: [1_000_000, 2, 2] }, 1, same)
  for x in 0..1_000_000 by 10 {
    grid.each_block(Region { low: [x, 1, 1], high: [x + 1, 2, 2] }, (cube, _) => {
      cells += cube.cell_count()
    })
  }

  expect cells == 100_000
}

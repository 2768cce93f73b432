// Mapping and combining: the cells that result, what's refused, and the cost.

import random
import ../model_array { Array }
import ../regiontree { Cube, Grid, Octree, Quadtree, Region, SizeMismatch, max_depth }
import ../samples {
  Refused, SmallDepth, Stroke, Value, counted, from_strokes, refuse_if, same, scattered, some_box,
}
import ./checks { cube_of, expect_has_blocks, expect_matches }

fn expect_map_matches<n>(depth: Int, strokes: [Stroke<n>], results: [Value; 3]) {
  (grid, array) = from_strokes(depth, strokes)
  cells = array.cells.map(value => Int(results[value]))
  expect_matches(grid.map(value => Int(results[value]), same), Array<n> { side: array.side, cells })
}

test "mapping agrees with an array" (
  depth: SmallDepth,
  flat: List<Stroke<2>>,
  solid: List<Stroke<3>>,
  results: [Value; 3],
) {
  expect_map_matches(depth + 1, flat, results)
  expect_map_matches(depth, solid, results)
}

fn expect_combine_matches<n>(depth: Int, strokes: [List<Stroke<n>>; 2], results: [[Value; 3]; 3]) {
  (first, first_array) = from_strokes(depth, strokes[0])
  (second, second_array) = from_strokes(depth, strokes[1])
  combined = first.combine(second, (a, b) => Int(results[a][b]), same)
  cells =
    first_array.points().map(point => Int(results[first_array.get(point)][second_array.get(point)]))
  expect_matches(combined, Array<n> { side: first_array.side, cells })
}

test "combining agrees with arrays" (
  depth: SmallDepth,
  flat: [List<Stroke<2>>; 2],
  solid: [List<Stroke<3>>; 2],
  results: [[Value; 3]; 3],
) {
  expect_combine_matches(depth + 1, flat, results)
  expect_combine_matches(depth, solid, results)
}

fn expect_plain_results<n>(seed: Int, depth: Int) {
  var rng = random.new(seed)
  (a, a_tree, _) = scattered<n>(edit rng, depth)
  (b, b_tree, _) = scattered<n>(edit rng, depth)
  (divisor, window) = (1 + rng.below(8), some_box<n>(edit rng, depth))
  expect_has_blocks(a, a_tree, a.bounds())
  expect_has_blocks(
    a.map(x => x / divisor, same),
    a_tree.map(cube_of(a), x => x / divisor, same),
    window,
  )
  expect_has_blocks(
    a.combine(b, (x, y) => (x - y) / divisor, same),
    a_tree.combine(b_tree, cube_of(a), (x, y) => (x - y) / divisor, same),
    a.bounds(),
  )
}

test "grids of any size agree with plain trees" (seed: Int, size: u8) {
  depth = Int(size) % each(8, max_depth + 1)
  expect_plain_results<1>(seed, depth)
  expect_plain_results<2>(seed, depth)
  expect_plain_results<3>(seed, depth)
}

test "grids of different types combine into a third" {
  var crops = Quadtree<Text>.new(4, "rye"), floods = Quadtree<Bool>.new(4, false)
  crops.fill(Region { low: [0, 0], high: [5, 16] }, "barley", same)
  floods.fill(Region { low: [0, 0], high: [16, 3] }, true, same)
  losses = crops.combine(floods, (crop, is_flooded) => Int(is_flooded) * crop.size, same)
  expect losses.get([4, 2]) == 6 and losses.get([5, 2]) == 3 and losses.get([4, 3]) == 0
}

test "grids of different sizes can't be combined" {
  (small, large) = (Octree<Int>.new(2, 0), Octree<Int>.new(3, 0))
  expect small.combine(large, max, same) fails SizeMismatch { side: 4, other_side: 8 }
}

fn refuse_negative(value: Int) -> Int { refuse_if(value < 0, value) }

test "a failure of the caller's function is passed on" {
  var grid = Quadtree<Int>.new(3, 0)
  grid.set([5, 6], -1, same)
  expect grid.map(refuse_negative, same) fails Refused { value: -1 }
  expect grid.combine(grid, (a, b) => refuse_negative(a + b), same) fails Refused { value: -2 }
}

test "mapping and combining do work in proportion to the trees" {
  var row = Quadtree<Int>.new(max_depth, 0), column = Quadtree<Int>.new(max_depth, 0)
  length = each(10, 1000, 30_000)
  row.fill(Region { low: [0, 5], high: [length, 6] }, 1, same)
  column.fill(Region { low: [5, 0], high: [6, length] }, 2, same)

  var conversions = 0, merges = 0, comparisons = 0
  _ = row.map(value => counted(edit conversions, value), same)

  _ = row.combine(
    column,
    (a, b) => counted(edit merges, a + b),
    (a, b) => counted(edit comparisons, a == b),
  )

  expect conversions <= row.node_count()
  expect max(merges, comparisons) <= row.node_count() + column.node_count()
}

// A line of blocks that are 2^scale cells wide. No two have the same value, so none can share a
// call.
fn numbered_line<n>(axis: Int, length: Int, scale: Int) -> Grid<Int, n> {
  var grid = Grid<Int, n>.new(max_depth, 0)
  for number in 1..=length {
    var corner = [5 << scale; n]
    corner[axis] = number << scale
    grid.fill(Cube.around(corner, scale).region(), number, same)
  }

  grid
}

fn expect_results_are_cheap<n>(length: Int, scale: Int) {
  for axis in 0..n {
    a = numbered_line<n>(axis, length, scale)
    b = numbered_line<n>((axis + 1) % n, length, scale)
    var calls = 0
    _ = a.map(value => counted(edit calls, value), same)

    expect length < calls <= a.node_count()

    calls = 0
    _ = a.combine(b, (x, y) => counted(edit calls, x - y), same)

    expect 2 * length - 1 <= calls <= a.node_count() + b.node_count()
  }
}

test "mapping and combining are cheap when no calls are shared, however large the blocks are" {
  (length, scale) = (each(10, 3000), each(0, 24, 25))
  expect_results_are_cheap<2>(length, scale)
  expect_results_are_cheap<3>(length, scale)
}

// How often saves and patches call a caller's functions.

import random
import ../model_array { cube_points }
import ../regiontree { Grid, max_depth }
import ../samples { counted, same, scattered }
import ./sample_bytes { from_byte, to_byte }

// The most tests for each node. An octree of eight different cells comes nearest.
const most_tests = 16

fn block_count<n>(grid: Grid<Int, n>) -> Int {
  var blocks = 0
  grid.each_block(grid.bounds(), (_, _) => blocks += 1)
  blocks
}

// Most of its cells differ from their neighbors, so that its pages are as full as they can be.
fn noise<n>(edit rng: random.Rng, depth: Int) -> Grid<Int, n> {
  var grid = Grid<Int, n>.new(depth, 0)
  kinds = 2 + rng.below(if rng.chance(0.5) { 10 } else { 200 })
  for point in cube_points([0; n], min(grid.side(), 2 << (6 / n))) {
    grid.set(point, rng.below(kinds), same)
  }

  grid
}

fn expect_calls_follow_nodes<n>(seed: Int, depth: Int) {
  var rng = random.new(seed)
  grids = List.filled_by(2, _ => {
    if rng.chance(0.5) { noise<n>(edit rng, depth) } else { scattered<n>(edit rng, depth).0 }
  })

  (earlier, later) = (grids[0], grids[1])
  var encodes = 0, tests = 0
  save = later.save(value => counted(edit encodes, to_byte(value)))
  expect encodes == block_count(later)

  _ = Grid<Int, n>.load(save, from_byte, (a, b) => counted(edit tests, a == b))
  expect tests <= most_tests * later.node_count()

  encodes = 0
  patch = earlier.diff(later, value => counted(edit encodes, to_byte(value)))
  expect encodes == block_count(earlier) + block_count(later)

  // The patch has no more nodes than the later grid.
  var grid = copy earlier
  (encodes, tests) = (0, 0)
  grid.apply(
    patch,
    value => counted(edit encodes, to_byte(value)),
    from_byte,
    (a, b) => counted(edit tests, a == b),
  )

  expect encodes == block_count(earlier)
  expect tests <= most_tests * (earlier.node_count() + later.node_count())
}

test "saves and patches call the encoder and the test a few times for each node" (
  seed: Int,
  size: u8,
) {
  depth = Int(size) % each(5, max_depth + 1)
  expect_calls_follow_nodes<1>(seed, depth)
  expect_calls_follow_nodes<2>(seed, depth)
  expect_calls_follow_nodes<3>(seed, depth)
}

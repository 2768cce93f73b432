import random
import ./geometry { Cube }
import ./node { Node }
import ./samples { same, some_box, some_point }

// Fills the same boxes in a page and in a plain tree of the same size.
fn expect_fills_match<n>(seed: Int, depth: Depth) {
  cube = Cube<n>.root(depth + page_levels<n>())
  var rng = random.new(seed), page = Page<Int, n>.filled(0), tree = Node<Int, n>.leaf(0)
  kinds = 2 + rng.below(12)
  for _ in 0..rng.below(30) {
    (region, value) = (some_box<n>(edit rng, cube.depth), rng.below(kinds))
    page.fill(depth, region, value, same)
    tree.fill(cube, region, value, same)
  }

  for _ in 0..100 {
    point = some_point<n>(edit rng, cube.depth)
    expect page.get(depth, point) == tree.get(cube, point)
  }

  // Filling the same blocks in another order, over another background, makes the same pages.
  var rebuilt = Page<Int, n>.filled(-1), blocks = 0
  tree.each_leaf(cube, cube.region(), (block, value) => {
    rebuilt.fill(depth, block.region(), value, same)
    blocks += 1
  })

  expect page == rebuilt and page.block_count() == blocks
}

test "filling pages agrees with a plain tree" (seed: Int) {
  height = each(0, 1, 2)
  expect_fills_match<1>(seed, 6 * height)
  expect_fills_match<2>(seed, 3 * height)
  expect_fills_match<3>(seed, 2 * height)
}

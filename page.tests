import random
import ./model_tree { Node }
import ./samples { Refused, refuse_if, same, some_box, some_fills, some_point }

// Fills the same boxes in a page and in a plain tree of the same size.
fn some_page<n>(edit rng: random.Rng, cube: Cube<n>) -> (Page<Int, n>, Node<Int, n>) {
  var page = Page<Int, n>.filled(0), tree = Node<Int, n>.leaf(0)
  kinds = 2 + rng.below(12)
  for (region, value) in some_fills<n>(edit rng, cube.depth, 30, kinds) {
    page.fill(cube.depth - page_levels<n>(), region, value, same)
    tree.fill(cube, region, value, same)
  }

  (page, tree)
}

fn expect_matches<n>(edit rng: random.Rng, cube: Cube<n>, page: Page<Int, n>, tree: Node<Int, n>) {
  depth = cube.depth - page_levels<n>()
  for _ in 0..100 {
    point = some_point<n>(edit rng, cube.depth)
    expect page.get(depth, point) == tree.get(cube, point)
  }

  for region in [cube.region(), some_box<n>(edit rng, cube.depth)] {
    var seen = List<(Cube<n>, Int)>(), expected = List<(Cube<n>, Int)>()
    watch: ProofOnly<Watch<Int, n>> =
      proof_only(Watch { region, cell: cube.corner, block: cube, value: 0 })
    var tally: ProofOnly<Tally> = proof_only(Tally { count: 0, has_erred: false })
    page.each_block(cube.corner, depth, region, watch, edit tally, (block, value) => {
      seen.push((block, value))
    })

    tree.each_leaf(cube, region, (block, value) => expected.push((block, value)))
    expect seen == expected
  }

  // Filling the same blocks in another order, over another background, makes the same pages.
  var rebuilt = Page<Int, n>.filled(-1), blocks = 0
  tree.each_leaf(cube, cube.region(), (block, value) => {
    rebuilt.fill(depth, block.region(), value, same)
    blocks += 1
  })

  expect page == rebuilt and page.equals(rebuilt, depth, same) and page.block_count() == blocks
}

fn expect_fills_match<n>(seed: Int, height: Int) {
  var rng = random.new(seed)
  cube = Cube<n>.root(height * page_levels<n>())
  (page, tree) = some_page(edit rng, cube)
  expect_matches(edit rng, cube, page, tree)
}

test "filling pages agrees with a plain tree" (seed: Int) {
  height = each(1, 2, 3)
  expect_fills_match<1>(seed, height)
  expect_fills_match<2>(seed, height)
  expect_fills_match<3>(seed, height)
}

fn expect_results_match<n>(seed: Int, height: Int) {
  var rng = random.new(seed)
  cube = Cube<n>.root(height * page_levels<n>())
  (depth, divisor) = (cube.depth - page_levels<n>(), 1 + rng.below(8))
  (a, a_tree) = some_page(edit rng, cube)
  (b, b_tree) = some_page(edit rng, cube)
  expect a.equals(b, depth, same) == a_tree.equals(b_tree, same)

  mapped = a.map(depth, value => value / divisor, same)
  expect_matches(edit rng, cube, mapped, a_tree.map(cube, value => value / divisor, same))

  combined = a.combine(b, depth, (x, y) => (x - y) / divisor, same)
  expected = a_tree.combine(b_tree, cube, (x, y) => (x - y) / divisor, same)
  expect_matches(edit rng, cube, combined, expected)
}

test "mapping, combining and comparing pages agree with plain trees" (seed: Int) {
  height = each(1, 2, 3)
  expect_results_match<1>(seed, height)
  expect_results_match<2>(seed, height)
  expect_results_match<3>(seed, height)
}

fn refuse_odd(value: Int) -> Int { refuse_if(value % 2 != 0, value) }

fn refusal(work: fn() fails Refused) -> Int? {
  work() catch e { return e.value }
  none
}

test "of several failures, the one that's passed on is the plain tree's" (seed: Int) {
  var rng = random.new(seed)
  cube = Cube<3>.root(6)
  (a, a_tree) = some_page(edit rng, cube)
  (b, b_tree) = some_page(edit rng, cube)
  expect refusal(() => { _ = a.map(4, refuse_odd, same) })
    == refusal(() => { _ = a_tree.map(cube, refuse_odd, same) })
  expect refusal(() => { _ = a.combine(b, 4, (x, y) => refuse_odd(x - y), same) })
    == refusal(() => {
      _ = a_tree.combine(b_tree, cube, (x, y) => refuse_odd(x - y), same)
    })
}

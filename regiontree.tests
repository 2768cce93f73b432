import random
import sim
import ./model_tree { Node }
import ./model_array { Array }
import ./samples {
  Refused, SmallDepth, Stroke, Value, counted, from_strokes, message_of, refuse_if, same,
  same_last_digit, same_name, scattered, sevens_but, some_box,
}

// The grid has the array's cells, in the smallest tree that can hold them, and that's the tree that
// comes from setting them one at a time over another background.
fn expect_matches<n>(grid: Grid<Int, n>, array: Array<n>) {
  var rebuilt = Grid<Int, n>.new(grid.depth, -1)
  for point in array.points() {
    expect grid.get(point) == array.get(point)
    rebuilt.set(point, array.get(point), same)
  }

  expect grid.node_count() == array.node_count()
  expect grid == rebuilt and grid.equals(rebuilt, same)
}

test "filling a quadtree agrees with an array" (depth: SmallDepth, strokes: List<Stroke<2>>) {
  (grid, array) = from_strokes(depth + 1, strokes)
  expect_matches(grid, array)
}

test "filling an octree agrees with an array" (depth: SmallDepth, strokes: List<Stroke<3>>) {
  (grid, array) = from_strokes(depth, strokes)
  expect_matches(grid, array)
}

test "a cell outside the grid can't be read or set" {
  var grid = Quadtree<Int>.new(2, 7)
  outside = each(-1, 4, Int.min_value(), Int.max_value())
  point = each([outside, 0], [0, outside])
  expect grid.get(point) is none
  expect grid.set(point, 1, same) fails OutOfBounds { side: 4 }
  expect grid == Quadtree<Int>.new(2, 7)
}

test "a refused edit says which coordinates the grid has" {
  var grid = sevens_but([([1, 0], 9)])
  expect message_of(() => grid.set([4, 0], 1, same))
    == "a cell is outside the grid, whose coordinates are 0 to 3"
}

test "a box that reaches outside is refused, unless it's clipped" {
  var grid = Quadtree<Int>.new(2, 7)
  region = Region { low: [Int.min_value(), 2], high: [Int.max_value(), 9] }
  expect grid.fill(region, 1, same) fails OutOfBounds { side: 4 }
  expect grid == Quadtree<Int>.new(2, 7)

  grid.fill(region.intersection(grid.bounds()), 1, same)
  expect grid.get([0, 1]) == 7 and grid.get([3, 3]) == 1
}

test "an empty box changes nothing, wherever it is" {
  var grid = Quadtree<Int>.new(2, 7)
  grid.fill(Region { low: each([1, 1], [99, 1]), high: each([1, 3], [0, 0], [-5, 99]) }, 1, same)
  expect grid == Quadtree<Int>.new(2, 7)
}

test "one cell of the largest octree takes one path, which collapses when it's put back" {
  var grid = Octree<Int>.new(max_depth, 0)
  last = grid.side() - 1
  grid.set([last, 0, last], 1, same)
  expect grid.get([last, 0, last]) == 1 and grid.get([last, 1, last]) == 0
  expect grid.node_count() == 1 + 8 * 40

  grid.set([last, 0, last], 0, same)
  expect grid.node_count() == 1
}

test "a fill's work is in proportion to the box's boundary" {
  var grid = Quadtree<Int>.new(max_depth, 0), comparisons = 0
  width = each(100, 1000, 10_000)
  grid.fill(
    Region { low: [1, 1], high: [1 + width, 1 + width] },
    1,
    (a, b) => counted(edit comparisons, a == b),
  )

  perimeter = 4 * width
  expect grid.node_count() <= 5 * perimeter
  expect comparisons <= 5 * perimeter
}

// Fills a box of `size` units at odd coordinates, where a unit is 2^scale cells wide. No count can
// see work that calls nothing, but at the larger scale there are too many cells to get through.
fn expect_fill_is_cheap<n>(size: [Int; n], scale: Int) {
  var grid = Grid<Int, n>.new(max_depth, 0), comparisons = 0
  var region = Region<n> { low: [1 << scale; n], high: [0; n] }, volume = 1, inside = 1
  for axis in 0..n {
    region.high[axis] = (1 + size[axis]) << scale
    volume *= size[axis]
    inside *= max(size[axis] - 2, 0)
  }

  grid.fill(region, 1, (a, b) => counted(edit comparisons, a == b))

  // A node on the boundary has 2^n children, and so does each one on the way down to the box.
  limit = (volume - inside + max_depth) << n
  expect grid.node_count() <= limit and comparisons <= limit
}

test "boxes, walls, columns and rows cost in proportion to their boundaries" {
  (length, scale) = (each(10, 100), each(0, 24, 25))
  for size in [[length, length], [length * 100, 1], [1, length * 100]] {
    expect_fill_is_cheap<2>(size, scale)
  }

  for axis in 0..3 {
    var wall = [length; 3], line = [1; 3]
    (wall[axis], line[axis]) = (1, length * 100)
    for size in [[length; 3], wall, line] { expect_fill_is_cheap<3>(size, scale) }
  }
}

test "a huge box costs nothing where its cells already have the value" {
  var grid = Octree<Int>.new(max_depth, 0)
  grid.fill(Region { low: [1; 3], high: [grid.side() - 1; 3] }, 0, same)
  expect grid.node_count() == 1
}

test "the caller's test decides which values are the same" {
  var crops = Quadtree<Text>.new(1, "rye")
  crops.set([0, 0], "oats", same_name)
  expect crops.get([0, 0]) == "oats" and crops.node_count() == 5

  crops.set([0, 0], "RYE", same_name)
  expect crops.node_count() == 1
}

test "grids are equal just when their arrays are" (a: List<Stroke<2>>, b: List<Stroke<2>>) {
  depth = each(0..=2)
  (first, first_array) = from_strokes(depth, a)
  (second, second_array) = from_strokes(depth, b)
  expect first.equals(second, same) == (first_array == second_array)
  expect (first == second) == (first_array == second_array)
}

fn same_bits(a: F64, b: F64) -> Bool { a.bits() == b.bits() }

test "a test of floats' bits tells the two zeros apart, and calls a NaN the same as itself" {
  (zeros, nan) = (Quadtree<F64>.new(1, 0.0), 0.0 / 0.0)
  var grid = copy zeros
  grid.set([1, 0], -0.0, same_bits)
  expect grid.node_count() == 5 and grid != zeros and not grid.equals(zeros, same_bits)

  grid.set([1, 0], nan, same_bits)
  twin = copy grid
  expect grid.equals(twin, same_bits) and grid != twin

  for point in [[0, 0], [0, 1], [1, 1]] { grid.set(point, nan, same_bits) }
  expect grid.node_count() == 1
}

expect not Quadtree<Int>.new(2, 0).equals(Quadtree<Int>.new(3, 0), same)

fn expect_map_matches<n>(depth: Int, strokes: [Stroke<n>], results: [Value; 3]) {
  (grid, array) = from_strokes(depth, strokes)
  cells = array.cells.map(value => Int(results[value]))
  expect_matches(grid.map(value => Int(results[value]), same), Array<n> { side: array.side, cells })
}

test "mapping agrees with an array" (
  depth: SmallDepth,
  flat: List<Stroke<2>>,
  solid: List<Stroke<3>>,
  results: [Value; 3],
) {
  expect_map_matches(depth + 1, flat, results)
  expect_map_matches(depth, solid, results)
}

fn expect_combine_matches<n>(depth: Int, strokes: [List<Stroke<n>>; 2], results: [[Value; 3]; 3]) {
  (first, first_array) = from_strokes(depth, strokes[0])
  (second, second_array) = from_strokes(depth, strokes[1])
  combined = first.combine(second, (a, b) => Int(results[a][b]), same)
  cells =
    first_array.points().map(point => Int(results[first_array.get(point)][second_array.get(point)]))
  expect_matches(combined, Array<n> { side: first_array.side, cells })
}

test "combining agrees with arrays" (
  depth: SmallDepth,
  flat: [List<Stroke<2>>; 2],
  solid: [List<Stroke<3>>; 2],
  results: [[Value; 3]; 3],
) {
  expect_combine_matches(depth + 1, flat, results)
  expect_combine_matches(depth, solid, results)
}

test "mapping and combining do work in proportion to the trees" {
  var row = Quadtree<Int>.new(max_depth, 0), column = Quadtree<Int>.new(max_depth, 0)
  length = each(10, 1000, 30_000)
  row.fill(Region { low: [0, 5], high: [length, 6] }, 1, same)
  column.fill(Region { low: [5, 0], high: [6, length] }, 2, same)

  var conversions = 0, merges = 0, comparisons = 0
  _ = row.map(value => counted(edit conversions, value), same)

  _ = row.combine(
    column,
    (a, b) => counted(edit merges, a + b),
    (a, b) => counted(edit comparisons, a == b),
  )

  expect conversions <= row.node_count()
  expect max(merges, comparisons) <= row.node_count() + column.node_count()
}

// A line of blocks that are 2^scale cells wide. No two have the same value, so none can share a
// call.
fn numbered_line<n>(axis: Int, length: Int, scale: Int) -> Grid<Int, n> {
  var grid = Grid<Int, n>.new(max_depth, 0)
  for number in 1..=length {
    var corner = [5 << scale; n]
    corner[axis] = number << scale
    grid.fill(Cube.around(corner, scale).region(), number, same)
  }

  grid
}

fn expect_results_are_cheap<n>(length: Int, scale: Int) {
  for axis in 0..n {
    a = numbered_line<n>(axis, length, scale)
    b = numbered_line<n>((axis + 1) % n, length, scale)
    var calls = 0
    _ = a.map(value => counted(edit calls, value), same)

    expect length < calls <= a.node_count()

    calls = 0
    _ = a.combine(b, (x, y) => counted(edit calls, x - y), same)

    expect 2 * length - 1 <= calls <= a.node_count() + b.node_count()
  }
}

test "mapping and combining are cheap when no calls are shared, however large the blocks are" {
  (length, scale) = (each(10, 3000), each(0, 24, 25))
  expect_results_are_cheap<2>(length, scale)
  expect_results_are_cheap<3>(length, scale)
}

test "grids of different types combine into a third" {
  var crops = Quadtree<Text>.new(4, "rye"), floods = Quadtree<Bool>.new(4, false)
  crops.fill(Region { low: [0, 0], high: [5, 16] }, "barley", same)
  floods.fill(Region { low: [0, 0], high: [16, 3] }, true, same)
  losses = crops.combine(floods, (crop, is_flooded) => Int(is_flooded) * crop.size, same)
  expect losses.get([4, 2]) == 6 and losses.get([5, 2]) == 3 and losses.get([4, 3]) == 0
}

test "grids of different sizes can't be combined" {
  (small, large) = (Octree<Int>.new(2, 0), Octree<Int>.new(3, 0))
  expect small.combine(large, max, same) fails SizeMismatch { side: 4, other_side: 8 }
}

fn refuse_negative(value: Int) -> Int { refuse_if(value < 0, value) }

test "a failure of the caller's function is passed on" {
  var grid = Quadtree<Int>.new(3, 0)
  grid.set([5, 6], -1, same)
  expect grid.map(refuse_negative, same) fails Refused { value: -1 }
  expect grid.combine(grid, (a, b) => refuse_negative(a + b), same) fails Refused { value: -2 }
}

fn expect_blocks_match<n>(depth: Int, strokes: [Stroke<n>], window: Stroke<n>) {
  (grid, array) = from_strokes(depth, strokes)
  region = window.region(array.side)
  var expected = Map<(Point<n>, Int), Int>()
  for point in array.points() {
    if model_array.is_in_box(point, region.low, region.high) {
      expected[array.block_around(point)] = array.get(point)
    }
  }

  grid.each_block(region, (cube, value) => {
    expect expected.swap_remove((cube.corner, cube.side())) == value
  })

  expect expected.is_empty()
}

test "each block in a box is visited once" (
  depth: SmallDepth,
  flat: (List<Stroke<2>>, Stroke<2>),
  solid: (List<Stroke<3>>, Stroke<3>),
) {
  expect_blocks_match(depth, flat.0, flat.1)
  expect_blocks_match(depth, solid.0, solid.1)
}

test "a visit takes any box, and gives whole blocks in Z order" {
  grid = sevens_but([([1, 0], 9)])
  expect visited(grid, [-5, -5], [2, 1]) == [([0, 0], 1, 7), ([1, 0], 1, 9)]
  expect visited(grid, [3, 3], [99, 99]) == [([2, 2], 2, 7)]
  expect visited(grid, [4, 0], [9, 9]).is_empty() and visited(grid, [3, 1], [1, 3]).is_empty()
  expect visited(grid, [Int.min_value(); 2], [Int.max_value(); 2]).map(block => block.0)
    == [[0, 0], [1, 0], [0, 1], [1, 1], [2, 0], [0, 2], [2, 2]]
}

// The corner, the side and the value of each block that's visited.
fn visited(grid: Quadtree<Int>, low: Point<2>, high: Point<2>) -> List<(Point<2>, Int, Int)> {
  var blocks = List<(Point<2>, Int, Int)>()
  grid.each_block(Region { low, high }, (cube, value) => {
    blocks.push((cube.corner, cube.side(), value))
  })

  blocks
}

fn expect_visits_stop<n>(seed: Int, depth: Int) {
  var rng = random.new(seed), blocks = List<Cube<n>>(), seen = List<Cube<n>>()
  (grid, _, _) = scattered<n>(edit rng, depth)
  grid.each_block(grid.bounds(), (cube, _) => blocks.push(cube))
  count = 1 + rng.below(blocks.size)
  expect grid.each_block(grid.bounds(), (cube, _) => {
    seen.push(cube)
    if seen.size >= count { fail Refused { value: seen.size } }
  }) fails Refused { value: count }

  expect seen == blocks[..count]
}

test "visiting blocks stops at the first failure" (seed: Int, size: u8) {
  expect_visits_stop<2>(seed, Int(size) % 14)
  expect_visits_stop<3>(seed, Int(size) % 10)
}

// Going through the whole row for each box would take 10^11 steps.
test "visiting a small box does no work in the rest of the grid" {
  var grid = Octree<Int>.new(max_depth, 0), cells = i128(0)
  grid.fill(Region { low: [0, 1, 1], high: [1_000_000, 2, 2] }, 1, same)
  for x in 0..1_000_000 by 10 {
    grid.each_block(Region { low: [x, 1, 1], high: [x + 1, 2, 2] }, (cube, _) => {
      cells += cube.cell_count()
    })
  }

  expect cells == 100_000
}

test "the largest octree's blocks add up to all of its cells" {
  var grid = Octree<Int>.new(max_depth, 0), total = i128(0)
  grid.set([1, 2, 3], each(0, 1), same)
  grid.each_block(grid.bounds(), (cube, _) => total += cube.cell_count())
  expect total == i128(1) << 120
}

// The grid has the tree's blocks, and is the grid that comes from filling them in backward.
fn expect_has_blocks<n>(grid: Grid<Int, n>, tree: Node<Int, n>, window: Region<n>) {
  var blocks = List<(Cube<n>, Int)>(), seen = List<(Cube<n>, Int)>()
  tree.each_leaf(grid.cube(), grid.bounds(), (cube, value) => blocks.push((cube, value)))
  grid.each_block(window, (cube, value) => seen.push((cube, value)))
  expect seen == blocks.filter(((cube, _)) => cube.region().overlaps(window))
  expect grid.node_count() == tree.count()
  for (cube, value) in blocks { expect grid.get(cube.corner) == value }

  var rebuilt = Grid<Int, n>.new(grid.depth, 0)
  for (cube, value) in reverse blocks {
    if value != 0 { rebuilt.root.fill(grid.depth, cube.region(), value, same) }
  }

  expect grid == rebuilt and grid.equals(rebuilt, same)
}

fn expect_plain_results<n>(seed: Int, depth: Int) {
  var rng = random.new(seed)
  (a, a_tree, _) = scattered<n>(edit rng, depth)
  (b, b_tree, _) = scattered<n>(edit rng, depth)
  (divisor, window) = (1 + rng.below(8), some_box<n>(edit rng, depth))
  expect_has_blocks(a, a_tree, a.bounds())
  expect_has_blocks(
    a.map(x => x / divisor, same),
    a_tree.map(a.cube(), x => x / divisor, same),
    window,
  )
  expect_has_blocks(
    a.combine(b, (x, y) => (x - y) / divisor, same),
    a_tree.combine(b_tree, a.cube(), (x, y) => (x - y) / divisor, same),
    a.bounds(),
  )
}

test "grids of any size agree with plain trees" (seed: Int, size: u8) {
  depth = Int(size) % each(8, max_depth + 1)
  expect_plain_results<1>(seed, depth)
  expect_plain_results<2>(seed, depth)
  expect_plain_results<3>(seed, depth)
}

test "grids with the same cells are one key of a set" (strokes: List<Stroke<2>>) {
  (grid, array) = from_strokes(4, strokes)
  var other = Quadtree<Int>.new(4, -1), keys = Set<Quadtree<Int>>()
  for point in reverse array.points() { other.set(point, array.get(point), same) }
  keys.add(grid)
  expect keys.has(other)
}

// Sets the cells of a small window over and over, so that pages and bricks come and go.
fn expect_sets_match<n>(seed: Int, depth: Int) {
  var rng = random.new(seed), grid = Grid<Int, n>.new(depth, 0), tree = Node<Int, n>.leaf(0)
  side = min(grid.side(), 1 << (6 / n))
  window = Cube.around(samples.some_point<n>(edit rng, depth), side.trailing_zeros())
  for kinds in [1 + rng.below(3), 1 + rng.below(12), 1] {
    var points = model_array.cube_points(window.corner, side)
    if rng.chance(0.5) { rng.shuffle(edit points) }
    lowest = rng.below(2)
    for point in points {
      value = lowest + rng.below(kinds)
      grid.root.set(depth, point, value, same)
      tree.fill(grid.cube(), Cube.around(point, 0).region(), value, same)
    }

    expect_has_blocks(grid, tree, grid.bounds())
  }
}

test "setting cell after cell agrees with a plain tree, at every height" (seed: Int, size: u8) {
  expect_sets_match<1>(seed, Int(size) % 37)
  expect_sets_match<2>(seed, Int(size) % 19)
  expect_sets_match<3>(seed, Int(size) % 13)
}

// A cell may hold any of several values that `same` can't tell apart. But it holds just one of
// them, which is the one that `map` and `combine` have to use.
test "a function that tells apart more values than the grid's test gets what a cell holds" (
  seed: Int,
) {
  var rng = random.new(seed), grid = Quadtree<Int>.new(each(2, 4, 5), 0)
  kinds = each(2, 10)
  for _ in 0..rng.below(40) {
    grid.fill(
      some_box<2>(edit rng, grid.depth),
      10 * rng.below(2) + rng.below(kinds),
      same_last_digit,
    )
  }

  tens = grid.map(value => value / 10, same)
  sums = grid.combine(tens, (value, ten) => value + ten, same)
  var rebuilt = [Quadtree<Int>.new(grid.depth, -1); 2]
  for point in model_array.cube_points([0, 0], grid.side()) {
    value = grid.get(point) else panic("it's in the grid")
    expect tens.get(point) == value / 10 and sums.get(point) == value + value / 10
    rebuilt[0].set(point, value / 10, same)
    rebuilt[1].set(point, value + value / 10, same)
  }

  expect [tens, sums] == rebuilt
}

fn digit_plus(first: Int, second: Int) -> Int { first % 10 + second }

test "a merge that treats alike what the test calls the same gets the cells' answer" {
  var first = Quadtree<Int>.new(4, 0), second = Quadtree<Int>.new(4, 0)
  first.fill(Region { low: [8, 0], high: [16, 8] }, 1, same_last_digit)
  first.set([9, 0], 2, same_last_digit)
  first.set([8, 0], 10, same_last_digit)
  second.set([8, 0], 1, same)
  expect first.combine(
    second,
    (a, b) => refuse_if(a % 10 == 0 and b == 1, digit_plus(a, b)),
    same,
  ) fails Refused { value: 1 }

  sums = first.combine(second, digit_plus, same)
  expect sums.get([8, 0]) == 1 and sums.get([9, 0]) == 2 and sums.get([0, 0]) == 0
}

// A field of rye with some other crops, which are set in the order given.
fn sown(depth: Int, crops: [(Point<2>, Text)]) -> Quadtree<Text> {
  var field = Quadtree<Text>.new(depth, "rye")
  for (point, crop) in crops { field.set(point, crop, same_name) }
  field
}

test "the order of two edits doesn't change a grid, even if its test ignores case" {
  a = sown(4, [([8, 0], "OATS"), ([0, 8], "oats")])
  b = sown(4, [([0, 8], "oats"), ([8, 0], "OATS")])
  expect model_array.cube_points([0, 0], 16).all(point => a.get(point) == b.get(point))
  expect a == b and Set.of([a, b]).size == 1
}

test "a value that no cell holds any longer isn't converted" {
  field = sown(4, [([8, 0], "OATS"), ([0, 8], "oats"), ([8, 0], "rye")])
  _ = field.map(crop => {
    expect crop != "OATS"
    crop.size
  }, same)
}

// A grid that was made with `same_last_digit` keeps nothing but its cells. Mapping with the exact
// test leaves just those, so the grid has to come back from that, unless a cell is swapped on the
// way.
fn expect_has_no_history<n>(grid: Grid<Int, n>) {
  var held = Set<Int>()
  grid.each_block(grid.bounds(), (_, value) => { _ = held.add(value) })
  cells = grid.map(value => {
    expect held.has(value)
    value
  }, same)

  remade = cells.map(value => value, same_last_digit)
  expect (grid == remade) == (cells == remade.map(value => value, same))
}

// Edits cells, boxes and lines, which often begin at the first cell of a node.
fn loosely_edited<n>(edit rng: random.Rng, depth: Int) -> Grid<Int, n> {
  var grid = Grid<Int, n>.new(depth, 0)
  kinds = [2, 4, 10, 10][rng.below(4)]
  for _ in 0..rng.below(100) {
    value = 10 * rng.below(3) + rng.below(kinds)
    step = max(grid.side() >> rng.below(4), 1)
    var cell = samples.some_point<n>(edit rng, depth)
    for edit coordinate in cell { coordinate = coordinate.round_down(step) }
    match rng.below(8) {
      0 => grid.fill(some_box<n>(edit rng, depth), value, same_last_digit)
      1 => {
        var line = Cube.around(cell, 0).region()
        line.high[rng.below(n)] += rng.below(20)
        grid.fill(line.intersection(grid.bounds()), value, same_last_digit)
      }
      2 => grid.fill(Cube.around(cell, rng.below(max(depth, 1))).region(), value, same_last_digit)
      else => grid.set(cell, value, same_last_digit)
    }

    expect_has_no_history(grid)
  }

  grid
}

fn expect_loose_grids_have_no_history<n>(seed: Int, depth: Int) {
  var rng = random.new(seed)
  (a, b) = (loosely_edited<n>(edit rng, depth), loosely_edited<n>(edit rng, depth))
  expect_has_no_history(a.map(x => x / 10 + 3 * x, same_last_digit))
  expect_has_no_history(a.combine(b, (x, y) => x + y, same_last_digit))
  expect_has_no_history(a.combine(b, (x, y) => x / 10 + y, same_last_digit))
}

test "a grid depends only on its cells, even if its test is loose" (seed: Int, size: u8) {
  expect_loose_grids_have_no_history<1>(seed, Int(size) % 15)
  expect_loose_grids_have_no_history<2>(seed, Int(size) % 9)
  expect_loose_grids_have_no_history<3>(seed, Int(size) % 7)
}

// Fills lines along any axis, through the cells near one corner of a node, and often all of them.
fn expect_lines_match<n>(seed: Int, depth: Int) {
  var rng = random.new(seed), grid = Grid<Int, n>.new(depth, 0), tree = Node<Int, n>.leaf(0)
  corner = Cube.around(samples.some_point<n>(edit rng, depth), rng.below(depth + 1)).corner
  (kinds, width) = (1 + rng.below(10), min(grid.side(), 1 << rng.below(4)))
  for _ in 0..rng.below(80) {
    var line = Region<n> { low: corner, high: corner }
    for axis in 0..n {
      line.low[axis] ^= rng.below(width)
      line.high[axis] = line.low[axis] + 1
    }

    (axis, value) = (rng.below(n), rng.below(kinds))
    line.low[axis] = max(line.low[axis] - rng.below(70), 0)
    line.high[axis] = min(line.high[axis] + rng.below(70), grid.side())
    grid.root.fill(depth, line, value, same)
    tree.fill(grid.cube(), line, value, same)
  }

  expect_has_blocks(grid, tree, grid.bounds())
}

test "filling columns and rows agrees with a plain tree" (seed: Int, size: u8) {
  expect_lines_match<2>(seed, Int(size) % 14)
  expect_lines_match<3>(seed, Int(size) % 10)
}

test "a line costs nothing where its cells already have the value" {
  var grid = Octree<Int>.new(max_depth, 0)
  grid.set([1, 1, 1], 1, same)
  grid.fill(Region { low: [1, 1, 0], high: [2, 2, grid.side()] }, 0, same)
  expect grid.node_count() == 1
}

// Makes a grid from its cells, with x changing fastest.
fn grid_of<n>(depth: Int, cells: [Int]) -> Grid<Int, n> {
  var grid = Grid<Int, n>.new(depth, 0)
  for at, point in model_array.cube_points([0; n], grid.side()) { grid.set(point, cells[at], same) }
  grid
}

fn from_rows(rows: [[Int; 4]; 4]) -> Quadtree<Int> { grid_of<2>(2, rows.flat_map(row => row[..])) }

test "an update turns just the zeros in its box into twos" {
  var grid = from_rows([[1, 1, 1, 1], [0, 1, 0, 0], [0, 0, 0, 0], [0, 0, 0, 0]])
  grid.update(Region { low: [0, 0], high: [3, 3] }, x => if x == 0 { 2 } else { x }, same)
  expect grid == from_rows([[1, 1, 1, 1], [2, 1, 2, 0], [2, 2, 2, 0], [0, 0, 0, 0]])
}

test "an update converts a cell once, even if its new value is its neighbor's old one" {
  var grid = grid_of<1>(3, [0, 0, 1, 1, 2, 2, 3, 3])
  grid.update(Region { low: [1], high: [7] }, x => x + 1, same)
  expect grid == grid_of<1>(3, [0, 1, 2, 2, 3, 3, 4, 3])
}

const nine_and_five: List<(Point<2>, Int)> = [([1, 0], 9), ([0, 3], 5)]

fn unless_among(value: Int, protected: [Int]) -> Int { refuse_if(protected.has(value), value) }

test "an update fails for the first protected value in its box" {
  var grid = sevens_but(nine_and_five)
  expect grid.update(grid.bounds(), x => unless_among(x, [9, 5]), same) fails Refused { value: 9 }
  expect grid.update(
    Region { low: [0, 1], high: [4, 4] },
    x => unless_among(x, [9, 5]),
    same,
  ) fails Refused { value: 5 }
  grid.update(Region { low: [2, 0], high: [4, 4] }, x => unless_among(x, [9, 5]), same)
  expect grid == sevens_but(nine_and_five)
}

test "a protected value beside the box doesn't stop an update" {
  var grid = sevens_but(nine_and_five)
  grid.update(Region { low: [0, 1], high: [2, 2] }, x => unless_among(x, [9]) + 1, same)
  expect grid == from_rows([[7, 9, 7, 7], [8, 8, 7, 7], [7, 7, 7, 7], [5, 7, 7, 7]])
}

test "updating a box that reaches outside is refused, an empty one isn't, and neither converts" {
  before = each(sevens_but(nine_and_five), Quadtree<Int>.new(2, 7))
  var grid = copy before
  for outside in [
    Region { low: [0, 0], high: [5, 1] },
    Region { low: [Int.min_value(), 2], high: [Int.max_value(), 3] },
  ] {
    expect grid.update(outside, _ => panic("it was called"), same) fails OutOfBounds { side: 4 }
  }

  for empty in [Region { low: [9, 9], high: [9, 12] }, Region { low: [3, 1], high: [1, 3] }] {
    grid.update(empty, _ => panic("it was called"), same)
  }

  expect grid == before
}

fn expect_updates_match<n>(
  depth: Int,
  strokes: [Stroke<n>],
  updates: [(Stroke<n>, [Value; 3]); 3],
) {
  var (grid, array) = from_strokes(depth, strokes)
  for (stroke, results) in updates {
    region = stroke.region(array.side)
    grid.update(region, value => Int(results[value]), same)
    array.update(region.low, region.high, value => Int(results[value]))
  }

  expect_matches(grid, array)
}

test "updating agrees with an array" (
  depth: SmallDepth,
  straight: (List<Stroke<1>>, [(Stroke<1>, [Value; 3]); 3]),
  flat: (List<Stroke<2>>, [(Stroke<2>, [Value; 3]); 3]),
  solid: (List<Stroke<3>>, [(Stroke<3>, [Value; 3]); 3]),
) {
  expect_updates_match(depth + 5, straight.0, straight.1)
  expect_updates_match(depth + 1, flat.0, flat.1)
  expect_updates_match(depth, solid.0, solid.1)
}

// The blocks that have a cell in a box, in Z order.
fn blocks_in<n>(tree: Node<Int, n>, cube: Cube<n>, region: Region<n>) -> List<(Cube<n>, Int)> {
  var blocks = List<(Cube<n>, Int)>()
  tree.each_leaf(cube, region, (block, value) => blocks.push((block, value)))
  blocks
}

// A box that often has one of the corners, so that there's something in it.
fn box_near<n>(edit rng: random.Rng, grid: Grid<Int, n>, corners: [Point<n>]) -> Region<n> {
  if rng.chance(0.1) { return grid.bounds() }
  if rng.chance(0.3) { return some_box<n>(edit rng, grid.depth) }
  corner = rng.choice(corners) else [0; n]
  step = if rng.chance(0.5) { 1 } else { 1 << rng.below(grid.depth + 1) }
  var region = Region<n> { low: corner, high: corner }
  for axis in 0..n {
    region.low[axis] = corner[axis].round_down(step) - step * rng.below(6)
    region.high[axis] = corner[axis].round_down(step) + step * (1 + rng.below(6))
  }

  region.intersection(grid.bounds())
}

// The plain tree is updated by hand: its blocks are listed, and each is clipped and filled.
fn expect_plain_updates<n>(seed: Int, depth: Int) {
  var rng = random.new(seed)
  var (grid, tree, corners) = scattered<n>(edit rng, depth)
  for _ in 0..4 {
    region = box_near(edit rng, grid, corners)
    (results, blocks) =
      (List.filled_by(14, _ => rng.below(14)), blocks_in(tree, grid.cube(), region))
    divisor = 1 + rng.below(14)
    var calls = 0
    grid.update(region, value => {
      expect blocks.any(((_, held)) => held == value)
      counted(edit calls, results[value] / divisor)
    }, same)

    expect calls <= blocks.size
    for (block, value) in blocks {
      tree.fill(grid.cube(), block.region().intersection(region), results[value] / divisor, same)
    }
  }

  expect_has_blocks(grid, tree, grid.bounds())
}

test "updates agree with plain trees, and convert only the blocks in the box" (
  seed: Int,
  size: u8,
) {
  depth = Int(size) % each(8, max_depth + 1)
  expect_plain_updates<1>(seed, depth)
  expect_plain_updates<2>(seed, depth)
  expect_plain_updates<3>(seed, depth)
}

fn expect_first_failure_decides<n>(seed: Int, depth: Int) {
  var rng = random.new(seed)
  (before, tree, corners) = scattered<n>(edit rng, depth)
  for _ in 0..4 {
    (region, protected) =
      (box_near(edit rng, before, corners), List.filled_by(4, _ => rng.below(14)))
    blocks = blocks_in(tree, before.cube(), region)
    var grid = copy before, refused: Int? = none
    grid.update(region, value => unless_among(value, protected) + 1, same) catch Refused { value } {
      refused = value
    }

    expect refused == blocks.map(((_, value)) => value).first_where(value => protected.has(value))
    expect (grid == before) == (refused is not none)
  }
}

test "an update fails as its first block in Z order does, and changes nothing" (
  seed: Int,
  size: u8,
) {
  depth = Int(size) % each(8, max_depth + 1)
  expect_first_failure_decides<1>(seed, depth)
  expect_first_failure_decides<2>(seed, depth)
  expect_first_failure_decides<3>(seed, depth)
}

// The function tells apart values that the test doesn't, so it has to get what a cell holds.
fn expect_loose_updates_match<n>(seed: Int, depth: Int) {
  var rng = random.new(seed), grid = loosely_edited<n>(edit rng, depth)
  points = model_array.cube_points([0; n], grid.side())
  for _ in 0..3 {
    (before, region) = (copy grid, box_near(edit rng, grid, [rng.choice(points) else [0; n]]))
    kinds = 1 + rng.below(10)
    results = List.filled_by(30, _ => 10 * rng.below(3) + rng.below(kinds))
    grid.update(region, value => results[value], same_last_digit)
    expect_has_no_history(grid)
    for point in points {
      (was, now) = (before.get(point) else panic("it's in the grid"), grid.get(point))
      expect now.map(value => value % 10)
        == (if region.has(point) { results[was] } else { was }) % 10
    }
  }
}

test "updates agree with an array, and leave no history, if the test is loose" (
  seed: Int,
  size: u8,
) {
  expect_loose_updates_match<1>(seed, Int(size) % 14)
  expect_loose_updates_match<2>(seed, Int(size) % 8)
  expect_loose_updates_match<3>(seed, Int(size) % 6)
}

test "a huge box costs nothing where an update changes nothing" {
  var grid = Octree<Int>.new(max_depth, 0), expected = Octree<Int>.new(max_depth, 0)
  grid.set([3, 3, 3], 5, same)
  expected.set([3, 3, 3], 6, same)
  region = Region { low: [1; 3], high: [(1 << 40) - 1; 3] }
  grid.update(region, x => if x == 5 { 6 } else { x }, same)
  expect grid == expected
}

test "a huge box costs nothing where an update only gives values that the test calls the same" {
  var field = sown(max_depth, each([], [([3, 3], "oats")]))
  nodes = field.node_count()
  region = Region { low: [1; 2], high: [field.side() - 1; 2] }
  field.update(region, crop => crop.upper_ascii(), same_name)
  expect field.node_count() == nodes
}

// Going through the whole row for each box, or copying it, would take 10^10 steps.
test "updating a small box does no work in the rest of the grid" {
  var grid = Octree<Int>.new(max_depth, 0), total = i128(0)
  grid.fill(Region { low: [0, 1, 1], high: [1_000_000, 2, 2] }, 1, same)
  for x in 0..1_000_000 by 100 {
    grid.update(Region { low: [x, 0, 1], high: [x + 1, 2, 2] }, value => value + 1, same)
  }

  grid.each_block(grid.bounds(), (cube, value) => total += cube.cell_count() * value)
  expect total == 1_020_000
}

type Edit = set | fill | update

// Two grids that have had the same edits, except that one has a long text where the other has a
// short one. Both of those begin with "x".
data Twins<n> { grids: [Grid<Text, n>; 2] }

fn Twins.new(grid: Grid<Text, n>, place: Region<n>) -> Twins<n> {
  var grids = [copy grid, copy grid]
  grids[0].fill(place, "x".repeat(1000), same_name)
  grids[1].fill(place, "x", same_name)
  Twins { grids }
}

// Makes an edit, and returns whether that copied or compared the long text. Setting a box names
// just its first cell.
fn Twins.touches_long_text(edit self, kind: Edit, region: Region<n>, text: Text) -> Bool {
  var comparisons = 0, allocated = List<Int>()
  for edit grid in @grids {
    allocated.push(sim.bytes_allocated(() => {
      make_edit(edit grid, kind, region, text, (a, b) => {
        comparisons += Int(a.starts_with("x") or b.starts_with("x"))
        same_name(a, b)
      })
    }))

    expect grid.get(region.low) is some(held) and same_name(held, text)
  }

  comparisons > 0 or allocated[0] != allocated[1]
}

fn make_edit<n>(
  edit grid: Grid<Text, n>,
  kind: Edit,
  region: Region<n>,
  text: Text,
  same: fn(Text, Text) -> Bool,
) {
  match kind {
    :set => grid.set(region.low, text, same)
    :fill => grid.fill(region, text, same)
    :update => grid.update(region, _ => text, same)
  }
}

test "editing a far cell neither copies nor compares a long text at a round place" {
  var grid = Quadtree<Text>.new(each(11, 20), "")
  quarter = grid.side() / 4
  for at, square in model_array.cube_points([0, 0], 4) {
    corner = [square[0] * quarter, square[1] * quarter]
    grid.fill(Cube.around(corner, grid.depth - 2).region(), "square {at}", same_name)
  }

  var twins = Twins<2>.new(grid, Cube.around([each(0, 3 * quarter); 2], 0).region())
  (kind, far) = (each(Edit.all), Cube.around([grid.side() - 3; 2], 0).region())
  for text in ["oats", "rye", "oats"] { expect not twins.touches_long_text(kind, far, text) }
}

// README.md's rule for when an edit of one box may copy or compare a value that's in another.
fn may_touch<n>(a: Region<n>, b: Region<n>) -> Bool {
  for level in 0..=max_depth by 6 / n {
    (step, square) = (1 << level, 1 << (level + 6 / n))
    var shared_axes = 0
    for axis in 0..n {
      firsts = [a.low[axis].round_up(step), b.low[axis].round_up(step)]
      lasts = [(a.high[axis] - 1).round_down(step), (b.high[axis] - 1).round_down(step)]
      shared_axes += Int(
        firsts[0] <= lasts[0]
          and firsts[1] <= lasts[1]
          and max(firsts[0], firsts[1]) / square <= min(lasts[0], lasts[1]) / square
      )
    }

    if shared_axes == n { return true }
  }

  false
}

fn expect_far_edits_leave_long_text<n>(seed: Int, depth: Int) {
  var rng = random.new(seed)
  var grid = scattered<n>(edit rng, depth).0.map(value => "crop {value}", same_name)

  // The largest nodes decide how the top of the tree is stored, so they get up to 20 values.
  for _ in 0..rng.below(40) {
    node = Cube.around(samples.some_point<n>(edit rng, depth), max(depth - 1 - rng.below(6 / n), 0))
    grid.fill(node.region(), "crop {rng.below(20)}", same_name)
  }

  corner = Cube.around(samples.some_point<n>(edit rng, depth), rng.below(depth + 1)).corner
  place = Cube.around(
    if rng.chance(0.3) { [0; n] } else { corner },
    if rng.chance(0.8) { 0 } else { rng.below(depth + 1) },
  )

  var twins = Twins<n>.new(grid, place.region())
  for _ in 0..10 {
    // The box is in a node of any size around the long text.
    reach = rng.below(depth + 1)
    var region = some_box<n>(edit rng, reach)
    for axis in 0..n {
      region.low[axis] += place.corner[axis].round_down(1 << reach)
      region.high[axis] += place.corner[axis].round_down(1 << reach)
    }

    for _ in 0..3 {
      kind = Edit.all[rng.below(3)]
      edited = if kind == :set { Cube.around(region.low, 0).region() } else { region }
      has_touched = twins.touches_long_text(kind, edited, "crop {rng.below(4)}")
      expect not has_touched or may_touch(edited, place.region())
    }
  }
}

test "an edit only copies or compares a value if both are close or at round coordinates" (
  seed: Int,
  size: u8,
) {
  depth = Int(size) % each(13, max_depth + 1)
  expect_far_edits_leave_long_text<1>(seed, depth)
  expect_far_edits_leave_long_text<2>(seed, depth)
  expect_far_edits_leave_long_text<3>(seed, depth)
}

// Grids whose equality test is loose, which means that it calls some different values the same.

import random
import ../model_array { cube_points }
import ../regiontree { Cube, Grid, Point, Quadtree, Region, max_depth }
import ../samples {
  Refused, box_near, refuse_if, same, same_last_digit, same_name, some_box, some_fills, some_point,
}
import ./sample_bytes { from_byte, last_digit }

test "the caller's test decides which values are the same" {
  var crops = Quadtree<Text>.new(1, "rye")
  crops.set([0, 0], "oats", same_name)
  expect crops.get([0, 0]) == "oats" and crops.node_count() == 5

  crops.set([0, 0], "RYE", same_name)
  expect crops.node_count() == 1
}

// A field of rye with some other crops, which are set in the order given.
fn sown(depth: Int, crops: [(Point<2>, Text)]) -> Quadtree<Text> {
  var field = Quadtree<Text>.new(depth, "rye")
  for (point, crop) in crops { field.set(point, crop, same_name) }
  field
}

test "the order of two edits doesn't change a grid, even if its test ignores case" {
  a = sown(4, [([8, 0], "OATS"), ([0, 8], "oats")])
  b = sown(4, [([0, 8], "oats"), ([8, 0], "OATS")])
  expect cube_points([0, 0], 16).all(point => a.get(point) == b.get(point))
  expect a == b and Set.of([a, b]).size == 1
}

// A grid that was made with `same_last_digit` keeps nothing but its cells. Mapping with the exact
// test leaves just those, so the grid has to come back from that, unless a cell is swapped on the
// way.
fn expect_has_no_history<n>(grid: Grid<Int, n>) {
  var held = Set<Int>()
  grid.each_block(grid.bounds(), (_, value) => { _ = held.add(value) })
  cells = grid.map(value => {
    expect held.has(value)
    value
  }, same)

  remade = cells.map(value => value, same_last_digit)
  expect (grid == remade) == (cells == remade.map(value => value, same))
}

// Edits cells, boxes and lines, which often begin at the first cell of a node.
fn loosely_edited<n>(edit rng: random.Rng, depth: Int) -> Grid<Int, n> {
  var grid = Grid<Int, n>.new(depth, 0)
  kinds = [2, 4, 10, 10][rng.below(4)]
  for _ in 0..rng.below(100) {
    value = 10 * rng.below(3) + rng.below(kinds)
    step = max(grid.side() >> rng.below(4), 1)
    var cell = some_point<n>(edit rng, depth)
    for edit coordinate in cell { coordinate = coordinate.round_down(step) }
    match rng.below(8) {
      0 => grid.fill(some_box<n>(edit rng, depth), value, same_last_digit)
      1 => {
        var line = Cube.around(cell, 0).region()
        line.high[rng.below(n)] += rng.below(20)
        grid.fill(line.intersection(grid.bounds()), value, same_last_digit)
      }
      2 => grid.fill(Cube.around(cell, rng.below(max(depth, 1))).region(), value, same_last_digit)
      else => grid.set(cell, value, same_last_digit)
    }

    expect_has_no_history(grid)
  }

  grid
}

fn expect_loose_grids_have_no_history<n>(seed: Int, depth: Int) {
  var rng = random.new(seed)
  (a, b) = (loosely_edited<n>(edit rng, depth), loosely_edited<n>(edit rng, depth))
  expect_has_no_history(a.map(x => x / 10 + 3 * x, same_last_digit))
  expect_has_no_history(a.combine(b, (x, y) => x + y, same_last_digit))
  expect_has_no_history(a.combine(b, (x, y) => x / 10 + y, same_last_digit))
}

test "a grid depends only on its cells, even if its test is loose" (seed: Int, size: u8) {
  expect_loose_grids_have_no_history<1>(seed, Int(size) % 15)
  expect_loose_grids_have_no_history<2>(seed, Int(size) % 9)
  expect_loose_grids_have_no_history<3>(seed, Int(size) % 7)
}

test "a value that no cell holds any longer isn't converted" {
  field = sown(4, [([8, 0], "OATS"), ([0, 8], "oats"), ([8, 0], "rye")])
  _ = field.map(crop => {
    expect crop != "OATS"
    crop.size
  }, same)
}

// A cell may hold any of several values that `same` can't tell apart. But it holds just one of
// them, which is the one that `map` and `combine` have to use.
test "a function that tells apart more values than the grid's test gets what a cell holds" (
  seed: Int,
) {
  var rng = random.new(seed), grid = Quadtree<Int>.new(each(2, 4, 5), 0)
  kinds = each(2, 10)
  for _ in 0..rng.below(40) {
    grid.fill(
      some_box<2>(edit rng, grid.depth),
      10 * rng.below(2) + rng.below(kinds),
      same_last_digit,
    )
  }

  tens = grid.map(value => value / 10, same)
  sums = grid.combine(tens, (value, ten) => value + ten, same)
  var rebuilt = [Quadtree<Int>.new(grid.depth, -1); 2]
  for point in cube_points([0, 0], grid.side()) {
    value = grid.get(point) else panic("it's in the grid")
    expect tens.get(point) == value / 10 and sums.get(point) == value + value / 10
    rebuilt[0].set(point, value / 10, same)
    rebuilt[1].set(point, value + value / 10, same)
  }

  expect [tens, sums] == rebuilt
}

fn digit_plus(first: Int, second: Int) -> Int { first % 10 + second }

test "a merge that treats alike what the test calls the same gets the cells' answer" {
  var first = Quadtree<Int>.new(4, 0), second = Quadtree<Int>.new(4, 0)
  first.fill(Region { low: [8, 0], high: [16, 8] }, 1, same_last_digit)
  first.set([9, 0], 2, same_last_digit)
  first.set([8, 0], 10, same_last_digit)
  second.set([8, 0], 1, same)
  expect first.combine(
    second,
    (a, b) => refuse_if(a % 10 == 0 and b == 1, digit_plus(a, b)),
    same,
  ) fails Refused { value: 1 }

  sums = first.combine(second, digit_plus, same)
  expect sums.get([8, 0]) == 1 and sums.get([9, 0]) == 2 and sums.get([0, 0]) == 0
}

// The function tells apart values that the test doesn't, so it has to get what a cell holds.
fn expect_loose_updates_match<n>(seed: Int, depth: Int) {
  var rng = random.new(seed), grid = loosely_edited<n>(edit rng, depth)
  points = cube_points([0; n], grid.side())
  for _ in 0..3 {
    (before, region) = (copy grid, box_near(edit rng, grid, [rng.choice(points) else [0; n]]))
    kinds = 1 + rng.below(10)
    results = List.filled_by(30, _ => 10 * rng.below(3) + rng.below(kinds))
    grid.update(region, value => results[value], same_last_digit)
    expect_has_no_history(grid)
    for point in points {
      (was, now) = (before.get(point) else panic("it's in the grid"), grid.get(point))
      expect now.map(value => value % 10)
        == (if region.has(point) { results[was] } else { was }) % 10
    }
  }
}

test "updates agree with an array, and leave no history, if the test is loose" (
  seed: Int,
  size: u8,
) {
  expect_loose_updates_match<1>(seed, Int(size) % 14)
  expect_loose_updates_match<2>(seed, Int(size) % 8)
  expect_loose_updates_match<3>(seed, Int(size) % 6)
}

test "a huge box costs nothing where an update only gives values that the test calls the same" {
  var field = sown(max_depth, each([], [([3, 3], "oats")]))
  nodes = field.node_count()
  region = Region { low: [1; 2], high: [field.side() - 1; 2] }
  field.update(region, crop => crop.upper_ascii(), same_name)
  expect field.node_count() == nodes
}

fn expect_saves_have_no_history<n>(seed: Int, depth: Int) {
  var rng = random.new(seed), grid = Grid<Int, n>.new(depth, 0)
  for (region, value) in some_fills<n>(edit rng, depth, 20, 30) {
    grid.fill(region, value, same_last_digit)
  }

  var blocks = List<(Region<n>, Int)>(), other = Grid<Int, n>.new(depth, 41)
  grid.each_block(grid.bounds(), (cube, value) => blocks.push((cube.region(), value)))
  rng.shuffle(edit blocks)
  for (region, value) in blocks {
    other.fill(region, value + 10 * rng.below(3), same_last_digit)
  }

  expect other.save(last_digit) == grid.save(last_digit)
}

test "other edits save to the same bytes, even if the test is loose" (seed: Int, size: u8) {
  depth = Int(size) % (max_depth + 1)
  expect_saves_have_no_history<1>(seed, depth)
  expect_saves_have_no_history<2>(seed, depth)
  expect_saves_have_no_history<3>(seed, depth)
}

fn expect_loose_patches_apply<n>(seed: Int, depth: Int) {
  var rng = random.new(seed), grids = [Grid<Int, n>.new(depth, 0); 2]
  for _ in 0..rng.below(40) {
    (region, value) = (some_box<n>(edit rng, depth), rng.below(30))
    grids[rng.below(2)].fill(region, value, same_last_digit)
  }

  var loaded = Grid<Int, n>.load(grids[0].save(last_digit), from_byte, same_last_digit)
  expect loaded.equals(grids[0], same_last_digit)

  patch = grids[0].diff(grids[1], last_digit)
  loaded.apply(patch, last_digit, from_byte, same_last_digit)
  grids[0].apply(patch, last_digit, from_byte, same_last_digit)
  expect loaded.equals(grids[1], same_last_digit) and grids[0].equals(grids[1], same_last_digit)
}

test "a grid whose test is loose loads and is patched to the same values" (seed: Int, size: u8) {
  depth = Int(size) % each(8, max_depth + 1)
  expect_loose_patches_apply<1>(seed, depth)
  expect_loose_patches_apply<2>(seed, depth)
  expect_loose_patches_apply<3>(seed, depth)
}

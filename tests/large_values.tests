// One large value doesn't slow the work on other cells.

import random
import sim
import ../model_array { cube_points }
import ../regiontree { Cube, Grid, Quadtree, Region, max_depth }
import ../samples { same, same_name, scattered, some_box, some_point }
import ./sample_bytes { text_bytes }

type Edit = set | fill | update

// Two grids that have had the same edits, except that one has a long text where the other has a
// short one. Both of those begin with "x".
data Twins<n> { grids: [Grid<Text, n>; 2] }

fn Twins.new(grid: Grid<Text, n>, place: Region<n>) -> Twins<n> {
  var grids = [copy grid, copy grid]
  grids[0].fill(place, "x".repeat(1000), same_name)
  grids[1].fill(place, "x", same_name)
  Twins { grids }
}

// Makes an edit, and returns whether that copied or compared the long text. Setting a box names
// just its first cell.
fn Twins.touches_long_text(edit self, kind: Edit, region: Region<n>, text: Text) -> Bool {
  var comparisons = 0, allocated = List<Int>()
  for edit grid in @grids {
    allocated.push(sim.bytes_allocated(() => {
      make_edit(edit grid, kind, region, text, (a, b) => {
        comparisons += Int(a.starts_with("x") or b.starts_with("x"))
        same_name(a, b)
      })
    }))

    expect grid.get(region.low) is some(held) and same_name(held, text)
  }

  comparisons > 0 or allocated[0] != allocated[1]
}

fn make_edit<n>(
  edit grid: Grid<Text, n>,
  kind: Edit,
  region: Region<n>,
  text: Text,
  same: fn(Text, Text) -> Bool,
) {
  match kind {
    :set => grid.set(region.low, text, same)
    :fill => grid.fill(region, text, same)
    :update => grid.update(region, _ => text, same)
  }
}

test "editing a far cell neither copies nor compares a long text at a round place" {
  var grid = Quadtree<Text>.new(each(11, 20), "")
  quarter = grid.side() / 4
  for at, square in cube_points([0, 0], 4) {
    corner = [square[0] * quarter, square[1] * quarter]
    grid.fill(Cube.around(corner, grid.depth - 2).region(), "square {at}", same_name)
  }

  var twins = Twins<2>.new(grid, Cube.around([each(0, 3 * quarter); 2], 0).region())
  (kind, far) = (each(Edit.all), Cube.around([grid.side() - 3; 2], 0).region())
  for text in ["oats", "rye", "oats"] { expect not twins.touches_long_text(kind, far, text) }
}

// README.md's rule for when an edit of one box may copy or compare a value that's in another.
fn may_touch<n>(a: Region<n>, b: Region<n>) -> Bool {
  for level in 0..=max_depth by 6 / n {
    (step, square) = (1 << level, 1 << (level + 6 / n))
    var shared_axes = 0
    for axis in 0..n {
      firsts = [a.low[axis].round_up(step), b.low[axis].round_up(step)]
      lasts = [(a.high[axis] - 1).round_down(step), (b.high[axis] - 1).round_down(step)]
      shared_axes += Int(
        firsts[0] <= lasts[0]
          and firsts[1] <= lasts[1]
          and max(firsts[0], firsts[1]) / square <= min(lasts[0], lasts[1]) / square
      )
    }

    if shared_axes == n { return true }
  }

  false
}

fn expect_far_edits_leave_long_text<n>(seed: Int, depth: Int) {
  var rng = random.new(seed)
  var grid = scattered<n>(edit rng, depth).0.map(value => "crop {value}", same_name)

  // The largest nodes decide how the top of the tree is stored, so they get up to 20 values.
  for _ in 0..rng.below(40) {
    node = Cube.around(some_point<n>(edit rng, depth), max(depth - 1 - rng.below(6 / n), 0))
    grid.fill(node.region(), "crop {rng.below(20)}", same_name)
  }

  corner = Cube.around(some_point<n>(edit rng, depth), rng.below(depth + 1)).corner
  place = Cube.around(
    if rng.chance(0.3) { [0; n] } else { corner },
    if rng.chance(0.8) { 0 } else { rng.below(depth + 1) },
  )

  var twins = Twins<n>.new(grid, place.region())
  for _ in 0..10 {
    // The box is in a node of any size around the long text.
    reach = rng.below(depth + 1)
    var region = some_box<n>(edit rng, reach)
    for axis in 0..n {
      region.low[axis] += place.corner[axis].round_down(1 << reach)
      region.high[axis] += place.corner[axis].round_down(1 << reach)
    }

    for _ in 0..3 {
      kind = Edit.all[rng.below(3)]
      edited = if kind == :set { Cube.around(region.low, 0).region() } else { region }
      has_touched = twins.touches_long_text(kind, edited, "crop {rng.below(4)}")
      expect not has_touched or may_touch(edited, place.region())
    }
  }
}

test "an edit only copies or compares a value if both are close or at round coordinates" (
  seed: Int,
  size: u8,
) {
  depth = Int(size) % each(13, max_depth + 1)
  expect_far_edits_leave_long_text<1>(seed, depth)
  expect_far_edits_leave_long_text<2>(seed, depth)
  expect_far_edits_leave_long_text<3>(seed, depth)
}

// A checkerboard of 256 bricks, with a text of its own at [0, 0].
fn board_with(first: Text) -> Quadtree<Text> {
  var board = Quadtree<Text>.new(7, "")
  for point in cube_points([0, 0], 128) { board.set(point, "{(point[0] + point[1]) % 2}", same) }

  board.set([0, 0], first, same)
  board
}

test "a long value in one place isn't copied for other blocks" {
  long = "x".repeat(1_000_000)
  var grid = Quadtree<Text>.new(7, long)
  board = board_with(long)
  allocated = sim.bytes_allocated(() => {
    _ = Quadtree<Text>.load(board.save(text_bytes), bytes => bytes.utf8_lossy(), same)
    grid.apply(grid.diff(board, text_bytes), text_bytes, bytes => bytes.utf8_lossy(), same)
  })

  expect grid == board and allocated < 256 * long.size
}

// Compares two texts, and counts the call if either is the one that's watched.
fn compare_watching(watched: Text, edit calls: Int, a: Text, b: Text) -> Bool {
  calls += Int(a == watched or b == watched)
  a == b
}

test "a long value in one place doesn't slow the reading of other blocks" {
  long = "x".repeat(1000)
  board = board_with(long)
  var grid = Quadtree<Text>.new(7, long), comparisons = 0
  loaded = Quadtree<Text>.load(
    board.save(text_bytes),
    bytes => bytes.utf8_lossy(),
    (a, b) => compare_watching(long, edit comparisons, a, b),
  )

  grid.apply(
    grid.diff(board, text_bytes),
    text_bytes,
    bytes => bytes.utf8_lossy(),
    (a, b) => compare_watching(long, edit comparisons, a, b),
  )

  expect loaded == board and grid == board
  expect comparisons < 100
}

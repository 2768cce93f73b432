import random
import ./geometry { max_depth }
import ./model_crossings
import ./model_array { Array, Line }
import ./ray { max_coordinate, max_scale }
import ./regiontree { Grid, Octree, Quadtree, Region }
import ./samples { SmallDepth, Stroke, from_strokes, same, scattered, some_point }

// A crossing that owns its parts, so that tests can build and compare it.
data Seen<n> {
  corner: Point<n>,
  side: Int,
  value: Int,
  first_cell: Point<n>,
  enter: Fraction,
  exit: Fraction,
}

fn seen_in_grid<n>(grid: Grid<Int, n>, ray: Ray<n>) -> List<Seen<n>> {
  grid.cast(ray).map(crossing => Seen {
    corner: crossing.cube.corner,
    side: crossing.cube.side(),
    value: crossing.value,
    first_cell: crossing.first_cell(),
    enter: crossing.enter,
    exit: crossing.exit,
  })
}

// Follows a line cell by cell, and joins the cells that are in one block.
fn seen_in_array<n>(array: Array<n>, line: Line<n>) -> List<Seen<n>> {
  var seen = List<Seen<n>>()
  for stay in array.stays(line) {
    (corner, side) = array.block_around(stay.cell)
    (enter, exit) = (Fraction(stay.enter, line.ticks()), Fraction(stay.exit, line.ticks()))
    if edit seen.last() is some(last) and last.corner == corner {
      last.exit = exit
    } else {
      seen.push(Seen {
        corner,
        side,
        value: array.get(stay.cell),
        first_cell: stay.cell,
        enter,
        exit,
      })
    }
  }

  seen
}

// Small numbers often put a ray exactly on a face, an edge or a corner.
type Coordinate = Int where -3 <= it <= 12
type Scale = Int where 1 <= it <= 3

// Tries each way to make a ray from one point toward another.
fn expect_rays_match<n>(
  grid: Grid<Int, n>,
  array: Array<n>,
  start: Point<n>,
  end: Point<n>,
  scale: Int,
) {
  var direction = [0; n], center = [0; n], doubled = [0; n]
  for axis in 0..n {
    direction[axis] = end[axis] - start[axis]
    center[axis] = 2 * start[axis] + 1
    doubled[axis] = 2 * direction[axis]
  }

  line = Line { origin: start, direction, scale, is_segment: true }
  centered = Line { origin: center, direction: doubled, scale: 2, is_segment: true }
  expect seen_in_grid(grid, Ray.segment(start, end, scale)) == seen_in_array(array, line)
  expect seen_in_grid(grid, Ray.between_cells(start, end)) == seen_in_array(array, centered)
  if start == end { return }

  expect seen_in_grid(grid, Ray.new(start, direction, scale))
    == seen_in_array(array, Line { ..line, is_segment: false })
  expect seen_in_grid(grid, Ray.from_cell(start, direction))
    == seen_in_array(array, Line { ..centered, is_segment: false })
}

fn point_of<n>(coordinates: [Coordinate; n]) -> Point<n> {
  var point = [0; n]
  for axis in 0..n { point[axis] = coordinates[axis] }
  point
}

test "rays through a quadtree agree with an array" (
  depth: SmallDepth,
  strokes: List<Stroke<2>>,
  ends: List<[[Coordinate; 2]; 2]>,
  scale: Scale,
) {
  (grid, array) = from_strokes(depth + 1, strokes)
  for pair in ends {
    expect_rays_match(grid, array, point_of(pair[0]), point_of(pair[1]), scale)
  }
}

test "rays through an octree agree with an array" (
  depth: SmallDepth,
  strokes: List<Stroke<3>>,
  ends: List<[[Coordinate; 3]; 2]>,
  scale: Scale,
) {
  (grid, array) = from_strokes(depth, strokes)
  for pair in ends {
    expect_rays_match(grid, array, point_of(pair[0]), point_of(pair[1]), scale)
  }
}

test "every ray between two corners of a small octree's cells agrees with an array" {
  (grid, array) = from_strokes(2, [Stroke<3> { a: [1, 1, 1], b: [2, 3, 1], value: 1 }])
  corners = model_array.cube_points([0; 3], 5)
  for start in corners {
    for end in corners { expect_rays_match(grid, array, start, end, 1) }
  }
}

// A point near a cell, in units of 1/scale. It's often on a face, and sometimes far away.
fn some_end<n>(edit rng: random.Rng, cell: Point<n>, scale: Int) -> Point<n> {
  var end = cell
  reach = 1 << rng.below(if rng.chance(0.8) { 6 } else { 61 })
  for edit coordinate in end {
    if rng.chance(0.7) {
      coordinate *= scale
    } else {
      coordinate = coordinate * scale + rng.below(scale)
    }

    coordinate = (coordinate + rng.between(-2, 2) * reach).clamp(-max_coordinate, max_coordinate)
  }

  end
}

fn some_ray<n>(edit rng: random.Rng, cells: [Point<n>]) -> Ray<n> {
  scale = [1, 1, 2, 3, 1 + rng.below(max_scale)][rng.below(5)]
  (from, to) = (cells[rng.below(cells.size)], cells[rng.below(cells.size)])
  (start, end) = (some_end(edit rng, from, scale), some_end(edit rng, to, scale))
  var direction = [0; n]
  for axis in 0..n { direction[axis] = (end[axis] - start[axis]) / 2 }
  match rng.below(4) {
    0 if direction != [0; n] => Ray.new(start, direction, scale)
    1 if direction != [0; n] => Ray.from_cell(from, direction)
    2 => Ray.between_cells(from, to)
    else => Ray.segment(start, end, scale)
  }
}

// Even the parts of each time are the same.
fn expect_plain_crossings<n>(seed: Int, depth: Depth) {
  var rng = random.new(seed)
  (grid, tree, corners) = scattered<n>(edit rng, depth)
  cells = corners + [some_point<n>(edit rng, depth), some_point<n>(edit rng, depth)]
  for _ in 0..20 {
    ray = some_ray(edit rng, cells)
    var plain_walk = model_crossings.Crossings<Int, n>.new(tree, Cube<n>.root(depth), ray)
    for crossing in grid.cast(ray) {
      expected = plain_walk.next() else panic("the plain walk has ended")
      expect crossing.cube == expected.cube and crossing.value == expected.value
      expect crossing.enter.parts() == expected.enter.parts()
      expect crossing.exit.parts() == expected.exit.parts()
      expect crossing.first_cell() == expected.first_cell()
    }

    expect plain_walk.next() is none
  }
}

test "rays through a grid of any size agree with a plain tree" (seed: Int, size: u8) {
  depth = Int(size) % each(8, 23, max_depth + 1)
  expect_plain_crossings<1>(seed, depth)
  expect_plain_crossings<2>(seed, depth)
  expect_plain_crossings<3>(seed, depth)
}

// The segment is as long as the limits allow, and passes through a cluster of small blocks in the
// far corner of the largest grid.
test "a segment crosses the same blocks in both directions" (
  strokes: List<Stroke<3>>,
  target: [Coordinate; 3],
  reach: [Int; 3],
) {
  var grid = Octree<Int>.new(max_depth, 0), start = [0; 3], end = [0; 3]
  offset = grid.side() - 8
  for stroke in strokes {
    var region = stroke.region(8)
    for axis in 0..3 {
      region.low[axis] += offset
      region.high[axis] += offset
    }

    grid.fill(region, stroke.value, same)
  }

  scale = max_scale / 2
  for axis in 0..3 {
    start[axis] = (offset + target[axis]) * scale - reach[axis] % (max_coordinate / 4)
    end[axis] = (offset + target[axis]) * scale + reach[axis] % (max_coordinate / 4)
  }

  there = grid.cast(Ray.segment(start, end, scale)).map(crossing => crossing.cube)
  back = grid.cast(Ray.segment(end, start, scale)).map(crossing => crossing.cube)
  expect there == back.reversed()
}

// Going to the end of the row for each ray would take 10^11 steps.
test "a ray does no work beyond its first hit" {
  var grid = Quadtree<Int>.new(max_depth, 0)
  grid.fill(Region { low: [3, 1], high: [1_000_000, 2] }, 1, same)

  // The second ray is too large for a stepper.
  ray = each(Ray.from_cell([0, 1], [1, 0]), Ray.new([0, max_scale], [max_coordinate, 1], max_scale))
  for _ in 0..100_000 {
    expect grid.cast(ray).first_where(crossing => crossing.value == 1)?.first_cell() == [3, 1]
  }

  var crossings = grid.cast(ray)
  first = crossings.next() else panic("no crossing")
  expect first.cube.side() == 2 and crossings.path.cell == [2, 1]
}

test "a ray slips between cells that only meet at a corner" {
  var grid = Quadtree<Int>.new(1, 0)
  grid.set([1, 0], 1, same)
  grid.set([0, 1], 1, same)
  expect grid.cast(Ray.between_cells([0, 0], [1, 1])).map(crossing => crossing.first_cell())
    == [[0, 0], [1, 1]]
}

test "the slightest turn decides a hit on the far side of the largest grid" {
  var grid = Quadtree<Int>.new(max_depth, 0)
  last = grid.side() - 1
  grid.set([last, last - 1], 1, same)
  turn = each(-1, 0, 1)
  ray = Ray.new([0, 0], [max_coordinate - 1 + turn, max_coordinate - 1], max_scale)
  hit = grid.cast(ray).first_where(crossing => crossing.value == 1)
  expect hit?.first_cell() == if turn == 1 { some([last, last - 1]) } else { none }
}

test "the longest and the slowest rays cross the largest grid" {
  grid = Octree<Int>.new(max_depth, 0)
  [longest] = seen_in_grid(grid, Ray.between_cells([max_coordinate; 3], [-max_coordinate; 3]))
    else panic("not one block")
  expect longest.first_cell == [grid.side() - 1; 3]
  expect longest.exit == Fraction(2 * max_coordinate + 1, 4 * max_coordinate)

  [slowest] =
    seen_in_grid(grid, Ray.new([-max_coordinate; 3], [1; 3], max_scale)) else panic("not one block")
  expect slowest.enter == Fraction(1 << 60) and slowest.exit == Fraction(1 << 61)
}

// Comparing grids, by `==` and by `equals`.

import ../regiontree { Quadtree }
import ../samples { Stroke, from_strokes, same }

test "grids are equal just when their arrays are" (a: List<Stroke<2>>, b: List<Stroke<2>>) {
  depth = each(0..=2)
  (first, first_array) = from_strokes(depth, a)
  (second, second_array) = from_strokes(depth, b)
  expect first.equals(second, same) == (first_array == second_array)
  expect (first == second) == (first_array == second_array)
}

expect not Quadtree<Int>.new(2, 0).equals(Quadtree<Int>.new(3, 0), same)

test "grids with the same cells are one key of a set" (strokes: List<Stroke<2>>) {
  (grid, array) = from_strokes(4, strokes)
  var other = Quadtree<Int>.new(4, -1), keys = Set<Quadtree<Int>>()
  for point in reverse array.points() { other.set(point, array.get(point), same) }
  keys.add(grid)
  expect keys.has(other)
}

fn same_bits(a: F64, b: F64) -> Bool { a.bits() == b.bits() }

test "a test of floats' bits tells the two zeros apart, and calls a NaN the same as itself" {
  (zeros, nan) = (Quadtree<F64>.new(1, 0.0), 0.0 / 0.0)
  var grid = copy zeros
  grid.set([1, 0], -0.0, same_bits)
  expect grid.node_count() == 5 and grid != zeros and not grid.equals(zeros, same_bits)

  grid.set([1, 0], nan, same_bits)
  twin = copy grid
  expect grid.equals(twin, same_bits) and grid != twin

  for point in [[0, 0], [0, 1], [1, 1]] { grid.set(point, nan, same_bits) }
  expect grid.node_count() == 1
}

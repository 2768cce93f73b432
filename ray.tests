import ./samples { message_of }

// The square from [0, 0] up to [4, 4].
const square = Cube<2>.root(2)

fn span(enter: Int, exit: Int, denominator: Int = 1) -> Span {
  Span { enter: Fraction(enter, denominator), exit: Fraction(exit, denominator) }
}

test "each kind of ray measures time in its own steps" {
  expect Ray.new([-10, 5], [20, 0], 10).span_in(square) == span(1, 5, 2)
  expect Ray.segment([-2, 1], [2, 1], 1).span_in(square) == span(1, 2, 2)
  expect Ray.from_cell([5, 0], [-1, 0]).span_in(square) == span(3, 11, 2)
  expect Ray.between_cells([1, 1], [1, 6]).span_in(square) == span(0, 1, 2)
}

test "a ray that only touches a corner, or stops or starts on an edge, doesn't cross" {
  expect Ray.new([-1, 1], [1, -1], 1).span_in(square) is none
  expect Ray.segment([-3, 1], [0, 1], 1).span_in(square) is none
  expect Ray.new([0, 1], [-1, 0], 1).span_in(square) is none
}

test "a ray along an edge is in the square above it" {
  expect Ray.new([0, 0], [1, 0], 1).span_in(square) == span(0, 4)
  expect Ray.new([0, 4], [1, 0], 1).span_in(square) is none
}

test "a ray that's out of range is refused" {
  far = each(max_coordinate + 1, -max_coordinate - 1, Int.max_value(), Int.min_value())
  expect Ray.new([0, far], [1, 1], 1) fails :coordinate_out_of_range
  expect Ray.from_cell([0, 0], [far, 1]) fails :coordinate_out_of_range
  expect Ray.segment([far, 0], [1, 1], 1) fails :coordinate_out_of_range
  expect Ray.between_cells([0, 0], [1, far]) fails :coordinate_out_of_range

  scale = each(-1, 0, max_scale + 1)
  expect Ray.new([0, 0], [1, 1], scale) fails :scale_out_of_range
  expect Ray.segment([0, 0], [1, 1], scale) fails :scale_out_of_range
}

expect Ray.from_cell([1, 2, 3], [0, 0, 0]) fails :no_direction

test "a refused ray says what's wrong with it" {
  expect message_of(() => { _ = Ray.from_cell([1, 2], [0, 0]) })
    == "a ray's direction can't be zero"
  expect message_of(() => { _ = Ray.between_cells([0, 0], [(1 << 60) + 1, 0]) })
    == "a ray's coordinates must be from -2^60 to 2^60"
  expect message_of(() => { _ = Ray.segment([0, 0], [1, 1], 0) })
    == "a ray's scale must be from 1 to 2^20"
}

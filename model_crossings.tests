// The square from [0, 0] up to [4, 4].
const square = Cube<2>.root(2)

fn until_four(enter: Int) -> Span { Span { enter: Fraction(enter), exit: Fraction(4) } }

test "a ray along the edge between two children is in the one above it" {
  expect first_child(Ray.new([0, 2], [1, 0], 1), square, until_four(0)) == (2, Fraction(2))
}

test "a ray through the center goes straight to the opposite child" {
  diagonal = Ray.new([4, 0], [-1, 1], 1)
  expect first_child(diagonal, square, until_four(0)) == (1, Fraction(2))
  expect first_child(diagonal, square, until_four(2)) == (2, Fraction(4))
}

type Coordinate = Int where -1 <= it <= 4

fn cells_in(region: Region<2>) -> List<Point<2>> {
  var cells = List<Point<2>>()
  for y in region.low[1]..region.high[1] {
    for x in region.low[0]..region.high[0] { cells.push([x, y]) }
  }

  cells
}

test "boxes behave as the sets of their cells" (p: [Coordinate; 4], q: [Coordinate; 4]) {
  a = Region<2> { low: [p[0], p[1]], high: [p[2], p[3]] }
  b = Region<2> { low: [q[0], q[1]], high: [q[2], q[3]] }
  in_both = cells_in(b).filter(cell => cells_in(a).has(cell))
  expect a.is_empty() == cells_in(a).is_empty()
  expect cells_in(a.intersection(b)) == in_both
  expect a.overlaps(b) == (in_both.size > 0)
  expect a.covers(b) == (in_both == cells_in(b))
}

test "a child's index has a bit for each axis" {
  square = Cube<2>.root(3)
  expect List.filled_by(4, index => square.child(index).corner) == [[0, 0], [4, 0], [0, 4], [4, 4]]

  cube = Cube<3>.root(3).child(6)
  expect cube.region() == Region { low: [0, 4, 4], high: [4, 8, 8] }
  expect cube.child_index([2, 5, 7]) == 5
}

// The model that the trees are tested against: a plain array with an item for each cell. It calls
// nothing in the package.

pub data Array<n> { side: Int, cells: List<Int> }

// Every cell of a cube, with x changing fastest.
pub fn cube_points<n>(corner: [Int; n], side: Int) -> List<[Int; n]> {
  List.filled_by(side.pow(n), index => {
    var point = corner
    for axis in 0..n { point[axis] += index / side.pow(axis) % side }
    point
  })
}

pub fn is_in_box<n>(point: [Int; n], low: [Int; n], high: [Int; n]) -> Bool {
  every axis in 0..n { low[axis] <= point[axis] < high[axis] }
}

pub fn Array.new(side: Int) -> Array<n> { Array { side, cells: List.filled(side.pow(n), 0) } }

pub fn Array.points(self) -> List<[Int; n]> { cube_points([0; n], @side) }

pub fn Array.get(self, point: [Int; n]) -> Int {
  var index = 0
  for axis in reverse 0..n { index = index * @side + point[axis] }
  @cells[index]
}

pub fn Array.fill(edit self, low: [Int; n], high: [Int; n], value: Int) {
  for index, point in @points() {
    if is_in_box(point, low, high) { @cells[index] = value }
  }
}

pub fn Array.is_uniform(self, corner: [Int; n], side: Int) -> Bool {
  cube_points(corner, side).all(point => @get(point) == @get(corner))
}

// The size of the smallest tree for these cells, which splits just the cubes that aren't uniform.
pub fn Array.node_count(self) -> Int {
  var splits = 0, side = 2
  while side <= @side {
    for position in cube_points([0; n], @side / side) {
      var corner = copy position
      for axis in 0..n { corner[axis] *= side }
      if not @is_uniform(corner, side) { splits += 1 }
    }

    side *= 2
  }

  1 + splits * (1 << n)
}

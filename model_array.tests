// The model that the trees are tested against: a plain array with an item for each cell. It calls
// nothing in the package.

pub data Array<n> { side: Int, cells: List<Int> }

// Every cell of a cube, with x changing fastest.
pub fn cube_points<n>(corner: [Int; n], side: Int) -> List<[Int; n]> {
  List.filled_by(side.pow(n), index => {
    var point = corner
    for axis in 0..n { point[axis] += index / side.pow(axis) % side }
    point
  })
}

pub fn is_in_box<n>(point: [Int; n], low: [Int; n], high: [Int; n]) -> Bool {
  every axis in 0..n { low[axis] <= point[axis] < high[axis] }
}

pub fn Array.new(side: Int) -> Array<n> { Array { side, cells: List.filled(side.pow(n), 0) } }

pub fn Array.points(self) -> List<[Int; n]> { cube_points([0; n], @side) }

pub fn Array.get(self, point: [Int; n]) -> Int {
  var index = 0
  for axis in reverse 0..n { index = index * @side + point[axis] }
  @cells[index]
}

pub fn Array.fill(edit self, low: [Int; n], high: [Int; n], value: Int) {
  for index, point in @points() {
    if is_in_box(point, low, high) { @cells[index] = value }
  }
}

pub fn Array.update(edit self, low: [Int; n], high: [Int; n], convert: fn(Int) -> Int) {
  for index, point in @points() {
    if is_in_box(point, low, high) { @cells[index] = convert(@cells[index]) }
  }
}

pub fn Array.is_uniform(self, corner: [Int; n], side: Int) -> Bool {
  cube_points(corner, side).all(point => @get(point) == @get(corner))
}

// The size of the smallest tree for these cells, which splits just the cubes that aren't uniform.
pub fn Array.node_count(self) -> Int {
  var splits = 0, side = 2
  while side <= @side {
    for position in cube_points([0; n], @side / side) {
      var corner = copy position
      for axis in 0..n { corner[axis] *= side }
      if not @is_uniform(corner, side) { splits += 1 }
    }

    side *= 2
  }

  1 + splits * (1 << n)
}

// Returns the corner and the side of the largest uniform, aligned cube that has a cell.
pub fn Array.block_around(self, cell: [Int; n]) -> ([Int; n], Int) {
  var side = @side
  loop {
    var corner = cell
    for axis in 0..n { corner[axis] -= cell[axis] % side }
    if @is_uniform(corner, side) { return (corner, side) }
    side /= 2
  }
}

pub data Line<n> { origin: [Int; n], direction: [Int; n], scale: Int, is_segment: Bool }

// The time that a line spends in a cell, in ticks.
pub data Stay<n> { cell: [Int; n], enter: Int, exit: Int }

// The ticks in a unit of time. There are so many that the line only meets a face on an even one.
pub fn Line.ticks(self) -> Int {
  var ticks = 2
  for speed in @direction { ticks *= max(speed.abs(), 1) }
  ticks
}

// Cuts a line at every plane of the grid, and looks at where the middle of each piece is.
pub fn Array.stays(self, line: Line<n>) -> List<Stay<n>> {
  ticks = line.ticks()
  var cuts: List<Int> = if line.is_segment { [0, ticks] } else { [0] }
  for axis, speed in line.direction {
    if speed == 0 { continue }
    for plane in 0..=@side {
      cuts.push((plane * line.scale - line.origin[axis]) * ticks / speed)
    }
  }

  cuts.retain(tick => tick >= 0 and (tick <= ticks or not line.is_segment))
  cuts.sort()
  cuts.dedup()

  var stays = List<Stay<n>>()
  for at in 1..cuts.size {
    middle = (cuts[at - 1] + cuts[at]) / 2
    var cell = [0; n]
    for axis, speed in line.direction {
      cell[axis] = (line.origin[axis] * ticks + speed * middle).floor_div(line.scale * ticks)
    }

    if is_in_box(cell, [0; n], [@side; n]) {
      stays.push(Stay { cell, enter: cuts[at - 1], exit: cuts[at] })
    }
  }

  stays
}

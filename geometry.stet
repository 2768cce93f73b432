// Cells, boxes of cells, and the cubes that a tree divides its grid into. Everything here works in
// n dimensions, so a "cube" is a square in a quadtree.

// At this depth an octree's 2^120 cells can still be counted in an i128.
pub const max_depth = 40

// How many times a cube can be halved. Its side is 2^depth cells.
pub type Depth = Int where 0 <= it <= max_depth

// A cell's coordinates, as [x, y] or [x, y, z].
pub type Point<n> = [Int; n]

// The box of cells from `low` up to, but not including, `high`.
pub data Region<n> { low: Point<n>, high: Point<n> }

pub fn Region.has(self, point: Point<n>) -> Bool {
  every axis in 0..n { @low[axis] <= point[axis] < @high[axis] }
}

pub fn Region.is_empty(self) -> Bool {
  claim if result {
    every point: Point<n> { not @has(point) }
  } else {
    @has(@low)
  }

  any axis in 0..n { @high[axis] <= @low[axis] }
}

// The highest cell of a box that isn't empty.
internal fn Region.last_cell(self) -> Point<n> {
  var cell = @high
  for axis in 0..n { cell[axis] -= 1 }
  cell
}

// Returns the cells that are in both boxes.
pub fn Region.intersection(self, other: Region<n>) -> Region<n> {
  claim every point: Point<n> { result.has(point) == (@has(point) and other.has(point)) }

  var both = self
  for axis in 0..n {
    both.low[axis] = max(@low[axis], other.low[axis])
    both.high[axis] = min(@high[axis], other.high[axis])
  }

  both
}

// Whether some cell is in both boxes.
pub fn Region.overlaps(self, other: Region<n>) -> Bool {
  every axis in 0..n {
    max(@low[axis], other.low[axis]) < min(@high[axis], other.high[axis])
  }
}

// Whether every cell of `other` is in this box.
pub fn Region.covers(self, other: Region<n>) -> Bool {
  claim result == every point: Point<n> {
    if other.has(point) { @has(point) }
  }

  // If any cell of `other` is outside this box, one of these two is.
  prove other.is_empty() or (other.has(other.low) and other.has(other.last_cell()))
  other.is_empty() or every axis in 0..n {
    @low[axis] <= other.low[axis] and other.high[axis] <= @high[axis]
  }
}

// The cells that one node of a tree stands for. `corner` is the lowest of them.
pub type Cube<n> { pub readonly corner: Point<n>, pub readonly depth: Depth }
  claim every axis in 0..n { 0 <= @corner[axis] <= (1 << max_depth) - (1 << @depth) }

// The cube of a whole grid.
internal fn Cube.root(depth: Depth) -> Cube<n> { Cube { corner: [0; n], depth } }

// The cube of some depth that has a cell of the largest grid.
internal inline fn Cube.around(cell: Point<n>, depth: Depth) -> Cube<n> {
  var corner = cell
  for axis in 0..n {
    corner[axis] = cell[axis] & ((1 << max_depth) - (1 << depth))
  }

  Cube { corner, depth }
}

pub fn Cube.side(self) -> Int { 1 << @depth }

pub fn Cube.cell_count(self) -> i128 {
  require n <= 3

  powers_of_two[n * @depth]
}

// Looking one up is quicker than shifting an i128.
const powers_of_two = powers()

fn powers() -> [i128; 3 * max_depth + 1] {
  var found = [i128(0); 3 * max_depth + 1]
  for exponent in 0..=3 * max_depth { found[exponent] = i128(1) << exponent }
  found
}

pub fn Cube.region(self) -> Region<n> {
  claim never panics
  claim result.low == @corner
  claim every axis in 0..n { result.high[axis] == @corner[axis] + (1 << @depth) }

  var high = @corner
  for axis in 0..n { high[axis] += @side() }
  Region { low: @corner, high }
}

pub fn Cube.has(self, point: Point<n>) -> Bool {
  claim result == @region().has(point)

  every axis in 0..n { @corner[axis] <= point[axis] < @corner[axis] + @side() }
}

// Where the cube's upper half begins along an axis.
internal fn Cube.middle(self, axis: Int) -> Int {
  require 0 <= axis < n

  @corner[axis] + @side() / 2
}

// Returns one of the 2^n cubes of half the side. Bit k of `index` is set for the upper half along
// axis k.
internal fn Cube.child(self, index: Int) -> Cube<n> {
  require @depth > 0, 0 <= index < 1 << n

  claim never panics
  claim result.depth == @depth - 1
  claim every axis in 0..n {
    result.corner[axis] == if is_upper(index, axis) { @middle(axis) } else { @corner[axis] }
  }

  // The children share out the cube's cells, and child_index says which one has each.
  claim every point: Point<n> {
    result.has(point) == (@has(point) and @child_index(point) == index)
  }

  var corner = @corner
  for axis in 0..n {
    if (index >> axis) & 1 == 1 { corner[axis] = @middle(axis) }
  }

  Cube { corner, depth: @depth - 1 }
}

// Returns the index of the child that has a cell of this cube.
internal fn Cube.child_index(self, point: Point<n>) -> Int {
  claim never panics
  claim 0 <= result < 1 << n
  claim every axis in 0..n { is_upper(result, axis) == (point[axis] >= @middle(axis)) }

  var index = 0
  for axis in 0..n { index += Int(point[axis] >= @middle(axis)) << axis }
  index
}

// Whether a child is in its cube's upper half along an axis.
internal spec fn is_upper(index: Int, axis: Int) -> Bool {
  require axis >= 0

  index / (1 << axis) % 2 == 1
}

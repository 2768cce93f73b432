// Quadtrees and octrees that hold a value for every cell of a huge grid. Uniform blocks always
// collapse, so equal contents make equal trees.

pub module

import ./crossings
import ./equality { is_equivalence, is_exact }
import ./format { is_form_of }
import ./fraction
import ./geometry
import ./outline { Fingerprint, Outline, outline_of, patch_between }
import ./page { Tally }
import ./ray as rays
import ./root { Root }

pub const max_depth = geometry.max_depth
pub const max_ray_scale = rays.max_scale
pub const max_ray_coordinate = rays.max_coordinate

pub type Depth = geometry.Depth
pub type Point<n> = geometry.Point<n>
pub type Region<n> = geometry.Region<n>
pub type Cube<n> = geometry.Cube<n>
pub type Fraction = fraction.Fraction
pub type Ray<n> = rays.Ray<n>
pub type InvalidRay = rays.InvalidRay
pub type Crossing<T, n> = crossings.Crossing<T, n>
pub type Crossings<T, n> = crossings.Crossings<T, n>
pub type Damaged = format.Damaged
pub type WrongDimensions = format.WrongDimensions

// A value for each cell of a grid that has n dimensions and a side of 2^depth. Calls that make or
// change values take `same`, the equality test for T. Use one test throughout a grid's life.
//
// Some methods repeat the limit on n, since they'd otherwise be checked for larger sizes too.
pub type Grid<T: Owned, n> { pub readonly depth: Depth, root: Root<T, n> } where 1 <= n <= 3
  claim @root.fits(@depth)

// `==` compares two grids' pages, which depend only on their cells.
Grid is Equal

pub type Quadtree<T> = Grid<T, 2>
pub type Octree<T> = Grid<T, 3>

// An edit named a cell that the grid doesn't have.
pub data OutOfBounds { side: Int }

OutOfBounds is Shown {
  fn text(self) -> Text {
    "a cell is outside the grid, whose coordinates are 0 to {@side - 1}"
  }
}

// Two grids of different sizes can't be combined, and no patch goes between them. `side` is that of
// the grid whose method was called.
pub data SizeMismatch { side: Int, other_side: Int }

SizeMismatch is Shown {
  fn text(self) -> Text {
    "the sizes differ: one side is {@side} and the other is {@other_side}"
  }
}

// A patch was made from a grid that has another save.
pub data WrongGrid {}

WrongGrid is Shown {
  fn text(self) -> Text { "the patch is for another grid" }
}

// Makes a grid whose side is 2^depth, with `value` in every cell.
pub fn Grid.new(depth: Depth, take value: T) -> Grid<T, n> {
  require 1 <= n <= 3

  claim result.depth == depth
  claim every point: Point<n> { identical(result.cell(point), value) }

  Grid { depth, root: :whole(value) }
}

fn Grid.cube(self) -> Cube<n> { Cube<n>.root(@depth) }

inline fn Grid.has(self, point: Point<n>) -> Bool {
  require n <= 3

  claim result == @cube().has(point)

  var bits = 0
  for axis in 0..n { bits |= point[axis] }
  bits >> @depth == 0
}

pub fn Grid.side(self) -> Int { @cube().side() }

// The box of all the grid's cells.
pub fn Grid.bounds(self) -> Region<n> {
  claim every axis in 0..n { result.low[axis] == 0 and result.high[axis] == 1 << @depth }

  @cube().region()
}

// Counts the tree's leaves and splits, by visiting all of its pages.
pub fn Grid.node_count(self) -> Int {
  require 1 <= n <= 3

  @root.node_count(@depth)
}

// Returns a cell's value, or none if the cell is outside the grid.
pub fn Grid.get(self, point: Point<n>) -> read T? {
  from self

  require 1 <= n <= 3

  claim (result is not none) == every axis in 0..n { 0 <= point[axis] < 1 << @depth }
  claim if result is some(value) { identical(value, @cell(point)) }

  if @has(point) { @root.get(point) } else { none }
}

// Gives `value` to every cell of a box. Time and new memory can grow with the box's boundary, but
// not with its volume. To clip a box that may reach outside the grid, pass
// `region.intersection(grid.bounds())`.
pub fn Grid.fill<T: Owned + Copy, n>(edit self, region: Region<n>, value: T, same: fn(T, T) -> Bool)
    fails OutOfBounds {
  require 1 <= n <= 3

  claim fails == not @bounds().covers(region)
  claim if fails { identical(self, old self) }
  claim @depth == old @depth
  claim if (old self).is_collapsed(same) { @is_collapsed(same) }
  claim if succeeds and is_equivalence(same) and (old self).is_collapsed(same) {
    every point: Point<n> {
      if @bounds().has(point) {
        same(@cell(point), if region.has(point) { value } else { (old self).cell(point) })
      }
    }
  }

  if not @bounds().covers(region) { fail OutOfBounds { side: @side() } }
  if not region.is_empty() { @root.fill(@depth, region, value, same) }
}

// Gives `value` to one cell.
pub fn Grid.set<T: Owned + Copy, n>(edit self, point: Point<n>, value: T, same: fn(T, T) -> Bool)
    fails OutOfBounds {
  require 1 <= n <= 3

  claim fails == not @bounds().has(point)
  claim if fails { identical(self, old self) }
  claim @depth == old @depth
  claim if (old self).is_collapsed(same) { @is_collapsed(same) }
  claim if succeeds and is_equivalence(same) and (old self).is_collapsed(same) {
    every other: Point<n> {
      if @bounds().has(other) {
        same(@cell(other), if other == point { value } else { (old self).cell(other) })
      }
    }
  }

  if not @has(point) { fail OutOfBounds { side: @side() } }
  @root.set(@depth, point, value, same)
}

// Gives each cell of a box `convert` of the value that it had. That's called for blocks and not for
// cells, and nearby blocks of one value may share a call. If it fails, nothing changes, and the
// failure is that of the first such block in Z order. Time grows with the depth, the blocks that
// have a cell in the box, and the box's boundary where it cuts a block whose value changes.
pub fn Grid.update<T: Owned + Copy, n, E>(
  edit self,
  region: Region<n>,
  convert: fn(T) -> T fails E,
  same: fn(T, T) -> Bool,
) fails OutOfBounds | E {
  require 1 <= n <= 3

  claim if not @bounds().covers(region) { fails OutOfBounds { .. } }
  claim succeeds
    == (@bounds().covers(region) and every point: Point<n> {
      if region.has(point) { convert((old self).cell(point)) succeeds }
    })

  claim if fails { identical(self, old self) }
  claim @depth == old @depth
  claim if (old self).is_collapsed(same) { @is_collapsed(same) }
  claim if succeeds and is_equivalence(same) and (old self).is_collapsed(same) {
    every point: Point<n> {
      if @bounds().has(point) {
        held = (old self).cell(point)
        same(@cell(point), if region.has(point) { convert(held) } else { held })
      }
    }
  }

  if not @bounds().covers(region) { fail OutOfBounds { side: @side() } }
  if not region.is_empty() { @root.update(@depth, region, convert, same) }
}

// Returns a grid that has `convert` of each cell's value. That's called for blocks and not for
// cells, and nearby blocks of one value may share a call. `same` compares the new values.
pub fn Grid.map<T: Owned, n, U: Owned + Copy, E>(
  self,
  convert: fn(T) -> U fails E,
  same: fn(U, U) -> Bool,
) -> Grid<U, n> fails E {
  require 1 <= n <= 3

  claim if succeeds { result.depth == @depth }
  claim if succeeds { result.is_collapsed(same) }
  claim if succeeds and is_equivalence(same) {
    every point: Point<n> {
      if @bounds().has(point) { same(result.cell(point), convert(@cell(point))) }
    }
  }

  Grid { depth: @depth, root: @root.map(@depth, convert, same) }
}

// Returns a grid that has `merge` of the two grids' values in each cell, in time proportional to
// the sum of their trees' sizes. `same` compares the new values. `merge` has to treat alike any
// values that their own grid's test calls the same, since it may get either.
pub fn Grid.combine<T: Owned, n, U: Owned, V: Owned + Copy, E>(
  self,
  other: Grid<U, n>,
  merge: fn(T, U) -> V fails E,
  same: fn(V, V) -> Bool,
) -> Grid<V, n> fails SizeMismatch | E {
  require 1 <= n <= 3

  claim (fails SizeMismatch { .. }) == (@depth != other.depth)
  claim if succeeds { result.depth == @depth }
  claim if succeeds { result.is_collapsed(same) }
  claim if succeeds and is_equivalence(same) {
    every point: Point<n> {
      if @bounds().has(point) {
        same(result.cell(point), merge(@cell(point), other.cell(point)))
      }
    }
  }

  if @depth != other.depth {
    fail SizeMismatch { side: @side(), other_side: other.side() }
  }

  Grid { depth: @depth, root: @root.combine(other.root, @depth, merge, same) }
}

// Calls `visit` with the cube and the value of each block that has a cell in `region`. Blocks come
// whole, in Z order, and it stops at the first call that fails.
pub fn Grid.each_block<T: Owned, n, E>(self, region: Region<n>, visit: fn(Cube<n>, T) fails E)
    fails E {
  require 1 <= n <= 3

  // What's proved of the visits is claimed by `Root.each_block`, in terms of this tally.
  var tally: ProofOnly<Tally> = proof_only(Tally { count: 0, has_erred: false })
  @root.each_block(@depth, region, proof_only(region.low), edit tally, visit)
}

// Goes through the blocks that a ray crosses, nearest first. Each is found only when it's asked
// for, so `grid.cast(ray).first_where(…)` does no work beyond the first hit.
pub fn Grid.cast(self, ray: Ray<n>) -> Crossings<T, n> {
  from self

  require 1 <= n <= 3

  claim result.follows(ray, @root, @depth) and ray.is_yet_to_cross(@cube(), result.now)

  Crossings<T, n>.new(@root, @depth, ray)
}

// Whether two grids have the same size, and the same value in every cell. It only has to compare
// their trees, so `same` should be the test that both were built with.
pub fn Grid.equals(self, other: Grid<T, n>, same: fn(T, T) -> Bool) -> Bool {
  require 1 <= n <= 3

  claim if is_equivalence(same) and @is_collapsed(same) and other.is_collapsed(same) {
    result
      == (@depth == other.depth and every point: Point<n> {
        if @bounds().has(point) { same(@cell(point), other.cell(point)) }
      })
  }

  @depth == other.depth and @root.equals(other.root, @depth, same)
}

// Returns the grid's bytes, in the form that README.md gives. `encode` is called for blocks and not
// for cells. Values that the grid's test calls the same have to encode alike.
pub fn Grid.save(self, encode: fn(T) -> List<u8>) -> List<u8> {
  require 1 <= n <= 3

  claim any save: Outline<n> {
    is_form_of(result, :save, save)
      and save.depth == @depth
      and save.lists_only(encode)
      and every point: Point<n> {
        if @bounds().has(point) { save.gives(point, encode(@cell(point))) }
      }
  }

  format.write(outline_of(@root, @depth, encode))
}

// Makes a grid from a save. `decode` is called once for each value that the save lists.
pub fn Grid.load<T: Owned + Copy, n, E>(
  bytes: [u8],
  decode: fn([u8]) -> T fails E,
  same: fn(T, T) -> Bool,
) -> Grid<T, n> fails Damaged | WrongDimensions | E {
  require 1 <= n <= 3

  claim if succeeds { result.is_collapsed(same) }
  claim every save: Outline<n> {
    if is_equivalence(same)
        and is_form_of(bytes, :save, save)
        and every value in save.values { decode(value) succeeds } {
      succeeds and result.depth == save.depth and every point: Point<n> {
        if result.bounds().has(point) and save.values.get(save.position(point)) is some(value) {
          same(result.cell(point), decode(value))
        }
      }
    }
  }

  save = format.read<n>(bytes, :save)
  values = save.values.map(value => decode(value))

  // A save keeps no cells, so it doesn't matter what's under it.
  Grid { depth: save.depth, root: save.laid_over(Root<T, n>.whole(values[0]), values, same) }
}

// Returns a patch from this grid to a later one. Cells agree if their values encode alike.
pub fn Grid.diff(self, later: Grid<T, n>, encode: fn(T) -> List<u8>) -> List<u8>
    fails SizeMismatch {
  require 1 <= n <= 3

  claim fails == (@depth != later.depth)
  claim if succeeds {
    any patch: Outline<n> {
      is_form_of(result, :patch, patch)
        and patch.depth == @depth
        and patch.fingerprint == @fingerprint(encode)
        and patch.lists_only(encode)
        and every point: Point<n> {
          if @bounds().has(point) {
            bytes = encode(later.cell(point))
            if patch.keeps(point) {
              encode(@cell(point)) == bytes
            } else {
              patch.gives(point, bytes)
            }
          }
        }
    }
  }

  if @depth != later.depth {
    fail SizeMismatch { side: @side(), other_side: later.side() }
  }

  (before, after) = (outline_of(@root, @depth, encode), outline_of(later.root, @depth, encode))
  format.write(patch_between(before, after, format.fingerprint_of(before)))
}

// Edits the grid by a patch, or else changes nothing. `decode` is called once for each value that
// the patch lists. `encode` is for the save that tells whether the patch is for this grid, so even
// a small patch takes as long as a save.
pub fn Grid.apply<T: Owned + Copy, n, E>(
  edit self,
  bytes: [u8],
  encode: fn(T) -> List<u8>,
  decode: fn([u8]) -> T fails E,
  same: fn(T, T) -> Bool,
) fails Damaged | WrongDimensions | SizeMismatch | WrongGrid | E {
  require 1 <= n <= 3

  claim if fails { identical(self, old self) } else { @is_collapsed(same) }
  claim @depth == old @depth
  claim every patch: Outline<n> {
    if is_equivalence(same)
        and is_form_of(bytes, :patch, patch)
        and every value in patch.values { decode(value) succeeds } {
      succeeds == (patch.depth == @depth and patch.fingerprint == (old self).fingerprint(encode))
        and every point: Point<n> {
          if succeeds and @bounds().has(point) {
            if patch.values.get(patch.position(point)) is some(value) {
              same(@cell(point), decode(value))
            } else {
              same(@cell(point), (old self).cell(point))
            }
          }
        }
    }
  }

  patch = format.read<n>(bytes, :patch)
  if patch.depth != @depth {
    fail SizeMismatch { side: @side(), other_side: 1 << patch.depth }
  }

  if patch.fingerprint != @fingerprint(encode) { fail WrongGrid {} }
  values = patch.values.map(value => decode(value))
  @root = patch.laid_over(@root, values, same)
}

// What a patch for this grid names it by.
fn Grid.fingerprint(self, encode: fn(T) -> List<u8>) -> Fingerprint {
  require 1 <= n <= 3

  format.fingerprint_of(outline_of(@root, @depth, encode))
}

// If `same` tells all values apart, grids with the same cells can't differ in any way.
pub proof fn equal_grids_are_identical<T: Owned, n>(
  a: Grid<T, n>,
  b: Grid<T, n>,
  same: fn(T, T) -> Bool,
) {
  require 1 <= n <= 3
  require is_exact(same), a.is_collapsed(same), b.is_collapsed(same), a.depth == b.depth
  require every point: Point<n> {
    if a.bounds().has(point) { same(a.cell(point), b.cell(point)) }
  }

  claim identical(a, b)

  root.same_cells_make_identical_roots(a.root, b.root, a.depth, same)
}

// A grid's blocks share out its cells, and each has one value. In a collapsed grid, each is the
// largest cube that does.
pub proof fn blocks_are_whole<T: Owned, n>(
  grid: Grid<T, n>,
  cell: Point<n>,
  same: fn(T, T) -> Bool,
) {
  require 1 <= n <= 3
  require grid.bounds().has(cell)

  spec block = grid.block_at(cell)

  claim block.has(cell) and every point: Point<n> {
    if block.has(point) {
      grid.bounds().has(point)
        and identical(grid.cell(point), grid.cell(cell))
        and grid.block_at(point) == block
    }
  }

  claim if is_equivalence(same) and grid.is_collapsed(same) and block.depth < grid.depth {
    not every point: Point<n> {
      if Cube.around(cell, block.depth + 1).has(point) { same(grid.cell(point), grid.cell(cell)) }
    }
  }

  root.blocks_share_out_cells(grid.root, grid.depth, cell)
  if is_equivalence(same) and grid.is_collapsed(same) and block.depth < grid.depth {
    root.blocks_are_largest(grid.root, grid.depth, cell, same)
  }
}

internal proof fn collapsed_grids_are_divided<T: Owned, n>(
  grid: Grid<T, n>,
  same: fn(T, T) -> Bool,
) {
  require 1 <= n <= 3
  require is_equivalence(same), grid.is_collapsed(same)

  claim grid.is_divided()

  root.collapsed_trees_are_divided(grid.root, grid.depth, same)
}

// If I can see you, you can see me.
pub proof fn sight_is_mutual<n>(a: Point<n>, b: Point<n>, scale: Int, cube: Cube<n>) {
  require 1 <= n <= 3, 1 <= scale <= max_ray_scale, rays.is_in_range(a), rays.is_in_range(b)

  claim Ray.segment(a, b, scale).crosses(cube) == Ray.segment(b, a, scale).crosses(cube)
  claim Ray.between_cells(a, b).crosses(cube) == Ray.between_cells(b, a).crosses(cube)

  rays.reverses_cross_the_same_cubes(Ray.segment(a, b, scale), Ray.segment(b, a, scale), cube)
  rays.reverses_cross_the_same_cubes(Ray.between_cells(a, b), Ray.between_cells(b, a), cube)
}

// The block that has a cell of the grid.
pub spec fn Grid.block_at(self, cell: Point<n>) -> Cube<n> {
  require 1 <= n <= 3

  @root.block_at(@depth, cell)
}

// What the claims on visiting blocks assume.
internal spec fn Grid.is_divided(self) -> Bool {
  require 1 <= n <= 3

  @root.is_divided(@depth)
}

// The crossings are those of a ray in this grid.
internal spec fn Grid.is_walked_by(self, walk: Crossings<T, n>, ray: Ray<n>) -> Bool {
  walk.follows(ray, @root, @depth)
}

// The value that `get` returns for a cell of the grid.
pub spec fn Grid.cell(self, point: Point<n>) -> T {
  require 1 <= n <= 3

  @root.cell(point)
}

// No split in the tree has children that are all leaves of the same value, and the tree is stored
// in the one form that its cells allow.
pub spec fn Grid.is_collapsed(self, same: fn(T, T) -> Bool) -> Bool {
  require 1 <= n <= 3

  // The prover takes each mention of a function for a different one. With this claim, a caller can
  // still carry the fact from one call to the next.
  claim if is_exact(same) { result == @root.is_collapsed_exactly(@depth) } by {
    root.exact_tests_collapse_alike(@root, @depth, same)
  }

  @root.is_collapsed(@depth, same)
}

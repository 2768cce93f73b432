// What's proved of grids, beyond the claims on their own methods. The package's users can't import
// this file, which has two jobs.
// - It holds the promises that span several calls or grids, such as `reload`, `catch_up`,
//   `misapply`, `update_safely`, `times_met` and the lemmas at the end.
// - A generic function is proved for the types, sizes and functions that it's called with, so this
//   calls each of them. Those calls also claim to end, and not to panic.
//
// The claims on the tests' model are in model_proved.stet, which is imported to have them proved.

import sha256 { sha256_of }
import ./geometry { Cube }
import ./model_proved
import ./page
import ./ray as rays { is_in_range }
import ./regiontree { Depth, Grid, InvalidRay, Point, Ray, Region }

fn same_number(a: Int, b: Int) -> Bool { a == b }

fn read_grid<n>(grid: Grid<Int, n>, other: Grid<Int, n>, point: Point<n>) -> Bool {
  claim terminates
  claim never panics except ["deep recursion"]

  grid.get(point) is none and grid.equals(other, same_number)
}

fn edit_grid<n>(edit grid: Grid<Int, n>, region: Region<n>, point: Point<n>, value: Int) {
  claim terminates
  claim never panics except ["deep recursion"]

  grid.fill(region, value, same_number)
  grid.set(point, value, same_number)
}

fn derive_grid<n>(grid: Grid<Int, n>, other: Grid<Int, n>) -> Grid<Int, n> {
  claim terminates
  claim never panics except ["deep recursion"]

  halved = grid.map(number => number / 2, same_number)

  // With a symmetric function, the proof would miss a swap of the two grids.
  other.combine(halved, (a, b) => a -% b, same_number)
}

data TooMany {}

fn count_blocks<n>(grid: Grid<Int, n>, region: Region<n>, limit: Int) -> Int {
  claim terminates
  claim never panics except ["deep recursion", page.cube_of_run]

  var count = 0
  grid.each_block(region, (_, _) => {
    if count >= limit { fail TooMany {} }
    count += 1
  })

  count
}

data Protected {}

fn update_grid<n>(edit grid: Grid<Int, n>, region: Region<n>, protected: Int) {
  claim terminates
  claim never panics except ["deep recursion"]

  grid.update(region, number => {
    if number == protected { fail Protected {} }
    number / 2
  }, same_number)
}

fn use_grid<n>(depth: Depth, region: Region<n>, value: Int) -> Bool {
  var grid = Grid<Int, n>.new(depth, 0)
  edit_grid(edit grid, region, region.high, value)
  update_grid(edit grid, region, value)
  read_grid(grid, derive_grid(grid, grid), region.low)
    and count_blocks(grid, region, grid.node_count()) > 0
}

pub fn use_quadtree(depth: Depth, region: Region<2>, value: Int) -> Bool {
  use_grid(depth, region, value)
}

pub fn use_octree(depth: Depth, region: Region<3>, value: Int) -> Bool {
  use_grid(depth, region, value)
}

// Whatever the function, an update harms no cell that's outside its box or that the function
// refuses or keeps. And only a cell in the box can stop it.
fn update_safely<n>(
  edit grid: Grid<Int, n>,
  region: Region<n>,
  convert: fn(Int) -> Int fails Protected,
) {
  require grid.bounds().covers(region)

  claim if (old grid).is_collapsed(same_number) {
    every point: Point<n> {
      held = (old grid).cell(point)
      if grid.bounds().has(point) and grid.cell(point) != held {
        succeeds and region.has(point) and convert(held) returns converted and converted != held
      }
    }
  }

  claim if fails {
    any point: Point<n> {
      region.has(point) and not (convert(grid.cell(point)) succeeds)
    }
  }

  grid.update(region, convert, same_number)
}

pub fn update_grids(
  edit flat: Grid<Int, 2>,
  edit solid: Grid<Int, 3>,
  boxes: (Region<2>, Region<3>),
  convert: fn(Int) -> Int fails Protected,
) {
  update_safely(edit flat, boxes.0, convert)
  update_safely(edit solid, boxes.1, convert)
}

data WrongSize {}

fn encode_number(number: Int) -> List<u8> { copy u64.wrap(number).le_bytes()[..] }

fn decode_number(bytes: [u8]) -> Int {
  if bytes.size != 8 { fail WrongSize {} }
  Int.wrap(bytes.load_le64(0))
}

fn read_any_bytes<n>(save: [u8], patch: [u8]) -> Grid<Int, n> {
  claim terminates
  claim never panics except ["deep recursion"]

  var grid = Grid<Int, n>.load(save, decode_number, same_number)
  grid.apply(patch, encode_number, decode_number, same_number)
  grid
}

pub fn read_quadtree(save: [u8], patch: [u8]) -> Grid<Int, 2> { read_any_bytes<2>(save, patch) }
pub fn read_octree(save: [u8], patch: [u8]) -> Grid<Int, 3> { read_any_bytes<3>(save, patch) }

fn write_any_grids<n>(earlier: Grid<Int, n>, later: Grid<Int, n>) -> [List<u8>; 2] {
  claim terminates
  claim never panics except ["deep recursion"]

  [earlier.save(encode_number), earlier.diff(later, encode_number)]
}

pub fn write_quadtrees(a: Grid<Int, 2>, b: Grid<Int, 2>) -> [List<u8>; 2] { write_any_grids(a, b) }
pub fn write_octrees(a: Grid<Int, 3>, b: Grid<Int, 3>) -> [List<u8>; 2] { write_any_grids(a, b) }

spec fn undoes(decode: fn([u8]) -> Int fails WrongSize, encode: fn(Int) -> List<u8>) -> Bool {
  every number: Int { decode(encode(number)) returns decoded and decoded == number }
}

// Loading a save gives back the grid that was saved.
fn reload<n>(
  grid: Grid<Int, n>,
  encode: fn(Int) -> List<u8>,
  decode: fn([u8]) -> Int fails WrongSize,
) -> Grid<Int, n> {
  claim if undoes(decode, encode) and grid.is_collapsed(same_number) {
    succeeds and identical(result, grid)
  }

  loaded = Grid<Int, n>.load(grid.save(encode), decode, same_number)
  proof if undoes(decode, encode) and grid.is_collapsed(same_number) {
    regiontree.equal_grids_are_identical(loaded, grid, same_number)
  }

  loaded
}

// Applying a patch to the earlier grid gives the later one.
fn catch_up<n>(
  edit grid: Grid<Int, n>,
  later: Grid<Int, n>,
  encode: fn(Int) -> List<u8>,
  decode: fn([u8]) -> Int fails WrongSize,
) {
  spec is_fair =
    undoes(decode, encode) and later.is_collapsed(same_number) and later.depth == old grid.depth

  claim if is_fair { succeeds and identical(grid, later) }

  grid.apply(grid.diff(later, encode), encode, decode, same_number)
  proof if is_fair {
    regiontree.equal_grids_are_identical(grid, later, same_number)
  }
}

// Another grid only accepts a patch if the SHA-256 of its save begins as the earlier grid's does.
fn misapply<n>(
  edit grid: Grid<Int, n>,
  earlier: Grid<Int, n>,
  later: Grid<Int, n>,
  encode: fn(Int) -> List<u8>,
  decode: fn([u8]) -> Int fails WrongSize,
) {
  claim if succeeds and undoes(decode, encode) {
    sha256_of((old grid).save(encode))[..8] == sha256_of(earlier.save(encode))[..8]
  }

  grid.apply(earlier.diff(later, encode), encode, decode, same_number)
}

pub fn send_quadtrees(
  a: Grid<Int, 2>,
  b: Grid<Int, 2>,
  encode: fn(Int) -> List<u8>,
  decode: fn([u8]) -> Int fails WrongSize,
) {
  var grid = reload(a, encode, decode)
  catch_up(edit grid, b, encode, decode)
  misapply(edit grid, a, b, encode, decode)
}

pub fn send_octrees(
  a: Grid<Int, 3>,
  b: Grid<Int, 3>,
  encode: fn(Int) -> List<u8>,
  decode: fn([u8]) -> Int fails WrongSize,
) {
  var grid = reload(a, encode, decode)
  catch_up(edit grid, b, encode, decode)
  misapply(edit grid, a, b, encode, decode)
}

fn make_rays<n>(a: Point<n>, b: Point<n>, scale: Int) -> [Ray<n>; 4] fails InvalidRay {
  claim never panics

  [Ray.new(a, b, scale), Ray.segment(a, b, scale), Ray.from_cell(a, b), Ray.between_cells(a, b)]
}

pub fn make_flat_rays(a: Point<2>, b: Point<2>, scale: Int) -> [Ray<2>; 4] fails InvalidRay {
  make_rays(a, b, scale)
}

pub fn make_solid_rays(a: Point<3>, b: Point<3>, scale: Int) -> [Ray<3>; 4] fails InvalidRay {
  make_rays(a, b, scale)
}

// Follows a ray to its end, and returns the first cell of the last block that it crosses.
fn cast_in_grid<n>(grid: Grid<Int, n>, ray: Ray<n>) -> Point<n>? {
  claim terminates
  claim never panics

  var last: Point<n>? = none
  for crossing in grid.cast(ray) {
    decreases _rest.most_left()

    last = crossing.first_cell()
  }

  last
}

// Over a whole walk, a block comes once if the ray crosses it, and otherwise not at all.
fn times_met<n>(grid: Grid<Int, n>, ray: Ray<n>, cell: Point<n>) -> Int {
  require grid.bounds().has(cell)

  spec block = grid.block_at(cell)

  claim result == Int(ray.crosses(block))

  proof regiontree.blocks_are_whole(grid, cell, same_number)
  var crossings = grid.cast(ray), count = 0
  proof rays.walks_begin(ray, Cube<n>.root(grid.depth), block, crossings.now)
  loop {
    invariant grid.is_walked_by(crossings, ray) and ray.has_met(block, crossings.now, count)

    crossing = crossings.next() else break
    proof rays.walks_go_on(ray, block, crossing.cube, crossing.enter, crossing.exit, count)
    if crossing.cube.has(cell) { count += 1 }
  }

  proof rays.walks_end(ray, Cube<n>.root(grid.depth), block, crossings.now, count)
  count
}

pub fn cast_in_quadtree(grid: Grid<Int, 2>, ray: Ray<2>) -> Int {
  times_met(grid, ray, cast_in_grid(grid, ray) else [0; 2])
}

pub fn cast_in_octree(grid: Grid<Int, 3>, ray: Ray<3>) -> Int {
  times_met(grid, ray, cast_in_grid(grid, ray) else [0; 3])
}

// Each edit claims to keep a grid collapsed, and this is where that starts.
pub proof fn new_grids_are_collapsed(depth: Depth, value: Int) {
  claim Grid<Int, 2>.new(depth, value).is_collapsed(same_number)
  claim Grid<Int, 3>.new(depth, value).is_collapsed(same_number)
}

pub proof fn equal_quadtrees_are_identical(a: Grid<Int, 2>, b: Grid<Int, 2>) {
  require a.is_collapsed(same_number), b.is_collapsed(same_number)

  claim have_same_cells(a, b) == identical(a, b)

  if have_same_cells(a, b) { regiontree.equal_grids_are_identical(a, b, same_number) }
}

pub proof fn equal_octrees_are_identical(a: Grid<Int, 3>, b: Grid<Int, 3>) {
  require a.is_collapsed(same_number), b.is_collapsed(same_number)

  claim have_same_cells(a, b) == identical(a, b)

  if have_same_cells(a, b) { regiontree.equal_grids_are_identical(a, b, same_number) }
}

pub proof fn equal_quadtrees_save_alike(
  a: Grid<Int, 2>,
  b: Grid<Int, 2>,
  encode: fn(Int) -> List<u8>,
) {
  require a.is_collapsed(same_number), b.is_collapsed(same_number), have_same_cells(a, b)

  claim if a.save(encode) returns ours and b.save(encode) returns theirs { ours == theirs }

  equal_quadtrees_are_identical(a, b)
}

pub proof fn equal_octrees_save_alike(
  a: Grid<Int, 3>,
  b: Grid<Int, 3>,
  encode: fn(Int) -> List<u8>,
) {
  require a.is_collapsed(same_number), b.is_collapsed(same_number), have_same_cells(a, b)

  claim if a.save(encode) returns ours and b.save(encode) returns theirs { ours == theirs }

  equal_octrees_are_identical(a, b)
}

pub proof fn blocks_have_their_cells(
  flat: Grid<Int, 2>,
  a: Point<2>,
  solid: Grid<Int, 3>,
  b: Point<3>,
) {
  require flat.bounds().has(a), solid.bounds().has(b)

  claim flat.block_at(a).has(a) and solid.block_at(b).has(b)

  regiontree.blocks_are_whole(flat, a, same_number)
  regiontree.blocks_are_whole(solid, b, same_number)
}

pub proof fn flat_sight_is_mutual(a: Point<2>, b: Point<2>, cube: Cube<2>) {
  require is_in_range(a), is_in_range(b)

  claim Ray.between_cells(a, b).crosses(cube) == Ray.between_cells(b, a).crosses(cube)

  regiontree.sight_is_mutual(a, b, 1, cube)
}

pub proof fn solid_sight_is_mutual(a: Point<3>, b: Point<3>, cube: Cube<3>) {
  require is_in_range(a), is_in_range(b)

  claim Ray.between_cells(a, b).crosses(cube) == Ray.between_cells(b, a).crosses(cube)

  regiontree.sight_is_mutual(a, b, 1, cube)
}

// What's claimed of `each_block` holds for any collapsed grid.
pub proof fn collapsed_grids_can_be_visited(flat: Grid<Int, 2>, solid: Grid<Int, 3>) {
  require flat.is_collapsed(same_number), solid.is_collapsed(same_number)

  claim flat.is_divided() and solid.is_divided()

  regiontree.collapsed_grids_are_divided(flat, same_number)
  regiontree.collapsed_grids_are_divided(solid, same_number)
}

spec fn have_same_cells<n>(a: Grid<Int, n>, b: Grid<Int, n>) -> Bool {
  a.depth == b.depth and every point: Point<n> {
    if a.bounds().has(point) { a.cell(point) == b.cell(point) }
  }
}

// A caller whose own claims rest on the package's, for cell types and functions of its own.

import local/regiontree { Octree, Point, Quadtree, Ray, Region }

type Voxel = air | rock | water

fn same_voxel(a: Voxel, b: Voxel) -> Bool { a == b }
fn same_flag(a: Bool, b: Bool) -> Bool { a == b }

// Digs out a box, and puts a spring in one cell.
fn dig_well(edit world: Octree<Voxel>, shaft: Region<3>, spring: Point<3>) {
  proved require world.is_collapsed(same_voxel)

  claim world.is_collapsed(same_voxel)
  claim succeeds == (world.bounds().covers(shaft) and world.bounds().has(spring))
  claim if succeeds {
    every point: Point<3> {
      if world.bounds().has(point) {
        dug = if shaft.has(point) { Voxel.air } else { (old world).cell(point) }
        world.cell(point) == if point == spring { Voxel.water } else { dug }
      }
    }
  }

  world.fill(shaft, :air, same_voxel)
  world.set(spring, :water, same_voxel)
}

data AlreadyWet {}

fn wetted(voxel: Voxel) -> Voxel {
  match voxel {
    :air => :water
    :rock => :rock
    :water => fail AlreadyWet {}
  }
}

// Pouring water leaves no air in the valley, and never moves any rock.
fn pour(edit world: Octree<Voxel>, valley: Region<3>) {
  proved require world.is_collapsed(same_voxel)

  claim world.is_collapsed(same_voxel)
  claim every point: Point<3> {
    if world.bounds().has(point) {
      (world.cell(point) == :rock) == ((old world).cell(point) == :rock)
        and if succeeds and valley.has(point) { world.cell(point) != :air }
    }
  }

  world.update(valley, wetted, same_voxel)
}

// Whatever the ray hits is rock, and the search ends.
fn first_rock(world: Octree<Voxel>, ray: Ray<3>) -> Point<3>? {
  claim if result is some(cell) { world.bounds().has(cell) and world.cell(cell) == :rock }
  claim terminates

  for crossing in world.cast(ray) {
    decreases _rest.most_left()

    if crossing.value == :rock { return crossing.first_cell() }
  }

  none
}

// It's only true if every planted cell is dry.
fn is_safe(planted: Quadtree<Bool>, flooded: Quadtree<Bool>) -> Bool {
  claim if succeeds and result {
    every point: Point<2> {
      if planted.bounds().has(point) { not (planted.cell(point) and flooded.cell(point)) }
    }
  }

  dry = flooded.map(is_flooded => not is_flooded, same_flag)
  lost = planted.combine(dry, (is_planted, is_dry) => is_planted and not is_dry, same_flag)
  lost.equals(Quadtree<Bool>.new(planted.depth, false), same_flag)
}

// A crop's code has its kind in the last digit, and its variety in the others.
fn same_kind(a: Int, b: Int) -> Bool { a % 10 == b % 10 }

// A test that calls different values the same has to be a parameter.
fn sow(edit field: Quadtree<Int>, plot: Region<2>, crop: Int, same: fn(Int, Int) -> Bool) {
  proved require field.is_collapsed(same)

  claim field.is_collapsed(same)
  claim if succeeds {
    every point: Point<2> {
      if plot.has(point) { same(field.cell(point), crop) }
    }
  }

  field.fill(plot, crop, same)
}

data NotAFlag {}

fn encode_flag(flag: Bool) -> List<u8> { [u8(flag)] }

fn decode_flag(bytes: [u8]) -> Bool {
  [byte] = bytes else fail NotAFlag {}
  byte != 0
}

// A map that's sent as a save and then as a patch arrives whole. The encoder has to be a
// parameter, for the prover to see that both ends work out the same fingerprint.
fn send_map(
  first: Quadtree<Bool>,
  latest: Quadtree<Bool>,
  encode: fn(Bool) -> List<u8>,
) -> Quadtree<Bool> {
  proved require first.depth == latest.depth

  claim succeeds and every point: Point<2> {
    if latest.bounds().has(point) { result.cell(point) == latest.cell(point) }
  }

  var received = Quadtree<Bool>.load(first.save(encode), decode_flag, same_flag)
  received.apply(received.diff(latest, encode), encode, decode_flag, same_flag)
  received
}

fn main() {
  var world = Octree<Voxel>.new(20, :rock)
  dig_well(edit world, Region { low: [0, 0, 0], high: [4, 4, 90] }, [0, 0, 0])
  if first_rock(world, Ray.from_cell([1, 1, 1], [0, 0, 1])) is some(cell) {
    Console.print("The well ends at {cell}.")
  }

  pour(edit world, Region { low: [0, 0, 1], high: [8, 8, 50] })
  Console.print("{is_safe(Quadtree<Bool>.new(9, true), Quadtree<Bool>.new(9, false))}")

  _ = send_map(Quadtree<Bool>.new(9, true), Quadtree<Bool>.new(9, false), encode_flag)

  var field = Quadtree<Int>.new(9, 0)
  sow(edit field, Region { low: [0, 0], high: [30, 90] }, 21, same_kind)
}

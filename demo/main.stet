// Two programs that use the package: a voxel game and a land survey.

import local/regiontree { Octree, Point, Quadtree, Ray, Region }

type Voxel = air | rock | water
type Crop = fallow | wheat | barley

fn same<T: Equal>(a: T, b: T) -> Bool { a == b }

data UnknownVoxel {}

fn encode_voxel(voxel: Voxel) -> List<u8> { copy voxel.name.bytes }

fn decode_voxel(bytes: [u8]) -> Voxel {
  Voxel.from_name(bytes.utf8_lossy()) else fail UnknownVoxel {}
}

fn print_view(world: Octree<Voxel>, eye: Point<3>, target: Point<3>) {
  sight = Ray.between_cells(eye, target)
  if world.cast(sight).first_where(crossing => crossing.value != :air) is some(hit) {
    Console.print("The view is blocked by {hit.value.name} at {hit.first_cell()}.")
  } else {
    Console.print("The view is clear.")
  }
}

fn dig_a_tunnel() {
  // A depth of 20 makes a world of about a million cells along each edge.
  var world = Octree<Voxel>.new(20, :air)
  world.fill(Region { low: [100, 0, 0], high: [140, 64, 64] }, :rock, same)
  print_view(world, [0, 10, 10], [900_000, 12, 10])

  // A player who joins gets the whole world.
  save = world.save(encode_voxel)
  var players_world = Octree<Voxel>.load(save, decode_voxel, same)
  Console.print("The world is saved in {save.size} bytes.")

  before = world
  world.fill(Region { low: [100, 9, 9], high: [140, 12, 12] }, :air, same)
  print_view(world, [0, 10, 10], [900_000, 12, 10])

  // After that, the player only gets what has changed.
  patch = before.diff(world, encode_voxel)
  players_world.apply(patch, encode_voxel, decode_voxel, same)
  Console.print("A patch of {patch.size} bytes takes the tunnel to the player.")
  print_view(players_world, [0, 10, 10], [900_000, 12, 10])

  // Water is poured around the tunnel's far end. It takes the place of air, and leaves the rock.
  pool = Region { low: [130, 0, 0], high: [150, 20, 11] }
  world.update(pool, voxel => if voxel == :air { Voxel.water } else { voxel }, same)
  print_view(world, [0, 10, 10], [900_000, 12, 10])
}

fn survey_a_flood() {
  var crops = Quadtree<Crop>.new(16, :fallow)
  crops.fill(Region { low: [0, 0], high: [3000, 2000] }, :wheat, same)
  crops.fill(Region { low: [3000, 0], high: [5000, 2000] }, :barley, same)

  var flood = Quadtree<Bool>.new(16, false)
  flood.fill(Region { low: [2500, 1500], high: [9000, 4000] }, true, same)

  lost = crops.combine(flood, (crop, is_wet) => if is_wet { crop } else { Crop.fallow }, same)
  var areas = Map<Crop, i128>()
  lost.each_block(lost.bounds(), (square, crop) => {
    if crop != :fallow { areas.get_or_insert(crop, 0) += square.cell_count() }
  })

  for crop, area in areas {
    Console.print("The flood covers {area} cells of {crop.name}.")
  }
}

fn main() {
  dig_a_tunnel()
  survey_a_flood()
}

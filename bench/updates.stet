// Updates small and large boxes of a world of a million nodes, and a huge box of the largest grid.

import random
import local/regiontree { Octree, Region }
import ./timer { time }

type Voxel = air | rock | water

const side = 512

fn same<T: Equal>(a: T, b: T) -> Bool { a == b }

fn flooded(voxel: Voxel) -> Voxel {
  if voxel == :air { :water } else { voxel }
}

fn hill_height(x: Int, y: Int) -> Int {
  (200.0 + 75.0 * (F64(x) / 45.0).sin() * (F64(y) / 35.0).sin()).to_int_clamped(0, side)
}

fn hills(depth: Int) -> Octree<Voxel> {
  var world = Octree<Voxel>.new(depth, :air)
  for y in 0..side {
    for x in 0..side {
      world.fill(Region { low: [x, y, 0], high: [x + 1, y + 1, hill_height(x, y)] }, :rock, same)
    }
  }

  world
}

// Returns the hills with water above the ground in each box, which is worked out without updates.
fn hills_with_pools(depth: Int, pools: [Region<3>]) -> Octree<Voxel> {
  var world = hills(depth)
  for pool in pools {
    for y in pool.low[1]..pool.high[1] {
      for x in pool.low[0]..pool.high[0] {
        low = [x, y, max(pool.low[2], hill_height(x, y))]
        world.fill(Region { low, high: [x + 1, y + 1, pool.high[2]] }, :water, same)
      }
    }
  }

  world
}

fn flood_hills(depth: Int) {
  var world = hills(depth), rng = random.new(1)
  puddles = List.filled_by(10_000, _ => {
    (x, y) = (rng.below(side - 3), rng.below(side - 3))
    z = hill_height(x, y) - 2
    Region { low: [x, y, z], high: [x + 4, y + 4, z + 4] }
  })

  Console.print("the hills at depth {depth}: {world.node_count()}")
  time("pour puddles", () => {
    for puddle in puddles { world.update(puddle, flooded, same) }
    world.node_count()
  })

  Console.print("they're right: {world == hills_with_pools(depth, puddles)}")
  sea = Region { low: [1; 3], high: [side - 1; 3] }
  time("pour a sea", () => {
    world.update(sea, flooded, same)
    world.node_count()
  })

  Console.print("it's right: {world == hills_with_pools(depth, puddles + [sea])}")
}

fn change_one_cell_of_a_huge_box() {
  var grid = Octree<Int>.new(40, 0), expected = Octree<Int>.new(40, 0)
  grid.set([3, 3, 3], 5, same)
  expected.set([3, 3, 3], 6, same)
  time("change one cell of a huge box", () => {
    box = Region { low: [1; 3], high: [grid.side() - 1; 3] }
    grid.update(box, value => if value == 5 { 6 } else { value }, same)
    Int(grid == expected)
  })
}

fn main() {
  flood_hills(9)
  flood_hills(40)
  change_one_cell_of_a_huge_box()
}

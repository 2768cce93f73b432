// Updates small and large boxes of a world of a million nodes, and a huge box of the largest grid.

import random
import local/regiontree { Octree, Region }
import ./common { hill_height, hills, same, side, time }

type Voxel = air | rock | water

fn flooded(voxel: Voxel) -> Voxel {
  if voxel == :air { :water } else { voxel }
}

// Returns the hills with water above the ground in each box, which is worked out without updates.
fn hills_with_pools(depth: Int, pools: [Region<3>]) -> Octree<Voxel> {
  var world = hills<Voxel>(depth, :air, :rock)
  for pool in pools {
    for y in pool.low[1]..pool.high[1] {
      for x in pool.low[0]..pool.high[0] {
        low = [x, y, max(pool.low[2], hill_height(x, y))]
        world.fill(Region { low, high: [x + 1, y + 1, pool.high[2]] }, :water, same)
      }
    }
  }

  world
}

fn flood_hills(depth: Int) {
  var world = hills<Voxel>(depth, :air, :rock), rng = random.new(1)
  puddles = List.filled_by(10_000, _ => {
    (x, y) = (rng.below(side - 3), rng.below(side - 3))
    z = hill_height(x, y) - 2
    Region { low: [x, y, z], high: [x + 4, y + 4, z + 4] }
  })

  Console.print("the hills at depth {depth}: {world.node_count()}")
  time("pour puddles", () => {
    for puddle in puddles { world.update(puddle, flooded, same) }
    world.node_count()
  })

  Console.print("they're right: {world == hills_with_pools(depth, puddles)}")
  sea = Region { low: [1; 3], high: [side - 1; 3] }
  time("pour a sea", () => {
    world.update(sea, flooded, same)
    world.node_count()
  })

  Console.print("it's right: {world == hills_with_pools(depth, puddles + [sea])}")
}

fn change_one_cell_of_a_huge_box() {
  var grid = Octree<Int>.new(40, 0), expected = Octree<Int>.new(40, 0)
  grid.set([3, 3, 3], 5, same)
  expected.set([3, 3, 3], 6, same)
  time("change one cell of a huge box", () => {
    box = Region { low: [1; 3], high: [grid.side() - 1; 3] }
    grid.update(box, value => if value == 5 { 6 } else { value }, same)
    Int(grid == expected)
  })
}

fn main() {
  flood_hills(9)
  flood_hills(40)
  change_one_cell_of_a_huge_box()
}

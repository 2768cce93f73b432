// Times each operation on trees of millions of nodes.

import random
import local/regiontree { Octree, Quadtree, Ray, Region, max_depth }
import ./common { fill_columns, hill_height, same, time }

const scale = 2
const side = scale * common.side
const tries = 1_000_000

fn time_terrain() {
  var world = Octree<u8>.new(10, 0), sea = Octree<u8>.new(10, 0), rng = random.new(1)
  time("fill a million columns", () => {
    fill_columns(edit world, side, 1, (x, y) => hill_height(x, y, scale))
    world.node_count()
  })

  time("fill one unaligned box", () => {
    sea.fill(Region { low: [1, 1, 1], high: [side - 1, side - 1, 401] }, 2, same)
    sea.node_count()
  })

  time("map", () => world.map(value => value + 1, same).node_count())
  time("combine", () => world.combine(sea, (a, b) => a + b, same).node_count())

  time("read a million cells", () => {
    var solid = 0
    for _ in 0..tries {
      solid += Int(world.get([rng.below(side), rng.below(side), rng.below(side)]) == 1)
    }

    solid
  })

  time("test a million lines of sight", () => {
    var blocked = 0
    for _ in 0..tries {
      eye = [rng.below(side), rng.below(side), 560]
      sight = Ray.between_cells(eye, [rng.below(side), rng.below(side), 450])
      blocked += Int(world.cast(sight).any(crossing => crossing.value == 1))
    }

    blocked
  })
}

fn main() {
  time_terrain()
  time("fill 10^12 cells of the largest quadtree", () => {
    var land = Quadtree<u8>.new(max_depth, 0)
    land.fill(Region { low: [1, 1], high: [1_000_001, 1_000_001] }, 1, same)
    land.node_count()
  })
}

// Times each operation on trees of millions of nodes.

import random
import local/regiontree { Octree, Quadtree, Ray, Region, max_depth }

const side = 1024
const tries = 1_000_000

fn same(a: u8, b: u8) -> Bool { a == b }

// Prints how long `work` takes, and its result, so that the compiler can't drop it.
fn time<E>(name: Str, unit: Str, work: fn() -> Int fails E) fails E {
  start = Clock.monotonic()
  count = work()
  Console.print("{name}: {(Clock.monotonic() - start).ms()} ms, {count.with_commas()} {unit}")
}

fn hill_height(x: Int, y: Int) -> Int {
  (400.0 + 150.0 * (F64(x) / 90.0).sin() * (F64(y) / 70.0).sin()).to_int_clamped(0, side)
}

fn time_terrain() {
  var world = Octree<u8>.new(10, 0), sea = Octree<u8>.new(10, 0), rng = random.new(1)
  time("fill a million columns", "nodes", () => {
    for y in 0..side {
      for x in 0..side {
        world.fill(Region { low: [x, y, 0], high: [x + 1, y + 1, hill_height(x, y)] }, 1, same)
      }
    }

    world.node_count()
  })

  time("fill one unaligned box", "nodes", () => {
    sea.fill(Region { low: [1, 1, 1], high: [side - 1, side - 1, 401] }, 2, same)
    sea.node_count()
  })

  time("map", "nodes", () => world.map(value => value + 1, same).node_count())
  time("combine", "nodes", () => world.combine(sea, (a, b) => a + b, same).node_count())

  time("read a million cells", "solid", () => {
    var solid = 0
    for _ in 0..tries {
      solid += Int(world.get([rng.below(side), rng.below(side), rng.below(side)]) == 1)
    }

    solid
  })

  time("test a million lines of sight", "blocked", () => {
    var blocked = 0
    for _ in 0..tries {
      eye = [rng.below(side), rng.below(side), 560]
      sight = Ray.between_cells(eye, [rng.below(side), rng.below(side), 450])
      blocked += Int(world.cast(sight).any(crossing => crossing.value == 1))
    }

    blocked
  })
}

fn main() {
  time_terrain()
  time("fill 10^12 cells of the largest quadtree", "nodes", () => {
    var land = Quadtree<u8>.new(max_depth, 0)
    land.fill(Region { low: [1, 1], high: [1_000_001, 1_000_001] }, 1, same)
    land.node_count()
  })
}

// Loads that are unlike load.stet's, to show if tuning for that one has made others slower.

import random
import local/regiontree { Octree, Quadtree, Ray, Region, max_depth }
import ./common { same, time }

fn use_tiny_grids() -> Int {
  var total = 0
  for round in 0..1_000_000 {
    var grid = Quadtree<u8>.new(round % 3, 0)
    grid.set([round % grid.side(), 0], 1, same)
    doubled = grid.combine(grid.map(value => value + 1, same), (a, b) => a + b, same)
    total += doubled.node_count() + doubled.cast(Ray.between_cells([0, 0], [3, 1])).count()
  }

  total
}

// Nearly every cell differs from its neighbors.
fn time_noise() {
  var noise = Quadtree<Int>.new(10, 0), rng = random.new(1)
  time("set noise", () => {
    for _ in 0..3_000_000 {
      noise.set([rng.below(1024), rng.below(1024)], rng.below(1000), same)
    }

    noise.node_count()
  })

  time("map and combine noise", () => {
    var nodes = 0
    for _ in 0..10 {
      nodes += noise
        .combine(noise.map(value => value / 2, same), (a, b) => a - b, same)
        .node_count()
    }

    nodes
  })
}

fn paint_names() -> Int {
  var names = Quadtree<Text>.new(10, "nobody"), rng = random.new(2)
  for _ in 0..20_000 {
    (x, y) = (rng.below(1000), rng.below(1000))
    plot = Region { low: [x, y], high: [x + rng.below(24), y + rng.below(24)] }
    names.fill(plot, "owner {rng.below(50)}", same)
  }

  names.map(name => name.upper_ascii(), same).node_count()
}

// A few cells are scattered through the largest grid.
fn time_stars() {
  var space = Octree<u8>.new(max_depth, 0), rng = random.new(3)
  stars = List.filled_by(20_000, _ => [rng.below(1 << 40), rng.below(1 << 40), rng.below(1 << 40)])
  time("set stars", () => {
    for star in stars { space.set(star, 1, same) }
    space.node_count()
  })

  time("read stars", () => {
    var found = 0
    for _ in 0..20 { found += stars.count(star => space.get(star) == 1) }
    found
  })

  time("look from star to star", () => {
    var crossed = 0
    for at in 1..stars.size {
      crossed += space.cast(Ray.between_cells(stars[at - 1], stars[at])).count()
    }

    crossed
  })
}

fn main() {
  time("use tiny grids", use_tiny_grids)
  time_noise()
  time("paint names", paint_names)
  time_stars()
}

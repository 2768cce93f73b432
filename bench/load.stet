// A voxel game and a land survey, both with one-byte cells, written as a caller would write them.

import random
import local/regiontree { Octree, Quadtree, Ray, Region }
import ./common { fill_columns, hill_height, same, side, time }

type Voxel = air | rock | soil | wood | water
type Crop = unfarmed | wheat | barley | oats | rye | beans

const crater_radius = 30
const survey_width = 5000
const survey_height = 4000

fn dig_crater(edit world: Octree<Voxel>, x: Int, y: Int, z: Int) {
  for dy in -crater_radius..=crater_radius {
    for dx in -crater_radius..=crater_radius {
      left = crater_radius * crater_radius - dx * dx - dy * dy
      if left < 0 { continue }
      reach = left.isqrt()
      column = Region {
        low: [x + dx, y + dy, z - reach],
        high: [x + dx + 1, y + dy + 1, z + reach + 1],
      }

      world.fill(column.intersection(world.bounds()), :air, same)
    }
  }
}

fn play() {
  var world = Octree<Voxel>.new(9, :air), rng = random.new(1)
  heights = List.filled_by(side * side, at => u16(hill_height(at % side, at / side)))
  time("build hills", () => {
    fill_columns(edit world, side, Voxel.rock, (x, y) => Int(heights[y * side + x]))
    world.node_count()
  })

  time("dig craters", () => {
    for _ in 0..100 {
      (x, y) = (rng.below(side), rng.below(side))
      dig_crater(edit world, x, y, Int(heights[y * side + x]))
    }

    world.node_count()
  })

  time("set cells", () => {
    for _ in 0..1_000_000 {
      (x, y) = (rng.below(side), rng.below(side))
      world.set(
        [x, y, Int(heights[y * side + x]) + rng.below(9) - 4],
        Voxel.all[rng.below(4)],
        same,
      )
    }

    world.node_count()
  })

  time("read cells", () => {
    var rocks = 0
    for _ in 0..10_000_000 {
      rocks += Int(world.get([rng.below(side), rng.below(side), rng.below(side)]) == :rock)
    }

    rocks
  })

  time("test lines of sight", () => {
    var blocked = 0
    for _ in 0..1_000_000 {
      (x, y, far_x, far_y) = (rng.below(side), rng.below(side), rng.below(side), rng.below(side))
      eye = [x, y, Int(heights[y * side + x]) + 10]
      sight = Ray.between_cells(eye, [far_x, far_y, Int(heights[far_y * side + far_x]) + 10])
      blocked += Int(world.cast(sight).first_where(crossing => crossing.value != :air) is not none)
    }

    blocked
  })

  time("flood the world", () => {
    var sea = Octree<Bool>.new(9, false), nodes = 0
    sea.fill(Region { low: [1, 1, 1], high: [side - 1, side - 1, 181] }, true, same)
    for round in 0..10 {
      rotted = world.map(voxel => if voxel == :wood { Voxel.soil } else { voxel }, same)
      flooded = rotted.combine(
        sea,
        (voxel, is_sea) => if is_sea and voxel == :air { Voxel.water } else { voxel },
        same,
      )
      if round == 9 { nodes = flooded.node_count() }
    }

    nodes
  })
}

fn crop_at(x: Int, y: Int) -> Crop {
  (column, row) = ((x + y / 3) / 100, (y + (survey_width - x) / 4) / 100)
  Crop.all[1 + (column + 2 * row) % 5]
}

fn survey() {
  var crops = Quadtree<Crop>.new(13, :unfarmed), flood = Quadtree<Bool>.new(13, false)
  time("set the crops", () => {
    for y in 0..survey_height {
      for x in 0..survey_width { crops.set([x, y], crop_at(x, y), same) }
    }

    crops.node_count()
  })

  time("set the flood", () => {
    ripples = List.filled_by(survey_width, x => (F64(x) / 130.0).sin())
    for y in 0..survey_height {
      level = 0.3 + (F64(y) / 110.0).sin()
      for x, ripple in ripples { flood.set([x, y], ripple > level, same) }
    }

    flood.node_count()
  })

  time("add up the dry crops", () => {
    var areas = [i128(0); 6]
    for _ in 0..50 {
      overlay = crops.combine(flood, (crop, is_wet) => u8(Int(crop) + 8 * Int(is_wet)), same)
      dry = overlay.map(code => if code < 8 { Crop.all[code] } else { Crop.unfarmed }, same)
      dry.each_block(dry.bounds(), (square, crop) => areas[Int(crop)] += square.cell_count())
    }

    Int(areas[1] + 2 * areas[2] + 3 * areas[3] + 4 * areas[4] + 5 * areas[5])
  })
}

fn main() {
  play()
  survey()
}

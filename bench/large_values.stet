// Makes small edits far from one large value.

import local/regiontree { Octree, Quadtree, Region }
import ./timer { time }

type Chunk = Octree<u8>

fn same<T: Equal>(a: T, b: T) -> Bool { a == b }

fn hill_height(x: Int, y: Int) -> Int {
  (200.0 + 75.0 * (F64(x) / 45.0).sin() * (F64(y) / 35.0).sin()).to_int_clamped(0, 512)
}

fn hills() -> Chunk {
  var chunk = Chunk.new(9, 0)
  for y in 0..512 {
    for x in 0..512 {
      chunk.fill(Region { low: [x, y, 0], high: [x + 1, y + 1, hill_height(x, y)] }, 1, same)
    }
  }

  chunk
}

// A grid that has a value of its own in each of its 16 largest squares.
fn patchwork<T: Owned + Copy + Equal>(depth: Int, value_of: fn(Int) -> T) -> Quadtree<T> {
  var grid = Quadtree<T>.new(depth, value_of(0))
  side = grid.side() / 4
  for at in 0..16 {
    (x, y) = (at % 4 * side, at / 4 * side)
    grid.fill(Region { low: [x, y], high: [x + side, y + side] }, value_of(at), same)
  }

  grid
}

fn edit_far_from(large: Chunk, place: [Int; 2]) {
  var world = patchwork<Chunk>(11, at => Chunk.new(9, u8(at)))
  world.set(place, large, same)
  far = Region { low: [2045, 2045], high: [2046, 2046] }
  time("update far from hills at {place}", () => {
    for turn in 0..10_000 { world.update(far, _ => Chunk.new(9, u8(100 + turn % 2)), same) }
    world.node_count()
  })

  time("fill far from hills at {place}", () => {
    for turn in 0..10_000 { world.fill(far, Chunk.new(9, u8(100 + turn % 2)), same) }
    world.node_count()
  })
}

fn set_far_from_a_long_text() {
  var grid = patchwork<Text>(20, at => "square {at}")
  grid.set([0, 0], "x".repeat(1_000_000), same)
  time("set far from a long text", () => {
    for turn in 0..10_000 { grid.set([1_048_573, 1_048_573], "turn {turn % 2}", same) }
    grid.node_count()
  })
}

fn main() {
  large = hills()
  Console.print("the hills: {large.node_count()}")
  edit_far_from(large, [0, 0])
  edit_far_from(large, [1536, 1536])
  set_far_from_a_long_text()
}

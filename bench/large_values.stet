// Makes small edits far from one large value, and reads saves that have long values in many blocks.

import crc
import cursor
import local/regiontree { Octree, Quadtree, Region }
import ./common { hills, same, time }

type Chunk = Octree<u8>

// A grid that has a value of its own in each of its 16 largest squares.
fn sixteen_squares<T: Owned + Copy + Equal>(depth: Int, value_of: fn(Int) -> T) -> Quadtree<T> {
  var grid = Quadtree<T>.new(depth, value_of(0))
  side = grid.side() / 4
  for at in 0..16 {
    (x, y) = (at % 4 * side, at / 4 * side)
    grid.fill(Region { low: [x, y], high: [x + side, y + side] }, value_of(at), same)
  }

  grid
}

fn edit_far_from(large: Chunk, place: [Int; 2]) {
  var world = sixteen_squares<Chunk>(11, at => Chunk.new(9, u8(at)))
  world.set(place, large, same)
  far = Region { low: [2045, 2045], high: [2046, 2046] }
  time("update far from hills at {place}", () => {
    for turn in 0..10_000 {
      world.update(far, _ => Chunk.new(9, u8(100 + turn % 2)), same)
    }

    world.node_count()
  })

  time("fill far from hills at {place}", () => {
    for turn in 0..10_000 { world.fill(far, Chunk.new(9, u8(100 + turn % 2)), same) }
    world.node_count()
  })
}

fn set_far_from_a_long_text() {
  var grid = sixteen_squares<Text>(20, at => "square {at}")
  grid.set([0, 0], "x".repeat(1_000_000), same)
  time("set far from a long text", () => {
    for turn in 0..10_000 { grid.set([1_048_573, 1_048_573], "turn {turn % 2}", same) }
    grid.node_count()
  })
}

data TooLong {}

type Shared = Frozen<List<u8>>

// A save that has one value in each cell whose coordinates are multiples of 8, and another in the
// rest. The two have `size` bytes, and differ only in the last.
fn dotted_save(size: Int) -> List<u8> {
  var grid = Quadtree<u8>.new(11, 0)
  for y in 0..2048 by 8 {
    for x in 0..2048 by 8 { grid.set([x, y], 1, same) }
  }

  // Encoding each block in full would take too long, so the values are swapped in afterward. They
  // follow the mark, the dimensions, the depth and their count.
  short = grid.save(value => [value])
  var save = copy short[..7]
  for last in [u8(1), 0] {
    cursor.put_length_prefixed(edit save, concat([List.filled(size - 1, u8(7)), [last]]))
  }

  save.extend(short[11..short.size - 4])
  save.put_le32(crc.crc32(0, save))
  save
}

fn decode_short(bytes: [u8]) -> Shared {
  if bytes.size > 1000 { fail TooLong {} }
  Frozen.of(copy bytes)
}

fn same_last_byte(a: Shared, b: Shared) -> Bool { a.last() == b.last() }

fn read_a_strangers_saves() {
  (short, long) = (dotted_save(1000), dotted_save(480_000))
  Console.print("the saves' sizes: {short.size} and {long.size}")
  time("load and save values of 1,000 bytes", () => {
    Int(Quadtree<Shared>.load(short, decode_short, same).save(value => value.value) == short)
  })

  time("refuse values of 480,000 bytes", () => {
    _ = Quadtree<Shared>.load(long, decode_short, same) catch TooLong {} { return 1 }
    0
  })

  time("share them, with a test that reads one byte", () => {
    Quadtree<Shared>.load(long, bytes => Frozen.of(copy bytes), same_last_byte).node_count()
  })
}

fn main() {
  large = hills<u8>(9, 0, 1)
  Console.print("the hills: {large.node_count()}")
  edit_far_from(large, [0, 0])
  edit_far_from(large, [1536, 1536])
  set_far_from_a_long_text()
  read_a_strangers_saves()
}

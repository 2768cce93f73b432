// Saves, loads and patches a world of a million nodes, and a field of a million different values.

import codec
import random
import local/regiontree { Octree, Quadtree, Region }
import ./common { hill_height, hills, same, side, time }

data WrongSize {}

fn encode_byte(value: u8) -> List<u8> { [value] }

fn decode_byte(bytes: [u8]) -> u8 {
  [value] = bytes else fail WrongSize {}
  value
}

fn encode_word(value: u32) -> List<u8> { copy value.le_bytes()[..] }
fn decode_word(bytes: [u8]) -> u32 { bytes.le32(0) else fail WrongSize {} }

fn keep_a_world() {
  world = hills<u8>(9, 0, 1)
  var later = copy world, rng = random.new(1)
  for _ in 0..1000 {
    (x, y) = (rng.below(side), rng.below(side))
    later.set([x, y, hill_height(x, y)], 2, same)
  }

  var save = List<u8>(), patch = List<u8>(), loaded = Octree<u8>.new(0, 0)
  time("save the world", () => {
    save = world.save(encode_byte)
    save.size
  })

  time("load the world", () => {
    loaded = Octree<u8>.load(save, decode_byte, same)
    loaded.node_count()
  })

  Console.print("it's the same world: {loaded == world}")
  time("diff a thousand edits", () => {
    patch = world.diff(later, encode_byte)
    patch.size
  })

  time("apply them", () => {
    loaded.apply(patch, encode_byte, decode_byte, same)
    loaded.node_count()
  })

  Console.print("it's the later world: {loaded == later}")
}

fn keep_a_field() {
  var field = Quadtree<u32>.new(10, 0)
  for y in 0..1024 {
    for x in 0..1024 { field.set([x, y], u32(x + 1024 * y), same) }
  }

  var save = List<u8>(), loaded = Quadtree<u32>.new(0, 0)
  time("save the field", () => {
    save = field.save(encode_word)
    save.size
  })

  time("load the field", () => {
    loaded = Quadtree<u32>.load(save, decode_word, same)
    loaded.node_count()
  })

  Console.print("its checksum: {codec.hex(save.last_items(4))}")
  Console.print("it's the same field: {loaded == field}")
  time("patch an empty field into it", () => {
    var empty = Quadtree<u32>.new(10, 0)
    empty.apply(empty.diff(field, encode_word), encode_word, decode_word, same)
    Int(empty == field)
  })
}

fn main() {
  keep_a_world()
  keep_a_field()
}

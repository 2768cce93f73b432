// Encoders and a decoder, and some grids whose bytes are known.

import codec
import ../regiontree { Octree, Quadtree, max_depth }
import ../samples { same, sevens_but }

pub fn hex(text: Str) -> List<u8> { codec.from_hex(text.replace(" ", "")) else panic("it's hex") }
pub fn to_byte(value: Int) -> List<u8> { [u8(value)] }
pub fn last_digit(value: Int) -> List<u8> { [u8(value % 10)] }
pub fn text_bytes(text: Text) -> List<u8> { copy text.bytes }

pub data Unreadable { value: List<u8> }

pub fn from_byte(bytes: [u8]) -> Int {
  [byte] = bytes else fail Unreadable { value: bytes }
  Int(byte)
}

// Gives `width` values in a row the same bytes. Those of a large value need a two-byte length.
pub fn coarse_bytes(value: Int, width: Int) -> List<u8> { List.filled(value / width * 20, u8(1)) }

pub fn load_flat(bytes: [u8]) -> Quadtree<Int> { Quadtree<Int>.load(bytes, from_byte, same) }
pub fn grid_a() -> Quadtree<Int> { sevens_but([([1, 0], 9)]) }
pub fn grid_b() -> Quadtree<Int> { sevens_but([([0, 3], 5)]) }

pub fn far_corner() -> Octree<Int> {
  var grid = Octree<Int>.new(max_depth, 0)
  grid.set([grid.side() - 1; 3], 5, same)
  grid
}

pub const save_a = hex("52 54 53 31 02 02 02 01 07 01 09 00 00 02 03 02 02 02 02 02 df 16 58 23")

pub const a_to_b = hex("52 54 50 32 02 02 7a ac 5f 68 9d 04 1a 73")
  + hex("02 01 07 01 05 00 02 01 00 01 01 03 01 01 a7 3a d3 08")

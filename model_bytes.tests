// The model that saves and patches are tested against. It follows the words of the form in
// README.md, cell by cell, and calls nothing in the package.

import crc
import sha256
import ./model_array { Array, cube_points }

// Writes a number in as few bytes as it takes, or pads it to `size`.
pub fn number(value: Int, size: Int = 1) -> List<u8> {
  if value < 128 and size <= 1 { return [u8(value)] }
  var bytes: List<u8> = [u8(128 + value % 128)]
  bytes.append(number(value / 128, size - 1))
  bytes
}

// Ends some bytes with their checksum.
pub fn sealed(body: [u8]) -> List<u8> { concat([body, crc.crc32(0, body).le_bytes()]) }

type Lists { values: List<List<u8>> = [], nodes: List<u8> = [] }

fn Lists.add_node<n>(
  edit self,
  earlier: Array<n>?,
  array: Array<n>,
  corner: [Int; n],
  side: Int,
  encode: fn(Int) -> List<u8>,
) {
  cells = cube_points(corner, side)
  if earlier is some(was) and cells.all(cell => encode(was.get(cell)) == encode(array.get(cell))) {
    @nodes.append(number(1))
    return
  }

  first = encode(array.get(corner))
  if cells.all(cell => encode(array.get(cell)) == first) {
    if not @values.has(first) { @values.push(first) }
    @nodes.append(number(2 + (@values.find(first) else panic("it's listed"))))
    return
  }

  @nodes.append(number(0))
  for half in cube_points([0; n], 2) {
    var start = corner
    for axis in 0..n { start[axis] += half[axis] * side / 2 }
    @add_node(earlier, array, start, side / 2, encode)
  }
}

fn Lists.bytes(self) -> List<u8> {
  number(@values.size) + @values.flat_map(value => number(value.size) + value) + @nodes
}

pub fn save_of<n>(array: Array<n>, encode: fn(Int) -> List<u8>) -> List<u8> {
  var lists = Lists {}
  lists.add_node<n>(none, array, [0; n], array.side, encode)
  sealed(concat(["RTS1", [u8(n), u8(array.side.trailing_zeros())], lists.bytes()]))
}

pub fn patch_of<n>(earlier: Array<n>, later: Array<n>, encode: fn(Int) -> List<u8>) -> List<u8> {
  var lists = Lists {}
  lists.add_node<n>(earlier, later, [0; n], later.side, encode)
  save = save_of(earlier, encode)
  sealed(concat(["RTP2", save[4..6], sha256.sha256(save)[..8], lists.bytes()]))
}

// The bytes of a save, in the form that README.md gives.

import crc
import cursor
import leb128
import ./outline { Outline, Part }

const save_mark = "RTS1"

// A node's number is this for a split, or else its value's position plus `first_value`.
const split_number = 0
const first_value = 2

internal fn write<n>(outline: Outline<n>) -> List<u8> {
  var out = List<u8>()
  out.extend(save_mark)
  out.push(u8(n))
  out.push(u8(outline.depth))
  leb128.put(edit out, u64(outline.values.size))
  for value in outline.values { cursor.put_length_prefixed(edit out, value) }
  write_part(edit out, outline.top)
  out.put_le32(crc.crc32(0, out))
  out
}

fn write_part<n>(edit out: List<u8>, part: Part<n>) {
  match part {
    :listed(at) => leb128.put(edit out, u64(first_value + at))
    :split(children) => {
      leb128.put(edit out, split_number)
      for child in children { write_part(edit out, child) }
    }
  }
}

// The bytes of a save or a patch, in the form that README.md gives.

import crc
import cursor { Cursor }
import leb128
import ./geometry { Depth }
import ./outline { Outline, Part, join }

// The bytes don't have the form of a save, or of a patch, whichever was wanted.
pub data Damaged {}

pub Damaged is Shown {
  fn text(self) -> Text { "the bytes are damaged" }
}

// The bytes are for a grid that has `found` dimensions.
pub data WrongDimensions { expected: Int, found: Int }

pub WrongDimensions is Shown {
  fn text(self) -> Text {
    "the bytes are for a grid of {@found} dimensions, and not {@expected}"
  }
}

internal table Kind | mark: Str {
  save              | "RTS1"
  patch             | "RTP1"
}

// The numbers that stand for nodes. A listed value's is its position plus `first_value`.
const split_number = 0
const kept_number = 1
const first_value = 2

internal fn write<n>(outline: Outline<n>) -> List<u8> {
  var out = write_body(outline)
  out.put_le32(crc.crc32(0, out))
  out
}

// The checksum that an outline's bytes end with.
internal fn checksum_of<n>(outline: Outline<n>) -> u32 { crc.crc32(0, write_body(outline)) }

fn write_body<n>(outline: Outline<n>) -> List<u8> {
  var out = List<u8>()
  out.extend(if outline.base is none { Kind.save.mark } else { Kind.patch.mark })
  out.push(u8(n))
  out.push(u8(outline.depth))
  if outline.base is some(base) { out.put_le32(base) }
  leb128.put(edit out, u64(outline.values.size))
  for value in outline.values { cursor.put_length_prefixed(edit out, value) }
  write_part(edit out, outline.top)
  out
}

fn write_part<n>(edit out: List<u8>, part: Part<n>) {
  match part {
    :kept => leb128.put(edit out, kept_number)
    :listed(at) => leb128.put(edit out, u64(first_value + at))
    :split(children) => {
      leb128.put(edit out, split_number)
      for child in children { write_part(edit out, child) }
    }
  }
}

internal fn read<n>(bytes: [u8], kind: Kind) -> Outline<n> fails Damaged | WrongDimensions {
  claim if succeeds {
    result.is_sound() and (result.base is none) == (kind == :save)
  }

  checksum = bytes.le32(bytes.size - 4) else fail Damaged {}
  body = bytes[..bytes.size - 4]
  rest = body.strip_prefix(kind.mark) else fail Damaged {}
  if checksum != crc.crc32(0, body) { fail Damaged {} }

  var input = cursor.new(rest)
  outline = read_outline<n>(edit input, kind) catch cursor.Error(_) { fail Damaged {} }
  if not input.is_at_end() { fail Damaged {} }
  outline
}

fn read_outline<n>(edit input: Cursor, kind: Kind) -> Outline<n>
    fails Damaged | WrongDimensions | cursor.Error {
  claim if succeeds {
    result.is_sound() and (result.base is none) == (kind == :save)
  }

  dimensions = Int(input.u8())
  if dimensions != n { fail WrongDimensions { expected: n, found: dimensions } }
  depth = Depth.of(input.u8()) else fail Damaged {}
  base: u32? = if kind == :patch { input.le32() } else { none }
  values = read_values(edit input)
  top = read_part<n>(edit input, kind, depth, values.size)
  Outline { depth, base, values, top }
}

fn read_values(edit input: Cursor) -> List<List<u8>> fails cursor.Error {
  // The count may be a lie, so no room is reserved for it. Each value takes at least a byte.
  count = input.varint_size()
  var values = List<List<u8>>()
  for _ in 0..count { values.push(copy input.length_prefixed()) }
  values
}

// Reads the subtree of a node whose side is 2^depth, and drops its needless splits.
fn read_part<n>(edit input: Cursor, kind: Kind, depth: Depth, value_count: Size) -> Part<n>
    fails Damaged | cursor.Error {
  decreases depth

  claim if succeeds {
    result.fits(depth) and result.is_tidy(value_count, kind == :patch)
  }

  number = input.varint_size()
  if first_value <= number < first_value + value_count { return :listed(number - first_value) }
  if number == kept_number and kind == :patch { return :kept }
  if number != split_number or depth == 0 { fail Damaged {} }

  var children = List<Part<n>>()
  children.reserve_exact(1 << n)
  for index in 0..1 << n {
    invariant children.size == index
    invariant every child in children {
      child.fits(depth - 1) and child.is_tidy(value_count, kind == :patch)
    }

    // allow(deep-input): each call goes down one of the 40 levels.
    children.push(read_part<n>(edit input, kind, depth - 1, value_count))
  }

  join(children)
}

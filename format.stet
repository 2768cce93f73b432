// The bytes of a save or a patch, in the form that README.md gives.

import crc
import cursor { Cursor }
import leb128
import sha256
import ./geometry { Depth }
import ./outline { Fingerprint, Outline, Part, fingerprint_size, join }

// The bytes don't have the form of a save, or of a patch, whichever was wanted.
pub data Damaged {}

pub Damaged is Shown {
  fn text(self) -> Text { "the bytes are damaged" }
}

// The bytes are for a grid that has `found` dimensions.
pub data WrongDimensions { expected: Int, found: Int }

pub WrongDimensions is Shown {
  fn text(self) -> Text {
    "the bytes are for a grid of {@found} dimensions, and not {@expected}"
  }
}

internal table Kind | mark: Str {
  save              | "RTS1"
  patch             | "RTP2"
}

// The numbers that stand for nodes. A listed value's is its position plus `first_value`.
const split_number = 0
const kept_number = 1
const first_value = 2

internal fn write<n>(outline: Outline<n>) -> List<u8> {
  claim result == bytes_of(outline)

  var out = write_body(outline)
  out.put_le32(crc.crc32(0, out))
  out
}

// A save's checksum wouldn't do for this. A CRC-32 can't see a change in a value that ends in its
// own CRC-32, as one does if it's the save of another grid.
internal fn fingerprint_of<n>(save: Outline<n>) -> Fingerprint {
  claim result == sha256.sha256_of(bytes_of(save))[..8]

  copy sha256.sha256(write(save))[..fingerprint_size]
}

fn write_body<n>(outline: Outline<n>) -> List<u8> {
  claim result == body_of(outline)

  var out = List<u8>()
  out.extend(if outline.fingerprint is none { Kind.save.mark } else { Kind.patch.mark })
  out.push(u8(n))
  out.push(u8(outline.depth))
  if outline.fingerprint is some(fingerprint) { out.extend(fingerprint) }
  write_values(edit out, outline.values)
  write_part(edit out, outline.top)
  out
}

fn write_values(edit out: List<u8>, values: [List<u8>]) {
  claim out == old out + values_bytes(values)

  leb128.put(edit out, u64(values.size))
  for at, value in values {
    invariant out == old out + leb128.encoding(values.size) + values[..at].flat_map(value_bytes)

    cursor.put_length_prefixed(edit out, value)
  }
}

fn write_part<n>(edit out: List<u8>, part: Part<n>) {
  claim out == old out + part_bytes(part)

  match part {
    :kept => leb128.put(edit out, kept_number)
    :listed(at) => leb128.put(edit out, u64(first_value + at))
    :split(children) => {
      leb128.put(edit out, split_number)
      for child in children { write_part(edit out, child) }
    }
  }
}

internal fn read<n>(bytes: [u8], kind: Kind) -> Outline<n> fails Damaged | WrongDimensions {
  claim if succeeds {
    result.is_sound() and (result.fingerprint is none) == (kind == :save)
  }

  claim every written: Outline<n> {
    if is_form_of(bytes, kind, written) { succeeds and identical(result, written) }
  }

  checksum = bytes.le32(bytes.size - 4) else fail Damaged {}
  body = bytes[..bytes.size - 4]
  rest = body.strip_prefix(kind.mark) else fail Damaged {}
  if checksum != crc.crc32(0, body) { fail Damaged {} }

  var input = cursor.new(rest)
  outline = read_outline<n>(edit input, kind) catch cursor.Error(_) { fail Damaged {} }
  if not input.is_at_end() { fail Damaged {} }
  outline
}

fn read_outline<n>(edit input: Cursor, kind: Kind) -> Outline<n>
    fails Damaged | WrongDimensions | cursor.Error {
  claim if succeeds {
    result.is_sound() and (result.fingerprint is none) == (kind == :save)
  }

  claim every written: Outline<n> {
    if written.is_sound() and kind_of(written) == kind and old input.rest == fields_of(written) {
      succeeds and identical(result, written) and input.rest.size == 0
    }
  }

  dimensions = Int(input.u8())
  if dimensions != n { fail WrongDimensions { expected: n, found: dimensions } }
  depth = Depth.of(input.u8()) else fail Damaged {}
  fingerprint: Fingerprint? = if kind == :patch { copy input.bytes(fingerprint_size) } else { none }
  values = read_values(edit input)
  top = read_part<n>(edit input, kind, depth, values.size)
  Outline { depth, fingerprint, values, top }
}

fn read_values(edit input: Cursor) -> List<List<u8>> fails cursor.Error {
  claim every written: List<List<u8>> {
    if (old input.rest).starts_with(values_bytes(written)) {
      succeeds and result == written and old input.rest == values_bytes(written) + input.rest
    }
  }

  // The count may be a lie, so no room is reserved for it. Each value takes at least a byte.
  count = input.varint_size()
  var values = List<List<u8>>()
  for at in 0..count {
    invariant every written: List<List<u8>> {
      if (old input.rest).starts_with(values_bytes(written)) {
        count == written.size
          and values == written[..at]
          and old input.rest
            == leb128.encoding(count) + written[..at].flat_map(value_bytes) + input.rest
      }
    }

    values.push(copy input.length_prefixed())
  }

  values
}

// Reads the subtree of a node whose side is 2^depth, and drops its needless splits.
fn read_part<n>(edit input: Cursor, kind: Kind, depth: Depth, value_count: Size) -> Part<n>
    fails Damaged | cursor.Error {
  proved require value_count <= 1 << 48
  decreases depth

  claim if succeeds {
    result.fits(depth) and result.is_tidy(value_count, kind == :patch)
  }

  claim every written: Part<n> {
    if written.fits(depth)
        and written.is_tidy(value_count, kind == :patch)
        and (old input.rest).starts_with(part_bytes(written)) {
      succeeds and identical(result, written) and old input.rest == part_bytes(written) + input.rest
    }
  }

  number = input.varint_size()
  if first_value <= number < first_value + value_count { return :listed(number - first_value) }
  if number == kept_number and kind == :patch { return :kept }
  if number != split_number or depth == 0 { fail Damaged {} }

  var children = List<Part<n>>()
  children.reserve_exact(1 << n)
  for index in 0..1 << n {
    invariant every child in children {
      child.fits(depth - 1) and child.is_tidy(value_count, kind == :patch)
    }

    invariant every written: Part<n> {
      if written.fits(depth)
          and written.is_tidy(value_count, kind == :patch)
          and (old input.rest).starts_with(part_bytes(written)) {
        written is :split(all)
          and identical(children, all[..index])
          and old input.rest
            == leb128.encoding(split_number)
              + all[..index].flat_map(each => part_bytes(each))
              + input.rest
      }
    }

    // allow(deep-input): each call goes down one of the 40 levels.
    children.push(read_part<n>(edit input, kind, depth - 1, value_count))
  }

  join(children)
}

// The claims are written in terms of these definitions.

// The bytes are the save or the patch that `write` makes of a sound outline.
internal spec fn is_form_of<n>(bytes: [u8], kind: Kind, outline: Outline<n>) -> Bool {
  outline.is_sound() and kind_of(outline) == kind and bytes == bytes_of(outline)
}

spec fn kind_of<n>(outline: Outline<n>) -> Kind {
  if outline.fingerprint is none { :save } else { :patch }
}

spec fn bytes_of<n>(outline: Outline<n>) -> List<u8> {
  body_of(outline) + checksum_bytes(crc.crc32_of(0, body_of(outline)))
}

spec fn body_of<n>(outline: Outline<n>) -> List<u8> {
  kind_of(outline).mark.bytes + fields_of(outline)
}

spec fn fields_of<n>(outline: Outline<n>) -> List<u8> {
  fingerprint: List<u8> = if outline.fingerprint is some(bytes) { bytes } else { [] }
  [u8(n), u8(outline.depth)] + fingerprint + values_bytes(outline.values) + part_bytes(outline.top)
}

spec fn checksum_bytes(checksum: u32) -> List<u8> {
  [u8.wrap(checksum), u8.wrap(checksum >> 8), u8.wrap(checksum >> 16), u8.wrap(checksum >> 24)]
}

spec fn values_bytes(values: [List<u8>]) -> List<u8> {
  leb128.encoding(values.size) + values.flat_map(value_bytes)
}

spec fn value_bytes(value: List<u8>) -> List<u8> { leb128.encoding(value.size) + value }

spec fn part_bytes<n>(part: Part<n>) -> List<u8> {
  :split(children) = part else return leb128.encoding(number_of(part))
  leb128.encoding(split_number) + children.flat_map(each => part_bytes(each))
}

spec fn number_of<n>(part: Part<n>) -> Int {
  match part {
    :split(_) => split_number
    :kept => kept_number
    :listed(at) => first_value + at
  }
}

// A page's slots, and where they lie in space. A page stands for several levels of the tree, which
// divide its cube into 64: 8 by 8 in a quadtree, and 4 by 4 by 4 in an octree.
//
// A set of slots is a mask, with a bit for each. Slots are numbered in Z order, so the slots of any
// node within a page are a run of bits.

part proofs/masks, proofs/slots, proofs/offsets, proofs/nodes, proofs/runs, proofs/corners

import ./geometry { Depth, Point }

internal type Slot = Int where 0 <= it < 64

internal const all_slots = u64.max_value()

internal fn only(slot: Slot) -> u64 { u64(1) << slot }
internal fn slots_below(slot: Slot) -> u64 { only(slot) - 1 }
internal fn has_slot(slots: u64, slot: Slot) -> Bool { (slots >> slot) & 1 != 0 }

// Goes through the slots of a mask, lowest first.
internal inline fn slots_in(mask: u64) -> Slots { Slots { rest: mask, mask: proof_only(mask) } }

internal type Slots { internal readonly rest: u64, mask: ProofOnly<u64> }
  claim every slot in 0..64 {
    has_slot(@rest, slot) == (has_slot(@mask, slot) and slot >= @rest.trailing_zeros())
  }

// The slot that comes next, or 64 at the end.
internal spec fn Slots.at(self) -> Int { @rest.trailing_zeros() }

pub Slots is Iterator {
  inline fn next(edit self) -> Slot? {
    claim @mask == old @mask and @rest == old @rest & (old @rest -% 1)
    claim if result is some(slot) {
      slot == (old self).at()
        and slot < @at()
        and has_slot(@mask, slot)
        and every other in slot + 1..@at() { not has_slot(@mask, other) }
    } else {
      @at() == 64 and (old self).at() == 64
    }

    if @rest == 0 { return none }
    slot = @rest.trailing_zeros()
    @rest &= @rest - 1
    slot
  }
}

// How many levels of the tree a page stands for.
internal inline fn page_levels<n>() -> Int { 6 / n }

// How many slots a page has along each axis.
internal inline fn page_side<n>() -> Int { 1 << page_levels<n>() }

// The depth of the slots of a grid's top page. Pages are counted up from the cells, so the grid may
// not fill that page.
internal inline fn top_slot_depth<n>(depth: Depth) -> Depth {
  max(depth - 1, 0) / page_levels<n>() * page_levels<n>()
}

// The slots of a grid's top page that are in the grid.
internal inline fn top_slots<n>(depth: Depth) -> u64 {
  first_node<n>(depth - top_slot_depth<n>(depth))
}

// The first 2^(n * levels) slots, which are the page's first node of that many levels.
inline fn first_node<n>(levels: Int) -> u64 { all_slots >> (64 - (1 << (n * levels))) }

// The first slot of each node of that many levels.
inline fn node_starts<n>(levels: Int) -> u64 { all_slots / first_node<n>(levels) }

// A slot's place along an axis.
fn coordinate_of(slot: Slot, axis: Int, dimensions: Int) -> Int {
  var coordinate = 0
  for bit in 0..6 / dimensions {
    coordinate |= ((slot >> (bit * dimensions + axis)) & 1) << bit
  }

  coordinate
}

type SlotByte = u8 where it < 64

// Gives the slot for each position in row order.
fn z_order(dimensions: Int) -> [SlotByte; 64] {
  var order = [SlotByte(0); 64]
  for slot in 0..64 {
    var position = 0
    for axis in 0..dimensions {
      position |= coordinate_of(slot, axis, dimensions) << (axis * (6 / dimensions))
    }

    order[position] = SlotByte(slot)
  }

  order
}

// For each axis and coordinate, gives the slots that come before it.
fn layers(dimensions: Int) -> [[u64; 65]; 3] {
  var before = [[u64(0); 65]; 3]
  for axis in 0..dimensions {
    for slot in 0..64 {
      for later in coordinate_of(slot, axis, dimensions) + 1..=64 {
        before[axis][later] |= only(slot)
      }
    }
  }

  before
}

// Spreads out the bits of each number, so that those of the other axes fit between them.
fn spreadings(dimensions: Int) -> [u32; 1024] {
  var spread = [u32(0); 1024]
  for number in 0..1024 {
    for bit in 0..10 {
      spread[number] |= u32((number >> bit) & 1) << (bit * dimensions)
    }
  }

  spread
}

// Gives each slot's place along each axis.
fn places(dimensions: Int) -> [[SlotByte; 64]; 3] {
  var coordinates = [[SlotByte(0); 64]; 3]
  for axis in 0..dimensions {
    for slot in 0..64 {
      coordinates[axis][slot] = SlotByte(coordinate_of(slot, axis, dimensions))
    }
  }

  coordinates
}

type Levels = u8 where it <= 6

// Gives the levels in a node, by the number of slots that it has after its first.
fn node_levels(dimensions: Int) -> [Levels; 65] {
  var levels = [Levels(0); 65]
  for level in 0..=6 / dimensions { levels[(1 << (level * dimensions)) - 1] = Levels(level) }
  levels
}

// For each axis and length, gives a line of that many slots from slot 0.
fn lines(dimensions: Int) -> [[u64; 65]; 3] {
  var found = layers(dimensions)
  for axis in 0..dimensions {
    for other in 0..dimensions {
      if other == axis { continue }
      first_layer = layers(dimensions)[other][1]
      for edit slots in found[axis] { slots &= first_layer }
    }
  }

  found
}

const slot_lines = [lines(1), lines(2), lines(3)]
const slot_places = [places(1), places(2), places(3)]
const levels_by_length = [node_levels(1), node_levels(2), node_levels(3)]
const spread_numbers = [spreadings(1), spreadings(2), spreadings(3)]
const z_orders = [z_order(1), z_order(2), z_order(3)]
const slots_before = [layers(1), layers(2), layers(3)]

// The slot that has a cell, in the page around it whose slots have this depth.
internal inline fn slot_at<n>(point: Point<n>, depth: Depth) -> Slot {
  claim result == slot_of(point, depth)

  var position = 0
  for axis in 0..n {
    position |= ((point[axis] >> depth) & (page_side<n>() - 1)) << (axis * page_levels<n>())
  }

  proof z_order_finds_slot(point, depth, position)
  Int(z_orders[n - 1][position])
}

// A cell's slots in the lowest five pages around it, with six bits for each.
internal type Address<n> { slots: u64, internal readonly cell: ProofOnly<Point<n>> }
  claim every height in 0..5 {
    Int((@slots >> (6 * height)) & 63) == slot_of(@cell, height * page_levels<n>())
  }

internal inline fn address_of<n>(point: Point<n>) -> Address<n> {
  claim result.cell == point

  var address = u64(0)
  for axis in 0..n {
    for part in 0..(n + 2) / n {
      address |= u64(spread_numbers[n - 1][(point[axis] >> (10 * part)) & 1023])
        <<% (10 * n * part + axis)
    }
  }

  prove every bit in 0..30 {
    has_slot(address, bit) == ((point[bit % n] >> (bit / n)) & 1 == 1)
  } by {
    spreading_moves_bits<n>()
    cases bit
  }

  proof interleaving_gives_slots(point, address)
  Address { slots: address, cell: proof_only(point) }
}

// The cell's slot in the page that's `height` above the bricks.
internal inline fn Address.slot(self, height: Int) -> Slot {
  proved require 0 <= height < 5

  claim result == slot_of(@cell, height * page_levels<n>())

  Int((@slots >> (6 * height)) & 63)
}

internal inline fn place_of<n>(slot: Slot, axis: Int) -> Int {
  proved require 0 <= axis < n

  claim result == place_in<n>(slot, axis)

  proof place_table_is_right<n>(slot, axis)
  Int(slot_places[n - 1][axis][slot])
}

// The first cell of a slot, given the first cell of its page.
internal inline fn corner_of<n>(page_corner: Point<n>, depth: Depth, slot: Slot) -> Point<n> {
  claim every axis in 0..n {
    result[axis] == page_corner[axis] | (place_in<n>(slot, axis) << depth)
  }

  var corner = page_corner
  for axis in 0..n { corner[axis] |= place_of<n>(slot, axis) << depth }
  corner
}

// The slots whose coordinate on an axis is from `low` up to, but not including, `high`.
internal inline fn slots_between<n>(axis: Int, low: Int, high: Int) -> u64 {
  proved require 0 <= axis < n, 0 <= low <= page_side<n>(), 0 <= high <= page_side<n>()

  claim every slot in 0..64 {
    has_slot(result, slot) == (low <= place_in<n>(slot, axis) < high)
  }

  proof layer_table_is_right<n>(axis, low)
  proof layer_table_is_right<n>(axis, high)
  slots_before[n - 1][axis][high] & ~slots_before[n - 1][axis][low]
}

// The same, but of just the slots that are in line with `start`, whose coordinate on the axis is 0.
internal inline fn line_between<n>(start: Slot, axis: Int, low: Int, high: Int) -> u64 {
  proved require 0 <= axis < n, 0 <= low <= high <= page_side<n>(), place_in<n>(start, axis) == 0

  claim every slot in 0..64 {
    has_slot(result, slot)
      == (is_in_line<n>(slot, start, axis) and low <= place_in<n>(slot, axis) < high)
  }

  proof line_table_is_right<n>(start, axis, low)
  proof line_table_is_right<n>(start, axis, high)
  prove (slot_lines[n - 1][axis][high] ^ slot_lines[n - 1][axis][low]) <<% start
      == (slot_lines[n - 1][axis][high] <<% start) ^ (slot_lines[n - 1][axis][low] <<% start) by {
    shifting_keeps_differences(slot_lines[n - 1][axis][high], slot_lines[n - 1][axis][low], start)
  }

  (slot_lines[n - 1][axis][high] ^ slot_lines[n - 1][axis][low]) <<% start
}

// How many levels of the page the block at a slot has. `breaks` has the slots that differ from the
// one before, and `split` has those that are split.
internal inline fn block_levels<n>(breaks: u64, split: u64, slot: Slot) -> Int {
  claim result == clean_levels<n>(breaks, split, slot)

  proof masks_find_clean_nodes<n>(breaks, split, slot)
  var levels = 0
  for level in 1..page_levels<n>() {
    inside = (breaks & ~node_starts<n>(level)) | split
    levels += Int((inside >> (slot & -(1 << (n * level)))) & first_node<n>(level) == 0)
  }

  levels
}

// Given the slots that differ from the one before and the slots that are split, returns those where
// a block or a split slot begins.
internal inline fn block_starts<n>(breaks: u64, split: u64) -> u64 {
  claim every slot in 0..64 { has_slot(result, slot) == is_start<n>(breaks, split, slot) }

  var starts = u64(0)
  for level in 1..page_levels<n>() + 1 {
    invariant every slot in 0..64 {
      has_slot(starts, slot)
        == any lower in 1..level { starts_child<n>(breaks, split, slot, lower) }
    }

    starts |= child_starts<n>(breaks, split, level)
  }

  starts | 1
}

// The first slot of each child of those nodes of some level that aren't clean.
inline fn child_starts<n>(breaks: u64, split: u64, level: Int) -> u64 {
  proved require 1 <= level <= page_levels<n>()

  claim every slot in 0..64 {
    has_slot(result, slot) == starts_child<n>(breaks, split, slot, level)
  }

  // The first slot of each node of this level, and of each of that node's children.
  firsts = node_starts<n>(level)
  children = node_starts<n>(level - 1) & first_node<n>(level)

  // Adding carries into a node's last slot if any of its other slots is marked.
  last = (1 << (n * level)) - 1
  lasts = firsts << last
  inside = (breaks & ~firsts) | split
  divided = ((((inside & ~lasts) + ~lasts) | inside) & lasts) >> last
  proof carries_find_children<n>(breaks, split, level)
  divided * children
}

// How many levels of the page the run that begins at a slot has, given where all the runs begin.
internal inline fn run_levels<n>(starts: u64, slot: Slot) -> Int {
  claim 0 <= result <= page_levels<n>()

  Int(levels_by_length[n - 1][(((starts >> 1) | only(63)) >> slot).trailing_zeros()])
}

// Keeps the starts of just those runs that have a slot in `wanted`.
internal inline fn runs_touching<n>(starts: u64, wanted: u64) -> u64 {
  claim every slot in 0..64 {
    has_slot(result, slot) == (has_slot(starts, slot) and run_touches<n>(starts, slot, wanted))
  }

  prove every slot in 0..64 { run_touches<n>(starts, slot, all_slots) } by {
    runs_touch_all_slots<n>(starts, slot)
  }

  if wanted == all_slots { return starts }
  var kept = u64(0)
  for slot in slots_in(starts) {
    invariant every other in 0..64 {
      has_slot(kept, other)
        == (other < _rest.at()
          and has_slot(starts, other)
          and run_touches<n>(starts, other, wanted))
    }

    decreases 64 - _rest.at()

    proof unfold run_touches<n>(starts, slot, wanted)
    if (wanted >> slot) & first_node<n>(run_levels<n>(starts, slot)) != 0 { kept |= only(slot) }
  }

  kept
}

// The claims are written in terms of these definitions.

// A slot's place along an axis. The bits of its places take turns in its number.
internal spec fn place_in<n>(slot: Slot, axis: Int) -> Int {
  opaque

  require 0 <= axis < n

  claim 0 <= result < page_side<n>()

  var place = 0
  for bit in 0..page_levels<n>() { place += ((slot >> (bit * n + axis)) & 1) << bit }
  place
}

// The slot that has a cell, in the page around it whose slots have this depth.
internal spec fn slot_of<n>(point: Point<n>, depth: Depth) -> Slot {
  opaque

  slot_with<n>(places_at(point, depth))
}

// The place of that slot along one axis.
internal spec fn place_at<n>(coordinate: Int, depth: Depth) -> Int {
  opaque

  claim 0 <= result < page_side<n>()

  (coordinate >> depth) & (page_side<n>() - 1)
}

// Two slots have the same place on every axis but one.
internal spec fn is_in_line<n>(slot: Slot, start: Slot, axis: Int) -> Bool {
  every other in 0..n {
    other == axis or place_in<n>(slot, other) == place_in<n>(start, other)
  }
}

// How far a coordinate is from the lowest face of the cube of some depth around it.
internal spec fn offset_in(coordinate: Int, depth: Int) -> Int {
  opaque

  require 0 <= depth < 48

  claim 0 <= result < 1 << depth

  coordinate & ((1 << depth) - 1)
}

// How far a slot is from its page's lowest face.
internal spec fn face_of<n>(slot: Slot, axis: Int, depth: Depth) -> Int {
  opaque

  require 0 <= axis < n

  claim 0 <= result <= (1 << (depth + page_levels<n>())) - (1 << depth) by { cases depth }

  place_in<n>(slot, axis) << depth
}

// Two cells lie alike in the cubes of some depth that are around them.
internal spec fn lie_alike<n>(a: Point<n>, b: Point<n>, depth: Int) -> Bool {
  require 0 <= depth < 48

  every axis in 0..n { offset_in(a[axis], depth) == offset_in(b[axis], depth) }
}

// The cell that lies in one of a page's slots as `point` lies in its own.
internal spec fn moved_to<n>(point: Point<n>, slot: Slot, depth: Depth) -> Point<n> {
  opaque

  claim slot_of(result, depth) == slot and lie_alike(result, point, depth) by {
    offsets_find_slot(result, point, slot, depth)
  }

  var moved = point
  for axis in 0..n {
    moved[axis] = face_of<n>(slot, axis, depth) + offset_in(point[axis], depth)
  }

  moved
}

// A slot's first cell.
internal spec fn first_in<n>(slot: Slot, depth: Depth) -> Point<n> { moved_to([0; n], slot, depth) }

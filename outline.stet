// What a save or a patch holds: a list of encoded values, and a tree whose leaves name them. This
// goes between grids and outlines, and format.stet between those and bytes.

part proofs/outline

import ./geometry { Cube, Depth, Point }
import ./page { is_within }
import ./path { Path }
import ./root { Root, is_in_grid }
import ./slots

// The first bytes of a save's SHA-256.
internal const fingerprint_size = 8
internal type Fingerprint = List<u8> where it.size == fingerprint_size

// Only a patch has a `fingerprint`, which names the earlier grid's save.
internal data Outline<n> {
  depth: Depth,
  fingerprint: Fingerprint?,
  values: List<List<u8>>,
  top: Part<n>,
}

// A node of the tree. A leaf has its value's position in the list, unless a patch keeps its cells.
internal type Part<n> = kept | listed(Size) | split(Parts<n>)

// They're in the order of Cube.child.
internal type Parts<n> = List<Part<n>> where it.size == 1 << n

// Makes the parent of some children, which is a leaf if they're all the same leaf.
internal fn join<n>(take children: Parts<n>) -> Part<n> {
  claim every index in 0..1 << n { identical(result.child(index), (old children)[index]) }
  claim (result is :split(_)) == not are_one_leaf(old children)

  if children.all(child => child is :kept) { return :kept }
  :listed(first) = children[0] else return :split(children)
  if children.all(child => child is :listed(at) and at == first) { return :listed(first) }
  :split(children)
}

// Returns a leaf for an encoded value, and lists the value if this is its first use.
fn leaf_for<n>(edit values: Set<List<u8>>, bytes: [u8]) -> Part<n> {
  claim result is :listed(at) and at < values.size and values.key_at(at) == bytes
  claim has_grown(values, old values)
  claim every at in old values.size..values.size { values.key_at(at) == bytes }

  if values.position(bytes) is some(at) { return :listed(at) }
  values.add(bytes)
  :listed(values.size - 1)
}

// Values that encode alike are one value, so the outline may have fewer nodes than the grid.
internal fn outline_of<T: Owned, n>(
  tree: Root<T, n>,
  depth: Depth,
  encode: fn(T) -> List<u8>,
) -> Outline<n> {
  proved require tree.fits(depth)

  claim result.is_sound() and result.depth == depth and result.fingerprint is none
  claim every point: Point<n> {
    if is_in_grid(point, depth) { result.gives(point, encode(tree.cell(point))) }
  }

  claim result.lists_only(encode)

  var values = Set<List<u8>>()
  top = trace_cube(tree, depth, Cube<n>.root(depth), edit values, encode)
  Outline { depth, fingerprint: none, values: values.into_list(), top }
}

// Returns the part for one of a grid's nodes.
fn trace_cube<T: Owned, n>(
  tree: Root<T, n>,
  depth: Depth,
  cube: Cube<n>,
  edit values: Set<List<u8>>,
  encode: fn(T) -> List<u8>,
) -> Part<n> {
  proved require tree.fits(depth), is_within(cube.region(), depth), is_aligned(cube)
  decreases cube.depth

  claim result.fits(cube.depth)
    and result.is_tidy(values.size, false)
    and has_grown(values, old values)
  claim every point: Point<n> {
    if cube.has(point) {
      names(values, result.position(cube, point), encode(tree.cell(point)))
    }
  }

  claim every at in old values.size..values.size {
    any value: T { encode(value) == values.key_at(at) }
  }

  proof blocks_cover_cubes(tree, depth, cube)
  if block_depth(tree, depth, cube.corner) >= cube.depth {
    return leaf_for<n>(edit values, encode(tree.get(cube.corner)))
  }

  var children = List<Part<n>>()
  children.reserve_exact(1 << n)
  for index in 0..1 << n {
    invariant children.size == index and has_grown(values, old values)

    // The list only grows, so the children that are done go on naming the right values.
    invariant every child in children {
      child.fits(cube.depth - 1) and child.is_tidy(values.size, false)
    }

    invariant every point: Point<n> {
      done = cube.child_index(point)
      if cube.has(point) and done < index {
        names(values, children[done].position(cube.child(done), point), encode(tree.cell(point)))
      }
    }

    proof children_are_aligned(cube, index)
    spec (before, count) = (children, values.size)

    // allow(deep-input): each call halves the cube, so there are at most 40 levels.
    children.push(trace_cube(tree, depth, cube.child(index), edit values, encode))
    prove every child in before { child.is_tidy(values.size, false) } by {
      longer_lists_keep_parts_tidy(child, count, values.size, false)
    }
  }

  join(children)
}

// The depth of the block that has a cell of the grid.
fn block_depth<T: Owned, n>(tree: Root<T, n>, depth: Depth, cell: Point<n>) -> Depth {
  proved require tree.fits(depth), is_in_grid(cell, depth)

  claim result == tree.block_depth(depth, cell)

  var path = Path<T, n>.new(tree, depth)
  path.start_at(cell)
  path.find_block().0
}

// Returns the outline of a patch, given those of two saves that have the same depth.
internal fn patch_between<n>(
  earlier: Outline<n>,
  later: Outline<n>,
  fingerprint: Fingerprint,
) -> Outline<n> {
  proved require earlier.is_sound(), earlier.fingerprint is none, earlier.depth == later.depth
  proved require later.is_sound(), later.fingerprint is none

  claim result.is_sound() and result.depth == later.depth and result.fingerprint == fingerprint
  claim every point: Point<n> {
    if is_in_grid(point, later.depth) {
      at = later.position(point)
      0 <= at < later.values.size
        and if result.keeps(point) {
          earlier.gives(point, later.values[at])
        } else {
          result.gives(point, later.values[at])
        }
    }
  }

  claim every bytes in result.values { later.values.has(bytes) }

  var values = Set<List<u8>>()
  cube = Cube<n>.root(later.depth)
  top = compare(earlier.top, earlier.values, later.top, later.values, proof_only(cube), edit values)
  Outline { depth: later.depth, fingerprint, values: values.into_list(), top }
}

// Returns a patch's part for one node. It only goes down where the later tree is split.
fn compare<n>(
  earlier: Part<n>,
  earlier_values: [List<u8>],
  later: Part<n>,
  later_values: [List<u8>],
  cube: ProofOnly<Cube<n>>,
  edit values: Set<List<u8>>,
) -> Part<n> {
  proved require earlier.is_tidy(earlier_values.size, false)
  proved require later.is_tidy(later_values.size, false), later.fits(cube.depth)

  claim result.fits(cube.depth)
    and result.is_tidy(values.size, true)
    and has_grown(values, old values)
  claim every point: Point<n> {
    if cube.has(point) {
      is_change(
        values,
        result.position(cube, point),
        earlier_values.get(earlier.position(cube, point)),
        later_values.get(later.position(cube, point)),
      )
    }
  }

  claim every at in old values.size..values.size { later_values.has(values.key_at(at)) }

  match later {
    :kept => :kept
    :listed(at) => {
      // A split has two different values in it, so it can't agree with a leaf.
      if earlier is :listed(was) and earlier_values[was] == later_values[at] { return :kept }
      leaf_for<n>(edit values, later_values[at])
    }
    :split(later_children) => {
      var children = List<Part<n>>()
      children.reserve_exact(1 << n)
      for index, child in later_children {
        invariant children.size == index and has_grown(values, old values)
        invariant every made in children {
          made.fits(cube.depth - 1) and made.is_tidy(values.size, true)
        }

        invariant every point: Point<n> {
          done = cube.child_index(point)
          if cube.has(point) and done < index {
            is_change(
              values,
              children[done].position(cube.child(done), point),
              earlier_values.get(earlier.position(cube, point)),
              later_values.get(later.position(cube, point)),
            )
          }
        }

        spec (before, count) = (children, values.size)
        children.push(
          compare(
            earlier.child(index),
            earlier_values,
            child,
            later_values,
            proof_only(cube.child(index)),
            edit values,
          )
        )

        prove every made in before { made.is_tidy(values.size, true) } by {
          longer_lists_keep_parts_tidy(made, count, values.size, true)
        }
      }

      join(children)
    }
  }
}

// A leaf stands for each of its own children.
fn Part.child(self, index: Int) -> read Part<n> {
  require 0 <= index < 1 << n

  if self is :split(children) { children[index] } else { self }
}

// Returns a tree that has the outline's values, and those of `under` wherever the outline keeps
// them. `values` are the outline's, decoded.
internal fn Outline.laid_over<n, T: Owned + Copy>(
  self,
  under: Root<T, n>,
  values: [T],
  same: fn(T, T) -> Bool,
) -> Root<T, n> {
  proved require under.fits(@depth), @top.fits(@depth)

  claim result.fits(@depth) and result.is_collapsed(@depth, same)
  claim every point: Point<n> {
    if is_in_grid(point, @depth) {
      same(result.cell(point), values.get(@position(point)) else under.cell(point))
    }
  }

  // Each fill copies and compares the values around its box, which could be long. So the fills are
  // of positions in the list, and the values are put in afterward.
  var positions = Root<Int, n>.whole(unlisted)
  @top.paint(edit positions, @depth, Cube<n>.root(@depth), same_position)
  under.combine(positions, @depth, (held, at) => values.get(at) else held, same)
}

// The position of a cell that's kept.
const unlisted = -1

fn same_position(a: Int, b: Int) -> Bool { a == b }

// Gives the cells of a grid's cube the positions that a part has for them.
fn Part.paint(
  self,
  edit positions: Root<Int, n>,
  depth: Depth,
  cube: Cube<n>,
  same: fn(Int, Int) -> Bool,
) {
  proved require positions.fits(depth), positions.is_collapsed(depth, same)
  proved require is_within(cube.region(), depth), @fits(cube.depth)
  decreases cube.depth

  claim positions.fits(depth) and positions.is_collapsed(depth, same)
  claim every point: Point<n> {
    if is_in_grid(point, depth) {
      positions.cell(point)
        == if cube.has(point) and @position(cube, point) != unlisted {
          @position(cube, point)
        } else {
          (old positions).cell(point)
        }
    }
  }

  match self {
    :kept => {}
    :listed(at) if cube.depth == 0 => positions.set(depth, cube.corner, at, same)
    :listed(at) => positions.fill(depth, cube.region(), at, same)
    :split(children) => {
      for index, child in children {
        invariant every point: Point<n> {
          if is_in_grid(point, depth) {
            positions.cell(point)
              == if cube.has(point)
                  and cube.child_index(point) < index
                  and @position(cube, point) != unlisted {
                    @position(cube, point)
                  } else {
                    (old positions).cell(point)
                  }
          }
        }

        child.paint(edit positions, depth, cube.child(index), same)
      }
    }
  }
}

// The claims are written in terms of these definitions.

// The position of a cell's value in the list, or `unlisted`.
internal spec fn Outline.position(self, point: Point<n>) -> Int {
  @top.position(Cube<n>.root(@depth), point)
}

spec fn Part.position(self, cube: Cube<n>, point: Point<n>) -> Int {
  decreases cube.depth

  match self {
    :listed(at) => at
    :split(children) if cube.depth > 0 => {
      index = cube.child_index(point)
      children[index].position(cube.child(index), point)
    }
    else => unlisted
  }
}

// The tree has at most `depth` levels of splits, so it never splits a single cell.
internal spec fn Part.fits(self, depth: Int) -> Bool {
  :split(children) = self else return true
  depth > 0 and every child in children { child.fits(depth - 1) }
}

// Each leaf has a meaning, and no split is needless.
internal spec fn Part.is_tidy(self, value_count: Int, can_keep: Bool) -> Bool {
  claim if result { can_keep or value_count > 0 }

  match self {
    :kept => can_keep
    :listed(at) => at < value_count
    :split(children) => not are_one_leaf(children)
      and every child in children { child.is_tidy(value_count, can_keep) }
  }
}

internal spec fn Outline.is_sound(self) -> Bool {
  @top.fits(@depth) and @top.is_tidy(@values.size, @fingerprint is not none)
}

spec fn are_one_leaf<n>(children: Parts<n>) -> Bool {
  children[0] is not :split(_) and every child in children { identical(child, children[0]) }
}

// The outline has these bytes as a cell's value.
internal spec fn Outline.gives(self, point: Point<n>, bytes: [u8]) -> Bool {
  0 <= @position(point) < @values.size and @values[@position(point)] == bytes
}

// Each listed value is one that `encode` can return.
internal spec fn Outline.lists_only<n, T: Owned>(self, encode: fn(T) -> List<u8>) -> Bool {
  every bytes in @values {
    any value: T { encode(value) == bytes }
  }
}

internal spec fn Outline.keeps(self, point: Point<n>) -> Bool { @position(point) == unlisted }

// A patch's position for a cell is right, given the bytes that the two grids have there.
spec fn is_change(values: Set<List<u8>>, at: Int, earlier: List<u8>?, later: List<u8>?) -> Bool {
  later is some(bytes) and if at == unlisted { earlier == bytes } else { names(values, at, bytes) }
}

spec fn names(values: Set<List<u8>>, at: Int, bytes: [u8]) -> Bool {
  0 <= at < values.size and values.key_at(at) == bytes
}

// The values that were listed still are, in the same positions.
spec fn has_grown(values: Set<List<u8>>, before: Set<List<u8>>) -> Bool {
  before.size <= values.size
    and every at in 0..before.size { values.key_at(at) == before.key_at(at) }
}

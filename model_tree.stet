// A model for the tests, which no grid runs: the plain tree, with a value for each node. Grids are
// stored as pages, which are compared with this.
//
// A node doesn't store where it is, so each walk carries the node's cube.

part proofs/model_fill, proofs/model_unique

import ./equality { is_equivalence, is_exact }
import ./geometry { Cube, Point, Region, is_upper }

internal type Node<T: Owned, n> = leaf(T) | split(Children<T, n>)

// They're in the order of Cube.child.
internal type Children<T: Owned, n> = List<Node<T, n>> where it.size == 1 << n

// Returns the value of a cell of `cube`.
internal fn Node.get(self, cube: Cube<n>, point: Point<n>) -> read T {
  from self

  proved require @fits(cube.depth)
  claim identical(result, @cell(cube, point))

  match self {
    :leaf(value) => value
    :split(children) => {
      index = cube.child_index(point)

      // allow(deep-input): each call halves the cube, so there are at most 40 levels.
      children[index].get(cube.child(index), point)
    }
  }
}

// Gives `value` to the cells of `cube` that are in `region`. It only goes down into cubes that the
// region's boundary cuts.
internal fn Node.fill<T: Owned + Copy, n>(
  edit self,
  cube: Cube<n>,
  region: Region<n>,
  value: T,
  same: fn(T, T) -> Bool,
) {
  proved require @fits(cube.depth), region.overlaps(cube.region())
  decreases cube.depth

  claim @fits(cube.depth)
  claim if (old self).is_collapsed(same) { @is_collapsed(same) }
  claim is_filled(old self, self, cube, region, value, same)

  if region.covers(cube.region()) {
    self = :leaf(value)
    return
  }

  if self is :leaf(current) {
    if same(current, value) { return }
    self = :split(List.filled(1 << n, Node<T, n>.leaf(current)))
  }

  if edit self is :split(children) {
    spec before = children
    prove every i in 0..1 << n { identical(before[i], (old self).child(i)) }
    (first, last) = corner_children(cube, region)
    for index in 0..1 << n {
      // The children that are left are untouched, and those that are done are filled.
      invariant every i in index..1 << n { identical(children[i], before[i]) }
      invariant every i in 0..index {
        children[i].fits(cube.depth - 1)
          and is_filled(before[i], children[i], cube.child(i), region, value, same)
      }

      invariant every i in 0..index {
        if before[i].is_collapsed(same) { children[i].is_collapsed(same) }
      }

      if not is_child_between(index, first, last) { continue }

      // allow(deep-input): each call halves the cube, so there are at most 40 levels.
      children[index].fill(cube.child(index), region, value, same)
    }
  }

  proof filling_children_fills_parent(old self, self, cube, region, value, same)
  @collapse(same)
}

// Returns the lowest and the highest of a cube's children that have a cell in `region`.
fn corner_children<n>(cube: Cube<n>, region: Region<n>) -> (Int, Int) {
  proved require cube.depth > 0, region.overlaps(cube.region())

  claim every index in 0..1 << n {
    is_child_between(index, result.0, result.1) == region.overlaps(cube.child(index).region())
  }

  (first, last) = (cube.child_index(region.low), cube.child_index(region.last_cell()))
  prove every index in 0..1 << n {
    is_child_between(index, first, last) == every axis in 0..n {
      if is_upper(index, axis) {
        region.high[axis] > cube.middle(axis)
      } else {
        region.low[axis] < cube.middle(axis)
      }
    }
  } by {
    between_is_by_axis<n>(index, first, last)
  }

  (first, last)
}

// Whether a child is no lower than `first` and no higher than `last`, along every axis.
fn is_child_between(index: Int, first: Int, last: Int) -> Bool {
  index & first == first and index & last == index
}

// Returns a tree that has `convert` of each value. Leaves that become the same are collapsed.
internal fn Node.map<T: Owned, n, U: Owned + Copy, E>(
  self,
  cube: Cube<n>,
  convert: fn(T) -> U fails E,
  same: fn(U, U) -> Bool,
) -> Node<U, n> fails E {
  proved require @fits(cube.depth)
  decreases cube.depth

  claim if succeeds { result.fits(cube.depth) and result.is_collapsed(same) }
  claim if succeeds { is_mapped(self, result, cube, convert, same) }

  if self is :leaf(value) { return :leaf(convert(value)) }

  var children = List<Node<U, n>>()
  children.reserve(1 << n)
  for index in 0..1 << n {
    invariant children.size == index
    invariant every child in children { child.fits(cube.depth - 1) and child.is_collapsed(same) }

    // Each child that's done has the converted values of its own cube.
    invariant every i in 0..index {
      is_mapped(@child(i), children[i], cube.child(i), convert, same)
    }

    children.push(@child(index).map(cube.child(index), convert, same))
  }

  prove is_mapped(self, Node<U, n>.split(children), cube, convert, same)
  join(children, same)
}

// Walks two trees together. Where only one of them is split, the other's leaf stands for each of
// its own children, so every call is at a different node of one of the trees.
internal fn Node.combine<T: Owned, n, U: Owned, V: Owned + Copy, E>(
  self,
  other: Node<U, n>,
  cube: Cube<n>,
  merge: fn(T, U) -> V fails E,
  same: fn(V, V) -> Bool,
) -> Node<V, n> fails E {
  proved require @fits(cube.depth), other.fits(cube.depth)
  decreases cube.depth

  claim if succeeds { result.fits(cube.depth) and result.is_collapsed(same) }
  claim if succeeds { is_combined(self, other, result, cube, merge, same) }

  if self is :leaf(ours) and other is :leaf(theirs) { return :leaf(merge(ours, theirs)) }

  var children = List<Node<V, n>>()
  children.reserve(1 << n)
  for index in 0..1 << n {
    invariant children.size == index
    invariant every child in children { child.fits(cube.depth - 1) and child.is_collapsed(same) }
    invariant every i in 0..index {
      is_combined(@child(i), other.child(i), children[i], cube.child(i), merge, same)
    }

    children.push(@child(index).combine(other.child(index), cube.child(index), merge, same))
  }

  prove is_combined(self, other, Node<V, n>.split(children), cube, merge, same)
  join(children, same)
}

// The node that has the values of one child of this node's cube. For a leaf, that's the leaf
// itself.
fn Node.child(self, index: Int) -> read Node<T, n> {
  require 0 <= index < 1 << n

  if self is :split(children) { children[index] } else { self }
}

// Makes the parent of some children, which is a leaf if they're uniform.
fn join<T: Owned + Copy, n>(take children: Children<T, n>, same: fn(T, T) -> Bool) -> Node<T, n> {
  var parent = Node<T, n>.split(children)
  parent.collapse(same)
  parent
}

// Turns a split into a leaf if its children are leaves that all have the same value.
fn Node.collapse<T: Owned + Copy, n>(edit self, same: fn(T, T) -> Bool) {
  :split(children) = self else return
  :leaf(first) = children[0] else return
  if children.all(child => child is :leaf(value) and same(first, value)) {
    self = :leaf(copy first)
  }
}

// Whether two trees have the same shape, and the same value in each leaf.
internal fn Node.equals(self, other: Node<T, n>, same: fn(T, T) -> Bool) -> Bool {
  claim result == @is_same_tree(other, same)

  match self {
    :leaf(ours) => other is :leaf(theirs) and same(ours, theirs)
    :split(ours) => other is :split(theirs)
      and every index in 0..1 << n { ours[index].equals(theirs[index], same) }
  }
}

// Calls `visit` with the cube and the value of each leaf that has a cell in `region`.
internal fn Node.each_leaf<T: Owned, n, E>(
  self,
  cube: Cube<n>,
  region: Region<n>,
  visit: fn(Cube<n>, T) fails E,
) fails E {
  if not region.overlaps(cube.region()) { return }
  match self {
    :leaf(value) => visit(cube, value)
    :split(children) => {
      for index, child in children { child.each_leaf(cube.child(index), region, visit) }
    }
  }
}

internal fn Node.count(self) -> Int {
  match self {
    :leaf(_) => 1
    :split(children) => 1 + children.sum(child => child.count())
  }
}

// The claims are written in terms of these definitions.

// The value that this tree gives to a cell of its cube.
internal spec fn Node.cell(self, cube: Cube<n>, point: Point<n>) -> T {
  require @fits(cube.depth)

  match self {
    :leaf(value) => value
    :split(children) => {
      index = cube.child_index(point)
      children[index].cell(cube.child(index), point)
    }
  }
}

// `after` has `value` in the cells of `region`, and what `before` had in the others.
spec fn is_filled<T: Owned, n>(
  before: Node<T, n>,
  after: Node<T, n>,
  cube: Cube<n>,
  region: Region<n>,
  value: T,
  same: fn(T, T) -> Bool,
) -> Bool {
  require before.fits(cube.depth), after.fits(cube.depth)

  not is_equivalence(same) or every point: Point<n> {
    if cube.has(point) {
      same(
        after.cell(cube, point),
        if region.has(point) { value } else { before.cell(cube, point) },
      )
    }
  }
}

spec fn is_mapped<T: Owned, n, U: Owned>(
  source: Node<T, n>,
  mapped: Node<U, n>,
  cube: Cube<n>,
  convert: fn(T) -> U,
  same: fn(U, U) -> Bool,
) -> Bool {
  require source.fits(cube.depth), mapped.fits(cube.depth)

  not is_equivalence(same) or every point: Point<n> {
    if cube.has(point) {
      same(mapped.cell(cube, point), convert(source.cell(cube, point)))
    }
  }
}

spec fn is_combined<T: Owned, n, U: Owned, V: Owned>(
  a: Node<T, n>,
  b: Node<U, n>,
  combined: Node<V, n>,
  cube: Cube<n>,
  merge: fn(T, U) -> V,
  same: fn(V, V) -> Bool,
) -> Bool {
  require a.fits(cube.depth), b.fits(cube.depth), combined.fits(cube.depth)

  not is_equivalence(same) or every point: Point<n> {
    if cube.has(point) {
      same(combined.cell(cube, point), merge(a.cell(cube, point), b.cell(cube, point)))
    }
  }
}

// The tree has at most `depth` levels of splits, so it never splits a single cell.
internal spec fn Node.fits(self, depth: Int) -> Bool {
  match self {
    :leaf(_) => true
    :split(children) => depth > 0 and every child in children { child.fits(depth - 1) }
  }
}

// No split has children that are all leaves of the same value.
internal spec fn Node.is_collapsed(self, same: fn(T, T) -> Bool) -> Bool {
  :split(children) = self else return true
  is_uniform = children[0] is :leaf(first)
    and every child in children { child is :leaf(value) and same(first, value) }
  not is_uniform and every child in children { child.is_collapsed(same) }
}

internal spec fn Node.is_same_tree(self, other: Node<T, n>, same: fn(T, T) -> Bool) -> Bool {
  if self is :leaf(ours) and other is :leaf(theirs) { return same(ours, theirs) }
  self is :split(ours)
    and other is :split(theirs)
    and every index in 0..1 << n { ours[index].is_same_tree(theirs[index], same) }
}

internal spec fn Node.has_same_cells(
  self,
  other: Node<T, n>,
  cube: Cube<n>,
  same: fn(T, T) -> Bool,
) -> Bool {
  require @fits(cube.depth), other.fits(cube.depth)

  every point: Point<n> {
    if cube.has(point) { same(@cell(cube, point), other.cell(cube, point)) }
  }
}

// A model for the tests, which no grid runs. It follows a ray through a plain tree, one block at a
// time, and crossings.stet is compared with it.

import ./fraction { Fraction }
import ./geometry { Cube, Point }
import ./model_tree { Node }
import ./ray as rays { Plane, Ray, Span }

// A block that a ray is in from the time `enter` until the time `exit`, which is later.
internal type Crossing<T: Owned, n> {
  internal readonly cube: Cube<n>,
  internal readonly value: read T,
  internal readonly enter: Fraction,
  internal readonly exit: Fraction,
  ray: Ray<n>,
}
  claim stays_in(@ray, @cube, Span { enter: @enter, exit: @exit })

// The first of the block's cells that the ray crosses.
internal fn Crossing.first_cell(self) -> Point<n> {
  claim @cube.has(result)

  proof rays.cubes_are_in_largest_grid(@ray, @cube, @enter)
  @ray.cell_after(@enter)
}

// `path` has the nodes that the ray has entered and not yet left, with the smallest last. It's
// empty once the ray has stopped or left the grid.
internal type Crossings<T: Owned, n> {
  ray: Ray<n>,
  now: Fraction,
  root: Visit<T, n>,
  path: List<Visit<T, n>>,
}
  claim every visit in @path { visit.is_current(@ray, @now) and visit.is_part_of(@root) }
  claim every inner in 0..@path.size {
    every outer in 0..inner { @path[inner].exit.is_less_than(@path[outer].exit) }
  }
  claim @root.exit == if @path.is_empty() { @now } else { @path[0].exit }

// A node that the ray is in until `exit`.
type Visit<T: Owned, n> { node: read Node<T, n>, cube: Cube<n>, exit: Fraction }
  claim @node.fits(@cube.depth)

internal fn Crossings.new(node: Node<T, n>, cube: Cube<n>, ray: Ray<n>) -> Crossings<T, n> {
  from node

  proved require node.fits(cube.depth)

  claim result.is_start_of(node, cube, ray)

  span = ray.span_in(cube) else Span { enter: Fraction(0), exit: Fraction(0) }
  root = Visit { node, cube, exit: span.exit }
  Crossings {
    ray,
    now: span.enter,
    root,
    path: if span.enter.is_less_than(span.exit) { [root] } else { [] },
  }
}

internal fn Crossings.next(edit self) -> Crossing<T, n>? {
  claim identical(@ray, old @ray) and identical(@root, old @root)

  // The crossings follow each other with no gap or overlap, until the ray stops or leaves.
  claim (result is not none) == (old @now).is_less_than(@root.exit)
  claim if result is some(crossing) {
    crossing.enter == old @now and crossing.exit == @now
  } else {
    @now == old @now
  }

  // The ray is in the block for all of that time, and each of the block's cells has the value.
  claim if result is some(crossing) {
    identical(crossing.ray, @ray) and @root.is_uniform_in(crossing.cube, crossing.value)
  }

  var visit = try @path.pop()
  loop {
    invariant visit.is_current(@ray, @now) and visit.is_part_of(@root)
    invariant every outer in @path {
      outer.is_current(@ray, @now)
        and outer.is_part_of(@root)
        and visit.exit.is_less_than(outer.exit)
    }

    invariant @root.exit == if @path.is_empty() { visit.exit } else { @path[0].exit }
    decreases visit.cube.depth

    match visit.node {
      :leaf(value) => {
        crossing = Crossing { cube: visit.cube, value, enter: @now, exit: visit.exit, ray: @ray }
        @now = visit.exit
        return crossing
      }
      :split(children) => {
        (index, exit) = first_child(@ray, visit.cube, Span { enter: @now, exit: visit.exit })

        // The parent is only needed again if the ray goes on into another of its children.
        if exit.is_less_than(visit.exit) { @path.push(visit) }
        visit = Visit { node: children[index], cube: visit.cube.child(index), exit }
      }
    }
  }
}

// Given a span that a ray spends in a cube, returns the index of the child that it's in first,
// and the time when it leaves that child or the span ends.
fn first_child<n>(ray: Ray<n>, cube: Cube<n>, span: Span) -> (Int, Fraction) {
  proved require cube.depth > 0, stays_in(ray, cube, span)

  claim never panics
  claim 0 <= result.0 < 1 << n
  claim stays_in(ray, cube.child(result.0), Span { enter: span.enter, exit: result.1 })
  claim not span.exit.is_less_than(result.1)

  var index = 0, exit = span.exit
  for axis in 0..n {
    invariant 0 <= index < 1 << axis
    invariant span.enter.is_less_than(exit)
    invariant every time: Fraction {
      if Span { enter: span.enter, exit }.has(time) {
        span.has(time) and every done in 0..axis {
          ray.is_above(done, cube.middle(done), time) == geometry.is_upper(index, done)
        }
      }
    }

    (is_upper, until) = side_of(ray, axis, cube.middle(axis), Span { enter: span.enter, exit })
    index += Int(is_upper) << axis
    exit = until
  }

  (index, exit)
}

// Returns whether a ray is above a plane as a span begins, and the time when that changes or the
// span ends.
fn side_of<n>(ray: Ray<n>, axis: Int, plane: Plane, span: Span) -> (Bool, Fraction) {
  require 0 <= axis < n

  claim if span.has(span.enter) { span.enter.is_less_than(result.1) }
  claim every time: Fraction {
    if Span { enter: span.enter, exit: result.1 }.has(time) {
      span.has(time) and ray.is_above(axis, plane, time) == result.0
    }
  }

  if ray.direction[axis] == 0 { return (ray.origin[axis] >= plane * ray.scale, span.exit) }

  arrival = ray.time_at(axis, plane)
  is_rising = ray.direction[axis] > 0
  if span.enter.is_less_than(arrival) {
    (not is_rising, span.exit.min(arrival))
  } else {
    (is_rising, span.exit)
  }
}

// The claims are written in terms of these definitions.

// The span isn't empty, and the ray's line is in the cube for all of it.
spec fn stays_in<n>(ray: Ray<n>, cube: Cube<n>, span: Span) -> Bool {
  span.enter.is_less_than(span.exit) and every time: Fraction {
    if span.has(time) { ray.is_in(cube, time) }
  }
}

// The walk is of this tree and this ray, and has just the time that the ray spends in the cube
// left.
internal spec fn Crossings.is_start_of(self, node: Node<T, n>, cube: Cube<n>, ray: Ray<n>) -> Bool {
  left = Span { enter: @now, exit: @root.exit }
  identical(@ray, ray)
    and identical(@root.node, node)
    and @root.cube == cube
    and every time: Fraction {
      left.has(time) == (ray.is_running(time) and ray.is_in(cube, time))
    }
}

spec fn Visit.is_current(self, ray: Ray<n>, now: Fraction) -> Bool {
  stays_in(ray, @cube, Span { enter: now, exit: @exit })
}

// Each of this node's cells is in the root's cube, and has the same value there.
spec fn Visit.is_part_of(self, root: Visit<T, n>) -> Bool {
  every point: Point<n> {
    if @cube.has(point) {
      root.cube.has(point) and identical(@node.cell(@cube, point), root.node.cell(root.cube, point))
    }
  }
}

spec fn Visit.is_uniform_in(self, block: Cube<n>, value: T) -> Bool {
  every point: Point<n> {
    if block.has(point) {
      @cube.has(point) and identical(@node.cell(@cube, point), value)
    }
  }
}

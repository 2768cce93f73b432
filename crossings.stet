// Follows a ray through a tree, one block at a time.

import ./fraction { Fraction }
import ./geometry { Cube, Point }
import ./node { Node }
import ./ray { Ray, Span }

// A block that a ray is in from the time `enter` until the time `exit`, which is later.
pub type Crossing<T: Owned, n> {
  pub readonly cube: Cube<n>,
  pub readonly value: read T,
  pub readonly enter: Fraction,
  pub readonly exit: Fraction,
  ray: Ray<n>,
}

// The first of the block's cells that the ray crosses.
pub fn Crossing.first_cell(self) -> Point<n> { @ray.cell_after(@enter) }

// `path` has the nodes that the ray has entered and not yet left, with the smallest last. It's
// empty once the ray has stopped or left the grid.
pub type Crossings<T: Owned, n> { ray: Ray<n>, now: Fraction, path: List<Visit<T, n>> }

// A node that the ray is in until `exit`.
type Visit<T: Owned, n> { node: read Node<T, n>, cube: Cube<n>, exit: Fraction }

internal fn Crossings.new(root: Node<T, n>, cube: Cube<n>, ray: Ray<n>) -> Crossings<T, n> {
  from root

  span = ray.span_in(cube) else return Crossings { ray, now: Fraction(0), path: [] }
  Crossings { ray, now: span.enter, path: [Visit { node: root, cube, exit: span.exit }] }
}

pub Crossings<T, n> is Iterator {
  fn next(edit self) -> Crossing<T, n>? {
    var visit = try @path.pop()
    loop {
      decreases visit.cube.depth

      match visit.node {
        :leaf(value) => {
          crossing = Crossing { cube: visit.cube, value, enter: @now, exit: visit.exit, ray: @ray }
          @now = visit.exit
          return crossing
        }
        :split(children) => {
          (index, exit) = @ray.first_child(visit.cube, Span { enter: @now, exit: visit.exit })

          // The parent is only needed again if the ray goes on into another of its children.
          if exit.is_less_than(visit.exit) { @path.push(visit) }
          visit = Visit { node: children[index], cube: visit.cube.child(index), exit }
        }
      }
    }
  }
}

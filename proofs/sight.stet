// Why a segment crosses the same cubes in both directions.

part of ray

internal proof fn reverses_cross_the_same_cubes<n>(there: Ray<n>, back: Ray<n>, cube: Cube<n>) {
  require back.is_reverse_of(there)

  claim there.crosses(cube) == back.crosses(cube)

  segments_cross_both_ways(there, back, cube)

  // The first ray is also the reverse of the second.
  segments_cross_both_ways(back, there, cube)
}

// Going back, the ray comes into the cube at the place where it left it going forward.
proof fn segments_cross_both_ways<n>(there: Ray<n>, back: Ray<n>, cube: Cube<n>) {
  require back.is_reverse_of(there)

  claim if there.crosses(cube) { back.crosses(cube) }

  unfold there.crosses(cube)
  unfold back.crosses(cube)
  if there.span_in(cube) is some(span) {
    prove there.is_running(span.enter) and not span.has(Fraction(1))
    fraction.order_is_transitive(Fraction(0), span.enter)
    (numerator, denominator) = span.exit.parts()
    prove 0 < numerator <= denominator
    time = Fraction(denominator - numerator, denominator)
    prove every axis in 0..n {
      back.is_above(axis, cube.corner[axis], time)
        and not back.is_above(axis, cube.corner[axis] + (1 << cube.depth), time)
    } by {
      (low, high) = (cube.corner[axis], cube.corner[axis] + (1 << cube.depth))
      sides_are_kept_going_back(there, back, axis, low, true, span, time)
      sides_are_kept_going_back(there, back, axis, high, false, span, time)
    }

    prove back.is_crossing(cube, time)
  }
}

// `time` is when the reverse ray is where the span ends.
proof fn sides_are_kept_going_back<n>(
  there: Ray<n>,
  back: Ray<n>,
  axis: Int,
  plane: Plane,
  is_above: Bool,
  span: Span,
  time: Fraction,
) {
  require back.is_reverse_of(there), 0 <= axis < n, span.enter.is_less_than(span.exit)
  require time.parts() == (span.exit.parts().1 - span.exit.parts().0, span.exit.parts().1)
  require every each: Fraction {
    if span.has(each) { there.is_above(axis, plane, each) == is_above }
  }

  claim back.is_above(axis, plane, time) == is_above

  (numerator, denominator) = span.exit.parts()
  (gap, speed) = (there.origin[axis] - plane * there.scale, there.direction[axis])
  height = gap * denominator + speed * numerator
  prove back.is_above(axis, plane, time) == (height > 0 or (height == 0 and speed <= 0))
  prove there.is_above(axis, plane, span.enter) == is_above
  if speed == 0 {
    signs_survive_scaling(gap, denominator)
    signs_survive_scaling(gap, span.enter.parts().1)
  } else {
    arrival = there.time_at(axis, plane)
    prove arrival.is_less_than(span.exit) == if speed > 0 { height > 0 } else { height < 0 }
    prove there.is_above(axis, plane, arrival) == (speed > 0)
    if not span.enter.is_less_than(arrival) { fraction.order_is_transitive(arrival, span.enter) }
    prove arrival.is_less_than(span.exit) != span.enter.is_less_than(arrival)
  }
}

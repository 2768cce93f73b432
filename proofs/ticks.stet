// Why a stepper's numbers fit, and why its reciprocals divide exactly.

part of stepper

// An axis that the ray doesn't move along, or doesn't have, counts as having a speed of 1.
spec fn speed_of<n>(ray: Ray<n>, index: Int) -> Int {
  opaque

  claim result == if 0 <= index < n { max(ray.direction[index].abs(), 1) } else { 1 }

  if 0 <= index < n { max(ray.direction[index].abs(), 1) } else { 1 }
}

// The ticks that the ray takes to go one unit along an axis.
spec fn unit_ticks<n>(ray: Ray<n>, index: Int) -> Int {
  opaque

  claim result >= 2
  claim if 0 <= index < 3 { result * speed_of(ray, index) == tick_rate(ray) } by {
    unfold tick_rate(ray)
    cases index
  }

  2 * speed_of(ray, if index == 0 { 1 } else { 0 }) * speed_of(ray, if index == 2 { 1 } else { 2 })
}

// The ticks in a unit of time.
spec fn tick_rate<n>(ray: Ray<n>) -> Int {
  opaque

  claim result >= 2

  2 * speed_of(ray, 0) * speed_of(ray, 1) * speed_of(ray, 2)
}

spec fn mirrored_origin<n>(ray: Ray<n>, index: Int, depth: Depth) -> Int {
  require 0 <= index < n

  if ray.direction[index] < 0 {
    (ray.scale << depth) - ray.origin[index]
  } else {
    ray.origin[index]
  }
}

// How far the ray's origin can be from any face of the grid, along an axis.
spec fn reach_of<n>(ray: Ray<n>, index: Int, depth: Depth) -> Int {
  require 0 <= index < n

  ray.origin[index].abs() + (ray.scale << depth)
}

internal spec fn has_few_ticks<n>(ray: Ray<n>, depth: Depth) -> Bool {
  opaque

  every index in 0..n { tick_rate(ray) * reach_of(ray, index, depth) < no_end }
}

// The bits of the speeds along the axes before `end`.
spec fn speed_bits<n>(ray: Ray<n>, end: Int) -> Int {
  require 0 <= end <= n

  var bits = 0
  for index in 0..n {
    if index < end { bits += ray.direction[index].abs().bit_width() }
  }

  bits
}

proof fn products_add_bits(a: Int, b: Int, a_bits: Int, b_bits: Int) {
  require a_bits >= 0, b_bits >= 0, 1 <= a <= 1 << a_bits, 1 <= b <= 1 << b_bits

  claim 1 <= a * b <= 1 << (a_bits + b_bits)
  claim b == 1 << b_bits or a * b < 1 << (a_bits + b_bits)

  shift_of_sum(a_bits, b_bits)
  product_grows(a, b, 1 << a_bits, 1 << b_bits)
  product_grows(a, b, 1 << a_bits, (1 << b_bits) - 1)
}

proof fn widths_bound_numbers(number: Int) {
  require 0 <= number <= Int.max_value()

  claim number < 1 << number.bit_width()
}

proof fn few_bits_make_few_ticks<n>(ray: Ray<n>, depth: Depth, farthest: Int, bits: Int) {
  require bits == speed_bits(ray, n), farthest <= Int.max_value()
  require every index in 0..n { reach_of(ray, index, depth) <= farthest }

  claim if bits + farthest.bit_width() <= 60 { has_few_ticks(ray, depth) }

  prove every index in 0..n {
    speed_of(ray, index) <= 1 << ray.direction[index].abs().bit_width()
  } by {
    widths_bound_numbers(ray.direction[index].abs())
  }

  one = 2 * speed_of(ray, 0)
  prove one <= 1 << (1 + speed_bits(ray, 1)) by {
    products_add_bits(2, speed_of(ray, 0), 1, speed_bits(ray, 1))
  }

  if n > 1 {
    products_add_bits(
      one,
      speed_of(ray, 1 % n),
      1 + speed_bits(ray, 1),
      ray.direction[1 % n].abs().bit_width(),
    )
  }

  if n > 2 {
    products_add_bits(
      one * speed_of(ray, 1 % n),
      speed_of(ray, 2 % n),
      1 + speed_bits(ray, min(2, n)),
      ray.direction[2 % n].abs().bit_width(),
    )
  }

  prove tick_rate(ray) <= 1 << (1 + bits) by { unfold tick_rate(ray) }
  if bits + farthest.bit_width() <= 60 {
    prove 1 << (1 + bits + farthest.bit_width()) <= no_end
    prove every index in 0..n { tick_rate(ray) * reach_of(ray, index, depth) < no_end } by {
      widths_bound_numbers(farthest)
      products_add_bits(tick_rate(ray), reach_of(ray, index, depth), 1 + bits, farthest.bit_width())
    }

    unfold has_few_ticks(ray, depth)
  }
}

proof fn axis_ticks_are_few<n>(ray: Ray<n>, index: Int, depth: Depth) {
  require 0 <= index < n, has_few_ticks(ray, depth)

  spec unit = unit_ticks(ray, index)
  spec origin = mirrored_origin(ray, index, depth)

  claim unit <= tick_rate(ray) < no_end and reach_of(ray, index, depth) < no_end / 2
  claim -no_end < origin * unit < no_end
    and 2 <= ray.scale * unit <= (1 << depth) * (ray.scale * unit) < no_end
  claim -no_end < (1 << depth) * (ray.scale * unit) - origin * unit < no_end

  unfold has_few_ticks(ray, depth)
  (reach, width) = (reach_of(ray, index, depth), ray.scale << depth)
  prove 1 <= ray.scale <= width and (1 << depth) * (ray.scale * unit) == width * unit
  mul_monotonic(1, speed_of(ray, index), unit)
  mul_monotonic(unit, tick_rate(ray), reach)
  mul_monotonic(1, reach, tick_rate(ray))
  mul_monotonic(2, unit, reach)
  mul_monotonic(1, ray.scale, unit)
  mul_monotonic(ray.scale, width, unit)
  mul_monotonic(width, reach, unit)
  mul_monotonic(origin, reach, unit)
  mul_monotonic(-reach, origin, unit)
  mul_monotonic(width - origin, reach, unit)
  mul_monotonic(-reach, width - origin, unit)
}

proof fn ticks_are_few<n>(ray: Ray<n>, depth: Depth) {
  require has_few_ticks(ray, depth)

  claim every index in 0..n {
    unit_ticks(ray, index) <= tick_rate(ray) < no_end
      and (1 << depth) * (ray.scale * unit_ticks(ray, index)) < no_end
  } by {
    axis_ticks_are_few(ray, index, depth)
  }
}

// `reciprocal` is 2^(64 + shift) / divisor, rounded up.
spec fn is_reciprocal(reciprocal: u64, shift: Shift, divisor: Int) -> Bool {
  opaque

  claim if result { divisor >= 2 }

  whole = (1 << 64) * (1 << shift)
  1 << shift < divisor <= 2 * (1 << shift) and whole <= reciprocal * divisor < whole + divisor
}

proof fn rounding_up_gives_reciprocal(quotient: u64, remainder: u64, shift: Shift, divisor: Tick) {
  require 1 << shift < divisor <= 2 << shift, remainder < divisor
  require quotient * divisor + remainder == (1 << 64) * (1 << shift) - 1

  claim quotient < u64.max_value() and is_reciprocal(quotient + 1, shift, divisor)

  prove quotient < u64.max_value()

  unfold is_reciprocal(quotient + 1, shift, divisor)
}

proof fn reciprocals_divide(
  number: Int,
  reciprocal: u64,
  shift: Shift,
  divisor: Int,
  quotient: u64,
) {
  require 0 <= number < 1 << 63, is_reciprocal(reciprocal, shift, divisor)
  require quotient == u64(number).mul_high(reciprocal) >> shift

  claim quotient * divisor <= number < (quotient + 1) * divisor and quotient <= number

  unfold is_reciprocal(reciprocal, shift, divisor)
  (high, whole) = (Int(u64(number).mul_high(reciprocal)), (1 << 64) * (1 << shift))
  prove high * (1 << 64) <= number * reciprocal < (high + 1) * (1 << 64)
  prove quotient * (1 << shift) <= high < (quotient + 1) * (1 << shift) by { cases shift }
  prove quotient * whole <= number * reciprocal < (quotient + 1) * whole
  small_errors_round_away(number, reciprocal, whole, divisor, quotient)
}

proof fn small_errors_round_away(
  number: Int,
  reciprocal: Int,
  whole: Int,
  divisor: Int,
  quotient: Int,
) {
  require 0 <= number < 1 << 63, divisor >= 1, quotient >= 0, (1 << 63) * divisor <= whole
  require whole <= reciprocal * divisor < whole + divisor
  require quotient * whole <= number * reciprocal < (quotient + 1) * whole

  claim quotient * divisor <= number < (quotient + 1) * divisor and quotient <= number

  mul_monotonic(quotient * whole, number * reciprocal, divisor)
  mul_monotonic(number * reciprocal + 1, (quotient + 1) * whole, divisor)
  mul_monotonic(whole, reciprocal * divisor, number)
  mul_monotonic(reciprocal * divisor, whole + divisor, number)
  mul_monotonic(number + 1, 1 << 63, divisor)
  prove quotient * divisor * whole < (number + 1) * whole
  prove number * whole < (quotient + 1) * divisor * whole
  scaling_keeps_order(quotient * divisor, number + 1, whole)
  scaling_keeps_order(number, (quotient + 1) * divisor, whole)
  mul_monotonic(1, divisor, quotient)
}

proof fn scaling_keeps_order(a: Int, b: Int, factor: Int) {
  require factor > 0

  claim (a < b) == (a * factor < b * factor)
}

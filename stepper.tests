import random
import ./geometry { Cube }

fn some_number(edit rng: random.Rng, bits: Int) -> Int {
  most = 1 << bits
  [most, most - 1, -most, 1 - most, rng.between(-most, most)][rng.below(5)]
}

// The bits that a stepper has are shared out at random, so most rays are near its limit.
test "a stepper agrees with fractions, up to the largest ray that it takes" (seed: Int) {
  var rng = random.new(seed), spare = 58 + rng.below(3), direction = [0; 3], target = [0; 3]
  depth = rng.below(41)
  scale = 1 + rng.below(1 << rng.below(min(21, 57 - depth)))
  spare -= (scale << depth).bit_width()
  for axis in 0..3 {
    bits = if axis == 2 { spare } else { rng.below(spare + 1) }
    spare -= bits
    direction[axis] = some_number(edit rng, max(bits - 1, 0))
    target[axis] = rng.below(scale << depth)
      - if rng.chance(0.1) { (scale << depth) / 2 } else { 0 }
  }

  if direction == [0; 3] { direction[0] = 1 }
  (ray, grid) = (Ray.new(target, direction, scale), Cube<3>.root(depth))
  if not can_step(ray, depth) { return }

  var stepper = Stepper<3>.idle()
  stepper.aim(ray, depth)
  span = ray.span_in(grid) else {
    expect stepper.start >= stepper.end
    return
  }

  var cell = stepper.cell_after(stepper.start)
  expect cell == ray.cell_after(span.enter)
  for _ in 0..50 {
    block = Cube.around(cell, rng.below(depth + 1))
    (tick, time) = (stepper.exit_from(cell, block.depth), ray.exit_from(block, depth))
    expect (tick < stepper.end) == time.is_less_than(span.exit)
    if tick >= stepper.end { return }
    cell = stepper.cell_after(tick)
    expect cell == ray.cell_after(time)
  }
}

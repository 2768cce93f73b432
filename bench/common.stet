// What the benchmarks share: a timer, an equality test, and a world of hills.

import local/regiontree { Octree, Region }

// Prints the result of `work`, so that two builds can be compared, and logs how long it took.
pub fn time<E>(name: Str, work: fn() -> Int fails E) fails E {
  start = Clock.monotonic()
  answer = work()
  Log.line("{(Clock.monotonic() - start).ms()} ms: {name}")
  Console.print("{name}: {answer}")
}

pub fn same<T: Equal>(a: T, b: T) -> Bool { a == b }

// The hills cover this many columns each way, and take about a million nodes.
pub const side = 512

// The height of a column, in hills that are `scale` times as wide and as tall.
pub fn hill_height(x: Int, y: Int, scale: Int = 1) -> Int {
  (across, along) = ((F64(x) / F64(45 * scale)).sin(), (F64(y) / F64(35 * scale)).sin())
  (F64(200 * scale) + F64(75 * scale) * across * along).to_int_clamped(0, side * scale)
}

// Fills a square of columns with rock, one at a time.
pub fn fill_columns<T: Owned + Copy + Equal>(
  edit world: Octree<T>,
  width: Int,
  rock: T,
  height_at: fn(Int, Int) -> Int,
) {
  for y in 0..width {
    for x in 0..width {
      world.fill(Region { low: [x, y, 0], high: [x + 1, y + 1, height_at(x, y)] }, rock, same)
    }
  }
}

pub fn hills<T: Owned + Copy + Equal>(depth: Int, air: T, rock: T) -> Octree<T> {
  var world = Octree<T>.new(depth, air)
  fill_columns(edit world, side, rock, (x, y) => hill_height(x, y))
  world
}

// Prints the result of `work`, so that two builds can be compared, and logs how long it took.
pub fn time<E>(name: Str, work: fn() -> Int fails E) fails E {
  start = Clock.monotonic()
  answer = work()
  Log.line("{(Clock.monotonic() - start).ms()} ms: {name}")
  Console.print("{name}: {answer}")
}

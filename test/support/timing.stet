// For the scripts that check how long things take.

pub const million = 1_000_000

// Whatever is timed takes a few seconds at most. This leaves room for a slow and busy machine,
// where work for each pair of tiles would still take minutes or hours.
const time_limit = 30s

pub fn check(is_right: Bool, what: Str) {
  if not is_right { panic("wrong: {what}") }
}

// Calls `step` with each number below `count`, and gives up as soon as the time limit has passed.
pub fn quickly<E>(name: Str, count: Int, step: fn(Int) fails E) fails E {
  start = Clock.monotonic()
  for n in 0..count {
    step(n)
    took = Clock.monotonic() - start
    if took > time_limit { panic("{name}: {n + 1} of {count} took {took}") }
  }

  Console.print("{name}: {(Clock.monotonic() - start).ms()} ms")
}

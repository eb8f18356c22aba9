// The timer of the scripts in test/ and of the benchmark.

// Returns the work's answer, and how long it took.
pub fn timed<T: Owned, E>(work: fn() -> T fails E) -> (T, Duration) fails E {
  start = Clock.monotonic()
  answer = work()
  (answer, Clock.monotonic() - start)
}

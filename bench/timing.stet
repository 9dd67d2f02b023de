// The one timer that the programs in this folder use.

// Returns the work's answer, and how long it took.
pub fn timed<R, E>(work: fn() -> R fails E) -> (R, Duration) fails E {
  start = Clock.monotonic()
  answer = work()
  (answer, Clock.monotonic() - start)
}

// What the scripts measure fits with. It has no main, so it isn't run as one of them.

import ../bends { Fit, Options, Point }

// Prints the share of outcomes that are true, and panics if it's out of bounds.
pub fn check_share(what: Str, outcomes: [Bool], low: F64, high: F64) {
  share = F64(outcomes.count(outcome => outcome)) / F64(outcomes.size)
  Console.print("{what}: {share.to_fixed(3)}")
  if not (low <= share <= high) { panic("that share should be from {low} to {high}") }
}

pub fn timed_fit(points: [Point], options: Options) -> (Fit, Duration) {
  start = Clock.monotonic()
  fit = bends.fit(points, options)
  (fit, Clock.monotonic() - start)
}

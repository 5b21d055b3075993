// The owner's times for strays on two steep curves. They need the machine to themselves, so the
// gate doesn't run this. Build it with `stet build slow/steep_curves.stet -o tmp/steep_curves`.

import bends { Options, Point }
import ../test/measure { timed_fit }
import ../tests/owner { wobble }

fn check_time(what: Str, points: [Point], limit: Duration) {
  (_, took) = timed_fit(points, Options { max_strays: 3 })
  Console.print("{what} took {took}, of at most {limit}")
  if took >= limit { panic("that was too long") }
}

fn main() {
  counts = List.filled_by(1000, i => Point { x: F64(i + 1), y: (1e6 / F64(i + 1)).round() })
  check_time("1,000 counts by rank", counts, 10s)

  hours = List.filled_by(8760, i => Point { x: F64(i), y: 1e4 / F64(i + 1) + wobble(i) / 100.0 })
  check_time("8,760 hours of decay", hours, 60s)
}

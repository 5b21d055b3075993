// Checks that the search for strays doesn't dwarf the two fits that a call needs anyway, which are
// those with and without its strays. The shapes are ones that no few lines follow.

import bends { Options, Point }
import random
import ./measure { timed_fit }

// Returns false if allowing strays takes too long.
fn check(what: Str, points: [Point]) -> Bool {
  (fit, took) = timed_fit(points, Options { max_strays: points.size })
  var rest = copy points
  for stray in fit.strays { rest[stray.position].weight = 0.0 }
  needed = timed_fit(points, Options {}).1 + timed_fit(rest, Options {}).1
  Console.print("{what}: {took.ms()} ms, against {needed.ms()} for the two fits")

  // The seconds are for the search's own fits, which may need more bends than those two.
  took < needed * 3 + 6s
}

// Counts that fall as a power of their rank, with a little noise.
fn counts_by_rank(seed: Int) -> List<Point> {
  var rng = random.new(seed)
  (power, noise) = (0.8 + 1.2 * rng.float(), 0.1 + rng.float())
  List.filled_by(300 + rng.below(700), i => {
    Point { x: F64(i + 1), y: 1e6 / F64(i + 1).pow(power) + noise * rng.normal() }
  })
}

fn narrow_peak(seed: Int) -> List<Point> {
  var rng = random.new(seed)
  middle = 100.0 + 300.0 * rng.float()
  List.filled_by(500, i => {
    Point { x: F64(i), y: 1e6 / (4.0 + (F64(i) - middle).powi(2)) + 0.1 * rng.normal() }
  })
}

// A year of hourly heating, which is lower at weekends.
fn two_levels(seed: Int) -> List<Point> {
  var rng = random.new(seed)
  List.filled_by(8760, hour => {
    x = 30.0 * rng.float() - 5.0
    base = if hour / 24 % 7 < 5 { 100.0 } else { 50.0 }
    Point { x, y: base + 6.0 * max(0.0, 14.0 - x) + 2.0 * rng.normal() }
  })
}

fn main() {
  verdicts = [
    check("counts by rank", counts_by_rank(1)),
    check("other counts by rank", counts_by_rank(2)),
    check("a narrow peak", narrow_peak(1)),
    check("lower weekends", two_levels(1)),
  ]

  if verdicts.has(false) { panic("allowing strays took too long") }
}

// Checks how long a step takes, and how often the ranges still hold a truth that's off its
// multiples.

import bends { Options, Point }
import random
import ../tests/owner

fn check_time() {
  points = owner.hourly_year()
  for step in [0.5, 0.001, 1e-300] {
    start = Clock.monotonic()
    fit = bends.fit(points, Options { flat_last: true, step })
    took = Clock.monotonic() - start
    Console.print("a year of hours with a step of {step} took {took}")
    if fit.bends.size != 1 or took >= 1s { panic("it should get one bend in under 1 s") }
  }
}

fn check_ranges(count: Size, year_count: Size) {
  var hits = 0
  for seed in 0..year_count {
    var rng = random.new(seed)
    truth = 12.0 + 4.0 * rng.float()
    points = List.filled_by(count, i => {
      x = 25.0 * (F64(i) + rng.float()) / F64(count)
      Point { x, y: 100.0 + 6.0 * max(0.0, truth - x) + 3.0 * rng.normal() }
    })

    fit = bends.fit(points, Options { flat_last: true, max_bends: 1, step: 1.0 })
    if fit.bends is [bend] and bend.x_range.has(truth) { hits += 1 }
  }

  Console.print("{count} readings: the range held the true bend in {hits} of {year_count} years")
  if 100 * hits < 93 * year_count { panic("that's too few") }
}

fn main() {
  check_time()
  check_ranges(12, 2000)
  check_ranges(365, 500)
}

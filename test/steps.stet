// Checks how long a step takes, and how often the ranges still hold a truth that's off its
// multiples.

import bends { Options, Point }
import random
import ../tests/owner
import ./measure { check_share, timed_fit }

fn check_time() {
  points = owner.hourly_year()
  for step in [0.5, 0.001, 1e-300] {
    (fit, took) = timed_fit(points, Options { flat_last: true, step })
    Console.print("a year of hours with a step of {step} took {took}")
    if fit.bends.size != 1 or took >= 1s { panic("it should get one bend in under 1 s") }
  }
}

fn check_ranges(count: Size, year_count: Size) {
  hits = List.filled_by(year_count, seed => {
    var rng = random.new(seed)
    truth = 12.0 + 4.0 * rng.float()
    points = List.filled_by(count, i => {
      x = 25.0 * (F64(i) + rng.float()) / F64(count)
      Point { x, y: 100.0 + 6.0 * max(0.0, truth - x) + 3.0 * rng.normal() }
    })

    fit = bends.fit(points, Options { flat_last: true, max_bends: 1, step: 1.0 })
    fit.bends is [bend] and bend.x_range.has(truth)
  })

  check_share("the range holds the true bend of {count} readings", hits, 0.93, 1.0)
}

fn main() {
  check_time()
  check_ranges(12, 2000)
  check_ranges(365, 500)
}

// Multiplying all weights by one number changes only the noise.

import random
import ../bends { Fit, Options, Point, Range, fit }
import ./plain { Flats }
import ./samples
import ./views { rounded_places }

// The owner allows a millionth of a number's size, or of its range's width.
fn check_same_but_for_noise(usual: Fit, scaled: Fit, factor: F64) {
  check_near([usual.noise * factor.sqrt()] + usual.scores, [scaled.noise] + scaled.scores, 0.0)
  expect scaled.leaves_pattern == usual.leaves_pattern
  expect scaled.bends.map(bend => bend.is_poorly_located)
    == usual.bends.map(bend => bend.is_poorly_located)

  for i, a in usual.bends {
    b = scaled.bends[i]
    Range { low, high } = a.x_range
    check_near([a.x, low, high], [b.x, b.x_range.low, b.x_range.high], high - low)
  }

  for i, a in usual.segments {
    b = scaled.segments[i]
    Range { low, high } = a.slope_range
    check_near([a.slope, low, high], [b.slope, b.slope_range.low, b.slope_range.high], high - low)
    check_near([a.start.y, a.end.y], [b.start.y, b.end.y], 0.0)
  }
}

fn check_near(usual: [F64], scaled: [F64], width: F64) {
  expect scaled.size == usual.size
  for i, value in usual {
    expect scaled[i].is_near(value, 1e-6 * max(value.abs(), width))
  }
}

test "a bend that's plausible at the first bill is marked, whatever the bills all weigh" {
  xs = [0.0, 2.0, 3.0, 5.0, 8.0, 10.0, 14.0, 17.0, 19.0, 20.0, 23.0, 24.0]
  ys = [182, 172, 167, 158, 138, 122, 99, 99, 103, 108, 133, 140]
  weight = each(0.1, 1.0, 3.0, 30.0)
  found = fit(samples.listed(xs, ys, weight))
  expect rounded_places(found, 2) == [5.0, 13.49, 19.27]
  expect found.bends[0].x_range.low == 0.0 and found.bends[0].is_poorly_located
  check_same_but_for_noise(fit(samples.listed(xs, ys, 1.0)), found, weight)
}

test "a bend's range takes in a distant plausible fit, whatever the bills all weigh" {
  xs = [0.0, 2.0, 3.0, 6.0, 7.0, 12.0, 13.0, 17.0, 20.0, 21.0, 23.0, 24.0]
  ys = [177, 171, 168, 149, 140, 114, 104, 102, 104, 112, 127, 139]
  weight = each(0.1, 1.0, 3.0, 30.0)
  found = fit(samples.listed(xs, ys, weight))
  expect rounded_places(found, 2) == [3.0, 13.0, 20.04]
  expect found.bends[2].x_range.low.is_near(17.0, 1e-5) and found.bends[2].x_range.high == 24.0
  check_same_but_for_noise(fit(samples.listed(xs, ys, 1.0)), found, weight)
}

// Spare bends are the hardest case, since many of their places have the same error.
test "weights of any kind, times any number, change only the noise" (seed: u32, flats: Flats) {
  set_time_limit(120s)
  var rng = random.new(seed)
  points = each(
    samples.ragged(12 + seed % 5, seed),
    samples.year(seed).map(point => Point { ..point, weight: F64(28 + rng.below(6)) }),
    samples.abrupt(14, seed),
  )

  options = Options { flat_first: flats.first, flat_last: flats.last, min_inputs: 2, penalty: 0.0 }
  factor = [24.0, 0.1, 1.0 / 7.0, 10.0.pow(500.0 * rng.float() - 250.0)][seed % 4]
  scaled = points.map(point => Point { ..point, weight: factor * point.weight })
  check_same_but_for_noise(fit(points, options), fit(scaled, options), factor)
}

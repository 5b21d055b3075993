// Fits that leave a pattern, and shapes that only pay off with many bends.

import random
import ../bends { Options, Point, fit }
import ./plain { Flats }
import ./samples
import ./views { places, rounded_places }

test "three years of seasonal bills get their eight bends" {
  found = fit(samples.seasons(36))
  expect rounded_places(found, 2) == [3.68, 8.64, 11.59, 15.88, 20.18, 24.37, 27.43, 32.67]
  expect found.scores[8].round_to(1) == -73.8 and found.noise.round_to(2) == 5.02
  expect not found.leaves_pattern
}

test "five years of seasonal bills get their fourteen bends" {
  found = fit(samples.seasons(60))
  expect found.bends.size == 14 and found.scores[14].round_to(1) == -103.5
  expect not found.leaves_pattern
}

// A zigzag from 0 to `end`, which bends at each multiple of 6.
fn sixes(end: Size) -> List<Point> {
  samples.along(end + 1, 0.0, 1, x => (x.floor_mod(12.0) - 6.0).abs())
}

test "an exact zigzag gets all its bends" {
  set_time_limit(120s)
  (count, options) = each((5, Options {}), (19, Options {}), (27, Options { max_bends: 30 }))
  found = fit(sixes(6 * (count + 1)), options)
  expect rounded_places(found, 9) == List.filled_by(count, i => F64(6 * (i + 1)))
  expect not found.leaves_pattern
}

test "a zigzag with more bends than are allowed is tried with every number, and leaves a pattern" {
  set_time_limit(120s)
  found = fit(sixes(168))
  expect found.scores.size == 25 and found.leaves_pattern
}

test "a clear shape that repeats gets each of its bends, however short the lookahead" (seed: u32) {
  set_time_limit(120s)
  var rng = random.new(seed)
  (count, run) = (5 + rng.below(5), 4.0 + 2.0 * rng.float())
  size = (run * F64(count + 1)).to_int_clamped(0, 100) + 1
  points = samples
    .along(size, 0.0, 1, x => (x.floor_mod(2.0 * run) - run).abs())
    .map(point => { Point { ..point, weight: 1.0 + rng.float() } })

  found = fit(points, Options { lookahead: 1 + rng.below(4) })
  expect found.bends.size == count and not found.leaves_pattern
  for i, bend in found.bends { expect bend.x.is_near(run * F64(i + 1), 1e-9) }
}

test "the score still picks the fit, though an exact one is passed on the way" {
  found = fit(sixes(36), Options { penalty: 1e6 })
  expect found.bends.is_empty() and found.leaves_pattern
  expect found.scores.size == 12  // There's room for 12 segments of 3 inputs.
}

test "seasonal bills that may only have two bends get none, and leave a pattern" {
  found = fit(samples.seasons(36), Options { max_bends: 2 })
  expect found.bends.is_empty() and found.scores.size == 3 and found.leaves_pattern
}

test "a fit is marked just when a plain regression leaves a pattern, in any order or weights" {
  set_time_limit(120s)
  var marked = 0
  for seed in 0..200 {
    flats = Flats { first: seed % 5 == 0, last: seed % 7 == 0 }
    options = Options { flat_first: flats.first, flat_last: flats.last, max_bends: seed % 3 }
    points = samples.ragged(12 + seed % 40, seed)
    found = fit(points, options)
    expect found.leaves_pattern == plain.leaves_pattern(points, places(found), flats)
    if found.leaves_pattern { marked += 1 }

    others = points.reversed().map(point => Point { ..point, weight: 0.3 * point.weight })
    expect fit(others, options).leaves_pattern == found.leaves_pattern
  }

  expect 40 <= marked <= 160
}

test "a wave is a pattern, unless it's small enough to count as rounding" {
  (height, is_pattern) = each((1e-7, true), (1e-11, false))
  points = samples.along(60, 0.0, 1, x => x + height * (x / 3.0).sin())
  expect fit(points, Options { max_bends: 0 }).leaves_pattern == is_pattern
}

test "points that share an x count by their mean, so exact means leave no pattern" (seed: u32) {
  var rng = random.new(seed)
  corners = List.filled_by(seed % 4, i => 4.0 + 12.0 * F64(i) + F64(rng.below(12)) / 2.0)
  means = samples.along(40, 0.0, 1, x => 0.1 * x + corners.sum(corner => max(x, corner)))
  points = means.flat_map(mean => {
    [-0.1, -0.1, -0.1, 0.3].map(miss => Point { ..mean, y: mean.y + miss })
  })

  found = fit(points, Options { max_bends: 3 })
  expect found.bends.size == corners.size and not found.leaves_pattern
}

test "a few stray points in a row aren't a pattern" {
  points = samples.along(200, 1.0, each(1..4), x => if 90.0 <= x <= 92.0 { 15.0 } else { 0.0 })
  expect not fit(points, Options { max_bends: 0 }).leaves_pattern
}

// The pin is at a y of 0, whose last digit is too small to pass the other misses off as rounding.
test "a point that's far heavier than the rest doesn't hide a pattern" {
  pin = Point { x: 17.5, y: 0.0, weight: each(1e12, 1e300) }
  lowered = samples.seasons(36).map(point => Point { ..point, y: point.y - 128.0 })
  expect fit(lowered + [pin], Options { max_bends: 0 }).leaves_pattern
}

test "a smooth curve stops at 24 bends, and leaves a pattern" {
  set_time_limit(120s)
  found = fit(samples.along(200, 0.0, 1, x => x * x))
  expect found.bends.size == 24 and found.leaves_pattern
}

test "with no limit, as many bends are tried as there's room for" {
  options = Options { max_bends: none, min_inputs: 2, lookahead: 100 }
  expect fit(samples.along(56, 1.0, 1, x => x), options).scores.size == 27
}

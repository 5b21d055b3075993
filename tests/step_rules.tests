// The rules that hold whatever the step is.

import random
import ../bends { Fit, Options, Point, Range, fit }
import ../fitting/student
import ./plain { Flats }
import ./samples
import ./views { places, positions }

fn takes_in(range: Range, other: Range) -> Bool { range.has(other.low) and range.has(other.high) }

fn check_against_free(found: Fit, free: Fit, step: F64) {
  for x in places(found) {
    over = x.abs().floor_mod(step)
    expect min(over, step - over) <= 2.0 * F64.epsilon() * x.abs()
  }

  expect found.scores.size <= free.bends.size + 1
  if found.bends.size < free.bends.size { return }
  for i, bend in found.bends { expect takes_in(bend.x_range, free.bends[i].x_range) }
  for i, segment in found.segments {
    expect takes_in(segment.slope_range, free.segments[i].slope_range)
  }
}

test "a fit with a step is the plain regression on its multiples" (seed: u32, flats: Flats) {
  points = each(samples.ragged(6 + seed % 13, seed), samples.abrupt(8 + seed % 11, seed))
  step = [0.1, 0.3, 0.5, 1.0, 2.5, 7.0, 100.0][seed % 7]
  options = Options { flat_first: flats.first, flat_last: flats.last, min_inputs: 2 + seed % 3 }
  found = fit(points, Options { ..options, step })
  check_against_free(found, fit(points, options), step)
  expect plain.has_enough_inputs(found.segments, points, options.min_inputs)

  expected = plain.fit_at(points, places(found), flats)
  for i, segment in found.segments { expect segment.slope.is_near(expected.coefficients[i], 1e-6) }
  error = points.sum(point => point.weight * (point.y - found.predict(point.x)).powi(2))
  expect error.is_near(expected.error, 1e-8 * error)
  expect found.leaves_pattern == plain.leaves_pattern(points, places(found), flats)

  variance = plain.variance(points, places(found), flats)
  expect found.noise.is_near(variance.sqrt(), 1e-8)
  (n, count) = (F64(points.size), found.bends.size)
  score = n * (variance / plain.variance(points, [], flats)).ln() + 2.0 * F64(count) * n.ln()
  expect found.scores[count].is_near(score, 1e-6)
}

test "every number of bends is tried that the free fit and the multiples allow" (seed: u32) {
  points = samples.zigzag(14, 3, 0.1, seed)
  step = 1.0 + F64(seed % 24) / 2.0
  options = Options { lookahead: 1, min_inputs: 2 + seed / 24 % 2 }
  tried = fit(points, Options { ..options, step }).scores.size
  expect tried == fit(points, options).bends.size + 1
    or not plain.least_error_on_multiples(points, tried, options.min_inputs, Flats {}, step)
      .is_finite()
}

test "a bend between two multiples isn't made of both, and the pattern that it leaves is marked" {
  points = samples.along(200, 0.1, 1, x => max(x, 105.0))
  expect not fit(points).leaves_pattern

  found = fit(points, Options { step: 10.0 })
  expect found.bends.size == 1 and found.scores.size == 2 and found.leaves_pattern
  expect found.bends[0].x_range.has(105.0)
}

test "a step with no multiple among the inputs leaves a straight line" {
  points = samples.along(30, 0.1, 1, x => max(x, 15.0))
  options = Options { flat_first: each(false, true) }
  expect fit(points, Options { ..options, step: each(29.0, 1e300) })
    == fit(points, Options { ..options, max_bends: 0 })
}

test "a bend whose multiple isn't worth its penalty is dropped" {
  points = samples.along(30, 0.0, 1, x => max(x, 5.0))
  found = fit(points, Options { step: 27.0 })
  expect fit(points).bends.size == 1 and found.bends == [] and found.scores.size == 2
}

test "a range ends where an F test against the fit on the multiples says, and isn't rounded" {
  points = samples.along(30, 1.0, each(1..=5), x => max(x, 13.0))
  found = fit(points, Options { step: 2.0, max_bends: 1 })
  t = student.critical_value(0.95, plain.degrees_of_freedom(points, 1, Flats {}))
  limit = plain.fit_at(points, places(found), Flats {}).error + t * t * found.noise.powi(2)
  for edge in [found.bends[0].x_range.low, found.bends[0].x_range.high] {
    expect plain.fit_at(points, [edge], Flats {}).error.is_near(limit, 1e-4 * limit)
  }
}

test "a very fine step leaves several bends where they are" (seed: u32) {
  points = each(samples.year(seed), samples.ragged(18, seed))
  (free, found) =
    (fit(points), fit(points, Options { step: [1e-9, 1e-15, 1e-300, 5e-324][seed % 4] }))
  expect found.bends.size == free.bends.size
  for i, bend in found.bends { expect bend.x.is_near(free.bends[i].x, 1e-6) }
}

test "with a step, the order of the points and the scale of the weights don't matter" (seed: u32) {
  var rng = random.new(seed)
  points = samples.ragged(14, seed)
  options = Options { step: 0.5, min_inputs: 2 }
  found = fit(points, options)
  expect fit(points.reversed(), options) == found

  factor = 10.0.pow(500.0 * rng.float() - 250.0)
  expect places(fit(points.map(point => Point { ..point, weight: factor * point.weight }), options))
    == places(found)
}

test "a stray stays if a coarse step leaves it within three times the noise" {
  var points = samples.along(40, 0.1, 1, x => 10.0 * max(x, 15.0))
  points[30].y += 5.0
  options = Options { max_strays: 5 }
  fine = fit(points, Options { ..options, step: 1.0 })
  expect positions(fine) == [30] and not fine.keeps_strays

  coarse = fit(points, Options { ..options, step: 10.0 })
  expect coarse.strays == [] and coarse.keeps_strays
}

test "a step only gets awkward numbers refused if even a straight line would be" (
  seed: u32,
  flats: Flats,
) {
  step = [1.0, 0.1, 7.0, 1e8, 1e300, 1e-300, 5e-324][seed % 7]
  check_awkward(samples.awkward(each(0.0, 0.05), seed), flats, step)
}

test "awkward numbers whose straight line is too extreme may be refused with a step" {
  check_awkward(samples.awkward(0.05, 481), Flats {}, 7.0)
}

fn check_awkward(points: [Point], flats: Flats, step: F64) {
  options = Options { flat_first: flats.first, flat_last: flats.last, min_inputs: 2 }
  free = fit(points, options) catch _ {
    expect fit(points, Options { ..options, step }) fails :too_extreme
    return
  }

  found = fit(points, Options { ..options, step }) catch problem {
    expect problem is :too_extreme
      and fit(points, Options { ..options, max_bends: 0 }) fails :too_extreme
    return
  }

  check_against_free(found, free, step)
  expect plain.has_enough_inputs(found.segments, points, 2)
}

test "a fit on the multiples that's too extreme gives way to one with fewer bends" {
  // Lines that bend at 2 or 4 come apart by underflow.
  ys = [8.0, 7.0, 2.0, 0.0, 3.0, 9.0, 7.0]
  points = List.filled_by(7, i => Point {
    x: F64(i),
    y: ys[i],
    weight: if i == 3 { 1.7e308 } else { 1e-13 },
  })

  expect fit(points, Options { min_inputs: 2 }).bends.size == 1
  expect fit(points, Options { min_inputs: 2, step: 2.0 })
    == fit(points, Options { min_inputs: 2, max_bends: 0 })
}

test "a step is refused if the only line that it leaves has a noise that no float can hold" {
  points = List.filled_by(21, i => Point { x: F64(i), y: 1e160 * F64(i - 10).abs(), weight: 1e300 })
  expect places(fit(points, Options { step: 5.0 })) == [10.0]
  expect fit(points, Options { step: 100.0 }) fails :too_extreme
}

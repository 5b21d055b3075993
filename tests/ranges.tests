import ../bends { Fit, Options, Point, Range, fit }
import ../fitting/student
import ./plain { Flats }
import ./samples

// The most error that a plausible fit may have, at 95% confidence.
fn error_limit(points: [Point], found: Fit, flats: Flats) -> F64 {
  places = found.bends.map(bend => bend.x)
  t = student.critical_value(0.95, plain.degrees_of_freedom(points, places.size, flats))
  plain.fit_at(points, places, flats).error + t * t * plain.variance(points, places, flats)
}

test "a lone bend's range ends where a plain regression becomes implausible" (
  seed: u32,
  flats: Flats,
) {
  check_lone_range(seed, flats)
}

test "an edge is found closely where the error rises steeply" {
  check_lone_range(3255391366, Flats { first: true })
}

fn check_lone_range(seed: Int, flats: Flats) {
  points = samples.ragged(16, seed)
  found = fit(points, Options { flat_first: flats.first, flat_last: flats.last, max_bends: 1 })
  [bend] = found.bends else return
  limit = error_limit(points, found, flats)
  xs = plain.distinct_xs(points)
  for step in 1..200 {
    x = xs[0] + (xs[15] - xs[0]) * F64(step) / 200.0
    if plain.fit_at(points, [x], flats).error < limit * 0.9999 { expect bend.x_range.has(x) }
  }

  for edge in [bend.x_range.low, bend.x_range.high] {
    if edge == xs[0] or edge == xs[15] {
      expect bend.is_poorly_located
      just_inside = edge.clamp(xs[0] + 1e-4, xs[15] - 1e-4)
      expect plain.fit_at(points, [just_inside], flats).error < limit * 1.001
    } else {
      expect plain.fit_at(points, [edge], flats).error.is_near(limit, 1e-4 * limit)
    }
  }
}

test "a bend's range allows for its neighbor moving too" {
  points = samples.along(30, 0.5, each(1..6), x => x.clamp(10.5, 18.5))
  found = fit(points, Options { max_bends: 2 })
  limit = error_limit(points, found, Flats {})
  for edge in [found.bends[0].x_range.low, found.bends[0].x_range.high] {
    errors =
      List.filled_by(800, i => plain.fit_at(points, [edge, 15.0 + F64(i) / 100.0], Flats {}).error)
    expect errors.min() is some(least) and least.is_near(limit, 1e-4 * limit)
  }
}

test "a clear bend isn't marked, and its range widens with the confidence" {
  points = samples.along(40, 1.0, 1, x => max(x, 20.0))
  usual = fit(points).bends[0]
  wider = fit(points, Options { confidence: 0.999 }).bends[0]
  expect usual.x_range.has(20.0) and not usual.is_poorly_located
  expect wider.x_range.low < usual.x_range.low and usual.x_range.high < wider.x_range.high
}

test "an exact bend has next to no range, even beside the end" {
  [bend] = fit(samples.along(20, 0.0, 1, x => max(x, 2.0))).bends else panic("there's one bend")
  expect bend.x_range.high - bend.x_range.low < 1e-8 and not bend.is_poorly_located
}

test "a bend is poorly located if the points never level off" {
  points = samples.along(30, 2.0, 1, x => x)
  first = fit(points, Options { flat_first: true }).bends[0]
  last = fit(points, Options { flat_last: true }).bends[0]
  expect first.is_poorly_located and first.x_range.low == 0.0
  expect last.is_poorly_located and last.x_range.high == 29.0
}

test "a bend that rests on one stray point at the end is poorly located" {
  points = samples.along(30, 1.0, 1, x => if x == 29.0 { 8.0 } else { 0.0 })
  expect fit(points).bends.map(bend => bend.is_poorly_located) == [true]
}

test "a straight line's slope has the textbook interval" {
  points = List.filled_by(5, i => Point { x: F64(i), y: [2.0, 4.0, 5.0, 4.0, 5.0][i] })
  range = fit(points).segments[0].slope_range
  margin = 3.182446 * (2.4 / 3.0 / 10.0).sqrt()
  expect range.low.is_near(0.6 - margin, 1e-4) and range.high.is_near(0.6 + margin, 1e-4)
}

test "a slope's range allows for the bend moving too" {
  points = samples.along(24, 1.5, each(1..9), x => max(x, 11.5))
  found = fit(points, Options { max_bends: 1 })
  limit = error_limit(points, found, Flats {})
  segment = each(0, 1)
  range = found.segments[segment].slope_range
  for edge in [range.low, range.high] {
    // Once that slope is taken out of the points, a segment that has it is flat.
    sheared = points.map(point => Point { ..point, y: point.y - edge * point.x })
    least = plain.least_error(sheared, 1, 3, Flats { first: segment == 0, last: segment == 1 })
    expect least.is_near(limit, 1e-4 * limit)
  }
}

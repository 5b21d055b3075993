// The owner's cases for putting bends on the multiples of a step.

import ../bends { Fit, Options, Point, fit }
import ./owner { bills }
import ./views { places }

fn fit_flat_last(points: [Point], step: F64?) -> Fit {
  fit(points, Options { flat_last: true, step })
}

fn corners(found: Fit) -> List<(F64, F64)> { found.bends.map(bend => (bend.x, bend.y.round_to(2))) }

fn slopes(found: Fit) -> List<F64> { found.segments.map(segment => segment.slope.round_to(3)) }

test "the bills bend at a whole degree, and the lines are fitted for it" {
  found = fit_flat_last(bills(), 1.0)
  expect corners(found) == [(15.0, 39.63)] and slopes(found) == [-5.967, 0.0]
  expect found.noise.round_to(2) == 16.48 and found.predict(0.0).round_to(2) == 129.14
  expect found.scores.map(score => score.round_to(2)) == [0.0, -55.99]

  (bend, free) = (found.bends[0], fit_flat_last(bills(), none).bends[0])
  expect bend.x_range.has(free.x_range.low) and bend.x_range.has(free.x_range.high)
  expect not bend.is_poorly_located
}

test "finer steps come ever closer to the bend without one" {
  halves = fit_flat_last(bills(), 0.5)
  expect corners(halves) == [(14.5, 40.23)] and slopes(halves) == [-6.172, 0.0]
  expect halves.noise.round_to(2) == 15.82
  expect places(fit_flat_last(bills(), 0.1)) == [14.6]

  [x] = places(fit_flat_last(bills(), each(1e-9, 1e-300))) else panic("there's one bend")
  expect x.is_near(fit_flat_last(bills(), none).bends[0].x, 1e-6)
}

test "multiples are counted from 0, below it too" {
  found = fit_flat_last(bills().map(point => Point { ..point, x: point.x - 20.3 }), 1.0)
  expect corners(found) == [(-6.0, 40.49)] and slopes(found) == [-6.256, 0.0]
}

test "the multiple that fits best needn't be the nearest" {
  points = bills(69)
  expect fit_flat_last(points, none).bends[0].x.round_to(2) == 14.91

  found = fit_flat_last(points, 2.0)
  expect places(found) == [16.0] and slopes(found) == [-5.602, 0.0]
  expect found.noise.round_to(2) == 17.54
  error = points.sum(point => point.weight * (point.y - found.predict(point.x)).powi(2))
  expect error.round() == 2768.0
}

test "a stray's miss is from the lines on the multiples" {
  found = fit(bills(165), Options { flat_last: true, max_strays: 3, step: 1.0 })
  expect found.strays.map(stray => (stray.position, stray.miss.round_to(2))) == [(3, 96.41)]
  expect corners(found) == [(15.0, 39.99)] and found.noise.round_to(2) == 16.12
  expect not found.keeps_strays
}

test "a year of days bends at two half degrees" {
  points = owner.in_all_weathers(365, 3.0, x => {
    100.0 + 6.0 * max(0.0, 13.9 - x) + 8.0 * max(0.0, x - 19.1)
  })

  found = fit(points, Options { step: 0.5 })
  expect places(found) == [14.0, 19.0] and slopes(found) == [-5.98, 0.023, 7.933]
  expect found.noise.round_to(3) == 6.052
}

test "a line stays straight, an exact bend stays put, and a bad step is refused for either" {
  line = owner.wobbly(20, x => 2.0 * x)
  straight = fit(line, Options { step: 1.0 })
  expect slopes(straight) == [1.991] and straight.segments == fit(line).segments

  vee = List.filled_by(21, i => Point { x: F64(i), y: F64(i - 10).abs() })
  bent = fit(vee, Options { step: 2.5 })
  expect places(bent) == [10.0] and slopes(bent) == [-1.0, 1.0]

  step = each(0.0, -0.0, -1.0, F64.nan(), F64.infinity(), -F64.infinity())
  expect fit(each(line, vee), Options { step }) fails :bad_option(_)
}

test "a year of hours bends at 14" {
  found = fit_flat_last(owner.hourly_year(), each(0.5, 0.001))
  expect places(found) == [14.0] and found.noise.round_to(2) == 2.0
}

// The owner's cases for putting bends on the multiples of a step.

import ../bends { Fit, Options, Point, fit }

fn wobble(i: Int) -> F64 { [2.0, -1.0, -3.0, 1.0, 3.0, -2.0, 0.0][i % 7] }

fn readings(count: Size, noise: F64, curve: fn(F64) -> F64) -> List<Point> {
  List.filled_by(count, i => {
    x = F64(59 * i % 300 - 50) / 10.0
    Point { x, y: curve(x) + noise * wobble(i) }
  })
}

// The bills, with the given reading for the one at 10.2 degrees.
fn bills(reading: Int = 65) -> List<Point> {
  xs = [-1.5, 0.8, 5.1, 10.2, 15.6, 19.4, 22.3, 21.5, 17.0, 11.8, 6.3, 1.9]
  ys = [141, 121, 101, reading, 43, 38, 41, 37, 42, 60, 88, 119]
  days = [33, 28, 30, 31, 29, 32, 30, 31, 30, 29, 33, 29]
  List.filled_by(12, i => Point { x: xs[i], y: F64(ys[i]), weight: F64(days[i]) })
}

fn heating(points: [Point], step: F64?) -> Fit { fit(points, Options { flat_last: true, step }) }

fn places(found: Fit) -> List<F64> { found.bends.map(bend => bend.x) }

fn corners(found: Fit) -> List<(F64, F64)> { found.bends.map(bend => (bend.x, bend.y.round_to(2))) }

fn slopes(found: Fit) -> List<F64> { found.segments.map(segment => segment.slope.round_to(3)) }

test "the bills bend at a whole degree, and the lines are fitted for it" {
  found = heating(bills(), 1.0)
  expect corners(found) == [(15.0, 39.63)] and slopes(found) == [-5.967, 0.0]
  expect found.noise.round_to(2) == 16.48 and found.predict(0.0).round_to(2) == 129.14
  expect found.scores.map(score => score.round_to(2)) == [0.0, -55.99]

  (bend, free) = (found.bends[0], heating(bills(), none).bends[0])
  expect bend.x_range.has(free.x_range.low) and bend.x_range.has(free.x_range.high)
  expect not bend.is_poorly_located
}

test "finer steps come ever closer to the bend without one" {
  halves = heating(bills(), 0.5)
  expect corners(halves) == [(14.5, 40.23)] and slopes(halves) == [-6.172, 0.0]
  expect halves.noise.round_to(2) == 15.82
  expect places(heating(bills(), 0.1)) == [14.6]

  [x] = places(heating(bills(), each(1e-9, 1e-300))) else panic("there's one bend")
  expect x.is_near(heating(bills(), none).bends[0].x, 1e-6)
}

test "multiples are counted from 0, below it too" {
  found = heating(bills().map(point => Point { ..point, x: point.x - 20.3 }), 1.0)
  expect corners(found) == [(-6.0, 40.49)] and slopes(found) == [-6.256, 0.0]
}

test "the multiple that fits best needn't be the nearest" {
  points = bills(69)
  expect heating(points, none).bends[0].x.round_to(2) == 14.91

  found = heating(points, 2.0)
  expect places(found) == [16.0] and slopes(found) == [-5.602, 0.0]
  expect found.noise.round_to(2) == 17.54
  error = points.sum(point => point.weight * (point.y - found.predict(point.x)).powi(2))
  expect error.round() == 2768.0
}

test "a stray's miss is from the lines on the multiples" {
  found = fit(bills(165), Options { flat_last: true, max_strays: 3, step: 1.0 })
  expect found.strays.map(stray => (stray.position, stray.miss.round_to(2))) == [(3, 96.41)]
  expect corners(found) == [(15.0, 39.99)] and found.noise.round_to(2) == 16.12
  expect not found.keeps_strays
}

test "a year of days bends at two half degrees" {
  points = readings(365, 3.0, x => 100.0 + 6.0 * max(0.0, 13.9 - x) + 8.0 * max(0.0, x - 19.1))
  found = fit(points, Options { step: 0.5 })
  expect places(found) == [14.0, 19.0] and slopes(found) == [-5.98, 0.023, 7.933]
  expect found.noise.round_to(3) == 6.052
}

test "a line stays straight, an exact bend stays put, and a bad step is refused for either" {
  line = List.filled_by(20, i => Point { x: F64(i), y: 2.0 * F64(i) + wobble(i) })
  straight = fit(line, Options { step: 1.0 })
  expect slopes(straight) == [1.991] and straight.segments == fit(line).segments

  vee = List.filled_by(21, i => Point { x: F64(i), y: F64(i - 10).abs() })
  bent = fit(vee, Options { step: 2.5 })
  expect places(bent) == [10.0] and slopes(bent) == [-1.0, 1.0]

  step = each(0.0, -0.0, -1.0, F64.nan(), F64.infinity(), -F64.infinity())
  expect fit(each(line, vee), Options { step }) fails :bad_option(_)
}

test "a year of hours bends at 14" {
  found = heating(readings(8760, 1.0, x => 100.0 + 6.0 * max(0.0, 14.0 - x)), each(0.5, 0.001))
  expect places(found) == [14.0] and found.noise.round_to(2) == 2.0
}

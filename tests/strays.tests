// The owner's cases for setting strays aside. Their numbers are given to within 0.01.

import ../bends { Fit, Options, Point, fit }
import ./owner { bills, doses, heating, readings, wobble, wobbly }
import ./samples
import ./views { positions, rounded_places }

fn check_strays(found: Fit, expected: [(Int, F64)]) {
  expect positions(found) == expected.map(stray => stray.0) and not found.keeps_strays
  for i, stray in found.strays { expect stray.miss.is_near(expected[i].1, 0.01) }
}

fn check_bend(found: Fit, x: F64, low: F64, high: F64) {
  expect found.bends.size == 1
  bend = found.bends[0]
  expect bend.x.is_near(x, 0.01)
  expect bend.x_range.low.is_near(low, 0.01) and bend.x_range.high.is_near(high, 0.01)
}

test "a mistyped bill is set aside" {
  points = bills(165)
  options = Options { flat_last: true, max_strays: 3 }
  found = fit(points, options)
  check_strays(found, [(3, 96.96)])
  check_bend(found, 14.83, 13.61, 16.60)
  expect found.noise.is_near(16.04, 0.01)

  misled = fit(points, Options { flat_last: true })
  check_strays(misled, [])
  expect misled.bends.map(bend => (bend.x.round_to(2), bend.is_poorly_located)) == [(19.4, true)]

  check_strays(fit([Point { x: 5.0, y: 1e6, weight: 0.0 }] + points, options), [(4, 96.96)])

  mended = fit(bills(), options)
  check_strays(mended, [])
  expect rounded_places(mended, 2) == [14.58]
}

test "four bad days are set aside, or the worst of them if only one may go" {
  var points = owner.daily_year()
  options = Options { flat_last: true, max_strays: 10 }
  check_strays(fit(points, options), [])

  for i, y in [0.0, 0.0, 0.0, 700.0] { points[40 + i].y = y }
  found = fit(points, options)
  check_strays(found, [(40, -100.04), (41, -202.56), (42, -167.18), (43, 568.19)])
  check_bend(found, 14.0, 13.9, 14.1)
  expect found.noise.is_near(2.01, 0.01)

  misled = fit(points, Options { flat_last: true })
  expect misled.bends.size == 4 and misled.noise.is_near(28.35, 0.01) and not misled.keeps_strays

  limited = fit(points, Options { ..options, max_strays: 1 })
  expect positions(limited) == [43] and limited.keeps_strays
}

test "a failed thermometer's reading is set aside, though a bend would reach it" {
  var points = owner.daily_year()
  points[200].x = -99.0
  found = fit(points, Options { flat_last: true, max_strays: 10 })
  check_strays(found, [(200, -620.60)])
  expect found.bends.size == 1 and found.segments[0].start.x == -5.0

  misled = fit(points, Options { flat_last: true })
  expect misled.bends.size == 2 and misled.bends[0].x.is_near(-4.9, 0.01)
}

test "exact points lose a stray, and nothing that's only rounding" {
  options = Options { max_strays: 5 }
  var points = List.filled_by(21, i => Point { x: F64(i), y: F64(i - 10).abs() })
  check_strays(fit(points, options), [])
  check_strays(fit(points.map(point => Point { ..point, y: 0.1 * point.x }), options), [])

  points[5].y = 50.0
  found = fit(points, options)
  check_strays(found, [(5, 45.0)])
  check_bend(found, 10.0, 10.0, 10.0)
  expect found.noise.is_finite() and found.scores.all(score => score.is_finite())
}

test "a late bend, a distant point and a heavy one are no strays" {
  late_bend = wobbly(30, x => 100.0 + 20.0 * max(0.0, x - 26.5))
  expect rounded_places(fit(late_bend), 2) == [26.44]

  line = wobbly(20, x => 2.0 * x)
  points = each(
    late_bend,
    line + [Point { x: 200.0, y: 410.0 }],
    line + [Point { x: 10.5, y: 21.0, weight: 1e12 }],
  )

  expect fit(points, Options { max_strays: 5 }) == fit(points)
}

test "no more than a quarter of the points go" {
  var points = wobbly(12, _ => 100.0)
  for i, y in [1e3, 1e5, 1e7, 1e9] { points[1 + 3 * i].y = y }
  found = fit(points, Options { max_strays: 100 })
  expect positions(found) == [4, 7, 10] and found.keeps_strays
  expect fit(points, Options { max_strays: -1 }) fails :bad_option(_)
}

test "a stray stays if the rest have too few inputs without it" {
  points =
    List.filled_by(14, i => Point { x: F64(i / 7), y: wobble(i) }) + [Point { x: 2.0, y: 500.0 }]
  found = fit(points, Options { max_strays: 3 })
  expect found.strays == [] and found.keeps_strays and found.segments[0].slope.is_near(125.0, 0.01)
  expect fit(points, Options { max_strays: -1 }) fails :bad_option(_)
}

test "a hundred dropouts in a year of hours are set aside" {
  var points = owner.hourly_year()
  dropouts = List.filled_by(100, i => 87 * i)
  for i in dropouts { points[i].y = 0.0 }
  found = fit(points, Options { flat_last: true, max_strays: 200 })
  expect positions(found) == dropouts and not found.keeps_strays
  expect rounded_places(found, 2) == [14.0] and found.noise.is_near(2.0, 0.01)
}

// Checks that just the given points went, and that the rest have one bend and no mark.
fn check_cleared(found: Fit, gone: [Int], bend: F64) {
  expect positions(found) == gone and not found.keeps_strays and not found.leaves_pattern
  expect found.bends.size == 1 and found.bends[0].x.is_near(bend, 0.01)
}

test "a -9999 doesn't hide a dropout" {
  var points = readings(24)
  points[1].y = 0.0
  points[9].y = -9999.0
  found = fit(points, Options { flat_last: true, max_strays: 5 })
  check_cleared(found, [1, 9], 14.19)
  expect found.strays[0].miss.is_near(-178.2, 0.1) and found.strays[1].miss.is_near(-10129.5, 0.1)
  expect found.segments[0].slope.is_near(-5.97, 0.01) and found.noise.is_near(2.09, 0.01)
}

test "a -9999 doesn't hide a dropout among twelve bills" {
  var points = bills()
  points[6].y = -9999.0
  points[11].y = 0.0
  found = fit(points, Options { flat_last: true, max_strays: 3 })
  check_cleared(found, [6, 11], 14.62)
  expect found.segments[0].slope.is_near(-6.12, 0.01) and found.noise.is_near(17.64, 0.01)
}

test "a dropout at the last x goes, and the readings before it stay" {
  responses = [99, 100, 100, 99, 101, 100, 99, 100, 100, 99, 140, 220, 380, 0]
  var points = samples.listed(doses, responses)
  options = Options { flat_first: true, max_strays: 3 }
  found = fit(points, options)
  check_cleared(found, [13], 17.985)
  check_strays(found, [(13, -700.0)])
  expect found.segments[1].slope.is_near(20.0, 0.01) and found.noise.is_near(0.64, 0.001)

  points[13].y = 700.0
  check_strays(fit(points, options), [])
}

test "a dropout at the last x doesn't get a bend of its own" {
  points = wobbly(15, x => 100.0 + 20.0 * max(0.0, x - 9.0)) + [Point { x: 17.0, y: 0.0 }]
  found = fit(points, Options { flat_first: true, max_strays: 3 })
  expect positions(found) == [15] and found.bends.size == 1 and not found.keeps_strays
}

test "good readings in two pairs stay, with or without a dropout elsewhere" {
  xs = [1.9, 2.8, 6.1, 6.5, 10.1, 11.4, 14.0, 16.5, 17.4, 20.7, 21.8, 24.7]
  ys = [119, 126, 160, 165, 170, 169, 169, 171, 171, 172, 169, 170]
  var points = samples.listed(xs, ys)
  options = Options { flat_last: true, max_strays: 3 }
  clean = fit(points, options)
  check_cleared(clean, [], 7.07)
  expect clean.segments[0].slope.is_near(10.08, 0.01) and clean.noise.is_near(1.13, 0.01)

  points[8].y = 0.0
  found = fit(points, options)
  check_cleared(found, [8], 7.05)
  expect found.noise.is_near(1.15, 0.01)
}

test "exact points that are given twice stay" {
  xs = [2.0, 3.8, 8.1, 9.6, 15.3, 18.1, 21.0, 22.1]
  points = xs.map(x => Point { x, y: heating(x) })
  check_cleared(fit(points + points, Options { flat_last: true, max_strays: 4 }), [], 14.0)
}

test "exact points stay beside a -9999" {
  xs = [0.1, 4.0, 4.6, 8.3, 9.9, 11.1, 13.8, 15.2, 16.7, 18.9, 21.5]
  points = xs.map(x => Point { x, y: (40.0 + 6.0 * max(0.0, 11.0 - x)).round_to(1) })
  options = Options { flat_last: true, max_strays: 3 }
  check_cleared(fit(points + [Point { x: 24.7, y: -9999.0 }], options), [11], 11.0)
}

fn with_dropouts(take points: List<Point>, first: Size, count: Size) -> List<Point> {
  for edit point in points[first..first + count] { point.y = 0.0 }
  points
}

test "five dropouts in a row go, though bends could follow them" {
  (first, bend) = each((5, 14.23), (6, 14.20), (7, 13.86), (8, 14.27), (9, 14.30))
  found = fit(with_dropouts(readings(24), first, 5), Options { flat_last: true, max_strays: 6 })
  check_cleared(found, List.filled_by(5, i => first + i), bend)
  if first == 7 {
    expect found.segments[0].slope.is_near(-6.09, 0.01) and found.noise.is_near(2.12, 0.01)
  }
}

test "five dropouts go from longer readings too, but six are a real level" {
  options = Options { flat_last: true, max_strays: 10 }
  check_cleared(fit(with_dropouts(readings(40), 20, 5), options), [20, 21, 22, 23, 24], 14.06)
  check_strays(fit(with_dropouts(readings(40), 20, 6), options), [])
}

test "a noisy run at the end goes whole" {
  found = fit(wobbly(40, x => if x < 35.0 { 100.0 } else { 60.0 }), Options { max_strays: 10 })
  expect positions(found) == [35, 36, 37, 38, 39] and found.bends == []
}

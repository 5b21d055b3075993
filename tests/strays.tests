// The owner's cases for setting strays aside, by topic. Each number is right to the decimals that
// it's rounded to.

import ../bends { Fit, Options, Point, fit }
import ./owner { bills, doses, heating, readings, wobble, wobbly }
import ./samples
import ./views { places, positions, rounded_places, rounded_ranges }

// Checks that just the given points went, and that the fit has neither mark.
fn check_gone(found: Fit, gone: [Int]) {
  expect positions(found) == gone and not found.keeps_strays and not found.leaves_pattern
}

fn misses(found: Fit, decimals: Int) -> List<F64> {
  found.strays.map(stray => stray.miss.round_to(decimals))
}

fn with_dropouts(take points: List<Point>, first: Size, count: Size) -> List<Point> {
  for edit point in points[first..first + count] { point.y = 0.0 }
  points
}

// Wild readings

test "a mistyped bill is set aside" {
  points = bills(165)
  options = Options { flat_last: true, max_strays: 3 }
  found = fit(points, options)
  check_gone(found, [3])
  expect misses(found, 2) == [96.96] and found.noise.round_to(2) == 16.04
  expect rounded_places(found, 2) == [14.83] and rounded_ranges(found, 2) == [(13.61, 16.60)]

  misled = fit(points, Options { flat_last: true })
  check_gone(misled, [])
  expect rounded_places(misled, 2) == [19.4] and misled.bends[0].is_poorly_located

  shifted = fit([Point { x: 5.0, y: 1e6, weight: 0.0 }] + points, options)
  check_gone(shifted, [4])
  expect misses(shifted, 2) == [96.96]

  mended = fit(bills(), options)
  check_gone(mended, [])
  expect rounded_places(mended, 2) == [14.58]
}

test "a failed thermometer's reading is set aside, though a bend would reach it" {
  var points = owner.daily_year()
  points[200].x = -99.0
  found = fit(points, Options { flat_last: true, max_strays: 10 })
  check_gone(found, [200])
  expect misses(found, 2) == [-620.60]
  expect found.bends.size == 1 and found.segments[0].start.x == -5.0

  misled = fit(points, Options { flat_last: true })
  expect misled.bends.size == 2 and misled.bends[0].x.round_to(2) == -4.9
}

test "a hundred dropouts in a year of hours are set aside" {
  var points = owner.hourly_year()
  dropouts = List.filled_by(100, i => 87 * i)
  for i in dropouts { points[i].y = 0.0 }
  found = fit(points, Options { flat_last: true, max_strays: 200 })
  check_gone(found, dropouts)
  expect rounded_places(found, 2) == [14.0] and found.noise.round_to(2) == 2.0
}

test "a -9999 doesn't hide a dropout" {
  var points = readings(24)
  points[1].y = 0.0
  points[9].y = -9999.0
  found = fit(points, Options { flat_last: true, max_strays: 5 })
  check_gone(found, [1, 9])
  expect misses(found, 1) == [-178.2, -10129.5] and rounded_places(found, 2) == [14.19]
  expect found.segments[0].slope.round_to(2) == -5.97 and found.noise.round_to(2) == 2.09
}

test "a -9999 doesn't hide a dropout among twelve bills" {
  var points = bills()
  points[6].y = -9999.0
  points[11].y = 0.0
  found = fit(points, Options { flat_last: true, max_strays: 3 })
  check_gone(found, [6, 11])
  expect rounded_places(found, 2) == [14.62]
  expect found.segments[0].slope.round_to(2) == -6.12 and found.noise.round_to(2) == 17.64
}

// Dropouts at an end of the data

test "a dropout at the last x goes, and the readings before it stay" {
  var points =
    samples.listed(doses, [99, 100, 100, 99, 101, 100, 99, 100, 100, 99, 140, 220, 380, 0])
  options = Options { flat_first: true, max_strays: 3 }
  found = fit(points, options)
  check_gone(found, [13])
  expect misses(found, 2) == [-700.0] and rounded_places(found, 3) == [17.985]
  expect found.segments[1].slope.round_to(2) == 20.0 and found.noise.round_to(3) == 0.640

  points[13].y = 700.0
  check_gone(fit(points, options), [])
}

test "a dropout at the last x doesn't get a bend of its own" {
  points = wobbly(15, x => 100.0 + 20.0 * max(0.0, x - 9.0)) + [Point { x: 17.0, y: 0.0 }]
  found = fit(points, Options { flat_first: true, max_strays: 3 })
  check_gone(found, [15])
  expect found.bends.size == 1
}

test "dropouts at both ends go, and the lines span only the rest" {
  var points = readings(24)
  for i in [0, 23] { points[i].y = 0.0 }
  found = fit(points, Options { max_strays: 3 })
  check_gone(found, [0, 23])
  expect misses(found, 2) == [-183.21, -100.79] and rounded_places(found, 2) == [14.28]
  expect found.segments[0].start.x == 1.0 and found.segments[1].end.x == 22.0
  expect found.predict(-10.0).round_to(2) == 242.15 and found.predict(40.0).round_to(2) == 104.23
}

// Dropouts in a row

test "five dropouts in a row go, though bends could follow them" {
  (first, bend) = each((5, 14.23), (6, 14.20), (7, 13.86), (8, 14.27), (9, 14.30))
  found = fit(with_dropouts(readings(24), first, 5), Options { flat_last: true, max_strays: 6 })
  check_gone(found, List.filled_by(5, i => first + i))
  expect rounded_places(found, 2) == [bend]
  if first == 7 {
    expect found.segments[0].slope.round_to(2) == -6.09 and found.noise.round_to(2) == 2.12
  }
}

test "five dropouts go from longer readings too, but six are a real level" {
  options = Options { flat_last: true, max_strays: 10 }
  found = fit(with_dropouts(readings(40), 20, 5), options)
  check_gone(found, [20, 21, 22, 23, 24])
  expect rounded_places(found, 2) == [14.06]

  check_gone(fit(with_dropouts(readings(40), 20, 6), options), [])
}

test "six dropouts go if the minimum of inputs is four" {
  options = Options { flat_last: true, max_strays: 10, min_inputs: 4 }
  found = fit(with_dropouts(readings(40), 20, 6), options)
  check_gone(found, [20, 21, 22, 23, 24, 25])
  expect rounded_places(found, 2) == [14.08] and found.noise.round_to(2) == 2.12
}

test "five dropouts go with a step too" {
  options = Options { flat_last: true, max_strays: 6, step: 0.5 }
  found = fit(with_dropouts(readings(24), 7, 5), options)
  check_gone(found, [7, 8, 9, 10, 11])
  expect misses(found, 2)[0] == -141.87
  expect places(found) == [14.0] and found.bends[0].y.round_to(2) == 99.67
  expect found.segments[0].slope.round_to(3) == -6.027 and found.noise.round_to(2) == 2.13
}

test "five low, noisy readings at the end all go" {
  found = fit(wobbly(40, x => if x < 35.0 { 100.0 } else { 60.0 }), Options { max_strays: 10 })
  check_gone(found, [35, 36, 37, 38, 39])
  expect found.bends == []
}

// Good readings that could be mistaken for strays

test "a late bend, a distant point and a heavy one are no strays" {
  late_bend = wobbly(30, x => 100.0 + 20.0 * max(0.0, x - 26.5))
  expect rounded_places(fit(late_bend), 2) == [26.44]

  line = wobbly(20, x => 2.0 * x)
  points = each(
    late_bend,
    line + [Point { x: 200.0, y: 410.0 }],
    line + [Point { x: 10.5, y: 21.0, weight: 1e12 }],
  )

  expect fit(points, Options { max_strays: 5 }) == fit(points)
}

test "good readings in two pairs stay, with or without a dropout elsewhere" {
  xs = [1.9, 2.8, 6.1, 6.5, 10.1, 11.4, 14.0, 16.5, 17.4, 20.7, 21.8, 24.7]
  var points = samples.listed(xs, [119, 126, 160, 165, 170, 169, 169, 171, 171, 172, 169, 170])
  options = Options { flat_last: true, max_strays: 3 }
  clean = fit(points, options)
  check_gone(clean, [])
  expect rounded_places(clean, 2) == [7.07]
  expect clean.segments[0].slope.round_to(2) == 10.08 and clean.noise.round_to(2) == 1.13

  points[8].y = 0.0
  found = fit(points, options)
  check_gone(found, [8])
  expect rounded_places(found, 2) == [7.05] and found.noise.round_to(2) == 1.15
}

// Exact points

test "exact points lose a stray, and nothing that's only rounding" {
  options = Options { max_strays: 5 }
  var points = List.filled_by(21, i => Point { x: F64(i), y: F64(i - 10).abs() })
  check_gone(fit(points, options), [])
  check_gone(fit(points.map(point => Point { ..point, y: 0.1 * point.x }), options), [])

  points[5].y = 50.0
  found = fit(points, options)
  check_gone(found, [5])
  expect misses(found, 2) == [45.0]
  expect rounded_places(found, 2) == [10.0] and rounded_ranges(found, 2) == [(10.0, 10.0)]
  expect found.noise.is_finite() and found.scores.all(score => score.is_finite())
}

test "exact points that are given twice stay" {
  points = [2.0, 3.8, 8.1, 9.6, 15.3, 18.1, 21.0, 22.1].map(x => Point { x, y: heating(x) })
  found = fit(points + points, Options { flat_last: true, max_strays: 4 })
  check_gone(found, [])
  expect rounded_places(found, 2) == [14.0]
}

test "exact points stay beside a -9999" {
  xs = [0.1, 4.0, 4.6, 8.3, 9.9, 11.1, 13.8, 15.2, 16.7, 18.9, 21.5]
  points = xs.map(x => Point { x, y: (40.0 + 6.0 * max(0.0, 11.0 - x)).round_to(1) })
  found = fit(points + [Point { x: 24.7, y: -9999.0 }], Options { flat_last: true, max_strays: 3 })
  check_gone(found, [11])
  expect rounded_places(found, 2) == [11.0]
}

// Strays that have to stay

test "four bad days are set aside, or the worst of them if only one may go" {
  var points = owner.daily_year()
  options = Options { flat_last: true, max_strays: 10 }
  check_gone(fit(points, options), [])

  for i, y in [0.0, 0.0, 0.0, 700.0] { points[40 + i].y = y }
  found = fit(points, options)
  check_gone(found, [40, 41, 42, 43])
  expect misses(found, 2) == [-100.04, -202.56, -167.18, 568.19] and found.noise.round_to(2) == 2.01
  expect rounded_places(found, 2) == [14.0] and rounded_ranges(found, 2) == [(13.9, 14.1)]

  misled = fit(points, Options { flat_last: true })
  expect misled.bends.size == 4 and misled.noise.round_to(2) == 28.35 and not misled.keeps_strays

  limited = fit(points, Options { ..options, max_strays: 1 })
  expect positions(limited) == [43] and limited.keeps_strays
}

test "if only one may go, a -9999 does, and the dropout that stays hides the bend" {
  var points = readings(24)
  points[1].y = 0.0
  points[9].y = -9999.0
  found = fit(points, Options { flat_last: true, max_strays: 1 })
  expect positions(found) == [9] and misses(found, 2) == [-10117.43] and found.keeps_strays
  expect found.bends == [] and found.noise.round_to(2) == 38.26
}

test "no more than a quarter of the points go" {
  var points = wobbly(12, _ => 100.0)
  for i, y in [1e3, 1e5, 1e7, 1e9] { points[1 + 3 * i].y = y }
  found = fit(points, Options { max_strays: 100 })
  expect positions(found) == [4, 7, 10] and found.keeps_strays
}

test "a stray stays if the rest have too few inputs without it" {
  points =
    List.filled_by(14, i => Point { x: F64(i / 7), y: wobble(i) }) + [Point { x: 2.0, y: 500.0 }]
  found = fit(points, Options { max_strays: 3 })
  expect positions(found) == [] and found.keeps_strays
  expect found.segments[0].slope.round_to(2) == 125.0
}

// The owner's cases with no strays and no step. A number that isn't rounded here is right to within
// 0.01.

import ../bends { Fit, Options, Point, Range, fit }
import ./owner { bills, degrees, heating, wobble }
import ./samples
import ./views { rounded_places, rounded_ranges }

// Within 1 of a building that heats below 14 degrees, and cools above 19.
const two_bend_usage = [185, 171, 160, 143, 123, 112, 101, 99, 116, 133, 147, 164]

// An estimate, and the low and high edges of its range.
type Expected = (F64, F64, F64)

fn check_estimate(value: F64, range: Range, expected: Expected) {
  expect value.is_near(expected.0, 0.01)
  expect range.low.is_near(expected.1, 0.01)
  expect range.high.is_near(expected.2, 0.01)
}

fn check_bends(found: Fit, expected: [Expected]) {
  expect found.bends.size == expected.size
  for i, bend in found.bends {
    check_estimate(bend.x, bend.x_range, expected[i])
    expect not bend.is_poorly_located
  }
}

fn check_slope(found: Fit, segment: Int, expected: Expected) {
  check_estimate(found.segments[segment].slope, found.segments[segment].slope_range, expected)
}

test "the ranges of two close bends hold the building's true ones" {
  found = fit(samples.listed(degrees, two_bend_usage))
  check_bends(found, [(12.0, 4.858, 16.665), (18.475, 16.595, 22.569)])
  check_slope(found, 0, (-6.135, -6.746, -5.495))
  check_slope(found, 1, (-2.247, -5.521, 6.718))
  check_slope(found, 2, (7.9, 6.633, 9.186))
}

test "mirrored bills have mirrored ranges" {
  found = fit(samples.listed(degrees.map(x => -x), two_bend_usage))
  check_bends(found, [(-18.475, -22.569, -16.595), (-12.0, -16.665, -4.858)])
  check_slope(found, 1, (2.247, -6.718, 5.521))
}

test "a minimum of two inputs fits the bills closely, with narrow ranges" {
  found = fit(samples.listed(degrees, two_bend_usage), Options { min_inputs: 2 })
  check_bends(found, [(13.62, 12.713, 14.3), (18.747, 18.264, 19.267)])
  check_slope(found, 1, (-0.667, -1.778, 0.445))
}

test "both bends of a step may be in one gap, but its slope's range is finite" {
  ys = [10, 11, 9, 10, 11, 9, 31, 29, 30, 31, 29, 30]
  xs = List.filled_by(12, i => F64(i))
  found = fit(samples.listed(xs, ys), Options { flat_first: true, flat_last: true })
  check_bends(found, [(4.621, 2.632, 6.0), (7.0, 5.0, 8.368)])
  check_slope(found, 1, (8.615, 4.066, 27.608))
}

test "a slope's range allows for a bend that's nearer the end than the minimum" {
  ys = [251, 237, 226, 209, 189, 178, 161, 141, 124, 113, 106, 106]
  found = fit(samples.listed(degrees, ys), Options { flat_last: true })
  check_bends(found, [(23.0, 22.573, 25.712)])
  check_slope(found, 0, (-6.143, -6.354, -5.633))
}

test "the confidence changes a bend's range, but not the fit" {
  (confidence, range) = each((0.8, (13.96, 15.25)), (0.99, (13.20, 16.52)))
  found = fit(bills(), Options { flat_last: true, confidence })
  expect rounded_places(found, 3) == [14.575] and rounded_ranges(found, 2) == [range]
  expect found.noise.round_to(2) == 15.80
}

test "a high penalty costs the bills their bend, which leaves a pattern" {
  bent = fit(bills(), Options { flat_last: true, penalty: 20.0 })
  expect rounded_places(bent, 3) == [14.575] and bent.scores[1].round_to(2) == -12.28

  level = fit(bills(), Options { flat_last: true, penalty: 30.0 })
  expect level.bends == [] and level.scores[1].round_to(2) == 12.57 and level.leaves_pattern
  expect level.segments[0].slope == 0.0 and level.predict(0.0).round_to(2) == 74.74
  expect level.noise.round_to(2) == 208.94
}

test "four inputs have no room for a bend, unless the minimum is two" {
  points = List.filled_by(20, i => {
    x = F64(8 * (i / 5))
    Point { x, y: heating(x) + wobble(i) }
  })

  level = fit(points, Options { flat_last: true })
  expect level.bends == [] and not level.leaves_pattern and not level.keeps_strays
  expect level.segments[0].slope == 0.0 and level.predict(0.0).round_to(2) == 130.0
  expect level.noise.round_to(2) == 35.46

  bent = fit(points, Options { flat_last: true, min_inputs: 2 })
  expect rounded_places(bent, 2) == [13.69] and rounded_ranges(bent, 2) == [(13.06, 14.39)]
  expect bent.noise.round_to(2) == 2.16
}

fn refusal(points: [Point], options: Options = Options {}) -> Text? {
  _ = fit(points, options) catch problem { return "{problem}" }
  none
}

test "a refusal names a bad option, or else the first bad point" {
  var points = bills()
  points[7] = Point { ..points[7], y: F64.nan(), weight: 0.0 }
  expect refusal(points) == "point 7 has a number that isn't finite"

  points[2].weight = -1.0
  expect refusal(points) == "point 2 has a negative weight"
  expect refusal(points, Options { min_inputs: 1 }) == "min_inputs must be at least 2"
}

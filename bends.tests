import random
import ./tests/plain { Flats }
import ./tests/samples

fn hockey_stick(x: F64) -> F64 { 5.0 + 2.0 * max(0.0, x - 12.4) }

test "exact points give back their bend, between two inputs" {
  found = fit(samples.along(30, 0.0, 1, hockey_stick), Options { flat_first: each(false, true) })
  expect found.bends.size == 1
  expect found.bends[0].x.is_near(12.4, 1e-12) and found.bends[0].y.is_near(5.0, 1e-12)
  expect found.segments.map(segment => segment.slope.round_to(12)) == [0.0, 2.0]
  for x in [-10.0, 0.0, 12.4, 20.0, 50.0] {
    expect found.predict(x).is_near(hockey_stick(x), 1e-11)
  }
}

test "a straight line gets no bend" {
  slope = each(0.0, 0.1, -3.0)
  height = each(0.0, 1e12)
  expect fit(samples.along(40, each(0.0, 1.0), 1, x => height + slope * x)).bends.is_empty()
}

test "a zigzag gets all its bends, unless a limit or the penalty stops them" {
  zigzag = samples.along(60, 0.1, 1, x => (x.floor_mod(20.0) - 10.0).abs())
  expect fit(zigzag).bends.map(bend => bend.x.round()) == [10.0, 20.0, 30.0, 40.0, 50.0]
  expect fit(zigzag, Options { max_bends: 2 }).scores.size == 3
  expect fit(zigzag, Options { max_bends: 0 }).bends.is_empty()
  expect fit(zigzag, Options { penalty: 1000.0 }).bends.is_empty()
}

type MinInputs = Int where 2 <= it <= 5

test "every fit keeps the rules" (seed: u32, flats: Flats, min_inputs: MinInputs) {
  points = samples.ragged(5 + seed % 14, seed)
  xs = plain.distinct_xs(points)
  found = fit(points, Options { flat_first: flats.first, flat_last: flats.last, min_inputs })
  count = found.bends.size
  expected = plain.fit_at(points, found.bends.map(bend => bend.x), flats)

  expect found.segments[0].start.x == xs[0] and found.segments[count].end.x == xs[xs.size - 1]
  expect plain.has_enough_inputs(found.segments, points, min_inputs)
  for i, segment in found.segments {
    expect segment.slope.is_near(expected.coefficients[i], 1e-6)
    expect segment.slope_range.has(segment.slope)
    rise = segment.end.y - segment.start.y
    expect rise.is_near(segment.slope * (segment.end.x - segment.start.x), 1e-9)
    if (flats.first and i == 0) or (flats.last and i == count) {
      expect segment.slope == 0.0 and rise == 0.0
      expect segment.slope_range == Range { low: 0.0, high: 0.0 }
    }
  }

  for bend in found.bends {
    expect xs[0] <= bend.x_range.low <= bend.x <= bend.x_range.high <= xs[xs.size - 1]
  }

  error = points.sum(point => point.weight * (point.y - found.predict(point.x)).powi(2))
  expect error.is_near(expected.error, 1e-8 * error)
  variance = plain.variance(points, found.bends.map(bend => bend.x), flats)
  expect found.noise.is_near(variance.sqrt(), 1e-8)

  n = F64(points.size)
  score = n * (variance / plain.variance(points, [], flats)).ln() + 2.0 * F64(count) * n.ln()
  expect found.scores[count].is_near(score, 1e-6)
}

test "an input that's right at a bend counts for only one of its segments" {
  // The exact fit bends at inputs, so it would have just enough if they counted for both sides.
  min_inputs = each(2..=5)
  run = F64(min_inputs - 1)
  count = 1 + each(4, 5) * (min_inputs - 1)
  zigzag = samples.along(count, 0.0, 1, x => (x.floor_mod(2.0 * run) - run).abs())
  found = fit(zigzag + zigzag, Options { min_inputs, penalty: 0.0 })
  expect not found.bends.is_empty() and plain.has_enough_inputs(found.segments, zigzag, min_inputs)

  if min_inputs > 2 {
    exact = fit(zigzag, Options { min_inputs: min_inputs - 1 })
    expect exact.noise < 1e-9 and not plain.has_enough_inputs(exact.segments, zigzag, min_inputs)
  }
}

test "a step or a stray point doesn't draw a segment below the minimum" (
  seed: u32,
  flats: Flats,
  min_inputs: MinInputs,
) {
  points = samples.abrupt(6 + seed % 14, seed)
  found = fit(points, Options { flat_first: flats.first, flat_last: flats.last, min_inputs })
  expect plain.has_enough_inputs(found.segments, points, min_inputs)
}

test "the order of the points doesn't matter, and nor do points of weight 0" (seed: u32) {
  points = samples.ragged(10, seed)
  others = points.reversed() + [Point { x: 1e6, y: -1e9, weight: 0.0 }]
  expect fit(others) == fit(points)
}

test "units and offsets don't move a bend" {
  points = samples.along(30, 1.0, 3, hockey_stick)
  (x_offset, x_unit) = each((0.0, 1e-200), (0.0, -1e200), (1.7e9, 1.0))
  (y_offset, y_unit, weight) = each((1e9, 1.0, 1e300), (0.0, 1e100, 1e-300))
  moved = fit(points.map(point => Point {
    x: (point.x + x_offset) * x_unit,
    y: (point.y + y_offset) * y_unit,
    weight,
  }))

  expect moved.bends.size == 1
  expect (moved.bends[0].x / x_unit - x_offset).is_near(fit(points).bends[0].x, 1e-5)
}

test "a bad point is refused, by its position" {
  good = samples.along(9, 1.0, 1, x => x)
  bad = each(F64.nan(), F64.infinity(), -F64.infinity())
  expect fit(good + [Point { x: bad, y: 0.0 }]) fails :not_finite(9)
  expect fit(good + [Point { x: 0.0, y: bad }]) fails :not_finite(9)
  expect fit(good + [Point { x: 0.0, y: 0.0, weight: bad }]) fails :not_finite(9)
  expect fit(good + [Point { x: 0.0, y: 0.0, weight: -1.0 }]) fails :negative_weight(9)
}

test "a bad option is refused" {
  options = each(
    Options { min_inputs: 1 },
    Options { max_bends: -1 },
    Options { lookahead: 0 },
    Options { max_strays: -1 },
    Options { confidence: 0.0 },
    Options { confidence: 1.0 },
    Options { confidence: F64.nan() },
    Options { penalty: -1.0 },
    Options { penalty: F64.nan() },
  )

  expect fit(samples.along(9, 1.0, 1, x => x), options) fails :bad_option(_)
}

test "too little data is refused, and repeats of an x don't make up for it" {
  pair = samples.along(2, 0.0, 1, x => x)
  expect fit([]) fails :too_few_inputs
  expect fit(pair + pair + pair) fails :too_few_inputs
  expect fit(pair, Options { min_inputs: Int.max_value() }) fails :too_few_inputs
  expect fit(pair, Options { min_inputs: 2 }) fails :too_few_points
  expect fit(pair, Options { min_inputs: 2, flat_first: true }).predict(0.0) == 0.5
}

test "a slope that no float can hold is refused" {
  steep = List.filled_by(9, i => Point { x: F64(i) * 1e-300, y: F64(i) * 1e300 })
  expect fit(steep) fails :too_extreme
  expect fit(steep.map(point => Point { x: point.y, y: point.x })) fails :too_extreme
}

test "xs that can't be told apart beside the largest are refused" {
  expect fit([-1e-300, 0.0, 1.0, 1e300].map(x => Point { x, y: x })) fails :too_extreme
}

// Unchecked, these would get a flat segment that rises, or a slope that belies its segment's ends.
test "segments that come apart by underflow are refused" {
  (xs, weights) = each(
    ([-3.0, 0.1, 1.0, 2.0, 3.0, 1e160], [1.0, 1e9, 1.0, 1.0, 1.0, 1.0]),
    ([0.0, 1.0, 2.0, 3.0, 4.0, 5.0], [1e-13, 1.7e308, 1e-13, 1e-13, 1e-13, 0.0]),
  )

  ys = [0.0, 0.0, 1.0, 9.0, 9.0, 9.0]
  points = List.filled_by(6, i => Point { x: xs[i], y: ys[i], weight: weights[i] })
  expect fit(points, Options { flat_last: true, min_inputs: 2 }) fails :too_extreme
}

test "the largest weight there is leaves ordinary ones their say" {
  (ys, weights) = ([0.0, 0.0, 1.0, 9.0, 9.0], [1.0, 1.7e308, 0.1, 0.1, 0.1])
  points = List.filled_by(5, i => Point { x: F64(i), y: ys[i], weight: weights[i] })
  found = fit(points, Options { flat_last: true, min_inputs: 2 })

  // By hand, the error is 16.3 with no bend, and 9.0947 with one at 3.
  expect found.bends.is_empty() and found.noise.is_near((16.3 / 4.0).sqrt(), 1e-12)
  expect found.scores[1].is_near(3.7673, 1e-4)
}

test "weights that underflow don't disturb the fit" {
  points = samples.along(30, 1.0, 3, hockey_stick)
  found = fit(points + List.filled_by(5, i => Point { x: F64(40 + i), y: 0.0, weight: 5e-324 }))
  expect found.bends[0].x.is_near(fit(points).bends[0].x, 1e-9)
  expect found.segments[1].end.x == 44.0 and not found.bends[0].is_poorly_located
}

test "a distant or very heavy point doesn't hide a bend" {
  extra = each(Point { x: -1e14, y: 5.0 }, Point { x: 0.0, y: 5.0, weight: 1e20 })
  found = fit(samples.along(30, 1.0, 3, hockey_stick) + [extra])
  expect found.bends.map(bend => bend.x_range.has(12.4)) == [true]
}

fn Range.is_finite(self) -> Bool { @low.is_finite() and @high.is_finite() }

test "awkward numbers give a sound fit, and only wild ones are refused" (seed: u32, flats: Flats) {
  wild_share = each(0.0, 0.05)
  points = samples.awkward(wild_share, seed)
  options = Options { flat_first: flats.first, flat_last: flats.last, min_inputs: 2 }
  found = fit(points, options) catch problem {
    expect problem is :too_extreme and wild_share > 0.0
    return
  }

  expect found.noise.is_finite() and plain.has_enough_inputs(found.segments, points, 2)
  for bend in found.bends { expect bend.x_range.has(bend.x) and bend.x_range.is_finite() }
  for segment in found.segments {
    expect segment.start.x < segment.end.x and segment.slope_range.has(segment.slope)
    expect segment.slope_range.is_finite()
  }
}

test "exact points give back all their bends, and no others" (seed: u32) {
  var rng = random.new(seed)
  places = List.filled_by(1 + seed % 4, i => 2.5 + 6.0 * F64(i) + 3.0 * rng.float())
  found =
    fit(samples.along(28, 0.0, 1, x => places.sum(place => place.sin().sign() * max(x, place))))
  expect found.bends.size == places.size
  for i, bend in found.bends { expect bend.x.is_near(places[i], 1e-9) }
}

test "the plain check of the minimum counts neither repeats, nor weightless points, nor those outside" {
  segments = fit(samples.along(4, 1.0, 1, x => x)).segments
  others =
    [-0.0, 0.0, 3.0, 3.0, 3.5].map(x => Point { x, y: x }) + [Point { x: 1.0, y: 1.0, weight: 0.0 }]
  expect plain.has_enough_inputs(segments, others, 2)
  expect not plain.has_enough_inputs(segments, others, 3)
}

// Small whole numbers give ties, repeats, constants and exact fits, where a 0 / 0 could come up.
type Digit = Int where 0 <= it <= 9
type Digits = List<(Digit, Digit, Digit)> where it.size <= 24

test "good input of ordinary numbers always gets a fit" (
  digits: Digits,
  flats: Flats,
  min_inputs: MinInputs,
  choice: u16,
) {
  levels = each(1, 2, 10)
  points = digits.map(((x, y, weight)) => Point {
    x: F64(x),
    y: F64(y % levels),
    weight: F64(weight),
  }) + List.filled_by(5, i => Point { x: F64(2 * i), y: F64(i * i % levels) })

  options = Options {
    flat_first: flats.first,
    flat_last: flats.last,
    min_inputs,
    confidence: [0.95, 1e-300, 0.5, 1.0 - F64.epsilon() / 2.0][choice % 4],
    penalty: [2.0, 0.0, 1e300][choice % 3],
    lookahead: [4, 1, Int.max_value(), 2, 3][choice % 5],
  }

  expect plain.has_enough_inputs(fit(points, options).segments, points, min_inputs)
}

test "a steady count against timestamps gets no bend" {
  points = List.filled_by(48, i => Point { x: 1.7e9 + F64(i) / 100.0, y: F64(i) })
  expect fit(points).bends.size == 0
}

// The ys are worked out before the xs are moved, so the xs' rounding is all that's off the line.
test "exact points keep their bends and no others, however their xs are rounded" (seed: u32) {
  var rng = random.new(seed)
  start = each(2020.0, 2460000.5, 1.7e9, -1e11)
  step = 1.0 / F64(3 + rng.below(1000))
  count = 24 + rng.below(40)
  first = 3.1 + 6.8 * rng.float()
  places = [first, first + 3.0 + 7.0 * rng.float()][..seed % 3]
  points = List.filled_by(count, i => {
    at = F64(i)
    y = if places is [low, high] { at.clamp(low, high) } else { max(at, places.first() else 0.0) }
    Point { x: start + step * at, y, weight: 0.5 + rng.float() }
  })

  found = fit(points)
  expect found.bends.size == places.size
  for i, bend in found.bends { expect bend.x.is_near(start + step * places[i], 0.1 * step) }
}

test "a step, a heavy point and xs that nearly tie don't pass real noise off as rounding" {
  // An offset that doesn't round the xs, but leaves this as their last digit.
  digit = 1.0 / 4096.0
  offset = 1.99 * 2.0.powi(40)

  others: List<Point> = each(
    List.filled_by(5, i => Point { x: 29.0 + digit + F64(i), y: 1000.0 }),
    [Point { x: 20.0, y: hockey_stick(20.0), weight: 1e12 }],
    List
      .filled_by(8, i => {
        again = samples.along(30, 1.0, 4 + i, hockey_stick)
        again.map(point => Point { ..point, x: point.x + F64(i + 1) * digit })
      })
      .flat_map(again => again),
  )

  points = samples.along(30, 1.0, 3, hockey_stick) + others
  options = Options { min_inputs: 2, max_bends: 3 }
  near = fit(points, options)
  far = fit(points.map(point => Point { ..point, x: point.x + offset }), options)
  count = near.bends.size
  expect count > 0 and far.bends.size == count
  expect far.scores[count].is_near(near.scores[count], 1e-6)
}

test "tiny weights don't make the noise 0" {
  points = samples.along(30, 1e-8, 1, x => x)
  light = fit(points.map(point => Point { ..point, weight: 1e-306 }))
  expect (light.noise * 1e153).is_near(fit(points).noise, 1e-12)
}

// Powers of four, and weights of few digits, leave nothing to be rounded.
test "weights of any size give the same fit, and a noise that grows as their root" (seed: u32) {
  var rng = random.new(seed)
  power = each(-537, -530, -505, rng.below(1048) - 537, 511)
  noise = [1e-7, 0.1, 100.0][seed % 3]
  points = samples
    .along(9, noise, seed, x => max(x, 4.5))
    .map(point => { Point { ..point, weight: F64(1 + rng.below(3)) } })

  usual = fit(points)
  scaled = fit(points.map(point => Point { ..point, weight: point.weight.ldexp(2 * power) }))
  expect scaled.noise == usual.noise.ldexp(power)
  expect (scaled.segments, scaled.bends, scaled.scores)
    == (usual.segments, usual.bends, usual.scores)
}

test "weights that fade like a bell curve get a fit" {
  expect fit(samples.bell_weighted(160, 2.0, 2)) succeeds
}

// A slope that rests on two points of weight 5e-324 is held within some 1e162 times the noise.
test "weights that fade to nothing get a fit, whose slopes are still held by the lightest" (
  seed: u32,
  flats: Flats,
  min_inputs: MinInputs,
) {
  width = 0.5 + F64(seed % 16) / 10.0
  points = samples.bell_weighted(100 + seed % 71, width, seed)
  found = fit(points, Options {
    flat_first: flats.first,
    flat_last: flats.last,
    min_inputs,
    max_bends: 3,
  })

  for segment in found.segments {
    expect -1e170 < segment.slope_range.low and segment.slope_range.high < 1e170
  }
}

test "a flat end carries on without end" {
  found = fit(samples.along(30, 1.0, 3, hockey_stick), Options { flat_first: true })
  expect found.predict(-F64.infinity()) == found.segments[0].start.y
}

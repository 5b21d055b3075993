import ../bends { Fit, Options, Point, Range, fit }
import ../fitting/student
import ./plain { Flats, HeldSlope }
import ./samples

// The most error that a plausible fit may have.
fn error_limit(points: [Point], found: Fit, flats: Flats, confidence: F64 = 0.95) -> F64 {
  places = found.bends.map(bend => bend.x)
  t = student.critical_value(confidence, plain.degrees_of_freedom(points, places.size, flats))
  plain.fit_at(points, places, flats).error + t * t * plain.variance(points, places, flats)
}

test "a lone bend's range ends where a plain regression becomes implausible" (
  seed: u32,
  flats: Flats,
) {
  check_lone_range(seed, flats)
}

test "an edge is found closely where the error rises steeply" {
  check_lone_range(3255391366, Flats { first: true })
}

fn check_lone_range(seed: Int, flats: Flats) {
  points = samples.ragged(16, seed)
  found = fit(points, Options { flat_first: flats.first, flat_last: flats.last, max_bends: 1 })
  [bend] = found.bends else return
  limit = error_limit(points, found, flats)
  xs = plain.distinct_xs(points)
  for step in 1..200 {
    x = xs[0] + (xs[15] - xs[0]) * F64(step) / 200.0
    if plain.fit_at(points, [x], flats).error < limit * 0.9999 { expect bend.x_range.has(x) }
  }

  for edge in [bend.x_range.low, bend.x_range.high] {
    if edge == xs[0] or edge == xs[15] {
      expect bend.is_poorly_located
      just_inside = edge.clamp(xs[0] + 1e-4, xs[15] - 1e-4)
      expect plain.fit_at(points, [just_inside], flats).error < limit * 1.001
    } else {
      expect plain.fit_at(points, [edge], flats).error.is_near(limit, 1e-4 * limit)
    }
  }
}

test "a bend's range allows for its neighbor moving too" {
  points = samples.along(30, 0.5, each(1..6), x => x.clamp(10.5, 18.5))
  found = fit(points, Options { max_bends: 2 })
  limit = error_limit(points, found, Flats {})
  for edge in [found.bends[0].x_range.low, found.bends[0].x_range.high] {
    errors =
      List.filled_by(800, i => plain.fit_at(points, [edge, 15.0 + F64(i) / 100.0], Flats {}).error)
    expect errors.min() is some(least) and least.is_near(limit, 1e-4 * limit)
  }
}

test "a clear bend isn't marked, and its range widens with the confidence" {
  points = samples.along(40, 1.0, 1, x => max(x, 20.0))
  usual = fit(points).bends[0]
  wider = fit(points, Options { confidence: 0.999 }).bends[0]
  expect usual.x_range.has(20.0) and not usual.is_poorly_located
  expect wider.x_range.low < usual.x_range.low and usual.x_range.high < wider.x_range.high
}

test "an exact bend has next to no range, even beside the end" {
  [bend] = fit(samples.along(20, 0.0, 1, x => max(x, 2.0))).bends else panic("there's one bend")
  expect bend.x_range.high - bend.x_range.low < 1e-8 and not bend.is_poorly_located
}

test "a bend is poorly located if the points never level off" {
  points = samples.along(30, 2.0, 1, x => x)
  first = fit(points, Options { flat_first: true }).bends[0]
  last = fit(points, Options { flat_last: true }).bends[0]
  expect first.is_poorly_located and first.x_range.low == 0.0
  expect last.is_poorly_located and last.x_range.high == 29.0
}

test "a bend that rests on one stray point at the end is poorly located" {
  points = samples.along(30, 1.0, 1, x => if x == 29.0 { 8.0 } else { 0.0 })
  expect fit(points).bends.map(bend => bend.is_poorly_located) == [true]
}

test "an inner bend is poorly located too, if its range reaches the end" {
  points = samples.along(30, 1.0, 1, x => if x == 29.0 { 100.0 } else { 0.0 })
  found = fit(points, Options { penalty: 0.0, max_bends: 2 })
  expect found.bends.map(bend => bend.x_range.high) == [29.0, 29.0]
  expect found.bends.all(bend => bend.is_poorly_located)
}

test "a straight line's slope has the textbook interval" {
  points = List.filled_by(5, i => Point { x: F64(i), y: [2.0, 4.0, 5.0, 4.0, 5.0][i] })
  range = fit(points).segments[0].slope_range
  margin = 3.182446 * (2.4 / 3.0 / 10.0).sqrt()
  expect range.low.is_near(0.6 - margin, 1e-4) and range.high.is_near(0.6 + margin, 1e-4)
}

test "a slope's range allows for the bend moving too" {
  points = samples.along(24, 1.5, each(1..9), x => max(x, 11.5))
  found = fit(points, Options { max_bends: 1 })
  limit = error_limit(points, found, Flats {})
  segment = each(0, 1)
  range = found.segments[segment].slope_range
  for edge in [range.low, range.high] {
    // Once that slope is taken out of the points, a segment that has it is flat.
    sheared = points.map(point => Point { ..point, y: point.y - edge * point.x })
    least = plain.least_error(sheared, 1, 2, Flats { first: segment == 0, last: segment == 1 })
    expect least.is_near(limit, 1e-4 * limit)
  }
}

// Few points, so that the minimum of inputs is often in the way.
type Shape = year | ragged | abrupt

fn Shape.sample(self, seed: Int) -> List<Point> {
  match self {
    :year => samples.year(seed)
    :ragged => samples.ragged(12, seed)
    :abrupt => samples.abrupt(12, seed)
  }
}

type MinInputs = Int where 2 <= it <= 4

// A fit, with what it takes to check its ranges by a full search.
data Trial { points: List<Point>, flats: Flats, found: Fit, limit: F64 }

fn Trial.new(
  points: [Point],
  flats: Flats,
  min_inputs: Int,
  max_bends: Int,
  penalty: F64 = 2.0,
  confidence: F64 = 0.95,
) -> Trial {
  options = Options {
    flat_first: flats.first,
    flat_last: flats.last,
    min_inputs,
    max_bends,
    lookahead: max(4, max_bends),
    penalty,
    confidence,
  }

  found = fit(points, options)
  Trial { points, flats, found, limit: error_limit(points, found, flats, confidence) }
}

// The least error with a bend at x, as a share of the most that's plausible.
fn Trial.bend_misfit(self, index: Int, x: F64) -> F64 {
  plain.least_error_with_bend(@points, @found.bends.size, index, x, @flats) / @limit
}

// The same for a slope, among the fits whose segments each cover two inputs.
fn Trial.slope_misfit(self, segment: Int, slope: F64) -> F64 {
  plain.least_error(@points, @found.bends.size, 2, @flats, HeldSlope { segment, slope }) / @limit
}

// Whether a bend is plausible in some gap, outside its range.
fn Trial.leaves_out_a_bend(self) -> Bool {
  xs = plain.distinct_xs(@points)
  for index, bend in @found.bends {
    for gap in 1..xs.size {
      for share in [0.01, 0.5, 0.99] {
        x = xs[gap - 1] + share * (xs[gap] - xs[gap - 1])
        if not bend.x_range.has(x) and @bend_misfit(index, x) < 0.9999 { return true }
      }
    }
  }

  false
}

// Whether a slope is plausible outside its range, close by or far off.
fn Trial.leaves_out_a_slope(self) -> Bool {
  for index, segment in @found.segments {
    Range { low, high } = segment.slope_range
    if low == high { continue }
    for distance in [0.001, 0.2, 1.0].map(share => share * (high - low)) {
      least = min(@slope_misfit(index, low - distance), @slope_misfit(index, high + distance))
      if least < 0.9999 { return true }
    }
  }

  false
}

test "a bend's range stops only where no fit at all is plausible, or the data ends" (
  seed: u32,
  shape: Shape,
  flats: Flats,
  min_inputs: MinInputs,
) {
  check_bend_edges(Trial(shape.sample(seed), flats, min_inputs, 2))
}

fn check_bend_edges(trial: Trial) {
  xs = plain.distinct_xs(trial.points)
  for index, bend in trial.found.bends {
    Range { low, high } = bend.x_range
    margin = 1e-4 * (high - low)
    for (edge, outward) in [(low, -margin), (high, margin)] {
      expect trial.bend_misfit(index, edge - outward) < 1.0001
      if edge == xs[0] or edge == xs[xs.size - 1] {
        expect bend.is_poorly_located
      } else {
        expect trial.bend_misfit(index, (edge + outward).clamp(xs[0], xs[xs.size - 1])) > 0.9999
      }
    }
  }
}

test "a slope's range has plausible edges, and with a lone bend leaves nothing out" (
  seed: u32,
  shape: Shape,
  flats: Flats,
  min_inputs: MinInputs,
) {
  trial = Trial(shape.sample(seed), flats, min_inputs, each(1, 2))
  for index, segment in trial.found.segments {
    expect trial.slope_misfit(index, segment.slope_range.low) < 1.0001
    expect trial.slope_misfit(index, segment.slope_range.high) < 1.0001
  }

  if trial.found.bends.size <= 1 { expect not trial.leaves_out_a_slope() }
}

// With several bends the search is local, so it may miss a distant fit.
test "with two bends, ranges seldom leave out anything that a full search finds plausible" {
  set_time_limit(120s)
  shape = each(Shape.all)
  var tried = 0, misses = 0
  for seed in 0..120 {
    trial = Trial(shape.sample(seed), Flats { first: seed % 5 == 0, last: seed % 7 == 0 }, 3, 2)
    if trial.found.bends.size < 2 { continue }
    tried += 1
    if trial.leaves_out_a_bend() or trial.leaves_out_a_slope() { misses += 1 }
  }

  expect tried >= 30 and misses <= 1
}

test "three bends that only just have room leave nothing plausible out of their ranges" {
  points = samples.along(12, 0.3, each(1..4), x => 5.0 * ((x - 5.5).abs() - 2.3).abs())
  trial = Trial(points, Flats {}, 3, 3)
  expect trial.found.bends.size == 3
  expect not trial.leaves_out_a_bend() and not trial.leaves_out_a_slope()
}

test "two bends that differ from an input only by rounding don't fake a plausible fit" {
  trial = Trial(samples.ragged(12, 11828), Flats {}, 2, 3)
  expect trial.bend_misfit(1, trial.found.bends[1].x_range.high - 1e-4) < 1.0001
}

// Past eight gaps, the probes skip more and more of them. Bare noise is the hardest case for that:
// with no penalty it gets a bend, which is plausible in short stretches that lie far apart.
test "in long data, a lone bend's range takes in every stretch that's plausible" (
  seed: u32,
  flats: Flats,
  min_inputs: MinInputs,
) {
  trial = Trial(samples.along(60 + seed % 60, 1.0, seed, _ => 0.0), flats, min_inputs, 1, 0.0)
  check_bend_edges(trial)
  expect not trial.leaves_out_a_bend()
}

test "in long data, the ranges of two bends stop only where no fit is plausible" {
  set_time_limit(120s)
  is_abrupt = each(false, true)
  var tried = 0, longest = 0
  for seed in 0..16 {
    points = if is_abrupt {
      samples.abrupt(48, seed)
    } else {
      samples.along(48, 1.0, seed, x => 0.3 * x.clamp(12.0, 36.0))
    }

    trial = Trial(points, Flats { first: seed % 5 == 0, last: seed % 7 == 0 }, 2 + seed % 5, 2, 1.0)
    if trial.found.bends.size < 2 { continue }
    check_bend_edges(trial)

    // The search is local. It misses one step at 6 and 7, which has 0.995 of the plausible error.
    left_out = trial.left_out_at_inputs()
    expect left_out.all(places => not is_abrupt and seed == 6 and places == [6.0, 7.0])

    tried += 1
    for bend in trial.found.bends {
      longest = max(longest, plain.distinct_xs(points).count(x => bend.x_range.has(x)))
    }
  }

  // Some range of the faint bends has to reach the gaps that are passed over.
  expect tried >= 6 and (is_abrupt or longest > 20)
}

// The plausible fits whose bends are all at inputs.
fn Trial.plausible_at_inputs(self) -> List<List<F64>> {
  plain.fits_at_inputs(@points, @found.bends.size, @flats, 0.9999 * @limit)
}

// Those of them that have a bend outside its range.
fn Trial.left_out_at_inputs(self) -> List<List<F64>> {
  @plausible_at_inputs().filter(places => {
    not every i, x in places { @found.bends[i].x_range.has(x) }
  })
}

// A bend's horizon is the third bend along, so it takes four to have one short of the data's end.
fn four_spare_bends(seed: Int) -> Trial {
  trial = Trial(samples.along(15, 1.0, seed, _ => 0.0), Flats {}, 2, 4, 0.0)
  expect trial.found.bends.size == 4
  trial
}

test "a range goes past its horizon for as long as the bend is plausible, and no farther" {
  set_time_limit(120s)
  trial = four_spare_bends(each(12, 34))
  (first, last) = (trial.found.bends[0], trial.found.bends[3])
  expect first.x_range.high > last.x and last.x_range.low < first.x
  expect trial.left_out_at_inputs().is_empty()
  expect trial.bend_misfit(0, first.x_range.high - 1e-3) < 1.0001
  expect trial.bend_misfit(3, last.x_range.low + 1e-3) < 1.0001
}

// Each of these has a range that would fall short if the horizon were the second bend along.
test "before its horizon, a range crosses places where the bend is implausible" {
  expect four_spare_bends(each(34, 335, 393)).left_out_at_inputs().is_empty()
}

test "with four or five true bends, ranges leave out no plausible fit that bends at inputs" {
  set_time_limit(120s)
  count = each(4, 5)
  var tried = 0
  for seed in 0..6 {
    trial = Trial(samples.zigzag(3 * (count + 1), count, 0.15, seed), Flats {}, 2 + seed % 2, count)
    if trial.found.bends.size < count { continue }
    tried += 1
    expect trial.left_out_at_inputs().is_empty()
  }

  expect tried >= 4
}

// Each has an edge between two probes that are several gaps apart, or just short of the last one.
test "an edge is found among the gaps that the probes pass over" {
  set_time_limit(120s)
  trial = Trial(samples.faint_ramp(each(43, 68, 73, 74)), Flats {}, 3, 2, 0.5)
  expect trial.found.bends.size == 2
  check_bend_edges(trial)
}

// Bends are in order, so wherever one is plausible, the next is plausible at least as far along.
test "a bend's range goes at least as far as its neighbor's could push it" {
  (points, options) = each(
    (samples.ragged(12, 318), Options { min_inputs: 2, max_bends: 4 }),
    (samples.abrupt(60, 795), Options { min_inputs: 2, flat_first: true, max_bends: 4 }),
    (
      samples.ragged(24, 980),
      Options { min_inputs: 4, flat_first: true, flat_last: true, max_bends: 4 },
    ),
    (samples.faint_ramp(9), Options { max_bends: 2, penalty: 0.5 }),
    (samples.faint_ramp(93), Options { max_bends: 2, penalty: 0.5 }),
  )

  ranges = fit(points, options).bends.map(bend => bend.x_range)
  expect ranges.size >= 2
  expect ranges.map(range => range.low).is_sorted() and ranges.map(range => range.high).is_sorted()
}

test "a fit that was found for one edge doesn't lead the search for another astray" {
  trial = Trial(samples.year(8965), Flats {}, 2, 3, 0.0)
  expect trial.found.bends.size == 3
  check_bend_edges(trial)
}

test "a range doesn't stop at a place that only seemed implausible from an earlier fit" {
  xs = [4, 6, 7, 8, 9, 13, 18, 19, 20, 22, 26, 27]
  ys = [157, 145, 139, 133, 127, 102, 109, 117, 125, 141, 172, 180]
  trial = Trial(List.filled_by(12, i => Point { x: F64(xs[i]), y: F64(ys[i]) }), Flats {}, 3, 3)
  expect trial.bend_misfit(1, 13.01) < 1.0 and trial.found.bends[1].x_range.has(13.01)
  check_bend_edges(trial)
}

test "a slope's range takes in a rise that's only plausible with the bend at the far end of a gap" {
  xs = [10.0, 11.0, 21.0, 22.0, 32.0, 33.0, 43.0, 44.0, 54.0, 55.0]
  ys = [94.0, 107.0, 119.0, 110.0, 103.0, 109.0, 85.0, 106.0, 81.0, 98.0]
  trial = Trial(List.filled_by(10, i => Point { x: xs[i], y: ys[i] }), Flats {}, 2, 1, 0.0)
  expect trial.slope_misfit(1, 12.0) < 1.0
  expect trial.found.segments[1].slope_range.has(12.0)
}

// Walks a lone bend through each gap that leaves two inputs on both sides. With the bend still, the
// plausible slopes are one stretch, so it's in a range if its middle is and it crosses neither
// edge.
fn check_lone_slopes(trial: Trial) {
  if trial.found.bends.size != 1 { return }

  xs = plain.distinct_xs(trial.points)
  for gap in 2..xs.size - 1 {
    for step in 0..=6 {
      x = xs[gap - 1] + F64(step) / 6.0 * (xs[gap] - xs[gap - 1])
      best = plain.fit_at(trial.points, [x], trial.flats)
      if best.error > 0.9999 * trial.limit { continue }

      for index, segment in trial.found.segments {
        Range { low, high } = segment.slope_range
        expect segment.slope_range.has(best.coefficients[index])
        if low == high { continue }
        for slope in [low, high] {
          held = HeldSlope { segment: index, slope }
          expect plain.fit_at(trial.points, [x], trial.flats, held).error > 0.9999 * trial.limit
        }
      }
    }
  }
}

// In a wide gap, a bend may be plausible at both ends, with quite different slopes at each.
test "with a lone bend, a slope's range holds what's plausible anywhere in a gap" {
  set_time_limit(120s)
  confidence = each(0.8, 0.95)
  for seed in 0..1000 {
    flats = Flats { first: seed % 7 == 0, last: seed % 11 == 0 }
    points = samples.paired_noise(8 + seed % 5, seed)
    check_lone_slopes(Trial(points, flats, 2 + seed % 3, 1, 0.0, confidence))
  }
}

test "with a lone bend in long data, a slope's range leaves nothing out" (
  seed: u32,
  flats: Flats,
  min_inputs: MinInputs,
) {
  check_lone_slopes(Trial(samples.paired_noise(30 + seed % 60, seed), flats, min_inputs, 1, 0.0))
}

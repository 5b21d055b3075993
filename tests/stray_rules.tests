// The rules that hold whichever points are set aside.

import random
import ../bends { Fit, Options, Point, fit }
import ./plain { Flats }
import ./samples
import ./views { positions }

// Ragged points, some of which are thrown off by a little or a lot, copied or made weightless.
fn spoiled(seed: Int) -> List<Point> {
  var rng = random.new(seed), points = samples.ragged(6 + seed % 11, seed)
  for _ in 0..rng.below(5) {
    at = rng.below(points.size)
    points[at].y += rng.normal() * 10.0.pow(6.0 * rng.float())
    if rng.chance(0.2) { points[at].x -= 100.0 }
    if rng.chance(0.2) { points.push(points[at]) }
    if rng.chance(0.2) { points.insert(0, Point { ..points[at], weight: 0.0 }) }
  }

  points
}

fn check_rules(points: [Point], options: Options, found: Fit) {
  expect found.strays.size <= min(options.max_strays, points.count(point => point.weight > 0.0) / 4)
  expect positions(found).is_sorted()

  var rest = copy points
  for stray in found.strays {
    point = points[stray.position]
    expect rest[stray.position].weight > 0.0
    expect stray.miss.is_finite() and stray.miss == point.y - found.predict(point.x)
    expect stray.miss.abs() > 3.0 * found.noise / point.weight.sqrt()
    expect not rest[..stray.position].has(point)  // An identical point that's earlier has gone.
    rest[stray.position].weight = 0.0
  }

  same = fit(rest, Options { ..options, max_strays: 0 })
  expect (found.segments, found.bends, found.scores, found.noise, found.leaves_pattern)
    == (same.segments, same.bends, same.scores, same.noise, same.leaves_pattern)
}

test "a fit is that of the points that were kept, and its strays are far from it" (
  seed: u32,
  flats: Flats,
) {
  points = spoiled(seed)
  options = Options {
    flat_first: flats.first,
    flat_last: flats.last,
    min_inputs: 2 + seed % 3,
    max_strays: each(1, 100),
  }

  check_rules(points, options, fit(points, options))
}

test "with a step too, a fit is that of the kept points, and its strays are far from it" (
  seed: u32,
) {
  points = spoiled(seed)
  options = Options { max_strays: 100, step: [0.1, 1.0, 4.0][seed % 3] }
  check_rules(points, options, fit(points, options))
}

test "neither the order of the points nor the scale of the weights changes which go" (seed: u32) {
  var rng = random.new(seed)
  points = spoiled(seed)
  var shuffled = copy points
  rng.shuffle(edit shuffled)
  options = Options { max_strays: each(1, 100) }
  (usual, reordered) = (fit(points, options), fit(shuffled, options))

  gone = positions(usual).map(i => (points[i].x, points[i].y, points[i].weight)).sorted()
  expect positions(reordered).map(i => (shuffled[i].x, shuffled[i].y, shuffled[i].weight)).sorted()
    == gone
  expect reordered.keeps_strays == usual.keeps_strays

  factor = 10.0.pow(500.0 * rng.float() - 250.0)
  scaled = fit(points.map(point => Point { ..point, weight: factor * point.weight }), options)
  expect positions(scaled) == positions(usual) and scaled.keeps_strays == usual.keeps_strays
}

test "of identical strays the earlier goes first, even if one has an x of -0" {
  (first, second) = each((0.0, 0.0), (0.0, -0.0), (-0.0, 0.0))
  points = [Point { x: first, y: 500.0 }]
    + samples.along(40, 1.0, 1, x => x)
    + [Point { x: second, y: 500.0 }]
  found = fit(points, Options { max_strays: 1 })
  expect positions(found) == [0] and found.keeps_strays
}

test "a stray stays if another that has to stay leaves it within three times the noise" {
  var points = samples.along(9, 1.0, 1, x => x)
  for i in [2, 6] { points[i].y += 1000.0 }
  expect positions(fit(points, Options { max_strays: 2 })) == [2, 6]

  found = fit(points, Options { max_strays: 1 })
  expect found.strays == [] and found.keeps_strays
}

test "a stray stays if the rest are too extreme without it, or its miss is too large for a float" {
  points = each(
    samples.along(20, 1.0, 1, x => x).map(point => Point {
      x: 1e300 * point.x,
      y: if point.x == 7.0 { 1.0 } else { 1e-30 * point.y },
    }),
    samples.along(200, 0.0, 1, x => if x == 70.0 { 1.7e308 } else { -1e308 }),
  )

  found = fit(points, Options { max_strays: 5, max_bends: 0 })
  expect found.strays == [] and found.segments == fit(points, Options { max_bends: 0 }).segments
}

test "a bad point is refused, and so is one that only a stray makes too extreme" {
  good = samples.along(20, 1.0, 1, x => 1e-300 * x)
  options = Options { max_strays: 5 }
  expect fit(good + [Point { x: 3.0, y: F64.nan() }], options) fails :not_finite(20)
  expect fit(good + [Point { x: 3.0, y: 1e9, weight: -1.0 }], options) fails :negative_weight(20)

  close = good.map(point => Point { ..point, x: 1e-300 * point.x })
  expect fit(close, options) succeeds
  expect fit(close + [Point { x: 3e-300, y: 1e300 }], options) fails :too_extreme
}

test "awkward numbers are refused just when they are with no strays allowed" (
  seed: u32,
  flats: Flats,
) {
  points = samples.awkward(each(0.0, 0.05), seed)
  usual = Options { flat_first: flats.first, flat_last: flats.last, min_inputs: 2 }
  options = Options { ..usual, max_strays: 100 }
  _ = fit(points, usual) catch _ {
    expect fit(points, options) fails :too_extreme
    return
  }

  check_rules(points, options, fit(points, options))
}

test "exact points have no strays, whatever their rounding, bends and weights" (seed: u32) {
  var rng = random.new(seed)
  (x_start, y_start) = each((0.0, 0.0), (1.7e9, 0.0), (0.0, 1e12))
  step = 1.0 / F64(3 + rng.below(1000))
  count = 12 + rng.below(12)
  bend = 2.0 + F64(count - 5) * rng.float()
  (before, after) = (F64(seed % 2) * rng.normal(), rng.normal())
  points = List.filled_by(count, i => Point {
    x: x_start + step * F64(i),
    y: y_start + before * min(F64(i), bend) + after * max(F64(i), bend),
    weight: if rng.chance(0.05) { 1e12 } else { 0.5 + rng.float() },
  })

  found = fit(points, Options { max_strays: 100 })
  expect found.strays == [] and not found.keeps_strays
}

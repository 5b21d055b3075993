// Finds the strays. A generous share of the points is held back, so that strays can't hide each
// other, and each comes back as soon as it agrees with the fit of the others.

import ../bends { Options, Point, Problem }
import ./others { Others }
import ./runs { Runs }
import ./student

// How often clean data would lose a point, if that point were the only one held back.
const false_alarm_rate = 0.01

// The points to hold back are chosen again for as long as that cuts the noise to under this share.
const worthwhile_cut = 0.7

// With few points the limit is high, and would let strays back in. So those that are more
// surprising than this wait until the rest have come back.
const sure_surprise = 6.0

// A point that was kept is tried again if it misses by this many times its noise.
const retrial_miss = 2.0

type Reading { position: Size, point: Point, is_held: Bool = false }
  where point.weight > 0.0 and point.x.is_finite() and point.y.is_finite()

// The positions of the strays, worst first. It fails if some of the points are too extreme to fit.
pub fn strays(points: [Point], options: Options) -> List<Size> fails Problem {
  proved require options.min_inputs >= 1
  proved require every point in points { point.x.is_finite() and point.y.is_finite() }

  var readings = List<Reading>()
  for position, point in points {
    if point.weight > 0.0 { readings.push(Reading { position, point }) }
  }

  // The sorts are stable, so the caller's order only decides among identical points.
  readings.sort_by(reading => (reading.point.x, reading.point.y, reading.point.weight))

  var others = fit_of_others(readings, options)

  // A huge stray hides lesser ones until it has gone.
  for round in 0..readings.size {
    noise_before = others.given_noise()
    hold_back_worst(edit readings, others)
    others = fit_of_others(readings, options)
    if round > 0 and not (others.given_noise() < worthwhile_cut * noise_before) { break }
  }

  others = settle(edit readings, others, options)

  // Two thirds of the points may be too few to follow many bends, and a poor fit lets strays back
  // in. So the points that miss most get another trial, with nearly all the others to judge them.
  held_before = held_count(readings)
  for edit reading in readings {
    if others.miss(reading.point) > retrial_miss { reading.is_held = true }
  }

  if held_count(readings) > held_before {
    others = settle(edit readings, fit_of_others(readings, options), options)
  }

  held = readings.filter(reading => reading.is_held)
  held.sorted_by(reading => -others.miss(reading.point)).map(reading => reading.position)
}

fn held_count(readings: [Reading]) -> Size { readings.count(reading => reading.is_held) }

// Brings points back and refits until no more agree. It returns the last fit.
fn settle(edit readings: [Reading], take start: Others, options: Options) -> Others fails Problem {
  proved require options.min_inputs >= 1

  var others = start
  for _ in 0..readings.size {
    if not bring_back(edit readings, others) { break }
    others = fit_of_others(readings, options)
  }

  others
}

fn fit_of_others(readings: [Reading], options: Options) -> Others fails Problem {
  proved require options.min_inputs >= 1

  Others.new(readings.filter(reading => not reading.is_held).map(reading => reading.point), options)
}

// Holds back the third of the points that miss by most, and no others.
fn hold_back_worst(edit readings: [Reading], others: Others) {
  var ranked = List.filled_by(readings.size, i => (i, others.miss_from_afar(readings[i].point)))
  ranked.sort_by(((_, miss)) => -miss)
  for rank, (i, _) in ranked { readings[i].is_held = rank < readings.size / 3 }
}

// Brings back points that agree with the others. Returns false if none does.
fn bring_back(edit readings: [Reading], others: Others) -> Bool {
  surprises = readings.map(reading => {
    if reading.is_held { others.surprise(reading.point) } else { F64.infinity() }
  })

  held = held_count(readings)
  if held == 0 { return false }

  least = surprises.min() else never
  limit = surprise_limit(readings.size, held, others.degrees_of_freedom)
  if least > limit { return bring_back_runs(edit readings, others) }

  // Taking those that nearly tie with the least keeps long data from needing a fit for each.
  bar = min(limit, max(sure_surprise, 1.25 * least))
  for i, surprise in surprises {
    if surprise <= bar { readings[i].is_held = false }
  }

  true
}

// Brings back points that a segment of their own would explain. Returns false if there are none.
fn bring_back_runs(edit readings: [Reading], others: Others) -> Bool {
  runs = Runs.new(readings.map(reading => reading.point), others)
  var found_any = false
  for edit reading in readings {
    if reading.is_held and runs.explain(reading.point) {
      reading.is_held = false
      found_any = true
    }
  }

  found_any
}

fn surprise_limit(point_count: Size, held: Size, degrees_of_freedom: Size) -> F64 {
  chance = false_alarm_rate / F64(point_count) / F64(held)
  student.critical_value(1.0 - max(chance, 1e-12), degrees_of_freedom)
}

// Finds the strays. A generous share of the points is held back, so that strays can't hide each
// other, and each comes back as soon as it agrees with the fit of the others.

import ../bends { Options, Point, Problem }
import ./jumps
import ./others { Others }
import ./runs { Runs }
import ./student

// How often clean data would lose a point, if that point were the only one held back.
const false_alarm_rate = 0.01

// The points to hold back are chosen again for as long as that cuts the noise to under this share.
const worthwhile_cut = 0.7

// With few points the limit is high, and would let strays back in. So those that are more
// surprising than this wait until the rest have come back.
const sure_surprise = 6.0

// A point that was kept is tried again if it misses by this many times its noise.
const retrial_miss = 2.0

// Runs are a last resort for this many fits, and then come back with the rest. Each fit only
// reaches a few points further along a curve, so waiting on those would take a fit for every few
// points.
const patient_rounds = 3

// How many suspects may be held back in turn. Each costs a few fits, and a steep curve would supply
// them without end.
const most_suspects = 4

// How many groups of held points get a fit of their own.
const most_groups = 3

// A group may add this many times the variance for each of its points. Good points add about one.
const group_allowance = 2.0

type Reading { position: Size, point: Point, is_held: Bool = false }
  where point.weight > 0.0 and point.x.is_finite() and point.y.is_finite()

spec fn have_same_positions(readings: [Reading], others: [Reading]) -> Bool {
  readings.size == others.size
    and every i in 0..readings.size { readings[i].position == others[i].position }
}

// The positions of the strays, worst first. It fails if some of the points are too extreme to fit.
pub fn strays(points: [Point], options: Options) -> List<Size> fails Problem {
  proved require options.min_inputs >= 1
  proved require every point in points { point.x.is_finite() and point.y.is_finite() }
  claim if succeeds {
    every position in result { position < points.size and points[position].weight > 0.0 }
  }

  var readings = List<Reading>()
  for position, point in points {
    if point.weight > 0.0 { readings.push(Reading { position, point }) }
  }

  // The sorts are stable, so the caller's order only decides among identical points.
  readings.sort_by(reading => (reading.point.x, reading.point.y, reading.point.weight))
  spec sorted = readings
  prove every reading in sorted {
    reading.position < points.size and points[reading.position].weight > 0.0
  }

  var others = fit_of_others(readings, options)

  // A huge stray hides lesser ones until it has gone.
  for round in 0..readings.size {
    noise_before = others.given_noise()
    hold_back_worst(edit readings, others)
    others = fit_of_others(readings, options)
    if round > 0 and not (others.given_noise() < worthwhile_cut * noise_before) { break }
  }

  others = settle(edit readings, others, options)

  // Two thirds of the points may be too few to follow many bends, and a poor fit lets strays back
  // in. So the points that miss most get another trial, with nearly all the others to judge them.
  if hold_back_doubtful(edit readings, others) {
    others = settle(edit readings, fit_of_others(readings, options), options)
  }

  // A stray that's in the fit adds to the noise, and can pull a bend its way until it hardly
  // misses. Only a fit without it shows what it is.
  for _ in 0..most_suspects {
    others = set_suspect_aside(edit readings, others, options) else break
  }

  others = bring_back_groups(edit readings, others, options)

  prove every reading in readings {
    reading.position < points.size and points[reading.position].weight > 0.0
  }

  held = readings.filter(reading => reading.is_held)
  held.sorted_by(reading => -others.miss(reading.point)).map(reading => reading.position)
}

fn held_count(readings: [Reading]) -> Size { readings.count(reading => reading.is_held) }

fn positions_of(readings: [Reading]) -> Set<Size> {
  Set.of(readings.map(reading => reading.position))
}

// The readings, with those at the given positions held back or not.
fn with_held(readings: [Reading], positions: Set<Size>, is_held: Bool) -> List<Reading> {
  claim have_same_positions(result, readings)

  readings.map(reading => {
    if positions.has(reading.position) { Reading { ..reading, is_held } } else { reading }
  })
}

// Brings points back and refits until no more agree. It returns the last fit.
fn settle(edit readings: [Reading], take start: Others, options: Options) -> Others fails Problem {
  proved require options.min_inputs >= 1
  claim have_same_positions(readings, old readings)

  var others = start
  for round in 0..readings.size {
    if not bring_back(edit readings, others) { break }
    if round >= patient_rounds { _ = bring_back_runs(edit readings, others) }
    others = fit_of_others(readings, options)
  }

  others
}

fn fit_of_others(readings: [Reading], options: Options) -> Others fails Problem {
  proved require options.min_inputs >= 1

  Others.new(readings.filter(reading => not reading.is_held).map(reading => reading.point), options)
}

// Holds back the third of the points that miss by most, and no others.
fn hold_back_worst(edit readings: [Reading], others: Others) {
  claim have_same_positions(readings, old readings)

  var ranked = List.filled_by(readings.size, i => (i, others.miss_from_afar(readings[i].point)))
  ranked.sort_by(((_, miss)) => -miss)
  for rank, (i, _) in ranked { readings[i].is_held = rank < readings.size / 3 }
}

// Also holds back the points that are due another trial. Returns false if there are none.
fn hold_back_doubtful(edit readings: [Reading], others: Others) -> Bool {
  claim have_same_positions(readings, old readings)

  held_before = held_count(readings)
  for edit reading in readings {
    if others.miss(reading.point) > retrial_miss { reading.is_held = true }
  }

  held_count(readings) > held_before
}

// Holds back the suspect beside the largest jump that the rest miss most plainly, and returns the
// fit that they settle on. If that's no better, it changes nothing and returns none.
fn set_suspect_aside(edit readings: List<Reading>, others: Others, options: Options) -> Others?
    fails Problem {
  proved require options.min_inputs >= 1
  claim have_same_positions(readings, old readings)

  var trials = List<(F64, Set<Size>, Others)>()
  for span in jumps.suspects(others.inputs, others.min_inputs) {
    own = readings.filter(reading => not reading.is_held and span.covers(reading.point.x))
    suspect = positions_of(own)
    refit = fit_of_others(with_held(readings, suspect, true), options) catch _ { continue }
    surprise = own.map(reading => refit.surprise(reading.point)).max() else continue
    if surprise > sure_surprise { trials.push((surprise, suspect, refit)) }
  }

  (_, suspect, refit) = try trials.max_by(((surprise, _, _)) => surprise)
  var trial = with_held(readings, suspect, true)
  settled = settle(edit trial, refit, options)
  if not is_better(settled, others) { return none }
  readings = trial
  settled
}

// Whether the fit without a suspect beats the one with it. The rest would miss the last point after
// a real bend too, but that point adds little error. So it takes more than a lower noise.
fn is_better(cleared: Others, before: Others) -> Bool {
  // Short segments can follow dropouts in a row exactly, but need a bend on each side of a jump.
  if cleared.bend_count() + 2 <= before.bend_count() { return true }

  keeps_as_many = cleared.inputs.point_count >= before.inputs.point_count
  cleared.given_noise() < before.given_noise()
    and (keeps_as_many or cleared.error_added_in(before) > sure_surprise.powi(2))
}

// Brings back points that agree with the others. Returns false if none does.
fn bring_back(edit readings: [Reading], others: Others) -> Bool {
  claim have_same_positions(readings, old readings)

  surprises = readings.map(reading => {
    if reading.is_held { others.surprise(reading.point) } else { F64.infinity() }
  })

  held = held_count(readings)
  if held == 0 { return false }

  least = surprises.min() else never
  limit = surprise_limit(readings.size, held, others.degrees_of_freedom)
  if least > limit { return bring_back_runs(edit readings, others) }

  // Taking those that nearly tie with the least keeps long data from needing a fit for each.
  bar = min(limit, max(sure_surprise, 1.25 * least))
  for i, surprise in surprises {
    if surprise <= bar { readings[i].is_held = false }
  }

  true
}

// Brings back points that a segment of their own would explain. Returns false if there are none.
fn bring_back_runs(edit readings: [Reading], others: Others) -> Bool {
  claim have_same_positions(readings, old readings)

  runs = Runs.new(readings.map(reading => reading.point), others)
  var found_any = false
  for edit reading in readings {
    if reading.is_held and runs.explain(reading.point) {
      reading.is_held = false
      found_any = true
    }
  }

  found_any
}

// Without a group of good points, their segment may be short of inputs. Its bend is then pushed
// aside, and the fit misses each of them. So a group comes back if the same number of bends can
// move to take it in. It returns the last fit.
fn bring_back_groups(edit readings: List<Reading>, take start: Others, options: Options) -> Others
    fails Problem {
  proved require options.min_inputs >= 1
  claim have_same_positions(readings, old readings)

  var others = start
  for group in likeliest_groups(readings, others) {
    size = readings.count(reading => reading.is_held and group.has(reading.position))
    if size == 0 { continue }

    trial = with_held(readings, group, false)
    refit = fit_of_others(trial, Options { ..options, max_bends: others.bend_count() }) catch _ {
      continue
    }

    if others.error_added_in(refit) <= group_allowance * F64(size) {
      readings = trial
      others = settle(edit readings, refit, options)
    }
  }

  others
}

// The positions of held points that are next to each other, with the least surprising group first.
// Each is followed by itself without its worst point, which may be a stray among good ones.
fn likeliest_groups(readings: [Reading], others: Others) -> List<Set<Size>> {
  var groups = readings.chunks_by(reading => reading.is_held)
  groups.retain(group => group.any(reading => reading.is_held))
  groups.sort_by(group => group.map(reading => others.surprise(reading.point)).min() else 0.0)

  var found = List<Set<Size>>()
  for group in groups.first_items(most_groups) {
    worst = group.max_by(reading => others.miss(reading.point)) else never
    found.push(positions_of(group))
    found.push(positions_of(group.filter(reading => reading.point != worst.point)))
  }

  found
}

// The surprise that a point has to pass to be a stray. It's higher when many are held back, since
// the noise of the rest is then likelier to be low by chance.
fn surprise_limit(point_count: Size, held: Size, degrees_of_freedom: Size) -> F64 {
  proved require point_count >= 1 and held >= 1 and degrees_of_freedom >= 1

  chance = false_alarm_rate / F64(point_count) / F64(held)

  // Much less would be lost to rounding.
  student.critical_value(1.0 - max(chance, 1e-12), degrees_of_freedom)
}

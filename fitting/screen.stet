// Finds the strays, by holding points back and judging them by the fit of the others. Those that
// are still held after these five stages are the strays.
//
// 1. Hold back the worst third of the points, so that strays can't hide each other.
// 2. Bring back those that agree with the others, or that line up in a run (runs.stet). The later
//    stages do this again after each change that they make.
// 3. Hold back the doubtful points for a second trial, since a poor fit lets strays back in.
// 4. Hold back the suspects beside a jump (jumps.stet), since a fit may have bent to follow them.
// 5. Bring back groups of good points that are only missed because their bend was pushed aside.
//
// others.stet defines a point's miss and its surprise.

import ../bends { Options, Point, Problem }
import ./jumps
import ./others { Others }
import ./runs { Runs }
import ./student

// The worst third are chosen again for as long as that cuts the noise to under this share.
const worthwhile_cut = 0.7

// How often clean data would lose a point, if that point were the only one held back.
const false_alarm_rate = 0.01

// With few points the limit is high, and would let strays back in. So those that are more
// surprising than this wait until the rest have come back.
const waiting_surprise = 6.0

// Runs are a last resort for this many fits, and then come back with the rest. Each fit only
// reaches a few points further along a curve, so waiting on those would take a fit for every few
// points.
const patient_rounds = 3

// A point that was kept is doubtful if it misses by this many times its noise.
const retrial_miss = 2.0

// How many suspects may be held back in turn. Each costs a few fits, and a steep curve would supply
// them without end.
const most_suspects = 4

// A suspect only gets a trial if one of its points is more surprising than this to the rest.
const suspect_surprise = 6.0

// A trial that loses points has to save this many variances of error. That's what one point adds if
// its surprise is 6.
const suspect_error = 36.0

// How many groups of held points get a fit of their own.
const most_groups = 3

// A group may add this many times the variance for each of its points. Good points add about one.
const group_allowance = 2.0

type Reading { position: Size, point: Point, is_held: Bool = false }
  where point.weight > 0.0 and point.x.is_finite() and point.y.is_finite()

spec fn have_same_positions(readings: [Reading], others: [Reading]) -> Bool {
  readings.size == others.size
    and every i in 0..readings.size { readings[i].position == others[i].position }
}

// The search so far: the readings in order of x, and the last fit of those that aren't held back.
type Screen { readings: List<Reading>, others: Others, options: Options }
  claim @options.min_inputs >= 1

// The positions of the strays, worst first. It fails if some of the points are too extreme to fit.
pub fn strays(points: [Point], options: Options) -> List<Size> fails Problem {
  proved require options.min_inputs >= 1
  proved require every point in points { point.x.is_finite() and point.y.is_finite() }
  claim if succeeds {
    every position in result { position < points.size and points[position].weight > 0.0 }
  }

  var readings = List<Reading>()
  for position, point in points {
    if point.weight > 0.0 { readings.push(Reading { position, point }) }
  }

  // The sorts are stable, so the caller's order only decides among identical points.
  readings.sort_by(reading => (reading.point.x, reading.point.y, reading.point.weight))

  var screen = Screen.new(readings, options)
  screen.hold_back_worst()
  screen.bring_back_agreeing()
  screen.retry_doubtful()
  screen.hold_back_suspects()
  screen.bring_back_groups()

  prove every reading in screen.readings {
    reading.position < points.size and points[reading.position].weight > 0.0
  }

  held = screen.readings.filter(reading => reading.is_held)
  held.sorted_by(reading => -screen.others.miss(reading.point)).map(reading => reading.position)
}

fn Screen.new(take readings: List<Reading>, options: Options) -> Screen fails Problem {
  proved require options.min_inputs >= 1
  claim if succeeds { have_same_positions(result.readings, old readings) }

  others = fit_of_others(readings, options)
  Screen { readings, others, options }
}

fn Screen.refit(edit self) fails Problem { @others = fit_of_others(@readings, @options) }

fn fit_of_others(readings: [Reading], options: Options) -> Others fails Problem {
  proved require options.min_inputs >= 1

  Others.new(readings.filter(reading => not reading.is_held).map(reading => reading.point), options)
}

fn Screen.held_count(self) -> Size { @readings.count(reading => reading.is_held) }

// The readings, with those at the given positions held back or not.
fn Screen.readings_with(self, positions: Set<Size>, is_held: Bool) -> List<Reading> {
  claim have_same_positions(result, @readings)

  @readings.map(reading => {
    if positions.has(reading.position) { Reading { ..reading, is_held } } else { reading }
  })
}

fn positions_of(readings: [Reading]) -> Set<Size> {
  Set.of(readings.map(reading => reading.position))
}

// Stage 1. Holds back the third of the points that miss by most, and no others. A huge stray hides
// lesser ones until it has gone, so they're chosen again from the fit without them.
fn Screen.hold_back_worst(edit self) fails Problem {
  claim have_same_positions(@readings, old @readings)

  count = @readings.size
  for round in 0..count {
    noise_before = @others.given_noise()
    var ranked = List.filled_by(count, i => (i, @others.miss_from_afar(@readings[i].point)))
    ranked.sort_by(((_, miss)) => -miss)
    for rank, (i, _) in ranked { @readings[i].is_held = rank < count / 3 }

    @refit()
    if round > 0 and not (@others.given_noise() < worthwhile_cut * noise_before) { break }
  }
}

// Stage 2. Brings points back and refits, until no more agree.
fn Screen.bring_back_agreeing(edit self) fails Problem {
  claim have_same_positions(@readings, old @readings)

  for round in 0..@readings.size {
    if not @bring_back_some() { break }
    if round >= patient_rounds { _ = @bring_back_runs() }
    @refit()
  }
}

// Brings back the least surprising points, or else the runs. Returns false if there are neither.
fn Screen.bring_back_some(edit self) -> Bool {
  claim have_same_positions(@readings, old @readings)

  surprises = @readings.map(reading => {
    if reading.is_held { @others.surprise(reading.point) } else { F64.infinity() }
  })

  held = @held_count()
  if held == 0 { return false }

  least = surprises.min() else never
  limit = surprise_limit(@readings.size, held, @others.degrees_of_freedom)
  if least > limit { return @bring_back_runs() }

  // Taking those that nearly tie with the least keeps long data from needing a fit for each.
  bar = min(limit, max(waiting_surprise, 1.25 * least))
  for i, surprise in surprises {
    if surprise <= bar { @readings[i].is_held = false }
  }

  true
}

// The surprise that a point has to pass to be a stray. It's higher when many are held back, since
// the noise of the rest is then likelier to be low by chance.
fn surprise_limit(point_count: Size, held: Size, degrees_of_freedom: Size) -> F64 {
  proved require point_count >= 1 and held >= 1 and degrees_of_freedom >= 1

  chance = false_alarm_rate / F64(point_count) / F64(held)

  // Much less would be lost to rounding.
  student.critical_value(1.0 - max(chance, 1e-12), degrees_of_freedom)
}

// Brings back points that a segment of their own would explain. Returns false if there are none.
fn Screen.bring_back_runs(edit self) -> Bool {
  claim have_same_positions(@readings, old @readings)

  runs = Runs.new(@readings.map(reading => reading.point), @others)
  var found_any = false
  for edit reading in @readings {
    if reading.is_held and runs.explain(reading.point) {
      reading.is_held = false
      found_any = true
    }
  }

  found_any
}

// Stage 3. Two thirds of the points may have been too few to follow many bends. So the points that
// miss most get another trial, with nearly all the others to judge them.
fn Screen.retry_doubtful(edit self) fails Problem {
  claim have_same_positions(@readings, old @readings)

  held_before = @held_count()
  for edit reading in @readings {
    if @others.miss(reading.point) > retrial_miss { reading.is_held = true }
  }

  if @held_count() > held_before {
    @refit()
    @bring_back_agreeing()
  }
}

// Stage 4. A stray that's in the fit adds to the noise, and can pull a bend its way until it hardly
// misses. Only a fit without it shows what it is, so that's tried, and kept if it's better.
fn Screen.hold_back_suspects(edit self) fails Problem {
  claim have_same_positions(@readings, old @readings)

  for _ in 0..most_suspects {
    var trial = @without_likeliest_suspect() else break
    trial.bring_back_agreeing()
    if not is_better(trial.others, @others) { break }
    self = trial
  }
}

// The search with one suspect held back, which is the one that surprises the rest most.
fn Screen.without_likeliest_suspect(self) -> Screen? {
  claim if result is some(trial) { have_same_positions(trial.readings, @readings) }

  var trials = List<(F64, Set<Size>, Others)>()
  for suspect in jumps.suspects(@others.inputs, @others.min_inputs) {
    own = @readings.filter(reading => not reading.is_held and suspect.covers(reading.point.x))
    positions = positions_of(own)
    rest = fit_of_others(@readings_with(positions, is_held: true), @options) catch _ { continue }
    surprise = own.map(reading => rest.surprise(reading.point)).max() else continue
    if surprise > suspect_surprise { trials.push((surprise, positions, rest)) }
  }

  (_, positions, others) = try trials.max_by(((surprise, _, _)) => surprise)
  Screen { readings: @readings_with(positions, is_held: true), others, options: @options }
}

// Whether the fit without a suspect beats the one with it. The rest would miss the last point after
// a real bend too, but that point adds little error. So it takes more than a lower noise.
fn is_better(cleared: Others, before: Others) -> Bool {
  // Short segments can follow dropouts in a row exactly, but need a bend on each side of a jump.
  if cleared.bend_count() + 2 <= before.bend_count() { return true }

  keeps_as_many = cleared.inputs.point_count >= before.inputs.point_count
  cleared.given_noise() < before.given_noise()
    and (keeps_as_many or cleared.error_added_in(before) > suspect_error)
}

// Stage 5. Without a group of good points, their segment may be short of inputs. Its bend is then
// pushed aside, and the fit misses each of them. So a group comes back if the same number of bends
// can move to take it in.
fn Screen.bring_back_groups(edit self) fails Problem {
  claim have_same_positions(@readings, old @readings)

  for group in @likeliest_groups() {
    size = @readings.count(reading => reading.is_held and group.has(reading.position))
    if size == 0 { continue }

    readings = @readings_with(group, is_held: false)
    no_more_bends = Options { ..@options, max_bends: @others.bend_count() }
    fuller = fit_of_others(readings, no_more_bends) catch _ { continue }
    if @others.error_added_in(fuller) <= group_allowance * F64(size) {
      @readings = readings
      @others = fuller
      @bring_back_agreeing()
    }
  }
}

// The positions of held points that are next to each other, with the least surprising group first.
// Each is followed by itself without its worst point, which may be a stray among good ones.
fn Screen.likeliest_groups(self) -> List<Set<Size>> {
  var groups = @readings.chunks_by(reading => reading.is_held)
  groups.retain(group => group.any(reading => reading.is_held))
  groups.sort_by(group => group.map(reading => @others.surprise(reading.point)).min() else 0.0)

  var found = List<Set<Size>>()
  for group in groups.first_items(most_groups) {
    worst = group.max_by(reading => @others.miss(reading.point)) else never
    found.push(positions_of(group))
    found.push(positions_of(group.filter(reading => reading.point != worst.point)))
  }

  found
}

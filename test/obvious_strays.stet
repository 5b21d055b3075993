// Draws readings that leave no doubt about their strays, and checks how often just those go.

import bends { Options, Point }
import random
import ../tests/owner { heating }
import ../tests/views { positions }
import ./measure { check_share }

data Trial { points: List<Point>, options: Options, bad: List<Int> = [] }

fn Trial.spoil(edit self, position: Int, y: F64) {
  @points[position].y = y
  @bad.push(position)
}

fn Trial.is_right(self) -> Bool {
  fit = bends.fit(@points, @options)
  positions(fit) == @bad.sorted() and not fit.keeps_strays
}

fn check(what: Str, least_share: F64, trials: [Trial]) {
  check_share(what, trials.map(trial => trial.is_right()), least_share, 1.0)
}

fn drawn(count: Size, draw: fn(edit random.Rng) -> Trial) -> List<Trial> {
  List.filled_by(count, seed => {
    var rng = random.new(seed)
    draw(edit rng)
  })
}

// Readings that are spread about evenly from 0 to 24 degrees, with noise of 2.
fn heating_readings(count: Size, edit rng: random.Rng) -> Trial {
  points = List.filled_by(count, i => {
    x = 24.0 * (F64(i) + 0.5 * rng.float()) / F64(count)
    Point { x, y: heating(x) + 2.0 * rng.normal() }
  })

  Trial { points, options: Options { flat_last: true, max_strays: count } }
}

// The owner's 24 readings, with a 0 and a -9999 at each two positions.
fn placed_pairs() -> List<Trial> {
  points = owner.readings(24)
  var trials = List<Trial>()
  for dropout in 0..24 {
    for wild in 0..24 {
      if wild == dropout { continue }
      var trial = Trial { points, options: Options { flat_last: true, max_strays: 5 } }
      trial.spoil(dropout, 0.0)
      trial.spoil(wild, -9999.0)
      trials.push(trial)
    }
  }

  trials
}

// One or two dropouts, and a fill value of minus thousands or millions.
fn unequal_strays(edit rng: random.Rng) -> Trial {
  count = 14 + rng.below(14)
  var trial = heating_readings(count, edit rng), order = List.filled_by(count, i => i)
  rng.shuffle(edit order)
  trial.spoil(order[0], -1e4 * 1000.0.pow(rng.float()))
  for i in order[1..2 + rng.below(2)] { trial.spoil(i, 0.0) }
  trial
}

// Readings on a curve, with normal noise of the given size.
fn along(xs: [F64], noise: F64, edit rng: random.Rng, curve: fn(F64) -> F64) -> List<Point> {
  xs.map(x => Point { x, y: curve(x) + noise * rng.normal() })
}

// The owner's doses, of which the last reads 0.
fn last_dose_lost(edit rng: random.Rng) -> Trial {
  points = along(owner.doses, 2.0, edit rng, x => 100.0 + 20.0 * max(0.0, x - 18.0))
  var trial = Trial { points, options: Options { flat_first: true, max_strays: 3 } }
  trial.spoil(13, 0.0)
  trial
}

// Level readings at the xs up to a bend, and a rise or a fall after it. Half are mirrored, and most
// have their level end declared flat.
fn with_tail(tail: [F64], slope: F64, edit rng: random.Rng) -> Trial {
  level = List.filled_by(8 + rng.below(8), i => -1.5 * (F64(i) + 0.1 + 0.5 * rng.float()))
  (side, is_flat) = (if rng.chance(0.5) { 1.0 } else { -1.0 }, rng.chance(0.7))
  xs = (level + tail).map(x => side * x)
  Trial {
    points: along(xs, 1.0, edit rng, x => 100.0 + slope * max(0.0, side * x)),
    options: Options {
      flat_first: is_flat and side > 0.0,
      flat_last: is_flat and side < 0.0,
      max_strays: 3,
    },
  }
}

// Three readings rise at widening gaps, and the one after them reads 0.
fn dropout_at_an_end(edit rng: random.Rng) -> Trial {
  growth = 1.8 + rng.float()
  tail = List.filled_by(4, i => growth.powi(i + 1))
  slope = 10.0 + 30.0 * rng.float()
  var trial = with_tail(tail, slope, edit rng)
  trial.spoil(trial.points.size - 1, 0.0)
  trial
}

// The owner's clean readings, whose rise rests on two pairs.
fn two_pairs(edit rng: random.Rng) -> Trial {
  xs = [1.0, 2.0, 6.0, 7.0] + List.filled_by(8, i => F64(10 + 2 * i))
  points = along(xs, 1.0, edit rng, x => 100.0 + 10.0 * min(x, 7.5))
  Trial { points, options: Options { flat_last: true, max_strays: 3 } }
}

// A segment at either end whose four readings are bunched. Half have a dropout elsewhere.
fn bunched_segment(edit rng: random.Rng) -> Trial {
  var tail = List<F64>(), x = 0.0
  for usual_gap in [0.7, 0.7, 4.0, 0.7] {
    x += usual_gap * (0.5 + rng.float())
    tail.push(x)
  }

  slope = [-10.0, 10.0, 30.0][rng.below(3)]
  var trial = with_tail(tail, slope, edit rng)
  if rng.chance(0.5) { trial.spoil(1 + rng.below(7), 0.0) }
  trial
}

// Exact points at uneven xs, with three or more on each side of the bend. Half are given twice.
fn exact_points(edit rng: random.Rng) -> Trial {
  count = 7 + rng.below(6)
  xs = List.filled_by(count, _ => 25.0 * rng.float()).sorted()
  split = 3 + rng.below(count - 5)
  bend = xs[split - 1] + rng.float() * (xs[split] - xs[split - 1])
  points = xs.map(x => Point { x, y: 100.0 + 6.0 * max(0.0, bend - x) })
  Trial {
    points: points.repeat(1 + rng.below(2)),
    options: Options { flat_last: true, max_strays: 4 },
  }
}

// The longest outage that isn't a real level, anywhere among readings with just room to lose it.
fn short_outage(edit rng: random.Rng) -> Trial {
  min_inputs = 2 + rng.below(3)
  length = 2 * min_inputs - 1
  count = 4 * length + 4 + rng.below(4)
  var trial = heating_readings(count, edit rng)
  trial.options.min_inputs = min_inputs
  first = rng.below(count - length + 1)
  y = if rng.chance(0.8) { 0.0 } else { -9999.0 }
  for i in first..first + length { trial.spoil(i, y) }
  trial
}

fn main() {
  check("a 0 and a -9999 go from any two positions", 1.0, placed_pairs())
  check("a wild reading hides no dropouts", 0.98, drawn(500, unequal_strays))
  check("just the last dose goes", 0.9, drawn(500, last_dose_lost))
  check("just a dropout at an end goes", 0.97, drawn(500, dropout_at_an_end))
  check("two pairs stay", 0.9, drawn(500, two_pairs))
  check("a bunched segment stays", 0.95, drawn(500, bunched_segment))
  check("exact points stay", 0.99, drawn(2000, exact_points))
  check("just a short outage goes", 0.95, drawn(300, short_outage))
}

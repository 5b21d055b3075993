// Points for the tests to fit.

import random
import ../bends { Point }
import ./owner { degrees, wobble }

// Points that are written out, all of one weight.
pub fn listed(xs: [F64], ys: [Int], weight: F64 = 1.0) -> List<Point> {
  List.filled_by(xs.size, i => Point { x: xs[i], y: F64(ys[i]), weight })
}

// Points on a curve at x = 0, 1, 2 and so on, with normal noise of the given size.
pub fn along(count: Size, noise: F64, seed: Int, curve: fn(F64) -> F64) -> List<Point> {
  var rng = random.new(seed)
  List.filled_by(count, i => Point { x: F64(i), y: curve(F64(i)) + noise * rng.normal() })
}

// Shuffled points near a line that bends at random, with uneven gaps, weights and repeats.
pub fn ragged(input_count: Size, seed: Int) -> List<Point> {
  var rng = random.new(seed), points = List<Point>(), x = -5.0, y = 0.0, slope = 0.0
  noise = [0.05, 0.3, 1.5][rng.below(3)]
  for _ in 0..input_count {
    run = 0.1 + 2.0 * rng.float()
    x += run
    y += slope * run
    if rng.chance(min(0.5, 3.0 / F64(input_count))) { slope = 2.0 * rng.normal() }
    for _ in 0..if rng.chance(0.2) { 2 } else { 1 } {
      weight = 0.25 + 3.0 * rng.float()
      points.push(Point { x, y: y + noise * rng.normal() / weight.sqrt(), weight })
    }
  }

  rng.shuffle(edit points)
  points
}

// A year's bills for a building that starts to cool 3 to 8 degrees above where it stops heating.
pub fn year(seed: Int) -> List<Point> {
  var rng = random.new(seed)
  heats_below = 10.0 + 5.0 * rng.float()
  cools_above = heats_below + 3.0 + 5.0 * rng.float()
  degrees.map(x => {
    y = 100.0 + 6.0 * max(0.0, heats_below - x) + 8.0 * max(0.0, x - cools_above)
    Point { x, y: y + rng.normal() }
  })
}

// Monthly bills against the month, which are high in winter and level in summer.
pub fn seasons(months: Size) -> List<Point> {
  usage = [178, 169, 145, 112, 100, 100, 100, 100, 100, 112, 145, 169]
  List.filled_by(months, i => Point { x: F64(i), y: F64(usage[i % 12]) + wobble(i) })
}

// Points on a zigzag whose bends are evenly spaced.
pub fn zigzag(count: Size, bend_count: Int, noise: F64, seed: Int) -> List<Point> {
  run = F64(count) / F64(bend_count + 1)
  along(count, noise, seed, x => (x.floor_mod(2.0 * run) - run).abs())
}

// Many points on a ramp so faint that its two bends are plausible far from where they're found.
pub fn faint_ramp(seed: Int) -> List<Point> {
  along(120, 1.0, seed, x => 0.04 * x.clamp(30.0, 90.0))
}

// Points on a line but for a step or one stray point, which segments with few inputs fit best.
pub fn abrupt(count: Size, seed: Int) -> List<Point> {
  var rng = random.new(seed)
  start = F64(rng.below(count))
  end = if rng.chance(0.5) { start } else { F64(count) }
  slope = if rng.chance(0.5) { 0.0 } else { rng.normal() }
  along(count, 1.0, seed, x => slope * x + if start <= x <= end { 20.0 } else { 0.0 })
}

// Bare noise, at xs that come in close pairs with wide gaps between.
pub fn paired_noise(count: Size, seed: Int) -> List<Point> {
  var rng = random.new(seed)
  List.filled_by(count, i => Point { x: F64(11 * (i / 2) + i % 2), y: rng.normal() })
}

// A hockey stick in the thousands, weighted by a bell curve that fades to nothing around its bend.
pub fn bell_weighted(count: Size, width: F64, seed: Int) -> List<Point> {
  middle = F64(count) / 2.0
  along(count, 1000.0, seed, x => 1000.0 * max(x, middle)).map(point => {
    Point { ..point, weight: (-0.5 * ((point.x - middle) / width).powi(2)).exp() }
  })
}

const tame = [0.0, -0.0, 1.0, 1.0000000000000002, 2.0, -3.0, 0.1, 0.3, 7.0, 1e9, -1e-17, 1e17]
const wild = [1e-160, 1e160, 5e-324, F64.max_value(), -F64.max_value()]

fn awkward_number(edit rng: random.Rng, wild_share: F64) -> F64 {
  if rng.chance(wild_share) { wild[rng.below(wild.size)] } else { tame[rng.below(tame.size)] }
}

// Three ordinary points, and twelve of numbers that are prone to ties, overflow and underflow.
pub fn awkward(wild_share: F64, seed: Int) -> List<Point> {
  var rng = random.new(seed), points = along(3, 1.0, seed, x => x)
  for _ in 0..12 {
    x = awkward_number(edit rng, wild_share)
    y = awkward_number(edit rng, wild_share)
    points.push(Point { x, y, weight: awkward_number(edit rng, wild_share).abs() })
  }

  points
}

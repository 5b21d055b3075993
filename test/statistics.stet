// Checks the rates that README.md gives, by fitting many noisy samples of known shapes.

import bends { Options, Point }
import random

const sample_count = 300

fn sample(count: Size, noise: F64, seed: Int, curve: fn(F64) -> F64) -> List<Point> {
  var rng = random.new(seed)
  List.filled_by(count, i => {
    x = F64(i) / F64(count)
    weight = 0.5 + rng.float()
    Point { x, y: curve(x) + noise * rng.normal() / weight.sqrt(), weight }
  })
}

fn check_share(what: Str, outcomes: [Bool], low: F64, high: F64) {
  share = F64(outcomes.count(outcome => outcome)) / F64(outcomes.size)
  Console.print("{what}: {share.to_fixed(3)}")
  if not (low <= share <= high) { panic("that share is out of bounds") }
}

// The shape is flat, rises with a slope of 1 from 0.41, and for two bends is flat again from 0.73.
fn check_ranges(point_count: Size, bend_count: Int, flat_first: Bool) {
  top = if bend_count == 2 { 0.73 } else { 1.0 }
  options = Options { flat_first, max_bends: bend_count }
  fits = List.filled_by(sample_count, seed => {
    bends.fit(sample(point_count, 0.04, seed, x => x.clamp(0.41, top)), options)
  })

  Console.print("{point_count} points, {bend_count.with_noun("bend", "bends")}")
  check_share("  all bends found", fits.map(fit => fit.bends.size == bend_count), 0.95, 1.0)
  whole = fits.filter(fit => fit.bends.size == bend_count)
  check_share("  bend in range", whole.map(fit => fit.bends[0].x_range.has(0.41)), 0.88, 0.98)
  check_share(
    "  slope in range",
    whole.map(fit => fit.segments[1].slope_range.has(1.0)),
    0.88,
    0.98,
  )
}

fn check_false_bends(point_count: Size, most: F64) {
  fits = List.filled_by(sample_count, seed => bends.fit(sample(point_count, 0.1, seed, x => x)))
  check_share("false bends in {point_count} points", fits.map(fit => fit.bends.size > 0), 0.0, most)
}

fn main() {
  check_ranges(12, 1, true)
  check_ranges(40, 1, false)
  check_ranges(40, 2, false)
  check_false_bends(12, 0.13)
  check_false_bends(30, 0.06)
}

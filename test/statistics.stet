// Checks the rates that README.md gives, by fitting many noisy samples of known shapes.

import bends { Options, Point }
import random
import ../tests/owner { degrees }
import ./measure { check_share }

const sample_count = 300

fn sample(count: Size, noise: F64, seed: Int, curve: fn(F64) -> F64) -> List<Point> {
  var rng = random.new(seed)
  List.filled_by(count, i => {
    x = F64(i) / F64(count)
    weight = 0.5 + rng.float()
    Point { x, y: curve(x) + noise * rng.normal() / weight.sqrt(), weight }
  })
}

// The shape is flat, rises with a slope of 1 from 0.41, and for two bends is flat again from 0.73.
fn check_ranges(point_count: Size, bend_count: Int, flat_first: Bool) {
  top = if bend_count == 2 { 0.73 } else { 1.0 }
  options = Options { flat_first, max_bends: bend_count }
  fits = List.filled_by(sample_count, seed => {
    bends.fit(sample(point_count, 0.04, seed, x => x.clamp(0.41, top)), options)
  })

  Console.print("{point_count} points, {bend_count.with_noun("bend", "bends")}")
  check_share("  all bends found", fits.map(fit => fit.bends.size == bend_count), 0.95, 1.0)
  whole = fits.filter(fit => fit.bends.size == bend_count)
  check_share("  bend in range", whole.map(fit => fit.bends[0].x_range.has(0.41)), 0.88, 0.98)
  check_share(
    "  slope in range",
    whole.map(fit => fit.segments[1].slope_range.has(1.0)),
    0.88,
    0.98,
  )
}

// Twelve bills of a building that's flat for 3 to 8 degrees, between heating and cooling.
fn check_close_bends(noise: F64) {
  var bend_hits = List<Bool>(), slope_hits = List<Bool>()
  for seed in 0..2000 {
    var rng = random.new(seed)
    heats_below = 10.0 + 5.0 * rng.float()
    cools_above = heats_below + 3.0 + 5.0 * rng.float()
    fit = bends.fit(degrees.map(x => {
      y = 100.0 + 6.0 * max(0.0, heats_below - x) + 8.0 * max(0.0, x - cools_above)
      Point { x, y: y + noise * rng.normal() }
    }))

    [first, second] = fit.bends else continue
    bend_hits.extend([first.x_range.has(heats_below), second.x_range.has(cools_above)])
    slope_hits.push(fit.segments[1].slope_range.has(0.0))
  }

  Console.print("12 bills with noise of {noise}, in the {slope_hits.size} years that got two bends")
  check_share("  bend in range", bend_hits, 0.9, 0.99)
  check_share("  middle slope in range", slope_hits, 0.9, 0.99)
}

fn check_false_bends(point_count: Size, most: F64) {
  fits = List.filled_by(sample_count, seed => bends.fit(sample(point_count, 0.1, seed, x => x)))
  check_share("false bends in {point_count} points", fits.map(fit => fit.bends.size > 0), 0.0, most)
}

fn main() {
  check_ranges(12, 1, true)
  check_ranges(40, 1, false)
  check_ranges(40, 2, false)
  check_close_bends(1.0)
  check_close_bends(3.0)
  check_false_bends(12, 0.13)
  check_false_bends(30, 0.06)
}

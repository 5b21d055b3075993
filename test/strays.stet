// Checks how often just the bad readings are set aside in drawn years, and how long that takes.

import bends { Fit, Options, Point }
import math { tau }
import random
import ../tests/owner
import ../tests/views { positions }
import ./measure { check_share, timed_fit }

const options = Options { flat_last: true, max_strays: 20 }

// Readings of a building that heats below 14 degrees, and cools above 19 at the given slope.
fn year(count: Size, noise: F64, cooling: F64, edit rng: random.Rng) -> List<Point> {
  weather = if count == 365 { 3.0 } else { 1.0 }
  List.filled_by(count, i => {
    x = (12.0 - 11.0 * (tau * F64(i) / F64(count)).cos() + weather * rng.normal()).round_to(1)
    y = owner.heating(x) + cooling * max(0.0, x - 19.0)
    Point { x, y: y + noise * rng.normal() }
  })
}

// Each year's fit, and whether its strays are just the readings that were made 0 or double.
fn spoiled_years(year_count: Size, count: Size, bad_count: Size) -> List<(Fit, Bool)> {
  List.filled_by(year_count, seed => {
    var rng = random.new(seed), order = List.filled_by(count, i => i)
    var points = year(count, 6.0, 0.0, edit rng)
    rng.shuffle(edit order)
    bad = order[..bad_count].sorted()
    for i in bad {
      points[i].y *= if rng.chance(0.5) { 0.0 } else { 2.0 }
    }

    fit = bends.fit(points, options)
    is_right = positions(fit) == bad and not fit.keeps_strays
    (fit, is_right)
  })
}

fn check_rates() {
  for (count, year_count) in [(12, 2000), (36, 200), (365, 60)] {
    years = spoiled_years(year_count, count, 0)
    check_share("{count} clean readings lose none", years.map(year => year.1), 0.95, 1.0)
  }

  // README.md's rates for short years, less two in a hundred.
  for (count, bad_count, low) in [(8, 1, 0.88), (12, 1, 0.975), (12, 2, 0.94), (12, 3, 0.86)] {
    years = spoiled_years(2000, count, bad_count)
    check_share("just {bad_count} bad in {count} go", years.map(year => year.1), low, 1.0)
  }

  for bad_count in [4, 15] {
    years = spoiled_years(40, 365, bad_count)
    check_share("just {bad_count} bad in 365 go", years.map(year => year.1), 0.9, 1.0)
    holds_truth = years.map(((fit, _)) => fit.bends is [bend] and bend.x_range.has(14.0))
    check_share("  one bend, whose range holds 14", holds_truth, 0.9, 1.0)
  }

  losses = List.filled_by(2000, seed => {
    var rng = random.new(seed)
    not bends.fit(year(12, 3.0, 8.0, edit rng), Options { max_strays: 20 }).strays.is_empty()
  })

  check_share("12 clean readings with two bends lose one", losses, 0.0, 0.1)
}

// README.md's advice for use that's 0 all summer, which is to look for strays among the other
// bills.
fn check_idle_summers(noise: F64, least_found: F64) {
  var losses = List<Bool>(), finds = List<Bool>()
  for seed in 0..500 {
    var rng = random.new(seed)
    points = year(12, noise, 0.0, edit rng).map(point => {
      Point { ..point, y: if point.x < 14.0 { max(0.0, point.y - 100.0) } else { 0.0 } }
    })

    var heated =
      points.map(point => Point { ..point, weight: if point.y == 0.0 { 0.0 } else { 1.0 } })
    losses.push(not bends.fit(heated, Options { max_strays: 20 }).strays.is_empty())
    heated[1].y *= 2.0
    finds.push(positions(bends.fit(heated, Options { max_strays: 20 })) == [1])
  }

  check_share(
    "12 clean bills with noise of {noise} lose one, without their zeros",
    losses,
    0.0,
    0.03,
  )
  check_share("  and just a doubled bill goes", finds, least_found, 1.0)
}

fn check_time() {
  var points = owner.hourly_year()
  for i in 0..100 { points[87 * i].y = 0.0 }

  (fit, took) = timed_fit(points, Options { ..options, max_strays: 200 })
  Console.print("a year of hours lost {fit.strays.size} points in {took}")
  if fit.strays.size != 100 or took >= 2s { panic("it should lose 100 in under 2 s") }
}

fn main() {
  check_time()
  check_rates()
  check_idle_summers(3.0, 0.95)
  check_idle_summers(6.0, 0.68)
}

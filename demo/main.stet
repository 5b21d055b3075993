// Finds the outdoor temperature below which a building needs heating, from a year of monthly bills.

import bends { Options, Point, Range }

data Bill { degrees: F64, kwh_per_day: F64, days: F64 }

const bills = [
  Bill { degrees: -1.5, kwh_per_day: 141.0, days: 33.0 },
  Bill { degrees: 0.8, kwh_per_day: 121.0, days: 28.0 },
  Bill { degrees: 5.1, kwh_per_day: 101.0, days: 30.0 },
  Bill { degrees: 10.2, kwh_per_day: 65.0, days: 31.0 },
  Bill { degrees: 15.6, kwh_per_day: 43.0, days: 29.0 },
  Bill { degrees: 19.4, kwh_per_day: 38.0, days: 32.0 },
  Bill { degrees: 22.3, kwh_per_day: 41.0, days: 30.0 },
  Bill { degrees: 21.5, kwh_per_day: 37.0, days: 31.0 },
  Bill { degrees: 17.0, kwh_per_day: 42.0, days: 30.0 },
  Bill { degrees: 11.8, kwh_per_day: 60.0, days: 29.0 },
  Bill { degrees: 6.3, kwh_per_day: 88.0, days: 33.0 },
  Bill { degrees: 1.9, kwh_per_day: 119.0, days: 29.0 },
]

fn with_range(value: F64, range: Range) -> Text {
  "{value.to_fixed(1)} ({range.low.to_fixed(1)} to {range.high.to_fixed(1)})"
}

fn main() {
  // A longer bill averages more days, so it weighs more.
  points = bills.map(bill => Point { x: bill.degrees, y: bill.kwh_per_day, weight: bill.days })

  // Use is flat in warm weather, which is at the end with the largest xs.
  fit = bends.fit(points, Options { flat_last: true })

  for count, score in fit.scores {
    Console.print("Score with {count.with_noun("bend", "bends")}: {score.to_fixed(1)}")
  }

  if fit.leaves_pattern {
    Console.print("The lines leave a pattern, so don't rely on them")
  }

  for bend in fit.bends {
    warning = if bend.is_poorly_located { ", poorly located" } else { "" }
    Console.print("Bend at {with_range(bend.x, bend.x_range)} °C{warning}")
  }

  for segment in fit.segments {
    span = "{segment.start.x.to_fixed(1)} to {segment.end.x.to_fixed(1)} °C"
    Console.print("Slope from {span}: {with_range(segment.slope, segment.slope_range)}")
  }

  Console.print("A day at -5 °C should take {fit.predict(-5.0).to_fixed(0)} kWh")
}

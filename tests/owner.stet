// The data that the owner's cases are built from. It isn't a .tests file, so that the scripts can
// import it too.

import ../bends { Point }

// Stands in for noise, in a case that has to be easy to write down.
pub fn wobble(i: Int) -> F64 { [2.0, -1.0, -3.0, 1.0, 3.0, -2.0, 0.0][i % 7] }

// The energy use of a building that heats below 14 degrees.
pub fn heating(x: F64) -> F64 { 100.0 + 6.0 * max(0.0, 14.0 - x) }

// Points that wobble around a curve, at x = 0, 1, 2 and so on.
pub fn wobbly(count: Size, curve: fn(F64) -> F64) -> List<Point> {
  List.filled_by(count, i => Point { x: F64(i), y: curve(F64(i)) + wobble(i) })
}

// The building's use at each whole degree from 0.
pub fn readings(count: Size) -> List<Point> { wobbly(count, heating) }

// Points at temperatures that jump about from -5 to 25 degrees, with a multiple of the wobble.
pub fn in_all_weathers(count: Size, noise: F64, curve: fn(F64) -> F64) -> List<Point> {
  List.filled_by(count, i => {
    x = F64(59 * i % 300 - 50) / 10.0
    Point { x, y: curve(x) + noise * wobble(i) }
  })
}

pub fn daily_year() -> List<Point> { in_all_weathers(365, 1.0, heating) }

pub fn hourly_year() -> List<Point> { in_all_weathers(8760, 1.0, heating) }

// Twelve monthly bills, weighted by their days. Some cases mistype the one at 10.2 degrees.
pub fn bills(fourth: Int = 65) -> List<Point> {
  xs = [-1.5, 0.8, 5.1, 10.2, 15.6, 19.4, 22.3, 21.5, 17.0, 11.8, 6.3, 1.9]
  ys = [141, 121, 101, fourth, 43, 38, 41, 37, 42, 60, 88, 119]
  days = [33, 28, 30, 31, 29, 32, 30, 31, 30, 29, 33, 29]
  List.filled_by(12, i => Point { x: xs[i], y: F64(ys[i]), weight: F64(days[i]) })
}

// The mean temperatures of twelve months.
pub const degrees = [0.0, 2.0, 4.0, 7.0, 10.0, 12.0, 15.0, 18.0, 21.0, 23.0, 25.0, 27.0]

// The xs of a trial of doses, whose gaps widen.
pub const doses = [0.25, 0.5, 1.0, 2.0, 3.0, 4.0, 6.0, 8.0, 12.0, 16.0, 20.0, 24.0, 32.0, 48.0]

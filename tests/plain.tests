// A slow, obvious version of the fit, by textbook regression. It calls none of the package's code.

import ../bends { Corner, Point, Range, Segment }

// A fit's weighted sum of squared residuals, and its coefficient for each column.
pub data Solution { error: F64, coefficients: List<F64> }

// A slope that one segment is made to have.
pub data HeldSlope { segment: Int, slope: F64 }

// Solves the normal equations, by Gauss-Jordan elimination. A column of zeros gets a 0.
fn regress(points: [Point], held: HeldSlope?, columns_at: fn(F64) -> List<F64>) -> Solution {
  size = columns_at(points[0].x).size
  var matrix = List.filled(size, List.filled(size + 1, 0.0))
  for point in points {
    row = columns_at(point.x) + [point.y]
    for i in 0..size {
      for j in 0..=size { matrix[i][j] += point.weight * row[i] * row[j] }
    }
  }

  if held is some(given) {
    matrix[given.segment] = List.filled(size, 0.0) + [given.slope]
    matrix[given.segment][given.segment] = 1.0
  }

  for pivot in 0..size {
    if matrix[pivot][pivot] == 0.0 { matrix[pivot][pivot] = 1.0 }
    for i in 0..size {
      if i == pivot { continue }
      factor = matrix[i][pivot] / matrix[pivot][pivot]
      for j in 0..=size { matrix[i][j] -= factor * matrix[pivot][j] }
    }
  }

  coefficients = List.filled_by(size, i => matrix[i][size] / matrix[i][i])
  var error = 0.0
  for point in points {
    var residual = point.y
    for i, value in columns_at(point.x) { residual -= coefficients[i] * value }
    error += point.weight * residual * residual
  }

  Solution { error, coefficients }
}

pub data Flats { first: Bool = false, last: Bool = false }

// How far x has gone along each segment that may slope, and then a 1 for the height.
fn columns(x: F64, bends: [F64], flats: Flats) -> List<F64> {
  runs = List.filled_by(bends.size + 1, i => {
    if (flats.first and i == 0) or (flats.last and i == bends.size) { return 0.0 }

    // Measuring from a bend keeps a very short segment's column from looking like the height's.
    origin = bends.get(max(0, i - 1)) else 0.0
    x.clamp(bends.get(i - 1) else -F64.infinity(), bends.get(i) else F64.infinity()) - origin
  })

  runs + [1.0]
}

// The best fit with the given bends. Coefficient i is the slope of segment i.
pub fn fit_at(points: [Point], bends: [F64], flats: Flats, held: HeldSlope? = none) -> Solution {
  regress(points, held, x => columns(x, bends, flats))
}

// The points that are left over once the bends, the height and the free slopes are fitted.
pub fn degrees_of_freedom(points: [Point], bend_count: Int, flats: Flats) -> Int {
  var left = points.size - bend_count - 1
  for i in 0..=bend_count {
    if not ((flats.first and i == 0) or (flats.last and i == bend_count)) { left -= 1 }
  }

  left
}

pub fn variance(points: [Point], bends: [F64], flats: Flats) -> F64 {
  fit_at(points, bends, flats).error / F64(degrees_of_freedom(points, bends.size, flats))
}

pub fn distinct_xs(points: [Point]) -> List<F64> {
  var xs = points.filter(point => point.weight > 0.0).map(point => point.x).sorted()
  xs.dedup()
  xs
}

// Whether each segment can be dealt its own inputs, so that one at a bend goes to only one side.
pub fn has_enough_inputs(segments: [Segment], points: [Point], min_inputs: Int) -> Bool {
  var unused = distinct_xs(points)
  for segment in segments {
    for _ in 0..min_inputs {
      at = unused.find_where(x => segment.start.x <= x <= segment.end.x) else return false
      unused.remove(at)
    }
  }

  true
}

// README.md's rule for a pattern, for the best fit with the given bends. It ignores rounding.
pub fn leaves_pattern(points: [Point], bends: [F64], flats: Flats) -> Bool {
  coefficients = fit_at(points, bends, flats).coefficients
  misses = distinct_xs(points).map(x => {
    var height = 0.0
    for i, value in columns(x, bends, flats) { height += coefficients[i] * value }
    here = points.filter(point => point.x == x)
    here.sum(point => point.weight * (point.y - height)) / here.sum(point => point.weight).sqrt()
  })

  products = List.filled_by(misses.size - 1, i => misses[i] * misses[i + 1])
  products.sum() / products.sum(product => product * product).sqrt()
    > 3.0 - 3.0 / F64(misses.size).sqrt()
}

// Where a bend may be: at one input if low == high, or else between two.
data Spot { low: F64, high: F64 }

// The least error of any fit with this many bends, by trying every spot for every bend.
pub fn least_error(
  points: [Point],
  bend_count: Int,
  min_inputs: Int,
  flats: Flats,
  held: HeldSlope? = none,
) -> F64 {
  least_error_after([], distinct_xs(points), points, bend_count, min_inputs, flats, held)
}

fn least_error_after(
  spots: [Spot],
  unused: [F64],
  points: [Point],
  bend_count: Int,
  min_inputs: Int,
  flats: Flats,
  held: HeldSlope?,
) -> F64 {
  if spots.size == bend_count { return error_in(spots, points, flats, held) }

  var least = F64.infinity()
  for used in min_inputs..=unused.size - min_inputs {
    (low, high) = (unused[used - 1], unused[used])
    for spot in [Spot { low, high: low }, Spot { low, high }, Spot { low: high, high }] {
      error = least_error_after(
        spots + [spot],
        unused[used..],
        points,
        bend_count,
        min_inputs,
        flats,
        held,
      )
      least = min(least, error)
    }
  }

  least
}

// The least error of any fit that has one of its bends at x. The others need only be in order and
// within the data, so a segment may cover no inputs at all.
pub fn least_error_with_bend(
  points: [Point],
  bend_count: Int,
  index: Int,
  x: F64,
  flats: Flats,
) -> F64 {
  xs = distinct_xs(points)
  lefts = choices(xs.filter(input => input < x) + [x], index)
  rights = choices([x] + xs.filter(input => input > x), bend_count - index - 1)
  var least = F64.infinity()
  for left in lefts {
    for right in rights {
      least = min(least, error_in(left + [Spot { low: x, high: x }] + right, points, flats, none))
    }
  }

  least
}

// Every way to put some bends in order, on or between the given places.
fn choices(places: [F64], bend_count: Int) -> List<List<Spot>> {
  if bend_count == 0 { return [[]] }

  var found = List<List<Spot>>()
  for i, low in places {
    for j in i..min(i + 2, places.size) {
      for rest in choices(places[j..], bend_count - 1) {
        found.push([Spot { low, high: places[j] }] + rest)
      }
    }
  }

  found
}

// The bends of each fit that has at most this error, and bends only at different inner inputs.
// That's far fewer fits than a full search tries, which leaves time for more bends.
pub fn fits_at_inputs(
  points: [Point],
  bend_count: Int,
  flats: Flats,
  most: F64,
) -> List<List<F64>> {
  xs = distinct_xs(points)
  var placings: List<List<F64>> = [[]]
  for _ in 0..bend_count {
    placings = placings.flat_map(bends => {
      xs[1..xs.size - 1].filter(x => bends.all(bend => bend < x)).map(x => bends + [x])
    })
  }

  placings.filter(bends => fit_at(points, bends, flats).error <= most)
}

// The least error of any fit with this many bends at multiples of a step, by trying them all. It's
// infinite if they can't leave each segment its inputs.
pub fn least_error_on_multiples(
  points: [Point],
  bend_count: Int,
  min_inputs: Int,
  flats: Flats,
  step: F64,
) -> F64 {
  xs = distinct_xs(points)
  lowest = (xs[0] / step).ceil()
  count = (xs[xs.size - 1] / step - lowest + 1.0).floor().to_int() else panic("it's finite")
  multiples = List.filled_by(count, i => (lowest + F64(i)) * step)

  var placings: List<List<F64>> = [[]]
  for _ in 0..bend_count {
    placings = placings
      .flat_map(bends => multiples.filter(x => bends.all(bend => bend < x)).map(x => bends + [x]))
      .filter(
        bends => has_enough_inputs(spans([xs[0]] + bends + [xs[xs.size - 1]]), points, min_inputs)
      )
  }

  placings.map(bends => fit_at(points, bends, flats).error).min() else F64.infinity()
}

// Segments between the given xs, of no height or slope.
fn spans(ends: [F64]) -> List<Segment> {
  List.filled_by(ends.size - 1, i => Segment {
    start: Corner { x: ends[i], y: 0.0 },
    end: Corner { x: ends[i + 1], y: 0.0 },
    slope: 0.0,
    slope_range: Range { low: 0.0, high: 0.0 },
  })
}

// Lets the fit jump at each bend that's between inputs, and then moves the bend to where the two
// lines cross. The error is infinite if that's outside its spot.
fn error_in(spots: [Spot], points: [Point], flats: Flats, held: HeldSlope?) -> F64 {
  var bends = spots.map(spot => spot.low)
  broken = regress(points, held, x => {
    jumps = spots.map(spot => if spot.low < spot.high <= x { 1.0 } else { 0.0 })
    columns(x, bends, flats) + jumps
  })

  for i, spot in spots {
    if spot.low == spot.high { continue }
    jump = broken.coefficients[spots.size + 2 + i]
    bends[i] += jump / (broken.coefficients[i] - broken.coefficients[i + 1])
    if not (spot.low <= bends[i] <= spot.high) { return F64.infinity() }
  }

  fit_at(points, bends, flats, held).error
}

// The caller's points, scaled and gathered by distinct x. Each distinct x is called an input.

import ../bends { Point, Problem }
import ./line { Line }
import ./scale { Scale }
import ./weights { WeightScale }

// Residuals below this share of the standard deviation of y may be our own rounding.
const resolution = 1e-10

pub type Inputs {
  pub readonly xs: List<F64>,
  pub readonly point_count: Size,
  // An error this small is only rounding, so no fit counts as better than one that reaches it.
  pub readonly error_floor: F64,
  pub readonly x_scale: Scale,
  pub readonly y_scale: Scale,
  pub readonly weight_scale: WeightScale,
  // A segment tree. Input i is at xs.size + i, and node n merges nodes 2n and 2n + 1.
  tree: List<Line>,
} where 1 <= xs.size <= point_count <= 1 << 48 and tree.size == 2 * xs.size
  claim is_rising(@xs) and is_rising(@given_xs())
  claim every x in @given_xs() { x.is_finite() }

pub spec fn is_rising(xs: [F64]) -> Bool {
  (every x in xs { x == x }) and every i in 0..xs.size {
    every j in i + 1..xs.size { xs[i] < xs[j] }
  }
}

// The inputs in the caller's units.
pub spec fn Inputs.given_xs(self) -> [F64] { @xs.map(x => @x_scale.restore(x)) }

pub fn Inputs.new(take points: List<Point>) -> Inputs {
  require not points.is_empty()
  proved require every point in points {
    point.weight > 0.0 and point.x.is_finite() and point.y.is_finite()
  }

  claim if fails { fails Problem.too_extreme }
  claim if succeeds { result.point_count == (old points).size }
  claim if succeeds {
    every point in old points { result.given_xs().has(point.x) }
  }

  claim if succeeds {
    every x in result.given_xs() { (old points).any(point => point.x == x) }
  }

  // Ties are sorted too, so that even the rounding doesn't depend on the caller's order.
  points.sort_by(point => (point.x, point.y, point.weight))
  x_scale = Scale.covering(points.map(point => point.x))
  y_scale = Scale.covering(points.map(point => point.y))
  if y_scale.restore_slope(1.0, x_scale) < F64.smallest_normal() { fail Problem.too_extreme }
  weight_scale = WeightScale.new(points.map(point => point.weight))

  var xs = List<F64>(), leaves = List<Line>(), rounding_error = 0.0
  for at, point in points {
    invariant leaves.size == xs.size and min(at, 1) <= xs.size <= at
    invariant is_rising(xs)
    invariant every i in 0..xs.size {
      every j in i + 1..xs.size { x_scale.restore(xs[i]) < x_scale.restore(xs[j]) }
    }

    invariant at == 0 or x_scale.restore(xs[xs.size - 1]) == points[at - 1].x
    invariant every k in 0..at {
      any x in xs { x_scale.restore(x) == points[k].x }
    }

    if at == 0 or point.x != points[at - 1].x {
      x = x_scale.apply(point.x)
      if x_scale.restore(x) != point.x { fail Problem.too_extreme }  // It underflowed.
      prove at == 0 or points[at - 1].x < point.x
      prove x == x by { scale.restoring_keeps_order(x_scale, x, x) }
      prove every earlier in xs { x_scale.restore(earlier) < x_scale.restore(x) }
      prove every earlier in xs { earlier < x } by {
        scale.restoring_keeps_order(x_scale, x, earlier)
      }

      xs.push(x)
      leaves.push(Line {})
    }

    last = xs.size - 1
    weight = weight_scale.apply(point.weight)
    leaves[last] = leaves[last].merged(Line.of_point(xs[last], y_scale.apply(point.y), weight))
    last_digit = y_scale.apply_distance(point.y * F64.epsilon())
    rounding_error += weight * last_digit * last_digit
  }

  tree = merge_upward(leaves)
  total_error = tree[1].with_slope(0.0).error
  Inputs {
    xs,
    point_count: points.size,
    error_floor: if total_error == 0.0 {
      F64.smallest_normal()
    } else {
      rounding_error + x_rounding_error(xs, leaves, x_scale) + total_error * resolution * resolution
    },
    x_scale,
    y_scale,
    weight_scale,
    tree,
  }
}

// The error that rounding the xs could leave, since a line rises a little over the last digit of x.
// That matters for xs such as timestamps, which are large beside their gaps.
fn x_rounding_error(xs: [F64], leaves: [Line], x_scale: Scale) -> F64 {
  proved require leaves.size == xs.size

  var error = 0.0
  for i in 1..xs.size - 1 {
    last_digit = x_scale.apply_distance(x_scale.restore(xs[i]).abs() * F64.epsilon())

    // Taking the least of both sides keeps a step or one heavy point from passing real noise off as
    // rounding. So does counting inputs that nearly tie as a few digits apart.
    var rise = F64.infinity(), weight = leaves[i].weight
    for neighbor in [i - 1, i + 1] {
      run = max((xs[neighbor] - xs[i]).abs(), 4.0 * last_digit)
      rise = min(rise, (leaves[neighbor].mean_y - leaves[i].mean_y).abs() * (last_digit / run))
      weight = min(weight, leaves[neighbor].weight)
    }

    error += weight * rise * rise
  }

  error
}

fn merge_upward(leaves: [Line]) -> List<Line> {
  claim result.size == 2 * leaves.size

  var tree = List.filled(leaves.size, Line {})
  tree.extend(leaves)
  for node in reverse 1..leaves.size { tree[node] = tree[2 * node].merged(tree[2 * node + 1]) }
  tree
}

pub fn Inputs.count(self) -> Size { @xs.size }

// The points at one input.
pub fn Inputs.at(self, index: Int) -> Line {
  proved require 0 <= index < @xs.size

  @tree[@xs.size + index]
}

// The best line through the inputs from..to, in logarithmic time.
pub fn Inputs.line(self, from: Int, to: Int) -> Line {
  require 0 <= from <= to <= @xs.size

  var line = Line {}, low = @xs.size + from, high = @xs.size + to
  while low < high {
    if low % 2 == 1 { line = line.merged(@tree[low]) }
    if high % 2 == 1 { line = line.merged(@tree[high - 1]) }
    low = (low + 1) / 2
    high /= 2
  }

  if to - from < 2 { line.spread = token_spread(line, from > 0 and to < @xs.size) }
  line
}

// The spread for fewer than two inputs, which don't hold a slope. It isn't quite 0, or the variance
// of the height at their own x would be 0 / 0. Between two knots, an input is also given a width of
// a few last digits. A steep segment that's narrower than that could seem to fit it just by
// rounding.
fn token_spread(line: Line, is_between_knots: Bool) -> F64 {
  width = if is_between_knots { 4.0 * F64.epsilon() * line.mean_x } else { 0.0 }
  max(line.weight * width * width, 5e-324)
}

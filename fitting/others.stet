// The fit of some of the points, which the rest are measured against.

import ../bends { Options, Point, Problem }
import ./inputs { Inputs }
import ./line { Line }
import ./model { Knot, Model }
import ./selection

// A segment of the fit: its inputs from..to, and the anchors of its two neighbors.
data Piece { from: Int, to: Int, anchors: Line, fixed_slope: F64?, line: Line }

pub type Others {
  pub readonly inputs: Inputs,
  pub readonly min_inputs: Size,
  knots: List<Knot>,
  pieces: List<Piece>,
  // The standard deviation at a scaled weight of 1.
  pub readonly noise: F64,
  pub readonly degrees_of_freedom: Size,
}
  claim @pieces.size == @knots.size + 1 and @degrees_of_freedom >= 1 and @min_inputs >= 1
  claim every knot in @knots { knot.is_in_gap(@inputs.xs) }
  claim every piece in @pieces { 0 <= piece.from <= piece.to <= @inputs.xs.size }

// Fits the points as `fit` would, but by a rough search and with no ranges. If they have fewer
// inputs than the minimum, they still get a line.
pub fn Others.new(take points: List<Point>, options: Options) -> Others fails Problem {
  proved require options.min_inputs >= 1
  proved require every point in points {
    point.weight > 0.0 and point.x.is_finite() and point.y.is_finite()
  }

  if points.is_empty() { fail :too_few_inputs }
  inputs = Inputs.new(points)
  model = Model {
    inputs,
    min_inputs: min(options.min_inputs, inputs.count()),
    flat_first: options.flat_first,
    flat_last: options.flat_last,
  }

  if not model.has_room_for(0) { fail :too_few_points }

  chains =
    selection.contenders(model, options.penalty, options.max_bends, options.lookahead, :rough)
  chain = selection.best(chains, selection.scores(model, chains, options.penalty))
  knots = copy chain.knots
  (left, right, lines) = (model.left_anchors(knots), model.right_anchors(knots), model.lines(knots))
  pieces = List.filled_by(knots.size + 1, i => {
    (from, to) = model.span(knots, i)
    fixed_slope = model.fixed_slope(i, knots.size)
    Piece { from, to, anchors: left[i].merged(right[i]), fixed_slope, line: lines[i] }
  })

  noise = model.variance(chain).sqrt()
  degrees_of_freedom = model.degrees_of_freedom(knots.size)
  min_inputs = model.min_inputs
  Others { inputs, min_inputs, knots, pieces, noise, degrees_of_freedom }
}

// The noise in the caller's units, in which two fits can be compared.
pub fn Others.given_noise(self) -> F64 {
  @inputs.y_scale.restore_deviation(@noise * @noise, @inputs.weight_scale)
}

// How much more error a fit of more points has, in units of this one's variance.
pub fn Others.error_added_in(self, fuller: Others) -> F64 {
  variance_ratio = (fuller.given_noise() / @given_noise()).powi(2)
  variance_ratio * F64(fuller.degrees_of_freedom) - F64(@degrees_of_freedom)
}

pub fn Others.bend_count(self) -> Size { @knots.size }

// A point in the fit's own units.
pub fn Others.scaled(self, point: Point) -> Point {
  Point {
    x: @inputs.x_scale.apply(point.x),
    y: @inputs.y_scale.apply(point.y),
    weight: @inputs.weight_scale.apply(point.weight),
  }
}

// The segment that a scaled x belongs to.
fn Others.piece_at(self, x: F64) -> Piece {
  @pieces[@knots.count(knot => knot.x < x or @inputs.xs[knot.split] == x)]
}

// The fitted y at x, in the fit's own units.
pub fn Others.height_at(self, x: F64) -> F64 { @piece_at(x).line.height_at(x) }

// How far a point is from the lines, in units of its own noise.
pub fn Others.miss(self, point: Point) -> F64 {
  Point { x, y, weight } = @scaled(point)
  (y - @height_at(x)).abs() * weight.sqrt() / @noise
}

// The miss of a point that wasn't fitted, in standard errors. Those allow for the doubt about its
// segment too, which is most of it for a distant or heavy point. It's 0 for a miss that's rounding.
pub fn Others.surprise(self, point: Point) -> F64 {
  Point { x, y, weight } = @scaled(point)
  piece = @piece_at(x)

  // The neighbors' anchors are left out, since the bends that they hang on are in doubt as well.
  own = @inputs.line(piece.from, piece.to).with_slope(piece.fixed_slope)
  miss = (y - piece.line.height_at(x)).abs()
  scaled_miss = miss / (1.0 / weight + own.variance_at(x)).sqrt()

  last_digits = @inputs.y_scale.apply_distance(point.y * F64.epsilon()).abs()
    + (piece.line.slope * @inputs.x_scale.apply_distance(point.x * F64.epsilon())).abs()
  is_real = miss > last_digits and scaled_miss > @inputs.error_floor.sqrt()
  if is_real { scaled_miss / @noise } else { 0.0 }
}

// The miss from a segment that's refitted without the inputs around the point. The doubt about
// that segment is added, so it's large for any point that the fit only passes by leaning on it.
pub fn Others.miss_from_afar(self, point: Point) -> F64 {
  Point { x, y, weight } = @scaled(point)
  piece = @piece_at(x)

  // That's any group too small to be a segment, unless it would take up much of the data.
  group = min(@min_inputs - 1, (@inputs.count() + 2) / 6)
  before = @inputs.xs.partition_point(input => input < x) + 1 - group
  after = max(before, @inputs.xs.partition_point(input => input <= x) - 1 + group)
  left = @inputs.line(piece.from, before.clamp(piece.from, piece.to))
  right = @inputs.line(after.clamp(piece.from, piece.to), piece.to)
  line = left.merged(right).merged(piece.anchors).with_slope(piece.fixed_slope)
  ((y - line.height_at(x)) / @noise).hypot(line.variance_at(x).sqrt()) * weight.sqrt()
}

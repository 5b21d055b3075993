// Weighted least squares for one straight line, in a form that can be built up from parts.

// The best line through some weighted points. The default is the line through no points.
pub data Line {
  weight: F64 = 0.0,
  mean_x: F64 = 0.0,
  mean_y: F64 = 0.0,
  // The weighted sum of (x - mean_x)², which says how firmly the points hold the slope.
  spread: F64 = 0.0,
  slope: F64 = 0.0,
  // The weighted sum of squared residuals.
  error: F64 = 0.0,
}

pub fn Line.of_point(x: F64, y: F64, weight: F64) -> Line { Line { weight, mean_x: x, mean_y: y } }

// The best line through the points of both. Its error is a sum of squares, with nothing subtracted,
// so it stays accurate for a close fit, where running totals of x², xy and y² would cancel.
pub fn Line.merged(self, other: Line) -> Line {
  (heavy, light) = if @weight >= other.weight { (self, other) } else { (other, self) }
  if light.weight == 0.0 {
    return Line { ..heavy, spread: heavy.spread + light.spread, error: heavy.error + light.error }
  }

  weight = heavy.weight + light.weight
  share = light.weight / weight
  run = light.mean_x - heavy.mean_x
  rise = light.mean_y - heavy.mean_y

  // Three slopes are averaged: each part's own, and that of the step from one mean to the other.
  step_weight = heavy.weight * share
  spread = heavy.spread + light.spread + step_weight * run * run
  pull = heavy.spread * heavy.slope + light.spread * light.slope + step_weight * run * rise
  slope = if spread == 0.0 { 0.0 } else { pull / spread }
  miss = rise - slope * run

  Line {
    weight,
    mean_x: heavy.mean_x + share * run,
    mean_y: heavy.mean_y + share * rise,
    spread,
    slope,
    error: heavy.error_at_slope(slope) + light.error_at_slope(slope) + step_weight * miss * miss,
  }
}

fn Line.error_at_slope(self, slope: F64) -> F64 {
  @error + @spread * (slope - @slope) * (slope - @slope)
}

// The best line that has the given slope, if one is given. Do this after all merging, since a fixed
// slope is held infinitely firmly.
pub fn Line.with_slope(self, fixed: F64?) -> Line {
  slope = fixed else return self
  Line { ..self, slope, spread: F64.infinity(), error: @error_at_slope(slope) }
}

pub fn Line.height_at(self, x: F64) -> F64 { @mean_y + @slope * (x - @mean_x) }

// Whether two lines agree at x, but for rounding. Those that were joined there do, unless a weight
// or a squared run has underflowed, which leaves an anchor with no pull.
pub fn Line.meets(self, other: Line, x: F64) -> Bool {
  (@height_at(x) - other.height_at(x)).abs() <= @slack_at(x) + other.slack_at(x)
}

// Far more than rounding moves the height at x, where the ys are scaled to within -1..1.
fn Line.slack_at(self, x: F64) -> F64 {
  1e-9 * (1.0 + @mean_y.abs() + @slope.abs() * (x.abs() + @mean_x.abs()))
}

// Forcing the line's height at x to move by d adds d² / variance to its error.
pub fn Line.variance_at(self, x: F64) -> F64 {
  1.0 / @weight + (x - @mean_x) * (x - @mean_x) / @spread
}

// An anchor is a single point that stands in for this whole line, for a neighbor that has to meet
// it at x. Missing the anchor costs the neighbor just what it would cost this line to follow.
pub fn Line.anchor_at(self, x: F64) -> Line {
  Line { weight: 1.0 / @variance_at(x), mean_x: x, mean_y: @height_at(x), error: @error }
}

// The least total error of two lines that are made to meet at x.
pub fn Line.error_joined(self, other: Line, x: F64) -> F64 {
  miss = @height_at(x) - other.height_at(x)
  @error + other.error + miss * miss / (@variance_at(x) + other.variance_at(x))
}

// Where two lines cross, worked out from a nearby x. It isn't finite if they're parallel.
pub fn Line.crossing(self, other: Line, near: F64) -> F64 {
  near + (other.height_at(near) - @height_at(near)) / (@slope - other.slope)
}

// The x from low to high at which it costs least to join two lines. That's where they cross, or
// else at an end, since the cost has no other local minimum (Hudson, 1966).
pub fn Line.best_join(self, other: Line, low: F64, high: F64) -> F64 {
  claim if low <= high { low <= result <= high }

  crossing = @crossing(other, low)
  if low <= crossing <= high { return crossing }
  if @error_joined(other, low) <= @error_joined(other, high) { low } else { high }
}

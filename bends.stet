// Fits connected straight segments to weighted points, and finds where they bend. Start at `fit`.

pub module

must not panic
must terminate

part parts/checks, parts/lines, parts/step, parts/strays, proofs/terms, proofs/lemmas

import ./fitting/screen

// One observation. Weights are relative precisions: a point of weight 4 is taken to be half as
// noisy as one of weight 1, as the mean of four readings is. A point of weight 0 is left out.
pub data Point { x: F64, y: F64, weight: F64 = 1.0 }

pub data Options {
  // Gives the segment with the smallest xs a slope of 0.
  flat_first: Bool = false,
  // Gives the segment with the largest xs a slope of 0.
  flat_last: Bool = false,
  // The fewest distinct xs that a segment may cover, from 2 up. It doesn't limit the ranges.
  min_inputs: Int = 3,
  // The most bends to try, or none for no limit. A smooth or wandering curve gains from each
  // further bend, so without a limit a few hundred points can take minutes.
  max_bends: Int? = 24,
  // How often a plausible range should hold the true value, between 0 and 1.
  confidence: F64 = 0.95,
  // Each bend adds this many times ln(the number of points) to the score.
  penalty: F64 = 2.0,
  // How many more bends than the best fit so far are tried, from 1 up. Some shapes only pay off
  // when all their bends are there: a ramp takes two, a bump three and a plateau four.
  lookahead: Int = 4,
  // The most points that may be set aside as strays. No more than a quarter of them ever are.
  max_strays: Int = 0,
  // Puts each bend at a whole multiple of this, such as 1 or 0.5. The ranges aren't rounded.
  step: F64? = none,
}

// An end of a segment.
pub data Corner { x: F64, y: F64 }

pub data Segment { start: Corner, end: Corner, slope: F64, slope_range: Range }

// The values that the points can't rule out, at the confidence that was asked for.
pub data Range { low: F64, high: F64 }

pub fn Range.has(self, value: F64) -> Bool { @low <= value <= @high }

pub data Bend {
  x: F64,
  y: F64,
  x_range: Range,
  // Whether x_range reaches the smallest or largest x of the data.
  is_poorly_located: Bool,
}

// A point that was set aside, since it misses the fit of the others by far more than their noise.
pub data Stray {
  // Its place in the caller's list, from 0 and counting points of weight 0.
  position: Size,
  // Its y less the fit's prediction there.
  miss: F64,
}

// All but the last two fields describe only the points that were kept.
pub type Fit {
  // From the smallest x to the largest.
  pub readonly segments: List<Segment>,
  // Bend i joins segments i and i + 1.
  pub readonly bends: List<Bend>,
  // The penalized score for each number of bends that was tried. Lower is better, and no bends
  // is 0.
  pub readonly scores: List<F64>,
  // The estimated standard deviation of y at a point of weight 1.
  pub readonly noise: F64,
  // Whether neighboring points miss the lines on the same side far more than chance allows. If so,
  // the points have a shape that the fit doesn't follow, or their noise isn't independent.
  pub readonly leaves_pattern: Bool,
  // The points that were set aside, in the order that they were given.
  pub readonly strays: List<Stray>,
  // Whether more strays were found than could go, so that some are still in the fit.
  pub readonly keeps_strays: Bool,
}
  claim @segments.size == @bends.size + 1 and @bends.size < @scores.size
  claim every segment in @segments { segment.start.x < segment.end.x }
  // No number is a NaN or an infinity, and a slope's range holds it.
  claim every segment in @segments { segment.start.is_finite() and segment.end.is_finite() }
  claim every segment in @segments { segment.slope_range.is_finite_around(segment.slope) }
  claim @noise.is_finite() and @noise >= 0.0 and every score in @scores { score.is_finite() }
  claim every stray in @strays { stray.miss.is_finite() }
  // A bend's range holds it, and is within the data.
  claim every bend in @bends {
    bend.x_range.is_finite_around(bend.x)
      and @segments[0].start.x <= bend.x_range.low
      and bend.x_range.high <= @segments[@bends.size].end.x
  }
  // Ranges may overlap, but are in the order of their bends.
  claim every i in 1..@bends.size { @bends[i - 1].x_range.precedes(@bends[i].x_range) }
  // Neighboring segments meet, at their bend.
  claim every i, bend in @bends {
    @segments[i].end == @segments[i + 1].start
      and @segments[i].end == Corner { x: bend.x, y: bend.y }
  }
  // The fit scores better than each with fewer bends, and no worse than any with more.
  claim every count, score in @scores {
    if count < @bends.size { @scores[@bends.size] < score } else { @scores[@bends.size] <= score }
  }
  // A bend is marked exactly when its range reaches an end.
  claim every bend in @bends {
    bend.is_poorly_located
      == (bend.x_range.low <= @segments[0].start.x
        or bend.x_range.high >= @segments[@bends.size].end.x)
  }

pub type Problem =
  | not_finite(Int)       // The position of a point that has a NaN or an infinity.
  | negative_weight(Int)  // The position of the point.
  | bad_option(Text)      // What the option has to be.
  | too_few_inputs
  | too_few_points
  | too_extreme

Problem is Shown {
  fn text(self) -> Text {
    match self {
      :not_finite(i) => "point {i} has a number that isn't finite"
      :negative_weight(i) => "point {i} has a negative weight"
      :bad_option(rule) => rule
      :too_few_inputs => "fewer than min_inputs distinct xs have a positive weight"
      :too_few_points => "a sloped line needs a third point to measure the noise by"
      :too_extreme => "the fit needs numbers that are too large or too small for a 64-bit float"
    }
  }
}

// Fits connected segments by weighted least squares, with as many bends as the points support. The
// points may be in any order, and may share an x.
pub fn fit(points: [Point], options: Options = Options {}) -> Fit fails Problem {
  // Bad input is refused, and good input only for numbers that a float can't hold.
  claim if is_good(points, options) { succeeds or fails :too_extreme } else { fails }

  // Each other refusal gives a true reason.
  claim if fails :not_finite(i) { points.get(i) is some(point) and not point.is_finite() }
  claim if fails :negative_weight(i) { points.get(i) is some(point) and point.weight < 0.0 }
  claim if fails :bad_option(_) { not options.are_good() }
  claim if fails :too_few_inputs { distinct_xs(points).size < options.min_inputs }
  claim if fails :too_few_points { not can_measure_noise(points, options) }

  // Allowing strays doesn't change what's refused.
  claim if options.max_strays >= 0 {
    succeeds == (fit_all(points, options.without_strays()) succeeds)
  }

  // Nor does a step, unless even a straight line is too extreme.
  spec basic = options.without_strays().without_step()
  claim if options.are_good() and fit_all(points, Options { ..basic, max_bends: 0 }) succeeds {
    succeeds == (fit_all(points, basic) succeeds)
  } by {
    step_keeps_fits(points, options.without_strays())
  }

  claim if succeeds { fit_all(points, basic) succeeds } by {
    step_only_limits(points, options.without_strays())
  }

  // But for the strays and their mark, it's the fit that giving them a weight of 0 would get.
  claim if succeeds {
    result.is_same_as(fit_all(kept(points, result.strays), options.without_strays()))
  }

  claim if succeeds { result.keeps_limits(kept(points, result.strays), options) }

  // A step adds no bends to those of the same kept points, and narrows no range.
  claim if succeeds {
    result.is_bounded_by(
      fit_all(kept(points, result.strays), options.without_strays().without_step())
    )
  }

  claim if succeeds {
    result.strays.size <= min(options.max_strays, points.count(point => point.weight > 0.0) / 4)
  }

  claim if succeeds and options.max_strays == 0 { not result.keeps_strays }

  // Each stray had a say, and is far from the lines.
  claim if succeeds {
    every stray in result.strays {
      points.get(stray.position) is some(point)
        and point.weight > 0.0
        and stray.miss == point.y - result.predict(point.x)
        and stray.miss.abs() > 3.0 * result.noise / point.weight.sqrt()
    }
  }

  check_options(options)

  // All the points are fitted first, so that strays have no say in what's refused.
  whole = fit_all(points, options.without_strays())
  prove identical(kept(points, whole.strays), points)
  if options.max_strays == 0 { return whole }

  // Strays can't be told if the others are too few or too extreme to be fitted.
  found = screen.strays(points, options) catch _ { return whole }
  set_aside(points, found, options) else Fit { ..whole, keeps_strays: not found.is_empty() }
}

// The fitted y at x. Beyond the data, the nearest segment carries on.
pub fn Fit.predict(self, x: F64) -> F64 {
  // The line goes through each corner.
  claim every segment in @segments {
    if x == segment.start.x { result == segment.start.y }
  }

  claim every segment in @segments {
    if x == segment.end.x { result == segment.end.y }
  }

  // Only a NaN gives a NaN, however far off x is.
  claim result.is_nan() == x.is_nan()

  // The segments are in order, which the search among the bends relies on.
  prove every i in 0..@segments.size {
    every j in i + 1..@segments.size { @segments[i].end.x <= @segments[j].start.x }
  } by {
    // Each ends where the next starts, and the rest is by induction.
    segments_are_in_order(self, i, j)
  }

  segment = @segments[@bends.partition_point(bend => bend.x <= x)]
  nearer = if x - segment.start.x <= segment.end.x - x { segment.start } else { segment.end }
  if segment.slope == 0.0 and not x.is_nan() { return nearer.y }  // The run may be infinite.
  nearer.y + segment.slope * (x - nearer.x)
}

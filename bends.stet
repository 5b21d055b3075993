// Fits connected straight segments to weighted points, and finds where they bend. Start at `fit`.

pub module

must not panic
must terminate

part proofs/bends

import ./fitting/inputs { Inputs, is_rising }
import ./fitting/model { Chain, Knot, Model }
import ./fitting/multiples { Multiples, is_multiple }

import ./fitting/pattern
import ./fitting/profile { Profile }
import ./fitting/quota
import ./fitting/report
import ./fitting/scale
import ./fitting/screen
import ./fitting/selection
import ./fitting/stepped

// One observation. Weights are relative precisions: a point of weight 4 is taken to be half as
// noisy as one of weight 1, as the mean of four readings is. A point of weight 0 is left out.
pub data Point { x: F64, y: F64, weight: F64 = 1.0 }

pub data Options {
  // Gives the segment with the smallest xs a slope of 0.
  flat_first: Bool = false,
  // Gives the segment with the largest xs a slope of 0.
  flat_last: Bool = false,
  // The fewest distinct xs that a segment may cover, from 2 up. It doesn't limit the ranges.
  min_inputs: Int = 3,
  // The most bends to try, or none for no limit. A smooth or wandering curve gains from each
  // further bend, so without a limit a few hundred points can take minutes.
  max_bends: Int? = 24,
  // How often a plausible range should hold the true value, between 0 and 1.
  confidence: F64 = 0.95,
  // Each bend adds this many times ln(the number of points) to the score.
  penalty: F64 = 2.0,
  // How many more bends than the best fit so far are tried, from 1 up. Some shapes only pay off
  // when all their bends are there: a ramp takes two, a bump three and a plateau four.
  lookahead: Int = 4,
  // The most points that may be set aside as strays. No more than a quarter of them ever are.
  max_strays: Int = 0,
  // Puts each bend at a whole multiple of this, such as 1 or 0.5. The ranges aren't rounded.
  step: F64? = none,
}

// An end of a segment.
pub data Corner { x: F64, y: F64 }

pub spec fn Corner.is_finite(self) -> Bool { @x.is_finite() and @y.is_finite() }

pub data Segment { start: Corner, end: Corner, slope: F64, slope_range: Range }

// The values that the points can't rule out, at the confidence that was asked for.
pub data Range { low: F64, high: F64 }

pub fn Range.has(self, value: F64) -> Bool { @low <= value <= @high }

pub spec fn Range.is_finite_around(self, estimate: F64) -> Bool {
  @low.is_finite() and @low <= estimate <= @high and @high.is_finite()
}

pub spec fn Range.precedes(self, other: Range) -> Bool { @low <= other.low and @high <= other.high }

pub data Bend {
  x: F64,
  y: F64,
  x_range: Range,
  // Whether x_range reaches the smallest or largest x of the data.
  is_poorly_located: Bool,
}

// A point that was set aside, since it misses the fit of the others by far more than their noise.
pub data Stray {
  // Its place in the caller's list, from 0 and counting points of weight 0.
  position: Size,
  // Its y less the fit's prediction there.
  miss: F64,
}

// All but the last two fields describe only the points that were kept.
pub type Fit {
  // From the smallest x to the largest.
  pub readonly segments: List<Segment>,
  // Bend i joins segments i and i + 1.
  pub readonly bends: List<Bend>,
  // The penalized score for each number of bends that was tried. Lower is better, and no bends
  // is 0.
  pub readonly scores: List<F64>,
  // The estimated standard deviation of y at a point of weight 1.
  pub readonly noise: F64,
  // Whether neighboring points miss the lines on the same side far more than chance allows. If so,
  // the points have a shape that the fit doesn't follow, or their noise isn't independent.
  pub readonly leaves_pattern: Bool,
  // The points that were set aside, in the order that they were given.
  pub readonly strays: List<Stray>,
  // Whether more strays were found than could go, so that some are still in the fit.
  pub readonly keeps_strays: Bool,
}
  claim @segments.size == @bends.size + 1 and @bends.size < @scores.size
  claim every segment in @segments { segment.start.x < segment.end.x }
  // No number is a NaN or an infinity, and a slope's range holds it.
  claim every segment in @segments { segment.start.is_finite() and segment.end.is_finite() }
  claim every segment in @segments { segment.slope_range.is_finite_around(segment.slope) }
  claim @noise.is_finite() and @noise >= 0.0 and every score in @scores { score.is_finite() }
  claim every stray in @strays { stray.miss.is_finite() }
  // A bend's range holds it, and is within the data.
  claim every bend in @bends {
    bend.x_range.is_finite_around(bend.x)
      and @segments[0].start.x <= bend.x_range.low
      and bend.x_range.high <= @segments[@bends.size].end.x
  }
  // Ranges may overlap, but are in the order of their bends.
  claim every i in 1..@bends.size { @bends[i - 1].x_range.precedes(@bends[i].x_range) }
  // Neighboring segments meet, at their bend.
  claim every i, bend in @bends {
    @segments[i].end == @segments[i + 1].start
      and @segments[i].end == Corner { x: bend.x, y: bend.y }
  }
  // The fit scores better than each with fewer bends, and no worse than any with more.
  claim every count, score in @scores {
    if count < @bends.size { @scores[@bends.size] < score } else { @scores[@bends.size] <= score }
  }
  // A bend is marked exactly when its range reaches an end.
  claim every bend in @bends {
    bend.is_poorly_located
      == (bend.x_range.low <= @segments[0].start.x
        or bend.x_range.high >= @segments[@bends.size].end.x)
  }

pub type Problem =
  | not_finite(Int)       // The position of a point that has a NaN or an infinity.
  | negative_weight(Int)  // The position of the point.
  | bad_option(Text)      // What the option has to be.
  | too_few_inputs
  | too_few_points
  | too_extreme

Problem is Shown {
  fn text(self) -> Text {
    match self {
      :not_finite(i) => "point {i} has a number that isn't finite"
      :negative_weight(i) => "point {i} has a negative weight"
      :bad_option(rule) => rule
      :too_few_inputs => "fewer than min_inputs distinct xs have a positive weight"
      :too_few_points => "a sloped line needs a third point to measure the noise by"
      :too_extreme => "the fit needs numbers that are too large or too small for a 64-bit float"
    }
  }
}

// Fits connected segments by weighted least squares, with as many bends as the points support. The
// points may be in any order, and may share an x.
pub fn fit(points: [Point], options: Options = Options {}) -> Fit fails Problem {
  // Bad input is refused, and good input only for numbers that a float can't hold.
  claim if is_good(points, options) { succeeds or fails :too_extreme } else { fails }

  // Each other refusal gives a true reason.
  claim if fails :not_finite(i) { points.get(i) is some(point) and not point.is_finite() }
  claim if fails :negative_weight(i) { points.get(i) is some(point) and point.weight < 0.0 }
  claim if fails :bad_option(_) { not options.are_good() }
  claim if fails :too_few_inputs { distinct_xs(points).size < options.min_inputs }
  claim if fails :too_few_points { not can_measure_noise(points, options) }

  // Allowing strays doesn't change what's refused.
  claim if options.max_strays >= 0 {
    succeeds == (fit_all(points, options.without_strays()) succeeds)
  }

  // Nor does a step, unless even a straight line is too extreme.
  spec plain = options.without_strays().without_step()
  claim if options.are_good() and fit_all(points, Options { ..plain, max_bends: 0 }) succeeds {
    succeeds == (fit_all(points, plain) succeeds)
  } by {
    step_keeps_fits(points, options.without_strays())
    step_only_limits(points, options.without_strays())
  }

  claim if succeeds { fit_all(points, plain) succeeds } by {
    step_only_limits(points, options.without_strays())
  }

  // But for the strays and their mark, it's the fit that giving them a weight of 0 would get.
  claim if succeeds {
    result.is_same_as(fit_all(kept(points, result.strays), options.without_strays()))
  }

  claim if succeeds { result.keeps_limits(kept(points, result.strays), options) }

  // A step adds no bends to those of the same kept points, and narrows no range.
  claim if succeeds {
    result.is_bounded_by(
      fit_all(kept(points, result.strays), options.without_strays().without_step())
    )
  } by {
    step_only_limits(kept(points, result.strays), options.without_strays())
  }

  claim if succeeds {
    result.strays.size <= min(options.max_strays, points.count(point => point.weight > 0.0) / 4)
  }

  claim if succeeds and options.max_strays == 0 { not result.keeps_strays }

  // Each stray had a say, and is far from the lines.
  claim if succeeds {
    every stray in result.strays {
      points.get(stray.position) is some(point)
        and point.weight > 0.0
        and stray.miss == point.y - result.predict(point.x)
        and stray.miss.abs() > 3.0 * result.noise / point.weight.sqrt()
    }
  }

  check_options(options)

  // All the points are fitted first, so that strays have no say in what's refused.
  whole = fit_all(points, options.without_strays())
  prove identical(kept(points, whole.strays), points)
  if options.max_strays == 0 { return whole }

  // Strays can't be told if the others are too few or too extreme to be fitted.
  found = screen.strays(points, options) catch _ { return whole }

  var going = quota.allowed(points, found, options)
  while not going.is_empty() {
    invariant every position in going { position < points.size and points[position].weight > 0.0 }
    decreases going.size

    positions = going.sorted()
    rest = fit_all(without(points, positions), options.without_strays()) catch _ {
      _ = going.pop()
      continue
    }

    // Strays that stay add to the noise, and may leave those that went too close to the lines.
    far = going.filter(position => rest.is_far_from(points[position]))
    if far.size == going.size {
      strays = positions.map(position => Stray { position, miss: rest.miss(points[position]) })
      prove every position in positions { rest.is_far_from(points[position]) }
      prove every stray in strays { positions.has(stray.position) }
      prove identical(kept(points, strays), without(points, positions))
      return Fit { ..rest, strays, keeps_strays: strays.size < found.size }
    }

    going = far
  }

  Fit { ..whole, keeps_strays: not found.is_empty() }
}

fn Options.without_strays(self) -> Options { Options { ..self, max_strays: 0 } }

fn without(points: [Point], positions: [Size]) -> List<Point> {
  proved require every position in positions { position < points.size }
  claim result.size == points.size
  claim every i, point in points {
    identical(result[i], if positions.has(i) { Point { ..point, weight: 0.0 } } else { point })
  }

  var rest = copy points
  for position in positions { rest[position].weight = 0.0 }
  rest
}

fn Fit.miss(self, point: Point) -> F64 { point.y - @predict(point.x) }

fn Fit.is_far_from(self, point: Point) -> Bool {
  miss = @miss(point)
  miss.is_finite() and miss.abs() > 3.0 * @noise / point.weight.sqrt()
}

// The fit that sets nothing aside.
fn fit_all(points: [Point], options: Options) -> Fit fails Problem {
  // Bad input is refused, and good input only for numbers that a float can't hold.
  claim if is_good(points, options) { succeeds or fails :too_extreme } else { fails }

  // Each other refusal gives a true reason.
  claim if fails :not_finite(i) { points.get(i) is some(point) and not point.is_finite() }
  claim if fails :negative_weight(i) { points.get(i) is some(point) and point.weight < 0.0 }
  claim if fails :bad_option(_) { not options.are_good() }
  claim if fails :too_few_inputs { distinct_xs(points).size < options.min_inputs }
  claim if fails :too_few_points { not can_measure_noise(points, options) }

  claim if succeeds { result.keeps_limits(points, options) }
  claim if succeeds { result.strays.is_empty() and not result.keeps_strays }

  check_options(options)
  check_points(points)

  weighted = points.filter(point => point.weight > 0.0)
  prove weighted.is_empty() == distinct_xs(points).is_empty()
  if weighted.is_empty() { fail :too_few_inputs }
  inputs = Inputs.new(weighted)
  prove inputs.given_xs() == distinct_xs(points) by {
    inputs_are_distinct_xs(inputs.given_xs(), points)
  }

  if inputs.count() < options.min_inputs { fail :too_few_inputs }

  model = Model {
    inputs,
    min_inputs: options.min_inputs,
    flat_first: options.flat_first,
    flat_last: options.flat_last,
  }

  prove inputs.point_count == points.count(point => point.weight > 0.0)
  if not model.has_room_for(0) { fail :too_few_points }

  chains = selection.contenders(model, options.penalty, options.max_bends, options.lookahead)
  free = best_fit(model, chains, options.penalty, options.confidence)
  prove if free.leaves_pattern { free.has_tried_all(points, options) } by {
    all_were_tried(free, model, points, options)
  }

  found = if options.step is some(step) {
    on_multiples(Multiples.new(model, step), chains, free, options.penalty, options.confidence)
  } else {
    free
  }

  proof equal_inputs_are_covered(
    found.segments,
    inputs.given_xs(),
    distinct_xs(points),
    model.min_inputs,
  )
  found
}

// The fit on a step's multiples, from the chains and the fit that were found without it.
fn on_multiples(
  multiples: Multiples,
  chains: [Chain],
  free: Fit,
  penalty: F64,
  confidence: F64,
) -> Fit fails Problem {
  proved require can_describe(multiples.model, chains, confidence)
  proved require free.bends.size < chains.size and free.suits(multiples.model)
  claim if fails { fails :too_extreme }
  claim if fails {
    best_fit(multiples.model, [multiples.model.chain([])], penalty, confidence) fails
  }

  claim if succeeds { result.suits(multiples.model) and result.is_bounded_by(free) }
  claim if succeeds {
    every bend in result.bends { is_multiple(bend.x, multiples.step) }
  }

  // Further bends would only make up for the rounding of the real ones.
  rounded = stepped.contenders(multiples, chains[..free.bends.size + 1])
  prove identical(rounded[..1], [multiples.model.chain([])])
  found = best_finite_fit(multiples.model, rounded, penalty, confidence)
  if found.bends.size < free.bends.size { return found }

  widened = found.with_ranges_around(free)
  proof same_ends_cover_inputs(
    found.segments,
    widened.segments,
    multiples.model.inputs.given_xs(),
    multiples.model.min_inputs,
  )
  widened
}

// A step shouldn't turn a fit into a refusal, so one that's too extreme gives way to fewer bends.
fn best_finite_fit(model: Model, chains: [Chain], penalty: F64, confidence: F64) -> Fit
    fails Problem {
  proved require can_describe(model, chains, confidence)
  claim if fails { fails :too_extreme }
  claim if succeeds {
    result.suits(model) and result.bends_as_one_of(chains, model)
  }

  claim if fails { best_fit(model, chains[..1], penalty, confidence) fails }

  for size in reverse 2..chains.size + 1 {
    found = best_fit(model, chains[..size], penalty, confidence) catch _ { continue }
    return found
  }

  best_fit(model, chains[..1], penalty, confidence)
}

// Describes the chain that scores best.
fn best_fit(model: Model, chains: [Chain], penalty: F64, confidence: F64) -> Fit fails Problem {
  proved require can_describe(model, chains, confidence)
  claim if fails { fails :too_extreme }
  claim if succeeds {
    result.suits(model) and result.bends_as_one_of(chains, model)
  }

  claim if succeeds {
    result.scores.size == chains.size
      and result.leaves_pattern == pattern.is_left_by(
        model,
        selection.best(chains, selection.scores(model, chains, penalty)),
      )
  }

  scores = selection.scores(model, chains, penalty)
  if not scores.all(score => score.is_finite()) { fail :too_extreme }

  chain = selection.best(chains, scores)
  profile = Profile.new(model, chain, confidence)
  corners = report.corners(model, chain)
  segments = report.segments(profile, corners)
  proof segments_cover_inputs(model, chain.knots, segments, model.inputs.given_xs())

  Fit {
    segments,
    bends: report.bends(profile, corners),
    scores,
    noise: report.noise(model, chain),
    leaves_pattern: pattern.is_left_by(model, chain),
    strays: [],
    keeps_strays: false,
  }
}

// Widens each range to take in another fit's. The search for ranges is local, so one that starts
// from the multiples could miss a plausible fit that the other found.
fn Fit.with_ranges_around(self, other: Fit) -> Fit {
  proved require other.bends.size == @bends.size
  proved require other.segments[0].start.x == @segments[0].start.x
  proved require other.segments[@bends.size].end.x == @segments[@bends.size].end.x
  claim result.is_bounded_by(other) and result.has_corners_of(self)

  segments = List.filled_by(@segments.size, i => Segment {
    ..@segments[i],
    slope_range: @segments[i].slope_range.around(other.segments[i].slope_range),
  })

  bends = List.filled_by(@bends.size, i => Bend {
    ..@bends[i],
    x_range: @bends[i].x_range.around(other.bends[i].x_range),
    is_poorly_located: @bends[i].is_poorly_located or other.bends[i].is_poorly_located,
  })

  Fit { ..self, segments, bends }
}

fn Range.around(self, other: Range) -> Range {
  Range { low: min(@low, other.low), high: max(@high, other.high) }
}

// The fitted y at x. Beyond the data, the nearest segment carries on.
pub fn Fit.predict(self, x: F64) -> F64 {
  // The line goes through each corner.
  claim every segment in @segments {
    if x == segment.start.x { result == segment.start.y }
  }

  claim every segment in @segments {
    if x == segment.end.x { result == segment.end.y }
  }

  // Only a NaN gives a NaN, however far off x is.
  claim result.is_nan() == x.is_nan()

  prove every i in 0..@segments.size {
    every j in i + 1..@segments.size { @segments[i].end.x <= @segments[j].start.x }
  } by {
    segments_are_in_order(self, i, j)
  }

  segment = @segments[@bends.partition_point(bend => bend.x <= x)]
  nearer = if x - segment.start.x <= segment.end.x - x { segment.start } else { segment.end }
  if segment.slope == 0.0 and not x.is_nan() { return nearer.y }  // The run may be infinite.
  nearer.y + segment.slope * (x - nearer.x)
}

fn check_options(options: Options) fails Problem {
  claim succeeds == options.are_good()
  claim if fails { fails :bad_option(_) }

  if options.min_inputs < 2 { fail :bad_option("min_inputs must be at least 2") }
  if (options.max_bends else 0) < 0 { fail :bad_option("max_bends can't be negative") }
  if options.lookahead < 1 { fail :bad_option("lookahead must be at least 1") }
  if options.max_strays < 0 { fail :bad_option("max_strays can't be negative") }
  if not (0.0 < options.confidence < 1.0) { fail :bad_option("confidence must be between 0 and 1") }
  if not (options.penalty.is_finite() and options.penalty >= 0.0) {
    fail :bad_option("penalty must be finite, and can't be negative")
  }

  if options.step is some(step) and not (step.is_finite() and step > 0.0) {
    fail :bad_option("step must be finite, and more than 0")
  }
}

spec fn is_good(points: [Point], options: Options) -> Bool {
  options.are_good()
    and (every point in points { point.is_finite() and point.weight >= 0.0 })
    and distinct_xs(points).size >= options.min_inputs
    and can_measure_noise(points, options)
}

spec fn Options.are_good(self) -> Bool {
  @min_inputs >= 2
    and (@max_bends is none or (@max_bends is some(most) and most >= 0))
    and 0.0 < @confidence < 1.0
    and 0.0 <= @penalty < F64.infinity()
    and @lookahead >= 1
    and @max_strays >= 0
    and (@step is none or (@step is some(step) and 0.0 < step < F64.infinity()))
}

spec fn Point.is_finite(self) -> Bool { @x.is_finite() and @y.is_finite() and @weight.is_finite() }

// A flat line uses up one point, and a sloped one two.
spec fn can_measure_noise(points: [Point], options: Options) -> Bool {
  points.count(point => point.weight > 0.0)
    > if options.flat_first or options.flat_last { 1 } else { 2 }
}

// Whether the limits allow a number of bends, from 1 up. Each bend uses up two more points, and
// each flat end gives one back.
spec fn allows_bends(points: [Point], options: Options, count: Int) -> Bool {
  count <= (options.max_bends else count)
    and (count + 1) * options.min_inputs <= distinct_xs(points).size
    and points.count(point => point.weight > 0.0)
      > 2 + 2 * count - Int(options.flat_first) - Int(options.flat_last)
}

// The inputs: each x that has a point of positive weight, once, from the smallest up.
spec fn distinct_xs(points: [Point]) -> [F64] {
  points.filter(point => point.weight > 0.0).map(point => point.x).sorted().deduped()
}

fn check_points(points: [Point]) fails Problem {
  claim succeeds == every point in points { point.is_finite() and point.weight >= 0.0 }
  claim if fails { fails :not_finite(_) or fails :negative_weight(_) }
  claim if fails :not_finite(i) { points.get(i) is some(point) and not point.is_finite() }
  claim if fails :negative_weight(i) { points.get(i) is some(point) and point.weight < 0.0 }

  for i, point in points {
    if not (point.x.is_finite() and point.y.is_finite() and point.weight.is_finite()) {
      fail :not_finite(i)
    }

    if point.weight < 0.0 { fail :negative_weight(i) }
  }
}

// The points, with a weight of 0 for each stray.
spec fn kept(points: [Point], strays: [Stray]) -> [Point] {
  range_list(0, points.size).map(i => {
    if strays.any(stray => stray.position == i) {
      Point { ..points[i], weight: 0.0 }
    } else {
      points[i]
    }
  })
}

spec fn Fit.is_same_as(self, other: Fit) -> Bool {
  identical(@segments, other.segments)
    and identical(@bends, other.bends)
    and identical(@scores, other.scores)
    and identical(@noise, other.noise)
    and @leaves_pattern == other.leaves_pattern
}

spec fn Options.without_step(self) -> Options { Options { ..self, step: none } }

// Whether the fit has at most the other's bends, and with as many takes in each of its ranges.
spec fn Fit.is_bounded_by(self, free: Fit) -> Bool {
  @bends.size <= free.bends.size
    and (@bends.size < free.bends.size
      or ((every i, bend in @bends { bend.x_range.takes_in(free.bends[i].x_range) })
        and every i, segment in @segments {
          segment.slope_range.takes_in(free.segments[i].slope_range)
        }))
}

spec fn Fit.has_corners_of(self, other: Fit) -> Bool {
  @bends.size == other.bends.size
    and (every i, bend in @bends { identical(bend.x, other.bends[i].x) })
    and every i, segment in @segments {
      identical(segment.start, other.segments[i].start)
        and identical(segment.end, other.segments[i].end)
    }
}

spec fn Range.takes_in(self, other: Range) -> Bool { @low <= other.low and other.high <= @high }

spec fn Fit.keeps_limits(self, points: [Point], options: Options) -> Bool {
  @bends.size <= (options.max_bends else @bends.size)
    and spans(@segments, distinct_xs(points))
    and covers_enough(@segments, distinct_xs(points), options.min_inputs)
    and (not options.flat_first or @segments[0].is_flat())
    and (not options.flat_last or @segments[@bends.size].is_flat())
    and if options.step is some(step) {
      every bend in @bends { is_multiple(bend.x, step) }
    } else {
      not @leaves_pattern or @has_tried_all(points, options)
    }
}

spec fn can_describe(model: Model, chains: [Chain], confidence: F64) -> Bool {
  0.0 < confidence < 1.0
    and model.min_inputs >= 2
    and chains.size >= 1
    and selection.are_contenders(model, chains)
    and model.has_room_for(chains.size - 1)
}

spec fn Fit.bends_as_one_of(self, chains: [Chain], model: Model) -> Bool {
  @scores.size <= chains.size
    and chains[@bends.size].knots.size == @bends.size
    and every i, bend in @bends {
      identical(bend.x, model.inputs.x_scale.restore(chains[@bends.size].knots[i].x))
    }
}

// Whether the fit keeps the model's limits, and has nothing set aside.
spec fn Fit.suits(self, model: Model) -> Bool {
  spans(@segments, model.inputs.given_xs())
    and covers_enough(@segments, model.inputs.given_xs(), model.min_inputs)
    and (not model.is_flat(0, @bends.size) or @segments[0].is_flat())
    and (not model.is_flat(@bends.size, @bends.size) or @segments[@bends.size].is_flat())
    and @strays.is_empty()
    and not @keeps_strays
}

// Whether the fit has been compared with every number of bends that's allowed.
spec fn Fit.has_tried_all(self, points: [Point], options: Options) -> Bool {
  every count in 1..points.size {
    if allows_bends(points, options, count) { count < @scores.size }
  }
}

spec fn Segment.is_flat(self) -> Bool {
  @start.y == @end.y and @slope == 0.0 and @slope_range.low == 0.0 and @slope_range.high == 0.0
}

// Whether the segments start at the first input, and end at the last.
spec fn spans(segments: [Segment], xs: [F64]) -> Bool {
  segments.size > 0
    and xs.size > 0
    and segments[0].start.x == xs[0]
    and segments[segments.size - 1].end.x == xs[xs.size - 1]
}

// Whether any n segments in a row cover n times the minimum of inputs. That's just when each can be
// dealt its own, so an input at a bend doesn't count for both sides.
spec fn covers_enough(segments: [Segment], xs: [F64], min_inputs: Int) -> Bool {
  every first in 0..segments.size {
    every last in first..segments.size {
      xs.count(x => segments[first].start.x <= x <= segments[last].end.x)
        >= (last - first + 1) * min_inputs
    }
  }
}

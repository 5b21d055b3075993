// The terms that the claims in bends.stet and parts/ are stated in. Some look like the code that
// they check, and are kept apart from it so that one slip can't change both.

part of bends

// The input

spec fn is_good(points: [Point], options: Options) -> Bool {
  options.are_good()
    and (every point in points { point.is_finite() and point.weight >= 0.0 })
    and distinct_xs(points).size >= options.min_inputs
    and can_measure_noise(points, options)
}

spec fn Options.are_good(self) -> Bool {
  @min_inputs >= 2
    and (@max_bends is none or (@max_bends is some(most) and most >= 0))
    and 0.0 < @confidence < 1.0
    and 0.0 <= @penalty < F64.infinity()
    and @lookahead >= 1
    and @max_strays >= 0
    and (@step is none or (@step is some(step) and 0.0 < step < F64.infinity()))
}

spec fn Point.is_finite(self) -> Bool { @x.is_finite() and @y.is_finite() and @weight.is_finite() }

// A flat line uses up one point, and a sloped one two.
spec fn can_measure_noise(points: [Point], options: Options) -> Bool {
  points.count(point => point.weight > 0.0)
    > if options.flat_first or options.flat_last { 1 } else { 2 }
}

// Whether the limits allow a number of bends, from 1 up. Each bend uses up two more points, and
// each flat end gives one back.
spec fn allows_bends(points: [Point], options: Options, count: Int) -> Bool {
  count <= (options.max_bends else count)
    and (count + 1) * options.min_inputs <= distinct_xs(points).size
    and points.count(point => point.weight > 0.0)
      > 2 + 2 * count - Int(options.flat_first) - Int(options.flat_last)
}

// The inputs: each x that has a point of positive weight, once, from the smallest up.
spec fn distinct_xs(points: [Point]) -> [F64] {
  points.filter(point => point.weight > 0.0).map(point => point.x).sorted().deduped()
}

// Any fit

pub spec fn Corner.is_finite(self) -> Bool { @x.is_finite() and @y.is_finite() }

pub spec fn Range.is_finite_around(self, estimate: F64) -> Bool {
  @low.is_finite() and @low <= estimate <= @high and @high.is_finite()
}

pub spec fn Range.precedes(self, other: Range) -> Bool { @low <= other.low and @high <= other.high }

spec fn Fit.keeps_limits(self, points: [Point], options: Options) -> Bool {
  @bends.size <= (options.max_bends else @bends.size)
    and spans(@segments, distinct_xs(points))
    and covers_enough(@segments, distinct_xs(points), options.min_inputs)
    and (not options.flat_first or @segments[0].is_flat())
    and (not options.flat_last or @segments[@bends.size].is_flat())
    and if options.step is some(step) {
      every bend in @bends { is_multiple(bend.x, step) }
    } else {
      not @leaves_pattern or @has_tried_all(points, options)
    }
}

// Whether the fit has been compared with every number of bends that's allowed.
spec fn Fit.has_tried_all(self, points: [Point], options: Options) -> Bool {
  every count in 1..points.size {
    if allows_bends(points, options, count) { count < @scores.size }
  }
}

spec fn Segment.is_flat(self) -> Bool {
  @start.y == @end.y and @slope == 0.0 and @slope_range.low == 0.0 and @slope_range.high == 0.0
}

// Whether the segments start at the first input, and end at the last.
spec fn spans(segments: [Segment], xs: [F64]) -> Bool {
  segments.size > 0
    and xs.size > 0
    and segments[0].start.x == xs[0]
    and segments[segments.size - 1].end.x == xs[xs.size - 1]
}

// Whether any n segments in a row cover n times the minimum of inputs. That's just when each can be
// dealt its own, so an input at a bend doesn't count for both sides.
spec fn covers_enough(segments: [Segment], xs: [F64], min_inputs: Int) -> Bool {
  every first in 0..segments.size {
    every last in first..segments.size {
      xs.count(x => segments[first].start.x <= x <= segments[last].end.x)
        >= (last - first + 1) * min_inputs
    }
  }
}

// Strays

// The points, with a weight of 0 for each stray.
spec fn kept(points: [Point], strays: [Stray]) -> [Point] {
  range_list(0, points.size).map(i => {
    if strays.any(stray => stray.position == i) {
      Point { ..points[i], weight: 0.0 }
    } else {
      points[i]
    }
  })
}

spec fn Fit.is_same_as(self, other: Fit) -> Bool {
  identical(@segments, other.segments)
    and identical(@bends, other.bends)
    and identical(@scores, other.scores)
    and identical(@noise, other.noise)
    and @leaves_pattern == other.leaves_pattern
}

// The step

spec fn Options.without_step(self) -> Options { Options { ..self, step: none } }

// Whether the fit has at most the other's bends, and with as many takes in each of its ranges.
spec fn Fit.is_bounded_by(self, free: Fit) -> Bool {
  @bends.size <= free.bends.size
    and (@bends.size < free.bends.size
      or ((every i, bend in @bends { bend.x_range.takes_in(free.bends[i].x_range) })
        and every i, segment in @segments {
          segment.slope_range.takes_in(free.segments[i].slope_range)
        }))
}

spec fn Range.takes_in(self, other: Range) -> Bool { @low <= other.low and other.high <= @high }

spec fn Fit.has_corners_of(self, other: Fit) -> Bool {
  @bends.size == other.bends.size
    and (every i, bend in @bends { identical(bend.x, other.bends[i].x) })
    and every i, segment in @segments {
      identical(segment.start, other.segments[i].start)
        and identical(segment.end, other.segments[i].end)
    }
}

// A fit and the chains that it came from

spec fn can_describe(model: Model, chains: [Chain], confidence: F64) -> Bool {
  0.0 < confidence < 1.0
    and model.min_inputs >= 2
    and chains.size >= 1
    and selection.are_contenders(model, chains)
    and model.has_room_for(chains.size - 1)
}

spec fn Fit.bends_as_one_of(self, chains: [Chain], model: Model) -> Bool {
  @scores.size <= chains.size
    and chains[@bends.size].knots.size == @bends.size
    and every i, bend in @bends {
      identical(bend.x, model.inputs.x_scale.restore(chains[@bends.size].knots[i].x))
    }
}

// Whether the fit keeps the model's limits, and has nothing set aside.
spec fn Fit.suits(self, model: Model) -> Bool {
  spans(@segments, model.inputs.given_xs())
    and covers_enough(@segments, model.inputs.given_xs(), model.min_inputs)
    and (not model.is_flat(0, @bends.size) or @segments[0].is_flat())
    and (not model.is_flat(@bends.size, @bends.size) or @segments[@bends.size].is_flat())
    and @strays.is_empty()
    and not @keeps_strays
}

// Lemmas for the claims of `fit`.

part of bends

import ../fitting/inputs { is_rising }
import ../fitting/model { Knot }
import ../fitting/scale

// Both calls start with the same fit without a step.
proof fn step_only_limits(points: [Point], options: Options) {
  claim if fit_all(points, options) succeeds {
    fit_all(points, options.without_step()) succeeds
      and fit_all(points, options).is_bounded_by(fit_all(points, options.without_step()))
  }
}

// The last resort with a step is the very fit that allows no bends.
proof fn step_keeps_fits(points: [Point], options: Options) {
  spec free = options.without_step()
  spec straight = Options { ..free, max_bends: 0 }
  claim if options.are_good()
      and fit_all(points, options) fails
      and fit_all(points, free) succeeds {
    not (fit_all(points, straight) succeeds)
  }
}

// The inputs are found by sorting whole points, which comes to the same as sorting their xs.
proof fn inputs_are_distinct_xs(xs: [F64], points: [Point]) {
  require is_rising(xs)
  require every point in points {
    if point.weight > 0.0 { xs.has(point.x) }
  }

  require every x in xs { points.any(point => point.weight > 0.0 and point.x == x) }
  claim xs == distinct_xs(points)

  spec given = points.filter(point => point.weight > 0.0).map(point => point.x)
  prove every x in given { x == x }
  prove every x in given.sorted() { x == x }
  prove is_rising(distinct_xs(points))
  prove every x in xs { given.has(x) }
  prove every x in xs { distinct_xs(points).has(x) }
  prove every x in given { xs.has(x) }
  prove every x in distinct_xs(points) { xs.has(x) }
  rising_lists_agree(xs, distinct_xs(points))
}

proof fn rising_lists_agree(a: [F64], b: [F64]) {
  require is_rising(a), is_rising(b)
  require every x in a { b.has(x) }, every x in b { a.has(x) }
  claim a == b
  decreases a.size

  if a.size > 0 { rising_lists_agree(a[1..], b[1..]) }
}

// Each segment reaches over the inputs that belong to it, and no input belongs to two.
proof fn segments_cover_inputs(model: Model, knots: [Knot], segments: [Segment], xs: [F64]) {
  require model.min_inputs >= 2 and model.allows(knots) and model.inputs.given_xs() == xs
  require segments.size == knots.size + 1
  require every i, segment in segments {
    segment.start.x == report.corner_x(model, knots, i)
      and segment.end.x == report.corner_x(model, knots, i + 1)
  }

  claim spans(segments, xs) and covers_enough(segments, xs, model.min_inputs)
  claim every segment in segments { segment.start.x < segment.end.x }

  prove every knot in knots {
    xs[knot.split - 1] <= model.inputs.x_scale.restore(knot.x) <= xs[knot.split]
  } by {
    scale.restoring_keeps_order(model.inputs.x_scale, model.inputs.xs[knot.split - 1], knot.x)
    scale.restoring_keeps_order(model.inputs.x_scale, knot.x, model.inputs.xs[knot.split])
  }

  spec splits = [0] + knots.map(knot => knot.split) + [xs.size]

  runs_cover_inputs(segments, xs, splits, model.min_inputs)
}

proof fn equal_inputs_are_covered(segments: [Segment], xs: [F64], same: [F64], min_inputs: Int) {
  require xs == same, covers_enough(segments, xs, min_inputs)
  claim covers_enough(segments, same, min_inputs)
}

proof fn same_ends_cover_inputs(segments: [Segment], same: [Segment], xs: [F64], min_inputs: Int) {
  require covers_enough(segments, xs, min_inputs), same.size == segments.size
  require every i, segment in same {
    identical(segment.start, segments[i].start) and identical(segment.end, segments[i].end)
  }

  claim covers_enough(same, xs, min_inputs)
}

// If there's no room for one more bend, there's none for several.
proof fn all_were_tried(found: Fit, model: Model, points: [Point], options: Options) {
  require model.min_inputs == options.min_inputs, model.min_inputs >= 2
  require model.flat_first == options.flat_first, model.flat_last == options.flat_last
  require model.inputs.xs.size == distinct_xs(points).size
  require model.inputs.point_count == points.count(point => point.weight > 0.0)
  require not model.has_room_for(found.scores.size)
    or found.scores.size > (options.max_bends else found.scores.size)
  claim found.has_tried_all(points, options)
}

proof fn runs_cover_inputs(segments: [Segment], xs: [F64], splits: [Int], min_inputs: Int) {
  require is_rising(xs), min_inputs >= 1, splits.size == segments.size + 1
  require every split in splits { 0 <= split <= xs.size }
  require every i in 1..splits.size { splits[i] - splits[i - 1] >= min_inputs }
  require every i, segment in segments {
    segment.start.x <= xs[splits[i]] and xs[splits[i + 1] - 1] <= segment.end.x
  }

  claim covers_enough(segments, xs, min_inputs)

  prove every first in 0..segments.size {
    every last in first..segments.size {
      xs.count(x => segments[first].start.x <= x <= segments[last].end.x)
        >= (last - first + 1) * min_inputs
    }
  } by {
    steps_add_up(splits, min_inputs, first, last + 1)
    run_is_counted(
      xs,
      splits[first],
      splits[last + 1],
      segments[first].start.x,
      segments[last].end.x,
    )
  }
}

proof fn steps_add_up(splits: [Int], least: Int, from: Int, to: Int) {
  require 0 <= from <= to < splits.size
  require every i in 1..splits.size { splits[i] - splits[i - 1] >= least }
  claim splits[to] - splits[from] >= (to - from) * least
  decreases to - from

  if from < to { steps_add_up(splits, least, from, to - 1) }
}

proof fn run_is_counted(xs: [F64], from: Int, to: Int, low: F64, high: F64) {
  require is_rising(xs), 0 <= from < to <= xs.size, low <= xs[from], xs[to - 1] <= high
  claim xs.count(x => low <= x <= high) >= to - from
}

proof fn segments_are_in_order(found: Fit, earlier: Int, later: Int) {
  require 0 <= earlier < later < found.segments.size
  claim found.segments[earlier].end.x <= found.segments[later].start.x
  decreases later

  if earlier + 1 < later { segments_are_in_order(found, earlier, later - 1) }
}

// Refuses bad input.

part of bends

fn check_options(options: Options) fails Problem {
  claim succeeds == options.are_good()
  claim if fails { fails :bad_option(_) }

  if options.min_inputs < 2 { fail :bad_option("min_inputs must be at least 2") }
  if (options.max_bends else 0) < 0 { fail :bad_option("max_bends can't be negative") }
  if options.lookahead < 1 { fail :bad_option("lookahead must be at least 1") }
  if options.max_strays < 0 { fail :bad_option("max_strays can't be negative") }
  if not (0.0 < options.confidence < 1.0) { fail :bad_option("confidence must be between 0 and 1") }
  if not (options.penalty.is_finite() and options.penalty >= 0.0) {
    fail :bad_option("penalty must be finite, and can't be negative")
  }

  if options.step is some(step) and not (step.is_finite() and step > 0.0) {
    fail :bad_option("step must be finite, and more than 0")
  }
}

fn check_points(points: [Point]) fails Problem {
  claim succeeds == every point in points { point.is_finite() and point.weight >= 0.0 }
  claim if fails { fails :not_finite(_) or fails :negative_weight(_) }
  claim if fails :not_finite(i) { points.get(i) is some(point) and not point.is_finite() }
  claim if fails :negative_weight(i) { points.get(i) is some(point) and point.weight < 0.0 }

  for i, point in points {
    if not (point.x.is_finite() and point.y.is_finite() and point.weight.is_finite()) {
      fail :not_finite(i)
    }

    if point.weight < 0.0 { fail :negative_weight(i) }
  }
}

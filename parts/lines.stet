// Fits the lines to all the points that it's given: it finds the best chain for each number of
// bends, and describes the one that scores best.

part of bends

import ../fitting/inputs { Inputs }
import ../fitting/model { Chain, Model }
import ../fitting/pattern
import ../fitting/profile { Profile }
import ../fitting/report
import ../fitting/selection

// The fit that sets nothing aside.
fn fit_all(points: [Point], options: Options) -> Fit fails Problem {
  // Bad input is refused, and good input only for numbers that a float can't hold.
  claim if is_good(points, options) { succeeds or fails :too_extreme } else { fails }

  // Each other refusal gives a true reason.
  claim if fails :not_finite(i) { points.get(i) is some(point) and not point.is_finite() }
  claim if fails :negative_weight(i) { points.get(i) is some(point) and point.weight < 0.0 }
  claim if fails :bad_option(_) { not options.are_good() }
  claim if fails :too_few_inputs { distinct_xs(points).size < options.min_inputs }
  claim if fails :too_few_points { not can_measure_noise(points, options) }

  claim if succeeds { result.keeps_limits(points, options) }
  claim if succeeds { result.strays.is_empty() and not result.keeps_strays }

  check_options(options)
  check_points(points)

  weighted = points.filter(point => point.weight > 0.0)
  prove weighted.is_empty() == distinct_xs(points).is_empty()
  if weighted.is_empty() { fail :too_few_inputs }
  inputs = Inputs.new(weighted)
  prove inputs.given_xs() == distinct_xs(points) by {
    inputs_are_distinct_xs(inputs.given_xs(), points)
  }

  if inputs.count() < options.min_inputs { fail :too_few_inputs }

  model = Model {
    inputs,
    min_inputs: options.min_inputs,
    flat_first: options.flat_first,
    flat_last: options.flat_last,
  }

  prove inputs.point_count == points.count(point => point.weight > 0.0)
  if not model.has_room_for(0) { fail :too_few_points }

  chains = selection.contenders(model, options.penalty, options.max_bends, options.lookahead, :full)
  free = best_fit(model, chains, options.penalty, options.confidence)
  prove if free.leaves_pattern { free.has_tried_all(points, options) } by {
    all_were_tried(free, model, points, options)
  }

  found = if options.step is some(step) {
    on_multiples(Multiples.new(model, step), chains, free, options.penalty, options.confidence)
  } else {
    free
  }

  proof equal_inputs_are_covered(
    found.segments,
    inputs.given_xs(),
    distinct_xs(points),
    model.min_inputs,
  )
  found
}

// Describes the chain that scores best.
fn best_fit(model: Model, chains: [Chain], penalty: F64, confidence: F64) -> Fit fails Problem {
  proved require can_describe(model, chains, confidence)
  claim if fails { fails :too_extreme }
  claim if succeeds {
    result.suits(model) and result.bends_as_one_of(chains, model)
  }

  claim if succeeds {
    result.scores.size == chains.size
      and result.leaves_pattern == pattern.is_left_by(
        model,
        selection.best(chains, selection.scores(model, chains, penalty)),
      )
  }

  scores = selection.scores(model, chains, penalty)
  if not scores.all(score => score.is_finite()) { fail :too_extreme }

  chain = selection.best(chains, scores)
  profile = Profile.new(model, chain, confidence)
  corners = report.corners(model, chain)
  segments = report.segments(profile, corners)
  proof segments_cover_inputs(model, chain.knots, segments, model.inputs.given_xs())

  Fit {
    segments,
    bends: report.bends(profile, corners),
    scores,
    noise: report.noise(model, chain),
    leaves_pattern: pattern.is_left_by(model, chain),
    strays: [],
    keeps_strays: false,
  }
}

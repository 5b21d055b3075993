// Finds the best place for one knot, exactly, while all the others stay where they are.

import ./inputs { Inputs }
import ./line { Line }
import ./model { Chain, Knot, Model }

// A place for the knot, and the whole chain's error with the knot there.
pub data Placement { knot: Knot, error: F64 }

// The inputs from..to, which the knot divides into two segments, and what holds those two in place.
pub data Stretch {
  from: Int,
  to: Int,
  left_anchor: Line,
  right_anchor: Line,
  left_slope: F64?,
  right_slope: F64?,
}

// The stretch that one of a chain's knots divides.
pub fn Stretch.around(
  model: Model,
  knots: [Knot],
  index: Int,
  left_anchor: Line,
  right_anchor: Line,
) -> Stretch {
  proved require 0 <= index < knots.size

  Stretch {
    from: model.span(knots, index).0,
    to: model.span(knots, index + 1).1,
    left_anchor,
    right_anchor,
    left_slope: model.fixed_slope(index, knots.size),
    right_slope: model.fixed_slope(index + 1, knots.size),
  }
}

// The stretch that a new knot would divide, in one of a chain's segments.
pub fn Stretch.of_segment(
  model: Model,
  knots: [Knot],
  segment: Int,
  left_anchor: Line,
  right_anchor: Line,
) -> Stretch {
  proved require 0 <= segment <= knots.size

  (from, to) = model.span(knots, segment)
  Stretch {
    from,
    to,
    left_anchor,
    right_anchor,
    left_slope: model.fixed_slope(segment, knots.size + 1),
    right_slope: model.fixed_slope(segment + 1, knots.size + 1),
  }
}

// The best place in each gap, for the splits first..=last. It takes constant time for each.
pub fn Stretch.placements(self, inputs: Inputs, first: Int, last: Int) -> List<Placement> {
  proved require 0 <= @from <= first and last <= @to <= inputs.xs.size
  proved require first >= 1 and last < inputs.xs.size
  claim every place in result {
    first <= place.knot.split <= last and place.knot.is_in_gap(inputs.xs)
  }

  if last < first { return [] }

  var rights = List.filled(last - first + 1, inputs.line(last, @to).merged(@right_anchor))
  for i in reverse 0..last - first { rights[i] = rights[i + 1].merged(inputs.at(first + i)) }

  var placements = List<Placement>(), passed = inputs.line(@from, first).merged(@left_anchor)
  for split in first..=last {
    left = passed.with_slope(@left_slope)
    right = rights[split - first].with_slope(@right_slope)
    x = left.best_join(right, inputs.xs[split - 1], inputs.xs[split])
    placements.push(Placement { knot: Knot { split, x }, error: left.error_joined(right, x) })
    passed = passed.merged(inputs.at(split))
  }

  placements
}

// Adds a knot where it helps most. Returns none if no segment has enough inputs to be divided.
pub fn add_knot(model: Model, take knots: List<Knot>) -> Chain? {
  proved require model.min_inputs >= 1 and model.allows(knots)
  claim if result is some(chain) {
    model.allows(chain.knots) and chain.knots.size == (old knots).size + 1
  }

  left_anchors = model.left_anchors(knots)
  right_anchors = model.right_anchors(knots)
  var finalists = List<(Int, Placement)>()
  for segment in 0..knots.size + 1 {
    invariant every (at, place) in finalists {
      0 <= at <= knots.size
        and place.knot.is_in_gap(model.inputs.xs)
        and model.span(knots, at).0 + model.min_inputs
          <= place.knot.split
          <= model.span(knots, at).1 - model.min_inputs
    }

    stretch =
      Stretch.of_segment(model, knots, segment, left_anchors[segment], right_anchors[segment])
    placements = stretch.placements(
      model.inputs,
      stretch.from + model.min_inputs,
      stretch.to - model.min_inputs,
    )
    if placements.min_by(placement => placement.error) is some(best) {
      finalists.push((segment, best))
    }
  }

  (segment, winner) = try finalists.min_by(((_, placement)) => placement.error)
  knots.insert(segment, winner.knot)
  model.chain(knots)
}

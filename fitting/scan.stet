// Finds the best place for one knot, exactly, while all the others stay where they are.

import ./inputs { Inputs }
import ./line { Line }
import ./model { Chain, Knot, Model }

// A place for the knot, and the whole chain's error with the knot there.
pub data Placement { knot: Knot, error: F64 }

// The inputs from..to, which the knot divides into two segments, and what holds those two in place.
pub data Stretch {
  from: Int,
  to: Int,
  left_anchor: Line,
  right_anchor: Line,
  left_slope: F64?,
  right_slope: F64?,
}

// The stretch that one of a chain's knots divides.
pub fn Stretch.around(
  model: Model,
  knots: [Knot],
  index: Int,
  left_anchor: Line,
  right_anchor: Line,
) -> Stretch {
  proved require 0 <= index < knots.size

  Stretch {
    from: model.span(knots, index).0,
    to: model.span(knots, index + 1).1,
    left_anchor,
    right_anchor,
    left_slope: model.fixed_slope(index, knots.size),
    right_slope: model.fixed_slope(index + 1, knots.size),
  }
}

// For each of a chain's segments, the stretch that a new knot would divide there.
pub fn stretches(model: Model, knots: [Knot]) -> List<Stretch> {
  proved require model.allows(knots)
  claim result.size == knots.size + 1
  claim every segment, stretch in result {
    (stretch.from, stretch.to) == model.span(knots, segment)
  }

  left_anchors = model.left_anchors(knots)
  right_anchors = model.right_anchors(knots)
  List.filled_by(knots.size + 1, segment => {
    (from, to) = model.span(knots, segment)
    Stretch {
      from,
      to,
      left_anchor: left_anchors[segment],
      right_anchor: right_anchors[segment],
      left_slope: model.fixed_slope(segment, knots.size + 1),
      right_slope: model.fixed_slope(segment + 1, knots.size + 1),
    }
  })
}

// The best place in each gap, for the splits first..=last. It takes constant time for each.
pub fn Stretch.placements(self, inputs: Inputs, first: Int, last: Int) -> List<Placement> {
  proved require 0 <= @from <= first and last <= @to <= inputs.xs.size
  proved require first >= 1 and last < inputs.xs.size
  claim every place in result {
    first <= place.knot.split <= last and place.knot.is_in_gap(inputs.xs)
  }

  if last < first { return [] }

  var rights = List.filled(last - first + 1, inputs.line(last, @to).merged(@right_anchor))
  for i in reverse 0..last - first { rights[i] = rights[i + 1].merged(inputs.at(first + i)) }

  var placements = List<Placement>(), passed = inputs.line(@from, first).merged(@left_anchor)
  for split in first..=last {
    left = passed.with_slope(@left_slope)
    right = rights[split - first].with_slope(@right_slope)
    x = left.best_join(right, inputs.xs[split - 1], inputs.xs[split])
    placements.push(Placement { knot: Knot { split, x }, error: left.error_joined(right, x) })
    passed = passed.merged(inputs.at(split))
  }

  placements
}

// Adds a knot where it helps most. Returns none if no segment has enough inputs to be divided.
pub fn add_knot(model: Model, take knots: List<Knot>) -> Chain? {
  proved require model.min_inputs >= 1 and model.allows(knots)
  claim if result is some(chain) {
    model.allows(chain.knots) and chain.knots.size == (old knots).size + 1
  }

  var finalists = List<Finalist>()
  for segment, stretch in stretches(model, knots) {
    (first, last) = (stretch.from + model.min_inputs, stretch.to - model.min_inputs)
    placements = stretch.placements(model.inputs, first, last)
    if placements.min_by(placement => placement.error) is some(best) {
      finalists.push(Finalist { segment, placement: best })
    }
  }

  add_best(model, knots, finalists)
}

// The best place for a new knot in one segment.
pub data Finalist { segment: Int, placement: Placement }

// Whether the knot is in its segment, and leaves the minimum of inputs on each side.
pub spec fn Finalist.divides(self, model: Model, knots: [Knot]) -> Bool {
  0 <= @segment <= knots.size
    and @placement.knot.is_in_gap(model.inputs.xs)
    and model.span(knots, @segment).0 + model.min_inputs
      <= @placement.knot.split
      <= model.span(knots, @segment).1 - model.min_inputs
}

// The chain with the best of the finalists added, if there are any.
pub fn add_best(model: Model, take knots: List<Knot>, finalists: [Finalist]) -> Chain? {
  proved require model.min_inputs >= 1 and model.allows(knots)
  proved require every finalist in finalists { finalist.divides(model, knots) }
  claim if result is some(chain) {
    model.allows(chain.knots) and chain.knots.size == (old knots).size + 1
  }

  winner = try finalists.min_by(finalist => finalist.placement.error)
  knots.insert(winner.segment, winner.placement.knot)
  model.chain(knots)
}

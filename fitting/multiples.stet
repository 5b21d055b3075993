// The places where a knot may be, if bends have to lie at whole multiples of a step.

import ./model { Knot, Model }

// How many gaps on each side of a knot count as near it, of those that hold a multiple.
const near_gaps = 2

pub type Multiples {
  pub readonly model: Model,
  // In the caller's units, since multiples are counted from the caller's 0.
  pub readonly step: F64,
  // The lowest multiple in each gap that holds one, and where a knot is allowed. A multiple that's
  // right at an input is in the gaps on both sides of it.
  pub readonly gaps: List<Knot> = [],
}
  claim @model.min_inputs >= 1 and @model.min_inputs <= @model.inputs.xs.size
  claim every knot in @gaps {
    @model.allows_place(knot) and is_on_step(knot, @model, @step)
  }
  claim every i in 0..@gaps.size {
    every j in i + 1..@gaps.size { @gaps[i].split < @gaps[j].split }
  }

// Whether x is within a last digit of a multiple. Any x is, if it's too many steps to count.
pub spec fn is_multiple(x: F64, step: F64) -> Bool {
  not (x / step).is_finite() or (x - (x / step).round() * step).abs() <= F64.epsilon() * x.abs()
}

pub spec fn is_on_step(knot: Knot, model: Model, step: F64) -> Bool {
  is_multiple(model.inputs.x_scale.restore(knot.x), step)
}

pub spec fn Multiples.allows_place(self, knot: Knot) -> Bool {
  @model.allows_place(knot) and is_on_step(knot, @model, @step)
}

pub spec fn Multiples.allows(self, knots: [Knot]) -> Bool {
  @model.allows(knots) and every knot in knots { is_on_step(knot, @model, @step) }
}

pub fn Multiples.new(model: Model, step: F64) -> Multiples {
  proved require 1 <= model.min_inputs <= model.inputs.xs.size
  claim identical(result.model, model) and identical(result.step, step)

  bare = Multiples { model, step }
  var gaps = List<Knot>()
  for split in model.min_inputs..=model.inputs.count() - model.min_inputs {
    if bare.around(split, -F64.infinity()).first() is some(lowest) { gaps.push(lowest) }
  }

  Multiples { model, step, gaps }
}

// The multiples in a gap that are next to x on each side, or else next to the end that's nearest x.
pub fn Multiples.around(self, split: Int, x: F64) -> List<Knot> {
  proved require 1 <= split < @model.inputs.xs.size
  claim every knot in result {
    knot.split == split and knot.is_in_gap(@model.inputs.xs) and is_on_step(knot, @model, @step)
  }

  x_scale = @model.inputs.x_scale
  var found = List<Knot>()
  for multiple in floor_and_ceiling(x_scale.restore(@model.knot_near(split, x).x), @step) {
    // One that's outside the gap becomes its end, which may be the same multiple but for rounding.
    knot = @model.knot_near(split, x_scale.apply(multiple))
    if is_at_multiple(x_scale.restore(knot.x), @step) { _ = found.push_unique(knot) }
  }

  found
}

// The few multiples that are nearest to a knot on each side, in its own gap and in others.
pub fn Multiples.near(self, knot: Knot) -> List<Knot> {
  claim every place in result { @allows_place(place) }

  step = @model.inputs.x_scale.apply_distance(@step)
  at = @gaps.partition_point(gap => gap.split < knot.split)
  var found = List<Knot>()
  for gap in @gaps[max(0, at - near_gaps)..min(at + near_gaps + 1, @gaps.size)] {
    for x in [knot.x, knot.x - step, knot.x + step] {
      for place in @around(gap.split, x) { _ = found.push_unique(place) }
    }
  }

  found
}

// As many knots as the multiples have room for, each as far to the left as it may be.
pub fn Multiples.packed(self) -> List<Knot> {
  claim @allows(result)

  var knots = List<Knot>()
  for knot in @gaps {
    if knot.split - (knots.last()?.split else 0) >= @model.min_inputs { knots.push(knot) }
  }

  knots
}

// The multiples at or below x, and at or above it.
fn floor_and_ceiling(x: F64, step: F64) -> [F64; 2] {
  count = x / step
  if not count.is_finite() { return [x, x] }  // The step is far finer than the last digit of x.

  // 146 / 10 is the 14.6 that a table has, and 146 × 0.1 is a last digit off. With a larger count,
  // that digit is most of a step, and the quotient might not pass as a multiple.
  per_unit = 1.0 / step
  if count.abs() < 1e15 and per_unit.is_finite() and per_unit == per_unit.round() {
    [count.floor() / per_unit, count.ceil() / per_unit]
  } else {
    [count.floor() * step, count.ceil() * step]
  }
}

fn is_at_multiple(x: F64, step: F64) -> Bool {
  count = x / step
  not count.is_finite() or (x - count.round() * step).abs() <= F64.epsilon() * x.abs()
}

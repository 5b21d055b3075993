// Describes the chosen chain in the caller's types and units.

import ../bends { Bend, Corner, Problem, Range, Segment }
import ./inputs { Inputs }
import ./line { Line }
import ./model { Chain, Knot, Model }
import ./profile { Profile }
import ./scale

// The ends of all the segments: the first input, each knot and the last input.
pub fn corners(model: Model, chain: Chain) -> List<Corner> {
  proved require model.allows(chain.knots)
  claim if fails { fails Problem.too_extreme }
  claim if succeeds { result.size == chain.knots.size + 2 }
  claim if succeeds {
    every i, end in result { identical(end.x, corner_x(model, chain.knots, i)) }
  }

  claim if succeeds {
    every end in result { end.is_finite() }
  }

  claim if succeeds {
    every i in 0..=chain.knots.size {
      if model.is_flat(i, chain.knots.size) { result[i].y == result[i + 1].y }
    }
  }

  inputs = model.inputs
  count = chain.knots.size
  lines = model.lines(chain.knots)
  var found: List<Corner> = [corner(inputs, lines[0], inputs.xs[0])]
  for i, line in lines {
    invariant every k, end in found {
      identical(end.x, corner_x(model, chain.knots, k)) and end.is_finite()
    }

    invariant every k in 0..i {
      if model.is_flat(k, count) { found[k].y == found[k + 1].y }
    }

    if i < count and not line.meets(lines[i + 1], chain.knots[i].x) { fail Problem.too_extreme }

    // Two lines agree at their knot but for rounding, which moves the flatter one's height less.
    flatter = if i == count or line.slope.abs() <= lines[i + 1].slope.abs() { i } else { i + 1 }
    x = if i < count { chain.knots[i].x } else { inputs.xs[inputs.count() - 1] }
    var end = corner(inputs, lines[flatter], x)
    if model.is_flat(i, count) { end.y = found[i].y }
    found.push(end)
  }

  found
}

pub spec fn corner_x(model: Model, knots: [Knot], index: Int) -> F64 {
  xs = model.inputs.xs
  x = if index <= 0 {
    xs[0]
  } else if index <= knots.size {
    knots[index - 1].x
  } else {
    xs[xs.size - 1]
  }

  model.inputs.x_scale.restore(x)
}

fn corner(inputs: Inputs, line: Line, x: F64) -> Corner {
  Corner {
    x: finite(inputs.x_scale.restore(x)),
    y: finite(inputs.y_scale.restore(line.height_at(x))),
  }
}

pub fn segments(profile: Profile, ends: [Corner]) -> List<Segment> {
  proved require ends.size == profile.best.knots.size + 2
  claim if fails { fails Problem.too_extreme }
  claim if succeeds { result.size == profile.best.knots.size + 1 }
  claim if succeeds {
    every i, segment in result { describes(segment, profile, ends, i) }
  }

  inputs = profile.model.inputs
  var found = List<Segment>()
  for i, line in profile.model.lines(profile.best.knots) {
    low = profile.slope_edge(i, line.slope, :low)
    high = profile.slope_edge(i, line.slope, :high)
    slope_range = Range { low: slope(inputs, low), high: slope(inputs, high) }
    proof scale.restoring_keeps_slopes_in_order(inputs.y_scale, inputs.x_scale, low, line.slope)
    proof scale.restoring_keeps_slopes_in_order(inputs.y_scale, inputs.x_scale, line.slope, high)
    proof scale.restoring_keeps_slopes_in_order(inputs.y_scale, inputs.x_scale, high, high)

    found.push(Segment {
      start: ends[i],
      end: ends[i + 1],
      slope: slope(inputs, line.slope),
      slope_range,
    })
  }

  found
}

spec fn describes(segment: Segment, profile: Profile, ends: [Corner], index: Int) -> Bool {
  range = segment.slope_range
  0 <= index < ends.size - 1
    and identical(segment.start, ends[index])
    and identical(segment.end, ends[index + 1])
    and range.is_finite_around(segment.slope)
    and if profile.model.is_flat(index, ends.size - 2) {
      range.low == 0.0 and range.high == 0.0
    } else {
      true
    }
}

fn slope(inputs: Inputs, scaled: F64) -> F64 {
  finite(inputs.y_scale.restore_slope(scaled, inputs.x_scale))
}

pub fn bends(profile: Profile, ends: [Corner]) -> List<Bend> {
  proved require ends.size == profile.best.knots.size + 2
  proved require every i, end in ends { end.x == corner_x(profile.model, profile.best.knots, i) }

  claim result.size == ends.size - 2
  claim every bend in result {
    ends[0].x <= bend.x_range.low <= bend.x <= bend.x_range.high <= ends[ends.size - 1].x
  }

  claim every i in 1..result.size { result[i - 1].x_range.precedes(result[i].x_range) }
  claim every i, bend in result {
    identical(bend.x, ends[i + 1].x) and identical(bend.y, ends[i + 1].y)
  }

  claim every bend in result {
    bend.is_poorly_located
      == (bend.x_range.low <= ends[0].x or bend.x_range.high >= ends[ends.size - 1].x)
  }

  x_scale = profile.model.inputs.x_scale
  scaled = profile.knot_ranges()
  prove every low: F64 {
    every high: F64 {
      if low <= high { x_scale.restore(low) <= x_scale.restore(high) }
    }
  } by {
    scale.restoring_keeps_order(x_scale, low, high)
  }

  List.filled_by(scaled.size, i => {
    x_range = Range { low: x_scale.restore(scaled[i].low), high: x_scale.restore(scaled[i].high) }
    is_poorly_located = x_range.low <= ends[0].x or x_range.high >= ends[ends.size - 1].x
    Bend { x: ends[i + 1].x, y: ends[i + 1].y, x_range, is_poorly_located }
  })
}

pub fn noise(model: Model, chain: Chain) -> F64 {
  claim if succeeds { result.is_finite() and result >= 0.0 }

  variance = chain.error / F64(model.degrees_of_freedom(chain.knots.size))
  finite(model.inputs.y_scale.restore_deviation(variance, model.inputs.weight_scale))
}

fn finite(number: F64) -> F64 {
  if not number.is_finite() { fail Problem.too_extreme }
  number
}

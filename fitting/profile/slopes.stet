// Finds the edges of the slopes' ranges. Each edge is sought like this:
//
// 1. `most_tilted` picks the rivals that let the segment tilt most with their knots still.
// 2. From each, `slope_edge` holds the slope ever farther out and refits the rest, and bisects the
//    step to where that becomes implausible.
// 3. `widened_by_knot` tries each end of the segment in every gap, for what those refits missed.

part of profile

import ../line { Line }

// How many of the rivals that tilt a segment most are followed to a slope's edge.
const rivals_followed = 12

// The lowest or highest plausible slope for a segment, given its slope in the best chain.
pub fn Profile.slope_edge(self, segment: Int, estimate: F64, side: Side) -> F64 {
  proved require 0 <= segment <= @best.knots.size
  claim not side.is_beyond(estimate, result)
  claim if @model.fixed_slope(segment, @best.knots.size) is not none { identical(result, estimate) }

  if @model.fixed_slope(segment, @best.knots.size) is not none { return estimate }

  var edge = estimate
  for rival in @most_tilted(segment, side) {
    invariant not side.is_beyond(estimate, edge)

    if @tilt(rival.knots, segment, side) is some(slope) and side.is_beyond(slope, edge) {
      edge = slope
    }

    // Few rivals get past the edge so far, and a tiny first step shows that with a single refit.
    var chain = copy rival, step = edge_tolerance / 2.0 * (edge - estimate)
    for _ in 0..max_doublings {
      invariant @suits(:slope(segment), chain)
      invariant not side.is_beyond(estimate, edge) and not side.is_beyond(0.0, step)

      if step == 0.0 { break }
      refitted = @refitted_at(:slope(segment), chain, edge + step)
      if not @is_plausible(refitted) { break }
      chain = refitted
      edge += step
      step = edge - estimate
    }

    edge = @bisect(:slope(segment), estimate, edit chain, edge, edge + step)
  }

  for index in max(0, segment - 1)..min(segment + 1, @best.knots.size) {
    invariant not side.is_beyond(estimate, edge)

    edge = @widened_by_knot(edge, index, segment, side)
  }

  edge
}

// The few plausible chains that let a segment tilt most, in that order.
fn Profile.most_tilted(self, segment: Int, side: Side) -> List<Chain> {
  proved require 0 <= segment <= @best.knots.size
  claim every rival in result { is_rival(for_slopes(@model), rival, @best) }

  var ranked = (@slope_rivals + [@tilted_alone(segment, side)]).map(rival => {
    slope = @tilt(rival.knots, segment, side) else return (F64.infinity(), rival)
    (if side is :low { slope } else { -slope }, rival)
  })

  ranked.sort_by(((rank, _)) => rank)
  var rivals = ranked.map(((_, rival)) => rival)
  rivals.dedup_by(rival => rival.knots.map(knot => knot.split))
  rivals.truncate(rivals_followed)
  rivals
}

// The best chain, with one end of a segment moved to the plausible gap that lets it tilt most. This
// tries the gaps that the probes pass over.
fn Profile.tilted_alone(self, segment: Int, side: Side) -> Chain {
  proved require 0 <= segment <= @best.knots.size
  claim is_rival(for_slopes(@model), result, @best)

  var found = @best.knots, slope = @model.lines(@best.knots)[segment].slope
  for index in max(0, segment - 1)..min(segment + 1, @best.knots.size) {
    var knots = @best.knots
    for place in @places_alone(for_slopes(@model), @best.knots, index) {
      knots[index] = place
      if @tilt(knots, segment, side) is some(tilted) and side.is_beyond(tilted, slope) {
        found = knots
        slope = tilted
      }
    }
  }

  @model.chain(found)
}

// Moves a slope's edge out to the farthest slope that's plausible with one end of the segment
// anywhere at all, and the other knots still. So with a lone knot, the edge is exact.
fn Profile.widened_by_knot(self, edge: F64, index: Int, segment: Int, side: Side) -> F64 {
  proved require 0 <= index < @best.knots.size and index <= segment <= index + 1
  claim identical(result, edge) or side.is_beyond(result, edge)

  xs = @model.inputs.xs
  var farthest = edge, knots = @best.knots
  for place in @places_alone(for_slopes(@model), @best.knots, index) {
    // No join in this gap lets the segment tilt more than having none does.
    knots[index] = Knot { ..place, is_loose: true }
    bound = @tilt(knots, segment, side) else continue
    if not side.is_beyond(bound, farthest) { continue }

    // For any one slope, the best join is where the lines cross or at an end of the gap. That
    // needn't be near the best join for other slopes.
    lines = @model.lines(knots)
    neighbor = lines[if segment == index { index + 1 } else { index }]
    crossing = Line { ..lines[segment], slope: bound }.crossing(neighbor, place.x)
    for x in [xs[place.split - 1], crossing, xs[place.split]] {
      knots[index] = @model.knot_near(place.split, x)
      if @tilt(knots, segment, side) is some(slope) and side.is_beyond(slope, farthest) {
        farthest = slope
      }
    }
  }

  farthest
}

// The lowest or highest slope that's plausible for a segment without moving any knot.
fn Profile.tilt(self, knots: [Knot], segment: Int, side: Side) -> F64? {
  proved require 0 <= segment <= knots.size and @model.allows(knots)

  line = @model.lines(knots)[segment]
  slope = line.slope + F64(side.sign) * (@error_limit - line.error).sqrt() / line.spread.sqrt()
  if slope.is_finite() { slope } else { none }
}

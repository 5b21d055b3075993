// Moves a fit onto the multiples of a step. fitting/stepped.stet does the searching.

part of bends

import ../fitting/multiples { Multiples, is_multiple }
import ../fitting/stepped

// The fit on a step's multiples, from the chains and the fit that were found without it.
fn on_multiples(
  multiples: Multiples,
  chains: [Chain],
  free: Fit,
  penalty: F64,
  confidence: F64,
) -> Fit fails Problem {
  proved require can_describe(multiples.model, chains, confidence)
  proved require free.bends.size < chains.size and free.suits(multiples.model)
  claim if fails { fails :too_extreme }
  claim if fails {
    best_fit(multiples.model, [multiples.model.chain([])], penalty, confidence) fails
  }

  claim if succeeds { result.suits(multiples.model) and result.is_bounded_by(free) }
  claim if succeeds {
    every bend in result.bends { is_multiple(bend.x, multiples.step) }
  }

  // Further bends would only make up for the rounding of the real ones.
  rounded = stepped.contenders(multiples, chains[..free.bends.size + 1])
  prove identical(rounded[..1], [multiples.model.chain([])])
  found = best_finite_fit(multiples.model, rounded, penalty, confidence)
  if found.bends.size < free.bends.size { return found }

  widened = found.with_ranges_around(free)
  proof same_ends_cover_inputs(
    found.segments,
    widened.segments,
    multiples.model.inputs.given_xs(),
    multiples.model.min_inputs,
  )
  widened
}

// A step shouldn't turn a fit into a refusal, so one that's too extreme gives way to fewer bends.
fn best_finite_fit(model: Model, chains: [Chain], penalty: F64, confidence: F64) -> Fit
    fails Problem {
  proved require can_describe(model, chains, confidence)
  claim if fails { fails :too_extreme }
  claim if succeeds {
    result.suits(model) and result.bends_as_one_of(chains, model)
  }

  claim if fails { best_fit(model, chains[..1], penalty, confidence) fails }

  for size in reverse 2..chains.size + 1 {
    found = best_fit(model, chains[..size], penalty, confidence) catch _ { continue }
    return found
  }

  best_fit(model, chains[..1], penalty, confidence)
}

// Widens each range to take in another fit's. The search for ranges is local, so one that starts
// from the multiples could miss a plausible fit that the other found.
fn Fit.with_ranges_around(self, other: Fit) -> Fit {
  proved require other.bends.size == @bends.size
  proved require other.segments[0].start.x == @segments[0].start.x
  proved require other.segments[@bends.size].end.x == @segments[@bends.size].end.x
  claim result.is_bounded_by(other) and result.has_corners_of(self)

  segments = List.filled_by(@segments.size, i => Segment {
    ..@segments[i],
    slope_range: @segments[i].slope_range.around(other.segments[i].slope_range),
  })

  bends = List.filled_by(@bends.size, i => Bend {
    ..@bends[i],
    x_range: @bends[i].x_range.around(other.bends[i].x_range),
    is_poorly_located: @bends[i].is_poorly_located or other.bends[i].is_poorly_located,
  })

  Fit { ..self, segments, bends }
}

fn Range.around(self, other: Range) -> Range {
  Range { low: min(@low, other.low), high: max(@high, other.high) }
}

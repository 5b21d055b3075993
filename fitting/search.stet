// Searches for the best chain with a given number of knots.

import ./combine
import ./grid
import ./model { Chain, Knot, Model }
import ./refine { polish, refine }
import ./scan

// The best chain that we can find with one knot more than `fewer`. The error has many local minima,
// so this tries many starts.
pub fn with_one_more(model: Model, fewer: Chain) -> Chain {
  require (fewer.knots.size + 2) * model.min_inputs <= model.inputs.count()
  proved require model.min_inputs >= 1 and model.allows(fewer.knots)
  claim model.allows(result.knots) and result.knots.size == fewer.knots.size + 1

  count = fewer.knots.size + 1
  coarse =
    combine.best_chains(model, List.filled_by(count, i => coarse_candidates(model, i, count)))
  polished = coarse.map(chain => polish(model, chain))
  start = polished.min_by(chain => chain.error) else never
  var best = refine(model, start)
  if scan.add_knot(model, fewer.knots) is some(grown) { best.keep_better(refine(model, grown)) }
  best
}

// Candidates for one knot of `count`, spread evenly by rank over all the places where it may be.
// Both extremes are among them, so there's always a choice that has room for every knot.
fn coarse_candidates(model: Model, index: Int, count: Int) -> List<Knot> {
  proved require 0 <= index < count and model.min_inputs >= 1
  proved require (count + 1) * model.min_inputs <= model.inputs.xs.size
  claim result.size > 0 and result[0].split == (index + 1) * model.min_inputs
  claim every knot in result { model.allows_place(knot) }

  first = (index + 1) * model.min_inputs
  last = model.inputs.count() - (count - index) * model.min_inputs
  grid.spots(last - first + 1).map(spot => spot.knot(model, first + spot.gap))
}

// Searches for the best chains whose knots are all at multiples of a step. A lone knot is the best
// there is, and with several the search is local.

import ./combine
import ./grid
import ./model { Chain, Knot }
import ./multiples { Multiples }
import ./refine { has_settled, max_rounds }
import ./scan { Finalist, Placement, Stretch }

// If rounding several knots adds less than this share to the error, other places aren't searched.
const negligible_loss = 1e-6

pub spec fn is_on(multiples: Multiples, chain: Chain, count: Int) -> Bool {
  chain.knots.size == count and multiples.allows(chain.knots)
}

// For each of the chains that were found without a step, the best with as many knots on the
// multiples. It stops if they have no room for more.
pub fn contenders(multiples: Multiples, free: [Chain]) -> List<Chain> {
  proved require free.size >= 1 and every count, chain in free { chain.knots.size == count }
  claim 1 <= result.size <= free.size and identical(result[0], multiples.model.chain([]))
  claim every count, chain in result { is_on(multiples, chain, count) }

  packed = multiples.packed()
  var chains: List<Chain> = [multiples.model.chain([])]
  for count in 1..min(free.size, packed.size + 1) {
    chains.push(best_chain(multiples, free[count], packed[..count]))
  }

  chains
}

// `roomy` is any choice of as many multiples that leaves each segment its inputs.
fn best_chain(multiples: Multiples, free: Chain, roomy: [Knot]) -> Chain {
  proved require multiples.allows(roomy) and 1 <= roomy.size == free.knots.size
  claim is_on(multiples, result, roomy.size)

  var best = nudge(multiples, best_near(multiples, free.knots, roomy))
  if roomy.size > 1 and best.error <= free.error * (1.0 + negligible_loss) { return best }

  // The free knots may be near no good multiples, as where two of them would share one.
  spread = coarse_candidates(multiples)
  best.keep_better(nudge(multiples, best_among(multiples, roomy.map(knot => [knot] + spread))))

  for _ in 0..max_rounds {
    invariant is_on(multiples, best, roomy.size)

    error_before = best.error
    for i in 0..roomy.size {
      moved = add_multiple(multiples, best.knots_without(i), best.error) else continue
      if moved.error < best.error { best = nudge(multiples, moved) }
    }

    if has_settled(error_before, best.error) { break }
  }

  best
}

// Candidates for any knot, spread evenly by rank over the gaps that hold a multiple.
fn coarse_candidates(multiples: Multiples) -> List<Knot> {
  claim every knot in result { multiples.allows_place(knot) }

  var knots = List<Knot>()
  for spot in grid.spots(multiples.gaps.size) {
    place = spot.knot(multiples.model, multiples.gaps[spot.gap].split)
    if multiples.around(place.split, place.x).first() is some(knot) { _ = knots.push_unique(knot) }
  }

  knots
}

// The first candidates have to leave each segment its inputs.
fn best_among(multiples: Multiples, candidates: [List<Knot>]) -> Chain {
  proved require candidates.size > 0 and every places in candidates { places.size > 0 }
  proved require every places in candidates {
    every knot in places { multiples.allows_place(knot) }
  }

  proved require every i in 1..candidates.size {
    candidates[i][0].split - candidates[i - 1][0].split >= multiples.model.min_inputs
  }

  claim is_on(multiples, result, candidates.size)

  best = combine.best_chains(multiples.model, candidates).min_by(chain => chain.error) else never
  multiples.model.chain(best.knots)
}

// The best chain of the multiples that are near some knots, and the roomy ones to fall back on.
fn best_near(multiples: Multiples, knots: [Knot], roomy: [Knot]) -> Chain {
  proved require multiples.allows(roomy) and 1 <= roomy.size == knots.size
  claim is_on(multiples, result, roomy.size)

  best_among(multiples, List.filled_by(roomy.size, i => [roomy[i]] + multiples.near(knots[i])))
}

// Moves all the knots together, by a few multiples at a time.
fn nudge(multiples: Multiples, take start: Chain) -> Chain {
  proved require multiples.allows(start.knots) and start.knots.size >= 1
  claim is_on(multiples, result, (old start).knots.size)

  var chain = start
  for _ in 0..max_rounds {
    error_before = chain.error
    chain.keep_better(best_near(multiples, chain.knots, chain.knots))
    if has_settled(error_before, chain.error) { break }
  }

  chain
}

// Adds a knot at the best of all the multiples. Returns none if none gets the error under the bar.
fn add_multiple(multiples: Multiples, take knots: List<Knot>, bar: F64) -> Chain? {
  proved require multiples.allows(knots)
  claim if result is some(chain) { is_on(multiples, chain, (old knots).size + 1) }

  var finalists = List<Finalist>(), least = bar
  for segment, stretch in scan.stretches(multiples.model, knots) {
    invariant every finalist in finalists {
      finalist.divides(multiples.model, knots) and multiples.allows_place(finalist.placement.knot)
    }

    placement = best_place(multiples, stretch, least) else continue
    finalists.push(Finalist { segment, placement })
    least = placement.error
  }

  scan.add_best(multiples.model, knots, finalists)
}

spec fn divides(multiples: Multiples, stretch: Stretch, knot: Knot) -> Bool {
  least = multiples.model.min_inputs
  multiples.allows_place(knot) and stretch.from + least <= knot.split <= stretch.to - least
}

// The best multiple in a stretch, if its error is under the bar. The time goes by the gaps that
// hold multiples, however many each holds.
fn best_place(multiples: Multiples, stretch: Stretch, bar: F64) -> Placement? {
  proved require 0 <= stretch.from <= stretch.to <= multiples.model.inputs.xs.size
  claim if result is some(best) { divides(multiples, stretch, best.knot) }

  inputs = multiples.model.inputs
  (first, last) = multiples.model.splits_within(stretch.from, stretch.to)
  gaps = multiples.gaps.filter(gap => first <= gap.split <= last)

  var rights = List.filled(gaps.size + 1, stretch.right_anchor)
  for i, gap in reverse gaps {
    rights[i] = rights[i + 1].merged(inputs.line(gap.split, gaps.get(i + 1)?.split else stretch.to))
  }

  var best: Placement? = none, passed = stretch.left_anchor
  for i, gap in gaps {
    passed = passed.merged(inputs.line(gaps.get(i - 1)?.split else stretch.from, gap.split))
    left = passed.with_slope(stretch.left_slope)
    right = rights[i].with_slope(stretch.right_slope)
    if left.error + right.error >= (best?.error else bar) { continue }

    // The cost of a join has no local minimum but where the lines cross.
    for x in [gap.x, left.crossing(right, gap.x), inputs.xs[gap.split]] {
      for knot in multiples.around(gap.split, x) {
        error = left.error_joined(right, knot.x)
        if error < (best?.error else bar) { best = Placement { knot, error } }
      }
    }
  }

  best
}

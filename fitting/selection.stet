// Decides how many knots the data can support.

import ./model { Chain, Model }
import ./pattern
import ./refine { polish, refine }
import ./scan
import ./search

// How hard to search. A fit that's returned gets the full effort, which takes seconds for two dozen
// knots. Finding the strays takes many fits, which only have to be close enough to measure misses
// by, so those are rough:
// - They don't chase a pattern that's under `faintest_pattern`, which hardly adds to the noise.
// - Their knots past `most_searched` are just added where they help most.
pub table Effort | faintest_pattern: F64 | most_searched: Size? {
  full           | 0.0                   | none
  rough          | 0.1                   | 5
}

// Whether chain i has i knots, which the model allows.
pub spec fn are_contenders(model: Model, chains: [Chain]) -> Bool {
  every count, chain in chains { chain.knots.size == count and model.allows(chain.knots) }
}

// The best chain found for each number of knots from 0 up. It stops when no more are allowed. If
// the best so far leaves no pattern, it also stops at an exact chain, or once `lookahead` counts in
// a row have failed to beat that one's score. A rough effort may stop sooner, and find worse
// chains.
pub fn contenders(
  model: Model,
  penalty: F64,
  max_knots: Int?,
  lookahead: Int,
  effort: Effort,
) -> List<Chain> {
  proved require model.min_inputs >= 1 and model.has_room_for(0)
  claim result.size >= 1 and are_contenders(model, result) and model.has_room_for(result.size - 1)
  claim if max_knots == 0 { identical(result, [model.chain([])]) }
  claim if max_knots is some(most) and most >= 0 { result.size <= most + 1 }
  claim if pattern.is_left_by(
    model,
    best(result, scores(model, result, penalty)),
    effort.faintest_pattern,
  ) {
    not may_try(model, max_knots, result.size)
  }

  var chains: List<Chain> = [model.chain([])]
  for count in 1..model.inputs.count() {
    if not may_try(model, max_knots, count) { break }

    fewer = chains[count - 1]
    leader = best(chains, scores(model, chains, penalty))
    is_promising = fewer.error > model.inputs.error_floor and count - leader.knots.size <= lookahead
    if not (is_promising or pattern.is_left_by(model, leader, effort.faintest_pattern)) { break }

    if count > (effort.most_searched else count)
        and scan.add_knot(model, fewer.knots) is some(grown) {
      chains.push(polish(model, grown))
    } else {
      chains.push(search.with_one_more(model, fewer))
      improve_shorter(model, edit chains)
    }
  }

  chains
}

fn may_try(model: Model, max_knots: Int?, count: Size) -> Bool {
  model.has_room_for(count) and count <= (max_knots else count)
}

// A knot would look useful if the search had merely done badly without it. So this tries dropping
// each knot of the longest chain, and goes on downward for as long as that finds better chains.
fn improve_shorter(model: Model, edit chains: [Chain]) {
  proved require model.min_inputs >= 1 and are_contenders(model, chains)
  claim are_contenders(model, chains)

  for count in reverse 2..chains.size - 1 {
    longer = chains[count + 1]
    shorter = List.filled_by(count + 1, i => polish(model, model.chain(longer.knots_without(i))))
    best = shorter.min_by(chain => chain.error) else never
    if not (best.error < chains[count].error) { return }
    chains[count] = refine(model, best)
  }
}

// Each chain's penalized score, where the first chain's is 0 and lower is better. It's the Bayesian
// information criterion, but with the error divided by the degrees of freedom, which keeps a
// handful of points from being fitted with as many knots as they have room for.
pub fn scores(model: Model, chains: [Chain], penalty: F64) -> List<F64> {
  claim result.size == chains.size

  point_count = F64(model.inputs.point_count)
  chains.map(chain => {
    misfit = point_count * (model.variance(chain) / model.variance(chains[0])).ln()
    misfit + penalty * F64(chain.knots.size) * point_count.ln()
  })
}

// The contender with the winning score.
pub fn best(chains: [Chain], their_scores: [F64]) -> Chain {
  require 1 <= their_scores.size <= chains.size

  chains[winner(their_scores)]
}

// The position of the lowest score. A tie goes to the earlier one, which has fewer knots.
fn winner(scores: [F64]) -> Int {
  require not scores.is_empty()

  claim 0 <= result < scores.size
  claim every score in scores { not (score < scores[result]) }
  claim every i in 0..result { not (scores[i] <= scores[result]) }

  var best = 0
  for i, score in scores {
    if score < scores[best] { best = i }
  }

  best
}

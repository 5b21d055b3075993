// Moves a chain's knots to lower its error. No move leaves a segment short of inputs.

import ./combine
import ./line { Line }
import ./model { Chain, Knot, Model }
import ./scan { Stretch }

// How many gaps a knot may slide in one round. It keeps a round cheap on large data.
const slide_reach = 32

// Refining ends when a round gains less than this share of the error.
const least_gain = 1e-9

// A few rounds nearly always do. This stops a chain that keeps creeping along a shallow valley.
pub const max_rounds = 100

// Refines a chain as far as we can. Each round scans all of the data once for each knot.
pub fn refine(model: Model, take start: Chain) -> Chain {
  proved require model.min_inputs >= 1 and model.allows(start.knots)
  claim model.allows(result.knots) and result.knots.size == (old start).knots.size

  var chain = polish(model, start)
  for _ in 0..max_rounds {
    invariant model.allows(chain.knots) and chain.knots.size == (old start).knots.size

    error_before = chain.error
    for i in 0..chain.knots.size {
      // Two knots may straddle one true bend, so the others settle before this one goes back in.
      others = polish(model, model.chain(chain.knots_without(i)))
      moved = scan.add_knot(model, others.knots) else continue
      if moved.error < chain.error { chain = polish(model, moved) }
    }

    if has_settled(error_before, chain.error) { break }
  }

  chain
}

// Refines a chain only by moves whose cost hardly grows with the data.
pub fn polish(model: Model, take start: Chain) -> Chain {
  proved require model.allows(start.knots)
  claim model.allows(result.knots) and result.knots.size == (old start).knots.size

  var chain = start
  for _ in 0..max_rounds {
    error_before = chain.error
    shift_together(model, edit chain)
    chain.keep_better(slide_each(model, chain.knots))
    chain.keep_better(move_to_crossings(model, chain.knots))
    if has_settled(error_before, chain.error) { break }
  }

  chain
}

// Tries each of the knots from..to in the gaps next to its own, with the others following it. The
// error often has a ridge at an input, which `polish` can't cross if that only pays once the others
// have moved too.
pub fn hop_gaps(model: Model, take start: Chain, from: Int, to: Int) -> Chain {
  proved require model.allows(start.knots) and 0 <= from and to <= start.knots.size
  claim model.allows(result.knots) and result.knots.size == (old start).knots.size

  var chain = start
  for _ in 0..max_rounds {
    invariant model.allows(chain.knots) and chain.knots.size == (old start).knots.size

    error_before = chain.error
    for i in from..to {
      if model.holds_gap(i) { continue }
      var knots = copy chain.knots
      (first, last) = model.splits_within(model.span(knots, i).0, model.span(knots, i + 1).1)
      for split in [knots[i].split - 1, knots[i].split + 1] {
        if not (first <= split <= last) { continue }
        knots[i] = model.middle_of_gap(split)
        chain.keep_better(move_to_crossings(model, knots))
      }
    }

    if has_settled(error_before, chain.error) { break }
  }

  chain
}

pub fn has_settled(error_before: F64, error: F64) -> Bool {
  not (error < error_before * (1.0 - least_gain))
}

// Tries the knots a stride to the left or right in every combination, with ever shorter strides.
// So knots that are packed as close as they may be can still move as a group.
fn shift_together(model: Model, edit chain: Chain) {
  proved require model.allows(chain.knots)
  claim model.allows(chain.knots) and chain.knots.size == (old chain).knots.size

  if chain.knots.is_empty() { return }

  var stride = model.inputs.count() / (2 * chain.knots.size)
  while stride > 0 {
    invariant model.allows(chain.knots) and chain.knots.size == (old chain).knots.size

    candidates = List.filled_by(chain.knots.size, i => shifts(model, chain, i, stride))
    for shifted in combine.best_chains(model, candidates) { chain.keep_better(shifted) }

    stride /= 2
  }
}

// The knot, and the same share of the way across the gaps that are a stride away.
fn shifts(model: Model, chain: Chain, index: Int, stride: Size) -> List<Knot> {
  proved require 0 <= index < chain.knots.size and model.allows_place(chain.knots[index])
  claim result.size > 0 and result[0].split == chain.knots[index].split
  claim every knot in result { model.allows_place(knot) }

  knot = chain.knots[index]
  if model.holds_gap(index) { return [knot] }

  xs = model.inputs.xs
  share = (knot.x - xs[knot.split - 1]) / (xs[knot.split] - xs[knot.split - 1])
  (first, last) = model.splits_within(0, xs.size)
  var knots: List<Knot> = [knot]
  for split in [knot.split - stride, knot.split + stride] {
    if first <= split <= last {
      knots.push(model.knot_near(split, xs[split - 1] + share * (xs[split] - xs[split - 1])))
    }
  }

  knots
}

// Moves each knot in turn to the best place near it.
fn slide_each(model: Model, take knots: List<Knot>) -> Chain {
  proved require model.allows(knots)
  claim model.allows(result.knots) and result.knots.size == (old knots).size

  right_anchors = model.right_anchors(knots)
  var left_anchor = Line {}
  for i in 0..knots.size {
    if not model.holds_knot(i) {
      stretch = Stretch.around(model, knots, i, left_anchor, right_anchors[i + 1])
      (first, last) = model.splits_within(stretch.from, stretch.to)
      split = knots[i].split
      reach = if model.holds_gap(i) { 0 } else { slide_reach }
      placements =
        stretch.placements(model.inputs, max(first, split - reach), min(last, split + reach))
      if placements.min_by(placement => placement.error) is some(best) { knots[i] = best.knot }
    }

    left_anchor = knots[i].anchor(model.line(knots, i, left_anchor))
  }

  model.chain(knots)
}

// Knots that depend on each other only creep toward their best places when they take turns. This
// gets there at once: it fits the segments apart, and moves each knot to where its two lines cross.
// A knot that would leave its gap is pinned at the edge, and the rest are fitted again.
fn move_to_crossings(model: Model, start: [Knot]) -> Chain {
  proved require model.allows(start)
  claim model.allows(result.knots) and result.knots.size == start.size

  var knots = List.filled_by(start.size, i => {
    if model.holds_knot(i) { start[i] } else { loose_within_gap(model, start[i].split, start[i].x) }
  })

  for _ in 0..start.size {
    invariant are_in_same_gaps(model, knots, start)

    lines = model.lines(knots)
    loose_count = knots.count(knot => knot.is_loose)
    for i in 0..knots.size {
      knot = knots[i]
      if knot.is_loose {
        knots[i] = loose_within_gap(model, knot.split, lines[i].crossing(lines[i + 1], knot.x))
      }
    }

    if knots.count(knot => knot.is_loose) == loose_count { break }
  }

  model.chain(knots.map(knot => Knot { ..knot, is_loose: false }))
}

spec fn are_in_same_gaps(model: Model, knots: [Knot], others: [Knot]) -> Bool {
  knots.size == others.size and every i, knot in knots {
    knot.split == others[i].split and knot.is_in_gap(model.inputs.xs)
  }
}

fn loose_within_gap(model: Model, split: Int, x: F64) -> Knot {
  proved require 1 <= split < model.inputs.xs.size

  xs = model.inputs.xs
  Knot { ..model.knot_near(split, x), is_loose: xs[split - 1] < x < xs[split] }
}

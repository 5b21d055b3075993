// Finds the edges of the knots' ranges. The error has many local minima, so a knot may seem to be
// at its edge only because of where the others are. Each edge is therefore sought like this:
//
// 1. `farthest` picks the rival that already has the knot farthest out.
// 2. `walk` takes the knot outward a gap or a few at a time, and bisects the step to where it
//    becomes implausible.
// 3. `walk_with_restarts` refits just past that edge, and walks on if that's plausible after all.
// 4. `knot_edge` does all that a second time, if the search for an earlier edge pushed this knot
//    about as far. The farther of the two edges wins.

part of profile

import ../../bends { Range }

// A knot's walk seldom starts again from just past its edge. This stops one that keeps creeping.
const max_restarts = 50

// Whether x is between a knot of the best chain and one end of the data.
pub spec fn Profile.is_toward(self, side: Side, index: Int, x: F64) -> Bool {
  xs = @model.inputs.xs
  knot = @best.knots.get(index) else return false
  if side is :low { xs[0] <= x <= knot.x } else { knot.x <= x <= xs[xs.size - 1] }
}

// The lowest and highest plausible x for each knot. A knot that's taken to its edge pushes others
// ahead of it, so those come later, and may start from where it left them.
pub fn Profile.knot_ranges(self) -> List<Range> {
  claim result.size == @best.knots.size
  claim every i, range in result {
    @is_toward(:low, i, range.low) and @is_toward(:high, i, range.high)
  }

  claim every i in 1..result.size { result[i - 1].precedes(result[i]) }

  var reached = List<Chain>()
  var ranges = @best.knots.map(knot => Range { low: knot.x, high: knot.x })

  // Two knots that share a gap may be left in either order, so the edge so far counts too.
  var low = F64.infinity(), high = -F64.infinity()
  for index in 0..ranges.size {
    invariant high == if index == 0 { -F64.infinity() } else { ranges[index - 1].high }
    invariant every i in 0..index { @is_toward(:high, i, ranges[i].high) }
    invariant every i in 1..index { ranges[i - 1].high <= ranges[i].high }

    high = max(high, @knot_edge(edit reached, index, :high))
    ranges[index].high = high
  }

  for index in reverse 0..ranges.size {
    invariant low == if index == ranges.size { F64.infinity() } else { ranges[index].low }
    invariant every i in index..ranges.size { @is_toward(:low, i, ranges[i].low) }
    invariant every i in index + 1..ranges.size { ranges[i - 1].low <= ranges[i].low }

    low = min(low, @knot_edge(edit reached, index, :low))
    ranges[index].low = low
  }

  ranges
}

// The lowest or highest plausible x for a knot. `reached` has the chains at the edges so far. They
// only get a second search, since starting from them could miss what the rivals lead to.
fn Profile.knot_edge(self, edit reached: List<Chain>, index: Int, side: Side) -> F64 {
  proved require 0 <= index < @best.knots.size
  proved require every rival in reached { is_rival(@model, rival, @best) }
  claim every rival in reached { is_rival(@model, rival, @best) }
  claim @is_toward(side, index, result)

  var first = @farthest(@knot_rivals, index, side)
  edge = @walk_with_restarts(edit first, index, side)

  // A chain that has moved the knot may lead past the edge by another way, even from a gap short.
  last_split = first.knots[index].split
  ahead = reached.filter(chain => {
    split = chain.knots[index].split
    side.sign * (split - @best.knots[index].split) > 1 and side.sign * (split - last_split) >= -1
  })

  reached.push(first)
  if ahead.is_empty() { return edge }

  var second = @farthest(ahead, index, side)
  second_edge = @walk_with_restarts(edit second, index, side)
  reached.push(second)
  if side.is_beyond(second_edge, edge) { second_edge } else { edge }
}

// The rival that has a knot farthest to one side, with that knot moved on to its farthest plausible
// gap.
fn Profile.farthest(self, rivals: [Chain], index: Int, side: Side) -> Chain {
  proved require 0 <= index < @best.knots.size
  proved require every rival in rivals { is_rival(@model, rival, @best) }
  claim is_rival(@model, result, @best) and @is_toward(side, index, result.knots[index].x)

  var knots = @best.knots
  for rival in rivals {
    invariant knots.size == @best.knots.size and @model.allows(knots)
    invariant @is_toward(side, index, knots[index].x)

    if side.is_beyond(rival.knots[index].x, knots[index].x) { knots = rival.knots }
  }

  var knot = knots[index]
  for place in @places_alone(@model, knots, index) {
    invariant @model.allows(knots.with_item_at(index, knot)) and @is_toward(side, index, knot.x)

    if side.is_beyond(place.x, knot.x) { knot = place }
  }

  knots[index] = knot
  @model.chain(knots)
}

// Walks a plausible chain's knot until a refit just past its edge is implausible too.
fn Profile.walk_with_restarts(self, edit inside: Chain, index: Int, side: Side) -> F64 {
  proved require @suits(:knot(index), inside) and @is_toward(side, index, inside.knots[index].x)
  claim is_rival(@model, inside, @best) and @is_toward(side, index, result)

  var edge = @walk(edit inside, index, side)

  // The place that stopped the walk was judged from an earlier chain, and the last may do better.
  for _ in 0..max_restarts {
    past = edge + 2.0 * edge_tolerance * (edge - @best.knots[index].x)
    if not is_between(past, edge, @end_input(side)) { break }
    refitted = @refitted_at(:knot(index), inside, past)
    if not @is_plausible(refitted) { break }
    inside = @farthest([refitted], index, side)
    edge = @walk(edit inside, index, side)
  }

  edge
}

// Walks a plausible chain's knot to its edge. There may be implausible places on the way there.
fn Profile.walk(self, edit inside: Chain, index: Int, side: Side) -> F64 {
  proved require @suits(:knot(index), inside) and @is_toward(side, index, inside.knots[index].x)
  claim is_rival(@model, inside, @best) and @is_toward(side, index, result)

  var near = inside.knots[index], outside: Knot? = none
  for split in probes(side, near.split, @end_gap(side)) {
    invariant is_rival(@model, inside, @best) and @is_toward(side, index, near.x)
    invariant if outside is some(far) { @is_toward(side, index, far.x) }

    if outside is not none and side.sign * (split - @horizon(index, side)) > 0 { break }
    probe = @deciding_place(index, side, split)
    chain = @with_knot_held(inside, index, probe)
    if @is_plausible(chain) {
      inside = chain
      near = probe
      outside = none
    } else if outside is none {
      outside = probe
    }
  }

  far = outside else return @end_input(side)
  @bisect(:knot(index), @best.knots[index].x, edit inside, near.x, far.x)
}

// The place in a gap that has to be plausible for a knot's range to reach the gap's outer side.
// That's the outer side itself, except in the end gap. A segment that may slope can pass through
// the end input from anywhere else in that gap, so all of it is as plausible as its inner side.
fn Profile.deciding_place(self, index: Int, side: Side, split: Int) -> Knot {
  proved require 0 <= index < @best.knots.size and 1 <= split < @model.inputs.xs.size

  (inner, outer, segment_beyond) = match side {
    :low => (split, split - 1, index)
    :high => (split - 1, split, index + 1)
  }

  may_slope = @model.fixed_slope(segment_beyond, @best.knots.size) is none
  Knot {
    split,
    x: @model.inputs.xs[if may_slope and split == @end_gap(side) { inner } else { outer }],
  }
}

fn Profile.end_input(self, side: Side) -> F64 {
  @model.inputs.xs[if side is :low { 0 } else { @model.inputs.count() - 1 }]
}

// Finds plausible ranges by profile likelihood. A value is plausible if, with it held and all else
// refitted, the error rises by less than an F test with one degree of freedom would notice. Unlike
// a standard error, that allows for an error that has kinks and isn't symmetric.
//
// The caller's minimum of inputs binds only the best chain. The truth needn't keep to it, so the
// refits here don't either.

import ../bends { Range }
import ./line { Line }
import ./model { Chain, Knot, Model }
import ./refine { hop_gaps, polish }
import ./scan { Stretch }
import ./student

// An edge is found to within this share of its distance from the estimate.
const edge_tolerance = 1e-7

// More than the times that a float can be doubled or halved, so it never cuts a search short.
const max_doublings = 2100

// The fewest inputs in a segment of the fits that a knot's range spans.
const min_inputs_for_knots = 0

// The same for a slope's range. A segment with fewer could have any slope at all.
const min_inputs_for_slopes = 2

// How many of the rivals that tilt a segment most are followed to a slope's edge.
const rivals_followed = 12

// How many knots on each side count as near one. Searching harder only among those keeps a fit with
// many knots quick.
const near_knots = 2

// A knot's walk seldom starts again from just past its edge. This stops one that keeps creeping.
const max_restarts = 50

// How many gaps in a row are probed before any is passed over.
const close_probes = 8

pub table Side | sign: Int {
  low          | -1
  high         | 1
}

fn Side.is_beyond(self, value: F64, other: F64) -> Bool {
  if self is :low { value < other } else { value > other }
}

// What a range is for: the x of a knot, or the slope of a segment.
type Target = knot(Int) | slope(Int)

pub type Profile {
  // Its minimum of inputs is the one for knots.
  pub readonly model: Model,
  pub readonly best: Chain,
  error_limit: F64,
  // Plausible chains, from which the edges of the knots' ranges and the slopes' are sought. The
  // error has many local minima, so small steps from the best chain wouldn't come to them all.
  knot_rivals: List<Chain>,
  slope_rivals: List<Chain>,
}
  claim @model.min_inputs == min_inputs_for_knots and is_rival(for_slopes(@model), @best, @best)
  claim every rival in @knot_rivals { is_rival(@model, rival, @best) }
  claim every rival in @slope_rivals { is_rival(for_slopes(@model), rival, @best) }

spec fn is_rival(model: Model, chain: Chain, best: Chain) -> Bool {
  chain.knots.size == best.knots.size and model.allows(chain.knots)
}

// Whether a refit for the target may start from the chain.
spec fn Profile.suits(self, target: Target, chain: Chain) -> Bool {
  match target {
    :knot(index) => 0 <= index < @best.knots.size and is_rival(@model, chain, @best)
    :slope(segment) =>
      0 <= segment <= @best.knots.size and is_rival(for_slopes(@model), chain, @best)
  }
}

// Whether x is between a knot of the best chain and one end of the data.
pub spec fn Profile.is_toward(self, side: Side, index: Int, x: F64) -> Bool {
  xs = @model.inputs.xs
  knot = @best.knots.get(index) else return false
  if side is :low { xs[0] <= x <= knot.x } else { knot.x <= x <= xs[xs.size - 1] }
}

fn for_slopes(model: Model) -> Model { Model { ..model, min_inputs: min_inputs_for_slopes } }

pub fn Profile.new(model: Model, take best: Chain, confidence: F64) -> Profile {
  proved require 0.0 < confidence < 1.0 and model.degrees_of_freedom(best.knots.size) >= 1
  proved require model.min_inputs >= min_inputs_for_slopes and model.allows(best.knots)
  claim identical(result.best, old best)
    and identical(result.model, Model { ..model, min_inputs: 0 })

  t = student.critical_value(confidence, model.degrees_of_freedom(best.knots.size))
  var profile = Profile {
    model: Model { ..model, min_inputs: min_inputs_for_knots },
    best,
    error_limit: best.error + t * t * model.variance(best),
    knot_rivals: [best],
    slope_rivals: [best],
  }

  for index in 0..best.knots.size {
    for side in Side.all { profile.gather_rivals(index, side) }
  }

  profile
}

fn Profile.is_plausible(self, chain: Chain) -> Bool { chain.error <= @error_limit }

// The farthest split at which a knot is tried once it has become implausible. That's past the knots
// that are near it.
fn Profile.horizon(self, index: Int, side: Side) -> Int {
  proved require 0 <= index < @best.knots.size

  @best.knots.get(index + side.sign * (near_knots + 1))?.split else @end_gap(side)
}

// Walks a knot to one side, and keeps the plausible chains on the way.
fn Profile.gather_rivals(edit self, index: Int, side: Side) {
  proved require 0 <= index < @best.knots.size
  claim identical(@best, old @best) and identical(@model, old @model)

  var splits = probes(side, @best.knots[index].split, @horizon(index, side))

  // It may do as well by taking over its neighbor's bend, however badly it does on the way there.
  if @best.knots.get(index + side.sign) is some(neighbor) { _ = splits.push_unique(neighbor.split) }

  var inside = @best
  for split in splits {
    rival = with_knot_in_gap(@model, inside, index, split)
    if not @is_plausible(rival) { continue }
    inside = rival
    @knot_rivals.push(rival)

    is_roomy = split >= (index + 1) * min_inputs_for_slopes
      and @model.inputs.count() - split >= (@best.knots.size - index) * min_inputs_for_slopes
    if not is_roomy { continue }
    spaced = with_knot_in_gap(for_slopes(@model), @best, index, split)
    if @is_plausible(spaced) { @slope_rivals.push(spaced) }
  }
}

// The lowest and highest plausible x for each knot. A knot that's taken to its edge pushes others
// ahead of it, so those come later, and may start from where it left them.
pub fn Profile.knot_ranges(self) -> List<Range> {
  claim result.size == @best.knots.size
  claim every i, range in result {
    @is_toward(:low, i, range.low) and @is_toward(:high, i, range.high)
  }

  claim every i in 1..result.size { result[i - 1].precedes(result[i]) }

  var reached = List<Chain>()
  var ranges = @best.knots.map(knot => Range { low: knot.x, high: knot.x })

  // Two knots that share a gap may be left in either order, so the edge so far counts too.
  var low = F64.infinity(), high = -F64.infinity()
  for index in 0..ranges.size {
    invariant high == if index == 0 { -F64.infinity() } else { ranges[index - 1].high }
    invariant every i in 0..index { @is_toward(:high, i, ranges[i].high) }
    invariant every i in 1..index { ranges[i - 1].high <= ranges[i].high }

    high = max(high, @knot_edge(edit reached, index, :high))
    ranges[index].high = high
  }

  for index in reverse 0..ranges.size {
    invariant low == if index == ranges.size { F64.infinity() } else { ranges[index].low }
    invariant every i in index..ranges.size { @is_toward(:low, i, ranges[i].low) }
    invariant every i in index + 1..ranges.size { ranges[i - 1].low <= ranges[i].low }

    low = min(low, @knot_edge(edit reached, index, :low))
    ranges[index].low = low
  }

  ranges
}

// The lowest or highest plausible x for a knot. `reached` has the chains at the edges so far. They
// only get a second search, since starting from them could miss what the rivals lead to.
fn Profile.knot_edge(self, edit reached: List<Chain>, index: Int, side: Side) -> F64 {
  proved require 0 <= index < @best.knots.size
  proved require every rival in reached { is_rival(@model, rival, @best) }
  claim every rival in reached { is_rival(@model, rival, @best) }
  claim @is_toward(side, index, result)

  earlier_count = reached.size
  edge = @edge_from(@knot_rivals, edit reached, index, side)

  // A chain that has moved the knot may lead past the edge by another way, even from a gap short.
  last_split = reached[reached.size - 1].knots[index].split
  ahead = reached[..earlier_count].filter(chain => {
    split = chain.knots[index].split
    side.sign * (split - @best.knots[index].split) > 1 and side.sign * (split - last_split) >= -1
  })

  if ahead.is_empty() { return edge }
  second = @edge_from(ahead, edit reached, index, side)
  if side.is_beyond(second, edge) { second } else { edge }
}

// Takes a knot as far as is plausible, from the farthest of some rivals.
fn Profile.edge_from(
  self,
  rivals: [Chain],
  edit reached: List<Chain>,
  index: Int,
  side: Side,
) -> F64 {
  proved require 0 <= index < @best.knots.size
  proved require every rival in rivals { is_rival(@model, rival, @best) }
  proved require every rival in reached { is_rival(@model, rival, @best) }
  claim reached.size > (old reached).size
    and every rival in reached { is_rival(@model, rival, @best) }
  claim @is_toward(side, index, result)

  var inside = @farthest(rivals, index, side)
  var edge = @walk(edit inside, index, side)

  // The place that stopped the walk was judged from an earlier chain, and the last may do better.
  for _ in 0..max_restarts {
    past = edge + 2.0 * edge_tolerance * (edge - @best.knots[index].x)
    if not is_between(past, edge, @end_input(side)) { break }
    refitted = @refitted_at(:knot(index), inside, past)
    if not @is_plausible(refitted) { break }
    inside = @farthest([refitted], index, side)
    edge = @walk(edit inside, index, side)
  }

  reached.push(inside)
  edge
}

// Walks a plausible chain's knot to its edge. There may be implausible places on the way there.
fn Profile.walk(self, edit inside: Chain, index: Int, side: Side) -> F64 {
  proved require @suits(:knot(index), inside) and @is_toward(side, index, inside.knots[index].x)
  claim is_rival(@model, inside, @best) and @is_toward(side, index, result)

  var near = inside.knots[index], outside: Knot? = none
  for split in probes(side, near.split, @end_gap(side)) {
    invariant is_rival(@model, inside, @best) and @is_toward(side, index, near.x)
    invariant if outside is some(far) { @is_toward(side, index, far.x) }

    if outside is not none and side.sign * (split - @horizon(index, side)) > 0 { break }
    probe = @deciding_place(index, side, split)
    chain = @with_knot_held(inside, index, probe)
    if @is_plausible(chain) {
      inside = chain
      near = probe
      outside = none
    } else if outside is none {
      outside = probe
    }
  }

  far = outside else return @end_input(side)
  @bisect(:knot(index), @best.knots[index].x, edit inside, near.x, far.x)
}

// The lowest or highest plausible slope for a segment, given its slope in the best chain.
pub fn Profile.slope_edge(self, segment: Int, estimate: F64, side: Side) -> F64 {
  proved require 0 <= segment <= @best.knots.size
  claim not side.is_beyond(estimate, result)
  claim if @model.fixed_slope(segment, @best.knots.size) is not none { identical(result, estimate) }

  if @model.fixed_slope(segment, @best.knots.size) is not none { return estimate }

  var edge = estimate
  for rival in @most_tilted(segment, side) {
    invariant not side.is_beyond(estimate, edge)

    if @tilt(rival.knots, segment, side) is some(slope) and side.is_beyond(slope, edge) {
      edge = slope
    }

    // Few rivals get past the edge so far, and a tiny first step shows that with a single refit.
    var chain = copy rival, step = edge_tolerance / 2.0 * (edge - estimate)
    for _ in 0..max_doublings {
      invariant @suits(:slope(segment), chain)
      invariant not side.is_beyond(estimate, edge) and not side.is_beyond(0.0, step)

      if step == 0.0 { break }
      refitted = @refitted_at(:slope(segment), chain, edge + step)
      if not @is_plausible(refitted) { break }
      chain = refitted
      edge += step
      step = edge - estimate
    }

    edge = @bisect(:slope(segment), estimate, edit chain, edge, edge + step)
  }

  for index in max(0, segment - 1)..min(segment + 1, @best.knots.size) {
    invariant not side.is_beyond(estimate, edge)

    edge = @widened_by_knot(edge, index, segment, side)
  }

  edge
}

// Moves a slope's edge out to the farthest slope that's plausible with one end of the segment
// anywhere at all, and the other knots still. So with a lone knot, the edge is exact.
fn Profile.widened_by_knot(self, edge: F64, index: Int, segment: Int, side: Side) -> F64 {
  proved require 0 <= index < @best.knots.size and index <= segment <= index + 1
  claim identical(result, edge) or side.is_beyond(result, edge)

  xs = @model.inputs.xs
  var farthest = edge, knots = @best.knots
  for place in @places_alone(for_slopes(@model), @best.knots, index) {
    // No join in this gap lets the segment tilt more than having none does.
    knots[index] = Knot { ..place, is_loose: true }
    bound = @tilt(knots, segment, side) else continue
    if not side.is_beyond(bound, farthest) { continue }

    // For any one slope, the best join is where the lines cross or at an end of the gap. That
    // needn't be near the best join for other slopes.
    lines = @model.lines(knots)
    neighbor = lines[if segment == index { index + 1 } else { index }]
    crossing = Line { ..lines[segment], slope: bound }.crossing(neighbor, place.x)
    for x in [xs[place.split - 1], crossing, xs[place.split]] {
      knots[index] = @model.knot_near(place.split, x)
      if @tilt(knots, segment, side) is some(slope) and side.is_beyond(slope, farthest) {
        farthest = slope
      }
    }
  }

  farthest
}

// Narrows the step from a plausible value to one that isn't, and returns its plausible end.
fn Profile.bisect(
  self,
  target: Target,
  estimate: F64,
  edit chain: Chain,
  plausible: F64,
  implausible: F64,
) -> F64 {
  proved require @suits(target, chain)
  claim @suits(target, chain)
  claim identical(result, plausible) or is_between(result, plausible, implausible)

  var inside = plausible, outside = implausible
  for _ in 0..max_doublings {
    invariant identical(inside, plausible) or is_between(inside, plausible, implausible)
    invariant identical(outside, implausible) or is_between(outside, plausible, implausible)

    if not ((outside - inside).abs() > edge_tolerance * (outside - estimate).abs()) { break }
    middle = (inside + outside) / 2.0
    if not is_between(middle, inside, outside) { break }
    refitted = @refitted_at(target, chain, middle)
    if @is_plausible(refitted) {
      inside = middle
      chain = refitted
    } else {
      outside = middle
    }
  }

  inside
}

fn is_between(value: F64, one: F64, other: F64) -> Bool {
  one < value < other or other < value < one
}

fn Profile.end_input(self, side: Side) -> F64 {
  @model.inputs.xs[if side is :low { 0 } else { @model.inputs.count() - 1 }]
}

fn Profile.end_gap(self, side: Side) -> Int {
  if side is :low { 1 } else { @model.inputs.count() - 1 }
}

// The place in a gap that has to be plausible for a knot's range to reach the gap's outer side.
// That's the outer side itself, except in the end gap. A segment that may slope can pass through
// the end input from anywhere else in that gap, so all of it is as plausible as its inner side.
fn Profile.deciding_place(self, index: Int, side: Side, split: Int) -> Knot {
  proved require 0 <= index < @best.knots.size and 1 <= split < @model.inputs.xs.size

  (inner, outer, segment_beyond) = match side {
    :low => (split, split - 1, index)
    :high => (split - 1, split, index + 1)
  }

  may_slope = @model.fixed_slope(segment_beyond, @best.knots.size) is none
  Knot {
    split,
    x: @model.inputs.xs[if may_slope and split == @end_gap(side) { inner } else { outer }],
  }
}

// The best place in each gap where a knot is plausible without moving any other, from left to
// right.
fn Profile.places_alone(self, model: Model, knots: [Knot], index: Int) -> List<Knot> {
  proved require model.allows(knots) and 0 <= index < knots.size
  claim every place in result { model.allows(knots.with_item_at(index, place)) }

  left_anchor = model.left_anchors(knots)[index]
  right_anchor = model.right_anchors(knots)[index + 1]
  stretch = Stretch.around(model, knots, index, left_anchor, right_anchor)
  (first, last) = model.splits_within(stretch.from, stretch.to)
  placements = stretch.placements(model.inputs, first, last)
  placements.filter(place => place.error <= @error_limit).map(place => place.knot)
}

// The rival that has a knot farthest to one side, with that knot moved on to its farthest plausible
// gap.
fn Profile.farthest(self, rivals: [Chain], index: Int, side: Side) -> Chain {
  proved require 0 <= index < @best.knots.size
  proved require every rival in rivals { is_rival(@model, rival, @best) }
  claim is_rival(@model, result, @best) and @is_toward(side, index, result.knots[index].x)

  var knots = @best.knots
  for rival in rivals {
    invariant knots.size == @best.knots.size and @model.allows(knots)
    invariant @is_toward(side, index, knots[index].x)

    if side.is_beyond(rival.knots[index].x, knots[index].x) { knots = rival.knots }
  }

  var knot = knots[index]
  for place in @places_alone(@model, knots, index) {
    invariant @model.allows(knots.with_item_at(index, knot)) and @is_toward(side, index, knot.x)

    if side.is_beyond(place.x, knot.x) { knot = place }
  }

  knots[index] = knot
  @model.chain(knots)
}

// The lowest or highest slope that's plausible for a segment without moving any knot.
fn Profile.tilt(self, knots: [Knot], segment: Int, side: Side) -> F64? {
  proved require 0 <= segment <= knots.size and @model.allows(knots)

  line = @model.lines(knots)[segment]
  slope = line.slope + F64(side.sign) * (@error_limit - line.error).sqrt() / line.spread.sqrt()
  if slope.is_finite() { slope } else { none }
}

// The few plausible chains that let a segment tilt most, in that order.
fn Profile.most_tilted(self, segment: Int, side: Side) -> List<Chain> {
  proved require 0 <= segment <= @best.knots.size
  claim every rival in result { is_rival(for_slopes(@model), rival, @best) }

  var ranked = (@slope_rivals + [@tilted_alone(segment, side)]).map(rival => {
    slope = @tilt(rival.knots, segment, side) else return (F64.infinity(), rival)
    (if side is :low { slope } else { -slope }, rival)
  })

  ranked.sort_by(((rank, _)) => rank)
  var rivals = ranked.map(((_, rival)) => rival)
  rivals.dedup_by(rival => rival.knots.map(knot => knot.split))
  rivals.truncate(rivals_followed)
  rivals
}

// The best chain, with one end of a segment moved to the plausible gap that lets it tilt most. This
// tries the gaps that the probes pass over.
fn Profile.tilted_alone(self, segment: Int, side: Side) -> Chain {
  proved require 0 <= segment <= @best.knots.size
  claim is_rival(for_slopes(@model), result, @best)

  var found = @best.knots, slope = @model.lines(@best.knots)[segment].slope
  for index in max(0, segment - 1)..min(segment + 1, @best.knots.size) {
    var knots = @best.knots
    for place in @places_alone(for_slopes(@model), @best.knots, index) {
      knots[index] = place
      if @tilt(knots, segment, side) is some(tilted) and side.is_beyond(tilted, slope) {
        found = knots
        slope = tilted
      }
    }
  }

  @model.chain(found)
}

fn Profile.with_knot_held(self, chain: Chain, index: Int, place: Knot) -> Chain {
  proved require @suits(:knot(index), chain) and place.is_in_gap(@model.inputs.xs)
  claim is_rival(@model, result, @best)

  knots = with_knot_at(@model, chain.knots, index, place)
  @refit(Model { ..@model, hold: :knot(index) }, knots, index)
}

fn Profile.refitted_at(self, target: Target, chain: Chain, value: F64) -> Chain {
  proved require @suits(target, chain)
  claim @suits(target, result)

  match target {
    :knot(index) => {
      xs = @model.inputs.xs
      split = 1 + xs[1..xs.size - 1].partition_point(x => x < value)
      @with_knot_held(chain, index, @model.knot_near(split, value))
    }
    :slope(segment) => {
      @refit(Model { ..for_slopes(@model), hold: :slope(segment, value) }, chain.knots, segment)
    }
  }
}

// Refits what isn't held. Before it settles for an implausible chain, it tries harder with the
// knots that are near the given one.
fn Profile.refit(self, held: Model, take knots: List<Knot>, index: Int) -> Chain {
  proved require held.allows(knots) and 0 <= index <= knots.size
  claim held.allows(result.knots) and result.knots.size == (old knots).size

  chain = polish(held, held.chain(knots))
  if @is_plausible(chain) { return chain }
  hop_gaps(held, chain, max(0, index - near_knots), min(index + near_knots + 1, chain.knots.size))
}

// Splits from start to end, or none if start is beyond it. They're at every gap at first, and then
// ever sparser.
fn probes(side: Side, start: Size, end: Size) -> List<Int> {
  claim every split in result {
    if side is :low { end <= split <= start } else { start <= split <= end }
  }

  room = side.sign * (end - start)
  var splits = List<Int>(), distance = 0
  while distance < room {
    splits.push(start + side.sign * distance)
    distance += if distance < close_probes { 1 } else { distance / 2 }
  }

  if room >= 0 { splits.push(end) }
  splits
}

// Whether one of `count` knots can be in a gap, with room for the others on each side of it.
spec fn has_room(model: Model, count: Int, index: Int, split: Int) -> Bool {
  0 <= index < count
    and 1 <= split < model.inputs.xs.size
    and (index + 1) * model.min_inputs <= split
    and (count - index) * model.min_inputs <= model.inputs.xs.size - split
}

// Refits a chain with a knot anywhere in one gap. The others settle first, or the knot would go to
// the side of the gap that suits where they were.
fn with_knot_in_gap(model: Model, chain: Chain, index: Int, split: Int) -> Chain {
  proved require model.allows(chain.knots) and has_room(model, chain.knots.size, index, split)
  claim is_rival(model, result, chain)

  moved = model.chain(with_knot_at(model, chain.knots, index, model.middle_of_gap(split)))
  settled = polish(Model { ..model, hold: :knot(index) }, moved)
  polish(Model { ..model, hold: :gap(index) }, settled)
}

// Puts a knot in a place, and pushes aside any that are in its way. They go to the far side of
// their gaps, which keeps them in order if they share one with it.
fn with_knot_at(model: Model, take knots: List<Knot>, index: Int, place: Knot) -> List<Knot> {
  proved require model.allows(knots) and has_room(model, knots.size, index, place.split)
  proved require place.is_in_gap(model.inputs.xs)
  claim model.allows(result) and result.size == (old knots).size

  xs = model.inputs.xs
  spec before = knots
  knots[index] = place
  for i in reverse 0..index {
    invariant knots.size == before.size and knots[index].split == place.split
    invariant every k in 0..knots.size {
      if k < i or k > index { identical(knots[k], before[k]) }
    }

    invariant knots[i].split >= (i + 1) * model.min_inputs or knots[i].split == before[i].split
    invariant every k in i..=index { model.allows_place(knots[k]) }
    invariant every k in i + 1..=index { knots[k].split - knots[k - 1].split >= model.min_inputs }

    split = knots[i + 1].split - model.min_inputs
    if knots[i].split >= split { knots[i] = Knot { split, x: xs[split - 1] } }
  }

  for i in index + 1..knots.size {
    invariant knots.size == before.size
    invariant every k in i..knots.size { identical(knots[k], before[k]) }
    invariant xs.size - knots[i - 1].split >= (knots.size - i + 1) * model.min_inputs
      or knots[i - 1].split == before[i - 1].split
    invariant every k in 0..i { model.allows_place(knots[k]) }
    invariant every k in 1..i { knots[k].split - knots[k - 1].split >= model.min_inputs }

    split = knots[i - 1].split + model.min_inputs
    if knots[i].split <= split { knots[i] = Knot { split, x: xs[split] } }
  }

  knots
}

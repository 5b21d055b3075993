// Finds plausible ranges by profile likelihood. A value is plausible if, with it held and all else
// refitted, the error rises by less than an F test with one degree of freedom would notice. Unlike
// a standard error, that allows for an error that has kinks and isn't symmetric.
//
// The caller's minimum of inputs binds only the best chain. The truth needn't keep to it, so the
// refits here don't either.
//
// `Profile.new` gathers rivals, which are plausible chains with a knot moved away from the best.
// profile/bends.stet goes on from those to the edges of the bends' ranges, and profile/slopes.stet
// to the slopes'. This file has what both use to refit a chain and to close in on an edge.

part profile/bends, profile/slopes

import ./model { Chain, Knot, Model }
import ./moves { with_knot_at, with_knot_in_gap }
import ./refine { hop_gaps, polish }
import ./scan { Stretch }
import ./student

// An edge is found to within this share of its distance from the estimate.
const edge_tolerance = 1e-7

// More than the times that a float can be doubled or halved, so it never cuts a search short.
const max_doublings = 2100

// The fewest inputs in a segment of the fits that a knot's range spans.
const min_inputs_for_knots = 0

// The same for a slope's range. A segment with fewer could have any slope at all.
const min_inputs_for_slopes = 2

// How many knots on each side count as near one. Searching harder only among those keeps a fit with
// many knots quick.
const near_knots = 2

// How many gaps in a row are probed before any is passed over.
const close_probes = 8

pub table Side | sign: Int {
  low          | -1
  high         | 1
}

fn Side.is_beyond(self, value: F64, other: F64) -> Bool {
  if self is :low { value < other } else { value > other }
}

// What a range is for: the x of a knot, or the slope of a segment.
type Target = knot(Int) | slope(Int)

pub type Profile {
  // Its minimum of inputs is the one for knots.
  pub readonly model: Model,
  pub readonly best: Chain,
  error_limit: F64,
  // Plausible chains, from which the edges of the knots' ranges and the slopes' are sought. The
  // error has many local minima, so small steps from the best chain wouldn't come to them all.
  knot_rivals: List<Chain>,
  slope_rivals: List<Chain>,
}
  claim @model.min_inputs == min_inputs_for_knots and is_rival(for_slopes(@model), @best, @best)
  claim every rival in @knot_rivals { is_rival(@model, rival, @best) }
  claim every rival in @slope_rivals { is_rival(for_slopes(@model), rival, @best) }

spec fn is_rival(model: Model, chain: Chain, best: Chain) -> Bool {
  chain.knots.size == best.knots.size and model.allows(chain.knots)
}

// Whether a refit for the target may start from the chain.
spec fn Profile.suits(self, target: Target, chain: Chain) -> Bool {
  match target {
    :knot(index) => 0 <= index < @best.knots.size and is_rival(@model, chain, @best)
    :slope(segment) =>
      0 <= segment <= @best.knots.size and is_rival(for_slopes(@model), chain, @best)
  }
}

fn for_slopes(model: Model) -> Model { Model { ..model, min_inputs: min_inputs_for_slopes } }

pub fn Profile.new(model: Model, take best: Chain, confidence: F64) -> Profile {
  proved require 0.0 < confidence < 1.0 and model.degrees_of_freedom(best.knots.size) >= 1
  proved require model.min_inputs >= min_inputs_for_slopes and model.allows(best.knots)
  claim identical(result.best, old best)
    and identical(result.model, Model { ..model, min_inputs: 0 })

  t = student.critical_value(confidence, model.degrees_of_freedom(best.knots.size))
  var profile = Profile {
    model: Model { ..model, min_inputs: min_inputs_for_knots },
    best,
    error_limit: best.error + t * t * model.variance(best),
    knot_rivals: [best],
    slope_rivals: [best],
  }

  for index in 0..best.knots.size {
    for side in Side.all { profile.gather_rivals(index, side) }
  }

  profile
}

fn Profile.is_plausible(self, chain: Chain) -> Bool { chain.error <= @error_limit }

// The farthest split at which a knot is tried once it has become implausible. That's past the knots
// that are near it.
fn Profile.horizon(self, index: Int, side: Side) -> Int {
  proved require 0 <= index < @best.knots.size

  @best.knots.get(index + side.sign * (near_knots + 1))?.split else @end_gap(side)
}

fn Profile.end_gap(self, side: Side) -> Int {
  if side is :low { 1 } else { @model.inputs.count() - 1 }
}

// Splits from start to end, or none if start is beyond it. They're at every gap at first, and then
// ever sparser.
fn probes(side: Side, start: Size, end: Size) -> List<Int> {
  claim every split in result {
    if side is :low { end <= split <= start } else { start <= split <= end }
  }

  room = side.sign * (end - start)
  var splits = List<Int>(), distance = 0
  while distance < room {
    splits.push(start + side.sign * distance)
    distance += if distance < close_probes { 1 } else { distance / 2 }
  }

  if room >= 0 { splits.push(end) }
  splits
}

// Walks a knot to one side, and keeps the plausible chains on the way.
fn Profile.gather_rivals(edit self, index: Int, side: Side) {
  proved require 0 <= index < @best.knots.size
  claim identical(@best, old @best) and identical(@model, old @model)

  var splits = probes(side, @best.knots[index].split, @horizon(index, side))

  // It may do as well by taking over its neighbor's bend, however badly it does on the way there.
  if @best.knots.get(index + side.sign) is some(neighbor) { _ = splits.push_unique(neighbor.split) }

  var inside = @best
  for split in splits {
    rival = with_knot_in_gap(@model, inside, index, split)
    if not @is_plausible(rival) { continue }
    inside = rival
    @knot_rivals.push(rival)

    is_roomy = split >= (index + 1) * min_inputs_for_slopes
      and @model.inputs.count() - split >= (@best.knots.size - index) * min_inputs_for_slopes
    if not is_roomy { continue }
    spaced = with_knot_in_gap(for_slopes(@model), @best, index, split)
    if @is_plausible(spaced) { @slope_rivals.push(spaced) }
  }
}

// Narrows the step from a plausible value to one that isn't, and returns its plausible end.
fn Profile.bisect(
  self,
  target: Target,
  estimate: F64,
  edit chain: Chain,
  plausible: F64,
  implausible: F64,
) -> F64 {
  proved require @suits(target, chain)
  claim @suits(target, chain)
  claim identical(result, plausible) or is_between(result, plausible, implausible)

  var inside = plausible, outside = implausible
  for _ in 0..max_doublings {
    invariant identical(inside, plausible) or is_between(inside, plausible, implausible)
    invariant identical(outside, implausible) or is_between(outside, plausible, implausible)

    if not ((outside - inside).abs() > edge_tolerance * (outside - estimate).abs()) { break }
    middle = (inside + outside) / 2.0
    if not is_between(middle, inside, outside) { break }
    refitted = @refitted_at(target, chain, middle)
    if @is_plausible(refitted) {
      inside = middle
      chain = refitted
    } else {
      outside = middle
    }
  }

  inside
}

fn is_between(value: F64, one: F64, other: F64) -> Bool {
  one < value < other or other < value < one
}

// The best place in each gap where a knot is plausible without moving any other, from left to
// right.
fn Profile.places_alone(self, model: Model, knots: [Knot], index: Int) -> List<Knot> {
  proved require model.allows(knots) and 0 <= index < knots.size
  claim every place in result { model.allows(knots.with_item_at(index, place)) }

  left_anchor = model.left_anchors(knots)[index]
  right_anchor = model.right_anchors(knots)[index + 1]
  stretch = Stretch.around(model, knots, index, left_anchor, right_anchor)
  (first, last) = model.splits_within(stretch.from, stretch.to)
  placements = stretch.placements(model.inputs, first, last)
  placements.filter(place => place.error <= @error_limit).map(place => place.knot)
}

fn Profile.with_knot_held(self, chain: Chain, index: Int, place: Knot) -> Chain {
  proved require @suits(:knot(index), chain) and place.is_in_gap(@model.inputs.xs)
  claim is_rival(@model, result, @best)

  knots = with_knot_at(@model, chain.knots, index, place)
  @refit(Model { ..@model, hold: :knot(index) }, knots, index)
}

fn Profile.refitted_at(self, target: Target, chain: Chain, value: F64) -> Chain {
  proved require @suits(target, chain)
  claim @suits(target, result)

  match target {
    :knot(index) => {
      xs = @model.inputs.xs
      split = 1 + xs[1..xs.size - 1].partition_point(x => x < value)
      @with_knot_held(chain, index, @model.knot_near(split, value))
    }
    :slope(segment) => {
      @refit(Model { ..for_slopes(@model), hold: :slope(segment, value) }, chain.knots, segment)
    }
  }
}

// Refits what isn't held. Before it settles for an implausible chain, it tries harder with the
// knots that are near the given one.
fn Profile.refit(self, held: Model, take knots: List<Knot>, index: Int) -> Chain {
  proved require held.allows(knots) and 0 <= index <= knots.size
  claim held.allows(result.knots) and result.knots.size == (old knots).size

  chain = polish(held, held.chain(knots))
  if @is_plausible(chain) { return chain }
  hop_gaps(held, chain, max(0, index - near_knots), min(index + near_knots + 1, chain.knots.size))
}

// Finds plausible ranges by profile likelihood. A value is plausible if, with it held and all else
// refitted, the error rises by less than an F test with one degree of freedom would notice. Unlike
// a standard error, that allows for an error that has kinks and isn't symmetric.

import ./model { Chain, Knot, Model }
import ./refine { polish }
import ./scan { Stretch }
import ./student

// An edge is found to within this share of its distance from the estimate.
const edge_tolerance = 1e-7

pub table Side | sign: Int {
  low          | -1
  high         | 1
}

fn Side.is_beyond(self, value: F64, other: F64) -> Bool {
  if self is :low { value < other } else { value > other }
}

pub type Profile { pub readonly model: Model, pub readonly best: Chain, error_limit: F64 }

pub fn Profile.new(model: Model, take best: Chain, confidence: F64) -> Profile {
  t = student.critical_value(confidence, model.degrees_of_freedom(best.knots.size))
  error_limit = best.error + t * t * model.variance(best)
  Profile { model, best, error_limit }
}

// The lowest or highest plausible x for a knot. There may be implausible ones on the way there.
pub fn Profile.knot_edge(self, index: Int, side: Side) -> F64 {
  xs = @model.inputs.xs
  var inside = @farthest_alone(index, side), outside: Knot? = none
  for probe in @probes(index, side, inside.knots[index].split) {
    chain = @with_knot_held(inside, index, probe)
    if chain.error <= @error_limit {
      inside = chain
      outside = none
    } else if outside is none {
      outside = probe
    }
  }

  near = inside.knots[index]
  far = outside else return @edge_past_wall(index, side, near.x)
  (first, last) = (min(near.split, far.split), max(near.split, far.split))
  @bisect(@best.knots[index].x, inside, near.x, far.x, (chain, x) => {
    split = first + xs[first..last].partition_point(input => input < x)
    @with_knot_held(chain, index, Knot { split, x })
  })
}

// The lowest or highest plausible slope for a segment.
pub fn Profile.slope_edge(self, segment: Int, side: Side) -> F64 {
  estimate = @model.lines(@best.knots)[segment].slope
  if @model.fixed_slope(segment, @best.knots.size) is not none { return estimate }

  var chain = @most_tilted(segment, side)
  line = @model.lines(chain.knots)[segment]

  // One step would just reach the edge, if the knots were known exactly.
  var inside = line.slope
  var step = F64(side.sign) * (@error_limit - @best.error).sqrt() / line.spread.sqrt()
  while step != 0.0 {
    refitted = @with_slope_held(chain, segment, inside + step)
    if not (refitted.error <= @error_limit) { break }
    chain = refitted
    inside += step
    step *= 2.0
  }

  @bisect(estimate, chain, inside, inside + step, (start, slope) => {
    @with_slope_held(start, segment, slope)
  })
}

// Narrows the step from a plausible value to one that isn't, and returns its plausible end.
fn Profile.bisect(
  self,
  estimate: F64,
  take chain: Chain,
  plausible: F64,
  implausible: F64,
  refit: fn(Chain, F64) -> Chain,
) -> F64 {
  var inside = plausible, outside = implausible
  while (outside - inside).abs() > edge_tolerance * (outside - estimate).abs() {
    middle = (inside + outside) / 2.0
    if middle == inside or middle == outside { break }
    refitted = refit(chain, middle)
    if refitted.error <= @error_limit {
      inside = middle
      chain = refitted
    } else {
      outside = middle
    }
  }

  inside
}

fn Profile.is_outermost(self, index: Int, side: Side) -> Bool {
  index == if side is :low { 0 } else { @best.knots.size - 1 }
}

// The farthest split at which a knot is tried. The outermost knot is let off the minimum of inputs,
// or its range could never reach the end of the data. It only leaves enough to fix a line.
fn Profile.wall(self, index: Int, side: Side) -> Int {
  (segments_beyond, is_flat) = match side {
    :low => (index + 1, @model.flat_first)
    :high => (@best.knots.size - index, @model.flat_last)
  }

  needed = if segments_beyond > 1 {
    segments_beyond * @model.min_inputs
  } else if is_flat {
    1
  } else {
    2
  }

  if side is :low { needed } else { @model.inputs.count() - needed }
}

// The edge for a knot that's still plausible at its wall. A sloped outer segment can pass through
// the end input from anywhere in the last gap, so all of that gap is as plausible as the wall is.
fn Profile.edge_past_wall(self, index: Int, side: Side, wall_x: F64) -> F64 {
  xs = @model.inputs.xs
  if not @is_outermost(index, side) { return wall_x }
  if side is :low { xs[0] } else { xs[xs.size - 1] }
}

// The best place in each gap where a knot is plausible without moving any other, from left to
// right.
fn Profile.places_alone(self, index: Int) -> List<Knot> {
  knots = @best.knots
  left_anchor = @model.left_anchors(knots)[index]
  right_anchor = @model.right_anchors(knots)[index + 1]
  stretch = Stretch.around(@model, knots, index, left_anchor, right_anchor)
  var first = stretch.from + @model.min_inputs, last = stretch.to - @model.min_inputs
  if @is_outermost(index, :low) { first = @wall(index, :low) }
  if @is_outermost(index, :high) { last = @wall(index, :high) }
  placements = stretch.placements(@model.inputs, first, last)
  placements.filter(place => place.error <= @error_limit).map(place => place.knot)
}

// The best chain, with one knot moved to its farthest plausible gap.
fn Profile.farthest_alone(self, index: Int, side: Side) -> Chain {
  var knots = @best.knots
  for place in @places_alone(index) {
    if side.is_beyond(place.x, knots[index].x) { knots[index] = place }
  }

  @model.chain(knots)
}

// Places from a split out to the wall. They're at every input at first, and then ever sparser.
fn Profile.probes(self, index: Int, side: Side, start: Int) -> List<Knot> {
  room = side.sign * (@wall(index, side) - start)
  var distances = List<Int>(), next = 0
  while next < room {
    distances.push(next)
    next += 1 + next / 4
  }

  distances.push(room)
  distances.map(distance => {
    split = start + side.sign * distance
    Knot { split, x: @model.inputs.xs[if side is :low { split - 1 } else { split }] }
  })
}

// Puts a knot in a place, pushes aside any that are in its way, and refits the others.
fn Profile.with_knot_held(self, chain: Chain, index: Int, place: Knot) -> Chain {
  xs = @model.inputs.xs
  var knots = chain.knots
  knots[index] = place
  for i in reverse 0..index {
    split = knots[i + 1].split - @model.min_inputs
    if knots[i].split > split { knots[i] = Knot { split, x: xs[split] } }
  }

  for i in index + 1..knots.size {
    split = knots[i - 1].split + @model.min_inputs
    if knots[i].split < split { knots[i] = Knot { split, x: xs[split - 1] } }
  }

  held = Model { ..@model, hold: :knot(index) }
  polish(held, held.chain(knots))
}

// The best chain, with one end of a segment moved to the plausible gap that tilts it most. A
// distant gap can give quite another slope, which small steps from the best chain would never come
// to.
fn Profile.most_tilted(self, segment: Int, side: Side) -> Chain {
  var found = @best.knots, slope = @model.lines(@best.knots)[segment].slope
  for index in max(0, segment - 1)..min(segment + 1, @best.knots.size) {
    var knots = @best.knots
    for place in @places_alone(index) {
      if not @model.is_clear_of_ends(place.split) { continue }
      knots[index] = place
      tilted = @model.lines(knots)[segment].slope
      if side.is_beyond(tilted, slope) {
        found = knots
        slope = tilted
      }
    }
  }

  @model.chain(found)
}

fn Profile.with_slope_held(self, chain: Chain, segment: Int, slope: F64) -> Chain {
  held = Model { ..@model, hold: :slope(segment, slope) }
  polish(held, held.chain(chain.knots))
}

// Places all of a chain's knots at once, each from a list of candidates, by dynamic programming.
// This finds shapes that moving one knot at a time can't, such as a short ramp or a bump.

import ./line { Line }
import ./model { Chain, Knot, Model }

// A way to reach a candidate: the anchor for the segments so far, and which candidate and path of
// the knot before it came by.
data Path { anchor: Line, came_by: (Int, Int)? }

// A candidate, with the best path to it from each candidate of the knot before.
data Stop { knot: Knot, paths: List<Path> }

spec fn Path.comes_by(self, stops: [Stop]) -> Bool {
  @came_by is some((stop, path)) and 0 <= stop < stops.size and 0 <= path < stops[stop].paths.size
}

// Whether a path comes by one of the stops, far enough before its knot.
spec fn Path.leads_from(self, stops: [Stop], knot: Knot, min_inputs: Int) -> Bool {
  @comes_by(stops)
    and @came_by is some((stop, _))
    and knot.split - stops[stop].knot.split >= min_inputs
}

// Whether each stop is at a place that's allowed, and each path to it leads from the layer before.
spec fn are_linked(model: Model, layers: [List<Stop>]) -> Bool {
  (every layer in layers {
    every stop in layer { model.allows_place(stop.knot) }
  }) and every i in 1..layers.size { follows(layers[i], layers[i - 1], model.min_inputs) }
}

spec fn follows(layer: [Stop], before: [Stop], min_inputs: Int) -> Bool {
  every stop in layer {
    every path in stop.paths { path.leads_from(before, stop.knot, min_inputs) }
  }
}

spec fn are_stops_at(layer: [Stop], places: [Knot]) -> Bool {
  layer.size == places.size and every i, stop in layer { identical(stop.knot, places[i]) }
}

// The best chain that ends at each of the last knot's candidates, among those that give every inner
// segment enough inputs. The two outer segments are the caller's to check. It's exact for up to two
// knots, and nearly so for more, as a knot is chosen by looking only two segments past it. The time
// is cubic in the size of a list.
pub fn best_chains(model: Model, candidates: [List<Knot>]) -> List<Chain> {
  require not candidates.is_empty()
  proved require every places in candidates {
    every knot in places { model.allows_place(knot) }
  }

  // The first candidates show that there's room.
  proved require every places in candidates { places.size > 0 }
  proved require every i in 1..candidates.size {
    candidates[i][0].split - candidates[i - 1][0].split >= model.min_inputs
  }

  claim not result.is_empty()
  claim every chain in result {
    model.allows(chain.knots) and chain.knots.size == candidates.size
  }

  claim every chain in result {
    every i, knot in chain.knots {
      any place in candidates[i] { identical(place, knot) }
    }
  }

  count = candidates.size
  var layers: List<List<Stop>> = [
    candidates[0].map(knot => {
      line = model.inputs.line(0, knot.split).with_slope(model.fixed_slope(0, count))
      Stop { knot, paths: [Path { anchor: knot.anchor(line), came_by: none }] }
    }),
  ]

  for segment in 1..count {
    invariant layers.size == segment and are_linked(model, layers)
    invariant layers[segment - 1].size > 0 and layers[segment - 1][0].paths.size > 0
    invariant layers[segment - 1][0].knot.split == candidates[segment - 1][0].split
    invariant every i in 0..segment { are_stops_at(layers[i], candidates[i]) }

    slope = model.fixed_slope(segment, count)
    layer = candidates[segment].map(knot => Stop {
      knot,
      paths: paths_to(model, layers[segment - 1], knot, slope),
    })

    layers.push(layer)
  }

  end = Knot { split: model.inputs.count(), x: model.inputs.xs[model.inputs.count() - 1] }
  endings = paths_to(model, layers[count - 1], end, model.fixed_slope(count, count))
  endings.map(path => Chain { knots: trace_back(model, layers, path), error: path.anchor.error })
}

// The best path to a knot through each of the stops that's far enough before it.
fn paths_to(model: Model, stops: [Stop], knot: Knot, slope: F64?) -> List<Path> {
  proved require 0 <= knot.split <= model.inputs.xs.size
    and every stop in stops { model.allows_place(stop.knot) }
  claim every path in result { path.leads_from(stops, knot, model.min_inputs) }
  claim if stops.size > 0
      and stops[0].paths.size > 0
      and knot.split - stops[0].knot.split >= model.min_inputs {
    result.size > 0
  }

  var paths = List<Path>()
  for stop_index, stop in stops {
    if knot.split - stop.knot.split < model.min_inputs { continue }
    own = model.inputs.line(stop.knot.split, knot.split)
    best =
      stop.paths.find_min_by(path => own.merged(path.anchor).with_slope(slope).error) else continue
    line = own.merged(stop.paths[best].anchor).with_slope(slope)
    paths.push(Path { anchor: knot.anchor(line), came_by: (stop_index, best) })
  }

  paths
}

fn trace_back(model: Model, layers: [List<Stop>], ending: Path) -> List<Knot> {
  proved require layers.size > 0 and ending.comes_by(layers[layers.size - 1])
  proved require are_linked(model, layers)
  claim result.size == layers.size and model.allows(result)
  claim every i, knot in result {
    any stop in layers[i] { identical(stop.knot, knot) }
  }

  var knots = List.filled(layers.size, Knot { split: 0, x: 0.0 }), path = ending
  for at, layer in reverse layers {
    invariant knots.size == layers.size and (at == 0 or path.comes_by(layers[at - 1]))
    invariant if 0 < at < layers.size {
      path.leads_from(layers[at - 1], knots[at], model.min_inputs)
    }

    invariant every i in at..layers.size { model.allows_place(knots[i]) }
    invariant every i in at..layers.size {
      any stop in layers[i] { identical(stop.knot, knots[i]) }
    }

    invariant every i in at + 1..layers.size {
      knots[i].split - knots[i - 1].split >= model.min_inputs
    }

    (stop_index, path_index) = path.came_by else never
    knots[at] = layer[stop_index].knot
    path = layer[stop_index].paths[path_index]
  }

  knots
}

// Places all of a chain's knots at once, each from a list of candidates, by dynamic programming.
// This finds shapes that moving one knot at a time can't, such as a short ramp or a bump.

import ./line { Line }
import ./model { Chain, Knot, Model }

// A way to reach a candidate: the anchor for the segments so far, and which candidate and path of
// the knot before it came by.
data Path { anchor: Line, came_by: (Int, Int)? }

// A candidate, with the best path to it from each candidate of the knot before.
data Stop { knot: Knot, paths: List<Path> }

// The best chain that ends at each of the last knot's candidates, among those that give every inner
// segment enough inputs. The two outer segments are the caller's to check. It's exact for up to two
// knots, and nearly so for more, as a knot is chosen by looking only two segments past it. The time
// is cubic in the size of a list.
pub fn best_chains(model: Model, candidates: [List<Knot>]) -> List<Chain> {
  require not candidates.is_empty()

  count = candidates.size
  var layers: List<List<Stop>> = [
    candidates[0].map(knot => {
      line = model.inputs.line(0, knot.split).with_slope(model.fixed_slope(0, count))
      Stop { knot, paths: [Path { anchor: knot.anchor(line), came_by: none }] }
    }),
  ]

  for segment in 1..count {
    slope = model.fixed_slope(segment, count)
    layer = candidates[segment].map(knot => Stop {
      knot,
      paths: paths_to(model, layers[segment - 1], knot, slope),
    })

    layers.push(layer)
  }

  end = Knot { split: model.inputs.count(), x: model.inputs.xs[model.inputs.count() - 1] }
  endings = paths_to(model, layers[count - 1], end, model.fixed_slope(count, count))
  endings.map(path => Chain { knots: trace_back(layers, path), error: path.anchor.error })
}

// The best path to a knot through each of the stops that's far enough before it.
fn paths_to(model: Model, stops: [Stop], knot: Knot, slope: F64?) -> List<Path> {
  var paths = List<Path>()
  for stop_index, stop in stops {
    if knot.split - stop.knot.split < model.min_inputs { continue }
    own = model.inputs.line(stop.knot.split, knot.split)
    best =
      stop.paths.find_min_by(path => own.merged(path.anchor).with_slope(slope).error) else continue
    line = own.merged(stop.paths[best].anchor).with_slope(slope)
    paths.push(Path { anchor: knot.anchor(line), came_by: (stop_index, best) })
  }

  paths
}

fn trace_back(layers: [List<Stop>], ending: Path) -> List<Knot> {
  var knots = List<Knot>(), path = ending
  for layer in reverse layers {
    (stop_index, path_index) = path.came_by else panic("only the first knot has none before it")
    knots.push(layer[stop_index].knot)
    path = layer[stop_index].paths[path_index]
  }

  knots.reversed()
}

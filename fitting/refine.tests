import ../tests/samples
import ./inputs { Inputs }

fn chain_at(model: Model, splits: [Int]) -> Chain {
  model.chain(splits.map(split => Knot { split, x: model.inputs.xs[split] }))
}

fn rounded_knots(inputs: Inputs, chain: Chain) -> List<F64> {
  chain.knots.map(knot => inputs.x_scale.restore(knot.x).round_to(11))
}

test "knots that start nearby end up exactly right, between inputs" {
  inputs = Inputs.new(samples.along(30, 0.0, 1, x => x.clamp(9.25, 17.6)))
  model = Model { inputs, min_inputs: 3, flat_first: false, flat_last: false }
  expect rounded_knots(inputs, polish(model, chain_at(model, [6, 21]))) == [9.25, 17.6]
}

test "a knot that's on the wrong side of another jumps over it" {
  inputs = Inputs.new(samples.along(40, 0.0, 1, x => 5.0 * (x - 20.5).abs() + max(x, 32.3)))
  model = Model { inputs, min_inputs: 3, flat_first: false, flat_last: false }
  expect rounded_knots(inputs, refine(model, chain_at(model, [4, 21]))) == [20.5, 32.3]
}

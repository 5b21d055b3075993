import ../tests/plain { Flats }
import ../tests/samples

test "a first knot is as good as any that a full search finds" (seed: u32, flats: Flats) {
  points = samples.ragged(14, seed)
  inputs = Inputs.new(points)
  min_inputs = each(2, 5)
  model = Model { inputs, min_inputs, flat_first: flats.first, flat_last: flats.last }
  chain = add_knot(model, []) else panic("there's room for a knot")
  error = plain.fit_at(points, [inputs.x_scale.restore(chain.knots[0].x)], flats).error
  expect error.is_near(plain.least_error(points, 1, min_inputs, flats), 1e-9 * error)
}

test "a second knot goes on whichever side of the first needs it" {
  inputs = Inputs.new(samples.along(16, 0.0, 1, x => x.clamp(4.25, 10.5)))
  model = Model { inputs, min_inputs: 3, flat_first: false, flat_last: false }
  (split, x) = each((5, 4.25), (11, 10.5))
  chain = add_knot(model, [Knot { split, x: inputs.x_scale.apply(x) }]) else panic("there's room")
  expect chain.knots.map(knot => inputs.x_scale.restore(knot.x).round_to(9)) == [4.25, 10.5]
}

test "no knot is added where it would leave a segment short of inputs" {
  inputs = Inputs.new(samples.ragged(5, 1))
  expect add_knot(Model { inputs, min_inputs: 3, flat_first: false, flat_last: false }, []) is none
}

import ../tests/plain { Flats }
import ../tests/samples

test "given knots get the slopes and error of a plain regression" (seed: u32, flats: Flats) {
  points = samples.ragged(14, seed)
  inputs = Inputs.new(points)
  model = Model { inputs, min_inputs: 2, flat_first: flats.first, flat_last: flats.last }
  xs = inputs.xs
  all_knots = [
    Knot { split: 2, x: xs[1] },
    Knot { split: 7, x: (xs[6] + xs[7]) / 2.0 },
    Knot { split: 9, x: xs[9] },
  ]

  knots = all_knots[..each(0..=3)]
  expected = plain.fit_at(points, knots.map(knot => inputs.x_scale.restore(knot.x)), flats)
  for i, line in model.lines(knots) {
    slope = inputs.y_scale.restore_slope(line.slope, inputs.x_scale)
    expect slope.is_near(expected.coefficients[i], 1e-7)
  }

  error = inputs.y_scale.restore_deviation(model.chain(knots).error, inputs.weight_scale).powi(2)
  expect error.is_near(expected.error, 1e-9 * expected.error)
}

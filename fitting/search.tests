import ../tests/plain { Flats }
import ../tests/samples
import ./inputs { Inputs }

fn best_places(model: Model, count: Int) -> List<F64> {
  var chain = model.chain([])
  for _ in 0..count { chain = with_one_more(model, chain) }
  chain.knots.map(knot => model.inputs.x_scale.restore(knot.x))
}

// The search isn't exhaustive. On 2,300 samples like these, it missed the best chain 7 times.
test "two or three knots are nearly always as good as a full search finds" {
  set_time_limit(120s)
  count = each(2, 3)
  var misses = 0
  for seed in 0..100 {
    points = samples.ragged(13, seed)
    inputs = Inputs.new(points)
    flats = Flats { first: seed % 3 == 0, last: seed % 5 == 0 }
    min_inputs = 2 + seed % 2
    model = Model { inputs, min_inputs, flat_first: flats.first, flat_last: flats.last }
    error = plain.fit_at(points, best_places(model, count), flats).error
    ratio = error / plain.least_error(points, count, min_inputs, flats)
    expect ratio > 1.0 - 1e-8
    if ratio > 1.0 + 1e-8 { misses += 1 }
  }

  expect misses <= 1
}

test "a narrow bump is found, though no one knot of it helps much" {
  inputs = Inputs.new(samples.along(200, 0.0, 1, x => max(0.0, 4.2 - (x - 130.5).abs())))
  model = Model { inputs, min_inputs: 3, flat_first: false, flat_last: false }
  expect best_places(model, 3).map(x => x.round_to(9)) == [126.3, 130.5, 134.7]
}

test "knots are found when there's only just room for them" {
  inputs = Inputs.new(samples.ragged(15, 7))
  model = Model { inputs, min_inputs: 3, flat_first: false, flat_last: false }
  expect best_places(model, 4).size == 4
}

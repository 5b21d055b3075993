import ../bends { Point }
import ../tests/plain { Flats }
import ../tests/samples
import ./inputs { Inputs }
import ./model { Model }
import ./search

// The error of the chain that's found, by a plain regression. It's infinite if there's no room.
fn error_found(points: [Point], count: Int, min_inputs: Size, flats: Flats, step: F64) -> F64 {
  inputs = Inputs.new(points)
  model = Model { inputs, min_inputs, flat_first: flats.first, flat_last: flats.last }
  var free: List<Chain> = [model.chain([])]
  for i in 0..count { free.push(search.with_one_more(model, free[i])) }

  chain = contenders(Multiples.new(model, step), free).get(count) else return F64.infinity()
  plain.fit_at(points, chain.knots.map(knot => inputs.x_scale.restore(knot.x)), flats).error
}

test "a lone knot is at the best of all the multiples" (seed: u32, flats: Flats) {
  points = if seed % 3 == 0 {
    samples.abrupt(14, seed)
  } else {
    samples.ragged(14 + seed % 90, seed)
  }

  step = each(0.25, 1.0, 3.0, 11.0)
  min_inputs = [2, 5][seed % 2]
  found = error_found(points, 1, min_inputs, flats, step)
  least = plain.least_error_on_multiples(points, 1, min_inputs, flats, step)
  expect found == least or found.is_near(least, 1e-9 * least)
}

test "a scan of the multiples finds the best by itself, with no start" (seed: u32, flats: Flats) {
  points = each(samples.ragged(12, seed), samples.paired_noise(8, seed))
  inputs = Inputs.new(points)
  model = Model { inputs, min_inputs: 2, flat_first: flats.first, flat_last: flats.last }
  step = [0.125, 0.5, 2.0][seed % 3]
  chain = add_multiple(Multiples.new(model, step), [], F64.infinity()) else panic("there's room")
  found = plain.fit_at(points, [inputs.x_scale.restore(chain.knots[0].x)], flats).error
  expect found.is_near(plain.least_error_on_multiples(points, 1, 2, flats, step), 1e-9 * found)
}

test "two or three knots are nearly always as good as a full search finds, and have as much room" {
  set_time_limit(120s)
  (count, step) = each((2, 0.25), (2, 1.0), (2, 4.0), (3, 1.0), (3, 4.0))
  var misses = 0
  for seed in 0..100 {
    points = if seed % 4 == 3 { samples.abrupt(13, seed) } else { samples.ragged(13, seed) }
    flats = Flats { first: seed % 3 == 0, last: seed % 5 == 0 }
    min_inputs = 2 + seed % 2
    found = error_found(points, count, min_inputs, flats, step)
    least = plain.least_error_on_multiples(points, count, min_inputs, flats, step)
    expect found.is_finite() == least.is_finite() and found >= least * (1.0 - 1e-8)
    if found > least * (1.0 + 1e-6) { misses += 1 }
  }

  expect misses <= 1
}

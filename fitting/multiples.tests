import random
import ../bends { Point }
import ./inputs { Inputs }

fn inputs_at(xs: [F64]) -> Inputs { Inputs.new(xs.map(x => Point { x, y: 0.0 })) }

fn multiples_of(step: F64, inputs: Inputs) -> Multiples {
  Multiples.new(Model { inputs, min_inputs: 2, flat_first: false, flat_last: false }, step)
}

fn given(knots: [Knot], inputs: Inputs) -> List<(Int, F64)> {
  knots.map(knot => (knot.split, inputs.x_scale.restore(knot.x)))
}

test "multiples are counted from 0, wherever the inputs are" {
  start = each(0.0, -20.0, 1e9)
  inputs = inputs_at([0.5, 2.5, 7.0, 7.5, 8.0, 9.0, 9.5, 13.0].map(x => start + x))
  expect given(multiples_of(2.0, inputs).gaps, inputs)
    == [(2, start + 4.0), (4, start + 8.0), (5, start + 8.0)]
}

test "a multiple that misses an input only by rounding is in the gaps on both sides of it" {
  (step, x) = each((0.1, 0.3), (0.3, 0.9), (1.1, 3.3))
  inputs = inputs_at([0.98, 0.99, 1.0, 1.01, 1.02].map(share => share * x))
  found = given(multiples_of(step, inputs).gaps, inputs)
  expect found.map(place => place.0) == [2, 3]
  expect found.all(place => place.1.is_near(x, F64.epsilon() * x))
}

test "a place is between two multiples, which are spelled as a table has them" {
  inputs = inputs_at([0.0, 10.0, 20.0, 30.0])
  tenths = multiples_of(0.1, inputs)
  expect given(tenths.around(2, inputs.x_scale.apply(14.58)), inputs) == [(2, 14.5), (2, 14.6)]
  expect given(tenths.around(2, F64.infinity()), inputs) == [(2, 20.0)]
}

test "a step that's about as fine as the last digit, or finer, has a multiple everywhere" (
  seed: u32,
) {
  check_fine_steps(seed)
}

test "a step of a last digit or two has its multiples, even if its inverse is whole" {
  check_fine_steps(3907700730)
}

fn check_fine_steps(seed: Int) {
  var rng = random.new(seed)
  inputs = inputs_at([0.0, 1.0, 30.0, 31.0])
  step = each(1e-13, 1e-14, 1e-15, 1e-16, 10.0.pow(-13.0 - 4.0 * rng.float()), 1e-300, 5e-324)
  multiples = multiples_of(step, inputs)
  for _ in 0..100 {
    x = inputs.x_scale.apply(1.0 + 29.0 * rng.float())
    expect multiples.around(2, x).any(knot => knot.x.is_near(x, 1e-13))
  }
}

test "a step that's wider than the data has only 0, if that" {
  step = each(100.0, F64.max_value())
  inputs = inputs_at([-2.0, -1.0, 1.0, 2.0, 3.0])
  expect given(multiples_of(step, inputs).gaps, inputs) == [(2, 0.0)]
  expect multiples_of(step, inputs_at([-1.0, 1.0, 2.0, 3.0])).gaps == []
}

test "the multiples near a knot are on both sides of it, even from a gap that has none" {
  inputs = inputs_at(List.filled_by(40, i => F64(i) + 0.5))
  near = multiples_of(5.0, inputs).near(Knot { split: 17, x: inputs.x_scale.apply(17.0) })
  expect given(near, inputs).map(place => place.1) == [10.0, 15.0, 20.0, 25.0, 30.0]
}

test "packed knots leave each segment its inputs" {
  inputs = inputs_at(List.filled_by(8, i => F64(i)))
  expect given(multiples_of(1.0, inputs).packed(), inputs) == [(2, 1.0), (4, 3.0), (6, 5.0)]
  expect given(multiples_of(3.0, inputs).packed(), inputs) == [(3, 3.0), (6, 6.0)]
}

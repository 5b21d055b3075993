// Tells whether a chain leaves a pattern: neighboring inputs that miss it on the same side.

import ./model { Chain, Model }

// Each input's miss is multiplied by the next one's, which is positive where they're on one side.
// By chance the products would sum to about 0, give or take the root of their sum of squares. That
// holds even if the noise is uneven, and no few large misses can make a pattern by themselves.
//
// A pattern is ignored if neighboring inputs have less than the `faintest` share of the error in
// common. The mark on a fit ignores none.
pub fn is_left_by(model: Model, chain: Chain, faintest: F64 = 0.0) -> Bool {
  proved require model.allows(chain.knots)
  claim if chain.error <= model.inputs.error_floor { not result }

  if chain.error <= model.inputs.error_floor { return false }

  // The rest of the error is among points that share an x, whose mean may still be on the line.
  found = misses(model, chain)
  missed_error = found.sum(miss => miss * miss)
  if missed_error <= model.inputs.error_floor { return false }

  var sum = 0.0, squares = 0.0
  for i in 1..found.size {
    // Dividing keeps the square from underflowing.
    product = found[i - 1] * found[i] / missed_error
    sum += product
    squares += product * product
  }

  sum > chance_limit(found.size) * squares.sqrt() and sum * missed_error >= faintest * chain.error
}

// How many standard errors independent noise passes about once in 700 times. It's lower for few
// inputs, where fitting a line has already taken out much of what neighbors share.
fn chance_limit(input_count: Size) -> F64 { 3.0 - 3.0 / F64(input_count).sqrt() }

// How far the mean at each input is above its segment, times the root of the weight there.
fn misses(model: Model, chain: Chain) -> List<F64> {
  proved require model.allows(chain.knots)

  var found = List.filled(model.inputs.count(), 0.0)
  for segment, line in model.lines(chain.knots) {
    (from, to) = model.span(chain.knots, segment)
    for index in from..to {
      input = model.inputs.at(index)
      found[index] = input.weight.sqrt() * (input.mean_y - line.height_at(input.mean_x))
    }
  }

  found
}

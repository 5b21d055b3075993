fn scaled(weights: [F64]) -> List<F64> {
  scale = WeightScale.new(weights)
  weights.map(weight => scale.apply(weight))
}

test "whole numbers and round ratios scale to the same bits, whatever they're multiplied by" {
  factor = each(24.0, 0.1, 1.0 / 7.0, 1e-290, 1e270)
  for lightest in 1..=400 {
    wholes = List.filled_by(401 - lightest, i => F64(lightest + i))
    weights = wholes + List.filled_by(30, i => F64(lightest) * 10.0.powi(i))
    expect scaled(weights.map(weight => factor * weight)) == scaled(weights)
  }
}

test "a ratio that's a last digit short of a power of two scales as that power does" {
  power = each(2.0, 4.0, 8.0, 16.0)
  expect scaled([1.0, power * (1.0 - F64.epsilon())]) == scaled([1.0, power])
}

test "a weight keeps nine digits, however far it is from the lightest" (a: u32, b: u32) {
  weights = [F64(a) + 0.3, (F64(b) + 0.7) * each(1.0, 1e-200, 1e290)]
  scale = WeightScale.new(weights)
  for weight in weights {
    expect (scale.apply(weight).ldexp(scale.exponent) * scale.unit).is_near(weight, 3e-10 * weight)
  }
}

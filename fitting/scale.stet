// Maps the caller's numbers into -1..1, so that their units don't matter and squares don't
// overflow.

import ./weights { WeightScale }

pub type Scale { origin: F64, exponent: Int } where origin.is_finite() and -1100 <= exponent <= 1100

// A scale that doesn't round the values, so that distinct ones stay distinct. It divides by a power
// of two, and moves the origin only if all are within a factor of two, where subtraction is exact.
pub fn Scale.covering(values: [F64]) -> Scale {
  require not values.is_empty(), values[0].is_finite()

  first = values[0]
  origin = if values.all(value => 0.5 < value / first < 2.0) { first } else { 0.0 }
  var reach = 0.0
  for value in values { reach = max(reach, (value - origin).abs()) }
  Scale { origin, exponent: reach.frexp().1 }
}

pub fn Scale.apply(self, value: F64) -> F64 { (value - @origin).ldexp(-@exponent) }

pub fn Scale.apply_distance(self, distance: F64) -> F64 { distance.ldexp(-@exponent) }

pub fn Scale.restore(self, scaled: F64) -> F64 { @restore_distance(scaled) + @origin }

pub fn Scale.restore_distance(self, scaled: F64) -> F64 { times_power_of_two(scaled, @exponent) }

pub fn Scale.restore_slope(self, scaled: F64, per: Scale) -> F64 {
  times_power_of_two(scaled, @exponent - per.exponent)
}

// The standard deviation at a weight of 1, from a variance at a scaled weight of 1. The root is
// taken first, since a float may hold it but not the variance.
pub fn Scale.restore_deviation(self, variance: F64, weights: WeightScale) -> F64 {
  root = times_power_of_two(variance * weights.unit, weights.exponent.floor_mod(2)).sqrt()
  times_power_of_two(root, @exponent + weights.exponent.floor_div(2))
}

// The same as `ldexp`, but the prover can see that it keeps numbers in order. It takes three steps,
// since one float can't hold every power. Only the last can round a result that isn't 0.
fn times_power_of_two(value: F64, exponent: Int) -> F64 {
  require -2200 <= exponent <= 2200

  last = exponent.clamp(-1022, 1023)
  middle = (exponent - last).clamp(-1022, 1023)
  value * power_of_two(exponent - last - middle) * power_of_two(middle) * power_of_two(last)
}

fn power_of_two(exponent: Int) -> F64 {
  require -1022 <= exponent <= 1023
  claim result > 0.0 and result.is_finite()

  F64.from_bits(u64(exponent + 1023) << 52)
}

pub proof fn restoring_keeps_order(scale: Scale, low: F64, high: F64) {
  claim if low <= high { scale.restore(low) <= scale.restore(high) }
  claim if low.is_nan() { scale.restore(low).is_nan() }
}

pub proof fn restoring_keeps_slopes_in_order(scale: Scale, per: Scale, low: F64, high: F64) {
  claim if low <= high {
    scale.restore_slope(low, per) <= scale.restore_slope(high, per)
  }

  claim if low == 0.0 { scale.restore_slope(low, per) == 0.0 }
  claim if low.is_nan() { scale.restore_slope(low, per).is_nan() }
}

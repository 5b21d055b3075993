// Student's t distribution.

import math { pi }

// The t for which -t..t holds the given share of the distribution.
pub fn critical_value(confidence: F64, degrees_of_freedom: Size) -> F64 {
  require 0.0 < confidence < 1.0, degrees_of_freedom >= 1

  var low = 0.0, high = pi / 2.0
  for _ in 0..60 {
    middle = (low + high) / 2.0
    if share_within(middle, degrees_of_freedom) < confidence { low = middle } else { high = middle }
  }

  F64(degrees_of_freedom).sqrt() * high.tan()
}

// The share within -t..t, where t is tan(angle) times the root of the degrees of freedom. These are
// the finite series of Abramowitz and Stegun, 26.7.3 and 26.7.4.
fn share_within(angle: F64, degrees_of_freedom: Size) -> F64 {
  is_odd = degrees_of_freedom % 2 == 1
  cosine = angle.cos()
  var sum = 0.0, term = if is_odd { cosine } else { 1.0 }
  for power in Int(is_odd)..degrees_of_freedom - 1 by 2 {
    if sum + term == sum { break }
    sum += term
    term *= cosine * cosine * F64(power + 1) / F64(power + 2)
  }

  if is_odd { (angle + angle.sin() * sum) * 2.0 / pi } else { angle.sin() * sum }
}

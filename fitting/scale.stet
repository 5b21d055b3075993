// Maps the caller's numbers into -1..1, so that their units don't matter and squares don't
// overflow.

pub type Scale { origin: F64, exponent: Int }

// A scale that doesn't round the values, so that distinct ones stay distinct. It divides by a power
// of two, and moves the origin only if all are within a factor of two, where subtraction is exact.
pub fn Scale.covering(values: [F64]) -> Scale {
  require not values.is_empty()

  first = values[0]
  origin = if values.all(value => 0.5 < value / first < 2.0) { first } else { 0.0 }
  Scale.around(origin, values)
}

pub fn Scale.around(origin: F64, values: [F64]) -> Scale {
  var reach = 0.0
  for value in values { reach = max(reach, (value - origin).abs()) }
  Scale { origin, exponent: reach.frexp().1 }
}

pub fn Scale.apply(self, value: F64) -> F64 { (value - @origin).ldexp(-@exponent) }

pub fn Scale.apply_distance(self, distance: F64) -> F64 { distance.ldexp(-@exponent) }

pub fn Scale.restore(self, scaled: F64) -> F64 { scaled.ldexp(@exponent) + @origin }

pub fn Scale.restore_distance(self, scaled: F64) -> F64 { scaled.ldexp(@exponent) }

pub fn Scale.restore_slope(self, scaled: F64, per: Scale) -> F64 {
  scaled.ldexp(@exponent - per.exponent)
}

test "values come back exactly, from within -1..1" (counts: List<i16>) {
  offset = each(0.0, 1.7e9, -1e15)
  unit = each(0.1, 1e-200, 1e290)
  values = counts.map(count => (offset + F64(count)) * unit) + [offset * unit]
  scale = Scale.covering(values)
  for value in values {
    expect scale.apply(value).abs() < 1.0 and scale.restore(scale.apply(value)) == value
  }
}

test "a large shared offset is taken out" {
  expect Scale.covering([1.7e9, 1.7e9 + 3.0]).apply(1.7e9 + 3.0) == 0.75
}

test "a power of two is applied just as ldexp does it" (bits: u64, shift: i16) {
  value = each(F64.from_bits(bits), 1.0, -0.0, 5e-324, 1.0 - F64.epsilon(), F64.infinity())
  exponent = each(Int(shift) % 2201, -2200, -1075, -1074, -1023, 1024, 2047, 2097, 2200)
  if not value.is_nan() {
    expect times_power_of_two(value, exponent).bits() == value.ldexp(exponent).bits()
  }
}

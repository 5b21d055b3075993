// The expected values come from integrating the density numerically, with Python's mpmath.
test "critical values match a reference" {
  (confidence, degrees_of_freedom, expected) = each(
    (0.95, 1, 12.7062047361747),
    (0.95, 2, 4.30265272974946),
    (0.95, 3, 3.18244630528371),
    (0.9, 10, 1.81246112281168),
    (0.99, 31, 2.74404191929427),
    (0.5, 4, 0.740697084112683),
    (0.95, 100_000, 1.95998770753461),
  )

  expect critical_value(confidence, degrees_of_freedom).is_near(expected, 1e-9)
}

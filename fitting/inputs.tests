test "repeats of an x are one input, and so are both zeros" {
  inputs = Inputs.new([3.0, 0.0, 1.0, -0.0, 3.0].map(x => Point { x, y: x }))
  expect inputs.xs.map(x => inputs.x_scale.restore(x)) == [0.0, 1.0, 3.0]
  expect inputs.point_count == 5
}

test "each run of inputs has the line that they give one at a time" {
  count = each(1..12)
  inputs = Inputs.new(List.filled_by(count, i => {
    Point { x: F64(i), y: F64(i * i % 7), weight: F64(1 + i % 3) }
  }))

  for from in 0..count {
    var expected = Line {}
    for last in from..count {
      expected = expected.merged(inputs.at(last))
      line = inputs.line(from, last + 1)
      expect line.weight == expected.weight
      expect line.slope.is_near(expected.slope, 1e-12) and line.error.is_near(expected.error, 1e-12)
    }
  }
}

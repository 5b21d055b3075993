fn through(points: [(F64, F64)]) -> Line {
  var line = Line {}
  for (x, y) in points { line = line.merged(Line.of_point(x, y, 1.0)) }
  line
}

test "a line through three points is the one worked out by hand" {
  line = through([(0.0, 0.0), (1.0, 2.0), (2.0, 1.0)])
  expect line.slope.is_near(0.5, 1e-15) and line.height_at(0.0).is_near(0.5, 1e-15)
  expect line.error.is_near(1.5, 1e-15)
  expect line.with_slope(0.0).error.is_near(2.0, 1e-15)
}

test "points at one x give their weighted mean" {
  line = Line.of_point(0.1, 0.0, 1.0).merged(Line.of_point(0.1, 4.0, 3.0))
  expect line == Line { weight: 4.0, mean_x: 0.1, mean_y: 3.0, error: 12.0 }
}

test "a small error survives beside a steep slope" {
  expect through([(0.0, 0.0), (1.0, 1e9 + 3.0), (2.0, 2e9)]).error.is_near(6.0, 1e-5)
}

test "lines are joined where they cross, or else at the cheaper end" {
  falling = through([(0.0, 2.5), (1.0, 1.5)])
  rising = through([(4.0, 1.5), (5.0, 2.5)])
  expect falling.best_join(rising, 1.0, 4.0) == 2.5 and falling.error_joined(rising, 2.5) == 0.0
  expect falling.best_join(rising, 1.0, 2.0) == 2.0
  expect falling.best_join(rising, 3.0, 4.0) == 3.0
  expect falling.best_join(falling, 1.0, 4.0) == 1.0
}

test "an anchor costs its neighbor as much as joining the whole line" {
  left = through([(0.0, 0.0), (1.0, 2.0), (2.0, 1.0)])
  right = through([(3.0, 7.0), (4.0, 5.0), (6.0, 4.0)])
  expect left.anchor_at(2.5).merged(right).error.is_near(left.error_joined(right, 2.5), 1e-12)
}

import ../tests/plain { Flats }
import ../tests/samples

test "a point's surprise is the root of the error that it would add to a line, over the noise" (
  seed: u32,
) {
  points = samples.ragged(8, seed)
  rest = points[1..]
  others = Others.new(copy rest, Options { max_bends: 0 })
  added = plain.fit_at(points, [], Flats {}).error - plain.fit_at(rest, [], Flats {}).error
  expect others.surprise(points[0])
    .powi(2)
    .is_near(added / plain.variance(rest, [], Flats {}), 1e-2)
}

test "a distant or heavy point that agrees has a large miss, but is no surprise" {
  others = Others.new(samples.along(20, 1.0, 1, x => 2.0 * x), Options {})
  point = each(Point { x: 1e4, y: 2e4 }, Point { x: 10.5, y: 21.0, weight: 1e12 })
  expect others.miss(point) > 20.0 and others.surprise(point) < 2.0
}

test "a miss of a last digit is no surprise, however heavy the point" {
  others = Others.new(samples.along(20, 0.0, 1, _ => 0.3), Options {})
  weight = each(1.0, 1e12)
  expect others.surprise(Point { x: 3.0, y: 0.1 + 0.2, weight }) == 0.0
  expect others.surprise(Point { x: 3.0, y: 0.3001, weight }) > 100.0
}

test "two distant points that a bend reaches are only missed from afar" {
  distant: List<Point> = [Point { x: -99.0, y: 50.0 }, Point { x: -98.0, y: 50.0 }]
  others = Others.new(samples.along(20, 1.0, 1, x => 2.0 * x) + distant, Options {})
  for point in distant {
    expect others.miss(point) < 1.0 and others.miss_from_afar(point) > 20.0
  }
}

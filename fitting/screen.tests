import ../tests/samples

fn hockey_stick(count: Size, seed: Int) -> List<Point> {
  samples.along(count, 1.0, seed, x => 100.0 + 3.0 * max(0.0, 9.4 - x))
}

test "clean points have no strays, however few they are" {
  expect strays(hockey_stick(each(4, 5, 12, 40), 1), Options {}) == []
}

test "a quarter of the points don't hide each other by missing alike" {
  var points = hockey_stick(24, 1)
  for i in 1..24 by 4 { points[i].y = 0.0 }
  expect strays(points, Options {}).sorted() == [1, 5, 9, 13, 17, 21]
}

test "huge strays don't hide lesser ones, and the worst is listed first" {
  var points = hockey_stick(24, 1)
  for i in 1..24 by 4 { points[i].y = 1000.0.powi(i) }
  expect strays(points, Options {}) == [21, 17, 13, 9, 5, 1]
}

test "distant strays are found, though one more bend would reach them all" {
  xs: List<F64> = each([-99.0], [-99.0, -99.0, -99.0], [-99.0, -98.0])
  points = xs.map(x => Point { x, y: 128.0 }) + hockey_stick(30, 1)
  expect strays(points, Options {}).sorted() == List.filled_by(xs.size, i => i)
}

test "a heavy point is a stray only if it disagrees with the rest" {
  points = hockey_stick(30, 1)
  expect strays(points + [Point { x: 20.5, y: 100.0, weight: 1e12 }], Options {}) == []
  expect strays(points + [Point { x: 20.5, y: 110.0, weight: 1e12 }], Options {}) == [30]
}

test "points that share an x are judged one by one, however few the inputs are" {
  input_count = each(2, 3, 5)
  var points = samples.along(40, 1.0, 1, x => 30.0 * (x % F64(input_count)))
  for i, edit point in points { point.x = F64(i % input_count) }
  for i in [7, 20] { points[i].y += 25.0 }
  expect strays(points, Options { min_inputs: 2 }).sorted() == [7, 20]
}

test "a stray is found among more bends than two thirds of the points could follow" {
  var points = samples.zigzag(40, 7, 0.1, 1)
  at = each(7, 18, 32)
  points[at].y += 2.0
  expect strays(points, Options {}) == [at]
}

test "a stray among a segment's two pairs goes alone" {
  xs = [1.0, 2.0, 6.0, 7.0, 10.0, 12.0, 14.0, 16.0, 18.0, 20.0, 22.0, 24.0]
  var points = xs.map(x => Point { x, y: 100.0 + 10.0 * min(x, 7.5) })
  at = each(0..4)
  points[at].y = 0.0
  expect strays(points, Options { flat_last: true }) == [at]
}

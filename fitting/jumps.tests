import ../bends { Point }
import ../tests/samples

fn spans(points: List<Point>) -> List<(F64, F64)> {
  suspects(Inputs.new(points)).map(xs => (xs.low, xs.high))
}

test "noise, a steady slope and a lone input have no jump that stands out" {
  slope = each(0.0, 50.0)
  expect spans(samples.along(each(1, 2, 30, 3000), 1.0, 1, x => slope * x)) == []
}

test "the inputs on both sides of the largest jump are suspects" {
  expect spans(samples.along(20, 1.0, 1, x => if x == 19.0 { 0.0 } else { 100.0 }))
    == [(18.0, 18.0), (19.0, 19.0)]
}

test "a light point has to jump further" {
  var points = samples.along(20, 1.0, 1, _ => 100.0)
  points[19] = Point { x: 19.0, y: 0.0, weight: 1e-4 }
  expect spans(points) == []
}

import ../bends { Point }
import ../tests/samples

fn spans(points: List<Point>) -> List<(F64, F64)> {
  suspects(Inputs.new(points), 3).map(suspect => (suspect.first_x, suspect.last_x))
}

test "noise, a steady slope and a lone input have no jump that stands out" {
  slope = each(0.0, 50.0)
  expect spans(samples.along(each(1, 2, 30, 3000), 1.0, 1, x => slope * x)) == []
}

// Level readings at x = 0 to 29, which read 0 from `first` to `last`.
fn outage(first: F64, last: F64) -> List<Point> {
  samples.along(30, 1.0, 1, x => if first <= x <= last { 0.0 } else { 100.0 })
}

test "a few inputs between two jumps, or between a jump and an end, are a suspect" {
  (first, last) = each((10.0, 10.0), (10.0, 14.0), (0.0, 4.0), (29.0, 29.0))
  expect spans(outage(first, last)) == [(first, last)]
}

test "a real level is no suspect" {
  (first, last) = each((10.0, 15.0), (0.0, 5.0), (24.0, 29.0))
  expect spans(outage(first, last)) == []
}

test "there may be a suspect on each side of the largest jump" {
  var points = outage(2.0, 4.0)
  for i in [0, 1] { points[i].y = 150.0 }
  expect spans(points) == [(0.0, 1.0), (2.0, 4.0)]
}

test "a light point has to jump further" {
  var points = samples.along(20, 1.0, 1, _ => 100.0)
  points[19] = Point { x: 19.0, y: 0.0, weight: 1e-4 }
  expect spans(points) == []
}

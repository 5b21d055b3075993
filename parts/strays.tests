fn at(xs: [Int]) -> List<Point> { xs.map(x => Point { x: F64(x), y: 0.0 }) }

test "no more go than the option says, or than a quarter of the points of positive weight" {
  points = at([0, 1, 2, 3, 4, 5, 6, 7, 8, 9, 10]) + [Point { x: 11.0, y: 0.0, weight: 0.0 }]
  expect within_quota(points, [7, 2, 5], Options { max_strays: 1 }) == [7]
  expect within_quota(points, [7, 2, 5], Options { max_strays: Int.max_value() }) == [7, 2]
}

test "the last point at an input that's needed stays, and the next worst goes in its place" {
  points = at([0, 0, 0, 0, 0, 0, 0, 0, 1, 1, 2, 3])
  expect within_quota(points, [11, 10, 8, 9, 0, 1], Options { max_strays: 3 }) == [11, 8, 0]
}

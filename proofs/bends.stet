// Lemmas for the claims of `fit`.

part of bends

// The inputs are found by sorting whole points, which comes to the same as sorting their xs.
proof fn inputs_are_distinct_xs(xs: [F64], points: [Point]) {
  require is_rising(xs)
  require every point in points {
    if point.weight > 0.0 { xs.has(point.x) }
  }

  require every x in xs { points.any(point => point.weight > 0.0 and point.x == x) }
  claim xs == distinct_xs(points)

  spec given = points.filter(point => point.weight > 0.0).map(point => point.x)
  prove every x in given { x == x }
  prove every x in given.sorted() { x == x }
  prove is_rising(distinct_xs(points))
  prove every x in xs { given.has(x) }
  prove every x in xs { distinct_xs(points).has(x) }
  prove every x in given { xs.has(x) }
  prove every x in distinct_xs(points) { xs.has(x) }
  rising_lists_agree(xs, distinct_xs(points))
}

proof fn rising_lists_agree(a: [F64], b: [F64]) {
  require is_rising(a), is_rising(b)
  require every x in a { b.has(x) }, every x in b { a.has(x) }
  claim a == b
  decreases a.size

  if a.size > 0 {
    prove b.has(a[0])
    prove a.has(b[0])
    prove a[0] == b[0]
    rising_lists_agree(a[1..], b[1..])
  } else {
    prove if b.size > 0 { a.has(b[0]) }
  }
}

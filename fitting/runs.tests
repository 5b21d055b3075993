import ../bends { Options }
import ../tests/samples
import ./screen

fn strays_along(count: Size, options: Options, curve: fn(F64) -> F64) -> List<Size> {
  screen.strays(samples.along(count, 1.0, 1, curve), options).sorted()
}

test "a bend stays if it has just the minimum of inputs after it, wherever it is in its gap" {
  min_inputs = each(2, 3, 5)
  bend = F64(29 - min_inputs) + each(0.0, 0.5, 0.8)
  slope = each(20.0, -1e6)
  options = Options { min_inputs, max_bends: each(0, 24) }
  expect strays_along(30, options, x => slope * max(0.0, x - bend)) == []
}

test "a bend stays beside a huge stray, even one that's among its own points" {
  spike = each(9, 26, 27, 29)
  found =
    strays_along(30, Options {}, x => if x == F64(spike) { 1e4 } else { 20.0 * max(0.0, x - 24.5) })
  expect found == [spike]
}

test "the edges of a step or a plateau stay, though the minimum keeps the lines from them" {
  end = each(26.0, 40.0)
  expect strays_along(40, Options {}, x => if 20.0 <= x < end { 50.0 } else { 0.0 }) == []
}

test "a narrow peak and the end of a steep curve stay" {
  expect strays_along(60, Options {}, x => 20.0 * max(0.0, 3.0 - (x - 30.0).abs())) == []
  expect strays_along(30, Options {}, x => 1e3 * x * x * x) == []
}

test "a few dropouts in a row go, since no bend leads to them" {
  count = each(1..=5)
  first = each(20, 40 - count)
  found = strays_along(40, Options {}, x => if F64(first) <= x < F64(first + count) {
    0.0
  } else {
    100.0
  })

  expect found == List.filled_by(count, i => first + i)
}

test "wild neighbors that don't line up go" {
  var points = samples.along(40, 1.0, 1, x => x)
  for i, y in [300.0, 900.0, 400.0, 1500.0, 200.0, 800.0, 500.0] { points[20 + i].y = y }
  expect screen.strays(points, Options {}).sorted() == [20, 21, 22, 23, 24, 25, 26]
}

test "the point next to a bend stays, though the fit without it cuts the corner" {
  points = samples.along(17, 0.0, 1, x => max(x, 2.58))
  others = Others.new(points[..2] + points[3..], Options {})
  expect others.surprise(points[2]) > off_from and Runs.new(points, others).explain(points[2])
}

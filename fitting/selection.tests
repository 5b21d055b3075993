import ../bends { Point }
import ../tests/samples
import ./inputs { Inputs }

fn scores_of(points: [Point], max_knots: Int?, lookahead: Int) -> List<F64> {
  inputs = Inputs.new(points)
  model = Model { inputs, min_inputs: 2, flat_first: false, flat_last: false }
  scores(model, contenders(model, 2.0, max_knots, lookahead, :full), 2.0)
}

test winner {
  [0.0]                  => 0
  [0.0, 0.0]             => 0
  [0.0, -1.0, -1.0]      => 1
  [0.0, 3.0, -2.0, -1.0] => 2
}

test "two knots can win where one didn't help" {
  ramp = samples.along(40, 0.3, 1, x => x.clamp(17.5, 21.5))
  found = scores_of(ramp, none, 2)
  expect found[1] > 0.0 and winner(found) == 2 and found.size == 5
  expect scores_of(ramp, 1, 2) == found[..2]

  // The straight line leaves a pattern, so the lookahead only counts from the ramp.
  expect scores_of(ramp, none, 1) == found[..4]
}

test "the lookahead ends the search where no pattern is left" {
  short_ramp = samples.along(12, 0.05, 1, x => x.clamp(4.5, 6.5))
  found = scores_of(short_ramp, none, 2)
  expect found[1] > 0.0 and winner(found) == 2
  expect scores_of(short_ramp, none, 1) == found[..2]
}

test "nothing more is tried once a chain is exact" {
  expect scores_of(samples.along(30, 0.0, 1, x => 0.1 * x + 0.7), none, 4) == [0.0]
  expect scores_of(samples.along(30, 0.0, 1, x => 0.1 * max(x, 7.7)), none, 4).size == 2
}

test "a knot isn't tried if it would leave no point to measure the noise by" {
  expect scores_of(samples.along(4, 1.0, 1, x => x), none, 4).size == 1
  expect scores_of(samples.along(5, 1.0, 1, x => x), none, 4).size == 2
}

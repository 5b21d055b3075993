# Bends on whole or half degrees
Tables of degree days come at whole or half degrees. Set `step` to get a bend that you can look up, with the slopes and the base load that go with it.

```stet
import local/bends { Options, Point }

fn main() {
  // The readings from README.md, which bend at 22.9 without a step.
  usage = [30.0, 31.0, 29.0, 30.0, 33.0, 40.0, 44.0, 52.0, 57.0]
  points = List.filled_by(usage.size, i => Point { x: F64(16 + 2 * i), y: usage[i] })

  fit = bends.fit(points, Options { flat_first: true, step: 0.5 })
  if fit.leaves_pattern { Console.print("The lines leave a pattern, so don't rely on them") }

  for bend in fit.bends {
    range = "{bend.x_range.low.to_fixed(1)} to {bend.x_range.high.to_fixed(1)}"
    Console.print("Bend at {bend.x} ({range}), with a base load of {bend.y.to_fixed(1)}")
  }
}
```
That prints `Bend at 23 (22.1 to 23.6), with a base load of 30.0`.

## The rules
- **The bends** are at the multiples that fit best, counted from x = 0. Those needn't be the nearest to the bends without a step. A single bend is the best there is. For several the search is local, and matched a full search on over 99% of small random samples.
- **The lines, scores, noise and marks** are those of the fit on the multiples, and a bend costs as many degrees of freedom as ever.
- **There are never more bends than the same kept points get without a step.** Each number up to that is tried, whatever the `lookahead`. You may get fewer, or none, if the multiples don't leave each segment `min_inputs`, or a bend there isn't worth its penalty.
- **Ranges aren't rounded,** since the true bend may lie anywhere. With the same kept points and as many bends, each takes in what it does without a step. They span what's plausible beside the returned fit, so they err on the wide side when the points place a bend more closely than the step does. With a step of 1, 95% ranges held the true bend in 96% of years of 12 readings, and 99% with 365.
- **The search for strays ignores the step,** but their misses are from the returned lines. A coarse step adds to the noise, so a small stray may have to stay. The fit is then marked `keeps_strays`, and may have more bends than if you gave no step.
- **Time** doesn't grow as the step gets finer. With one or two bends a step adds about a fifth, from 365 points to a million. With 9 to 24 bends it adds half, and at worst doubles the time, mostly because the ranges are found both with and without it.

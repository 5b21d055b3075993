# bends
A Stet package that fits connected straight segments to weighted points. It finds where they bend, decides how many bends the data can support, and gives a plausible range for each bend and slope.

Add it to your project with `stet add PATH_TO_THIS_FOLDER local/bends`.

```stet
import local/bends { Options, Point }

fn main() {
  // Energy use at 16, 18, 20 °C and so on. It's flat until the cooling starts.
  usage = [30.0, 31.0, 29.0, 30.0, 33.0, 40.0, 44.0, 52.0, 57.0]
  points = List.filled_by(usage.size, i => Point { x: F64(16 + 2 * i), y: usage[i] })

  fit = bends.fit(points, Options { flat_first: true })
  for bend in fit.bends {
    range = "{bend.x_range.low.to_fixed(1)} to {bend.x_range.high.to_fixed(1)}"
    warning = if bend.is_poorly_located { ", poorly located" } else { "" }
    Console.print("Bend at {bend.x.to_fixed(1)} ({range}){warning}")
  }
}
```
That prints `Bend at 22.9 (22.1 to 23.6)`. [demo/main.stet](demo/main.stet) fits a year of heating bills, with weights. Build it with `stet build demo/main.stet -o tmp/demo`.

## What goes in
`fit(points, options)` takes points in any order, and they may share an x. A point's `weight` is 1 unless you give one. Weights are relative precisions, so the mean of four readings has four times the weight of one. A point of weight 0 is left out.

| Option | Default | Meaning |
|-|-|-|
| `flat_first`, `flat_last` | false | The segment with the smallest, or the largest, xs is flat. |
| `min_inputs` | 3 | The fewest distinct xs in a segment, from 2 up. |
| `max_bends` | none | The most bends to try. |
| `confidence` | 0.95 | How often a range should hold the true value. |
| `penalty` | 2.0 | Each bend adds this many times ln(number of points) to the score. Raise it for fewer bends. |
| `lookahead` | 4 | How many more bends than the best fit so far are tried. Raise it for a shape that only pays off with many, such as a long sawtooth. |

It fails with a `Problem` for a number that isn't finite, a negative weight, a bad option, too little data, or numbers so extreme that a float can't hold the fit.

## What comes out
| In a `Fit` | Meaning |
|-|-|
| `segments` | From left to right, each with its `start`, `end`, `slope` and `slope_range`. |
| `bends` | Each with its `x`, `y` and `x_range`. `is_poorly_located` says that the range reaches an end of the data. There may be none. |
| `scores` | The penalized score with 0 bends, 1 bend and so on. The lowest won. |
| `noise` | The estimated standard deviation of y at a point of weight 1. |
| `predict(x)` | The fitted y. Beyond the data, the nearest segment carries on. |

## How it works, and how far to trust it
- **The search.** The fit is weighted least squares. A single bend is the best there is, on or between the points. Several are placed by a coarse scan and then refined, which isn't exhaustive: it matched a full search on over 99% of small random samples.
- **The score** for n points is `n ln(variance / variance with no bends) + penalty × bends × ln(n)`, where a variance is the weighted squared error per degree of freedom. A noisy straight line got a false bend in about 8% of trials with 12 points, 4% with 30, and under 1% with 100.
- **A range** spans the values that, with all else refitted, an F test can't reject. With several bends, that refitting is a local search too. In trials, 95% ranges held the truth about 95% of the time for one clear bend, and about 91% for a faint one or for two. They take the number of bends as known and the noise as independent. Readings that drift together will give too many bends, and ranges that are too narrow.
- **Time.** With one or two bends, 365 points take about 0.05 s, 100,000 take 1 s, and a million take 5 s and 220 MB. Time grows faster than the number of bends, and 30 in 2,000 points take about 8 s. So set `max_bends` for a smooth curve with little noise, where each further bend helps.

## What's checked
**Proved,** of every fit that's returned:
- Neighboring segments share their end exactly, and the bend is there.
- The score for its number of bends is below each score for fewer, and no higher than any that was tried for more. That the scores are worked out rightly is only tested.
- A bend is marked as poorly located exactly when its range reaches the start of the first segment or the end of the last. That those are the ends of the data is only tested.
- It has at most `max_bends` bends, and none of its points had a NaN, an infinity or a negative weight.

**Checked on every call:** each segment covers at least `min_inputs` distinct xs, and the corners, slopes, scores and noise are finite.

**Only tested:** that good input gets a fit, that flat segments are flat, and all the numbers. Slopes, positions, scores and the edges of ranges are compared with a plain regression and a full search (tests/plain.tests). test/statistics.stet counts false bends, and how often ranges hold the truth.

# bends
A Stet package that fits connected straight segments to weighted points. It finds where they bend, decides how many bends the data can support, and gives a plausible range for each bend and slope.

Add it to your project with `stet add PATH_TO_THIS_FOLDER local/bends`. That can take a minute, as it proves again that the package can't panic.

```stet
import local/bends { Options, Point }

fn main() {
  // Energy use at 16, 18, 20 °C and so on. It's flat until the cooling starts.
  usage = [30.0, 31.0, 29.0, 30.0, 33.0, 40.0, 44.0, 52.0, 57.0]
  points = List.filled_by(usage.size, i => Point { x: F64(16 + 2 * i), y: usage[i] })

  fit = bends.fit(points, Options { flat_first: true })
  if fit.leaves_pattern { Console.print("The lines leave a pattern, so don't rely on them") }

  for bend in fit.bends {
    range = "{bend.x_range.low.to_fixed(1)} to {bend.x_range.high.to_fixed(1)}"
    warning = if bend.is_poorly_located { ", poorly located" } else { "" }
    Console.print("Bend at {bend.x.to_fixed(1)} ({range}){warning}")
  }
}
```
That prints `Bend at 22.9 (22.1 to 23.6)`. [demo/main.stet](demo/main.stet) fits a year of heating bills, with weights. Build it with `stet build demo/main.stet -o tmp/demo`.

## What goes in
`fit(points, options)` takes points in any order, and they may share an x. A point's `weight` is 1 unless you give one. Weights are relative precisions, so the mean of four readings has four times the weight of one, and multiplying them all by one number changes only `noise`. A point of weight 0 is left out. To pin the line to a point, 1e12 times the usual weight is plenty, and 1e20 or more can hide a bend.

| Option | Default | Meaning |
|-|-|-|
| `flat_first`, `flat_last` | false | The segment with the smallest, or the largest, xs is flat. |
| `min_inputs` | 3 | The fewest distinct xs in a returned segment, from 2 up. |
| `max_bends` | 24 | The most bends to try, or `none` for no limit. |
| `confidence` | 0.95 | How often a range should hold the true value. |
| `penalty` | 2.0 | Each bend adds this many times ln(number of points) to the score. Raise it for fewer bends. |
| `lookahead` | 4 | How many more bends than the best fit so far are tried. While that fit leaves a pattern, the search goes on regardless, as far as `max_bends` and the data allow. |

It fails with a `Problem` for a number that isn't finite, a negative weight, a bad option, too little data, or numbers so extreme that a float can't hold the fit.

## What comes out
| In a `Fit` | Meaning |
|-|-|
| `segments` | From left to right, each with its `start`, `end`, `slope` and `slope_range`. |
| `bends` | Each with its `x`, `y` and `x_range`. `is_poorly_located` says that the range reaches an end of the data. There may be none. |
| `scores` | The penalized score with 0 bends, 1 bend and so on. The lowest won. |
| `noise` | The estimated standard deviation of y at a point of weight 1. |
| `leaves_pattern` | Neighboring points miss the lines on the same side far more than chance allows. See below for what to do. |
| `predict(x)` | The fitted y. Beyond the data, the nearest segment carries on. |

### If a fit leaves a pattern
It's still the best by the score, and every number of bends that your limits allow was tried. But the lines don't describe the points, so don't rely on its bends, ranges or noise. Plot the residuals, `y - fit.predict(x)`, to see why.
- **The shape has more bends than were allowed.** If `scores` has `max_bends + 1` entries, raise `max_bends` or set it to `none`. Otherwise the data had no room for more, and a lower `min_inputs` may help.
- **An option holds the fit back,** such as a flat end that isn't flat, or a high `penalty`.
- **It's a smooth curve, or the readings drift together.** More bends would only chase it. Transform y, average the readings over longer periods, or use another kind of model. Bills that repeat each year are better fitted against the temperature than against the month.

## How it works, and how far to trust it
- **The search.** The fit is weighted least squares. A single bend is the best there is, on or between the points. Several are placed by a coarse scan and then refined, which isn't exhaustive: it matched a full search on over 99% of small random samples.
- **The score** for n points is `n ln(variance / variance with no bends) + penalty × bends × ln(n)`, where a variance is the weighted squared error per degree of freedom. A noisy straight line got a false bend in about 8% of trials with 12 points, 4% with 30, and under 1% with 100.
- **A pattern** is judged by one rule. At each distinct x, take the weighted mean of the residuals, times the root of the weight there. Multiply each of those misses by the next. The fit leaves a pattern if the sum of the products is over `3 - 3 / sqrt(number of distinct xs)` times the root of their sum of squares. Residuals that count as rounding are no pattern.
- **The limits of that rule.** Independent noise around a line or one clear bend was marked in under 0.2% of trials with 12, 36 and 365 points, including shared xs and unequal weights. But an unmarked fit may still be poor. The rule seldom sees anything in a dozen distinct xs, and doesn't see a shape that repeats every four points or fewer, or that only a few points miss. One wild point can hide a pattern. Of drawn seasonal shapes of 24 to 60 points that needed a longer search, it missed about 1%. A higher `lookahead` finds those. In very long data, even a slight curve or drift is a pattern.
- **A range** spans the values that, with all else refitted, an F test against the returned fit can't reject. The refits have as many bends and the same flat limits, but `min_inputs` doesn't bind them. For a bend's range, their bends need only be in order and within the data. For a slope's, each segment has to cover two distinct xs, which keeps the range finite. So a true slope that rests on fewer than two inputs may lie outside its range.
- **With several bends, that refitting is a local search too.** On twelve points, some range fell short of a full search's in under 1% of years of bills with two bends. For ragged samples it was about 2% with two bends, and 8% with three. In longer data, a range left out a distant plausible fit in about 2% of samples with two faint bends in 120 points, and 3% to 7% with three or four bends and a stray point. That rose to 15% for two bends that a `penalty` of 0 put in bare noise. Such a miss can leave a bend unmarked, and can depend on the units. Mirroring x changed a bend's mark in 1% to 3% of drawn bills that got three or four bends, and in 2 of 39,000 with fewer.
- **How often ranges hold the truth.** In trials, 95% ranges did about 95% of the time for one clear bend, and about 91% for a faint one or for two. On twelve monthly bills with two bends 3 to 8 degrees apart, they held each true bend, and the flat middle's slope, about 97% of the time with noise of 1, and 92% with noise of 3. Those bills rose from 100 by 6 or 8 a degree, and only the years that got two bends are counted, which were 83% and 65% of 2,000. Ranges take the number of bends as known and the noise as independent. Readings that drift together will give too many bends, and ranges that are too narrow.
- **Time.** With one or two bends, 365 points take about 0.06 s, 100,000 take 1 s, and a million take 5 s and 220 MB. Time grows faster than the number of bends that are tried, and a fit that leaves a pattern tries them all. With the default of 24, an exact parabola takes 3 s for 365 points, and a random walk takes 2 s for 1,000 and 14 s for 100,000. With no limit, that parabola takes 40 s, and over four minutes for 700 points.

## What's checked
**Proved,** for any points and options:
- The package never panics, and every call finishes. Running out of memory isn't covered, and nor is how long a call takes.
- Bad input is refused. Good input gets a fit or is refused as `too_extreme`, and every other refusal gives a true reason. Input is good if the options are in range, the numbers are finite, no weight is negative, and there are `min_inputs` distinct xs and a point to spare for the noise. That ordinary numbers are never `too_extreme` is only tested.

**Proved,** of every fit that's returned:
- The segments run from the smallest x of positive weight to the largest. Neighbors share their end exactly, the bend is there, and `predict` passes through each end. It only gives a NaN for a NaN.
- Each segment has at least `min_inputs` distinct xs of its own. One that's right at a bend counts for only one side.
- A segment that was asked to be flat has ends of one height, a slope of 0 and a slope's range of just 0.
- Every number is finite, and each range holds its estimate. The bends' ranges are within the data, and neither edge of one is left of the same edge of the one before. How wide a range should be is only tested.
- A bend is marked as poorly located exactly when the range that was found reaches an end of the data.
- The score for its number of bends is below each score for fewer, and no higher than any that was tried for more. That the scores are worked out rightly, and that an unmarked fit has tried its `lookahead`, is only tested.
- It has at most `max_bends` bends.
- If it's marked as leaving a pattern, it has a score for every number of bends that `max_bends`, `min_inputs` and the number of points allow. That the right fits are marked is only tested.

**Checked on every call:** that no number of the fit has overflowed, and that the two fitted lines at each bend agree but for rounding. If not, the fit is refused as `too_extreme`.

**Only tested:** that the numbers are right. No proof says that the fit is the least-squares one, that a slope matches its segment's ends, or that a range spans what's plausible and never stops just for `min_inputs`.
- Slopes, positions, scores and the edges of ranges are compared with a plain regression and a full search (tests/plain.tests).
- Bends' ranges get that full search on up to 120 points with one or two bends, and on twelve with three. With four or five bends, on 15 to 18 points, they're mostly compared with the fits that bend at inputs. Slopes' ranges get it on small samples, and with one bend are checked gap by gap on up to 90 points.
- The mark for a pattern is compared with the rule, worked out from that plain regression.
- Drawn weights are multiplied by drawn numbers, and only the noise may change. That rests on rounding their ratios, and NOTES.md has the rare case where it could fail.
- test/statistics.stet counts false bends, and how often ranges hold the truth. test/patterns.stet counts false patterns.

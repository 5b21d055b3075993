# bends
This Stet package fits connected straight segments to weighted points, and finds where they bend. For example, a building's energy use stays flat until the weather turns cold and then climbs, and the interesting number is where that starts. The package decides how many bends the data can support, and gives a plausible range for each bend and slope. If you ask, it also sets aside bad readings, which it calls strays, or puts each bend at a multiple of a step, such as a whole degree.

## How to fit some points
Add the package to your project with `stet add PATH_TO_THIS_FOLDER local/bends`. That can take a minute, as it proves again that the package can't panic. Then save this as src/main.stet, and run it with `stet run src/main.stet`.

```stet
import local/bends { Options, Point }

fn main() {
  // Energy use at 16, 18, 20 °C and so on. It's flat until the cooling starts.
  usage = [30.0, 31.0, 29.0, 30.0, 33.0, 40.0, 44.0, 52.0, 57.0]
  points = List.filled_by(usage.size, i => Point { x: F64(16 + 2 * i), y: usage[i] })

  fit = bends.fit(points, Options { flat_first: true })
  if fit.leaves_pattern { Console.print("The lines leave a pattern, so don't rely on them") }

  for bend in fit.bends {
    range = "{bend.x_range.low.to_fixed(1)} to {bend.x_range.high.to_fixed(1)}"
    warning = if bend.is_poorly_located { ", poorly located" } else { "" }
    Console.print("Bend at {bend.x.to_fixed(1)} ({range}){warning}")
  }
}
```
That prints `Bend at 22.9 (22.1 to 23.6)`. For a longer example, [demo/main.stet](demo/main.stet) fits a year of heating bills, with weights. Run it from this folder with `stet run demo/main.stet`.

## What is proved, and what is only tested
The proofs say that a call can't crash, and that a fit is well formed and keeps to your limits. **That its numbers are right is only tested.**

### Proved for any points and options
- The package never panics, and every call finishes. Running out of memory isn't covered, and nor is how long a call takes.
- Bad input is refused. Good input gets a fit or is refused as `too_extreme`, and every other refusal gives a true reason. Input is good if the options are in range, the numbers are finite, no weight is negative, and there are `min_inputs` distinct xs and a point to spare for the noise.
- The segments run from the smallest x of positive weight to the largest. Neighbors meet exactly at their bend, and `predict` passes through each segment's ends. It only gives a NaN for a NaN.
- There are at most `max_bends` bends. Each segment has at least `min_inputs` distinct xs of its own, and one that's right at a bend counts for only one side.
- A segment that you asked to be flat has ends of one height, a slope of 0 and a slope's range of just 0.
- Every number is finite, and each range holds its estimate. The bends' ranges are within the data, and both of their edges are in the order of the bends.
- A bend is marked as poorly located exactly when the range that was found reaches an end of the data.
- The fit's score is below each score for fewer bends, and no higher than any that's listed for more. If it has no step and is marked as leaving a pattern, it has a score for every number of bends that `max_bends`, `min_inputs` and the number of points allow.

If you allow strays, those sentences about a fit describe the points that were kept. These are proved too:
- Apart from `strays` and `keeps_strays`, the fit is exactly the one that you'd get by giving its strays a weight of 0 and allowing none. Allowing strays never changes whether a call is refused.
- No more points go than `max_strays`, or than a quarter of those of positive weight. Each has a positive weight, and its miss is its y less the prediction. With `max_strays` at 0, `keeps_strays` is false.

If you give a step, these are proved as well:
- Each bend is a multiple of the step, but for rounding in the last digit.
- There are no more bends than the same kept points get with no step and no strays allowed. If there are as many, each range takes in that fit's. But a step can change which points are kept, so a call that allows strays may get more bends with a step than without.
- A step never turns a refusal into a fit. One that's finite and more than 0 turns a fit into a refusal only where a straight line (`max_bends: 0`, with no step) is refused too.

### Checked on every call
A fit is refused as `too_extreme` if one of its numbers has overflowed, or if the two lines at a bend differ by more than rounding. A stray stays in the fit unless it misses the returned lines by more than three times the noise, divided by the root of its weight.

### Only tested
No proof covers these, and [the tests](#how-its-tested) only try them on samples:
- The fit is the least-squares one, each slope matches its segment's ends, and `predict` follows the lines between and beyond those ends. With several bends, the search sometimes misses the best fit.
- A range spans what's plausible, holds the truth about as often as it should, and never stops just for `min_inputs`.
- The scores are worked out rightly, the right fits are marked as leaving a pattern, and an unmarked fit has tried its `lookahead`.
- The right strays go, in the right order, and the right fits are marked as keeping some. An unmarked fit may still hold a wild point, and a good point may be listed as a stray, in [these known ways](docs/strays.md#limits).
- A step picks the best multiples, and tries each number of bends.
- Ordinary numbers are never refused as `too_extreme`.

## What goes in
`fit(points, options)` takes points in any order, and they may share an x. A point's `weight` is 1 unless you give one. Weights are relative precisions, so the mean of four readings has four times the weight of one, and multiplying them all by one number changes only `noise`. A point of weight 0 is left out. To pin the line to a point, 1e12 times the usual weight is plenty, and 1e20 or more can hide a bend. If you allow strays, a pinned point that disagrees with the rest may be set aside like any other.

| Option | Default | Meaning |
|-|-|-|
| `flat_first`, `flat_last` | false | The segment with the smallest, or the largest, xs is flat. |
| `min_inputs` | 3 | The fewest distinct xs in a returned segment, from 2 up. |
| `max_bends` | 24 | The most bends to try, or `none` for no limit. |
| `confidence` | 0.95 | How often a range should hold the true value. |
| `penalty` | 2.0 | Each bend adds this many times ln(number of points) to the score. Raise it for fewer bends. |
| `lookahead` | 4 | How many more bends than the best fit so far are tried. While that fit leaves a pattern, the search goes on regardless, as far as `max_bends` and the data allow. |
| `max_strays` | 0 | The most points that may be set aside as [strays](docs/strays.md). At 0, none are looked for. |
| `step` | none | Puts each bend at a [whole multiple](docs/steps.md) of this, which has to be finite and more than 0. |

It fails with a `Problem` for a number that isn't finite, a negative weight, a bad option, too little data, or numbers so extreme that a float can't hold the fit. Allowing strays doesn't change what's refused. Nor does a step, unless a float can't hold even a straight line through the points.

## What comes out
| In a `Fit` | Meaning |
|-|-|
| `segments` | From left to right, each with its `start`, `end`, `slope` and `slope_range`. |
| `bends` | Each with its `x`, `y` and `x_range`. `is_poorly_located` says that the range reaches an end of the data. There may be none. |
| `scores` | The penalized score with 0 bends, 1 bend and so on. The lowest won. |
| `noise` | The estimated standard deviation of y at a point of weight 1. |
| `leaves_pattern` | Neighboring points miss the lines on the same side far more than chance allows, so don't rely on the fit. See [what to do](docs/method.md#if-a-fit-leaves-a-pattern). |
| `strays` | The points that were set aside, in the order that you gave them. Each has its `position` in your list, from 0, and its `miss`, which is `y - fit.predict(x)`. The rows above describe only the points that were kept. |
| `keeps_strays` | More strays were found than could go, so some are still in the fit. See [what to do](docs/strays.md#if-a-fit-keeps-strays). |
| `predict(x)` | The fitted y. Beyond the data, the nearest segment carries on. |

## The finer rules, rates and times
- [docs/method.md](docs/method.md) explains the search, the score, patterns and ranges, with how often each is wrong and how long a fit takes.
- [docs/strays.md](docs/strays.md) shows how to set bad readings aside, and gives the rule, its limits and its cost.
- [docs/steps.md](docs/steps.md) shows how to put bends on whole or half degrees.
- [NOTES.md](NOTES.md) has the rules that must always hold, and a few for rare cases. [AGENTS.md](AGENTS.md) is a map of the code.

## How it's tested
- Slopes, positions, scores and the edges of ranges are compared with a plain regression and a full search (tests/plain.tests).
- Bends' ranges get that full search on up to 120 points with one or two bends, and on twelve with three. With four or five bends, on 15 to 18 points, they're mostly compared with the fits that bend at inputs. Slopes' ranges get it on small samples, and with one bend are checked gap by gap on up to 90 points.
- The mark for a pattern is compared with the rule, worked out from that plain regression.
- Drawn weights are multiplied by drawn numbers, and only the noise may change. That rests on rounding their ratios, and NOTES.md has the rare tie that's exempt.
- test/statistics.stet counts false bends, and how often ranges hold the truth. test/patterns.stet counts false patterns.
- Fits with a step are compared with the plain regression, and their bends with a full search of the multiples. test/steps.stet times them, and counts how often ranges hold the truth.
- Drawn points with strays are shuffled and have their weights scaled, and the same points have to go. test/strays.stet counts how often just the bad readings do, in drawn years. test/obvious_strays.stet does that for dropouts that a bend could follow, and for short segments that should stay. test/stray_times.stet and slow/steep_curves.stet time the search.

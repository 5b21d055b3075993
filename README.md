# bends
A Stet package that fits connected straight segments to weighted points. It finds where they bend, decides how many bends the data can support, and gives a plausible range for each bend and slope.

Add it to your project with `stet add PATH_TO_THIS_FOLDER local/bends`. That can take a minute, as it proves again that the package can't panic.

```stet
import local/bends { Options, Point }

fn main() {
  // Energy use at 16, 18, 20 °C and so on. It's flat until the cooling starts.
  usage = [30.0, 31.0, 29.0, 30.0, 33.0, 40.0, 44.0, 52.0, 57.0]
  points = List.filled_by(usage.size, i => Point { x: F64(16 + 2 * i), y: usage[i] })

  fit = bends.fit(points, Options { flat_first: true })
  if fit.leaves_pattern { Console.print("The lines leave a pattern, so don't rely on them") }

  for bend in fit.bends {
    range = "{bend.x_range.low.to_fixed(1)} to {bend.x_range.high.to_fixed(1)}"
    warning = if bend.is_poorly_located { ", poorly located" } else { "" }
    Console.print("Bend at {bend.x.to_fixed(1)} ({range}){warning}")
  }
}
```
That prints `Bend at 22.9 (22.1 to 23.6)`. [demo/main.stet](demo/main.stet) fits a year of heating bills, with weights. Build it with `stet build demo/main.stet -o tmp/demo`.

## What goes in
`fit(points, options)` takes points in any order, and they may share an x. A point's `weight` is 1 unless you give one. Weights are relative precisions, so the mean of four readings has four times the weight of one, and multiplying them all by one number changes only `noise`. A point of weight 0 is left out. To pin the line to a point, 1e12 times the usual weight is plenty, and 1e20 or more can hide a bend. If you allow strays, a pinned point that disagrees with the rest may be set aside like any other.

| Option | Default | Meaning |
|-|-|-|
| `flat_first`, `flat_last` | false | The segment with the smallest, or the largest, xs is flat. |
| `min_inputs` | 3 | The fewest distinct xs in a returned segment, from 2 up. |
| `max_bends` | 24 | The most bends to try, or `none` for no limit. |
| `confidence` | 0.95 | How often a range should hold the true value. |
| `penalty` | 2.0 | Each bend adds this many times ln(number of points) to the score. Raise it for fewer bends. |
| `lookahead` | 4 | How many more bends than the best fit so far are tried. While that fit leaves a pattern, the search goes on regardless, as far as `max_bends` and the data allow. |
| `max_strays` | 0 | The most points that may be set aside as [strays](#strays). At 0, none are looked for. |
| `step` | none | Puts each bend at a [whole multiple](#bends-on-whole-or-half-degrees) of this, which has to be finite and more than 0. |

It fails with a `Problem` for a number that isn't finite, a negative weight, a bad option, too little data, or numbers so extreme that a float can't hold the fit. Allowing strays doesn't change what's refused. Nor does a step, unless a float can't hold even a straight line through the points.

## What comes out
| In a `Fit` | Meaning |
|-|-|
| `segments` | From left to right, each with its `start`, `end`, `slope` and `slope_range`. |
| `bends` | Each with its `x`, `y` and `x_range`. `is_poorly_located` says that the range reaches an end of the data. There may be none. |
| `scores` | The penalized score with 0 bends, 1 bend and so on. The lowest won. |
| `noise` | The estimated standard deviation of y at a point of weight 1. |
| `leaves_pattern` | Neighboring points miss the lines on the same side far more than chance allows. See below for what to do. |
| `strays` | The points that were set aside, in the order that you gave them. Each has its `position` in your list, from 0, and its `miss`, which is `y - fit.predict(x)`. The rows above describe only the points that were kept. |
| `keeps_strays` | More strays were found than could go, so some are still in the fit. See below for what to do. |
| `predict(x)` | The fitted y. Beyond the data, the nearest segment carries on. |

### If a fit leaves a pattern
It's still the best by the score, and every number of bends that your limits allow was tried. But the lines don't describe the points, so don't rely on its bends, ranges or noise. Plot the residuals, `y - fit.predict(x)`, to see why.
- **The shape has more bends than were allowed.** If `scores` has `max_bends + 1` entries, raise `max_bends` or set it to `none`. Otherwise the data had no room for more, and a lower `min_inputs` may help. A `step` limits the number of bends too, so first see whether the mark goes without it.
- **An option holds the fit back,** such as a flat end that isn't flat, a high `penalty`, or a `step` that's too coarse.
- **It's a smooth curve, or the readings drift together.** More bends would only chase it. Transform y, average the readings over longer periods, or use another kind of model. Bills that repeat each year are better fitted against the temperature than against the month.

## Bends on whole or half degrees
Tables of degree days come at whole or half degrees. Set `step` to get a bend that you can look up, with the slopes and the base load that go with it.

```stet
import local/bends { Options, Point }

fn main() {
  // The bills from above, which bend at 22.9 without a step.
  usage = [30.0, 31.0, 29.0, 30.0, 33.0, 40.0, 44.0, 52.0, 57.0]
  points = List.filled_by(usage.size, i => Point { x: F64(16 + 2 * i), y: usage[i] })

  fit = bends.fit(points, Options { flat_first: true, step: 0.5 })
  if fit.leaves_pattern { Console.print("The lines leave a pattern, so don't rely on them") }

  for bend in fit.bends {
    range = "{bend.x_range.low.to_fixed(1)} to {bend.x_range.high.to_fixed(1)}"
    Console.print("Bend at {bend.x} ({range}), with a base load of {bend.y.to_fixed(1)}")
  }
}
```
That prints `Bend at 23 (22.1 to 23.6), with a base load of 30.0`.

- **The bends** are at the multiples that fit best, counted from x = 0. Those needn't be the nearest to the bends without a step. A single bend is the best there is. For several the search is local, and matched a full search on over 99% of small random samples.
- **The lines, scores, noise and marks** are those of the fit on the multiples, and a bend costs as many degrees of freedom as ever.
- **There are never more bends than the same kept points get without a step.** Each number up to that is tried, whatever the `lookahead`. You may get fewer, or none, if the multiples don't leave each segment `min_inputs`, or a bend there isn't worth its penalty.
- **Ranges aren't rounded,** since the true bend may lie anywhere. With the same kept points and as many bends, each takes in what it does without a step. They span what's plausible beside the returned fit, so they err on the wide side when the points place a bend more closely than the step does. With a step of 1, 95% ranges held the true bend in 96% of years of 12 readings, and 99% with 365.
- **The search for strays ignores the step,** but their misses are from the returned lines. A coarse step adds to the noise, so a small stray may have to stay. The fit is then marked `keeps_strays`, and may have more bends than if you gave no step.
- **Time** doesn't grow as the step gets finer. With one or two bends a step adds about a fifth, from 365 points to a million. With 9 to 24 bends it adds half, and at worst doubles the time, mostly because the ranges are found both with and without it.

## Strays
One mistyped bill or dropped reading can add bends and widen ranges. Set `max_strays` to fit without such points, and to learn which they were.

```stet
import local/bends { Options, Point }

fn main() {
  // The bills from above, but 40 was typed as 400.
  usage = [30.0, 31.0, 29.0, 30.0, 33.0, 400.0, 44.0, 52.0, 57.0]
  points = List.filled_by(usage.size, i => Point { x: F64(16 + 2 * i), y: usage[i] })

  fit = bends.fit(points, Options { flat_first: true, max_strays: 2 })
  if fit.keeps_strays { Console.print("Some strays are still in the fit, so don't rely on it") }

  for stray in fit.strays {
    Console.print("Check bill {stray.position}, which is off by {stray.miss.to_fixed(0)}")
  }
}
```
That prints `Check bill 5, which is off by 361`. The rest of the fit is just what you'd get by giving that bill a weight of 0.

No more go than `max_strays`, or than a quarter of the points of positive weight. The worst go first, by their miss times the root of their weight. A stray stays if the rest couldn't be fitted without it, or if it would miss the returned lines by no more than `3 × noise / sqrt(weight)`.

### If a fit keeps strays
Those that stayed still pull on its bends, ranges and noise, so don't rely on them. The list may even be empty, since strays that stay can raise the noise until no other may go.
- **If `max_strays` is under a quarter of your points,** raise it.
- **If you gave a `step`,** see whether they go without it. If so, give them a weight of 0.
- **Otherwise too many readings are bad, or the rest have too few inputs.** Look at the largest residuals, mend those points or give them a weight of 0, and fit again. If they look right, see the limits below.

### The rule
**A stray misses the fit of the others by more than chance allows, and doesn't line up with its neighbors.**
- **The miss** is counted in standard errors, which allow for the point's weight and for the doubt about the line there. So a distant or heavy point that agrees is safe. The limit is Student's t for a chance of 1 in `100 × points × points held back`. For one stray, that's about 5.2 among 12 points, and 4.3 among 365. A miss that counts as rounding is none.
- **The others.** We first hold back the third of the points that the fit supports least, which includes any that a bend reaches out to. Each comes back once it's within the limit, and the fit is redone, until no more do. Then those that miss by over twice their noise are held back for a second trial.
- **Jumps.** A fit can bend to follow a dropout, and then hardly misses it. So if the largest jump between neighboring inputs stands out, the short run on either side of it is held back for a trial too. It stays out if the rest miss it by over 6 standard errors and fit far better without it. That's done up to four times.
- **Groups.** Last, held points that are next to each other come back if the fit can take them in with no more bends, and hardly more noise. The three likeliest groups are tried, with and without their worst point.
- **Lining up** means being one of `min_inputs` neighboring inputs that are straight, to within the noise or a twentieth of their rise. Either all of them are off the fit, or they're spread out and the others lead to the point. One wild input among them is skipped. A run that jumps away from the fit, as dropouts in a row do, has to be twice as long.

These rates are for drawn years with one bend and a flat end, where a bad reading is 0 or double, and so is off by 16 or more times the noise.

| Readings | Clean years that lose a point | Years where just the bad readings go |
|-|-|-|
| 8 | 0.6% | 90% with one bad |
| 12 | 1.3% | 99.5% with one, 96% with two, 88% with three |
| 36 | 1.3% | 99% with one to three |
| 365 | under 1% | over 99% with 4 or 15, and about 80% with 80 |

With 4 or 15 bad in 365, the fit had one bend, whose range held the truth, in about 95% of years. Just the bad readings also went in 98% or more of trials with dropouts beside a -9999, a dropout at the end of a rise, or five dropouts in a row among 24 readings.

**It can miss strays,** and then there's no mark.
- Six points or fewer seldom show one. Among twelve, a miss of 7 times the noise was found in about 70% of years, and an x that read -99 in 86%.
- Strays that line up stay.
- A long outage stays, and good readings beside it may go. That's six dropouts at neighboring inputs or more, unless you raise `min_inputs`.
- A dropout just before a steep rise may stay, since it's near the rising line carried backward.
- With only just enough distinct xs for a bend, a bad reading can stay and hide the bend, even beside a good one at the same x. With two readings at each of six xs, that was 5% of trials.
- With a bend every four or five points, a miss of 20 times the noise was found in about 60% to 80% of trials, and two such misses in under half.
- If more than a third of the points are bad, they may hide each other.

**It can take good points,** mostly where lines with even noise don't describe them.
- Twelve clean readings with two close bends lost a point in 2% of years with noise of 3, and 9% with noise of 1. A bend with just three inputs after it, or with four in two pairs, lost one in up to 3% of trials.
- Seven to twelve exact points at uneven xs, given once or twice, lost a point or were marked as keeping strays in about 1 of 500 trials, even where the returned lines pass through them all.
- The tip of a rounded peak that's only a few inputs wide usually goes, if the noise is low.
- The weights have to describe the noise. If half of the points lie exactly on a line, as use that's 0 all summer does, the noise seems tiny, and many of the rest may go. Twelve such clean bills lost a point in 40% of years, however much the zeros weighed. Readings that are rounded to twice their noise lost points in over a third of trials, for the same reason.

For such data, allow no strays. Or, if you can tell which points are exact, fit twice:
1. Look for strays with the exact points at a weight of 0, and without the flat end that they made. Those clean bills then lost a point in 1% of years, and a doubled winter bill was the only stray in 98% to 99% with noise of 3. With noise of 6, that was only about 72% to 77%.
2. Fit all the points with no strays allowed, and a weight of 0 for just the strays that you found.

### What it costs
A call fits all the points, searches for strays by some 8 to 25 rougher fits, and then fits the rest. How many strays you allow hardly matters.
- **With a bend or two,** that takes about seven times as long as with no strays allowed: 0.2 s for 365 points, 2.5 s for 100,000 and 20 s for a million. A year of hourly readings with 100 dropouts takes 0.2 s.
- **Readings on two levels take up to twenty times as long.** A year of hours with lower weekends takes 1.2 s, against 0.07 s.
- **On a curve or a random walk,** the search adds a second or so for 1,000 points, and 3 s for 8,760. But the rest may need far more bends than all the points did, and their fit is then most of the time. 1,000 counts by rank take 4 s, against 0.3 s with no strays allowed, and 8,760 such points take 25 s, against 2 s.
- **Very wild noise** takes about three times as long, which is 40 s for 100,000 points.

## How it works, and how far to trust it
- **The search.** The fit is weighted least squares. A single bend is the best there is, on or between the points. Several are placed by a coarse scan and then refined, which isn't exhaustive: it matched a full search on over 99% of small random samples.
- **The score** for n points is `n ln(variance / variance with no bends) + penalty × bends × ln(n)`, where a variance is the weighted squared error per degree of freedom. A noisy straight line got a false bend in about 8% of trials with 12 points, 4% with 30, and under 1% with 100.
- **Rounding** adds no bend, except that exact points on xs as large as timestamps can get an extra one if their weights are 100 or more times apart.
- **A pattern** is judged by one rule. At each distinct x, take the weighted mean of the residuals, times the root of the weight there. Multiply each of those misses by the next. The fit leaves a pattern if the sum of the products is over `3 - 3 / sqrt(number of distinct xs)` times the root of their sum of squares. Residuals that count as rounding are no pattern.
- **The limits of that rule.** Independent noise around a line or one clear bend was marked in under 0.2% of trials with 12, 36 and 365 points, including shared xs and unequal weights. But an unmarked fit may still be poor. The rule seldom sees anything in a dozen distinct xs, and doesn't see a shape that repeats every four points or fewer, or that only a few points miss. One wild point can hide a pattern. With too few distinct inputs for a bend, a plain misfit has no mark, however closely the readings at each x agree. Of drawn seasonal shapes of 24 to 60 points that needed a longer search, it missed about 1%. A higher `lookahead` finds those. In very long data, even a slight curve or drift is a pattern.
- **A range** spans the values that, with all else refitted, an F test against the returned fit can't reject. The refits have as many bends and the same flat limits, but `min_inputs` doesn't bind them. For a bend's range, their bends need only be in order and within the data. For a slope's, each segment has to cover two distinct xs, which keeps the range finite. So a true slope that rests on fewer than two inputs may lie outside its range.
- **With several bends, that refitting is a local search too.** On twelve points, some range fell short of a full search's in under 1% of years of bills with two bends. For ragged samples it was about 2% with two bends, and 8% with three. In longer data, a range left out a distant plausible fit in about 2% of samples with two faint bends in 120 points, and 3% to 7% with three or four bends and a stray point. That rose to 15% for two bends that a `penalty` of 0 put in bare noise. Such a miss can leave a bend unmarked, and can depend on the units. Mirroring x changed a bend's mark in 1% to 3% of drawn bills that got three or four bends, and in 2 of 39,000 with fewer.
- **How often ranges hold the truth.** In trials, 95% ranges did about 95% of the time for one clear bend, and about 91% for a faint one or for two. On twelve monthly bills with two bends 3 to 8 degrees apart, they held each true bend, and the flat middle's slope, about 97% of the time with noise of 1, and 92% with noise of 3. Those bills rose from 100 by 6 or 8 a degree, and only the years that got two bends are counted, which were 83% and 65% of 2,000. Ranges take the number of bends as known and the noise as independent. Readings that drift together will give too many bends, and ranges that are too narrow.
- **Time.** With one or two bends, 365 points take about 0.06 s, 100,000 take 1 s, and a million take 5 s and 220 MB. Time grows faster than the number of bends that are tried, and a fit that leaves a pattern tries them all. With the default of 24, an exact parabola takes 3 s for 365 points, and a random walk takes 2 s for 1,000 and 14 s for 100,000. With no limit, that parabola takes 40 s, and over four minutes for 700 points.

## What's checked
**Proved,** for any points and options:
- The package never panics, and every call finishes. Running out of memory isn't covered, and nor is how long a call takes.
- Bad input is refused. Good input gets a fit or is refused as `too_extreme`, and every other refusal gives a true reason. Input is good if the options are in range, the numbers are finite, no weight is negative, and there are `min_inputs` distinct xs and a point to spare for the noise. That ordinary numbers are never `too_extreme` is only tested.
- Allowing strays never turns a fit into a refusal, or a refusal into a fit.
- A step never turns a refusal into a fit. One that's finite and more than 0 turns a fit into a refusal only where a straight line (`max_bends: 0`, with no step) is refused too.

**Proved,** of every fit that's returned:
- Apart from `strays` and `keeps_strays`, it's exactly the fit that you'd get by giving its strays a weight of 0 and allowing none. So from here on, the data is the points that were kept, except where strays are named.
- There are no more strays than `max_strays`, or than a quarter of the points of positive weight. Each has a positive weight, and its miss is its y less the prediction. With `max_strays` at 0, `keeps_strays` is false. That the right points go, in the right order, and that the right fits are marked, is only tested. So an unmarked fit may still hold a wild point, and a good point may be listed as a stray. [The rule](#the-rule) lists the known ways.
- The segments run from the smallest x of positive weight to the largest. Neighbors share their end exactly, the bend is there, and `predict` passes through each end. It only gives a NaN for a NaN.
- Each segment has at least `min_inputs` distinct xs of its own. One that's right at a bend counts for only one side.
- A segment that was asked to be flat has ends of one height, a slope of 0 and a slope's range of just 0.
- Every number is finite, and each range holds its estimate. The bends' ranges are within the data, and neither edge of one is left of the same edge of the one before. How wide a range should be is only tested.
- A bend is marked as poorly located exactly when the range that was found reaches an end of the data.
- The score for its number of bends is below each score for fewer, and no higher than any that's listed for more. That the scores are worked out rightly, and that an unmarked fit has tried its `lookahead`, is only tested.
- It has at most `max_bends` bends.
- If it has no step and is marked as leaving a pattern, it has a score for every number of bends that `max_bends`, `min_inputs` and the number of points allow. That the right fits are marked is only tested.
- With a step, each bend is a multiple of it, but for rounding in the last digit. That the best multiples are chosen, and that each number of bends is tried, is only tested.
- With a step, it has no more bends than the same kept points get with no step and no strays allowed. If it has as many, each of its ranges takes in that fit's. A step can change which points are kept, so a call that allows strays may get more bends with a step than without.

**Checked on every call:** that no number of the fit has overflowed, and that the two fitted lines at each bend agree but for rounding. If not, the fit is refused as `too_extreme`. Also that each stray misses the returned lines by more than three times the noise, divided by the root of its weight. If not, it stays.

**Only tested:** that the numbers are right. No proof says that the fit is the least-squares one, that a slope matches its segment's ends, that `predict` follows the lines between and beyond those ends, or that a range spans what's plausible and never stops just for `min_inputs`.
- Slopes, positions, scores and the edges of ranges are compared with a plain regression and a full search (tests/plain.tests).
- Bends' ranges get that full search on up to 120 points with one or two bends, and on twelve with three. With four or five bends, on 15 to 18 points, they're mostly compared with the fits that bend at inputs. Slopes' ranges get it on small samples, and with one bend are checked gap by gap on up to 90 points.
- The mark for a pattern is compared with the rule, worked out from that plain regression.
- Drawn weights are multiplied by drawn numbers, and only the noise may change. That rests on rounding their ratios, and NOTES.md has the rare tie that's exempt.
- test/statistics.stet counts false bends, and how often ranges hold the truth. test/patterns.stet counts false patterns.
- Fits with a step are compared with the plain regression, and their bends with a full search of the multiples. test/steps.stet times them, and counts how often ranges hold the truth.
- Drawn points with strays are shuffled and have their weights scaled, and the same points have to go. test/strays.stet counts how often just the bad readings do, in drawn years. test/obvious_strays.stet does that for dropouts that a bend could follow, and for short segments that should stay. test/stray_times.stet and slow/steep_curves.stet time the search.

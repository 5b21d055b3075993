# How it works, and how far to trust it

## The search
- **The fit** is weighted least squares. A single bend is the best there is, on or between the points. Several are placed by a coarse scan and then refined, which isn't exhaustive: it matched a full search on over 99% of small random samples.
- **The score** for n points is `n ln(variance / variance with no bends) + penalty × bends × ln(n)`, where a variance is the weighted squared error per degree of freedom. A noisy straight line got a false bend in about 8% of trials with 12 points, 4% with 30, and under 1% with 100.
- **Rounding** adds no bend, except that exact points on xs as large as timestamps can get an extra one if their weights are 100 or more times apart.

## Patterns
- **A pattern** is judged by one rule. At each distinct x, take the weighted mean of the residuals, times the root of the weight there. Multiply each of those misses by the next. The fit leaves a pattern if the sum of the products is over `3 - 3 / sqrt(number of distinct xs)` times the root of their sum of squares. Residuals that count as rounding are no pattern.
- **The limits of that rule.** Independent noise around a line or one clear bend was marked in under 0.2% of trials with 12, 36 and 365 points, including shared xs and unequal weights. But an unmarked fit may still be poor. The rule seldom sees anything in a dozen distinct xs, and doesn't see a shape that repeats every four points or fewer, or that only a few points miss. One wild point can hide a pattern. With too few distinct inputs for a bend, a plain misfit has no mark, however closely the readings at each x agree. Of drawn seasonal shapes of 24 to 60 points that needed a longer search, it missed about 1%. A higher `lookahead` finds those. In very long data, even a slight curve or drift is a pattern.

### If a fit leaves a pattern
It's still the best by the score, and every number of bends that your limits allow was tried. But the lines don't describe the points, so don't rely on its bends, ranges or noise. Plot the residuals, `y - fit.predict(x)`, to see why.
- **The shape has more bends than were allowed.** If `scores` has `max_bends + 1` entries, raise `max_bends` or set it to `none`. Otherwise the data had no room for more, and a lower `min_inputs` may help. A `step` limits the number of bends too, so first see whether the mark goes without it.
- **An option holds the fit back,** such as a flat end that isn't flat, a high `penalty`, or a `step` that's too coarse.
- **It's a smooth curve, or the readings drift together.** More bends would only chase it. Transform y, average the readings over longer periods, or use another kind of model. Bills that repeat each year are better fitted against the temperature than against the month.

## Ranges
- **A range** spans the values that, with all else refitted, an F test against the returned fit can't reject. The refits have as many bends and the same flat limits, but `min_inputs` doesn't bind them. For a bend's range, their bends need only be in order and within the data. For a slope's, each segment has to cover two distinct xs, which keeps the range finite. So a true slope that rests on fewer than two inputs may lie outside its range.
- **With several bends, that refitting is a local search too.** On twelve points, some range fell short of a full search's in under 1% of years of bills with two bends. For ragged samples it was about 2% with two bends, and 8% with three. In longer data, a range left out a distant plausible fit in about 2% of samples with two faint bends in 120 points, and 3% to 7% with three or four bends and a stray point. That rose to 15% for two bends that a `penalty` of 0 put in bare noise. Such a miss can leave a bend unmarked, and can depend on the units. Mirroring x changed a bend's mark in 1% to 3% of drawn bills that got three or four bends, and in 2 of 39,000 with fewer.
- **How often ranges hold the truth.** In trials, 95% ranges did about 95% of the time for one clear bend, and about 91% for a faint one or for two. On twelve monthly bills with two bends 3 to 8 degrees apart, they held each true bend, and the flat middle's slope, about 97% of the time with noise of 1, and 92% with noise of 3. Those bills rose from 100 by 6 or 8 a degree, and only the years that got two bends are counted, which were 83% and 65% of 2,000. Ranges take the number of bends as known and the noise as independent. Readings that drift together will give too many bends, and ranges that are too narrow.

## Time
With one or two bends, 365 points take about 0.06 s, 100,000 take 1 s, and a million take 5 s and 220 MB. Time grows faster than the number of bends that are tried, and a fit that leaves a pattern tries them all. With the default of 24, an exact parabola takes 3 s for 365 points, and a random walk takes 2 s for 1,000 and 14 s for 100,000. With no limit, that parabola takes 40 s, and over four minutes for 700 points.

# Strays
One mistyped bill or dropped reading can add bends and widen ranges. Set `max_strays` to fit without such points, and to learn which they were.

```stet
import local/bends { Options, Point }

fn main() {
  // The readings from README.md, but 40 was typed as 400.
  usage = [30.0, 31.0, 29.0, 30.0, 33.0, 400.0, 44.0, 52.0, 57.0]
  points = List.filled_by(usage.size, i => Point { x: F64(16 + 2 * i), y: usage[i] })

  fit = bends.fit(points, Options { flat_first: true, max_strays: 2 })
  if fit.keeps_strays { Console.print("Some strays are still in the fit, so don't rely on it") }

  for stray in fit.strays {
    Console.print("Check bill {stray.position}, which is off by {stray.miss.to_fixed(0)}")
  }
}
```
That prints `Check bill 5, which is off by 361`. The rest of the fit is just what you'd get by giving that bill a weight of 0.

No more go than `max_strays`, or than a quarter of the points of positive weight. The worst go first, by their miss times the root of their weight. A stray stays if the rest couldn't be fitted without it, or if it would miss the returned lines by no more than `3 × noise / sqrt(weight)`.

## If a fit keeps strays
Those that stayed still pull on its bends, ranges and noise, so don't rely on them. The list may even be empty, since strays that stay can raise the noise until no other may go.
- **If `max_strays` is under a quarter of your points,** raise it.
- **If you gave a `step`,** see whether they go without it. If so, give them a weight of 0.
- **Otherwise too many readings are bad, or the rest have too few inputs.** Look at the largest residuals, mend those points or give them a weight of 0, and fit again. If they look right, see the limits below.

## The rule
**A stray misses the fit of the others by more than chance allows, and doesn't line up with its neighbors.**
- **The miss** is counted in standard errors, which allow for the point's weight and for the doubt about the line there. So a distant or heavy point that agrees is safe. The limit is Student's t for a chance of 1 in `100 × points × points held back`. For one stray, that's about 5.2 among 12 points, and 4.3 among 365. A miss that counts as rounding is none.
- **The others.** We first hold back the third of the points that the fit supports least, which includes any that a bend reaches out to. Each comes back once it's within the limit, and the fit is redone, until no more do. Then those that miss by over twice their noise are held back for a second trial.
- **Jumps.** A fit can bend to follow a dropout, and then hardly misses it. So if the largest jump between neighboring inputs stands out, the few inputs on either side of it are held back for a trial too. They stay out if the rest miss them by over 6 standard errors and fit far better without them. That's done up to four times.
- **Groups.** Last, held points that are next to each other come back if the fit can take them in with no more bends, and hardly more noise. The three likeliest groups are tried, with and without their worst point.
- **Lining up** means being one of `min_inputs` neighboring inputs that are straight, to within the noise or a twentieth of their rise. Either all of them are off the fit, or they're spread out and the others lead to the point. One wild input among them is skipped. A run that jumps away from the fit, as dropouts in a row do, has to be twice as long.

## How often it's right
These rates are for drawn years with one bend and a flat end, where a bad reading is 0 or double, and so is off by 16 or more times the noise.

| Readings | Clean years that lose a point | Years where just the bad readings go |
|-|-|-|
| 8 | 0.6% | 90% with one bad |
| 12 | 1.3% | 99.5% with one, 96% with two, 88% with three |
| 36 | 1.3% | 99% with one to three |
| 365 | under 1% | over 99% with 4 or 15, and about 80% with 80 |

With 4 or 15 bad in 365, the fit had one bend, whose range held the truth, in about 95% of years. Just the bad readings also went in 98% or more of trials with dropouts beside a -9999, a dropout at the end of a rise, or five dropouts in a row among 24 readings.

## Limits
**It can miss strays,** and then there's no mark.
- Six points or fewer seldom show one. Among twelve, a miss of 7 times the noise was found in about 70% of years, and an x that read -99 in 86%.
- Strays that line up stay.
- A long outage stays, and good readings beside it may go. That's six dropouts at neighboring inputs or more, unless you raise `min_inputs`. Good readings went in 22% to 30% of drawn trials with six or nine dropouts in a row among 24 or 40 readings.
- A dropout just before a steep rise may stay, since it's near the rising line carried backward.
- With only just enough distinct xs for a bend, a bad reading can stay and hide the bend, even beside a good one at the same x. With two readings at each of six xs, that was 5% of trials.
- With a bend every four or five points, a miss of 20 times the noise was found in about 60% to 80% of trials, and two such misses in under half.
- If more than a third of the points are bad, they may hide each other.

**It can take good points,** mostly where lines with even noise don't describe them.
- Twelve clean readings with two close bends lost a point in 2% of years with noise of 3, and 9% with noise of 1. A bend with just three inputs after it, or with four in two pairs, lost one in up to 3% of trials.
- Seven to twelve exact points at uneven xs, given once or twice, lost a point or were marked as keeping strays in about 1 of 500 trials, even where the returned lines pass through them all.
- The tip of a rounded peak that's only a few inputs wide usually goes, if the noise is low.
- The weights have to describe the noise. If half of the points lie exactly on a line, as use that's 0 all summer does, the noise seems tiny, and many of the rest may go. Twelve such clean bills lost a point in 40% of years, however much the zeros weighed. Readings that are rounded to twice their noise lost points in over a third of trials, for the same reason.

For such data, allow no strays. Or, if you can tell which points are exact, fit twice:
1. Look for strays with the exact points at a weight of 0, and without the flat end that they made. Those clean bills then lost a point in 1% of years, and a doubled winter bill was the only stray in 98% to 99% with noise of 3. With noise of 6, that was only about 72% to 77%.
2. Fit all the points with no strays allowed, and a weight of 0 for just the strays that you found.

## What it costs
A call fits all the points, searches for strays by some 8 to 25 rougher fits, and then fits the rest. How many strays you allow hardly matters.
- **With a bend or two,** that takes about seven times as long as with no strays allowed: 0.2 s for 365 points, 2.5 s for 100,000 and 20 s for a million. A year of hourly readings with 100 dropouts takes 0.2 s.
- **Readings on two levels take up to twenty times as long.** A year of hours with lower weekends takes 1.2 s, against 0.07 s.
- **On a curve or a random walk,** the search adds a second or so for 1,000 points, and 3 s for 8,760. But the rest may need far more bends than all the points did, and their fit is then most of the time. 1,000 counts by rank take 4 s, against 0.3 s with no strays allowed, and 8,760 such points take 25 s, against 2 s.
- **Very wild noise** takes about three times as long, which is 40 s for 100,000 points.

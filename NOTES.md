# Notes

## Open questions
None.

## Rules that must always hold
1. Neighboring segments always meet.
2. Each returned segment covers at least the minimum number of distinct inputs.
3. A bend is added only when it improves the penalized score. Several may be added together, so long as the fit scores strictly better than each with fewer.
4. A bend is marked as poorly located exactly when its plausible range reaches an end of the data.
5. A segment that I asked to be flat is flat.
6. A plausible range is finite, holds its estimate, and holds the truth about as often as its confidence says.
7. Bad input is refused, and a fit never has a NaN or an infinity in it.
8. A bend's range never stops just because of the minimum of inputs.
9. A fit that leaves a pattern is marked, and is returned only once every number of bends that the limits allow has been tried. With a step, rule 15 and the room on its multiples are limits too.
10. Multiplying all weights by one number changes only the noise. The other numbers may differ by rounding, up to a millionth of their size or of their range's width. Weights that lose digits by underflow are exempt, and so is the choice between fits whose errors tie but for rounding.
11. Apart from its strays and their mark, a fit is exactly the one that giving those points a weight of 0 would get with no strays allowed. So the rules above are about the points that were kept.
12. Each stray misses the returned lines by more than three times the noise, divided by the root of its weight.
13. Allowing strays never turns a fit into a refusal, or a refusal into a fit.
14. With a step, every bend is a multiple of it, but for rounding in the last digit.
15. A step never gives the same kept points more bends than they get without one.

## Other rules
- An input that's exactly at a bend counts toward the minimum of only one of its two segments.
- With no bends, the one segment is both first and last, so either flat limit makes the whole fit a constant.
- Each point of positive weight is one observation, whatever its weight.
- Only a weight's ratio to the lightest counts, to about nine digits. A factor tips about one arbitrary weight in a million over a step of that rounding, and the search may then break a tie the other way. That's the choice that rule 10 exempts.
- While the best fit leaves a pattern, more bends are tried even after an exact fit that lost on its score.
- The bends' ranges are in the order of the bends, at both edges, though they may overlap.
- A fit whose lines come apart by underflow is refused as `too_extreme`. We have only seen that with xs some 150 powers of ten apart, or weights over 300.
- A slope's range that's too wide for a float is refused as `too_extreme`, and isn't cut short.
- With several bends, the search for ranges is local, and may depend on the units or the direction of x. README.md has its rates of misses.
- A fit has to leave at least one degree of freedom, to measure the noise by.
- Where the plausible values for a bend or a slope form separate stretches, its range spans all that were found.
- Residuals count as rounding if they're within the last digit of y, or the line's rise over the last digit of x, or under 1e-10 of y's standard deviation. That's judged for all the points together, by weight, so a few points that are 1e20 times heavier than the rest may widen ranges, or hide a bend or a pattern. No bend is added to remove them, and ranges allow for at least that much noise.
- The order of the points doesn't change the result, even in its last digit.
- No more strays go than `max_strays`, or than a quarter of the points of positive weight, rounded down. The worst go first, and of identical points the earlier.
- A stray stays if the rest couldn't be fitted without it, or if rule 12 would break. A fit is marked whenever a stray that was found stays.
- Points at `min_inputs` neighboring inputs, or more, aren't strays if a bend would explain them.
- A point of weight 0 is never a stray, and nor is a miss that counts as rounding.
- Points that line up with their neighbors stay even if `max_bends` or a flat end keeps the fit from following them.
- A stray whose miss is too large for a float stays, and the fit is marked. If the search for strays can't fit the others at all, none go, and there's no mark.
- The weights are taken to describe the noise, and a point isn't judged by its neighbors' scatter, which would let a burst of garbage hide itself. So where half of the points lie exactly on a line, many good points among the rest can be set aside.
- A run that jumps away from the fit, as dropouts in a row do, is set aside if it has fewer than twice `min_inputs` inputs. A longer one is a real level, and stays with no mark.
- A step that's 0, negative or not finite is a bad option. Any other doesn't change what's refused, unless even the straight line is `too_extreme`. Short of that, a fit on the multiples that's too extreme gives way to one with fewer bends, and its score isn't listed.
- With a step, the bends are at the multiples that fit best, counted from x = 0, and cost as many degrees of freedom as without. With several bends, the search is local.
- With a step, every number of bends is tried up to the number without one, whatever the `lookahead`, so long as the multiples leave each segment its inputs.
- Ranges aren't rounded to the step, and the error that's plausible is worked out from the returned fit. So a coarse step makes them hold the truth more often than rule 6 asks. With as many bends, each takes in at least what it does without a step.
- The search for strays ignores the step. Their misses, and rule 12, go by the returned lines, so a coarse step can make a stray stay, and the fit may then have more bends than with no step.
- A fit on the multiples is marked if it leaves a pattern, even where only the step causes that.

# Notes

## Open questions
None.

## Rules that must always hold
1. Neighboring segments always meet.
2. Each returned segment covers at least the minimum number of distinct inputs.
3. A bend is added only when it improves the penalized score. Several may be added together, so long as the fit scores strictly better than each with fewer.
4. A bend is marked as poorly located exactly when its plausible range reaches an end of the data.
5. A segment that I asked to be flat is flat.
6. A plausible range is finite, holds its estimate, and holds the truth about as often as its confidence says.
7. Bad input is refused, and a fit never has a NaN or an infinity in it.
8. A bend's range never stops just because of the minimum of inputs.
9. A fit that leaves a pattern is marked, and is returned only once every number of bends that the limits allow has been tried. With a step, rule 15 and the room on its multiples are limits too.
10. Multiplying all weights by one number changes only the noise. The other numbers may differ by rounding, up to a millionth of their size or of their range's width. Weights that lose digits by underflow are exempt, and so is the choice between fits whose errors tie but for rounding.
11. Apart from its strays and their mark, a fit is exactly the one that giving those points a weight of 0 would get with no strays allowed. So the rules above are about the points that were kept.
12. Each stray misses the returned lines by more than three times the noise, divided by the root of its weight.
13. Allowing strays never turns a fit into a refusal, or a refusal into a fit.
14. With a step, every bend is a multiple of it, but for rounding in the last digit.
15. A step never gives the same kept points more bends than they get without one.

## Other rules
README.md and its pages in docs/ give the rest.
- With no bends, the one segment is both first and last, so either flat limit makes the whole fit a constant.
- Each point of positive weight is one observation, whatever its weight. A number of bends is only tried if it leaves at least one degree of freedom, to measure the noise by.
- Only a weight's ratio to the lightest counts, to about nine digits. A factor tips about one arbitrary weight in a million over a step of that rounding, and the search may then break a tie the other way. That's the choice that rule 10 exempts.
- The order of the points doesn't change the result, even in its last digit. Of identical strays, the earlier goes first.
- Where the plausible values for a bend or a slope form separate stretches, its range spans all that were found.
- Residuals count as rounding if they're within the last digit of y, or the line's rise over the last digit of x, or under 1e-10 of y's standard deviation. That's judged for all the points together, by weight, so a few points that are 1e20 times heavier than the rest may widen ranges, or hide a bend or a pattern. Ranges allow for at least that much noise.
- A slope's range that's too wide for a float is refused as `too_extreme`, and isn't cut short. So is a fit whose lines come apart by underflow, which we have only seen with xs some 150 powers of ten apart, or weights over 300.
- A fit on a step's multiples that's too extreme gives way to one with fewer bends, and its score isn't listed.
- Points at `min_inputs` neighboring inputs, or more, aren't strays if a bend would explain them, even where `max_bends` or a flat end keeps the fit from following them.
- A point isn't judged by its neighbors' scatter, which would let a burst of garbage hide itself.
- A stray whose miss is too large for a float stays, and the fit is marked. If the search for strays can't fit the others at all, none go, and there's no mark.

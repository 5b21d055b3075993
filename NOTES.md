# Notes

## Open questions
- **May bends be added several at a time?** A ramp between two levels needs two bends, and one alone may not help. We take "a bend is added only when it improves the penalized score" to mean that the fit returned scores strictly better than each fit with fewer bends. So two bends can win where one lost.
- **How can a range reach the end of the data,** when the minimum of inputs keeps the bend itself away from there? We let the range of the first or last bend run past that minimum, as far as the points allow, and mark the bend only if it gets to the smallest or largest x.

## Rules that must always hold
1. Neighboring segments always meet.
2. Each segment covers at least the minimum number of distinct inputs.
3. A bend is added only when it improves the penalized score.
4. A bend is marked as poorly located exactly when its plausible range reaches an end of the data.
5. A segment that I asked to be flat is flat.
6. A plausible range holds its estimate, and holds the truth about as often as its confidence says.
7. Bad input is refused, and a fit never has a NaN or an infinity in it.

## Other rules
- An input that's exactly at a bend counts toward the minimum of only one of its two segments.
- With no bends, the one segment is both first and last, so either flat limit makes the whole fit a constant.
- Each point of positive weight is one observation, whatever its weight. Multiplying all weights by one number changes only `noise`.
- A fit has to leave at least one degree of freedom, to measure the noise by.
- Where the plausible places for a bend form separate stretches, its range spans all that were found.
- Residuals that are within the last digit of y, or under 1e-10 of its standard deviation, count as rounding. No bend is added to remove them, and ranges allow for at least that much noise.
- The order of the points doesn't change the result, even in its last digit.
- A slope's range keeps to the minimum of inputs, even beside a bend whose own range runs past it.

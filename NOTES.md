# Notes

## Open questions
- **Is rule 10 kept closely enough?** The search can turn on a weight's last digit, so we round each weight's ratio to the lightest to 32 bits, and the whole fit then comes out the same. Any rounding has steps, and a factor tips about one arbitrary weight in a million over one. The search may then break a tie the other way and end elsewhere, as it did in 0.1% to 4% of fits when every digit counted. We take that to be the exempt choice between fits that tie, and have never seen it happen.

## Rules that must always hold
1. Neighboring segments always meet.
2. Each returned segment covers at least the minimum number of distinct inputs.
3. A bend is added only when it improves the penalized score. Several may be added together, so long as the fit scores strictly better than each with fewer.
4. A bend is marked as poorly located exactly when its plausible range reaches an end of the data.
5. A segment that I asked to be flat is flat.
6. A plausible range is finite, holds its estimate, and holds the truth about as often as its confidence says.
7. Bad input is refused, and a fit never has a NaN or an infinity in it.
8. A bend's range never stops just because of the minimum of inputs.
9. A fit that leaves a pattern is marked, and is returned only once every number of bends that the limits allow has been tried.
10. Multiplying all weights by one number changes only the noise. The other numbers may differ by rounding, up to a millionth of their size or of their range's width. Weights that lose digits by underflow are exempt, and so is the choice between fits whose errors tie but for rounding.

## Other rules
- An input that's exactly at a bend counts toward the minimum of only one of its two segments.
- With no bends, the one segment is both first and last, so either flat limit makes the whole fit a constant.
- Each point of positive weight is one observation, whatever its weight.
- Only a weight's ratio to the lightest counts, to about nine digits.
- While the best fit leaves a pattern, more bends are tried even after an exact fit that lost on its score.
- The bends' ranges are in the order of the bends, at both edges, though they may overlap.
- A fit whose lines come apart by underflow is refused as `too_extreme`. We have only seen that with xs some 150 powers of ten apart, or weights over 300.
- A slope's range that's too wide for a float is refused as `too_extreme`, and isn't cut short.
- With several bends, the search for ranges is local, and may depend on the units or the direction of x. README.md has its rates of misses.
- A fit has to leave at least one degree of freedom, to measure the noise by.
- Where the plausible values for a bend or a slope form separate stretches, its range spans all that were found.
- Residuals count as rounding if they're within the last digit of y, or the line's rise over the last digit of x, or under 1e-10 of y's standard deviation. That's judged for all the points together, by weight, so a few points that are 1e20 times heavier than the rest may widen ranges, or hide a bend or a pattern. No bend is added to remove them, and ranges allow for at least that much noise.
- The order of the points doesn't change the result, even in its last digit.

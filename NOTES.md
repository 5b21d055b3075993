# Notes

## Open questions
- **What if a slope's range is too wide for a float?** Ranges have to be finite, and widening them wasn't meant to change any refusal. The two clash where a slope on two inputs could pass 1e308. We refuse that as `too_extreme`, like any other number that a float can't hold, and don't cut the range short.
- **Should ranges search harder with several bends, at a cost in time?** The search is local, so a range can leave out a plausible fit that it didn't find. A bend can then go unmarked, and the same data in other units can get another range. README.md has the rates. We take rule 8 to forbid only a stop that the minimum causes, and keep the speed.
- **Should a fit be refused when a few weights dwarf the rest?** Rounding is judged by weight, so two points that are 1e20 times heavier than the others widen the ranges, and at 1e22 they hide a clear bend. We return that fit, since refusing it would also refuse exact points with negligible ones beside them.

## Rules that must always hold
1. Neighboring segments always meet.
2. Each returned segment covers at least the minimum number of distinct inputs.
3. A bend is added only when it improves the penalized score. Several may be added together, so long as the fit scores strictly better than each with fewer.
4. A bend is marked as poorly located exactly when its plausible range reaches an end of the data.
5. A segment that I asked to be flat is flat.
6. A plausible range is finite, holds its estimate, and holds the truth about as often as its confidence says.
7. Bad input is refused, and a fit never has a NaN or an infinity in it.
8. A bend's range never stops just because of the minimum of inputs.
9. A fit that leaves a pattern is marked, and is returned only once every number of bends that the limits allow has been tried.
10. Multiplying all weights by one number changes only the noise. The other numbers may differ by rounding, up to a millionth of their size or of their range's width. Weights that lose digits by underflow are exempt, and so is the choice between fits whose errors tie but for rounding.

## Other rules
- An input that's exactly at a bend counts toward the minimum of only one of its two segments.
- With no bends, the one segment is both first and last, so either flat limit makes the whole fit a constant.
- Each point of positive weight is one observation, whatever its weight.
- The bends' ranges are in the order of the bends, at both edges, though they may overlap.
- A fit whose lines come apart by underflow is refused as `too_extreme`. We have only seen that with xs some 150 powers of ten apart, or weights over 300.
- A fit has to leave at least one degree of freedom, to measure the noise by.
- Where the plausible values for a bend or a slope form separate stretches, its range spans all that were found.
- Residuals count as rounding if they're within the last digit of y, or the line's rise over the last digit of x, or under 1e-10 of y's standard deviation. That's judged for all the points together, by weight. No bend is added to remove them, and ranges allow for at least that much noise.
- The order of the points doesn't change the result, even in its last digit.

# Reviews

## 2027-01-09, of b935689
Five bugs, all with strays allowed. None was found in the step, or in a fit that allows no strays. Options are the defaults and weights are 1 unless a case gives them. Positions count from 0. The wobble of i is entry i mod 7 of (2, -1, -3, 1, 3, -2, 0).

### What was tried
All of it went through a caller that isn't committed, and was compared with a separate regression.
- **Steps:** 4,000 small samples against a full search of the multiples. One bend always matched, and two or three missed in 7 of 2,331. Also 1,131 samples built with up to five bends on the multiples, steps from 5e-324 to 1e308, timestamps, and times on up to 100,000 points. The ranges of 1,800 fits with one bend matched a scan. Reversing the points changed no line or range, and nor did scaling the weights.
- **Strays:** wild values at each position and each pair of positions, exact data, repeated points, and 14 shapes and option sets at 365 and 8,760 points.

### Bugs, worst first
**1. A -9999 hides a dropout, and the wrong fit has no mark.**
- Input: for x = 0 to 23, y is 100 + 6 max(0, 14 - x) plus the wobble of x. Then x = 1 reads 0, and x = 9 reads -9999. `flat_last`, `max_strays: 5`.
- Right: strays 1 and 9, a bend at 14.19, a slope of -5.97 and a noise of 2.09. The dropout misses that fit by 85 times the noise and lines up with nothing, so it's a stray by README.md's rule, and none of the listed ways to miss one applies. It's found if point 9 has its true value, or a weight of 0.
- Got: only stray 9, **no bend**, a flat line and a noise of 38.3. Neither `keeps_strays` nor `leaves_pattern` is set.
- It isn't rare. With the dropout at x = 0, it stays for a -9999 at any x from 8 to 23, and at x = 1 for any from 9 to 23. The demo's bills do it too, with 0 at 1.9 and -9999 at 22.3 (`flat_last`, `max_strays: 3`): the bend is at 1.9, and should be at 14.62. It was seen with up to 100 points, and not with 365.

**2. A lone -9999 can stay, with no mark.**
- Input: (1, 95), (2, 90), (4, 78), (6, 66), (8, -9999), (11, 40), (12, 39), (14, 40), (15, 39), (16, 40), (18, 40), (20, 41), (21, 42), (23, 39). `flat_last`, `max_strays: 3`.
- Right: stray 4, a bend at 10.48 and a noise of 0.917. It misses the others by over 10,000 times their noise. That's the answer if it reads 0, -999 or 9999.
- Got: no strays, no bend, a noise of 2687, and neither mark.
- A lone -9999 stayed in 8 of 17,636 drawn samples of 12 to 24 readings. In at least three of those, three good points went in its place, and the fit was marked.

**3. Allowing strays takes minutes on a steep curve.**
- Input: for x = 1 to 1,000, y is 1,000,000 / x, rounded to a whole number, as counts by rank are. `max_strays: 3`.
- Right: seconds. It takes 0.3 s with no strays allowed, and 2.5 s without the three points that go. README.md says about seven times as long, or three for data that's slow anyway.
- Got: 93 s, and 147 s for 2,000 points. For i = 0 to 8,759, x = i and y = 10,000 / (i + 1) plus a hundredth of the wobble of i was stopped after 400 s. That takes 1.7 s with no strays allowed.

**4. Giving exact points twice loses good ones, and moves the bend.**
- Input: y = 100 + 6 max(0, 14 - x) at x = 2, 3.8, 8.1, 9.6, 15.3, 18.1, 21 and 22.1, and then the same eight points again. `flat_last`, `max_strays: 4`.
- Right: no strays, a bend at 14 and a slope of -6, as with one copy or with no strays allowed. Four neighboring inputs lie on the first segment, and NOTES.md says that such points aren't strays if a bend would explain them.
- Got: strays 0, 1, 8 and 9, a bend at 15.3, a slope of -4.81, and neither mark.
- Of drawn exact samples with three or more inputs on each side of the bend, 33 of 3,694 with repeated points lost one, and 3 of 3,669 without. README.md gives 1 of 6,000.

**5. Points that are right on the returned lines are called strays.**
- Input: (0.1, 105.4), (4, 82), (4.6, 78.4), (8.3, 56.2), (9.9, 46.6), then y = 40 at 11.1, 13.8, 15.2, 16.7, 18.9 and 21.5, and (24.7, -9999). `flat_last`, `max_strays: 3`.
- Right: stray 11 alone, and no mark. The rest are exactly 40 + 6 max(0, 11 - x), and NOTES.md says that a miss that counts as rounding is never a stray.
- Got: the right lines, but points 0 and 4 are strays too, with misses of 1.4e-14 and -1.4e-14, and `keeps_strays` is set.
- It needs no bad point. With y = 2.5 max(0, 8 - x) twice at each of 3, 4, 7, 11, 14, 19 and 23, and the same options, the noise is 0 and `keeps_strays` is set.

### For the owner to decide
- **With strays allowed, a step can add a bend.** For x = 0 to 23, let y be 100 + 6 max(0, 13.5 - x) plus a tenth of the wobble of x, and add 3 at x = 13. With `flat_last` and `max_strays: 3`, point 13 goes and there's one bend, at 13.50. With a step of 1 too, it stays, and the bends are at 12 and 14. The fit is marked `keeps_strays`, and the ticket's rule is only about the same kept points, so this is allowed. Should the three-times-the-noise rule go by the noise without the step?
- **Whole degrees often mark a good fit as leaving a pattern.** With one bend, a slope of -6 and a step of 1, that was 113 of 200 years of 365 readings with noise of 1, and 85 of 200 years of 8,760 with noise of 3. The ticket asks for marks that describe the fit on the multiples, but README.md then says not to rely on the bend, and a caller can't tell this from a real pattern without fitting again.
- **NOTES.md's open question is as it says.** For x = 0 to 20, y = 1e160 |x - 10.3| at weights of 1e300 gets a fit, and is `too_extreme` with a step of 1. No real data should come near that.

# Reviews

## 2027-01-09, of b935689
Five bugs, all with strays allowed. None was found in the step, or in a fit that allows no strays. Options are the defaults and weights are 1 unless a case gives them. Positions count from 0. The wobble of i is entry i mod 7 of (2, -1, -3, 1, 3, -2, 0).

### What was tried
All of it went through a caller that isn't committed, and was compared with a separate regression.
- **Steps:** 4,000 small samples against a full search of the multiples. One bend always matched, and two or three missed in 7 of 2,331. Also 1,131 samples built with up to five bends on the multiples, steps from 5e-324 to 1e308, timestamps, and times on up to 100,000 points. The ranges of 1,800 fits with one bend matched a scan. Reversing the points changed no line or range, and nor did scaling the weights.
- **Strays:** wild values at each position and each pair of positions, exact data, repeated points, and 14 shapes and option sets at 365 and 8,760 points.

### Bugs, worst first
**1. A -9999 hides a dropout, and the wrong fit has no mark.**
- Input: for x = 0 to 23, y is 100 + 6 max(0, 14 - x) plus the wobble of x. Then x = 1 reads 0, and x = 9 reads -9999. `flat_last`, `max_strays: 5`.
- Right: strays 1 and 9, a bend at 14.19, a slope of -5.97 and a noise of 2.09. The dropout misses that fit by 85 times the noise and lines up with nothing, so it's a stray by README.md's rule, and none of the listed ways to miss one applies. It's found if point 9 has its true value, or a weight of 0.
- Got: only stray 9, **no bend**, a flat line and a noise of 38.3. Neither `keeps_strays` nor `leaves_pattern` is set.
- It isn't rare. With the dropout at x = 0, it stays for a -9999 at any x from 8 to 23, and at x = 1 for any from 9 to 23. The demo's bills do it too, with 0 at 1.9 and -9999 at 22.3 (`flat_last`, `max_strays: 3`): the bend is at 1.9, and should be at 14.62. It was seen with up to 100 points, and not with 365.

**2. A lone -9999 can stay, with no mark.**
- Input: (1, 95), (2, 90), (4, 78), (6, 66), (8, -9999), (11, 40), (12, 39), (14, 40), (15, 39), (16, 40), (18, 40), (20, 41), (21, 42), (23, 39). `flat_last`, `max_strays: 3`.
- Right: stray 4, a bend at 10.48 and a noise of 0.917. It misses the others by over 10,000 times their noise. That's the answer if it reads 0, -999 or 9999.
- Got: no strays, no bend, a noise of 2687, and neither mark.
- A lone -9999 stayed in 8 of 17,636 drawn samples of 12 to 24 readings. In at least three of those, three good points went in its place, and the fit was marked.

**3. Allowing strays takes minutes on a steep curve.**
- Input: for x = 1 to 1,000, y is 1,000,000 / x, rounded to a whole number, as counts by rank are. `max_strays: 3`.
- Right: seconds. It takes 0.3 s with no strays allowed, and 2.5 s without the three points that go. README.md says about seven times as long, or three for data that's slow anyway.
- Got: 93 s, and 147 s for 2,000 points. For i = 0 to 8,759, x = i and y = 10,000 / (i + 1) plus a hundredth of the wobble of i was stopped after 400 s. That takes 1.7 s with no strays allowed.

**4. Giving exact points twice loses good ones, and moves the bend.**
- Input: y = 100 + 6 max(0, 14 - x) at x = 2, 3.8, 8.1, 9.6, 15.3, 18.1, 21 and 22.1, and then the same eight points again. `flat_last`, `max_strays: 4`.
- Right: no strays, a bend at 14 and a slope of -6, as with one copy or with no strays allowed. Four neighboring inputs lie on the first segment, and NOTES.md says that such points aren't strays if a bend would explain them.
- Got: strays 0, 1, 8 and 9, a bend at 15.3, a slope of -4.81, and neither mark.
- Of drawn exact samples with three or more inputs on each side of the bend, 33 of 3,694 with repeated points lost one, and 3 of 3,669 without. README.md gives 1 of 6,000.

**5. Points that are right on the returned lines are called strays.**
- Input: (0.1, 105.4), (4, 82), (4.6, 78.4), (8.3, 56.2), (9.9, 46.6), then y = 40 at 11.1, 13.8, 15.2, 16.7, 18.9 and 21.5, and (24.7, -9999). `flat_last`, `max_strays: 3`.
- Right: stray 11 alone, and no mark. The rest are exactly 40 + 6 max(0, 11 - x), and NOTES.md says that a miss that counts as rounding is never a stray.
- Got: the right lines, but points 0 and 4 are strays too, with misses of 1.4e-14 and -1.4e-14, and `keeps_strays` is set.
- It needs no bad point. With y = 2.5 max(0, 8 - x) twice at each of 3, 4, 7, 11, 14, 19 and 23, and the same options, the noise is 0 and `keeps_strays` is set.

### For the owner to decide
- **With strays allowed, a step can add a bend.** For x = 0 to 23, let y be 100 + 6 max(0, 13.5 - x) plus a tenth of the wobble of x, and add 3 at x = 13. With `flat_last` and `max_strays: 3`, point 13 goes and there's one bend, at 13.50. With a step of 1 too, it stays, and the bends are at 12 and 14. The fit is marked `keeps_strays`, and the ticket's rule is only about the same kept points, so this is allowed. Should the three-times-the-noise rule go by the noise without the step?
- **Whole degrees often mark a good fit as leaving a pattern.** With one bend, a slope of -6 and a step of 1, that was 113 of 200 years of 365 readings with noise of 1, and 85 of 200 years of 8,760 with noise of 3. The ticket asks for marks that describe the fit on the multiples, but README.md then says not to rely on the bend, and a caller can't tell this from a real pattern without fitting again.
- **NOTES.md's open question is as it says.** For x = 0 to 20, y = 1e160 |x - 10.3| at weights of 1e300 gets a fit, and is `too_extreme` with a step of 1. No real data should come near that.

## 2027-01-09, a second review, of 7713553
The code is as it was for the review above, so its five bugs stand. Here are six more, numbered on from those. Five need strays allowed, and some may share a cause with the first five. The conventions are the same, and "heating" means y = 100 + 6 max(0, 14 - x).

### What was tried
All of it went through a caller that isn't committed.
- **Without strays,** where only bug 11 turned up. 6,000 exact shapes with up to four bends, and 42,000 exact samples on timestamps and decimal dates. 900 narrow bumps, plateaus and ramps in up to 8,760 points all scored about as well as their true shape, or better. 2,500 samples kept their bends and ranges when mirrored, shifted, tilted or put in other units. The ranges of 1,040 lone bends matched a scan, with tied xs, uneven weights and confidences from 0.5 to 0.999. Also extreme options.
- **With strays:** clean and one-bad samples on uneven, seasonal and repeated xs, with weights, a pinned point, both ends flat and other limits. Also runs of one to nine dropouts at each position, fill values such as 9.97e36 in x or y, -0 beside 0, and times on up to 100,000 points.
- **As a user:** `stet add` works from a new project, and README.md's three examples print what it says.

### Bugs, worst first
**6. A dropout at the last x stays, and three good points can go in its place.**
- Input: x is 0.25, 0.5, 1, 2, 3, 4, 6, 8, 12, 16, 20, 24, 32 and 48, as doses are. y is 99, 100, 100, 99, 101, 100, 99, 100, 100, 99, 140, 220, 380 and 0. `flat_first`, `max_strays: 3`.
- Right: stray 13, a bend at 17.99 and a slope of 20. The 0 should have read 700, and misses the others by 1,000 times their noise. Points 10 to 12 are exactly in line, so NOTES.md says that they aren't strays.
- Got: strays 10, 11 and 12, a bend at 12 and **a slope of -2.77**, with a range of -3.53 to -2.53. The bend is poorly located, but neither `keeps_strays` nor `leaves_pattern` is set.
- With drawn noise of 2 on those xs, the right point went in 155 of 400 trials. The wrong three went in 118, and none in 127. No fit had either mark.
- It needs little spacing. For x = 0 to 14, let y be 100 + 20 max(0, x - 9) plus the wobble of x, and add (17, 0). With the same options the 0 stays, unmarked, and gets a bend of its own.

**7. Twelve clean readings lose their first two, and the slope is a fifth of the truth.**
- Input: (1.9, 119), (2.8, 126), (6.1, 160), (6.5, 165), (10.1, 170), (11.4, 169), (14, 169), (16.5, 171), (17.4, 171), (20.7, 172), (21.8, 169), (24.7, 170). `flat_last`, `max_strays: 3`.
- Right: no strays, a bend at 7.07, a slope of 10.08 and a noise of 1.13, as with none allowed. Four neighboring inputs lie on the first segment, so NOTES.md keeps them.
- Got: strays 0 and 1, a bend at 10.1 and a slope of 2.04, with no mark of any kind. The noise goes up, to 1.59.
- Unlike bug 4, the points are neither exact nor repeated. It happens where the four come in two pairs. With x = 1, 2, 6, 7, 10, 12 and so on to 24, y = 100 + 10 min(x, 7.5) and noise of 1, both went in 139 of 400 clean trials. README.md gives 1.1% for twelve readings with one bend, and up to 3% for a bend with just three inputs after it.

**8. Five dropouts in a row stay, with no mark.**
- Input: for x = 0 to 23, y is heating plus the wobble of x. Then x = 7 to 11 read 0. `flat_last`, `max_strays: 6`.
- Right: those five go, and there's one bend, at 13.86, with a noise of 2.12. NOTES.md sets aside a run of fewer than twice `min_inputs`, and five is under a quarter of the points. Each misses by over 50 times the noise.
- Got: no strays, three bends, a noise of 20.8 and no mark of any kind. They stay if they read -9999 too.
- With drawn noise and places, all five stayed in 141 of 400 trials with 24 points, 21 with 30, and none with 36 or 48. With the wobble, runs of one to four went from every position.
- A run can also be split. For x = 0 to 39, let y be 100 plus the wobble of x, less 40 from x = 35 on. With `max_strays: 10`, only 35 and 36 go. The unmarked fit ends in a slope of -8.07, though the readings there are level.

**9. A doubled reading stays beside its own twin, and the bend is lost.**
- Input: two readings at each of x = 0, 5, 10, 15, 20 and 25. y is 186, 183, 151, 155, 127, 122, 100, 204, 99, 97, 101 and 103. `flat_last`, `max_strays: 3`.
- Right: stray 7, a bend at 14, a slope of -6 and a noise of 2.45. It misses by 42 times the noise, and the other reading at 15 is on the line.
- Got: no strays, no bend, a noise of 39 and neither mark.
- A reading of 0 or double stayed in 7 of 300 drawn samples like this, and in none with three readings at each x, or with seven xs or more.

**10. Allowing strays takes 200 times as long when weekends use less.**
- Input: for i = 0 to 8,759, x is (i² mod 30,011) / 1,000 - 5. y is heating plus the wobble of i, less 50 if (i div 24) mod 7 is 5 or 6. `flat_last`, `max_strays: 10`.
- Right: about half a second. It takes 0.07 s with no strays allowed, and README.md says about seven times as long.
- Got: 13 s, for the same lines and no strays. Four drawn years of this kind took 16 to 28 s, and 100,000 points took up to a minute, with four running at once. Unlike bug 3, the shape is just one bend.

**11. With uneven weights, the rounding of timestamps adds a bend.** No strays are allowed here.
- Input: x is 1,700,000,000 plus 0.5, 1.1, 1.2, 2.1, 2.4, 2.8, 3.1, 7.1 and 9.4. y is 0.5, 1.1, 1.2, 2.1, 3.9, 6.3, 8.1, 32.1 and 45.9. Points 4, 7 and 8 weigh 100.
- Right: one bend, 2.1 s in, as with equal weights or without the 1,700,000,000. The points are exact but for the last digit of x, and NOTES.md says that no bend is added to remove that. It only exempts weights some 1e20 apart.
- Got: a second bend, 3.1 s in, between slopes of 6.000004 and 5.9999996. It's marked as poorly located, but in other samples it isn't.
- Drawn exact samples got an extra bend in 87 of 6,029 with weights of 1 and 100, and 483 of 5,959 with 1 and 1,000. None did with weights up to 10.

### For the owner to decide
These follow README.md's rules, but each gives a wrong fit with neither `keeps_strays` nor `leaves_pattern`.
- **A long outage stays, and the good readings before it go.** For i = 0 to 39, let x be 0.625 i and y be heating plus the wobble of i, but 0 for i = 5 to 13. With `flat_last` and `max_strays: 10`, the strays are the good points 0 to 4, and all nine zeros are kept. Should a fit that keeps a long run be marked?
- **A dropout just before a steep rise counts as lining up.** Take (-1, 99), (0, 99), (1, 97), (5, 104), (6, 101), (11, 96), (13.6, 0), (19.7, 134), (20.2, 142), (23, 201), (24.4, 225) and (24.7, 234), with `flat_first` and `max_strays: 3`. The 0 is near the rising line carried backward, and stays. The bends are at 6 and 14.1, where the rest have one at 18.0.
- **With few xs and many readings at each, a plain misfit has no mark.** Take five readings at each of x = 0, 8, 16 and 24, of heating plus the wobble of their position. There's no room for a bend, so `flat_last` gives a constant with a noise of 35, though readings at one x agree to about 2. With no flat end and `max_strays: 5`, all five at 24 go. Should the mark for a pattern compare the misses with the scatter at each x?

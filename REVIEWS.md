# Reviews

## 2027-01-08, at 37a9dda

**No bug found.** The questions below are about cases that follow the written rules, but could hurt a user.

### What I tried
All of it was from a separate program that added the package as README.md says.
- README.md's example prints what it says, and the demo runs.
- 300,000 random reports, forgets, clears and restores from JSON, on 1,500 grids of 1 to 16 cells, against a model of my own in exact fractions. They had many decimal ties, zero and negative base settings, points just off the grid, and late and zero times. One step differed, by rounding (question 7).
- Snapshots cut short at every byte, or with a NaN, an overflowing number, or a missing or repeated field, were refused. So were blocks that end at the largest and smallest Int.
- Grids of up to 1500 by 1500, and of a million rows or columns. `setting` and `learn` together took about 0.2 µs at every size, and a trip through JSON took under a second.
- Known errors held for up to an hour, and faults that meet the grid's edge, a grid line, a repair or forgetting.

### For the owner to decide
Unless a case says otherwise, the table is new, with x breakpoints 0 and 10, one row, base settings of 10, a fixed limit of 5 and a fault level of 4. The tolerances are 1, the settle and learning times 1 s, the accuracy 0.1 and the confirmation time 3 s. Reports are 1 s apart, and the counts are of steady ones. An *error* is how far the base setting is short, and each correction is the part of it that the trims don't yet cover.

1. **Should a leak just under the fault level spoil the healthy cells around it?** With the demo's table and tuning, idle at 1050 rpm and 21% load with an error of 0.44 ms, reporting every 20 ms. The nearest cell declines its share, and the others keep learning. The setting at 1000 rpm and 40% load, whose nearness is 0.05, goes from 4.40 to 4.66 in ten minutes, and to 4.95 in an hour. Nothing is flagged, with or without a confirmation time. The larger leak of 0.7 ms leaves it at 4.43. This is the harm in the ticket "A fault at one point spoils the healthy cells around it", by another route.
2. **Should forgetting pass over a confirmed fault without saying so?** This is NOTES.md's open question. At x = 0, make 60 reports with an error of 3, and three with 4.5. Forgetting the whole grid gives 0, as for a blank table, yet the first cell has a trim of 3 and is still well learned. Clearing the fault afterward leaves that trim, so the new part starts 30% off. The ticket says that the block's cells start afresh, and rule 14 says that this one can't.
3. **Should taking back discard good learning, or bring back a repaired fault?**
   - With y breakpoints 0 and 10 too, an hour at (3, 3) learns an error of 2 exactly, but vouches for no cell. Three reports with 4.5 then set all four trims to zero.
   - With no confirmation time, make 60 reports at x = 0 with 4.5. Restore with one, and three reports with no error bring the trim down to 0.56. Three reports at x = 9 with -4.5 then put it back to 4.5, and list that healthy cell in `faults()`.
4. **Should where the confirming report falls decide what's taken back?**
   - At x = 0, make three reports with an error of 3.9 and two with 4.5. If the next is at x = -0.01, it confirms the fault and freezes the trim at 3.41. Later reports on the grid never take it back.
   - With a third cell at x = 20, make four reports at x = 9.5 with 3.9, and three at x = 10.1 with 4.5. The first cell keeps the 0.20 that it learned from the fault.
5. **Should noise confirm a fault where the base setting is zero?** With base settings of 0 and 10, and a limit of 0.2 of the base, three reports at x = 0 with an error of 0.001 confirm a fault, though that's a hundredth of the accuracy. Learning is then paused at x = 9 too.
6. **Should a cell beside a forgotten block stay well learned?** Make 60 reports at x = 6 with an error of 3, and forget the first cell. The setting at x = 6 falls from 13 to 12.08. The second cell stays well learned, though that's the only point that it was tested at.
7. **Should the fault level and the accuracy allow for rounding, as nearness and the tolerances do?** A correction of exactly 4 suggests a fault at x = 0, but not at x = 0.8. With a limit of 3, one of exactly 2.4 doesn't at x = 0. When the correction was carried on, both faults were still confirmed. In the random runs, a cell that was the accuracy from its vouched trim, apart from rounding, lost its confidence.

## 2027-01-08, second review, at 142bbfa

**No bug found.** I looked where the review above didn't, and have five more questions.

### What I tried
All of it was from separate programs that added the package.
- Shipping a caller. README.md's two examples run and release, and so does a control loop under `must not panic` and `never allocates`. `stet prove deps` passes without the saved proofs. Nine ways of editing the base, cells or tuning from outside don't compile.
- Three earlier versions, built from this history. Their snapshots restore exactly. With no confirmation time, a million reports gave the same corrections, activities, flags and snapshots as the last version that couldn't confirm.
- A million reports, with 2,211 confirmations, and clears and forgets between them, against a twin table whose axes were swapped and mirrored, and whose settings were negated and scaled. No answer differed.
- Closed loops with a lagging, noisy sensor and a jittering point, over 2,000 random stops and up to 33 hours. They converged, and the output never jumped. An engine that's 5% or 12% off got no flag. One that's 15% off, with a fault level of 16%, got some, but no confirmed fault.
- Sensors that stick briefly, slowly or twice, and points that ripple or jitter between cells.
- A snapshot inside a caller's own JSON record, and ones written as another tool might, with exponents, nulls, and extra or reordered fields. `Period.of`, `Share.of` and `Magnitude.of` at their edges.

### For the owner to decide
These follow the written rules too. Questions 8 to 10 use the demo's table, worn engine, loop and 5 s confirmation time, after two minutes at 2100 rpm and 42% load, where the right setting is 5.03 ms. The sensor sticks at the demo's shortfall of 0.015, unless a case says otherwise. Questions 11 and 12 use the small table of the review above.

8. **Should a correction that's only passing through zero vouch for a trim?** Stick the sensor for 10 s, let it work for half a second, and stick it for 20 s, as a loose connector might. The correction crosses zero, which vouches for the spoiled trim, though the cell's confidence is under 0.1. The fault is confirmed, but the setting is only taken back to 5.24, and is still that after clearing. Sticking for the 20 s alone leaves 5.02. README.md warns of a slow drift, but not of this.
9. **Should a fault that stops short of being confirmed stay in the table?** Stick the sensor for 14 s, and leave the point. The next visit starts at 5.32, with both lists of faults empty. After 15 s it's confirmed, and starts at 5.02.
10. **Should a sensor that sticks close to the right reading be learned as wear?** This is the slow drift that README.md names. Stuck at 0.001 for 100 s, it takes the setting to 5.41, with the cell well learned and nothing flagged. Within ten minutes the fault is confirmed, but the setting stays at 5.42.
11. **Should a ripple that's within the tolerance of its center count as steady?** Alternate between x = 2.4 and 3.6 for an hour, with a correction of 4.5. Every report is `:settling`, and none suggests a fault, since each is compared with a peak. So the tolerance has to cover the ripple from peak to peak, which README.md doesn't point out.
12. **Should jitter between cells delay confirming?** With y breakpoints 0 and 10 too, a correction of 4.5 at (5, 5) is confirmed by the third report. If the point circles through (5 ± 0.01, 5 ± 0.01), it takes nine, since four cells share the suspect time. In the demo's table, random jitter of ±10 rpm and ±0.5% around 2500 rpm and 55% load stretches 5 s to 19 s.

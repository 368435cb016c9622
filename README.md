# selftrim

A lookup table that learns lasting corrections from the effort that a feedback loop keeps spending.

You supply a grid of base settings, and report the operating point and the correction that feedback is making. While the point is steady, the table moves that correction into the surrounding cells as *trims*, so that the next visit starts right. It shows which cells are well learned, and flags corrections that suggest a fault. Given a confirmation time, it also confirms a fault that lasts, remembers it and keeps it out of the table. It reads no clock and no files.

## Using it

Add it with `stet add PATH_TO_THIS_FOLDER control/selftrim`.

```stet
import control/selftrim { Grid, Point, Steadiness, TrimTable, Tuning }

fn main() {
  speeds = [1000.0, 3000.0, 6000.0]  // x, along a row
  loads = [20.0, 100.0]  // y, one for each row
  base = Grid(speeds, loads, [[2.5, 3.0, 3.5], [9.0, 10.0, 12.0]])
  var trims = TrimTable(base, Tuning {
    limit: :share_of_base(0.2),
    steadiness: Steadiness { x_tolerance: 100.0, y_tolerance: 3.0, settle_time: 1s },
    learning_time: 5s,
    accuracy: 0.03,
  })

  point = Point { x: 2800.0, y: 25.0 }
  var correction = 0.0
  for _ in 0..3000 {
    output = trims.setting(point) + correction
    correction += 0.1 * (3.6 - output)  // This stands for your feedback loop.
    _ = trims.learn(point, edit correction, 20ms)
  }

  Console.print(trims.setting(point).to_fixed(3))  // 3.600
  Console.print(correction.to_fixed(3))  // 0.000
  Console.print("{trims.cells[0][1].is_well_learned()}")  // true
}
```

`learn` takes whatever it moves off `correction`, so **pass the variable that your loop keeps**, such as a PI controller's integral term, and not a copy. The correction is added to the setting, and has the same units.

demo/main.stet is a whole program, in which a worn engine learns its fuel table and then springs a leak. It also shows a stuck sensor's fault being confirmed and cleared. Build it with `stet build demo/main.stet -o tmp/demo`, and run `tmp/demo`.

| Call | What it gives |
|-|-|
| `setting(point)` | The base setting plus the trim, interpolated. Beyond the grid, the edge's setting holds. |
| `learn(point, edit correction, elapsed)` | An `Outcome`, with the `activity` (`:learning`, `:paused`, `:settling`, `:off_grid` or `:late`), how much `moved`, whether the trim plus the correction `suggests_fault` there, and whether this report `confirms_fault`. |
| `interrupt()` | Starts the wait for steadiness again. Call it in place of `learn` while your loop is open, warming up or saturated. |
| `cells[row][column]` | A cell's `trim`, `limit`, `confidence`, `vouched_trim`, `suspect_time`, `confirmed_fault` and `is_well_learned()`. |
| `trimmed_rows()` | Every cell's trimmed setting. The base settings are in `base.rows`. |
| `faults()` | The cells whose trims suggest a fault. |
| `confirmed_faults()` | A record of each confirmed fault, row by row, with its `row` and `column`, and the confirming report's `point` and `need`. |
| `clear_fault(row, column)`, `clear_all_faults()` | Clears one confirmed fault, or all. It returns false if there was none to clear. |
| `forget(block)` | Starts a block of cells afresh, and returns how many changed. It fails if the block is outside the grid, is reversed or contains a confirmed fault. |
| `snapshot()` | What has been learned, with the suspect times and confirmed faults, as a `Snapshot` that `json.encode` can write. |
| `TrimTable.restore(base, tuning, snapshot)` | A table that carries on from there. It fails if the base table differs, or a trim is over its limit. A trim that was saved without a vouched trim, as earlier versions' were, counts as vouched. |

After replacing a part that matters in only one range, *forget* that block of cells:

```stet
changed = trims.forget(selftrim.Block { first_row: 0, last_row: 0, first_column: 0, last_column: 1 })
```

Rows and columns count from zero, and both ends are included. Each cell's trim, vouched trim, confidence and suspect time become zero, and its limit stays. A cell in which all four were already zero isn't counted. The wait for steadiness starts again, even if no cell changed. A block that reaches `:outside_grid`, or is `:reversed` because its first row or column comes after its last, fails with that `BadBlock`. Any other block that contains a confirmed fault fails with `:confirmed_fault(row, column)`, which names the first such cell, row by row. A refused block changes nothing, not even the wait.

**Stop your loop first.** Forgetting takes no correction, so the settings change at once, including those between the block and its neighbors. Only clearing removes a confirmed fault, so **clear a block's faults before you forget it.** To forget everything, call `clear_all_faults()` and then forget the whole grid, or make a new table.

For a curve, give the grid one row and `[0.0]` as its y axis, and use `y: 0.0` in each point. A grid or a reading is refused if it has a NaN, an infinity or a number beyond ±1e40.

| Tuning | What it sets |
|-|-|
| `limit` | How far a trim may go either way: `:fixed(amount)`, or `:share_of_base(share)` of each cell's base setting. |
| `steadiness` | A point is steady once it has stayed within both tolerances of where it arrived for `settle_time`. Report at least that often, since a longer gap is `:late` and starts the wait again. Each tolerance gets an extra millionth of itself for rounding, so that 1.1 is within 0.1 of 1.0. |
| `learning_time` | About two thirds of a correction moves in this much steady time. Make it several times your loop's response time. |
| `accuracy` | The largest correction at which the table counts as right, and the largest need that never suggests a fault. Keep it above your loop's noise. |
| `fault_share` | The share of the limit from which the trim plus the correction, or *need*, suggests a fault, if it's also over `accuracy`. It's 0.8 unless you set it. |
| `confirmation_time` | How much suspect time confirms a fault. If you leave it out, no fault is confirmed, and one is learned like any other error. |

A cell's *nearness* to a point is its weight in the interpolation, from 0 to 1, and it's offered a share of the correction in proportion to that. While a steady correction is within `accuracy`, the cell's confidence rises toward its nearness, and otherwise it falls. It's well learned above 0.5, so only a point that's close to a cell can make it so.

A report that's learned from *vouches* for a cell if its correction is within `accuracy`, the cell's nearness is over a half, and it leaves the cell well learned. The trim that the last such report left is the cell's *vouched trim*. If any other report would leave a surrounding cell well learned, with a trim more than `accuracy` from that, its confidence becomes 0, and has to be earned again.

"Well learned" means that the table was right near the cell. The cell's own trim may be off until it's visited from other sides, since a lone point can't tell an even error from a slope.

A cell takes as much of its share as its limit allows. If that's only a part, or none, and the report suggests a fault, every farther cell takes at most that same part of its own share. So once the nearest cell is at its limit, learning from such reports stops pushing the farther ones that way.

In a report that suggests no fault, a cell *declines* its whole share if taking it would leave its trim at or beyond its fault level, in the correction's direction. That level is `fault_share` of its limit. So only a report that suggests a fault can add a cell to `faults()`. When a cell declines, every farther cell takes none of its own share, while nearer and equally near ones aren't held back. In any report, whatever isn't taken stays in the correction. So **at a lone point, part of an error near the fault level may be left to feedback.** A cell whose limit is zero declines if the correction is within `accuracy`, and otherwise doesn't, so its neighbors learn a real error for it, but not noise.

A point off the grid teaches nothing, and is `:off_grid`. But if it's steady, and off by no more than the steadiness tolerance on each axis, it can still suggest a fault, by the trim and the limit at the edge. It only changes a trim or your correction if it confirms one, as described below.

Decimals such as 0.1 are inexact as floats, so two nearnesses count as equal if they're within a *margin*. That's 1e-12, and grows to at most 1e-6 where breakpoints are large beside their spacing. So cells that are equally near on paper count as equal, and a point midway between two vouches for neither, for breakpoints of up to a billion times their spacing.

`setting` and `learn` together take about 0.1 µs.

## Confirming a fault

With a `confirmation_time`, a report that suggests a fault is `:paused`, and isn't learned from. So **an error at the fault level is left to feedback,** even if it's only wear.

A steady report that's on the grid, or within the tolerances of it, counts for its nearest cell, or for all that are equally near. If it suggests a fault, in either direction, its elapsed time is added to the cell's *suspect time*. Otherwise that's subtracted, down to zero. Other reports and interruptions leave it alone, so short idles add up.

A report that suggests a fault, and leaves the suspect time at or over the confirmation time, *confirms* a fault there. The record has that report's point and its need, which is the interpolated trim plus the correction, before anything moved. From then on the cell doesn't change, and every steady report on the grid that it surrounds is `:paused`, even if you restore the table with no confirmation time. `faults()` is a separate list, which goes by trims alone.

In the confirming report, the surrounding cells are *taken back* to their vouched trims, as far as their limits allow, apart from any whose own fault was confirmed earlier. That undoes what those cells have learned since they were last vouched for, whether or not it came from the fault, and it comes off your correction as `moved`. A cell keeps its confidence, unless it would be left well learned more than `accuracy` from its vouched trim. **A drift that's slow enough to be vouched for isn't taken back.** And **a cell that has never been well learned goes back to zero,** unless it was restored with a vouched trim. A confirming report that's just off the grid takes back exactly as one at the nearest point of the edge would, though it's still `:off_grid`, and its record has the point that you reported.

After a repair, clear the fault. That removes its record, and sets the cell's suspect time and confidence to zero. The trim stays, and the point doesn't have to settle again. To drop the trim too, forget the cell once it's cleared.

## What's proved

The proofs are about the real floating-point arithmetic, and hold for every grid, tuning and report. A *bad number* is a NaN, an infinity or one beyond ±1e40.

**The table**
- A grid is refused exactly when it has a bad number, an axis that's empty or doesn't rise, or rows that don't match its axes.
- The base table is the one that you gave, and never changes.
- Each cell's limit is the one that the tuning gives it. No trim exceeds its limit, even in a restored table.
- A cell's nearness is the product of a weight for each axis, which is 1 at the cell and falls in a straight line to 0 at its neighbors.
- `setting` is the interpolation, by those weights, of the surrounding cells' base settings plus their trims. On a cell it's exactly that cell's, and elsewhere it's between the surrounding cells' lowest and highest, apart from rounding. It refuses only a point with a bad number. `trimmed_rows()` is each base setting plus its trim.
- When a grid, a report or a snapshot is refused, the reason given is true, and so is any row or column that it names.
- No call panics, and `learn` doesn't allocate.

**When it learns**
- A report is refused exactly when it has a bad number or a negative time, and then changes no cell.
- A report starts the wait for steadiness again if it's `:late`, or is outside either tolerance of the report that started the wait. So does the first one in a new or restored table, or after a refused report, an `interrupt()` or forgetting a block. No other does.
- A point is steady exactly when the elapsed times since the report that started the wait add up to `settle_time` or more.
- `activity` is `:learning` or `:paused` exactly when the point is steady and on the grid, and otherwise gives a true reason. Such a report is paused exactly when a surrounding cell has a confirmed fault, or it suggests a fault and there's a confirmation time.
- A report that neither learns nor takes back changes no trim, confidence, vouched trim or correction.
- A report changes only the cells that surround its point.

**How much it learns**
- In a report that's learned from, each surrounding cell is offered a share in proportion to its nearness. It takes exactly as much as its limit allows, with two exceptions:
  - If the report suggests a fault, and a nearer cell has room for only a part of its share, this cell takes at most that part of its own.
  - If the report suggests no fault, the cell declines a share that would leave its trim at or beyond the fault level, in the correction's direction, or if its limit is zero, any share of a correction that's within `accuracy`. It also takes nothing if a nearer cell declines, so in a report in which a cell declines, no farther cell's trim moves.
- If a report that's learned from doesn't suggest a fault, and no surrounding cell declines its share or ends at its limit, the setting at its point moves by `elapsed / (elapsed + learning_time)` of the correction, apart from rounding.
- `moved` is exactly how far the setting at the point rose, and exactly what was subtracted from the correction. So the setting plus the correction is the same after `learn` as before, apart from rounding. That goes for taking back too, on the grid or just off it.
- No report moves a trim against its correction, except by taking it back.
- A nearer cell is offered more than a farther one, and the farther never learns more for its nearness than the nearer does, apart from rounding. The exception is a nearer cell whose limit is zero, in a report that suggests no fault and whose correction is over `accuracy`.
- If a surrounding cell is at its limit in the correction's direction, a report that suggests a fault moves no farther cell's trim, except by taking it back.
- No cell holds back a nearer or an equally near one: a cell is held by its own limit alone if every nearer cell has room for its share, in a report that suggests a fault, or if neither it nor a nearer cell declines, in any other.

**Confidence and faults**
- Learning raises a cell's confidence only if the correction is within `accuracy`, and then no higher than the cell's nearness. It lowers it only if the correction is larger, or the trim is left more than `accuracy` from its vouched trim. The exact amounts are in src/cell.stet, and are proved too.
- A cell is well learned exactly when its confidence is over 0.5. A report can only make it so if the cell's nearness is over 0.5 by more than the margin.
- A report that vouches for a cell sets its vouched trim, and no other report changes that. So apart from forgetting, a vouched trim only ever changes to the trim of a cell that's then well learned. No report leaves a cell that it teaches well learned with a trim more than `accuracy` from its vouched trim.
- A report is judged for a fault if its point is steady, and is on the grid or within both tolerances of it. It suggests one exactly when it's judged, and the interpolated trim plus the correction reaches `fault_share` of the interpolated limit and is over `accuracy`, in either direction.
- `faults()` names just the cells at the fault level, and so every cell whose trim has run into a limit other than zero. It lists each once, row by row, with that cell's own point and trim.
- A report that doesn't suggest a fault never adds a cell to that list.

**Confirmed faults**
- With a confirmation time, a report that's judged counts for just its nearest cells, apart from any with a confirmed fault. It adds its elapsed time to their suspect times if it suggests a fault, and otherwise subtracts it, down to zero.
- It confirms a fault in such a cell exactly when it suggests one, and leaves the suspect time at or over the confirmation time. The record has its point and need. `confirms_fault` is true exactly when a cell has gained a confirmed fault.
- A confirming report returns the surrounding cells to their vouched trims, as far as their limits allow, apart from any whose fault was confirmed earlier. Just off the grid, those are the cells around the nearest point of the edge. No other report takes anything back.
- With no confirmation time, no report changes a suspect time or confirms a fault.
- Once a cell's fault is confirmed, no call changes that cell, its suspect time or its record, until you clear it.
- With a confirmation time, a report that suggests a fault leaves every trim between where it was and its vouched trim.
- `confirmed_faults()` has just the cells' records, each once, row by row.
- Clearing removes the record, and sets the suspect time and the confidence to zero, in just the cells that you name and that have a confirmed fault. It changes nothing else, and says truly whether it cleared any.

**Forgetting**
- Forgetting sets the trim, vouched trim, confidence and suspect time to zero in every one of the block's cells. It changes no other cell and no limit, adds to neither list of faults, and starts the wait for steadiness again.
- The count is exactly the number of cells that changed.
- A block is refused exactly when it reaches outside the grid, is reversed or contains a confirmed fault. The reason given is true, and only names a confirmed fault if neither of the others applies. That's then the block's first, row by row. A refused block changes nothing, not even the wait.

**Snapshots**
- A new table has no trims, confidence, suspect times or confirmed faults. A snapshot has exactly the table's trims, confidences, vouched trims, suspect times and records, and a restored table has exactly the snapshot's, under any accuracy or confirmation time.
- A snapshot is refused exactly when it doesn't match the base table, or has a trim over its limit, a confidence outside 0 to 1, a negative suspect time or a bad number, though a need may be up to ±2.1e40. A table's own snapshot always restores, under the same tuning.

**Where the proofs stop**
- They say how the table changes, and not that its trims are right for your machine. A cell can stay well learned while a fault pauses it, or after its neighbor is forgotten. Taking back can drop good learning, or return to a trim that's out of date.
- Only farther cells are held back. Midway between two cells, a lasting error that one declines can push the other close to its own fault level, with nothing flagged. So can one that's over `accuracy`, beside a cell whose limit is zero.
- Each tolerance includes its extra millionth. The fault level and `accuracy` have no such allowance, so a value that equals either on paper can round to just above or below it.
- A cell only counts as nearer than another if its nearness is greater by over the margin. If no breakpoint is over *n* times its distance from a neighbor, the margin is at most *n* × 2.5e-15 or 1e-12, whichever is greater, and it's never over 1e-6.
- A share too small to change a trim's last digit isn't learned. A nearer cell is only proved to be offered more if its share is at least 1e-30 times its nearness.

"Apart from rounding" allows this much:

| In | At most |
|-|-|
| The setting plus the correction | 1e-14 of the combined sizes of the correction and the two settings, plus 1e-50 |
| A setting between cells | 1e-14 of the lowest or highest one's size, plus 1e-15 |
| How far the setting moves | About 1e-11 of the combined sizes of the move and the surrounding base settings and trims, plus 3e-15 |
| One cell's gain against another's, each times the other's nearness | 1e-11 of the combined sizes of the two trims and the nearer cell's gain, plus 1e-12 |

**Only tested:** that a closed loop converges and its cells do become well learned, that no report suggests a fault when the demo's engine is 12% off everywhere, that an hour's idle with a leak just under the fault level spares the cells around it, that a confirming report just off the grid leaves the very same trims and correction as one on the edge, that taking back undoes the demo's stuck sensor, even if that works for half a second partway through, that the margin and the extra millionth keep a tie that's written in decimals (for numbers of up to a billion times the spacing or the tolerance), that a snapshot reads back from JSON, even one that an earlier version wrote, and the wording of the errors' messages. A slow model also checks trims, confidence, suspect times, outcomes, both lists of faults, clearing and forgetting over whole runs, on generated grids and tunings.

**Checked at run time:** the ranges of a `Tuning`'s fields, in the code that builds one. Times are positive, shares are from 0 to 1, and amounts aren't negative. For a number from outside, use `Period.of`, `Share.of` or `Magnitude.of`, which return none where a plain value would panic.

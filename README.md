# selftrim

This package is a lookup table that learns from a feedback loop.

Many controllers look up a starting setting in a *base table*, and let feedback add a *correction* for whatever is still wrong. The table has two axes, such as speed and load, and a *cell* for each pair of their breakpoints. The present speed and load are the operating *point*.

You make a *report* of the point and the correction on each pass of your loop. While the point holds still, the package moves the correction into the surrounding cells, so that the next visit starts right. What a cell has learned is its *trim*, which is added to its base setting. The package also shows which cells you can trust, and flags corrections that suggest a fault. It reads no clock and no files.

## An example

In your project, run `stet add PATH_TO_THIS_FOLDER control/selftrim`. Then save this as example.stet, and run `stet run example.stet`.

```stet
import control/selftrim { Grid, Point, Steadiness, TrimTable, Tuning }

fn main() {
  speeds = [1000.0, 3000.0, 6000.0]  // x, along a row
  loads = [20.0, 100.0]  // y, one for each row
  base = Grid(speeds, loads, [[2.5, 3.0, 3.5], [9.0, 10.0, 12.0]])
  var trims = TrimTable(base, Tuning {
    limit: :share_of_base(0.2),  // No trim may exceed 20% of its base setting.
    // Learning waits until the point has stayed this still for a second.
    steadiness: Steadiness { x_tolerance: 100.0, y_tolerance: 3.0, settle_time: 1s },
    learning_time: 5s,  // This sets how fast a correction moves into the table.
    accuracy: 0.03,  // A correction this small means that the table is right.
  })

  point = Point { x: 2800.0, y: 25.0 }
  var correction = 0.0
  for _ in 0..3000 {
    output = trims.setting(point) + correction
    correction += 0.1 * (3.6 - output)  // This stands for your feedback loop, which wants 3.6.
    _ = trims.learn(point, edit correction, 20ms)
  }

  Console.print(trims.setting(point).to_fixed(3))  // 3.600
  Console.print(correction.to_fixed(3))  // 0.000
}
```

`setting` returns the base setting plus the trim, interpolated between the surrounding cells. Beyond the grid, the edge's setting holds. `learn` makes a report, given the time since the last one. Together they take about 0.1 µs.

`learn` takes whatever it moves off `correction`, which keeps your output from jumping. So **pass the variable that your loop keeps**, such as a PI controller's integral term, and not a copy. It has the same units as the setting. While your loop is open, warming up or saturated, call `interrupt()` instead.

You can read a cell as `cells[row][column]`, counting from zero. `trimmed_rows()` returns all the trimmed settings, and `base.rows` has the base ones. For a curve, give the grid one row and `[0.0]` as its y axis, and use `y: 0.0` in each point.

`stet run demo/main.stet`, in this folder, shows a worn engine that learns its fuel table, springs a leak and has a sensor stick.

## How it learns

**It waits for a steady point.** A point is *steady* once it has stayed within both tolerances of where it arrived for `settle_time`. Report at least that often, since a longer gap starts the wait again. So does `interrupt()`, or a refused report. A report is refused if it has a negative time or a *bad number*, which is a NaN, an infinity or one beyond ±1e40. **A tolerance has to cover a ripple from peak to peak,** since each report is compared with the one that started the wait.

**It shares the correction by nearness.** A cell's *nearness* is its weight in the interpolation. That's the product of a weight for each axis, which is 1 at the cell and falls in a straight line to 0 at its neighbors. A steady report on the grid offers each surrounding cell a *share* in proportion to its nearness. Taken whole, the shares move the setting by `elapsed / (elapsed + learning_time)` of the correction, so about two thirds of it moves in `learning_time`. Make that several times your loop's response time. A point off the grid teaches nothing.

**It keeps each trim within a limit.** A cell takes only as much of its share as its `limit` allows, in either direction. That's either `:fixed(amount)` or `:share_of_base(share)`.

## Which cells to trust

A correction is *accurate* if it's no larger than `accuracy`, which you should keep above your loop's noise. While the table learns from accurate corrections, each surrounding cell's `confidence` rises toward its nearness, and while it learns from larger ones, that falls. The exact amounts are in src/cell.stet. Above 0.5 the cell is *well learned*, as its `is_well_learned()` says, so only a point that's close to a cell can make it so.

"Well learned" means that the table was right near the cell. **The cell's own trim may be off** until it's visited from other sides, since a lone point can't tell an even error from a slope.

A report that's learned from *vouches* for a cell if its correction is accurate, the cell's nearness is over a half, and it leaves the cell well learned. The trim that the last such report left is the cell's `vouched_trim`. If any other learning would leave a surrounding cell well learned, with a trim more than `accuracy` from that, its confidence becomes 0.

## Noticing a fault

A report's *need* is the interpolated trim plus the correction. The *fault level* is the limit times the tuning's `fault_share`, which is 0.8 unless you set it. A steady report is *judged* if it's on the grid, or within the tolerances of the edge, whose trim and limit it then uses. It *suggests a fault* if its need, in either direction, reaches the interpolated fault level and is over `accuracy`. Separately, `faults()` lists the cells whose own trims have reached their fault levels.

Two rules keep trouble at one point from spoiling the cells around it. Neither lets a cell hold back a nearer or an equally near one, and whatever isn't taken stays in your correction.

- In a report that suggests a fault, if a cell has room for only a part of its share, each farther cell takes at most that part of its own. So a cell at its limit stops them.
- In any other report, a cell *declines* its whole share if that would leave its trim at or beyond its fault level, in the correction's direction. Farther cells then take none of theirs. A cell whose limit is zero declines just when the correction is accurate, so its neighbors learn a real error for it, but not noise. **At a lone point, part of an error near the fault level may be left to feedback.**

## Confirming a fault

By default, a fault is learned like any other error. If you give the tuning a `confirmation_time`, a report that suggests a fault is *paused*, which means that it isn't learned from. So **an error at the fault level is left to feedback,** even if it's only wear.

Each judged report then counts for its nearest cell, or for all that are equally near. If it suggests a fault, its elapsed time is added to the cell's `suspect_time`, and otherwise that's subtracted, down to zero. Other reports and interruptions leave it alone, so short idles add up. A report that suggests a fault, and leaves the suspect time at or over the confirmation time, *confirms* a fault there. **A point that jitters between cells splits its suspect time among them,** so confirming can take about four times as long.

The cell's `confirmed_fault` records that report's point, and its need before anything moved. `confirmed_faults()` lists these records. From then on the cell doesn't change, and every steady report on the grid that it surrounds is paused, with or without a confirmation time.

The confirming report also *takes back* the surrounding cells to their vouched trims, as far as their limits allow, and your correction makes up the difference. Just off the grid, those are the cells around the nearest point of the edge. A cell whose own fault was confirmed earlier stays as it is. Taking back can do too little or too much:

- **What a fault teaches isn't taken back if it ends before it's confirmed.**
- **A drift that's slow enough to be vouched for isn't taken back.**
- It undoes all that those cells learned since they were last vouched for, so it can drop good learning, or return to a trim that's out of date. **A cell that has never been well learned goes back to zero,** unless it was loaded with a vouched trim from a saved table.

## What a report returns

`learn` returns an `Outcome`, which says how much `moved` from the correction to the setting, and whether the report `suggests_fault` or `confirms_fault`. Its `activity` is the first of these that applies.

| Activity | Meaning |
|-|-|
| `:late` | The time since the last report is over `settle_time`. |
| `:off_grid` | The point is beyond the grid's edge. |
| `:settling` | The point isn't steady yet. |
| `:paused` | A fault is being kept out of the table. |
| `:learning` | The table learned from the report. |

## Saving what was learned

`snapshot()` returns what the cells hold, as a `Snapshot` that `json.encode` can write. `TrimTable.restore(base, tuning, snapshot)` makes a table that carries on from there, once the point has settled again. The tuning may differ, but restoring fails if the base table differs, a trim is over its new limit or a saved value is out of range. A trim that was saved without a vouched trim, as earlier versions' were, counts as vouched.

## After a repair

`clear_fault(row, column)` *clears* a confirmed fault, and `clear_all_faults()` clears every one. Each returns false if there was none. Clearing removes the record, and sets that cell's suspect time and confidence to zero. The trim stays, and the point doesn't have to settle again.

To drop trims too, as after replacing a part that matters in only one range, *forget* a block of cells. `forget` takes a `Block`, whose `first_row`, `last_row`, `first_column` and `last_column` are all included. It sets each cell's trim, vouched trim, confidence and suspect time to zero, and returns how many cells changed. The wait for steadiness starts again, even if none did.

**Stop your loop before you forget.** It takes no correction, so the settings change at once, including those between the block and its neighbors. Also **clear a block's faults first.** A block is refused, with nothing changed, if it reaches `:outside_grid` or is `:reversed`, or else if it has a `:confirmed_fault(row, column)`, which names the first, row by row.

## What's proved

The proofs are about the real floating-point arithmetic, and hold for every grid, tuning and report.

- The base table never changes, and no trim exceeds the limit that the tuning gives it, even in a restored table.
- A report changes only the cells that surround its point. Unless it learns or takes back, it changes no trim, confidence, vouched trim or correction.
- Your output doesn't jump. The setting plus the correction is the same after `learn` as before, apart from rounding.
- No report moves a trim against its correction, except by taking it back.
- A nearer cell is offered more than a farther one, and the farther never learns more for its nearness, apart from rounding. The exception is a nearer cell whose limit is zero, in a report that's neither accurate nor suggests a fault.
- A trim that has run into a limit other than zero is always in `faults()`. A report that suggests no fault never adds to that list.
- With a confirmation time, a report that suggests a fault leaves every trim between where it was and its vouched trim.
- No call changes a cell with a confirmed fault until you clear it.
- A table's own snapshot always restores under the same tuning, and a restored table holds exactly what was saved.
- No call panics, and `learn` doesn't allocate.

The table is also proved to follow the rules above for interpolating, steadiness, sharing, confidence, vouching, judging, pausing, suspect time, confirming, taking back, clearing and forgetting. Each field of an `Outcome` is true, and each list of faults has just the right cells, once each, row by row. A report, a block or a snapshot is refused exactly when those rules say so, and a grid exactly when it has a bad number, an axis that's empty or doesn't rise, or rows that don't match its axes. The reason given is always true.

### Where the proofs stop

- They say how the table changes, and not that its trims are right for your machine. A cell can stay well learned while a fault pauses it, or after its neighbor is forgotten.
- Only farther cells are held back. Midway between two cells, a lasting error that one declines can push the other close to its own fault level, with nothing flagged. So can one that's over `accuracy`, beside a cell whose limit is zero.
- Decimals such as 0.1 are inexact as floats, so each tolerance gets an extra millionth of itself. The fault level and `accuracy` have no such allowance, so a value that equals either on paper can round to just above or below it.
- For the same reason, a nearness only counts as greater than another, or than a half, if it's so by over a *margin*. If no breakpoint is over *n* times its distance from a neighbor, that's at most *n* × 2.5e-15 or 1e-12, whichever is greater, and it's never over 1e-6.
- A share too small to change a trim's last digit isn't learned. A nearer cell is only proved to be offered more if its share is at least 1e-30 times its nearness.

The proofs allow this much for rounding:

| In | At most |
|-|-|
| The setting plus the correction | 1e-14 of the combined sizes of the correction and the two settings, plus 1e-50 |
| A setting's staying between those of its cells | 1e-14 of the lowest or highest one's size, plus 1e-15 |
| How far the setting moves, in a report that suggests no fault, if no cell declines or ends at its limit | About 1e-11 of the combined sizes of the move and the surrounding base settings and trims, plus 3e-15 |
| What one cell learns against another, each times the other's nearness | 1e-11 of the combined sizes of the two trims and what the nearer learns, plus 1e-12 |

### What's only tested

- A closed loop converges, and its cells do become well learned.
- No report suggests a fault when the demo's engine is 12% off everywhere, and an hour's idle with a leak just under the fault level spares the cells around it.
- Taking back undoes the demo's stuck sensor, even if that works for half a second partway through.
- A confirming report just off the grid leaves the very same trims and correction as one on the edge.
- The margin and the extra millionth keep a tie that's written in decimals, for numbers of up to a billion times the spacing or the tolerance.
- A snapshot reads back from JSON, even one that an earlier version wrote.
- The errors' messages have the right wording.
- Whole runs agree with a slow, plain model, on generated grids and tunings.

The ranges of a `Tuning`'s fields are checked at run time, in the code that builds one. Times are positive, shares are from 0 to 1, and amounts aren't negative. For a number from outside, use `Period.of`, `Share.of` or `Magnitude.of`, which return none where **a plain value that's out of range would panic.**

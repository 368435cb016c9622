// The terms that TrimTable's claims use.

part of trim_table

// There's a cell for each base setting, and it has that setting's limit.
spec fn are_cells_for(cells: [List<Cell>], base: Grid, limit: Limit) -> Bool {
  cells.size == base.y.size() and every row in 0..cells.size {
    cells[row].size == base.x.size() and every column, cell in cells[row] {
      cell.limit == limit.for_setting(base.rows[row][column])
    }
  }
}

spec fn TrimTable.base_plus_trim(self, row: Int, column: Int) -> F64 {
  @base.rows[row][column] + @cells[row][column].trim
}

// The two sums are equal, apart from rounding.
spec fn is_bumpless(setting: F64, correction: F64, new_setting: F64, new_correction: F64) -> Bool {
  jump = (new_setting + new_correction) - (setting + correction)
  jump.abs() <= 1e-14 * (setting.abs() + new_setting.abs() + correction.abs()) + 1e-50
}

spec fn are_same_outside(before: [List<Cell>], after: [List<Cell>], patch: Patch) -> Bool {
  every row in 0..before.size {
    every column, cell in before[row] {
      patch.has(row, column) or identical(after[row][column], cell)
    }
  }
}

// No trim has risen unless the correction is positive, or fallen unless it's negative.
spec fn have_followed(before: [List<Cell>], after: [List<Cell>], correction: F64) -> Bool {
  after.size == before.size and every row in 0..before.size {
    after[row].size == before[row].size and every column, cell in before[row] {
      (correction > 0.0 or after[row][column].trim <= cell.trim)
        and (correction < 0.0 or after[row][column].trim >= cell.trim)
    }
  }
}

// A cell's share of a correction is its nearness times this.
spec fn step_for(patch: Patch, correction: F64, rate: F64) -> F64 {
  rate * correction / patch.concentration()
}

// The share is a number, and isn't against the step.
spec fn goes_with(share: F64, step: F64) -> Bool {
  not share.is_nan() and (step > 0.0 or share <= 0.0) and (step < 0.0 or share >= 0.0)
}

// The largest part of `step` for which there's room in every cell that's nearer than `own`.
spec fn held_step(cells: [List<Cell>], patch: Patch, own: F64, step: F64) -> F64 {
  opaque

  past_first = step_past_row(cells, patch, patch.rows.first, own, step)
  step_past_row(cells, patch, patch.rows.last, own, past_first)
}

spec fn step_past_row(cells: [List<Cell>], patch: Patch, row: Size, own: F64, step: F64) -> F64 {
  Span { first, last, .. } = patch.columns
  past_first = step_past(cells[row][first], patch.nearness(row, first), own, patch.margin, step)
  step_past(cells[row][last], patch.nearness(row, last), own, patch.margin, past_first)
}

// The part of `step` that one cell lets through to a cell whose nearness is `own`.
spec fn step_past(cell: Cell, nearness: F64, own: F64, margin: F64, step: F64) -> F64 {
  if nearness > own + margin { step_within(cell, nearness, step) } else { step }
}

// Taking the share, as far as the limit allows, would leave the trim at or beyond the fault level
// in the share's direction. A trim of zero is never at the fault level.
spec fn overshoots(cell: Cell, share: F64, fault_share: F64) -> Bool {
  trim = trim_after(cell, share)
  level = fault_share * cell.limit
  trim != 0.0 and ((share > 0.0 and trim >= level) or (share < 0.0 and trim <= -level))
}

// In a report that suggests no fault, the cell takes none of its share.
spec fn declines(cell: Cell, share: F64, is_accurate: Bool, fault_share: F64) -> Bool {
  if cell.limit == 0.0 { is_accurate } else { overshoots(cell, share, fault_share) }
}

// One of the patch's cells declines its share, and is nearer than `own` by more than rounding.
spec fn is_nearer_declining(
  cells: [List<Cell>],
  patch: Patch,
  own: F64,
  step: F64,
  is_accurate: Bool,
  fault_share: F64,
) -> Bool {
  opaque

  any row in patch.rows.first..patch.rows.last + 1 {
    any column in patch.columns.first..patch.columns.last + 1 {
      patch.nearness(row, column) > own + patch.margin
        and declines(
          cells[row][column],
          patch.nearness(row, column) * step,
          is_accurate,
          fault_share,
        )
    }
  }
}

// Each of the patch's cells has kept its trim if a nearer one declined its share.
spec fn are_cut_off(
  before: [List<Cell>],
  after: [List<Cell>],
  patch: Patch,
  step: F64,
  is_accurate: Bool,
  fault_share: F64,
) -> Bool {
  opaque

  every row in patch.rows.first..patch.rows.last + 1 {
    every column in patch.columns.first..patch.columns.last + 1 {
      if is_nearer_declining(
        before,
        patch,
        patch.nearness(row, column),
        step,
        is_accurate,
        fault_share,
      ) {
        after[row][column].trim == before[row][column].trim
      }
    }
  }
}

// What's left of a cell's share, once nearer cells have held it back or the cell has declined it.
spec fn share_for(
  cells: [List<Cell>],
  patch: Patch,
  row: Size,
  column: Size,
  step: F64,
  suggests_fault: Bool,
  is_accurate: Bool,
  fault_share: F64,
) -> F64 {
  nearness = patch.nearness(row, column)
  if suggests_fault { return nearness * held_step(cells, patch, nearness, step) }
  if is_nearer_declining(cells, patch, nearness, step, is_accurate, fault_share) { return 0.0 }
  if declines(cells[row][column], nearness * step, is_accurate, fault_share) {
    0.0
  } else {
    nearness * step
  }
}

// Each of the patch's cells has taken as much of its share as its limit allows.
spec fn have_learned(
  before: [List<Cell>],
  after: [List<Cell>],
  patch: Patch,
  step: F64,
  suggests_fault: Bool,
  is_accurate: Bool,
  fault_share: F64,
) -> Bool {
  every row in patch.rows.first..patch.rows.last + 1 {
    every column in patch.columns.first..patch.columns.last + 1 {
      after[row][column].trim == trim_after(
        before[row][column],
        share_for(before, patch, row, column, step, suggests_fault, is_accurate, fault_share),
      )
    }
  }
}

// Every one of the patch's cells that's nearer than `own` has room for its whole share.
spec fn have_nearer_room(cells: [List<Cell>], patch: Patch, own: F64, step: F64) -> Bool {
  every row in patch.rows.first..patch.rows.last + 1 {
    every column in patch.columns.first..patch.columns.last + 1 {
      if patch.nearness(row, column) > own + patch.margin {
        step_within(cells[row][column], patch.nearness(row, column), step) == step
      }
    }
  }
}

// A cell has been held by its own limit alone, if all the nearer cells had room in a fault, or if
// neither it nor any of them declined its share outside one.
spec fn are_unhindered(
  before: [List<Cell>],
  after: [List<Cell>],
  patch: Patch,
  step: F64,
  suggests_fault: Bool,
  is_accurate: Bool,
  fault_share: F64,
) -> Bool {
  opaque

  every row in patch.rows.first..patch.rows.last + 1 {
    every column in patch.columns.first..patch.columns.last + 1 {
      nearness = patch.nearness(row, column)
      is_let_through = if suggests_fault {
        have_nearer_room(before, patch, nearness, step)
      } else {
        not is_nearer_declining(before, patch, nearness, step, is_accurate, fault_share)
          and not declines(before[row][column], nearness * step, is_accurate, fault_share)
      }

      if is_let_through {
        after[row][column].trim == trim_after(before[row][column], nearness * step)
      }
    }
  }
}

// Of any two of the patch's cells, the farther has learned no more for its nearness than the
// nearer. A nearer cell whose limit is zero only counts if `includes_zero_limits` is set.
spec fn favor_nearer(
  before: [List<Cell>],
  after: [List<Cell>],
  patch: Patch,
  includes_zero_limits: Bool,
) -> Bool {
  opaque

  every row in patch.rows.first..patch.rows.last + 1 {
    every column in patch.columns.first..patch.columns.last + 1 {
      every far_row in patch.rows.first..patch.rows.last + 1 {
        every far_column in patch.columns.first..patch.columns.last + 1 {
          is_favored(
            before,
            after,
            patch,
            (row, column),
            (far_row, far_column),
            includes_zero_limits,
          )
        }
      }
    }
  }
}

spec fn is_favored(
  before: [List<Cell>],
  after: [List<Cell>],
  patch: Patch,
  near: (Int, Int),
  far: (Int, Int),
  includes_zero_limits: Bool,
) -> Bool {
  opaque

  (nearness, farness) = (patch.nearness(near.0, near.1), patch.nearness(far.0, far.1))
  if nearness > farness + patch.margin
      and (includes_zero_limits or before[near.0][near.1].limit > 0.0) {
    gains_more(
      before[near.0][near.1],
      after[near.0][near.1].trim,
      nearness,
      before[far.0][far.1],
      after[far.0][far.1].trim,
      farness,
    )
  } else {
    true
  }
}

// The cell's share didn't overshoot, and the cell hasn't ended at its limit.
spec fn is_free(before: Cell, after: Cell, share: F64, fault_share: F64) -> Bool {
  not overshoots(before, share, fault_share) and after.trim.abs() < after.limit
}

spec fn are_free(
  before: [List<Cell>],
  after: [List<Cell>],
  patch: Patch,
  step: F64,
  fault_share: F64,
) -> Bool {
  every row in patch.rows.first..patch.rows.last + 1 {
    every column in patch.columns.first..patch.columns.last + 1 {
      is_free(
        before[row][column],
        after[row][column],
        patch.nearness(row, column) * step,
        fault_share,
      )
    }
  }
}

spec fn TrimTable.base_in(self, patch: Patch) -> Corners {
  corners_of(patch, (row, column) => @base.rows[row][column])
}

spec fn TrimTable.trims_in(self, patch: Patch) -> Corners {
  corners_of(patch, (row, column) => @cells[row][column].trim)
}

// The two are equal, apart from the rounding of numbers as large as the patch's.
spec fn TrimTable.is_about(self, patch: Patch, moved: F64, wanted: F64) -> Bool {
  opaque

  size = size_of(@base_in(patch)) + size_of(@trims_in(patch))
  (moved - wanted).abs() <= 3.0 * rounding(size + (wanted / patch.concentration()).abs())
}

spec fn have_updated_trust(
  before: [List<Cell>],
  after: [List<Cell>],
  patch: Patch,
  rate: F64,
  is_accurate: Bool,
  accuracy: F64,
) -> Bool {
  every row in patch.rows.first..patch.rows.last + 1 {
    every column in patch.columns.first..patch.columns.last + 1 {
      is_trust_updated(
        before[row][column],
        after[row][column],
        patch.nearness(row, column),
        patch.margin,
        rate,
        is_accurate,
        accuracy,
      )
    }
  }
}

spec fn are_trustworthy(cells: [List<Cell>], patch: Patch, accuracy: F64) -> Bool {
  opaque

  every row in patch.rows.first..patch.rows.last + 1 {
    every column in patch.columns.first..patch.columns.last + 1 {
      not (cells[row][column].is_well_learned() and is_dragged(cells[row][column], accuracy))
    }
  }
}

// Confidence has risen only if the table was right, and then no higher than the cell's nearness.
// It has passed a half only if the nearness does so by more than rounding. It has fallen only if
// the table was wrong, or the cell has been dragged off.
spec fn have_earned(
  before: [List<Cell>],
  after: [List<Cell>],
  patch: Patch,
  is_accurate: Bool,
  accuracy: F64,
) -> Bool {
  opaque

  every row in patch.rows.first..patch.rows.last + 1 {
    every column in patch.columns.first..patch.columns.last + 1 {
      is_earned(
        before[row][column],
        after[row][column],
        patch.nearness(row, column),
        patch.margin,
        is_accurate,
        accuracy,
      )
    }
  }
}

spec fn is_earned(
  before: Cell,
  after: Cell,
  nearness: F64,
  margin: F64,
  is_accurate: Bool,
  accuracy: F64,
) -> Bool {
  if is_accurate {
    (after.confidence >= before.confidence or is_dragged(after, accuracy))
      and after.confidence <= max(before.confidence, nearness)
      and (nearness > 0.5 + margin or after.confidence <= max(before.confidence, 0.5))
  } else {
    after.confidence <= before.confidence
  }
}

// The cell can't go any further the way that the correction pushes it.
spec fn is_stopped(cell: Cell, correction: F64) -> Bool {
  (correction >= 0.0 and cell.trim == cell.limit)
    or (correction <= 0.0 and cell.trim == -cell.limit)
}

// One of the patch's cells is stopped, and is nearer than `nearness` by more than rounding.
spec fn is_nearer_stopped(
  cells: [List<Cell>],
  patch: Patch,
  nearness: F64,
  correction: F64,
) -> Bool {
  any row in patch.rows.first..patch.rows.last + 1 {
    any column in patch.columns.first..patch.columns.last + 1 {
      patch.nearness(row, column) > nearness + patch.margin
        and is_stopped(cells[row][column], correction)
    }
  }
}

// Each of the patch's cells has kept its trim if a nearer one was stopped.
spec fn are_spared(
  before: [List<Cell>],
  after: [List<Cell>],
  patch: Patch,
  correction: F64,
) -> Bool {
  every row in patch.rows.first..patch.rows.last + 1 {
    every column in patch.columns.first..patch.columns.last + 1 {
      if is_nearer_stopped(before, patch, patch.nearness(row, column), correction) {
        after[row][column].trim == before[row][column].trim
      }
    }
  }
}

spec fn TrimTable.is_at_fault_level(self, cell: Cell) -> Bool {
  cell.trim != 0.0 and cell.trim.abs() >= @tuning.fault_share * cell.limit
}

// Every cell that's at the fault level was already there.
spec fn TrimTable.has_none_newly_at_fault_level(self, before: [List<Cell>]) -> Bool {
  opaque

  every row, cells in @cells {
    every column, cell in cells {
      if @is_at_fault_level(cell) { @is_at_fault_level(before[row][column]) }
    }
  }
}

// On each axis, the point is off the grid by no more than the tolerance and its extra millionth.
spec fn TrimTable.is_in_reach(self, point: Point) -> Bool {
  opaque

  (xs, ys) = (@base.x.breakpoints, @base.y.breakpoints)
  x_reach = 1.000001 * @tuning.steadiness.x_tolerance
  y_reach = 1.000001 * @tuning.steadiness.y_tolerance
  xs[0] - point.x <= x_reach
    and point.x - xs[xs.size - 1] <= x_reach
    and ys[0] - point.y <= y_reach
    and point.y - ys[ys.size - 1] <= y_reach
}

spec fn TrimTable.need_at(self, point: Point, correction: F64) -> F64 {
  opaque

  @base.interpolate(point, (row, column) => @cells[row][column].trim) + correction
}

// The trim at the point and the correction add up to the fault level of the limit there, and to
// more than the accuracy.
spec fn TrimTable.needs_too_much(self, point: Point, correction: F64) -> Bool {
  opaque

  need = @need_at(point, correction)
  limit = @base.interpolate(point, (row, column) => @cells[row][column].limit)
  need.abs() > @tuning.accuracy and need.abs() >= @tuning.fault_share * limit
}

// The fault names a cell that's at the fault level, and has that cell's point and trim.
spec fn TrimTable.is_real(self, fault: Fault) -> Bool {
  @cells.get(fault.row) is some(cells)
    and cells.get(fault.column) is some(cell)
    and @is_at_fault_level(cell)
    and fault.trim == cell.trim
    and @base.x.breakpoints.get(fault.column) == fault.point.x
    and @base.y.breakpoints.get(fault.row) == fault.point.y
}

// They go row by row, so no cell is there twice. `place_of` gives an item's row and column.
spec fn are_in_order<T: Exact>(items: [T], place_of: fn(T) -> (Int, Int)) -> Bool {
  every i in 1..items.size { place_of(items[i - 1]) < place_of(items[i]) }
}

// Each of these cells of a row is in `faults` if it's at the fault level.
spec fn TrimTable.are_listed(self, row: Int, cells: [Cell], faults: [Fault]) -> Bool {
  every column, cell in cells {
    if @is_at_fault_level(cell) {
      faults.any(fault => fault.row == row and fault.column == column)
    }
  }
}

// No trim, confidence or vouched trim has changed.
spec fn have_same_learning(before: [List<Cell>], after: [List<Cell>]) -> Bool {
  every row in 0..before.size {
    every column, cell in before[row] { has_same_learning(cell, after[row][column]) }
  }
}

// One of the patch's cells has a confirmed fault.
spec fn is_beside_confirmed_fault(cells: [List<Cell>], patch: Patch) -> Bool {
  any row in patch.rows.first..patch.rows.last + 1 {
    any column in patch.columns.first..patch.columns.last + 1 {
      cells[row][column].confirmed_fault is not none
    }
  }
}

// Going row by row, none of the block's cells before this row and column has a confirmed fault.
spec fn has_no_confirmed_fault_before(
  cells: [List<Cell>],
  block: Block,
  next_row: Int,
  next_column: Int,
) -> Bool {
  every row in 0..cells.size {
    every column, cell in cells[row] {
      if block.has(row, column) and (row, column) < (next_row, next_column) {
        cell.confirmed_fault is none
      }
    }
  }
}

// No suspect time or confirmed fault has changed.
spec fn have_same_suspicion(before: [List<Cell>], after: [List<Cell>]) -> Bool {
  every row in 0..before.size {
    every column, cell in before[row] { has_same_suspicion(cell, after[row][column]) }
  }
}

// The cell is one of the patch's, and none of those is nearer by more than the margin.
spec fn is_among_nearest(patch: Patch, row: Size, column: Size) -> Bool {
  opaque

  patch.has(row, column) and every other_row in patch.rows.first..patch.rows.last + 1 {
    every other_column in patch.columns.first..patch.columns.last + 1 {
      patch.nearness(other_row, other_column) <= patch.nearness(row, column) + patch.margin
    }
  }
}

// The report has counted for each nearest cell that had no confirmed fault, and for no other.
spec fn have_counted(
  before: [List<Cell>],
  after: [List<Cell>],
  patch: Patch,
  elapsed: Duration,
  suggests_fault: Bool,
  evidence: Evidence,
  confirmation_time: Duration,
) -> Bool {
  opaque

  every row in 0..before.size {
    every column, cell in before[row] {
      if is_among_nearest(patch, row, column) and cell.confirmed_fault is none {
        is_counted(cell, after[row][column], elapsed, suggests_fault, evidence, confirmation_time)
      } else {
        has_same_suspicion(cell, after[row][column])
      }
    }
  }
}

// Some cell has a confirmed fault that had none before.
spec fn have_confirmed(before: [List<Cell>], after: [List<Cell>]) -> Bool {
  opaque

  any row in 0..before.size {
    any column, cell in before[row] {
      cell.confirmed_fault is none and after[row][column].confirmed_fault is not none
    }
  }
}

spec fn are_taken_back(
  before: [List<Cell>],
  after: [List<Cell>],
  patch: Patch,
  accuracy: F64,
) -> Bool {
  opaque

  every row in patch.rows.first..patch.rows.last + 1 {
    every column in patch.columns.first..patch.columns.last + 1 {
      is_taken_back(before[row][column], after[row][column], accuracy)
    }
  }
}

// Every cell that had a confirmed fault is just as it was.
spec fn have_kept_confirmed_faults(before: [List<Cell>], after: [List<Cell>]) -> Bool {
  opaque

  every row in 0..before.size {
    every column, cell in before[row] {
      cell.confirmed_fault is none or identical(after[row][column], cell)
    }
  }
}

// A vouched trim has only changed to the trim of a cell that's well learned.
spec fn have_vouched_for_trusted(before: [List<Cell>], after: [List<Cell>]) -> Bool {
  opaque

  every row in 0..before.size {
    every column, cell in before[row] {
      now = after[row][column]
      now.vouched_trim == cell.vouched_trim
        or (now.is_well_learned() and now.vouched_trim == now.trim)
    }
  }
}

// Every trim is between where it was and its vouched trim, which hasn't changed.
spec fn have_not_strayed(before: [List<Cell>], after: [List<Cell>]) -> Bool {
  opaque

  every row in 0..before.size {
    every column, cell in before[row] {
      after[row][column].vouched_trim == cell.vouched_trim
        and (cell.trim <= after[row][column].trim <= cell.vouched_trim
          or cell.vouched_trim <= after[row][column].trim <= cell.trim)
    }
  }
}

// The record is the one that its cell holds.
spec fn TrimTable.is_recorded(self, fault: ConfirmedFault) -> Bool {
  @cells.get(fault.row) is some(cells)
    and cells.get(fault.column) is some(cell)
    and cell.confirmed_fault == Evidence { point: fault.point, need: fault.need }
}

// Each of these cells of a row is in `faults` if it has a confirmed fault.
spec fn are_records_listed(row: Int, cells: [Cell], faults: [ConfirmedFault]) -> Bool {
  every column, cell in cells {
    if cell.confirmed_fault is not none {
      faults.any(fault => fault.row == row and fault.column == column)
    }
  }
}

// How many cells of the whole grid differ in any way.
spec fn count_changed(before: [List<Cell>], after: [List<Cell>]) -> Int {
  range_list(0, before.size).sum(row => count_changed_in_row(before[row], after[row]))
}

spec fn count_changed_in_row(before: [Cell], after: [Cell]) -> Int {
  require after.size == before.size

  range_list(0, before.size).count(column => after[column] != before[column])
}

// What follows from TrimTable's claims. These are worded by what a user would notice, and not by
// how the table works.

part of trim_table

// A table's own snapshot is never refused, and nothing that was learned is lost.
pub proof fn snapshot_restores(trims: TrimTable) {
  claim TrimTable.restore(trims.base, trims.tuning, trims.snapshot()).cells == trims.cells
}

// A point on a cell gets exactly that cell's trimmed setting.
pub proof fn setting_is_exact_on_a_cell(trims: TrimTable, row: Size, column: Size) {
  require row < trims.base.y.size(), column < trims.base.x.size()

  spec point = Point { x: trims.base.x.breakpoints[column], y: trims.base.y.breakpoints[row] }
  claim trims.setting(point) == trims.base_plus_trim(row, column)

  spec patch = trims.base.patch(point)
  prove trims.base.surrounds(row, column, point)
  prove patch.has(row, column)
  prove patch.rows.first == row and patch.rows.last == row
  prove patch.columns.first == column and patch.columns.last == column
  prove trims.setting(point) == trims.setting_in(patch)
  blend_at_an_end(patch.columns, trims.trimmed(row, column))
  blend_at_an_end(
    patch.rows,
    patch.columns.blend(trims.trimmed(row, column), trims.trimmed(row, column)),
  )
}

// Apart from rounding, a setting is never below or above those of all the cells around its point.
pub proof fn setting_is_between_cells(trims: TrimTable, point: Point, low: F64, high: F64) {
  require is_number(point.x), is_number(point.y), low.abs() <= 1e41, high.abs() <= 1e41
  require every row in 0..trims.base.y.size() {
    every column in 0..trims.base.x.size() {
      if trims.base.surrounds(row, column, point) {
        low <= trims.base_plus_trim(row, column) <= high
      }
    }
  }

  claim trims.setting(point) >= low - (1e-14 * low.abs() + 1e-15)
  claim trims.setting(point) <= high + (1e-14 * high.abs() + 1e-15)

  spec patch = trims.base.patch(point)
  prove trims.setting(point) == trims.setting_in(patch)
  spec corners = corners_of(patch, (row, column) => trims.base_plus_trim(row, column))
  blend_is_between(patch, corners, low, high)
  prove trims.setting_in(patch) == blend(patch, corners)
}

proof fn shares_add_up(
  before: TrimTable,
  after: TrimTable,
  patch: Patch,
  correction: Number,
  rate: Share,
) {
  require identical(before.base, after.base),
    identical(before.tuning, after.tuning),
    before.base.has(patch)
  require have_learned(before.cells, after.cells, patch, step_for(patch, correction, rate), false)
  require are_free(after.cells, patch)

  claim before.is_about(
    patch,
    after.setting_in(patch) - before.setting_in(patch),
    rate * correction,
  )

  spec step = step_for(patch, correction, rate)
  spec base = before.base_in(patch)
  prove have_moved(patch, before.trims_in(patch), after.trims_in(patch), step)
  blend_moves_as_wanted(
    patch,
    base,
    before.trims_in(patch),
    after.trims_in(patch),
    rate * correction,
  )
  prove identical(before.setting_in(patch), blend(patch, plus(base, before.trims_in(patch))))
  prove identical(after.setting_in(patch), blend(patch, plus(base, after.trims_in(patch))))
}

proof fn only_nearer_cells_hold_back(
  before: TrimTable,
  after: TrimTable,
  patch: Patch,
  correction: Number,
  rate: Share,
  is_fault: Bool,
) {
  require identical(before.base, after.base), before.base.has(patch)

  spec step = step_for(patch, correction, rate)

  require have_learned(before.cells, after.cells, patch, step, is_fault)

  claim are_unhindered(before.cells, after.cells, patch, step)

  step_is_bounded(patch, correction, rate)
  prove every row in patch.rows.first..patch.rows.last + 1 {
    every column in patch.columns.first..patch.columns.last + 1 {
      if have_nearer_room(before.cells, patch, patch.nearness(row, column), step) {
        identical(held_step(before.cells, patch, patch.nearness(row, column), step), step)
      }
    }
  }
}

proof fn step_is_bounded(patch: Patch, correction: Number, rate: Share) {
  claim step_for(patch, correction, rate).abs() <= 1e41
}

// A nearer cell is offered more than a farther one, unless the step is too small to tell them
// apart.
pub proof fn nearer_cells_are_offered_more(nearness: Share, farness: Share, step: F64) {
  require nearness > farness + 1e-12, 1e-30 <= step.abs() <= 1e41

  claim (nearness * step).abs() > (farness * step).abs()
}

proof fn nearer_cells_learn_more(
  before: TrimTable,
  after: TrimTable,
  patch: Patch,
  correction: Number,
  rate: Share,
  is_fault: Bool,
) {
  require identical(before.base, after.base),
    identical(before.tuning, after.tuning),
    before.base.has(patch)

  spec step = step_for(patch, correction, rate)

  require have_learned(before.cells, after.cells, patch, step, is_fault)

  claim favor_nearer(before.cells, after.cells, patch, is_fault)

  step_is_bounded(patch, correction, rate)
  prove every row in patch.rows.first..patch.rows.last + 1 {
    every column in patch.columns.first..patch.columns.last + 1 {
      every far_row in patch.rows.first..patch.rows.last + 1 {
        every far_column in patch.columns.first..patch.columns.last + 1 {
          is_favored(
            before.cells,
            after.cells,
            patch,
            (row, column),
            (far_row, far_column),
            is_fault,
          )
        }
      }
    }
  } by {
    pair_is_favored(before, after, patch, (row, column), (far_row, far_column), step, is_fault)
  }
}

proof fn pair_is_favored(
  before: TrimTable,
  after: TrimTable,
  patch: Patch,
  near: (Int, Int),
  far: (Int, Int),
  step: F64,
  is_fault: Bool,
) {
  require identical(before.base, after.base),
    identical(before.tuning, after.tuning),
    before.base.has(patch)
  require patch.has(near.0, near.1), patch.has(far.0, far.1), step.abs() <= 1e41
  require have_learned(before.cells, after.cells, patch, step, is_fault)

  claim is_favored(before.cells, after.cells, patch, near, far, is_fault)

  spec nearness = patch.nearness(near.0, near.1)
  spec farness = patch.nearness(far.0, far.1)
  spec taught = after.cells[near.0][near.1]
  if nearness > farness + 1e-12 and (is_fault or taught.trim.abs() < taught.limit) {
    spec near_step = if is_fault { held_step(before.cells, patch, nearness, step) } else { step }
    spec far_step = if is_fault { held_step(before.cells, patch, farness, step) } else { step }
    farther_cells_are_held_more(before, patch, near, farness, step)
    prove taught.trim == trim_after(before.cells[near.0][near.1], nearness * near_step)
    prove after.cells[far.0][far.1].trim
      == trim_after(before.cells[far.0][far.1], farness * far_step)
    nearer_gains_more(
      before.cells[near.0][near.1],
      nearness,
      near_step,
      before.cells[far.0][far.1],
      farness,
      far_step,
    )
  }
}

// A farther cell is left with no more of the step than a nearer one, and the nearer has room for
// that.
proof fn farther_cells_are_held_more(
  trims: TrimTable,
  patch: Patch,
  near: (Int, Int),
  farness: Share,
  step: F64,
) {
  require trims.base.has(patch), patch.has(near.0, near.1), step.abs() <= 1e41

  spec nearness = patch.nearness(near.0, near.1)

  require nearness > farness + 1e-12

  spec near_step = held_step(trims.cells, patch, nearness, step)
  spec far_step = held_step(trims.cells, patch, farness, step)
  claim is_part_of(near_step, step) and is_part_of(far_step, near_step)
  claim step_within(trims.cells[near.0][near.1], nearness, far_step) == far_step

  spec near_half = step_past_row(trims.cells, patch, patch.rows.first, nearness, step)
  spec far_half = step_past_row(trims.cells, patch, patch.rows.first, farness, step)
  row_holds_more(trims, patch, patch.rows.first, near.1, (nearness, farness), (step, step))
  row_holds_more(trims, patch, patch.rows.last, near.1, (nearness, farness), (near_half, far_half))
  part_fits(trims.cells[near.0][near.1], nearness, far_step, far_half)
}

// The same for one row. In each pair, the nearer cell's value comes first.
proof fn row_holds_more(
  trims: TrimTable,
  patch: Patch,
  row: Size,
  column: Size,
  own: (Share, Share),
  steps: (F64, F64),
) {
  require trims.base.has(patch), patch.has(row, column)
  require own.0 >= own.1, steps.0.abs() <= 1e41, is_part_of(steps.1, steps.0)

  spec near_step = step_past_row(trims.cells, patch, row, own.0, steps.0)
  spec far_step = step_past_row(trims.cells, patch, row, own.1, steps.1)
  claim is_part_of(near_step, steps.0)
    and is_part_of(far_step, steps.1)
    and is_part_of(far_step, near_step)
  claim if patch.nearness(row, column) > own.1 + 1e-12 {
    step_within(trims.cells[row][column], patch.nearness(row, column), far_step) == far_step
  }

  spec first = trims.cells[row][patch.columns.first]
  spec nearness = patch.nearness(row, patch.columns.first)
  spec halves =
    (step_past(first, nearness, own.0, steps.0), step_past(first, nearness, own.1, steps.1))
  cell_holds_more(first, nearness, own, steps)
  cell_holds_more(
    trims.cells[row][patch.columns.last],
    patch.nearness(row, patch.columns.last),
    own,
    halves,
  )
  if nearness > own.1 + 1e-12 { part_fits(first, nearness, far_step, halves.1) }
}

proof fn cell_holds_more(cell: Cell, nearness: Share, own: (Share, Share), steps: (F64, F64)) {
  require own.0 >= own.1, steps.0.abs() <= 1e41, is_part_of(steps.1, steps.0)

  spec near_step = step_past(cell, nearness, own.0, steps.0)
  spec far_step = step_past(cell, nearness, own.1, steps.1)
  claim is_part_of(near_step, steps.0)
    and is_part_of(far_step, steps.1)
    and is_part_of(far_step, near_step)
  claim if nearness > own.1 + 1e-12 { step_within(cell, nearness, far_step) == far_step }
}

proof fn part_fits(cell: Cell, nearness: Share, piece: F64, whole: F64) {
  require nearness > 1e-12, is_part_of(piece, whole)

  claim if step_within(cell, nearness, whole) == whole {
    step_within(cell, nearness, piece) == piece
  }
}

proof fn confidence_is_earned(
  before: TrimTable,
  after: TrimTable,
  patch: Patch,
  rate: Share,
  is_right: Bool,
) {
  require identical(before.base, after.base), before.base.has(patch)
  require have_judged(before.cells, after.cells, patch, rate, is_right)

  claim have_earned(before.cells, after.cells, patch, is_right)

  prove every row in patch.rows.first..patch.rows.last + 1 {
    every column in patch.columns.first..patch.columns.last + 1 {
      is_earned(
        before.cells[row][column],
        after.cells[row][column].confidence,
        patch.nearness(row, column),
        is_right,
      )
    }
  } by {
    cell_earns(before.cells[row][column], patch.nearness(row, column), rate, is_right)
  }
}

proof fn cell_earns(cell: Cell, nearness: Share, rate: Share, is_right: Bool) {
  claim is_earned(cell, confidence_after(cell, nearness, rate, is_right), nearness, is_right)

  prove 0.0 <= 1.0 - rate * nearness <= 1.0
  prove cell.confidence * (1.0 - rate * nearness) <= cell.confidence * 1.0
}

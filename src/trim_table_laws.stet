// What follows from TrimTable's claims. These are worded by what a user would notice, and not by
// how the table works.

part of trim_table

// A table's own snapshot is never refused, and nothing that was learned is lost.
pub proof fn snapshot_restores(trims: TrimTable) {
  claim TrimTable.restore(trims.base, trims.tuning, trims.snapshot()).cells == trims.cells
}

// A point on a cell gets exactly that cell's trimmed setting.
pub proof fn setting_is_exact_on_a_cell(trims: TrimTable, row: Size, column: Size) {
  require row < trims.base.y.size(), column < trims.base.x.size()

  spec point = Point { x: trims.base.x.breakpoints[column], y: trims.base.y.breakpoints[row] }
  claim trims.setting(point) == trims.base_plus_trim(row, column)

  spec patch = trims.base.patch(point)
  prove trims.base.surrounds(row, column, point)
  prove patch.has(row, column)
  prove patch.rows.first == row and patch.rows.last == row
  prove patch.columns.first == column and patch.columns.last == column
  prove trims.setting(point) == trims.setting_in(patch)
  blend_at_an_end(patch.columns, trims.trimmed(row, column))
  blend_at_an_end(
    patch.rows,
    patch.columns.blend(trims.trimmed(row, column), trims.trimmed(row, column)),
  )
}

// Apart from rounding, a setting is never below or above those of all the cells around its point.
pub proof fn setting_is_between_cells(trims: TrimTable, point: Point, low: F64, high: F64) {
  require is_number(point.x), is_number(point.y), low.abs() <= 1e41, high.abs() <= 1e41
  require every row in 0..trims.base.y.size() {
    every column in 0..trims.base.x.size() {
      if trims.base.surrounds(row, column, point) {
        low <= trims.base_plus_trim(row, column) <= high
      }
    }
  }

  claim trims.setting(point) >= low - (1e-14 * low.abs() + 1e-15)
  claim trims.setting(point) <= high + (1e-14 * high.abs() + 1e-15)

  spec patch = trims.base.patch(point)
  prove trims.setting(point) == trims.setting_in(patch)
  spec corners = corners_of(patch, (row, column) => trims.base_plus_trim(row, column))
  blend_is_between(patch, corners, low, high)
  prove trims.setting_in(patch) == blend(patch, corners)
}

proof fn shares_add_up(
  before: TrimTable,
  after: TrimTable,
  patch: Patch,
  correction: Number,
  rate: Share,
) {
  require identical(before.base, after.base),
    identical(before.tuning, after.tuning),
    before.base.has(patch)
  require have_learned(before.cells, after.cells, patch, step_for(patch, correction, rate), false)
  require are_free(after.cells, patch)

  claim before.is_about(
    patch,
    after.setting_in(patch) - before.setting_in(patch),
    rate * correction,
  )

  spec step = step_for(patch, correction, rate)
  spec base = before.base_in(patch)
  prove have_moved(patch, before.trims_in(patch), after.trims_in(patch), step)
  blend_moves_as_wanted(
    patch,
    base,
    before.trims_in(patch),
    after.trims_in(patch),
    rate * correction,
  )
  prove identical(before.setting_in(patch), blend(patch, plus(base, before.trims_in(patch))))
  prove identical(after.setting_in(patch), blend(patch, plus(base, after.trims_in(patch))))
}

proof fn only_nearer_cells_hold_back(
  before: TrimTable,
  after: TrimTable,
  patch: Patch,
  correction: Number,
  rate: Share,
  is_fault: Bool,
) {
  require identical(before.base, after.base), before.base.has(patch)

  spec step = step_for(patch, correction, rate)

  require have_learned(before.cells, after.cells, patch, step, is_fault)

  claim are_unhindered(before.cells, after.cells, patch, step)

  step_is_bounded(patch, correction, rate)
  prove every row in patch.rows.first..patch.rows.last + 1 {
    every column in patch.columns.first..patch.columns.last + 1 {
      if have_nearer_room(before.cells, patch, patch.nearness(row, column), step) {
        identical(held_step(before.cells, patch, patch.nearness(row, column), step), step)
      }
    }
  }
}

proof fn step_is_bounded(patch: Patch, correction: Number, rate: Share) {
  claim step_for(patch, correction, rate).abs() <= 1e41
}

// What follows from TrimTable's claims. These are worded by what a user would notice, and not by
// how the table works.

part of trim_table

// A table's own snapshot is never refused, and nothing that was learned is lost.
pub proof fn snapshot_restores(trims: TrimTable) {
  claim TrimTable.restore(trims.base, trims.tuning, trims.snapshot()).cells == trims.cells
}

// A point on a cell gets exactly that cell's trimmed setting.
pub proof fn setting_is_exact_on_a_cell(trims: TrimTable, row: Size, column: Size) {
  require row < trims.base.y.size(), column < trims.base.x.size()

  spec point = Point { x: trims.base.x.breakpoints[column], y: trims.base.y.breakpoints[row] }
  claim trims.setting(point) == trims.base_plus_trim(row, column)

  spec patch = trims.base.patch(point)
  prove trims.base.surrounds(row, column, point)
  prove patch.has(row, column)
  prove patch.rows.first == row and patch.rows.last == row
  prove patch.columns.first == column and patch.columns.last == column
  prove trims.setting(point) == trims.setting_in(patch)
  blend_at_an_end(patch.columns, trims.trimmed(row, column))
  blend_at_an_end(
    patch.rows,
    patch.columns.blend(trims.trimmed(row, column), trims.trimmed(row, column)),
  )
}

// Apart from rounding, a setting is never below or above those of all the cells around its point.
pub proof fn setting_is_between_cells(trims: TrimTable, point: Point, low: F64, high: F64) {
  require is_number(point.x), is_number(point.y), low.abs() <= 1e41, high.abs() <= 1e41
  require every row in 0..trims.base.y.size() {
    every column in 0..trims.base.x.size() {
      if trims.base.surrounds(row, column, point) {
        low <= trims.base_plus_trim(row, column) <= high
      }
    }
  }

  claim trims.setting(point) >= low - (1e-14 * low.abs() + 1e-15)
  claim trims.setting(point) <= high + (1e-14 * high.abs() + 1e-15)

  spec patch = trims.base.patch(point)
  spec corners = corners_of(patch, (row, column) => trims.base_plus_trim(row, column))
  blend_is_between(patch, corners, low, high)
  prove trims.setting_in(patch) == blend(patch, corners)
}

// A nearer cell is offered more than a farther one, unless the step is too small to tell them
// apart.
pub proof fn nearer_cells_are_offered_more(nearness: Share, farness: Share, step: F64) {
  require nearness > farness + 1e-12, 1e-30 <= step.abs() <= 1e41

  claim (nearness * step).abs() > (farness * step).abs()
}

// The margin for equally near cells is only widened as far as the breakpoints call for.
pub proof fn margin_is_narrow(base: Grid, point: Point, ratio: F64) {
  require is_number(point.x), is_number(point.y), 0.0 <= ratio <= 1e40
  require base.x.is_spaced(ratio), base.y.is_spaced(ratio)

  claim base.patch(point).margin <= min(max(1e-12, 2.5e-15 * ratio), 1e-6)

  spec patch = base.patch(point)
  spec down = base.y.crowding(patch.rows)
  spec across = base.x.crowding(patch.columns)
  prove 0.0 <= down <= ratio
  prove 0.0 <= across <= ratio
  prove 1e-15 * (down + across) <= max(1e-12, 2.5e-15 * ratio)
}

// Only a report that's close to a cell, and finds the table right, can make it well learned.
pub proof fn well_learned_is_earned(
  before: Cell,
  after: Cell,
  nearness: Share,
  margin: Margin,
  is_accurate: Bool,
  accuracy: F64,
) {
  require is_earned(before, after, nearness, margin, is_accurate, accuracy)

  claim if after.is_well_learned() and not before.is_well_learned() {
    is_accurate and nearness > 0.5 + margin
  }
}

// Steps in the proofs of TrimTable's claims. A reader doesn't need these to know what's claimed.

part of trim_table

// A loop is going through a block row by row, and has reached `next`. Each cell that it has passed
// meets `is_done`, and no other has changed. `is_done` gets a cell as it was and as it is now, and
// its row and column.
spec fn are_done_up_to(
  before: [List<Cell>],
  after: [List<Cell>],
  block: Block,
  next: (Int, Int),
  is_done: fn(Cell, Cell, (Size, Size)) -> Bool,
) -> Bool {
  every row in 0..before.size {
    every column, cell in before[row] {
      if block.has(row, column) and (row, column) < next {
        is_done(cell, after[row][column], (row, column))
      } else {
        identical(after[row][column], cell)
      }
    }
  }
}

spec fn block_of(patch: Patch) -> Block {
  Block {
    first_row: patch.rows.first,
    last_row: patch.rows.last,
    first_column: patch.columns.first,
    last_column: patch.columns.last,
  }
}

spec fn whole_of(base: Grid) -> Block {
  Block {
    first_row: 0,
    last_row: base.y.size() - 1,
    first_column: 0,
    last_column: base.x.size() - 1,
  }
}

// No cell that declines its share is nearer than `cutoff`, and one is that near unless it's zero.
spec fn is_cutoff(
  cells: [List<Cell>],
  patch: Patch,
  step: F64,
  is_accurate: Bool,
  fault_share: F64,
  cutoff: F64,
) -> Bool {
  opaque

  is_highest = every row in patch.rows.first..patch.rows.last + 1 {
    every column in patch.columns.first..patch.columns.last + 1 {
      patch.nearness(row, column) <= cutoff
        or not declines(
          cells[row][column],
          patch.nearness(row, column) * step,
          is_accurate,
          fault_share,
        )
    }
  }

  is_reached = any row in patch.rows.first..patch.rows.last + 1 {
    any column in patch.columns.first..patch.columns.last + 1 {
      patch.nearness(row, column) == cutoff
        and declines(
          cells[row][column],
          patch.nearness(row, column) * step,
          is_accurate,
          fault_share,
        )
    }
  }

  is_highest and (cutoff == 0.0 or is_reached)
}

proof fn cutoff_decides(
  trims: TrimTable,
  patch: Patch,
  at: (Int, Int),
  step: F64,
  is_accurate: Bool,
  cutoff: F64,
) {
  require trims.base.has(patch), patch.has(at.0, at.1), step.abs() <= 1e41
  require is_cutoff(trims.cells, patch, step, is_accurate, trims.tuning.fault_share, cutoff)

  spec own = patch.nearness(at.0, at.1)
  claim is_nearer_declining(trims.cells, patch, own, step, is_accurate, trims.tuning.fault_share)
    == (cutoff > own + patch.margin)
  claim if own > cutoff {
    not (cutoff > own + patch.margin)
      and not declines(trims.cells[at.0][at.1], own * step, is_accurate, trims.tuning.fault_share)
  }
}

spec fn are_set_up_alike(before: TrimTable, after: TrimTable) -> Bool {
  identical(before.base, after.base) and identical(before.tuning, after.tuning)
}

proof fn hand_over_is_bumpless(before: F64, after: F64, correction: F64) {
  require before.abs() <= 1e42, after.abs() <= 1e42, correction.abs() <= 1e42

  claim is_bumpless(before, correction, after, correction - (after - before))
  claim not (correction - (after - before)).is_nan()
}

proof fn standing_still_is_bumpless(setting: F64, correction: F64) {
  require setting.abs() <= 1e42, correction.abs() <= 1e42

  claim is_bumpless(setting, correction, setting, correction)
}

// Equal floats can still differ, in the sign of a zero.
proof fn equal_shares(cell: Cell, share: F64, other: F64) {
  require share == other

  claim trim_after(cell, share) == trim_after(cell, other)
}

proof fn excess_is_interpolated(trims: TrimTable, point: Point, correction: Number) {
  require is_number(point.x), is_number(point.y)

  spec patch = trims.base.patch(point)
  claim trims.tuning.suggests_fault(trims.need_in(patch, correction), trims.limit_in(patch))
    == trims.needs_too_much(point, correction)
  claim trims.need_in(patch, correction) == trims.need_at(point, correction)

  spec grid = trims.base
  spec across =
    (grid.x.weight(patch.columns.first, point.x), grid.x.weight(patch.columns.last, point.x))
  spec down = (grid.y.weight(patch.rows.first, point.y), grid.y.weight(patch.rows.last, point.y))
  prove patch.columns.first == grid.x.floor(point.x) and patch.rows.first == grid.y.floor(point.y)
  prove grid.x.is_beside(patch.columns.first + 1, point.x)
    == (patch.columns.last != patch.columns.first)
  prove grid.y.is_beside(patch.rows.first + 1, point.y) == (patch.rows.last != patch.rows.first)

  spec limits = corners_of(patch, (row, column) => trims.cells[row][column].limit)
  blend_weighs(patch, down, across, trims.trims_in(patch))
  blend_weighs(patch, down, across, limits)
  prove blend(patch, trims.trims_in(patch))
    == grid.interpolate(point, (row, column) => trims.cells[row][column].trim)
  prove blend(patch, limits)
    == grid.interpolate(point, (row, column) => trims.cells[row][column].limit)
  need_is_bounded(patch, trims.trims_in(patch), correction)
  equal_needs(
    blend(patch, trims.trims_in(patch)),
    grid.interpolate(point, (row, column) => trims.cells[row][column].trim),
    correction,
  )
  prove identical(
    trims.need_in(patch, correction),
    blend(patch, trims.trims_in(patch)) + correction,
  )
  prove trims.need_in(patch, correction) == trims.need_at(point, correction)
}

proof fn equal_needs(trim: F64, other: F64, correction: Number) {
  require trim == other

  claim trim + correction == other + correction
}

proof fn counting_moves_nothing(
  before: TrimTable,
  after: TrimTable,
  patch: Patch,
  correction: Number,
) {
  require are_set_up_alike(before, after), before.base.has(patch)
  require have_same_learning(before.cells, after.cells)

  claim after.has_none_newly_at_fault_level(before.cells)
  claim have_followed(before.cells, after.cells, correction)
  claim have_not_strayed(before.cells, after.cells)
  claim have_vouched_for_trusted(before.cells, after.cells)
  claim are_spared(before.cells, after.cells, patch, correction)
  claim identical(after.setting_in(patch), before.setting_in(patch))
}

proof fn nearest_is_found(patch: Patch, row: Size, column: Size) {
  require patch.has(row, column)

  claim patch.is_nearest(row, column) == is_among_nearest(patch, row, column)
}

// `moved` is the table once its trims have moved, and `after` is that with the report counted.
proof fn counting_follows(
  before: TrimTable,
  moved: TrimTable,
  after: TrimTable,
  patch: Patch,
  elapsed: Duration,
  suggests_fault: Bool,
  evidence: Evidence,
  need: F64,
) {
  require are_set_up_alike(before, moved), are_set_up_alike(before, after), before.base.has(patch)
  require have_same_suspicion(before.cells, moved.cells),
    have_same_learning(moved.cells, after.cells)
  require evidence.need == need
  require if before.tuning.confirmation_time is some(time) {
    have_counted(moved.cells, after.cells, patch, elapsed, suggests_fault, evidence, time)
  } else {
    identical(after.cells, moved.cells)
  }

  claim if before.tuning.confirmation_time is some(time) {
    have_counted(
      before.cells,
      after.cells,
      patch,
      elapsed,
      suggests_fault,
      Evidence { ..evidence, need },
      time,
    )
  }

  claim have_confirmed(before.cells, after.cells)
    == (suggests_fault and before.would_confirm(patch, elapsed))
  claim if have_kept_confirmed_faults(before.cells, moved.cells) {
    have_kept_confirmed_faults(before.cells, after.cells)
  }

  nearest_is_found(patch, patch.rows.first, patch.columns.first)
  nearest_is_found(patch, patch.rows.first, patch.columns.last)
  nearest_is_found(patch, patch.rows.last, patch.columns.first)
  nearest_is_found(patch, patch.rows.last, patch.columns.last)
}

proof fn taking_back_follows(before: TrimTable, moved: TrimTable, after: TrimTable, patch: Patch) {
  require are_set_up_alike(before, moved), are_set_up_alike(before, after), before.base.has(patch)
  require are_taken_back(before.cells, moved.cells, patch, before.tuning.accuracy)
  require have_same_suspicion(before.cells, moved.cells)
  require are_same_outside(before.cells, moved.cells, patch),
    have_same_learning(moved.cells, after.cells)

  claim are_taken_back(before.cells, after.cells, patch, before.tuning.accuracy)
  claim have_not_strayed(before.cells, after.cells)
  claim have_vouched_for_trusted(before.cells, after.cells)
  claim have_kept_confirmed_faults(before.cells, moved.cells)
}

// The rules that users rely on follow from the exact amounts that `spread` claims.
proof fn rules_follow(
  before: TrimTable,
  after: TrimTable,
  patch: Patch,
  correction: Number,
  rate: Share,
  suggests_fault: Bool,
) {
  require are_set_up_alike(before, after), before.base.has(patch)

  spec step = step_for(patch, correction, rate)
  spec is_accurate = correction.abs() <= before.tuning.accuracy

  require have_learned(
    before.cells, after.cells, patch, step, suggests_fault, is_accurate, before.tuning.fault_share,
  )
  require have_updated_trust(
    before.cells, after.cells, patch, rate, is_accurate, before.tuning.accuracy,
  )
  require are_same_outside(before.cells, after.cells, patch)

  claim suggests_fault or after.has_none_newly_at_fault_level(before.cells)
  claim suggests_fault
    or are_cut_off(before.cells, after.cells, patch, step, is_accurate, before.tuning.fault_share)
  claim if not suggests_fault
      and are_free(before.cells, after.cells, patch, step, before.tuning.fault_share) {
    before.is_about(patch, after.setting_in(patch) - before.setting_in(patch), rate * correction)
  }

  claim are_unhindered(
    before.cells, after.cells, patch, step, suggests_fault, is_accurate, before.tuning.fault_share,
  )
  claim favor_nearer(before.cells, after.cells, patch, suggests_fault or is_accurate)
  claim have_earned(before.cells, after.cells, patch, is_accurate, before.tuning.accuracy)
  claim are_trustworthy(after.cells, patch, before.tuning.accuracy)
  claim have_vouched_for_trusted(before.cells, after.cells)

  if not suggests_fault
      and are_free(before.cells, after.cells, patch, step, before.tuning.fault_share) {
    shares_add_up(before, after, patch, correction, rate, is_accurate)
  }

  if not suggests_fault {
    no_fault_is_added(before, after, patch, correction, rate, is_accurate)
    farther_cells_are_cut_off(before, after, patch, step, is_accurate)
  }

  only_nearer_cells_hold_back(before, after, patch, correction, rate, suggests_fault, is_accurate)
  nearer_cells_learn_more(before, after, patch, correction, rate, suggests_fault, is_accurate)
  confidence_is_earned(before, after, patch, rate, is_accurate)
}

proof fn shares_add_up(
  before: TrimTable,
  after: TrimTable,
  patch: Patch,
  correction: Number,
  rate: Share,
  is_accurate: Bool,
) {
  require are_set_up_alike(before, after), before.base.has(patch)
  require have_learned(
    before.cells,
    after.cells,
    patch,
    step_for(patch, correction, rate),
    false,
    is_accurate,
    before.tuning.fault_share,
  )
  require are_free(
    before.cells,
    after.cells,
    patch,
    step_for(patch, correction, rate),
    before.tuning.fault_share,
  )

  claim before.is_about(
    patch,
    after.setting_in(patch) - before.setting_in(patch),
    rate * correction,
  )

  spec step = step_for(patch, correction, rate)
  spec base = before.base_in(patch)
  prove have_moved(patch, before.trims_in(patch), after.trims_in(patch), step)
  blend_moves_as_wanted(
    patch,
    base,
    before.trims_in(patch),
    after.trims_in(patch),
    rate * correction,
  )
  prove identical(before.setting_in(patch), blend(patch, plus(base, before.trims_in(patch))))
  prove identical(after.setting_in(patch), blend(patch, plus(base, after.trims_in(patch))))
}

proof fn no_fault_is_added(
  before: TrimTable,
  after: TrimTable,
  patch: Patch,
  correction: Number,
  rate: Share,
  is_accurate: Bool,
) {
  require are_set_up_alike(before, after), before.base.has(patch)

  spec step = step_for(patch, correction, rate)

  require have_learned(
    before.cells, after.cells, patch, step, false, is_accurate, before.tuning.fault_share,
  )
  require are_same_outside(before.cells, after.cells, patch)

  claim after.has_none_newly_at_fault_level(before.cells)

  step_is_bounded(patch, correction, rate)
  prove every row, cells in after.cells {
    every column, cell in cells {
      if after.is_at_fault_level(cell) { after.is_at_fault_level(before.cells[row][column]) }
    }
  } by {
    if patch.has(row, column) {
      cell_stays_unlisted(
        after,
        before.cells[row][column],
        cell,
        patch.nearness(row, column) * step,
      )
    }
  }
}

proof fn cell_stays_unlisted(trims: TrimTable, before: Cell, after: Cell, share: F64) {
  require share.abs() <= 1e41, after.limit == before.limit
  require after.trim == before.trim
    or (after.trim == trim_after(before, share)
      and not overshoots(before, share, trims.tuning.fault_share))

  claim if trims.is_at_fault_level(after) { trims.is_at_fault_level(before) }
}

proof fn only_nearer_cells_hold_back(
  before: TrimTable,
  after: TrimTable,
  patch: Patch,
  correction: Number,
  rate: Share,
  suggests_fault: Bool,
  is_accurate: Bool,
) {
  require are_set_up_alike(before, after), before.base.has(patch)

  spec step = step_for(patch, correction, rate)

  require have_learned(
    before.cells, after.cells, patch, step, suggests_fault, is_accurate, before.tuning.fault_share,
  )

  claim are_unhindered(
    before.cells, after.cells, patch, step, suggests_fault, is_accurate, before.tuning.fault_share,
  )

  step_is_bounded(patch, correction, rate)
  prove every row in patch.rows.first..patch.rows.last + 1 {
    every column in patch.columns.first..patch.columns.last + 1 {
      if have_nearer_room(before.cells, patch, patch.nearness(row, column), step) {
        identical(held_step(before.cells, patch, patch.nearness(row, column), step), step)
      }
    }
  }
}

proof fn farther_cells_are_cut_off(
  before: TrimTable,
  after: TrimTable,
  patch: Patch,
  step: F64,
  is_accurate: Bool,
) {
  require are_set_up_alike(before, after), before.base.has(patch)
  require have_learned(
    before.cells, after.cells, patch, step, false, is_accurate, before.tuning.fault_share,
  )

  claim are_cut_off(before.cells, after.cells, patch, step, is_accurate, before.tuning.fault_share)
}

proof fn step_is_bounded(patch: Patch, correction: Number, rate: Share) {
  claim step_for(patch, correction, rate).abs() <= 1e41
}

proof fn nearer_cells_learn_more(
  before: TrimTable,
  after: TrimTable,
  patch: Patch,
  correction: Number,
  rate: Share,
  suggests_fault: Bool,
  is_accurate: Bool,
) {
  require are_set_up_alike(before, after), before.base.has(patch)

  spec step = step_for(patch, correction, rate)

  require have_learned(
    before.cells, after.cells, patch, step, suggests_fault, is_accurate, before.tuning.fault_share,
  )

  claim favor_nearer(before.cells, after.cells, patch, suggests_fault or is_accurate)

  step_is_bounded(patch, correction, rate)
  prove every row in patch.rows.first..patch.rows.last + 1 {
    every column in patch.columns.first..patch.columns.last + 1 {
      every far_row in patch.rows.first..patch.rows.last + 1 {
        every far_column in patch.columns.first..patch.columns.last + 1 {
          is_favored(
            before.cells,
            after.cells,
            patch,
            (row, column),
            (far_row, far_column),
            suggests_fault or is_accurate,
          )
        }
      }
    }
  } by {
    pair_is_favored(
      before,
      after,
      patch,
      (row, column),
      (far_row, far_column),
      step,
      suggests_fault,
      is_accurate,
    )
  }
}

proof fn pair_is_favored(
  before: TrimTable,
  after: TrimTable,
  patch: Patch,
  near: (Int, Int),
  far: (Int, Int),
  step: F64,
  suggests_fault: Bool,
  is_accurate: Bool,
) {
  require are_set_up_alike(before, after), before.base.has(patch)
  require patch.has(near.0, near.1), patch.has(far.0, far.1), step.abs() <= 1e41
  require have_learned(
    before.cells, after.cells, patch, step, suggests_fault, is_accurate, before.tuning.fault_share,
  )

  claim is_favored(before.cells, after.cells, patch, near, far, suggests_fault or is_accurate)

  spec nearness = patch.nearness(near.0, near.1)
  spec farness = patch.nearness(far.0, far.1)
  spec (near_cell, far_cell) = (before.cells[near.0][near.1], before.cells[far.0][far.1])
  spec (near_trim, far_trim) = (after.cells[near.0][near.1].trim, after.cells[far.0][far.1].trim)
  spec fault_share = before.tuning.fault_share
  if nearness > farness + patch.margin and suggests_fault {
    spec near_step = held_step(before.cells, patch, nearness, step)
    spec far_step = held_step(before.cells, patch, farness, step)
    farther_cells_are_held_more(before, patch, near, farness, step)
    prove near_trim == trim_after(near_cell, nearness * near_step)
    prove far_trim == trim_after(far_cell, farness * far_step)
    nearer_gains_more(
      near_cell, near_trim, nearness, near_step, far_cell, far_trim, farness, far_step,
    )
  } else if nearness > farness + patch.margin and (is_accurate or near_cell.limit > 0.0) {
    if is_nearer_declining(before.cells, patch, farness, step, is_accurate, fault_share)
        or declines(far_cell, farness * step, is_accurate, fault_share) {
      no_gain_is_less(near_cell, near_trim, nearness, far_cell, far_trim, farness)
    } else {
      nearer_cell_is_free(before, patch, near, farness, step, is_accurate)
      prove near_trim == trim_after(near_cell, nearness * step)
      prove far_trim == trim_after(far_cell, farness * step)
      nearer_gains_more(near_cell, near_trim, nearness, step, far_cell, far_trim, farness, step)
    }
  }
}

// If nothing cuts off a farther cell, a nearer one takes its whole share.
proof fn nearer_cell_is_free(
  trims: TrimTable,
  patch: Patch,
  near: (Int, Int),
  farness: Share,
  step: F64,
  is_accurate: Bool,
) {
  require trims.base.has(patch), patch.has(near.0, near.1), step.abs() <= 1e41

  spec cell = trims.cells[near.0][near.1]
  spec nearness = patch.nearness(near.0, near.1)

  require nearness > farness + patch.margin, is_accurate or cell.limit > 0.0
  require not is_nearer_declining(
    trims.cells, patch, farness, step, is_accurate, trims.tuning.fault_share,
  )

  claim not is_nearer_declining(
    trims.cells, patch, nearness, step, is_accurate, trims.tuning.fault_share,
  )
  claim not declines(cell, nearness * step, is_accurate, trims.tuning.fault_share)
  claim (cell.trim + nearness * step).abs() <= cell.limit

  share_fits(cell, nearness * step, trims.tuning.fault_share)
}

// The fault level comes before the limit.
proof fn share_fits(cell: Cell, share: F64, fault_share: Share) {
  require share.abs() <= 1e41, cell.limit > 0.0, not overshoots(cell, share, fault_share)

  claim (cell.trim + share).abs() <= cell.limit

  prove fault_share * cell.limit <= cell.limit
}

// A farther cell is left with no more of the step than a nearer one, and the nearer has room for
// that.
proof fn farther_cells_are_held_more(
  trims: TrimTable,
  patch: Patch,
  near: (Int, Int),
  farness: Share,
  step: F64,
) {
  require trims.base.has(patch), patch.has(near.0, near.1), step.abs() <= 1e41

  spec nearness = patch.nearness(near.0, near.1)

  require nearness > farness + patch.margin

  spec near_step = held_step(trims.cells, patch, nearness, step)
  spec far_step = held_step(trims.cells, patch, farness, step)
  claim is_part_of(near_step, step) and is_part_of(far_step, near_step)
  claim step_within(trims.cells[near.0][near.1], nearness, far_step) == far_step

  spec near_half = step_past_row(trims.cells, patch, patch.rows.first, nearness, step)
  spec far_half = step_past_row(trims.cells, patch, patch.rows.first, farness, step)
  row_holds_more(trims, patch, patch.rows.first, near.1, (nearness, farness), (step, step))
  row_holds_more(trims, patch, patch.rows.last, near.1, (nearness, farness), (near_half, far_half))
  part_fits(trims.cells[near.0][near.1], nearness, far_step, far_half)
}

// The same for one row. In each pair, the nearer cell's value comes first.
proof fn row_holds_more(
  trims: TrimTable,
  patch: Patch,
  row: Size,
  column: Size,
  own: (Share, Share),
  steps: (F64, F64),
) {
  require trims.base.has(patch), patch.has(row, column)
  require own.0 >= own.1, steps.0.abs() <= 1e41, is_part_of(steps.1, steps.0)

  spec near_step = step_past_row(trims.cells, patch, row, own.0, steps.0)
  spec far_step = step_past_row(trims.cells, patch, row, own.1, steps.1)
  claim is_part_of(near_step, steps.0)
    and is_part_of(far_step, steps.1)
    and is_part_of(far_step, near_step)
  claim if patch.nearness(row, column) > own.1 + patch.margin {
    step_within(trims.cells[row][column], patch.nearness(row, column), far_step) == far_step
  }

  spec first = trims.cells[row][patch.columns.first]
  spec nearness = patch.nearness(row, patch.columns.first)
  spec halves = (
    step_past(first, nearness, own.0, patch.margin, steps.0),
    step_past(first, nearness, own.1, patch.margin, steps.1),
  )
  cell_holds_more(first, nearness, own, patch.margin, steps)
  cell_holds_more(
    trims.cells[row][patch.columns.last],
    patch.nearness(row, patch.columns.last),
    own,
    patch.margin,
    halves,
  )
  if nearness > own.1 + patch.margin { part_fits(first, nearness, far_step, halves.1) }
}

proof fn cell_holds_more(
  cell: Cell,
  nearness: Share,
  own: (Share, Share),
  margin: Margin,
  steps: (F64, F64),
) {
  require own.0 >= own.1, steps.0.abs() <= 1e41, is_part_of(steps.1, steps.0)

  spec near_step = step_past(cell, nearness, own.0, margin, steps.0)
  spec far_step = step_past(cell, nearness, own.1, margin, steps.1)
  claim is_part_of(near_step, steps.0)
    and is_part_of(far_step, steps.1)
    and is_part_of(far_step, near_step)
  claim if nearness > own.1 + margin { step_within(cell, nearness, far_step) == far_step }
}

proof fn part_fits(cell: Cell, nearness: Share, piece: F64, whole: F64) {
  require nearness > 1e-12, is_part_of(piece, whole)

  claim if step_within(cell, nearness, whole) == whole {
    step_within(cell, nearness, piece) == piece
  }
}

proof fn confidence_is_earned(
  before: TrimTable,
  after: TrimTable,
  patch: Patch,
  rate: Share,
  is_accurate: Bool,
) {
  spec accuracy = before.tuning.accuracy

  require are_set_up_alike(before, after), before.base.has(patch)
  require have_updated_trust(before.cells, after.cells, patch, rate, is_accurate, accuracy)
  require are_same_outside(before.cells, after.cells, patch)

  claim have_earned(before.cells, after.cells, patch, is_accurate, accuracy)
  claim are_trustworthy(after.cells, patch, accuracy)
  claim have_vouched_for_trusted(before.cells, after.cells)

  prove every row in patch.rows.first..patch.rows.last + 1 {
    every column in patch.columns.first..patch.columns.last + 1 {
      is_earned(
        before.cells[row][column],
        after.cells[row][column],
        patch.nearness(row, column),
        patch.margin,
        is_accurate,
        accuracy,
      )
    }
  } by {
    cell_earns(
      before.cells[row][column],
      after.cells[row][column],
      patch.nearness(row, column),
      patch.margin,
      rate,
      is_accurate,
      accuracy,
    )
  }
}

proof fn cell_earns(
  before: Cell,
  after: Cell,
  nearness: Share,
  margin: Margin,
  rate: Share,
  is_accurate: Bool,
  accuracy: F64,
) {
  require is_trust_updated(before, after, nearness, margin, rate, is_accurate, accuracy)

  claim is_earned(before, after, nearness, margin, is_accurate, accuracy)

  prove 0.0 <= 1.0 - rate * nearness <= 1.0
  prove before.confidence * (1.0 - rate * nearness) <= before.confidence * 1.0
}

proof fn no_change_counts_nothing(cells: [List<Cell>]) {
  claim count_changed(cells, cells) == 0

  sum_bounds(range_list(0, cells.size), row => count_changed_in_row(cells[row], cells[row]), 0, 0)
}

// Writing to a cell for the first time adds one to the count, if the cell then differs.
proof fn one_change_counts_once(
  start: [List<Cell>],
  before: [List<Cell>],
  after: [List<Cell>],
  row: Int,
  column: Int,
) {
  require before.size == start.size, after.size == start.size
  require every i, cells in start { before[i].size == cells.size and after[i].size == cells.size }
  require 0 <= row < start.size, 0 <= column < start[row].size
  require identical(before[row][column], start[row][column])
  require every i, cells in before { i == row or identical(after[i], cells) }
  require every i, cell in before[row] { i == column or identical(after[row][i], cell) }

  claim count_changed(start, after)
    == count_changed(start, before) + Int(after[row][column] != start[row][column])

  count_differs_at(
    range_list(0, start[row].size),
    column,
    i => before[row][i] != start[row][i],
    i => after[row][i] != start[row][i],
  )
  sum_differs_at(
    range_list(0, start.size),
    row,
    i => count_changed_in_row(start[i], before[i]),
    i => count_changed_in_row(start[i], after[i]),
  )
}

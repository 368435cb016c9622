// A base table, and the trims that have been learned for it.

part trim_table_specs, trim_table_laws, trim_table_lemmas

import ./axis { Span }
import ./block { BadBlock, Block }
import ./cell {
  Cell, has_same_learning, has_same_suspicion, is_cleared, is_counted, is_dragged, is_forgotten,
  is_taken_back, is_trust_updated, step_within, trim_after,
}
import ./gains { gains_more, is_part_of, nearer_gains_more, no_gain_is_less }
import ./grid { Grid, Patch, PerCell }
import ./numbers { Margin, Number, Share, Step, is_number }
import ./reading { BadReading, Evidence, Point, refusal }
import ./rounding {
  Corners, blend, blend_at_an_end, blend_weighs, blend_is_between, blend_moves_as_wanted,
  corners_of, have_moved, need_is_bounded, plus, rounding, size_of,
}
import ./snapshot { RestoreError, Snapshot }
import ./steadiness { Dwell, Report, sums_up }
import ./tuning { Limit, Tuning }

pub type TrimTable {
  pub readonly base: Grid,
  pub readonly tuning: Tuning,
  // These are laid out like the base table's rows.
  pub readonly cells: List<List<Cell>>,
  dwell: Dwell? = none,
  // The reports that `dwell` stands for.
  stay: ProofOnly<List<Report>> = proof_only([]),
}
  claim are_cells_for(@cells, @base, @tuning.limit)
  claim @tuning.steadiness.is_stay(@stay) and sums_up(@dwell, @stay)
  // The base table never changes, and nor do the limits.
  claim every method {
    identical(@base, old @base) and identical(@tuning, old @tuning)
  }
  // Once a cell's fault is confirmed, nothing changes the cell until it's cleared.
  claim every pub method except [clear_fault, clear_all_faults] {
    have_kept_confirmed_faults(old @cells, @cells)
  }
  // Taking back never returns to a trim that the table learned without trusting it.
  claim every pub method except [forget] { have_vouched_for_trusted(old @cells, @cells) }

// What the table made of a report. It only learns from one that's `learning`.
pub type Activity =
  | late  // More than the settle time has passed since the last report, so the wait starts again.
  | off_grid  // The point is beyond the grid's edge.
  | settling  // The point hasn't been steady for long enough.
  | learning
  | paused  // The point is steady and on the grid, but a fault is being kept out of the table.

pub data Outcome {
  activity: Activity,
  // How much the setting at the point rose, and so how much was taken off the correction.
  moved: F64 = 0.0,
  // Whether the trim and the correction together reach the fault level at this point, and are over
  // the accuracy. This shows a sudden fault before it has been learned. It's only judged at a
  // steady point that's on the grid, or off it by no more than the steadiness tolerances.
  suggests_fault: Bool = false,
  // Whether this report added to the list of confirmed faults.
  confirms_fault: Bool = false,
}

// A cell whose trim is large enough to suggest a fault.
pub data Fault { row: Size, column: Size, point: Point, trim: F64 }

// A cell whose fault has lasted for the confirmation time. The point and the need are those of the
// report that confirmed it.
pub data ConfirmedFault { row: Size, column: Size, point: Point, need: F64 }

pub fn TrimTable.new(take base: Grid, tuning: Tuning) -> TrimTable {
  claim identical(result.base, old base) and identical(result.tuning, tuning)
  claim result.stay.size == 0
  claim every cells in result.cells {
    every cell in cells {
      cell.trim == 0.0
        and cell.confidence == 0.0
        and cell.vouched_trim == 0.0
        and cell.suspect_time == 0s
        and cell.confirmed_fault is none
    }
  }

  cells = blank_cells(base, tuning.limit)
  TrimTable { base, tuning, cells }
}

// Makes a table that carries on from a snapshot. The tuning may have changed since then, as long as
// every trim is within its new limit.
pub fn TrimTable.restore(take base: Grid, tuning: Tuning, saved: Snapshot) -> TrimTable
    fails RestoreError {
  claim if succeeds {
    identical(result.base, old base) and identical(result.tuning, tuning)
  }

  claim succeeds == (saved.is_for(old base) and saved.is_within(old base, tuning.limit))
  claim if succeeds { saved.holds(result.cells) and result.stay.size == 0 }

  // A refusal names a part that's really wrong.
  claim if fails :different_table { not saved.is_for(old base) }
  claim if fails :bad_cell(row, column) {
    not saved.cells[row][column].is_within(tuning.limit.for_setting((old base).rows[row][column]))
  }

  cells = saved.to_cells(base, tuning.limit)
  TrimTable { base, tuning, cells }
}

pub fn TrimTable.snapshot(self) -> Snapshot {
  claim result.is_for(@base) and result.holds(@cells)

  Snapshot.of_cells(@base, @cells)
}

// Returns the base setting plus the trim, interpolated between the surrounding cells. Beyond the
// grid's edge, it's the setting at the edge.
pub fn TrimTable.setting(self, point: Point) -> F64 fails BadReading {
  claim succeeds == (is_number(point.x) and is_number(point.y))
  claim if succeeds {
    result == @base.interpolate(point, (row, column) => @base_plus_trim(row, column))
  }

  @setting_in(@base.patch(point))
}

// Returns the trimmed setting of every cell, laid out like the base table's rows.
pub fn TrimTable.trimmed_rows(self) -> List<List<F64>> {
  claim result.size == @cells.size and every row in 0..@cells.size {
    result[row].size == @cells[row].size
      and every column, setting in result[row] { setting == @base_plus_trim(row, column) }
  }

  List.filled_by(@base.y.size(), row => {
    List.filled_by(@base.x.size(), column => @trimmed(row, column))
  })
}

// Lists the cells whose trims suggest a fault, row by row.
pub fn TrimTable.faults(self) -> List<Fault> {
  // A trim that has run into its limit is always listed.
  claim every row, cells in @cells {
    every column, cell in cells {
      if cell.limit > 0.0 and cell.trim.abs() == cell.limit {
        result.any(fault => fault.row == row and fault.column == column)
      }
    }
  }

  // The list has the cells at the fault level, and no others.
  claim every row, cells in @cells { @are_listed(row, cells, result) }
  claim every fault in result { @is_real(fault) }
  claim are_in_order(result, fault => (fault.row, fault.column))

  var faults = List<Fault>()
  for row, cells in @cells {
    invariant every fault in faults { @is_real(fault) }
    invariant every done in 0..row { @are_listed(done, @cells[done], faults) }
    invariant are_in_order(faults, fault => (fault.row, fault.column))
      and every fault in faults { fault.row < row }

    for column, cell in cells {
      invariant every fault in faults { @is_real(fault) }
      invariant every done in 0..row { @are_listed(done, @cells[done], faults) }
      invariant @are_listed(row, cells[..column], faults)
      invariant are_in_order(faults, fault => (fault.row, fault.column))
        and every fault in faults { (fault.row, fault.column) < (row, column) }

      if @tuning.reaches_fault_level(cell.trim, cell.limit) {
        faults.push(Fault { row, column, point: @base.point_at(row, column), trim: cell.trim })
      }
    }
  }

  faults
}

// Lists the faults that have been confirmed and not cleared, row by row.
pub fn TrimTable.confirmed_faults(self) -> List<ConfirmedFault> {
  claim every row, cells in @cells { are_records_listed(row, cells, result) }
  claim every fault in result { @is_recorded(fault) }
  claim are_in_order(result, fault => (fault.row, fault.column))

  var faults = List<ConfirmedFault>()
  for row, cells in @cells {
    for column, cell in cells {
      // The earlier rows' records are all listed.
      invariant every done in 0..row { are_records_listed(done, @cells[done], faults) }

      // So are this row's, as far as it has been read.
      invariant are_records_listed(row, cells[..column], faults)
      invariant are_in_order(faults, fault => (fault.row, fault.column))
        and every fault in faults { (fault.row, fault.column) < (row, column) }

      if cell.confirmed_fault is some(evidence) {
        faults.push(ConfirmedFault { row, column, point: evidence.point, need: evidence.need })
      }
    }
  }

  faults
}

// Reports that feedback is adding `correction` to the setting at `point`, `elapsed` after the last
// report. If the point is steady, this moves part of the correction into the table, and takes that
// part off `correction`. So pass the variable that the loop keeps, such as its integral term.
// Whatever is taken back when a fault is confirmed comes off `correction` in the same way.
pub fn TrimTable.learn(edit self, point: Point, edit correction: F64, elapsed: Duration) -> Outcome
    fails BadReading {
  claim never allocates

  spec steadiness = (old @tuning).steadiness
  spec around = (old @base).patch(point)
  spec rate = (old @tuning).rate(elapsed)
  spec step = step_for(around, old correction, rate)
  spec is_accurate = (old correction).abs() <= (old @tuning).accuracy

  // --- Refusals ---

  // A report is refused exactly when it has a bad number.
  claim succeeds
    == (is_number(point.x) and is_number(point.y) and is_number(old correction) and elapsed >= 0s)

  // The refusal names a number that's really bad.
  claim if fails :bad_point { not (is_number(point.x) and is_number(point.y)) }
  claim if fails :bad_correction { not is_number(old correction) }
  claim if fails :negative_time { elapsed < 0s }

  // --- Steadiness ---

  // A report carries the stay on or begins a new one, and one that's refused ends it.
  claim if succeeds {
    identical(@stay, steadiness.stay_after(old @stay, Report { point, elapsed }))
  } else {
    @stay.size == 0
  }

  // The table learns or pauses exactly when the point is steady and on the grid, and otherwise says
  // why not.
  claim if succeeds {
    match result.activity {
      :late => elapsed > steadiness.settle_time
      :off_grid => elapsed <= steadiness.settle_time and not @base.covers(point)
      :settling => elapsed <= steadiness.settle_time
        and @base.covers(point)
        and not steadiness.is_steady(@stay)
      :learning | :paused =>
        elapsed <= steadiness.settle_time and @base.covers(point) and steadiness.is_steady(@stay)
    }
  }

  // --- Suggesting a fault, and pausing ---

  // A report suggests a fault exactly when it's steady, on or near the grid, at the fault level
  // and over the accuracy.
  claim if succeeds {
    result.suggests_fault
      == (@tuning.steadiness.is_steady(@stay)
        and @is_in_reach(point)
        and (old self).needs_too_much(point, old correction))
  }

  // A need that's within the accuracy never raises an alarm, however small the limit is.
  claim if succeeds and (old self).need_at(point, old correction).abs() <= @tuning.accuracy {
    not result.suggests_fault
  }

  // Only a report that suggests a fault can add a cell to the list of faults.
  claim if fails or not result.suggests_fault { @has_none_newly_at_fault_level(old @cells) }

  // It pauses beside a confirmed fault, and for a fault that it could confirm.
  claim if succeeds and result.activity is :learning | :paused {
    (result.activity == :paused)
      == (is_beside_confirmed_fault(old @cells, around)
        or (result.suggests_fault and @tuning.confirmation_time is not none))
  }

  // --- What any report may change ---

  // Only the cells that surround the point change.
  claim every row in 0..@base.y.size() {
    every column in 0..@base.x.size() {
      @base.surrounds(row, column, point)
        or identical(@cells[row][column], (old @cells)[row][column])
    }
  }

  // Unless it learns or takes back, it leaves the correction and what was learned alone. With no
  // confirmation time, it then changes no cell at all.
  claim if fails or not (result.activity == :learning or result.confirms_fault) {
    identical(correction, old correction)
      and have_same_learning(old @cells, @cells)
      and (@tuning.confirmation_time is not none or identical(@cells, old @cells))
  }

  // No trim moves against the correction, except by being taken back.
  claim if succeeds and not result.confirms_fault {
    have_followed(old @cells, @cells, old correction)
  }

  // `moved` is how far the setting rose, and it's what came off the correction.
  claim if succeeds {
    result.moved == @setting(point) - (old self).setting(point)
      and correction == old correction - result.moved
  }

  // The combined output doesn't jump.
  claim if succeeds {
    is_bumpless((old self).setting(point), old correction, @setting(point), correction)
  }

  // --- Sharing a correction ---

  // Each surrounding cell takes its share, unless it declines that or a nearer cell holds it back.
  claim if succeeds and result.activity == :learning {
    have_learned(
      old @cells,
      @cells,
      around,
      step,
      result.suggests_fault,
      is_accurate,
      @tuning.fault_share,
    )
  }

  // With no limit or fault level in the way, the setting moves by `rate` of the correction.
  claim if succeeds and result.activity == :learning and not result.suggests_fault {
    if are_free(old @cells, @cells, around, step, @tuning.fault_share) {
      (old self).is_about(around, result.moved, rate * old correction)
    }
  }

  // Learning a fault pushes no cell that's farther away than one that has run into its limit.
  claim if succeeds and result.suggests_fault and not result.confirms_fault {
    are_spared(old @cells, @cells, around, old correction)
  }

  // In a report in which a cell declines its share, no farther cell's trim moves.
  claim if succeeds and result.activity == :learning and not result.suggests_fault {
    are_cut_off(old @cells, @cells, around, step, is_accurate, @tuning.fault_share)
  }

  // A farther cell never outruns a nearer one, so an error at one point can't wind it up. Beside a
  // limit of zero, that goes for a fault and for noise.
  claim if succeeds and result.activity == :learning {
    favor_nearer(old @cells, @cells, around, result.suggests_fault or is_accurate)
  }

  // No cell holds back a nearer cell, or an equally near one.
  claim if succeeds and result.activity == :learning {
    are_unhindered(
      old @cells,
      @cells,
      around,
      step,
      result.suggests_fault,
      is_accurate,
      @tuning.fault_share,
    )
  }

  // --- Confidence ---

  // Each surrounding cell's confidence follows whether the correction was within the accuracy, and
  // whether the cell has been dragged off.
  claim if succeeds and result.activity == :learning {
    have_updated_trust(old @cells, @cells, around, rate, is_accurate, @tuning.accuracy)
  }

  // No cell is trusted for a report that showed the table to be wrong, or that was far from it.
  claim if succeeds and result.activity == :learning {
    have_earned(old @cells, @cells, around, is_accurate, @tuning.accuracy)
  }

  // No cell is left well learned with a trim that's more than the accuracy from its vouched trim.
  claim if succeeds and result.activity == :learning {
    are_trustworthy(@cells, around, @tuning.accuracy)
  }

  // --- Confirming a fault, and taking back ---

  // With a confirmation time, a report that's judged for a fault counts for its nearest cells.
  // Nothing else changes a suspect time, or confirms a fault.
  claim if succeeds
      and steadiness.is_steady(@stay)
      and @is_in_reach(point)
      and @tuning.confirmation_time is some(time) {
    have_counted(
      old @cells,
      @cells,
      around,
      elapsed,
      result.suggests_fault,
      Evidence { point, need: (old self).need_at(point, old correction) },
      time,
    )
  } else {
    have_same_suspicion(old @cells, @cells)
  }

  // Only a report that suggests a fault can confirm one, and only with a confirmation time.
  claim if succeeds and result.confirms_fault {
    result.suggests_fault and @tuning.confirmation_time is not none
  }

  // `confirms_fault` says whether a cell has gained a confirmed fault.
  claim if succeeds { result.confirms_fault == have_confirmed(old @cells, @cells) }

  // Every report that confirms a fault takes back the cells around it.
  claim if succeeds and result.confirms_fault {
    are_taken_back(old @cells, @cells, around, @tuning.accuracy)
  }

  // With a confirmation time, a fault never moves a trim away from its vouched trim.
  claim if succeeds and result.suggests_fault and @tuning.confirmation_time is not none {
    have_not_strayed(old @cells, @cells)
  }

  if refusal(point, correction, elapsed) is some(reason) {
    // The point could be anywhere while a sensor is out.
    @interrupt()
    fail reason
  }

  is_steady = @follow_stay(point, elapsed)
  proof standing_still_is_bumpless(@setting_in(around), correction)
  if @tuning.steadiness.is_late(elapsed) { return Outcome { activity: :late } }
  if not is_steady or not @is_near_grid(point) {
    return Outcome { activity: if @base.covers(point) { :settling } else { :off_grid } }
  }

  patch = @base.patch(point)
  evidence = Evidence { point, need: @need_in(patch, correction) }
  verdict = @judge(patch, evidence, elapsed)
  moved = @move_trims(patch, correction, elapsed, verdict)
  spec uncounted = self

  // This comes after the move, since a cell can't be taken back once its fault is confirmed.
  @count(patch, elapsed, verdict.suggests_fault, evidence)
  proof {
    excess_is_interpolated(old self, point, correction)
    need = (old self).need_at(point, correction)
    counting_follows(
      old self,
      uncounted,
      self,
      patch,
      elapsed,
      verdict.suggests_fault,
      evidence,
      need,
    )
    if verdict.confirms_fault {
      taking_back_follows(old self, uncounted, self, patch)
    } else if verdict.activity == :learning {
      prove have_kept_confirmed_faults(old @cells, uncounted.cells)
      rules_follow(old self, self, patch, correction, rate, verdict.suggests_fault)
    } else {
      counting_moves_nothing(old self, self, patch, correction)
    }

    hand_over_is_bumpless((old self).setting_in(patch), @setting_in(patch), correction)
    prove identical(moved, @setting_in(patch) - (old self).setting_in(patch))
  }

  correction -= moved
  Outcome { ..verdict, moved }
}

// Starts the wait for steadiness again. Call this in place of `learn` while the correction says
// nothing about the table, as when the loop is open, warming up or saturated.
pub fn TrimTable.interrupt(edit self) {
  claim @stay.size == 0 and identical(@cells, old @cells)

  @dwell = none
  @stay = proof_only([])
}

// Removes a cell's confirmed fault, as after a repair, and sets its suspect time and confidence to
// zero. Returns false, and changes nothing, if the cell has none or isn't in the grid.
pub fn TrimTable.clear_fault(edit self, row: Int, column: Int) -> Bool {
  claim result
    == ((old @cells).get(row) is some(cells)
      and cells.get(column) is some(cell)
      and cell.confirmed_fault is not none)
  claim every each_row, cells in old @cells {
    every each_column, cell in cells {
      if each_row == row and each_column == column {
        is_cleared(cell, @cells[each_row][each_column])
      } else {
        identical(@cells[each_row][each_column], cell)
      }
    }
  }

  // The wait for steadiness carries on.
  claim identical(@stay, old @stay)

  if not (0 <= row < @base.y.size() and 0 <= column < @base.x.size()) { return false }
  @cells[row][column].clear_fault()
}

// Clears every confirmed fault, and returns false if there were none.
pub fn TrimTable.clear_all_faults(edit self) -> Bool {
  claim result == any cells in old @cells {
    any cell in cells { cell.confirmed_fault is not none }
  }

  claim every row, cells in old @cells {
    every column, cell in cells { is_cleared(cell, @cells[row][column]) }
  }

  claim identical(@stay, old @stay)

  had_any = @cells.any(cells => cells.any(cell => cell.has_confirmed_fault()))
  spec block = whole_of(@base)
  for row in 0..@base.y.size() {
    for column in 0..@base.x.size() {
      invariant are_done_up_to(old @cells, @cells, block, (row, column), (was, now, _) => {
        is_cleared(was, now)
      })

      _ = @clear_fault(row, column)
    }
  }

  had_any
}

// Starts a block's cells afresh, as after replacing a part, and returns how many changed. A block
// that contains a confirmed fault is refused, so clear that first. The settings change at once, and
// the wait for steadiness starts again.
pub fn TrimTable.forget(edit self, block: Block) -> Size fails BadBlock {
  spec height = (old @base).y.size()
  spec width = (old @base).x.size()
  spec is_well_formed = 0 <= block.first_row <= block.last_row < height
    and 0 <= block.first_column <= block.last_column < width
  claim succeeds == (is_well_formed and has_no_confirmed_fault_before(old @cells, block, height, 0))

  // A refusal gives a true reason, and changes nothing, not even the wait for steadiness.
  claim if fails :outside_grid {
    [block.first_row, block.last_row].any(row => row < 0 or row >= height)
      or [block.first_column, block.last_column].any(column => column < 0 or column >= width)
  }

  claim if fails :reversed {
    block.first_row > block.last_row or block.first_column > block.last_column
  }

  claim if fails :confirmed_fault(row, column) {
    is_well_formed
      and block.has(row, column)
      and (old @cells)[row][column].confirmed_fault is not none
      and has_no_confirmed_fault_before(old @cells, block, row, column)
  }

  claim if fails { identical(self, old self) }

  // Every one of the block's cells starts afresh, and no other changes.
  claim if succeeds {
    every row, cells in old @cells {
      every column, cell in cells {
        if block.has(row, column) {
          is_forgotten(cell, @cells[row][column])
        } else {
          identical(@cells[row][column], cell)
        }
      }
    }
  }

  claim if succeeds {
    result == count_changed(old @cells, @cells) and @stay.size == 0
  }

  // Forgetting never raises a false alarm.
  claim @has_none_newly_at_fault_level(old @cells) and not have_confirmed(old @cells, @cells)

  if not block.is_inside(@base) { fail :outside_grid }
  if block.is_reversed() { fail :reversed }

  for row in block.first_row..block.last_row + 1 {
    for column in block.first_column..block.last_column + 1 {
      if @cells[row][column].has_confirmed_fault() { fail :confirmed_fault(row, column) }
    }
  }

  proof no_change_counts_nothing(@cells)

  // Nothing limits a grid's rows times its columns, so a counter would need a guard that can panic.
  var changed = List<(Int, Int)>()
  for row in block.first_row..block.last_row + 1 {
    invariant are_done_up_to(old @cells, @cells, block, (row, 0), (was, now, _) => {
      is_forgotten(was, now)
    })

    for column in block.first_column..block.last_column + 1 {
      invariant are_done_up_to(old @cells, @cells, block, (row, column), (was, now, _) => {
        is_forgotten(was, now)
      })

      invariant changed.size == count_changed(old @cells, @cells)

      spec earlier = @cells
      if @cells[row][column].forget() { changed.push((row, column)) }
      proof one_change_counts_once(old @cells, earlier, @cells, row, column)
    }
  }

  @interrupt()
  changed.size
}

// Carries the stay on or begins a new one, and returns whether the point is now steady.
fn TrimTable.follow_stay(edit self, point: Point, elapsed: Duration) -> Bool {
  require elapsed >= 0s

  claim identical(@stay, @tuning.steadiness.stay_after(old @stay, Report { point, elapsed }))
  claim result == @tuning.steadiness.is_steady(@stay)

  dwell = @tuning.steadiness.follow(@dwell, point, elapsed)
  @dwell = dwell
  @stay = proof_only(@tuning.steadiness.stay_after(@stay, Report { point, elapsed }))
  @tuning.steadiness.has_settled(dwell)
}

// Decides what a steady report that's on or near the grid calls for. Nothing has moved yet. This
// and `move_trims` are inline because calling them adds several percent to the cost of a report.
inline fn TrimTable.judge(self, patch: Patch, evidence: Evidence, elapsed: Duration) -> Outcome {
  require @base.has(patch)

  suggests_fault = @tuning.suggests_fault(evidence.need, @limit_in(patch))
  confirms_fault = suggests_fault and @would_confirm(patch, elapsed)
  activity: Activity = if not @base.covers(evidence.point) {
    :off_grid
  } else if @is_paused(patch, suggests_fault) {
    :paused
  } else {
    :learning
  }

  Outcome { activity, suggests_fault, confirms_fault }
}

// Takes back or learns, if the verdict calls for either, and returns how far the setting rose.
inline fn TrimTable.move_trims(
  edit self,
  patch: Patch,
  correction: Number,
  elapsed: Duration,
  verdict: Outcome,
) -> F64 {
  require @base.has(patch), elapsed >= 0s

  if verdict.activity != :learning and not verdict.confirms_fault { return 0.0 }

  // The move is measured, since a cell at its limit takes less than it's offered.
  before = @setting_in(patch)
  if verdict.confirms_fault {
    @take_back(patch)
  } else {
    @spread(patch, correction, @tuning.rate(elapsed), verdict.suggests_fault)
  }

  @setting_in(patch) - before
}

fn TrimTable.is_paused(self, patch: Patch, suggests_fault: Bool) -> Bool {
  require @base.has(patch)

  (suggests_fault and @tuning.confirmation_time is not none)
    or patch.any((row, column) => @cell_at(row, column).has_confirmed_fault())
}

// Whether `count` would confirm a fault, given a report that suggests one.
fn TrimTable.would_confirm(self, patch: Patch, elapsed: Duration) -> Bool {
  require @base.has(patch)

  confirmation_time = @tuning.confirmation_time else return false
  patch.any((row, column) => {
    patch.is_nearest(row, column)
      and @cell_at(row, column).would_confirm(elapsed, confirmation_time)
  })
}

// Counts a report that was judged for a fault toward the suspect time of its nearest cells.
fn TrimTable.count(
  edit self,
  patch: Patch,
  elapsed: Duration,
  suggests_fault: Bool,
  evidence: Evidence,
) {
  require @base.has(patch), elapsed >= 0s, evidence.is_valid()

  claim have_same_learning(old @cells, @cells) and are_same_outside(old @cells, @cells, patch)
  claim if @tuning.confirmation_time is some(time) {
    have_counted(old @cells, @cells, patch, elapsed, suggests_fault, evidence, time)
  } else {
    identical(@cells, old @cells)
  }

  confirmation_time = @tuning.confirmation_time else return
  spec block = block_of(patch)
  for row in patch.rows.first..patch.rows.last + 1 {
    for column in patch.columns.first..patch.columns.last + 1 {
      invariant are_done_up_to(old @cells, @cells, block, (row, column), (was, now, at) => {
        if is_among_nearest(patch, at.0, at.1) and was.confirmed_fault is none {
          is_counted(was, now, elapsed, suggests_fault, evidence, confirmation_time)
        } else {
          identical(now, was)
        }
      })

      proof nearest_is_found(patch, row, column)
      if patch.is_nearest(row, column) {
        @cells[row][column].count(elapsed, suggests_fault, evidence, confirmation_time)
      }
    }
  }
}

// Undoes what the patch's cells have learned since they were vouched for.
fn TrimTable.take_back(edit self, patch: Patch) {
  require @base.has(patch)

  claim are_taken_back(old @cells, @cells, patch, @tuning.accuracy)
  claim have_same_suspicion(old @cells, @cells) and are_same_outside(old @cells, @cells, patch)

  spec block = block_of(patch)
  for row in patch.rows.first..patch.rows.last + 1 {
    for column in patch.columns.first..patch.columns.last + 1 {
      invariant are_done_up_to(old @cells, @cells, block, (row, column), (was, now, _) => {
        is_taken_back(was, now, @tuning.accuracy)
      })

      @cells[row][column].take_back(@tuning.accuracy)
    }
  }
}

// Moves each of the patch's cells by its share of a correction, and updates its confidence and
// vouched trim.
fn TrimTable.spread(
  edit self,
  patch: Patch,
  correction: Number,
  rate: Share,
  suggests_fault: Bool,
) {
  require @base.has(patch)

  claim have_learned(
    old @cells,
    @cells,
    patch,
    step_for(patch, correction, rate),
    suggests_fault,
    correction.abs() <= @tuning.accuracy,
    @tuning.fault_share,
  )
  claim have_updated_trust(
    old @cells,
    @cells,
    patch,
    rate,
    correction.abs() <= @tuning.accuracy,
    @tuning.accuracy,
  )
  claim have_followed(old @cells, @cells, correction)
  claim have_same_suspicion(old @cells, @cells)
  claim if suggests_fault { are_spared(old @cells, @cells, patch, correction) }
  claim are_same_outside(old @cells, @cells, patch)

  // The shares are all worked out first, since each depends on the room that other cells start
  // with.
  step = step_of(patch, correction, rate)
  is_accurate = correction.abs() <= @tuning.accuracy
  shares = if suggests_fault {
    @shares_in_fault(patch, step)
  } else {
    @shares_outside_fault(patch, step, is_accurate)
  }

  spec start = @cells
  spec fault_share = @tuning.fault_share
  spec block = block_of(patch)
  for row in patch.rows.first..patch.rows.last + 1 {
    invariant have_followed(old @cells, @cells, correction)

    for column in patch.columns.first..patch.columns.last + 1 {
      // A cell that's beyond a stopped one has a share of zero.
      invariant if suggests_fault { are_spared(old @cells, @cells, patch, correction) }
      invariant are_done_up_to(old @cells, @cells, block, (row, column), (was, now, at) => {
        due = share_for(start, patch, at.0, at.1, step, suggests_fault, is_accurate, fault_share)
        own = patch.nearness(at.0, at.1)
        now.trim == trim_after(was, due)
          and is_trust_updated(was, now, own, patch.margin, rate, is_accurate, @tuning.accuracy)
      })

      nearness = patch.nearness(row, column)
      share = patch.pick(shares, row, column)
      spec offered =
        share_for(start, patch, row, column, step, suggests_fault, is_accurate, fault_share)
      edit cell = @cells[row][column]
      proof equal_shares(cell, share, offered)
      cell.nudge(share)
      cell.update_trust(nearness, patch.margin, rate, is_accurate, @tuning.accuracy)
    }
  }
}

// A cell's share is its nearness times this, so that the setting at the patch's point moves by
// `rate` of the correction if no limit or fault level is in the way.
fn step_of(patch: Patch, correction: Number, rate: Share) -> Step {
  claim (correction > 0.0 or result <= 0.0) and (correction < 0.0 or result >= 0.0)

  rate * correction / patch.concentration()
}

// In a report that suggests a fault, a cell's limit holds back the farther cells.
fn TrimTable.shares_in_fault(self, patch: Patch, step: Step) -> PerCell {
  require @base.has(patch)

  claim every row in patch.rows.first..patch.rows.last + 1 {
    every column in patch.columns.first..patch.columns.last + 1 {
      (share, nearness) = (patch.pick(result, row, column), patch.nearness(row, column))
      share == nearness * held_step(@cells, patch, nearness, step)
        and goes_with(share, step)
        and if is_nearer_stopped(@cells, patch, nearness, step) { share == 0.0 }
    }
  }

  patch.map((row, column) => {
    nearness = patch.nearness(row, column)
    nearness * @held_back(step, patch, nearness)
  })
}

// Cuts `step` down to what there's room for in each of the patch's cells that's nearer than `own`.
// Without this, what they can't take of a lasting fault would be offered to the farther cells again
// and again, until those were at their limits too.
fn TrimTable.held_back(self, step: F64, patch: Patch, own: Share) -> F64 {
  require @base.has(patch), not step.is_nan()

  claim result == held_step(@cells, patch, own, step)
  claim 0.0 <= result <= step or step <= result <= 0.0
  claim if is_nearer_stopped(@cells, patch, own, 1.0) { result <= 0.0 }
  claim if is_nearer_stopped(@cells, patch, own, -1.0) { result >= 0.0 }

  var held = step
  for row in [patch.rows.first, patch.rows.last] {
    for column in [patch.columns.first, patch.columns.last] {
      nearness = patch.nearness(row, column)
      if patch.is_nearer(nearness, own) { held = @cell_at(row, column).fit(held, nearness) }
    }
  }

  held
}

// In any other report, a cell takes its whole share or none. It takes none if it or a nearer cell
// declines, since what's declined is offered again and again, and would wind up the farther cells.
fn TrimTable.shares_outside_fault(self, patch: Patch, step: Step, is_accurate: Bool) -> PerCell {
  require @base.has(patch)

  claim every row in patch.rows.first..patch.rows.last + 1 {
    every column in patch.columns.first..patch.columns.last + 1 {
      share = patch.pick(result, row, column)
      share == share_for(@cells, patch, row, column, step, false, is_accurate, @tuning.fault_share)
        and goes_with(share, step)
    }
  }

  cutoff = @nearest_declining(patch, step, is_accurate)
  patch.map((row, column) => {
    proof cutoff_decides(self, patch, (row, column), step, is_accurate, cutoff)
    nearness = patch.nearness(row, column)
    share = nearness * step
    prove goes_with(share, step)

    // Finding the cutoff showed that no nearer cell declines. That's every cell in most reports, so
    // it saves time not to ask them again.
    if nearness > cutoff { return share }
    if patch.is_nearer(cutoff, nearness) { return 0.0 }
    if @would_decline(@cell_at(row, column), share, is_accurate) { 0.0 } else { share }
  })
}

// The nearness of the nearest cell that declines its share, or zero if none does.
fn TrimTable.nearest_declining(self, patch: Patch, step: Step, is_accurate: Bool) -> F64 {
  require @base.has(patch)

  claim is_cutoff(@cells, patch, step, is_accurate, @tuning.fault_share, result)

  var nearest = 0.0
  for row in [patch.rows.first, patch.rows.last] {
    for column in [patch.columns.first, patch.columns.last] {
      nearness = patch.nearness(row, column)
      if nearness > nearest
          and @would_decline(@cell_at(row, column), nearness * step, is_accurate) {
        nearest = nearness
      }
    }
  }

  nearest
}

fn TrimTable.would_decline(self, cell: Cell, share: F64, is_accurate: Bool) -> Bool {
  claim result == declines(cell, share, is_accurate, @tuning.fault_share)

  // A cell that can't be trimmed leaves a real error to its neighbors, but not noise.
  if cell.limit == 0.0 { return is_accurate }

  // A lone point can leave its nearest cell with more than the error there. Without this test, that
  // could list a fault that no report has suggested.
  trim = cell.nudged_trim(share)
  is_outward = (share > 0.0 and trim > 0.0) or (share < 0.0 and trim < 0.0)
  is_outward and @tuning.reaches_fault_level(trim, cell.limit)
}

// Far beyond its edge the table may simply be wrong, so a correction there suggests nothing.
fn TrimTable.is_near_grid(self, point: Point) -> Bool {
  require is_number(point.x), is_number(point.y)

  claim result == @is_in_reach(point)
  claim result or not @base.covers(point)

  if @base.covers(point) { return true }
  @tuning.steadiness.tolerates(@base.x.overhang(point.x), @base.y.overhang(point.y))
}

// Learning moves an amount from the correction to the trim, so it's their sum that's judged.
fn TrimTable.need_in(self, patch: Patch, correction: Number) -> F64 {
  require @base.has(patch)

  claim result.abs() <= 2.1e40

  proof need_is_bounded(patch, @trims_in(patch), correction)
  patch.blend((row, column) => @cell_at(row, column).trim) + correction
}

fn TrimTable.limit_in(self, patch: Patch) -> F64 {
  require @base.has(patch)

  patch.blend((row, column) => @cell_at(row, column).limit)
}

fn TrimTable.setting_in(self, patch: Patch) -> F64 {
  require @base.has(patch)

  claim result.abs() <= 1e42

  patch.blend((row, column) => @trimmed(row, column))
}

fn TrimTable.trimmed(self, row: Size, column: Size) -> F64 {
  require row < @base.y.size(), column < @base.x.size()

  @base.setting_at(row, column) + @cell_at(row, column).trim
}

fn TrimTable.cell_at(self, row: Size, column: Size) -> Cell {
  require row < @base.y.size(), column < @base.x.size()

  @cells[row][column]
}

fn blank_cells(base: Grid, limit: Limit) -> List<List<Cell>> {
  base.rows.map(row => row.map(setting => Cell.blank(limit.for_setting(setting))))
}

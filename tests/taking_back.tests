// Confirming a fault returns the cells around it to their vouched trims.
import selftrim { Block, ConfirmedFault, Evidence, Outcome, TrimTable }
import ./helpers {
  at, four_cells, has_trims, is_close, record, report, saved_cell, stay_at, suspect_times, table_of,
  two_cells, wary_tuning, worn_table,
}

// Makes three steady reports, of which the last confirms a fault. Returns what that one moved, and
// the correction that it left.
fn confirm_at(edit trims: TrimTable, x: F64, needed: F64) -> (F64, F64) {
  for outcome in stay_at(edit trims, x, [needed, needed]) {
    expect outcome == Outcome { activity: :paused, suggests_fault: true }
  }

  var correction = needed
  output = trims.setting(at(x, 0.0)) + correction
  last = trims.learn(at(x, 0.0), edit correction, 1s)
  expect last.activity == :paused and last.confirms_fault
  expect is_close(trims.setting(at(x, 0.0)) + correction, output)
  (last.moved, correction)
}

test "every surrounding cell is taken back, and the correction makes up for it" {
  var trims = worn_table()
  (moved, correction) = confirm_at(edit trims, 2.5, 3.0)
  expect is_close(moved, -1.325) and is_close(correction, 4.325)
  expect trims.confirmed_faults() == [record(0, 2.5, 4.75)] and suspect_times(trims) == [3s, 0s]
  expect has_trims(trims, [0.5, 0.2]) and trims.cells[0].all(cell => cell.confidence == 0.3)
}

test "a cell that doesn't surround the point isn't taken back" {
  var trims = worn_table()
  _ = confirm_at(edit trims, 0.0, 3.0)
  expect has_trims(trims, [0.5, 1.0])
}

test "a cell whose fault was confirmed earlier isn't taken back with its neighbor" {
  evidence = Evidence { point: at(-1.0, 0.0), need: 5.0 }
  var cells = copy worn_table().snapshot().cells[0]
  cells[0].confirmed_fault = evidence
  var trims = table_of(two_cells(), wary_tuning, cells)

  (moved, correction) = confirm_at(edit trims, 7.5, 3.0)
  expect trims.confirmed_faults() == [record(0, -1.0, 5.0), record(1, 7.5, 4.25)]
  expect has_trims(trims, [2.0, 0.2]) and is_close(moved, -0.6) and is_close(correction, 3.6)
}

const drifted = saved_cell(3.0, vouched: 1.0)
const unvouched = saved_cell(2.0, vouched: 0.0)

test "a fault that's confirmed just off the grid is taken back, once" {
  var trims = table_of(two_cells(), wary_tuning, [drifted, unvouched]), correction = 1.5
  for _ in 0..3 { _ = report(edit trims, at(0.0, 0.0), 1.5) }

  suspected = Outcome { activity: :off_grid, suggests_fault: true }
  expect trims.learn(at(-0.01, 0.0), edit correction, 1s)
    == Outcome { ..suspected, moved: -2.0, confirms_fault: true }
  expect correction == 3.5 and has_trims(trims, [1.0, 2.0])
  expect trims.confirmed_faults() == [record(0, -0.01, 4.5)]

  expect trims.learn(at(-0.01, 0.0), edit correction, 1s) == suspected
  expect correction == 3.5 and has_trims(trims, [1.0, 2.0])
}

test "beside an edge, the cells on that edge are taken back, and no others" {
  var trims = table_of(four_cells(), wary_tuning, [drifted, unvouched, unvouched])
  point = at(-0.5, 2.5)
  for _ in 0..3 { _ = report(edit trims, point, 1.5) }

  expect report(edit trims, point, 1.5).moved == -2.0 and has_trims(trims, [1.0, 2.0, 0.0, 0.0])
  expect trims.confirmed_faults() == [ConfirmedFault { row: 0, column: 0, point, need: 4.25 }]
}

test "a point that's farther off the grid confirms nothing" {
  var trims = worn_table()
  _ = stay_at(edit trims, -1.5, [3.0; 3])
  expect trims.cells == worn_table().cells
}

test "a cell that its limit keeps from its vouched trim is no longer well learned" {
  sign = each(1.0, -1.0)
  (vouched, confidence, kept) = each((6.0, 0.9, 0.0), (6.0, 0.5, 0.5), (5.05, 0.9, 0.9))
  var trims =
    table_of(two_cells(), wary_tuning, [saved_cell(3.0 * sign, confidence, vouched * sign)])
  expect confirm_at(edit trims, 0.0, 1.5 * sign) == (2.0 * sign, -0.5 * sign)
  expect trims.confirmed_faults() == [record(0, 0.0, 4.5 * sign)]
  expect has_trims(trims, [5.0 * sign, 0.0]) and trims.cells[0][0].confidence == kept
}

test "a nearer cell at its limit doesn't keep a farther one from being taken back" {
  var trims = table_of(two_cells(), wary_tuning, [saved_cell(5.0), saved_cell(0.0, vouched: 1.0)])
  expect confirm_at(edit trims, 2.5, 1.0) == (0.25, 0.75)
  expect has_trims(trims, [5.0, 1.0])
}

test "a trim is only vouched for once its cell is well learned" {
  (reports, confidence, vouched, moved) = each((2, 0.5, 0.5, -1.5), (3, 0.75, 2.0, 0.0))
  var trims = table_of(two_cells(), wary_tuning, [saved_cell(2.0, vouched: 0.5)])
  for _ in 0..reports { _ = report(edit trims, at(0.0, 0.0), 0.0) }
  expect trims.cells[0][0].confidence == confidence and trims.cells[0][0].vouched_trim == vouched
  expect confirm_at(edit trims, 0.0, 2.5) == (moved, 2.5 - moved)
}

test "a fault midway between four cells takes them all back, and each has to be cleared" {
  blank = saved_cell(0.0)
  cells = [saved_cell(2.0, vouched: 1.0), blank, blank, saved_cell(3.0, vouched: 0.0)]
  var trims = table_of(four_cells(), wary_tuning, cells), correction = 3.0
  point = at(5.0, 5.0)
  for _ in 0..3 { expect not report(edit trims, point, 3.0).confirms_fault }

  last = trims.learn(point, edit correction, 1s)
  expect last.confirms_fault and last.moved == -1.0 and correction == 4.0
  expect has_trims(trims, [1.0, 0.0, 0.0, 0.0])
  expect trims.confirmed_faults()
    == List.filled_by(4, i => ConfirmedFault { row: i / 2, column: i % 2, point, need: 4.25 })

  expect trims.clear_fault(0, 0)
  first_column = Block { first_row: 0, last_row: 1, first_column: 0, last_column: 0 }
  expect trims.forget(first_column) fails :confirmed_fault(1, 0)
}

// Clearing a confirmed fault lets its cell learn again.
import selftrim { Outcome, TrimTable }
import ./helpers {
  at, four_cells, has_trims, quick_tuning, record, reloaded, report, stay_at, suspect_times,
  two_cells, wary_tuning, worn_table,
}

// The first cell has a confirmed fault, and the second has since learned.
fn faulty_table() -> TrimTable {
  var trims = worn_table()
  _ = stay_at(edit trims, 2.5, [3.0; 3])
  expect stay_at(edit trims, 7.5, [0.5]) == [Outcome { activity: :paused }]
  expect stay_at(edit trims, 10.0, [0.5])[0].activity == :learning
  expect has_trims(trims, [0.5, 0.45]) and trims.cells[0][1].confidence == 0.15
  trims
}

test "clearing a cell that has no fault, or isn't in the grid, changes nothing and says so" {
  var trims = faulty_table()
  (row, column) = each((0, 1), (0, 2), (0, 7), (1, 0), (-1, 0), (0, -1))
  expect not trims.clear_fault(row, column) and trims.cells == faulty_table().cells
}

test "a cleared cell keeps its trim, loses its confidence and suspect time, and learns again" {
  var trims = reloaded(faulty_table(), each(wary_tuning, quick_tuning))
  expect if each(true, false) { trims.clear_fault(0, 0) } else { trims.clear_all_faults() }
  expect trims.confirmed_faults().is_empty() and suspect_times(trims) == [0s, 0s]
  expect has_trims(trims, [0.5, 0.45])
    and trims.cells[0].map(cell => cell.confidence) == [0.0, 0.15]

  expect stay_at(edit trims, 0.0, [0.5])[0].activity == :learning
  expect has_trims(trims, [0.75, 0.45])
}

test "faults are cleared one at a time, and the point doesn't have to settle again" {
  var trims = TrimTable(two_cells(), wary_tuning)
  _ = stay_at(edit trims, 5.0, [4.5; 3])
  expect trims.clear_fault(0, 1) and trims.confirmed_faults() == [record(0, 5.0, 4.5)]
  expect report(edit trims, at(5.0, 0.0), 0.5).activity == :paused
  expect trims.clear_fault(0, 0)
  expect report(edit trims, at(5.0, 0.0), 0.5).activity == :learning
}

test "clearing all faults leaves a cell that's only suspected as it is" {
  var trims = TrimTable(four_cells(), wary_tuning)
  for _ in 0..=3 { _ = report(edit trims, at(10.0, 5.0), 4.5) }
  for _ in 0..=2 { _ = report(edit trims, at(0.0, 0.0), 4.5) }
  expect suspect_times(trims) == [2s, 3s, 0s, 3s]
  expect trims.clear_all_faults() and not trims.clear_all_faults()
  expect trims.confirmed_faults().is_empty() and suspect_times(trims) == [2s, 0s, 0s, 0s]
}

test "a fault that comes back has to last as long again, and gets a new record" {
  var trims = TrimTable(two_cells(), wary_tuning)
  for _ in 0..4 { _ = report(edit trims, at(0.0, 0.0), 4.5) }
  expect trims.clear_fault(0, 0)

  for confirms_fault in [false, false, true] {
    expect report(edit trims, at(0.0, 0.0), -4.2)
      == Outcome { activity: :paused, suggests_fault: true, confirms_fault }
  }

  expect trims.confirmed_faults() == [record(0, 0.0, -4.2)]
}

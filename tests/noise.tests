// Where the limit is zero or tiny, noise within the accuracy is no fault, and winds up no cell.
import selftrim { Grid, Outcome, TrimTable, Tuning }
import ./helpers {
  at, has_trims, is_close, quick_tuning, record, report, rounded_trims, stay_at, suspect_times,
  two_cells, wary_tuning,
}

// The first cell's limit is zero, and the second's is 2.
fn table_from_zero() -> TrimTable {
  tuning = Tuning { ..wary_tuning, limit: :share_of_base(0.2) }
  TrimTable(Grid([0.0, 10.0], [0.0], [[0.0, 10.0]]), tuning)
}

test "a need within the accuracy suggests no fault, even where the limit is zero" {
  needed = each(0.1, -0.1, 0.001)
  var trims = table_from_zero()
  expect stay_at(edit trims, 0.0, [needed; 3])
    .all(outcome => outcome == Outcome { activity: :learning })
  expect suspect_times(trims) == [0s, 0s] and trims.cells[0][0].confidence == 0.875
}

test "a larger one there is confirmed" {
  needed = each(0.11, -0.11)
  var trims = table_from_zero()
  expect stay_at(edit trims, 0.0, [needed; 3])[2].confirms_fault
  expect trims.confirmed_faults() == [record(0, 0.0, needed)]
}

test "noise beside a cell whose limit is zero doesn't wind up its neighbor" {
  (point, needed) = (at(each(0.3, 3.0), 0.0), each(0.09, 0.1, -0.1))
  var trims = table_from_zero()
  for _ in 0..1000 { expect not report(edit trims, point, needed).suggests_fault }
  expect has_trims(trims, [0.0, 0.0])
}

test "the neighbor does learn a larger correction, and a small one if it's at least as near" {
  (x, needed, expected) =
    each((3.0, 0.2, "0.0000 0.0517"), (5.0, 0.1, "0.0000 0.0500"), (8.0, 0.1, "0.0000 0.0588"))
  var trims = table_from_zero()
  _ = stay_at(edit trims, x, [needed])
  expect rounded_trims(trims) == expected
}

test "a cell at its fault level is listed, even if its trim is within the accuracy" {
  tuning = Tuning { ..quick_tuning, limit: :fixed(0.05) }
  var trims = TrimTable(two_cells(), tuning)
  expect stay_at(edit trims, 0.0, [0.2, 0.0]).map(outcome => outcome.suggests_fault)
    == [true, false]
  expect trims.faults().map(fault => fault.trim) == [0.05]
}

test "with a fault share of zero, the accuracy alone decides what suggests a fault" {
  var trims = TrimTable(two_cells(), Tuning { ..quick_tuning, fault_share: 0.0 })
  point = at(0.0, 0.0)
  _ = report(edit trims, point, 0.1)
  expect report(edit trims, point, 0.1) == Outcome { activity: :learning }

  outcome = report(edit trims, point, 0.2)
  expect outcome.suggests_fault and is_close(outcome.moved, 0.1)
  expect trims.faults().map(fault => fault.column) == [0] and trims.cells[0][0].confidence == 0.25
}

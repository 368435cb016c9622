import selftrim { Fault, TrimTable, Tuning }
import ./helpers { arrive, at, run_at, sample_grid, sample_table, sample_tuning }

test "a trim is flagged from the fault level on, in either direction" {
  sign = each(1.0, -1.0)
  (trim, is_flagged) = each((3.99, false), (4.0, true))
  var trims = sample_table(), correction = 4.0 * trim * sign
  arrive(edit trims, at(30.0, 4.0))
  _ = trims.learn(at(30.0, 4.0), edit correction, 1s)
  expect trims.faults().is_empty() != is_flagged
}

test "a trim at its limit is flagged, and the flag clears after a repair" {
  var trims = TrimTable(sample_grid(), Tuning { ..sample_tuning, fault_share: each(0.5, 1.0) })
  point = at(30.0, 4.0)
  run_at(edit trims, point, -9.0)
  expect trims.faults() == [Fault { row: 1, column: 2, point, trim: -5.0 }]
  run_at(edit trims, point, 0.0)
  expect trims.faults().is_empty()
}

test "a sudden fault is flagged as soon as the point is steady, and not before" {
  var trims = sample_table(), correction = 4.5
  for _ in 0..2 {
    expect not trims.learn(at(5.0, 1.0), edit correction, 1s).suggests_fault
  }

  expect trims.learn(at(5.0, 1.0), edit correction, 1s).suggests_fault
  expect trims.faults().is_empty()
}

test "a report is judged by the trim and the correction together" {
  var trims = sample_table()
  run_at(edit trims, at(5.0, 1.0), 3.0)
  (needed, is_flagged) = each((0.9, false), (1.1, true), (-6.9, false), (-7.1, true))
  var correction = needed
  expect trims.learn(at(5.0, 1.0), edit correction, 1s).suggests_fault == is_flagged
}

test "a cell that may not be trimmed isn't a fault" {
  expect TrimTable(sample_grid(), Tuning { ..sample_tuning, limit: :fixed(0.0) })
    .faults()
    .is_empty()
}

// A steady point that's just off the grid is judged at the edge, and teaches nothing.
import selftrim { Outcome, TrimTable }
import ./helpers { at, quick_tuning, report, table_with_trim, two_cells }

test "a large correction just off the grid suggests a fault once it's steady, and is left alone" {
  (x, needed) = each((-1.0, 4.0), (11.0, -4.0))
  var trims = TrimTable(two_cells(), quick_tuning), correction = needed
  blank = trims.cells
  for suggests_fault in [false, true] {
    expect trims.learn(at(x, 0.0), edit correction, 1s)
      == Outcome { activity: :off_grid, suggests_fault }
    expect correction == needed and trims.cells == blank
  }
}

test "a smaller correction there doesn't, and nor does a point that's farther off" {
  (x, needed) = each((-1.0, 3.9), (-1.5, 4.0))
  var trims = TrimTable(two_cells(), quick_tuning)
  for _ in 0..5 {
    expect not report(edit trims, at(x, 0.0), needed).suggests_fault
  }
}

test "the trim at the edge counts toward the fault level" {
  var trims = table_with_trim(3.0)
  _ = report(edit trims, at(-1.0, 0.0), 1.0)
  expect report(edit trims, at(-1.0, 0.0), 1.0).suggests_fault
}

// In a report that doesn't suggest a fault, a cell declines a share that would take it to its fault
// level.
import selftrim { TrimTable, Tuning }
import ./helpers {
  at, four_cells, has_trims, is_close, quick_tuning, report, rounded_trims, table_with_trim,
  wary_tuning,
}

const point = at(2.5, 0.0)

fn steady_from(trim: F64, tuning: Tuning = quick_tuning) -> TrimTable {
  var trims = table_with_trim(trim, tuning)
  _ = report(edit trims, point, 0.0)
  trims
}

fn listed(trims: TrimTable) -> List<Int> { trims.faults().map(fault => Int(fault.column)) }

test "an even error below the fault level is learned at a lone point, and lists no fault" {
  var trims = TrimTable(four_cells(), quick_tuning), correction = 2.8
  for _ in 0..=200 {
    expect not trims.learn(at(2.9, 2.9), edit correction, 1s).suggests_fault
    expect trims.faults().is_empty()
  }

  expect correction.abs() < 0.001
}

test "a share that would reach the fault level stays in the correction" {
  sign = each(1.0, -1.0)
  var trims = steady_from(3.9 * sign), correction = 0.5 * sign
  outcome = trims.learn(point, edit correction, 1s)
  expect not outcome.suggests_fault and listed(trims).is_empty()
  expect has_trims(trims, [3.9 * sign, 0.1 * sign])
  expect is_close(outcome.moved, 0.025 * sign) and is_close(correction, 0.475 * sign)
}

test "a report that suggests a fault still takes a cell past the fault level" {
  var trims = steady_from(3.9)
  expect report(edit trims, point, 1.25).suggests_fault
  expect has_trims(trims, [4.65, 0.25]) and listed(trims) == [0]
}

test "outside a fault, a listed cell only moves back toward zero" {
  (needed, expected) = each((0.5, [4.5, 0.1]), (-0.5, [4.2, -0.1]))
  var trims = steady_from(4.5)
  expect not report(edit trims, point, needed).suggests_fault
  expect has_trims(trims, expected) and listed(trims) == [0]
}

test "a share that lands exactly on the fault level is declined, even where that's the limit" {
  (sign, fault_share) = (each(1.0, -1.0), each(0.8, 1.0))
  start = (5.0 * fault_share - 0.375) * sign
  var trims = steady_from(start, Tuning { ..quick_tuning, fault_share })
  expect not report(edit trims, point, 0.625 * sign).suggests_fault
  expect has_trims(trims, [start, 0.125 * sign])
}

test "a listed cell declines a share that would list it on the other side" {
  var trims = steady_from(4.5, Tuning { ..quick_tuning, learning_time: 1us })
  expect not report(edit trims, point, -7.25).suggests_fault
  expect trims.cells[0][0].trim == 4.5 and trims.cells[0][1].trim < -2.8
}

test "a cell that declines its share gains confidence like any other" {
  var trims = steady_from(3.99)
  _ = report(edit trims, point, 0.1)
  expect has_trims(trims, [3.99, 0.02]) and trims.cells[0][0].confidence == 0.375
}

test "a cell that declines its share stops a farther cell, but not a nearer or equally near one" {
  (x, needed, expected, moved) = each(
    (2.0, 0.5, "3.9500 0.0000", "0.0000"),
    (2.0, -0.5, "3.6559 -0.0735", "-0.2500"),
    (5.0, 0.5, "3.9500 0.2500", "0.1250"),
    (8.0, 0.5, "3.9500 0.2941", "0.2353"),
  )

  var trims = table_with_trim(3.95, wary_tuning), correction = needed
  _ = report(edit trims, at(x, 0.0), needed)
  outcome = trims.learn(at(x, 0.0), edit correction, 1s)
  expect outcome.activity == :learning and not outcome.suggests_fault
  expect rounded_trims(trims) == expected
  expect outcome.moved.to_fixed(4) == moved and correction == needed - outcome.moved
}

test "a cell that isn't the nearest stops those beyond it when it declines" {
  var saved = TrimTable(four_cells(), wary_tuning).snapshot()
  saved.cells[1][0].trim = 3.95
  var trims = TrimTable.restore(four_cells(), wary_tuning, saved)
  _ = report(edit trims, at(2.0, 4.0), 1.0)
  expect report(edit trims, at(2.0, 4.0), 1.0).moved.to_fixed(4) == "0.3258"
  expect rounded_trims(trims) == "0.6787 0.0000 3.9500 0.0000"
}

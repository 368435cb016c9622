// In a report that doesn't suggest a fault, a cell declines a share that would take it to its fault
// level, and then no farther cell takes any.
import selftrim { Grid, TrimTable, Tuning }
import ./helpers {
  Ruler, all_cells, at, four_cells, has_trims, is_close, nearnesses, one_trim, quick_tuning, report,
  rounded_trims, saved_cell, table_of, two_cells, wary_tuning,
}

const point = at(2.5, 0.0)

fn steady_from(trim: F64, tuning: Tuning = quick_tuning) -> TrimTable {
  var trims = table_of(two_cells(), tuning, [saved_cell(trim)])
  _ = report(edit trims, point, 0.0)
  trims
}

fn listed(trims: TrimTable) -> List<Int> { trims.faults().map(fault => Int(fault.column)) }

test "an even error at a lone point lists no fault, and is learned until the nearest cell declines" {
  (error, left) = each((2.7, 0.0), (2.8, 2.8 / 32.0))
  var trims = TrimTable(four_cells(), quick_tuning), correction = error
  for _ in 0..=200 {
    expect not trims.learn(at(2.9, 2.9), edit correction, 1s).suggests_fault
    expect trims.faults().is_empty()
  }

  expect is_close(correction, left)
}

test "a share that would reach the fault level stays in the correction" {
  sign = each(1.0, -1.0)
  var trims = steady_from(3.9 * sign), correction = 0.5 * sign
  outcome = trims.learn(point, edit correction, 1s)
  expect not outcome.suggests_fault and listed(trims).is_empty()
  expect has_trims(trims, [3.9 * sign, 0.0])
  expect outcome.moved == 0.0 and correction == 0.5 * sign
}

test "a report that suggests a fault still takes a cell past the fault level" {
  var trims = steady_from(3.9)
  expect report(edit trims, point, 1.25).suggests_fault
  expect has_trims(trims, [4.65, 0.25]) and listed(trims) == [0]
}

test "outside a fault, a listed cell only moves back toward zero" {
  (needed, expected) = each((0.5, [4.5, 0.0]), (-0.5, [4.2, -0.1]))
  var trims = steady_from(4.5)
  expect not report(edit trims, point, needed).suggests_fault
  expect has_trims(trims, expected) and listed(trims) == [0]
}

test "a share that lands exactly on the fault level is declined, even where that's the limit" {
  (sign, fault_share) = (each(1.0, -1.0), each(0.8, 1.0))
  start = (5.0 * fault_share - 0.375) * sign
  var trims = steady_from(start, Tuning { ..quick_tuning, fault_share })
  expect not report(edit trims, point, 0.625 * sign).suggests_fault
  expect has_trims(trims, [start, 0.0])
}

test "a listed cell declines a share that would list it on the other side" {
  var trims = steady_from(4.5, Tuning { ..quick_tuning, learning_time: 1us })
  expect not report(edit trims, point, -7.25).suggests_fault
  expect has_trims(trims, [4.5, 0.0])
}

test "a cell that declines its share gains confidence like any other, and so does a farther one" {
  var trims = steady_from(3.99)
  _ = report(edit trims, point, 0.1)
  expect has_trims(trims, [3.99, 0.0])
  expect trims.cells[0].map(cell => cell.confidence) == [0.375, 0.125]
}

test "a cell that declines its share stops a farther cell, but not a nearer or equally near one" {
  (x, needed, expected, moved) = each(
    (2.0, 0.5, "3.9500 0.0000", "0.0000"),
    (2.0, -0.5, "3.6559 -0.0735", "-0.2500"),
    (5.0, 0.5, "3.9500 0.2500", "0.1250"),
    (8.0, 0.5, "3.9500 0.2941", "0.2353"),
  )

  var trims = table_of(two_cells(), wary_tuning, [saved_cell(3.95)]), correction = needed
  _ = report(edit trims, at(x, 0.0), needed)
  outcome = trims.learn(at(x, 0.0), edit correction, 1s)
  expect outcome.activity == :learning and not outcome.suggests_fault
  expect rounded_trims(trims) == expected
  expect outcome.moved.to_fixed(4) == moved and correction == needed - outcome.moved
}

test "a cell that isn't the nearest stops those beyond it when it declines" {
  var trims = table_of(four_cells(), wary_tuning, one_trim(2, 3.95))
  _ = report(edit trims, at(2.0, 4.0), 1.0)
  expect report(edit trims, at(2.0, 4.0), 1.0).moved.to_fixed(4) == "0.3258"
  expect rounded_trims(trims) == "0.6787 0.0000 3.9500 0.0000"
}

test "a cell that declines stops just those that are farther on paper, on any axes" (
  across: Ruler,
  down: Ruler,
) {
  base =
    Grid([across.mark(0), across.mark(6)], [down.mark(0), down.mark(6)], [[1.0, 1.0], [1.0, 1.0]])
  for x in 1..6 {
    for y in 1..6 {
      nearness = nearnesses((x, y), (6, 6))
      for full in 0..4 {
        start = one_trim(full, 3.999)
        var trims = table_of(base, quick_tuning, start)
        for _ in 0..2 {
          expect not report(edit trims, at(across.mark(x), down.mark(y)), 0.5).suggests_fault
        }

        for i, cell in all_cells(trims) {
          has_kept_trim = cell.trim == start[i].trim
          expect has_kept_trim == (i == full or nearness[i] < nearness[full])
        }
      }
    }
  }
}

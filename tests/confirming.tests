// A fault that lasts is confirmed and remembered, and pauses learning around its cell.
import selftrim { ConfirmedFault, Outcome, TrimTable, Tuning }
import ./helpers {
  at, bad_numbers, four_cells, has_trims, quick_tuning, record, reloaded, report, saved_cell,
  stay_at, suspect_times, table_of, two_cells, wary_tuning,
}

const paused = Outcome { activity: :paused }
const suspected = Outcome { ..paused, suggests_fault: true }
const confirmed = Outcome { ..suspected, confirms_fault: true }

test "a fault is confirmed once, and then its cell stays as it is" {
  var trims = TrimTable(two_cells(), wary_tuning)
  expect stay_at(edit trims, 0.0, [4.5, 4.5, 4.5]) == [suspected, suspected, confirmed]
  expect trims.confirmed_faults() == [record(0, 0.0, 4.5)] and trims.faults().is_empty()
  expect suspect_times(trims) == [3s, 0s] and has_trims(trims, [0.0, 0.0])

  when_confirmed = trims.cells
  expect report(edit trims, at(0.0, 0.0), 4.8) == suspected
  for _ in 0..4 { expect report(edit trims, at(0.0, 0.0), 0.0) == paused }
  expect trims.cells == when_confirmed and trims.cells[0][0].confidence == 0.0
}

test "short idles add up, also across saving and restoring" {
  var trims = TrimTable(two_cells(), wary_tuning)
  _ = report(edit trims, at(0.0, 0.0), 4.5)
  for (needed, time) in [(4.5, 1s), (4.5, 2s), (0.0, 1s), (4.5, 2s)] {
    expect report(edit trims, at(0.0, 0.0), needed)
      == if needed == 0.0 { Outcome { activity: :learning } } else { suspected }
    expect suspect_times(trims) == [time, 0s]
  }

  trims.interrupt()
  expect report(edit trims, at(0.0, 0.0), bad_numbers[0]) fails :bad_correction
  _ = stay_at(edit trims, 10.0, [0.0; 5])
  expect suspect_times(trims) == [2s, 0s]

  if each(false, true) { trims = reloaded(trims, wary_tuning) }
  expect stay_at(edit trims, 0.0, [-4.5]) == [confirmed]
  expect trims.confirmed_faults() == [record(0, 0.0, -4.5)]
}

test "a point midway between two cells confirms both" {
  var trims = TrimTable(two_cells(), wary_tuning)
  expect stay_at(edit trims, 5.0, [4.5, 4.5, 4.5]) == [suspected, suspected, confirmed]
  expect trims.confirmed_faults() == [record(0, 5.0, 4.5), record(1, 5.0, 4.5)]
}

test "beside a confirmed fault, a report only counts for a cell that's at least as near" {
  var trims = TrimTable(two_cells(), wary_tuning)
  _ = stay_at(edit trims, 4.0, [4.5; 9])
  expect suspect_times(trims) == [3s, 0s]
  expect stay_at(edit trims, 5.0, [4.8; 3]) == [suspected, suspected, confirmed]
  expect trims.confirmed_faults() == [record(0, 4.0, 4.5), record(1, 5.0, 4.8)]
}

test "confirmed faults are listed row by row, whichever came first" {
  var trims = TrimTable(four_cells(), wary_tuning)
  for point in [at(1.0, 9.0), at(8.0, 2.0)] {
    for _ in 0..=3 { _ = report(edit trims, point, 4.5) }
  }

  expect trims.confirmed_faults() == [
    ConfirmedFault { row: 0, column: 1, point: at(8.0, 2.0), need: 4.5 },
    ConfirmedFault { row: 1, column: 0, point: at(1.0, 9.0), need: 4.5 },
  ]
}

test "restoring with no confirmation time doesn't clear a fault" {
  var trims = TrimTable(two_cells(), wary_tuning)
  _ = stay_at(edit trims, 0.0, [4.5, 4.5, 4.5, 4.8, 0.0, 0.0, 0.0, 0.0])
  trims = reloaded(trims, quick_tuning)
  expect stay_at(edit trims, 0.0, [0.5]) == [paused]
  expect stay_at(edit trims, 10.0, [4.5])
    == [Outcome { activity: :learning, moved: 2.25, suggests_fault: true }]
  expect trims.confirmed_faults() == [record(0, 0.0, 4.5)] and suspect_times(trims) == [3s, 0s]
}

test "restoring with a shorter one doesn't confirm a fault, and nor does a healthy report" {
  var trims = TrimTable(two_cells(), wary_tuning)
  _ = stay_at(edit trims, 0.0, [4.5, 4.5])
  trims = reloaded(trims, Tuning { ..wary_tuning, confirmation_time: 1s })
  if each(false, true) { _ = stay_at(edit trims, 0.0, [0.0]) }
  expect trims.confirmed_faults().is_empty()
  expect stay_at(edit trims, 0.0, [4.5]) == [confirmed]
}

test "the largest need can be saved and restored" {
  tuning = Tuning { ..wary_tuning, limit: :fixed(1e40) }
  largest = each(1e40, -1e40)
  var trims = table_of(two_cells(), tuning, [saved_cell(largest)])
  _ = stay_at(edit trims, 0.0, [largest; 3])
  expect reloaded(trims, tuning).confirmed_faults() == [record(0, 0.0, 2.0 * largest)]
}

test "confirming goes by time, and not by the number of reports" {
  var trims = TrimTable(two_cells(), wary_tuning)
  for _ in 0..3 { _ = report(edit trims, at(0.0, 0.0), 4.5) }
  expect suspect_times(trims) == [2s, 0s]

  for (elapsed, expected) in [(0s, suspected), (600ms, suspected), (600ms, confirmed)] {
    var correction = 4.5
    expect trims.learn(at(0.0, 0.0), edit correction, elapsed) == expected
  }

  expect suspect_times(trims) == [3.2s, 0s]
}

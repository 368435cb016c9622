// With a confirmation time, a report that suggests a fault is counted, and isn't learned from.
import selftrim { Grid, Outcome, TrimTable, Tuning }
import ./helpers {
  Ruler, at, four_cells, has_trims, quick_tuning, reloaded, report, stay_at, suspect_times,
  two_cells, wary_tuning,
}

test "a report that suggests a fault is paused, and adds to the suspect time" {
  var trims = TrimTable(two_cells(), wary_tuning), correction = 4.5
  _ = report(edit trims, at(0.0, 0.0), 4.5)
  for time in [1s, 2s] {
    expect trims.learn(at(0.0, 0.0), edit correction, 1s)
      == Outcome { activity: :paused, suggests_fault: true }
    expect suspect_times(trims) == [time, 0s]
  }

  expect correction == 4.5 and has_trims(trims, [0.0, 0.0])
}

test "with no confirmation time, it's learned from, and no suspect time changes" {
  var trims = TrimTable(two_cells(), wary_tuning)
  _ = stay_at(edit trims, 0.0, [4.5])
  trims = reloaded(trims, quick_tuning)
  expect stay_at(edit trims, 0.0, [4.5])
    == [Outcome { activity: :learning, moved: 2.25, suggests_fault: true }]
  expect suspect_times(trims) == [1s, 0s]
  _ = stay_at(edit trims, 0.0, [0.0])
  expect suspect_times(trims) == [1s, 0s]
}

test "a healthy report takes its time off, down to zero, on the grid or just off it" {
  x = each(0.0, -1.0)
  var trims = TrimTable(two_cells(), wary_tuning)
  _ = stay_at(edit trims, x, [4.5, -4.5])
  for time in [1s, 0s, 0s] {
    _ = report(edit trims, at(x, 0.0), 0.0)
    expect suspect_times(trims) == [time, 0s]
  }
}

test "a report that's late, unsteady or far off the grid isn't counted" {
  var trims = TrimTable(two_cells(), wary_tuning), correction = each(0.0, 4.5)
  _ = stay_at(edit trims, 0.0, [4.5])
  expect trims.learn(at(0.0, 0.0), edit correction, 2s).activity == :late
  expect trims.learn(at(0.0, 0.0), edit correction, 500ms).activity == :settling
  _ = stay_at(edit trims, -1.5, [correction])
  expect suspect_times(trims) == [1s, 0s]
}

test "a report counts for its nearest cell, even if that has under half of the weight" {
  var trims = TrimTable(four_cells(), wary_tuning)
  for _ in 0..2 { _ = report(edit trims, at(4.0, 6.0), 4.5) }
  expect suspect_times(trims) == [0s, 0s, 1s, 0s]
}

test "a report counts for all the cells that are equally near on paper" (
  across: Ruler,
  down: Ruler,
) {
  base =
    Grid([across.mark(-2), across.mark(2)], [down.mark(-2), down.mark(2)], [[1.0, 1.0], [1.0, 1.0]])
  for x in -2..=2 {
    for y in -2..=2 {
      var trims = TrimTable(base, wary_tuning)
      for _ in 0..2 {
        _ = report(edit trims, at(across.mark(x), down.mark(y)), 4.5)
      }

      nearest = [x <= 0 and y <= 0, x >= 0 and y <= 0, x <= 0 and y >= 0, x >= 0 and y >= 0]
      expect suspect_times(trims) == nearest.map(is_nearest => if is_nearest { 1s } else { 0s })
    }
  }
}

test "between negative base settings, the fault level goes by the interpolated limit" {
  base = Grid([0.0, 10.0], [0.0], [[-10.0, -30.0]])
  var trims = TrimTable(base, Tuning { ..wary_tuning, limit: :share_of_base(0.2) })
  point = at(5.0, 0.0)
  for _ in 0..2 { expect not report(edit trims, point, -3.1).suggests_fault }
  expect has_trims(trims, [-1.55, -1.55])

  expect report(edit trims, point, -1.7) == Outcome { activity: :paused, suggests_fault: true }
  expect suspect_times(trims) == [1s, 1s]
}

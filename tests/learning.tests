import selftrim { BadReading, Grid, Outcome, Steadiness, TrimTable, Tuning }
import ./helpers {
  Ruler, arrive, at, bad_numbers, is_close, run_at, sample_grid, sample_table, sample_tuning,
  trimmed_cells,
}

test "a new table gives the base settings" {
  expect sample_table().trimmed_rows() == sample_grid().rows
  expect sample_table().setting(at(15.0, 5.5)) == 56.25
}

test "nothing moves until the point has settled" {
  var trims = sample_table(), correction = 4.0
  point = at(10.0, 4.0)
  for _ in 0..2 {
    expect trims.learn(point, edit correction, 1s) == Outcome { activity: :settling }
    expect correction == 4.0 and trimmed_cells(trims).is_empty()
  }

  outcome = trims.learn(point, edit correction, 1s)
  expect outcome.activity == :learning and outcome.moved == 1.0
  expect correction == 3.0 and trims.setting(point) == 41.0
}

test "a reading that flickers by exactly the tolerance is steady" {
  steadiness = Steadiness { ..sample_tuning.steadiness, x_tolerance: 0.1 }
  var trims = TrimTable(sample_grid(), Tuning { ..sample_tuning, steadiness }), correction = 1.0
  for x in [1.0, 1.1] { _ = trims.learn(at(x, 4.0), edit correction, 1s) }
  expect trims.learn(at(1.0, 4.0), edit correction, 1s).activity == :learning
}

type Counts = Int where 0 <= it <= 9

test "a point may stray by each tolerance and not a digit more, wherever it is" (
  across: Ruler,
  down: Ruler,
  x_counts: Counts,
  y_counts: Counts,
) {
  base = Grid(
    [across.mark(-10), across.mark(10)],
    [down.mark(-10), down.mark(10)],
    [[1.0, 1.0], [1.0, 1.0]],
  )
  steadiness = Steadiness {
    x_tolerance: across.length(x_counts),
    y_tolerance: down.length(y_counts),
    settle_time: 1s,
  }

  for x in -10..=10 {
    for y in -10..=10 {
      var trims = TrimTable(base, Tuning { ..sample_tuning, steadiness }), correction = 1.0
      _ = trims.learn(at(across.mark(0), down.mark(0)), edit correction, 1s)
      activity = trims.learn(at(across.mark(x), down.mark(y)), edit correction, 1s).activity
      expect activity
        == if x.abs() <= x_counts and y.abs() <= y_counts { :learning } else { :settling }
    }
  }
}

test "the surrounding cells share a correction by nearness" {
  var trims = sample_table(), correction = 6.25
  point = at(15.0, 5.0)
  arrive(edit trims, point)
  expect trims.learn(point, edit correction, 1s).moved == 6.25 / 4.0
  expect trims.cells.map(row => row.map(cell => F64(cell.trim)))
    == [[0.0, 0.0, 0.0, 0.0], [0.0, 1.875, 0.625, 0.0], [0.0, 1.875, 0.625, 0.0]]
}

test "a point on a grid line teaches only the cells on that line" {
  var trims = sample_table()
  run_at(edit trims, at(40.0, 6.0), 1.0)
  expect trimmed_cells(trims) == [(2, 3)]
  run_at(edit trims, at(10.0, 1.0), 1.0)
  expect trimmed_cells(trims) == [(0, 1), (1, 1), (2, 3)]
}

test "the next visit starts right, and the base table is as it was" {
  var trims = sample_table()
  run_at(edit trims, at(5.0, 1.0), 2.0)
  run_at(edit trims, at(35.0, 5.0), -3.0)
  expect is_close(trims.setting(at(5.0, 1.0)), 11.25 + 2.0)
  expect is_close(trims.setting(at(35.0, 5.0)), 82.5 - 3.0)
  expect trims.base.rows == sample_grid().rows
}

test "what a limit keeps out of the table stays in the correction" {
  sign = each(1.0, -1.0)
  var trims = sample_table(), correction = 100.0 * sign
  for _ in 0..20 { _ = trims.learn(at(10.0, 4.0), edit correction, 1s) }
  expect trims.cells[1][1].trim == 5.0 * sign and correction == 95.0 * sign
}

test "a limit can be a share of each cell's base setting, even a negative one or zero" {
  var trims = TrimTable(sample_grid(), Tuning { ..sample_tuning, limit: :share_of_base(0.25) })
  for y in [0.0, 4.0, 6.0] { run_at(edit trims, at(0.0, y), 99.0) }
  expect trims.trimmed_rows().map(row => row[0]) == [0.0, 25.0, -30.0]
}

test "a point beyond any edge teaches nothing" {
  var trims = sample_table(), correction = 1.0
  point = each(at(-0.1, 1.0), at(40.1, 1.0), at(5.0, -0.1), at(5.0, 6.1))
  for _ in 0..9 {
    expect trims.learn(point, edit correction, 1s).activity == :off_grid
  }

  expect trimmed_cells(trims).is_empty()
}

test "an interruption or a late report starts the wait again" {
  var trims = sample_table(), correction = 1.0
  point = at(5.0, 1.0)
  arrive(edit trims, point)
  if each(true, false) {
    trims.interrupt()
  } else {
    expect trims.learn(point, edit correction, 1h).activity == :late
  }

  expect trims.learn(point, edit correction, 1s).activity == :settling
}

test "learning goes by time, and not by the number of reports" {
  var trims = TrimTable(Grid([0.0], [0.0], [[7.0]]), sample_tuning), correction = 1.0
  run_at(edit trims, at(0.0, 0.0), 0.0)
  period = each(1ms, 100ms)
  for _ in 0..3s / period { _ = trims.learn(at(0.0, 0.0), edit correction, period) }
  expect (correction - (-1.0).exp()).abs() < 0.01
  expect trims.learn(at(0.0, 0.0), edit correction, 0s).moved == 0.0
}

test "a bad reading is refused, and teaches nothing" {
  var trims = sample_table(), correction = 1.0, bad = each(bad_numbers)
  point = at(5.0, 1.0)
  arrive(edit trims, point)
  expect trims.learn(at(bad, 1.0), edit correction, 1s) fails :bad_point
  expect trims.learn(point, edit bad, 1s) fails :bad_correction
  expect trims.learn(point, edit correction, -1us) fails :negative_time
  expect correction == 1.0 and trimmed_cells(trims).is_empty()
}

test "a refused reading says which number is wrong" {
  expect "{BadReading.bad_point}".starts_with("the operating point isn't")
  expect "{BadReading.bad_correction}".starts_with("the correction isn't")
  expect "{BadReading.negative_time}" == "the time since the last report is negative"
}

test "the point has to settle again after a bad reading" {
  var trims = sample_table(), correction = 1.0
  arrive(edit trims, at(5.0, 1.0))
  expect trims.learn(at(0.0 / 0.0, 1.0), edit correction, 1s) fails :bad_point
  expect trims.learn(at(5.0, 1.0), edit correction, 1s).activity == :settling
}

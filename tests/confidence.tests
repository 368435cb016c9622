import selftrim { Grid, TrimTable, Tuning }
import ./helpers {
  Ruler, all_cells, at, cells_where, is_close, nearnesses, run_at, sample_table, sample_tuning,
}

fn well_learned(trims: TrimTable) -> List<(Int, Int)> {
  cells_where(trims, cell => cell.is_well_learned())
}

test "a cell is well learned once feedback has little left to do near it" {
  var trims = sample_table()
  run_at(edit trims, at(12.0, 4.2), 2.0, seconds: 10)
  expect well_learned(trims).is_empty()
  run_at(edit trims, at(12.0, 4.2), 2.0, seconds: 10)
  expect well_learned(trims) == [(1, 1)]
}

test "a cell that never needed a trim is well learned too, but not at once" {
  var trims = sample_table()
  run_at(edit trims, at(30.0, 0.0), 0.0, seconds: 4)
  expect trims.cells[0][2].confidence == 0.4375 and well_learned(trims).is_empty()
  run_at(edit trims, at(30.0, 0.0), 0.0, seconds: 1)
  expect well_learned(trims) == [(0, 2)]
}

test "a point midway between cells can't vouch for any of them" {
  var trims = sample_table()
  (point, nearness) = each((at(5.0, 2.0), 0.25), (at(5.0, 0.0), 0.5))
  run_at(edit trims, point, 2.0, seconds: 1000)
  expect well_learned(trims).is_empty() and is_close(trims.cells[0][0].confidence, nearness)
}

test "nor can one that's midway between decimals" {
  (low, middle, high) = each((1.1, 1.2, 1.3), (2.1, 2.2, 2.3), (293.14, 293.15, 293.16))
  var trims = TrimTable(Grid([low, high], [0.0], [[100.0, 100.0]]), sample_tuning)
  run_at(edit trims, at(middle, 0.0), 2.0, seconds: 1000)
  expect well_learned(trims).is_empty()
}

test "a point just past midway vouches for the nearer cell" {
  var trims = sample_table()
  run_at(edit trims, at(5.000001, 0.0), 2.0, seconds: 1000)
  expect well_learned(trims) == [(0, 1)]
}

// Eighths and fifths give nearnesses of a half both on the grid's lines and between them.
test "a point vouches for just the cells whose nearness is over a half, on any axes" (
  across: Ruler,
  down: Ruler,
) {
  (xs, ys) = ([across.mark(0), across.mark(8)], [down.mark(0), down.mark(5)])
  base = Grid(xs, ys, [[100.0, 100.0], [100.0, 100.0]])
  for x in 0..=8 {
    for y in 0..=5 {
      nearness = nearnesses((x, y), (8, 5))
      var trims = TrimTable(base, Tuning { ..sample_tuning, learning_time: 1ms })
      run_at(edit trims, at(across.mark(x), down.mark(y)), 1.0, seconds: 12)
      for i, cell in all_cells(trims) { expect cell.is_well_learned() == (2 * nearness[i] > 8 * 5) }
    }
  }
}

test "a cell that its limit holds back isn't well learned" {
  var trims = sample_table()
  run_at(edit trims, at(10.0, 4.0), each(6.0, -6.0))
  expect well_learned(trims).is_empty()
}

test "confidence is lost when the plant changes, and then earned again" {
  var trims = sample_table()
  run_at(edit trims, at(10.0, 4.0), 2.0)
  run_at(edit trims, at(10.0, 4.0), -2.0, seconds: 5)
  expect well_learned(trims).is_empty()
  run_at(edit trims, at(10.0, 4.0), -2.0)
  expect well_learned(trims) == [(1, 1)]
}

test "a cell stays well learned while a point near its neighbor learns, unless it's dragged off" {
  (error, is_kept) = each((1.0, true), (2.0, false))
  var trims = sample_table()
  run_at(edit trims, at(10.0, 4.0), 2.0)
  run_at(edit trims, at(28.0, 4.0), error)
  expect ((trims.cells[1][1].trim - 2.0).abs() <= 0.1) == is_kept
  expect well_learned(trims) == if is_kept { [(1, 1), (1, 2)] } else { [(1, 2)] }
}

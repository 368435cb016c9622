// In a report that suggests a fault, a cell's limit holds back the cells that are farther away.
import selftrim { Grid, Limit, Point, Steadiness, TrimTable, Tuning }
import ./helpers {
  Ruler, Tenths, all_cells, at, has_trims, is_close, nearnesses, one_trim, report, sample_tuning,
  saved_cell, table_of,
}

// Makes a table that has these trims, row by row, and is already steady at `point`.
fn steady_table(base: Grid, limit: Limit, start: [F64], point: Point) -> TrimTable {
  steadiness = Steadiness { ..sample_tuning.steadiness, settle_time: 1s }
  tuning = Tuning { ..sample_tuning, limit, steadiness }
  var trims = table_of(base, tuning, start.map(trim => saved_cell(trim)))
  _ = report(edit trims, point, 0.0)
  trims
}

fn steady_curve(start: [F64], point: Point) -> TrimTable {
  steady_table(Grid([0.0, 8.0], [0.0], [[100.0, 100.0]]), :fixed(5.0), start, point)
}

fn steady_square(x: [F64], y: [F64], start: [F64], point: Point) -> TrimTable {
  steady_table(Grid(x, y, [[100.0, 100.0], [100.0, 100.0]]), :fixed(5.0), start, point)
}

test "a farther cell takes the same part of its share as the nearer, and then no more" {
  sign = each(1.0, -1.0)
  point = at(2.0, 0.0)
  var trims = steady_curve([0.0, 0.0], point), correction = 10.0 * sign
  _ = trims.learn(point, edit correction, 1s)
  expect has_trims(trims, [3.0 * sign, sign]) and is_close(correction, 7.5 * sign)

  _ = trims.learn(point, edit correction, 1s)
  for _ in 0..100 {
    outcome = trims.learn(point, edit correction, 1s)
    expect outcome.activity == :learning and outcome.suggests_fault and outcome.moved == 0.0
  }

  expect has_trims(trims, [5.0 * sign, 5.0 / 3.0 * sign])
  expect is_close(correction, 35.0 / 6.0 * sign)
  expect trims.faults().map(fault => fault.column) == [0]
}

test "a farther cell doesn't hold back a nearer one" {
  point = at(2.0, 0.0)
  var trims = steady_curve([0.0, 5.0], point), correction = 10.0
  _ = trims.learn(point, edit correction, 1s)
  expect has_trims(trims, [3.0, 5.0]) and is_close(correction, 7.75)
}

test "a cell doesn't hold back an equally near one" {
  point = at(4.0, 0.0)
  var trims = steady_curve([5.0, 0.0], point), correction = 10.0
  _ = trims.learn(point, edit correction, 1s)
  expect has_trims(trims, [5.0, 2.5]) and is_close(correction, 8.75)
}

test "nor does it where the breakpoints are large beside their spacing" {
  (low, middle, high) = each((293.14, 293.15, 293.16), (10000.1, 10000.2, 10000.3))
  (start, expected) = each(([5.0, 0.0], [5.0, 2.5]), ([0.0, 5.0], [2.5, 5.0]))
  point = at(middle, 0.0)
  var trims = steady_table(Grid([low, high], [0.0], [[100.0, 100.0]]), :fixed(5.0), start, point)
  var correction = 10.0
  _ = trims.learn(point, edit correction, 1s)
  expect has_trims(trims, expected) and is_close(correction, 8.75)
}

test "a cell that's moving away from its limit holds nothing back" {
  point = at(2.0, 0.0)
  var trims = steady_curve([5.0, 5.0], point), correction = -0.625
  expect trims.learn(point, edit correction, 1s).suggests_fault
  expect has_trims(trims, [4.8125, 4.9375]) and is_close(correction, -0.46875)
}

test "a limit of zero holds a farther cell back, in a fault or once the correction is accurate" {
  // Outside a fault, each report moves a fortieth, and the 37th leaves less than the accuracy.
  (needed, is_fault, left) = each((0.25, false, 0.25 * 0.975.powi(37)), (1.0, true, 1.0))
  point = at(2.0, 0.0)
  base = Grid([0.0, 8.0], [0.0], [[0.0, 10.0]])
  var trims = steady_table(base, :share_of_base(0.2), [0.0, 0.0], point), correction = needed
  for _ in 0..1000 {
    expect trims.learn(point, edit correction, 1s).suggests_fault == is_fault
  }

  expect has_trims(trims, [0.0, 4.0 * (needed - left)]) and is_close(correction, left)
}

test "a cell that isn't the nearest holds back those beyond it" {
  point = at(2.0, 1.0)
  var trims = steady_square([0.0, 8.0], [0.0, 8.0], [0.0, 4.5625, 0.0, 0.0], point)
  var correction = 7.8125
  _ = trims.learn(point, edit correction, 1s)
  expect has_trims(trims, [2.625, 5.0, 0.1875, 0.0625]) and is_close(correction, 5.974609375)
}

// Tenths are inexact, so rounding often tells apart two cells that are equally near.
test "anywhere between four cells, one at its limit stops just those that are farther" {
  (x, y, full) = (each(1..10), each(1..10), each(0..4))
  nearness = nearnesses((x, y), (10, 10))
  point = at(F64(11 + x) / 10.0, F64(y))
  start = one_trim(full, 5.0).map(cell => cell.trim)
  var trims = steady_square([1.1, 2.1], [0.0, 10.0], start, point), correction = 4.5
  expect trims.learn(point, edit correction, 1s).suggests_fault

  step = 4.5 / 4.0 * 100.0 / F64(nearness.sum(near => near * near))
  expect has_trims(trims, List.filled_by(4, i => {
    if i == full or nearness[i] < nearness[full] { start[i] } else { step * F64(nearness[i]) }
  }))
}

test "which cells are stopped doesn't depend on where the axes lie, or on their units" (
  across: Ruler,
  down: Ruler,
) {
  (xs, ys) = ([across.mark(0), across.mark(6)], [down.mark(0), down.mark(6)])
  for x in 1..6 {
    for y in 1..6 {
      nearness = nearnesses((x, y), (6, 6))
      point = at(across.mark(x), down.mark(y))
      for full in 0..4 {
        start = one_trim(full, 5.0).map(cell => cell.trim)
        var trims = steady_square(xs, ys, start, point), correction = 4.5
        expect trims.learn(point, edit correction, 1s).suggests_fault
        for i, cell in all_cells(trims) {
          expect (cell.trim == start[i]) == (i == full or nearness[i] < nearness[full])
        }
      }
    }
  }
}

test "a cell that's only just nearer holds the other back" {
  point = at(4.0 - 1e-10, 0.0)
  var trims = steady_curve([5.0, 0.0], point), correction = 10.0
  _ = trims.learn(point, edit correction, 1s)
  expect has_trims(trims, [5.0, 0.0]) and correction == 10.0
}

test "so does one that's plainly nearer, however large the breakpoints are" {
  (low, offset) = each((1e4, 3.999999999), (1e9, 3.9999), (1e15, 3.875), (1e16, 2.0))
  point = at(low + offset, 0.0)
  base = Grid([low, low + 8.0], [0.0], [[100.0, 100.0]])
  var trims = steady_table(base, :fixed(5.0), [5.0, 0.0], point), correction = 10.0
  _ = trims.learn(point, edit correction, 1s)
  expect has_trims(trims, [5.0, 0.0]) and correction == 10.0
}

test "however long a fault lasts, no cell learns more for its nearness than a nearer one" (
  x: Tenths,
  y: Tenths,
  settings: [i8; 4],
  excess: u8,
  is_negative: Bool,
) {
  nearness = nearnesses((x, y), (10, 10))
  point = at(F64(x), F64(y))
  base = Grid([0.0, 10.0], [0.0, 10.0], settings.chunks(2).map(row => row.map(n => F64(n))))
  var trims = steady_table(base, :share_of_base(0.2), [], point)

  // This is over the fault level of the largest limit that a cell can have.
  var correction = (21.0 + F64(excess)) * if is_negative { -1.0 } else { 1.0 }
  output = trims.setting(point) + correction
  for _ in 0..200 {
    expect trims.learn(point, edit correction, 1s).suggests_fault
  }

  expect is_close(trims.setting(point) + correction, output)
  learned = all_cells(trims).map(cell => cell.trim.abs())
  for near in 0..4 {
    for far in 0..4 {
      if nearness[far] < nearness[near] {
        expect learned[far] <= learned[near] * F64(nearness[far]) / F64(nearness[near]) + 1e-9
      }
    }
  }
}

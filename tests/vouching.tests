// A cell is only well learned while its trim is within the accuracy of where it was vouched for.
import json
import selftrim { Snapshot, TrimTable, Tuning }
import ./helpers {
  Tenths, all_cells, at, four_cells, nearnesses, quick_tuning, report, table_from_json, two_cells,
}

const near_second = at(9.0, 0.0)

// The first cell is well learned with no trim, and the point has just arrived near the second.
fn vouched_table() -> TrimTable {
  var trims = TrimTable(two_cells(), quick_tuning)
  for _ in 0..=10 { _ = report(edit trims, at(0.0, 0.0), 0.0) }
  expect trims.cells[0][0].is_well_learned()
  _ = report(edit trims, near_second, 0.0)
  trims
}

// The point has just arrived near the second cell here too.
fn restored(text: Str, tuning: Tuning = quick_tuning) -> TrimTable {
  var trims = table_from_json(two_cells(), tuning, text)
  _ = report(edit trims, near_second, 0.0)
  trims
}

// Each of these reports is within the accuracy, and moves the first cell by 0.0061.
fn creep(edit trims: TrimTable, reports: Int) {
  for _ in 0..reports { _ = report(edit trims, near_second, 0.1) }
}

test "a cell that's dragged off by its neighbor's learning loses its confidence" {
  var trims = vouched_table()
  _ = report(edit trims, near_second, 3.5)
  expect trims.cells[0][0].trim.to_fixed(4) == "0.2134" and trims.cells[0][0].confidence == 0.0
}

test "a cell that's dragged by less than the accuracy stays well learned" {
  var trims = vouched_table(), correction = 0.5
  for _ in 0..20 { _ = trims.learn(near_second, edit correction, 1s) }
  cell = trims.cells[0][0]
  expect cell.trim.to_fixed(4) == "0.0610"
  expect cell.is_well_learned() and cell.confidence.to_fixed(4) == "0.8565"
}

test "many small moves count as much as one large one, also across saving and restoring" {
  var trims = vouched_table()
  creep(edit trims, 10)
  if each(false, true) { trims = restored(json.encode(trims.snapshot())) }
  creep(edit trims, 6)
  expect trims.cells[0][0].trim.to_fixed(4) == "0.0976"
  expect trims.cells[0].all(cell => cell.is_well_learned())

  creep(edit trims, 1)
  expect trims.cells[0][0].trim.to_fixed(4) == "0.1037" and trims.cells[0][0].confidence == 0.0
  expect trims.cells[0][1].is_well_learned()
}

test "the trims in an earlier version's snapshot count as vouched" {
  var trims = restored(
    `{"x":[0,10],"y":[0],"base":[[10,10]],`
      + `"cells":[[{"trim":1,"confidence":0.9},{"trim":0,"confidence":0}]]}`
  )

  creep(edit trims, 16)
  expect trims.cells[0][0].is_well_learned()
  creep(edit trims, 1)
  expect not trims.cells[0][0].is_well_learned()
}

test "a cell that was dragged off earns its confidence again, at its new trim" {
  var trims = vouched_table()
  _ = report(edit trims, near_second, 3.5)
  for _ in 0..=2 { _ = report(edit trims, at(0.0, 0.0), 0.0) }
  expect trims.cells[0][0].confidence == 0.75

  for _ in 0..=16 { _ = report(edit trims, near_second, 0.1) }
  expect trims.cells[0][0].is_well_learned()
}

test "a cell that's exactly the accuracy from its vouched trim stays well learned" {
  (accuracy, is_kept) = each((0.125, true), (0.124, false))
  var trims = restored(json.encode(vouched_table().snapshot()), Tuning { ..quick_tuning, accuracy })
  for _ in 0..=1 { _ = report(edit trims, at(7.5, 0.0), 0.625) }
  expect trims.cells[0][0].trim == 0.125 and trims.cells[0][0].is_well_learned() == is_kept
}

test "a finer accuracy changes no confidence until a report teaches the cell" {
  var trims = vouched_table()
  creep(edit trims, 10)
  var strict = restored(json.encode(trims.snapshot()), Tuning { ..quick_tuning, accuracy: 0.01 })
  expect strict.cells == trims.cells

  _ = report(edit strict, at(10.0, 0.0), 0.0)
  expect strict.cells[0][0].is_well_learned()
  _ = report(edit strict, near_second, 0.0)
  expect strict.cells[0][0].confidence == 0.0
}

// A visit ends with the table being saved and restored, if it has a new accuracy.
data Visit { x: Tenths, y: Tenths, error: i8, is_carried: Bool, new_accuracy: Tenths? }

test "learning never leaves a cell well learned that it has moved too far from its vouched trim" (
  visits: List<Visit>,
) {
  var trims = TrimTable(four_cells(), quick_tuning), vouched = [0.0; 4]
  for visit in visits {
    Visit { x, y, .. } = visit
    percent_near = nearnesses((x, y), (10, 10))
    accuracy = trims.tuning.accuracy
    var correction = 0.0
    for step in 0..12 {
      if step == 0 or not visit.is_carried { correction = F64(visit.error) / 20.0 }
      is_accurate = correction.abs() <= accuracy
      if trims.learn(at(F64(x), F64(y)), edit correction, 1s).activity != :learning { continue }

      for i, cell in all_cells(trims) {
        if is_accurate and percent_near[i] > 50 and cell.is_well_learned() {
          vouched[i] = cell.trim
        }

        expect cell.vouched_trim == vouched[i]
        if percent_near[i] > 0 and cell.is_well_learned() {
          expect (cell.trim - vouched[i]).abs() <= accuracy
        }
      }
    }

    tenths = visit.new_accuracy else continue
    saved = json.decode<Snapshot>(json.encode(trims.snapshot()))
    tuning = Tuning { ..quick_tuning, accuracy: F64(tenths) / 10.0 }
    carried_on = TrimTable.restore(four_cells(), tuning, saved)
    expect carried_on.cells == trims.cells
    trims = carried_on
  }
}

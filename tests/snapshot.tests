import json
import selftrim {
  Evidence, Grid, Number, RestoreError, Share, Snapshot, SuspectTime, TrimTable, Tuning,
}
import ./helpers {
  at, bad_numbers, record, reloaded, run_at, sample_grid, sample_table, sample_tuning, saved_cell,
  suspect_times, table_from_json, table_of, two_cells,
}

fn used_table() -> TrimTable {
  var trims = sample_table()
  run_at(edit trims, at(3.0, 1.0), -1.0)
  run_at(edit trims, at(30.0, 4.0), 9.0)
  trims
}

fn restore(saved: Snapshot) -> TrimTable { TrimTable.restore(sample_grid(), sample_tuning, saved) }

test "every trim and confidence comes back exactly from JSON" {
  trims = used_table()
  expect restore(json.decode<Snapshot>(json.encode(trims.snapshot()))).cells == trims.cells
}

// Saves a table that has `number` as a breakpoint, a base setting and a trim, and reads it back.
fn check_round_trip(number: F64, confidence: F64) {
  base = Grid([number], [-number], [[number]])
  tuning = Tuning { ..sample_tuning, limit: :share_of_base(1.0) }
  cell = reloaded(table_of(base, tuning, [saved_cell(number, confidence)]), tuning).cells[0][0]
  expect cell.trim == number and cell.confidence == confidence
}

test "the largest, smallest and most awkward numbers come back exactly from JSON" {
  number = each(0.0, F64.from_bits(1), 2.2250738585072014e-308, 0.1 + 0.2, 9007199254740994.0, 1e40)
  check_round_trip(number * each(1.0, -1.0), min(number, 1.0 - F64.epsilon() / 2.0))
}

test "any numbers come back exactly from JSON" (number: Number, confidence: Share) {
  check_round_trip(number, confidence)
}

test "a restored table waits for the point to settle again" {
  var trims = restore(used_table().snapshot()), correction = 1.0
  expect trims.learn(at(30.0, 4.0), edit correction, 1s).activity == :settling
}

test "a snapshot of another table, or with cells missing, is refused" {
  var saved = used_table().snapshot()
  match each(0..5) {
    0 => saved.x[1] += 1.0
    1 => saved.y[1] += 1.0
    2 => saved.base[2][3] += 1.0
    3 => saved.cells.truncate(2)
    else => saved.cells[2].truncate(3)
  }

  expect restore(saved) fails :different_table
}

test "a damaged cell is refused" {
  var saved = used_table().snapshot()
  bad = each(bad_numbers + [5.1, -5.1])
  if each(true, false) { saved.cells[2][3].trim = bad } else { saved.cells[2][3].confidence = bad }
  expect restore(saved) fails :bad_cell(2, 3)
}

test "a vouched trim has to be a number, but may be beyond a limit that has since narrowed" {
  var saved = used_table().snapshot()
  saved.cells[2][3].vouched_trim = 6.0
  expect restore(saved).cells[2][3].vouched_trim == 6.0
  saved.cells[2][3].vouched_trim = each(bad_numbers)
  expect restore(saved) fails :bad_cell(2, 3)
}

test "a refused snapshot says why" {
  expect "{RestoreError.different_table}" == "the snapshot doesn't match this base table"
  expect "{RestoreError.bad_cell(2, 3)}"
    == "the saved cell in row 2, column 3 is outside its limits"
}

test "the limit may change, unless a trim would then exceed it" {
  saved = used_table().snapshot()
  wider = Tuning { ..sample_tuning, limit: :fixed(6.0) }
  narrower = Tuning { ..sample_tuning, limit: :fixed(4.0) }
  expect TrimTable.restore(sample_grid(), wider, saved).cells[1][2].limit == 6.0
  expect TrimTable.restore(sample_grid(), narrower, saved) fails :bad_cell(1, 2)
}

test "a snapshot that an earlier version saved still loads" {
  text = `{"x":[0,8],"y":[0],"base":[[100,100]],`
    + `"cells":[[{"trim":5,"confidence":0},{"trim":5,"confidence":0}]]}`
  trims = table_from_json(Grid([0.0, 8.0], [0.0], [[100.0, 100.0]]), sample_tuning, text)
  expect trims.trimmed_rows() == [[105.0, 105.0]]
  expect suspect_times(trims) == [0s, 0s] and trims.confirmed_faults().is_empty()
}

fn check_time_round_trip(time: Duration) {
  var saved = sample_table().snapshot()
  saved.cells[2][3].suspect_time = time
  expect reloaded(restore(saved), sample_tuning).cells[2][3].suspect_time == time
}

test "the shortest and longest suspect times come back exactly from JSON" {
  longest = Duration.from_seconds(Int.max_value())
  check_time_round_trip(each(0s, 1us, longest - 1us, longest))
}

test "any suspect time comes back exactly from JSON" (time: SuspectTime) {
  check_time_round_trip(time)
}

test "a negative suspect time is refused" {
  var saved = used_table().snapshot()
  saved.cells[2][3].suspect_time = -1us
  expect restore(saved) fails :bad_cell(2, 3)
}

test "a record with a bad number is refused" {
  var saved = used_table().snapshot()
  bad = each(bad_numbers)
  (x, y, need) = each((bad, 6.0, 4.5), (40.0, bad, 4.5), (40.0, 6.0, bad))
  saved.cells[2][3].confirmed_fault = Evidence { point: at(x, y), need }
  expect restore(saved) fails :bad_cell(2, 3)
}

test "a suspect time and a record are only written for a cell that has them" {
  text = `{"x":[0,10],"y":[0],"base":[[10,10]],"cells":[[{"trim":1,"confidence":0},`
    + `{"trim":0,"confidence":0,"suspect_time":3.5,`
    + `"confirmed_fault":{"point":{"x":9,"y":0},"need":4.5}}]]}`
  trims = table_from_json(two_cells(), sample_tuning, text)
  expect suspect_times(trims) == [0s, 3.5s] and trims.confirmed_faults() == [record(1, 9.0, 4.5)]
  expect json.encode(trims.snapshot()) == text
}

import json
import selftrim {
  Cell, ConfirmedFault, Grid, Outcome, Point, SavedCell, Snapshot, Steadiness, TrimTable, Tuning,
}

pub fn at(x: F64, y: F64) -> Point { Point { x, y } }

pub fn is_close(a: F64, b: F64) -> Bool { (a - b).abs() <= 1e-9 }

pub const bad_numbers: List<F64> = [0.0 / 0.0, F64.infinity(), -F64.infinity(), 1e41, -1e41]

// It isn't square or evenly spaced, so that a mix-up of rows and columns shows.
pub fn sample_grid() -> Grid {
  Grid(
    [0.0, 10.0, 30.0, 40.0],
    [0.0, 4.0, 6.0],
    [[0.0, 10.0, 20.0, 30.0], [20.0, 40.0, 60.0, 80.0], [-40.0, 50.0, 90.0, 100.0]],
  )
}

// A steady report that covers one second moves a quarter of its correction.
pub const sample_tuning = Tuning {
  limit: :fixed(5.0),
  steadiness: Steadiness { x_tolerance: 1.0, y_tolerance: 0.25, settle_time: 2s },
  learning_time: 3s,
  accuracy: 0.1,
}

pub fn sample_table() -> TrimTable { TrimTable(sample_grid(), sample_tuning) }

// Arrives at a point, and waits until the next report of one second will be the first to learn.
pub fn arrive(edit trims: TrimTable, point: Point) {
  trims.interrupt()
  var correction = 0.0
  for _ in 0..2 { _ = trims.learn(point, edit correction, 1s) }
}

// Runs at a point where the base table is short by `error`, with feedback that's always right.
pub fn run_at(edit trims: TrimTable, point: Point, error: F64, seconds: Int = 120) {
  for _ in 0..seconds {
    var correction = trims.base.setting(point) + error - trims.setting(point)
    _ = trims.learn(point, edit correction, 1s)
  }
}

// The first report at a point only arrives. Each one after it moves half of its correction.
pub const quick_tuning = Tuning {
  limit: :fixed(5.0),
  steadiness: Steadiness { x_tolerance: 1.0, y_tolerance: 1.0, settle_time: 1s },
  learning_time: 1s,
  accuracy: 0.1,
}

pub const wary_tuning = Tuning { ..quick_tuning, confirmation_time: 3s }

pub fn two_cells() -> Grid { Grid([0.0, 10.0], [0.0], [[10.0, 10.0]]) }

pub fn four_cells() -> Grid { Grid([0.0, 10.0], [0.0, 10.0], [[10.0, 10.0], [10.0, 10.0]]) }

// If `vouched` is left out, the trim itself counts as vouched.
pub fn saved_cell(trim: F64, confidence: F64 = 0.0, vouched: F64? = none) -> SavedCell {
  SavedCell { trim, confidence, vouched_trim: vouched }
}

// Four cells, of which only the one at `index` has a trim.
pub fn one_trim(index: Int, trim: F64) -> List<SavedCell> {
  List.filled_by(4, i => saved_cell(if i == index { trim } else { 0.0 }))
}

// Restores a table whose cells begin with these, row by row. The rest are blank.
pub fn table_of(base: Grid, tuning: Tuning, cells: [SavedCell]) -> TrimTable {
  var saved = TrimTable(base, tuning).snapshot()
  for i, cell in cells { saved.cells[i / base.x.size()][i % base.x.size()] = cell }
  TrimTable.restore(base, tuning, saved)
}

pub fn table_from_json(base: Grid, tuning: Tuning, text: Str) -> TrimTable {
  TrimTable.restore(base, tuning, json.decode<Snapshot>(text))
}

// Both cells have moved since they were vouched for. An earlier version wrote this snapshot.
pub fn worn_table() -> TrimTable {
  text =
    `{"x":[0,10],"y":[0],"base":[[10,10]],"cells":[[{"trim":2,"confidence":0.3,"vouched_trim":0.5},`
      + `{"trim":1,"confidence":0.3,"vouched_trim":0.2}]]}`
  table_from_json(two_cells(), wary_tuning, text)
}

// Makes one report, a second after the last, and drops what's left of its correction.
pub fn report(edit trims: TrimTable, point: Point, needed: F64) -> Outcome {
  var correction = needed
  trims.learn(point, edit correction, 1s)
}

// Arrives at a point of a table that has one row, and returns the outcomes of the steady reports
// that follow.
pub fn stay_at(edit trims: TrimTable, x: F64, corrections: [F64]) -> List<Outcome> {
  trims.interrupt()
  _ = report(edit trims, at(x, 0.0), 0.0)
  corrections.map(needed => report(edit trims, at(x, 0.0), needed))
}

// Saves a table as JSON, and restores it.
pub fn reloaded(trims: TrimTable, tuning: Tuning) -> TrimTable {
  table_from_json(trims.base, tuning, json.encode(trims.snapshot()))
}

// The record of a fault in a table that has one row.
pub fn record(column: Size, x: F64, need: F64) -> ConfirmedFault {
  ConfirmedFault { row: 0, column, point: at(x, 0.0), need }
}

// These go row by row.
pub fn all_cells(trims: TrimTable) -> List<Cell> { trims.cells.flat_map(row => copy row) }

pub fn suspect_times(trims: TrimTable) -> List<Duration> {
  all_cells(trims).map(cell => cell.suspect_time)
}

// The trims are these, row by row.
pub fn has_trims(trims: TrimTable, expected: [F64]) -> Bool {
  every i, cell in all_cells(trims) { is_close(cell.trim, expected[i]) }
}

// The trims to four places, row by row.
pub fn rounded_trims(trims: TrimTable) -> Text {
  all_cells(trims).map(cell => cell.trim.to_fixed(4)).join(" ")
}

// Returns the row and column of each cell that passes the test.
pub fn cells_where(trims: TrimTable, matches: fn(Cell) -> Bool) -> List<(Int, Int)> {
  var found = List<(Int, Int)>()
  for row, cells in trims.cells {
    for column, cell in cells {
      if matches(cell) { found.push((row, column)) }
    }
  }

  found
}

pub fn trimmed_cells(trims: TrimTable) -> List<(Int, Int)> {
  cells_where(trims, cell => cell.trim != 0.0)
}

pub type Tenths = Int where 0 <= it <= 10

// The nearnesses of four cells, row by row, to a point that's `offset` from the first when they're
// `spacing` apart. Each is multiplied by both spacings, which makes it a whole number and so exact.
pub fn nearnesses(offset: (Int, Int), spacing: (Int, Int)) -> [Int; 4] {
  ((x, y), (width, height)) = (offset, spacing)
  [(width - x) * (height - y), x * (height - y), (width - x) * y, x * y]
}

type Origin = Int where -1_000_000_000 <= it <= 1_000_000_000
type Places = Int where 0 <= it <= 9

// A stretch of an axis that's written in decimals, which are mostly inexact as floats. A test can
// count its marks in whole numbers, and so know exactly where the ties are.
pub data Ruler { origin: Origin, places: Places }

// The number that a user would write for `count` last digits.
pub fn Ruler.length(self, count: Int) -> F64 { F64(count) / F64(10.pow(@places)) }

// The same for the mark that's so far past the origin.
pub fn Ruler.mark(self, count: Int) -> F64 { @length(@origin + count) }

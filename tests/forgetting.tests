// Forgetting starts a block of cells afresh, and keeps what the others have learned.
import json
import selftrim { BadBlock, Block, Grid, Outcome, TrimTable, Tuning }
import ./helpers {
  at, has_trims, record, reloaded, report, run_at, sample_grid, sample_tuning, saved_cell,
  table_from_json, table_of, two_cells, wary_tuning,
}

fn block(rows: (Int, Int), columns: (Int, Int)) -> Block {
  Block { first_row: rows.0, last_row: rows.1, first_column: columns.0, last_column: columns.1 }
}

fn one_cell(row: Int, column: Int) -> Block { block((row, row), (column, column)) }

const whole_grid = block((0, 1), (0, 2))
const origin = at(0.0, 0.0)

fn six_cells() -> Grid {
  Grid([0.0, 10.0, 20.0], [0.0, 10.0], [[10.0, 10.0, 10.0], [10.0, 10.0, 10.0]])
}

fn new_table() -> TrimTable { TrimTable(six_cells(), wary_tuning) }

fn learned_table() -> TrimTable {
  text = `{"x":[0,10,20],"y":[0,10],"base":[[10,10,10],[10,10,10]],"cells":[[`
    + `{"trim":2,"confidence":0.3,"vouched_trim":0.5},{"trim":4.5,"confidence":0.9},`
    + `{"trim":0,"confidence":0}],[{"trim":-1,"confidence":0.8},{"trim":0,"confidence":0.6},`
    + `{"trim":-4,"confidence":0.2}]]}`
  table_from_json(six_cells(), wary_tuning, text)
}

test "a forgotten cell has its base setting, and is neither well learned nor flagged" {
  var trims = learned_table()
  expect trims.cells[0][1].is_well_learned()
  expect trims.setting(at(5.0, 0.0)) == 13.25 and trims.faults().size == 2

  expect trims.forget(one_cell(0, 1)) == 1
  expect not trims.cells[0][1].is_well_learned()
  expect trims.trimmed_rows() == [[12.0, 10.0, 10.0], [9.0, 10.0, 6.0]]
  expect trims.setting(at(5.0, 0.0)) == 11.0
  expect trims.faults().map(fault => (fault.row, fault.column)) == [(1, 2)]
}

test "only the cells that change are counted, and those outside the block keep their learning" {
  var trims = learned_table()
  expect trims.forget(block((0, 1), (1, 2))) == 3
  expect has_trims(trims, [2.0, 0.0, 0.0, -1.0, 0.0, 0.0])
  expect trims.cells.map(row => row[0].confidence) == [0.3, 0.8]
  expect trims.cells.map(row => row[0].vouched_trim) == [0.5, -1.0]
  expect trims.forget(block((0, 1), (1, 2))) == 0
}

test "forgetting the whole grid leaves a new table's snapshot" {
  var trims = learned_table()
  expect trims.forget(whole_grid) == 5
  expect json.encode(trims.snapshot()) == json.encode(new_table().snapshot())
  expect reloaded(trims, wary_tuning).cells == new_table().cells
}

test "a block that's outside the grid or reversed is refused, and nothing is forgotten" {
  var trims = learned_table()
  expect trims.forget(block((0, 0), (1, 3))) fails :outside_grid
  expect trims.forget(block((-1, 0), (0, 0))) fails :outside_grid
  expect trims.forget(block((1, 0), (0, 0))) fails :reversed
  expect trims.forget(block((0, 0), (2, 1))) fails :reversed

  ends = each((0, Int.max_value()), (Int.min_value(), 0), (Int.max_value(), Int.min_value()))
  expect trims.forget(block(ends, (0, 0))) fails :outside_grid
  expect trims.forget(block((0, 0), ends)) fails :outside_grid
  expect trims.snapshot() == learned_table().snapshot()
}

test "a refused block says what's wrong" {
  expect "{BadBlock.outside_grid}" == "the block reaches outside the grid"
  expect "{BadBlock.reversed}" == "the block's first row or column comes after its last"
  expect "{BadBlock.confirmed_fault(1, 2)}"
    == "the cell in row 1, column 2 has a confirmed fault to clear first"
}

test "the wait starts again even if no cell changed, but not after a refused block" {
  var trims = new_table()
  expect report(edit trims, origin, 1.0).activity == :settling
  expect report(edit trims, origin, 1.0).activity == :learning and trims.cells[0][0].trim == 0.5

  expect trims.forget(each(one_cell(2, 0), block((1, 0), (0, 0)))) fails _
  expect report(edit trims, origin, 1.0).activity == :learning and trims.cells[0][0].trim == 1.0

  expect trims.forget(one_cell(1, 2)) == 0
  expect report(edit trims, origin, 1.0).activity == :settling
  expect report(edit trims, origin, 1.0).activity == :learning and trims.cells[0][0].trim == 1.5
}

test "a suspected cell that's forgotten learns again" {
  var trims = learned_table()
  expect report(edit trims, origin, 2.5).activity == :settling
  for _ in 0..2 { expect report(edit trims, origin, 2.5).activity == :paused }
  expect trims.cells[0][0].suspect_time == 2s

  expect trims.forget(one_cell(0, 0)) == 1
  expect trims.cells[0][0].suspect_time == 0s and trims.cells[0][0].vouched_trim == 0.0
  expect report(edit trims, origin, 2.5).activity == :settling
  expect report(edit trims, origin, 2.5) == Outcome { activity: :learning, moved: 1.25 }
}

test "a cell with only a suspect time is counted" {
  var trims = new_table()
  for _ in 0..2 { _ = report(edit trims, origin, 4.5) }
  var expected = new_table().snapshot()
  expected.cells[0][0].suspect_time = 1s
  expect trims.snapshot() == expected
  expect trims.forget(whole_grid) == 1 and trims.cells == new_table().cells
}

test "a cell with only a trim or a vouched trim is counted, unless that's a negative zero" {
  cells = [saved_cell(0.0, vouched: 0.5), saved_cell(1e-300, vouched: 0.0), saved_cell(-0.0)]
  var trims = table_of(six_cells(), wary_tuning, cells)
  expect trims.forget(whole_grid) == 2 and trims.cells == new_table().cells
}

test "each forgotten cell keeps its own limit" {
  tuning = Tuning { ..sample_tuning, limit: :share_of_base(0.1) }
  var trims = TrimTable(sample_grid(), tuning)
  run_at(edit trims, at(20.0, 5.0), 1.0)
  expect trims.forget(block((1, 2), (1, 2))) == 4
  expect trims.cells == TrimTable(sample_grid(), tuning).cells
}

test "a block with a confirmed fault is refused until that's cleared, and nothing changes" {
  var trims = table_of(two_cells(), wary_tuning, [saved_cell(3.0, confidence: 0.9, vouched: 3.0)])
  for _ in 0..4 { _ = report(edit trims, origin, 1.5) }
  faulty = trims.snapshot()
  expect trims.confirmed_faults() == [record(0, 0.0, 4.5)]

  expect trims.forget(block((0, 0), (0, 1))) fails :confirmed_fault(0, 0)
  expect trims.snapshot() == faulty and report(edit trims, origin, 1.5).activity == :paused
  expect trims.forget(block((0, 0), (0, 2))) fails :outside_grid
  expect trims.forget(one_cell(0, 1)) == 0

  expect trims.clear_fault(0, 0)
  expect trims.forget(block((0, 0), (0, 1))) == 1 and trims.setting(origin) == 10.0
}

test "the refusal names the block's first confirmed fault, and spares the cells before it" {
  var trims = learned_table()
  for point in [at(10.0, 10.0), at(20.0, 0.0)] {
    for _ in 0..4 { _ = report(edit trims, point, 4.5) }
  }

  faulty = trims.snapshot()
  expect trims.forget(whole_grid) fails :confirmed_fault(0, 2)
  expect trims.forget(block((0, 1), (0, 1))) fails :confirmed_fault(1, 1)
  expect trims.forget(block((1, 0), (0, 2))) fails :reversed
  expect trims.snapshot() == faulty

  expect trims.forget(block((0, 0), (0, 1))) == 2 and trims.confirmed_faults().size == 2
  expect trims.clear_all_faults()
  expect trims.forget(whole_grid) == 2 and trims.cells == new_table().cells
}

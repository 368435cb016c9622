// What a table has learned, as plain data that its owner can keep from one run to the next.
import json { Json }
import ./cell { Cell }
import ./grid { Grid }
import ./numbers { are_numbers }
import ./tuning { Limit }

// It includes the base table, since the trims would be wrong for any other.
pub data Snapshot is Json {
  x: List<F64>,
  y: List<F64>,
  base: List<List<F64>>,
  cells: List<List<SavedCell>>,
}

pub data SavedCell { trim: F64, confidence: F64 }

pub type RestoreError = different_table | bad_cell(row: Size, column: Size)

pub RestoreError is Shown {
  fn text(self) -> Text {
    match self {
      :different_table => "the snapshot doesn't match this base table"
      :bad_cell(row, column) => "the saved cell in row {row}, column {column} is outside its limits"
    }
  }
}

internal fn Snapshot.of_cells(base: Grid, cells: [List<Cell>]) -> Snapshot {
  Snapshot {
    x: base.x.breakpoints,
    y: base.y.breakpoints,
    base: base.rows,
    cells: cells.map(row => row.map(cell => SavedCell {
      trim: cell.trim,
      confidence: cell.confidence,
    })),
  }
}

internal fn Snapshot.to_cells(self, base: Grid, limit: Limit) -> List<List<Cell>>
    fails RestoreError {
  is_same_base = @x == base.x.breakpoints and @y == base.y.breakpoints and @base == base.rows
  if not is_same_base or not base.has_shape_of(@cells) { fail :different_table }

  List.filled_by(base.y.size(), row => restore_row(@cells[row], row, base.rows[row], limit))
}

fn restore_row(saved: [SavedCell], row: Size, settings: [F64], limit: Limit) -> List<Cell>
    fails RestoreError {
  require saved.size == settings.size, are_numbers(settings)

  claim if succeeds {
    result.size == settings.size
      and every column, cell in result { cell.limit == limit.for_setting(settings[column]) }
  }

  var cells = List<Cell>()
  for column, cell in saved {
    restored = Cell.restore(limit.for_setting(settings[column]), cell.trim, cell.confidence)
    cells.push(restored else fail :bad_cell(row, column))
  }

  cells
}

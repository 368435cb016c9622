// What a table has learned, as plain data that its owner can keep from one run to the next.
import json { Json }
import ./cell { Cell }
import ./grid { Grid }
import ./tuning { Limit }

// It includes the base table, since the trims would be wrong for any other.
pub data Snapshot is Json {
  x: List<F64>,
  y: List<F64>,
  base: List<List<F64>>,
  cells: List<List<SavedCell>>,
}

pub data SavedCell { trim: F64, confidence: F64 }

pub type RestoreError = different_table | bad_cell(row: Size, column: Size)

pub RestoreError is Shown {
  fn text(self) -> Text {
    match self {
      :different_table => "the snapshot doesn't match this base table"
      :bad_cell(row, column) => "the saved cell in row {row}, column {column} is outside its limits"
    }
  }
}

internal fn Snapshot.of_cells(base: Grid, cells: [List<Cell>]) -> Snapshot {
  Snapshot {
    x: base.x.breakpoints,
    y: base.y.breakpoints,
    base: base.rows,
    cells: cells.map(row => row.map(cell => SavedCell {
      trim: cell.trim,
      confidence: cell.confidence,
    })),
  }
}

internal fn Snapshot.to_cells(self, base: Grid, limit: Limit) -> List<List<Cell>>
    fails RestoreError {
  is_same_base = @x == base.x.breakpoints and @y == base.y.breakpoints and @base == base.rows
  if not is_same_base or not base.has_shape_of(@cells) { fail :different_table }

  List.filled_by(base.y.size(), row => List.filled_by(base.x.size(), column => {
    saved = @cells[row][column]
    Cell.restore(limit.for_setting(base.rows[row][column]), saved.trim, saved.confidence)
      else fail RestoreError.bad_cell(row, column)
  }))
}

// What a table has learned, as plain data that its owner can keep from one run to the next.
import json { Json }
import time
import ./cell { Cell }
import ./grid { Grid }
import ./numbers { are_numbers }
import ./reading { Evidence }
import ./tuning { Limit }

// It includes the base table, since the trims would be wrong for any other.
pub data Snapshot is Json {
  x: List<F64>,
  y: List<F64>,
  base: List<List<F64>>,
  cells: List<List<SavedCell>>,
}

pub data SavedCell {
  trim: F64,
  confidence: F64,
  // If this is none, the trim itself counts as vouched. Earlier versions never wrote it.
  vouched_trim: F64? = none,
  // This is none if it's zero, as it is in an earlier version's snapshot.
  suspect_time: time.Seconds? = none,
  confirmed_fault: Evidence? = none,
}

pub type RestoreError = different_table | bad_cell(row: Size, column: Size)

pub RestoreError is Shown {
  fn text(self) -> Text {
    match self {
      :different_table => "the snapshot doesn't match this base table"
      :bad_cell(row, column) => "the saved cell in row {row}, column {column} is outside its limits"
    }
  }
}

// The snapshot has this base table, and a saved cell for each of its settings.
pub spec fn Snapshot.is_for(self, base: Grid) -> Bool {
  @x == base.x.breakpoints
    and @y == base.y.breakpoints
    and @base == base.rows
    and @cells.size == base.rows.size
    and every row in @cells { row.size == base.x.breakpoints.size }
}

// Every saved cell is within the limit that it would have.
pub spec fn Snapshot.is_within(self, base: Grid, limit: Limit) -> Bool {
  require @is_for(base)

  every row in 0..@cells.size { are_within(@cells[row], base.rows[row], limit) }
}

spec fn are_within(saved: [SavedCell], settings: [F64], limit: Limit) -> Bool {
  require saved.size == settings.size, are_numbers(settings)

  every column, cell in saved { cell.is_within(limit.for_setting(settings[column])) }
}

// The vouched trim may be from when the limit was wider, so it only has to be a number.
pub spec fn SavedCell.is_within(self, limit: F64) -> Bool {
  @trim.abs() <= limit
    and 0.0 <= @confidence <= 1.0
    and (@vouched_trim else @trim).abs() <= 1e40
    and (@suspect_time else 0s) >= 0s
    and if @confirmed_fault is some(fault) {
      fault.point.x.abs() <= 1e40 and fault.point.y.abs() <= 1e40 and fault.need.abs() <= 2.1e40
    } else {
      true
    }
}

// The snapshot has exactly these cells' trims, confidences, vouched trims, suspect times and
// confirmed faults.
pub spec fn Snapshot.holds(self, cells: [List<Cell>]) -> Bool {
  @cells.size == cells.size and every row in 0..cells.size { are_saved(@cells[row], cells[row]) }
}

spec fn are_saved(saved: [SavedCell], cells: [Cell]) -> Bool {
  saved.size == cells.size and every column, cell in cells {
    identical(saved[column].trim, cell.trim)
      and identical(saved[column].confidence, cell.confidence)
      and (saved[column].vouched_trim else saved[column].trim) == cell.vouched_trim
      and (saved[column].suspect_time else 0s) == cell.suspect_time
      and identical(saved[column].confirmed_fault, cell.confirmed_fault)
  }
}

internal fn Snapshot.of_cells(base: Grid, cells: [List<Cell>]) -> Snapshot {
  Snapshot {
    x: base.x.breakpoints,
    y: base.y.breakpoints,
    base: base.rows,
    cells: cells.map(row => row.map(cell => SavedCell {
      trim: cell.trim,
      confidence: cell.confidence,
      vouched_trim: if cell.vouched_trim == cell.trim { none } else { F64(cell.vouched_trim) },
      suspect_time: if cell.suspect_time == 0s { none } else { cell.suspect_time },
      confirmed_fault: cell.confirmed_fault,
    })),
  }
}

internal fn Snapshot.to_cells(self, base: Grid, limit: Limit) -> List<List<Cell>>
    fails RestoreError {
  is_same_base = @x == base.x.breakpoints and @y == base.y.breakpoints and @base == base.rows
  if not is_same_base or not base.has_shape_of(@cells) { fail :different_table }

  List.filled_by(base.y.size(), row => restore_row(@cells[row], row, base.rows[row], limit))
}

fn restore_row(saved: [SavedCell], row: Size, settings: [F64], limit: Limit) -> List<Cell>
    fails RestoreError {
  require saved.size == settings.size, are_numbers(settings)

  claim succeeds == are_within(saved, settings, limit)
  claim if succeeds { are_saved(saved, result) }
  claim if succeeds {
    result.size == settings.size
      and every column, cell in result { cell.limit == limit.for_setting(settings[column]) }
  }

  var cells = List<Cell>()
  for column, cell in saved {
    restored = Cell.restore(
      limit.for_setting(settings[column]),
      cell.trim,
      cell.confidence,
      cell.vouched_trim else cell.trim,
      cell.suspect_time else 0s,
      cell.confirmed_fault,
    )
    cells.push(restored else fail :bad_cell(row, column))
  }

  cells
}

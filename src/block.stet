// A rectangle of cells, and why one may be refused.
import ./grid { Grid }

// Rows and columns count from zero, and both ends are included.
pub data Block { first_row: Int, last_row: Int, first_column: Int, last_column: Int }

pub type BadBlock = outside_grid | reversed | confirmed_fault(row: Size, column: Size)

pub BadBlock is Shown {
  fn text(self) -> Text {
    match self {
      :outside_grid => "the block reaches outside the grid"
      :reversed => "the block's first row or column comes after its last"
      :confirmed_fault(row, column) =>
        "the cell in row {row}, column {column} has a confirmed fault to clear first"
    }
  }
}

pub spec fn Block.has(self, row: Int, column: Int) -> Bool {
  @first_row <= row <= @last_row and @first_column <= column <= @last_column
}

internal fn Block.is_inside(self, grid: Grid) -> Bool {
  0 <= @first_row < grid.y.size()
    and 0 <= @last_row < grid.y.size()
    and 0 <= @first_column < grid.x.size()
    and 0 <= @last_column < grid.x.size()
}

internal fn Block.is_reversed(self) -> Bool {
  @first_row > @last_row or @first_column > @last_column
}

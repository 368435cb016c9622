// The base table. Nothing here edits one, and other modules can't.
import ./axis { Axis, Span }
import ./numbers { Margin, Number, Share, are_numbers, is_number }
import ./reading { BadReading, Point }

pub type GridError =
  | bad_x_axis
  | bad_y_axis
  | wrong_row_count
  | wrong_row_size(Size)
  | bad_setting(Size)

pub GridError is Shown {
  fn text(self) -> Text {
    match self {
      :bad_x_axis => "the x axis needs one or more rising breakpoints, from -1e40 to 1e40"
      :bad_y_axis => "the y axis needs one or more rising breakpoints, from -1e40 to 1e40"
      :wrong_row_count => "the base table needs one row for each y breakpoint"
      :wrong_row_size(row) => "row {row} needs one setting for each x breakpoint"
      :bad_setting(row) => "row {row} has a setting that isn't a number from -1e40 to 1e40"
    }
  }
}

pub type Grid { pub readonly x: Axis, pub readonly y: Axis, pub readonly rows: List<List<F64>> }
  where rows.size == y.size() and every row in rows { row.size == x.size() and are_numbers(row) }

// The one, two or four cells that surround a point.
internal data Patch { rows: Span, columns: Span, margin: Margin }

// A value for each of a patch's cells. `Patch.map` makes one, and `Patch.pick` reads it.
internal type PerCell = [[F64; 2]; 2]

// `rows` has a row for each breakpoint of `y`, and each row has a setting for each one of `x`.
pub fn Grid.new(x: [F64], y: [F64], rows: [List<F64>]) -> Grid fails GridError {
  claim succeeds
    == (are_breakpoints(x) and are_breakpoints(y) and rows.size == y.size and every row in rows {
      row.size == x.size and every setting in row { setting.abs() <= 1e40 }
    })

  claim if succeeds {
    identical(result.x.breakpoints, x)
      and identical(result.y.breakpoints, y)
      and identical(result.rows, rows)
  }

  // A refusal names a part that's really wrong.
  claim if fails :bad_x_axis { not are_breakpoints(x) }
  claim if fails :bad_y_axis { not are_breakpoints(y) }
  claim if fails :wrong_row_count { rows.size != y.size }
  claim if fails :wrong_row_size(at) { at < rows.size and rows[at].size != x.size }
  claim if fails :bad_setting(at) { at < rows.size and not rows[at].all(is_number) }

  x_axis = Axis.from_breakpoints(x) else fail :bad_x_axis
  y_axis = Axis.from_breakpoints(y) else fail :bad_y_axis
  if rows.size != y.size { fail :wrong_row_count }
  if rows.find_where(row => row.size != x.size) is some(at) { fail :wrong_row_size(at) }
  if rows.find_where(row => not are_numbers(row)) is some(at) { fail :bad_setting(at) }
  Grid { x: x_axis, y: y_axis, rows }
}

// There's at least one, each is within bounds, and each is above the one before.
spec fn are_breakpoints(values: [F64]) -> Bool {
  values.size > 0
    and every i, value in values { value.abs() <= 1e40 and (i == 0 or values[i - 1] < value) }
}

// Returns the base setting, interpolated between the surrounding cells. Beyond the grid's edge,
// it's the setting at the edge.
pub fn Grid.setting(self, point: Point) -> F64 fails BadReading {
  claim succeeds == (is_number(point.x) and is_number(point.y))
  claim if succeeds {
    result == @interpolate(point, (row, column) => @rows[row][column])
  }

  @setting_in(@patch(point))
}

fn Grid.setting_in(self, patch: Patch) -> F64 {
  require @has(patch)

  patch.blend((row, column) => @setting_at(row, column))
}

pub fn Grid.covers(self, point: Point) -> Bool {
  claim result
    == (@x.breakpoints[0] <= point.x <= @x.breakpoints[@x.size() - 1]
      and @y.breakpoints[0] <= point.y <= @y.breakpoints[@y.size() - 1])

  @x.covers(point.x) and @y.covers(point.y)
}

internal fn Grid.has_shape_of<T>(self, rows: [List<T>]) -> Bool {
  rows.size == @y.size() and rows.all(row => row.size == @x.size())
}

internal fn Grid.setting_at(self, row: Size, column: Size) -> Number {
  require row < @y.size(), column < @x.size()

  @rows[row][column]
}

internal fn Grid.point_at(self, row: Size, column: Size) -> Point {
  require row < @y.size(), column < @x.size()

  Point { x: @x.breakpoints[column], y: @y.breakpoints[row] }
}

pub spec fn Grid.surrounds(self, row: Int, column: Int, point: Point) -> Bool {
  @y.is_beside(row, point.y) and @x.is_beside(column, point.x)
}

// A cell's weight in the interpolation at a point.
pub spec fn Grid.nearness(self, row: Int, column: Int, point: Point) -> F64 {
  @y.weight(row, point.y) * @x.weight(column, point.x)
}

// Interpolates between the values that `value_at` gives for the cells that surround a point.
pub spec fn Grid.interpolate(self, point: Point, value_at: fn(Size, Size) -> F64) -> F64 {
  @y.interpolate(point.y, row => @x.interpolate(point.x, column => value_at(row, column)))
}

internal fn Grid.has(self, patch: Patch) -> Bool {
  patch.rows.last < @y.size() and patch.columns.last < @x.size()
}

// This is inline because both `setting` and `learn` call it on each pass of a control loop.
internal inline fn Grid.patch(self, point: Point) -> Patch fails BadReading {
  claim succeeds == (is_number(point.x) and is_number(point.y))
  claim if succeeds { @has(result) }

  // The patch has the cells that surround the point and no others, and gives each its nearness.
  claim if succeeds {
    every row in 0..@rows.size {
      every column in 0..@x.breakpoints.size {
        result.has(row, column) == @surrounds(row, column, point)
          and if result.has(row, column) {
            result.nearness(row, column) == @nearness(row, column, point)
          }
      }
    }
  }

  x = Number.of(point.x) else fail :bad_point
  y = Number.of(point.y) else fail :bad_point
  (rows, columns) = (@y.locate(y), @x.locate(x))

  // Rounding a point and its breakpoints can part two equal nearnesses by 4.5e-16 of the crowding.
  margin = 1e-15 * (@y.crowding(rows) + @x.crowding(columns))
  Patch { rows, columns, margin: margin.clamp(1e-12, 1e-6) }
}

internal spec fn Patch.has(self, row: Int, column: Int) -> Bool {
  @rows.first <= row <= @rows.last and @columns.first <= column <= @columns.last
}

// Interpolates between the values that `value_at` gives for the patch's rows and columns.
internal inline fn Patch.blend(self, value_at: fn(Size, Size) -> F64) -> F64 {
  Patch { rows, columns, .. } = self
  rows.blend(
    columns.blend(value_at(rows.first, columns.first), value_at(rows.first, columns.last)),
    columns.blend(value_at(rows.last, columns.first), value_at(rows.last, columns.last)),
  )
}

// Returns the values that `value_at` gives for the patch's cells.
internal inline fn Patch.map(self, value_at: fn(Size, Size) -> F64) -> PerCell {
  Patch { rows, columns, .. } = self
  [
    [value_at(rows.first, columns.first), value_at(rows.first, columns.last)],
    [value_at(rows.last, columns.first), value_at(rows.last, columns.last)],
  ]
}

internal fn Patch.pick(self, values: PerCell, row: Size, column: Size) -> F64 {
  require @rows.first <= row <= @rows.last, @columns.first <= column <= @columns.last

  values[row - @rows.first][column - @columns.first]
}

internal inline fn Patch.any(self, passes: fn(Size, Size) -> Bool) -> Bool {
  Patch { rows, columns, .. } = self
  passes(rows.first, columns.first)
    or passes(rows.first, columns.last)
    or passes(rows.last, columns.first)
    or passes(rows.last, columns.last)
}

// The weight that `blend` gives to one of the patch's cells.
internal fn Patch.nearness(self, row: Size, column: Size) -> F64 {
  claim 0.0 <= result <= 1.0

  @rows.nearness(row) * @columns.nearness(column)
}

// Rounding can leave two cells that are equally near with weights that differ in the last digits.
internal fn Patch.is_nearer(self, nearness: F64, other: F64) -> Bool { nearness > other + @margin }

// Several cells are the nearest if they're equally near.
internal fn Patch.is_nearest(self, row: Size, column: Size) -> Bool {
  own = @nearness(row, column)
  not @any((other_row, other_column) => @is_nearer(@nearness(other_row, other_column), own))
}

// How far the blend moves if each cell moves by its nearness. Dividing by this makes a point in the
// middle of four cells learn as fast as one that's on a cell.
internal fn Patch.concentration(self) -> F64 {
  claim 0.25 <= result <= 1.0

  @rows.concentration() * @columns.concentration()
}

import selftrim { Grid, GridError }
import ./helpers { at, bad_numbers, sample_grid }

test "a point on a cell gets exactly that cell's setting" {
  grid = sample_grid()
  for row, y in grid.y.breakpoints {
    for column, x in grid.x.breakpoints { expect grid.setting(at(x, y)) == grid.rows[row][column] }
  }
}

test "settings are interpolated between cells" {
  grid = sample_grid()
  expect grid.setting(at(15.0, 4.0)) == 45.0
  expect grid.setting(at(10.0, 1.0)) == 17.5
  expect grid.setting(at(15.0, 5.5)) == 56.25
}

test "the edge's setting holds beyond the grid" {
  grid = sample_grid()
  expect grid.setting(at(-9.0, 2.0)) == 10.0
  expect grid.setting(at(1e40, 1e40)) == 100.0
}

test "a grid with one row is a curve" {
  expect Grid([0.0, 2.0], [0.0], [[1.0, 5.0]]).setting(at(0.5, 0.0)) == 2.0
}

test "a malformed grid is refused" {
  expect Grid([1.0, 0.0], [0.0], [[1.0, 1.0]]) fails :bad_x_axis
  expect Grid([0.0], [], []) fails :bad_y_axis
  expect Grid([0.0], [0.0], [[1.0], [1.0]]) fails :wrong_row_count
  expect Grid([0.0], [0.0, 1.0], [[1.0], []]) fails :wrong_row_size(1)
  expect Grid([0.0], [0.0, 1.0], [[1.0], [each(bad_numbers)]]) fails :bad_setting(1)
}

test "a refused grid says which part is wrong" {
  expect "{GridError.bad_x_axis}".starts_with("the x axis needs")
  expect "{GridError.bad_y_axis}".starts_with("the y axis needs")
  expect "{GridError.wrong_row_count}" == "the base table needs one row for each y breakpoint"
  expect "{GridError.wrong_row_size(2)}" == "row 2 needs one setting for each x breakpoint"
  expect "{GridError.bad_setting(2)}".starts_with("row 2 has a setting that isn't a number")
}

test "a point that isn't a pair of numbers has no setting" {
  bad = each(bad_numbers)
  expect sample_grid().setting(each(at(bad, 0.0), at(0.0, bad))) fails :bad_point
}

import selftrim { Grid, Magnitude, Number, Period, Steadiness, TrimTable, Tuning }
import ./helpers { at }

// Learns at `x`, between two cells that are `reach` either side of zero.
fn check_rules(reach: F64, x: F64, base: F64, limit: Magnitude, needed: F64, period: Period) {
  steadiness = Steadiness { x_tolerance: 0.0, y_tolerance: 0.0, settle_time: period }
  tuning = Tuning { limit: :fixed(limit), steadiness, learning_time: 1s, accuracy: 0.0 }
  grid = Grid([-reach, reach], [-reach, reach], [[base, -base], [0.0, base]])
  var trims = TrimTable(grid, tuning), correction = needed
  point = at(x, x / 3.0)
  output = trims.setting(point) + correction
  for _ in 0..12 { _ = trims.learn(point, edit correction, period) }

  expect trims.learn(point, edit correction, period).activity == :learning
  jump = trims.setting(point) + correction - output
  expect jump.abs() <= 1e-14 * (output.abs() + needed.abs())
  expect trims.cells.all(row => row.all(cell => cell.trim.abs() <= limit))
}

test "the rules hold for the largest and smallest numbers" {
  sizes = [F64.from_bits(1), 1.0, 1e40]
  reach = each(sizes)
  period = each(1us, Duration.from_seconds(Int.max_value()))
  check_rules(reach, reach * 0.4, each(sizes), each(sizes), each(sizes) * each(1.0, -1.0), period)
}

test "the rules hold for any numbers" (
  x: Number,
  base: Number,
  limit: Magnitude,
  needed: Number,
  period: Period,
) {
  check_rules(min(2.0 * x.abs() + 1.0, 1e40), x, base, limit, needed, period)
}

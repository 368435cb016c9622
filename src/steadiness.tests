const rule = Steadiness { x_tolerance: 2.0, y_tolerance: 0.5, settle_time: 2s }

// Reports the points one after another, and returns the positions of those that were steady.
fn steady_reports(points: [(F64, F64)], elapsed: Duration = 1s) -> List<Int> {
  var current: Dwell? = none, steady = List<Int>()
  for position, (x, y) in points {
    dwell = rule.follow(current, Point { x, y }, elapsed)
    if rule.has_settled(dwell) { steady.push(position) }
    current = dwell
  }

  steady
}

test "a point is steady after the settle time, even if it jitters within the tolerances" {
  expect steady_reports([(0.0, 0.0), (2.0, -0.5), (-2.0, 0.5), (0.0, 0.0)]) == [2, 3]
}

test "a move along either axis starts the wait again" {
  start = (0.0, 0.0)
  moved = each((2.1, 0.0), (-2.1, 0.0), (0.0, 0.6), (0.0, -0.6))
  expect steady_reports([start, start, start, moved, moved, moved]) == [2, 5]
}

test "a ramp isn't steady, though each of its steps is within the tolerance" {
  expect steady_reports(List.filled_by(20, step => (F64(step) * 1.5, 0.0))).is_empty()
}

test "a silence of more than the settle time doesn't count as steady" {
  points = List.filled(3, (0.0, 0.0))
  expect steady_reports(points, 2s) == [1, 2]
  expect steady_reports(points, each(2001ms, 24h)).is_empty()
}

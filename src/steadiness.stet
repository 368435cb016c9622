// Decides when an operating point is steady. Until it is, the fast correction reflects the move and
// not an error in the table.
import ./numbers { Magnitude, Period }
import ./reading { Point }

// A point is steady once it has stayed within both tolerances of where it arrived for
// `settle_time`. That should be long enough for the feedback loop to settle.
pub data Steadiness { x_tolerance: Magnitude, y_tolerance: Magnitude, settle_time: Period }

// A stay near one point. Each report is compared with the stay's first, since a ramp would pass for
// steady if it were compared with the one before.
internal data Dwell { anchor: Point, time: Duration }

// Only proofs keep these. For them, a stay is the list of all its reports.
internal data Report { point: Point, elapsed: Duration }

// A report carries a stay on if it's prompt, and is near where the stay began.
spec fn Steadiness.carries_on(self, first: Report, report: Report) -> Bool {
  0s <= report.elapsed <= @settle_time
    and (report.point.x - first.point.x).abs() <= 1.000001 * @x_tolerance
    and (report.point.y - first.point.y).abs() <= 1.000001 * @y_tolerance
}

// Any other report begins a new stay.
internal spec fn Steadiness.stay_after(self, stay: [Report], report: Report) -> [Report] {
  if stay.size > 0 and @carries_on(stay[0], report) { stay + [report] } else { [report] }
}

// Every report has been prompt and near the first.
internal spec fn Steadiness.is_stay(self, reports: [Report]) -> Bool {
  every i in 1..reports.size { @carries_on(reports[0], reports[i]) }
}

// In microseconds. The time before the first report was spent somewhere else, so it doesn't count.
spec fn length_of(stay: [Report]) -> Int {
  if stay.size == 0 { 0 } else { stay[1..].sum(report => report.elapsed.micros()) }
}

internal spec fn Steadiness.is_steady(self, stay: [Report]) -> Bool {
  length_of(stay) >= @settle_time.micros()
}

// The dwell has the stay's first point, and its length as far as a Duration goes.
internal spec fn sums_up(current: Dwell?, stay: [Report]) -> Bool {
  dwell = current else return stay.size == 0
  stay.size > 0
    and identical(dwell.anchor, stay[0].point)
    and dwell.time.micros() == min(length_of(stay), 1 << 60)
}

// Returns the stay that a report belongs to: the current one, made longer, or else a new one.
internal fn Steadiness.follow(self, current: Dwell?, point: Point, elapsed: Duration) -> Dwell {
  if current is some(dwell) and not @is_late(elapsed) and @is_near(dwell.anchor, point) {
    Dwell { anchor: dwell.anchor, time: dwell.time + elapsed }
  } else {
    Dwell { anchor: point, time: 0s }
  }
}

internal fn Steadiness.has_settled(self, dwell: Dwell) -> Bool { dwell.time >= @settle_time }

// After so long without a report, the point could have been anywhere in between.
internal fn Steadiness.is_late(self, elapsed: Duration) -> Bool { elapsed > @settle_time }

fn Steadiness.is_near(self, anchor: Point, point: Point) -> Bool {
  @tolerates(point.x - anchor.x, point.y - anchor.y)
}

internal fn Steadiness.tolerates(self, x_distance: F64, y_distance: F64) -> Bool {
  is_within(x_distance, @x_tolerance) and is_within(y_distance, @y_tolerance)
}

// The extra millionth is for rounding, which makes 1.1 a little more than 0.1 away from 1.0.
fn is_within(distance: F64, tolerance: Magnitude) -> Bool { distance.abs() <= 1.000001 * tolerance }

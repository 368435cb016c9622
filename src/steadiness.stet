// Decides when an operating point is steady. Until it is, the fast correction reflects the move and
// not an error in the table.
import ./numbers { Magnitude, Period }
import ./reading { Point }

// A point is steady once it has stayed within both tolerances of where it arrived for
// `settle_time`. That should be long enough for the feedback loop to settle.
pub data Steadiness { x_tolerance: Magnitude, y_tolerance: Magnitude, settle_time: Period }

// A stay near one point. Each report is compared with the stay's first, since a ramp would pass for
// steady if it were compared with the one before.
internal data Dwell { anchor: Point, time: Duration }

// A report is steady if it follows promptly on a stay, is near where that began, and makes it last
// for the settle time.
internal spec fn Steadiness.is_steady(
  self,
  current: Dwell?,
  point: Point,
  elapsed: Duration,
) -> Bool {
  current is some(dwell)
    and elapsed <= @settle_time <= dwell.time + elapsed
    and (point.x - dwell.anchor.x).abs() <= @x_tolerance
    and (point.y - dwell.anchor.y).abs() <= @y_tolerance
}

// Returns the stay that a report belongs to: the current one, made longer, or else a new one.
internal fn Steadiness.follow(self, current: Dwell?, point: Point, elapsed: Duration) -> Dwell {
  if current is some(dwell) and not @is_late(elapsed) and @is_near(dwell.anchor, point) {
    Dwell { anchor: dwell.anchor, time: dwell.time + elapsed }
  } else {
    Dwell { anchor: point, time: 0s }
  }
}

internal fn Steadiness.has_settled(self, dwell: Dwell) -> Bool { dwell.time >= @settle_time }

// After so long without a report, the point could have been anywhere in between.
internal fn Steadiness.is_late(self, elapsed: Duration) -> Bool { elapsed > @settle_time }

fn Steadiness.is_near(self, anchor: Point, point: Point) -> Bool {
  (point.x - anchor.x).abs() <= @x_tolerance and (point.y - anchor.y).abs() <= @y_tolerance
}

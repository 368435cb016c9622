// What one cell of the table has learned.
import ./numbers { Magnitude, Number }

// The trim is added to the cell's base setting.
pub type Cell { pub readonly limit: Magnitude, pub readonly trim: Number = 0.0 }
  claim @trim.abs() <= @limit

internal fn Cell.blank(limit: Magnitude) -> Cell { Cell { limit } }

// Moves the trim by `step`, or by as much of it as the limit allows.
internal fn Cell.nudge(edit self, step: F64) {
  require not step.is_nan()

  @trim = (@trim + step).clamp(-@limit, @limit)
}

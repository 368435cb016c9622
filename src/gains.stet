// Lemmas about how far two cells' trims move, when one is nearer than the other.
import ./cell { Cell, step_within, trim_after }
import ./numbers { Number, Share }

// The nearer cell has gained at least as much for its nearness as the farther, apart from rounding.
internal spec fn gains_more(
  near: Cell,
  near_trim: F64,
  nearness: F64,
  far: Cell,
  far_trim: F64,
  farness: F64,
) -> Bool {
  near_gain = (near_trim - near.trim).abs()
  far_gain = (far_trim - far.trim).abs()
  nearness * far_gain <= farness * near_gain + slack(near.trim, far.trim, near_gain)
}

spec fn slack(near_trim: F64, far_trim: F64, gain: F64) -> F64 {
  1e-11 * (near_trim.abs() + far_trim.abs() + gain) + 1e-12
}

internal spec fn is_part_of(piece: F64, whole: F64) -> Bool {
  0.0 <= piece <= whole or whole <= piece <= 0.0
}

// The nearer cell's step is at least the farther cell's, and the nearer cell either has room for
// the farther cell's step or doesn't pass its limit.
internal proof fn nearer_gains_more(
  near: Cell,
  near_trim: Number,
  nearness: F64,
  near_step: F64,
  far: Cell,
  far_trim: Number,
  farness: F64,
  far_step: F64,
) {
  require 1e-12 < nearness <= 1.0, 0.0 <= farness <= 1.0
  require near_step.abs() <= 1e41, is_part_of(far_step, near_step)
  require near_trim == trim_after(near, nearness * near_step)
  require far_trim == trim_after(far, farness * far_step)
  require step_within(near, nearness, far_step) == far_step
    or (near.trim + nearness * near_step).abs() <= near.limit

  claim gains_more(near, near_trim, nearness, far, far_trim, farness)

  gain_is_at_most(far, farness * far_step)
  gain_is_at_least(near, nearness, near_step, far_step)
  equal_trims_gain_alike(near, near_trim, trim_after(near, nearness * near_step))
  equal_trims_gain_alike(far, far_trim, trim_after(far, farness * far_step))
  gains_compare(
    nearness,
    farness,
    far_step,
    near.trim,
    far.trim,
    (near_trim - near.trim).abs(),
    (far_trim - far.trim).abs(),
  )
}

internal proof fn no_gain_is_less(
  near: Cell,
  near_trim: Number,
  nearness: Share,
  far: Cell,
  far_trim: F64,
  farness: Share,
) {
  require far_trim == trim_after(far, 0.0)

  claim gains_more(near, near_trim, nearness, far, far_trim, farness)
}

// Equal floats can still differ, in the sign of a zero.
proof fn equal_trims_gain_alike(cell: Cell, trim: Number, other: F64) {
  require trim == other

  claim (trim - cell.trim).abs() == (other - cell.trim).abs()
}

// The least and the most that adding a share can move a trim, once it's rounded.
spec fn least(trim: F64, share: F64) -> F64 {
  0.9999999999999 * share.abs() - (1e-13 * trim.abs() + 1e-14)
}

spec fn most(trim: F64, share: F64) -> F64 {
  1.0000000000001 * share.abs() + (1e-13 * trim.abs() + 1e-14)
}

proof fn sum_is_close(trim: F64, share: F64) {
  require trim.abs() <= 1e40, share.abs() <= 2e41

  claim least(trim, share) <= ((trim + share) - trim).abs()
  claim ((trim + share) - trim).abs() <= most(trim, share)
}

proof fn gain_is_at_most(cell: Cell, share: F64) {
  require share.abs() <= 2e41

  claim (trim_after(cell, share) - cell.trim).abs() <= most(cell.trim, share)

  sum_is_close(cell.trim, share)
}

proof fn gain_is_at_least(cell: Cell, nearness: F64, step: F64, piece: F64) {
  require 1e-12 < nearness <= 1.0, step.abs() <= 1e41, is_part_of(piece, step)

  spec trim = trim_after(cell, nearness * step)

  require step_within(cell, nearness, piece) == piece
    or (cell.trim + nearness * step).abs() <= cell.limit

  claim least(cell.trim, nearness * piece) <= (trim - cell.trim).abs()

  if cell.trim + nearness * step > cell.limit {
    prove 0.0 <= piece <= (cell.limit - cell.trim) / nearness
    room_is_enough(cell.trim, cell.limit - cell.trim, nearness, piece)
  } else if cell.trim + nearness * step < -cell.limit {
    prove (-cell.limit - cell.trim) / nearness <= piece <= 0.0
    room_is_enough(cell.trim, -cell.limit - cell.trim, nearness, piece)
  } else {
    least_rises(cell.trim, nearness, piece, step)
    sum_is_close(cell.trim, nearness * step)
  }
}

proof fn least_rises(trim: F64, nearness: F64, piece: F64, whole: F64) {
  require trim.abs() <= 1e40, 0.0 <= nearness <= 1.0, whole.abs() <= 1e53, is_part_of(piece, whole)

  claim least(trim, nearness * piece) <= least(trim, nearness * whole)
}

proof fn room_is_enough(trim: F64, room: F64, nearness: F64, step: F64) {
  require trim.abs() <= 1e40, room.abs() <= 2e40, 1e-12 < nearness <= 1.0
  require is_part_of(step, room / nearness)

  claim least(trim, nearness * step) <= room.abs()
}

proof fn gains_compare(
  nearness: F64,
  farness: F64,
  step: F64,
  near_trim: F64,
  far_trim: F64,
  near_gain: F64,
  far_gain: F64,
) {
  require 0.0 <= nearness <= 1.0, 0.0 <= farness <= 1.0, step.abs() <= 1e41
  require near_trim.abs() <= 1e40, far_trim.abs() <= 1e40

  spec low = least(near_trim, nearness * step)
  spec high = most(far_trim, farness * step)

  require 0.0 <= far_gain <= high, low <= near_gain, 0.0 <= near_gain <= 1e41

  claim nearness * far_gain <= farness * near_gain + slack(near_trim, far_trim, near_gain)

  bounds_compare(nearness, farness, step, near_trim, far_trim)
  prove nearness * far_gain <= nearness * high
  prove farness * low <= farness * near_gain
  prove slack(near_trim, far_trim, low) <= slack(near_trim, far_trim, near_gain)
}

proof fn bounds_compare(nearness: F64, farness: F64, step: F64, near_trim: F64, far_trim: F64) {
  require 0.0 <= nearness <= 1.0, 0.0 <= farness <= 1.0, step.abs() <= 1e41
  require near_trim.abs() <= 1e40, far_trim.abs() <= 1e40

  spec low = least(near_trim, nearness * step)
  claim nearness * most(far_trim, farness * step) <= farness * low + slack(near_trim, far_trim, low)
}

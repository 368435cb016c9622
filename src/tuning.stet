// How a table learns. Amounts are in the units of the base table's settings.
import ./numbers { Magnitude, Number, Period, Share, largest }
import ./steadiness { Steadiness }

// How far a cell's trim may go, in either direction.
pub type Limit = fixed(Magnitude) | share_of_base(Share)

pub data Tuning {
  limit: Limit,
  steadiness: Steadiness,
  // About two thirds of a correction moves into the table in this much steady time. It should be
  // several times as long as the feedback loop takes to respond.
  learning_time: Period,
  // A correction no larger than this means that the table is right. Keep it above the loop's noise.
  accuracy: Magnitude,
  // This share of the limit is the fault level. A report suggests a fault if its need, which is the
  // trim plus the correction, reaches that level and is over the accuracy.
  fault_share: Share = 0.8,
  // If this is set, a report that suggests a fault isn't learned from, and the fault is confirmed
  // once a cell's suspect time reaches this.
  confirmation_time: Period? = none,
}

internal fn Limit.for_setting(self, base: Number) -> F64 {
  claim 0.0 <= result <= largest
  claim if self is :fixed(amount) { result == amount }
  claim if self is :share_of_base(share) { result == share * base.abs() }

  match self {
    :fixed(amount) => amount
    :share_of_base(share) => share * base.abs()
  }
}

// The share of the correction that one report moves. It never passes 1, however long `elapsed` is.
internal fn Tuning.rate(self, elapsed: Duration) -> F64 {
  require elapsed >= 0s

  claim 0.0 <= result <= 1.0
  claim result == F64(elapsed.micros()) / (F64(elapsed.micros()) + F64(@learning_time.micros()))

  time = F64(elapsed.micros())
  time / (time + F64(@learning_time.micros()))
}

// Zero is left out so that a cell whose limit is zero isn't flagged from the start.
internal fn Tuning.reaches_fault_level(self, amount: F64, limit: F64) -> Bool {
  amount != 0.0 and amount.abs() >= @fault_share * limit
}

// Where the limit is zero or tiny, mere noise reaches the fault level.
internal fn Tuning.suggests_fault(self, need: F64, limit: F64) -> Bool {
  @reaches_fault_level(need, limit) and need.abs() > @accuracy
}

// What one cell of the table has learned.
import ./numbers { Magnitude, Margin, Number, Period, Share, SuspectTime }
import ./reading { Evidence }

pub type Cell {
  pub readonly limit: Magnitude,
  // This is added to the cell's base setting.
  pub readonly trim: Number = 0.0,
  // This rises while feedback has little to do near the cell, and falls while it has more.
  pub readonly confidence: Share = 0.0,
  // The trim as it was left by the last report that found the table right, close to this cell, and
  // left the cell well learned.
  pub readonly vouched_trim: Number = 0.0,
  // This rises while the reports that are nearest to this cell suggest a fault, and falls while
  // they don't. They only count if there's a confirmation time.
  pub readonly suspect_time: SuspectTime = 0s,
  // While a cell has this, nothing changes it.
  pub readonly confirmed_fault: Evidence? = none,
}
  claim @trim.abs() <= @limit
  claim if @confirmed_fault is some(evidence) { evidence.is_valid() }

internal fn Cell.blank(limit: Magnitude) -> Cell { Cell { limit } }

internal fn Cell.restore(
  limit: Magnitude,
  trim: F64,
  confidence: F64,
  vouched_trim: F64,
  suspect_time: Duration,
  confirmed_fault: Evidence?,
) -> Cell? {
  if not (-limit <= trim <= limit) { return none }
  if confirmed_fault is some(evidence) and not evidence.is_valid() { return none }
  Cell {
    limit,
    trim,
    confidence: try Share.of(confidence),
    vouched_trim: try Number.of(vouched_trim),
    suspect_time: try SuspectTime.of(suspect_time),
    confirmed_fault,
  }
}

pub fn Cell.is_well_learned(self) -> Bool {
  claim result == (@confidence > 0.5)

  @confidence > 0.5
}

// The trim that a cell has once it has taken as much of `share` as its limit allows.
internal spec fn trim_after(cell: Cell, share: F64) -> F64 {
  wanted = cell.trim + share
  if wanted > cell.limit { cell.limit } else if wanted < -cell.limit { -cell.limit } else { wanted }
}

// The largest part of `step` that a cell has room for, when it's multiplied by `nearness`.
internal spec fn step_within(cell: Cell, nearness: F64, step: F64) -> F64 {
  highest = (cell.limit - cell.trim) / nearness
  lowest = (-cell.limit - cell.trim) / nearness
  if step > highest { highest } else if step < lowest { lowest } else { step }
}

// Where `nudge` would leave the trim.
internal fn Cell.nudged_trim(self, share: F64) -> F64 { (@trim + share).clamp(-@limit, @limit) }

// Moves the trim by `share`, or by as much of it as the limit allows.
internal fn Cell.nudge(edit self, share: F64) {
  require not share.is_nan()

  claim @trim == trim_after(old self, share)
  claim share > 0.0 or @trim <= old @trim
  claim share < 0.0 or @trim >= old @trim

  @trim = @nudged_trim(share)
}

// A step is an amount for each unit of nearness. This cuts one down until the limit has room for
// the share that it gives this cell.
internal fn Cell.fit(self, step: F64, nearness: F64) -> F64 {
  require nearness > 0.0, not step.is_nan()

  claim result == step_within(self, nearness, step)
  claim 0.0 <= result <= step or step <= result <= 0.0
  claim @trim != @limit or result <= 0.0
  claim @trim != -@limit or result >= 0.0

  step.clamp((-@limit - @trim) / nearness, (@limit - @trim) / nearness)
}

// Confidence covers `rate` of the way up to the cell's nearness if the table was right, and
// otherwise loses `rate` times its nearness of what it had. On the way up, a nearness that's within
// `margin` above a half counts as a half.
spec fn confidence_after(
  cell: Cell,
  nearness: F64,
  margin: F64,
  rate: F64,
  is_accurate: Bool,
) -> F64 {
  if not is_accurate { return cell.confidence * (1.0 - rate * nearness) }

  goal = if 0.5 < nearness <= 0.5 + margin { 0.5 } else { nearness }
  if cell.confidence >= goal { return cell.confidence }
  min(cell.confidence + rate * (goal - cell.confidence), goal)
}

// A report that finds the table right close to a cell, and leaves the cell well learned, vouches
// for the trim that it leaves. Any other keeps the vouched trim, and takes all the confidence of a
// cell that would be well learned too far from it.
internal spec fn is_trust_updated(
  before: Cell,
  after: Cell,
  nearness: F64,
  margin: F64,
  rate: F64,
  is_accurate: Bool,
  accuracy: F64,
) -> Bool {
  opaque

  usual = confidence_after(before, nearness, margin, rate, is_accurate)
  if is_accurate and nearness > 0.5 + margin and usual > 0.5 {
    after.vouched_trim == after.trim and after.confidence == usual
  } else {
    after.vouched_trim == before.vouched_trim
      and after.confidence == if usual > 0.5 and is_dragged(after, accuracy) { 0.0 } else { usual }
  }
}

internal spec fn is_dragged(cell: Cell, accuracy: F64) -> Bool {
  (cell.trim - cell.vouched_trim).abs() > accuracy
}

// Updates the confidence and the vouched trim, by whether a report's correction was within the
// accuracy. Call it once the trim has moved.
internal fn Cell.update_trust(
  edit self,
  nearness: Share,
  margin: Margin,
  rate: Share,
  is_accurate: Bool,
  accuracy: Magnitude,
) {
  claim is_trust_updated(old self, self, nearness, margin, rate, is_accurate, accuracy)

  if is_accurate { @trust(nearness, margin, rate) } else { @doubt(nearness, rate) }

  // One right report isn't enough, since a correction that's swinging passes through zero.
  if is_accurate and nearness > 0.5 + margin and @is_well_learned() {
    @vouched_trim = @trim
  } else {
    // A neighbor's learning can drag a cell off while hardly denting its confidence.
    @distrust_if_dragged(accuracy)
  }
}

internal spec fn has_same_learning(before: Cell, after: Cell) -> Bool {
  identical(after.limit, before.limit)
    and identical(after.trim, before.trim)
    and identical(after.confidence, before.confidence)
    and identical(after.vouched_trim, before.vouched_trim)
}

internal spec fn has_same_suspicion(before: Cell, after: Cell) -> Bool {
  after.suspect_time == before.suspect_time
    and identical(after.confirmed_fault, before.confirmed_fault)
}

// Unless its fault was confirmed earlier, the cell is as near to its vouched trim as its limit
// allows. It has kept its confidence, unless that would leave it well learned too far from there.
internal spec fn is_taken_back(before: Cell, after: Cell, accuracy: F64) -> Bool {
  if before.confirmed_fault is not none { return has_same_learning(before, after) }

  (vouched, limit) = (before.vouched_trim, before.limit)
  after.trim == (if vouched > limit { limit } else if vouched < -limit { -limit } else { vouched })
    and after.vouched_trim == vouched
    and after.confidence
      == if before.confidence > 0.5 and is_dragged(after, accuracy) {
        0.0
      } else {
        before.confidence
      }
}

// Returns to the vouched trim, as far as the limit allows.
internal fn Cell.take_back(edit self, accuracy: Magnitude) {
  claim is_taken_back(old self, self, accuracy)

  if @has_confirmed_fault() { return }
  @trim = @vouched_trim.clamp(-@limit, @limit)
  @distrust_if_dragged(accuracy)
}

fn Cell.distrust_if_dragged(edit self, accuracy: Magnitude) {
  if @is_well_learned() and (@trim - @vouched_trim).abs() > accuracy { @confidence = 0.0 }
}

// Records that the table was right at a point. Confidence only rises as far as the point's
// nearness, since farther away a neighbor's error could be canceling this cell's.
fn Cell.trust(edit self, nearness: Share, margin: Margin, rate: Share) {
  claim @confidence == confidence_after(old self, nearness, margin, rate, true)

  // Rounding mustn't let a point that's midway between two cells vouch for one of them.
  ceiling = if nearness > 0.5 + margin { nearness } else { min(nearness, 0.5) }
  if @confidence < ceiling {
    @confidence = min(@confidence + rate * (ceiling - @confidence), ceiling)
  }
}

// Records that the table was wrong at a point.
fn Cell.doubt(edit self, nearness: Share, rate: Share) { @confidence *= 1.0 - rate * nearness }

internal fn Cell.has_confirmed_fault(self) -> Bool { @confirmed_fault is not none }

// Whether `count` would confirm a fault, given a report that suggests one.
internal fn Cell.would_confirm(self, elapsed: Duration, confirmation_time: Period) -> Bool {
  not @has_confirmed_fault() and @suspect_time + elapsed >= confirmation_time
}

// A report that suggests a fault adds its time, and confirms the fault if that's then enough. Any
// other takes its time off, down to zero.
internal spec fn is_counted(
  before: Cell,
  after: Cell,
  elapsed: Duration,
  suggests_fault: Bool,
  evidence: Evidence,
  confirmation_time: Duration,
) -> Bool {
  time = before.suspect_time
    + if suggests_fault { elapsed } else { -min(elapsed, before.suspect_time) }
  after.suspect_time == time
    and if suggests_fault and time >= confirmation_time {
      after.confirmed_fault == evidence
    } else {
      after.confirmed_fault is none
    }
}

// Counts a report's time for a fault here, or else against one.
internal fn Cell.count(
  edit self,
  elapsed: Duration,
  suggests_fault: Bool,
  evidence: Evidence,
  confirmation_time: Period,
) {
  require elapsed >= 0s, evidence.is_valid()

  claim if (old self).confirmed_fault is none {
    is_counted(old self, self, elapsed, suggests_fault, evidence, confirmation_time)
  } else {
    identical(self, old self)
  }

  if @has_confirmed_fault() { return }
  if suggests_fault and @would_confirm(elapsed, confirmation_time) { @confirmed_fault = evidence }
  @suspect_time = if suggests_fault {
    @suspect_time + elapsed
  } else {
    max(@suspect_time - elapsed, 0s)
  }
}

// If the cell had a confirmed fault, it has lost that, its suspect time and its confidence. Nothing
// else has changed.
internal spec fn is_cleared(before: Cell, after: Cell) -> Bool {
  if before.confirmed_fault is none { return identical(after, before) }
  identical(after, Cell {
    limit: before.limit,
    trim: before.trim,
    vouched_trim: before.vouched_trim,
    confidence: 0.0,
    suspect_time: 0s,
    confirmed_fault: none,
  })
}

// Returns false, and changes nothing, if the cell has no confirmed fault.
internal fn Cell.clear_fault(edit self) -> Bool {
  if not @has_confirmed_fault() { return false }
  @confirmed_fault = none
  @suspect_time = 0s
  @confidence = 0.0
  true
}

// The cell has nothing left but its limit.
internal spec fn is_forgotten(before: Cell, after: Cell) -> Bool {
  identical(after.limit, before.limit)
    and after.trim == 0.0
    and after.vouched_trim == 0.0
    and after.confidence == 0.0
    and after.suspect_time == 0s
    and after.confirmed_fault is none
}

// Starts afresh under the same limit, and returns whether that changed anything.
internal fn Cell.forget(edit self) -> Bool {
  claim is_forgotten(old self, self)
  claim if result { self != old self } else { identical(self, old self) }

  blank = Cell.blank(@limit)
  if self == blank { return false }
  self = blank
  true
}

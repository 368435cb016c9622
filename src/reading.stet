// What a controller reports, and why a report may be refused.
import ./numbers { Need, is_number }

// An operating point, such as a speed and a load.
pub data Point { x: F64, y: F64 }

// What the report that confirmed a fault showed. `need` is the interpolated trim plus the
// correction, before anything moved.
pub data Evidence { point: Point, need: F64 }

internal fn Evidence.is_valid(self) -> Bool {
  is_number(@point.x) and is_number(@point.y) and Need.of(@need) is not none
}

pub type BadReading = bad_point | bad_correction | negative_time

pub BadReading is Shown {
  fn text(self) -> Text {
    match self {
      :bad_point => "the operating point isn't a pair of numbers from -1e40 to 1e40"
      :bad_correction => "the correction isn't a number from -1e40 to 1e40"
      :negative_time => "the time since the last report is negative"
    }
  }
}

// Why a report has to be refused, or none if it needn't be.
internal fn refusal(point: Point, correction: F64, elapsed: Duration) -> BadReading? {
  if not (is_number(point.x) and is_number(point.y)) { return :bad_point }
  if not is_number(correction) { return :bad_correction }
  if elapsed < 0s { :negative_time } else { none }
}

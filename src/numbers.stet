// The kinds of number that the package works with. None of them can be NaN or infinite.

// Finite numbers can still overflow when they're added or multiplied. This bound rules that out,
// and has room for every finite F32.
pub const largest = 1e40

pub type Number = F64 where -largest <= it <= largest
pub type Magnitude = F64 where 0.0 <= it <= largest
pub type Share = F64 where 0.0 <= it <= 1.0
pub type Period = Duration where it > 0s
pub type SuspectTime = Duration where it >= 0s

// A trim plus a correction. Each can be the largest number, and interpolating the trim rounds.
pub type Need = F64 where -2.1e40 <= it <= 2.1e40

// What a report offers a cell for each unit of its nearness, which is at most four corrections.
pub type Step = F64 where -1e41 <= it <= 1e41

// Two nearnesses count as equal unless they differ by more than this. The upper bound keeps a cell
// that's plainly nearer from ever passing for an equal.
pub type Margin = F64 where 1e-12 <= it <= 1e-6

pub fn is_number(value: F64) -> Bool {
  claim result == (value.abs() <= 1e40)

  -largest <= value <= largest
}

pub fn are_numbers(values: [F64]) -> Bool { values.all(is_number) }

// A lookup table that learns lasting corrections from the effort that a feedback loop keeps
// spending at each operating point.

pub module

// A control loop can't afford to stop.
must not panic

import ./src/axis
import ./src/block
import ./src/cell
import ./src/grid
import ./src/numbers
import ./src/reading
import ./src/snapshot
import ./src/steadiness
import ./src/trim_table
import ./src/tuning

pub type TrimTable = trim_table.TrimTable
pub type Cell = cell.Cell
pub type Fault = trim_table.Fault
pub type ConfirmedFault = trim_table.ConfirmedFault
pub type Evidence = reading.Evidence

pub type Grid = grid.Grid
pub type Axis = axis.Axis
pub type GridError = grid.GridError

pub type Tuning = tuning.Tuning
pub type Limit = tuning.Limit
pub type Steadiness = steadiness.Steadiness

pub type Point = reading.Point
pub type BadReading = reading.BadReading
pub type Outcome = trim_table.Outcome
pub type Activity = trim_table.Activity

pub type Block = block.Block
pub type BadBlock = block.BadBlock

pub type Snapshot = snapshot.Snapshot
pub type SavedCell = snapshot.SavedCell
pub type RestoreError = snapshot.RestoreError

pub type Number = numbers.Number
pub type Magnitude = numbers.Magnitude
pub type Share = numbers.Share
pub type Period = numbers.Period
pub type SuspectTime = numbers.SuspectTime

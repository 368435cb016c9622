// A lookup table that learns lasting corrections from the effort that a feedback loop keeps
// spending at each operating point.

pub module

import ./src/axis
import ./src/grid
import ./src/reading

pub type Grid = grid.Grid
pub type Axis = axis.Axis
pub type GridError = grid.GridError
pub type Point = reading.Point
pub type BadReading = reading.BadReading

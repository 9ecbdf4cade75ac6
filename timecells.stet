// Reads a week of handtyped timesheet cells, and writes an explicit version for approval.

pub module

import ./src/clock

pub type Time = clock.Time

pub type Interval = clock.Interval
pub type Piece = clock.Piece

// Reads a week of handtyped timesheet cells, and writes an explicit version for approval.
// The exports are in src/: `read_week`, `write_timesheet`, `explicit_cell` and `split_at_midnight`.

pub module

// A panic would abort the payroll job.
must not panic

import ./src/choosing
import ./src/clock
import ./src/leave
import ./src/lengths
import ./src/limits
import ./src/lunch
import ./src/questions
import ./src/readings
import ./src/sheets
import ./src/timesheet
import ./src/weeks

pub type Minutes = lengths.Minutes
pub type Weekday = clock.Weekday
pub type DayIndex = clock.DayIndex
pub type Time = clock.Time
pub type Interval = clock.Interval
pub type Piece = clock.Piece
pub type LeaveKind = leave.LeaveKind
pub type Leave = leave.Leave
pub type Entry = sheets.Entry
pub type Sheet = sheets.Sheet
pub type Bounds = limits.Bounds
pub type UsualLunch = lunch.UsualLunch
pub type Limits = limits.Limits
pub type Verdict = limits.Verdict
pub type Reading = readings.Reading
pub type Candidate = choosing.Candidate
pub type Topic = questions.Topic
pub type Question = questions.Question
pub type Day = weeks.Day
pub type LeaveTotals = weeks.LeaveTotals
pub type Week = weeks.Week

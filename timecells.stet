// Reads a week of handtyped timesheet cells, and writes an explicit version for approval.

pub module

import ./src/choosing
import ./src/clock
import ./src/limits
import ./src/questions
import ./src/readings
import ./src/sheets
import ./src/lengths

pub type Minutes = lengths.Minutes

pub type DayIndex = clock.DayIndex

pub type Weekday = clock.Weekday
pub type Time = clock.Time
pub type Interval = clock.Interval
pub type Piece = clock.Piece
pub type Entry = sheets.Entry
pub type Sheet = sheets.Sheet
pub type Bounds = limits.Bounds
pub type Limits = limits.Limits
pub type Verdict = limits.Verdict
pub type Reading = readings.Reading
pub type Candidate = choosing.Candidate
pub type Topic = questions.Topic
pub type Question = questions.Question

pub data Day {
  weekday: Weekday,
  // Every plausible reading of the cell, and what became of it.
  candidates: List<Candidate>,
  // The one reading that the limits and totals leave, if they leave just one.
  chosen: Reading?,
}

pub data Week {
  // In the sheet's order.
  days: List<Day>,
  // The week's worked minutes, once every day is chosen.
  worked: Size?,
  // This is empty exactly when every day is chosen.
  questions: List<Question>,
} where days.size == 7

// Reads a week. Whatever was typed, it doesn't fail: what it can't settle comes back as questions.
export fn read_week(sheet: Sheet, shift_limits: Limits) -> Week {
  stated = sheets.parse_sheet(sheet, shift_limits)
  decision = choosing.decide(stated, shift_limits)
  asked = questions.questions_for(sheet, stated, decision)
  days = List.filled_by(7, day => Day {
    weekday: sheet.first_day.plus(day),
    candidates: decision.days[day].candidates,
    chosen: decision.days[day].chosen,
  })

  worked = total_worked(days)
  Week { days, worked, questions: asked }
}

fn total_worked(days: [Day]) -> Size? {
  var total: Size = 0
  for day in days { total += (try day.chosen).worked }
  total
}

// Reads a whole week, from what was typed to what's returned.

import ./choosing { Candidate, decide }
import ./clock { Weekday }
import ./limits { Limits }
import ./questions { Question, questions_for }
import ./readings { Reading }
import ./sheets { Sheet, parse_sheet }

pub data Day {
  weekday: Weekday,
  // Every plausible reading of the cell, and what became of it.
  candidates: List<Candidate>,
  // The one reading that the limits and totals leave, if they leave just one.
  chosen: Reading?,
}

pub data Week {
  // In the sheet's order.
  days: List<Day>,
  // The week's worked minutes, once every day is chosen.
  worked: Size?,
  // This is empty exactly when every day is chosen.
  questions: List<Question>,
} where days.size == 7

// Reads a week. Whatever was typed, it doesn't fail: what it can't settle comes back as questions.
export fn read_week(sheet: Sheet, limits: Limits) -> Week {
  stated = parse_sheet(sheet, limits)
  decision = decide(stated, limits)
  asked = questions_for(sheet, stated, decision)
  days = List.filled_by(7, day => Day {
    weekday: sheet.first_day.plus(day),
    candidates: decision.days[day].candidates,
    chosen: decision.days[day].chosen,
  })

  worked = total_worked(days)
  Week { days, worked, questions: asked }
}

fn total_worked(days: [Day]) -> Size? {
  var total: Size = 0
  for day in days { total += (try day.chosen).worked }
  total
}

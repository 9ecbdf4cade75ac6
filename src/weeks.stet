// Reads a whole week, from what was typed to what's returned.

part proofs/weeks

import ./cells { Shift }
import ./choosing { Candidate, alone_satisfies, can_satisfy, decide, is_allowed, lists, satisfies }
import ./clock { DayIndex, Weekday }
import ./leave { LeaveKind }
import ./lengths { parse_total }
import ./limits { Limits, obeys }
import ./lunch { UsualLunch }
import ./questions { Question, asks, questions_for }
import ./readings {
  Reading, accounts_for_each_minute, breaks_are_the_gaps, is_plausible, is_reading_of,
}
import ./rules {
  alone_fits, can_fit, cell_on, fits_cell, fits_sheet, has_leave_of, has_other_usual_day, leave_in,
  meets_total, repeats,
}
import ./search { makes_total }
import ./sheets {
  Sheet, Stated, StatedWeek, Total, is_cell_of, is_parse_of, is_total_of, parse_sheet,
}

pub data Day {
  weekday: Weekday,
  // The week's own copies of the cell and the total that this day was read from.
  typed_cell: List<u8>,
  typed_total: List<u8>,
  // Every plausible reading of the cell, and what became of it.
  candidates: List<Candidate>,
  // The one reading that the limits and totals leave, if they leave just one.
  chosen: Reading?,
}

// A week's minutes of each kind of leave.
pub data LeaveTotals { sick: Size, holiday: Size, bank_holiday: Size }

pub data Week {
  // In the sheet's order.
  days: List<Day>,
  // The week's own copy of the total that was stated for it.
  typed_total: List<u8>,
  // The week's worked minutes, once every day is chosen.
  worked: Size?,
  // The week's leave, once every day is chosen. None of it is in `worked`.
  leave: LeaveTotals?,
  // This is empty exactly when every day is chosen.
  questions: List<Question>,
} where days.size == 7

// Reads a week. Whatever was typed, it doesn't fail: what it can't settle comes back as questions.
// The week borrows nothing, so the sheet's text can be freed or reused as soon as this returns.
export fn read_week(sheet: Sheet, limits: Limits) -> Week {
  claim every index, day in result.days { Int(day.weekday) == (Int(sheet.first_day) + index) % 7 }

  // **The words that are kept are the ones that the hours were read from.**
  claim result.typed_total == sheet.total
  claim every index, day in result.days {
    day.typed_cell == sheet.entries[index].cell and day.typed_total == sheet.entries[index].total
  }

  // **Nobody's hours are guessed,** and a reading that alone fits is always chosen.
  claim every index, day in result.days {
    every reading: Reading {
      (day.chosen == reading) == alone_fits(sheet, limits, index, reading)
    }
  }

  // No hours are made up for a day off or of leave, or for a cell that can't be read.
  claim every index, day in result.days {
    if cell_on(sheet, index) is some(cell) {
      if cell is :blank | :off | :leave(_) { (day.chosen?.worked else 0) == 0 }
    } else {
      day.candidates.is_empty() and result.days.all(each => each.chosen is none)
    }
  }

  // **No reading is missed.** A shift's candidates are all its readings.
  claim every index, day in result.days {
    if cell_on(sheet, index) is some(:shift(shift)) {
      every reading: Reading {
        (any each in day.candidates { each.reading == reading })
          == (is_plausible(shift, limits.usual_lunch, reading)
            and has_leave_of(sheet, limits, index, shift.leave, reading))
      }
    }
  }

  // If the week can be read, those that are left are those that fit.
  claim if (any readings: List<Reading> { fits_sheet(sheet, limits, readings) }) {
    every index, day in result.days {
      every each in day.candidates {
        (each.verdict == :possible) == can_fit(sheet, limits, index, each.reading)
      }
    }
  }

  // **No time is changed.**
  claim every index, day in result.days {
    if day.chosen is some(reading) and cell_on(sheet, index) is some(:shift(shift)) {
      is_reading_of(shift, limits.usual_lunch, reading.intervals, reading.deducted)
    }
  }

  // **No minute is lost.** From a shift's start to its end, each is worked or is part of a break.
  claim every day in result.days {
    if day.chosen is some(reading) { accounts_for_each_minute(reading) }
  }

  // **No minute is paid twice.**
  claim never_overlap(result.days)

  // **The usual lunch never comes off on top of a break that I typed,** and **it's never taken off,
  // or left on, to make a total agree.**
  claim every index, day in result.days {
    if day.chosen is some(reading) and cell_on(sheet, index) is some(:shift(shift)) {
      has_just_its_break(shift, limits.usual_lunch, reading)
    }
  }

  // The limits on a break never rule a reading out for one that nobody typed. That could leave just
  // a reading that's 12 hours shorter.
  claim every index, day in result.days {
    if cell_on(sheet, index) is some(:shift(shift)) and shift.deductions.is_empty() {
      have_allowed_breaks(day.candidates, limits)
    }
  }

  // **My leave is what I typed or what my usual day gives,** and a cell with none gets none.
  claim every index, day in result.days {
    if day.chosen is some(reading) and cell_on(sheet, index) is some(cell) {
      cell is :same_as(_) | :ditto or has_leave_of(sheet, limits, index, leave_in(cell), reading)
    }
  }

  // No day is paid for more than the limits allow, however it's split between work and leave.
  claim every day in result.days {
    if day.chosen is some(reading) {
      reading.worked + (reading.leave?.minutes else 0) <= limits.worked.most
    }
  }

  // **Leave is never counted as another kind.**
  claim (result.leave is not none) == (result.worked is not none)
  claim if result.leave is some(totals) { are_totals_of(result.days, totals) }

  // **A repeat has its source's very hours,** or waits with it.
  claim every day in 0..7 {
    every source in 0..day {
      if repeats(sheet, day, source) { result.days[day].chosen == result.days[source].chosen }
    }
  }

  // A repeat is asked about if it points to no day.
  claim every index, day in result.days {
    if cell_on(sheet, index) is some(:same_as(_) | :ditto)
        and (every source in 0..index { not repeats(sheet, index, source) }) {
      asks(result.questions, day.weekday, :bad_reference)
    }
  }

  // So it is if its leave was typed on a different usual day.
  claim every index, day in result.days {
    if has_other_usual_day(sheet, limits, index) {
      day.chosen is none and asks(result.questions, day.weekday, :usual_day_differs)
    }
  }

  // **My leave is never repeated onto a day whose usual length is different.** This goes by the
  // leave that's paid, so it would catch a mistake in `has_other_usual_day`.
  claim every day in 0..7 {
    every source in 0..day {
      if repeats(sheet, day, source) and result.days[day].chosen?.leave is not none {
        limits.usual_days[Int(result.days[day].weekday)]
          == limits.usual_days[Int(result.days[source].weekday)]
      }
    }
  }

  // **What's paid is what each stated total says,** with its leave or without.
  claim every index, day in result.days {
    if day.chosen is some(reading) {
      meets_total(sheet.entries[index].total, reading.worked, reading.leave?.minutes else 0)
    }
  }

  claim if result.worked is some(total) {
    total == result.days.sum(day => day.chosen?.worked else 0)
  }

  claim if result.worked is some(total) {
    meets_total(sheet.total, total, result.days.sum(day => day.chosen?.leave?.minutes else 0))
  }

  // **Nothing is silently dropped.** A week is settled or has a question, and never both.
  claim (result.worked is not none) == result.days.all(day => day.chosen is not none)
  claim (result.worked is not none) == result.questions.is_empty()

  // Each cell or total that can't be read has a question of its own.
  claim every index, day in result.days {
    cell_on(sheet, index) is not none or asks(result.questions, day.weekday, :unreadable_cell)
  }

  claim every index, day in result.days {
    parse_total(sheet.entries[index].total) succeeds
      or asks(result.questions, day.weekday, :unreadable_total)
  }

  claim parse_total(sheet.total) succeeds or asks(result.questions, none, :unreadable_total)

  stated = parse_sheet(sheet, limits)
  proof same_weeks(sheet, limits, stated)
  decision = decide(stated, limits)
  questions = questions_for(sheet, stated, decision)
  days = List.filled_by(7, day => Day {
    weekday: sheet.first_day.plus(day),
    typed_cell: sheet.entries[day].cell,
    typed_total: sheet.entries[day].total,
    candidates: decision.days[day].candidates,
    chosen: decision.days[day].chosen,
  })

  prove are_days_of(stated, limits, days)
  proof keeps_the_readings(stated, limits, days)
  proof breaks_are_right(sheet, limits, stated, days)
  proof repeats_agree(stated, limits, days)
  proof days_never_overlap(stated, limits, days)
  proof makes_week_total(stated, limits, days)

  worked = total_worked(days)
  leave = total_leave(days)
  Week { days, typed_total: sheet.total, worked, leave, questions }
}

// Whether a shift loses the break that was typed, as a length or as a gap, and no more. With
// neither, the time from its start to its end alone decides whether it loses the usual lunch.
spec fn has_just_its_break(shift: Shift, lunch: UsualLunch, reading: Reading) -> Bool {
  opaque

  if not shift.deductions.is_empty() { return shift.deductions.has(reading.deducted) }
  if not reading.breaks.is_empty() { return reading.deducted == 0 }
  span = (reading.intervals.last()?.end else 0) - (reading.intervals.first()?.start else 0)
  reading.worked == if span > lunch.for_shifts_over { span - lunch.minutes } else { span }
}

spec fn have_allowed_breaks(candidates: [Candidate], limits: Limits) -> Bool {
  opaque

  every each in candidates {
    each.reading.deducted == 0
      or limits.deducted.least <= each.reading.deducted <= limits.deducted.most
  }
}

spec fn never_overlap(days: [Day]) -> Bool {
  opaque

  every later in 0..days.size {
    every earlier in 0..later {
      if days[earlier].chosen is some(first) and days[later].chosen is some(second) {
        every a in first.intervals {
          every b in second.intervals { earlier * 1440 + a.end <= later * 1440 + b.start }
        }
      }
    }
  }
}

fn total_worked(days: [Day]) -> Size? {
  require days.size == 7
  claim (result is not none) == days.all(day => day.chosen is not none)
  claim if result is some(sum) { sum == days.sum(day => day.chosen?.worked else 0) }

  var total: Size = 0
  for day in days { total += (try day.chosen).worked }
  total
}

spec fn minutes_of(kind: LeaveKind, day: Day) -> Int {
  if day.chosen?.leave is some(leave) and leave.kind == kind { leave.minutes } else { 0 }
}

spec fn are_totals_of(days: [Day], totals: LeaveTotals) -> Bool {
  totals.sick == days.sum(day => minutes_of(:sick, day))
    and totals.holiday == days.sum(day => minutes_of(:holiday, day))
    and totals.bank_holiday == days.sum(day => minutes_of(:bank_holiday, day))
}

fn total_leave(days: [Day]) -> LeaveTotals? {
  require days.size == 7
  claim (result is not none) == days.all(day => day.chosen is not none)
  claim if result is some(sums) { are_totals_of(days, sums) }

  var totals = LeaveTotals { sick: 0, holiday: 0, bank_holiday: 0 }
  for day in days {
    leave = (try day.chosen).leave else continue
    match leave.kind {
      :sick => totals.sick += leave.minutes
      :holiday => totals.holiday += leave.minutes
      :bank_holiday => totals.bank_holiday += leave.minutes
    }
  }

  totals
}

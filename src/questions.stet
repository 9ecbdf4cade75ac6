// Works out what to ask about a week that isn't settled.

import ./choosing { Choice, Decision, Obstacle, has_readable_totals }
import ./clock { DayIndex, Weekday }
import ./lengths { length_text }
import ./search { Tally }
import ./sheets { CellFault, Entry, Sheet, Stated, StatedWeek }
import ./tokens { Unreadable }

pub type Topic =
  | unreadable_cell
  | unreadable_total
  // A "same as" or a ditto doesn't point to an earlier cell that's filled in.
  | bad_reference
  // The times don't fit in 24 hours from a start on the cell's day, or aren't overnight as the cell
  // says, or the break leaves no work.
  | impossible_times
  | outside_limits
  | day_total_differs
  // A shift can't follow the days before it.
  | clashing_days
  | week_total_differs
  | several_readings
  // The leave doesn't come to a whole number of minutes above 0.
  | no_leave_length
  // A repeat's leave was typed on a day whose usual length differs from its own.
  | usual_day_differs

// `day` is none for a question about the week's total.
pub data Question { day: Weekday?, topic: Topic, text: Text }

pub spec fn asks(questions: [Question], day: Weekday?, topic: Topic) -> Bool {
  any question in questions { question.day == day and question.topic == topic }
}

// Whether each fault in a day's own text is asked about, under that day.
pub spec fn asks_about_faults(questions: [Question], weekday: Weekday, day: Stated) -> Bool {
  (if day.cell_fault is some(:unreadable(_)) { asks(questions, weekday, :unreadable_cell) })
    and (if day.cell_fault is some(:bad_reference) { asks(questions, weekday, :bad_reference) })
    and (if day.cell_fault is some(:usual_day_differs) {
      asks(questions, weekday, :usual_day_differs)
    })
    and (if day.total.fault is not none { asks(questions, weekday, :unreadable_total) })
}

pub spec fn is_clear(stated: Stated, choice: Choice) -> Bool {
  stated.cell_fault is none and stated.total.fault is none and choice.count_left() == 1
}

pub spec fn needs_no_answer(stated: Stated, choice: Choice) -> Bool {
  choice.count_left() == 1 or (stated.same_as is not none and choice.count_left() > 1)
}

pub fn questions_for(sheet: Sheet, stated: StatedWeek, decision: Decision) -> List<Question> {
  claim if result.is_empty() {
    has_readable_totals(stated)
      and decision.obstacle is none | some(:unreadable_total)
      and every day in 0..7 { needs_no_answer(stated.days[day], decision.days[day]) }
  }

  claim if decision.obstacle is none
      and stated.total.fault is none
      and (every day in 0..7 { is_clear(stated.days[day], decision.days[day]) }) {
    result.is_empty()
  }

  claim every day in 0..7 {
    asks_about_faults(result, sheet.first_day.plus(day), stated.days[day])
  }

  claim if stated.total.fault is not none { asks(result, none, :unreadable_total) }

  var questions = List<Question>()
  for day in 0..7 {
    invariant if questions.is_empty() {
      every done in 0..day {
        needs_no_answer(stated.days[done], decision.days[done])
          and stated.days[done].total.fault is none
      }
    }

    invariant every done in 0..day {
      asks_about_faults(questions, sheet.first_day.plus(done), stated.days[done])
    }

    weekday = sheet.first_day.plus(day)
    if cell_question(sheet, day, stated, decision) is some((topic, text)) {
      questions.push(Question { day: weekday, topic, text })
    }

    if stated.days[day].total.fault is some(fault) {
      questions.push(total_question(weekday, sheet.entries[day].total, fault))
    }
  }

  if stated.total.fault is some(fault) { questions.push(total_question(none, sheet.total, fault)) }
  if decision.obstacle is some(obstacle)
      and week_question(sheet, obstacle, decision) is some(question) {
    questions.push(question)
  }

  questions
}

fn cell_question(
  sheet: Sheet,
  day: DayIndex,
  week: StatedWeek,
  decision: Decision,
) -> (Topic, Text)? {
  entry = sheet.entries[day]
  if week.days[day].cell_fault is some(fault) { return fault_question(entry, fault) }

  choice = decision.days[day]
  if choice.count_left() == 1 or waits_for_its_source(day, week, decision) { return none }
  readings_question(entry, choice)
}

fn fault_question(entry: Entry, fault: CellFault) -> (Topic, Text) {
  cell = quoted(entry.cell)
  match fault {
    :unreadable(place) =>
      (:unreadable_cell, "{cell} {unreadable_text(place)}. What were the hours?")
    :bad_reference => (
      :bad_reference,
      "{cell} doesn't point to an earlier day that's filled in. What were the hours?",
    )
    :no_leave_length => (
      :no_leave_length,
      "{cell} has leave that doesn't come to a whole number of minutes above 0. How long was the leave?",
    )
    :usual_day_differs => (
      :usual_day_differs,
      "{cell} repeats leave from a day whose usual length is different. How long was the leave?",
    )
  }
}

// A repeat's hours are its source's to settle, so it's only asked about a total of its own.
fn waits_for_its_source(day: DayIndex, week: StatedWeek, decision: Decision) -> Bool {
  source = week.days[day].same_as else return false
  choice = decision.days[day]
  if choice.count_left() > 1 { return true }

  has_own_wrong_total = choice.candidates.any(each => each.verdict == :day_total_differs)
    and week.days[day].total != week.days[source].total
  decision.days[source].count_left() == 0 and not has_own_wrong_total
}

// Says why a cell that was understood has several readings left, or none.
fn readings_question(entry: Entry, choice: Choice) -> (Topic, Text) {
  cell = quoted(entry.cell)
  left = choice.count_left()
  if left > 1 {
    return (:several_readings, "{cell} can be read in {left} ways. Which is right?")
  }

  if choice.candidates.is_empty() {
    return (
      :impossible_times,
      "{cell} contradicts itself, doesn't fit in 24 hours from a start that day, or has a break that leaves no work. What were the hours?",
    )
  }

  within_limits = choice.candidates.filter(each => each.verdict == :day_total_differs)
  if within_limits.is_empty() {
    return (:outside_limits, "{cell} has no reading within the shift limits. What were the hours?")
  }

  lengths = figures(within_limits.map(each => Tally {
    worked: each.reading.worked,
    leave: each.reading.leave_minutes(),
  }))

  total = quoted(entry.total)
  (:day_total_differs, "{cell} comes to {lengths}, but its total says {total}. Which is right?")
}

fn total_question(day: Weekday?, typed: [u8], fault: Unreadable) -> Question {
  text = "The total {quoted(typed)} {unreadable_text(fault)}. What should it be?"
  Question { day, topic: :unreadable_total, text }
}

// Returns none if the obstacle is one day's own, and so has been asked about.
fn week_question(sheet: Sheet, obstacle: Obstacle, decision: Decision) -> Question? {
  match obstacle {
    :unreadable_total => none
    :stuck(day) => {
      if decision.days[day].count_left() == 0 { return none }
      cell = quoted(sheet.entries[day].cell)
      text = "{cell} starts too soon after an earlier shift, or can't match the day that it repeats. What were the hours?"
      Question { day: sheet.first_day.plus(day), topic: :clashing_days, text }
    }
    :total_differs(others) => {
      text = "The days come to {figures(others.keys())}, but the total says {quoted(sheet.total)}. Which is right?"
      Question { day: none, topic: :week_total_differs, text }
    }
  }
}

fn unreadable_text(fault: Unreadable) -> Text {
  word = fault.near else return "stops short"
  "can't be read at {quoted(word)}"
}

// A total may have counted leave or not, so where there's some, this gives both.
fn figures(tallies: [Tally]) -> Text {
  worked = alternatives(tallies.map(tally => tally.worked))
  if tallies.all(tally => tally.leave == 0) { return worked }
  "{worked} without leave, and {alternatives(tallies.map(tally => tally.worked + tally.leave))} with it"
}

fn alternatives(lengths: [Size]) -> Text {
  var distinct = lengths.sorted()
  distinct.dedup()
  distinct.map(minutes => length_text(minutes)).join(" or ")
}

// Shows typed text on one line, so that a cell can't pass for other lines of a timesheet.
pub fn quoted(typed: [u8]) -> Text {
  var text = "\""
  for char in typed.trim().utf8_lossy().chars {
    text.push_char(
      if char.is_space() { ' ' } else if char.is_unsafe_to_print() { '\u{fffd}' } else { char }
    )
  }

  text + "\""
}

import ./clock { Interval }
import ./hours { times_of }
import ./limits { Bounds }
import ./lunch { UsualLunch }
import ./questions { Topic }
import ./samples { anything, office, office_with_lunch, sheet_of }
import ./timesheet { explicit_cell }

const short_friday = Limits { ..office, usual_days: [450, 450, 450, 450, 300, 0, 0] }

// `sheet_of` says how the lines are written.
fn week_of(
  lines: [Str],
  total: Str = "",
  rules: Limits = office,
  first_day: Weekday = :monday,
) -> Week {
  read_week(sheet_of(lines, total, first_day), rules)
}

// The questions, in full.
fn Week.asked(self) -> List<Text> {
  @questions.map(
    question => "{question.day?.short else "Week"} {question.topic.name}: {question.text}"
  )
}

fn Week.topics(self) -> List<(Weekday?, Topic)> {
  @questions.map(question => (question.day, question.topic))
}

fn Week.topics_on(self, weekday: Weekday) -> List<Topic> {
  @questions.filter(question => question.day == weekday).map(question => question.topic)
}

// A day's chosen reading, as in "210 worked from 22:00 less 30, 240 holiday". The hours count on
// past 24, so 26:00 is 2am the next day.
fn Week.paid(self, weekday: Weekday = :monday) -> Text {
  reading = @days[@days[0].weekday.days_until(weekday)].chosen else return "not chosen"
  var text = "{reading.worked} worked"
  if reading.intervals.first() is some(first) {
    text.add(" from {first.start / 60}:{(first.start % 60).zero_pad(2)}")
  }

  if reading.deducted > 0 { text.add(" less {reading.deducted}") }
  if reading.leave is some(leave) { text.add(", {leave.minutes} {leave.kind.label}") }
  text
}

// The starts and ends of each of the first day's candidates.
fn Week.candidate_times(self) -> List<List<Int>> {
  @days[0].candidates.map(each => times_of(each.reading.intervals))
}

// The minutes worked in each of the first day's candidates that's still possible.
fn Week.possible_lengths(self) -> List<Int> {
  @days[0].candidates
    .filter(each => each.verdict == :possible)
    .map(each => Int(each.reading.worked))
}

// ---- Whole weeks, and their questions ----

test "the spec's examples make a settled week" {
  week = week_of(["9-1, 2-530 = 7.5", "same as Mon", "10-6 nights less 30"], "22:30")
  expect week.questions.is_empty() and week.worked == 1350

  monday = week.days[0].chosen else panic("Monday isn't chosen")
  expect monday.intervals == [Interval { start: 540, end: 780 }, Interval { start: 840, end: 1050 }]
  expect monday.breaks == [Interval { start: 780, end: 840 }]
  expect week.days[0].candidates.size == 8
  expect week.days[1].chosen == monday
  expect week.days[2].chosen == Reading {
    intervals: [Interval { start: 1320, end: 1800 }],
    breaks: [],
    deducted: 30,
    worked: 450,
  }
}

test "a blank week is settled, with no hours" { expect week_of([], rules: anything).worked == 0 }

test "each of a day's problems has its own question" {
  for (line, question) in [
    (
      "maternity",
      `unreadable_cell: "maternity" can't be read at "maternity". What were the hours?`,
    ),
    ("9-", `unreadable_cell: "9-" stops short. What were the hours?`),
    ("9-5 = 8ish", `unreadable_total: The total "8ish" can't be read at "ish". What should it be?`),
    (
      "as Fri",
      `bad_reference: "as Fri" doesn't point to an earlier day that's filled in. What were the hours?`,
    ),
    (
      "9am-5pm less 9h",
      `impossible_times: "9am-5pm less 9h" contradicts itself, doesn't fit in 24 hours from a start that day, or has a break that leaves no work. What were the hours?`,
    ),
    (
      "6am-11pm",
      `outside_limits: "6am-11pm" has no reading within the shift limits. What were the hours?`,
    ),
    (
      "7-8 = 12",
      `day_total_differs: "7-8" comes to 1h or 13h, but its total says "12". Which is right?`,
    ),
    ("= 8", `day_total_differs: "" comes to 0m, but its total says "8". Which is right?`),
    ("7-8", `several_readings: "7-8" can be read in 2 ways. Which is right?`),
  ] {
    expect week_of([line]).asked() == ["Mon {question}"]
    expect week_of([line]).worked is none
  }
}

test "so has each of a week's" {
  expect week_of(["9-5"], "forty").asked()
    == [`Week unreadable_total: The total "forty" can't be read at "forty". What should it be?`]
  expect week_of(["9-5", "9-5"], "16.5").asked()
    == [`Week week_total_differs: The days come to 16h, but the total says "16.5". Which is right?`]
  expect week_of(["10-6 nights", "9-5"]).asked() == [
    `Tue clashing_days: "9-5" starts too soon after an earlier shift, or can't match the day that it repeats. What were the hours?`,
  ]
}

test "all the problems are asked about at once" {
  expect week_of(["maternity", "7-8", "9-5 = 7"]).topics() == [
    (:monday, :unreadable_cell),
    (:tuesday, :several_readings),
    (:wednesday, :day_total_differs),
  ]
}

test "each question names its own day, whichever day the week begins on" {
  expect week_of(["10-6 nights", "9-5", "7-8"], first_day: :saturday).topics()
    == [(:monday, :several_readings), (:sunday, :clashing_days)]
}

test "no day is paid while a cell can't be read or the week doesn't add up" {
  (tuesday, total) = each(("maternity", ""), ("9-5 = 7", ""), ("9-5", "15"))
  week = week_of(["9am-5pm", tuesday], total)
  expect week.days.all(day => day.chosen is none)
}

// ---- Stops, commas and cells that were cut short ----

test "a row of dots, or a lone one, is asked about" {
  expect week_of([each("9am-1pm...", "off..", ".")]).topics() == [(:monday, :unreadable_cell)]
  expect week_of([each("9-5 = 8h...", "9-5 =.")]).topics() == [(:monday, :unreadable_total)]
}

test "a full stop can end a cell or a total, even with a space after it" {
  expect week_of([each("9-5.", "9-5. ", "9-5.\r\n", "9-5. = 8. ")]).topics().is_empty()
}

test "a stop between a word and a digit is asked about, and isn't a decimal point" {
  expect week_of([each("9-5 less.60", "9-5 minus.5", "9-5 less..60")]).topics()
    == [(:monday, :unreadable_cell)]
}

test "a space shows whether a stop belongs to the word or to the number" {
  expect week_of([each("9-5 less .5", "9-5 less. 30")]).paid() == "450 worked from 9:00 less 30"
}

test "a cell that was cut short is asked about, and isn't paid" {
  cell = each("9-1,", "9-1 /", "9-1, 2-5;", "10-6 nights,", "9-5 less 30,")
  line = cell + each("", "\n")
  expect week_of([line]).asked()
    == ["Mon unreadable_cell: \"{cell}\" stops short. What were the hours?"]
  expect week_of([line]).worked is none
}

test "a comma can come before a break" {
  expect week_of(["9-5, less 30"]).paid() == "450 worked from 9:00 less 30"
}

// ---- Placing a shift's times ----

test "12am is midnight, 12pm is noon, and what follows a stop is minutes" {
  expect week_of(["9-12am"]).paid() == "180 worked from 21:00"
  expect week_of(["4-12pm"]).paid() == "480 worked from 4:00"
  expect week_of(["9.00-17.50"]).paid() == "530 worked from 9:00"
}

test "a shift that names some other day is asked about" {
  expect week_of([each("Sun 10pm-6am", "Tue 1pm-5pm", "Wed 9-5")]).topics()
    == [(:monday, :impossible_times)]
}

test "an overnight shift is never paid as an evening" {
  // From 5pm to 8am is longer than these limits allow.
  expect week_of(["5-8 overnight"]).topics() == [(:monday, :outside_limits)]
  expect week_of([each("5pm-8pm overnight", "6pm-midnight overnight")]).topics()
    == [(:monday, :impossible_times)]
  expect week_of(["7-8 overnight"]).worked == 13 * 60
  expect week_of([each("10-6 overnight", "12-8 overnight")]).worked == 8 * 60
}

test "a night shift can start after midnight, and intervals are taken in the order typed" {
  expect week_of(["2-8 overnight"]).paid() == "360 worked from 26:00"
  expect week_of(["3-11 nights"]).paid() == "480 worked from 27:00"
  expect week_of(["2-530, 9-1"]).paid() == "450 worked from 14:00"
}

test "the limits settle a shift's length with no total, unless they allow both lengths" {
  expect week_of(["7-730"]).paid() == "750 worked from 7:00"

  shorter = Limits { ..office, worked: Bounds { least: 30, most: 13 * 60 } }
  expect week_of(["7-730"], rules: shorter).topics() == [(:monday, :several_readings)]
}

test "the limits count the break and the leave, so either can change a shift by twelve hours" {
  expect week_of(["9-1015"]).paid() == "75 worked from 9:00"
  expect week_of(["9-1015 less 20"]).paid() == "775 worked from 9:00 less 20"
  expect week_of(["7-8, sick 1h"]).paid() == "60 worked from 7:00, 60 sick"
}

test "the rest between shifts settles a day with no total, or gets it a question" {
  expect week_of(["Tue: 6-7pm"]).asked()
    == [`Tue several_readings: "6-7pm" can be read in 2 ways. Which is right?`]
  expect week_of(["2pm-11pm", "6-7pm"]).paid(:tuesday) == "60 worked from 18:00"
  expect week_of(["2pm-11pm", "7am-2pm"]).paid(:tuesday) == "420 worked from 7:00"
  expect week_of(["2pm-11pm", "6am-2pm"]).topics() == [(:tuesday, :clashing_days)]
}

// ---- The 24-hour clock ----

test "a long day on the 24-hour clock is never paid as a short evening" {
  line = each("1000-2330", "1000-2330 = 1.5")
  expect week_of([line]).candidate_times() == [[10 * 60, 23 * 60 + 30]]
  expect week_of([line]).topics() == [(:monday, :outside_limits)]

  longer = Limits { ..office, worked: Bounds { least: 60, most: 14 * 60 } }
  expect week_of(["1000-2330"], rules: longer).paid() == "810 worked from 10:00"
}

test "1230 on the 24-hour clock is in the afternoon, whatever the total says" {
  expect week_of(["1230-1330"]).paid() == "60 worked from 12:30"
  expect week_of(["1230-1330 = 13"]).topics() == [(:monday, :day_total_differs)]
}

test "hours on the 24-hour clock that are outside the limits are asked about" {
  expect week_of(["1230-1300"]).candidate_times() == [[12 * 60 + 30, 13 * 60]]
  expect week_of(["10:00-06:00"]).candidate_times() == [[10 * 60, 30 * 60]]
  expect week_of([each("1230-1300", "10:00-06:00", "10:00-06:00 nights")]).topics()
    == [(:monday, :outside_limits)]
}

test "a short time, one with its own mark, and a cell with no 24-hour time keep their meanings" {
  expect week_of(["10:00-05:30pm"]).paid() == "450 worked from 10:00"
  expect week_of(["2200-6"]).paid() == "480 worked from 22:00"
  expect week_of(["1800-12:00 midnight"]).paid() == "360 worked from 18:00"
  expect week_of(["1000-600"]).paid() == "480 worked from 10:00"
  expect week_of(["2300-12"]).asked()
    == [`Mon several_readings: "2300-12" can be read in 2 ways. Which is right?`]
}

test "a long day on the 24-hour clock isn't a short evening, though it lacks its leading zero" {
  cell = each("8:00-22:00", "8.00-22.00", "800-2200")
  line = cell + each("", " = 2")
  expect week_of([line]).candidate_times() == [[8 * 60, 22 * 60]]
  expect week_of([line]).topics() == [(:monday, :outside_limits)]

  longer = Limits { ..office, worked: Bounds { least: 60, most: 14 * 60 } }
  expect week_of([cell], rules: longer).paid() == "840 worked from 8:00"
}

test "a three-digit end after an hour over 12 is in the morning" {
  expect week_of(["17:00-7:00"]).candidate_times() == [[17 * 60, 31 * 60]]
  expect week_of(["13:00-5:00"]).candidate_times() == [[13 * 60, 29 * 60]]
  expect week_of([each("17:00-7:00", "13:00-5:00")]).topics() == [(:monday, :outside_limits)]
}

test "13 hours on the 24-hour clock need no total, and no leading zero" {
  expect week_of(["7:00-20:00"]).paid() == "780 worked from 7:00"
  expect week_of(["18:00-7:00"]).paid() == "780 worked from 18:00"
}

test "too short a rest doesn't move a three-digit start to the evening" {
  lines = ["2pm-11pm", "6:00-19:00"]
  expect week_of(lines).topics() == [(:tuesday, :clashing_days)]
  expect week_of(lines).days.all(day => day.chosen is none)
}

test "a three-digit time needs an hour over 12 to mark it, and a bare hour is never marked" {
  expect week_of(["8:00-17:00"]).paid() == "540 worked from 8:00"
  expect week_of(["22:00-6:00"]).paid() == "480 worked from 22:00"
  expect week_of(["08:30-5:00"]).paid() == "510 worked from 8:30"
  expect week_of([each("1300-5", "13:00-5:00pm")]).paid() == "240 worked from 13:00"
  expect week_of(["8-22"]).paid() == "120 worked from 20:00"
}

test "a leading zero doesn't mark a three-digit start, so it can be in the evening" {
  expect week_of(["8:00-0:30"]).paid() == "270 worked from 20:00"
  expect week_of(["08:00-0:30"]).candidate_times() == [[8 * 60, 24 * 60 + 30]]
  expect week_of(["08:00-0:30"]).topics() == [(:monday, :outside_limits)]
}

test "a cell that mixes the two clocks is read as night work" {
  expect week_of(["13:00-2:00"]).paid() == "780 worked from 13:00"
  expect week_of(["9:00-13:00, 2:00-5:00"]).candidate_times()
    == [[9 * 60, 13 * 60, 26 * 60, 29 * 60]]
  expect week_of(["9:00-13:00, 2:00-5:00"]).topics() == [(:monday, :outside_limits)]
}

// ---- Breaks, and the usual lunch ----

test "a less comes off besides any gap" {
  expect week_of(["9-12, 1-5 less 1h lunch"]).paid() == "360 worked from 9:00 less 60"
}

test "one decimal place is only tenths of an hour" {
  reading = week_of(["9-5 less 0.3"]).days[0].chosen else panic("not chosen")
  expect reading.worked == 462 and explicit_cell(reading, :monday) == "9:00am to 5:00pm less 18m"
  expect week_of(["sick 7.3h"]).paid() == "0 worked, 438 sick"
    and week_of(["sick 7.3h"]).topics().is_empty()
}

test "no lunch and no break are read at a workplace with no usual lunch" {
  expect week_of([each("9-5 no lunch", "9-5, no break")]).paid() == "480 worked from 9:00"
  expect week_of(["10-6 no lunch, nights"]).paid() == "480 worked from 22:00"
}

test "no lunch can't be read without a shift of its own, or beside another break" {
  for (lines, day) in [
    ([each("no lunch", "9-1 no", "9-1 no lunch less 30", "sick no lunch"), ""], Weekday.monday),
    (["9-5", "same as Mon no lunch"], :tuesday),
  ] {
    expect week_of(lines, rules: office_with_lunch).topics() == [(some(day), Topic.unreadable_cell)]
  }
}

test "a shift has the usual lunch only if it's over the length" {
  expect week_of(["9-3"], rules: office_with_lunch).paid() == "360 worked from 9:00"
  expect week_of(["9-301"], rules: office_with_lunch).paid() == "331 worked from 9:00 less 30"
  expect week_of([each("9-1", "9-1 no lunch", "9-1, no break")], rules: office_with_lunch).paid()
    == "240 worked from 9:00"
}

test "a cell that states a break has that break alone" {
  expect week_of(["9-5 less 45"], rules: office_with_lunch).paid() == "435 worked from 9:00 less 45"
  expect week_of(["9-5 less 15"], rules: office_with_lunch).paid() == "465 worked from 9:00 less 15"
  worked_through = each("9-5 less 0", "9-5 no lunch", "9-5 no break")
  expect week_of([worked_through], rules: office_with_lunch).paid() == "480 worked from 9:00"
  expect week_of(["9-5 less 9h"], rules: office_with_lunch).paid() == "not chosen"
}

test "any gap is a break, but intervals that touch have none" {
  expect week_of(["9-1, 2-530"], rules: office_with_lunch).paid() == "450 worked from 9:00"
  expect week_of(["9-1, 101-5"], rules: office_with_lunch).paid() == "479 worked from 9:00"
  expect week_of(["8-12, 12-4"], rules: office_with_lunch).paid() == "450 worked from 8:00 less 30"
}

test "each reading of a cell has the usual lunch or not, before the limits and totals see it" {
  expect week_of(["7-8"], rules: office_with_lunch).possible_lengths() == [60, 750]
  expect week_of(["7-830"], rules: office_with_lunch).possible_lengths() == [90, 780]
  expect week_of(["7-8 = 12.5"], rules: office_with_lunch).paid() == "750 worked from 7:00 less 30"
  expect week_of(["7-8 = 13"], rules: office_with_lunch).asked() == [
    `Mon day_total_differs: "7-8" comes to 1h or 12h30m, but its total says "13". Which is right?`,
  ]

  // The second interval starts as the first ends, or 12 hours later.
  wide = Limits { ..anything, usual_lunch: office_with_lunch.usual_lunch }
  expect week_of(["8am-12, 12-4"], rules: wide).possible_lengths() == [450, 1170, 480, 1170]
}

test "the usual lunch has to leave some work" {
  longest = Limits { ..office, usual_lunch: UsualLunch { minutes: 120, for_shifts_over: 0 } }
  expect week_of(["9am-11am"], rules: longest).topics() == [(:monday, :impossible_times)]
}

test "the rest of a day is what's left after the usual lunch, and leave never has one" {
  for (line, expected) in [
    ("8-230, sick rest of day", "360 worked from 8:00 less 30, 90 sick"),
    ("9-1, half day hol", "240 worked from 9:00, 225 holiday"),
    ("sick", "0 worked, 450 sick"),
  ] {
    expect week_of([line], rules: office_with_lunch).paid() == expected
  }
}

// ---- Leave ----

test "a day of leave is its length, or the usual day, or half of that" {
  expect week_of(["4h sick"]).paid() == "0 worked, 240 sick"
  expect week_of(["B/H"]).paid() == "0 worked, 450 bank holiday"
  expect week_of(["1/2 day holiday"]).paid() == "0 worked, 225 holiday"
  expect week_of([each("off", "rest")]).paid() == "0 worked"
  expect week_of(["sick 7.30 hrs"]).asked()
    == [`Mon several_readings: "sick 7.30 hrs" can be read in 2 ways. Which is right?`]
}

test "the usual day is the weekday's, whichever day the week begins on" {
  first_day = each(Weekday.all)
  week = week_of(["Fri: holiday"], rules: short_friday, first_day: first_day)
  expect week.paid(:friday) == "0 worked, 300 holiday"
}

test "leave that isn't a whole number of minutes above 0 is asked about" {
  expect week_of(["sick 0h"]).asked() == [
    `Mon no_leave_length: "sick 0h" has leave that doesn't come to a whole number of minutes above 0. How long was the leave?`,
  ]

  expect week_of(["Sat: sick 4h"]).paid(:saturday) == "0 worked, 240 sick"
  expect week_of([each("Sat: sick", "Sat: half day sick")]).topics()
    == [(:saturday, :no_leave_length)]

  odd = Limits { ..office, usual_days: [445; 7] }
  expect week_of(["half day holiday"], rules: odd).topics() == [(:monday, :no_leave_length)]
}

test "the limits on time worked apply to a day of leave" {
  expect week_of([each("sick 14h", "sick 781m", "sick 59m")]).topics()
    == [(:monday, :outside_limits)]
  expect week_of([each("sick 13h", "sick 1h")]).topics().is_empty()
}

test "leave clashes with no shift, and doesn't stop two shifts from clashing" {
  expect week_of(["10-6 nights", "bank hol", "midnight-8"]).topics().is_empty()
  expect week_of(["Tue 11am-11:30pm", "sick", "midnight-8"]).topics()
    == [(:wednesday, :clashing_days)]
}

test "leave that could mean something else can't be read" {
  cell = each(
    "sick 9-1",
    "9-1 sick",
    "9-1, sick",
    "9-5 bank holiday",
    "holiday 0.5",
    "sick 2",
    "half day",
    "sick rest of day",
    "sick 2h, holiday 2h",
    "9-11, sick 2h, 1-5",
    "sick,",
    "maternity",
  )

  expect week_of([cell]).topics() == [(:monday, :unreadable_cell)]
  expect week_of(["9-5", "same as Mon, sick 2h"]).topics() == [(:tuesday, :unreadable_cell)]
}

test "a part day has its work and its leave, and the limits count both" {
  expect week_of(["9-930 then sick rest of day"]).paid() == "30 worked from 9:00, 420 sick"
  expect week_of(["7-8, sick rest of day"]).paid() == "60 worked from 7:00, 390 sick"
  expect week_of(["half day holiday, 1-5"]).paid() == "240 worked from 13:00, 225 holiday"
  expect week_of(["10-2 nights less 30 + 4h holiday"]).paid()
    == "210 worked from 22:00 less 30, 240 holiday"
  expect week_of(["9-5, sick 7h30m"]).topics() == [(:monday, :outside_limits)]
}

test "leave is paid on top of a full day" {
  expect week_of(["9-5, sick 2h"]).paid() == "480 worked from 9:00, 120 sick"
  expect week_of(["9-5, sick 2h"], rules: office_with_lunch).paid()
    == "450 worked from 9:00 less 30, 120 sick"
}

test "a day with no rest left is asked how long the leave was, unless its times are impossible" {
  cell = each("9-5, sick rest of day", "9-430, sick rest of day", "9-1, sick 0h")
  expect week_of([cell]).topics() == [(:monday, :no_leave_length)]
  expect week_of([each("9am-5pm less 9h, sick 2h", "Wed 9-1, sick rest of day")]).topics()
    == [(:monday, :impossible_times)]
}

test "leave that a less may cover is asked about, and isn't paid on top of the shift" {
  expect week_of(["9-5 less 30m lunch and 2h sick"]).asked() == [
    `Mon unreadable_cell: "9-5 less 30m lunch and 2h sick" can't be read at "and". What were the hours?`,
  ]

  cell = each("9-5 minus 30 & sick 2h", "9-1 less 15 and half day hol", "9-1 less 0 and 2h sick")
  expect week_of([cell]).topics() == [(:monday, :unreadable_cell)]
}

test "leave that no less can cover is paid beside the shift" {
  expect week_of(["9-1 less 15{each(",", " +", " then")} half day hol"]).paid()
    == "225 worked from 9:00 less 15, 225 holiday"
  expect week_of([each("9-1 and 2h sick", "9-1 no lunch and 2h sick")]).paid()
    == "240 worked from 9:00, 120 sick"
  expect week_of(["2h sick and 11-5 less 30"]).paid() == "330 worked from 11:00 less 30, 120 sick"
}

// ---- Totals ----

test "a total under an hour can be typed as 24-hour times are" {
  expect week_of(["0900-0945 = 0045"], "045", anything).worked == 45
}

test "a day's total can count its leave, or leave it out" {
  expect week_of([each("sick = 0", "sick = 7.5", "sick 7.30 hrs = 7.5")]).paid()
    == "0 worked, 450 sick"
  expect week_of(["sick 7.30 hrs = 0"]).topics() == [(:monday, :several_readings)]
  expect week_of(["sick = 8"]).asked() == [
    `Mon day_total_differs: "sick" comes to 0m without leave, and 7h30m with it, but its total says "8". Which is right?`,
  ]
}

test "a part day's total is its work, or its work and leave, but never its leave alone" {
  expect week_of([each("9-1, sick 2h = 4", "9-1, sick 2h = 6")]).paid()
    == "240 worked from 9:00, 120 sick"
  expect week_of(["9-1, sick 2h = 2"]).topics() == [(:monday, :day_total_differs)]
}

test "a week's total settles a day, whether or not it counts leave" {
  expect week_of(["7-8", "sick"], "13").paid() == "780 worked from 7:00"
  expect week_of(["7-8", "sick"], "8.5").paid() == "60 worked from 7:00"
  expect week_of(["sick 7.30 hrs = 0"], "7.5").paid() == "0 worked, 450 sick"
}

test "a total that one reading meets with leave, and another without, settles nothing" {
  lines = ["7-8", "sick 6h", "sick 6h"]
  expect week_of(lines, "13").asked()
    == [`Mon several_readings: "7-8" can be read in 2 ways. Which is right?`]
  expect week_of(lines, "13").days[1..].all(day => day.chosen is not none)
}

test "a week's total can't count just some of its leave" {
  total = each("8.5", "3")
  expect week_of(["7-8", "sick", "hol 2h"], total).asked() == [
    `Mon several_readings: "7-8" can be read in 2 ways. Which is right?`,
    "Week week_total_differs: The days come to 1h or 13h without leave, and 10h30m or 22h30m with it, but the total says \"{total}\". Which is right?",
  ]
}

const week_with_leave: [Str; 5] = ["9-5 less 30", "Sick", "ditto", "A/L", "9-1, half day hol"]

test "a settled week gives its minutes of each kind, apart from its time worked" {
  week = week_of(week_with_leave, each("37.75", "11.5", ""))
  expect week.questions.is_empty() and week.worked == 690
  expect week.leave == LeaveTotals { sick: 900, holiday: 675, bank_holiday: 0 }
  expect week_of(["9-5"]).leave == LeaveTotals { sick: 0, holiday: 0, bank_holiday: 0 }
}

test "a week whose total is wrong either way gives no leave, and is asked with both figures" {
  total = each("37.5", "26.5")
  week = week_of(week_with_leave, total)
  expect week.leave is none and week.days.all(day => day.chosen is none)
  expect week_of(week_with_leave, total).asked() == [
    "Week week_total_differs: The days come to 11h30m without leave, and 37h45m with it, but the total says \"{total}\". Which is right?",
  ]
}

const nine_to_five: [Str; 5] = ["9-5"; 5]

test "the usual lunch comes off each day, whatever the week's total says" {
  week = week_of(nine_to_five, each("37.5", ""), office_with_lunch)
  expect week.questions.is_empty() and week.worked == 2250

  unsettled = week_of(nine_to_five, "40", office_with_lunch)
  expect unsettled.days.all(day => day.chosen is none)
  expect week_of(nine_to_five, "40", office_with_lunch).asked() == [
    `Week week_total_differs: The days come to 37h30m, but the total says "40". Which is right?`,
  ]
}

test "the usual lunch isn't taken off to make a total agree" {
  line = each("9-3 = 5.5", "9-5 no lunch = 7.5", "9-5 less 30 = 7", "9-1, 2-6 = 7.5")
  expect week_of([line], rules: office_with_lunch).paid() == "not chosen"
}

test "a total can choose a reading that has a gap, and so no usual lunch, if its span is allowed" {
  lines = ["8-12, 12-4 = 8"]
  week = week_of(lines, rules: Limits { ..office_with_lunch, longest_span: 1200 })
  expect week.days[0].chosen == Reading {
    intervals: [Interval { start: 480, end: 720 }, Interval { start: 1440, end: 1680 }],
    breaks: [Interval { start: 720, end: 1440 }],
    deducted: 0,
    worked: 480,
  }

  expect week_of(lines, rules: Limits { ..office_with_lunch, longest_span: 1199 }).asked() == [
    `Mon day_total_differs: "8-12, 12-4" comes to 7h30m, but its total says "8". Which is right?`,
  ]
}

// ---- Repeats ----

test "a ditto under a day off is a day off" {
  expect week_of(["9-5", "-", "ditto"]).paid(:wednesday) == "0 worked"
}

test "a repeat has its source's lunch, or its lack of one" {
  expect week_of(["9-5", "ditto", "9-5 no lunch", "ditto"], rules: office_with_lunch).worked
    == 2 * 450 + 2 * 480
}

test "a repeated day is asked about only for a problem of its own" {
  expect week_of(["7-8", "ditto"]).topics() == [(:monday, :several_readings)]
  expect week_of(["maternity", "ditto", "ditto"]).topics() == [(:monday, :unreadable_cell)]
  expect week_of(["9-5", "ditto = 7"]).topics() == [(:tuesday, :day_total_differs)]
  expect week_of(["7-8", "ditto = 7"]).topics()
    == [(:monday, :several_readings), (:tuesday, :day_total_differs)]
  expect week_of(["7-8 = 1", "ditto = 13"]).topics() == [(:tuesday, :clashing_days)]
}

test "a repeat isn't asked which hours it means, just because the week has some other fault" {
  expect week_of(["7-8 = 13", "ditto", "maternity"]).topics() == [(:wednesday, :unreadable_cell)]
  expect week_of(["7-8 = 5", "ditto"]).topics() == [(:monday, :day_total_differs)]
}

test "a repeat's wrong total is asked about, even if its source has another" {
  expect week_of(["9-5 = 7", "ditto = 6"]).topics()
    == [(:monday, :day_total_differs), (:tuesday, :day_total_differs)]
  expect week_of(["9-5 = 7", "ditto = 7"]).topics() == [(:monday, :day_total_differs)]
}

const some_totals: [Str; 5] = ["", "1", "8", "13", "lots"]

test "a repeat is asked what its total would be asked alone, unless its source has that total" {
  cell = each("9-5", "7-8", "off", "6am-11pm", "9am-5pm less 9h", "maternity")
  other_day = each("", "maternity", "9-5 = 7")
  for source_total in some_totals {
    for total in some_totals {
      alone = week_of(["{cell} = {total}"]).topics_on(:monday)
      expected = alone.filter(topic => {
        topic == :unreadable_total or (topic == :day_total_differs and total != source_total)
      })

      lines = ["{cell} = {source_total}", other_day, "same as Mon = {total}"]
      on_repeat = week_of(lines.map(line => line[..])).topics_on(:wednesday)
      expect on_repeat.filter(topic => topic != :clashing_days) == expected
    }
  }
}

test "a repeat has its source's leave, to the minute" {
  expect week_of(["sick", "ditto"]).paid(:tuesday) == "0 worked, 450 sick"
  expect week_of(["hol 7.30 hrs", "ditto = 7.3"]).paid() == "0 worked, 438 holiday"
  expect week_of(["hol 7.30 hrs = 7.5", "ditto = 7.3"]).topics() == [(:tuesday, :clashing_days)]
  expect week_of(["sick 0h", "ditto"]).topics() == [(:monday, :no_leave_length)]
}

test "a shift with no leave is repeated whatever the usual day" {
  expect week_of(["Fri: 9-5", "Sat: ditto"]).paid(:saturday) == "480 worked from 9:00"
}

test "leave from one usual day isn't repeated on a day with another" {
  lines = [each("Thu: sick", "Thu: half day sick", "Thu: sick 4h"), "Fri: ditto"]
  expect week_of(lines, rules: short_friday).questions == [
    Question {
      day: :friday,
      topic: :usual_day_differs,
      text: `"ditto" repeats leave from a day whose usual length is different. How long was the leave?`,
    },
  ]
}

test "a typed length of leave is repeated only where the usual day is the same" {
  expect week_of(["Fri: sick 4h", "Sat: ditto"]).topics() == [(:saturday, :usual_day_differs)]
  expect week_of(["Mon: sick 4h", "Sat: same as Mon"]).topics() == [(:saturday, :usual_day_differs)]
  expect week_of(["Thu: sick 4h", "Fri: ditto"]).paid(:friday) == "0 worked, 240 sick"
  expect week_of(["Sat: sick 4h", "Sun: ditto"]).paid(:sunday) == "0 worked, 240 sick"
}

test "the rest of a day is repeated only where the usual day is the same" {
  cell = "9-1, sick rest of day"
  expect week_of(["Thu: {cell}", "Fri: ditto"]).paid(:friday) == "240 worked from 9:00, 210 sick"
  expect week_of(["Fri: {cell}", "Sat: ditto"]).topics() == [(:saturday, :usual_day_differs)]
}

test "a repeat of a repeat is compared with the day on which the leave was typed" {
  expect week_of(["Thu: sick", "Fri: ditto", "Sat: ditto", "Sun: ditto"]).topics()
    == [(:saturday, :usual_day_differs), (:sunday, :usual_day_differs)]

  expect week_of(["Fri: sick", "Sat: ditto", "Mon: same as Sat"], first_day: :friday).topics()
    == [(:saturday, :usual_day_differs)]
}

test "answering Friday doesn't pay Saturday's ditto unasked" {
  expect week_of(["Fri: 9-1 less 0.30, half day hol", "Sat: ditto"]).topics()
    == [(:friday, :several_readings), (:saturday, :usual_day_differs)]
  expect week_of(["Fri: 9:00am to 1:00pm less 30m, holiday 3h45m", "Sat: ditto"]).topics()
    == [(:saturday, :usual_day_differs)]
}

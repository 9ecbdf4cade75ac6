import ./clock { Interval }
import ./hours { times_of }
import ./limits { Bounds }
import ./lunch { UsualLunch }
import ./questions { Topic }
import ./samples { anything, office, office_with_lunch, sheet_of }
import ./timesheet { explicit_cell }

fn asked(lines: [Str], total: Str = "", rules: Limits = office) -> List<Text> {
  read_week(sheet_of(lines, total), rules).questions.map(question => {
    "{question.day?.short else "Week"} {question.topic.name}: {question.text}"
  })
}

test "the spec's examples make a settled week" {
  sheet = sheet_of(["9-1, 2-530 = 7.5", "same as Mon", "10-6 nights less 30"], "22:30")
  week = read_week(sheet, office)
  expect week.questions.is_empty() and week.worked == 1350

  monday = week.days[0].chosen else panic("Monday isn't chosen")
  expect monday.intervals == [Interval { start: 540, end: 780 }, Interval { start: 840, end: 1050 }]
  expect monday.breaks == [Interval { start: 780, end: 840 }]
  expect week.days[0].candidates.size == 8
  expect week.days[1].chosen == monday
  expect week.days[2].chosen == Reading {
    intervals: [Interval { start: 1320, end: 1800 }],
    breaks: [],
    deducted: 30,
    worked: 450,
  }
}

test "a blank week is settled, with no hours" {
  expect read_week(sheet_of([]), anything).worked == 0
}

test "each of a day's problems has its own question" {
  for (line, question) in [
    (
      "maternity",
      `unreadable_cell: "maternity" can't be read at "maternity". What were the hours?`,
    ),
    ("9-", `unreadable_cell: "9-" stops short. What were the hours?`),
    ("9-5 = 8ish", `unreadable_total: The total "8ish" can't be read at "ish". What should it be?`),
    (
      "as Fri",
      `bad_reference: "as Fri" doesn't point to an earlier day that's filled in. What were the hours?`,
    ),
    (
      "9am-5pm less 9h",
      `impossible_times: "9am-5pm less 9h" contradicts itself, doesn't fit in 24 hours from a start that day, or has a break that leaves no work. What were the hours?`,
    ),
    (
      "6am-11pm",
      `outside_limits: "6am-11pm" has no reading within the shift limits. What were the hours?`,
    ),
    (
      "7-8 = 12",
      `day_total_differs: "7-8" comes to 1h or 13h, but its total says "12". Which is right?`,
    ),
    ("= 8", `day_total_differs: "" comes to 0m, but its total says "8". Which is right?`),
    ("7-8", `several_readings: "7-8" can be read in 2 ways. Which is right?`),
  ] {
    expect asked([line]) == ["Mon {question}"]
    expect read_week(sheet_of([line]), office).worked is none
  }
}

test "so has each of a week's" {
  expect asked(["9-5"], "forty")
    == [`Week unreadable_total: The total "forty" can't be read at "forty". What should it be?`]
  expect asked(["9-5", "9-5"], "16.5")
    == [`Week week_total_differs: The days come to 16h, but the total says "16.5". Which is right?`]
  expect asked(["10-6 nights", "9-5"]) == [
    `Tue clashing_days: "9-5" starts too soon after an earlier shift, or can't match the day that it repeats. What were the hours?`,
  ]
}

fn topics(lines: [Str]) -> List<(Weekday?, Topic)> {
  read_week(sheet_of(lines), office).questions.map(question => (question.day, question.topic))
}

test "all the problems are asked about at once" {
  expect topics(["maternity", "7-8", "9-5 = 7"]) == [
    (:monday, :unreadable_cell),
    (:tuesday, :several_readings),
    (:wednesday, :day_total_differs),
  ]
}

test "a shift that names some other day is asked about" {
  expect topics([each("Sun 10pm-6am", "Tue 1pm-5pm", "Wed 9-5")]) == [(:monday, :impossible_times)]
}

test "a repeated day is asked about only for a problem of its own" {
  expect topics(["7-8", "ditto"]) == [(:monday, :several_readings)]
  expect topics(["maternity", "ditto", "ditto"]) == [(:monday, :unreadable_cell)]
  expect topics(["9-5", "ditto = 7"]) == [(:tuesday, :day_total_differs)]
  expect topics(["7-8", "ditto = 7"])
    == [(:monday, :several_readings), (:tuesday, :day_total_differs)]
  expect topics(["7-8 = 1", "ditto = 13"]) == [(:tuesday, :clashing_days)]
}

test "each question names its own day, whichever day the week begins on" {
  sheet = sheet_of(["10-6 nights", "9-5", "7-8"], first_day: :saturday)
  expect read_week(sheet, office).questions.map(question => (question.day, question.topic))
    == [(:monday, :several_readings), (:sunday, :clashing_days)]
}

test "an overnight shift is never paid as an evening" {
  // From 5pm to 8am is longer than these limits allow.
  expect topics(["5-8 overnight"]) == [(:monday, :outside_limits)]
  expect topics([each("5pm-8pm overnight", "6pm-midnight overnight")])
    == [(:monday, :impossible_times)]
  expect read_week(sheet_of(["7-8 overnight"]), office).worked == 13 * 60
  expect read_week(sheet_of([each("10-6 overnight", "12-8 overnight")]), office).worked == 8 * 60
}

test "a row of dots, or a lone one, is asked about" {
  expect topics([each("9am-1pm...", "off..", ".")]) == [(:monday, :unreadable_cell)]
  expect topics([each("9-5 = 8h...", "9-5 =.")]) == [(:monday, :unreadable_total)]
}

test "a full stop can end a cell or a total, even with a space after it" {
  expect topics([each("9-5.", "9-5. ", "9-5.\r\n", "9-5. = 8. ")]).is_empty()
}

test "a repeat isn't asked which hours it means, just because the week has some other fault" {
  expect topics(["7-8 = 13", "ditto", "maternity"]) == [(:wednesday, :unreadable_cell)]
  expect topics(["7-8 = 5", "ditto"]) == [(:monday, :day_total_differs)]
}

test "a repeat's wrong total is asked about, even if its source has another" {
  expect topics(["9-5 = 7", "ditto = 6"])
    == [(:monday, :day_total_differs), (:tuesday, :day_total_differs)]
  expect topics(["9-5 = 7", "ditto = 7"]) == [(:monday, :day_total_differs)]
}

fn topics_on(weekday: Weekday, lines: [Str]) -> List<Topic> {
  topics(lines).filter(((day, _)) => day == weekday).map(((_, topic)) => topic)
}

const some_totals: [Str; 5] = ["", "1", "8", "13", "lots"]

test "a repeat is asked what its total would be asked alone, unless its source has that total" {
  cell = each("9-5", "7-8", "off", "6am-11pm", "9am-5pm less 9h", "maternity")
  other_day = each("", "maternity", "9-5 = 7")
  for source_total in some_totals {
    for total in some_totals {
      alone = topics_on(:monday, ["{cell} = {total}"])
      expected = alone.filter(topic => {
        topic == :unreadable_total or (topic == :day_total_differs and total != source_total)
      })

      lines = ["{cell} = {source_total}", other_day, "same as Mon = {total}"]
      on_repeat = topics_on(:wednesday, lines.map(line => line[..]))
      expect on_repeat.filter(topic => topic != :clashing_days) == expected
    }
  }
}

test "a total under an hour can be typed as 24-hour times are" {
  expect read_week(sheet_of(["0900-0945 = 0045"], "045"), anything).worked == 45
}

// Monday's candidates, each as its starts and ends.
fn candidate_times(line: Str) -> List<List<Int>> {
  read_week(sheet_of([line]), office).days[0].candidates
    .map(each => times_of(each.reading.intervals))
}

// When Monday's chosen shift starts, and the minutes worked in it.
fn start_and_worked(line: Str, rules: Limits = office) -> (Int, Int)? {
  reading = try read_week(sheet_of([line]), rules).days[0].chosen
  (reading.intervals[0].start, reading.worked)
}

test "a long day on the 24-hour clock is never paid as a short evening" {
  line = each("1000-2330", "1000-2330 = 1.5")
  expect candidate_times(line) == [[10 * 60, 23 * 60 + 30]]
  expect topics([line]) == [(:monday, :outside_limits)]

  longer = Limits { ..office, worked: Bounds { least: 60, most: 14 * 60 } }
  expect start_and_worked("1000-2330", longer) == (10 * 60, 810)
}

test "1230 on the 24-hour clock is in the afternoon, whatever the total says" {
  expect start_and_worked("1230-1330") == (12 * 60 + 30, 60)
  expect topics(["1230-1330 = 13"]) == [(:monday, :day_total_differs)]
}

test "hours on the 24-hour clock that are outside the limits are asked about" {
  expect candidate_times("1230-1300") == [[12 * 60 + 30, 13 * 60]]
  expect candidate_times("10:00-06:00") == [[10 * 60, 30 * 60]]
  expect topics([each("1230-1300", "10:00-06:00", "10:00-06:00 nights")])
    == [(:monday, :outside_limits)]
}

test "a short time, one with its own mark, and a cell with no 24-hour time keep their meanings" {
  expect start_and_worked("10:00-05:30pm") == (10 * 60, 450)
  expect start_and_worked("2200-6") == (22 * 60, 480)
  expect start_and_worked("1800-12:00 midnight") == (18 * 60, 360)
  expect start_and_worked("1000-600") == (10 * 60, 480)
  expect asked(["2300-12"])
    == [`Mon several_readings: "2300-12" can be read in 2 ways. Which is right?`]
}

test "a long day on the 24-hour clock isn't a short evening, though it lacks its leading zero" {
  cell = each("8:00-22:00", "8.00-22.00", "800-2200")
  line = cell + each("", " = 2")
  expect candidate_times(line) == [[8 * 60, 22 * 60]]
  expect topics([line]) == [(:monday, :outside_limits)]

  longer = Limits { ..office, worked: Bounds { least: 60, most: 14 * 60 } }
  expect start_and_worked(cell, longer) == (8 * 60, 840)
}

test "a three-digit end after an hour over 12 is in the morning" {
  expect candidate_times("17:00-7:00") == [[17 * 60, 31 * 60]]
  expect candidate_times("13:00-5:00") == [[13 * 60, 29 * 60]]
  expect topics([each("17:00-7:00", "13:00-5:00")]) == [(:monday, :outside_limits)]
}

test "13 hours on the 24-hour clock need no total, and no leading zero" {
  expect start_and_worked("7:00-20:00") == (7 * 60, 780)
  expect start_and_worked("18:00-7:00") == (18 * 60, 780)
}

test "too short a rest doesn't move a three-digit start to the evening" {
  lines = ["2pm-11pm", "6:00-19:00"]
  expect topics(lines) == [(:tuesday, :clashing_days)]
  expect read_week(sheet_of(lines), office).days.all(day => day.chosen is none)
}

test "a three-digit time needs an hour over 12 to mark it, and a bare hour is never marked" {
  expect start_and_worked("8:00-17:00") == (8 * 60, 540)
  expect start_and_worked("22:00-6:00") == (22 * 60, 480)
  expect start_and_worked("08:30-5:00") == (8 * 60 + 30, 510)
  expect start_and_worked(each("1300-5", "13:00-5:00pm")) == (13 * 60, 240)
  expect start_and_worked("8-22") == (20 * 60, 120)
}

test "a cell that was cut short is asked about, and isn't paid" {
  cell = each("9-1,", "9-1 /", "9-1, 2-5;", "10-6 nights,", "9-5 less 30,")
  line = cell + each("", "\n")
  expect asked([line]) == ["Mon unreadable_cell: \"{cell}\" stops short. What were the hours?"]
  expect read_week(sheet_of([line]), office).worked is none
}

test "a comma can come before a break" { expect start_and_worked("9-5, less 30") == (9 * 60, 450) }

test "a stop between a word and a digit is asked about, and isn't a decimal point" {
  expect topics([each("9-5 less.60", "9-5 minus.5", "9-5 less..60")])
    == [(:monday, :unreadable_cell)]
}

test "a space shows whether a stop belongs to the word or to the number" {
  expect start_and_worked(each("9-5 less .5", "9-5 less. 30")) == (9 * 60, 450)
}

test "the limits settle a shift's length with no total, unless they allow both lengths" {
  expect start_and_worked("7-730") == (7 * 60, 12 * 60 + 30)

  shorter = Limits { ..office, worked: Bounds { least: 30, most: 13 * 60 } }
  expect read_week(sheet_of(["7-730"]), shorter).questions.map(question => question.topic)
    == [:several_readings]
}

test "12am is midnight, 12pm is noon, and what follows a stop is minutes" {
  expect start_and_worked("9-12am") == (21 * 60, 180)
  expect start_and_worked("4-12pm") == (4 * 60, 480)
  expect start_and_worked("9.00-17.50") == (9 * 60, 530)
}

test "a less comes off besides any gap" {
  expect start_and_worked("9-12, 1-5 less 1h lunch") == (9 * 60, 360)
}

test "a ditto under a day off is a day off" {
  expect paid_on(2, sheet_of(["9-5", "-", "ditto"])) == "0 worked, no leave"
}

test "no day is paid while a cell can't be read or the week doesn't add up" {
  (tuesday, total) = each(("maternity", ""), ("9-5 = 7", ""), ("9-5", "15"))
  week = read_week(sheet_of(["9am-5pm", tuesday], total), office)
  expect week.days.all(day => day.chosen is none)
}

// The minutes worked on a chosen day, and its leave.
fn paid_on(day: DayIndex, sheet: Sheet, rules: Limits = office) -> Text {
  reading = read_week(sheet, rules).days[day].chosen else return "not chosen"
  leave = reading.leave.map(taken => "{taken.minutes} {taken.kind.label}") else "no leave"
  "{reading.worked} worked, {leave}"
}

fn paid(line: Str) -> Text { paid_on(0, sheet_of([line])) }

test "a day of leave is its length, or the usual day, or half of that" {
  expect paid("4h sick") == "0 worked, 240 sick"
  expect paid("B/H") == "0 worked, 450 bank holiday"
  expect paid("1/2 day holiday") == "0 worked, 225 holiday"
  expect paid(each("off", "rest")) == "0 worked, no leave"
  expect asked(["sick 7.30 hrs"])
    == [`Mon several_readings: "sick 7.30 hrs" can be read in 2 ways. Which is right?`]
}

test "the limits on time worked apply to a day of leave" {
  expect topics([each("sick 14h", "sick 781m", "sick 59m")]) == [(:monday, :outside_limits)]
  expect topics([each("sick 13h", "sick 1h")]).is_empty()
}

test "leave that isn't a whole number of minutes above 0 is asked about" {
  expect asked(["sick 0h"]) == [
    `Mon no_leave_length: "sick 0h" has leave that doesn't come to a whole number of minutes above 0. How long was the leave?`,
  ]

  expect paid_on(5, sheet_of(["", "", "", "", "", "sick 4h"])) == "0 worked, 240 sick"
  expect topics(["", "", "", "", "", each("sick", "half day sick")])
    == [(:saturday, :no_leave_length)]

  odd = Limits { ..office, usual_days: [445; 7] }
  expect read_week(sheet_of(["half day holiday"]), odd).questions.map(question => question.topic)
    == [:no_leave_length]
}

const short_friday = Limits { ..office, usual_days: [450, 450, 450, 450, 300, 0, 0] }

test "the usual day is the weekday's, whichever day the week begins on" {
  first_day = each(Weekday.all)
  friday = first_day.days_until(:friday)
  var lines: [Str; 7] = [""; 7]
  lines[friday] = "holiday"
  expect paid_on(friday, sheet_of(lines, first_day: first_day), short_friday)
    == "0 worked, 300 holiday"
}

test "leave clashes with no shift, and doesn't stop two shifts from clashing" {
  expect topics(["10-6 nights", "bank hol", "midnight-8"]).is_empty()
  expect topics(["Tue 11am-11:30pm", "sick", "midnight-8"]) == [(:wednesday, :clashing_days)]
}

test "leave that could mean something else can't be read" {
  cell = each(
    "sick 9-1",
    "9-1 sick",
    "9-1, sick",
    "9-5 bank holiday",
    "holiday 0.5",
    "sick 2",
    "half day",
    "sick rest of day",
    "sick 2h, holiday 2h",
    "9-11, sick 2h, 1-5",
    "sick,",
    "maternity",
  )

  expect topics([cell]) == [(:monday, :unreadable_cell)]
  expect topics(["9-5", "same as Mon, sick 2h"]) == [(:tuesday, :unreadable_cell)]
}

test "a day's total can count its leave, or leave it out" {
  expect paid(each("sick = 0", "sick = 7.5", "sick 7.30 hrs = 7.5")) == "0 worked, 450 sick"
  expect topics(["sick 7.30 hrs = 0"]) == [(:monday, :several_readings)]
  expect asked(["sick = 8"]) == [
    `Mon day_total_differs: "sick" comes to 0m without leave, and 7h30m with it, but its total says "8". Which is right?`,
  ]
}

test "a week's total settles a day, whether or not it counts leave" {
  expect paid_on(0, sheet_of(["7-8", "sick"], "13")) == "780 worked, no leave"
  expect paid_on(0, sheet_of(["7-8", "sick"], "8.5")) == "60 worked, no leave"
  expect paid_on(0, sheet_of(["sick 7.30 hrs = 0"], "7.5")) == "0 worked, 450 sick"
}

test "a total that one reading meets with leave, and another without, settles nothing" {
  lines = ["7-8", "sick 6h", "sick 6h"]
  expect asked(lines, "13")
    == [`Mon several_readings: "7-8" can be read in 2 ways. Which is right?`]
  expect read_week(sheet_of(lines, "13"), office).days[1..].all(day => day.chosen is not none)
}

test "a week's total can't count just some of its leave" {
  total = each("8.5", "3")
  expect asked(["7-8", "sick", "hol 2h"], total) == [
    `Mon several_readings: "7-8" can be read in 2 ways. Which is right?`,
    "Week week_total_differs: The days come to 1h or 13h without leave, and 10h30m or 22h30m with it, but the total says \"{total}\". Which is right?",
  ]
}

test "a repeat has its source's leave, to the minute" {
  expect paid_on(1, sheet_of(["sick", "ditto"])) == "0 worked, 450 sick"
  expect paid_on(0, sheet_of(["hol 7.30 hrs", "ditto = 7.3"])) == "0 worked, 438 holiday"
  expect topics(["hol 7.30 hrs = 7.5", "ditto = 7.3"]) == [(:tuesday, :clashing_days)]
  expect topics(["sick 0h", "ditto"]) == [(:monday, :no_leave_length)]
}

test "leave from one usual day isn't repeated on a day with another" {
  lines = ["", "", "", each("sick", "half day sick", "sick 4h"), "ditto"]
  expect read_week(sheet_of(lines), short_friday).questions == [
    Question {
      day: :friday,
      topic: :usual_day_differs,
      text: `"ditto" repeats leave from a day whose usual length is different. How long was the leave?`,
    },
  ]
}

test "a repeat of a repeat is compared with the day on which the leave was typed" {
  expect topics(["", "", "", "sick", "ditto", "ditto", "ditto"])
    == [(:saturday, :usual_day_differs), (:sunday, :usual_day_differs)]

  sheet = sheet_of(["sick", "ditto", "", "same as Sat"], first_day: :friday)
  expect read_week(sheet, office).questions.map(question => question.day) == [some(:saturday)]
}

test "a part day has its work and its leave, and the limits count both" {
  expect paid("9-930 then sick rest of day") == "30 worked, 420 sick"
  expect start_and_worked("9-930 then sick rest of day") == (9 * 60, 30)
  expect paid("7-8, sick rest of day") == "60 worked, 390 sick"
  expect paid("half day holiday, 1-5") == "240 worked, 225 holiday"
  expect start_and_worked("half day holiday, 1-5") == (13 * 60, 240)
  expect paid("10-2 nights less 30 + 4h holiday") == "210 worked, 240 holiday"
  expect topics(["9-5, sick 7h30m"]) == [(:monday, :outside_limits)]
}

test "leave that a less may cover is asked about, and isn't paid on top of the shift" {
  expect asked(["9-5 less 30m lunch and 2h sick"]) == [
    `Mon unreadable_cell: "9-5 less 30m lunch and 2h sick" can't be read at "and". What were the hours?`,
  ]

  cell = each("9-5 minus 30 & sick 2h", "9-1 less 15 and half day hol", "9-1 less 0 and 2h sick")
  expect topics([cell]) == [(:monday, :unreadable_cell)]
}

test "leave that no less can cover is paid beside the shift" {
  expect paid("9-1 less 15{each(",", " +", " then")} half day hol") == "225 worked, 225 holiday"
  expect paid(each("9-1 and 2h sick", "9-1 no lunch and 2h sick")) == "240 worked, 120 sick"
  expect paid("2h sick and 11-5 less 30") == "330 worked, 120 sick"
}

test "a day with no rest left is asked how long the leave was, unless its times are impossible" {
  expect topics([each("9-5, sick rest of day", "9-430, sick rest of day", "9-1, sick 0h")])
    == [(:monday, :no_leave_length)]
  expect topics([each("9am-5pm less 9h, sick 2h", "Wed 9-1, sick rest of day")])
    == [(:monday, :impossible_times)]
}

test "a part day's total is its work, or its work and leave, but never its leave alone" {
  expect paid(each("9-1, sick 2h = 4", "9-1, sick 2h = 6")) == "240 worked, 120 sick"
  expect topics(["9-1, sick 2h = 2"]) == [(:monday, :day_total_differs)]
}

test "the rest of a day is repeated only where the usual day is the same" {
  cell = "9-1, sick rest of day"
  expect paid_on(4, sheet_of(["", "", "", cell, "ditto"])) == "240 worked, 210 sick"
  expect topics(["", "", "", "", cell, "ditto"]) == [(:saturday, :usual_day_differs)]
}

test "answering Friday doesn't pay Saturday's ditto unasked" {
  expect topics(["", "", "", "", "9-1 less 0.30, half day hol", "ditto"])
    == [(:friday, :several_readings), (:saturday, :usual_day_differs)]
  expect topics(["", "", "", "", "9:00am to 1:00pm less 30m, holiday 3h45m", "ditto"])
    == [(:saturday, :usual_day_differs)]
}

test "a typed length of leave is repeated only where the usual day is the same" {
  expect topics(["", "", "", "", "sick 4h", "ditto"]) == [(:saturday, :usual_day_differs)]
  expect topics(["sick 4h", "", "", "", "", "same as Mon"]) == [(:saturday, :usual_day_differs)]
  expect paid_on(4, sheet_of(["", "", "", "sick 4h", "ditto"])) == "0 worked, 240 sick"
  expect paid_on(6, sheet_of(["", "", "", "", "", "sick 4h", "ditto"])) == "0 worked, 240 sick"
}

test "a shift with no leave is repeated whatever the usual day" {
  expect paid_on(5, sheet_of(["", "", "", "", "9-5", "ditto"])) == "480 worked, no leave"
}

const week_with_leave: [Str; 5] = ["9-5 less 30", "Sick", "ditto", "A/L", "9-1, half day hol"]

test "a settled week gives its minutes of each kind, apart from its time worked" {
  week = read_week(sheet_of(week_with_leave, each("37.75", "11.5", "")), office)
  expect week.questions.is_empty() and week.worked == 690
  expect week.leave == LeaveTotals { sick: 900, holiday: 675, bank_holiday: 0 }
  expect read_week(sheet_of(["9-5"]), office).leave
    == LeaveTotals { sick: 0, holiday: 0, bank_holiday: 0 }
}

test "a week whose total is wrong either way gives no leave, and is asked with both figures" {
  total = each("37.5", "26.5")
  week = read_week(sheet_of(week_with_leave, total), office)
  expect week.leave is none and week.days.all(day => day.chosen is none)
  expect asked(week_with_leave, total) == [
    "Week week_total_differs: The days come to 11h30m without leave, and 37h45m with it, but the total says \"{total}\". Which is right?",
  ]
}

test "no lunch and no break are read at a workplace with no usual lunch" {
  expect paid(each("9-5 no lunch", "9-5, no break", "10-6 no lunch, nights"))
    == "480 worked, no leave"
}

const nine_to_five: [Str; 5] = ["9-5"; 5]

test "the usual lunch comes off each day, whatever the week's total says" {
  week = read_week(sheet_of(nine_to_five, each("37.5", "")), office_with_lunch)
  expect week.questions.is_empty() and week.worked == 2250

  unsettled = read_week(sheet_of(nine_to_five, "40"), office_with_lunch)
  expect unsettled.days.all(day => day.chosen is none)
  expect asked(nine_to_five, "40", office_with_lunch) == [
    `Week week_total_differs: The days come to 37h30m, but the total says "40". Which is right?`,
  ]
}

// Monday's minutes worked and minutes taken off, where there's a usual lunch.
fn with_lunch(line: Str) -> (Int, Int)? {
  reading = try read_week(sheet_of([line]), office_with_lunch).days[0].chosen
  (reading.worked, reading.deducted)
}

test "a shift has the usual lunch only if it's over the length" {
  expect with_lunch("9-3") == (360, 0)
  expect with_lunch("9-301") == (331, 30)
  expect with_lunch(each("9-1", "9-1 no lunch", "9-1, no break")) == (240, 0)
}

test "a cell that states a break has that break alone" {
  expect with_lunch("9-5 less 45") == (435, 45)
  expect with_lunch("9-5 less 15") == (465, 15)
  expect with_lunch(each("9-5 less 0", "9-5 no lunch", "9-5 no break")) == (480, 0)
  expect with_lunch("9-5 less 9h") is none
}

test "any gap is a break, but intervals that touch have none" {
  expect with_lunch("9-1, 2-530") == (450, 0)
  expect with_lunch("9-1, 101-5") == (479, 0)
  expect with_lunch("8-12, 12-4") == (450, 30)
}

// The minutes worked in each of Monday's readings that's left.
fn left_with_lunch(line: Str, rules: Limits = office_with_lunch) -> List<Int> {
  read_week(sheet_of([line]), rules).days[0].candidates
    .filter(each => each.verdict == :possible)
    .map(each => Int(each.reading.worked))
}

test "each reading of a cell has the usual lunch or not, before the limits and totals see it" {
  expect left_with_lunch("7-8") == [60, 750]
  expect left_with_lunch("7-830") == [90, 780]
  expect with_lunch("7-8 = 12.5") == (750, 30)
  expect asked(["7-8 = 13"], rules: office_with_lunch) == [
    `Mon day_total_differs: "7-8" comes to 1h or 12h30m, but its total says "13". Which is right?`,
  ]

  // The second interval starts as the first ends, or 12 hours later.
  wide = Limits { ..anything, usual_lunch: office_with_lunch.usual_lunch }
  expect left_with_lunch("8am-12, 12-4", wide) == [450, 1170, 480, 1170]
}

test "the usual lunch isn't taken off to make a total agree" {
  expect with_lunch(each("9-3 = 5.5", "9-5 no lunch = 7.5", "9-5 less 30 = 7", "9-1, 2-6 = 7.5"))
    is none
}

test "the usual lunch has to leave some work" {
  longest = Limits { ..office, usual_lunch: UsualLunch { minutes: 120, for_shifts_over: 0 } }
  expect read_week(sheet_of(["9am-11am"]), longest).questions.map(question => question.topic)
    == [:impossible_times]
}

test "the rest of a day is what's left after the usual lunch, and leave never has one" {
  for (line, expected) in [
    ("8-230, sick rest of day", "360 worked, 90 sick"),
    ("9-1, half day hol", "240 worked, 225 holiday"),
    ("sick", "0 worked, 450 sick"),
  ] {
    expect paid_on(0, sheet_of([line]), office_with_lunch) == expected
  }
}

test "a repeat has its source's lunch, or its lack of one" {
  expect read_week(sheet_of(["9-5", "ditto", "9-5 no lunch", "ditto"]), office_with_lunch).worked
    == 2 * 450 + 2 * 480
}

test "no lunch can't be read without a shift of its own, or beside another break" {
  for (lines, day) in [
    ([each("no lunch", "9-1 no", "9-1 no lunch less 30", "sick no lunch"), ""], Weekday.monday),
    (["9-5", "same as Mon no lunch"], :tuesday),
  ] {
    questions = read_week(sheet_of(lines), office_with_lunch).questions
    expect questions.map(question => (question.day, question.topic))
      == [(some(day), Topic.unreadable_cell)]
  }
}

test "a leading zero doesn't mark a three-digit start, so it can be in the evening" {
  expect start_and_worked("8:00-0:30") == (20 * 60, 270)
  expect candidate_times("08:00-0:30") == [[8 * 60, 24 * 60 + 30]]
  expect topics(["08:00-0:30"]) == [(:monday, :outside_limits)]
}

test "a cell that mixes the two clocks is read as night work" {
  expect start_and_worked("13:00-2:00") == (13 * 60, 780)
  expect candidate_times("9:00-13:00, 2:00-5:00") == [[9 * 60, 13 * 60, 26 * 60, 29 * 60]]
  expect topics(["9:00-13:00, 2:00-5:00"]) == [(:monday, :outside_limits)]
}

test "the limits count the break and the leave, so either can change a shift by twelve hours" {
  expect start_and_worked("9-1015") == (9 * 60, 75)
  expect start_and_worked("9-1015 less 20") == (9 * 60, 775)
  expect paid("7-8, sick 1h") == "60 worked, 60 sick"
}

test "one decimal place is only tenths of an hour" {
  reading = read_week(sheet_of(["9-5 less 0.3"]), office).days[0].chosen else panic("not chosen")
  expect reading.worked == 462 and explicit_cell(reading, :monday) == "9:00am to 5:00pm less 18m"
  expect paid("sick 7.3h") == "0 worked, 438 sick" and topics(["sick 7.3h"]).is_empty()
}

test "a night shift can start after midnight, and intervals are taken in the order typed" {
  expect start_and_worked("2-8 overnight") == (26 * 60, 360)
  expect start_and_worked("3-11 nights") == (27 * 60, 480)
  expect start_and_worked("2-530, 9-1") == (14 * 60, 450)
}

test "the rest between shifts settles a day with no total, or gets it a question" {
  expect asked(["", "6-7pm"])
    == [`Tue several_readings: "6-7pm" can be read in 2 ways. Which is right?`]
  expect read_week(sheet_of(["2pm-11pm", "6-7pm"]), office).days[1].chosen?.intervals
    == [Interval { start: 18 * 60, end: 19 * 60 }]
  expect paid_on(1, sheet_of(["2pm-11pm", "7am-2pm"])) == "420 worked, no leave"
  expect topics(["2pm-11pm", "6am-2pm"]) == [(:tuesday, :clashing_days)]
}

test "leave is paid on top of a full day" {
  expect paid("9-5, sick 2h") == "480 worked, 120 sick"
  expect paid_on(0, sheet_of(["9-5, sick 2h"]), office_with_lunch) == "450 worked, 120 sick"
}

test "a total can choose a reading that has a gap, and so no usual lunch, if its span is allowed" {
  lines = ["8-12, 12-4 = 8"]
  week = read_week(sheet_of(lines), Limits { ..office_with_lunch, longest_span: 1200 })
  expect week.days[0].chosen == Reading {
    intervals: [Interval { start: 480, end: 720 }, Interval { start: 1440, end: 1680 }],
    breaks: [Interval { start: 720, end: 1440 }],
    deducted: 0,
    worked: 480,
  }

  expect asked(lines, rules: Limits { ..office_with_lunch, longest_span: 1199 }) == [
    `Mon day_total_differs: "8-12, 12-4" comes to 7h30m, but its total says "8". Which is right?`,
  ]
}

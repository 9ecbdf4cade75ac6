import ./approver { hours_in }
import ./clock { Interval }
import ./hours { Hours }
import ./leave { Leave, LeaveKind }
import ./limits { Limits }
import ./samples { anything, office, office_with_lunch, sheet_of }
import ./weeks { read_week }

fn written(lines: [Str], total: Str = "", limits: Limits = office) -> Text {
  write_timesheet(read_week(sheet_of(lines, total), limits))
}

test "a settled week shows each day beside what was typed" {
  lines = [
    "9-1, 2-530 = 7.5",
    "same as Mon",
    "10-6 nights less 30",
    "off",
    "12-8 nights",
    "",
    "noon-1205 1-5",
  ]
  expect written(lines, "34:35") == """
    READY FOR APPROVAL

    Mon     7h30m  9:00am to 1:00pm, 2:00pm to 5:30pm
                   typed "9-1, 2-530", total "7.5"
    Tue     7h30m  9:00am to 1:00pm, 2:00pm to 5:30pm
                   typed "same as Mon"
    Wed     7h30m  10:00pm to Thu 6:00am less 30m
                   typed "10-6 nights less 30"
    Thu        0m  off
                   typed "off"
    Fri        8h  Sat 12:00am to Sat 8:00am
                   typed "12-8 nights"
    Sat        0m  off
    Sun     4h05m  12:00pm to 12:05pm, 1:00pm to 5:00pm
                   typed "noon-1205 1-5"

    Week   34h35m  typed total "34:35"

    """
}

test "an unsettled week shows what each day could be, or why it can't" {
  expect written(["7-8", "9am-5 = 7", "maternity"]) == """
    NOT READY FOR APPROVAL

    Mon         ?  typed "7-8"
                   could be 7:00am to 8:00am (1h)
                   could be 7:00am to 8:00pm (13h)
    Tue         ?  typed "9am-5", total "7"
                   not 9:00am to 5:00pm (8h): the day's total differs
                   not 9:00am to Wed 5:00am (20h): too long from start to end
    Wed         ?  typed "maternity"
    Thu         ?  blank
                   on hold: off (0m)
    Fri         ?  blank
                   on hold: off (0m)
    Sat         ?  blank
                   on hold: off (0m)
    Sun         ?  blank
                   on hold: off (0m)

    Week        ?

    Questions
    Mon   "7-8" can be read in 2 ways. Which is right?
    Tue   "9am-5" comes to 8h, but its total says "7". Which is right?
    Wed   "maternity" can't be read at "maternity". What were the hours?

    """
}

test "each limit that rules a reading out is named" {
  expect written(["9am-5pm less 3h"]).contains("less 3h (5h): the break is outside the limits\n")
  expect written(["9am-9:30am"]).contains("(30m): the time worked is outside the limits\n")
  expect written(["5pm-9pm days"]).contains("(4h): the start is outside the limits\n")
}

test "a cell can't add lines or terminal codes to the timesheet" {
  text = written(["x\nWeek  80h\r\u{1b}[2J\u{202e}\u{2028}"])
  expect text.lines().size == written(["x"]).lines().size
  expect text.chars.all(char => char == '\n' or not char.is_unsafe_to_print())
}

type Hour = Int where 1 <= it <= 12
type Minute = Int where 0 <= it < 60
type Spans = List<(Hour, Minute, Hour)> where 1 <= it.size <= 3

test "an explicit cell has the reading that it was written from, and no other" (
  spans: Spans,
  less: Minute,
  today: Weekday,
) {
  times = spans.map(((from, minute, to)) => "{from}:{minute.zero_pad(2)}-{to}").join(", ")
  typed = "{times} nights less {less}"
  for candidate in read_week(sheet_of([typed], first_day: today), anything).days[0].candidates {
    cell = explicit_cell(candidate.reading, today)
    again = read_week(sheet_of([cell], first_day: today), anything).days[0]
    expect again.candidates.size == 1 and again.chosen == candidate.reading
  }
}

// `times` has each start and end.
fn expect_to_read_back(times: [Int], deducted: Int, today: Weekday) {
  intervals = times.chunks(2).map(pair => Interval { start: pair[0], end: pair[1] })
  worked = intervals.sum(interval => interval.minutes()) - deducted
  cell = explicit_cell(Reading { intervals, breaks: [], deducted, worked }, today)
  expect hours_in(cell, Int(today)) == Hours { times, deducted }

  day = read_week(sheet_of([cell], first_day: today), anything).days[0]
  again = day.chosen else panic("{cell} wasn't chosen")
  expect day.candidates.size == 1 and again.intervals == intervals and again.deducted == deducted
}

test "every start, every end and every break reads back" {
  for start in 0..36 * 60 {
    today = Weekday.all[start % 7]
    expect_to_read_back([start, start + 1], 0, today)
    expect_to_read_back([start, start + 1440], start % 1440, today)
  }
}

type Start = Int where 0 <= it < 36 * 60
type Step = Int where 0 <= it <= 12 * 60

test "any shift reads back" (
  start: Start,
  first: Step,
  more: List<(Step, Step)>,
  less: Step,
  today: Weekday,
) {
  var times: List<Int> = [start, start + 1 + first], present = 1 + first
  for (gap, length) in more {
    next = times[times.size - 1] + gap
    if next + 1 + length > start + 1440 { continue }
    times.extend([next, next + 1 + length])
    present += 1 + length
  }

  expect_to_read_back(times, less % present, today)
}

test "leave is written as its kind and its length, and isn't in the column of time worked" {
  expect written(["half day B/H"]).contains("\nMon        0m  bank holiday 3h45m\n")
  expect written(["sick 7.30 hrs"]).contains("  could be sick 7h18m (0m)\n")
  expect written(["sick 14h"])
    .contains("  not sick 14h (0m): the work and leave together are outside the limits\n")
}

test "a part day's leave is written last" {
  expect written([each("10-2 nights less 30 + 4h holiday", "4h holiday, 10-2 nights less 30")])
    .contains("\nMon     3h30m  10:00pm to Tue 2:00am less 30m, holiday 4h\n")
}

test "every leave reads back, alone or after hours, whatever the usual day" {
  hours = each("off", "9am-1pm", "Tue 1am-2am, 3am-4am less 45m")
  limits = Limits { ..anything, usual_days: [each(0, 445); 7] }
  without = read_week(sheet_of([hours]), limits).days[0].chosen else panic("{hours} wasn't chosen")
  for minutes in 1..=1440 {
    reading = Reading { ..without, leave: Leave { kind: LeaveKind.all[minutes % 3], minutes } }
    day = read_week(sheet_of([explicit_cell(reading, :monday)]), limits).days[0]
    expect day.candidates.size == 1 and day.chosen == reading
  }
}

test "a settled week's leave goes under its total" {
  expect written(["9-5 less 30", "Sick", "ditto", "A/L", "9-1, half day hol"], "37.75") == """
    READY FOR APPROVAL

    Mon     7h30m  9:00am to 5:00pm less 30m
                   typed "9-5 less 30"
    Tue        0m  sick 7h30m
                   typed "Sick"
    Wed        0m  sick 7h30m
                   typed "ditto"
    Thu        0m  holiday 7h30m
                   typed "A/L"
    Fri        4h  9:00am to 1:00pm, holiday 3h45m
                   typed "9-1, half day hol"
    Sat        0m  off
    Sun        0m  off

    Week   11h30m  typed total "37.75"
                   plus sick 15h, holiday 11h15m

    """
}

test "the kinds under the total are always in one order, and wait until the week is settled" {
  expect written(["BH", "hol 2h", "sick 1h"])
    .ends_with("\nWeek       0m\n               plus sick 1h, holiday 2h, bank holiday 7h30m\n")
  expect not written(["sick", "7-8"]).contains("plus")
}

test "the usual lunch is written as a typed break is" {
  expect written(["9-5", "9-5", "9-5", "9-5", "9-5"], each("37.5", ""), office_with_lunch)
    .contains("\nMon     7h30m  9:00am to 5:00pm less 30m\n               typed \"9-5\"\n")
}

test "a shift that was worked through its usual lunch says so, and keeps its minutes if it's typed back" {
  typed = each("9-5 no lunch", "9-5 no break", "9-5 less 0")
  expect written([typed, "ditto"], limits: office_with_lunch)
    .contains("\nTue        8h  9:00am to 5:00pm less 0m\n")

  reading = read_week(sheet_of([typed + each("", ", sick 2h")]), office_with_lunch).days[0].chosen
    else panic("{typed} wasn't chosen")
  again = read_week(sheet_of([explicit_cell(reading, :monday)]), office_with_lunch).days[0]
  expect again.candidates.size == 1 and again.chosen == reading
}

test "a break of 0 isn't written where no usual lunch would come off" {
  (cell, limits) =
    each(("9-5", office), ("9-3", office_with_lunch), ("9-1, 2-6", office_with_lunch))
  expect written(["{cell} {each("less 0", "no lunch")}"], limits: limits).lines()[2]
    == written([cell]).lines()[2]
}

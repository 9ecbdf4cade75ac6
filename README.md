# timecells
This library reads handtyped timesheets for a payroll job that's written in C. People type cells such
as `9-1, 2-530`, `10-6 nights less 30`, `same as Mon` and `sick`, which often don't say whether a time
is in the morning or the evening.

The library takes a whole week, and lists each thing that a cell could mean, which is called a
*reading*. It narrows those by your limits on a shift and by any totals that were typed. If just one
reading is left, it's chosen. Otherwise you get a question to put to the employee. You get back the
worked intervals, breaks and leave, and an explicit timesheet for approval. Pay rates and employee
files stay with your program.

## Try it
hosts/c/payroll.c is a small caller, which reads one week from standard input. Build it from the top
of this project. For a library that you'll ship, write `release` in place of `build`.

```sh
stet build --lib c timecells.stet -o dist/c
cc -O2 -iquote dist/c hosts/c/payroll.c dist/c/timecells_rt.c dist/c/libtimecells.a -pthread -o dist/payroll
```

Give it a line for each day that was worked. Here Tuesday could be 1 hour or 13, so it asks which.

```sh
printf 'Mon: 9-1, 2-530\nTue: 7-8\nWed: 10-6 nights less 30\n' | dist/payroll
```
```text
NOT READY FOR APPROVAL

Mon     7h30m  9:00am to 1:00pm, 2:00pm to 5:30pm
               typed "9-1, 2-530"
Tue         ?  typed "7-8"
               could be 7:00am to 8:00am (1h)
               could be 7:00am to 8:00pm (13h)
Wed     7h30m  10:00pm to Thu 6:00am less 30m
               typed "10-6 nights less 30"
Thu        0m  off
Fri        0m  off
Sat        0m  off
Sun        0m  off

Week        ?

Questions
Tue   "7-8" can be read in 2 ways. Which is right?
```

To answer, put what was meant in that cell, and read the week again.

```sh
printf 'Mon: 9-1, 2-530\nTue: 7am-8pm\nWed: 10-6 nights less 30\n' | dist/payroll
```
```text
READY FOR APPROVAL

Mon     7h30m  9:00am to 1:00pm, 2:00pm to 5:30pm
               typed "9-1, 2-530"
Tue       13h  7:00am to 8:00pm
               typed "7am-8pm"
Wed     7h30m  10:00pm to Thu 6:00am less 30m
               typed "10-6 nights less 30"
Thu        0m  off
Fri        0m  off
Sat        0m  off
Sun        0m  off

Week      28h

Minutes to pay
Mon 09:00-13:00   240
Mon 14:00-17:30   210
Tue 07:00-20:00   780
Wed 22:00-24:00   120
Thu 00:00-06:00   360
    break         -30
```

A total would have settled it too, either the day's, as in `Tue: 7-8 = 13`, or the week's, in a line
`Week: 28`. With `--lunch`, the caller has a usual lunch of 30 minutes for shifts over 6 hours. It
exits with 0 for a settled week, and with 1 if there are questions. A day with no line is blank, but
with no input at all, it prints no timesheet and exits with 2.

## Call it from C
This program reads a week, shows its question, and answers it with one of the readings that are left.
Its limits are the sample caller's, and the rest of this page uses them too.

```c
#include <stdio.h>
#include "timecells.h"

int main(void) {
  timecells_Limits limits = {  // All in minutes. Starts count from the cell's midnight.
    .unmarked_start = {.least = 6 * 60, .most = 18 * 60 - 1},  // For a cell with no marked time.
    .day_start = {.least = 4 * 60, .most = 16 * 60 - 1},       // For one that says "days".
    .night_start = {.least = 16 * 60, .most = 28 * 60 - 1},    // For "nights", up to 3:59am.
    .longest_span = 14 * 60,                                   // From a shift's start to its end.
    .worked = {.least = 60, .most = 13 * 60},                  // A day's work and leave together.
    .deducted = {.least = 5, .most = 120},                     // A break, such as "less 30".
    .shortest_rest = 8 * 60,                                   // Between one shift and the next.
    .usual_days = {{450, 450, 450, 450, 450, 0, 0}},           // Always from Monday. 0 is none.
    .usual_lunch = {.minutes = 0, .for_shifts_over = 6 * 60},  // 0 minutes is no usual lunch.
  };
  timecells_Sheet sheet = {.first_day = timecells_Weekday_monday};  // The other cells are blank.
  sheet.entries.data[0].cell = (timecells_Bytes){(const uint8_t *)"7-8", 3};

  timecells_Week week = timecells_read_week(&sheet, &limits);
  for (size_t i = 0; i < week.questions.size; i++) {
    timecells_Text text = week.questions.data[i].text;
    printf("%.*s\n", (int)text.size, text.data);
  }

  // A real job would ask the employee. This one takes the last reading that's offered.
  const timecells_Day *monday = &week.days.data[0];
  const timecells_Reading *meant = NULL;
  for (size_t i = 0; i < monday->candidates.size; i++) {
    const timecells_Candidate *candidate = &monday->candidates.data[i];
    if (candidate->verdict == timecells_Verdict_possible) meant = &candidate->reading;
  }
  if (!meant) return 1;
  timecells_Text answer = timecells_explicit_cell(meant, monday->weekday);
  printf("%.*s\n", (int)answer.size, answer.data);
  timecells_drop_Week(&week);

  sheet.entries.data[0].cell = (timecells_Bytes){(const uint8_t *)answer.data, answer.size};
  week = timecells_read_week(&sheet, &limits);
  if (week.worked.is_some) printf("%d minutes\n", (int)week.worked.value);
  timecells_drop_Week(&week);
  timecells_drop_Text(&answer);
}
```

Save it as dist/example.c, and then build and run it.

```sh
cc -O2 -iquote dist/c dist/example.c dist/c/timecells_rt.c dist/c/libtimecells.a -pthread -o dist/example
dist/example
```
```text
"7-8" can be read in 2 ways. Which is right?
7:00am to 8:00pm
780 minutes
```

| Function | What it does |
|-|-|
| `timecells_read_week` | It gives each day's `candidates` with their verdicts and its `chosen` reading, and the week's `worked` minutes, `leave` of each kind and `questions`. |
| `timecells_write_timesheet` | It writes the timesheet for approval, from the week alone. |
| `timecells_explicit_cell` | It writes one reading as a cell that has no other. |
| `timecells_split_at_midnight` | It gives an interval's part on each calendar day. |

dist/c/timecells.h describes each struct. Free each result with its `timecells_drop_…` function. A
week has its own copy of what was typed, so the sheet's text can be freed or reused once it's read.
A time is a count of minutes from the midnight that begins its cell's day, so 6am the next morning is
1800. A reading's `leave` has a kind and minutes, and is never part of its `worked`.

### Choosing the limits
The limits are all yours, and have no defaults. They settle a shift even where there's no total. `9-5`
is eight hours by day or by night, so only `unmarked_start` or the rest between shifts can settle it.

**Make them wide enough for every real shift.** One that's outside any limit, including those on
starts and rest, can't be settled until that limit is widened. Worse, if it has another reading that's
within them, it's paid as that one with no question, twelve hours from what was meant. So `7-730` is a
long day of 12h30m, because half an hour is too short. A workplace that has half-hour shifts should
lower `worked.least`, and will then get a question.

### The usual lunch
Some workplaces take an unpaid lunch off a long shift, though nobody writes it down. The usual lunch
comes off a reading if its cell states no break, its intervals have no gap, and they come to more than
`for_shifts_over`, not counting leave. It's then in the reading's `deducted`, just like a typed `less`.
A reading that would have had it but for a `no lunch` has `skips_lunch` set, and is written with
`less 0m`, so that it means the same when it's typed back.

It comes off whole, or not at all. With 30 minutes for shifts over 6 hours, `9-3` pays 6h and `9-301`
pays 5h31m. Any typed break replaces it, even a shorter one or a gap of one minute. A total can choose
between a reading that loses it and one that doesn't. So if `longest_span` allows 20 hours,
`8-12, 12-4` with a total of `8` is paid as 8am to noon and midnight to 4am.

### What's checked on each call
Values that come from C are checked against their types. A limit is bad if it's negative, back to
front or over 6,000,000, and so is a usual lunch above 0 that's outside the `deducted` limits. A
reading is bad if its minutes don't add up. Whatever the sheet says, a bad value aborts the process, as
running out of memory does, unless the call is inside `timecells_TRY`. hosts/c/api_test.c shows how.

If you edit a week before you call `timecells_write_timesheet`, nothing checks that its typed text,
totals and questions still match its days.

### Time and memory
An ordinary week takes about 20 microseconds to read and write. Every reading is listed, so a cell's
cost grows with the square of its intervals. The worst that we could make, with 720 intervals on each
day and no limits, took 10 seconds and 2 GB, or twice that with leave that has two meanings. To cap
that, set the `limit` of `timecells_TRY`'s heap.

## What can be typed
Capitals don't matter. Anything that isn't of these kinds gets a question, and NOTES.md has the finer
points.

| | Examples |
|-|-|
| A time with no mark | `9`, `530`, `5:30`, `5.30` |
| A marked time | `9am`, `5 p.m.`, `5p`, `1730`, `09:00`, `24:00`, `noon`, `midnight`, `Tue 6am` |
| Intervals | `9-1, 2-530`, `9 to 1 and 2 till 5` |
| A kind of shift, before or after them | `days`, `nights`, `night shift`, `overnight` |
| One unpaid break, after them | `less 30`, `minus 1h lunch`, `less 0.5` |
| No break, not even the usual lunch, in the same place | `no lunch`, `no break`, `less 0` |
| A repeat | `same as Mon`, `same`, `ditto`, `"` |
| A day off | nothing, `off`, `rest`, `-` |
| Sickness | `sick`, `off sick` |
| Holiday | `holiday`, `hol`, `hols`, `annual leave`, `A/L`, `AL` |
| A bank holiday | `bank holiday`, `bank hol`, `public holiday`, `B/H`, `BH` |
| An amount, before or after the kind of leave | nothing for the usual day, `half day`, `1/2 day`, `4h`, `3.5 hrs`, `3h45`, `90m` |
| A part day, whose leave needs an amount | `9-1, half day hol`, `2h sick + 11-5`, `9-930 then sick rest of day` |
| A total, of time worked after breaks, with all its leave or none | `8`, `7.5`, `7:30`, `7h30`, `450m`, or nothing or `-` for none |

`9-5 less 30 and 2h sick` gets a question, since the `less` may cover both. After a `less` or `minus`,
join leave on with a comma, `+` or `then`, and not with `and` or `&`.

### The 24-hour clock
A time with a leading zero or an hour over 12, and no am or pm of its own, is on the 24-hour clock. It
puts some of its cell's other times on that clock too, unless they have their own am, pm, noon or
midnight.
- **Either sign marks each four-digit time,** such as `1030`, `10:30` or `12.30`. So `1000-2330` starts
  at 10am, and `1200-1800` at noon. Nothing shows the clock in `1000-600` or `1200-1230`.
- **An hour over 12 marks each three-digit time too,** such as `800`, `8:00` or `8.00`. So `8:00-22:00`
  starts at 8am. A cell that mixes the two clocks is then read as night work, and `13:00-2:00` is 13
  hours.
- **A leading zero doesn't mark a three-digit time.** So `08:30-5:00` can end at 5pm, but `8:00-0:30`
  is paid as 4h30m from 8pm.
- **Neither marks a bare hour,** such as the `12` in `2300-12`. So `8-22` is paid as 8pm to 10pm, since
  14 hours is too long.

## Where its rules stop
- **`12am` is always midnight,** `12pm` is always noon, and `17.50` is always 5:50pm.
- **Every interval is work,** and a `less` comes off besides any gap. So type a lunch just once, as a
  gap or as a `less`.
- **A `less 30` belongs to the shift, and to neither side of midnight.** It comes off the shift's
  worked time, and the payroll job decides at which rate.
- **A `less` never covers leave.** `9-5 less 30, sick 2h` is 7h30m worked and 2h sick.
- **Leave has no clock time.** Monday's `10-6 nights` and Tuesday's `bank hol` are both paid in full.
  So is `9-5, sick 2h`, since only the `worked` limits cap a day, and the usual day doesn't.
- **A ditto under a day off is a day off.**
- **Minutes are counted on the wall clock,** also when the clocks change, since a sheet has no dates.
  A shift across a change is an hour out, and its true total gets a question.
- **Each week is read alone.** Rest doesn't carry over from the week before. Sunday's `12-8 nights`
  and the next Monday's `midnight-8` are the same hours, and both are paid.
- **No day is paid while a cell can't be read or the week doesn't add up.** Nothing is chosen for any
  day until that's answered.

## What's proved
These rules are proved for every sheet and all limits. They take on trust that each cell and total
means what it was parsed as, and that every real shift is within your limits. The claims are on
`read_week` and the other exports, and src/rules.stet says what it means for hours to fit a sheet.

- **Nobody's hours are guessed.** A day's reading is chosen exactly when the whole week can fit the
  sheet, and only with that reading on that day. To fit, a week has to meet all the limits, each
  repeat, and each total, which may count all its leave or none. Nothing fits a cell or a total that
  can't be read.
- **No time is changed.** A chosen shift has the cell's own times, with only a missing am, pm or day
  filled in. A repeat has the same hours, break and leave as the day that it names, and a day off has
  none.
- **No reading of a shift is missed.** Its `candidates` are all the ways to place its times in order
  within 24 hours, with each meaning of its break and its leave. They start on its day (NOTES.md has
  the exceptions), have some time worked, and run past midnight if it says `overnight`. If the week
  can fit, those marked `possible` are just those with which it does.
- **The usual lunch never comes off on top of a typed break, and is never taken off or left on to make
  a total agree.** A chosen shift loses just the break that its cell states. If it states none, the
  shift's own times decide whether it loses the usual lunch, as described above.
- **The limits on a break only rule out a break that was typed,** and never the usual lunch. This
  relies on the check of the limits that's made on each call.
- **Leave is what was typed, or what the usual day gives.** A chosen reading has its cell's kind of
  leave, and a cell with no leave gets none. Its minutes are exactly a typed length, the usual day,
  half of it, or the usual day less the time worked.
- **Leave is never repeated onto a day whose usual length is different,** however its amount was
  typed. Such a repeat gets a question.
- **Leave is never counted as work, or as another kind.** A day of only leave has no time worked, and
  a settled week adds up each kind separately. No day's work and leave come to more than `worked.most`.
- **No minute is lost.** A reading's worked time is its intervals less its stated break or the usual
  lunch, its `breaks` are the gaps between them, and the week's time is the sum of its days. Cutting
  an interval at midnight loses, adds and moves no minute.
- **No minute is paid twice.** That's proved of one week's work: its chosen intervals never overlap.
  Nothing compares them with leave, or with another week.
- **An unsettled week has a question,** and a settled one has none. Each cell or total that can't be
  read, and each repeat that points nowhere, has a question of its own.
- **What's approved is what's paid.** The timesheet has a row for each chosen day, with that
  reading's times, break, leave and time worked, in words that have one meaning (src/wording.stet
  defines them). A row says `less 0m` exactly when its shift skips the usual lunch. A settled week has
  a row with its time worked, and the heading is `READY FOR APPROVAL` exactly when there's no question.
  The paying is your caller's.
- **The words beside the hours are their own.** A week keeps each cell and total that it was read
  from, byte for byte, and a chosen day's `typed` line is made from that day alone. That the line is
  there, and quotes them correctly, is only tested.
- **Nothing that's typed can make the library panic,** though it can run out of memory.

## What's only tested
- **Parsing a cell or a total is only tested.** That includes which of its times are on the 24-hour
  clock, whether it states a break (as `no lunch` does), which kind and amount of leave it names, that
  `and` can't join leave on after a `less`, and that a word which isn't understood is never skipped.
  The tests try every minute of the day and every length up to 30 hours, in their usual spellings.
  They also make up whole weeks, type them carelessly, and compare the answers with a slow model that
  tries every combination.
- **Tests show that an explicit cell is read back as the same single reading.** They try every start,
  every break and every length of leave up to a day, and made-up shifts. Where there's a usual lunch,
  they try made-up weeks.
- **The rest of the timesheet is only tested.** That's the days' names, the order of its rows, that it
  has no others, what it shows of a day that isn't chosen, the week's typed total, the line of leave
  under it, and the list of questions.
- **So are the other questions, and the wording of them all.** The same goes for the reason that's
  given for ruling a candidate out, and for the `candidates` of a repeat, a day off or a day of only
  leave.
- **The C caller is only tested,** and so are the minutes that it passes on to be paid.

## Check a change
Run `stet prove --thorough`, and then `stet test --thorough --scripts`. The second also builds the C
callers, and runs the examples on this page.

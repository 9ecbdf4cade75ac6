# timecells
A library, called from C, that reads a week of handtyped timesheet cells such as `9-1, 2-530`,
`10-6 nights less 30`, `same as Mon` and `sick`. It lists each cell's plausible readings, narrows them
by your shift limits and any stated totals, and chooses one only when it alone is left. It returns
worked intervals, breaks, leave and questions, and writes an explicit timesheet for approval. Pay
rates and employee files stay with the caller.

## Try it
hosts/c/payroll.c is a small caller, which reads one week from standard input.

```sh
stet build --lib c timecells.stet -o dist/c    # to ship it, write release in place of build
cc -O2 -iquote dist/c hosts/c/payroll.c dist/c/timecells_rt.c dist/c/libtimecells.a -pthread -o dist/payroll
printf 'Mon: 9-1, 2-530\nTue: 7-8\nWed: 10-6 nights less 30\nWeek: 28\n' | dist/payroll
```
```text
READY FOR APPROVAL

Mon     7h30m  9:00am to 1:00pm, 2:00pm to 5:30pm
               typed "9-1, 2-530"
Tue       13h  7:00am to 8:00pm
               typed "7-8"
Wed     7h30m  10:00pm to Thu 6:00am less 30m
               typed "10-6 nights less 30"
...
```
Without the week's total, it asks whether Tuesday was 1 hour or 13. hosts/c/unsettled.expected shows
a week with questions. With `--lunch`, the caller has a usual lunch of 30 minutes for shifts over 6
hours, so `9-5` is `9:00am to 5:00pm less 30m`. A day with no line is blank, but with no input at all,
the caller prints no timesheet and exits with 2.

## Call it
```c
#include <stdio.h>
#include "timecells.h"

int main(void) {
  timecells_Limits limits = {  // All in minutes. Starts count from the cell's midnight.
    .unmarked_start = {.least = 6 * 60, .most = 18 * 60 - 1},
    .day_start = {.least = 4 * 60, .most = 16 * 60 - 1},
    .night_start = {.least = 16 * 60, .most = 28 * 60 - 1},  // Up to 3:59 the next morning.
    .longest_span = 14 * 60,
    .worked = {.least = 60, .most = 13 * 60},
    .deducted = {.least = 5, .most = 120},
    .shortest_rest = 8 * 60,
    .usual_days = {{450, 450, 450, 450, 450, 0, 0}},  // Always from Monday. 0 is no usual day.
    .usual_lunch = {.minutes = 30, .for_shifts_over = 6 * 60},  // 0 minutes is no usual lunch.
  };
  timecells_Sheet sheet = {.first_day = timecells_Weekday_monday};  // The other cells are blank.
  sheet.entries.data[0].cell = (timecells_Bytes){(const uint8_t *)"9-1, 2-530", 10};

  timecells_Week week = timecells_read_week(&sheet, &limits);
  if (week.worked.is_some) printf("%d minutes\n", (int)week.worked.value);  // 450 minutes
  for (size_t i = 0; i < week.questions.size; i++) {
    timecells_Text text = week.questions.data[i].text;
    printf("%.*s\n", (int)text.size, text.data);
  }
  timecells_drop_Week(&week);
}
```

| Function | What it gives |
|-|-|
| `timecells_read_week` | Each day's `candidates` with their verdicts, its `chosen` reading, the week's `worked` minutes and its `leave` of each kind, and the `questions` |
| `timecells_write_timesheet` | The timesheet for approval, from the week alone |
| `timecells_explicit_cell` | One reading as a cell. To answer a question, put this in the cell and read the week again |
| `timecells_split_at_midnight` | An interval's part on each calendar day |

dist/c/timecells.h describes each struct. Free each result with its `timecells_drop_…` function. A
time is minutes from the midnight that begins its cell's day, so 6am the next morning is 1800.
A reading's `leave` has a kind and minutes, and is never part of its `worked`.
A week has its own copy of what was typed, so the sheet's text can be freed or reused once it's read.

The limits are all yours, with no defaults. They matter: `9-5` is eight hours by day or by night, so
no total can settle it, and only `unmarked_start` or the rest between shifts can. The `worked`
limits are for a day's work and leave together.

The usual lunch comes off a reading if its cell states no break, its intervals have no gap, and they
come to more than `for_shifts_over`, not counting leave. It's then just like a typed `less`: it's in
the reading's `deducted`. A reading that would have had it but for a `no lunch` has `skips_lunch` set,
and is written with `less 0m`, so that it means the same when it's typed back.

A limit is bad if it's negative, back to front or over 6,000,000. So is a usual lunch above 0 that's
outside the `deducted` limits. Whatever the sheet says, a bad limit aborts the process, as running out
of memory does, unless the call is inside `timecells_TRY`. hosts/c/api_test.c shows how.

An ordinary week takes about 20 microseconds to read and write. Every reading is listed, so a cell's
cost grows with the square of its intervals. The worst that we could make, with 720 intervals on each
day and no limits, took 10 seconds and 2 GB, or twice that with leave that has two meanings. To cap
that, set the `limit` of `timecells_TRY`'s heap.

## What can be typed
Anything else gets a question. Capitals don't matter.

| | Examples |
|-|-|
| A time with no mark | `9`, `530`, `5:30`, `5.30` |
| A marked time | `9am`, `5 p.m.`, `5p`, `1730`, `09:00`, `24:00`, `noon`, `midnight`, `Tue 6am` |
| Intervals | `9-1, 2-530`, `9 to 1 and 2 till 5` |
| A kind of shift, before or after them | `days`, `nights`, `night shift`, `overnight` |
| One unpaid break, after them | `less 30`, `minus 1h lunch`, `less 0.5` |
| No break, not even the usual lunch, in the same place | `no lunch`, `no break`, `less 0` |
| A repeat | `same as Mon`, `same`, `ditto`, `"` |
| A day off | nothing, `off`, `rest`, `-` |
| Sickness | `sick`, `off sick` |
| Holiday | `holiday`, `hol`, `hols`, `annual leave`, `A/L`, `AL` |
| A bank holiday | `bank holiday`, `bank hol`, `public holiday`, `B/H`, `BH` |
| An amount, before or after the kind of leave | nothing for the usual day, `half day`, `1/2 day`, `4h`, `3.5 hrs`, `3h45`, `90m` |
| A part day, whose leave needs an amount | `9-1, half day hol`, `2h sick + 11-5`, `9-930 then sick rest of day` |
| A total, of time worked after breaks, with all its leave or none | `8`, `7.5`, `7:30`, `7h30`, `450m`, or nothing or `-` for none |

`9-5 less 30 and 2h sick` gets a question, since the `less` may cover both. After a `less` or `minus`,
join leave on with a comma, `+` or `then`, and not with `and` or `&`.

A time with a leading zero or an hour over 12, and no am or pm of its own, is on the 24-hour clock.
So is each four-digit time in the same cell (`1030`, `10:30`, `12.30`), unless it has its own am, pm,
noon or midnight. So `1000-2330` starts at 10am, and `1200-1800` at noon. The `12` in `2300-12` has no
mark. Nor has either time in `1000-600` or `1200-1230`, where nothing shows the clock.

An hour over 12 does the same for each three-digit time (`8:00`, `8.00`, `800`), but a leading zero
doesn't. So `8:00-22:00` starts at 8am and `13:00-5:00` ends at 5am, while `08:30-5:00` can end at 5pm.

## Where its rules stop
- **The limits on a shift's length settle it without a total.** With the limits above, `7-730` is an
  ordinary long day of 12h30m, because half an hour is too short. So make them wide enough for every
  real shift, since one that's outside them can be read as 12 hours longer or shorter. A workplace
  that has half-hour shifts lowers `worked.least`, and then gets a question.
- **A true shift that's outside the limits can't be settled** until they're widened.
- **A bare hour has no mark,** so `8-22` can be read as starting at 8pm.
- **A leading zero doesn't mark a three-digit time.** With the limits above, `8:00-0:30` is 4h30m from
  8pm, since nothing in it has an hour over 12.
- **A cell that mixes the two clocks is read as night work.** `13:00-2:00` is 13 hours.
- **`12am` is always midnight,** `12pm` is always noon, and `17.50` is always 5:50pm.
- **Every interval is work,** and a `less` comes off besides any gap. So type a lunch just once, as a
  gap or as a `less`.
- **A `less` never covers leave.** `9-5 less 30, sick 2h` is 7h30m worked and 2h sick.
- **A ditto under a day off is a day off.**
- **Minutes are counted on the wall clock,** also when the clocks change, since a sheet has no dates.
  A shift across a change is an hour out, and its true total gets a question.
- **Each week is read alone.** Rest doesn't carry over from the week before. Sunday's `12-8 nights`
  and the next Monday's `midnight-8` are the same hours, and both are paid.
- **No day is paid while a cell can't be read or the week doesn't add up.** Nothing is chosen for any
  day until that's answered.
- **A `less 30` belongs to the shift, and to neither side of midnight.** It comes off the shift's
  worked time, and the payroll job decides at which rate.
- **The usual lunch comes off whole, or not at all.** With the limits above, `9-3` pays 6h and `9-301`
  pays 5h31m. Any typed break replaces it, even a gap of one minute.
- **Leave has no clock time.** Monday's `10-6 nights` and Tuesday's `bank hol` are both paid in full.
  So is `9-5, sick 2h`, since only the `worked` limits cap a day, and the usual day doesn't.

## What's proved
These hold for every sheet and all limits. The claims are on `read_week` and the other exports, and
src/rules.stet says what it means for hours to fit a sheet. Two things are taken on trust:
- Each cell and total means what it was parsed as. Parsing is only tested.
- Every real shift is within your limits, including those on starts and rest. One that isn't can be
  paid as another reading that is, with no question. With the limits above, `8-22` is paid as 8pm to
  10pm, since `8` has no mark and 14 hours is too long.

The rules:
- **Nobody's hours are guessed.** A day's reading is chosen exactly when the whole week can fit the
  sheet, and only with that reading on that day. To fit, a week has to meet all the limits, each
  repeat, and each total, which may count all its leave or none. Nothing fits a cell or a total that
  can't be read.
- **No time is changed.** A chosen shift has the cell's own times, with only a missing am, pm or day
  filled in. A repeat has the same hours, break and leave as the day that it names, and a day off has
  none.
- **No reading of a shift is missed.** Its `candidates` are all the ways to place its times in order
  within 24 hours, with each meaning of its break and its leave. They start on its day (NOTES.md has
  the exceptions), have some time worked, and run past midnight if it says `overnight`. If the week
  can fit, those marked `possible` are just those with which it does.
- **The usual lunch never comes off on top of a typed break.** A chosen shift loses just the break
  that its cell states. If it states none and has a gap, nothing more comes off.
- **The usual lunch is never taken off, or left on, to make a total agree.** That's proved of each
  reading: with no stated break and no gap, it loses the lunch exactly when it's longer than
  `for_shifts_over`. But a total can still choose between a reading that loses it and one that doesn't.
  If `longest_span` allows 20 hours, `8-12, 12-4` with a total of `8` is paid as 8am to noon and
  midnight to 4am.
- **The limits on a break only rule out a break that was typed,** and never the usual lunch. Limits
  that would are refused, which is checked on each call.
- **Leave is what was typed, or what the usual day gives.** A chosen reading has its cell's kind of
  leave, and a cell with no leave gets none. Its minutes are exactly a typed length, the usual day,
  half of it, or the usual day less the time worked.
- **Leave is never repeated onto a day whose usual length is different,** however its amount was
  typed. Such a repeat gets a question.
- **Leave is never counted as work, or as another kind.** A day of only leave has no time worked, and
  a settled week adds up each kind separately. No day's work and leave come to more than `worked.most`.
- **No minute is lost.** A reading's worked time is its intervals less its stated break or the usual
  lunch, its `breaks` are the gaps between them, and the week's time is the sum of its days. Cutting
  an interval at midnight loses, adds and moves no minute.
- **No minute is paid twice.** That's proved of one week's work: its chosen intervals never overlap.
  Nothing compares them with leave, or with another week.
- **An unsettled week has a question,** and a settled one has none. Each cell or total that can't be
  read, and each repeat that points nowhere, has a question of its own.
- **What's approved is what's paid.** The timesheet has a row for each chosen day, with that
  reading's times, break, leave and time worked, in words that have one meaning (src/wording.stet
  defines them). A row says `less 0m` exactly when its shift skips the usual lunch. A settled week has
  a row with its time worked, and the heading is `READY FOR APPROVAL` exactly when there's no question.
  The rest of the timesheet is only tested, and the paying is your caller's.
- **The words beside the hours are their own.** A week keeps each cell and total that it was read
  from, byte for byte, and a chosen day's `typed` line is made from that day alone. That the line is
  there, and quotes them correctly, is only tested.
- **Nothing that's typed can make the library panic,** though it can run out of memory.

## What's only tested
- Parsing one cell or one total, including which of its times are on the 24-hour clock, whether
  it states a break (as `no lunch` does), which kind and amount of leave its words name, that `and`
  can't join leave on after a `less`, and that a word which isn't understood is never skipped.
  Every minute of the day and every length up to 30 hours is tried in its usual spellings. Whole weeks
  are made up, typed carelessly, and compared with a slow model that tries every combination.
- That the library reads an explicit cell back as the same single reading. That's tried for every
  start, every break and every length of leave up to a day, and for made-up shifts. Where there's a
  usual lunch, it's tried for made-up weeks.
- The rest of the timesheet: the days' names, the order of its rows, that it has no others, what it
  shows of a day that isn't chosen, the week's typed total, the line of leave under it, and the list
  of questions.
- The reason given for ruling a candidate out, the `candidates` of a repeat, a day off or a day of
  only leave, which other questions are asked, and their wording.
- The C caller, and so the minutes that it passes on to be paid.

## What's checked on each call
Values that come from C are checked against their types, such as limits that are back to front, a
usual lunch that's outside the limits on a break, or a reading whose minutes don't add up. If C edits
a week before it calls `timecells_write_timesheet`, nothing checks that its typed text, totals and
questions still match its days.

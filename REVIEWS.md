# Reviews
The owner has decided every case in the two reviews below. Five were faults, and are fixed: 1 (with
the example in 2), the lunch outside `deducted` in 4, and 10 of the first review, and 3 and 5 of the
second. All the rest is settled as built.

## 2027-01-09, of fe1596c (after the usual lunch)
**No bug found.**

### What was tried
Everything went through the built C library, with callers that aren't committed.
- 400,000 weeks made from known hours, with varied first days, limits, lunches, leave, repeats and
  totals. A separate model that tries every combination chose the same readings each time. The
  108,000 settled weeks were typed back from their explicit cells, and came out the same.
- About 160 cells by hand, at the edges of the lunch, the 24-hour clock, breaks and leave. Also 1.5
  million random strings of the words that it knows, reading one of nearly each shape that it settled.
- Bad limits and values from C, four threads at once, and the README's example.
- The sample caller under AddressSanitizer, with CRLF, NUL, escapes, bad UTF-8 and empty input. Also
  its own output as input, a full disk, cells of 4 MB (about 1 s), and 720 intervals a day (2 s).

### For the owner to decide
Each of these follows from a rule that's written down, but is `READY FOR APPROVAL` with pay that the
employee may not have meant. The worst are first. The limits are the sample caller's unless stated.

1. **`8:00-22:00` is paid as 2 hours, from 8pm.** `08:00-22:00` gets a question, since 14 hours is
   over the limit. Only four-digit times take their cell's 24-hour clock, as you asked, but a
   spreadsheet often drops the zero. Should `8:00` beside `22:00` be the morning?
2. **Too short a rest can shorten a shift by 12 hours.** After Monday's `2pm-11pm`, Tuesday's
   `6:00-19:00` is paid as 1 hour, from 6pm. You accepted this for the limits on a shift's length.
   Should the rest between shifts settle a day with no total too?
3. **A total that includes lunch can move half a shift to the night.** With `longest_span` at 24 hours
   and the usual lunch, `8-12, 12-4` with a total of `8` is paid as 8am to noon and midnight to 4am.
   That reading has a gap, so it keeps its lunch, and it alone makes 8. With no usual lunch, such a
   cell gets a question. The ticket's rule for each reading gives this, but it's close to "never left
   on to make a total agree". It takes a `longest_span` over 12 hours more than `for_shifts_over`.
4. **The usual lunch can rule out the true reading, and leave one that's 12 hours off.** With a lunch
   of 30 minutes and `deducted` of 45 to 120, or of 0 to 0, `7-830` is paid as 90 minutes. With
   `for_shifts_over` at 0, `9-1015` is paid as 12h45m, since 45 minutes is too short. Should a lunch
   that's outside `deducted` be refused as a bad limit?
5. **Leave is paid on top of a full day.** With `--lunch`, `9-5, sick 2h` pays 7h30m worked and 2h
   sick, though it may mean that 2 of those hours were missed. Monday's `10-6 nights` and Tuesday's
   `bank hol` are both paid in full.
6. **A ditto under a day off is a day off.** `9-5`, `-`, `"` pays nothing for Wednesday. Under a blank
   cell it gets a question, since it may mean the last day worked, and here it may too.
7. **Some day work is paid as night work.** `2-530, 9-1`, typed out of order, ends at 1am. `530-130`
   starts at 5:30pm, and `3-11 nights` at 3am the next day. The length is right, so no total catches it.
8. **`less 0.3` is 18 minutes, and `sick 7.3h` is 7h18m.** `0.30` and `7.30` get both meanings, but a
   spreadsheet may drop that zero too.
9. **The usual lunch is all or nothing.** `9-301` pays 29 minutes less than `9-3`, and `9-1, 101-5`
   keeps its lunch for a gap of one minute.
10. **The sample caller settles empty input,** as a week of 0 minutes with exit status 0. So an export
    that failed or was cut short looks like days off, unless the week's total got through.

You've already settled these, which still behave as README.md says: `9-930` is paid as 12h30m, a night
when the clocks change is an hour out, and Sunday's `12-8 nights` and the next Monday's `midnight-8`
are both paid.

## 2027-01-09, of bef1030 (a second look at the same code)
**No bug found.**

### What was tried
This looked where the review above didn't, mostly through the `stet release` library that would ship.
- 120,000 weeks, most of them unsettled. A separate model agreed on each candidate's verdict, on the
  questions about readings, limits, rest and totals, on their figures, and on the timesheet's lines for
  days that aren't chosen. The `release` and `build` libraries gave the same answers.
- The 30,000 of those weeks that could fit were answered one question at a time, with a reading that
  was offered. Each ended settled, as a week that fitted the first sheet.
- "The same answer as today": 6,000 weeks against the caller from before the usual lunch, and 6,000
  with no leave against the one from before leave. The output was the same, byte for byte.
- About 200 cells and weeks by hand: text that resembles hours (dates, decimal times, a lunch typed as
  an interval), the same interval twice, `12am` and `12pm`, named days, Unicode spaces and chains of
  repeats.
- 16,000 heap limits under `timecells_TRY`, each of which stopped cleanly or gave the right timesheet.
  Also 200,000 calls with no growing memory, a thread with 96 KB of stack, and a C++ caller.
- The README's worst case, which is as it says: 10 s and 2.1 GB, or 19 s and 4.2 GB with leave. A week
  of 48 visits a day takes 0.06 s.

### For the owner to decide
These are besides the ten above, and none breaks a written rule. The limits are the sample caller's.
The first seven are `READY FOR APPROVAL` with pay that may not be meant, worst first.

1. **A typed break can add 12 hours.** `9-1015` is paid as 1h15m, but `9-1015 less 20` as 12h55m,
   since 55 minutes is too short. Leave can take 12 hours off: `7-8` gets a question, but
   `7-8, sick 1h` is paid as 1 hour worked. You accepted that the limits settle a shift's length.
   Should they when it's only the break or the leave that puts a reading outside them?
2. **`2-8 overnight` is paid as 6 hours, from 2am the next day.** It may be an 18-hour sleep-in from
   2pm, and `5-8 overnight` does get a question. Should a shift that starts after midnight count as
   running past it, when its start has no mark?
3. **`9-5 less 30m lunch and 2h sick` pays 7h30m worked and 2h sick.** In plain English the `less`
   covers both, which leaves 5h30m worked. Your `less 30 + 4h holiday` is read the same way. Should
   `and` after a break get a question?
4. **A lunch that's typed twice comes off twice.** `9-12, 1-5 less 1h lunch` pays 6 hours, though the
   hour is probably the gap. One that's typed as an interval can be paid as work: `11-7, 12-1` is 9
   hours, ending at 1am. A total would catch either.
5. **Answering one question can remove another.** Friday's `9-1 less 0.30, half day hol` and Saturday's
   `ditto` each get a question, Saturday's because its usual day differs. Put either explicit cell in
   Friday, as README.md says to, and Saturday is paid 3h45m of holiday without its question being
   answered. A caller has to collect all the answers before it reads the week again.
6. **Decimal clock times are read as minutes.** From a clock that prints hundredths of an hour,
   `9.00-17.50` is paid to 5:50pm and not 5:30pm. Only `.60` and up get a question, though a break or a
   total of `7.50` keeps both meanings.
7. **`12am` for noon, or `12pm` for midnight, moves the whole shift.** `9-12am` is paid as 9pm to
   midnight, and `4-12pm` as 4am to noon. The length is right, so no total catches it.
8. **A true shift that's outside the limits can't be confirmed.** `8:00am to 10:00pm` with a total of
   `14` is still asked "What were the hours?", and so is `6am-2pm` after `2pm-11pm`. The week waits
   until the caller widens its limits, which can unsettle other days, or the clerk types false times.
9. **An invisible character gets a question that shows nothing wrong.** With a zero-width space pasted
   after it, `9-5` is asked about as `"9-5" can't be read at ""`.

# Reviews

## 2027-01-09, of fe1596c (after the usual lunch)
**No bug found.**

### What was tried
Everything went through the built C library, with callers that aren't committed.
- 400,000 weeks made from known hours, with varied first days, limits, lunches, leave, repeats and
  totals. A separate model that tries every combination chose the same readings each time. The
  108,000 settled weeks were typed back from their explicit cells, and came out the same.
- About 160 cells by hand, at the edges of the lunch, the 24-hour clock, breaks and leave. Also 1.5
  million random strings of the words that it knows, reading one of nearly each shape that it settled.
- Bad limits and values from C, four threads at once, and the README's example.
- The sample caller under AddressSanitizer, with CRLF, NUL, escapes, bad UTF-8 and empty input. Also
  its own output as input, a full disk, cells of 4 MB (about 1 s), and 720 intervals a day (2 s).

### For the owner to decide
Each of these follows from a rule that's written down, but is `READY FOR APPROVAL` with pay that the
employee may not have meant. The worst are first. The limits are the sample caller's unless stated.

1. **`8:00-22:00` is paid as 2 hours, from 8pm.** `08:00-22:00` gets a question, since 14 hours is
   over the limit. Only four-digit times take their cell's 24-hour clock, as you asked, but a
   spreadsheet often drops the zero. Should `8:00` beside `22:00` be the morning?
2. **Too short a rest can shorten a shift by 12 hours.** After Monday's `2pm-11pm`, Tuesday's
   `6:00-19:00` is paid as 1 hour, from 6pm. You accepted this for the limits on a shift's length.
   Should the rest between shifts settle a day with no total too?
3. **A total that includes lunch can move half a shift to the night.** With `longest_span` at 24 hours
   and the usual lunch, `8-12, 12-4` with a total of `8` is paid as 8am to noon and midnight to 4am.
   That reading has a gap, so it keeps its lunch, and it alone makes 8. With no usual lunch, such a
   cell gets a question. The ticket's rule for each reading gives this, but it's close to "never left
   on to make a total agree". It takes a `longest_span` over 12 hours more than `for_shifts_over`.
4. **The usual lunch can rule out the true reading, and leave one that's 12 hours off.** With a lunch
   of 30 minutes and `deducted` of 45 to 120, or of 0 to 0, `7-830` is paid as 90 minutes. With
   `for_shifts_over` at 0, `9-1015` is paid as 12h45m, since 45 minutes is too short. Should a lunch
   that's outside `deducted` be refused as a bad limit?
5. **Leave is paid on top of a full day.** With `--lunch`, `9-5, sick 2h` pays 7h30m worked and 2h
   sick, though it may mean that 2 of those hours were missed. Monday's `10-6 nights` and Tuesday's
   `bank hol` are both paid in full.
6. **A ditto under a day off is a day off.** `9-5`, `-`, `"` pays nothing for Wednesday. Under a blank
   cell it gets a question, since it may mean the last day worked, and here it may too.
7. **Some day work is paid as night work.** `2-530, 9-1`, typed out of order, ends at 1am. `530-130`
   starts at 5:30pm, and `3-11 nights` at 3am the next day. The length is right, so no total catches it.
8. **`less 0.3` is 18 minutes, and `sick 7.3h` is 7h18m.** `0.30` and `7.30` get both meanings, but a
   spreadsheet may drop that zero too.
9. **The usual lunch is all or nothing.** `9-301` pays 29 minutes less than `9-3`, and `9-1, 101-5`
   keeps its lunch for a gap of one minute.
10. **The sample caller settles empty input,** as a week of 0 minutes with exit status 0. So an export
    that failed or was cut short looks like days off, unless the week's total got through.

You've already settled these, which still behave as README.md says: `9-930` is paid as 12h30m, a night
when the clocks change is an hour out, and Sunday's `12-8 nights` and the next Monday's `midnight-8`
are both paid.

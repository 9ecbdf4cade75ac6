# Notes

## Rules that must always hold
1. **Nobody's hours are guessed.** A reading is chosen only when it alone satisfies the limits and
   the stated totals.
2. **My times are never changed,** not even to make a total agree. Only a missing am, pm or day is
   filled in.
3. **I lose no minute,** at midnight or anywhere else. Worked time is the intervals less the stated
   break or the usual lunch, in whole minutes.
4. **No minute is paid twice.** A week's chosen intervals never overlap.
5. **Nothing that I wrote is silently dropped.** A week is either settled or has a question, and
   what can't be understood is asked about.
6. **What I approve is what's paid.** The written timesheet says exactly what was chosen, in words
   that have only one reading.
7. **What I typed on the 24-hour clock, with its minutes, is never moved by twelve hours if its cell
   shows that clock,** whatever the limits, the totals or `nights` would favor. Only a time with no am
   or pm can show it. An hour over 12 shows it for all the cell's times that have minutes. A leading
   zero shows it for that time and the four-digit ones, but not for `8:00` in `8:00-0:30`.
8. **The words shown beside my hours are the ones that those hours were read from.**
9. **My leave is never counted as time worked,** or as another kind of leave.
10. **My leave is what I typed or what my usual day gives,** and is never changed to make a total
    agree.
11. **Every minute of leave that's paid is on the timesheet that I approve.**
12. **The usual lunch never comes off on top of a break that I typed,** whether as a `less`, as
    `no lunch` or as a gap between intervals.
13. **The usual lunch is never taken off, or left on, to make a total agree.** A total may still
    choose between two readings that each have their right lunch.
14. **My leave is never repeated onto a day whose usual length is different.**
15. **No week is read under a usual lunch that the limits on a break rule out.**

## Other rules that a user would notice
- The limits on a shift's length settle it even with no total to back them.
- Minutes are counted on the wall clock, also when the clocks change.
- Each week is read alone.
- No day is paid while a cell can't be read or the week doesn't add up.
- A `less 30` belongs to the shift, and to neither side of midnight.
- A cell is one shift. Its times are in the order typed and within 24 hours, and no interval is empty,
  so `9-9` is 12 or 24 hours.
- A shift starts on its cell's day, so Monday's `midnight-8` is early on Monday. If it says `nights`,
  or names the next day, or starts at `24:00`, it may start up to noon of the next day. For `nights`,
  the `night_start` limit decides which.
- `overnight` is `nights` that has to run past the midnight which ends its cell's day, so
  `5-8 overnight` is never 5pm to 8pm.
- `unmarked_start` doesn't apply to a cell that has even one marked time.
- A length keeps all its meanings, and a total is met by any one of them. `7.30` is 7h30m or 7.3
  hours, `less 1` is a minute or an hour, and `130` is 130 minutes, 1:30 or 130 hours. `7.5` is only
  decimal. A total of `8` or `45` is only hours, but `045` or `0045` can be minutes too.
- Two decimal places stand for the one whole minute that rounds to them, so `7.33` can be 7h20m.
  There's no other tolerance.
- A break has to leave some work, also on a day that has leave.
- The usual lunch comes off each reading whose cell states no break, whose intervals have no gap, and
  whose intervals come to more than the caller's length. Leave doesn't count toward that. So of one
  cell's readings, some may have it and others not.
- It's then just like a typed `less`. So it has to leave some work, or that reading is ruled out. The
  shift is never paid in full instead.
- A cell that states a break has that break alone, even if it's shorter than the usual lunch.
- `no lunch` and `no break` mean `less 0`, and go wherever a `less` can. Other wordings, such as
  `no dinner` or `no lunch break`, get a question.
- A shift that was worked through its usual lunch is written with `less 0m`, so that the lunch stays
  on if those words are typed back. Where no usual lunch would come off, a break of 0 isn't written.
- A repeat has the same hours as its source, and not just the same text. It has to point back to a
  cell of this week that's filled in.
- A repeat has its source's leave too, to the minute. If its own usual day differs, it gets a
  question, however the amount was typed. A repeat of a repeat is compared with the day on which the
  leave was typed.
- Leave is sick, holiday or bank holiday. Other words, such as `maternity`, get a question, since they
  may be paid.
- Leave is a whole number of minutes above 0, and is never rounded. A reading whose leave would be
  anything else is no reading. If that leaves none, the question asks how long the leave was, unless
  the cell's times are impossible anyway.
- A length of leave needs its unit, so `holiday 0.5` and `sick 3:30` get a question.
- A cell can have one leave, before or after its whole shift, and there it has to state its amount.
  Just one of `,`, `and`, `&`, `+` and `then` goes between them, so `9-1, then sick 2h` gets a question.
  `rest of day` is only for such a cell.
- An `and` or `&` can't join leave on after a `less` or `minus`, even with other words between, as in
  `10-2 less 30 nights and 2h sick`. It can after `no lunch` or `no break`.
- The `worked` limits apply to a day's work and leave together, also when it has only leave. No other
  limit looks at leave, and it clashes with no shift.
- Each total is met by the time worked, or by that plus all the leave that it covers. One total on a
  sheet may count leave while another doesn't. Where there's leave, the question about a total gives
  the figures with it and without.
- Every length in the timesheet's column, or in brackets after a reading, is time worked. A reading's
  leave is written last, and a settled week's goes on a line under its total.
- An `and`, `&` or `+` has to be followed by another interval or by leave, so `9-5+` gets a question.
- A cell that ends in `,`, `;` or `/` gets a question, since it may have been cut short.
- A full stop is ignored straight after a word, or after the last number. Any other stop that isn't
  part of a number gets a question, as in `9am-1pm...` or a cell of just `.`.
- A stop that joins a word to a digit gets a question, as in `less.60` or `less..60`, since it could
  be punctuation or a decimal point. A space settles it, as in `less. 30` or `less .5`.
- A total that can't be read holds the week up, and isn't taken as no total.
- One day can be chosen while another still has several readings. The week's `worked` waits for all.
- A repeat is never asked which hours it means, since its source settles that. It's asked about a
  total of its own, unless its source has the same one.
- While no reading of the whole week fits, each day's readings are narrowed only by its own limits
  and total, and a clash between days may wait until the other questions are answered.
- In the sample caller's minutes to pay, a day after the week's last has `next ` before its name.
  A day's leave follows that day's other lines.
- The sample caller has no usual lunch unless it's run with `--lunch`, which gives 30 minutes for
  shifts over 6 hours. Any other argument gets a message and exit status 2.
- With no input at all, the sample caller prints no timesheet, gives a message and exits with 2. Any
  one line is enough, and a day with no line is blank.
- Typed text is shown on one line, with control characters and bad UTF-8 replaced.

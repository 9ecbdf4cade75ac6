# Notes

## Rules that must always hold
1. **Nobody's hours are guessed.** A reading is chosen only when it alone satisfies the limits and
   the stated totals.
2. **My times are never changed,** not even to make a total agree. Only a missing am, pm or day is
   filled in.
3. **I lose no minute,** at midnight or anywhere else. Worked time is the intervals less the stated
   break or the usual lunch, in whole minutes.
4. **No minute is paid twice.** A week's chosen intervals never overlap.
5. **Nothing that I wrote is silently dropped.** A week is either settled or has a question, and
   what can't be understood is asked about.
6. **What I approve is what's paid.** The written timesheet says exactly what was chosen, in words
   that have only one reading.
7. **What I typed on the 24-hour clock, with its minutes, is never moved by twelve hours if its cell
   shows that clock,** whatever the limits, the totals or `nights` would favor. Only a time with no am
   or pm can show it. An hour over 12 shows it for all the cell's times that have minutes. A leading
   zero shows it for that time and the four-digit ones, but not for `8:00` in `8:00-0:30`.
8. **The words shown beside my hours are the ones that those hours were read from.**
9. **My leave is never counted as time worked,** or as another kind of leave.
10. **My leave is what I typed or what my usual day gives,** and is never changed to make a total
    agree.
11. **Every minute of leave that's paid is on the timesheet that I approve.**
12. **The usual lunch never comes off on top of a break that I typed,** whether as a `less`, as
    `no lunch` or as a gap between intervals.
13. **The usual lunch is never taken off, or left on, to make a total agree.** A total may still
    choose between two readings that each have their right lunch.
14. **My leave is never repeated onto a day whose usual length is different.**
15. **No week is read under a usual lunch that the limits on a break rule out.**

## Other rules that a user would notice
These are the ones that neither SPEC.md nor README.md gives.

### Shifts
- A cell is one shift. Its times are in the order typed, and no interval is empty, so `9-9` is 12 or
  24 hours.
- A shift starts on its cell's day, so Monday's `midnight-8` is early on Monday. If it says `nights`,
  or names the next day, or starts at `24:00`, it may start up to noon of the next day. For `nights`,
  the `night_start` limit decides which.
- `overnight` is `nights` that has to run past the midnight which ends its cell's day, so
  `5-8 overnight` is never 5pm to 8pm.
- A typed break or the usual lunch has to leave some work, also on a day that has leave. Otherwise
  that reading is ruled out, and the shift is never paid in full instead.

### Lengths and totals
- A length keeps all its meanings, and a total is met by any one of them. `7.30` is 7h30m or 7.3
  hours, `less 1` is a minute or an hour, and `130` is 130 minutes, 1:30 or 130 hours. `7.5` is only
  decimal. A total of `8` or `45` is only hours, but `045` or `0045` can be minutes too.
- Two decimal places stand for the one whole minute that rounds to them, so `7.33` can be 7h20m.
  There's no other tolerance.
- One total on a sheet may count leave while another doesn't. Where there's leave, the question about
  a total gives the figures with it and without.

### Leave
- Leave is a whole number of minutes above 0, and is never rounded. A reading whose leave would be
  anything else is no reading. If that leaves none, the question asks how long the leave was, unless
  the cell's times are impossible anyway.
- A length of leave needs its unit, so `holiday 0.5` and `sick 3:30` get a question.
- A cell can have one leave, before or after its whole shift, and `rest of day` is only for such a
  cell. Just one of `,`, `and`, `&`, `+` and `then` goes between them, so `9-1, then sick 2h` gets a
  question. A `less` rules out `and` and `&` after it even with other words between, as in
  `10-2 less 30 nights and 2h sick`, but `no lunch` and `no break` don't.
- The `worked` limits apply to a day of only leave too. No other limit looks at leave.

### Repeats
- A repeat has to point back to a cell of this week that's filled in. If it repeats another repeat's
  leave, its usual day is compared with that of the day on which the leave was typed.
- A repeat is never asked which hours it means, since its source settles that. It's asked about a
  total of its own, unless its source has the same one.

### Punctuation
- A cell that ends in `,`, `;`, `/`, `and`, `&` or `+` gets a question, since it may have been cut
  short. The last three have to be followed by another interval or by leave.
- A full stop is ignored straight after a word, or after the last number. Any other that isn't part of
  a number gets a question, as in `9am-1pm...` or a cell of just `.`. So does one that joins a word to
  a digit, as in `less.60` or `less..60`, since it could be a decimal point. A space settles that, as
  in `less. 30` or `less .5`.

### Questions and the timesheet
- One day can be chosen while another still has several readings. The week's `worked` waits for all.
- While no reading of the whole week fits, each day's readings are narrowed only by its own limits
  and total, and a clash between days may wait until the other questions are answered.
- Every length in the timesheet's column, or in brackets after a reading, is time worked. A reading's
  leave is written last, and a settled week's goes on a line under its total.
- Typed text is shown on one line, with control characters and bad UTF-8 replaced.

### The sample caller
- In its minutes to pay, a day after the week's last has `next ` before its name. A day's leave
  follows that day's other lines.
- Any argument but `--lunch` gets a message and exit status 2.

# Notes

## Open questions about the spec
- **What about the nights when the clocks change?** A sheet has no dates, so minutes are counted on
  the wall clock. A shift across a change is an hour out, and its true total gets a question.
- **Does rest carry over from the week before?** Each week is read alone, so its first shift isn't
  compared with the last shift of the week before.
- **May some days be paid while the week doesn't add up?** We assume not. If a cell can't be read, or
  no reading of the whole week fits, nothing is chosen for any day.
- **Which side of midnight is a "less 30" on?** The cell doesn't say, so the library doesn't either.
  It comes off the shift's worked time, and the payroll job decides at which rate.

## Rules that must always hold
1. **Nobody's hours are guessed.** A reading is chosen only when it alone satisfies the limits and
   the stated totals.
2. **My times are never changed,** not even to make a total agree. Only a missing am, pm or day is
   filled in.
3. **I lose no minute,** at midnight or anywhere else. Worked time is the intervals less the stated
   break, in whole minutes.
4. **No minute is paid twice.** A week's chosen intervals never overlap.
5. **Nothing that I wrote is silently dropped.** A week is either settled or has a question, and
   what can't be understood is asked about.
6. **What I approve is what's paid.** The written timesheet says exactly what was chosen, in words
   that have only one reading.

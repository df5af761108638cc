# Notes

## Open questions about the spec
- **May a launch go ahead while a protected measure is still unclear?** The spec only forbids one
  that's shown to be worse than its margin. We take the safer reading, and wait until each is shown
  to be within its margin.
- **Which recommendation goes with a failed assignment check?** "Stop" would read as a win for the
  control group, so it's "wait", with a reason that says that there's no winner.
- **Is earlier spending the only adjustment?** The spec says both "earlier behavior" and "earlier
  spending". We adjust for earlier spending, and also for earlier visits and purchases.
- **Should a user who appears twice be caught?** The spec's rows have no user id, so none is read,
  and each row counts as one user. With every row given twice, identical groups were told to launch
  9% of the time, where 2.5% is expected. Catching it would take an id column.
- **Will the team act on repeated looks?** "Wait" invites another run, but the intervals are for one
  look. Over ten looks, identical groups were told to launch 12% of the time. A sequential test
  would mend that, with wider intervals at every look.
- **Should a last row with no line ending be refused?** CSV allows it, so it's read. But an export
  that's cut inside its last number then passes, with 123456 read as 1234. One that's cut between
  rows can't be noticed at all.
- **Should outliers be capped?** None is. One bot with 100,000 visits among 2,000 users leaves every
  measure of visits without a lift, which blocks a launch that protects one.
- **Are wide intervals acceptable on an uneven split with few buyers?** We chose them over wrong
  stops and launches, so such a test may have to wait longer than it strictly needs to.

## Rules that must always hold
1. My user counts and totals in cents are exactly what adding up the rows one by one gives.
2. I'm never told of a winner, on either side, when the group sizes fail the assignment check.
3. I'm never told to launch while a protected measure is shown to be worse than its margin.
4. I'm told to launch when all my criteria are met, and only then.
5. A row that can't be read stops the readout and is named. It's never skipped or guessed at.
6. A 95% interval holds the true change about 95% of the time, or more often where the data are
   thin. Too little data gives a wide interval or none, and never a confident one.

## Other rules that a user would notice
- There are exactly two groups, whose names match case and all. Any other group is a bad line.
- A row is one line, ending with LF or CR LF unless it's the last. A cell may be in quotes and hold
  commas, but not a line break. Empty lines are skipped, and cells aren't trimmed.
- A line with an odd number of quotes is bad, even for `10" tablet` in an ignored column. A doubled
  quote in a group's name stays doubled.
- A file that changes during the run, even by growing, is refused with exit code 2. That's seen by
  its size and its time.
- A number is whole and fits in 64 bits. An empty cell is refused, and isn't taken for 0.
- More is better for every measure.
- Percentages have at most two decimal places. A lift's interval is rounded outward to two, and the
  decision goes by the rounded ends that are printed. An end within 0.0001 of a hundredth is on it.
- Amounts of some thirteen digits or more can widen an interval, to allow for rounding.
- An earlier column that's constant, or follows from the others, is left out of the adjustment.
- A measure shows "too little data" unless each group has two more users than there are earlier
  columns in use. For a ratio that's the effective number of users in its denominator, so a single
  buyer gives no spend per purchase.
- A measure that's 0 for everyone has too little data too. One in which no user differs from the rest
  of their group after the adjustment, as with a fixed price, needs 30 (effective) users in each.
- A lift is "unknown" unless the control group's level is clearly above 0. A criterion on a measure
  with an unknown lift or too little data is unclear, so it blocks a launch.
- After a failed assignment check the estimates are still printed, with a warning, but the criteria
  aren't judged.
- An option other than `--protect` can't be given twice.

# Notes

## Open questions about the spec
- **Should a checkout that sells nothing be exempt from the rule for a variance cut of over 90%?**
  The ticket says that it's "stopped as before", but its 0 buyers are under 100, and that rule has no
  exception. The rule is followed. It matters where earlier spending is very unequal: in simulated
  shops of such accounts, about one dead checkout in 20 has too little data, and gets a wait.

## Rules that must always hold
1. My user counts and totals in cents are exactly what adding up the rows one by one gives.
2. I'm never told of a winner, on either side or on any day, when the group sizes fail the
   assignment check. That goes for `--brief` too.
3. I'm never told to launch, on any day, while a protected measure is shown to be worse than its
   margin.
4. I'm told to launch when all my criteria are met, and only then. They include `--min-users`, and
   with a plan `--min-days`.
5. A row that can't be read stops the readout and is named. It's never skipped or guessed at.
6. A 95% interval holds the true change about 95% of the time, or more often where the data are
   thin. Too little data gives a wide interval or none, and never a confident one. The exceptions are
   under "Where the intervals fall short" in README.md: alike buyers, the ± for skewed orders that
   change in size, very unequal accounts, and a handful of far larger orders.
7. If I look on every day of my plan at 95%, a change with no true effect is launched at most about
   one time in 40, and a harmless one is stopped for harm to a given measure no more often. That's
   for traffic that comes in evenly, or faster at first, and has rule 6's exceptions for a lift.
8. On the last day of my plan I'm never told to wait, unless the assignment check fails.
9. The recommendation, the lift and the reason that `--brief` gives me are those of the full readout,
   for the same rows and options.
10. An export with no users never gets me a readout, whatever the options. It exits with 1, and says
    "no rows".

## Other rules that a user would notice
- A protected measure that's still unclear blocks a launch.
- A failed assignment check says "wait", since "stop" would read as a win for the control group.
- The adjustment uses earlier visits and purchases, as well as earlier spending.
- No user id is read, so each row counts as one user, even if it's repeated.
- A last row with no line ending is read as it stands.
- No outlier is capped.
- On an uneven split with few buyers, wide intervals are chosen over wrong stops and launches.
- There are exactly two groups, whose names match case and all. Any other group is a bad line.
- A row is one line, ending with LF or CR LF unless it's the last. A cell may be in quotes and hold
  commas, but not a line break. Empty lines are skipped, and cells aren't trimmed.
- A line with an odd number of quotes is bad, even for `10" tablet` in an ignored column. A doubled
  quote in a group's name stays doubled.
- A file that changes during the run, even by growing, is refused with exit code 2. That's seen by
  its size and its time.
- A number is whole and fits in 64 bits. An empty cell is refused, and isn't taken for 0.
- More is better for every measure.
- Percentages have at most two decimal places. A lift's interval is rounded outward to two, and the
  decision goes by the rounded ends that are printed. An end within 0.0001 of a hundredth is on it.
- Amounts of some thirteen digits or more can widen an interval, to allow for rounding.
- An earlier column that's constant, or follows from the others, is left out of the adjustment.
- A measure shows "too little data" unless each group has two more users than there are earlier
  columns in use. For a ratio that's the effective number of users in its denominator, so a single
  buyer gives no spend per purchase.
- A measure that's 0 for everyone has too little data too. One in which no user differs from the rest
  of their group after the adjustment, as with a fixed price, needs 30 (effective) users in each.
- A lift is "unknown" unless the control group's level is clearly above 0. A criterion on a measure
  with an unknown lift or too little data is unclear, so it blocks a launch.
- After a failed assignment check the estimates are still printed, with a warning, but the criteria
  aren't judged. `--brief` names no winner, and keeps the lift.
- An option other than `--protect` can't be given twice.
- Each run stands alone. `--day` is taken on trust, and isn't checked against the file or against
  earlier runs.
- Before `--min-days`, as with too few users, each criterion still shows its status and what it needs.
- On the last day, too few users is a stop, even if the goal shows as met.
- `--brief` says that a group beats the other when both printed ends of the goal's lift are above 0,
  or both below. An end of +0.00% is neither, and `--min-lift` plays no part. So the line can name a
  winner and still say to wait, as before `--min-days`, or to stop.
- In that line, a control character in a group's name shows as U+FFFD, as it does in the tables.

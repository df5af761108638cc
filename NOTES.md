# Notes

## Rules that must always hold
1. My user counts and totals in cents are exactly what adding up the rows one by one gives.
2. I'm never told of a winner, on either side, on any day or in either form of the readout, when the
   group sizes fail the assignment check.
3. I'm never told to launch, on any day, while a protected measure is shown to be worse than its
   margin.
4. I'm told to launch when all my criteria are met, and only then. They include `--min-users`, and
   with a plan `--min-days`.
5. A row that can't be read stops the readout and is named. It's never skipped or guessed at.
6. A 95% interval holds the true change about 95% of the time, or more often where the data are
   thin. Too little data gives a wide interval or none, and never a confident one. The exceptions are
   under "Where the intervals fall short" in README.md: alike buyers, the ± for skewed orders that
   change in size, very unequal accounts, and a handful of far larger orders.
7. If I look on every day of my plan at 95%, a change with no true effect is launched at most about
   one time in 40, and a harmless one is stopped for harm to a given measure no more often. That's
   for traffic that comes in evenly, or faster at first, and has rule 6's exceptions for a lift.
8. On the last day of my plan I'm never told to wait, unless the assignment check fails.
9. The recommendation, the lift and the reason that `--brief` gives me are those of the full readout,
   for the same rows and options.
10. An export with no users never gets me a readout, whatever the options. It exits with 1, and says
    "no rows".

## Other rules that a user would notice
These are the ones that neither SPEC.md nor README.md gives.

- **Rows.** A row is one line, ending with LF or CR LF. A last row with no ending is read as it
  stands. A cell isn't trimmed, and may be in quotes and hold commas, but not a line break. A line
  with an odd number of quotes is bad, even for `10" tablet` in an ignored column.
- **Groups.** There are exactly two, whose names match case and all, and any other is a bad line. A
  doubled quote in a name stays doubled. A control character in one is printed as U+FFFD.
- **Numbers.** A number is whole and fits in 64 bits. An empty cell is refused, and isn't taken for 0.
- **A file that changes** during the run is noticed by its size and its time, so growing counts too.
- **Options.** None but `--protect` can be given twice. Each run stands alone, so `--day` is taken on
  trust, and isn't checked against the file or against earlier runs.
- **Rounding.** Percentages have at most two decimal places. A lift's interval is rounded outward to
  two, and the decision goes by the rounded ends that are printed. An end within 0.0001 of a
  hundredth is on it. Amounts of some thirteen digits or more can widen an interval.
- **The adjustment** leaves out an earlier column that's constant, or follows from the others.
- **Too little data.** Besides README.md's rule for repeat buyers, a measure has too little data:
  - unless each group has two more users than there are earlier columns in use;
  - unless each group has 30 users, if no user differs from the rest of their group after the
    adjustment, as with a fixed price;
  - if it's 0 for everyone.

  For a ratio, the users are the effective number in its denominator, so a single buyer gives no
  spend per purchase.
- **A lift is "unknown"** unless the control group's level is clearly above 0. A criterion on a
  measure with an unknown lift or too little data is unclear, so it blocks a launch.
- **Each criterion shows its status,** and what it needs, even with too few users or before
  `--min-days`. So the goal can show as met above a wait, or above the last day's stop.
- **After a failed assignment check** the estimates are still printed, with a warning, and `--brief`
  still gives the lift.
- **`--brief` picks its winner** by the printed ends of the goal's lift. An end of +0.00% is neither
  above 0 nor below it, and `--min-lift` plays no part.

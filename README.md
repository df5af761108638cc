# readout

Did the new checkout page help? `readout` takes a CSV file with one row for each user, checks that
the two groups were fairly assigned, estimates the change in six measures, and recommends that you
launch, stop or wait.

To build it and try it on a made-up experiment:

    stet build
    python3 test/generate.py 100000 > tmp/users.csv
    tmp/main tmp/users.csv --protect visits-per-user=2 --protect spend-per-purchase=1.5

```
Totals                  control    treatment
users                    50,247       49,753
visits_before           328,432      324,107
purchases_before         65,817       65,262
spend_cents_before  222,989,411  222,764,185
visits                  327,671      323,068
purchases                65,227       68,575
spend_cents         221,124,040  232,298,038

Assignment check: passed (planned split 50:50, p = 0.1182)

Adjusted for earlier behavior, with 95% intervals. Spending is in cents.
Measure              control  treatment              change              lift  variance cut
spend-per-user       4398.98    4670.80     +271.82 ± 65.42  +4.65% to +7.73%           50%
purchases-per-user    1.2969     1.3795    +0.0826 ± 0.0155  +5.13% to +7.61%           42%
visits-per-user       6.5154     6.4993    -0.0161 ± 0.0435  -0.92% to +0.43%           69%
spend-per-visit       675.17     718.66       +43.50 ± 8.25  +5.18% to +7.72%           14%
purchases-per-visit  0.19906    0.21225  +0.01320 ± 0.00196  +5.61% to +7.65%            0%
spend-per-purchase   3391.80    3385.86       -5.94 ± 23.91  -0.88% to +0.54%           31%

Goal       spend-per-user lift is above 0%           met
Protected  visits-per-user falls by at most 2%       met
Protected  spend-per-purchase falls by at most 1.5%  met

Recommendation: launch
Every criterion is met.
```

The lift is the change as a percentage of the control group's level. The variance cut is how much
noise the adjustment removed: 50% is as good as having twice the users.

## The input
The file, or standard input, has a header that names these columns in any order. Others are ignored.

| Column | Holds |
|-|-|
| `group` | `control` or `treatment`, or the names that you give by `--control` and `--treatment` |
| `visits`, `purchases` | counts during the experiment |
| `spend_cents` | whole cents spent during it, which refunds may make negative |
| `visits_before`, `purchases_before`, `spend_cents_before` | the same before it, or 0 for a new user |

The exit code is 0 for any readout, 1 for a line that can't be read, 2 for a wrong option or a file
that can't be read or that changes during the run, and 3 if output was lost.

## Your criteria
| Option | Meaning | Default |
|-|-|-|
| `--goal MEASURE` | the measure that should improve | `spend-per-user` |
| `--min-lift PERCENT` | what its lift has to exceed | 0 |
| `--protect MEASURE=PERCENT` | a measure and the most that it may fall; can be repeated | none |
| `--min-users N` | the users that each group needs before the goal is judged | 1000 |
| `--confidence PERCENT` | the intervals' confidence level | 95 |
| `--split C:T` | the planned ratio of control users to treatment users | 50:50 |

The first of these that applies is the recommendation:
1. **Wait, with no winner,** if the group sizes fail a chi-squared test of the split at p = 0.001.
2. **Stop** if a protected measure's whole interval is below its margin.
3. **Wait** if a group has too few users.
4. **Stop** if the goal's whole interval is at or below the minimum lift.
5. **Launch** if the goal's whole interval is above it, and no protected measure's reaches below its
   margin.
6. Otherwise, **wait**.

## The method
Each total is adjusted by a regression on earlier spending, visits and purchases (CUPED). Errors come
from the delta method and Student's t, and a lift's interval is Fieller's. A small group can lack
the rare buyers or large orders by chance, so each interval is widened, if need be, to cover the one
that the spread of both groups together gives.

The intervals are for one look at a large sample. Set `--min-users` to the size that you planned,
and raise `--confidence` if you'll act on repeated looks. On an uneven split with few buyers in the
smaller group they're wider than they need be: with some 50 buyers there and very skewed spending, a
95% interval for spending missed about 1% of the time or less.

## Speed
Rows are parsed 64 at a time, with a row in each byte of a vector, and summed in vector lanes, on all
cores. These times are for 30 million users, on four cores with AVX-512, with the file in the cache:

| Export | As a file | Through a pipe |
|-|-|-|
| the seven columns (0.7 GB) | 0.11 s | 0.37 s |
| with an id, a date, a device and a country (2.4 GB) | 0.24 s | 1.3 s |

The pipe itself is the limit there, so name the file if you can. A run takes under 4 MB of memory,
unless its lines are very long. A row is read by itself, tens of times more slowly, if it has a
number of more than eight characters, or a `+`.

To time it:

    python3 bench/exports.py tmp
    python3 bench/compare.py tmp tmp/main

## What's proved, and what's tested
The claims go by a plain version of the input's format, in src/format.stet, which reads a line at a
time. `stet prove --list-claims` lists them. They're about runs that don't panic.

**Proved about the sums,** for any bytes and any order of columns:
- When the rows are accepted, every one of them could be read, and each group's user count, totals,
  squares and cross products are exactly what adding them up one by one gives.
- That holds however a file or a pipe is cut up among the cores, so each line is counted once.
- A row that the vector parser accepts has the group and the numbers that the row parser would give
  it. Every other row goes to the row parser, which accepts just the rows that the format allows.
- The sums in the vector lanes never wrap. The proof covers the groups' masks, the move to 64-bit
  lanes and the joining of limbs.
- A piece of the input is refused only for a line that can't be read, and names its first such line.

Those proofs start after the header. Opening the input, reading that line, and finding where the rows
after it start and end are only tested. So are a bad line's number in the whole input, and that an
input with no bad line is accepted as a whole. The proofs assume that Stet's folds over the cores
give a plain loop's result, and that a file doesn't change while it's read. Refusing one that does
is only tested.

**Proved about the decision,** for any group sizes, intervals and criteria:
- The assignment check is exactly the chi-squared test. On a 50:50 split of 10,000 users or more, it
  never passes a group that's a tenth larger than the other.
- When the sizes fail it, the decision is to wait, and never to launch or to stop.
- The decision is never to launch while a protected measure is shown to be worse than its margin.
- The decision is to launch, or to stop, exactly when the list above says so.

**Proved about what's printed:**
- Apart from help, standard output gets at most one readout, of the sums that were added up, by the
  criteria in the options.
- The readout ends with that decision, which is taken from the sizes and the lifts in its tables.
  The tables' cells hold the exact counts and totals, the ends of each lift, and each criterion's
  status. After a failed assignment check it says "FAILED" and "wait", and judges no criterion.

Those proofs stop at the cells. Lining them up as text is only tested, by working the recommendation
out again from the text. They don't say that the intervals are right.

**Only tested:**
- The estimates agree with a separate Python version. In simulated experiments the intervals hold the
  true change and the true lift at least about as often as they should, even on uneven splits with
  few buyers. Too little data gives none, and rounding doesn't narrow one.
- Reading the options, the exit codes of errors, the wording, and that a failed read gives no readout.
- The vector code reads the usual rows by itself, which only affects the speed.
- The built program, with its real vector instructions, has Python's counts and totals on ten million
  users.

**Checked as it runs:** indexes, conversions and the ranges of counts, wherever the compiler hasn't
proved them. One that failed would end the run with no readout.

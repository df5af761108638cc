# readout

Did the new checkout page help? `readout` takes a CSV file with one row for each user, checks that
the two groups were fairly assigned, estimates the change in six measures, and recommends that you
launch, stop or wait.

To build it and try it on a made-up experiment:

    stet build
    python3 test/generate.py 100000 > tmp/users.csv
    tmp/main tmp/users.csv --protect visits-per-user=2 --protect spend-per-purchase=1.5

```
Totals                  control    treatment
users                    50,247       49,753
visits_before           328,432      324,107
purchases_before         65,817       65,262
spend_cents_before  222,989,411  222,764,185
visits                  327,671      323,068
purchases                65,227       68,575
spend_cents         221,124,040  232,298,038

Assignment check: passed (planned split 50:50, p = 0.1182)

Adjusted for earlier behavior, with 95% intervals. Spending is in cents.
Measure              control  treatment              change              lift  variance cut
spend-per-user       4398.98    4670.80     +271.82 ± 65.42  +4.65% to +7.73%           50%
purchases-per-user    1.2969     1.3795    +0.0826 ± 0.0155  +5.13% to +7.61%           42%
visits-per-user       6.5154     6.4993    -0.0161 ± 0.0435  -0.92% to +0.43%           69%
spend-per-visit       675.17     718.66       +43.50 ± 8.25  +5.18% to +7.72%           14%
purchases-per-visit  0.19906    0.21225  +0.01320 ± 0.00196  +5.61% to +7.65%            0%
spend-per-purchase   3391.80    3385.86       -5.94 ± 23.91  -0.88% to +0.54%           31%

Goal       spend-per-user lift is above 0%           met
Protected  visits-per-user falls by at most 2%       met
Protected  spend-per-purchase falls by at most 1.5%  met

Recommendation: launch
Every criterion is met.
```

The lift is the change as a percentage of the control group's level. The variance cut is how much
noise the adjustment removed: 50% is as good as having twice the users.

## The input
The file, or standard input, has a header that names these columns in any order. Others are ignored.

| Column | Holds |
|-|-|
| `group` | `control` or `treatment`, or the names that you give by `--control` and `--treatment` |
| `visits`, `purchases` | counts during the experiment |
| `spend_cents` | whole cents spent during it, which refunds may make negative |
| `visits_before`, `purchases_before`, `spend_cents_before` | the same before it, or 0 for a new user |

**Check your export, since these go unnoticed:**
- **Repeated users.** Each row counts as one user, so repeats make the intervals too narrow.
- **An export that's cut short,** between rows or inside its last number.
- **Outliers.** None is capped or flagged, and one bot can leave a measure without a lift.

The exit code is 0 for any readout, 1 for a line that can't be read or an export with no rows, 2 for
a wrong option or a file that can't be read or that changes during the run, and 3 if output was lost.
Empty lines aren't rows.

## Your criteria
| Option | Meaning | Default |
|-|-|-|
| `--goal MEASURE` | the measure that should improve | `spend-per-user` |
| `--min-lift PERCENT` | what its lift has to exceed | 0 |
| `--protect MEASURE=PERCENT` | a measure and the most that it may fall; can be repeated | none |
| `--min-users N` | the users that each group needs before the goal is judged | 1000 |
| `--day D/N` | the file covers the first D days of a plan for N, which is from 2 to 365 | one look |
| `--min-days M` | with `--day`, the day from which the goal is judged, from 1 to N | 7, or N if less |
| `--confidence PERCENT` | the intervals' confidence level | 95 |
| `--split C:T` | the planned ratio of control users to treatment users | 50:50 |

The first of these that applies is the recommendation:
1. **Wait, with no winner,** if the group sizes fail a chi-squared test of the split at p = 0.001.
2. **Stop** if a protected measure's whole interval is below its margin.
3. **Wait** if a group has too few users.
4. **Wait** before day M of a plan.
5. **Stop** if the goal's whole interval is at or below the minimum lift.
6. **Launch** if the goal's whole interval is above it, and no protected measure's reaches below its
   margin.
7. Otherwise, **wait**.

On a plan's last day, each wait but the first becomes a **stop**.

## Looking every day
Without `--day`, the intervals are for one look. If you'll run the readout every morning and act on
the first launch or stop, say which day it is, and give it each user's totals so far:

    python3 test/generate.py 20000 > tmp/day7.csv
    tmp/main tmp/day7.csv --protect visits-per-user=1 --day 7/14

After the totals, that prints:

```
Assignment check: passed (planned split 50:50, p = 0.1573)
Plan: day 7 of 14. The intervals allow for a look on every day.

Adjusted for earlier behavior, with 95% intervals. Spending is in cents.
Measure              control  treatment              change               lift  variance cut
spend-per-user       4390.49    4633.77    +243.28 ± 238.29  +0.11% to +11.28%           49%
purchases-per-user    1.2963     1.3751    +0.0787 ± 0.0566  +1.67% to +10.67%           41%
visits-per-user       6.4702     6.4586    -0.0116 ± 0.1556   -2.56% to +2.26%           69%
spend-per-visit       678.57     717.46      +38.89 ± 30.37  +1.22% to +10.45%           13%
purchases-per-visit  0.20035    0.21291  +0.01255 ± 0.00715  +2.65% to +10.02%            0%
spend-per-purchase   3386.89    3369.85      -17.04 ± 87.11   -3.04% to +2.10%           31%

Goal       spend-per-user lift is above 0%      met
Protected  visits-per-user falls by at most 1%  unclear  needs about +0.3% on day 14

Recommendation: wait
The goal is met, but a protected measure may be worse than its margin allows.
```

Over the whole plan at 95%, a change with no true effect is launched at most about one time in 40,
and a harmless one is stopped for harm to a given measure no more often. "Needs about" is the lift
that the last day would have to show to meet an unclear criterion. The limits are:
- **The lift has to be sound.** It may not be with alike buyers, very unequal accounts or a handful of
  far larger orders. See [Where the intervals fall short](#where-the-intervals-fall-short).
- **N is fixed before the first look.** Extending a plan that looks promising raises those odds.
- **"Needs about" is rough,** and can be far too low for visits in the first days. It decides nothing.
- **Traffic shouldn't climb steeply during the plan,** as in a staged rollout. One in 40 is for
  traffic that comes in evenly, or faster at first. If the users double on each of 14 days, the odds
  are about one in 30, and they're worse over a longer plan.

## In one line
For a chat or a script, add `--brief` to any other options. It prints one line in place of the
readout. These are the lines for the two runs above:

```
launch: treatment beats control on spend-per-user (+4.65% to +7.73%). Every criterion is met.
wait (day 7 of 14): treatment beats control on spend-per-user (+0.11% to +11.28%). The goal is met, but a protected measure may be worse than its margin allows.
```

- **The recommendation** comes first, and with `--day` the day follows. Act on that, since a group
  can win on the goal while the line says to wait or to stop.
- **Who won** goes by the names in `--control` and `--treatment`. The treatment beats the control if
  the goal's whole lift is above 0, and the control beats the treatment if it's all below. Otherwise,
  and always after a failed assignment check, there's "no clear winner".
- **The lift** is the treatment's, whoever won, as the table prints it. If it's unknown, or there's
  too little data, the line says "(lift unknown)".
- **The reason** is the one that the readout gives under its recommendation.

## The method
Each total is adjusted by a regression on earlier spending, visits and purchases (CUPED). Errors come
from the delta method and Student's t, and a lift's interval is Fieller's. A small group can lack
the rare buyers or large orders by chance, so each interval is widened, if need be, to cover the one
that the spread of both groups together gives, with each group weighed by its users.

Three more rules guard against a few buyers giving too sure an answer. A group's *buyers* are the
effective number of users in its purchases: their total squared, over the sum of their squares, or 0
with no purchases.
- **Repeat buyers.** While either group has under 100 buyers, a measure whose unrounded variance cut
  is over 90% has too little data. Visits per user is exempt.
- **Fewer but larger orders.** Suppose that both groups have purchases, and one has under 500 buyers
  and over 1.25 times the other's spend per purchase, by the plain totals. Then for spend per user
  and spend per visit, the lift's end that favors that group lies twice as far from the estimated
  lift. That's the high end for the treatment, and the low end for the control. The other end, the ±,
  the variance cut and the number after "needs about" don't move.
- **Unequal numbers of buyers.** For the three ratios, an interval also covers the spread of both
  groups with each weighed by the effective number of users in the ratio's denominator. The wider
  counts, for the change, the lift and the variance cut alike.

A plan follows O'Brien and Fleming's boundary. Let a be 1 minus the confidence, and z the standard
normal value with a/4 above it. Day D's intervals miss as often as a standard normal lies beyond
±z√(N/D), but with a chance of at least a/500. At 95% over 14 days, that's a level of 99.99% through
day 4, about 99.85% on day 7, and 97.5% on day 14. The heading gives the confidence that you asked for.

## Where the intervals fall short
The intervals are for a large sample. For a single look, set `--min-users` to the size that you
planned. A 95% interval then holds the true change about 95% of the time. On an uneven split with few
buyers it's wider than it need be, so long as both groups' orders are alike. These are the known
exceptions to 95%, and those that touch the lift are exceptions to one in 40 too:
- **Alike buyers can still give an interval of no width.** With 30 buyers in each group who all paid
  one price, spend per purchase is "+0.00% to +0.00%". So is spend per user, with 100 subscribers in
  each who all renewed. A rare exception may just not have turned up yet.
- **With skewed orders that change in size, the ± can miss one time in 8, so go by the lift.** It
  missed that often with some 50 buyers in the smaller group, whose very skewed orders had doubled.
  The lift, which the decision goes by, missed about 3% of the time.
- **With very unequal accounts, a loss can look smaller than it is.** The rows can't show the large
  accounts that a group lacks. With 9,000 and 1,000 accounts, each paying what it did before or 5%
  less, the lift missed the true -5% in 109 of 1,000 runs.
- **A handful of far larger orders can still look like harm.** With some ten buyers in 14 days, whose
  orders were eight times the control's for the same spend per user, one plan in 16 was stopped.

## Speed
Rows are parsed 64 at a time, with a row in each byte of a vector, and summed in vector lanes, on all
cores. These times are for 30 million users, on four cores with AVX-512, with the file in the cache:

| Export | As a file | Through a pipe |
|-|-|-|
| the seven columns (0.7 GB) | 0.11 s | 0.37 s |
| with an id, a date, a device and a country (2.4 GB) | 0.24 s | 1.3 s |

The pipe itself is the limit there, so name the file if you can. A run takes under 4 MB of memory,
unless its lines are very long. A row is read by itself, tens of times more slowly, if it has a
number of more than eight characters, or a `+`.

To time it:

    python3 bench/exports.py tmp
    python3 bench/compare.py tmp tmp/main

## What's proved, and what's tested
`stet prove --list-claims` lists the proved claims. They're about runs that don't crash.

**No proof says that the intervals are right.** What's proved is that the decision follows from them.
Below, "shown to be worse" means that the measure's whole interval is below its margin.

**Proved about the sums,** for any bytes and any order of columns:
- When the rows are accepted, every one of them could be read, and each group's user count, totals,
  squares and cross products are exactly what adding them up one by one gives. No sum overflows.
- That holds however the rows are shared among the cores, so each line is counted once.
- The fast vector code reads a row just as a plain version does, which is in src/format.stet.
- A line is called bad only if it can't be read. Each core names the first such line in its part.

Those proofs start after the header. Opening the input, reading the header, finding where the rows
start and end, and getting all of a pipe's bytes are only tested. So are a bad line's number in the
whole input, and that an input with no bad line is accepted. The proofs assume that Stet's parallel
loops give a plain loop's result, and that a file doesn't change while it's read. Refusing one that
does is only tested.

**Proved about the decision,** for any group sizes, intervals and criteria, on any day of any plan
or with none:
- The assignment check is exactly the chi-squared test. On a 50:50 split of 10,000 users or more, it
  never passes a group that's a tenth larger than the other.
- When the sizes fail it, the decision is to wait, and never to launch or to stop.
- The decision is never to launch while a protected measure is shown to be worse than its margin.
- On the last day it's never to wait, unless the sizes fail the assignment check.
- The decision is to launch, or to stop, exactly when the list under "Your criteria" says so.
- A group wins on the goal exactly when the sizes pass the assignment check and the goal's whole lift
  is on its side of 0. That `--brief` then names the right group is only tested.

**Proved about what's printed:**
- Apart from help, standard output gets at most one readout, of the sums that were added up, by the
  criteria in the options. It's the one line with `--brief`, and the full readout without it.
- Once the input has been added up, a readout is written just when there's a user in it. With none,
  the exit code is 1.
- The full readout ends with the decision, which is taken from the sizes and the lifts in its
  tables. The tables' cells hold the exact counts and totals, the ends of each lift, and each
  criterion's status. After a failed assignment check it says "FAILED" and "wait", and judges no
  criterion.
- A criterion gets a "needs about" note just when it's unclear, its lift is known and the plan has
  days left.
- The one line has the full readout's recommendation, lift and reason. After a failed assignment
  check it says "wait" and "no clear winner". It never starts with "launch" while a protected measure
  is shown to be worse than its margin.

Lining the cells up as tables is only tested. So is that the reason given for a wait or a stop is the
right one.

**Only tested:**
- The estimates agree with a separate Python version. Too little data gives no interval, and rounding
  doesn't narrow one. The rules for few buyers start just where "The method" says.
- In simulated experiments the intervals hold the true change and the true lift at least about as
  often as they should. On very uneven splits with few buyers, only the lift is tested. That also
  goes for shops with a few subscribers, and those in which one group has far fewer buyers or
  visitors. The cases under "Where the intervals fall short" aren't among the tests.
- Each day's level, and the number after "needs about", agree with Python's.
- The odds of one in 40 hold for random walks of 2 to 365 days, and over 14 days in simulated shops
  whose two groups behave alike, with new or returning users and with even or uneven splits. For
  spend per user, they also hold where one group's orders are two or four times as large, and as much
  rarer.
- The one line gives the right day, and stays one line whatever the groups are called.
- Reading the options, the exit codes of other errors, the wording, and that a failed read gives no
  readout.
- The vector code reads the usual rows by itself, which only affects the speed.
- The built program, with its real vector instructions, has Python's counts and totals on ten million
  users.

**Checked as it runs:** indexes, conversions and the ranges of counts, wherever the compiler hasn't
proved them. One that failed would end the run with no readout.

# readout

Did the new checkout page help? `readout` is a command that answers such questions for a split test,
in which a control group of users saw the old version and a treatment group saw the new one. You give
it a CSV file with one row for each user. It checks that the groups' sizes fit fair assignment,
estimates the change in six measures, and recommends that you launch, stop or wait. It uses what each
user did before the experiment to reduce the noise.

Before you act on a readout, read the [known limits](#known-limits).

## A first run
You need `stet` and Python 3. From this folder, these commands build the program as tmp/main, make up
an experiment with 100,000 users, and judge it. The goal is more spending per user, so long as visits
per user fall by at most 2%, and spend per purchase by at most 1.5%.

    stet build
    python3 test/generate.py 100000 > tmp/users.csv
    tmp/main tmp/users.csv --protect visits-per-user=2 --protect spend-per-purchase=1.5

```
Totals                  control    treatment
users                    50,247       49,753
visits_before           328,432      324,107
purchases_before         65,817       65,262
spend_cents_before  222,989,411  222,764,185
visits                  327,671      323,068
purchases                65,227       68,575
spend_cents         221,124,040  232,298,038

Assignment check: passed (planned split 50:50, p = 0.1182)

Adjusted for earlier behavior, with 95% intervals. Spending is in cents.
Measure              control  treatment              change              lift  variance cut
spend-per-user       4398.98    4670.80     +271.82 ± 65.42  +4.65% to +7.73%           50%
purchases-per-user    1.2969     1.3795    +0.0826 ± 0.0155  +5.13% to +7.61%           42%
visits-per-user       6.5154     6.4993    -0.0161 ± 0.0435  -0.92% to +0.43%           69%
spend-per-visit       675.17     718.66       +43.50 ± 8.25  +5.18% to +7.72%           14%
purchases-per-visit  0.19906    0.21225  +0.01320 ± 0.00196  +5.61% to +7.65%            0%
spend-per-purchase   3391.80    3385.86       -5.94 ± 23.91  -0.88% to +0.54%           31%

Goal       spend-per-user lift is above 0%           met
Protected  visits-per-user falls by at most 2%       met
Protected  spend-per-purchase falls by at most 1.5%  met

Recommendation: launch
Every criterion is met.
```

More is better for every measure. The *lift* is the change as a percentage of the control group's
level, and the recommendation goes by its interval. Here spend per user rose by between 4.65% and
7.73%, and neither protected measure's interval reaches below its margin, so it says to launch. The
*variance cut* is how much noise the adjustment removed, and 50% is as good as having twice the users.

## The input
The file, or standard input, has a header that names these columns in any order. Other columns are
ignored, and empty lines are skipped.

| Column | Holds |
|-|-|
| `group` | `control` or `treatment`, or the names that you give by `--control` and `--treatment` |
| `visits`, `purchases` | counts during the experiment |
| `spend_cents` | whole cents spent during it, which refunds may make negative |
| `visits_before`, `purchases_before`, `spend_cents_before` | the same before it, or 0 for a new user |

The exit code is 0 for any readout, 1 for a line that can't be read or an export with no rows, 2 for
a wrong option or a file that can't be read or that changes during the run, and 3 if output was lost.

## Your criteria
These options say what would make the experiment a success.

| Option | Meaning | Default |
|-|-|-|
| `--goal MEASURE` | the measure that should improve | `spend-per-user` |
| `--min-lift PERCENT` | what its lift has to exceed | 0 |
| `--protect MEASURE=PERCENT` | a measure and the most that it may fall; can be repeated | none |
| `--min-users N` | the users that each group needs before the goal is judged | 1000 |
| `--day D/N` | the file covers the first D days of a plan for N, which is from 2 to 365 | one look |
| `--min-days M` | with `--day`, the day from which the goal is judged, from 1 to N | 7, or N if less |
| `--confidence PERCENT` | the intervals' confidence level | 95 |
| `--split C:T` | the planned ratio of control users to treatment users | 50:50 |

The first of these that applies is the recommendation:
1. **Wait, with no winner,** if the group sizes fail a chi-squared test of the split at p = 0.001.
   No criterion is judged. It isn't a stop, since that would read as a win for the control group.
2. **Stop** if a protected measure's whole interval is below its margin.
3. **Wait** if a group has too few users.
4. **Wait** before day M of a plan.
5. **Stop** if the goal's whole interval is at or below the minimum lift.
6. **Launch** if the goal's whole interval is above it, and no protected measure's reaches below its
   margin.
7. Otherwise, **wait**.

On a plan's last day, each wait but the first becomes a **stop**. For a single look, set `--min-users`
to the size that you planned.

## Looking every day
Without `--day`, the intervals are for one look. If you'll run the readout every morning and act on
the first launch or stop, say which day it is, and give it each user's totals so far:

    python3 test/generate.py 20000 > tmp/day7.csv
    tmp/main tmp/day7.csv --protect visits-per-user=1 --day 7/14

After the totals, that prints:

```
Assignment check: passed (planned split 50:50, p = 0.1573)
Plan: day 7 of 14. The intervals allow for a look on every day.

Adjusted for earlier behavior, with 95% intervals. Spending is in cents.
Measure              control  treatment              change               lift  variance cut
spend-per-user       4390.49    4633.77    +243.28 ± 238.29  +0.11% to +11.28%           49%
purchases-per-user    1.2963     1.3751    +0.0787 ± 0.0566  +1.67% to +10.67%           41%
visits-per-user       6.4702     6.4586    -0.0116 ± 0.1556   -2.56% to +2.26%           69%
spend-per-visit       678.57     717.46      +38.89 ± 30.37  +1.22% to +10.45%           13%
purchases-per-visit  0.20035    0.21291  +0.01255 ± 0.00715  +2.65% to +10.02%            0%
spend-per-purchase   3386.89    3369.85      -17.04 ± 87.11   -3.04% to +2.10%           31%

Goal       spend-per-user lift is above 0%      met
Protected  visits-per-user falls by at most 1%  unclear  needs about +0.3% on day 14

Recommendation: wait
The goal is met, but a protected measure may be worse than its margin allows.
```

Over the whole plan at 95%, a change with no true effect is launched at most about one time in 40,
and a harmless one is stopped for harm to a given measure no more often. The exceptions are under
[Known limits](#known-limits). "Needs about" is the lift that the last day would have to show to meet
an unclear criterion.

## In one line
For a chat or a script, add `--brief` to any other options. It prints one line in place of the
readout. These are the lines for the two runs above:

```
launch: treatment beats control on spend-per-user (+4.65% to +7.73%). Every criterion is met.
wait (day 7 of 14): treatment beats control on spend-per-user (+0.11% to +11.28%). The goal is met, but a protected measure may be worse than its margin allows.
```

- **The recommendation** comes first, and with `--day` the day follows. Act on the recommendation,
  since a group can win on the goal while the line says to wait or to stop.
- **The winner** is named as in `--control` and `--treatment`. The treatment beats the control if
  the goal's whole lift is above 0, and the control beats the treatment if it's all below. Otherwise,
  and always after a failed assignment check, there's "no clear winner".
- **The lift** is the treatment's, whoever won, as the table prints it. If it's unknown, or there's
  too little data, the line says "(lift unknown)".
- **The reason** is the one that the readout gives under its recommendation.

## Known limits
### What goes unnoticed in an export
- **A user may be repeated.** No user id is read, so each row counts as one user, and repeats make
  the intervals too narrow.
- **The export may be cut short,** between rows or inside its last number.
- **Outliers aren't capped or flagged,** and one bot can leave a measure without a lift.

### What the assignment check can get wrong
- **It looks only at the groups' sizes,** so groups that were unlike beforehand pass it.
- **Fair assignment can fail it by chance.** That happens with a few users on a very uneven split,
  such as one treatment user among the first 50 at 999:1. It also happens more often with daily
  looks, for which the check makes no allowance.

### When there's no answer
- **A win over a control group with no buyers has an unknown lift,** since there's no percentage of
  0. The goal stays unclear, so a plan ends in a stop.
- **Among very unequal accounts, a checkout that sells nothing can have too little data,** and get a
  wait. It has under 100 buyers, and isn't exempt from the rule for a variance cut of over 90%, which
  is under [The method](#the-method).

### What a plan assumes
- **N has to be fixed before the first look.** Extending a plan that looks promising raises the odds
  of a wrong launch above one in 40.
- **Traffic shouldn't climb steeply during the plan,** as in a staged rollout. One in 40 is for
  traffic that comes in evenly, or faster at first. If the users double on each of 14 days, the odds
  are about one in 30, and they're worse over a longer plan.
- **"Needs about" is rough,** and decides nothing. In the first days it can be far too low for visits,
  and for spending too, as when the same users come back each day.

### Where the intervals fall short
The intervals are for a large sample, in which a 95% interval holds the true change about 95% of the
time. On an uneven split with few buyers it's wider than it need be, so long as both groups' orders
are alike, since that's better than a wrong stop or launch. These are the known exceptions to 95%, and
those that touch the lift are exceptions to a plan's one in 40 too:
- **Alike buyers can still give an interval of no width.** With 30 buyers in each group who all paid
  one price, spend per purchase is "+0.00% to +0.00%". So is spend per user, with 100 subscribers in
  each who all renewed. A rare exception may just not have turned up yet.
- **With skewed orders that change in size, the ± can miss one time in 8, so go by the lift.** It
  missed that often with some 50 buyers in the smaller group, whose very skewed orders had doubled.
  The lift, which the decision goes by, missed about 3% of the time.
- **With very unequal accounts, a loss can look smaller than it is.** The rows can't show the large
  accounts that a group lacks. With 9,000 and 1,000 accounts, each paying what it did before or 5%
  less, the lift missed the true -5% in 109 of 1,000 runs.
- **A handful of far larger orders can still look like harm.** With some ten buyers in 14 days, whose
  orders were eight times the control's for the same spend per user, one plan in 16 was stopped.

## The method
Each total is adjusted by a regression on earlier spending, visits and purchases (CUPED). Errors come
from the delta method and Student's t, and a lift's interval is Fieller's. A small group can lack
the rare buyers or large orders by chance, so each interval is widened, if need be, to cover the one
that the spread of both groups together gives, with each group weighed by its users.

Three more rules guard against a few buyers giving too sure an answer. A group's *buyers* are the
effective number of users in its purchases: their total squared, over the sum of their squares, or 0
with no purchases.
- **Repeat buyers.** While either group has under 100 buyers, a measure whose unrounded variance cut
  is over 90% has too little data. Visits per user is exempt.
- **Fewer but larger orders.** Suppose that both groups have purchases, and one has under 500 buyers
  and over 1.25 times the other's spend per purchase, by the plain totals. Then for spend per user
  and spend per visit, the lift's end that favors that group lies twice as far from the estimated
  lift. That's the high end for the treatment, and the low end for the control. The other end, the ±,
  the variance cut and the number after "needs about" don't move.
- **Unequal numbers of buyers.** For the three ratios, an interval also covers the spread of both
  groups with each weighed by the effective number of users in the ratio's denominator. The wider
  counts, for the change, the lift and the variance cut alike.

A plan follows O'Brien and Fleming's boundary. Let a be 1 minus the confidence, and z the standard
normal value with a/4 above it. Day D's intervals miss as often as a standard normal lies beyond
±z√(N/D), but with a chance of at least a/500. At 95% over 14 days, that's a level of 99.99% through
day 4, about 99.85% on day 7, and 97.5% on day 14. The heading gives the confidence that you asked for.

## Speed
Rows are parsed 64 at a time, with a row in each byte of a vector, and summed in vector lanes, on all
cores. These times are for 30 million users, on four cores with AVX-512, with the file in the cache:

| Export | As a file | Through a pipe |
|-|-|-|
| the seven columns (0.7 GB) | 0.11 s | 0.37 s |
| with an id, a date, a device and a country (2.4 GB) | 0.24 s | 1.3 s |

The pipe itself is the limit there, so name the file if you can. A run takes under 4 MB of memory,
unless its lines are very long. A row is read by itself, tens of times more slowly, if it has a
number of more than eight characters, or a `+`.

These commands write those two exports, and time the program on them:

    python3 bench/exports.py tmp
    python3 bench/compare.py tmp tmp/main

## What's proved, and what's tested
What's proved holds for every input, in any run that doesn't crash. What's tested has only been tried
on some inputs. `stet prove` checks the proofs, and lists them with `--list-claims`.
`stet test --scripts` runs the tests.

**No proof says that the intervals are right.** What's proved is that the decision follows from them.
Below, "shown to be worse" means that the measure's whole interval is below its margin.

**Proved about the sums,** for any bytes and any order of columns:
- When the rows are accepted, every one of them could be read, and each group's user count, totals,
  squares and cross products are exactly what adding them up one by one gives. No sum overflows.
- That holds however the rows are shared among the cores, so each line is counted once.
- The fast vector code reads a row just as a plain version does, which is in src/format.stet.
- A line is called bad only if it can't be read. Each core names the first such line in its part.

Those proofs start after the header. Opening the input, reading the header, finding where the rows
start and end, and getting all of a pipe's bytes are only tested. So are a bad line's number in the
whole input, and that an input with no bad line is accepted. The proofs assume that Stet's parallel
loops give a plain loop's result, and that a file doesn't change while it's read. Refusing one that
does is only tested.

**Proved about the decision,** for any group sizes, intervals and criteria, on any day of any plan
or with none:
- The assignment check is exactly the chi-squared test. On a 50:50 split of 10,000 users or more, it
  never passes a group that's a tenth larger than the other.
- When the sizes fail it, the decision is to wait, and never to launch or to stop.
- The decision is never to launch while a protected measure is shown to be worse than its margin.
- On the last day it's never to wait, unless the sizes fail the assignment check.
- The decision is to launch, or to stop, exactly when the list under "Your criteria" says so.
- A group wins on the goal exactly when the sizes pass the assignment check and the goal's whole lift
  is on its side of 0. That `--brief` then names the right group is only tested.

**Proved about what's printed:**
- Apart from help, standard output gets at most one readout, of the sums that were added up, by the
  criteria in the options. It's the one line with `--brief`, and the full readout without it.
- Once the input has been added up, a readout is written just when there's a user in it. With none,
  the exit code is 1.
- The full readout ends with the decision, which is taken from the sizes and the lifts in its
  tables. The tables' cells hold the exact counts and totals, the ends of each lift, and each
  criterion's status. After a failed assignment check it says "FAILED" and "wait", and judges no
  criterion.
- The reason starts with "The plan has ended without a clear answer" when the last day has turned a
  wait into a stop. Otherwise it's the decision's usual reason, with nothing added.
- A criterion gets a "needs about" note just when it's unclear, its lift is known and the plan has
  days left.
- The one line has the full readout's recommendation, lift and reason. After a failed assignment
  check it says "wait" and "no clear winner". It never starts with "launch" while a protected measure
  is shown to be worse than its margin.

Lining the cells up as tables is only tested. So is that the reason given for a wait or a stop is the
right one.

**Only tested:**
- The estimates agree with a separate Python version. Too little data gives no interval, and rounding
  doesn't narrow one. The rules for few buyers start just where "The method" says.
- In simulated experiments the intervals hold the true change and the true lift at least about as
  often as they should. On very uneven splits with few buyers, only the lift is tested. That also
  goes for shops with a few subscribers, and those in which one group has far fewer buyers or
  visitors. How often they miss in the cases under "Where the intervals fall short" isn't tested.
- Each day's level, and the number after "needs about", agree with Python's.
- The odds of one in 40 hold for random walks of 2 to 365 days, and over 14 days in simulated shops
  whose two groups behave alike, with new or returning users and with even or uneven splits. For
  spend per user, they also hold where one group's orders are two or four times as large, and as much
  rarer.
- The one line gives the right day, and stays one line whatever the groups are called.
- The options are read and refused as described, other errors have the right exit codes and wording,
  and a failed read gives no readout.
- The vector code reads the usual rows by itself, which only affects the speed.
- The built program, with its real vector instructions, has Python's counts and totals on ten million
  users.

**Checked as it runs:** The program checks indexes, conversions and the ranges of counts, wherever the
compiler hasn't proved them. One that failed would end the run with no readout.

## Finding your way in the code
The code is in src/, and a run goes through it in this order:
1. main.stet reads the options.
2. input.stet reads the rows on all cores, and adds them up into the exact sums of sums.stet. The
   vector code starts at pieces.stet, and its longer proofs are in proofs/.
3. estimates.stet turns the sums into intervals, by the statistics in comparison.stet and the rules in
   thin_data.stet. plan.stet says how sure they have to be on each day.
4. decision.stet judges them by the criteria and by the check in assignment.stet.
5. report.stet lays out the full readout, and brief.stet the one line. Both take their words from
   reasons.stet and their numbers from numerals.stet.

A module's own tests are beside it. Those in src/command/ run the whole command on the exports in
src/samples/, and those in src/simulations/ count how often the intervals miss in made-up shops. The
scripts in test/ try the built program. NOTES.md has the rules that must always hold, and the finer
ones that this page leaves out.

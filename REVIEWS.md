# Reviews

## 2027-01-07, at 876ad2b
Two bugs, both in how often the intervals are wrong. None was found in the counts, the totals, the
options or `--brief`.

### What was tried
- 20,000 random exports, each as a file and through a pipe, with up to 3,000 extra columns, quotes,
  odd group names, long lines, 64-bit numbers and bad lines. The totals and bad lines' numbers were
  Python's, `--brief` had the readout's recommendation and reason, and nothing panicked.
- The options at their edges, and limits that tie with a printed end.
- Links, slow pipes, a socket, partly read standard input, two exports joined, a full disk, and a
  file that's cut, grown, replaced or removed during the run.
- 30 million rows, a million columns, and lines of 200 MB. The slowest was 30 million rows of
  nine-digit amounts: 7 s as a file, and 18 s through a pipe.
- Over 100 kinds of simulated shop, 1,000 or 2,000 times each, through the built program. Where the
  groups were alike, or only the chance of buying changed by up to half, no 95% interval missed
  more than about 7% of the time, and most missed 5% or less.

### Bug 1: fewer but larger orders get a wrong stop, or a wrong launch, 4 to 5 times too often
**Input.** A 90:10 split with 1,000 new users a day for 14 days. In the large group 6% buy, with a
mean order of $30. In the small one 1.5% buy, with a mean of $120, as with a bundle. So the true
spend per user is $1.80 in both. The team looks each day, with `--protect spend-per-user=0`, and acts
on the first launch or stop. The script below runs this.

**Right answer.** By rule 7 in NOTES.md, and README.md, a harmless change is stopped for harm to a
measure at most about one time in 40, which is 50 of 2,000 plans. So is a launch with no true effect.
The traffic is even, and the change has no effect on the one measure that's judged.

**What it did.**

| The small group | Wrong answer | Of 2,000 plans |
|-|-|-|
| treatment, as above | "A protected measure is shown to be worse" | 257 |
| control, as above | "launch" | 202 |
| treatment, with 3% buying at $60 | "A protected measure is shown to be worse" | 93 |
| treatment, just like the control | "A protected measure is shown to be worse" | 13, which is right |

An even split of 200 users a day in each group gave 140 wrong stops. A single look does it too: with
9,000 users (8% at $30) against 1,000 (2% at $120), the 95% lift missed the true 0 in 205 of 2,000
runs, and 199 of those were stops for harm. Rule 6 allows about 100 misses, and fewer on thin data.

### Bug 2: the change's 95% interval misses one time in 8 when the size of orders changes
**Input.** One look at 19,000 control users and 1,000 treatment users, of whom 5% buy. Orders are
very skewed (their logarithm's standard deviation is 1.5), with a mean of $30 in the control and $60
in the treatment. The true change in spend per user is +150 cents. The script runs this too.

**Right answer.** By rule 6, the `±` interval misses about 100 times in 2,000, or less. README.md
says of just this case, some 50 buyers and very skewed spending, that it missed "about 1% of the time
or less".

**What it did.** It missed 252 times. With the sizes swapped and the orders halved, it missed 235
times. The lift missed only 64 times in each, so the printed change is wrong, and not the decision.

It's worse for steady, very unequal accounts. Take 1,000 in each group, whose spending is lognormal
with a standard deviation of 2 in its logarithm. Each pays just what it did before, or 5% more in the
treatment. There the `±` interval missed 250 times in 1,000.

### To repeat them
After `stet build`, this prints 257, 202 and 252 in a few minutes.

```python
import random, re, subprocess

HEADER = "group,visits_before,purchases_before,spend_cents_before,visits,purchases,spend_cents\n"

def rows(rng, group, users, chance, cents, skew):
    return "".join(
        f"{group},0,0,0,1,1,{round(cents * rng.lognormvariate(-skew**2 / 2, skew))}\n"
        if rng.random() < chance else f"{group},0,0,0,1,0,0\n" for _ in range(users))

def run(text, *options):
    return subprocess.check_output(["tmp/main", *options], input=text, text=True)

def first_answer(seed, control, treatment):
    rng, text = random.Random(seed), HEADER
    for day in range(1, 15):
        text += rows(rng, "control", *control, 1) + rows(rng, "treatment", *treatment, 1)
        line = run(text, f"--split={control[0]}:{treatment[0]}", f"--day={day}/14",
                   "--protect=spend-per-user=0", "--brief")
        if not line.startswith("wait"):
            break
    return line

def misses(seed):
    rng = random.Random(seed)
    text = rows(rng, "control", 19000, 0.05, 3000, 1.5) + rows(rng, "treatment", 1000, 0.05, 6000, 1.5)
    change, reach = re.search(r"(\S+) ± (\S+)", run(HEADER + text, "--split=95:5")).groups()
    return abs(float(change) - 150) > float(reach)

large, small = (900, 0.06, 3000), (100, 0.015, 12000)
print(sum("shown to be worse" in first_answer(seed, large, small) for seed in range(2000)))
print(sum(first_answer(seed, small, large).startswith("launch") for seed in range(2000)))
print(sum(misses(seed) for seed in range(2000)))
```

### For the owner to decide
Each of these is as README.md or NOTES.md says, but could hurt a team.
- **Thirty buyers at one price count as certainty.** With 30 and 60 buyers who all paid 999 cents,
  spend per purchase is "+0.00% to +0.00%" even at 99%, a margin of 0 is met, and it says to launch.
  If the new page gave away one order in 50, those 60 buyers would all still pay 999 in 30% of tests.
- **Repeated users go unnoticed.** README.md's example with each row twice narrows the lift from
  "+4.65% to +7.73%" to "+5.10% to +7.27%", with no warning, though the file has a `user` column.
- **So does an export that's cut short,** between rows or inside its last number. It exits with 0.
- **One bot hides the result, and isn't pointed out.** Adding a row with a million visits to that
  example makes spend per visit "too little data", with 100,000 users. One order of $1,000,000 turns
  its launch into a wait.
- **A win from nothing ends as a stop.** With no buyer among 1,000 control users and 300 among 1,000
  treatment users, the last day says "stop" and "no clear winner", since the lift is unknown.
- **A few users on a very uneven split can fail the assignment check by chance.** One treatment user
  among the first 50, at 999:1, gives "p < 0.0001" and "More users won't mend that". Fair assignment
  does that about one time in 20.
- **After a failed assignment check, `--brief` still gives the lift,** as in "no clear winner on
  spend-per-user (+4.65% to +7.73%)". A reader may take that for a win. See the question in NOTES.md.

## 2027-01-07, a second review, at db02a73
Three more bugs, all in intervals that are too confident. The first gives many wrong launches. The
code is unchanged since the review above, so its two bugs are still open, and weren't tried again.

### What was tried
- Over 100 more kinds of simulated shop, 600 or 1,000 times each, through the built program. Most had
  earlier behavior: subscribers, steady accounts, heavy users, and changes to visits. Others had two
  prices, or a chance of buying that changed up to tenfold. Where the groups were alike, no 95% lift
  missed more than 7% of the time.
- A processor without AVX-512, by way of Valgrind. On 200 random exports, the output was the same.
- One core, a non-blocking pipe, a terminal, closed input and output, an endless pipe with a bad
  line, and the readout piped into itself or appended to its own file. The one oddity is that a
  terminal named as /dev/stdin needs a second Ctrl-D.
- UTF-16, gzip, other separators, byte order marks, footers, runs of zero bytes, other ways to write
  numbers and options, and Unicode line breaks in a group's name. Each was read rightly or refused.
- Time and memory on up to ten million rows with quotes, CR LF, empty lines, long names or 300 extra
  columns. Each took under a second, and about 4 MB.

### Bug 1: a handful of repeat buyers gives an interval of no width, and a wrong launch
**Input.** 1,000 users in each group, of whom 1% are subscribers who paid 999 cents before. In the
control they all renew. The new page gets more visits, but loses one subscriber in ten, so spend per
user truly falls by 10%. The options are `--goal visits-per-user --protect spend-per-user=2`.

**Right answer.** Wait or stop, since some ten subscribers in a group can't rule out a fall of 2%. By
rule 6 in NOTES.md, too little data gives "a wide interval or none, and never a confident one", and
the lift misses about 50 times in 1,000 at most.

**What it did.** It said to launch in 366 of 1,000 runs, and in 366 the lift in spend per user was
"+0.00% to +0.00%". When 2% of both groups' subscribers also lapsed anyway, it launched in 225.

It does so even when the treatment has no buyer at all, before or during the experiment:

    { echo group,visits_before,purchases_before,spend_cents_before,visits,purchases,spend_cents
      yes control,1,1,999,1,1,999 | head -n 5
      yes control,1,0,0,1,0,0 | head -n 995
      yes treatment,1,0,0,2,0,0 | head -n 1000
    } | tmp/main --goal visits-per-user --protect spend-per-user=0

That prints "+0.0000 ± 0.0000" and "+0.00% to +0.00%" for spend per user, calls its margin met, and
says to launch. Unlike "Thirty buyers at one price" above, it takes only five buyers in all. The rule
in NOTES.md that asks for 30 users in each group is met, by users who never bought.

### Bug 2: spend per purchase gets a false winner when one group has far fewer buyers
**Input.** One look at 2,000 users in each group. Nine buyers in ten pay 999 cents and the rest pay
9,900, in both groups. Only the chance of buying changes, so the true lift in spend per purchase is
0. That's unlike the bugs above, in which the size of orders changes.

**Right answer.** By rule 6, the lift misses 0 about 50 times in 1,000, or 25 on each side.

**What it did.**

| Control buys | Treatment buys | Option | Wrong answer | Of 1,000 runs |
|-|-|-|-|-|
| 0.5% | 2% | `--goal spend-per-purchase` | "launch" | 97 |
| 3% | 0.75% | `--goal spend-per-purchase` | the lift leaves out 0 | 147 |
| 3% | 0.75% | `--protect spend-per-purchase=0` | "shown to be worse" | 145 |
| 3% | 3% | `--goal spend-per-purchase` | the lift leaves out 0 | 44, which is right |

### Bug 3: on an uneven split of very unequal accounts, the lift understates a loss
**Input.** 9,000 control accounts and 1,000 treatment accounts, whose earlier spending is lognormal
with a standard deviation of 2 in its logarithm. Each control account pays just what it did before.
Each treatment account pays exactly 5% less, or in a second case nothing, as with a broken checkout.

**Right answer.** The lift is -5%, or -100%, and its interval misses that about 50 times in 1,000.

**What it did.** It missed -5% in 109 of 1,000 runs, and 106 of those made the loss look smaller, as
in "-4.05% to -2.31%". With 1,000 in each group it missed in only 13. It missed -100% in 112, as in
"-80.96% to -46.30%" for a group whose total is 0, and "-181.11% to -104.42%" with no refunds. All of
the runs at -100% still said to stop. This is like the accounts in bug 2 of the first review, but
here it's the lift that misses, which the decision goes by.

### To repeat them
After `stet build`, this prints 366, 97, 147, 109 and 112 in about a minute.

```python
import random, re, subprocess

HEADER = "group,visits_before,purchases_before,spend_cents_before,visits,purchases,spend_cents\n"

def brief(seed, row, control, treatment, *options):
    rng = random.Random(seed)
    text = "".join(f"{group},{row(rng, effect)}\n"
                   for group, (users, effect) in [("control", control), ("treatment", treatment)]
                   for _ in range(users))
    command = ["tmp/main", "--brief", f"--split={control[0]}:{treatment[0]}", *options]
    return subprocess.check_output(command, input=HEADER + text, text=True)

def count(is_wrong, *experiment):
    print(sum(is_wrong(brief(seed, *experiment)) for seed in range(1000)))

def launches(line):
    return line.startswith("launch")

def misses(lift):
    def is_wrong(line):
        ends = re.search(r"\((\S+)% to (\S+)%\)", line)
        return bool(ends) and not float(ends[1]) <= lift <= float(ends[2])
    return is_wrong

def subscriber(rng, is_new_page):
    paid = int(rng.random() < 0.01)
    pays = int(paid and not (is_new_page and rng.random() < 0.1))
    return f"3,{paid},{999 * paid},{rng.randint(1, 5) + is_new_page},{pays},{999 * pays}"

def buyer(rng, chance):
    if rng.random() >= chance:
        return "0,0,0,1,0,0"
    return f"0,0,0,1,1,{9900 if rng.random() < 0.1 else 999}"

def account(rng, factor):
    cents = 100 * round(30 * rng.lognormvariate(0, 2))
    return f"1,1,{cents},1,1,{round(factor * cents)}"

count(launches, subscriber, (1000, 0), (1000, 1), "--goal=visits-per-user", "--protect=spend-per-user=2")
count(launches, buyer, (2000, 0.005), (2000, 0.02), "--goal=spend-per-purchase")
count(misses(0), buyer, (2000, 0.03), (2000, 0.0075), "--goal=spend-per-purchase")
count(misses(-5), account, (9000, 1), (1000, 0.95))
count(misses(-100), account, (9000, 1), (1000, 0))
```

### For the owner to decide
Each of these is as README.md or NOTES.md says, but could hurt a team.
- **Groups that were plainly unlike beforehand pass the assignment check,** which looks only at their
  sizes. Take just the control users of README.md's example, and call the half with the most earlier
  visits the treatment. Its earlier spending is 12 times the other half's, and nobody saw a new page.
  The readout says "passed", "+16.45% to +23.88%" and "launch", with no warning.
- **The assignment check makes no allowance for daily looks.** With 200 fairly assigned users a day,
  a model of its test failed on some day in 0.6% of 14-day plans, and 2% of 365-day ones. The readout
  then says "More users won't mend that: find the fault", though there's none.
- **"Needs about" can be far too low for spending too,** though README.md warns only of visits. With
  the same 6,000 users coming back each day, and no earlier behavior, day 1 of 14 said that spend per
  user "needs about +2.5%". Day 14's interval called for over +7%.
- **An export with a header and no rows says "stop" on the last day,** with exit code 0. So a failed
  query can end an experiment, if a script reads only the first word of `--brief`.

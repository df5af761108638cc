# Reviews

## 2027-01-07, at 876ad2b
Two bugs, both in how often the intervals are wrong. None was found in the counts, the totals, the
options or `--brief`.

### What was tried
- 20,000 random exports, each as a file and through a pipe, with up to 3,000 extra columns, quotes,
  odd group names, long lines, 64-bit numbers and bad lines. The totals and bad lines' numbers were
  Python's, `--brief` had the readout's recommendation and reason, and nothing panicked.
- The options at their edges, and limits that tie with a printed end.
- Links, slow pipes, a socket, partly read standard input, two exports joined, a full disk, and a
  file that's cut, grown, replaced or removed during the run.
- 30 million rows, a million columns, and lines of 200 MB. The slowest was 30 million rows of
  nine-digit amounts: 7 s as a file, and 18 s through a pipe.
- Over 100 kinds of simulated shop, 1,000 or 2,000 times each, through the built program. Where the
  groups were alike, or only the chance of buying changed by up to half, no 95% interval missed
  more than about 7% of the time, and most missed 5% or less.

### Bug 1: fewer but larger orders get a wrong stop, or a wrong launch, 4 to 5 times too often
**Input.** A 90:10 split with 1,000 new users a day for 14 days. In the large group 6% buy, with a
mean order of $30. In the small one 1.5% buy, with a mean of $120, as with a bundle. So the true
spend per user is $1.80 in both. The team looks each day, with `--protect spend-per-user=0`, and acts
on the first launch or stop. The script below runs this.

**Right answer.** By rule 7 in NOTES.md, and README.md, a harmless change is stopped for harm to a
measure at most about one time in 40, which is 50 of 2,000 plans. So is a launch with no true effect.
The traffic is even, and the change has no effect on the one measure that's judged.

**What it did.**

| The small group | Wrong answer | Of 2,000 plans |
|-|-|-|
| treatment, as above | "A protected measure is shown to be worse" | 257 |
| control, as above | "launch" | 202 |
| treatment, with 3% buying at $60 | "A protected measure is shown to be worse" | 93 |
| treatment, just like the control | "A protected measure is shown to be worse" | 13, which is right |

An even split of 200 users a day in each group gave 140 wrong stops. A single look does it too: with
9,000 users (8% at $30) against 1,000 (2% at $120), the 95% lift missed the true 0 in 205 of 2,000
runs, and 199 of those were stops for harm. Rule 6 allows about 100 misses, and fewer on thin data.

### Bug 2: the change's 95% interval misses one time in 8 when the size of orders changes
**Input.** One look at 19,000 control users and 1,000 treatment users, of whom 5% buy. Orders are
very skewed (their logarithm's standard deviation is 1.5), with a mean of $30 in the control and $60
in the treatment. The true change in spend per user is +150 cents. The script runs this too.

**Right answer.** By rule 6, the `±` interval misses about 100 times in 2,000, or less. README.md
says of just this case, some 50 buyers and very skewed spending, that it missed "about 1% of the time
or less".

**What it did.** It missed 252 times. With the sizes swapped and the orders halved, it missed 235
times. The lift missed only 64 times in each, so the printed change is wrong, and not the decision.

It's worse for steady, very unequal accounts. Take 1,000 in each group, whose spending is lognormal
with a standard deviation of 2 in its logarithm. Each pays just what it did before, or 5% more in the
treatment. There the `±` interval missed 250 times in 1,000.

### To repeat them
After `stet build`, this prints 257, 202 and 252 in a few minutes.

```python
import random, re, subprocess

HEADER = "group,visits_before,purchases_before,spend_cents_before,visits,purchases,spend_cents\n"

def rows(rng, group, users, chance, cents, skew):
    return "".join(
        f"{group},0,0,0,1,1,{round(cents * rng.lognormvariate(-skew**2 / 2, skew))}\n"
        if rng.random() < chance else f"{group},0,0,0,1,0,0\n" for _ in range(users))

def run(text, *options):
    return subprocess.check_output(["tmp/main", *options], input=text, text=True)

def first_answer(seed, control, treatment):
    rng, text = random.Random(seed), HEADER
    for day in range(1, 15):
        text += rows(rng, "control", *control, 1) + rows(rng, "treatment", *treatment, 1)
        line = run(text, f"--split={control[0]}:{treatment[0]}", f"--day={day}/14",
                   "--protect=spend-per-user=0", "--brief")
        if not line.startswith("wait"):
            break
    return line

def misses(seed):
    rng = random.Random(seed)
    text = rows(rng, "control", 19000, 0.05, 3000, 1.5) + rows(rng, "treatment", 1000, 0.05, 6000, 1.5)
    change, reach = re.search(r"(\S+) ± (\S+)", run(HEADER + text, "--split=95:5")).groups()
    return abs(float(change) - 150) > float(reach)

large, small = (900, 0.06, 3000), (100, 0.015, 12000)
print(sum("shown to be worse" in first_answer(seed, large, small) for seed in range(2000)))
print(sum(first_answer(seed, small, large).startswith("launch") for seed in range(2000)))
print(sum(misses(seed) for seed in range(2000)))
```

### For the owner to decide
Each of these is as README.md or NOTES.md says, but could hurt a team.
- **Thirty buyers at one price count as certainty.** With 30 and 60 buyers who all paid 999 cents,
  spend per purchase is "+0.00% to +0.00%" even at 99%, a margin of 0 is met, and it says to launch.
  If the new page gave away one order in 50, those 60 buyers would all still pay 999 in 30% of tests.
- **Repeated users go unnoticed.** README.md's example with each row twice narrows the lift from
  "+4.65% to +7.73%" to "+5.10% to +7.27%", with no warning, though the file has a `user` column.
- **So does an export that's cut short,** between rows or inside its last number. It exits with 0.
- **One bot hides the result, and isn't pointed out.** Adding a row with a million visits to that
  example makes spend per visit "too little data", with 100,000 users. One order of $1,000,000 turns
  its launch into a wait.
- **A win from nothing ends as a stop.** With no buyer among 1,000 control users and 300 among 1,000
  treatment users, the last day says "stop" and "no clear winner", since the lift is unknown.
- **A few users on a very uneven split can fail the assignment check by chance.** One treatment user
  among the first 50, at 999:1, gives "p < 0.0001" and "More users won't mend that". Fair assignment
  does that about one time in 20.
- **After a failed assignment check, `--brief` still gives the lift,** as in "no clear winner on
  spend-per-user (+4.65% to +7.73%)". A reader may take that for a win. See the question in NOTES.md.

#!/usr/bin/env python3
"""Compares the built program with a plain Python version, on small inputs and large ones."""
import csv
import math
import os
import random
import re
import subprocess
import sys
from fractions import Fraction
from statistics import NormalDist

EARLIER = ["spend_cents_before", "visits_before", "purchases_before"]
COLUMNS = EARLIER + ["spend_cents", "visits", "purchases"]
GROUPS = ["control", "treatment"]
MEASURES = {
    "spend-per-user": ("spend_cents", "user"),
    "purchases-per-user": ("purchases", "user"),
    "visits-per-user": ("visits", "user"),
    "spend-per-visit": ("spend_cents", "visits"),
    "purchases-per-visit": ("purchases", "visits"),
    "spend-per-purchase": ("spend_cents", "purchases"),
}
PAIRS = [(a, b) for a in ["user"] + EARLIER for b in ["user"] + COLUMNS]


def generate(count):
    script = os.path.join(os.path.dirname(os.path.abspath(__file__)), "generate.py")
    return subprocess.check_output([sys.executable, script, str(count)])


def parse(export):
    rows = csv.DictReader(export.decode().splitlines())
    return [{"group": row["group"], "user": 1} | {c: int(row[c]) for c in COLUMNS} for row in rows]


def run(pieces, *arguments):
    """Returns the cells of each line of the readout, by the first of them."""
    command = [os.environ["PROGRAM"], *arguments]
    program = subprocess.Popen(command, stdin=subprocess.PIPE, stdout=subprocess.PIPE)
    for piece in pieces:
        program.stdin.write(piece)
    lines = program.communicate()[0].decode().splitlines()
    assert program.returncode == 0
    return {cells[0]: cells[1:] for cells in (re.split("  +", line) for line in lines)}


def check_totals(readout, users, copies):
    for label, column in [("users", "user")] + [(c, c) for c in COLUMNS]:
        totals = [copies * sum(u[column] for u in users if u["group"] == g) for g in GROUPS]
        assert readout[label] == [f"{total:,}" for total in totals], (label, readout[label], totals)


def solve(rows):
    for i in range(len(rows)):
        rows[i] = [x / rows[i][i] for x in rows[i]]
        for j in range(len(rows)):
            if j != i:
                rows[j] = [x - rows[j][i] * y for x, y in zip(rows[j], rows[i])]
    return [row[-1] for row in rows]


def levels(sums):
    """Each measure's two levels, adjusted by an analysis of covariance."""
    def scatter(a, b):
        return sum(s[a, b] - s["user", a] * s["user", b] / s["user", "user"] for s in sums)

    def mean(column, groups):
        return sum(s["user", column] for s in groups) / sum(s["user", "user"] for s in groups)

    adjusted = {}
    for y in ["user", "spend_cents", "visits", "purchases"]:
        slopes = solve([[scatter(a, b) for b in EARLIER + [y]] for a in EARLIER])
        adjusted[y] = [
            mean(y, [s]) - sum(k * (mean(x, [s]) - mean(x, sums)) for k, x in zip(slopes, EARLIER))
            for s in sums
        ]
    return {m: [adjusted[y][g] / adjusted[d][g] for g in (0, 1)] for m, (y, d) in MEASURES.items()}


def check_estimates(readout, users):
    """The program uses the delta method. This leaves out each user in turn (the jackknife)."""
    sums = [
        {(a, b): sum(u[a] * u[b] for u in users if u["group"] == g) for a, b in PAIRS} for g in GROUPS
    ]
    whole = levels(sums)
    without = [
        levels([
            {(a, b): s[a, b] - u[a] * u[b] * (u["group"] == g) for a, b in PAIRS}
            for g, s in zip(GROUPS, sums)
        ])
        for u in users
    ]

    def half_width(measure, f):
        return 1.96 * sum((f(*other[measure]) - f(*whole[measure])) ** 2 for other in without) ** 0.5

    for measure, (control, treatment) in whole.items():
        cells = readout[measure]
        places = len(cells[0].split(".")[1])
        assert cells[:2] == [f"{control:.{places}f}", f"{treatment:.{places}f}"], (measure, cells)

        change, printed_width = cells[2].split(" ± ")
        assert change == f"{treatment - control:+.{places}f}", (measure, cells)
        width = half_width(measure, lambda c, t: t - c)
        assert abs(float(printed_width) / width - 1) < 0.02, (measure, cells, width)

        low, high = (float(end.rstrip("%")) for end in cells[3].split(" to "))
        lift, width = 100 * (treatment / control - 1), half_width(measure, lambda c, t: 100 * t / c)
        assert abs((high - low) / 2 / width - 1) < 0.02, (measure, cells, width)
        assert abs((high + low) / 2 - lift) < 0.1 * width, (measure, cells, lift)


def t_value(freedom):
    """Student's t at 95%. If t is √freedom times tan(angle), the angle's density is a cosine's power."""
    scale = 2 * math.exp(math.lgamma((freedom + 1) / 2) - math.lgamma(freedom / 2)) / math.pi**0.5
    angle = 0
    for _ in range(10):  # Newton's method, with Simpson's rule for the area.
        weights = enumerate([1] + [4, 2] * 199 + [4, 1])
        area = sum(w * math.cos(angle * i / 400) ** (freedom - 1) for i, w in weights) * angle / 1200
        angle += (0.95 / scale - area) / math.cos(angle) ** (freedom - 1)
    return freedom**0.5 * math.tan(angle)


def roots(a, b, c):
    return [(-b + sign * (b * b - 4 * a * c) ** 0.5) / (2 * a) for sign in (-1, 1)]


def check_few_buyers(readout, users):
    """Works out each interval by the README's rules, for users with no earlier behavior."""
    groups = [[u for u in users if u["group"] == g] for g in GROUPS]

    def total(group, column):
        return sum(u[column] for u in group)

    def effective(group, column):
        return total(group, column) ** 2 / sum(u[column] ** 2 for u in group)

    prices = [Fraction(total(g, "spend_cents"), total(g, "purchases")) for g in groups]
    for measure, (y, d) in MEASURES.items():
        both = control, treatment = [total(g, y) / total(g, d) for g in groups]
        sizes = [effective(g, d) for g in groups]
        own = [
            sum((u[y] - level * u[d]) ** 2 for u in g) / total(g, d) ** 2 * n / (n - 1)
            for g, level, n in zip(groups, both, sizes)
        ]
        pooled = max(
            (a * a * own[0] + b * b * own[1]) / (a + b) * (1 / a + 1 / b)
            for a, b in [map(len, groups), sizes]
        )
        t2, cells = t_value(min(sizes) - 1) ** 2, readout[measure]
        width = cells[2].split(" ± ")[1]
        last_digit = 0.1 ** len(width.split(".")[1])
        assert abs(float(width) - (t2 * max(sum(own), pooled)) ** 0.5) < last_digit, (measure, cells)

        if control <= (t2 * own[0]) ** 0.5:
            assert cells[3] == "unknown", (measure, cells)
            continue
        ratios = roots(control**2 - t2 * own[0], -2 * control * treatment, treatment**2 - t2 * own[1])
        ratios += roots(control**2, -2 * control * treatment - t2 * pooled, treatment**2)
        for side, (end, printed) in enumerate(zip([min(ratios), max(ratios)], cells[3].split(" to "))):
            is_few = effective(groups[side], "purchases") < 500
            is_larger = prices[side] > Fraction(5, 4) * prices[1 - side]
            if measure in ("spend-per-user", "spend-per-visit") and is_few and is_larger:
                end = 2 * end - treatment / control
            assert abs(float(printed.rstrip("%")) - 100 * (end - 1)) < 0.011, (measure, cells, end)


def check_plan(export, day, days, confidence):
    """With thousands of users, t is within a thousandth or two of the normal value."""
    def z(above):
        return -NormalDist().inv_cdf(above)

    def spending(readout):
        control, treatment, change = readout["spend-per-user"][:3]
        return float(control), float(treatment), float(change.split(" ± ")[1])

    a = 1 - confidence / 100
    control, treatment, single = spending(run([export], f"--confidence={confidence}"))
    error = single / z(a / 2)
    bar = round(100 * (treatment / control - 1), 2)  # This leaves the goal unclear.
    readout = run([export], f"--confidence={confidence}", f"--day={day}/{days}", f"--min-lift={bar}")

    width = error * min(z(a / 4) * (days / day) ** 0.5, z(a / 1000))
    assert abs(spending(readout)[2] / width - 1) < 0.002, (day, days, readout, width)

    needed = bar + 100 * error * z(a / 4) / control * (day / days) ** 0.5
    printed = re.fullmatch(rf"needs about ([+-]\d+\.\d)% on day {days}", readout["Goal"][2])
    assert -0.01 < float(printed[1]) - needed < 0.11, (day, days, readout, needed)


def check_brief(pieces):
    """The line has the full readout's recommendation, lift and reason."""
    options = ["--goal=purchases-per-visit", "--day=7/14"]
    readout = run(pieces, *options)
    *_, recommendation, reason = readout
    lift = readout["purchases-per-visit"][3]
    line = f"launch (day 7 of 14): treatment beats control on purchases-per-visit ({lift}). {reason}"
    assert recommendation == "Recommendation: launch", readout
    assert run(pieces, *options, "--brief") == {line: []}, line


def test_ordinary_experiment():
    export = generate(5000)
    readout, users = run([export]), parse(export)
    check_totals(readout, users, 1)
    check_estimates(readout, users)


def test_days_of_plans():
    export = generate(5000)
    for day, days in [(1, 2), (4, 14), (7, 14), (1, 365), (364, 365)]:
        for confidence in [50, 95, 99.99]:
            check_plan(export, day, days, confidence)


def unlike_groups(rng):
    """Groups that differ in their sizes, in how often they visit and buy, and in their orders."""
    lines = [",".join(["group"] + COLUMNS)]
    for group in GROUPS:
        most_visits, chance = rng.choice([1, 6]), rng.choice([0.1, 0.5])
        price = rng.choice([1000, 1250, 4000])
        for _ in range(rng.choice([200, 1000, 2000])):
            visits = rng.randint(0, most_visits)
            purchases = sum(rng.random() < chance for _ in range(visits))
            cents = round(purchases * price * rng.lognormvariate(0, 1))
            lines.append(f"{group},0,0,0,{cents},{visits},{purchases}")
    return "\n".join(lines).encode()


def test_few_buyers():
    rng = random.Random(2)
    for _ in range(100):
        export = unlike_groups(rng)
        check_few_buyers(run([export]), parse(export))


def repeated(export, copies):
    """The pieces of an export that has one header, and this many copies of the rows."""
    header, rows = export.split(b"\n", 1)
    return [header + b"\n"] + [rows] * copies


def test_ten_million_users():
    refund = b"x,control,1,1,-5,1,1,-999\n"
    too_large_for_lanes = b"y,treatment,1,1,100000000,1,1,9223372036854775807\n"
    export = generate(9998) + refund + too_large_for_lanes
    pieces, users = repeated(export, 1000), parse(export)
    check_totals(run(pieces), users, 1000)
    check_totals(run(pieces, "--day=7/14"), users, 1000)
    check_brief(pieces)


def every_kind_of_cell(rng):
    """An export with every kind of cell that the vector lanes read, and unused ones around them."""
    def number(user, column):
        digits = rng.randint(1, 7 if "spend" in column else 1 + user // 2500)
        sign = "-" if "spend" in column and rng.random() < 0.1 else ""
        return rng.choice(["{}{}"] * 20 + ['"{}{}"']).format(sign, rng.randrange(10**digits))

    lines = [",".join(["id", "country", "group"] + EARLIER + ["device"] + COLUMNS[3:] + ["note"])]
    for user in range(20_000):
        country = rng.choice(["US", '"Korea, Republic of"'])
        cells = [f"{user:032x}", country, rng.choice(GROUPS)] + [number(user, c) for c in EARLIER]
        cells += ["tablet"] + [number(user, c) for c in COLUMNS[3:]] + ["n" * rng.randrange(100)]
        lines.append(",".join(cells))
    return "".join(line + rng.choice(["\n", "\r\n"]) for line in lines).encode()


def test_every_kind_of_cell():
    export = every_kind_of_cell(random.Random(1))
    pieces, users = repeated(export, 10), parse(export)
    check_totals(run(pieces), users, 10)
    with open("export.csv", "wb") as file:
        file.writelines(pieces)
    check_totals(run([], "export.csv"), users, 10)


if __name__ == "__main__":
    test_ordinary_experiment()
    test_days_of_plans()
    test_few_buyers()
    test_ten_million_users()
    test_every_kind_of_cell()

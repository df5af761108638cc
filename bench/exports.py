"""Writes a large shop's two exports, narrow.csv and wide.csv: python3 exports.py FOLDER

Each has 30 million rows, which are a million made-up users 30 times over.
"""
import os
import random
import sys

COLUMNS = "group,visits_before,purchases_before,spend_cents_before,visits,purchases,spend_cents"
DEVICES = ["mobile", "desktop", "tablet"]
COUNTRIES = "US UK Germany France Japan Brazil India Canada Spain".split() + ['"Korea, Republic of"']


def shop(rng, habit):
    visits = int(rng.expovariate(1 / habit))
    purchases = sum(rng.random() < 0.05 for _ in range(visits))
    cents = sum(int(rng.lognormvariate(8.3, 1.5)) for _ in range(purchases))
    if rng.random() < 0.01:
        cents = -1 - int(rng.lognormvariate(8, 1.2))
    return f"{visits},{purchases},{cents}"


def needed_cells(rng):
    habit = rng.lognormvariate(1, 0.7)
    return f"{rng.choice(['control', 'treatment'])},{shop(rng, habit)},{shop(rng, habit)}"


def other_cells(rng):
    date = f"2026-12-{rng.randint(1, 28):02}"
    return f"{rng.getrandbits(128):032x},{date},{rng.choice(DEVICES)},{rng.choice(COUNTRIES)}"


def write(name, header, rows):
    text = "".join(f"{row}\n" for row in rows)
    with open(os.path.join(sys.argv[1], name), "w") as file:
        file.write(f"{header}\n")
        for _ in range(30):
            file.write(text)


rng = random.Random(1)
users = [needed_cells(rng) for _ in range(1_000_000)]
write("narrow.csv", COLUMNS, users)
write("wide.csv", f"user_id,date,device,country,{COLUMNS}", (f"{other_cells(rng)},{u}" for u in users))

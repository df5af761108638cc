"""Prints a made-up checkout experiment: python3 generate.py USERS

The new page makes a visit 6% likelier to end in a purchase, and changes nothing else.
"""
import random
import sys


def shop(rng, habit, chance_of_buying):
    visits = int(habit * (0.5 + rng.random()))
    purchases = sum(rng.random() < chance_of_buying for _ in range(visits))
    cents = sum(1000 + int(rng.random() * 400 * habit) for _ in range(purchases))
    return f"{visits},{purchases},{cents}"


rng = random.Random(1)
print("user,group,visits_before,purchases_before,spend_cents_before,visits,purchases,spend_cents")
for user in range(int(sys.argv[1])):
    group, chance = ("treatment", 0.212) if rng.random() < 0.5 else ("control", 0.2)
    habit = 2 + 20 * rng.random() ** 3
    print(f"u{user},{group},{shop(rng, habit, 0.2)},{shop(rng, habit, chance)}")

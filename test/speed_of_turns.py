#!/usr/bin/env python3
"""The best of hundreds of places to turn is found without trying each."""
import random
import re

from timing import SNOWMOBILE, Limit, plan


def check_row_of_caches(rng, keeps_fuel, gap):
    """Hundreds of places to turn take a few seconds, where trying each would take a minute."""
    goal, station = rng.randrange(300, 600, 5), rng.randrange(1201, 1300, 5)
    text = f"goal {goal}\ncache {station} {rng.choice([25000, 1700000])}\n"
    text += f"keep {rng.randrange(1, goal)} 200\n" if keeps_fuel else ""
    row = "".join(f"cache {km if km < station else km + gap} {rng.randint(4, 9)}\n"
                  for km in range(goal, 4000, 5))
    plan(SNOWMOBILE + text + row, "--max-loads", "300", "--farther", "1",
         within=Limit(processor=20))


# It takes over 100 loads from the station to get across the widest gap.
for seed in range(12):
    check_row_of_caches(random.Random(seed), keeps_fuel=seed % 2, gap=[0, 300, 900][seed % 3])

# Each of 290 caches past the goal saves a little on the fuel to keep, and 1,000 loads are shuttled
# homeward from a station. Trying each place to turn would take minutes.
caches = "".join(f"cache {km} {1700000 if km == 1300 else 20}\n" for km in range(10, 3001, 10))
printed = plan(SNOWMOBILE + caches + "goal 100\nkeep 95 1000", "--farther", "1")
assert re.search(r"\nDelivered +1000\n", printed)

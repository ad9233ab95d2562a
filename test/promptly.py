#!/usr/bin/env python3
"""Times the built program on drawn traverses, by processor time, so a busy machine will do."""
import os
import random
import resource
import subprocess

SNOWMOBILE = "capacity 100\nreserve 10\nstretch 0 9000 0.35\n"


def timed(text, *options):
    """Returns the finished run, and the seconds that it took."""
    before = resource.getrusage(resource.RUSAGE_CHILDREN).ru_utime
    run = subprocess.run([os.environ["PROGRAM"], "-", *options], input=SNOWMOBILE + text,
                         capture_output=True, text=True, timeout=60)
    return run, resource.getrusage(resource.RUSAGE_CHILDREN).ru_utime - before


def check_row_of_caches(rng, keeps_fuel, gap):
    """Hundreds of places to turn take a few seconds, where trying each would take a minute."""
    goal, station = rng.randrange(300, 600, 5), rng.randrange(1201, 1300, 5)
    text = f"goal {goal}\ncache {station} {rng.choice([25000, 1700000])}\n"
    text += f"keep {rng.randrange(1, goal)} 200\n" if keeps_fuel else ""
    row = "".join(f"cache {km if km < station else km + gap} {rng.randint(4, 9)}\n"
                  for km in range(goal, 4000, 5))
    run, seconds = timed(text + row, "--max-loads", "300", "--farther", "1")
    assert run.returncode == 0 and seconds < 20, f"{seconds:.1f} s, with a gap of {gap}:\n{text}"


# It takes over 100 loads from the station to get across the widest gap.
for seed in range(12):
    check_row_of_caches(random.Random(seed), keeps_fuel=seed % 2, gap=[0, 300, 900][seed % 3])

#!/usr/bin/env python3
"""Times the built program on drawn traverses, by processor time, so a busy machine will do."""
import os
import random
import resource
import subprocess

SNOWMOBILE = "capacity 100\nreserve 10\nstretch 0 9000 0.35\n"


def timed(text, *options):
    """Returns the finished run, and the seconds that it took."""
    before = resource.getrusage(resource.RUSAGE_CHILDREN).ru_utime
    run = subprocess.run([os.environ["PROGRAM"], "-", *options], input=SNOWMOBILE + text,
                         capture_output=True, text=True, timeout=60)
    return run, resource.getrusage(resource.RUSAGE_CHILDREN).ru_utime - before


def check_row_of_caches(rng, keeps_fuel, gap):
    """Hundreds of places to turn take a few seconds, where trying each would take a minute."""
    goal, station = rng.randrange(300, 600, 5), rng.randrange(1201, 1300, 5)
    text = f"goal {goal}\ncache {station} {rng.choice([25000, 1700000])}\n"
    text += f"keep {rng.randrange(1, goal)} 200\n" if keeps_fuel else ""
    row = "".join(f"cache {km if km < station else km + gap} {rng.randint(4, 9)}\n"
                  for km in range(goal, 4000, 5))
    run, seconds = timed(text + row, "--max-loads", "300", "--farther", "1")
    assert run.returncode == 0 and seconds < 20, f"{seconds:.1f} s, with a gap of {gap}:\n{text}"


def check_refusal(rng):
    """Whatever else is in the file, 2,600 km with no large cache takes over 100 million loads."""
    start = rng.randrange(300, 900)
    end = start + rng.randrange(2600, 4000)
    is_for_keeping, is_cut_off = rng.random() < .3, rng.random() < .4
    lines = [f"goal {rng.randrange(300, 1500)}\nkeep {end} 1" if is_for_keeping else f"goal {end}"]
    lines += rng.choice([[], ["keep 5 500"]])

    large = rng.sample(range(150, start), 2) + rng.sample(range(end, 9000), 2)
    caches = {km: 1 for km in rng.sample(range(150, 9000), rng.choice([0, 400]))}
    caches |= {km: 10 ** rng.randint(3, 7) for km in large if rng.random() < .6}
    lines += [f"cache {km}.5 {litres}" for km, litres in caches.items()]
    lines += [f"forbid {km}.1 {km}.4" for km in rng.sample(range(151, 9000), rng.choice([0, 400]))]
    lines += ["forbid 10 150"] if is_cut_off else []

    text, limit = "\n".join(lines), rng.choice([200_000, 1_000_000])
    run, seconds = timed(text, "--max-loads", str(limit))
    assert run.returncode == 1 and seconds < 2, f"{seconds:.1f} s:\n{text}"
    reason = "gets across km 10 to 150 " if is_cut_off else f"has at most {limit} loads"
    assert run.stderr.startswith(f"depots: no plan {reason}"), text
    assert is_cut_off or is_for_keeping == ("a plan without the keep lines" in run.stderr), text


def check_refusal_for_zone(rng):
    """This would take under 200,000 loads, but for a zone where a shuttle gains 0.05 L."""
    start = rng.randrange(100)
    text = f"goal {rng.randrange(1400, 1600)}\nforbid {start} {start + 128.5}"
    run, seconds = timed(text, "--max-loads", "1000000")
    assert "no plan has at most" in run.stderr and seconds < 2, f"{seconds:.1f} s:\n{text}"


for seed in range(100):
    check_refusal(random.Random(seed))
    check_refusal_for_zone(random.Random(seed))

# It takes over 100 loads from the station to get across the widest gap.
for seed in range(12):
    check_row_of_caches(random.Random(seed), keeps_fuel=seed % 2, gap=[0, 300, 900][seed % 3])

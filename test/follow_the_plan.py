#!/usr/bin/env python3
"""Follows the plans that the built program prints, as a driver would, with Python's own fractions.

It shares no code with the program, so it also covers reading the file, turning km into litres, and
the printing.
"""
import os
import random
import re
import subprocess
from collections import Counter
from dataclasses import dataclass, replace
from fractions import Fraction


@dataclass
class Traverse:
    capacity: Fraction
    reserve: Fraction
    goal: Fraction
    stretches: list  # (from, to, rate)
    caches: list  # (km, litres)
    zones: list  # (from, to)
    max_loads: int = 40

    def text(self):
        lines = [f"capacity {self.capacity}", f"reserve {self.reserve}", f"goal {self.goal}"]
        lines += [f"stretch {start} {end} {rate}" for start, end, rate in self.stretches]
        lines += [f"cache {km} {litres}" for km, litres in self.caches]
        lines += [f"forbid {start} {end}" for start, end in self.zones]
        return "\n".join(reversed(lines))

    def burn(self, a, b):
        low, high = sorted([a, b])
        return sum(max(0, min(high, end) - max(low, start)) * rate
                   for start, end, rate in self.stretches)

    def forbids(self, km):
        return (any(start < km <= end for start, end in self.zones)
                and any(start <= km < end for start, end in self.zones))


def random_traverse(rng):
    ends = [0] + sorted(rng.sample(range(1, 300), rng.randrange(4))) + [300]
    stretches = [(a, b, Fraction(rng.randint(3, 15), 10)) for a, b in zip(ends, ends[1:])]
    zones = [(km, km + rng.randint(1, 70)) for km in rng.sample(range(250), rng.randrange(4))]
    traverse = Traverse(Fraction(rng.randint(240, 400), 2), Fraction(rng.randrange(60), 3),
                        Fraction(rng.randint(1, 1000), 4), stretches, [], zones)
    for km in rng.sample(range(1, 301), rng.randrange(5)):
        if not traverse.forbids(km):
            traverse.caches.append((km, rng.randint(1, rng.choice([50, 400, 9000]))))
    return traverse


def run_program(traverse):
    options = ["--exact", "--max-loads", str(traverse.max_loads), "--farther", "7"]
    return subprocess.run([os.environ["PROGRAM"], "-", *options], input=traverse.text(),
                          capture_output=True, text=True)


def check_reason(traverse, reason):
    """Checks the figures in the reason that's given for there being no plan."""
    if reason.startswith(f"no plan has at most {traverse.max_loads} loads on each leg."):
        return
    pattern = r"no plan gets across km (\S+) to (\S+) and home.* burns (\S+) L of a load of (\S+) L"
    start, end, burn, load = map(Fraction, re.match(pattern, reason).groups())
    assert load == traverse.capacity - traverse.reserve
    assert burn == traverse.burn(start, end) >= load / 2

    # It's the whole of a zone, or all of one that comes before the goal. Edges are at whole km.
    assert start < end <= traverse.goal and not traverse.forbids(start)
    assert end == traverse.goal or not traverse.forbids(end)
    assert all(traverse.forbids(Fraction(n, 8)) for n in range(int(8 * start) + 1, int(8 * end)))
    assert run_program(replace(traverse, max_loads=1000)).returncode == 1


def printed_plan(traverse):
    """Returns the sections of the plan as lists of lines, or None if there's no plan."""
    run = run_program(traverse)
    if run.returncode == 1 and run.stderr.startswith("depots: no plan") and not run.stdout:
        check_reason(traverse, run.stderr.removeprefix("depots: "))
        return None
    assert run.returncode == 0, run.stderr
    return [section.splitlines() for section in run.stdout.split("\n\n")]


def rows(lines):
    """Returns the cells of a table's rows, without its heading."""
    return [re.split(r"  +", line) for line in lines if "  " in line][1:]


def follow(traverse, sections):
    """Drives the plan, checks every figure in it, and returns what it drew from the base."""
    summary, place_table, trip_table, account, _ = sections
    km_of = {"base": 0} | {row[0]: Fraction(row[1]) for row in rows(place_table)}
    cached = dict.fromkeys(km_of.values(), 0) | dict(traverse.caches)
    stock, brought, shuttles = dict(cached), dict.fromkeys(cached, 0), dict.fromkeys(cached, 0)
    at = farthest = burned = count = 0
    tank = drawn = traverse.reserve
    loads = Counter()

    for numbers, drive, *figures in rows(trip_table):
        takes, sets_out, burns, leaves, ends = map(Fraction, figures)
        start, end, back = re.fullmatch(r"(.+) to (.+?)( and back)?", drive).groups()
        to = km_of[end]
        assert int(numbers.split("-")[0]) == count + 1
        while count < int(numbers.split("-")[-1]):
            count += 1
            assert at == km_of[start] and takes >= 0 and leaves >= 0
            if at == 0:
                drawn += takes
            else:
                stock[at] -= takes
                assert stock[at] >= 0, "took fuel that wasn't there"
            assert tank + takes == sets_out <= traverse.capacity
            assert burns == traverse.burn(at, to) * (2 if back else 1)
            tank = sets_out - burns - leaves
            assert tank == ends >= traverse.reserve
            assert leaves == 0 or not traverse.forbids(to), "left fuel in a zone"
            stock[to] += leaves
            brought[to] += leaves
            shuttles[to] += bool(back)
            burned += burns
            farthest = max(farthest, to)
            loads.update((km, to > at) for km in km_of.values() if min(at, to) <= km < max(at, to))
            at = at if back else to

    assert at == 0 and farthest >= traverse.goal
    assert (farthest > traverse.goal) == ("past the goal" in summary[-1])
    assert km_of.get("goal", traverse.goal) == traverse.goal
    assert max(loads.values()) <= traverse.max_loads
    for _, km, *figures in rows(place_table):
        km = Fraction(km)
        assert list(map(Fraction, figures)) == [shuttles[km], cached[km], brought[km], stock[km]]
    from_caches = sum(cached.values()) - sum(stock.values())
    assert [Fraction(row[1]) for row in rows(account)] == [drawn, from_caches, burned, tank]
    assert drawn + from_caches == burned + tank
    cost, trips = re.search(r"takes (\S+) L from the base, in ([\d,]+) trip", summary[0]).groups()
    assert Fraction(cost) == drawn and int(trips.replace(",", "")) == count
    return drawn


def check(traverse):
    """Returns whether there was a plan."""
    sections = printed_plan(traverse)
    if sections is None:
        return False
    drawn = follow(traverse, sections)

    farther = replace(traverse, goal=traverse.goal + 7)
    longer = printed_plan(farther)
    extra = re.match(r"7 km farther: (\S+) L more", sections[-1][0])
    assert (extra is None) == (longer is None)
    if longer:
        assert 0 <= Fraction(extra[1]) == follow(farther, longer) - drawn
    else:
        check_reason(farther, sections[-1][0].removeprefix("7 km farther: "))
    return True


planned = 0
for seed in range(400):
    traverse = random_traverse(random.Random(seed))
    try:
        planned += check(traverse)
        check(replace(traverse, max_loads=1 + seed % 3))
    except AssertionError:
        print(traverse.text())
        raise
assert planned >= 300, f"only {planned} traverses had a plan"

#!/usr/bin/env python3
"""Follows the plans that the built program prints, as a driver would, with Python's own fractions.

It shares no code with the program, so it also covers reading the file, turning km into litres, and
the printing.
"""
import os
import random
import re
import subprocess
from collections import Counter
from dataclasses import dataclass, field, replace
from fractions import Fraction


@dataclass
class Traverse:
    capacity: Fraction
    reserve: Fraction
    goal: Fraction
    stretches: list  # (from, to, rate)
    caches: list  # (km, litres)
    zones: list  # (from, to)
    max_loads: int = 40
    kept: dict = field(default_factory=dict)  # litres by km
    camp: Fraction | None = None  # the litres of `keep goal`

    def text(self):
        lines = [f"capacity {self.capacity}", f"reserve {self.reserve}", f"goal {self.goal}"]
        lines += [f"stretch {start} {end} {rate}" for start, end, rate in self.stretches]
        lines += [f"cache {km} {litres}" for km, litres in self.caches]
        lines += [f"forbid {start} {end}" for start, end in self.zones]
        lines += [f"keep {km} {litres}" for km, litres in self.kept.items()]
        lines += [] if self.camp is None else [f"keep goal {self.camp}"]
        return "\n".join(reversed(lines))

    def spelled_out(self):
        """Returns the traverse with the camp's fuel as a keep line at the goal's km."""
        at_goal = {self.goal: max(self.camp, self.kept.get(self.goal, 0))} if self.camp else {}
        return replace(self, kept=self.kept | at_goal, camp=None)

    def burn(self, a, b):
        low, high = sorted([a, b])
        return sum(max(0, min(high, end) - max(low, start)) * rate
                   for start, end, rate in self.stretches)

    def lacking(self):
        return [km for km, litres in self.kept.items() if litres > dict(self.caches).get(km, 0)]

    def forbids(self, km):
        return (any(start < km <= end for start, end in self.zones)
                and any(start <= km < end for start, end in self.zones))


def random_traverse(rng):
    ends = [0] + sorted(rng.sample(range(1, 300), rng.randrange(4))) + [300]
    stretches = [(a, b, Fraction(rng.randint(3, 15), 10)) for a, b in zip(ends, ends[1:])]
    zones = [(km, km + rng.randint(1, 70)) for km in rng.sample(range(250), rng.randrange(4))]
    traverse = Traverse(Fraction(rng.randint(240, 400), 2), Fraction(rng.randrange(60), 3),
                        Fraction(rng.randint(1, 1000), 4), stretches, [], zones)
    for km in rng.sample(range(1, 301), rng.randrange(5)):
        if not traverse.forbids(km):
            traverse.caches.append((km, rng.randint(1, rng.choice([50, 400, 9000]))))
    return traverse


def keep_some(traverse, rng):
    cached = dict(traverse.caches)
    places = [traverse.goal, *cached, *rng.sample(range(1, 200), 3)]
    kept = {km: rng.choice([rng.randint(1, 400), Fraction(rng.randint(1, 99), 7),
                            cached.get(km, 1)])
            for km in rng.sample(places, rng.randint(1, 4)) if not traverse.forbids(km)}
    return replace(traverse, kept=kept)


def keep_at_goal(traverse, rng):
    """Adds a camp, and often a cache or a store where it is or where it will move to."""
    if traverse.forbids(traverse.goal):
        return traverse
    places = [km for km in [traverse.goal, traverse.goal + 7] if not traverse.forbids(km)]
    cached = dict(traverse.caches) | {km: rng.randint(1, 300) for km in places if rng.random() < .3}
    kept = traverse.kept | {km: rng.randint(1, 200) for km in places if rng.random() < .3}
    kept.pop(traverse.goal, None)
    camp = rng.choice([0, Fraction(rng.randint(1, 99), 7), *rng.sample(range(1, 200), 3)])
    return replace(traverse, caches=list(cached.items()), kept=kept, camp=camp)


def run_program(traverse):
    options = ["--exact", "--max-loads", str(traverse.max_loads), "--farther", "7"]
    return subprocess.run([os.environ["PROGRAM"], "-", *options], input=traverse.text(),
                          capture_output=True, text=True)


def check_reason(traverse, reason):
    """Checks the figures in the reason that's given for there being no plan."""
    if reason.startswith(f"no plan has at most {traverse.max_loads} loads on each leg."):
        return
    pattern = r"no plan gets across km (\S+) to (\S+) and home.* burns (\S+) L of a load of (\S+) L"
    start, end, burn, load = map(Fraction, re.match(pattern, reason).groups())
    assert load == traverse.capacity - traverse.reserve
    assert burn == traverse.burn(start, end) >= load / 2

    # It's the whole of a zone, or all of one that has to be crossed. Edges are at whole km.
    reach = max([traverse.goal, *traverse.lacking()])
    assert start < end <= reach and not traverse.forbids(start)
    assert end == reach or not traverse.forbids(end)
    assert all(traverse.forbids(Fraction(n, 8)) for n in range(int(8 * start) + 1, int(8 * end)))
    assert run_program(replace(traverse, max_loads=1000)).returncode == 1


def printed_plan(traverse):
    """Returns the sections of the plan as lists of lines, or None if there's no plan."""
    run = run_program(traverse)
    if run.returncode == 1 and run.stderr.startswith("depots: no plan") and not run.stdout:
        check_reason(traverse, run.stderr.removeprefix("depots: "))
        is_for_keeping = traverse.kept and run_program(replace(traverse, kept={})).returncode == 0
        says_so = run.stderr.endswith(". There is a plan without the keep lines\n")
        assert says_so == bool(is_for_keeping)
        return None
    assert run.returncode == 0, run.stderr
    return [section.splitlines() for section in run.stdout.split("\n\n")]


def rows(lines):
    """Returns the cells of a table's rows, without its heading."""
    return [re.split(r"  +", line) for line in lines if "  " in line][1:]


def follow(traverse, sections):
    """Drives the plan, checks every figure in it, and returns what it drew from the base."""
    summary, place_table, trip_table, account, _ = sections
    km_of = {"base": 0} | {row[0]: Fraction(row[1]) for row in rows(place_table)}
    cached = dict.fromkeys(km_of.values(), 0) | dict(traverse.caches)
    stock, brought, shuttles = dict(cached), dict.fromkeys(cached, 0), dict.fromkeys(cached, 0)
    at = farthest = burned = count = 0
    tank = drawn = traverse.reserve
    loads, kept, stops_going_out = Counter(), Counter(traverse.kept), set()

    for numbers, drive, *figures in rows(trip_table):
        takes, sets_out, burns, leaves, ends = map(Fraction, figures)
        start, end, back = re.fullmatch(r"(.+) to (.+?)( and back)?", drive).groups()
        to = km_of[end]
        assert int(numbers.split("-")[0]) == count + 1
        while count < int(numbers.split("-")[-1]):
            count += 1
            assert at == km_of[start] and takes >= 0 and leaves >= 0
            if at == 0:
                drawn += takes
            else:
                stock[at] -= takes
                assert stock[at] >= 0, "took fuel that wasn't there"
                assert stock[at] >= min(kept[at], cached[at]), "took fuel that's to be kept"
            assert tank + takes == sets_out <= traverse.capacity
            assert burns == traverse.burn(at, to) * (2 if back else 1)
            tank = sets_out - burns - leaves
            assert tank == ends >= traverse.reserve
            assert leaves == 0 or not traverse.forbids(to), "left fuel in a zone"
            stock[to] += leaves
            brought[to] += leaves
            shuttles[to] += bool(back)
            burned += burns
            if to > farthest:
                stops_going_out.add(to)
                farthest = to
            loads.update((km, to > at) for km in km_of.values() if min(at, to) <= km < max(at, to))
            at = at if back else to

    assert at == 0 and farthest >= traverse.goal
    assert (farthest > traverse.goal) == ("past the goal" in summary[-1])
    turns_to_stock = farthest > traverse.goal and farthest in traverse.lacking()
    assert turns_to_stock == ("to stock" in summary[-1])
    assert stops_going_out >= set(traverse.lacking()) and set(km_of.values()) >= set(kept)
    assert all(kept[km] <= stock[km] <= max(kept[km], cached[km]) for km in stock)
    assert km_of.get("goal", traverse.goal) == traverse.goal
    assert max(loads.values()) <= traverse.max_loads
    for _, km, *figures in rows(place_table):
        km = Fraction(km)
        expected = [shuttles[km], cached[km], brought[km], stock[km]] + ([kept[km]] if kept else [])
        assert list(map(Fraction, figures)) == expected
    from_caches = sum(max(0, cached[km] - stock[km]) for km in stock)
    delivered = sum(max(0, stock[km] - cached[km]) for km in stock)
    expected = [drawn, from_caches, burned] + ([delivered] if kept else []) + [tank]
    assert [Fraction(row[1]) for row in rows(account)] == expected
    assert drawn + from_caches == burned + delivered + tank
    cost, trips = re.search(r"takes (\S+) L from the base, in ([\d,]+) trip", summary[0]).groups()
    assert Fraction(cost) == drawn and int(trips.replace(",", "")) == count
    return drawn


def check(given):
    """Returns what came of going farther, or None if there was no plan."""
    traverse = given.spelled_out()
    sections = printed_plan(traverse)
    if given.camp is not None:
        runs = [run_program(given), run_program(traverse)]
        assert len({(run.returncode, run.stderr, run.stdout.partition("7 km farther")[0])
                    for run in runs}) == 1
        if sections:
            sections[-1][-1] = runs[0].stdout.splitlines()[-1]
    if sections is None:
        return None
    drawn = follow(traverse, sections)
    *keeping, going_farther = sections[-1]
    if traverse.kept:
        plain = replace(traverse, kept={})
        pattern = r"Keeping fuel: (\S+) L more from the base than keeping none\."
        extra = re.fullmatch(pattern, keeping.pop())
        assert 0 <= Fraction(extra[1]) == drawn - follow(plain, printed_plan(plain))
    assert not keeping and "keep" not in going_farther
    return check_farther(given, drawn, going_farther.removeprefix("7 km farther: "))


def check_farther(given, drawn, said):
    """Compares what was said of going farther with the plan for a file that's edited by hand."""
    farther = replace(given, goal=given.goal + 7).spelled_out()
    if given.camp and given.forbids(farther.goal):
        assert said.startswith("fuel can't be kept where depots are forbidden")
        assert run_program(farther).stderr.endswith(f": {said.removesuffix('.')}\n")
        return "in a zone"

    longer = printed_plan(farther)
    price = re.fullmatch(r"(\S+) L (more|less) from the base, and (\S+ trips) in all\.", said)
    assert (price is None) == (longer is None)
    if not longer:
        check_reason(farther, said)
        return "no plan"

    extra = follow(farther, longer) - drawn
    assert extra >= 0 or given.camp
    assert Fraction(price[1]) == abs(extra) and price[2] == ("less" if extra < 0 else "more")
    assert longer[0][0].endswith(f" in {price[3]}.")
    return price[2]


def check_many(draw, least_planned):
    """Returns all that came of going farther."""
    planned, outcomes = 0, set()
    for seed in range(400):
        traverse = draw(random.Random(seed))
        try:
            outcome = check(traverse)
            planned += outcome is not None
            outcomes |= {outcome, check(replace(traverse, max_loads=1 + seed % 3))}
        except AssertionError:
            print(traverse.text())
            raise
    assert planned >= least_planned, f"only {planned} traverses had a plan"
    return outcomes


check_many(random_traverse, least_planned=300)
check_many(lambda rng: keep_some(random_traverse(rng), rng), least_planned=250)
with_camps = check_many(lambda rng: keep_at_goal(keep_some(random_traverse(rng), rng), rng),
                        least_planned=250)
assert with_camps >= {"more", "less", "in a zone", "no plan"}

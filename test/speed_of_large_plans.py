#!/usr/bin/env python3
"""The largest plans and files take seconds, and not minutes."""
import re

from timing import SNOWMOBILE, Limit, plan

# 1,000 loads reach 1/2 + 1/4 + ... + 1/2000 of a load, which is a little over 3.7427.
printed = plan("capacity 1000\ngoal 3742.7\nstretch 0 4000 1")
assert re.match(r"To km 3742.7 and home takes ~999929.\d* L from the base, in 501,500 trips",
                printed)
assert "\n1 km farther: no plan has at most 1000 loads" in printed

# A finely surveyed route, with 10,000 stretches, 200 caches and 200 zones.
lines = ["capacity 1234.5", "reserve 101.3", "goal 2500"]
lines += [f"stretch {i}/2 {i + 1}/2 {800 + i * 7919 % 1200}/1000" for i in range(10000)]
lines += [f"cache {i * 25} {1 + i * 37 % 100}" for i in range(1, 201)]
lines += [f"forbid {i * 25 + 1} {i * 25 + 3}" for i in range(1, 201)]
assert re.search(r"\nRemaining in the tank +101.3\n", plan("\n".join(lines)))

# A million litres are moved one km. Looking for less burn mustn't haul them from a far station.
next_door = SNOWMOBILE + "goal 11\nkeep 11 1000000\ncache 10 2000000\ncache 600 9000000"
printed = plan(next_door, "--max-loads", "20000", within=Limit(clock=8))
assert printed.startswith("To km 11 and home takes 13.5 L from the base, in 970,574 trips")


def with_station(goal, station, litres):
    """Hundreds of loads are shuttled homeward from a station, through a row of small caches."""
    return f"{SNOWMOBILE}goal {goal}\n" + "".join(
        f"cache {km} {litres if km == station else 5}\n" for km in range(goal, 3001, 5))


printed = plan(with_station(goal=1000, station=1300, litres=1700000))
assert printed.startswith("To km 1000 and home takes ~30273.27 L from the base")

printed = plan(with_station(goal=500, station=1200, litres=80000))
assert printed.startswith("To km 500 and home takes ~646.61 L from the base")

# With plenty of fuel near the base, every one of those caches is a way to burn less.
printed = plan(with_station(goal=1000, station=1300, litres=1700000) + "cache 10 1000000")
assert printed.startswith("To km 1000 and home takes 13.5 L from the base, in 62,818 trips")

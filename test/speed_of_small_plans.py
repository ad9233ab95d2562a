#!/usr/bin/env python3
"""A small plan comes quickly, whatever else is in the file and however many loads are allowed.

Each of these takes well under a second.
"""
from timing import EVERY_CACHE, SNOWMOBILE, Limit, plan

SOON = Limit(clock=10)

# The file lists hundreds of caches that the plan has no use for.
printed = plan(SNOWMOBILE + EVERY_CACHE + "goal 100", within=SOON)
assert printed.startswith("To km 100 and home takes 13.5 L from the base, in 20 trips")

# There's a station far beyond the goal.
printed = plan(SNOWMOBILE + "goal 100\ncache 1600 1700000", "--max-loads", "20000", within=SOON)
assert printed.startswith("To km 100 and home takes 80 L from the base, in 2 trips")

# The goal is a station, and a few of its 19,000 loads will get the tractor home.
printed = plan(SNOWMOBILE + "goal 500\ncache 500 1700000", "--max-loads", "20000", within=SOON)
assert printed.startswith("To km 500 and home takes ~627.49 L from the base, in 56 trips")

"""Runs the built program for the tests of speed. A new one goes in the first of these that fits:

speed_of_refusals.py     There's no plan, or none for going farther.
speed_of_small_plans.py  The plan has few trips, whatever else is in the file.
speed_of_turns.py        The time would go on trying each of hundreds of places to turn.
speed_of_large_plans.py  The plan or the file is just large.
"""
import os
import resource
import subprocess
from dataclasses import dataclass

SNOWMOBILE = "capacity 100\nreserve 10\nstretch 0 9000 0.35\n"

# Every cache on a long route, two of which are stations.
EVERY_CACHE = "cache 1300 1700020\ncache 2900 500020\n" + "".join(
    f"cache {km} 20\n" for km in range(10, 3001, 10) if km not in [1300, 2900])


@dataclass
class Limit:
    """The seconds that a run may take. A limit on the processor's can be tight on a busy machine."""
    clock: float = 60
    processor: float = float("inf")


def plan(text, *options, within=Limit()):
    """Expects a plan in time, and returns what's printed."""
    return run(text, options, within, exit_code=0).stdout


def refusal(text, *options, within=Limit()):
    """Expects to be told in time that there's no plan, and returns the message."""
    refused = run(text, options, within, exit_code=1)
    assert not refused.stdout, text
    return refused.stderr


def run(text, options, limit, exit_code):
    before = resource.getrusage(resource.RUSAGE_CHILDREN).ru_utime
    done = subprocess.run([os.environ["PROGRAM"], "-", *options], input=text,
                          capture_output=True, text=True, timeout=limit.clock)
    seconds = resource.getrusage(resource.RUSAGE_CHILDREN).ru_utime - before
    assert done.returncode == exit_code, f"exit code {done.returncode}: {done.stderr}\n{text}"
    assert seconds < limit.processor, f"{seconds:.1f} s:\n{text}"
    return done

#!/usr/bin/env python3
"""If there's plainly no plan, the program soon says why, however many loads are allowed."""
import random

from timing import EVERY_CACHE, SNOWMOBILE, Limit, plan, refusal

AT_ONCE, SOON = Limit(processor=2), Limit(clock=10)


def check_refusal(rng):
    """Whatever else is in the file, 2,600 km with no large cache takes over 100 million loads."""
    start = rng.randrange(300, 900)
    end = start + rng.randrange(2600, 4000)
    is_for_keeping, is_cut_off = rng.random() < .3, rng.random() < .4
    lines = [f"goal {rng.randrange(300, 1500)}\nkeep {end} 1" if is_for_keeping else f"goal {end}"]
    lines += rng.choice([[], ["keep 5 500"]])

    large = rng.sample(range(150, start), 2) + rng.sample(range(end, 9000), 2)
    caches = {km: 1 for km in rng.sample(range(150, 9000), rng.choice([0, 400]))}
    caches |= {km: 10 ** rng.randint(3, 7) for km in large if rng.random() < .6}
    lines += [f"cache {km}.5 {litres}" for km, litres in caches.items()]
    lines += [f"forbid {km}.1 {km}.4" for km in rng.sample(range(151, 9000), rng.choice([0, 400]))]
    lines += ["forbid 10 150"] if is_cut_off else []

    text, limit = "\n".join(lines), rng.choice([200_000, 1_000_000])
    message = refusal(SNOWMOBILE + text, "--max-loads", str(limit), within=AT_ONCE)
    reason = "gets across km 10 to 150 " if is_cut_off else f"has at most {limit} loads"
    assert message.startswith(f"depots: no plan {reason}"), text
    assert is_cut_off or is_for_keeping == ("a plan without the keep lines" in message), text


def check_refusal_for_zone(rng):
    """This would take under 200,000 loads, but for a zone where a shuttle gains 0.05 L."""
    start = rng.randrange(100)
    text = f"goal {rng.randrange(1400, 1600)}\nforbid {start} {start + 128.5}"
    message = refusal(SNOWMOBILE + text, "--max-loads", "1000000", within=AT_ONCE)
    assert "no plan has at most" in message, text


for seed in range(100):
    check_refusal(random.Random(seed))
    check_refusal_for_zone(random.Random(seed))

# A goal that would take some 10^86 loads is refused, and doesn't run forever.
assert "no plan has at most 1000 loads" in refusal("capacity 1000\ngoal 100000\nstretch 0 100000 1")

# So is one that would take billions, at a limit of a million, and so is going that much farther.
message = refusal(SNOWMOBILE + "goal 3000", "--max-loads", "1000000", within=SOON)
assert message == "depots: no plan has at most 1000000 loads on each leg. --max-loads allows more\n"

printed = plan(SNOWMOBILE + "goal 200", "--farther", "2000", "--max-loads", "1000000", within=SOON)
assert printed.startswith("To km 200 and home takes 205 L from the base, in 9 trips")
assert "\n2000 km farther: no plan has at most 1000000 loads" in printed

# A billion litres to keep is refused, with hundreds of caches to try.
billion = SNOWMOBILE + EVERY_CACHE + "goal 100\nkeep 95 1000000000"
message = refusal(billion, "--max-loads", "20000", within=SOON)
assert message.endswith("allows more. There is a plan without the keep lines\n")

# So is moving a billion litres from the goal, where they already lie.
camp = SNOWMOBILE + EVERY_CACHE + "goal 95\ncache 95 1000000000\nkeep goal 1000000000"
printed = plan(camp, "--max-loads", "20000", within=SOON)
assert "\n1 km farther: no plan has at most 20000 loads" in printed

# Nothing gets across the zone before a station. Nor does it take long to be sure that the station's
# fuel gets the tractor across a farther zone.
for farther_zone in ["", "forbid 320 460"]:
    at_station = SNOWMOBILE + "goal 500\ncache 500 1700000\nforbid 10 300\n" + farther_zone
    message = refusal(at_station, "--max-loads", "20000", within=SOON)
    assert "no plan gets across km 10 to 300 " in message

# Finding the reason doesn't run forever with 200 huge caches behind a zone.
cut_off = "capacity 1000\ngoal 6000\nstretch 0 1000000 1\nforbid 10 1200\n"
cut_off += "".join(f"cache {i * 5000} 1000000\n" for i in range(1, 201))
assert "no plan gets across km 10 to 1200 " in refusal(cut_off, "--max-loads", "5")

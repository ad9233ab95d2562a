#!/bin/sh
# A small plan comes quickly, whatever else is in the file and however many loads are allowed. Each
# of these takes well under a second.
set -e

snowmobile='capacity 100
reserve 10
stretch 0 3000 0.35'

# The file lists every cache on a long route, and two stations.
{
  printf '%s\ngoal 100\ncache 1300 1700020\ncache 2900 500020\n' "$snowmobile"
  awk 'BEGIN { for (i = 1; i <= 300; i++) if (i != 130 && i != 290) print "cache", i * 10, 20 }'
} > every_cache
timeout 10 "$PROGRAM" every_cache > out
grep -q '^To km 100 and home takes 13.5 L from the base, in 20 trips' out

# There's a station far beyond the goal.
printf '%s\ngoal 100\ncache 1600 1700000\n' "$snowmobile" > far_station
timeout 10 "$PROGRAM" far_station --max-loads 20000 > out
grep -q '^To km 100 and home takes 80 L from the base, in 2 trips' out

# The goal is a station, and a few of its 19,000 loads will get the tractor home.
printf '%s\ngoal 500\ncache 500 1700000\n' "$snowmobile" > at_station
timeout 10 "$PROGRAM" at_station --max-loads 20000 > out
grep -q '^To km 500 and home takes ~627.49 L from the base, in 56 trips' out

# Nothing gets across the zone before it.
code=0
{ cat at_station; echo forbid 10 300; } | timeout 10 "$PROGRAM" - --max-loads 20000 2> err || code=$?
[ "$code" = 1 ]
grep -q 'no plan gets across km 10 to 300 ' err

# Nor does it take long to be sure that the station's fuel gets the tractor across a farther zone.
code=0
printf 'forbid 10 300\nforbid 320 460\n' | cat at_station - > two_zones
timeout 10 "$PROGRAM" two_zones --max-loads 20000 2> err || code=$?
[ "$code" = 1 ]
grep -q 'no plan gets across km 10 to 300 ' err

# A billion litres to keep is refused at once, with all those caches to try.
code=0
{ cat every_cache; echo keep 95 1000000000; } > billion
timeout 10 "$PROGRAM" billion --max-loads 20000 2> err || code=$?
[ "$code" = 1 ]
grep -q 'allows more. There is a plan without the keep lines$' err

# So is moving a billion litres from the goal, where they already lie.
printf 'cache 95 1000000000\nkeep goal 1000000000\n' | sed 's/^goal 100/goal 95/' every_cache - > camp
timeout 10 "$PROGRAM" camp --max-loads 20000 > out
grep -q '^1 km farther: no plan has at most 20000 loads' out

# A goal that would take billions of loads is refused at once, and so is going that much farther.
code=0
printf '%s\ngoal 3000\n' "$snowmobile" | timeout 10 "$PROGRAM" - --max-loads 1000000 2> err || code=$?
[ "$code" = 1 ]
grep -qx 'depots: no plan has at most 1000000 loads on each leg. --max-loads allows more' err

printf '%s\ngoal 200\n' "$snowmobile" > near
timeout 10 "$PROGRAM" near --farther 2000 --max-loads 1000000 > out
grep -q '^To km 200 and home takes 205 L from the base, in 9 trips' out
grep -q '^2000 km farther: no plan has at most 1000000 loads' out

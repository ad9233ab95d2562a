#!/bin/sh
# Hundreds of small caches around a station don't hold up a plan. Each of these takes seconds.
set -e

# Takes the goal, and the station's km and litres.
row_of_caches() {
  awk -v goal="$1" -v station="$2" -v litres="$3" 'BEGIN {
    print "capacity 100\nreserve 10\nstretch 0 3000 0.35\ngoal", goal
    for (km = goal; km <= 3000; km += 5) print "cache", km, km == station ? litres : 5
  }'
}

row_of_caches 1000 1300 1700000 | timeout 60 "$PROGRAM" - > out
grep -q '^To km 1000 and home takes ~30273.27 L from the base' out

row_of_caches 500 1200 80000 | timeout 60 "$PROGRAM" - > out
grep -q '^To km 500 and home takes ~646.61 L from the base' out

# With plenty of fuel near the base, every one of those caches is a way to burn less.
{ row_of_caches 1000 1300 1700000; echo cache 10 1000000; } | timeout 60 "$PROGRAM" - > out
grep -q '^To km 1000 and home takes 13.5 L from the base, in 62,818 trips' out

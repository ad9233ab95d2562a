#!/bin/sh
# Runs the built program on the largest plans that it makes by default.
set -e

# 1,000 loads reach 1/2 + 1/4 + ... + 1/2000 of a load, which is a little over 3.7427.
printf 'capacity 1000\ngoal 3742.7\nstretch 0 4000 1\n' > far
"$PROGRAM" far > out
grep -q '^To km 3742.7 and home takes ~999929.[0-9]* L from the base, in 501,500 trips' out
grep -q '^1 km farther: no plan has at most 1000 loads' out

# A goal that would take some 10^86 loads is refused, and doesn't run forever.
printf 'capacity 1000\ngoal 100000\nstretch 0 100000 1\n' > hopeless
code=0
"$PROGRAM" hopeless > out 2> err || code=$?
[ "$code" = 1 ]
[ ! -s out ]
grep -q 'no plan has at most 1000 loads' err

# A finely surveyed route, with 10,000 stretches, 200 caches and 200 zones.
awk 'BEGIN {
  print "capacity 1234.5\nreserve 101.3\ngoal 2500"
  for (i = 0; i < 10000; i++) print "stretch", i "/2", (i + 1) "/2", (800 + i * 7919 % 1200) "/1000"
  for (i = 1; i <= 200; i++) print "cache", i * 25, 1 + i * 37 % 100
  for (i = 1; i <= 200; i++) print "forbid", i * 25 + 1, i * 25 + 3
}' > surveyed
"$PROGRAM" surveyed > out
grep -q '^Remaining in the tank  *101.3$' out

# Finding the reason doesn't run forever either, with 200 huge caches behind a zone.
awk 'BEGIN {
  print "capacity 1000\ngoal 6000\nstretch 0 1000000 1\nforbid 10 1200"
  for (i = 1; i <= 200; i++) print "cache", i * 5000, 1000000
}' > cut_off
code=0
"$PROGRAM" cut_off --max-loads 5 2> err || code=$?
[ "$code" = 1 ]
grep -q 'no plan gets across km 10 to 1200 ' err

# Each of 290 caches past the goal saves a little on the fuel to keep, and 1,000 loads are shuttled
# homeward from a station. Trying each place to turn would take minutes.
awk 'BEGIN {
  print "capacity 100\nreserve 10\ngoal 100\nstretch 0 3000 0.35\nkeep 95 1000"
  for (i = 1; i <= 300; i++) print "cache", i * 10, i == 130 ? 1700000 : 20
}' > keeping
timeout 60 "$PROGRAM" keeping --farther 1 > out
grep -q '^Delivered  *1000$' out

# A million litres are moved one km. Looking for less burn mustn't haul them from a far station.
printf 'capacity 100\nreserve 10\ngoal 11\nstretch 0 600 0.35\nkeep 11 1000000\n' > next_door
printf 'cache 10 2000000\ncache 600 9000000\n' >> next_door
timeout 8 "$PROGRAM" next_door --max-loads 20000 > out
grep -q '^To km 11 and home takes 13.5 L from the base, in 970,574 trips' out

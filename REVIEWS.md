# Reviews

## 2027-01-08, at 9344cba
One bug, of speed. No wrong plan, wrong price or panic was seen.

### Bugs
1. **Hundreds of caches beyond a station hold up a plan for nearly two minutes.** With the default
   options, and the file that this prints:

       awk 'BEGIN { print "capacity 100\nreserve 10\ngoal 500\nstretch 0 3000 0.35"
         for (km = 500; km <= 3000; km += 5) print "cache", km, km == 1200 ? 80000 : 5 }'

   the program takes 107 s, for a plan of 421,762 trips. It should take seconds, as other plans of
   that size do. README.md warns of minutes only at 10,000 loads, and this needs at most 1,000.

   It's slow even when those caches go unused:

       awk 'BEGIN { print "capacity 100\nreserve 10\ngoal 1000\nstretch 0 3000 0.35"
         for (km = 1000; km <= 3000; km += 5) print "cache", km, km == 1300 ? 1700000 : 5 }'

   That takes 79 s. Without the caches past km 1300, it prints the same trips, account and prices
   in 3.4 s. The slowest drawn file, with 373 caches and no `keep` line, took 124 s.

### For the owner to decide
README.md or NOTES.md allows each of these, but each could hurt a user.
1. **Any number of trips is worth a litre at the base.** In the first file above, the station at
   km 1200 saves about 224 L at the base, and takes the plan from 1,953 trips to 421,762. The
   printout doesn't say that there's a far shorter plan. Should it?
2. **"A little short" grows with the plan.** With `capacity 100`, `reserve 10`, `goal 900` and
   `stretch 0 3000 0.35`, the rounded figures take 2.8 L more from one depot than they leave there.
   With `goal 500` it's 0.08 L. The warning is the same. Should it give the amount?
3. **With very large caches, the advice to raise the limit can be in vain.** Take `capacity 100`,
   `goal 450`, `stretch 0 900 1`, `forbid 10 90`, `cache 90 15000` and `cache 450 1000000`. At
   `--max-loads 100` the message blames the limit, and at 1,000 it blames the zone.

### What was tried
- 175,000 drawn traverses, with many ties, caches at zones' edges, kept fuel, camps and limits of 1
  to 120 loads. The cost, or there being no plan, always matched an exact model that tries every
  place to turn. That model also works backward, so it checks the solver's shortcuts and not its
  method. A third of them also went through the checks of test/follow_the_plan.py, with their prices.
- 96,000 traverses with no plan, and caches of 60 loads or fewer. The limit or the farthest zone was
  always named rightly.
- 60,000 rounded plans with zones' edges at thousandths of a km. Rounding put no place in a zone,
  and the warning came just when it should.
- 4,400 large files, with up to several hundred caches, for time and panics. One took over a minute.
- Odd numbers and options, an empty file, UTF-16, a folder, a link, a file given twice over, and the
  program's own output as its input.
- Not tried: a billion litres to keep with `--max-loads` in the millions, which README.md calls slow.

### What's called proved
The claims bear out README.md, with one gap, which it now names. The claims on
`Traverse.with_goal_at` say that the other `keep` lines survive the camp's move, but the claim on
`going_farther` ties the priced plan to the camp's fuel alone. A price that left out the other lines
would meet every claim. Also, the claims on `parse` would hold if it refused every file.

## 2027-01-08, at 2d7f722
A second review of the same code, which looked where the first didn't. It found one more bug. No
plan drew too much from the base or was wrongly refused. The bug above is still open.

### Bugs
1. **Fuel is hauled home for nothing, in half a million trips where 273 would do.**

       capacity 100
       reserve 10
       goal 600
       stretch 0 3000 0.35
       cache 50 100000
       cache 600 100000
       keep 60 2000

   The program draws 27.5 L from the base, in 500,489 trips, and burns about 89,653 L. It takes
   90,000 L from the cache at the goal, and hauls it toward the store, 540 km away. The cache that's
   10 km from the store ends with over 98,000 L. There's no warning.

   The store should be filled from km 50. Add `keep 600 99000`, which only rules plans out, and the
   program draws the same 27.5 L, in 273 trips, and burns about 2,103 L. NOTES.md says that spare
   fuel "is shuttled homeward if that saves fuel at the base", and that "what isn't needed stays in
   its cache". Here it saves nothing, so this isn't the first review's question 1. NOTES.md also
   says that spare fuel from farther caches fills a place first, which the program does. But the
   owner's ticket didn't ask for that order, and no owner would want this plan.

   The ridge shows it too. Add `cache 120 30000`, `cache 720 30000` and `keep 130 10000` to
   examples/ridge.txt, and it takes 393 trips and burns about 23,983 L. With `keep 720 25000` as
   well, it takes 28 trips and burns about 5,261 L. Both draw 292 L from the base.

### For the owner to decide
1. **Should a tie at the base go to the shorter plan?** Today the tractor turns at the nearer place,
   whatever that takes, so one more cache can make a plan far worse. Take `capacity 100`,
   `reserve 10`, `goal 522`, `stretch 0 3000 0.35`, `keep 515 2338`, `cache 80 834` and
   `cache 530 49462`. That's 38 L from the base, in 163 trips. Add `cache 220 35136`, and it's still
   38 L, but in 34,608 trips, which burn 18 times the fuel. Without `keep` lines, the worst seen was
   135 trips for 25. The ticket on keeping fuel said "Ties go as today", so this isn't called a bug.
2. **The default limit doesn't hold a plan to half a million trips,** though README.md reads so.
   The file that this prints takes 15,707,597 trips, about 90 s and 10 MB of printout:

       awk 'BEGIN { print "capacity 100\nreserve 10\nstretch 0 9000 0.35\ngoal 3200\nkeep 50 5000"
         for (km = 400; km <= 6300; km += 100) print "cache", km, 40000 }'

   Over 8 million of those trips come of going 3,100 km past the goal, which saves about a millionth
   of a litre. Should there be a limit on trips, or a least saving that's worth having?
3. **Following the advice to raise `--max-loads` can take minutes, and still give no plan.** With
   `capacity 100`, `reserve 10`, `goal 3000` and `stretch 0 9000 0.35`, the refusal takes 8 s at
   10,000, 59 s at 20,000, and over 130 s at 30,000. A plan of 9 trips takes as long to finish, with
   `goal 200` and `--farther 2000`. With `goal 100` and `keep 95 1000000000`, the refusal is instant
   at 11 million, and there was no answer in 130 s at 20 million. Should the message say roughly how
   many loads it would take?

### What was tried
- The solver's method, against a search of every way to drive, with 6 to 8 sites, caches and kept
  fuel. The project's own search has at most 5 sites. In 10,000 worlds the least draw matched. In
  5,000 with no plan, the search found none with up to four loads at the base. Another 3,500 were
  too large to search.
- The shortcuts for caches of 100 to 2,000 loads, against a copy of the program without them, on
  3,300 traverses with wide zones. In 1,200 of them, that included the last litre that can be kept
  and the first that can't. The printouts always matched, apart from the reasons for no plan.
- The reason for no plan with caches of 100 to 950 loads, on 3,000 traverses, half of them at the
  litre where the reason changes. It was always one that NOTES.md allows.
- Leaving out each cache in turn from 6,000 traverses, to look for a shorter plan at the same draw.
  One with under a tenth of the trips turned up for 33 of the 3,000 with a `keep` line, and for none
  of the rest.
- For time: 3,000 stretches with long decimals or unlike fractions, 5,000 stores, zones or caches, a
  search for slow files of a few lines, and 480 rows of large caches. Only those rows took over 10 s.
- The ridge cut short at every byte, a pipe, closed input, a full disk, odd file names, and the
  owner's 24 cases.

# Reviews

## 2027-01-08, at 9344cba
One bug, of speed. No wrong plan, wrong price or panic was seen.

### Bugs
1. **Hundreds of caches beyond a station hold up a plan for nearly two minutes.** With the default
   options, and the file that this prints:

       awk 'BEGIN { print "capacity 100\nreserve 10\ngoal 500\nstretch 0 3000 0.35"
         for (km = 500; km <= 3000; km += 5) print "cache", km, km == 1200 ? 80000 : 5 }'

   the program takes 107 s, for a plan of 421,762 trips. It should take seconds, as other plans of
   that size do. README.md warns of minutes only at 10,000 loads, and this needs at most 1,000.

   It's slow even when those caches go unused:

       awk 'BEGIN { print "capacity 100\nreserve 10\ngoal 1000\nstretch 0 3000 0.35"
         for (km = 1000; km <= 3000; km += 5) print "cache", km, km == 1300 ? 1700000 : 5 }'

   That takes 79 s. Without the caches past km 1300, it prints the same trips, account and prices
   in 3.4 s. The slowest drawn file, with 373 caches and no `keep` line, took 124 s.

### For the owner to decide
README.md or NOTES.md allows each of these, but each could hurt a user.
1. **Any number of trips is worth a litre at the base.** In the first file above, the station at
   km 1200 saves about 224 L at the base, and takes the plan from 1,953 trips to 421,762. The
   printout doesn't say that there's a far shorter plan. Should it?
2. **"A little short" grows with the plan.** With `capacity 100`, `reserve 10`, `goal 900` and
   `stretch 0 3000 0.35`, the rounded figures take 2.8 L more from one depot than they leave there.
   With `goal 500` it's 0.08 L. The warning is the same. Should it give the amount?
3. **With very large caches, the advice to raise the limit can be in vain.** Take `capacity 100`,
   `goal 450`, `stretch 0 900 1`, `forbid 10 90`, `cache 90 15000` and `cache 450 1000000`. At
   `--max-loads 100` the message blames the limit, and at 1,000 it blames the zone.

### What was tried
- 175,000 drawn traverses, with many ties, caches at zones' edges, kept fuel, camps and limits of 1
  to 120 loads. The cost, or there being no plan, always matched an exact model that tries every
  place to turn. That model also works backward, so it checks the solver's shortcuts and not its
  method. A third of them also went through the checks of test/follow_the_plan.py, with their prices.
- 96,000 traverses with no plan, and caches of 60 loads or fewer. The limit or the farthest zone was
  always named rightly.
- 60,000 rounded plans with zones' edges at thousandths of a km. Rounding put no place in a zone,
  and the warning came just when it should.
- 4,400 large files, with up to several hundred caches, for time and panics. One took over a minute.
- Odd numbers and options, an empty file, UTF-16, a folder, a link, a file given twice over, and the
  program's own output as its input.
- Not tried: a billion litres to keep with `--max-loads` in the millions, which README.md calls slow.

### What's called proved
The claims bear out README.md, with one gap, which it now names. The claims on
`Traverse.with_goal_at` say that the other `keep` lines survive the camp's move, but the claim on
`going_farther` ties the priced plan to the camp's fuel alone. A price that left out the other lines
would meet every claim. Also, the claims on `parse` would hold if it refused every file.

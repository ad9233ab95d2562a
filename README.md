# depots

Works out where to lay fuel depots, and how many shuttle trips it takes, to get a tractor farther
than one load of fuel will take it, and home again. It works backward from the goal in exact
fractions, and prints the plan that draws the least fuel from the base.

## Running it
Build it with `stet build`, which writes tmp/main. Describe the traverse in a file, in km and litres,
as examples/ridge.txt does:

    # From the coast to a drill site on the ridge.
    capacity 1200
    reserve 100
    goal 720

    # from km, to km, litres for each km
    stretch 0 150 1.6    # the climb
    stretch 150 400 1.2  # the plateau
    stretch 400 800 1.4  # sastrugi

    cache 260 300        # left last season
    forbid 40 110        # crevasses

Then `tmp/main examples/ridge.txt` prints:

    To km 720 and home takes 2968 L from the base, in 14 trips.

    Place     km  Shuttles to it  Holds at first  Is brought  Holds at last
    depot 1  110               2               0        1496              0
    depot 2  245               1               0         744              0
    cache 1  260               0             300           0              0
    depot 3  315               1               0         968              0
    goal     720               0               0           0              0

    First put the reserve of 100 L in the tank.
    Trip  Drive                        Take  Set out with  Burn  Leave  End with
    1-2   base to depot 1 and back     1100          1200   352    748       100
    3     base to depot 1               668           768   176      0       592
    4     depot 1 to depot 2 and back   608          1200   356    744       100
    5     depot 1 to depot 2            712           812   178      0       634
    6     depot 2 to cache 1            566          1200    18      0      1182
    7     cache 1 to depot 3 and back    18          1200   132    968       100
    8     cache 1 to depot 3            264           364    66      0       298
    9     depot 3 to goal               902          1200   550      0       650
    10    goal to depot 3                 0           650   550      0       100
    11    depot 3 to cache 1             66           166    66      0       100
    12    cache 1 to depot 2             18           118    18      0       100
    13    depot 2 to depot 1            178           278   178      0       100
    14    depot 1 to base               176           276   176      0       100

    Fuel                      L
    Drawn from the base    2968
    Drawn from caches       300
    Burned                 3168
    Remaining in the tank   100

    1 km farther: 11.2 L more from the base, and 14 trips in all.
    10 km farther: 92 L more from the base, and 12 trips in all.

On each trip, take fuel where it starts, and leave fuel where it goes. "Set out with" and "End with"
are all that the tractor is carrying, and a shuttle ends where it began. A row such as `1-3` is that
many trips, and its figures are for each of them.

| Line | Meaning |
|-|-|
| `capacity LITRES` | The most that the tractor can carry, in its tank and in drums. |
| `reserve LITRES` | The part of that which it may never use. It's 0 if it's left out. |
| `goal KM` | How far it has to get from the base. |
| `stretch FROM TO RATE` | The litres that it burns in each km there. The stretches have to run from km 0 to the goal, the last cache and the last place where fuel is kept, with no gap or overlap. |
| `cache KM LITRES` | Fuel that's already there. Only one line may give each km. |
| `forbid FROM TO` | No depot may be laid between these points. |
| `keep KM LITRES` | At least this much must lie there when the tractor is home. Only one line may give each km. |
| `keep goal LITRES` | The same at the goal's km, but the fuel moves with the goal on the lines about going farther. |

Lines may come in any order, and `#` begins a comment. Write numbers as `12`, `1.25` or `4/3`. The
file `-` is standard input.

| Option | Meaning |
|-|-|
| `--farther KM` | Prices a goal that's this much farther. It can be repeated. The default is 1 and 10. |
| `--exact` | Prints fractions. Without it, a figure that begins with `~` is rounded to two places. Rounded figures can leave the tractor a little short, and a plan says so at the top if its places or trips have any. |
| `--max-loads N` | Allows up to N loads across one leg between depots. The default is 1,000. It's no limit on trips (see below). Each further half load of distance takes about 2.7 times the fuel, so without a limit a slip of the keyboard could run forever. A plan that needs 10,000 loads takes minutes to work out. A goal that's far out of reach is refused at once, even at a limit of a million, but a refusal near the true number of loads may be as slow as the plan. |

It exits with 0 if it printed a plan, 1 if there's no plan, and 2 if the file or an option is wrong.

## Which plan it chooses
The least from the base comes first, however many trips that takes. On open ground, with no caches or
fuel to keep, 1,000 loads is half a million trips. Caches can multiply that, even for a tiny saving
at the base: one route with 60 large caches takes 15,707,597 trips at the default limit. To rule out
using a cache, keep all of it, as in `cache 600 40000` with `keep 600 40000`.

Among plans that draw that least, it prefers one that burns less:
1. Working out from the base, it settles the most that each cache sends homeward. That's the number
   of loads that burns least between the base and that cache. Whatever else is needed there is
   brought from nearer caches, on the way out.
2. It turns where the whole plan then burns least, which may be past the goal.
3. Between plans that burn the same, it takes the nearer turn, and farther caches' fuel first. The
   plan that turns soonest and uses farther caches' fuel first is only replaced by one that burns
   less.

The lines on going farther count the trips of plans that are chosen in the same way.

This can miss the very least burn, so one more cache can still make a plan burn a little more:
- It tries whole loads from a cache, or all that's there or is needed. A part load may be better.
- A cache's number of loads is settled as if it had plenty. If it has less, it sends all that's of
  use, though less still may be better.
- Beyond 8 loads, or 8 places to turn, it tries 16, 32 and so on, and closes in on the best of those.
- With more than 16 caches and a large plan, it settles only some of the smaller ones.

In drawn traverses, about one in a hundred burned more than the best that a model found, and the
worst seen in any trial burned 12% more. It compares litres, so less burn can mean more trips.

## Keeping fuel
A `keep` line supplies a camp, stocks a cache for next season, or protects emergency fuel. It may be
before, at or past the goal, but not inside a zone. Of a cache there, only what's above LITRES is
used. What's lacking is delivered, from the base or from any cache, and the tractor goes past the
goal if it must.

The table of places then has a column "To keep", and a place that's neither the goal nor a cache is
called a store. With `keep 260 200` and `keep 720 1000`, the plan for the ridge ends:

    Fuel                          L
    Drawn from the base    ~8700.57
    Drawn from caches           100
    Burned                 ~7700.57
    Delivered                  1000
    Remaining in the tank       100

    Keeping fuel: ~5732.57 L more from the base than keeping none.
    1 km farther: 19.2 L more from the base, and 51 trips in all.
    10 km farther: ~433.43 L more from the base, and 53 trips in all.

"Delivered" is the total gain of the places that end with more than they began with, and "Drawn from
caches" is the total loss of those that end with less. If there's no plan, but would be without the
`keep` lines, the message says so.

### A camp that moves with the goal
`keep goal LITRES` gives the same plan and the same mistakes as a `keep` line at the goal's km. It
differs only on the lines about going farther, where that fuel is kept at the farther goal instead.
On the ridge, 10 km farther takes about 163 L more with `keep 720 2000`, which leaves the fuel at
km 720. With `keep goal 2000`, the plan ends:

    1 km farther: ~32.67 L more from the base, and 113 trips in all.
    10 km farther: ~326.67 L more from the base, and 113 trips in all.

- Nothing is then kept at the old goal, so a cache there may be used. A cache at the farther goal
  counts toward the fuel to keep.
- A `keep` line that gives a number stays at its km. If the farther goal falls on one, the larger of
  the two amounts is kept there.
- Going farther can be cheaper, and the line then says `20 L less from the base`.
- If the farther goal is inside a zone, the fuel can't be kept there. The line gives no price, and
  names the whole zone, whatever else is in the way.

## How sure it is
**Checked on every run.** The solver isn't proved. Instead, every trip that it proposes is driven
through a ledger before anything is printed, and the figures come from that ledger. A plan that
fails the check stops the program. A plan that's found to burn less replaces the solver's first only
if it's checked to draw the same and burn less, by the solver's own sums.

**Proved,** of any plan that passes the check (`Plan.is_for` in src/plan.stet):
- The tractor never carries more than the stated capacity, or dips into the stated reserve.
- No trip takes more from a depot than was cached or left there by then, less what has been taken.
  That holds for each trip in a row such as `1-3`.
- No trip takes a place below what's to be kept there, or what it began with if that's less.
- When the tractor is home, each place holds at least what's to be kept there.
- Each trip starts where the one before it ended, with what that left in the tank, and burns what
  the route's stretches say.
- The rows, with their counts, add up to the fuel that's drawn, burned and left at each place. Fuel
  drawn, from the base and the caches, equals fuel burned, delivered and remaining, exactly.
- Each of the traverse's caches is counted once, at its own km, and there are no others.
- No fuel is left inside a forbidden zone.
- The tractor starts at km 0, gets at least as far as the goal, and ends at km 0.

It's also proved that:
- Only a plan that has passed the check for this traverse is put into the tables.
- The ledger never refuses a trip that keeps the rules.
- Once the file's lines have been read as numbers, and accepted:
  - Each `stretch` line is in the route, with its rate.
  - The whole of each `forbid` line is forbidden.
  - The caches and the fuel to keep are just what the `cache` and `keep` lines give, with at most
    one of each at any km. `keep goal` counts as giving the goal's km.
- Every price for going farther is worked out from a plan that leaves at least the litres of
  `keep goal` at the farther goal.
- Moving the goal moves the fuel of `keep goal`, and no other. If it lands on another `keep` line,
  the larger amount is to be kept there. The move is refused just when that fuel would land in a
  zone. That the price includes the other `keep` lines is only tested.
- Adding, subtracting, multiplying and dividing fractions are exact, and so is telling whether one
  is below another.

The rest of reading the file is only tested: that each line is found and its numbers are read
rightly, that the capacity, the reserve and the goal are those in the file, that no more is
forbidden than it says, and that a file is refused just when it has a mistake, such as a second
`cache` or `keep` line at one km.

The proofs are about the exact figures, before they're rounded and printed. They don't say that the
program never panics, or that it finishes.

**Only tested:**
- That the solver's plans pass the check, and keep to `--max-loads`.
- That no more is delivered than is lacking, and that the tractor stops for it on the way out.
- That no plan draws less, and that there's no plan when it says so. The solver is compared with
  these, the first two both with and without fuel to keep:
  - a search of every way to drive, in over a thousand small worlds with a few sites for depots,
    with and without a tight limit on loads.
  - a model that works forward from the base, on 1,000 drawn traverses at five limits each. It may
    lay a depot at any point outside the zones, on a grid of about 1/60 of a load or finer, so it
    could miss a saving that's too small for that grid.
  - the known answer for open ground.
- That a plan burns at most a tenth more than the best of a model, wherever the two draw the same,
  among 2,000 drawn traverses. The model tries every turn and every whole litre from each cache.
- That the ledger agrees with the solver's sums of what's drawn and burned, on 3,000 drawn traverses.
- That a quick refusal never turns away a traverse that has a plan, on 2,000 drawn traverses at the
  lowest limit that allows one, and against the known answer for a million loads.
- That the reason given for there being no plan is the true one, and names the farthest zone that's
  in the way, against that model on 4,000 drawn traverses, and 2,000 more with fuel to keep.
  NOTES.md says how very large caches can blur it.
- That `keep goal` prints just what the goal's km would, apart from going farther, and has the same
  mistakes, on over 1,000 drawn files.
- That a billion litres to keep, or a goal that's far out of reach, is refused at once, and
  with the right reason.
- That hundreds of small caches around a station take seconds, and not minutes.
- That caches which aren't worth the way, and fuel that isn't needed, don't hold up a small plan.
- That rounding never shows a place inside a zone, on 500 drawn traverses with places at the edges.
- That a plan warns of rounding just when its places or trips have a `~`, on 500 more.
- The printing and rounding, the columns "Shuttles to it" and "Is brought", and the costs of keeping
  fuel and of going farther. test/follow_the_plan.py follows hundreds of printed plans with
  arithmetic of its own, and compares each price for going farther with the plan for a file whose
  goal and camp it has moved itself.

NOTES.md has the rules that must always hold, and the smaller ones that this page leaves out.

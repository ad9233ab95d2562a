# depots

This command is for a quartermaster who has to get a tractor to a distant goal and home again, when
it can't carry enough fuel for the journey. It works out where to leave fuel along the way, and prints
the trip-by-trip plan that draws the least fuel from the base. It also says what going a little
farther would cost.

- The **base** is at km 0, and has all the fuel that's wanted. The journey from there is a **traverse**.
- A **load** is the most fuel that the tractor can set out with, not counting its reserve.
- A **depot** is a place where the plan leaves fuel, to be picked up later.
- A **cache** is fuel that already lies along the route before the tractor starts.
- A **leg** is the way from one stop to the next, such as from one depot to another.
- A **shuttle** is a trip across a leg and back, which leaves fuel at the other end. Moving three
  loads across a leg takes two shuttles, and then one trip that doesn't come back.
- A **zone** is a part of the route where depots are forbidden.

## Running it
Describe the traverse in a file, in km and litres. This is examples/ridge.txt:

    # From the coast to a drill site on the ridge.
    capacity 1200
    reserve 100
    goal 720

    # from km, to km, litres for each km
    stretch 0 150 1.6    # the climb
    stretch 150 400 1.2  # the plateau
    stretch 400 800 1.4  # sastrugi

    cache 260 300        # left last season
    forbid 40 110        # crevasses

Build the program and run it, from the top of this project:

    stet build
    tmp/main examples/ridge.txt

It prints:

    To km 720 and home takes 2968 L from the base, in 14 trips.

    Place     km  Shuttles to it  Holds at first  Is brought  Holds at last
    depot 1  110               2               0        1496              0
    depot 2  245               1               0         744              0
    cache 1  260               0             300           0              0
    depot 3  315               1               0         968              0
    goal     720               0               0           0              0

    First put the reserve of 100 L in the tank.
    Trip  Drive                        Take  Set out with  Burn  Leave  End with
    1-2   base to depot 1 and back     1100          1200   352    748       100
    3     base to depot 1               668           768   176      0       592
    4     depot 1 to depot 2 and back   608          1200   356    744       100
    5     depot 1 to depot 2            712           812   178      0       634
    6     depot 2 to cache 1            566          1200    18      0      1182
    7     cache 1 to depot 3 and back    18          1200   132    968       100
    8     cache 1 to depot 3            264           364    66      0       298
    9     depot 3 to goal               902          1200   550      0       650
    10    goal to depot 3                 0           650   550      0       100
    11    depot 3 to cache 1             66           166    66      0       100
    12    cache 1 to depot 2             18           118    18      0       100
    13    depot 2 to depot 1            178           278   178      0       100
    14    depot 1 to base               176           276   176      0       100

    Fuel                      L
    Drawn from the base    2968
    Drawn from caches       300
    Burned                 3168
    Remaining in the tank   100

    1 km farther: 11.2 L more from the base, and 14 trips in all.
    10 km farther: 92 L more from the base, and 12 trips in all.

On each trip, take fuel where it starts, and leave fuel where it goes. "Set out with" and "End with"
are all that the tractor is carrying, and a shuttle ends where it began. A row such as `1-3` is that
many trips, and its figures are for each of them.

### The file
| Line | Meaning |
|-|-|
| `capacity LITRES` | The most that the tractor can carry, in its tank and in drums. |
| `reserve LITRES` | The part of that which it may never use. It's 0 if it's left out. |
| `goal KM` | How far it has to get from the base. |
| `stretch FROM TO RATE` | The litres that it burns in each km there. The stretches have to run from km 0 to the goal, the last cache and the last place where fuel is kept, with no gap or overlap. |
| `cache KM LITRES` | Fuel that's already there. Only one line may give each km. |
| `forbid FROM TO` | No depot may be laid between these points. |
| `keep KM LITRES` | At least this much must lie there when the tractor is home. Only one line may give each km. |
| `keep goal LITRES` | The same at the goal's km, but the fuel moves with the goal on the lines about going farther. |

Lines may come in any order, and `#` begins a comment. Write numbers as `12`, `1.25` or `4/3`. The
file `-` is standard input.

### Options
| Option | Meaning |
|-|-|
| `--farther KM` | Prices a goal that's this much farther. It can be repeated. The default is 1 and 10. |
| `--exact` | Prints exact fractions, and doesn't round. |
| `--max-loads N` | Allows up to N loads across one leg. The default is 1,000. |

Without `--exact`, a figure that begins with `~` is rounded to two places. Rounded figures can leave
the tractor a little short, and a plan says so at the top if its places or trips have any.

Loads are limited because each further half load of distance takes about 2.7 times the fuel, so a
slip of the keyboard could otherwise run forever. A plan that needs 10,000 loads takes minutes to
work out. A goal that's far out of reach is refused at once, even at a limit of a million, but a
refusal near the true number of loads may be as slow as the plan.

### Exit codes
| Code | Meaning |
|-|-|
| 0 | It printed a plan. If a farther goal has no plan, that goal's line says why. |
| 1 | There's no plan, and the message says why. |
| 2 | The file or an option is wrong. |
| 101 | The output couldn't be written, as on a full disk, or the program stopped at a bug of its own. |
| 102 | It ran out of memory. |
| 141 | The output went to a pipe that closed early, as `head` does. |

## Keeping fuel
A `keep` line supplies a camp, stocks a cache for next season, or protects emergency fuel. It may be
before, at or past the goal, but not inside a zone. Of a cache there, only what's above LITRES is
used. What's lacking is delivered, from the base or from any cache, and the tractor goes past the
goal if it must.

The table of places then has a column "To keep", and a place that's neither the goal nor a cache is
called a store. Add `keep 260 200` and `keep 720 1000` to the ridge, and its plan ends:

    Fuel                          L
    Drawn from the base    ~8700.57
    Drawn from caches           100
    Burned                 ~7700.57
    Delivered                  1000
    Remaining in the tank       100

    Keeping fuel: ~5732.57 L more from the base than keeping none.
    1 km farther: 19.2 L more from the base, and 51 trips in all.
    10 km farther: ~433.43 L more from the base, and 53 trips in all.

"Delivered" is the total gain of the places that end with more than they began with, and "Drawn from
caches" is the total loss of those that end with less. If there's no plan, but would be without the
`keep` lines, the message says so.

### A camp that moves with the goal
`keep goal LITRES` gives the same plan and the same mistakes as a `keep` line at the goal's km. It
differs only on the lines about going farther, where that fuel is kept at the farther goal instead.
On the ridge, 10 km farther takes about 163 L more with `keep 720 2000`, which leaves the fuel at
km 720. With `keep goal 2000`, the plan ends:

    1 km farther: ~32.67 L more from the base, and 113 trips in all.
    10 km farther: ~326.67 L more from the base, and 113 trips in all.

- Nothing is then kept at the old goal, so a cache there may be used. A cache at the farther goal
  counts toward the fuel to keep.
- A `keep` line that gives a number stays at its km. If the farther goal falls on one, the larger of
  the two amounts is kept there.
- Going farther can be cheaper, and the line then says `20 L less from the base`.
- If the farther goal is inside a zone, the fuel can't be kept there. The line gives no price, and
  names the whole zone, whatever else is in the way.

## Which plan it chooses
Drawing the least from the base comes first, however many trips that takes, and however much it burns
from the caches, whose fuel has been paid for. `--max-loads` is no limit on trips. On open ground,
with no caches or fuel to keep, 1,000 loads is half a million trips. Caches can multiply that, even
for a tiny saving at the base: one route with 60 large caches takes 15,707,597 trips at the default
limit. To rule out using a cache, keep all of it, as in `cache 600 40000` with `keep 600 40000`.

Among plans that draw that least, it prefers one that burns less:
1. Working out from the base, it settles the most that each cache sends homeward. That's the number
   of loads that burns least between the base and that cache. Whatever else is needed there is
   brought from nearer caches, on the way out.
2. It turns for home where the whole plan then burns least, which may be past the goal.
3. Between plans that burn the same, it takes the nearer turn, and farther caches' fuel first. The
   plan that turns soonest and uses farther caches' fuel first is only replaced by one that burns
   less.

The lines on going farther count the trips of plans that are chosen in the same way.

This can miss the very least burn, so one more cache can still make a plan burn a little more:
- It tries whole loads from a cache, or all that's there or is needed. A part load may be better.
- A cache's number of loads is settled as if it had plenty. If it has less, it sends all that's of
  use, though less still may be better.
- Beyond 8 loads, or 8 places to turn, it tries 16, 32 and so on, and closes in on the best of those.
- With more than 16 caches and a large plan, it settles only some of the smaller ones.

In drawn traverses, about one in a hundred burned more than the best that a model found, and the
worst seen in any trial burned 12% more. It compares litres, so less burn can mean more trips.

## How sure it is
**Checked on every run.** The solver, which finds the plan, isn't proved. Instead, each of its trips
is driven through a ledger, and the printed figures come from there. A plan that fails this check
stops the program. A plan that burns less replaces the solver's first only if it draws the same, by
the solver's own sums.

**Proved.** The ledger refuses no trip that keeps the rules, and in every plan that's printed:
- The tractor gets to the goal and home, and never exceeds its capacity or dips into its reserve.
- Each trip starts where the last one ended, with what was left, and burns what the stretches say.
- No trip takes fuel before it's there, or leaves any in a zone. Each cache is counted just once.
- No cached fuel that's to be kept is taken, and each place ends with at least what's to be kept.
- The trips add up to the totals. Fuel drawn equals fuel burned, delivered and remaining, exactly.

It's also proved that the `stretch`, `forbid`, `cache` and `keep` lines are all obeyed, once they've
been read as numbers and accepted, and that each price for going farther comes from a plan that
leaves the fuel of `keep goal` at the farther goal. The proofs are about the exact figures, before
they're rounded and printed. They don't say that the program never crashes, or that it finishes.

**Only tested.**
- The solver's plans pass the check, agree with its sums and keep to `--max-loads`. They deliver no
  more than is lacking, and stop for it on the way out.
- No plan draws less, and there's no plan when it says so, however quickly. This is compared with the
  known answer for open ground, a full search of very small routes, and a model whose depots are
  about 1/60 of a load apart, which could miss a smaller saving.
- A plan burns little more than a model's best, where the two draw the same.
- The reason given for no plan is the true one. Very large caches can blur it (NOTES.md, rule 11).
- The file is read rightly, including its capacity, reserve and goal. No more is forbidden than it
  says, and it's refused just when it has a mistake. `keep goal` acts as the goal's km would.
- The printing, the rounding and its warning are right, as are "Shuttles to it", "Is brought" and
  the costs of keeping fuel and going farther. Those prices include the other `keep` lines.
- Hopeless traverses are refused at once, and many caches, or huge ones, don't hold up a plan.

## Working on it
NOTES.md has the rules that must always hold, and the smaller ones that this page leaves out. Check a
change with `stet prove --thorough`, and then `stet test --thorough --scripts`.

In src/, input.stet reads the file, planner.stet finds a plan and has it checked, what_if.stet prices
the alternatives, and report.stet words it all. The header of solver.stet is a map of the method.
Each module's tests lie beside it, and those of the whole command are in src/main.tests and
src/command/. The header of test/timing.py says where a test of speed goes.

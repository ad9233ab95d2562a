# depots

Works out where to lay fuel depots, and how many shuttle trips it takes, to get a tractor farther
than one load of fuel will take it, and home again. It works backward from the goal in exact
fractions, and prints the plan that draws the least fuel from the base.

## Running it
Build it with `stet build`, which writes tmp/main. Describe the traverse in a file, in km and litres,
as examples/ridge.txt does:

    # From the coast to a drill site on the ridge.
    capacity 1200
    reserve 100
    goal 720

    # from km, to km, litres for each km
    stretch 0 150 1.6    # the climb
    stretch 150 400 1.2  # the plateau
    stretch 400 800 1.4  # sastrugi

    cache 260 300        # left last season
    forbid 40 110        # crevasses

Then `tmp/main examples/ridge.txt` prints:

    To km 720 and home takes 2968 L from the base, in 14 trips.

    Place     km  Shuttles to it  Holds at first  Is brought  Holds at last
    depot 1  110               2               0        1496              0
    depot 2  245               1               0         744              0
    cache 1  260               0             300           0              0
    depot 3  315               1               0         968              0
    goal     720               0               0           0              0

    First put the reserve of 100 L in the tank.
    Trip  Drive                        Take  Set out with  Burn  Leave  End with
    1-2   base to depot 1 and back     1100          1200   352    748       100
    3     base to depot 1               668           768   176      0       592
    4     depot 1 to depot 2 and back   608          1200   356    744       100
    5     depot 1 to depot 2            712           812   178      0       634
    6     depot 2 to cache 1            566          1200    18      0      1182
    7     cache 1 to depot 3 and back    18          1200   132    968       100
    8     cache 1 to depot 3            264           364    66      0       298
    9     depot 3 to goal               902          1200   550      0       650
    10    goal to depot 3                 0           650   550      0       100
    11    depot 3 to cache 1             66           166    66      0       100
    12    cache 1 to depot 2             18           118    18      0       100
    13    depot 2 to depot 1            178           278   178      0       100
    14    depot 1 to base               176           276   176      0       100

    Fuel                      L
    Drawn from the base    2968
    Drawn from caches       300
    Burned                 3168
    Remaining in the tank   100

    1 km farther: 11.2 L more from the base, and 14 trips in all.
    10 km farther: 92 L more from the base, and 12 trips in all.

On each trip, take fuel where it starts, and leave fuel where it goes. "Set out with" and "End with"
are all that the tractor is carrying, and a shuttle ends where it began. A row such as `1-3` is that
many trips, and its figures are for each of them.

| Line | Meaning |
|-|-|
| `capacity LITRES` | The most that the tractor can carry, in its tank and in drums. |
| `reserve LITRES` | The part of that which it may never use. It's 0 if it's left out. |
| `goal KM` | How far it has to get from the base. |
| `stretch FROM TO RATE` | The litres that it burns in each km there. The stretches have to run from km 0 to the goal and the last cache, with no gap or overlap. |
| `cache KM LITRES` | Fuel that's already there. |
| `forbid FROM TO` | No depot may be laid between these points. |

Lines may come in any order, and `#` begins a comment. Write numbers as `12`, `1.25` or `4/3`. The
file `-` is standard input.

| Option | Meaning |
|-|-|
| `--farther KM` | Prices a goal that's this much farther. It can be repeated. The default is 1 and 10. |
| `--exact` | Prints fractions. Without it, a figure that begins with `~` is rounded to two places. |
| `--max-loads N` | Allows up to N loads across one leg between depots. The default is 1,000, which is half a million trips. Each further half load of distance takes about 2.7 times the fuel, so without a limit a slip of the keyboard could run forever. |

It exits with 0 if it printed a plan, 1 if there's no plan, and 2 if the file or an option is wrong.

## How sure it is
**Checked on every run.** The solver isn't proved. Instead, every trip that it proposes is driven
through a ledger (src/ledger.stet) before anything is printed, and the figures come from that
ledger. A plan that the ledger refuses, or that misses the goal or doesn't end at home, stops the
program.

**Proved,** of the ledger, for any trips at all:
- The tractor never carries more than the stated capacity, or dips into the stated reserve.
- No trip takes more from a depot than was cached or left there, less what has been taken.
- Fuel drawn, from the base and the caches, equals fuel burned plus fuel remaining, exactly.
- No fuel is left at a site that's marked as forbidden.
- A trip that keeps these rules is never refused.

Adding, subtracting, multiplying, dividing and comparing fractions are also proved to be exact.

**Only tested:**
- That no plan draws less, and that there's no plan when it says so. The solver is compared with a
  search of every way to drive in over a thousand small worlds, and with the known answer for open
  ground.
- Reading the file, telling the ledger each site's distance, cache and zone, and the printing.
  test/follow_the_plan.py follows hundreds of printed plans with arithmetic of its own, and checks
  the cost of going farther.

NOTES.md has the open questions, and the smaller rules.

# Notes

## Rules that must always hold
1. The tractor never carries more than its capacity.
2. The tractor never dips into its reserve.
3. No trip takes fuel from a depot before it has been left there.
4. Fuel drawn equals fuel burned, delivered and remaining in the tank, exactly.
5. No fuel is left where depots are forbidden.
6. The tractor gets to the goal, and home again.
7. No other plan draws less from the base, and I'm never told that there's no plan when there is
   one, however quick the refusal. Both are among the plans that `--max-loads` allows.
8. If a higher `--max-loads` would give a plan, the message blames the limit, and never a zone.
9. A plan never counts the same cache twice.
10. No depot, cache or store is ever shown at a km where depots are forbidden, rounded or not.
11. If no `--max-loads` would give a plan, the message names the farthest zone that's in the way: no
    amount of fuel at its near edge would do, and some amount at its far edge would. The one
    exception is if the caches hold 100 loads or so, and as many as the limit, not counting fuel
    that's kept. To be quick, it may then name the limit, or a nearer zone that's also in the way.
12. When the tractor is home, each place holds at least what I asked to keep there.
13. No trip takes a place below what I asked to keep, or what it began with if that's less.
14. Apart from the lines on going farther, `keep goal LITRES` prints just what the goal's km would.
15. Every price for going farther includes keeping that fuel at the farther goal.
16. Burning less never changes what's drawn from the base, and no plan burns more than the one that
    turns soonest and uses farther caches' fuel first.

## Other rules
These are the ones that neither SPEC.md nor README.md gives.

### The traverse
- The burn rate depends on neither the direction nor the load.
- The reserve is drawn from the base once, counts in the total, and comes home in the tank.
- The base has no end of fuel, and a depot can hold any amount. Fuel may be added to a cache.
- A depot may stand on the very edge of a zone. Zones that touch or overlap are one zone, so none
  stands where two meet. The goal may be in a zone.

### The file
- A line, and so a comment, ends at LF, CR LF, CR, or Unicode's NEL, LS or PS. They may be mixed.
- A cache or a goal at km 0 is refused, as is a burn rate of 0.
- A cache inside a zone is refused, with its line and the zone.
- Two `cache` lines at one km are refused whatever their amounts, even 0, and however the km is
  written. The message names the first two lines at the lowest such km.
- A `keep` line is refused at km 0, past the last stretch, inside a zone (even at the goal), or at
  the km of another. These come after all other mistakes, lowest km first. A `keep` line that can't
  be read at all is reported in its turn, like any other such line.
- A line that keeps 0, even `keep goal 0`, is checked like the rest and then ignored.
- Only `keep` takes the word `goal` for its km, in lower case. Messages give that km as a number.
- A message about a mistake in the file gives its numbers in full, with or without `--exact`. *In
  full* is as a decimal with no trailing zeros if it has one that ends, and otherwise as a fraction
  in lowest terms.

### The plan
- The tractor goes past the goal if a cache out there saves fuel at the base, or burns less for the
  same draw, and the plan says so.
- Spare fuel from a cache is shuttled homeward if that saves fuel at the base, or burns no more than
  bringing it out. None is delivered to the base, and what isn't needed stays in its cache.
- `--max-loads` counts the loads that go out and those that are shuttled homeward separately.
- A place that lacks fuel ends with just what's to be kept. It gets what farther caches send home, by
  README.md's rule, and the rest is brought on the way out. Until the end it's a depot too, so what's
  been brought there may be taken on.
- The tractor stops on its way out at each place that lacks fuel. It doesn't stop for a cache that's
  all kept, or for the goal if it's going farther.

### What's printed
- A place whose `cache` line gives 0 litres is a store if fuel is kept there.
- The cost of going farther compares two whole plans from the base. It isn't the cost of changing
  one's mind on the way. Past the last stretch it assumes that stretch's rate, and says so. No
  difference is `0 L more`.
- A zone that's in the way is named up to the goal, or whole if a place beyond it lacks fuel.
- Rounded figures go to the nearest hundredth, so they may not add up to the last digit. Only the
  exact ones keep rules 1 to 4, 12 and 13, and a plan draws no more to make up for rounding.
- The warning about rounding is the last line of the opening paragraph. A `~` outside the tables of
  places and trips brings no warning.
- If a place is outside the zones and rounding would put it inside one, its km is shown in full,
  with no `~`. That goes for the goal too, in the opening line as well as the table.

# Notes

## Open questions about the spec
None.

## Rules that must always hold
1. The tractor never carries more than its capacity.
2. The tractor never dips into its reserve.
3. No trip takes fuel from a depot before it has been left there.
4. Fuel drawn equals fuel burned, delivered and remaining in the tank, exactly.
5. No fuel is left where depots are forbidden.
6. The tractor gets to the goal, and home again.
7. No other plan draws less from the base, and I'm never told that there's no plan when there is
   one. Both are among the plans that `--max-loads` allows.
8. A zone is never blamed for there being no plan if a higher `--max-loads` would give one.
9. A plan never counts the same cache twice.
10. No depot, cache or store is ever shown at a km where depots are forbidden, rounded or not.
11. The zone that I'm told about is the farthest that's in the way, unless the caches hold 100 loads
    or so, and as many as `--max-loads`.
12. When the tractor is home, each place holds at least what I asked to keep there.
13. No trip takes a place below what I asked to keep, or what it began with if that's less.
14. Apart from the lines on going farther, `keep goal LITRES` prints just what the goal's km would.
15. Every price for going farther includes keeping that fuel at the farther goal.
16. Burning less never changes what's drawn from the base, and no plan burns more than the one that
    turns soonest and uses farther caches' fuel first.
17. A quick refusal never turns away a traverse that has a plan within `--max-loads`.

## Other rules
- The fuel to save is what's drawn from the base. What lies in caches has been paid for, so a plan
  will burn much of it to save a little at the base.
- The tractor goes past the goal if a cache out there saves fuel at the base, or burns less for the
  same draw, and the plan says so.
- A cache inside a zone is refused, with its line and the zone.
- The burn rate depends on neither the direction nor the load.
- The reserve is part of the capacity. It's drawn from the base once, counts in the total, and
  comes home in the tank.
- The base has no end of fuel, and a depot can hold any amount. Fuel may be added to a cache.
- Spare fuel from a cache is shuttled homeward if that saves fuel at the base, or burns no more than
  bringing it out. None is delivered to the base, and what isn't needed stays in its cache.
- A depot may stand on the very edge of a zone. Zones that touch or overlap are one zone, so none
  stands where two meet. The goal may be in a zone.
- A line, and so a comment, ends at LF, CR LF, CR, or Unicode's NEL, LS or PS. They may be mixed.
- Two `cache` lines at one km are refused, whatever their amounts, even 0, and however the km is
  written. The message names the first two lines at the lowest such km.
- A cache or a goal at km 0 is refused, as is a burn rate of 0.
- A `keep` line is refused at km 0, past the last stretch, inside a zone (even at the goal), or at
  the km of another, even if it keeps 0. These come after all other mistakes, lowest km first. A
  `keep` line that can't be read at all is reported in its turn, like any other such line.
- Only `keep` takes the word `goal` for its km, in lower case. That line has the mistakes of one that
  gives the goal's km, in the same order, and messages give the km as a number. `keep goal 0` is
  checked and then ignored.
- A place that lacks fuel ends with just what's to be kept. It gets what farther caches send home, by
  README.md's rule, and the rest is brought on the way out. Until the end it's a depot too, so what's
  been brought there may be taken on.
- The tractor stops on its way out at each place that lacks fuel. It doesn't stop for a cache that's
  all kept, or for the goal if it's going farther.
- A place whose `cache` line gives 0 litres is a store if fuel is kept there.
- The cost of going farther compares two whole plans from the base. It isn't the cost of changing
  one's mind on the way. Past the last stretch it assumes that stretch's rate, and says so.
- Going farther moves the fuel of `keep goal` to the farther goal, where a cache counts toward it.
  Nothing is then kept at the old goal. A `keep` line with a number stays at its km, and if the
  farther goal falls on one, the larger amount is kept there.
- If going farther is cheaper, its line says `L less`. No difference is `0 L more`.
- If the farther goal is inside a zone, the fuel of `keep goal` can't be left there (rule 5), so the
  line has no price (rule 15). It says that fuel can't be kept there, and names the whole zone,
  whatever else is in the way.
- If there's no plan at any `--max-loads`, the message names the farthest zone that's in the way:
  no amount of fuel at its near edge would do, and some amount at its far edge would. Otherwise it
  names the limit. The zone is named up to the goal, or whole if a place beyond it lacks fuel.
- A quick reason for "no plan" is better than a sure one only if the caches hold 100 loads or so,
  and as many as the limit. Then the message may name the limit although a zone is in the way too,
  or a nearer zone that's also in the way. Fuel that's kept doesn't count toward those loads.
- `--max-loads` counts the loads that go out and those that are shuttled homeward separately.
- If there's no plan for the farther goal, its line says why, and the exit code is still 0.
- Rounded figures go to the nearest hundredth, so they may not add up to the last digit.
- Only the exact figures keep rules 1 to 4, 12 and 13, and a plan draws no more to make up for
  rounding. If the table of places or of trips has a `~`, the opening paragraph ends with a line
  that warns of this. A `~` anywhere else brings no warning.
- If a place is outside the zones and rounding would put it inside one, its km is shown in full,
  with no `~`. That goes for the goal too, in the opening line as well as the table. *In full* is as
  a decimal with no trailing zeros if it has one that ends, and otherwise as a fraction in
  lowest terms.
- A message about a mistake in the file gives its numbers in full, with or without `--exact`.

// Works out how far spare fuel from the caches can take the tractor toward home. If there's more
// than one load, the tractor can shuttle it homeward, laying depots as it did on the way out.
import ./fraction { Fraction, larger, smaller }
import ./legs { Ground, crossings }

// Returns the most of `spare` that can be brought from the depth `from` down to `to`. If it runs
// dry first, the result is negative, by the fuel that the rest of the way takes.
pub fn haul_home(ground: Ground, spare: Fraction, from: Fraction, to: Fraction) -> Fraction {
  var at = from, amount = smaller(spare, ground.load.times(Fraction(ground.max_loads)))
  while at.is_above(to) and amount.is_above(ground.load) {
    loads = amount.over(ground.load).round(:ceiling).to_int() else panic("it's at most max_loads")
    next = next_depot(ground, amount, loads, at, to)

    // Across a zone, the part load may not be worth coming back for, or no load may be.
    length = at.minus(next)
    all_of_it = arrives(ground, amount, loads, length)
    some_of_it =
      larger(arrives(ground, amount, loads - 1, length), arrives(ground, amount, 1, length))
    amount = larger(all_of_it, some_of_it)
    at = next
  }

  amount.minus(at.minus(to))
}

// Returns the point where the part load has been burned, so that the rest is one load fewer. If
// that's in a zone, returns the zone's next edge.
fn next_depot(
  ground: Ground,
  amount: Fraction,
  loads: Int,
  at: Fraction,
  to: Fraction,
) -> Fraction {
  part_load = amount.minus(ground.load.times(Fraction(loads - 1)))
  best = larger(to, at.minus(part_load.over(crossings(loads))))
  zone = ground.zones.around(best) else return best
  if zone.to.is_below(at) { zone.to } else { zone.from }
}

// What's left after moving that many loads of `amount` along a leg.
fn arrives(ground: Ground, amount: Fraction, loads: Int, length: Fraction) -> Fraction {
  smaller(amount, ground.load.times(Fraction(loads))).minus(length.times(crossings(loads)))
}

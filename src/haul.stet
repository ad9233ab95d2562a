// Works out how far spare fuel from the caches can take the tractor toward home. If there's more
// than one load, the tractor can shuttle it homeward, laying depots as it did on the way out.
import ./fraction { Fraction, larger, smaller }
import ./legs { Ground, crossings, is_too_long_to_shuttle }

pub data Haul {
  // What arrives. If the fuel runs dry first, it's negative, by what the rest of the way takes.
  balance: Fraction,
  // Whether a zone let just one of several loads across, so that more fuel wouldn't have helped.
  is_choked: Bool,
}

// Brings as much of `spare` as it can from the depth `from` down to `to`.
pub fn haul_home(ground: Ground, spare: Fraction, from: Fraction, to: Fraction) -> Haul {
  var at = from, amount = smaller(spare, ground.most_moved()), is_choked = false
  while at.is_above(to) and amount.is_above(ground.load) {
    loads = amount.over(ground.load).round(:ceiling).to_int() else panic("it's at most max_loads")
    stride = ground.stride(at, to, loads)
    next = stride?.end else next_depot(ground, amount, loads, at, to)

    // Across a zone, the part load may not be worth coming back for, or no load may be.
    length = at.minus(next)
    all_of_it = arrives(ground, amount, loads, length)
    some_of_it =
      larger(arrives(ground, amount, loads - 1, length), arrives(ground, amount, 1, length))
    left = larger(all_of_it, some_of_it)
    amount = if stride is some(rough) and rough.is_hopeful {
      amount.minus(length.times(crossings(ground.limited_to(left).max_loads)))
    } else {
      left
    }

    is_choked = is_choked or is_too_long_to_shuttle(ground.load, length)
    at = next
  }

  Haul { balance: amount.minus(at.minus(to)), is_choked }
}

// Returns the point where the part load has been burned, so that the rest is one load fewer. If
// that's in a zone, returns the zone's next edge.
fn next_depot(
  ground: Ground,
  amount: Fraction,
  loads: Int,
  at: Fraction,
  to: Fraction,
) -> Fraction {
  part_load = amount.minus(ground.load.times(Fraction(loads - 1)))
  best = larger(to, at.minus(part_load.over(crossings(loads))))
  zone = ground.zones.around(best) else return best
  if zone.to.is_below(at) { zone.to } else { zone.from }
}

// What's left after moving that many loads of `amount` along a leg.
fn arrives(ground: Ground, amount: Fraction, loads: Int, length: Fraction) -> Fraction {
  smaller(amount, ground.load.times(Fraction(loads))).minus(length.times(crossings(loads)))
}

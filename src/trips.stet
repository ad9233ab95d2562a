// Turns legs into trips.
import ./fraction { Fraction }
import ./legs { Leg, shuttle_gain }

// A trip begins where the one before it ended. `to` is a depth.
pub data Trip { takes: Fraction, to: Fraction, leaves: Fraction, comes_back: Bool, times: Int = 1 }

// On each leg, every load but the last is a full one, and the tractor comes back for the next with
// only its reserve.
pub fn schedule(legs: [Leg], load: Fraction) -> List<Trip> {
  var trips = List<Trip>(), in_tank = Fraction(0)
  for index, leg in legs {
    shuttles = leg.loads - 1
    leaves = shuttle_gain(load, leg.length())
    shuttle = Trip { takes: copy load, to: leg.to, leaves, comes_back: true }
    if shuttles > 0 {
      trips.push(Trip { ..shuttle, takes: load.minus(in_tank) })
      in_tank = Fraction(0)
    }

    if shuttles > 1 { trips.push(Trip { ..shuttle, times: shuttles - 1 }) }

    // What the next leg sets out with stays in the tank.
    last = last_load(leg, load)
    arrives = last.minus(leg.length())
    wanted = if legs.get(index + 1) is some(next) { first_load(next, load) } else { Fraction(0) }
    spare = arrives.excess_over(wanted)
    trips.push(Trip { takes: last.minus(in_tank), to: leg.to, leaves: spare, comes_back: false })
    in_tank = arrives.minus(spare)
  }

  trips
}

fn first_load(leg: Leg, load: Fraction) -> Fraction {
  if leg.loads > 1 { load } else { leg.needs() }
}

fn last_load(leg: Leg, load: Fraction) -> Fraction {
  leg.needs().minus(load.times(Fraction(leg.loads - 1)))
}

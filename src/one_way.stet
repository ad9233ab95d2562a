// Journeys that the tractor doesn't come back from: the way home, and just getting to a turn. Every
// point here is a depth.
import ./fraction { Fraction }
import ./legs { Demand, Ground, Leg, Obstacle }
import ./problem { Problem, Solution, Stock }

pub fn with_way_home(problem: Problem, outward: [Leg]) -> Solution {
  stocks = left_behind(problem.stocks, outward)
  Solution { outward, homeward: homeward_legs(problem.ground, stocks, Fraction(0)) }
}

// Returns the fuel that these legs leave at each of their ends that has any, in their order. It's
// negative where some is still lacking.
pub fn left_behind(stocks: [Stock], legs: [Leg]) -> List<Stock> {
  cached = Map.of(stocks, stock => (stock.at, stock.amount))
  var left = List<Stock>()
  for index, leg in legs {
    taken_on = legs.get(index + 1)?.needs() else Fraction(0)
    amount = leg.delivers.plus(cached.get(leg.to) else Fraction(0)).minus(taken_on)
    if not amount.is_zero() { left.push(Stock { at: leg.to, amount }) }
  }

  left
}

// The way home is a one-way journey on those stocks, so it's worked back from its end in the same
// way, on the route's mirror image. That moves no more of the spare fuel than it has to.
pub fn homeward_legs(ground: Ground, stocks: [Stock], end: Fraction) -> List<Leg> {
  mirror = Ground { ..ground, zones: ground.zones.mirrored() }
  stops = stocks.reversed().map(stock => Stock { ..stock, at: stock.at.negated() })
  legs = one_way_legs(mirror, stops, end.negated()) catch Obstacle(_) {
    panic("the outward legs leave enough for the way home")
  }

  legs.map(leg => Leg { ..leg, from: leg.from.negated(), to: leg.to.negated() })
}

// What's lacking on the way doesn't count, since it may be brought from farther out.
pub fn legs_to_get_to(problem: Problem, turn: Fraction, outward: Ground) -> List<Leg>? {
  var sources = problem.stops_as_far_as(turn)
  sources.retain(stop => not stop.lacks_fuel())
  some(one_way_legs(outward, sources, turn)) catch Obstacle(_) { none }
}

// Returns the legs from the first stop to `end`, if the tractor doesn't have to come back.
fn one_way_legs(ground: Ground, stops: [Stock], end: Fraction) -> List<Leg> {
  var last_first = List<Leg>(), at = copy end, needed = Fraction(0)
  for stop in reverse stops {
    last_first.append(ground.work_back(stop.at, Demand { at, amount: needed, dry_at: stop.at }))
    needed = (last_first.last()?.needs() else Fraction(0)).excess_over(stop.amount)
    at = stop.at
  }

  last_first.reversed()
}

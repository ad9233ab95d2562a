// Finds out why there's no plan. Every point here is a depth.
//
// What stopped the solver isn't always the cause. It may reach the limit on loads before it comes
// to a zone that nothing would get across, or stop at a zone only because the limit kept it from
// bringing enough fuel back. So we work back once more, as if there were no limit. Then only a
// *wide* zone can stop the tractor, which is one where a shuttle would burn its whole load.
import ./dead_end { find_dead_end }
import ./fraction { Fraction, larger, smaller }
import ./legs { Estimate, Ground, Obstacle, is_too_long_to_shuttle, refinement }
import ./problem { Problem, Stock, usable_fuel }
import ./walk { Outlook, outlook_from }
import ./zones { Zone }

// Working out a few loads is usually enough to find a zone, and is much quicker. `quick_limit` is
// the limit on loads for a first look at very large caches, and the "100 loads" of rule 11 in
// NOTES.md. `first_fineness` only affects how long a sure answer takes.
pub fn find_obstacle(
  problem: Problem,
  quick_limit: Int = 100,
  first_fineness: Int = 100,
) -> Obstacle {
  if usable_fuel(problem.stocks).is_below(problem.ground.most_moved()) {
    return find_surely(problem, first_fineness)
  }

  // The caches may hold any number of loads, so a quick answer has to do.
  obstacle = find_zone(problem, quick_limit)
  if obstacle is :too_wide(_) or problem.ground.max_loads <= quick_limit { return obstacle }
  find_surely(problem, first_fineness)
}

// The true answer lies between the two guesses, so we work out more loads until they agree, or
// until there's nothing left to guess.
fn find_surely(problem: Problem, first_fineness: Int) -> Obstacle {
  max_loads = problem.ground.max_loads
  var fineness = first_fineness
  loop {
    obstacle = find_zone(problem, max_loads, Estimate { fineness, guess: :best })
    if obstacle == find_zone(problem, max_loads, Estimate { fineness, guess: :worst }) {
      return obstacle
    }

    fineness *= refinement
  }
}

// Legs are worked out up to `max_loads`. If the caches hold more than that, a zone that's blamed is
// still in the way, though a farther one may be too.
fn find_zone(problem: Problem, max_loads: Int, estimate: Estimate? = none) -> Obstacle {
  // Beyond a wide zone, there's no fuel to move but one load and the caches.
  fuel = problem.ground.load.plus(usable_fuel(problem.stocks))
  ground = Ground { ..problem.ground, max_loads, estimate }.limited_to(fuel)
  wide = ground.zones.all.filter(zone => is_wide(ground, zone))
  nearest = wide.first() else return :too_many_loads

  beyond = stops(problem.stocks, wide).filter(stop => not stop.at.is_below(nearest.from))
  dead_end = find_dead_end(problem.turns(), beyond, (outlook, stop) => {
    way = Zone { from: stop.at, to: outlook.at }
    if is_wide(ground, way) and wide.any(zone => zone.from == stop.at) {
      return in_one_load(ground, outlook, stop)
    }

    by_shuttling(ground, outlook, stop)
  })

  blamed = dead_end else return :too_many_loads
  :too_wide(Zone { ..blamed, to: smaller(blamed.to, problem.reach()) })
}

fn is_wide(ground: Ground, zone: Zone) -> Bool {
  is_too_long_to_shuttle(ground.load, zone.to.minus(zone.from))
}

// Returns the stocks and the zones' edges, in order.
fn stops(stocks: [Stock], zones: [Zone]) -> List<Stock> {
  var all = copy stocks
  for zone in zones {
    for at in [zone.from, zone.to] { all.push(Stock { at, amount: Fraction(0) }) }
  }

  all.sort_with((a, b) => a.at.is_below(b.at))
  all
}

// A step as if there were no limit, so it errs on the hopeful side where `step_back` would stop at
// one. Spare fuel that's too much to haul arrives whole, and legs that have too many loads need no
// more than they're known to.
fn by_shuttling(ground: Ground, outlook: Outlook, stop: Stock) -> Outlook {
  most = ground.most_moved()
  balance = outlook.haul_to(stop, ground).balance.plus(outlook.spare.excess_over(most))
  step = outlook.step_with_balance(stop, ground, balance) catch Obstacle(_) {
    return outlook_from(stop, larger(outlook.needed, most), balance)
  }

  step.outlook
}

// Returns none if one load isn't enough.
fn in_one_load(ground: Ground, outlook: Outlook, stop: Stock) -> Outlook? {
  width = outlook.at.minus(stop.at)
  sets_out = width.plus(outlook.needed).plus(width.excess_over(outlook.spare))
  if sets_out.is_above(ground.load) { return none }
  outlook_from(stop, sets_out, smaller(outlook.spare, ground.load).minus(width))
}

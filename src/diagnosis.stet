// Finds out why there's no plan. Every point here is a depth.
//
// What stopped the solver isn't always the cause. It may reach the limit on loads before it comes
// to a zone that nothing would get across, or stop at a zone only because the limit kept it from
// bringing enough fuel back. So we work back once more, as if there were no limit. Then only a
// *wide* zone can stop the tractor, which is one where a shuttle would burn its whole load.
import ./fraction { Fraction, larger, smaller }
import ./haul { haul_home }
import ./legs { Ground, Obstacle, crossings, is_too_long_to_shuttle }
import ./solver { Outlook, Problem, Stock, usable_fuel }
import ./zones { Zone }

// Working out a few loads is usually enough to find a zone, and is much quicker.
const usual_effort = 100

// Whether it's plain that there's no plan. Given far too much to deliver, the solver would haul all
// that it may from each cache before it gave up.
pub fn is_hopeless(problem: Problem) -> Bool {
  lacks_too_much(problem) or find_with_effort(problem, usual_effort, :best) is :too_wide(_)
}

// This errs toward there being a plan: spare fuel comes home for nothing, and the number of loads
// that go out doesn't grow between one stock and the next.
fn lacks_too_much(problem: Problem) -> Bool {
  most = problem.ground.most_moved()
  var needed = Fraction(0)  // It's negative if there's fuel to spare.
  for index, stock in reverse problem.stocks {
    needed = larger(needed.minus(stock.amount), most.negated())
    if not needed.is_positive() { continue }

    length = stock.at.minus(problem.stocks.get(index - 1)?.at else Fraction(0))
    needed = needed.plus(length.times(crossings(problem.ground.limited_to(needed).max_loads)))
    if needed.is_above(most) { return true }
  }

  false
}

pub fn find_obstacle(problem: Problem, effort: Int = usual_effort) -> Obstacle {
  if usable_fuel(problem.stocks).is_below(problem.ground.most_moved()) {
    return find_surely(problem, effort)
  }

  // The caches may hold any number of loads, so a quick answer has to do.
  obstacle = find_with_effort(problem, effort, :best)
  if obstacle is :too_wide(_) or problem.ground.max_loads <= effort { return obstacle }
  find_surely(problem, effort)
}

// The true answer lies between the two guesses, so we work out more loads until they agree, or
// until there's nothing left to guess, or the limit is reached.
fn find_surely(problem: Problem, effort: Int) -> Obstacle {
  all_loads = problem.ground.limited_to(fuel_beyond_a_zone(problem)).max_loads
  var loads = effort
  while loads <= all_loads / 4 {
    obstacle = find_with_effort(problem, loads, :best)
    if obstacle == find_with_effort(problem, loads, :worst) { return obstacle }
    loads *= 4
  }

  find_with_effort(problem, all_loads, :best)
}

// Beyond a wide zone, there's no fuel to move but one load and the caches.
fn fuel_beyond_a_zone(problem: Problem) -> Fraction {
  problem.ground.load.plus(usable_fuel(problem.stocks))
}

// What to assume of loads that are too many to work out.
type Guess =
  | best   // A zone that's blamed is in the way, though a farther one may be too.
  | worst  // No zone beyond the one that's blamed is in the way, though that one may not be either.

// Legs are worked out up to `effort` loads.
fn find_with_effort(problem: Problem, effort: Int, guess: Guess) -> Obstacle {
  fuel = fuel_beyond_a_zone(problem)
  ground = Ground { ..problem.ground, max_loads: effort }.limited_to(fuel)
  wide = ground.zones.all.filter(zone => is_wide(ground, zone))
  nearest = wide.first() else return :too_many_loads

  // There's an outlook for each place to turn that hasn't been ruled out.
  var turns = problem.turns(), outlooks = List<Outlook>()
  for stop in reverse stops(problem.stocks, wide) {
    if stop.at.is_below(nearest.from) { break }
    for turn in turns.split_off(turns.partition_point(turn => turn.is_below(stop.at))) {
      outlooks.push(Outlook { at: turn })
    }

    begins_zone = wide.any(zone => zone.from == stop.at)
    var next = List<Outlook>()
    for outlook in outlooks {
      if not (begins_zone and is_wide(ground, Zone { from: stop.at, to: outlook.at })) {
        keep_if_useful(edit next, by_shuttling(ground, outlook, stop, guess, fuel))
      } else if in_one_load(ground, outlook, stop) is some(across) {
        keep_if_useful(edit next, across)
      }
    }

    if next.is_empty() and turns.is_empty() {
      return :too_wide(Zone { from: stop.at, to: smaller(outlooks[0].at, problem.reach()) })
    }

    outlooks = next
  }

  :too_many_loads
}

fn is_wide(ground: Ground, zone: Zone) -> Bool {
  is_too_long_to_shuttle(ground.load, zone.to.minus(zone.from))
}

// Returns the stocks and the zones' edges, in order.
fn stops(stocks: [Stock], zones: [Zone]) -> List<Stock> {
  var all = copy stocks
  for zone in zones {
    for at in [zone.from, zone.to] { all.push(Stock { at, amount: Fraction(0) }) }
  }

  all.sort_with((a, b) => a.at.is_below(b.at))
  all
}

// At best, spare fuel that's too much to haul arrives whole, and legs that have too many loads need
// no more than they're known to. At worst, that fuel is lost, and those legs need `all_fuel`.
fn by_shuttling(
  ground: Ground,
  outlook: Outlook,
  stop: Stock,
  guess: Guess,
  all_fuel: Fraction,
) -> Outlook {
  most = ground.most_moved()
  hauled = haul_home(ground, outlook.spare, outlook.at, stop.at)
  unhauled = if guess is :best { outlook.spare.excess_over(most) } else { Fraction(0) }
  balance = hauled.balance.plus(unhauled)
  legs = ground.work_back(stop.at, outlook.demand(stop, balance)) catch Obstacle(_) {
    if guess is :worst { return stop.outlook(all_fuel, balance) }
    return stop.outlook(larger(outlook.needed, most), balance)
  }

  stop.outlook(legs.last()?.needs() else outlook.needed, balance)
}

// Returns none if one load isn't enough.
fn in_one_load(ground: Ground, outlook: Outlook, stop: Stock) -> Outlook? {
  width = outlook.at.minus(stop.at)
  sets_out = width.plus(outlook.needed).plus(width.excess_over(outlook.spare))
  if sets_out.is_above(ground.load) { return none }
  stop.outlook(sets_out, smaller(outlook.spare, ground.load).minus(width))
}

// Without this, the work would grow with the square of the number of caches.
fn keep_if_useful(edit outlooks: List<Outlook>, take new: Outlook) {
  if outlooks.any(other => is_as_good(other, new)) { return }
  outlooks.retain(other => not is_as_good(new, other))
  outlooks.push(new)
}

fn is_as_good(outlook: Outlook, other: Outlook) -> Bool {
  not outlook.needed.is_above(other.needed) and not outlook.spare.is_below(other.spare)
}

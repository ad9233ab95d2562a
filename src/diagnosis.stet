// Finds out quickly that there's no plan, and why. Every point here is a depth.
//
// What stopped the solver isn't always the cause. It may reach the limit on loads before it comes
// to a zone that nothing would get across, or stop at a zone only because the limit kept it from
// bringing enough fuel back. So we work back once more, as if there were no limit. Then only a
// *wide* zone can stop the tractor, which is one where a shuttle would burn its whole load.
import ./fraction { Fraction, larger, smaller }
import ./legs { Estimate, Ground, Obstacle, is_too_long_to_shuttle }
import ./problem { Problem, Stock, usable_fuel }
import ./walk { Outlook, outlook_from }
import ./zones { Zone }

// Working out a few loads is usually enough to find a zone, and is much quicker.
const usual_effort = 100

// Whether there's a plan, or none if it's so close that the solver may as well decide. That would
// work out every load up to the limit before it gave up.
pub fn quick_verdict(problem: Problem, first_effort: Int = 1) -> Bool? {
  var effort = first_effort
  loop {
    if not gets_home(problem, Estimate { effort, guess: :best }) { return false }
    if gets_home(problem, Estimate { effort, guess: :worst }) { return true }
    effort *= 4
    if effort > problem.ground.max_loads / 4 { return none }
  }
}

fn gets_home(problem: Problem, estimate: Estimate) -> Bool {
  ground = Ground { ..problem.ground, estimate }

  // The nearest turn will usually do, and then the caches beyond it take no time.
  all_turns = problem.turns()
  [all_turns[..1], all_turns[..]].any(turns => {
    on_the_way = problem.stops_as_far_as(turns[turns.size - 1])
    find_dead_end(turns, on_the_way, (outlook, stop) => within_limit(ground, outlook, stop)) is none
  })
}

pub fn find_obstacle(problem: Problem, effort: Int = usual_effort) -> Obstacle {
  if usable_fuel(problem.stocks).is_below(problem.ground.most_moved()) {
    return find_surely(problem, effort)
  }

  // The caches may hold any number of loads, so a quick answer has to do.
  obstacle = find_zone(problem, effort)
  if obstacle is :too_wide(_) or problem.ground.max_loads <= effort { return obstacle }
  find_surely(problem, effort)
}

// The true answer lies between the two guesses, so we work out more loads until they agree, or
// until there's nothing left to guess.
fn find_surely(problem: Problem, first_effort: Int) -> Obstacle {
  max_loads = problem.ground.max_loads
  var effort = first_effort
  loop {
    obstacle = find_zone(problem, max_loads, Estimate { effort, guess: :best })
    if obstacle == find_zone(problem, max_loads, Estimate { effort, guess: :worst }) {
      return obstacle
    }

    effort *= 4
  }
}

// Legs are worked out up to `max_loads`. If the caches hold more than that, a zone that's blamed is
// still in the way, though a farther one may be too.
fn find_zone(problem: Problem, max_loads: Int, estimate: Estimate? = none) -> Obstacle {
  // Beyond a wide zone, there's no fuel to move but one load and the caches.
  fuel = problem.ground.load.plus(usable_fuel(problem.stocks))
  ground = Ground { ..problem.ground, max_loads, estimate }.limited_to(fuel)
  wide = ground.zones.all.filter(zone => is_wide(ground, zone))
  nearest = wide.first() else return :too_many_loads

  beyond = stops(problem.stocks, wide).filter(stop => not stop.at.is_below(nearest.from))
  dead_end = find_dead_end(problem.turns(), beyond, (outlook, stop) => {
    way = Zone { from: stop.at, to: outlook.at }
    if is_wide(ground, way) and wide.any(zone => zone.from == stop.at) {
      return in_one_load(ground, outlook, stop)
    }

    by_shuttling(ground, outlook, stop)
  })

  blamed = dead_end else return :too_many_loads
  :too_wide(Zone { ..blamed, to: smaller(blamed.to, problem.reach()) })
}

// Works back from every turn at once, a `step` to each stop. Returns the part of the route that
// rules out the last of them, or none if one gets to the first stop.
fn find_dead_end(
  take turns: List<Fraction>,
  on_the_way: [Stock],
  step: fn(Outlook, Stock) -> Outlook?,
) -> Zone? {
  // There's an outlook for each place to turn that hasn't been ruled out.
  var outlooks = List<Outlook>()
  for stop in reverse on_the_way {
    for turn in turns.split_off(turns.partition_point(turn => turn.is_below(stop.at))) {
      outlooks.push(Outlook { at: turn })
    }

    var next = List<Outlook>()
    for outlook in outlooks {
      if step(outlook, stop) is some(nearer) { keep_if_useful(edit next, nearer) }
    }

    if next.is_empty() and turns.is_empty() { return Zone { from: stop.at, to: outlooks[0].at } }
    outlooks = next
  }

  none
}

fn is_wide(ground: Ground, zone: Zone) -> Bool {
  is_too_long_to_shuttle(ground.load, zone.to.minus(zone.from))
}

// Returns the stocks and the zones' edges, in order.
fn stops(stocks: [Stock], zones: [Zone]) -> List<Stock> {
  var all = copy stocks
  for zone in zones {
    for at in [zone.from, zone.to] { all.push(Stock { at, amount: Fraction(0) }) }
  }

  all.sort_with((a, b) => a.at.is_below(b.at))
  all
}

// Returns none if that takes too many loads, or a zone is in the way.
fn within_limit(ground: Ground, outlook: Outlook, stop: Stock) -> Outlook? {
  step = outlook.step_back(stop, ground, ground) catch Obstacle(_) { return none }
  step.outlook
}

// A step as if there were no limit, so it errs on the hopeful side where `step_back` would stop at
// one. Spare fuel that's too much to haul arrives whole, and legs that have too many loads need no
// more than they're known to.
fn by_shuttling(ground: Ground, outlook: Outlook, stop: Stock) -> Outlook {
  most = ground.most_moved()
  balance = outlook.haul_to(stop, ground).balance.plus(outlook.spare.excess_over(most))
  step = outlook.step_with_balance(stop, ground, balance) catch Obstacle(_) {
    return outlook_from(stop, larger(outlook.needed, most), balance)
  }

  step.outlook
}

// Returns none if one load isn't enough.
fn in_one_load(ground: Ground, outlook: Outlook, stop: Stock) -> Outlook? {
  width = outlook.at.minus(stop.at)
  sets_out = width.plus(outlook.needed).plus(width.excess_over(outlook.spare))
  if sets_out.is_above(ground.load) { return none }
  outlook_from(stop, sets_out, smaller(outlook.spare, ground.load).minus(width))
}

// Without this, the work would grow with the square of the number of caches.
fn keep_if_useful(edit outlooks: List<Outlook>, take new: Outlook) {
  if outlooks.any(other => is_as_good(other, new)) { return }
  outlooks.retain(other => not is_as_good(new, other))
  outlooks.push(new)
}

fn is_as_good(outlook: Outlook, other: Outlook) -> Bool {
  not outlook.needed.is_above(other.needed) and not outlook.spare.is_below(other.spare)
}

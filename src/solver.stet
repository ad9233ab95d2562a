// Finds the round trip that draws the least fuel from the base. Every point here is a depth.
import ./diagnosis
import ./fraction { Fraction, larger }
import ./legs { Ground, Leg, Obstacle }
import ./one_way { legs_to_get_to, with_way_home }
import ./problem { Problem, Solution, Stock, cost_of, usable_fuel }
import ./walk { Outlook }

pub fn solve(problem: Problem) -> Solution {
  if diagnosis.quick_verdict(problem) == false { fail diagnosis.find_obstacle(problem) }
  outward = best_outward_legs(problem) else fail diagnosis.find_obstacle(problem)
  with_way_home(problem, outward)
}

// This is quicker than `solve`, since it doesn't look for a reason.
pub fn has_solution(problem: Problem) -> Bool {
  diagnosis.quick_verdict(problem) else (best_outward_legs(problem) is not none)
}

// A tie goes to the nearer turn.
fn best_outward_legs(problem: Problem) -> List<Leg>? {
  turns = problem.turns()
  var best: List<Leg>? = none, tried = 0
  while turns.get(tried) is some(turn) {
    // Neither this turn nor a farther one can cost less than it takes just to get here.
    way_there = legs_to_get_to(problem, turn, to_beat(problem, best, turn)) else break
    least = cost_of(way_there)
    if not beats(least, best) { break }

    // Each of hundreds of caches may save a little more than the one before, or nothing at all.
    count = if tried == 0 { 1 } else { count_to_weigh(problem, best, turns[tried..], way_there) }
    if improve_on(problem, best, turns[tried..tried + count]) is some(legs) { best = legs }
    if not beats(least, best) { break }
    tried += count
  }

  best
}

// Counts the turns to weigh together. They cost no more to get to than the first, which `way_there`
// leads to, and don't take many more loads, so they're about as quick to work out.
fn count_to_weigh(problem: Problem, best: List<Leg>?, turns: [Fraction], way_there: [Leg]) -> Int {
  least = cost_of(way_there)
  loads = way_there.map(leg => leg.loads).max() else panic("no turn is at the base")
  outward = Ground { ..problem.ground, max_loads: min(2 * loads + 100, problem.ground.max_loads) }
  in_reach = turns.partition_point(turn => {
    legs_to_get_to(problem, turn, outward) is some(legs) and cost_of(legs) == least
  })

  // No turn can beat one that costs just that, so there's no need to look much beyond it.
  var count = 1
  while count < in_reach {
    if improve_on(problem, best, [turns[count - 1]]) is some(legs) and cost_of(legs) == least {
      return count
    }

    count *= 4
  }

  in_reach
}

// Some places to turn, in order. None of them costs less than these legs, which are the true ones
// if there's just one place.
data Shortlist { turns: List<Fraction>, legs: List<Leg> }

// Returns the legs for the best of these turns, if it beats `best`. We halve the most promising
// shortlist until it has just one turn.
fn improve_on(problem: Problem, best: List<Leg>?, turns: [Fraction]) -> List<Leg>? {
  var open = List<Shortlist>(), parts: List<List<Fraction>> = [turns]
  loop {
    for part in parts {
      outward = to_beat(problem, best, part[part.size - 1])
      legs = outward_legs(problem, outward, part) catch Obstacle(_) { continue }
      if beats(cost_of(legs), best) { open.push(Shortlist { turns: part, legs }) }
    }

    open.sort_with((a, b) => b.is_more_promising(a))
    next = try open.pop()
    if next.turns.size == 1 { return next.legs }
    half = next.turns.size / 2
    parts = [next.turns[..half], next.turns[half..]]
  }
}

fn Shortlist.is_more_promising(self, other: Shortlist) -> Bool {
  (cost, other_cost) = (cost_of(@legs), cost_of(other.legs))
  if cost == other_cost { @turns[0].is_below(other.turns[0]) } else { cost.is_below(other_cost) }
}

fn beats(cost: Fraction, best: List<Leg>?) -> Bool {
  if best is some(legs) { cost.is_below(cost_of(legs)) } else { true }
}

// A plan that costs less has no more to carry out than `best` draws, and the caches before the
// turn.
fn to_beat(problem: Problem, best: List<Leg>?, turn: Fraction) -> Ground {
  cost = cost_of(best else return problem.ground)
  problem.ground.limited_to(
    cost.plus(usable_fuel(problem.stocks.filter(stock => stock.at.is_below(turn))))
  )
}

// An outlook that's as good as turning at this cache, and as good as going on. It pretends that
// what will be spare can meet the need now.
fn best_of_both(cache: Stock, going_on: Outlook) -> Outlook {
  Outlook { at: cache.at, spare: larger(cache.amount, going_on.spare.minus(going_on.needed)) }
}

// Returns the legs of a `Shortlist`. `outward` limits them, but not what's hauled home.
//
// Each load that's hauled takes time to work out, and a large cache holds far more than is needed.
// So we begin with just a few.
fn outward_legs(problem: Problem, outward: Ground, turns: [Fraction]) -> List<Leg> {
  stops = problem.stops_as_far_as(turns[turns.size - 1])
  var homeward = Ground { ..problem.ground, max_loads: min(8, problem.ground.max_loads) }
  loop {
    if legs_hauling(problem, homeward, outward, stops, turns) is some(legs) { return legs }
    homeward.max_loads = min(4 * homeward.max_loads, problem.ground.max_loads)
  }
}

// Returns none if the spare fuel runs out where a higher limit on the way home might have helped.
fn legs_hauling(
  problem: Problem,
  homeward: Ground,
  outward: Ground,
  stops: [Stock],
  turns: [Fraction],
) -> List<Leg>? {
  (nearest, farthest) = (turns[0], turns[turns.size - 1])
  has_room = homeward.max_loads < problem.ground.max_loads
  var last_first = List<Leg>(), outlook = Outlook { at: farthest }, could_haul_more = false
  for stop in reverse stops {
    haul = outlook.haul_to(stop, homeward)
    if has_room and outlook.spare.is_above(homeward.most_moved()) { could_haul_more = true }
    if haul.is_choked { could_haul_more = false }
    if could_haul_more and haul.balance.is_below(stop.lack()) { return none }

    has_choice = stop.at.is_below(farthest) and not stop.at.is_below(nearest)
    step = outlook.step_with_balance(stop, outward, haul.balance) catch obstacle {
      if not has_choice { fail obstacle }
      outlook = Outlook { at: stop.at, spare: stop.amount }
      continue
    }

    last_first.append(step.legs)
    outlook = step.outlook
    if has_choice { outlook = best_of_both(stop, outlook) }
  }

  last_first.reversed()
}

// Searches for the place to turn that draws the least. It finds what walking back from each of
// `Problem.turns` would, but skips those that can't beat the best so far. Every point is a depth.
import ./fraction { Fraction }
import ./legs { Ground, Leg, Obstacle }
import ./one_way { legs_to_get_to }
import ./problem { Problem, cost_of, usable_fuel }
import ./shortlist { Shortlist, weigh }

// Returns none if there's no plan. A tie goes to the nearer turn.
pub fn best_outward_legs(problem: Problem) -> List<Leg>? {
  turns = problem.turns()
  var best: List<Leg>? = none, tried = 0
  while turns.get(tried) is some(turn) {
    // Neither this turn nor a farther one can cost less than it takes just to get here.
    way_there = legs_to_get_to(problem, turn, to_beat(problem, best, turn)) else break
    least = cost_of(way_there)
    if not beats(least, best) { break }

    // The first turn is weighed alone, since it needn't be at a cache, and is usually the best.
    count = if tried == 0 { 1 } else { count_to_weigh(problem, best, turns[tried..], way_there) }
    if improve_on(problem, best, turns[tried..tried + count]) is some(legs) { best = legs }
    if not beats(least, best) { break }
    tried += count
  }

  best
}

fn beats(cost: Fraction, best: List<Leg>?) -> Bool {
  if best is some(legs) { cost.is_below(cost_of(legs)) } else { true }
}

// A plan that costs less has no more to carry out than `best` draws, and the caches before the
// turn.
fn to_beat(problem: Problem, best: List<Leg>?, turn: Fraction) -> Ground {
  cost = cost_of(best else return problem.ground)
  on_the_way = problem.stocks.filter(stock => stock.at.is_below(turn))
  problem.ground.limited_to(cost.plus(usable_fuel(on_the_way)))
}

// Returns the legs for the best of these turns, if it beats `best`. We halve the most promising
// shortlist until it has just one turn. Its cost is then a true one, which no other can beat.
fn improve_on(problem: Problem, best: List<Leg>?, turns: [Fraction]) -> List<Leg>? {
  var open = List<Shortlist>(), parts: List<List<Fraction>> = [turns]
  loop {
    for part in parts {
      outward = to_beat(problem, best, part[part.size - 1])
      shortlist = weigh(problem, outward, part) catch Obstacle(_) { continue }
      if beats(cost_of(shortlist.legs), best) { open.push(shortlist) }
    }

    open.sort_with((a, b) => b.is_more_promising(a))
    next = try open.pop()
    if next.turns.size == 1 { return next.legs }
    half = next.turns.size / 2
    parts = [next.turns[..half], next.turns[half..]]
  }
}

// A walk with this many loads takes a few milliseconds.
const quick_loads = 100

// The most loads that are about as quick to work out as these: twice as many, or just a few more.
fn about_as_quick(loads: Int) -> Int { 2 * loads + quick_loads }

// Each look for a turn that can't be beaten takes a whole walk, so it goes this many times as far
// along the row as the last.
const look_ahead = 4

// Counts the turns to weigh together. They cost no more to get to than the first, which `way_there`
// leads to, and are about as quick to work out. Any count gives the same answer, since the turns
// that are left out come next.
fn count_to_weigh(problem: Problem, best: List<Leg>?, turns: [Fraction], way_there: [Leg]) -> Int {
  least = cost_of(way_there)
  loads = way_there.map(leg => leg.loads).max() else panic("no turn is at the base")
  max_loads = min(about_as_quick(loads), problem.ground.max_loads)
  outward = Ground { ..problem.ground, max_loads }
  in_reach = turns.partition_point(turn => {
    legs_to_get_to(problem, turn, outward) is some(legs) and cost_of(legs) == least
  })

  // No turn can beat one that costs just that, so there's no need to look much beyond it.
  var count = 1
  while count < in_reach {
    if improve_on(problem, best, [turns[count - 1]]) is some(legs) and cost_of(legs) == least {
      return count
    }

    count *= look_ahead
  }

  in_reach
}

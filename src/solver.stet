// Finds the round trip that draws the least fuel from the base. Every point here is a depth.
//
// A cache's fuel is no use until the tractor has first got to it. So we work back from the goal
// with two amounts: what's *needed* from the base's side to go on, and what's *spare* from the
// caches farther out when the tractor comes back. A cache meets as much of the need as it can, and
// the rest of it is spare. Where the spare fuel runs dry, the way home adds to the need.
//
// A place that lacks fuel is filled from what's spare, and the rest adds to the need. Saving the
// spare fuel for later would only mean carrying some out and some home over the same ground.
import ./diagnosis
import ./fraction { Fraction, larger }
import ./haul { haul_home }
import ./legs { Demand, Ground, Leg, Obstacle, burn_of }

// The fuel that may be used at a point. If it's negative, that much has to be delivered there.
pub data Stock { at: Fraction, amount: Fraction }

pub fn Stock.lacks_fuel(self) -> Bool { @amount.is_negative() }

pub fn Stock.lack(self) -> Fraction { larger(@amount.negated(), Fraction(0)) }

// The stocks are in order. None is at the base, in a zone, or at the same point as another.
pub data Problem { ground: Ground, goal: Fraction, stocks: List<Stock> = [] }

// How far the tractor has to go: to the goal, and to each place that lacks fuel.
pub fn Problem.reach(self) -> Fraction {
  larger(@goal, @stocks.last_where(stock => stock.lacks_fuel())?.at else @goal)
}

// The legs are in the order that they're driven.
pub data Solution { outward: List<Leg>, homeward: List<Leg> }

// The fuel that's drawn from the base, apart from the reserve.
pub fn Solution.cost(self) -> Fraction { cost_of(@outward) }

pub fn Solution.burn(self) -> Fraction { burn_of(@outward).plus(burn_of(@homeward)) }

fn cost_of(outward: [Leg]) -> Fraction { outward[0].needs() }

pub fn solve(problem: Problem) -> Solution {
  if diagnosis.quick_verdict(problem) == false { fail diagnosis.find_obstacle(problem) }
  problem.solution(problem.best_outward_legs() else fail diagnosis.find_obstacle(problem))
}

// Adds the way home to these legs.
pub fn Problem.solution(self, outward: [Leg]) -> Solution {
  Solution { outward, homeward: homeward_legs(@ground, left_behind(@stocks, outward), Fraction(0)) }
}

// This is quicker than `solve`, since it doesn't look for a reason.
pub fn Problem.has_solution(self) -> Bool {
  diagnosis.quick_verdict(self) else (@best_outward_legs() is not none)
}

// The places where it may be best to turn for home, in order. Going on from one of them can only
// pay if the caches on the way hold more than it burns to get there and back.
pub fn Problem.turns(self) -> List<Fraction> {
  reach = @reach()
  var turns: List<Fraction> = [reach], found = Fraction(0)
  for cache in @stocks.filter(stock => stock.at.is_above(reach)) {
    found = found.plus(cache.amount)
    if found.is_above(cache.at.minus(turns[turns.size - 1]).times(Fraction(2))) {
      turns.push(cache.at)
      found = Fraction(0)
    }
  }

  turns
}

// A tie goes to the nearer turn.
fn Problem.best_outward_legs(self) -> List<Leg>? {
  turns = @turns()
  var best: List<Leg>? = none, tried = 0
  while turns.get(tried) is some(turn) {
    // Neither this turn nor a farther one can cost less than it takes just to get here.
    way_there = @legs_to_get_to(turn, @to_beat(best, turn)) else break
    least = cost_of(way_there)
    if not beats(least, best) { break }

    // Each of hundreds of caches may save a little more than the one before, or nothing at all.
    count = if tried == 0 { 1 } else { @count_to_weigh(best, turns[tried..], way_there) }
    if @improve_on(best, turns[tried..tried + count]) is some(legs) { best = legs }
    if not beats(least, best) { break }
    tried += count
  }

  best
}

// What's lacking on the way doesn't count, since it may be brought from farther out.
pub fn Problem.legs_to_get_to(self, turn: Fraction, outward: Ground) -> List<Leg>? {
  var sources = @stops_as_far_as(turn)
  sources.retain(stop => not stop.lacks_fuel())
  some(one_way_legs(outward, sources, turn)) catch Obstacle(_) { none }
}

// Counts the turns to weigh together. They cost no more to get to than the first, which `way_there`
// leads to, and don't take many more loads, so they're about as quick to work out.
fn Problem.count_to_weigh(self, best: List<Leg>?, turns: [Fraction], way_there: [Leg]) -> Int {
  least = cost_of(way_there)
  loads = way_there.map(leg => leg.loads).max() else panic("no turn is at the base")
  outward = Ground { ..@ground, max_loads: min(2 * loads + 100, @ground.max_loads) }
  in_reach = turns.partition_point(turn => {
    @legs_to_get_to(turn, outward) is some(legs) and cost_of(legs) == least
  })

  // No turn can beat one that costs just that, so there's no need to look much beyond it.
  var count = 1
  while count < in_reach {
    if @improve_on(best, [turns[count - 1]]) is some(legs) and cost_of(legs) == least {
      return count
    }

    count *= 4
  }

  in_reach
}

// Some places to turn, in order. None of them costs less than these legs, which are the true ones
// if there's just one place.
data Shortlist { turns: List<Fraction>, legs: List<Leg> }

// Returns the legs for the best of these turns, if it beats `best`. We halve the most promising
// shortlist until it has just one turn.
fn Problem.improve_on(self, best: List<Leg>?, turns: [Fraction]) -> List<Leg>? {
  var open = List<Shortlist>(), parts: List<List<Fraction>> = [turns]
  loop {
    for part in parts {
      outward = @to_beat(best, part[part.size - 1])
      legs = @outward_legs(outward, part) catch Obstacle(_) { continue }
      if beats(cost_of(legs), best) { open.push(Shortlist { turns: part, legs }) }
    }

    open.sort_with((a, b) => b.is_more_promising(a))
    next = try open.pop()
    if next.turns.size == 1 { return next.legs }
    half = next.turns.size / 2
    parts = [next.turns[..half], next.turns[half..]]
  }
}

fn Shortlist.is_more_promising(self, other: Shortlist) -> Bool {
  (cost, other_cost) = (cost_of(@legs), cost_of(other.legs))
  if cost == other_cost { @turns[0].is_below(other.turns[0]) } else { cost.is_below(other_cost) }
}

fn beats(cost: Fraction, best: List<Leg>?) -> Bool {
  if best is some(legs) { cost.is_below(cost_of(legs)) } else { true }
}

// Returns the base, and then the stocks.
pub fn Problem.stops_as_far_as(self, turn: Fraction) -> List<Stock> {
  [Stock { at: Fraction(0), amount: Fraction(0) }]
    + @stocks.filter(stock => not stock.at.is_above(turn))
}

// A plan that costs less has no more to carry out than `best` draws, and the caches before the
// turn.
fn Problem.to_beat(self, best: List<Leg>?, turn: Fraction) -> Ground {
  cost = cost_of(best else return @ground)
  @ground.limited_to(cost.plus(usable_fuel(@stocks.filter(stock => stock.at.is_below(turn)))))
}

pub fn usable_fuel(stocks: [Stock]) -> Fraction {
  var sum = Fraction(0)
  for stock in stocks {
    if not stock.lacks_fuel() { sum = sum.plus(stock.amount) }
  }

  sum
}

// What's needed to go on from a point, and what's spare there on the way back.
pub data Outlook { at: Fraction, needed: Fraction = Fraction(0), spare: Fraction = Fraction(0) }

// What the legs from `stop` have to meet. `balance` is what `haul_home` brings back to there.
pub fn Outlook.demand(self, stop: Stock, balance: Fraction) -> Demand {
  Demand { at: @at, amount: @needed, dry_at: stop.at.minus(balance) }
}

// The outlook from this stock, if the legs that go on from it use up `sets_out`.
pub fn Stock.outlook(self, sets_out: Fraction, balance: Fraction) -> Outlook {
  brought_back = larger(balance, Fraction(0))
  if @lacks_fuel() {
    needed = sets_out.plus(@lack().excess_over(brought_back))
    return Outlook { at: @at, needed, spare: brought_back.excess_over(@lack()) }
  }

  spare = brought_back.plus(@amount.excess_over(sets_out))
  Outlook { at: @at, needed: sets_out.excess_over(@amount), spare }
}

// An outlook that's as good as turning at this cache, and as good as going on. It pretends that
// what will be spare can meet the need now.
fn Stock.best_of_both(self, going_on: Outlook) -> Outlook {
  Outlook { at: @at, spare: larger(@amount, going_on.spare.minus(going_on.needed)) }
}

// Returns the legs of a `Shortlist`. `outward` limits them, but not what's hauled home.
//
// Each load that's hauled takes time to work out, and a large cache holds far more than is needed.
// So we begin with just a few.
fn Problem.outward_legs(self, outward: Ground, turns: [Fraction]) -> List<Leg> {
  stops = @stops_as_far_as(turns[turns.size - 1])
  var homeward = Ground { ..@ground, max_loads: min(8, @ground.max_loads) }
  loop {
    if @legs_hauling(homeward, outward, stops, turns) is some(legs) { return legs }
    homeward.max_loads = min(4 * homeward.max_loads, @ground.max_loads)
  }
}

// Returns none if the spare fuel runs out where a higher limit on the way home might have helped.
fn Problem.legs_hauling(
  self,
  homeward: Ground,
  outward: Ground,
  stops: [Stock],
  turns: [Fraction],
) -> List<Leg>? {
  (nearest, farthest) = (turns[0], turns[turns.size - 1])
  has_room = homeward.max_loads < @ground.max_loads
  var last_first = List<Leg>(), outlook = Outlook { at: farthest }, could_haul_more = false
  for stop in reverse stops {
    haul = haul_home(homeward, outlook.spare, outlook.at, stop.at)
    if has_room and outlook.spare.is_above(homeward.most_moved()) { could_haul_more = true }
    if haul.is_choked { could_haul_more = false }
    if could_haul_more and haul.balance.is_below(stop.lack()) { return none }

    has_choice = stop.at.is_below(farthest) and not stop.at.is_below(nearest)
    legs = outward.work_back(stop.at, outlook.demand(stop, haul.balance)) catch obstacle {
      if not has_choice { fail obstacle }
      outlook = Outlook { at: stop.at, spare: stop.amount }
      continue
    }

    last_first.append(legs)
    outlook = stop.outlook(last_first.last()?.needs() else Fraction(0), haul.balance)
    if has_choice { outlook = stop.best_of_both(outlook) }
  }

  last_first.reversed()
}

// Returns the fuel that these legs leave at each of their ends that has any, in their order. It's
// negative where some is still lacking.
pub fn left_behind(stocks: [Stock], legs: [Leg]) -> List<Stock> {
  cached = Map.of(stocks, stock => (stock.at, stock.amount))
  var left = List<Stock>()
  for index, leg in legs {
    taken_on = legs.get(index + 1)?.needs() else Fraction(0)
    amount = leg.delivers.plus(cached.get(leg.to) else Fraction(0)).minus(taken_on)
    if not amount.is_zero() { left.push(Stock { at: leg.to, amount }) }
  }

  left
}

// The way home is a one-way journey on those stocks, so it's worked back from its end in the same
// way, on the route's mirror image. That moves no more of the spare fuel than it has to.
pub fn homeward_legs(ground: Ground, stocks: [Stock], end: Fraction) -> List<Leg> {
  mirror = Ground { ..ground, zones: ground.zones.mirrored() }
  stops = stocks.reversed().map(stock => Stock { ..stock, at: stock.at.negated() })
  legs = one_way_legs(mirror, stops, end.negated()) catch Obstacle(_) {
    panic("the outward legs leave enough for the way home")
  }

  legs.map(leg => Leg { ..leg, from: leg.from.negated(), to: leg.to.negated() })
}

// Returns the legs from the first stop to `end`, if the tractor doesn't have to come back.
fn one_way_legs(ground: Ground, stops: [Stock], end: Fraction) -> List<Leg> {
  var last_first = List<Leg>(), at = copy end, needed = Fraction(0)
  for stop in reverse stops {
    last_first.append(ground.work_back(stop.at, Demand { at, amount: needed, dry_at: stop.at }))
    needed = (last_first.last()?.needs() else Fraction(0)).excess_over(stop.amount)
    at = stop.at
  }

  last_first.reversed()
}

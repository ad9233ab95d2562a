// Among the plans that draw the least from the base, looks for one that burns less than the
// solver's, which hauls home all that it can and turns as soon as it can. Every point is a depth.
//
// The more a cache sends home, the less has to be carried out from the nearer ones. The best amount
// doesn't depend on what lies beyond the cache. So we settle it for each cache in turn, working out
// from the base, and then compare the places to turn.
import ./fraction { Fraction, smaller }
import ./legs { Ground, Leg, Obstacle, burn_of }
import ./one_way { homeward_legs, left_behind, legs_to_get_to, with_way_home }
import ./problem { Problem, Solution, Stock, usable_fuel }
import ./walk { outlook_from }

pub fn burn_less(problem: Problem, first: Solution) -> Solution {
  // The search only proposes, so a slip in it can't make a plan worse.
  claim result == first or (result.cost() == first.cost() and result.burn().is_below(first.burn()))

  other = find_thriftiest(problem, first) else return first
  if other.cost() == first.cost() and other.burn().is_below(first.burn()) { other } else { first }
}

// A way from the base to a stop and back. Its own legs are those beyond `start`, which is the base
// or a cache whose stage is settled.
data Stage {
  start: Fraction,
  end: Fraction,
  legs: Solution,
  sends_home: Fraction,  // What has to be spare at the end.
  cost: Fraction,        // This and the burn are for the whole way.
  burn: Fraction,
}

// A tie goes to the nearer turn, and then to the farther cache's fuel.
fn Stage.is_better(self, other: Stage) -> Bool {
  if @burn != other.burn { return @burn.is_below(other.burn) }
  if @end != other.end { return @end.is_below(other.end) }
  @sends_home.is_above(other.sends_home)
}

// The stops begin with the base. A cache is *settled* once it has the stage that would be best if
// it had plenty to spare.
data Search {
  outward: Ground,
  homeward: Ground,
  stops: List<Stock>,
  cost: Fraction,  // This and the burn are the solver's.
  burn: Fraction,
  settled: Map<Fraction, Stage> = Map(),  // By their ends.
}

fn find_thriftiest(problem: Problem, first: Solution) -> Solution? {
  first_turn = first.homeward[0].from

  // Every litre is needed up to the first cache that has some left over. If that's the turn, then
  // fuel from farther on is no use either.
  left_over = first_left_over(problem, first)
  if left_over == first_turn { return none }

  turns = problem.turns().filter(turn => not turn.is_below(first_turn))
  stops = problem.stops_as_far_as(turns[turns.size - 1])

  // A plan moves no more fuel than it burns and delivers.
  burn = first.burn()
  var moved = copy burn
  for stop in stops { moved = moved.plus(stop.lack()) }
  homeward = problem.ground.limited_to(moved)
  var search = Search { outward: problem.ground, homeward, stops, cost: first.cost(), burn }

  // A turn is out of reach if it burns more than the solver's plan just to get there.
  outward = problem.ground.limited_to(burn)
  in_reach = turns[1..].partition_point(turn => legs_to_get_to(problem, turn, outward) is not none)
  if in_reach == 0 and left_over is none { return none }
  farthest = search.settle(left_over else first_turn, first_turn, turns[in_reach])

  count = turns.partition_point(turn => not turn.is_above(farthest))
  best = try best_of(count, number => search.best_stage(search.stop_at(turns[number - 1])))
  with_way_home(problem, search.outward_legs(best))
}

// Returns the nearest point that has usable fuel left when the tractor is home.
fn first_left_over(problem: Problem, solution: Solution) -> Fraction? {
  at_turn = left_behind(problem.stocks, solution.outward)
  turn = solution.homeward[0]
  if left_behind(at_turn, solution.homeward).last() is some(nearest) { return nearest.at }
  if at_turn.last()?.amount == turn.needs() { none } else { turn.from }
}

// Settles the caches from `from` on, and returns the farthest point where it may pay to turn.
fn Search.settle(edit self, from: Fraction, first_turn: Fraction, last_turn: Fraction) -> Fraction {
  caches = @stops.filter(stop => {
    stop.amount.is_positive() and not stop.at.is_below(from) and not stop.at.is_above(last_turn)
  })

  var to_skip = Fraction(0), ahead = usable_fuel(caches)
  for cache in caches {
    // What's spare here may have come from any farther cache.
    all_here = Stock { at: cache.at, amount: copy ahead }
    ahead = ahead.minus(cache.amount)
    to_skip = to_skip.minus(cache.amount)
    if to_skip.is_positive() { continue }

    may_turn = not cache.at.is_below(first_turn)
    stage = @best_stage(all_here) else {
      if may_turn { return cache.at }
      continue
    }

    @settled[cache.at] = stage
    has_enough = not cache.amount.is_below(stage.sends_home)
    if may_turn and (has_enough or not stage.burn.is_below(@burn)) { return cache.at }
    if caches.size > few_caches { to_skip = stage.fuel_to_skip() }
  }

  last_turn
}

// With no more than this, there's time to settle every one.
const few_caches = 16

// A stage with no more legs than this, out and back, is quick enough to work out for every cache.
const few_legs = 32

// The caches that are skipped hold less than one part in this many of what a long stage burns. More
// parts would waste less, and take longer.
const parts_of_burn = 4

// A long stage is slow to work out, and small caches beyond it would each have one as long. Left
// unsettled, they send home all that they can, but can't waste more than they hold.
fn Stage.fuel_to_skip(self) -> Fraction {
  is_long = @legs.outward.size + @legs.homeward.size > few_legs
  if is_long { @legs.burn().over(Fraction(parts_of_burn)) } else { Fraction(0) }
}

// Tries sending home whole loads of this stock, or all of it.
fn Search.best_stage(self, end: Stock) -> Stage? {
  if @settled_with(end.at, end.amount) is some(stage) { return stage }

  // Many loads are slow to work out, so first we find about how many could be of use.
  var most = @loads_in(end.amount), stages = Map<Int, Stage?>()
  for loads in first_tries(most) {
    stage = stages.get_or_insert(loads, @stage_to(end, loads)) else continue
    if loads == most or @is_plenty(stage, loads) {
      most = @loads_in(stage.sends_home)
      break
    }
  }

  best_of(most, loads => {
    stage = try stages.get_or_insert_by(loads, () => @stage_to(end, loads))
    if stage.cost == @cost { stage } else { none }
  })
}

// Returns the stage that's settled at this point, if that much spare fuel is enough for it.
fn Search.settled_with(self, at: Fraction, spare: Fraction) -> read Stage? {
  stage = try @settled.get(at)
  if spare.is_below(stage.sends_home) { none } else { stage }
}

fn Search.loads_in(self, fuel: Fraction) -> Int { max(1, @homeward.limited_to(fuel).max_loads) }

// Whether it's no use offering more than the loads that this stage was offered.
fn Search.is_plenty(self, stage: Stage, loads: Int) -> Bool {
  // Some may go unused just because a part load isn't worth fetching across a zone.
  is_mostly_unused = stage.cost == @cost and 2 * @loads_in(stage.sends_home) < loads

  // No plan costs less than the solver's, so there can't be that much to spare.
  is_too_good = stage.cost.is_below(@cost)
  is_mostly_unused or is_too_good or burn_of(stage.legs.homeward).is_above(@burn)
}

// Works back from `end`, which sends home no more than that many loads. Each cache on the way sends
// on all that's spare there, until one has enough for its settled stage. Returns none if there's no
// such way, or it plainly burns more than the solver's.
fn Search.stage_to(self, end: Stock, loads: Int) -> Stage? {
  offered = Stock { ..end, amount: smaller(end.amount, @homeward.load.times(Fraction(loads))) }
  var outlook = outlook_from(offered, Fraction(0), Fraction(0))
  var stocks: List<Stock> = [offered], last_first = List<Leg>()
  for stop in reverse @stops[..@count_before(end.at)] {
    // Legs that set out with more than this would burn more than the solver's whole plan.
    outward = @outward.limited_to(outlook.needed.plus(@burn))
    step = outlook.step_back(stop, outward, @homeward) catch Obstacle(_) { return none }
    last_first.append(step.legs)
    outlook = step.outlook
    if outlook.needed.is_zero() and @settled_with(stop.at, outlook.spare) is not none { break }
    stocks.push(stop)
  }

  @there_and_back(last_first.reversed(), stocks)
}

// Adds the way back to these legs. The stocks are those beyond their start.
fn Search.there_and_back(self, outward: [Leg], stocks: [Stock]) -> Stage {
  (start, last) = (@stop_at(outward[0].from), outward[outward.size - 1])
  var left = left_behind(stocks, outward), cost = outward[0].needs(), burn = Fraction(0)
  if @settled.get(start.at) is some(rest) {
    amount = start.amount.minus(outward[0].needs()).minus(rest.sends_home)
    left.insert(0, Stock { at: start.at, amount })
    cost = rest.cost
    burn = rest.burn
  }

  legs = Solution { outward, homeward: homeward_legs(@homeward, left, start.at) }
  sends_home = legs.homeward[0].needs().excess_over(last.delivers)
  Stage { start: start.at, end: last.to, legs, sends_home, cost, burn: burn.plus(legs.burn()) }
}

fn Search.count_before(self, at: Fraction) -> Int {
  @stops.partition_point(stop => stop.at.is_below(at))
}

// The goal may have no stock.
fn Search.stop_at(self, at: Fraction) -> Stock {
  if @stops.get(@count_before(at)) is some(stop) and stop.at == at { return stop }
  Stock { at, amount: Fraction(0) }
}

// Returns them all, from the base on.
fn Search.outward_legs(self, last: Stage) -> List<Leg> {
  var last_first = last.legs.outward.reversed(), start = copy last.start
  while @settled.get(start) is some(stage) {
    last_first.append(stage.legs.outward.reversed())
    start = stage.start
  }

  last_first.reversed()
}

// Looks among the numbers from 1 to `most` for the one with the best stage. It makes the first
// tries, and then closes in on the best of those, so it can miss a dip that lies between two
// others.
fn best_of(most: Int, stage_for: fn(Int) -> Stage?) -> Stage? {
  var best: Stage? = none, chosen = 0, tried = Set<Int>(), numbers = first_tries(most), step = most
  loop {
    for number in numbers {
      if number < 1 or number > most or not tried.add(number) { continue }
      stage = stage_for(number) else continue
      if best is some(other) and not stage.is_better(other) { continue }
      best = stage
      chosen = number
    }

    if step <= 1 { return best }
    step = min(step, chosen).ceil_div(2)
    numbers = [chosen - step, chosen + step]
  }
}

// Returns each number up to 8, and then twice as many each time, and `most` itself.
fn first_tries(most: Int) -> List<Int> {
  var numbers = List<Int>(), number = 1
  while number < most {
    numbers.push(number)
    number = if number < 8 { number + 1 } else { 2 * number }
  }

  numbers + [most]
}

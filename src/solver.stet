// Finds the round trip that draws the least fuel from the base. Every point here is a depth.
//
// A cache's fuel is no use until the tractor has first got to it. So we work back from the goal
// with two amounts: what's *needed* from the base's side to go on, and what's *spare* from the
// caches farther out when the tractor comes back. A cache meets as much of the need as it can, and
// the rest of it is spare. Where the spare fuel runs dry, the way home adds to the need.
import ./diagnosis
import ./fraction { Fraction, larger }
import ./haul { haul_home }
import ./legs { Demand, Ground, Leg, Obstacle }

pub data Stock { at: Fraction, amount: Fraction }

// The caches are in order. None is at the base, in a zone, or at the same point as another.
pub data Problem { ground: Ground, goal: Fraction, caches: List<Stock> = [] }

// The legs are in the order that they're driven.
pub data Solution { outward: List<Leg>, homeward: List<Leg> }

// The fuel that's drawn from the base, apart from the reserve.
pub fn Solution.cost(self) -> Fraction { @outward[0].needs() }

pub fn solve(problem: Problem) -> Solution {
  outward = problem.best_outward_legs() else fail diagnosis.find_obstacle(problem)
  Solution { outward, homeward: homeward_legs(problem.ground, problem.left_behind(outward)) }
}

// The places where the tractor may turn for home, in order. A cache beyond the goal can be worth
// the extra way.
pub fn Problem.turns(self) -> List<Fraction> {
  [@goal] + @caches.map(cache => cache.at).filter(at => at.is_above(@goal))
}

// A tie goes to the nearer turn.
fn Problem.best_outward_legs(self) -> List<Leg>? {
  var best: List<Leg>? = none
  for turn in @turns() {
    legs = @outward_legs(turn) catch Obstacle(_) { continue }
    if best is some(other) and not is_cheaper(legs, than: other) { continue }
    best = legs
  }

  best
}

fn is_cheaper(outward: [Leg], than: [Leg]) -> Bool { outward[0].needs().is_below(than[0].needs()) }

// What's needed to go on from a point, and what's spare there on the way back.
pub data Outlook { at: Fraction, needed: Fraction = Fraction(0), spare: Fraction = Fraction(0) }

// What the legs from `stop` have to meet. `balance` is what `haul_home` brings back to there.
pub fn Outlook.demand(self, stop: Stock, balance: Fraction) -> Demand {
  Demand { at: @at, amount: @needed, dry_at: stop.at.minus(balance) }
}

// The outlook from this stock, if the legs that go on from it use up `sets_out`.
pub fn Stock.outlook(self, sets_out: Fraction, balance: Fraction) -> Outlook {
  spare = larger(balance, Fraction(0)).plus(@amount.excess_over(sets_out))
  Outlook { at: @at, needed: sets_out.excess_over(@amount), spare }
}

fn Problem.outward_legs(self, turn: Fraction) -> List<Leg> {
  var stops: List<Stock> = [Stock { at: Fraction(0), amount: Fraction(0) }]
  stops.append(@caches.filter(cache => not cache.at.is_above(turn)))

  var last_first = List<Leg>(), outlook = Outlook { at: turn }
  for stop in reverse stops {
    balance = haul_home(@ground, outlook.spare, outlook.at, stop.at)
    last_first.append(@ground.work_back(stop.at, outlook.demand(stop, balance)))
    outlook = stop.outlook(last_first.last()?.needs() else Fraction(0), balance)
  }

  last_first.reversed()
}

// Returns the fuel that the outward legs leave at each point that has any, in order.
fn Problem.left_behind(self, outward: [Leg]) -> List<Stock> {
  cached = Map.of(@caches, cache => (cache.at, cache.amount))
  var stocks = List<Stock>()
  for index, leg in outward {
    taken_on = outward.get(index + 1)?.needs() else Fraction(0)
    amount = leg.delivers.plus(cached.get(leg.to) else Fraction(0)).minus(taken_on)
    if amount.is_positive() { stocks.push(Stock { at: leg.to, amount }) }
  }

  stocks
}

// The way home is a one-way journey on those stocks, so it's worked back from the base in the same
// way, on the route's mirror image. That moves no more of the spare fuel than it has to.
fn homeward_legs(ground: Ground, stocks: [Stock]) -> List<Leg> {
  mirror = Ground { ..ground, zones: ground.zones.mirrored() }
  var last_first = List<Leg>(), at = Fraction(0), needed = Fraction(0)
  for stock in stocks {
    start = stock.at.negated()
    last_first.append(mirror.work_back(start, Demand { at, amount: needed, dry_at: start }))
    needed = last_first[last_first.size - 1].needs().excess_over(stock.amount)
    at = start
  }

  last_first.reversed().map(leg => Leg { ..leg, from: leg.from.negated(), to: leg.to.negated() })
}

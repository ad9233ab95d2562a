// The solver's method, which is to walk back from the turn to the base. Every point is a depth.
//
// A cache's fuel is no use until the tractor has first got to it. So we work back from the goal
// with two amounts: what's *needed* from the base's side to go on, and what's *spare* from the
// caches farther out when the tractor comes back. A cache meets as much of the need as it can, and
// the rest of it is spare. Where the spare fuel runs dry, the way home adds to the need.
//
// A place that lacks fuel is filled from what's spare, and the rest adds to the need. Saving the
// spare fuel for later would only mean carrying some out and some home over the same ground.
import ./fraction { Fraction, larger }
import ./haul { Haul, haul_home }
import ./legs { Demand, Ground, Leg }
import ./problem { Problem, Stock }

// What's needed to go on from a point, and what's spare there on the way back.
pub data Outlook { at: Fraction, needed: Fraction = Fraction(0), spare: Fraction = Fraction(0) }

// The legs that go on from a stop, with the last one first, and the outlook from that stop.
pub data Step { legs: List<Leg>, outlook: Outlook }

// Returns the outward legs that draw the least from the base, if the tractor turns at `turn`.
// `step_back` is `Outlook.step_back`, or a shortcut that stands in for it.
pub fn walk_back<E>(
  problem: Problem,
  turn: Fraction,
  step_back: fn(Outlook, Stock) -> Step fails E,
) -> List<Leg> {
  var last_first = List<Leg>(), outlook = Outlook { at: turn }
  for stop in reverse problem.stops_as_far_as(turn) {
    step = step_back(outlook, stop)
    last_first.append(step.legs)
    outlook = step.outlook
  }

  last_first.reversed()
}

// Goes back to the stop before this point. `homeward` limits the spare fuel that's hauled to it,
// and `outward` the legs that set out from it. Fails with an `Obstacle` if there are no such legs.
pub fn Outlook.step_back(self, stop: Stock, outward: Ground, homeward: Ground) -> Step {
  @step_with_balance(stop, outward, @haul_to(stop, homeward).balance)
}

// The first half of a step, for a caller that has to look at the haul.
pub fn Outlook.haul_to(self, stop: Stock, homeward: Ground) -> Haul {
  haul_home(homeward, @spare, @at, stop.at)
}

// The second half, given the haul's balance.
pub fn Outlook.step_with_balance(self, stop: Stock, outward: Ground, balance: Fraction) -> Step {
  demand = Demand { at: @at, amount: @needed, dry_at: stop.at.minus(balance) }
  legs = outward.work_back(stop.at, demand)
  outlook = outlook_from(stop, legs.last()?.needs() else @needed, balance)
  Step { legs, outlook }
}

// The outlook from this stock, if the legs that go on from it use up `sets_out`.
pub fn outlook_from(stock: Stock, sets_out: Fraction, balance: Fraction) -> Outlook {
  brought_back = larger(balance, Fraction(0))
  if stock.lacks_fuel() {
    lack = stock.lack()
    needed = sets_out.plus(lack.excess_over(brought_back))
    return Outlook { at: stock.at, needed, spare: brought_back.excess_over(lack) }
  }

  spare = brought_back.plus(stock.amount.excess_over(sets_out))
  Outlook { at: stock.at, needed: sets_out.excess_over(stock.amount), spare }
}

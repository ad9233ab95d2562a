// The solver's method, which is to walk back from the turn to the base. Every point is a depth.
//
// A cache's fuel is no use until the tractor has first got to it. So we work back from the goal
// with two amounts: what's *needed* from the base's side to go on, and what's *spare* from the
// caches farther out when the tractor comes back. A cache meets as much of the need as it can, and
// the rest of it is spare. Where the spare fuel runs dry, the way home adds to the need.
//
// A place that lacks fuel is filled from what's spare, and the rest adds to the need. Saving the
// spare fuel for later would only mean carrying some out and some home over the same ground.
import ./fraction { Fraction, larger }
import ./legs { Demand }
import ./problem { Stock }

// What's needed to go on from a point, and what's spare there on the way back.
pub data Outlook { at: Fraction, needed: Fraction = Fraction(0), spare: Fraction = Fraction(0) }

// What the legs from `stop` have to meet. `balance` is what `haul_home` brings back to there.
pub fn Outlook.demand(self, stop: Stock, balance: Fraction) -> Demand {
  Demand { at: @at, amount: @needed, dry_at: stop.at.minus(balance) }
}

// The outlook from this stock, if the legs that go on from it use up `sets_out`.
pub fn outlook_from(stock: Stock, sets_out: Fraction, balance: Fraction) -> Outlook {
  brought_back = larger(balance, Fraction(0))
  if stock.lacks_fuel() {
    needed = sets_out.plus(stock.lack().excess_over(brought_back))
    return Outlook { at: stock.at, needed, spare: brought_back.excess_over(stock.lack()) }
  }

  spare = brought_back.plus(stock.amount.excess_over(sets_out))
  Outlook { at: stock.at, needed: sets_out.excess_over(stock.amount), spare }
}

// A traverse as the solver sees it, and the solver's answer. Every point here is a depth.
import ./fraction { Fraction, larger }
import ./legs { Ground, Leg, burn_of }

// The fuel that may be used at a point. If it's negative, that much has to be delivered there.
pub data Stock { at: Fraction, amount: Fraction }

pub fn Stock.lacks_fuel(self) -> Bool { @amount.is_negative() }

pub fn Stock.lack(self) -> Fraction { larger(@amount.negated(), Fraction(0)) }

pub fn usable_fuel(stocks: [Stock]) -> Fraction {
  var sum = Fraction(0)
  for stock in stocks {
    if not stock.lacks_fuel() { sum = sum.plus(stock.amount) }
  }

  sum
}

// The stocks are in order. None is at the base, in a zone, or at the same point as another.
pub data Problem { ground: Ground, goal: Fraction, stocks: List<Stock> = [] }

// How far the tractor has to go: to the goal, and to each place that lacks fuel.
pub fn Problem.reach(self) -> Fraction {
  larger(@goal, @stocks.last_where(stock => stock.lacks_fuel())?.at else @goal)
}

// The places where it may be best to turn for home, in order. Going on from one of them can only
// pay if the caches on the way hold more than it burns to get there and back.
pub fn Problem.turns(self) -> List<Fraction> {
  reach = @reach()
  var turns: List<Fraction> = [reach], found = Fraction(0)
  for cache in @stocks.filter(stock => stock.at.is_above(reach)) {
    found = found.plus(cache.amount)
    if found.is_above(cache.at.minus(turns[turns.size - 1]).times(Fraction(2))) {
      turns.push(cache.at)
      found = Fraction(0)
    }
  }

  turns
}

// Returns the base, and then the stocks.
pub fn Problem.stops_as_far_as(self, turn: Fraction) -> List<Stock> {
  passed = @stocks.partition_point(stock => not stock.at.is_above(turn))
  [Stock { at: Fraction(0), amount: Fraction(0) }] + @stocks[..passed]
}

// The legs are in the order that they're driven.
pub data Solution { outward: List<Leg>, homeward: List<Leg> }

// The fuel that's drawn from the base, apart from the reserve.
pub fn Solution.cost(self) -> Fraction { cost_of(@outward) }

pub fn Solution.burn(self) -> Fraction { burn_of(@outward).plus(burn_of(@homeward)) }

pub fn cost_of(outward: [Leg]) -> Fraction { outward[0].needs() }

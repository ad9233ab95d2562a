// Amounts of fuel along the route: what already lies there, or what's to be kept there.
import ./fraction { Fraction, is_less, is_same }

pub data Amount { km: Fraction, litres: Fraction }

pub type Amounts { pub readonly all: List<Amount> }
  // They're in order, with at most one at each point.
  claim every index, later in @all {
    every earlier in 0..index { is_less(@all[earlier].km, later.km) }
  }

// Whether `litres` is the amount at that km.
pub spec fn Amounts.hold(self, km: Fraction, litres: Fraction) -> Bool {
  opaque
  (every amount in @all {
    if is_same(amount.km, km) { litres == amount.litres }
  }) and (litres.top() == 0 or any amount in @all { is_same(amount.km, km) })
}

pub fn Amounts.new() -> Amounts { Amounts { all: [] } }

// Adds an amount that's farther than the others.
pub fn Amounts.add(edit self, amount: Amount) {
  require @all.is_empty() or amount.km.is_above(@all[@all.size - 1].km)
  claim @all == old @all + [amount]

  @all.push(amount)
}

pub fn Amounts.litres_at(self, km: Fraction) -> Fraction {
  claim @hold(km, result)

  passed = @all.partition_point(amount => amount.km.is_below(km))
  prove passed == 0 or is_less(@all[passed - 1].km, km)
  next = @all.get(passed) else return Fraction(0)
  if next.km.is_above(km) { Fraction(0) } else { next.litres }
}

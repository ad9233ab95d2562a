// Amounts of fuel along the route: what already lies there, or what's to be kept there.
import ./fraction { Fraction, is_less, is_same, larger }

pub data Amount { km: Fraction, litres: Fraction }

pub type Amounts { pub readonly all: List<Amount> }
  // They're in order, with at most one at each point.
  claim every index, later in @all {
    every earlier in 0..index { is_less(@all[earlier].km, later.km) }
  }

// Whether `litres` is the amount at that km.
pub spec fn Amounts.hold(self, km: Fraction, litres: Fraction) -> Bool {
  opaque
  (every amount in @all {
    if is_same(amount.km, km) { litres == amount.litres }
  }) and (litres.top() == 0 or any amount in @all { is_same(amount.km, km) })
}

// Whether the amount at that km is at least that much.
pub spec fn Amounts.cover(self, least: Amount) -> Bool {
  any amount in @all {
    is_same(amount.km, least.km) and not is_less(amount.litres, least.litres)
  }
}

pub fn Amounts.new() -> Amounts { Amounts { all: [] } }

// Adds an amount that's farther than the others.
pub fn Amounts.add(edit self, amount: Amount) {
  require @all.is_empty() or amount.km.is_above(@all[@all.size - 1].km)
  claim @all == old @all + [amount]

  @all.push(amount)
}

pub fn Amounts.remove_at(edit self, km: Fraction) {
  claim every amount in old @all { is_same(amount.km, km) or @all.has(amount) }
  claim every amount in @all { (old @all).has(amount) and not is_same(amount.km, km) }

  @all.retain(amount => amount.km.is_below(km) or amount.km.is_above(km))
}

// Raises the amount at that km to `least.amount`, if it's less.
pub fn Amounts.top_up(edit self, least: Amount) {
  claim @cover(least) and every amount in old @all { @cover(amount) }
  claim every amount in @all {
    (old @all).has(amount) or (is_same(amount.km, least.km) and amount.litres == least.litres)
  }

  passed = @all.partition_point(amount => amount.km.is_below(least.km))
  if edit @all.get(passed) is some(next) and not next.km.is_above(least.km) {
    next.litres = larger(next.litres, least.litres)
  } else {
    @all.insert(passed, least)
  }
}

pub fn Amounts.litres_at(self, km: Fraction) -> Fraction {
  claim @hold(km, result)

  passed = @all.partition_point(amount => amount.km.is_below(km))
  prove passed == 0 or is_less(@all[passed - 1].km, km)
  next = @all.get(passed) else return Fraction(0)
  if next.km.is_above(km) { Fraction(0) } else { next.litres }
}

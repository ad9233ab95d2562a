// Amounts of fuel along the route: what already lies there, or what's to be kept there.
import ./fraction { Fraction, is_less, is_same, larger }

pub data Cache { km: Fraction, amount: Fraction }

pub type Caches { pub readonly all: List<Cache> }
  // They're in order, with at most one at each point.
  claim every index, later in @all {
    every earlier in 0..index { is_less(@all[earlier].km, later.km) }
  }

// Whether `amount` is what lies at that km.
pub spec fn Caches.hold(self, km: Fraction, amount: Fraction) -> Bool {
  opaque
  (every cache in @all {
    if is_same(cache.km, km) { amount == cache.amount }
  }) and (amount.top() == 0 or any cache in @all { is_same(cache.km, km) })
}

// Whether at least that much lies at that km.
pub spec fn Caches.cover(self, least: Cache) -> Bool {
  any cache in @all {
    is_same(cache.km, least.km) and not is_less(cache.amount, least.amount)
  }
}

pub fn Caches.new() -> Caches { Caches { all: [] } }

// Adds a cache that's farther than the others.
pub fn Caches.add(edit self, cache: Cache) {
  require @all.is_empty() or cache.km.is_above(@all[@all.size - 1].km)
  claim @all == old @all + [cache]

  @all.push(cache)
}

pub fn Caches.remove_at(edit self, km: Fraction) {
  claim every cache in old @all { is_same(cache.km, km) or @all.has(cache) }
  claim every cache in @all { (old @all).has(cache) and not is_same(cache.km, km) }

  @all.retain(cache => cache.km.is_below(km) or cache.km.is_above(km))
}

// Raises the amount at that km to `least.amount`, if it's less.
pub fn Caches.top_up(edit self, least: Cache) {
  claim @cover(least) and every cache in old @all { @cover(cache) }
  claim every cache in @all {
    (old @all).has(cache) or (is_same(cache.km, least.km) and cache.amount == least.amount)
  }

  passed = @all.partition_point(cache => cache.km.is_below(least.km))
  if edit @all.get(passed) is some(next) and not next.km.is_above(least.km) {
    next.amount = larger(next.amount, least.amount)
  } else {
    @all.insert(passed, least)
  }
}

pub fn Caches.amount_at(self, km: Fraction) -> Fraction {
  claim @hold(km, result)

  passed = @all.partition_point(cache => cache.km.is_below(km))
  prove passed == 0 or is_less(@all[passed - 1].km, km)
  next = @all.get(passed) else return Fraction(0)
  if next.km.is_above(km) { Fraction(0) } else { next.amount }
}

// What the quartermaster gives us. Amounts are in litres, and places in km from the base.
import ./fraction { Fraction }
import ./route { Route }
import ./zones { Zones }

pub data Cache { km: Fraction, amount: Fraction }

pub data Traverse {
  capacity: Fraction,
  reserve: Fraction,
  goal_km: Fraction,
  route: Route,
  forbidden: Zones,
  caches: List<Cache>,  // In order, with at most one at each point.
}

// A full load: the most that the tractor can burn or hand over before it has to take on more.
pub fn Traverse.load(self) -> Fraction { @capacity.minus(@reserve) }

pub fn Traverse.cached_at(self, km: Fraction) -> Fraction {
  next = @caches.get(@caches.partition_point(cache => cache.km.is_below(km)))
  if next is some(cache) and cache.km == km { cache.amount } else { Fraction(0) }
}

// What the quartermaster gives us. Amounts are in litres, and places in km from the base.
import ./caches { Caches }
import ./fraction { Fraction }
import ./route { Route }
import ./zones { Zones }

pub data Traverse {
  capacity: Fraction,
  reserve: Fraction,
  goal_km: Fraction,
  route: Route,
  forbidden: Zones,
  caches: Caches,
  kept: Caches,  // What has to lie at each of these places when the tractor is home.
}

// A full load: the most that the tractor can burn or hand over before it has to take on more.
pub fn Traverse.load(self) -> Fraction { @capacity.minus(@reserve) }

pub fn Traverse.keeps_fuel(self) -> Bool { not @kept.all.is_empty() }

pub fn Traverse.keeping_none(self) -> Traverse { Traverse { ..self, kept: Caches() } }

// What the quartermaster gives us. Amounts are in litres, and places in km from the base.
import ./amounts { Amount, Amounts }
import ./fraction { Fraction, is_less, is_same }
import ./route { Route }
import ./zones { Zone, Zones }

pub data Traverse {
  capacity: Fraction,
  reserve: Fraction,
  goal_km: Fraction,
  route: Route,
  forbidden: Zones,
  caches: Amounts,
  kept: Amounts,        // What has to lie at each of these places when the tractor is home.
  camp_fuel: Fraction,  // The litres of `keep goal`. They're in `kept` too, and move with the goal.
}

// A full load: the most that the tractor can burn or hand over before it has to take on more.
pub fn Traverse.load(self) -> Fraction { @capacity.minus(@reserve) }

pub fn Traverse.keeps_fuel(self) -> Bool { not @kept.all.is_empty() }

pub fn Traverse.keeping_none(self) -> Traverse {
  Traverse { ..self, kept: Amounts(), camp_fuel: Fraction(0) }
}

// The camp's fuel would have to lie inside this zone.
pub data CampInZone { zone: Zone }

// Moves the goal, and the camp's fuel with it. That may join fuel that stays, so it moves only
// once.
pub fn Traverse.with_goal_at(self, goal_km: Fraction) -> Traverse {
  claim fails == (@camp_fuel.is_positive() and @forbidden.forbid(goal_km))
  claim if succeeds {
    identical(result, Traverse { ..self, goal_km, kept: result.kept, camp_fuel: result.camp_fuel })
  }

  // All that has to be kept is kept, and every amount is one that was asked for there.
  claim if succeeds and @camp_fuel.is_positive() {
    result.kept.cover(Amount { km: goal_km, litres: @camp_fuel })
      and (every place in @kept.all { is_same(place.km, @goal_km) or result.kept.cover(place) })
      and every place in result.kept.all {
        (is_same(place.km, goal_km) and place.litres == @camp_fuel)
          or (@kept.all.has(place) and not is_same(place.km, @goal_km))
      }
  }

  claim if succeeds and not @camp_fuel.is_positive() { result.kept == @kept }

  var kept = copy @kept
  if @camp_fuel.is_positive() {
    if @forbidden.around(goal_km) is some(zone) { fail CampInZone { zone } }
    kept.remove_at(@goal_km)
    kept.top_up(Amount { km: goal_km, litres: @camp_fuel })
  }

  Traverse { ..self, goal_km, kept, camp_fuel: Fraction(0) }
}

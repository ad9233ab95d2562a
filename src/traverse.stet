// What the quartermaster gives us. Amounts are in litres, and places in km from the base.
import ./amounts { Amount, Amounts }
import ./fraction { Fraction, is_less, is_same, larger }
import ./route { Route }
import ./zones { Zone, Zones }

pub data Traverse {
  capacity: Fraction,
  reserve: Fraction,
  goal_km: Fraction,
  route: Route,
  forbidden: Zones,
  caches: Amounts,
  kept: Amounts,        // From the `keep` lines that give a km. These stay put if the goal moves.
  camp_fuel: Fraction,  // The litres of `keep goal`, which are kept wherever the goal is.
}

// A full load: the most that the tractor can burn or hand over before it has to take on more.
pub fn Traverse.load(self) -> Fraction { @capacity.minus(@reserve) }

// Whether a `keep` line of either kind asks for just this amount.
pub spec fn Traverse.asks_for(self, amount: Amount) -> Bool {
  @kept.all.has(amount)
    or (@camp_fuel.top() > 0 and amount.km == @goal_km and amount.litres == @camp_fuel)
}

// Returns all that has to lie along the route when the tractor is home, in no order. Once the goal
// has moved, the camp's fuel may be at the same km as another amount.
pub fn Traverse.to_keep(self) -> List<Amount> {
  claim every amount: Amount { result.has(amount) == @asks_for(amount) }

  if not @camp_fuel.is_positive() { return @kept.all }
  @kept.all + [Amount { km: @goal_km, litres: @camp_fuel }]
}

// Whether `litres` is the largest amount that's asked for at that km, or 0 if none is.
pub spec fn Traverse.keeps(self, km: Fraction, litres: Fraction) -> Bool {
  opaque
  (every asked: Amount {
    if @asks_for(asked) and is_same(asked.km, km) { not is_less(litres, asked.litres) }
  })
    and (litres.top() == 0 or any asked: Amount {
      @asks_for(asked) and is_same(asked.km, km) and asked.litres == litres
    })
}

pub fn Traverse.to_keep_at(self, km: Fraction) -> Fraction {
  claim @keeps(km, result)

  prove if @camp_fuel.top() > 0 { @asks_for(Amount { km: @goal_km, litres: @camp_fuel }) }
  staying = @kept.litres_at(km)
  is_camp = @camp_fuel.is_positive() and not km.is_below(@goal_km) and not km.is_above(@goal_km)
  if is_camp { larger(staying, @camp_fuel) } else { staying }
}

pub fn Traverse.keeps_fuel(self) -> Bool { @camp_fuel.is_positive() or not @kept.all.is_empty() }

pub fn Traverse.keeping_none(self) -> Traverse {
  Traverse { ..self, kept: Amounts(), camp_fuel: Fraction(0) }
}

// The camp's fuel would have to lie inside this zone.
pub data CampInZone { zone: Zone }

// Moves the goal, and so the camp's fuel.
pub fn Traverse.with_goal_at(self, goal_km: Fraction) -> Traverse {
  claim fails == (@camp_fuel.is_positive() and @forbidden.forbid(goal_km))
  claim if succeeds { identical(result, Traverse { ..self, goal_km }) }

  if @camp_fuel.is_positive() and @forbidden.around(goal_km) is some(zone) {
    fail CampInZone { zone }
  }

  Traverse { ..self, goal_km }
}

// Plans again for a traverse that's a little different: one that keeps no fuel, or goes farther.
import ./amounts { Amount }
import ./fraction { Fraction }
import ./legs { Obstacle }
import ./plan { Plan, no_place_is_short }
import ./planner
import ./traverse { CampInZone, Traverse }
import ./zones { Zone }

// How much more `plan` draws from the base than the best one that keeps no fuel.
pub fn cost_of_keeping(traverse: Traverse, plan: Plan, max_loads: Int) -> Fraction {
  plain = planner.best_plan(traverse.keeping_none(), max_loads) catch _ {
    panic("keeping no fuel rules out no plan")
  }

  plan.cost().minus(plain.cost())
}

// Whether a traverse that has no plan would have one without its keep lines.
pub fn is_keeping_to_blame(traverse: Traverse, max_loads: Int) -> Bool {
  traverse.keeps_fuel() and planner.has_plan(traverse.keeping_none(), max_loads)
}

// What comes of moving the goal.
pub type Farther = priced(Price) | camp_in_zone(Zone) | no_plan(Obstacle)

pub data Price {
  extra: Fraction,  // From the base. It's negative if going farther is cheaper.
  trips: Int,       // In all.
}

// Compares `plan` with the best one for a goal that's `extra_km` farther.
pub fn going_farther(
  traverse: Traverse,
  plan: Plan,
  extra_km: Fraction,
  max_loads: Int,
) -> Farther {
  // Rule 15 of NOTES.md.
  claim before price(_, priced) {
    camp = Amount { km: traverse.goal_km.plus(extra_km), litres: traverse.camp_fuel }
    not camp.litres.is_positive() or priced.leaves_at_least(camp)
  }

  longer = plan_to(traverse, traverse.goal_km.plus(extra_km), max_loads) catch refusal {
    return match refusal {
      CampInZone(camp) => :camp_in_zone(camp.zone)
      Obstacle(obstacle) => :no_plan(obstacle)
    }
  }

  :priced(price(plan, longer))
}

fn plan_to(traverse: Traverse, goal_km: Fraction, max_loads: Int) -> Plan {
  spec camp = Amount { km: goal_km, litres: traverse.camp_fuel }
  claim if succeeds and camp.litres.is_positive() { result.leaves_at_least(camp) }

  moved = traverse.with_goal_at(goal_km)
  best = planner.best_plan(moved, max_loads)
  prove if camp.litres.is_positive() { best.leaves_at_least(camp) } by {
    no_place_is_short(best, moved, camp)
  }

  best
}

fn price(plan: Plan, longer: Plan) -> Price {
  Price { extra: longer.cost().minus(plan.cost()), trips: longer.trip_count() }
}

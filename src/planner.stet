// Solves a traverse, and has the answer checked.
import ./fraction { Fraction, smaller }
import ./legs { Ground }
import ./plan { Plan }
import ./problem { Problem, Stock }
import ./solver
import ./thrift
import ./traverse { Traverse }
import ./trips
import ./zones { Zone, Zones }

// Fails with a `legs.Obstacle` if there's no plan.
pub fn best_plan(traverse: Traverse, max_loads: Int) -> Plan {
  claim if succeeds { result.is_for(traverse) }

  problem = in_depths(traverse, max_loads)
  solution = thrift.burn_less(problem, solver.solve(problem))
  proposed = trips.schedule(solution.outward + solution.homeward, traverse.load())
  plan.drive(traverse, proposed) catch broken { panic("the solver's plan was refused: {broken}") }
}

pub fn has_plan(traverse: Traverse, max_loads: Int) -> Bool {
  solver.has_solution(in_depths(traverse, max_loads))
}

pub fn in_depths(traverse: Traverse, max_loads: Int) -> Problem {
  route = traverse.route
  all = traverse.forbidden.all.map(zone => Zone {
    from: route.depth_at(zone.from),
    to: route.depth_at(zone.to),
  })

  ground = Ground { load: traverse.load(), max_loads, zones: Zones(all) }
  Problem { ground, goal: route.depth_at(traverse.goal_km), stocks: stocks(traverse) }
}

// The solver sees only what each place has over the fuel to keep there, or lacks of it.
fn stocks(traverse: Traverse) -> List<Stock> {
  var amounts = Map.of(traverse.caches.all, cache => (cache.km, cache.litres))
  for kept in traverse.to_keep() {
    // If the camp has moved onto a store, the larger amount to keep is the one that counts.
    edit usable = amounts.get_or_insert(kept.km, Fraction(0))
    usable = smaller(usable, traverse.caches.litres_at(kept.km).minus(kept.litres))
  }

  var all = amounts.map((km, amount) => Stock { at: traverse.route.depth_at(km), amount })
  all.retain(stock => not stock.amount.is_zero())
  all.sort_with((a, b) => a.at.is_below(b.at))
  all
}

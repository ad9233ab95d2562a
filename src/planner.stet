// Solves a traverse, and has the answer checked.
import ./legs { Ground }
import ./plan { Plan }
import ./solver { Problem, Stock }
import ./traverse { Traverse }
import ./trips
import ./zones { Zone, Zones }

// Fails with a `legs.Obstacle` if there's no plan.
pub fn best_plan(traverse: Traverse, max_loads: Int) -> Plan {
  claim if succeeds { result.is_for(traverse) }

  solution = solver.solve(in_depths(traverse, max_loads))
  proposed = trips.schedule(solution.outward + solution.homeward, traverse.load())
  plan.drive(traverse, proposed) catch broken { panic("the solver's plan was refused: {broken}") }
}

pub fn in_depths(traverse: Traverse, max_loads: Int) -> Problem {
  route = traverse.route
  all = traverse.forbidden.all.map(zone => Zone {
    from: route.depth_at(zone.from),
    to: route.depth_at(zone.to),
  })

  ground = Ground { load: traverse.load(), max_loads, zones: Zones(all) }
  stocks =
    traverse.caches.all.map(cache => Stock { at: route.depth_at(cache.km), amount: cache.amount })
  Problem { ground, goal: route.depth_at(traverse.goal_km), stocks }
}

// Solves a traverse, and has the answer checked.
import ./legs { Ground }
import ./plan { Plan }
import ./solver { Problem }
import ./traverse { Traverse }
import ./trips

// Fails with a `legs.Obstacle` if there's no plan.
pub fn best_plan(traverse: Traverse, max_loads: Int) -> Plan {
  solution = solver.solve(in_depths(traverse, max_loads))
  proposed = trips.schedule(solution.outward + solution.homeward, traverse.load())
  plan.drive(traverse, proposed) catch broken { panic("the solver's plan was refused: {broken}") }
}

fn in_depths(traverse: Traverse, max_loads: Int) -> Problem {
  ground = Ground { load: traverse.load(), max_loads }
  Problem { ground, goal: traverse.route.depth_at(traverse.goal_km) }
}

// Finds the round trip that draws the least fuel from the base.
//
// The method is in walk.stet, which finds the way out for one place to turn. best_turn.stet chooses
// among those places, and one_way.stet adds the way home. If there's no plan, diagnosis.stet says
// why.
//
// ration.stet, shortlist.stet and verdict.stet are shortcuts, and each says why it can't change the
// answer.
import ./best_turn { best_outward_legs }
import ./diagnosis
import ./one_way { with_way_home }
import ./problem { Problem, Solution }
import ./verdict { quick_verdict }

pub fn solve(problem: Problem) -> Solution {
  if quick_verdict(problem) == false { fail diagnosis.find_obstacle(problem) }
  outward = best_outward_legs(problem) else fail diagnosis.find_obstacle(problem)
  with_way_home(problem, outward)
}

// This is quicker than `solve`, since it doesn't look for a reason.
pub fn has_solution(problem: Problem) -> Bool {
  quick_verdict(problem) else (best_outward_legs(problem) is not none)
}

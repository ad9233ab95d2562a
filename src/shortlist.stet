// A shortcut for the search among turns. Each of hundreds of caches may save a little more than the
// one before, or nothing at all, and a walk from each would take minutes. So one hopeful walk
// weighs a whole row of them.
//
// That can't change the answer. Needing less or having more to spare never costs fuel, so no turn
// in the row costs less than the hopeful walk does. Its cost is only used to rule the row out or to
// choose which to look at next, and its legs are never driven.
import ./fraction { Fraction, larger }
import ./legs { Ground, Leg, Obstacle }
import ./problem { Problem, Stock, cost_of }
import ./ration { with_ration }
import ./walk { Outlook, Step, walk_back }

// Some places to turn, in order. None of them costs less than these legs, which are the true ones
// if there's just one place.
pub data Shortlist { turns: List<Fraction>, legs: List<Leg> }

// Fails with an `Obstacle` if none of the turns has legs within `outward`'s limit.
pub fn weigh(problem: Problem, outward: Ground, turns: [Fraction]) -> Shortlist {
  (nearest, farthest) = (turns[0], turns[turns.size - 1])
  legs = with_ration(problem.ground, (edit ration) => {
    walk_back(problem, farthest, (outlook, stop) => {
      has_choice = stop.at.is_below(farthest) and not stop.at.is_below(nearest)
      if not has_choice { return ration.step_back(outlook, stop, outward) }
      going_on = some(ration.step_back(outlook, stop, outward).outlook) catch Obstacle(_) { none }
      Step { legs: [], outlook: best_of_both(stop, going_on) }
    })
  })

  Shortlist { turns, legs }
}

// An outlook that's as good as turning at this cache, and as good as going on, if there's a way to.
// It pretends that what will be spare can meet the need now.
fn best_of_both(cache: Stock, going_on: Outlook?) -> Outlook {
  beyond = going_on else return Outlook { at: cache.at, spare: cache.amount }
  Outlook { at: cache.at, spare: larger(cache.amount, beyond.spare.minus(beyond.needed)) }
}

// A tie goes to the nearer turns.
pub fn Shortlist.is_more_promising(self, other: Shortlist) -> Bool {
  (cost, other_cost) = (cost_of(@legs), cost_of(other.legs))
  if cost == other_cost { @turns[0].is_below(other.turns[0]) } else { cost.is_below(other_cost) }
}

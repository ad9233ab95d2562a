// A shortcut that finds out quickly whether there's a plan. The solver would work out every load up
// to the limit before it gave up. Every point here is a depth.
//
// It can't change the answer, since the truth lies between an estimate's two guesses. If even the
// best guess has no way home there's no plan, and if even the worst has one there is.
import ./dead_end { find_dead_end }
import ./legs { Estimate, Ground, Obstacle, refinement }
import ./problem { Problem, Stock }
import ./walk { Outlook }

// Whether there's a plan, or none if it's so close that the solver may as well decide. The roughest
// estimate settles most traverses.
pub fn quick_verdict(problem: Problem, first_fineness: Int = 1) -> Bool? {
  var fineness = first_fineness
  loop {
    if not gets_home(problem, Estimate { fineness, guess: :best }) { return false }
    if gets_home(problem, Estimate { fineness, guess: :worst }) { return true }
    fineness *= refinement
    if fineness > problem.ground.max_loads / walks_per_round { return none }
  }
}

// Each guess takes up to two walks, which work out `fineness` loads exactly. Once that comes to
// more than the limit, the solver's one exact walk is as quick.
const walks_per_round = 4

fn gets_home(problem: Problem, estimate: Estimate) -> Bool {
  ground = Ground { ..problem.ground, estimate }

  // The nearest turn will usually do, and then the caches beyond it take no time.
  all_turns = problem.turns()
  [all_turns[..1], all_turns[..]].any(turns => {
    on_the_way = problem.stops_as_far_as(turns[turns.size - 1])
    find_dead_end(turns, on_the_way, (outlook, stop) => within_limit(ground, outlook, stop)) is none
  })
}

// Returns none if that takes too many loads, or a zone is in the way.
fn within_limit(ground: Ground, outlook: Outlook, stop: Stock) -> Outlook? {
  step = outlook.step_back(stop, ground, ground) catch Obstacle(_) { return none }
  step.outlook
}

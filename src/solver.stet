// Finds the round trip that draws the least fuel from the base. Every point here is a depth.
import ./fraction { Fraction }
import ./legs { Demand, Ground, Leg }

pub data Problem { ground: Ground, goal: Fraction }

// The legs are in the order that they're driven.
pub data Solution { outward: List<Leg>, homeward: List<Leg> }

// The fuel that's drawn from the base, apart from the reserve.
pub fn Solution.cost(self) -> Fraction { @outward[0].needs() }

pub fn solve(problem: Problem) -> Solution {
  demand = Demand { at: problem.goal, amount: Fraction(0), dry_at: problem.goal }
  last_first = problem.ground.work_back(Fraction(0), demand)
  homeward =
    last_first.map(leg => Leg { from: leg.to, to: leg.from, loads: 1, delivers: Fraction(0) })
  Solution { outward: last_first.reversed(), homeward }
}

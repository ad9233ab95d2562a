import random
import ./helpers { open_ground, stock }
import ./input
import ./planner
import ./sketch { reserve, sketch_with_choices }
import ./solver

test "a plan draws just what the solver's does, and is that plan unless it burns less" {
  var rng = random.new(each(0..3000))
  traverse = input.parse(sketch_with_choices(edit rng).file())
  max_loads = [2, 5, 40][rng.below(3)]
  problem = planner.in_depths(traverse, max_loads)
  first = solver.solve(problem) catch _ { return }
  chosen = burn_less(problem, first)
  expect (chosen.outward + chosen.homeward).all(leg => leg.loads <= max_loads)

  // These figures come from the ledger.
  plan = planner.best_plan(traverse, max_loads)
  expect plan.cost() == first.cost().plus(Fraction(reserve))
  expect plan.litres(plan.books.burned) == chosen.burn()
  expect chosen == first or chosen.burn().is_below(first.burn())
}

// A load is 100. Each stock is a depth and an amount.
fn thriftiest(goal: Int, amounts: [(Int, Int)]) -> Solution {
  var problem = open_ground(100, Fraction(goal))
  problem.ground.max_loads = 1000
  problem.stocks = amounts.map(((at, amount)) => stock(at, amount))
  burn_less(problem, solver.solve(problem))
}

fn most_loads_between(solution: Solution, from: Int, to: Int) -> Int? {
  (solution.outward + solution.homeward)
    .filter(leg => leg.to.is_above(Fraction(from)) and leg.to.is_below(Fraction(to)))
    .map(leg => leg.loads)
    .max()
}

test "each of many stores is filled from the cache beside it, on either side" {
  var stocks: List<(Int, Int)> = [(10, 20_000)]
  for at in 10..2000 by 100 {
    stocks.extend([(at + 5, -2000), (at + 95, -3000), (at + 100, 20_000)])
  }

  solution = thriftiest(2010, stocks)

  // One short shuttle between two stores burns less than another load from the farther cache.
  for at in 10..2000 by 100 { expect most_loads_between(solution, at + 5, at + 95) == 2 }
}

test "a farther cache sends only what the nearer one can't" {
  solution = thriftiest(110, [(10, 2000), (15, -4000), (110, 90_000)])
  at_most = thriftiest(110, [(10, 2000), (15, -4000), (110, 16_000)])
  expect solution.cost() == at_most.cost() and not solution.burn().is_above(at_most.burn())
}

test "hundreds of small caches aren't hauled home for nothing" {
  row = List.filled_by(400, index => (100 + index, 50))
  solution = thriftiest(500, [(10, 20_000), (15, -2000)] + row)
  expect most_loads_between(solution, 15, 500) == 1
}

test "the tractor goes past the goal to burn less, but not to burn the same" {
  // A second load from the nearer cache burns 20.
  expect thriftiest(20, [(10, 500), (20, -100), (29, 500)]).homeward[0].from == Fraction(29)
  expect thriftiest(20, [(10, 500), (20, -100), (30, 500)]).homeward[0].from == Fraction(20)
}

test "a cache that sends hundreds of loads to one store sends none on to the next" {
  solution = thriftiest(160, [(10, 20_000), (15, -700), (155, -54_000), (160, 100_000)])
  expect most_loads_between(solution, 15, 110) is some(loads) and loads <= 4
}

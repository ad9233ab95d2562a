import random
import ./fraction { Fraction }
import ./helpers { number, open_ground, stock }
import ./legs { Leg, Obstacle }
import ./problem { cost_of }
import ./search { World, random_world, world_that_keeps_fuel }
import ./walk { walk_back }
import ./zones { Zone, Zones }

// Shows each leg's end, and its number of loads.
fn outline(legs: [Leg]) -> Text { legs.map(leg => "{leg.to}x{leg.loads}").join(" ") }

test "a goal within half a load needs no depot" {
  solution = solve(open_ground(120, number("60")))
  expect outline(solution.outward) == "60x1" and outline(solution.homeward) == "0x1"
  expect solution.cost() == number("120")
}

test "depots stand 1/2, 1/4 and 1/6 of a load back from the goal" {
  solution = solve(open_ground(120, number("115")))
  expect outline(solution.outward) == "5x4 25x3 55x2 115x1"
  expect outline(solution.homeward) == "55x1 25x1 5x1 0x1"
  expect solution.cost() == number("400")
}

// This is the known best for the jeep problem with a return (Phipps, 1947).
test "n loads reach 1/2 + 1/4 + … + 1/2n of a load" {
  var reach = Fraction(0)
  for loads in 1..=100 {
    reach = reach.plus(Fraction(1).over(Fraction(2 * loads)))
    expect solve(open_ground(1, reach)).cost() == Fraction(loads)
  }

  expect solve(open_ground(1, reach.plus(number("1/1000000")))) fails Obstacle.too_many_loads
}

fn zone(from: Int, to: Int) -> Zone { Zone { from: Fraction(from), to: Fraction(to) } }

fn with_zone(goal: Int, from: Int, to: Int) -> Problem {
  var problem = open_ground(120, Fraction(goal))
  problem.ground.zones.add(zone(from, to))
  problem
}

test "a zone that no depot falls in costs nothing" {
  expect solve(with_zone(115, 25, 55)) == solve(open_ground(120, number("115")))
}

test "a depot that would fall in a zone moves to its far edge" {
  solution = solve(with_zone(115, 15, 30))
  expect outline(solution.outward) == "20/3x4 30x3 55x2 115x1"
  expect solution.cost() == number("1240/3")
}

test "a zone can be crossed until a shuttle would burn its whole load" {
  expect outline(solve(with_zone(100, 0, 59)).outward) == "59x41 100x1"
  expect solve(with_zone(100, 0, 60)) fails Obstacle.too_wide(_)
}

test "a goal may be in a zone, up to half a load from its edge" {
  expect outline(solve(with_zone(70, 10, 500)).outward) == "10x2 70x1"
  expect solve(with_zone(71, 10, 500)) fails Obstacle.too_wide(_)
}

fn with_cache(goal: Int, at: Int, amount: Int) -> Problem {
  Problem { ..open_ground(120, Fraction(goal)), stocks: [stock(at, amount)] }
}

test "a small cache saves more than it holds" {
  solution = solve(with_cache(115, 55, 100))
  expect outline(solution.outward) == "5x2 55x1 115x1"
  expect solution.cost() == number("140")
}

test "a cache doesn't help the tractor to get to it" {
  solution = solve(with_cache(100, 100, 1_000_000))
  expect outline(solution.outward) == "100x1" and outline(solution.homeward) == "0x1"
  expect solution.cost() == number("100")
}

test "a large cache is shuttled homeward, but only as much as is needed" {
  solution = solve(with_cache(170, 170, 1_000_000))
  expect outline(solution.outward) == "10x3 50x2 170x1"
  expect outline(solution.homeward) == "160x3 120x2 0x1"
  expect solution.cost() == number("290")
}

test "a cache beyond a wide zone pays for the way back" {
  var problem = with_zone(100, 0, 100)
  problem.stocks.push(stock(100, 80))
  expect solve(problem).cost() == number("120")
  problem.stocks[0] = stock(100, 79)
  expect solve(problem) fails Obstacle.too_wide(_)
}

test "the tractor goes past the goal only if a cache there saves fuel" {
  expect outline(solve(with_cache(60, 70, 21)).outward) == "70x1"
  expect outline(solve(with_cache(60, 70, 20)).outward) == "60x1"
  expect outline(solve(with_cache(60, 1_000_000, 5)).outward) == "60x1"
}

test "a goal deep in a zone can be passed on the way to a cache" {
  var problem = with_zone(90, 0, 100)
  problem.stocks.push(stock(100, 100))
  expect solve(problem).cost() == number("100")
}

test "the tractor stops where fuel is lacking, and goes past the goal if it must" {
  solution =
    solve(Problem { ..open_ground(120, number("20")), stocks: [stock(10, -5), stock(30, -7)] })
  expect outline(solution.outward) == "10x1 30x1" and solution.cost() == number("72")
}

test "what's lacking is brought from a farther cache, however many loads it takes" {
  var problem = with_cache(20, 10, -5000)
  problem.stocks.push(stock(30, 1_000_000))
  expect solve(problem).cost() == number("30")
}

// Forbids depots everywhere but at the world's sites.
fn as_problem(world: World) -> Problem {
  var problem = open_ground(world.load, Fraction(world.depths[world.goal]))
  if world.max_loads is some(limit) { problem.ground.max_loads = limit }
  var between_sites = List<Zone>()
  for site in 1..world.depths.size {
    between_sites.push(zone(world.depths[site - 1], world.depths[site]))
    usable = world.caches[site] - world.kept_at(site)
    if usable != 0 { problem.stocks.push(stock(world.depths[site], usable)) }
  }

  problem.ground.zones = Zones(between_sites)
  problem
}

// Expects the solver's cost to be the least that the search can manage with. The search is too slow
// to go past `max_budget`.
fn compare_with_search(world: World, max_budget: Int) {
  var least = max_budget + 1
  if (some(solve(as_problem(world)).cost()) catch _ { none }) is some(cost) {
    whole = cost.round(:floor).to_int() else panic("it's small")
    expect cost == Fraction(whole)
    least = min(least, whole)
  }

  expect not world.can_be_done(least - 1)
  if least <= max_budget { expect world.can_be_done(least) }
}

test "no way of driving does better, in every small world" {
  (a, b, c) = (each(1..=3), each(1..=3), each(1..=3))
  depths: List<Int> = [0, a, a + b, a + b + c]
  compare_with_search(World { load: each(3..=8), depths, caches: [0, 0, 0, 0], goal: 3 }, 32)
}

test "no way of driving does better, in small worlds with caches" {
  var rng = random.new(each(0..1000))
  compare_with_search(random_world(edit rng), 20)
}

test "no way of driving does better, in small worlds that allow few loads" {
  var rng = random.new(each(0..300))
  compare_with_search(World { ..random_world(edit rng), max_loads: each(1..=3) }, 20)
}

test "no way of driving does better, in small worlds that keep fuel" {
  set_time_limit(120s)
  var rng = random.new(each(0..600))
  max_loads = each(none, some(1 + rng.below(3)))
  compare_with_search(World { ..world_that_keeps_fuel(edit rng), max_loads }, 20)
}

// Places that lack fuel, and then a long row of caches, with zones between some of them.
fn with_many_turns(edit rng: random.Rng) -> Problem {
  var problem = open_ground(20, Fraction(1 + rng.below(30))), at = 0
  problem.ground.max_loads = [1, 2, 4, 12, 40][rng.below(5)]
  (lacking, most_apart) = (1 + rng.below(3), 2 + rng.below(16))
  for index in 0..lacking + rng.below(14) {
    from = at
    at += 1 + rng.below(most_apart)
    if rng.below(4) == 0 {
      problem.ground.zones = Zones(problem.ground.zones.all + [zone(from, at)])
    }

    amount = 1 + rng.below([8, 40, 300][rng.below(3)])
    problem.stocks.push(stock(at, if index < lacking { -amount } else { amount }))
  }

  problem
}

test "the shortcuts find the nearest of the cheapest turns, as a plain walk from each would" {
  set_time_limit(120s)
  var rng = random.new(each(0..2000))
  problem = with_many_turns(edit rng)
  var best: List<Leg>? = none
  for turn in problem.turns() {
    legs = walk_back(problem, turn, (outlook, stop) => {
      outlook.step_back(stop, problem.ground, problem.ground)
    }) catch _ {
      continue
    }

    if best is some(other) and not cost_of(legs).is_below(cost_of(other)) { continue }
    best = legs
  }

  expect (some(solve(problem).outward) catch _ { none }) == best
}

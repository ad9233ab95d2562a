// A model of the problem that's quick enough for hundreds of sites. It shares nothing with the
// solver: it works forward from the base in whole litres, and at each site it tries every amount
// that could be left there for the way home.
//
// It takes it that the tractor can finish with one site before it goes on to the next, which the
// test at the end checks against the search.
import random
import ./search { World, random_world, world_that_keeps_fuel }

// For each amount that has to be brought back to a site for the way home, the most fuel that the
// tractor can have there to go on with. It's none if the tractor can't get there on those terms.
type Choices = List<Int?>

// Whether the tractor can get to the goal and home, if the base has `budget` litres.
pub fn can_be_done(world: World, budget: Int) -> Bool {
  var choices: Choices = [budget]
  farthest = world.kept.keys().filter(site => lacking(world, site) > 0).max() else 0
  for site in 1..world.depths.size {
    choices = arrive(world, choices, site)
    for owed in reverse 1..choices.size {
      if choices[owed] is some(fuel) and fuel > 0 { offer(edit choices, owed - 1, fuel - 1) }
    }

    if site >= max(world.goal, farthest) and choices[0] is not none { return true }
  }

  false
}

fn lacking(world: World, site: Int) -> Int { max(0, world.kept_at(site) - world.caches[site]) }

fn offer(edit choices: Choices, owed: Int, fuel: Int) {
  while choices.size <= owed { choices.push(none) }
  choices[owed] = max(fuel, choices[owed] else 0)
}

fn arrive(world: World, before: Choices, site: Int) -> Choices {
  burn = world.depths[site] - world.depths[site - 1]

  // To bring back more than this, the tractor would have to carry fuel out only to carry it home.
  most_owed = world.caches[site..].sum() + world.load

  // What the site lacks is owed too, so it may be left now or brought back later.
  (lack, usable) = (lacking(world, site), max(0, world.caches[site] - world.kept_at(site)))
  var choices: Choices = [none]
  for owed, choice in before {
    fuel = choice else continue
    arrives = most_delivered(world, fuel, burn)
    sets_out = least_to_deliver(world, owed, burn) else continue
    if arrives >= 0 and sets_out <= most_owed {
      offer(edit choices, sets_out + lack, arrives + usable)
    }
  }

  choices
}

// Each full load gains as much as the last, so it's best to move one, or all of them, or the part
// load too.
pub fn most_delivered(world: World, fuel: Int, burn: Int) -> Int {
  var most = -1
  for wanted in [1, max(1, fuel / world.load), fuel / world.load + 1] {
    loads = min(wanted, world.max_loads else wanted)
    most = max(most, min(fuel, loads * world.load) - (2 * loads - 1) * burn)
  }

  most
}

pub fn least_to_deliver(world: World, amount: Int, burn: Int) -> Int? {
  var loads = 1, fuel = amount + burn
  while fuel > loads * world.load {
    if loads == world.max_loads or 2 * burn >= world.load { return none }
    loads += 1
    fuel += 2 * burn
  }

  fuel
}

test "working forward agrees with the search" {
  var rng = random.new(each(0..400))
  world = World { ..random_world(edit rng), max_loads: each(none, some(1), some(2)) }
  for budget in 0..=18 {
    expect can_be_done(world, budget) == world.can_be_done(budget)
  }
}

test "working forward agrees with the search, where fuel is kept" {
  set_time_limit(120s)
  var rng = random.new(each(0..150))
  world = World { ..world_that_keeps_fuel(edit rng), max_loads: each(none, some(2)) }
  for budget in 0..=16 {
    expect can_be_done(world, budget) == world.can_be_done(budget)
  }
}

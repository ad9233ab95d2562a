// A model of the problem that tries every way of driving, in whole litres. It shares nothing with
// the solver.
import random

// Fuel can be left only at the sites, of which the first is the base.
pub data World {
  load: Int,
  depths: List<Int>,
  caches: List<Int>,
  goal: Size,
  kept: Map<Int, Int> = Map(),  // What has to lie at each of these sites in the end.
  max_loads: Int? = none,       // In each direction, between one site and the next.
}

pub fn World.kept_at(self, site: Int) -> Int { @kept.get(site) else 0 }

// The tractor empties its tank wherever it stops, since it can always take the fuel back.
data State {
  at: Size,
  has_been: Bool,
  stocks: List<Int>,
  loads: List<Int>,  // How many have left each site, homeward and then outward, if there's a limit.
}

// Whether the tractor can get to the goal and home, if the base has `budget` litres.
pub fn World.can_be_done(self, budget: Int) -> Bool {
  loads = List.filled(if @max_loads is none { 0 } else { 2 * @depths.size }, 0)
  var start = State { at: 0, has_been: false, stocks: @caches, loads }
  start.stocks[0] = budget
  var seen = Set<State>(), waiting: List<State> = [start]
  while waiting.pop() is some(state) {
    is_home = state.has_been and state.at == 0
    if is_home and @kept.all((site, litres) => state.stocks[site] >= litres) { return true }
    for next in @moves(state) {
      if not seen.has(next) {
        _ = seen.add(next)
        waiting.push(next)
      }
    }
  }

  false
}

fn World.moves(self, state: State) -> List<State> {
  usable = state.stocks[state.at] - min(@kept_at(state.at), @caches[state.at])
  var moves = List<State>()
  for to in [state.at - 1, state.at + 1] {
    depth = @depths.get(to) else continue
    burn = (depth - @depths[state.at]).abs()
    for carried in burn..=min(@load, usable) {
      // A crossing that arrives with nothing, as when a shuttle comes back, isn't a load.
      var loads = copy state.loads
      if @max_loads is some(limit) and carried > burn {
        edit count = loads[2 * state.at + (if to > state.at { 1 } else { 0 })]
        if count == limit { break }
        count += 1
      }

      var stocks = copy state.stocks
      stocks[state.at] -= carried
      stocks[to] += carried - burn
      moves.push(State { at: to, has_been: state.has_been or to == @goal, stocks, loads })
    }
  }

  moves
}

pub fn random_world(edit rng: random.Rng) -> World {
  var world = World { load: 3 + rng.below(5), depths: [0], caches: [0], goal: 0 }
  for site in 1..=2 + rng.below(3) {
    world.depths.push(world.depths[site - 1] + 1 + rng.below(4))
    world.caches.push(if rng.below(2) == 0 { 0 } else { rng.below(16) })
  }

  world.goal = max(rng.below(world.depths.size), 1 + rng.below(world.depths.size - 1))
  world
}

// Where there's no way, the search has to try them all, which is slow if there's much fuel to move.
pub fn world_that_keeps_fuel(edit rng: random.Rng) -> World {
  var world = random_world(edit rng)
  while world.caches.sum() > 18 { world = random_world(edit rng) }
  for _ in 0..1 + rng.below(3) {
    site = 1 + rng.below(world.depths.size - 1)
    world.kept[site] = 1 + rng.below(world.caches[site] + 5)
  }

  world
}

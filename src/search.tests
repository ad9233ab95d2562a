// A model of the problem that tries every way of driving, in whole litres. It shares nothing with
// the solver.

// Fuel can be left only at the sites, of which the first is the base.
pub data World { load: Int, depths: List<Int>, caches: List<Int>, goal: Size }

// The tractor empties its tank wherever it stops, since it can always take the fuel back.
data State { at: Size, has_been: Bool, stocks: List<Int> }

// Whether the tractor can get to the goal and home, if the base has `budget` litres.
pub fn World.can_be_done(self, budget: Int) -> Bool {
  var start = State { at: 0, has_been: false, stocks: @caches }
  start.stocks[0] = budget
  var seen = Set<State>(), waiting: List<State> = [start]
  while waiting.pop() is some(state) {
    if state.has_been and state.at == 0 { return true }
    for next in @moves(state) {
      if not seen.has(next) {
        _ = seen.add(next)
        waiting.push(next)
      }
    }
  }

  false
}

fn World.moves(self, state: State) -> List<State> {
  var moves = List<State>()
  for to in [state.at - 1, state.at + 1] {
    depth = @depths.get(to) else continue
    burn = (depth - @depths[state.at]).abs()
    for carried in burn..=min(@load, state.stocks[state.at]) {
      var stocks = copy state.stocks
      stocks[state.at] -= carried
      stocks[to] += carried - burn
      moves.push(State { at: to, has_been: state.has_been or to == @goal, stocks })
    }
  }

  moves
}

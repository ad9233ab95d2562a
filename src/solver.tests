import ./helpers { number }
import ./legs { Obstacle }

fn open_ground(load: Int, goal: Fraction) -> Problem {
  Problem { ground: Ground { load: Fraction(load), max_loads: 100 }, goal }
}

// Shows each leg's end, and its number of loads.
fn outline(legs: [Leg]) -> Text { legs.map(leg => "{leg.to}x{leg.loads}").join(" ") }

test "a goal within half a load needs no depot" {
  solution = solve(open_ground(120, number("60")))
  expect outline(solution.outward) == "60x1" and outline(solution.homeward) == "0x1"
  expect solution.cost() == number("120")
}

test "depots stand 1/2, 1/4 and 1/6 of a load back from the goal" {
  solution = solve(open_ground(120, number("115")))
  expect outline(solution.outward) == "5x4 25x3 55x2 115x1"
  expect outline(solution.homeward) == "55x1 25x1 5x1 0x1"
  expect solution.cost() == number("400")
}

// This is the known best for the jeep problem with a return (Phipps, 1947).
test "n loads reach 1/2 + 1/4 + … + 1/2n of a load" {
  var reach = Fraction(0)
  for loads in 1..=100 {
    reach = reach.plus(Fraction(1).over(Fraction(2 * loads)))
    expect solve(open_ground(1, reach)).cost() == Fraction(loads)
  }

  expect solve(open_ground(1, reach.plus(number("1/1000000")))) fails Obstacle.too_many_loads
}

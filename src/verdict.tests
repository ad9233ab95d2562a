import random
import ./best_turn { best_outward_legs }
import ./helpers { number, open_ground }
import ./input
import ./planner
import ./sketch { random_sketch, sketch_that_keeps_fuel }

fn drawn_problem(seed: Size, max_loads: Int) -> Problem {
  var rng = random.new(seed)
  drawn = if seed % 2 == 1 { sketch_that_keeps_fuel(edit rng) } else { random_sketch(edit rng) }
  planner.in_depths(input.parse(drawn.file()), max_loads)
}

test "a quick verdict is never wrong, at the lowest limit that has a plan or just below it" {
  set_time_limit(120s)
  seed = each(0..2000)
  too_low = List
    .filled_by(60, index => index + 1)
    .partition_point(limit => best_outward_legs(drawn_problem(seed, limit)) is none)
  for fineness in [1, 2, 5] {
    if too_low > 0 {
      expect quick_verdict(drawn_problem(seed, too_low), fineness) != true
    }

    if too_low < 60 {
      expect quick_verdict(drawn_problem(seed, too_low + 1), fineness) != false
    }
  }
}

// 1/2 + 1/4 + … + 1/2,000,000 is 7.1963633…
test "there's a quick verdict on a million loads, even if the limit is within 2% of that" {
  var problem = open_ground(1, number("7.1963633"))
  problem.ground.max_loads = each(1000, 980_000, 1_020_000, 4_000_000_000)
  expect quick_verdict(problem) == (problem.ground.max_loads >= 1_000_000)
}
